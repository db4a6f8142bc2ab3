// The text of the `help` command.
import unicode
import ./command { Verb }
import ./operation { Operation }
import ./pattern { Pattern }

const operands = """
  A RECT, SOURCE or DESTINATION is X,Y,WIDTH,HEIGHT or `all`, and may reach off
  the screen. A DESTINATION can also be just X,Y, to take the source's size.
  A VALUE is decimal, or hex as in 0x1f. ROWS are bits, as in 010/111/010.
  A mask's top left corner goes at the destination's.
  """

pub fn text() -> Text {
  [
    section("Commands:", Verb.all.map(verb => [verb.usage(), "{verb.purpose}"])),
    operands,
    section(
      "Operations, on each bit of the source (S) and the destination (D):",
      Operation.all.map(operation => ["{operation.word}", "{operation.formula}"]),
      per_line: 2,
    ),
    section("Patterns:", Pattern.all.map(pattern => ["{pattern.name}", "{pattern.description}"])),
  ].join("\n\n")
}

fn section(title: Str, entries: [List<Text>], per_line: Int = 1) -> Text {
  require per_line > 0

  rows = entries.chunks(per_line).map(group => group.flat_map(entry => entry))
  var text = "{title}"
  for line in unicode.format_table(rows, []).lines() { text.add("\n  {line}") }
  text
}
