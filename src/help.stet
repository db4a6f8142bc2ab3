// The text of the `help` command.
import unicode
import ./command { Verb }
import ./operation { Operation }
import ./pattern { Pattern }

const operands = """
  A RECT, SOURCE or DESTINATION is X,Y,WIDTH,HEIGHT or `all`, and may reach off
  the screen. A DESTINATION can also be just X,Y, to take the source's size.
  A VALUE is decimal, or hex as in 0x1f. ROWS are bits, as in 010/111/010.
  A mask's top left corner goes at the destination's.
  """

const clips = """
  Clips:
    A fill or a blit draws only inside the clip, which is its first RECT with each
    further one added or removed in turn. This scrolls a partly covered window:
      clip all minus 2,1,2,2
      blit copy all 0,-1
      fill exposed 0xff
    The blit lists each `box` that it draws, in an order that's safe to follow,
    and then each box that's `exposed`: it was drawn from outside the clip, so it
    needs repainting. `fill exposed VALUE|PATTERN` fills those boxes of the last
    blit, as `fill all` would. `clip off` or `screen` removes the clip.
  """

pub fn text() -> Text {
  [
    section("Commands:", Verb.all.map(verb => [verb.usage(), "{verb.purpose}"])),
    operands,
    clips,
    section(
      "Operations, on each bit of the source (S) and the destination (D):",
      Operation.all.map(operation => ["{operation.word}", "{operation.formula}"]),
      per_line: 2,
    ),
    section("Patterns:", Pattern.all.map(pattern => ["{pattern.name}", "{pattern.description}"])),
  ].join("\n\n")
}

fn section(title: Str, entries: [List<Text>], per_line: Int = 1) -> Text {
  require per_line > 0

  rows = entries.chunks(per_line).map(group => group.flat_map(entry => entry))
  var text = "{title}"
  for line in unicode.format_table(rows, []).lines() { text.add("\n  {line}") }
  text
}
