// Works out what Tab can complete.
import extra/term_ui { Completions }
import ./command { Verb }
import ./operation { Operation }
import ./pattern { Pattern }
import ./runs { Change }

// `typed` is the text before the cursor.
pub fn complete(typed: Str, mask_names: [Text]) -> Completions {
  line = typed[after_last(typed, '\n')..]
  word_start = after_last(line, ' ')
  partial = line[word_start..]
  matches =
    choices(line[..word_start].words().list(), mask_names).filter(word => word.starts_with(partial))
  Completions {
    start: typed.size - partial.size,
    candidates: if matches is [only] { ["{only} "] } else { matches },
  }
}

fn after_last(text: Str, separator: u8) -> Size {
  if text.find_last(separator) is some(at) { at + 1 } else { 0 }
}

// Returns the words that can follow these.
fn choices(earlier: [Str], mask_names: [Text]) -> List<Text> {
  match earlier {
    [] => Verb.all.map(verb => "{verb.name}")
    ["blit"] => Operation.all.map(operation => "{operation.word}")
    ["blit", _] | ["blit", _, _] | ["show"] => ["all"]
    ["fill"] => ["all", "exposed"]
    ["blit", _, _, _] | ["mask"] => copy mask_names
    ["fill", _] | ["mask", _, _] => Pattern.all.map(pattern => "{pattern.name}")
    ["clip"] => ["all", "off"]
    ["clip", "off", ..] => []
    ["clip", ..] if earlier.size % 2 == 0 => Change.all.map(change => "{change.name}")
    ["clip", ..] => ["all"]
    else => []
  }
}
