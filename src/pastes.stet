// Tells pasted text from typed keys. Most terminals put a mark before and after a paste, and the
// line editor takes what's between them as text, all at once.
import extra/tui

pub const start_mark = "\u{1b}[200~"
pub const end_mark = "\u{1b}[201~"

// Nobody types this many bytes at once, so such a burst is a paste even if it has no marks.
const burst_size = 64

const control_keys = ascii_set_where(byte => byte < ' ' or byte == 0x7f)
const max_pending_bytes = 65536

// Follows all that a terminal sends, to know where each key and each marked paste ends.
pub type Tracker { parser: tui.InputParser = tui.InputParser(max_pending_bytes) }

pub fn Tracker.new() -> Tracker { Tracker {} }

// Passes on each byte, and whether it's inside a paste. It puts marks around each burst of text,
// since the editor would otherwise lay out its whole line again after every key.
pub fn Tracker.mark_bursts(edit self, bytes: [u8], emit: fn(u8, Bool)) {
  var rest = bytes
  while rest is [first, ..] {
    text = rest[..if @is_between_keys() { text_size(rest) } else { 0 }]
    if text.size >= burst_size {
      for byte in concat([start_mark, text, end_mark]) { emit(byte, true) }
      rest = rest[text.size..]
    } else {
      emit(first, @is_in_marked_paste())
      @parser.push([first])
      while @parser.next() is not none {}
      rest = rest[1..]
    }
  }
}

// Returns the size of the whole characters that come before the first control key.
fn text_size(bytes: [u8]) -> Size {
  bytes[..bytes.find_in(control_keys) else bytes.size].trim_partial_char().size
}

fn Tracker.is_between_keys(self) -> Bool {
  not @is_in_marked_paste() and @parser.next_timeout() is none
}

pub fn Tracker.is_in_marked_paste(self) -> Bool { @parser.bytes_to_end_paste() is not none }

// Whether these bytes, which came together, are a paste that more may follow.
pub fn may_go_on(bytes: [u8]) -> Bool {
  bytes.size >= burst_size and not bytes.trim_end().ends_with(end_mark)
}

// Whether the text starts a marked paste that it doesn't end.
pub fn is_left_open(text: Str) -> Bool { text.count(start_mark) > text.count(end_mark) }

pub fn without_marks(text: Str) -> Text { text.replace(start_mark, "").replace(end_mark, "") }
