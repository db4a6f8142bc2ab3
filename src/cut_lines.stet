// Unless its keys are raw, a terminal keeps only the start of a long line, and doesn't say so. This
// finds the lines that it may have cut, so that they can be refused.
import ./key_queue
import ./pastes

// The terminal keeps this many bytes of a line, and then its end.
const full_line_size = 4095

// This stands where text may be missing, so it stays with a line that's edited or recalled.
const sign = "\u{fffd}cut\u{fffd}"

// With no editor the keys are never raw, so a line's size is enough to go by.
pub fn fills_terminal(line_size: Int) -> Bool { line_size >= full_line_size }

// The editor can put one line together from several reads, so there it takes a sign.
pub fn has_sign(line: Str) -> Bool { line.contains(sign) }

// It's a port because the editor reads in a task of its own.
pub shared port Cuts = CutWatch { note_keys_were_not_raw, insert_sign_if_cut }

default Cuts = CutWatch {}

// `may_be_cut` is whether the keys have been anything but raw since the last read.
type CutWatch { may_be_cut: Bool = false }

fn CutWatch.note_keys_were_not_raw(edit self) { @may_be_cut = true }

// Returns the bytes of one read, with the sign at the place where some may be missing. A terminal
// only cuts a line that fills it, so that line is all that the next read starts with.
fn CutWatch.insert_sign_if_cut(edit self, take bytes: List<u8>) -> List<u8> {
  if replace(edit @may_be_cut, false)
      and bytes.size >= full_line_size
      and not key_queue.is_finished(bytes[..full_line_size]) {
    // The end of a marked paste may have been lost, and without one the editor would wait forever.
    bytes.replace_range(full_line_size, full_line_size, concat([pastes.end_mark, sign]))
  }

  bytes
}
