// Holds the keys that have arrived at a terminal until the line editor asks for them. The editor
// reads nothing past an Enter, so it couldn't say what's waiting behind one.
import ./pastes

const ctrl_c = 3

// Enter sends a CR, which a terminal turns into an LF unless the keys are raw.
const line_ends = ascii_set("\r\n")

// Whether a line has its end.
pub fn is_finished(line: [u8]) -> Bool { line.find_in(line_ends) is not none }

// It's a port because the editor reads in a task of its own.
pub shared port Waiting = KeyQueue {
  add,
  is_in_marked_paste,
  take_first,
  drop_through_ctrl_c,
  clear,
  first_line,
  take_all,
  take_after_first_line,
  put_back,
}

default Waiting = KeyQueue {}

type KeyQueue {
  bytes: Deque<u8> = Deque(),
  size_through_ctrl_c: Size = 0,  // of the bytes up to the last Ctrl-C, or 0 if there's none
  tracker: pastes.Tracker = pastes.Tracker(),
}

// Inside a marked paste, Ctrl-C's byte is only text.
fn KeyQueue.add(edit self, bytes: [u8]) {
  @tracker.mark_bursts(bytes, (byte, is_pasted) => {
    @bytes.push_back(byte)
    if byte == ctrl_c and not is_pasted { @size_through_ctrl_c = @bytes.size }
  })
}

// Whether a marked paste has begun to arrive, and its end hasn't.
fn KeyQueue.is_in_marked_paste(self) -> Bool { @tracker.is_in_marked_paste() }

fn KeyQueue.take_first(edit self, max_bytes: Size) -> List<u8> {
  var taken = List<u8>()
  while taken.size < max_bytes and @bytes.pop_front() is some(byte) { taken.push(byte) }
  @size_through_ctrl_c = max(@size_through_ctrl_c - taken.size, 0)
  taken
}

// Drops the last Ctrl-C and the keys before it, and returns whether there was one.
fn KeyQueue.drop_through_ctrl_c(edit self) -> Bool {
  not @take_first(@size_through_ctrl_c).is_empty()
}

fn KeyQueue.clear(edit self) { self = KeyQueue {} }

// It includes the line's end if that has arrived, and leaves out a paste's marks.
fn KeyQueue.first_line(self) -> Text { pastes.without_marks(@first_line_with_marks().utf8_lossy()) }

fn KeyQueue.first_line_with_marks(self) -> List<u8> {
  var line = List<u8>()
  for byte in @bytes {
    line.push(byte)
    if line_ends.has(byte) { break }
  }

  line
}

// Takes the keys out, to be put back later. None of them may be a Ctrl-C.
fn KeyQueue.take_all(edit self) -> Deque<u8> { replace(edit @bytes, Deque()) }

// The same, but it leaves the first line, as if that had been typed. If that line began a marked
// paste, the rest of the paste gets the mark.
fn KeyQueue.take_after_first_line(edit self) -> Deque<u8> {
  line = @take_first(@first_line_with_marks().size).utf8_lossy()
  var rest = @take_all()
  if pastes.is_left_open(line) {
    for byte in pastes.start_mark.bytes.reversed() { rest.push_front(byte) }
  }

  for byte in pastes.without_marks(line).bytes { @bytes.push_back(byte) }
  rest
}

// Puts keys that were taken out in front of any that have arrived since.
fn KeyQueue.put_back(edit self, take earlier: Deque<u8>) {
  if @size_through_ctrl_c > 0 { return }  // That press would drop them.
  for byte in @bytes { earlier.push_back(byte) }
  @bytes = earlier
}
