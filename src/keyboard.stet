// Holds the keys that have arrived at a terminal until the line editor asks for them. The editor
// reads nothing past an Enter, so it couldn't say what's waiting behind one.
import screen_io { ScreenIo }
import tasks
import extra/tui

const ctrl_c = 3
const control_keys = ascii_set_where(byte => byte < ' ' or byte == 0x7f)
const read_size = 65536
const paste_start = "\u{1b}[200~"
const paste_end = "\u{1b}[201~"

// Unless the keys are raw, a terminal keeps only this many bytes of a line, and then its end.
pub const full_line_size = 4095

// This stands where text may be missing, so it stays with a line that's edited or recalled.
pub const cut_sign = "\u{fffd}cut\u{fffd}"

// Nobody types this many bytes at once, so they're a paste. It's taken to be over at a pause.
const burst_size = 64
const pause = 100ms

// Enter sends a CR, which a terminal turns into an LF unless the keys are raw.
const line_ends = ascii_set("\r\n")

// It's a port because the editor reads in a task of its own.
pub shared port Waiting = Keys {
  add,
  is_in_marked_paste,
  take_first,
  drop_through_ctrl_c,
  clear,
  first_line,
  set_aside,
  bring_back,
  expect_cut,
  sign_any_cut,
}

default Waiting = Keys {}

type Keys {
  bytes: Deque<u8> = Deque(),
  size_through_ctrl_c: Size = 0,  // of the bytes up to the last Ctrl-C, or 0 if there's none
  aside: Deque<u8> = Deque(),  // what came before the question that's open
  may_be_cut: Bool = false,  // whether the keys have been anything but raw since the last read
  parser: tui.InputParser = tui.InputParser(read_size),  // only to tell where keys and pastes end
}

// The editor lays out its whole line after each key, so a long run of text is marked as a paste.
fn Keys.add(edit self, bytes: [u8]) {
  var rest = bytes
  while rest is [first, ..] {
    text = rest[..if @is_between_keys() { text_size(rest) } else { 0 }]
    if text.size >= burst_size {
      for byte in concat([paste_start, text, paste_end]) { @bytes.push_back(byte) }
      rest = rest[text.size..]
    } else {
      @add_byte(first)
      rest = rest[1..]
    }
  }
}

// Returns the size of the whole characters that come before the first control key.
fn text_size(bytes: [u8]) -> Size {
  bytes[..bytes.find_in(control_keys) else bytes.size].trim_partial_char().size
}

fn Keys.add_byte(edit self, byte: u8) {
  @bytes.push_back(byte)
  if byte == ctrl_c and not @is_in_marked_paste() { @size_through_ctrl_c = @bytes.size }
  @parser.push([byte])
  while @parser.next() is not none {}
}

fn Keys.is_between_keys(self) -> Bool {
  not @is_in_marked_paste() and @parser.next_timeout() is none
}

fn Keys.is_in_marked_paste(self) -> Bool { @parser.bytes_to_end_paste() is not none }

fn Keys.take_first(edit self, max_bytes: Size) -> List<u8> {
  var taken = List<u8>()
  while taken.size < max_bytes and @bytes.pop_front() is some(byte) { taken.push(byte) }
  @size_through_ctrl_c = max(@size_through_ctrl_c - taken.size, 0)
  taken
}

// Drops the last Ctrl-C and the keys before it, and returns whether there was one.
fn Keys.drop_through_ctrl_c(edit self) -> Bool { not @take_first(@size_through_ctrl_c).is_empty() }

fn Keys.clear(edit self) { self = Keys { may_be_cut: @may_be_cut } }

fn Keys.expect_cut(edit self) { @may_be_cut = true }

// A terminal only cuts a line that fills it, so that line is all that the next read starts with.
fn Keys.sign_any_cut(edit self, take bytes: List<u8>) -> List<u8> {
  if replace(edit @may_be_cut, false)
      and bytes.size >= full_line_size
      and not is_finished(bytes[..full_line_size]) {
    // The end of a marked paste may have been lost, and without one the editor would wait forever.
    bytes.replace_range(full_line_size, full_line_size, concat([paste_end, cut_sign]))
  }

  bytes
}

// Whether a line has its end.
pub fn is_finished(line: [u8]) -> Bool { line.find_in(line_ends) is not none }

// It includes the line's end if that has arrived, and leaves out a paste's marks.
fn Keys.first_line(self) -> Text {
  @first_line_with_marks().utf8_lossy().replace(paste_start, "").replace(paste_end, "")
}

fn Keys.first_line_with_marks(self) -> List<u8> {
  var line = List<u8>()
  for byte in @bytes {
    line.push(byte)
    if line_ends.has(byte) { break }
  }

  line
}

// Keeps the keys from a question, until `bring_back`. None of them may be a Ctrl-C.
fn Keys.set_aside(edit self, except_first_line: Bool) {
  var kept = ""
  if except_first_line {
    kept = @first_line()
    taken = @take_first(@first_line_with_marks().size).utf8_lossy()
    if taken.count(paste_start) > taken.count(paste_end) {
      for byte in paste_start.bytes.reversed() { @bytes.push_front(byte) }
    }
  }

  swap(edit @bytes, edit @aside)
  for byte in kept.bytes { @bytes.push_back(byte) }
}

// They go in front of any keys that came behind the answer, unless the question was interrupted.
fn Keys.bring_back(edit self, is_interrupted: Bool) {
  var earlier = replace(edit @aside, Deque())
  if is_interrupted {
    _ = @drop_through_ctrl_c()  // More presses count as the same one.
    return
  }

  if @size_through_ctrl_c > 0 { return }  // That press would drop them.
  for byte in @bytes { earlier.push_back(byte) }
  @bytes = earlier
}

// Adds the keys that have arrived, and if they're a paste, those that come until it pauses. If it
// `expects_more`, it waits for a pause in any case, and for the end of a marked paste.
//
// The keys have to be raw. Otherwise a Ctrl-C could empty the terminal just as it's read, and the
// read would block until the next Enter.
pub fn catch_up(expects_more: Bool = false) {
  Waiting.add(read_on(read_within(0s) else [], expects_more))
  while expects_more and Waiting.is_in_marked_paste() and read_within(forever) is some(bytes) {
    Waiting.add(read_on(bytes))
  }
}

// Returns the bytes of one read, and those that come behind them.
fn read_on(take first: List<u8>, expects_more: Bool = false) -> List<u8> {
  var bytes = Waiting.sign_any_cut(first)
  loop {
    is_pasting = bytes.size >= burst_size and not bytes.trim_end().ends_with(paste_end)
    more = read_within(if expects_more or is_pasting { pause } else { 0s }) else return bytes
    bytes.append(more)
  }
}

// Unlike a deadline, a race that's over at once still gets the keys that have arrived.
fn read_within(wait: Duration) -> List<u8>? {
  (_, arrival) =
    tasks.race(() => if wait > 0s { _ = tasks.sleep(wait) }, () => Stdin.read(read_size))
  if arrival is :ok(bytes) { bytes } else { none }
}

// Gives the editor the waiting keys. It goes inside the provider that `terminal.prompt` gives.
pub data WaitingFirst {}

pub WaitingFirst is ScreenIo {
  forward size, palette, is_full_screen, hold, release, draw, write, wait_for_resize

  fn suspend(self) -> ScreenIo.suspend {
    outcome = ScreenIo.suspend()
    Waiting.expect_cut()
    catch_up()
    outcome
  }

  fn read(self, max_bytes: Size) -> ScreenIo.read {
    waiting = Waiting.take_first(max_bytes)
    if not waiting.is_empty() { return :bytes(waiting) }
    arrival = ScreenIo.read(read_size)
    :bytes(bytes) = arrival else return arrival
    Waiting.add(read_on(bytes))
    :bytes(Waiting.take_first(max_bytes))
  }
}
