// Holds the keys that have arrived at a terminal until the line editor asks for them. The editor
// reads nothing past an Enter, so it couldn't say what's waiting behind one.
import screen_io { ScreenIo }
import tasks
import ./cut_lines { Cuts }
import ./pastes

const ctrl_c = 3
const read_size = 65536

// A paste is taken to be over when nothing has come for this long.
const pause = 100ms

// Enter sends a CR, which a terminal turns into an LF unless the keys are raw.
const line_ends = ascii_set("\r\n")

// It's a port because the editor reads in a task of its own.
pub shared port Waiting = Keys {
  add,
  is_in_marked_paste,
  take_first,
  drop_through_ctrl_c,
  clear,
  first_line,
  set_aside,
  bring_back,
}

default Waiting = Keys {}

type Keys {
  bytes: Deque<u8> = Deque(),
  size_through_ctrl_c: Size = 0,  // of the bytes up to the last Ctrl-C, or 0 if there's none
  aside: Deque<u8> = Deque(),     // what came before the question that's open
  tracker: pastes.Tracker = pastes.Tracker(),
}

fn Keys.add(edit self, bytes: [u8]) {
  @tracker.mark_bursts(bytes, (byte, is_pasted) => {
    @bytes.push_back(byte)
    if byte == ctrl_c and not is_pasted { @size_through_ctrl_c = @bytes.size }
  })
}

fn Keys.is_in_marked_paste(self) -> Bool { @tracker.is_in_marked_paste() }

fn Keys.take_first(edit self, max_bytes: Size) -> List<u8> {
  var taken = List<u8>()
  while taken.size < max_bytes and @bytes.pop_front() is some(byte) { taken.push(byte) }
  @size_through_ctrl_c = max(@size_through_ctrl_c - taken.size, 0)
  taken
}

// Drops the last Ctrl-C and the keys before it, and returns whether there was one.
fn Keys.drop_through_ctrl_c(edit self) -> Bool { not @take_first(@size_through_ctrl_c).is_empty() }

fn Keys.clear(edit self) { self = Keys {} }

// Whether a line has its end.
pub fn is_finished(line: [u8]) -> Bool { line.find_in(line_ends) is not none }

// It includes the line's end if that has arrived, and leaves out a paste's marks.
fn Keys.first_line(self) -> Text { pastes.without_marks(@first_line_with_marks().utf8_lossy()) }

fn Keys.first_line_with_marks(self) -> List<u8> {
  var line = List<u8>()
  for byte in @bytes {
    line.push(byte)
    if line_ends.has(byte) { break }
  }

  line
}

// Keeps the keys from a question, until `bring_back`. None of them may be a Ctrl-C.
fn Keys.set_aside(edit self, except_first_line: Bool) {
  var kept = ""
  if except_first_line {
    kept = @first_line()
    taken = @take_first(@first_line_with_marks().size).utf8_lossy()
    if pastes.is_left_open(taken) {
      for byte in pastes.start_mark.bytes.reversed() { @bytes.push_front(byte) }
    }
  }

  swap(edit @bytes, edit @aside)
  for byte in kept.bytes { @bytes.push_back(byte) }
}

// They go in front of any keys that came behind the answer, unless the question was interrupted.
fn Keys.bring_back(edit self, is_interrupted: Bool) {
  var earlier = replace(edit @aside, Deque())
  if is_interrupted {
    _ = @drop_through_ctrl_c()  // More presses count as the same one.
    return
  }

  if @size_through_ctrl_c > 0 { return }  // That press would drop them.
  for byte in @bytes { earlier.push_back(byte) }
  @bytes = earlier
}

// Adds the keys that have arrived, and if they're a paste, those that come until it pauses. If it
// `expects_more`, it waits for a pause in any case, and for the end of a marked paste.
//
// The keys have to be raw. Otherwise a Ctrl-C could empty the terminal just as it's read, and the
// read would block until the next Enter.
pub fn catch_up(expects_more: Bool = false) {
  Waiting.add(read_on(read_within(0s) else [], expects_more))
  while expects_more and Waiting.is_in_marked_paste() and read_within(forever) is some(bytes) {
    Waiting.add(read_on(bytes))
  }
}

// Returns the bytes of one read, and those that come behind them.
fn read_on(take first: List<u8>, expects_more: Bool = false) -> List<u8> {
  var bytes = Cuts.insert_sign_if_cut(first)
  loop {
    more = read_within(if expects_more or pastes.may_go_on(bytes) { pause } else { 0s })
      else return bytes
    bytes.append(more)
  }
}

// Unlike a deadline, a race that's over at once still gets the keys that have arrived.
fn read_within(wait: Duration) -> List<u8>? {
  (_, arrival) =
    tasks.race(() => if wait > 0s { _ = tasks.sleep(wait) }, () => Stdin.read(read_size))
  if arrival is :ok(bytes) { bytes } else { none }
}

// Gives the editor the waiting keys. It goes inside the provider that `terminal.prompt` gives.
pub data WaitingFirst {}

pub WaitingFirst is ScreenIo {
  forward size, palette, is_full_screen, hold, release, draw, write, wait_for_resize

  fn suspend(self) -> ScreenIo.suspend {
    outcome = ScreenIo.suspend()
    Cuts.note_keys_were_not_raw()
    catch_up()
    outcome
  }

  fn read(self, max_bytes: Size) -> ScreenIo.read {
    waiting = Waiting.take_first(max_bytes)
    if not waiting.is_empty() { return :bytes(waiting) }
    arrival = ScreenIo.read(read_size)
    :bytes(bytes) = arrival else return arrival
    Waiting.add(read_on(bytes))
    :bytes(Waiting.take_first(max_bytes))
  }
}
