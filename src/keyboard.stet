// Holds the keys that have arrived at a terminal until the line editor asks for them. The editor
// reads nothing past an Enter, so it couldn't say what's waiting behind one.
import screen_io { ScreenIo }
import tasks
import extra/tui

const ctrl_c = 3
const read_size = 65536

// It's a port because the editor reads in a task of its own.
pub shared port Waiting = Keys { add, take_first, drop_through_ctrl_c, clear }

default Waiting = Keys {}

type Keys {
  bytes: Deque<u8> = Deque(),
  size_through_ctrl_c: Size = 0,  // of the bytes up to the last Ctrl-C, or 0 if there's none
  parser: tui.InputParser = tui.InputParser(read_size),  // only to tell where a marked paste ends
}

fn Keys.add(edit self, bytes: [u8]) {
  for byte in bytes {
    @bytes.push_back(byte)
    if byte == ctrl_c and not @is_in_marked_paste() { @size_through_ctrl_c = @bytes.size }
    @parser.push([byte])
    while @parser.next() is not none {}
  }
}

fn Keys.is_in_marked_paste(self) -> Bool { @parser.bytes_to_end_paste() is not none }

fn Keys.take_first(edit self, max_bytes: Size) -> List<u8> {
  var taken = List<u8>()
  while taken.size < max_bytes and @bytes.pop_front() is some(byte) { taken.push(byte) }
  @size_through_ctrl_c = max(@size_through_ctrl_c - taken.size, 0)
  taken
}

// Drops the last Ctrl-C and the keys before it, and returns whether there was one.
fn Keys.drop_through_ctrl_c(edit self) -> Bool { not @take_first(@size_through_ctrl_c).is_empty() }

fn Keys.clear(edit self) { self = Keys {} }

// Adds the keys that have arrived, without waiting for more. The keys have to be raw. Otherwise a
// Ctrl-C could empty the terminal just as it's read, and the read would block until the next Enter.
pub fn catch_up() {
  while tasks.race(() => {}, () => Stdin.read(read_size)).1 is :ok(bytes) { Waiting.add(bytes) }
}

// Gives the editor the waiting keys. It goes inside the provider that `terminal.prompt` gives.
pub data WaitingFirst {}

pub WaitingFirst is ScreenIo {
  forward size, palette, is_full_screen, hold, release, draw, write, wait_for_resize, suspend

  fn read(self, max_bytes: Size) -> ScreenIo.read {
    waiting = Waiting.take_first(max_bytes)
    if not waiting.is_empty() { return :bytes(waiting) }
    arrival = ScreenIo.read(read_size)
    :bytes(bytes) = arrival else return arrival
    Waiting.add(bytes)
    :bytes(Waiting.take_first(max_bytes))
  }
}
