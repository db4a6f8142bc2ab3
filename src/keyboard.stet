// Reads keys from a terminal into the `Waiting` queue, and gives them to the editor from there.
import screen_io { ScreenIo }
import tasks
import ./cut_lines { Cuts }
import ./key_queue { Waiting }
import ./pastes

const read_size = 65536

// A paste is taken to be over when nothing has come for this long.
const pause = 100ms

// Adds the keys that have arrived, and if they're a paste, those that come until it pauses. If it
// `expects_more`, it waits for a pause in any case, and for the end of a marked paste.
//
// The keys have to be raw. Otherwise a Ctrl-C could empty the terminal just as it's read, and the
// read would block until the next Enter.
pub fn catch_up(expects_more: Bool = false) {
  Waiting.add(read_on(read_within(0s) else [], expects_more))
  while expects_more and Waiting.is_in_marked_paste() and read_within(forever) is some(bytes) {
    Waiting.add(read_on(bytes))
  }
}

// Returns the bytes of one read, and those that come behind them.
fn read_on(take first: List<u8>, expects_more: Bool = false) -> List<u8> {
  var bytes = Cuts.insert_sign_if_cut(first)
  loop {
    more = read_within(if expects_more or pastes.may_go_on(bytes) { pause } else { 0s })
      else return bytes
    bytes.append(more)
  }
}

// Unlike a deadline, a race that's over at once still gets the keys that have arrived.
fn read_within(wait: Duration) -> List<u8>? {
  (_, arrival) =
    tasks.race(() => if wait > 0s { _ = tasks.sleep(wait) }, () => Stdin.read(read_size))
  if arrival is :ok(bytes) { bytes } else { none }
}

// Gives the editor the waiting keys. It goes inside the provider that `terminal.prompt` gives.
pub data WaitingFirst {}

pub WaitingFirst is ScreenIo {
  forward size, palette, is_full_screen, hold, release, draw, write, wait_for_resize

  fn suspend(self) -> ScreenIo.suspend {
    outcome = ScreenIo.suspend()
    Cuts.note_keys_were_not_raw()
    catch_up()
    outcome
  }

  fn read(self, max_bytes: Size) -> ScreenIo.read {
    waiting = Waiting.take_first(max_bytes)
    if not waiting.is_empty() { return :bytes(waiting) }
    arrival = ScreenIo.read(read_size)
    :bytes(bytes) = arrival else return arrival
    Waiting.add(read_on(bytes))
    :bytes(Waiting.take_first(max_bytes))
  }
}
