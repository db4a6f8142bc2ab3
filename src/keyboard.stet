// Reads keys from a terminal into the `Waiting` queue, and gives them to the editor from there.
//
// The keys have to be raw for every read. Otherwise a Ctrl-C could empty the terminal just as it's
// read, and the read would block until the next Enter.
import screen_io { ScreenIo }
import tasks
import ./cut_lines { Cuts }
import ./key_queue { Waiting }
import ./pastes

const read_size = 65536

// A paste is taken to be over when nothing has come for this long.
const pause = 100ms

// Queues the keys that have arrived, and waits for more only if those look like a paste.
pub fn read_arrived() { queue_from(read_within(0s) else [], wait: 0s) }

// Queues keys until they pause, and until any marked paste has ended.
pub fn read_until_pause() {
  queue_from(read_within(0s) else [], wait: pause)
  while Waiting.is_in_marked_paste() and read_within(forever) is some(bytes) {
    queue_from(bytes, wait: 0s)
  }
}

// Queues the bytes of one read, and those behind them until none comes within `wait`. A paste
// always gets until it pauses, so that it's queued in one piece.
fn queue_from(take first: List<u8>, wait: Duration) {
  var bytes = Cuts.insert_sign_if_cut(first)
  while read_within(if pastes.may_go_on(bytes) { pause } else { wait }) is some(more) {
    bytes.append(more)
  }

  Waiting.add(bytes)
}

// Unlike a deadline, a race that's over at once still gets the keys that have arrived.
fn read_within(wait: Duration) -> List<u8>? {
  (_, arrival) =
    tasks.race(() => if wait > 0s { _ = tasks.sleep(wait) }, () => Stdin.read(read_size))
  if arrival is :ok(bytes) { bytes } else { none }
}

// Gives the editor the waiting keys. It goes inside the provider that `terminal.prompt` gives.
pub data WaitingFirst {}

pub WaitingFirst is ScreenIo {
  forward size, palette, is_full_screen, hold, release, draw, write, wait_for_resize

  // While Ctrl-Z has the program stopped, the keys aren't raw.
  fn suspend(self) -> ScreenIo.suspend {
    outcome = ScreenIo.suspend()
    Cuts.note_keys_were_not_raw()
    read_arrived()
    outcome
  }

  fn read(self, max_bytes: Size) -> ScreenIo.read {
    waiting = Waiting.take_first(max_bytes)
    if not waiting.is_empty() { return :bytes(waiting) }
    arrival = ScreenIo.read(read_size)
    :bytes(bytes) = arrival else return arrival
    queue_from(bytes, wait: 0s)
    :bytes(Waiting.take_first(max_bytes))
  }
}
