// Returns all that the tracker passes on, and the part of that which it says was pasted.
fn tracked(keys: Str) -> (Text, Text) {
  var tracker = Tracker(), all = List<u8>(), pasted = List<u8>()
  tracker.mark_bursts(keys, (byte, is_pasted) => {
    all.push(byte)
    if is_pasted { pasted.push(byte) }
  })

  (all.utf8_lossy(), pasted.utf8_lossy())
}

test "a burst is marked up to its first control key, and shorter text isn't" {
  (short, long) = ("x".repeat(63), "x".repeat(64))
  expect tracked("{short}\r").0 == "{short}\r"
  expect tracked("{long}\r{short}").0 == "{start_mark}{long}{end_mark}\r{short}"
}

test "a marked paste is passed on as it came" {
  text = "x".repeat(64) + "\u{3}"
  keys = "a{start_mark}{text}{end_mark}b"
  expect tracked(keys) == (keys, text + end_mark)
}
