import ./pastes { end_mark, start_mark }

fn queue_of(keys: Str) -> KeyQueue {
  var queue = KeyQueue {}
  queue.add(keys)
  queue
}

fn drain(edit queue: KeyQueue) -> Text { queue.take_first(1000).utf8_lossy() }

test "the keys up to the last Ctrl-C are dropped, and one that was pasted doesn't count" {
  pasted = "{start_mark}\u{3}{end_mark}"
  var queue = queue_of("a\u{3}b\u{3}c{pasted}")
  expect queue.drop_through_ctrl_c()
  expect not queue.drop_through_ctrl_c()
  expect drain(edit queue) == "c{pasted}"
}

test "keys that are put back come first, unless a Ctrl-C has arrived since" {
  (since, expected) = each(("b", "ab"), ("\u{3}b", "\u{3}b"))
  var queue = queue_of("a")
  earlier = queue.take_all()
  queue.add(since)
  queue.put_back(earlier)
  expect drain(edit queue) == expected
}

test "a paste's first line can be left as typed keys, and the rest is still a paste" {
  var queue = queue_of("{start_mark}y\rshow{end_mark}")
  rest = queue.take_after_first_line()
  expect drain(edit queue) == "y\r"
  queue.put_back(rest)
  expect drain(edit queue) == "{start_mark}show{end_mark}"
}
