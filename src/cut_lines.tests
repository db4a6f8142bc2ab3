fn gets_sign(edit watch: CutWatch, keys: Str) -> Bool {
  has_sign(watch.insert_sign_if_cut(copy keys.bytes).utf8_lossy())
}

test "only a full line gets the sign, and only in the first read since the keys weren't raw" {
  (size, is_cut) = each((4094, false), (4095, true))
  line = "x".repeat(size) + "\n"
  var watch = CutWatch {}
  expect not gets_sign(edit watch, line)
  watch.note_keys_were_not_raw()
  expect gets_sign(edit watch, line) == is_cut
  expect not gets_sign(edit watch, line)
}
