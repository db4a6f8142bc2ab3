test "a field that lies across two words" {
  var words: List<u64> = [0, u64.max_value()]
  store(edit words, 56, 16, 0xf_12ab)
  expect words == [0xab00_0000_0000_0000, 0xffff_ffff_ffff_ff12]
  expect load(words, 56, 16) == 0x12ab
}

type Offset = Int where 0 <= it <= 64

test "a field reads back, and storing the old one undoes it" (
  first: u64,
  second: u64,
  at: Offset,
  size: FieldSize,
  value: u64,
) {
  var words: List<u64> = [first, second]
  before = load(words, at, size)
  store(edit words, at, size, value)
  expect load(words, at, size) == value & ones(size)
  store(edit words, at, size, before)
  expect words == [first, second]
}
