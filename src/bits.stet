// Reads and writes fields of up to 64 bits in a list of words. The list is one long row of bits,
// which starts at the lowest bit of the first word, so a field may lie across two words.

pub type FieldSize = Int where 1 <= it <= 64

pub spec fn bit_at(words: [u64], at: Int) -> Bool {
  0 <= at < 64 * words.size and has_bit(words[at / 64], at % 64)
}

// Returns a word whose lowest `size` bits are set.
pub fn ones(size: FieldSize) -> u64 {
  claim every k in 0..64 { has_bit(result, k) == (k < size) }

  u64.max_value() >> (64 - size)
}

// Takes each bit from `chosen` where `choice` has a one, and from `other` where it has a zero.
pub fn select(choice: u64, chosen: u64, other: u64) -> u64 {
  claim every k in 0..64 {
    has_bit(result, k) == if has_bit(choice, k) { has_bit(chosen, k) } else { has_bit(other, k) }
  }

  (chosen & choice) | (other & ~choice)
}

pub fn load(words: [u64], at: Size, size: FieldSize) -> u64 {
  require at + size <= 64 * words.size
  claim every k in 0..64 { has_bit(result, k) == (k < size and bit_at(words, at + k)) }

  (index, shift) = (at / 64, at % 64)
  low = words[index] >> shift
  if shift + size <= 64 { return low & ones(size) }
  (low | (words[index + 1] <<% (64 - shift))) & ones(size)
}

// Stores the lowest `size` bits of `value`.
pub fn store(edit words: [u64], at: Size, size: FieldSize, value: u64) {
  require at + size <= 64 * words.size
  claim every i in 0..64 * words.size {
    bit_at(words, i)
      == if at <= i < at + size { has_bit(value, i - at) } else { bit_at(old words, i) }
  }

  (index, shift) = (at / 64, at % 64)
  words[index] = select(ones(size) <<% shift, value <<% shift, words[index])
  if shift + size > 64 {
    words[index + 1] = select(ones(shift + size - 64), value >> (64 - shift), words[index + 1])
  }
}

pub proof fn same_bits_same_word(a: u64, b: u64) {
  require every k in 0..64 { has_bit(a, k) == has_bit(b, k) }
  claim a == b
}

pub proof fn same_bits_same_words(a: [u64], b: [u64]) {
  require a.size == b.size
  require every i in 0..64 * a.size { bit_at(a, i) == bit_at(b, i) }
  claim a == b

  prove every index in 0..a.size { a[index] == b[index] } by {
    same_bits_same_word(a[index], b[index])
  }
}
