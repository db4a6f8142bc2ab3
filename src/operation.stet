// The sixteen raster operations, which have their X11 names.

// `truth` gives the new bit for a (source, destination) pair of 00, 01, 10 and 11, in that order.
pub table Operation | word: Str       | formula: Str    | truth: [u8; 4] {
  copy_source       | "copy"          | "S"             | [0, 0, 1, 1]
  both              | "and"           | "S and D"       | [0, 0, 0, 1]
  either            | "or"            | "S or D"        | [0, 1, 1, 1]
  xor               | "xor"           | "S xor D"       | [0, 1, 1, 0]
  invert            | "invert"        | "not D"         | [1, 0, 1, 0]
  clear             | "clear"         | "0"             | [0, 0, 0, 0]
  set               | "set"           | "1"             | [1, 1, 1, 1]
  noop              | "noop"          | "D"             | [0, 1, 0, 1]
  nand              | "nand"          | "not (S and D)" | [1, 1, 1, 0]
  nor               | "nor"           | "not (S or D)"  | [1, 0, 0, 0]
  equiv             | "equiv"         | "not (S xor D)" | [1, 0, 0, 1]
  copy_inverted     | "copy-inverted" | "not S"         | [1, 1, 0, 0]
  and_inverted      | "and-inverted"  | "(not S) and D" | [0, 1, 0, 0]
  or_inverted       | "or-inverted"   | "(not S) or D"  | [1, 1, 0, 1]
  and_reverse       | "and-reverse"   | "S and (not D)" | [0, 0, 1, 0]
  or_reverse        | "or-reverse"    | "S or (not D)"  | [1, 0, 1, 1]
}

pub spec fn Operation.gives(self, source: Bool, destination: Bool) -> Bool {
  @truth[(if source { 2 } else { 0 }) + (if destination { 1 } else { 0 })] == 1
}

pub fn Operation.uses_source(self) -> Bool {
  claim result
    == (@gives(false, false) != @gives(true, false) or @gives(false, true) != @gives(true, true))

  self is not :invert | :set | :clear | :noop
}

// Each bit of the result depends only on the same bit of the two words, so this works as well on a
// word that's full of pixels as on one pixel.
pub fn Operation.apply(self, source: u64, destination: u64) -> u64 {
  claim every k in 0..64 {
    has_bit(result, k) == @gives(has_bit(source, k), has_bit(destination, k))
  }

  match self {
    :copy_source => source
    :both => source & destination
    :either => source | destination
    :xor => source ^ destination
    :invert => ~destination
    :clear => 0
    :set => u64.max_value()
    :noop => destination
    :nand => ~(source & destination)
    :nor => ~(source | destination)
    :equiv => ~(source ^ destination)
    :copy_inverted => ~source
    :and_inverted => ~source & destination
    :or_inverted => ~source | destination
    :and_reverse => source & ~destination
    :or_reverse => source | ~destination
  }
}
