// X11 numbers its operations so that the number is the result for these two nibbles.
test "each name means what it does in X11" {
  x11_order = [
    "clear", "and", "and-reverse", "copy", "and-inverted", "noop", "xor", "or",
    "nor", "equiv", "invert", "or-reverse", "copy-inverted", "or-inverted", "nand", "set",
  ]
  expect Operation.all.size == 16
  operation = each(Operation.all)
  expect x11_order[operation.apply(0b0011, 0b0101) & 0xf] == operation.word
}
