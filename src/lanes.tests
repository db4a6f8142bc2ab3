expect spread(0b1101, 4, 1) == 0b1101
expect spread(0b1101, 4, 4) == 0xff0f
expect spread(0b110, 2, 24) == 0xffff_ff00_0000
expect spread(0b10, 2, 32) == 0xffff_ffff_0000_0000
