#!/bin/sh
# Blits on the largest framebuffer, through the widest mask, and checks the far corner.
set -e

"$PROGRAM" > out <<'END'
screen 16384 16384 32
fill all count
mask stripes 16384,2 columns
blit copy 0,16381,16384,2 1,16382 stripes
show 16380,16381,9,9
END

cat > expected <<'END'
       16380    16381    16382    16383
16381  0fff7ffc 0fff7ffd 0fff7ffe 0fff7fff
16382  0fffbffc 0fff7ffc 0fffbffe 0fff7ffe
16383  0ffffffc 0fffbffc 0ffffffe 0fffbffe
END
tail -n 4 out | diff expected -

# Scrolls the whole of a one-bit screen of that size, which moves the top and left borders inward.
printf 'screen 16384 16384 1\nfill all border\nblit copy all 1,1\nshow 0,16382,3,2\n' |
  "$PROGRAM" | tail -n 2 > out
printf '16382  # # .\n16383  # # .\n' | diff - out

# Scrolls the far corner of the largest screen under another window, and repaints it.
"$PROGRAM" > out <<'END'
screen 16384 16384 32
clip all minus 16382,16382,1,1
fill all count
blit copy 16381,16382,3,2 16381,16381
fill exposed count
show 16381,16381,3,1
END

cat > expected <<'END'
box 16381,16382,3,1 to 16381,16381,3,1
box 16381,16383,1,1 to 16381,16382,1,1
box 16383,16383,1,1 to 16383,16382,1,1
exposed 16382,16381,1,1
       16381    16382    16383
16381  0fffbffd 00000000 0fffbfff
16382  0ffffffd 00000000 0fffffff
filled 16382,16381,1,1
       16381    16382    16383
16381  0fffbffd 0fff7ffe 0fffbfff
END
tail -n 10 out | diff expected -
