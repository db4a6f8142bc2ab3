// What each command prints when it's piped in, with no clip.
import server/scenarios { CommandResult, run_command }
import ../main { with_tool }
import ./helpers { piped, question }

test "describe a screen, fill it and show it" with scenarios {
  with_tool(() => {
    result = piped([
      "# a comment",
      "screen 4 2 8",
      "",
      "fill all count",
      "  fill 2,-5,9,6 0xff",
      "show",
      "show 3,1,5,5",
      "show 4,0,1,1",
      "quit",
      "show",
    ])
    expect result == CommandResult {
      stdout: """
        4 by 2 pixels, 8 bits each
        filled 0,0,4,2
        filled 2,0,2,1
           0  1  2  3
        0  00 01 ff ff
        1  04 05 06 07
           3
        1  07
        nothing is left after clipping

        """,
    }
  })
}

test "a blit reports its clipping and direction, and dumps its destination" with scenarios {
  with_tool(() => {
    result = piped([
      "screen 4 3 4",
      "fill all count",
      "blit copy all 1,1",
      "blit xor 1,0,2,1 0,0",
      "blit copy all 4,0",
      "show",
    ])
    expect result == CommandResult {
      stdout: """
        4 by 3 pixels, 4 bits each
        filled 0,0,4,3
        copy 0,0,3,2 to 1,1,3,2 (clipped): bottom to top, right to left
           1 2 3
        1  0 1 2
        2  4 5 6
        xor 1,0,2,1 to 0,0,2,1: top to bottom, left to right
           0 1
        0  1 3
        nothing is left after clipping
           0 1 2 3
        0  1 3 2 3
        1  4 0 1 2
        2  8 4 5 6

        """,
    }
  })
}

test "a mask stays at the destination's corner, even off the screen" with scenarios {
  with_tool(() => {
    result = piped([
      "mask arrow 100/111/110",
      "mask arrow",
      "screen 6 4 4",
      "fill all 1",
      "blit set all -1,1 arrow",
      "blit set all 0,1 dart",
    ])
    expect result == CommandResult {
      exit_code: 1,
      stdout: """
        a mask of 3 by 3 pixels
           0 1 2
        0  # . .
        1  # # #
        2  # # .
        6 by 4 pixels, 4 bits each
        filled 0,0,6,4
        set 1,0,2,3 to 0,1,2,3 (clipped): bottom to top, right to left
           0 1
        1  1 1
        2  f f
        3  f 1

        """,
      stderr: "line 6: there's no mask named `dart`\n",
    }
  })
}

test "a mask may be named after one of the workbench's words" with scenarios {
  with_tool(() => {
    result = piped([
      "mask exposed 10/01",
      "mask all 01/10",
      "screen 3 2 4",
      "blit set all 1,0 exposed",
      "blit invert all 0,0 all",
      "show",
    ])
    expect result.stdout.ends_with("   0 1 2\n0  0 0 0\n1  f 0 f\n")
    expect result.exit_code == 0 and not result.stdout.contains(question)
  })
}

test "masks that are named in Latin-1 aren't taken for each other" with scenarios {
  with_tool(() => {
    input = concat(["# caf", [0xe9], "\nmask ", [0xe9], " 1\nmask ", [0xe8], " 0\nmask ", [0xe9]])
    expect run_command("", input: input) == CommandResult {
      exit_code: 1,
      stderr: """
        line 2: a mask's name has to be in UTF-8
        line 3: a mask's name has to be in UTF-8
        line 4: there's no mask named `\u{fffd}`

        """,
    }
  })
}

test "a name finds only the mask that was defined with the same bytes" (
  stem: Text,
  ending: u8,
  other_ending: u8,
) with scenarios {
  defined = concat(["m", stem, [ending]]).filter(byte => not byte.is_space())
  asked = concat(["m", stem, [other_ending]]).filter(byte => not byte.is_space())
  with_tool(() => {
    result = run_command("", input: concat(["mask ", defined, " 1\nmask ", asked]))
    is_valid = defined.utf8() is some(name) and not name.contains("\u{fffd}")
    expect result.stdout.ends_with("0  #\n") == (is_valid and asked == defined)
  })
}

test "a blit, a dump, a clip or a repaint needs a framebuffer" with scenarios {
  line = each(
    "blit copy 0,0,1,1 1,1",
    "show 0,0,1,1",
    "show",
    "clip",
    "clip off",
    "clip 0,0,1,1",
    "fill exposed 1",
  )
  with_tool(() => {
    expect piped([line]) == CommandResult {
      exit_code: 1,
      stderr: "line 1: there's no framebuffer yet: try `screen 32 16 4`\n",
    }
  })
}

test "help needs no framebuffer" with scenarios {
  with_tool(() => {
    expect piped(["help"]).stdout.contains("blit OPERATION SOURCE DESTINATION [MASK]")
  })
}
