// Setting a clip, and filling and blitting through it.
import server/scenarios { CommandResult }
import ../main { with_tool }
import ../model
import ./helpers { holed, holed_boxes, on_counted_screen, piped, question }

const nothing_left = "nothing is left after clipping\n"
const two_boxes = "clip 1,1,1,2 plus 3,1,2,2"

test "a clip is listed in bands, and replaces the one before" with scenarios {
  with_tool(() => {
    result = on_counted_screen([
      holed,
      "clip",
      "clip -5,-5,8,7 plus 3,0,9,2 plus 0,2,6,1",
      "clip 0,0,3,3 minus 1,1,9,9 plus 2,2,1,1",
      "clip all minus all",
    ])
    expect result == CommandResult {
      stdout: holed_boxes + holed_boxes + """
        a clip of 1 box
        0,0,6,3
        a clip of 4 boxes
        0,0,3,1
        0,1,1,1
        0,2,1,1
        2,2,1,1
        a clip of 0 boxes

        """,
    }
  })
}

test "a large count of boxes has no comma" with scenarios {
  columns = List.filled_by(1000, x => "{2 * x},0,1,1").join(" plus ")
  with_tool(() => {
    expect piped(["screen 2000 1 1", "clip {columns}"]).stdout.lines()[1] == "a clip of 1000 boxes"
  })
}

test "`clip off` and `screen` remove the clip" with scenarios {
  with_tool(() => {
    expect on_counted_screen(["clip off", holed, "clip off", "clip"])
      == CommandResult { stdout: "no clip\n{holed_boxes}no clip\nno clip\n" }
    expect on_counted_screen([holed, "screen 6 4 8", "clip"])
      == CommandResult { stdout: "{holed_boxes}6 by 4 pixels, 8 bits each\nno clip\n" }
  })
}

test "a mistake leaves the clip as it was" with scenarios {
  mistake = each(
    "clip all minus",
    "clip minus all",
    "clip all 0,0,1,1",
    "clip all plus 1,1",
    "screen 0 4 8",
  )
  with_tool(() => {
    result = on_counted_screen([holed, mistake, "clip"])
    expect result.stdout == holed_boxes + holed_boxes
    expect result.exit_code == 1 and result.stderr.starts_with("line 4: ")
  })
}

test "a fill lists the boxes of what it reached, and not those of the clip" with scenarios {
  with_tool(() => {
    expect on_counted_screen([holed, "fill 0,0,2,4 0", "fill 2,1,2,2 0", "fill 6,0,1,1 0"]).stdout
      == holed_boxes + "filled 0,0,2,4\n{nothing_left}{nothing_left}"
  })
}

test "a clip of the whole screen adds a blit's box, and changes nothing else" with scenarios {
  (clip, listed, box) = each(
    ("", "", ""),
    ("clip all", "a clip of 1 box\n0,0,6,4\n", "box 1,1,2,1 to 0,0,2,1\n"),
    ("clip all\nclip off", "a clip of 1 box\n0,0,6,4\nno clip\n", ""),
  )
  with_tool(() => {
    expect piped(["screen 6 4 8", clip, "fill 1,1,9,2 5", "blit copy 1,1,2,1 0,0"])
      == CommandResult {
        stdout: "6 by 4 pixels, 8 bits each\n{listed}filled 1,1,5,2\n"
          + "copy 1,1,2,1 to 0,0,2,1: top to bottom, left to right\n{box}   0  1\n0  05 05\n",
      }
  })
}

test "a clip doesn't move a pattern, or limit `show` and `mask`" with scenarios {
  with_tool(() => {
    result =
      on_counted_screen([two_boxes, "fill 0,0,4,4 ramp", "show", "mask m 2,1 rows", "mask m"])
    expect result == CommandResult {
      stdout: """
        a clip of 2 boxes
        1,1,1,2
        3,1,2,2
        filled 1,1,1,2
        filled 3,1,1,2
           0  1  2  3  4  5
        0  00 01 02 03 04 05
        1  06 01 08 03 0a 0b
        2  0c 01 0e 03 10 11
        3  12 13 14 15 16 17
        a mask of 2 by 1 pixels
           0 1
        0  # #

        """,
    }
  })
}

test "a scroll lists its boxes, and what it exposed" with scenarios {
  with_tool(() => {
    expect on_counted_screen([holed, "blit copy all 0,-1"]).stdout == holed_boxes + """
      copy 0,1,6,3 to 0,0,6,3 (clipped): top to bottom, left to right
      box 0,1,6,1 to 0,0,6,1
      box 0,2,2,2 to 0,1,2,2
      box 4,2,2,2 to 4,1,2,2
      exposed 2,0,2,1
         0  1  2  3  4  5
      0  06 07 08 09 0a 0b
      1  0c 0d 08 09 10 11
      2  12 13 0e 0f 16 17

      """
  })
}

test "boxes that move down and left go left to right, unlike the summary" with scenarios {
  with_tool(() => {
    expect on_counted_screen(["clip all minus 2,0,1,4", "blit copy all -2,1"]).stdout == """
      a clip of 2 boxes
      0,0,2,4
      3,0,3,4
      copy 2,0,4,3 to 0,1,4,3 (clipped): bottom to top, right to left
      box 2,0,2,3 to 0,1,2,3
      box 5,0,1,3 to 3,1,1,3
      exposed 0,1,1,3
         0  1  2  3
      1  02 03 08 05
      2  08 09 0e 0b
      3  0e 0f 14 11

      """
  })
}

test "a mask's bits shape no box, and exposed boxes always go forward" with scenarios {
  with_tool(() => {
    result = on_counted_screen([holed, "mask m 5,3 checker", "blit xor all 1,1 m"])
    expect result.stdout == holed_boxes + """
      a mask of 5 by 3 pixels
      xor 0,0,5,3 to 1,1,5,3 (clipped): bottom to top, right to left
      box 0,2,5,1 to 1,3,5,1
      box 3,0,2,2 to 4,1,2,2
      box 0,0,1,2 to 1,1,1,2
      exposed 4,2,1,1
      exposed 3,3,2,1
         1  2  3  4  5
      1  07 08 09 0a 0f
      2  0d 0e 0f 19 11
      3  1f 14 1b 16 07

      """
  })
}

test "only an operation that uses its source exposes anything" with scenarios {
  with_tool(
    () => for operation in model.operations {
      expect on_counted_screen([holed, "blit {operation} all 0,-1"]).stdout.contains("exposed")
        == (operation is not "invert" | "set" | "clear" | "noop")
    }
  )
}

test "a blit that the clip keeps from some pixel doesn't ask" with scenarios {
  with_tool(() => {
    result = on_counted_screen([two_boxes, "fill 0,0,4,4 ramp", "blit invert all all"])
    expect result.exit_code == 0
    expect result.stdout.ends_with("""
      filled 3,1,1,2
      invert 0,0,6,4 to 0,0,6,4: top to bottom, left to right
      box 1,1,1,2 to 1,1,1,2
      box 3,1,2,2 to 3,1,2,2
         1  2  3  4
      1  fe 08 fc f5
      2  fe 0e fc ef

      """)
  })
}

test "a blit asks just when it reaches every pixel through the clip" with scenarios {
  with_tool(() => {
    result = on_counted_screen([
      "clip 0,0,3,4 plus 3,0,3,4",
      "blit set all all",
      "n",
      "clip all minus 0,0,1,1",
      "blit set all all",
    ])
    expect result == CommandResult {
      stdout: """
        a clip of 1 box
        0,0,6,4
        {question}
        skipped
        a clip of 2 boxes
        1,0,5,1
        0,1,6,3
        set 0,0,6,4 to 0,0,6,4: top to bottom, left to right
        box 1,0,5,1 to 1,0,5,1
        box 0,1,6,3 to 0,1,6,3
           0  1  2  3  4  5
        0  00 ff ff ff ff ff
        1  ff ff ff ff ff ff
        2  ff ff ff ff ff ff
        3  ff ff ff ff ff ff

        """,
    }
  })
}

test "an empty clip lets nothing be drawn" with scenarios {
  with_tool(() => {
    expect on_counted_screen(["clip all minus all", "fill all 1", "blit set all all", "show"])
      == CommandResult {
        stdout: "a clip of 0 boxes\n{nothing_left}{nothing_left}"
          + on_counted_screen(["show"]).stdout,
      }
  })
}
