// `fill exposed`, which repaints what the last blit exposed.
import server/scenarios { CommandResult }
import ../main { with_tool }
import ./helpers { holed, holed_boxes, on_counted_screen }

const scroll = "blit copy all 0,-1"
const nothing_exposed = "nothing is exposed\n"

// Runs `earlier` and then `lines` through the holed clip, and returns just what `lines` print.
fn printed_after(earlier: [Str], lines: [Str]) -> Text {
  before = on_counted_screen([holed, earlier.join("\n")])
  result = on_counted_screen([holed, earlier.join("\n"), lines.join("\n")])
  expect result.stderr == before.stderr and result.exit_code == before.exit_code
  result.stdout.trim_prefix(before.stdout)
}

test "`fill exposed` repaints what a scroll exposed" with scenarios {
  with_tool(() => {
    expect printed_after([scroll], ["fill exposed 0xff", "show"]) == """
      filled 2,0,2,1
         0  1  2  3  4  5
      0  06 07 ff ff 0a 0b
      1  0c 0d 08 09 10 11
      2  12 13 0e 0f 16 17
      3  12 13 14 15 16 17

      """
  })
}

test "a repaint's pattern is lined up with the screen, and another can follow it" with scenarios {
  lines = ["fill exposed count", "show 3,2,3,2", "fill all 9", "fill exposed ramp", "show 3,2,3,2"]
  with_tool(() => {
    expect printed_after(["blit copy all 1,1"], lines) == """
      filled 4,2,1,1
      filled 3,3,2,1
         3  4  5
      2  0f 10 0a
      3  15 16 10
      filled 0,0,6,1
      filled 0,1,2,2
      filled 4,1,2,2
      filled 0,3,6,1
      filled 4,2,1,1
      filled 3,3,2,1
         3  4  5
      2  0f 04 09
      3  03 04 09

      """
  })
}

test "the blit's operation and mask play no part in a repaint" with scenarios {
  masked = ["mask m 5,3 checker", "blit xor all 1,1 m"]
  with_tool(() => {
    expect printed_after(masked, ["fill exposed 0xee", "show 3,2,3,2"])
      == "filled 4,2,1,1\nfilled 3,3,2,1\n   3  4  5\n2  0f ee 11\n3  ee ee 07\n"
  })
}

test "nothing is exposed at first, or after `screen` or a blit that exposes nothing"
    with scenarios {
  forgetting = each(
    "blit invert all 0,-1",
    "blit copy all 9,9",
    "screen 6 4 8",
    "blit copy 0,0,2,2 2,1",  // It's on the screen, but all in the hole.
    "clip off\n{scroll}",
    "clip all\nblit copy all all\ny",
  )
  with_tool(() => {
    expect printed_after([], ["fill exposed 1"]) == nothing_exposed
    result = on_counted_screen([holed, scroll, forgetting, "fill exposed 1"])
    expect result.stdout.ends_with(nothing_exposed) and result.exit_code == 0
  })
}

test "a blit that's refused or skipped leaves the exposed boxes" with scenarios {
  answer = each("n", "# no answer")
  earlier = [scroll, "blit copy all 1,1 nosuch", "clip off", "blit set all all", answer]
  with_tool(() => {
    expect printed_after(earlier, ["fill exposed 7", "show 0,0,6,1"])
      == "filled 2,0,2,1\n   0  1  2  3  4  5\n0  06 07 07 07 0a 0b\n"
  })
}

test "a value that's too large is a mistake even with nothing exposed" with scenarios {
  with_tool(() => {
    expect on_counted_screen([holed, "fill exposed 256"]) == CommandResult {
      exit_code: 1,
      stdout: holed_boxes,
      stderr: "line 4: 256 doesn't fit in a pixel, which holds at most 255\n",
    }
  })
}

test "a mistake with `exposed` leaves the screen and the boxes" with scenarios {
  mistake = each(
    "fill exposed 256",
    "fill exposed",
    "show exposed",
    "clip exposed",
    "blit copy exposed 0,0",
  )
  with_tool(() => {
    expect on_counted_screen([holed, scroll, mistake]).stderr.starts_with("line 5: ")
    expect printed_after([scroll, mistake], ["show 0,0,6,1", "fill exposed 0"])
      == "   0  1  2  3  4  5\n0  06 07 08 09 0a 0b\nfilled 2,0,2,1\n"
  })
}

test "a repaint stays inside a later clip, and still remembers what that hides" with scenarios {
  lines = [
    "clip 3,0,3,4",
    "fill exposed 0xff",
    "clip 0,1,6,3",
    "fill exposed 0xee",
    "show 0,0,6,1",
    "clip off",
    "fill exposed 0",
  ]
  with_tool(() => {
    expect printed_after([scroll], lines) == """
      a clip of 1 box
      3,0,3,4
      filled 3,0,1,1
      a clip of 1 box
      0,1,6,3
      nothing is left after clipping
         0  1  2  3  4  5
      0  06 07 08 ff 0a 0b
      no clip
      filled 2,0,2,1

      """
  })
}
