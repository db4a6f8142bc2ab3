fn offered(typed: Str) -> List<Text> { complete(typed, ["ring", "arrow"]).candidates }

test "operations" {
  expect complete("blit x", []) == Completions { start: 5, candidates: ["xor "] }
  expect offered("blit and") == ["and", "and-inverted", "and-reverse"]
  expect offered("blit ").size == 16
  expect offered("blit z") == []
}

test "each position has its own words" {
  expect offered("s") == ["screen", "show"]
  expect offered("show a") == ["all "]
  expect offered("fill all c") == ["checker", "columns", "circle", "count"]
  expect offered("blit xor all 1,1 r") == ["ring "]
  expect offered("screen ") == []
}

test "a clip's words" {
  expect offered("c") == ["clip "]
  expect offered("clip ") == ["all", "off"]
  expect offered("clip off ") == []
  expect offered("clip all ") == ["plus", "minus"]
  expect offered("clip all minus ") == ["all "]
  expect offered("clip all minus 1,1,2,2 p") == ["plus "]
}

test "`exposed` is offered only after `fill`" {
  expect offered("fill ") == ["all", "exposed"]
  expect offered("fill e") == ["exposed "]
  expect offered("fill exposed ra") == ["ramp "]
  expect offered("{each("show", "clip", "clip all plus", "blit copy", "blit copy all")} e") == []
}

expect complete("show\n  blit  inv", []) == Completions { start: 13, candidates: ["invert "] }

test "a completion extends what was typed" (typed: Text) {
  Completions { start, candidates } = complete(typed, ["é"])
  expect candidates.all(word => word.starts_with(typed[start..]))
}
