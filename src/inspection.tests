import ./samples { daily, fish, menu_with, reserve, satay, stew }

const packed: List<Meals> = [reserve(stew, 3), daily(satay, 2), daily(fish, 5)]

expect sort_out(packed, menu_with(0, 0, 0), [], 10).hold_back.is_empty()

test "when there's less room than was thought, the reserve is held back first" {
  verdict = sort_out(packed, menu_with(0, 0, 0), [], 6)
  expect verdict.deliver == [daily(satay, 2), daily(fish, 4)]
  expect verdict.hold_back == [daily(fish, 1), reserve(stew, 3)]
}

test "an excluded dish is held back, and takes no room" {
  verdict = sort_out(packed, menu_with(0, 0, 0), ["peanut"], 8)
  expect verdict.deliver == [daily(fish, 5), reserve(stew, 3)]
  expect verdict.hold_back == [daily(satay, 2)]
}
