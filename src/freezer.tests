import ./samples { daily, fish, reserve, satay, stew }

fn stocked(dropped: [Meals]) -> Freezer {
  var freezer = Freezer()
  freezer.receive(0, dropped)
  freezer
}

// Each lot's dish, count and day.
fn Shelf.listed(self) -> List<(Int, Int, Int)> {
  @lots.map(lot => (lot.dish_id, Int(lot.count), lot.since))
}

test "shunned dishes are eaten last, then the reserve, and excluded ones never" {
  var freezer = stocked([daily(satay, 1), daily(fish, 1), daily(stew, 1), reserve(stew, 1)])
  freezer.eat_one([fish], [satay])
  expect freezer.daily.listed() == [(satay, 1, 0), (fish, 1, 0)]
  freezer.eat_one([fish], [satay])
  expect freezer.reserve.total() == 1
  for _ in 0..2 { freezer.eat_one([fish], [satay]) }
  expect freezer.daily.listed() == [(satay, 1, 0)] and freezer.reserve.total() == 0
}

test "a drop turns reserve meals that are 90 days old into daily ones" {
  var freezer = stocked([reserve(stew, 3)])
  freezer.receive(89, [reserve(fish, 1)])
  expect freezer.reserve.total() == 4
  freezer.receive(90, [daily(fish, 2)])
  expect freezer.daily.listed() == [(stew, 3, 90), (fish, 2, 90)]
  expect freezer.reserve.listed() == [(fish, 1, 89)]
}

test "discarding a dish that was thought eaten takes an older meal, and never today's" {
  var freezer = stocked([daily(stew, 2), daily(satay, 1)])
  freezer.receive(7, [daily(stew, 7)])
  freezer.discard(7, [daily(fish, 5)], [satay])
  expect freezer.daily.listed() == [(satay, 1, 0), (stew, 7, 7)]
}

test "the last eaten come back first, to their own shelf and place, until none are left" {
  var freezer = stocked([daily(stew, 1), daily(fish, 1), reserve(satay, 1)])
  for _ in 0..4 { freezer.eat_one([], []) }
  freezer.receive(4, [daily(satay, 2)])
  freezer.eat_one([], [])
  freezer.bring_back(1)
  expect freezer.daily.total() == 2 and freezer.reserve.total() == 0
  freezer.bring_back(2)
  expect freezer.daily.listed()[0] == (fish, 1, 0) and freezer.reserve.listed() == [(satay, 1, 0)]
  freezer.bring_back(9)
  expect freezer.daily.listed() == [(stew, 1, 0), (fish, 1, 0), (satay, 1, 4), (satay, 1, 4)]
}

test "a meal that was discarded doesn't come back, but one that was eaten in its place does" {
  (eaten, discarded, left) = each(
    (4, daily(stew, 2), [0, 2]),
    (2, daily(stew, 2), [0, 2]),
    (4, reserve(stew, 1), [1, 2]),
    (4, daily(satay, 3), [1, 0]),
    (4, daily(satay, 9), [0, 0]),
  )
  var freezer = stocked([daily(stew, 2), daily(fish, 2)])
  for _ in 0..eaten { freezer.eat_one([], []) }
  freezer.discard(7, [discarded], [])
  freezer.bring_back(9)
  expect [stew, fish].map(dish_id => freezer.daily.count(lot => lot.dish_id == dish_id)) == left
}

test "a discard accounts for a meal from its own shelf, and a check for them all" {
  var freezer = stocked([daily(stew, 1), reserve(stew, 1)])
  for _ in 0..2 { freezer.eat_one([], []) }
  var counted = freezer.recounted(7, [], 0)
  counted.bring_back(9)
  expect counted.total() == 0

  freezer.discard(7, [daily(stew, 1)], [])
  freezer.bring_back(9)
  expect freezer.daily.total() == 0 and freezer.reserve.total() == 1
}

test "a check keeps the newest meals, and takes an unrecorded reserve to be aging" {
  var freezer = stocked([daily(stew, 4)])
  freezer.receive(7, [daily(stew, 4)])
  found = freezer.recounted(10, [daily(stew, 5), reserve(fish, 2)], 0)
  expect found.daily.listed() == [(stew, 1, 0), (stew, 4, 7)]
  expect found.reserve.count(lot => lot.is_aging(10)) == 2
}

test "after a check, the freezer holds just what was counted" (
  dropped: List<Meals>,
  counted: List<Meals>,
) {
  found = stocked(dropped).recounted(7, counted, 0)
  expect found.total() == meals.total(counted)
  for line in counted {
    shelf = if line.purpose is :daily { found.daily } else { found.reserve }
    alike = counted.filter(other => other.dish_id == line.dish_id and other.purpose == line.purpose)
    expect shelf.count(lot => lot.dish_id == line.dish_id) == meals.total(alike)
  }
}
