import ./samples { daily, fish, menu_with, reserve, satay, stew }

const sealed = MealBox {
  id: 1,
  household_id: 1,
  due_on: 0,
  is_sealed: true,
  meals: [reserve(stew, 3), daily(stew, 5), daily(fish, 2)],
}

const stock = menu_with(0, 5, 4)

fn stew_for(to_dish_id: Int, count: Positive, purpose: Purpose = :daily) -> Swap {
  Swap { from_dish_id: stew, to_dish_id, count, purpose }
}

test "the new meals join their dish's line for the same purpose, and an emptied line goes" {
  expect stew_for(fish, 5).applied_to(sealed, [], stock) == [reserve(stew, 3), daily(fish, 7)]
  expect stew_for(fish, 1, :reserve).applied_to(sealed, [], stock)
    == [daily(stew, 5), daily(fish, 2), reserve(stew, 2), reserve(fish, 1)]
}

test "an excluded dish can be swapped out, but not in" {
  expect stew_for(satay, 1).applied_to(sealed, ["beef"], stock).has(daily(satay, 1))
  expect stew_for(satay, 1).applied_to(sealed, ["peanut"], stock) fails :excluded
}

test "a swap needs a sealed box that has the old meals, and stock that has the new ones" {
  unsealed = MealBox { ..sealed, is_sealed: false }
  expect stew_for(fish, 1).applied_to(unsealed, [], stock) fails :not_sealed
  expect stew_for(fish, 4, :reserve).applied_to(sealed, [], stock) fails :not_in_box
  expect stew_for(fish, Int.max_value()).applied_to(sealed, [], stock) fails :not_in_box
  expect stew_for(satay, 5).applied_to(sealed, [], stock) fails :not_in_stock
}
