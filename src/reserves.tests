import ./estimate { ExcludedDish, History, Visit }
import ./homes { Home }
import ./meals { Purpose }
import ./next_box
import ./packing { Need, Want }
import ./samples { daily, fish, menu_with, reserve, satay, stew }
import ./schedule { Schedule }

const stew_box: List<Meals> = [daily(stew, 7), reserve(stew, 3)]

test "a reserve can be spared once the unpacked meals cover everyone who could eat it" {
  expect can_spare(stew_box, [Demand { lacks: 7 }], menu_with(3, 4, 0).dishes)
  expect not can_spare(stew_box, [Demand { lacks: 7 }], menu_with(3, 3, 0).dishes)
  expect can_spare(stew_box, [Demand { excludes: ["beef"], lacks: 7 }], menu_with(0, 0, 0).dishes)
}

test "a reserve can't be spared if it would free a daily meal by a trade" {
  only_stew = Demand { excludes: ["rice"], lacks: 1 }
  none_left = menu_with(0, 0, 0).dishes
  expect not can_spare([daily(stew, 7), reserve(fish, 3)], [only_stew], none_left)

  fish_box: List<Meals> = [daily(fish, 7), reserve(fish, 3)]
  expect can_spare(fish_box, [only_stew], none_left)
  expect not can_spare(
    fish_box,
    [only_stew, Demand { planned: [daily(stew, 7)], lacks: 0 }],
    none_left,
  )
}

test "a reserve meal is needed for each daily meal that it would add, even by a trade" {
  fishes: List<Meals> = [reserve(fish, 2), reserve(fish, 1)]
  (only_stew, stock) = (Demand { excludes: ["rice"], lacks: 7 }, menu_with(7, 0, 0).dishes)
  expect count_needed(fishes, [], stock) == 0
  expect count_needed(fishes, [only_stew, only_stew], stock) == 0
  expect count_needed(fishes, [Demand { lacks: 2 }, only_stew], stock) == 2
  expect count_needed(fishes, [Demand { lacks: 7 }, only_stew], stock) == 3
}

type Few = Int where 0 <= it <= 9
data Sample { room: Few, daily: Few, reserve: Few, is_excluded: [Bool; 3] }

fn Sample.need(self) -> Need {
  names: List<Text> = ["beef", "cod", "peanut"]
  Need {
    excludes: [0, 1, 2].filter(at => @is_excluded[at]).map(at => copy names[at]),
    room: @room,
    daily: Want { target: @daily },
    reserve: Want { target: @reserve },
  }
}

// Otherwise the kitchen would be told to run the packing again, for ever.
test "every reserve that a run has just packed can be spared" (
  samples: [Sample; 4],
  stock: [Few; 3],
) {
  var dishes = menu_with(stock[0], stock[1], stock[2]).dishes
  needs = samples.map(sample => sample.need())
  boxes = packing.pack(needs, dishes).map(box => box.lines(dishes))
  for edit dish in dishes {
    dish.available -= boxes.sum(box => meals.total_of(box, dish.id))
  }

  demands = List.filled_by(needs.size, at => {
    planned = boxes[at].filter(line => line.purpose is :daily)
    lacks = min(samples[at].daily, samples[at].room) - meals.total(planned)
    Demand { excludes: needs[at].excludes, planned, lacks }
  })

  for box in boxes {
    if box.any(line => line.purpose is :reserve) { expect can_spare(box, demands, dishes) }
  }
}

type Dish = Int where 1 <= it <= 3
data Line { dish: Dish, purpose: Purpose, count: Few }
type Weekly = Int where 1 <= it <= 21

fn meals_in(lines: [Line]) -> List<Meals> {
  lines.map(line => Meals { dish_id: line.dish, purpose: line.purpose, count: line.count })
}

test "no history needs more than the greatest demand" (
  meals_per_week: Weekly,
  capacity: Weekly,
  found: [Line; 2],
  sealed: [Line; 3],
  today: Few,
) {
  profile = Profile {
    name: "Ada",
    delivery_day: :thursday,
    freezer_capacity: capacity,
    meals_per_week,
    excludes: ["peanut"],
  }

  history = History {
    enrolled_on: 0,
    schedule: Schedule { delivery_day: :thursday },
    meals_per_week,
    excluded_dishes: [ExcludedDish { dish_id: satay, since: 0 }],
    visits: [Visit { id: 1, day: 0, kind: :check, meals: meals_in(found) }],
  }

  boxes = [MealBox { id: 1, household_id: 1, due_on: 7, is_sealed: true, meals: meals_in(sealed) }]
  no_stock = menu_with(0, 0, 0)
  next = next_box.for_home(Home { id: 1, profile, history }, boxes, no_stock, today)
    else panic("a box is due with the sealed one")
  expect min(next.need.daily.missing(), next.need.room)
    <= greatest_demand(profile, boxes, no_stock).lacks
}
