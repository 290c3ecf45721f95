// A run packs no reserve that could have been a daily meal, but a household can come to need more
// before the box goes out. This decides whether the reserve can still be spared.
import ./households { Profile }
import ./inspection { MealBox }
import ./meals { Meals }
import ./menu { Menu, MenuDish, is_safe }
import ./sharing { Request, Shares, Taste }

// `planned` is the daily meals in a household's unsealed box, and `lacks` is how many more it
// needs.
pub data Demand { excludes: List<Text> = [], planned: List<Meals> = [], lacks: Size }

// The demand of a household that needs this many daily meals besides those in its sealed boxes.
pub fn Demand.new(excludes: [Text], needed: Size, boxes: [MealBox], menu: Menu) -> Demand {
  planned = daily_meals(boxes.filter(box => not box.is_sealed), excludes, menu)
  Demand { excludes, planned, lacks: max(needed - meals.total(planned), 0) }
}

// The most that a household's demand could be, whatever its history.
pub fn greatest_demand(profile: Profile, boxes: [MealBox], menu: Menu) -> Demand {
  sealed = daily_meals(boxes.filter(box => box.is_sealed), profile.excludes, menu)
  needed = min(profile.meals_per_week, profile.freezer_capacity) - meals.total(sealed)
  Demand(profile.excludes, max(needed, 0), boxes, menu)
}

// The daily meals in these boxes that their client can eat.
fn daily_meals(boxes: [MealBox], excludes: [Text], menu: Menu) -> List<Meals> {
  boxes.flat_map(box => {
    box.meals.filter(
      line => line.purpose is :daily and menu.dish(line.dish_id).is_free_of(excludes)
    )
  })
}

// Each dish's `available` is how many of it are in no box at all.
pub fn can_spare(box: [Meals], demands: [Demand], unpacked: [MenuDish]) -> Bool {
  // Whoever could eat one of the box's dishes can have all their daily meals without it.
  claim every at in 0..demands.size {
    every dish in unpacked {
      if result
          and box.any(line => line.dish_id == dish.id)
          and is_safe(dish, demands[at].excludes) {
        top_up(demands, unpacked).given[at].sum() == demands[at].lacks
      }
    }
  }

  // It's only refused if somebody is short.
  claim result or any at in 0..demands.size {
    top_up(demands, unpacked).given[at].sum() < demands[at].lacks
  }

  not has_scarce(box, unpacked, top_up(demands, unpacked).scarce_dishes())
}

// Returns the ids of the boxes with a reserve that can't be spared.
pub fn needed_back(sealed: [MealBox], demands: [Demand], unpacked: [MenuDish]) -> List<Int> {
  is_scarce = top_up(demands, unpacked).scarce_dishes()
  sealed
    .filter(box => box.has_reserve() and has_scarce(box.meals, unpacked, is_scarce))
    .map(box => box.id)
}

// How many more daily meals could be shared out, if these lines were back in the stock.
pub fn count_needed(lines: [Meals], demands: [Demand], stock: [MenuDish]) -> Int {
  with_lines = stock.map(dish => {
    MenuDish { ..dish, available: dish.available + meals.total_of(lines, dish.id) }
  })

  count_served(demands, with_lines) - count_served(demands, stock)
}

fn count_served(demands: [Demand], stock: [MenuDish]) -> Int {
  top_up(demands, stock).given.sum(share => share.sum())
}

// Its daily dishes count too, since its client could give one up and eat a reserve meal instead.
fn has_scarce(box: [Meals], dishes: [MenuDish], is_scarce: [Bool]) -> Bool {
  for at, dish in dishes {
    if is_scarce[at] and box.any(line => line.dish_id == dish.id) { return true }
  }

  false
}

// Shares the unpacked meals among those who lack some. Nothing is saved, so tastes don't matter.
fn top_up(demands: [Demand], unpacked: [MenuDish]) -> Shares {
  claim result.given.size == demands.size
  claim every dish in 0..unpacked.size {
    sharing.handed_out(result.given, dish) <= unpacked[dish].available
  }

  claim every at in 0..demands.size {
    every dish in 0..unpacked.size {
      result.given[at][dish] == 0 or is_safe(unpacked[dish], demands[at].excludes)
    }
  }

  sharing.share(
    demands.map(demand => demand.request(unpacked)),
    unpacked.map(dish => dish.available),
  )
}

fn Demand.request(self, dishes: [MenuDish]) -> Request {
  Request {
    tastes: dishes.map(dish => if dish.is_free_of(@excludes) { Taste.neutral } else { :excluded }),
    held: dishes.map(dish => Size(meals.total_of(@planned, dish.id))),
    count: @lacks,
  }
}
