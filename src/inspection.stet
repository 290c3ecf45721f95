// A box is inspected against what's known now, every time that it's shown or used. So whatever
// changes after it was packed, be it an exclusion, a recipe, a check or a trip, no route has to
// remember to mend it.
import ./calendar { Day }
import ./freezer { Freezer }
import ./homes { Home }
import ./meals { Meals }
import ./menu { Menu, is_safe }

// A box that hasn't been delivered yet.
pub data MealBox { id: Int, household_id: Int, due_on: Day, is_sealed: Bool, meals: List<Meals> }

// A box that's late is expected today.
pub fn MealBox.arrives_on(self, today: Day) -> Day { max(@due_on, today) }

pub data Verdict { deliver: List<Meals> = [], hold_back: List<Meals> = [] }

// Holds back what's excluded, and what doesn't fit. The daily meals get the room first.
pub fn sort_out(lines: [Meals], menu: Menu, excludes: [Text], room: Size) -> Verdict {
  claim every line in result.deliver {
    any dish in menu.dishes { dish.id == line.dish_id and is_safe(dish, excludes) }
  }

  claim result.deliver.sum(line => line.count) <= room

  var verdict = Verdict {}, room_left = room
  for line in lines.filter(line => line.purpose is :daily)
      + lines.filter(line => line.purpose is :reserve) {
    invariant verdict.deliver.sum(kept => kept.count) + room_left == room

    count = if menu.dish(line.dish_id).is_free_of(excludes) {
      min(line.count, room_left)
    } else {
      0
    }

    room_left -= count
    if count > 0 { verdict.deliver.push(Meals { ..line, count }) }
    if count < line.count {
      verdict.hold_back.push(Meals { ..line, count: line.count - count })
    }
  }

  verdict
}

pub fn MealBox.inspect(self, home: Home, freezer: Freezer, menu: Menu) -> Verdict {
  sort_out(@meals, menu, home.profile.excludes, freezer.room(home.profile.freezer_capacity))
}

// Returns the freezer as it will be once these boxes have been put in it, in order.
pub fn after_boxes(
  take freezer: Freezer,
  boxes: [MealBox],
  home: Home,
  menu: Menu,
  day: Day,
) -> Freezer {
  for box in boxes {
    freezer.receive(day, box.inspect(home, freezer, menu).deliver)
  }

  freezer
}
