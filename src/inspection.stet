// A box is inspected against what's known now, every time that it's shown or used. So whatever
// changes after it was packed, be it an exclusion, a recipe, a check or a trip, no route has to
// remember to mend it.
import ./calendar { Day }
import ./freezer { Freezer }
import ./homes { Home }
import ./meals { Meals, Purpose, count_for, count_of }
import ./menu { Menu, is_safe }

// A box that hasn't been delivered yet.
pub data MealBox { id: Int, household_id: Int, due_on: Day, is_sealed: Bool, meals: List<Meals> }

// A box that's late is expected today.
pub fn MealBox.arrives_on(self, today: Day) -> Day { max(@due_on, today) }

pub fn MealBox.has_reserve(self) -> Bool { @meals.any(line => line.purpose is :reserve) }

// Whether it has a meal that its client can eat.
pub fn MealBox.has_food(self, menu: Menu, excludes: [Text]) -> Bool {
  claim result == any line in @meals { can_eat(line.dish_id, menu, excludes) }

  @meals.any(line => menu.dish(line.dish_id).is_free_of(excludes))
}

pub data Verdict { deliver: List<Meals> = [], hold_back: List<Meals> = [] }

pub spec fn can_eat(dish_id: Int, menu: Menu, excludes: [Text]) -> Bool {
  menu.dishes.first_where(dish => dish.id == dish_id) is some(dish) and is_safe(dish, excludes)
}

pub spec fn safe_count(lines: [Meals], purpose: Purpose, menu: Menu, excludes: [Text]) -> Int {
  lines.sum(line => {
    if line.purpose == purpose and can_eat(line.dish_id, menu, excludes) { line.count } else { 0 }
  })
}

// Holds back what's excluded, and what doesn't fit. The daily meals get the room first.
pub fn sort_out(lines: [Meals], menu: Menu, excludes: [Text], room: Size) -> Verdict {
  claim every line in result.deliver {
    any dish in menu.dishes { dish.id == line.dish_id and is_safe(dish, excludes) }
  }

  claim result.deliver.sum(line => line.count) <= room
  claim result.deliver.sum(line => line.count)
    == count_for(result.deliver, :daily) + count_for(result.deliver, :reserve)

  // Every meal is on one list or the other.
  claim every dish_id: Int {
    every purpose: Purpose {
      count_of(result.deliver, dish_id, purpose) + count_of(result.hold_back, dish_id, purpose)
        == count_of(lines, dish_id, purpose)
    }
  }

  // A safe daily meal is only held back if daily meals take all the room, and a safe reserve meal
  // only if no room is left.
  claim count_for(result.deliver, :daily) == min(safe_count(lines, :daily, menu, excludes), room)
  claim count_for(result.deliver, :reserve)
    == min(safe_count(lines, :reserve, menu, excludes), room - count_for(result.deliver, :daily))

  var verdict = Verdict {}
  room_left = verdict.add(lines, :daily, menu, excludes, room)
  _ = verdict.add(lines, :reserve, menu, excludes, room_left)
  verdict
}

// Adds the lines that are for this purpose, and returns the room that's left.
fn Verdict.add(
  edit self,
  lines: [Meals],
  purpose: Purpose,
  menu: Menu,
  excludes: [Text],
  room: Size,
) -> Size {
  var room_left = room
  for at, line in lines {
    invariant room_left == max(room - safe_count(lines[..at], purpose, menu, excludes), 0)
    invariant @deliver.sum(kept => kept.count) + room_left
      == (old @deliver).sum(kept => kept.count) + room
    invariant every other: Purpose {
      count_for(@deliver, other)
        == count_for(old @deliver, other) + if other == purpose { room - room_left } else { 0 }
    }

    invariant every dish_id: Int {
      every other: Purpose {
        count_of(@deliver, dish_id, other) + count_of(@hold_back, dish_id, other)
          == count_of(old @deliver, dish_id, other)
            + count_of(old @hold_back, dish_id, other)
            + if other == purpose { count_of(lines[..at], dish_id, other) } else { 0 }
      }
    }

    if line.purpose != purpose { continue }
    count = if menu.dish(line.dish_id).is_free_of(excludes) {
      min(line.count, room_left)
    } else {
      0
    }

    room_left -= count
    if count > 0 { @deliver.push(Meals { ..line, count }) }
    if count < line.count { @hold_back.push(Meals { ..line, count: line.count - count }) }
  }

  room_left
}

pub fn MealBox.inspect(self, home: Home, freezer: Freezer, menu: Menu) -> Verdict {
  sort_out(@meals, menu, home.profile.excludes, freezer.room(home.profile.freezer_capacity))
}

// The meals for one purpose, in all of these boxes, that the client can eat.
pub spec fn safe_in(boxes: [MealBox], purpose: Purpose, home: Home, menu: Menu) -> Int {
  boxes.sum(box => safe_count(box.meals, purpose, menu, home.profile.excludes))
}

// The room that's left if all that the client can eat of these boxes goes in the freezer.
pub spec fn room_after(freezer: Freezer, boxes: [MealBox], home: Home, menu: Menu) -> Int {
  coming = safe_in(boxes, :daily, home, menu) + safe_in(boxes, :reserve, home, menu)
  max(home.profile.freezer_capacity - freezer.size() - coming, 0)
}

// Returns the freezer as it will be once these boxes have been put in it, in order.
pub fn after_boxes(
  take freezer: Freezer,
  boxes: [MealBox],
  home: Home,
  menu: Menu,
  day: Day,
) -> Freezer {
  claim max(home.profile.freezer_capacity - result.size(), 0)
    == room_after(old freezer, boxes, home, menu)
  claim every excluded: List<Int> {
    0
      <= result.daily_food(day, excluded) - (old freezer).daily_food(day, excluded)
      <= safe_in(boxes, :daily, home, menu)
  }

  for at, box in boxes {
    invariant max(home.profile.freezer_capacity - freezer.size(), 0)
      == room_after(old freezer, boxes[..at], home, menu)
    invariant every excluded: List<Int> {
      0
        <= freezer.daily_food(day, excluded) - (old freezer).daily_food(day, excluded)
        <= safe_in(boxes[..at], :daily, home, menu)
    }

    freezer.receive(day, box.inspect(home, freezer, menu).deliver)
  }

  freezer
}
