// Works out when a household's next box is due, and what it has to make up.
import ./calendar { Day }
import ./estimate { Estimate }
import ./homes { Home }
import ./inspection { MealBox, can_eat, room_after, safe_in }
import ./menu { Menu }
import ./packing { Need, Want }

// It `goes_even_if_empty` when there's a job for the driver, and no sealed box with food to take
// there.
pub data NextBox { household_id: Int, due_on: Day, need: Need, goes_even_if_empty: Bool }

// Returns none if no box is due within a week. If the household has sealed boxes, they go
// with this one, which only needs what they lack.
pub fn for_home(home: Home, sealed: [MealBox], menu: Menu, today: Day) -> NextBox? {
  claim if result is some(next) {
    next.household_id == home.id
      and next.due_on >= today
      and next.need.excludes == home.profile.excludes
  }

  // The room is what the estimate and the sealed boxes leave.
  claim if result is some(next) {
    next.need.room == room_after(home.history.estimate(next.due_on).freezer, sealed, home, menu)
  }

  // The daily meals that it's taken to have are the freezer's food, and at most the sealed boxes'.
  claim if result is some(next) {
    0
      <= next.need.daily.held.values().sum()
        - home.history.estimate(next.due_on).freezer
          .daily_food(next.due_on, home.history.excluded_on(next.due_on))
      <= safe_in(sealed, :daily, home, menu)
  }

  // It should have its plan's meals for each day to be covered, rounded up.
  claim if result is some(next) {
    0
      <= 7 * next.need.daily.target
        - home.history.schedule.days_to_cover(next.due_on) * home.profile.meals_per_week
      < 7
  }

  useful = sealed.filter(box => box.has_food(menu, home.profile.excludes))
  due_on = try due_day(home, next_delivery(home, today), useful, today)
  if not home.expects_box_on(due_on) { return none }

  estimate = home.history.estimate(due_on)
  has_job =
    estimate.needs_check(home.history) or not estimate.excluded_meals(home.history).is_empty()
  NextBox {
    household_id: home.id,
    due_on,
    need: need_on(due_on, estimate, home, sealed, menu, today),
    goes_even_if_empty: has_job and useful.is_empty(),
  }
}

// Sealing a box never has a household wait longer for food, or drop out of a run.
pub proof fn sealing_delays_nobody(home: Home, sealed: [MealBox], menu: Menu, today: Day) {
  claim if for_home(home, [], menu, today) returns some(usual) {
    if for_home(home, sealed, menu, today) returns box {
      box is some(next) and next.due_on <= usual.due_on
    }
  }
}

// Sealed boxes with nothing that their client can eat leave the next box as it would be without
// them.
pub proof fn excluded_boxes_hide_no_need(home: Home, sealed: [MealBox], menu: Menu, today: Day) {
  require every box in sealed {
    every line in box.meals { not can_eat(line.dish_id, menu, home.profile.excludes) }
  }

  claim if for_home(home, [], menu, today) returns some(usual) {
    if for_home(home, sealed, menu, today) returns box {
      box is some(next)
        and next.due_on == usual.due_on
        and next.need.room == usual.need.room
        and next.need.daily.target == usual.need.daily.target
        and next.need.daily.held.values().sum() == usual.need.daily.held.values().sum()
    }
  }

  prove safe_in(sealed, :daily, home, menu) == 0
  prove safe_in(sealed, :reserve, home, menu) == 0
}

// A sealed box waits for its client to be home, and comes early if a box is due before then. One
// that would be all held back for want of room doesn't set the day.
fn due_day(home: Home, usual: Day?, sealed: [MealBox], today: Day) -> Day? {
  claim result == usual
    or (result is some(due)
      and today <= due <= (usual else due)
      and home.history.schedule.is_home(due))
  claim if sealed.is_empty() { result == usual }

  for box in sealed {
    day = first_day_home(home, box.arrives_on(today), usual else (today + 7)) else continue
    if usual == day or has_room_on(home, day) { return day }
  }

  usual
}

fn first_day_home(home: Home, first: Day, last: Day) -> Day? {
  for day in first..=last {
    if home.history.schedule.is_home(day) { return day }
  }

  none
}

fn has_room_on(home: Home, day: Day) -> Bool {
  home.history.estimate(day).freezer.room(home.profile.freezer_capacity) > 0
}

fn next_delivery(home: Home, today: Day) -> Day? {
  schedule = home.history.schedule
  if has_drop_since(home, today) { return schedule.next_delivery(today + 1) }
  if is_overdue(home, today) { today } else { schedule.next_delivery(today) }
}

fn has_drop_since(home: Home, day: Day) -> Bool {
  home.history.visits.any(visit => visit.kind is :drop and visit.day >= day)
}

// The daily meals won't last until the next delivery day, and either this week's box never came, as
// after a storm, or they run out by today, as after a power cut or a short box.
fn is_overdue(home: Home, today: Day) -> Bool {
  history = home.history
  week_start = history.schedule.delivery_day.on_or_before(today)
  has_begun = history.enrolled_on <= week_start or has_drop_since(home, history.enrolled_on)
  if not has_begun or not history.schedule.is_home(today) { return false }

  estimate = history.estimate(today)
  left = estimate.freezer.daily.edible(history.excluded_on(today))
  runs_out_today = left == 0 or left < estimate.planned_in(history, days: 1)
  left < estimate.planned_in(history, history.schedule.days_to_cover(today))
    and (runs_out_today or not has_drop_since(home, week_start))
}

fn need_on(
  day: Day,
  estimate: Estimate,
  home: Home,
  sealed: [MealBox],
  menu: Menu,
  today: Day,
) -> Need {
  profile = home.profile
  excluded = home.history.excluded_on(day)

  // The aging reserve will be this week's daily meals, so replacing it takes no extra room.
  var freezer = inspection.after_boxes(estimate.freezer, sealed, home, menu, day)
  freezer.rotate(day)

  Need {
    excludes: profile.excludes,
    likes: profile.likes,
    avoids: profile.dislikes + estimate.piling_up(home.history, today).keys(),
    room: freezer.room(profile.freezer_capacity),
    daily: Want {
      target: (home.history.schedule.days_to_cover(day) * profile.meals_per_week).ceil_div(7),
      held: freezer.daily.by_dish(lot => not excluded.has(lot.dish_id)),
    },
    reserve: Want {
      target: profile.reserve_target,
      held: freezer.reserve.by_dish(lot => not excluded.has(lot.dish_id)),
    },
  }
}
