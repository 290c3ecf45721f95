const monday = 4  // 1970-01-05

fn away(first: Day, last: Day?) -> Schedule {
  Schedule { delivery_day: :monday, absences: [Absence { first, last }] }
}

test "a box covers the days at home until the next delivery day" {
  schedule = away(monday + 2, monday + 4)
  expect schedule.next_delivery(monday) == monday and schedule.days_to_cover(monday) == 4
  expect schedule.next_delivery(monday + 1) == monday + 7
}

test "a missed delivery moves to the first day back" {
  schedule = away(monday - 30, monday + 1)
  expect schedule.next_delivery(monday) == monday + 2 and schedule.days_to_cover(monday + 2) == 5
}

expect away(monday, none).next_delivery(monday) is none

type Soon = Int where 0 <= it < 28

test "every day at home is covered by exactly one box" (
  delivery_day: Weekday,
  trips: [(Soon, Soon); 3],
) {
  var schedule = Schedule { delivery_day }
  for (first, length) in trips {
    schedule.absences.push(Absence { first, last: first + length / 3 })
  }

  start = delivery_day.on_or_before(0)
  var covered = 0
  for day in start..start + 42 {
    if schedule.next_delivery(day) == day {
      expect covered == 0
      covered = schedule.days_to_cover(day)
    }

    if schedule.is_home(day) { covered -= 1 }
    expect covered >= 0
  }
}
