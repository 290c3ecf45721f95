import ./estimate { ExcludedDish, History, Visit }
import ./households { Profile }
import ./meals { Meals }
import ./samples { daily, fish, menu_with, reserve, satay, stew }
import ./schedule { Absence, Schedule }

// Day 0 is its delivery day, on which it was enrolled and got these meals.
fn home_given(take dropped: List<Meals>) -> Home {
  Home {
    id: 1,
    profile: Profile { name: "Ada", delivery_day: :thursday, freezer_capacity: 10, excludes: [] },
    history: History {
      enrolled_on: 0,
      schedule: Schedule { delivery_day: :thursday },
      meals_per_week: 7,
      visits: [Visit { id: 1, day: 0, kind: :drop, meals: dropped }],
    },
  }
}

fn planned(home: Home, today: Day, sealed: [MealBox] = []) -> NextBox {
  for_home(home, sealed, menu_with(0, 0, 0), today) else panic("a box should be due")
}

// Its day, its room, and the daily and reserve meals that are missing.
fn NextBox.figures(self) -> [Int; 4] {
  [@due_on, @need.room, @need.daily.missing(), @need.reserve.missing()]
}

test "a box is sized for the day that it arrives, and for the days at home after that" {
  var home = home_given([daily(stew, 7), reserve(stew, 2)])
  expect planned(home, each(0..8)).figures() == [7, 8, 7, 1]
  home.history.schedule.absences = [Absence { first: 5, last: 6 }, Absence { first: 9, last: 9 }]
  expect planned(home, 3).figures() == [7, 6, 4, 1]
}

test "an aging reserve is replaced even in a freezer with no room to spare" {
  var home = home_given([reserve(stew, 3)])
  home.history.schedule.absences = [Absence { first: 0, last: 90 }]
  expect planned(home, 91).figures() == [91, 7, 4, 3]
}

test "a missed box is due at once, and refills the reserve that was eaten" {
  expect planned(home_given([daily(stew, 7), reserve(stew, 3)]), 9).figures() == [9, 9, 5, 2]
  expect planned(home_given([daily(stew, 14)]), 9).due_on == 14
}

test "a freezer that runs bare in midweek gets another box" {
  home = home_given([daily(stew, 3), reserve(stew, 3)])
  expect planned(home, 2).due_on == 7
  expect planned(home, 3).figures() == [3, 7, 4, 0]
}

test "an excluded dish in the freezer takes room, and feeds nobody" {
  var home = home_given([daily(satay, 4)])
  home.history.excluded_dishes = [ExcludedDish { dish_id: satay, since: 0 }]
  expect planned(home, 7).figures() == [7, 6, 7, 3]
}

test "a second box makes up for what a sealed one lacks or has to hold back" {
  var home = home_given([daily(stew, 7)])
  home.profile.excludes = ["peanut"]
  sealed = MealBox {
    id: 1,
    household_id: 1,
    due_on: 7,
    is_sealed: true,
    meals: [daily(fish, 4), daily(satay, 2)],
  }

  expect planned(home, 6, [sealed]).figures() == [7, 6, 3, 3]
}

test "no box is due for a client who's paused, or away until further notice" {
  var paused = home_given([]), away = home_given([])
  paused.profile.is_active = false
  away.history.schedule.absences = [Absence { first: 2, last: none }]
  expect for_home(each(paused, away), [], menu_with(0, 0, 0), each(6, 7, 8)) is none
}
