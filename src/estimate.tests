import ./samples { daily, fish, reserve, satay, stew }
import ./schedule { Absence }

fn enrolled(meals_per_week: Size = 7) -> History {
  History { enrolled_on: 0, schedule: Schedule { delivery_day: :thursday }, meals_per_week }
}

fn History.then(take self, day: Day, kind: VisitKind, take lines: List<Meals>) -> History {
  @visits.push(Visit { id: @visits.size, day, kind, meals: lines })
  self
}

fn History.then_full(take self, day: Day, capacity: Size) -> History {
  @visits.push(Visit { id: @visits.size, day, kind: :full, meals: [], capacity })
  self
}

fn History.left(self, day: Day) -> Int { @estimate(day).freezer.total() }
fn History.worries(self, day: Day) -> Bool { @estimate(day).finding?.is_much_less else false }

test "meals go at the plan's rate, except on days away" {
  var history = enrolled(5).then(0, :drop, [daily(stew, 12)])
  expect history.left(0) == 12 and history.left(7) == 7 and history.left(70) == 0
  history.schedule.absences = [Absence { first: 3, last: 8 }, Absence { first: 6, last: 9 }]
  expect history.left(14) == 7
}

test "a new plan or a new exclusion doesn't change what was eaten before it" {
  var history = enrolled(14).then(0, :drop, [daily(satay, 20)])
  history.earlier_plans = [EarlierPlan { until: 3, meals_per_week: 7 }]
  history.excluded_dishes = [ExcludedDish { dish_id: satay, since: 5 }]
  expect history.left(30) == 20 - 3 - 2 * 2
}

test "a week's plan is the smallest of a day and the seven before, since enrollment" {
  var history = enrolled(14)
  history.earlier_plans = [
    EarlierPlan { until: 0, meals_per_week: 1 },
    EarlierPlan { until: 10, meals_per_week: 9 },
    EarlierPlan { until: 11, meals_per_week: 5 },
  ]

  expect [0, 9, 10, 17, 18].map(day => history.weeks_plan(day)) == [9, 9, 5, 5, 14]
}

test "a plan that has just been raised doesn't hide a discard, or put off the next check" {
  var history = enrolled(14).then(0, :drop, [daily(stew, 28)])
  history.earlier_plans = [EarlierPlan { until: 28, meals_per_week: 7 }]
  expect history.then(28, :discard, [daily(stew, 7)]).worries(28)

  checked = history.then(28, :check, [daily(stew, 4)])
  expect not checked.worries(28) and checked.estimate(35).needs_check(checked)
}

test "a check's slower pace lasts four weeks" {
  history = enrolled().then(0, :drop, [daily(stew, 46)]).then(8, :check, [daily(stew, 40)])
  expect history.left(8) == 40 and history.left(36) == 19 and history.left(40) == 15
  expect not history.estimate(35).needs_check(history) and history.estimate(36).needs_check(history)
}

test "only another check calls off an early one, and a discard doesn't ask for one" {
  history = enrolled().then(0, :drop, [daily(stew, 28)])
  checked = history.then(28, :check, [daily(stew, 4)]).then(28, :drop, [daily(stew, 2)])
  discarded = checked.then(34, :discard, [daily(stew, 1)])
  expect discarded.estimate(35).needs_check(discarded)

  calm = each(checked.then(35, :check, []), history.then(28, :discard, [daily(stew, 4)]))
  expect not calm.estimate(42).needs_recheck
}

test "an unanswered door asks for a check until one follows it" {
  checked = enrolled().then(1, :no_answer, []).then(1, :check, [])
  expect not checked.estimate(1).needs_check(checked)

  unanswered = checked.then(1, :no_answer, []).then(2, each(:drop, :discard, :worry), [])
  expect unanswered.estimate(2).needs_check(unanswered)
}

test "a dish that's left week after week is piling up, and one that has just come isn't" {
  var history = enrolled()
  for day in [0, 7, 14, 21] {
    history = history.then(day, :drop, [daily(fish, 1), daily(stew, 6)])
  }

  history = history.then(21, :check, [daily(fish, 4), daily(stew, 6)])
  expect history.estimate(21).piling_up(history, 21) == Map.of_pairs([(fish, 3)])
  expect history.estimate(25).freezer.daily.count(lot => lot.dish_id == fish) == 4
  expect not history.worries(21)
}

test "a check doesn't clear a dish that was thrown out, but the pile that it finds stands" {
  history = enrolled()
    .then(0, :drop, [daily(fish, 20)])
    .then(1, :discard, [daily(fish, 2)])
    .then(2, :discard, [daily(fish, 3)])
  (found, count) = each((0, 5), (3, 3))
  checked = history.then(7, :check, [daily(fish, found)])
  expect checked.estimate(7).piling_up(checked, 7) == Map.of_pairs([(fish, count)])
}

test "a check doesn't make an old reserve new" {
  history = enrolled().then(0, :drop, [reserve(stew, 3)]).then(89, :check, [reserve(stew, 3)])
  expect history.estimate(89).freezer.reserve.lots.map(lot => lot.since) == [0]
}

test "uneaten meals are a worry, whether they're counted or thrown out" {
  history =
    enrolled().then(0, :drop, [daily(stew, 7)]).then(7, each(:check, :discard), [daily(stew, 5)])
  expect history.worries(7)
  expect history.estimate(7).finding?.reading
    == Reading { since: 0, until: 7, eaten: 2, expected: 7 }
  expect history.estimate(14).needs_check(history)
}

test "clearing out a freezer before counting it doesn't hide a poor appetite" {
  history = enrolled().then(0, :drop, [daily(stew, 7)]).then(7, :discard, [daily(stew, 6)])
  expect history.then(7, :check, []).worries(7)
}

test "last week's meals, thrown out just after this week's are left, are still uneaten ones" {
  history = enrolled()
    .then(0, :drop, [daily(stew, 7)])
    .then(7, :drop, [daily(stew, 7)])
    .then(7, :discard, [daily(stew, 7)])
  expect history.left(7) == 7 and history.worries(7)
}

test "a door report between a drop and a discard doesn't change which meals were thrown out" {
  dropped = enrolled().then(0, :drop, [daily(stew, 7)]).then(7, :drop, [daily(stew, 7)])
  reported = each(
    dropped.then(7, :no_answer, []),
    dropped.then(7, :worry, []),
    dropped.then_full(7, 7),
    dropped.then_full(7, 9),
  )
  history = reported.then(7, :discard, [daily(stew, 7)])
  expect history.left(7) == 7 and history.worries(7)
}

test "a reserve comes back with its age, and only a later drop rotates it" {
  history = enrolled()
    .then(0, :drop, [reserve(stew, 3)])
    .then(91, :drop, [daily(fish, 2)])
    .then_full(91, 12)
  expect history.estimate(91).freezer.aging_reserve(91, []) == Map.of_pairs([(stew, 3)])
  expect history.then(91, :drop, [daily(fish, 1)]).estimate(91).freezer.daily.total() == 6
}

test "a full freezer only brings back what was eaten since the check, and leaves what that found" {
  checked = enrolled().then(0, :drop, [daily(stew, 26)]).then(8, :check, [daily(stew, 20)])
  history = checked.then_full(16, 30)
  expect checked.left(16) == 14 and history.left(16) == 20 and history.left(24) == 14
  expect history.estimate(16).checked_on == 8
  expect history.estimate(16).piling_up(history, 16) == Map.of_pairs([(stew, 20)])
}

test "a full freezer isn't judged if nothing comes back" {
  history = enrolled().then(0, :drop, [daily(stew, 20)]).then_full(7, each(0, 13))
  expect history.left(7) == 13 and history.estimate(7).finding is none
}

test "after a full freezer, a check says whether it held meals or groceries" {
  history = enrolled().then(0, :drop, [daily(stew, 7)]).then_full(7, 12)
  expect history.then(14, :check, [daily(stew, 7)]).estimate(14).finding?.reading
    == Reading { since: 0, until: 14, eaten: 0, expected: 14 }
  expect history.worries(14) and not history.then(14, :check, []).worries(14)
}

test "today's meals are the ones thrown out if no older could be there, or if they're excluded" {
  first = enrolled().then(7, :drop, [daily(stew, 7)])
  second = enrolled().then(0, :drop, [daily(stew, 7)]).then(7, :drop, [daily(stew, 7)])
  counted = second.then(7, :check, [daily(stew, 7)])
  excluded = History { ..second, excluded_dishes: [ExcludedDish { dish_id: stew, since: 7 }] }
  history = each(first, counted, excluded).then(7, :discard, [daily(stew, 7)])
  expect history.left(7) == 0 and not history.worries(7)
}

test "an excluded reserve meal that's discarded just after a drop is the aging one" {
  var history = enrolled().then(0, :drop, [reserve(fish, 1)]).then(85, :drop, [reserve(fish, 1)])
  history.excluded_dishes = [ExcludedDish { dish_id: fish, since: 0 }]
  history = history.then(170, :drop, [reserve(stew, 1)]).then(170, :discard, [reserve(fish, 1)])
  expect history.estimate(170).freezer.reserve.lots.map(lot => lot.since) == [85, 170]
}

test "running out, a spoiled freezer and a trip aren't a poor appetite" {
  var history = enrolled().then(0, :drop, [daily(stew, 7), reserve(fish, 3)])
  expect not history.then(30, :check, [reserve(fish, 3)]).worries(30)

  spoiled = history.then(1, :discard, [daily(stew, 6), reserve(fish, 3)])
  expect not spoiled.then(7, :check, []).worries(7)

  history.schedule.absences = [Absence { first: 1, last: 13 }]
  expect not history.then(14, :check, [daily(stew, 6), reserve(fish, 3)]).worries(14)
}

type Few = Int where 0 <= it <= 9
type MealsADay = Int where 1 <= it <= 3
data RealDay { dropped: Few, spoiled: Few, is_checked: Bool, is_away: Bool }

test "the estimate is exact for a client who keeps to the plan" (
  meals_a_day: MealsADay,
  days: List<RealDay>,
) {
  var history = enrolled(7 * meals_a_day), real = 0
  for day, events in days.first_items(50) {
    spoiled = min(real, events.spoiled / 3)
    real += events.dropped - spoiled
    history = history
      .then(day, :discard, [daily(stew, spoiled)])
      .then(day, :drop, [daily(day % 3, events.dropped)])
    if events.is_checked { history = history.then(day, :check, [daily(stew, real)]) }
    expect history.left(day) == real and not history.worries(day)

    if events.is_away {
      history.schedule.absences.push(Absence { first: day, last: day })
    } else {
      real -= min(real, meals_a_day)
    }
  }
}

test "a check takes a meal to be newly rotated if it could be, even if that one was thought eaten" {
  var history = enrolled().then(0, :drop, [reserve(stew, 1)]).then(1, :drop, [daily(stew, 3)])
  history.schedule.absences = [Absence { first: 1, last: none }]
  history = history.then(90, :drop, [daily(fish, 1)]).then(90, :check, [daily(stew, 3)])
  expect history.estimate(90).freezer.daily.lots.map(lot => lot.since) == [1, 90]
}

test "sending less to a slow eater doesn't hide it when they eat much less" {
  var history = enrolled().then(0, :drop, [daily(stew, 7)]).then(7, :check, [daily(stew, 3)])
  expect not history.worries(7)
  for day in [7, 14, 21, 28] { history = history.then(day, :drop, [daily(stew, 4)]) }

  // Of 28 planned meals, she ate 13 and had food left over, or ate all 19 that she was sent.
  expect history.then(35, :check, [daily(stew, 6)]).worries(35)
  expect not history.then(35, :check, []).worries(35)
}

test "a reserve that wasn't touched in a storm counts neither way, however that comes out" {
  stormy = enrolled().then(0, :drop, [daily(stew, 7), reserve(fish, 7)])
  excluding = History { ..stormy, excluded_dishes: [ExcludedDish { dish_id: fish, since: 14 }] }
  history = each(
    stormy.then(14, :check, [reserve(fish, 7)]),
    stormy.then(14, :check, [reserve(fish, 4)]),
    excluding.then(14, :check, [reserve(fish, 7)]),
    stormy.then(14, :discard, [reserve(fish, 7)]),
    stormy.then(14, :discard, [reserve(fish, 7)]).then(14, :check, []),
    stormy.then_full(14, 7),
  )
  expect history.estimate(14).finding?.reading
    == Reading { since: 0, until: 14, eaten: 7, expected: 7 }
}

test "reserve meals that no gap accounts for were eaten in place of daily ones" {
  history = enrolled()
    .then(3, :drop, [daily(stew, 7), reserve(fish, 7)])
    .then(12, :drop, [daily(stew, 7)])
    .then(19, :check, [daily(stew, 5)])
  expect history.estimate(19).finding?.reading
    == Reading { since: 0, until: 19, eaten: 14, expected: 14 }
}

test "a slow eater's reserve doesn't hide a week, if it went while daily meals were thought left" {
  history = enrolled()
    .then(0, :drop, [daily(stew, 7), reserve(fish, 3)])
    .then(7, :check, [daily(stew, 4), reserve(fish, 3)])
    .then(14, :drop, [daily(stew, 7)])
    .then(21, :check, [daily(stew, 7)])
  expect history.estimate(21).finding?.reading
    == Reading { since: 7, until: 21, eaten: 4, expected: 11 }
}

test "nor does it hide one if it was then thought to have aged, and joined the daily meals" {
  history = enrolled()
    .then(0, :drop, [daily(stew, 77), reserve(fish, 3)])
    .then(70, :check, [daily(stew, 7), reserve(fish, 3)])
    .then(77, :check, [daily(stew, 4), reserve(fish, 3)])
    .then(77, :drop, [daily(stew, 7)])
    .then(91, :drop, [daily(stew, 7), reserve(fish, 3)])
    .then(98, :check, [daily(stew, 7), reserve(fish, 3)])
  expect history.estimate(98).finding?.reading
    == Reading { since: 77, until: 98, eaten: 11, expected: 18 }
}

test "a lifted exclusion hides nothing from a full freezer, or from a slow eater's discard" {
  var history = enrolled().then(0, :drop, [daily(stew, 11)]).then(7, :check, [daily(stew, 7)])
  history.excluded_dishes = [
    ExcludedDish { dish_id: stew, since: 8, until: 9, ended_at: Moment.epoch() },
  ]
  told = each(history.then_full(14, 7), history.then(14, :discard, [daily(stew, 7)]))
  expect told.estimate(14).finding?.reading
    == Reading { since: 7, until: 14, eaten: 0, expected: 6 }
}

test "a reserve meal that makes up for a box cut by a mistaken exclusion hides nothing" {
  var history = enrolled()
    .then(0, :drop, [daily(stew, 7), reserve(stew, 3)])
    .then(7, :drop, [daily(stew, 6)])
    .then(14, :drop, [daily(stew, 7)])
    .then(21, :check, [daily(stew, 7), reserve(stew, 2)])
  history.excluded_dishes = [
    ExcludedDish { dish_id: stew, since: 1, until: 2, ended_at: Moment.epoch() },
  ]
  expect history.estimate(21).finding?.reading
    == Reading { since: 0, until: 21, eaten: 13, expected: 20 }
}
