import ./calendar { Weekday }
import ./estimate { Estimate, EarlierPlan, ExcludedDish, History, Visit, VisitKind }
import ./households { Profile }
import ./meals { Meals, Purpose }
import ./plain { Meal, PlainHome }
import ./samples { daily, fish, menu_with, reserve, satay, stew }
import ./schedule { Absence, Schedule }

// Day 0 is its delivery day, on which it was enrolled and got these meals.
fn home_given(take dropped: List<Meals>) -> Home {
  Home {
    id: 1,
    profile: Profile { name: "Ada", delivery_day: :thursday, freezer_capacity: 10, excludes: [] },
    history: History {
      enrolled_on: 0,
      schedule: Schedule { delivery_day: :thursday },
      meals_per_week: 7,
      visits: [Visit { id: 1, day: 0, kind: :drop, meals: dropped }],
    },
  }
}

fn planned(home: Home, today: Day, sealed: [MealBox] = []) -> NextBox {
  for_home(home, sealed, menu_with(0, 0, 0), today) else panic("a box should be due")
}

// Its day, its room, and the daily and reserve meals that are missing.
fn NextBox.figures(self) -> [Int; 4] {
  [@due_on, @need.room, @need.daily.missing(), @need.reserve.missing()]
}

test "a box is sized for the day that it arrives, and for the days at home after that" {
  var home = home_given([daily(stew, 7), reserve(stew, 2)])
  expect planned(home, each(0..8)).figures() == [7, 8, 7, 1]
  home.history.schedule.absences = [Absence { first: 5, last: 6 }, Absence { first: 9, last: 9 }]
  expect planned(home, 3).figures() == [7, 6, 4, 1]
}

test "an aging reserve is replaced even in a freezer with no room to spare" {
  var home = home_given([reserve(stew, 3)])
  home.history.schedule.absences = [Absence { first: 0, last: 90 }]
  expect planned(home, 91).figures() == [91, 7, 4, 3]
}

test "a missed box is due at once, and refills the reserve that was eaten" {
  expect planned(home_given([daily(stew, 7), reserve(stew, 3)]), 9).figures() == [9, 9, 5, 2]
  expect planned(home_given([daily(stew, 14)]), 9).due_on == 14
}

test "a freezer that runs bare in midweek gets another box" {
  home = home_given([daily(stew, 3), reserve(stew, 3)])
  expect planned(home, 2).due_on == 7
  expect planned(home, 3).figures() == [3, 7, 4, 0]
}

test "a client who has three meals a day gets a box when only one is left" {
  var home = home_given([daily(stew, 7)])
  home.profile.meals_per_week = 21
  home.history.meals_per_week = 21
  expect planned(home, 2).due_on == 2
}

test "a new delivery day in a client's first week doesn't keep a box from a bare freezer" {
  var home = home_given([daily(stew, 2)])
  home.history.schedule.delivery_day = :wednesday
  expect planned(home, 2).due_on == 2
}

test "an excluded dish in the freezer takes room, and feeds nobody" {
  var home = home_given([daily(satay, 4)])
  home.history.excluded_dishes = [ExcludedDish { dish_id: satay, since: 0 }]
  expect planned(home, 7).figures() == [7, 6, 7, 3]
}

test "a second box makes up for what a sealed one lacks or has to hold back" {
  var home = home_given([daily(stew, 7)])
  home.profile.excludes = ["peanut"]
  sealed = MealBox {
    id: 1,
    household_id: 1,
    due_on: 7,
    is_sealed: true,
    meals: [daily(fish, 4), daily(satay, 2)],
  }

  expect planned(home, 6, [sealed]).figures() == [7, 6, 3, 3]
}

test "a household with a sealed box waits for its day, unless its freezer runs bare" {
  sealed = MealBox { id: 1, household_id: 1, due_on: 7, is_sealed: true, meals: [daily(fish, 7)] }
  expect planned(home_given([daily(stew, 3)]), 2, [sealed]).due_on == 7
  expect planned(home_given([daily(stew, 3)]), 3, [sealed]).due_on == 3
}

test "no box is due for a client who's paused, or away until further notice" {
  var paused = home_given([]), away = home_given([])
  paused.profile.is_active = false
  away.history.schedule.absences = [Absence { first: 2, last: none }]
  expect for_home(each(paused, away), [], menu_with(0, 0, 0), each(6, 7, 8)) is none
}

// ## Against a real home

type Weekly = Int where 1 <= it <= 21
type Few = Int where 0 <= it <= 9
type Dish = Int where 1 <= it <= 3
type Capacity = Int where 0 <= it <= 40
type Appetite = Int where 0 <= it <= 100

// A real home, and all that the service has been told about it.
data World { real: PlainHome, home: Home }

fn World.new(meals_per_week: Weekly, capacity: Capacity, delivery_day: Weekday) -> World {
  profile = Profile {
    name: "Ada",
    delivery_day,
    freezer_capacity: capacity,
    meals_per_week,
    excludes: [],
  }

  history = History { enrolled_on: 0, schedule: Schedule { delivery_day }, meals_per_week }
  World { real: PlainHome { meals_per_week }, home: Home { id: 1, profile, history } }
}

// This clock ticks after each visit.
fn World.now(self) -> Moment { Moment.from_ms(@home.history.visits.size) }

fn World.report(edit self, kind: VisitKind, take lines: List<Meals>) {
  id = @home.history.visits.size
  @home.history.visits.push(Visit { id, day: @real.day, kind, meals: lines, recorded_at: @now() })
}

fn World.report_full(edit self, capacity: Size) {
  @report(:full, [])
  @home.history.visits[@home.history.visits.size - 1].capacity = capacity
}

fn World.estimated_meals(self) -> List<Meal> {
  freezer = @estimate().freezer
  Purpose.all.flat_map(purpose => {
    lots = if purpose is :daily { freezer.daily.lots } else { freezer.reserve.lots }
    lots.flat_map(lot => {
      List.filled(lot.count, Meal { dish_id: lot.dish_id, purpose, since: lot.since })
    })
  })
}

fn World.drop(edit self, lines: [Meals]) {
  @real.receive(lines)
  @report(:drop, lines)
}

fn World.estimate(self) -> Estimate { @home.history.estimate(@real.day) }

fn World.check(edit self) {
  @report(:check, @real.count())

  // A reserve meal that was eaten might instead have aged, and joined the daily meals. Nothing that
  // a driver reports could tell, so then the service's guess at their ages is as good as any.
  if @real.has_eaten_reserve and @real.day >= 90 {
    guessed = @estimated_meals().filter(meal => meal.purpose is :daily)
    expect guessed.map(meal => meal.dish_id).sorted()
      == @real.meals.filter(meal => meal.purpose is :daily).map(meal => meal.dish_id).sorted()
    @real.meals = guessed + @real.meals.filter(meal => meal.purpose is :reserve)
  }

  @real.tidy()
}

fn World.is_worrying(self) -> Bool { @estimate().finding?.is_much_less else false }

type Event =
  | days_pass(Few)
  | drop(Dish, Purpose, Few)
  | discard(Dish, Few)
  | check
  | trip(Few, Few)
  | season_away
  | new_plan(Weekly)
  | exclude(Dish)
  | take_away
  | no_answer
  | worry

const main_ingredients: List<Text> = ["beef", "cod", "peanut"]

fn World.leave(edit self, first: Day, last: Day) {
  for day in first..=last { @real.away.push(day) }
  @home.history.schedule.absences.push(Absence { first, last })
}

fn World.happen(edit self, event: Event) {
  today = @real.day
  match event {
    :days_pass(days) => for _ in 0..days { @real.pass_day() }
    :drop(dish_id, purpose, count) => @drop([Meals { dish_id, purpose, count }])
    :discard(dish_id, most) => {
      if @real.needs_check_to_discard(dish_id) { @check() }
      lines = @real.discard(dish_id, most)
      @report(:discard, lines)
    }
    // A slip doesn't say which of the excluded meals are the reserve.
    :take_away => for dish_id in copy @real.excluded {
      lines = @real.discard(dish_id, 500)
      @report(:discard, lines.map(line => daily(dish_id, line.count)))
    }
    :check => @check()
    :no_answer => @report(:no_answer, [])
    :worry => @report(:worry, [])
    :trip(start, length) => @leave(today + start, today + start + length)
    :season_away => {
      @leave(today, today + 84)
      for _ in 0..85 { @real.pass_day() }
    }
    :new_plan(meals_per_week) => {
      replaced = EarlierPlan { until: today, meals_per_week: @home.history.meals_per_week }
      @home.history.earlier_plans.push(replaced)
      @home.history.meals_per_week = meals_per_week
      @home.profile.meals_per_week = meals_per_week
      @real.meals_per_week = meals_per_week
    }
    :exclude(dish_id) => {
      @real.excluded.push(dish_id)
      @home.profile.excludes.push_unique(main_ingredients[dish_id - 1])
      @home.history.excluded_dishes.push(ExcludedDish { dish_id, since: today, began_at: @now() })
    }
  }
}

fn World.allow(edit self, dish_id: Dish) {
  @real.excluded.retain(id => id != dish_id)
  @home.profile.excludes.retain(name => name != main_ingredients[dish_id - 1])
  (today, now) = (@real.day, @now())
  for edit dish in @home.history.excluded_dishes {
    if dish.dish_id == dish_id and dish.until is none {
      dish = ExcludedDish { ..dish, until: today, ended_at: now }
    }
  }
}

fn World.expect_freezer(self) {
  freezer = @estimate().freezer
  for dish_id in 1..=3 {
    counted = @real.meals.filter(meal => meal.dish_id == dish_id)
    expect freezer.daily.count(lot => lot.dish_id == dish_id)
      == counted.count(meal => meal.purpose is :daily)
    expect freezer.reserve.count(lot => lot.dish_id == dish_id)
      == counted.count(meal => meal.purpose is :reserve)
  }
}

// What the next box's need should be, found by living until it comes with the sealed boxes.
fn World.expect_need(self, next: NextBox, sealed: [MealBox]) {
  var real = copy @real
  while real.day < next.due_on { real.pass_day() }
  expect not real.away.has(real.day)

  capacity = @home.profile.freezer_capacity
  real.rotate()
  for box in sealed {
    for line in box.meals.sorted_by(line => line.purpose is :reserve) {
      fits = min(line.count, max(capacity - real.meals.size, 0))
      if not real.excluded.has(line.dish_id) { real.receive([Meals { ..line, count: fits }]) }
    }
  }

  var days_at_home = 1, day = real.day + 1
  while (day + 3) % 7 != Int(@home.profile.delivery_day) {  // Day 0 is a Thursday.
    if not real.away.has(day) { days_at_home += 1 }
    day += 1
  }

  expect next.need.avoids.sorted() == [1, 2, 3].filter(dish_id => @real.pile_of(dish_id) > 0)
  expect next.need.room == max(capacity - real.meals.size, 0)
  expect next.need.daily.missing()
    == max((days_at_home * real.meals_per_week).ceil_div(7) - real.food(:daily), 0)
  expect next.need.reserve.missing() == max(@home.profile.reserve_target - real.food(:reserve), 0)
}

test "for a client who keeps to the plan, the estimate and the next box's need are exact" (
  meals_per_week: Weekly,
  capacity: Capacity,
  delivery_day: Weekday,
  events: [Event; 24],
  sealed_lines: List<(Dish, Purpose, Few)>,
) {
  var world = World(meals_per_week, capacity, delivery_day)
  lines = sealed_lines.first_items(4)
    .map(((dish_id, purpose, count)) => Meals { dish_id, purpose, count })
  for event in events {
    world.happen(event)
    world.expect_freezer()
    expect not world.is_worrying()

    due_on = world.real.day + 2
    sealed = lines.chunks(2)
      .map(pair => MealBox { id: 1, household_id: 1, due_on, is_sealed: true, meals: pair })
    if for_home(world.home, sealed, menu_with(0, 0, 0), world.real.day) is some(next) {
      world.expect_need(next, sealed)
    } else {
      expect world.real.away.any(day => day >= world.real.day)
    }
  }
}

// Most sequences have too few meals to throw out.
test "a box avoids just the dishes that are piling up today, which are eaten as before" (
  steps: [(Dish, Few, Event); 10],
) {
  var world = World(1, 40, :thursday)
  for dish_id in 1..=3 { world.drop([reserve(dish_id, 1), daily(dish_id, 4)]) }
  for (dish_id, days, event) in steps {
    world.happen(:discard(dish_id, 1))
    world.happen(event)
    world.happen(:days_pass(days))
    world.expect_freezer()
    if for_home(world.home, [], menu_with(0, 0, 0), world.real.day) is some(next) {
      world.expect_need(next, [])
    }
  }
}

test "whatever the appetite, old meals may be thrown out before or after the new ones are left" (
  appetite: Appetite,
  events: [Event; 12],
  box: [(Purpose, Few); 3],
  thrown_out: [Few; 3],
) {
  var world = World(7, 20, :thursday)
  world.real.appetite = appetite
  lines = List.filled_by(3, at => Meals { dish_id: at + 1, purpose: box[at].0, count: box[at].1 })
  world.drop(lines)
  for event in events {
    world.happen(event)
    world.real.pass_day()

    var before = copy world, after = copy world
    stale = List.filled_by(3, at => before.real.discard(at + 1, thrown_out[at])).join([])
    fresh = lines.filter(line => not world.real.excluded.has(line.dish_id))
    before.report(:discard, stale)
    before.report(:drop, fresh)
    after.report(:drop, fresh)
    after.report(:discard, stale)
    expect after.estimate().freezer == before.estimate().freezer
    expect after.estimate().finding?.reading == before.estimate().finding?.reading
  }
}

test "a check judges excluded meals that are missing just as if they had been discarded" (
  appetite: Appetite,
  box: [(Dish, Purpose, Few); 6],
  events: [Event; 6],
  cleared_out: [Few; 3],
) {
  var world = World(7, 20, :thursday)
  world.real.appetite = appetite
  world.happen(:exclude(satay))
  world.drop(box.map(((dish_id, purpose, count)) => Meals { dish_id, purpose, count }))
  for event in events {
    world.happen(event)
    world.happen(:days_pass(3))

    var untold = copy world, missing = List<Meals>()
    estimated = world.estimate().freezer.by_dish(lot => world.real.excluded.has(lot.dish_id))
    for dish_id, count in estimated {
      _ = untold.real.discard(dish_id, cleared_out[dish_id - 1])
      left = untold.real.meals.count(meal => meal.dish_id == dish_id)
      if left < count { missing.push(daily(dish_id, count - left)) }
    }

    var told = copy untold
    told.report(:discard, missing)
    told.check()
    untold.check()
    expect untold.estimate().finding?.reading == told.estimate().finding?.reading
  }
}

fn in_order(stock: [Meal]) -> List<Meal> {
  stock.sorted_by(meal => (meal.purpose is :daily, meal.dish_id, meal.since))
}

test "a full freezer brings back the last meals that were eaten, each as it was" (
  meals_per_week: Weekly,
  box: [(Dish, Purpose, Few); 4],
  steps: [(Event, Few, Capacity); 10],
) {
  var world = World(meals_per_week, 20, :thursday)
  world.drop(box.map(((dish_id, purpose, count)) => Meals { dish_id, purpose, count }))
  for (event, days, capacity) in steps {
    world.happen(:days_pass(days))
    world.happen(event)

    var told = copy world
    told.report_full(capacity)
    expect in_order(told.estimated_meals()) == in_order(world.real.meals_if_full(capacity))
  }
}

// A real home's aging reserve is moved even if it was thought eaten. That comes back as a reserve,
// and only a check can tell where it is.
fn World.has_unseen_rotation(self) -> Bool {
  aging = @estimate().freezer.reserve.lots.filter(lot => @real.day - lot.since >= 90)
  aging.any(lot => {
    not @real.meals.has(Meal { dish_id: lot.dish_id, purpose: :reserve, since: lot.since })
  })
}

// Rule 10. The estimate has been eating all along, and the discards are of meals that it may have.
test "if nothing was eaten, a full freezer brings back what's really there, and never more" (
  meals_per_week: Weekly,
  box: [(Dish, Purpose, Few); 4],
  steps: [(Event, Few, Capacity?); 10],
) {
  var world = World(meals_per_week, 20, :thursday)
  world.real.appetite = 0
  world.drop(box.map(((dish_id, purpose, count)) => Meals { dish_id, purpose, count }))
  for (event, days, reported) in steps {
    world.happen(:days_pass(days))
    world.happen(event)
    if reported is some(capacity) {
      before = world.estimated_meals().size
      world.report_full(capacity)
      expect world.estimated_meals().size == max(before, min(capacity, world.real.meals.size))
      if world.has_unseen_rotation() { world.check() }
    }

    var told = copy world
    told.report_full(500)
    expect told.estimated_meals().map(meal => meal.dish_id).sorted()
      == world.real.meals.map(meal => meal.dish_id).sorted()
  }
}

// ## Served for months

// A day of the service, with ample stock. The driver brings any box that's due, and counts the
// freezer first if the slip asks for it, or if they want to.
fn World.serve_day(edit self, wants_to_check: Bool) {
  if @box_due() is not none {
    if wants_to_check or @estimate().needs_check(@home.history) { @check() }
    dishes = menu_with(99, 99, 99).dishes
    lines = @box_due().map(next => packing.pack([next.need], dishes)[0].lines(dishes)) else []
    if not lines.is_empty() { @drop(lines) }
  }

  @real.pass_day()
}

fn World.box_due(self) -> NextBox? {
  next = try for_home(@home, [], menu_with(0, 0, 0), @real.day)
  if next.due_on == @real.day { next } else { none }
}

type Soon = Int where 0 <= it < 110

test "a client who keeps to the plan never runs out, overflows or is called" (
  meals_per_week: Weekly,
  spare_room: Few,
  trips: [(Soon, Few); 3],
  check_days: [Soon; 4],
) {
  capacity = meals_per_week + 3 + spare_room
  var world = World(meals_per_week, capacity, :thursday)
  for (first, length) in trips { world.leave(first, first + length) }
  for day in 0..110 {
    world.serve_day(check_days.any(check_day => check_day / 7 == day / 7))
    expect world.real.missed == 0 and world.real.meals.size <= capacity and not world.is_worrying()
  }
}

test "from the day after a short box, a client who keeps to the plan misses no meal" (
  meals_per_week: Weekly,
  delivery_day: Weekday,
  dropped_on: Few,
  dropped: Weekly,
) {
  var world = World(meals_per_week, 30, delivery_day)
  world.happen(:days_pass(dropped_on))
  world.drop([daily(stew, dropped)])
  world.real.pass_day()

  missed = world.real.missed
  for _ in 0..14 { world.serve_day(wants_to_check: false) }
  expect world.real.missed == missed
}

type PoorAppetite = Int where 0 <= it <= 45
type MostDays = Int where 5 <= it <= 21

test "a client whose appetite falls below half is noticed by the second check" (
  meals_per_week: MostDays,
  spare_room: Few,
  before: Appetite,
  after: PoorAppetite,
  falls_on: Soon,
  check_days: [Soon; 2],
) {
  var world = World(meals_per_week, meals_per_week + 3 + spare_room, :thursday)
  world.real.appetite = before
  var checks = 0, at_last_check = copy world.real
  loop {
    day = world.real.day
    if day == falls_on { world.real.appetite = after }
    morning = copy world.real
    world.serve_day(day < falls_on and check_days.any(check_day => check_day / 7 == day / 7))
    if day >= falls_on and world.estimate().checked_on == day {
      if world.is_worrying() { return }

      // Meals are eaten whole, so 45% of a week's nine can come to five.
      ate_over_half =
        2 * (morning.eaten - at_last_check.eaten) > morning.offered - at_last_check.offered
      if checks == 0 or not ate_over_half { checks += 1 }
      at_last_check = morning
    }

    expect checks < 2 and day <= falls_on + 56
  }
}

test "a client who stops eating is noticed by a week's uneaten meals, and soon after half a week's" (
  meals_per_week: MostDays,
  spare_room: Few,
  days_before_check: Few,
) {
  var world = World(meals_per_week, meals_per_week + 3 + spare_room, :thursday)
  for day in 0..28 {
    if day == 28 - days_before_check { world.real.appetite = 0 }
    world.serve_day(wants_to_check: false)
  }

  uneaten = world.real.offered - world.real.eaten
  world.serve_day(wants_to_check: false)
  expect world.is_worrying() == (uneaten >= meals_per_week)
  for _ in 0..7 { world.serve_day(wants_to_check: false) }
  expect world.is_worrying() == (2 * uneaten > meals_per_week)
}

// No event excludes it.
const pie = 4

// The client is left a week's meals, and eats nothing at that many mealtimes.
fn World.skip_a_week(edit self, meals_per_week: MostDays) {
  @happen(:new_plan(meals_per_week))
  @drop([daily(pie, meals_per_week)])
  @real.appetite = 0
  offered = @real.offered
  while @real.offered < offered + meals_per_week { @real.pass_day() }
}

// Rules 8 and 16. A slow start has the estimate lag, so that the reserve goes before it's thought
// to.
test "however much of the reserve was needed, a later week of uneaten meals is noticed" (
  meals_per_week: MostDays,
  starts_slowly: Bool,
  boxes: [(Dish, Few, Few, Few, Event); 5],
) {
  var world = World(meals_per_week, 40, :thursday)
  if starts_slowly {
    world.skip_a_week(meals_per_week)
    world.report(:discard, world.real.discard(pie, meals_per_week))
    world.check()
    world.real.appetite = 100
  }

  for (dish_id, daily_count, reserve_count, days, event) in boxes {
    world.drop([daily(dish_id, daily_count), reserve(stew, reserve_count)])
    world.happen(:days_pass(days))
    world.happen(event)

    var counted = copy world
    counted.skip_a_week(meals_per_week)
    var thrown_out = copy counted
    counted.check()
    expect counted.is_worrying()

    thrown_out.report(:discard, thrown_out.real.count().filter(line => line.purpose is :daily))
    expect starts_slowly or thrown_out.is_worrying()
  }
}

// Rule 16. Her next box is cut by the meals that she's thought to have left, so she eats her
// reserve.
test "a client who ate on through a mistaken exclusion is noticed after a later uneaten week" (
  meals_per_week: MostDays,
  days_before: Few,
  days_excluded: Few,
) {
  var world = World(meals_per_week, 40, :thursday)
  for _ in 0..=days_before { world.serve_day(wants_to_check: false) }
  for dish_id in 1..=3 { world.happen(:exclude(dish_id)) }
  world.real.excluded.clear()
  world.happen(:days_pass(days_excluded))
  for dish_id in 1..=3 { world.allow(dish_id) }
  while world.real.day < 28 { world.serve_day(wants_to_check: false) }

  world.skip_a_week(meals_per_week)
  world.check()
  expect world.is_worrying()
}

// Rules 7 and 16.
test "however exclusions come and go, uneaten meals are judged the same, counted or thrown out" (
  meals_per_week: Weekly,
  appetite: Appetite,
  steps: [(Dish, Few, [Bool; 3], Few); 6],
) {
  var world = World(meals_per_week, 40, :thursday)
  world.real.appetite = appetite
  world.drop([reserve(stew, 2), reserve(fish, 1)])
  for (dish_id, count, is_excluded, days) in steps {
    world.drop([daily(dish_id, count)])
    for id in 1..=3 {
      if is_excluded[id - 1] { world.happen(:exclude(id)) } else { world.allow(id) }
    }

    world.happen(:days_pass(days))

    var counted = copy world, thrown_out = copy world
    excluded = world.real.excluded
    uneaten =
      world.real.count().filter(line => line.purpose is :daily and not excluded.has(line.dish_id))
    thrown_out.report(:discard, uneaten)
    thrown_out.real.meals.retain(meal => meal.purpose is :reserve or excluded.has(meal.dish_id))
    counted.check()
    thrown_out.check()
    expect thrown_out.estimate().finding?.reading == counted.estimate().finding?.reading
  }
}

test "whatever the appetite, a check says what was eaten, and expects no meal that wasn't there" (
  meals_per_week: Weekly,
  appetites: [Appetite; 4],
  trip: (Soon, Few),
  check_days: [Soon; 4],
) {
  var world = World(meals_per_week, meals_per_week + 9, :thursday)
  world.leave(trip.0, trip.0 + trip.1)
  var mornings = List<PlainHome>()
  for day in 0..110 {
    world.real.appetite = appetites[day / 28]
    mornings.push(world.real)
    world.serve_day(check_days.any(check_day => check_day / 7 == day / 7))
    reading = world.estimate().finding?.reading else continue
    (first, last) = (mornings[reading.since], mornings[reading.until])
    reserves_eaten = last.reserves_eaten - first.reserves_eaten
    daily_eaten = last.eaten - first.eaten - reserves_eaten

    // No report says if a slow eater's aging reserve was moved, or had been needed before then.
    is_slow = last.eaten - last.reserves_eaten < last.offered
    in_doubt = if reading.until > 90 and is_slow { world.home.profile.reserve_target } else { 0 }
    expect reading.eaten >= daily_eaten - in_doubt

    // A reserve meal that was eaten unnoticed is expected as a daily one once it's thought to be
    // aging. Only then does it count as eaten.
    unnoticed = if reading.until > 90 { reserves_eaten } else { 0 }
    overexpected = max(reading.expected - (last.offered - first.offered), 0)
    expect overexpected <= unnoticed and reading.eaten <= daily_eaten + overexpected
  }
}
