// A real home, a meal at a time, written from NOTES.md. Tests compare the estimate with it, so it
// mustn't share any of the estimate's code.
import ./meals { Meals, Purpose }

pub data Meal { dish_id: Int, purpose: Purpose, since: Int }

// A daily meal that the client could have eaten was thrown out.
pub data Waste { dish_id: Int, day: Int }

pub data PlainHome {
  day: Int = 0,
  meals_per_week: Int = 7,
  appetite: Int = 100,  // The percentage of their planned meals that the client eats.
  excluded: List<Int> = [],
  away: List<Int> = [],
  meals: List<Meal> = [],   // In the order that they'll be eaten, other things being equal.
  shunned: List<Int> = [],  // The dish of each meal that the last check found in a pile.
  wasted: List<Waste> = [],
  finished: List<Meal> = [],  // Eaten since the last check, in order.
  eaten: Int = 0,
  reserves_eaten: Int = 0,
  offered: Int = 0,  // The planned mealtimes at which there was a daily meal to eat.
  missed: Int = 0,  // The times that the client wanted a meal, and had no daily one.
  has_eaten_reserve: Bool = false,  // Since the last check.
  sevenths: Int = 0,
  hundredths: Int = 0,
}

pub fn PlainHome.food(self, purpose: Purpose) -> Int {
  @meals.count(meal => meal.purpose == purpose and not @excluded.has(meal.dish_id))
}

pub fn PlainHome.pass_day(edit self) {
  if not @away.has(@day) { @sevenths += @meals_per_week }
  while @sevenths >= 7 {
    @sevenths -= 7
    if @food(:daily) > 0 { @offered += 1 }
    @hundredths += @appetite
    if @hundredths >= 100 {
      @hundredths -= 100
      @eat()
    }
  }

  @day += 1
}

fn PlainHome.eat(edit self) {
  if @food(:daily) == 0 { @missed += 1 }
  at = @meals.find_min_by(meal => {
    is_daily = meal.purpose is :daily
    (@excluded.has(meal.dish_id), not is_daily, is_daily and @shunned.has(meal.dish_id))
  }) else return

  if @excluded.has(@meals[at].dish_id) { return }
  @finished.push(@meals[at])
  if @meals.remove(at).purpose is :reserve {
    @has_eaten_reserve = true
    @reserves_eaten += 1
  }

  @eaten += 1
}

// Moves the aging reserve to the daily meals.
pub fn PlainHome.rotate(edit self) {
  today = @day
  aging = @meals.filter(meal => meal.purpose is :reserve and today - meal.since >= 90)
  @meals.retain(meal => not aging.has(meal))
  for meal in aging { @meals.push(Meal { ..meal, purpose: :daily, since: today }) }
}

pub fn PlainHome.receive(edit self, lines: [Meals]) {
  @rotate()
  for line in lines {
    for _ in 0..line.count {
      @meals.push(Meal { dish_id: line.dish_id, purpose: line.purpose, since: @day })
    }
  }
}

// Throws out up to this many of a dish, oldest first, and returns the driver's report.
pub fn PlainHome.discard(edit self, dish_id: Int, most: Int) -> List<Meals> {
  var lines = List<Meals>()
  while lines.size < most and @meals.find_where(meal => meal.dish_id == dish_id) is some(at) {
    purpose = @meals.remove(at).purpose
    lines.push(Meals { dish_id, purpose, count: 1 })
    if purpose is :daily and not @excluded.has(dish_id) {
      @wasted.push(Waste { dish_id, day: @day })
    }
  }

  lines
}

// A discard of this dish wouldn't say if today's meals went or older ones, unless a check came
// first. For an excluded dish, that only matters if today's may be part of an aging reserve.
pub fn PlainHome.needs_check_to_discard(self, dish_id: Int) -> Bool {
  held = @meals.filter(meal => meal.dish_id == dish_id)
  if not @excluded.has(dish_id) { return held.any(meal => meal.since == @day) }

  @day >= 90
    and held.any(meal => meal.purpose is :daily and meal.since == @day)
    and held.any(meal => meal.purpose is :reserve and meal.since < @day)
}

pub fn PlainHome.count(self) -> List<Meals> {
  @meals.map(meal => Meals { dish_id: meal.dish_id, purpose: meal.purpose, count: 1 })
}

// After a check, the oldest meals are in front, and the client leaves for last what has piled up.
pub fn PlainHome.tidy(edit self) {
  @meals.sort_by(meal => (meal.since, meal.dish_id))
  stale = @meals.filter(meal => meal.purpose is :daily and @day - meal.since >= 7)
  @shunned =
    stale.map(meal => meal.dish_id).filter(id => stale.count(meal => meal.dish_id == id) >= 3)
  @has_eaten_reserve = false
  @finished.clear()
}

// The meals that would be there if the freezer were full of them.
pub fn PlainHome.meals_if_full(self, capacity: Int) -> List<Meal> {
  @meals + @finished.last_items(max(capacity - @meals.size, 0))
}

// It's 0 unless the dish is piling up.
pub fn PlainHome.pile_of(self, dish_id: Int) -> Int {
  if @shunned.has(dish_id) { return @shunned.count(id => id == dish_id) }
  recent = @wasted.filter(waste => waste.dish_id == dish_id and @day - waste.day <= 27)
  if recent.any(waste => waste.day != recent[0].day) { recent.size } else { 0 }
}
