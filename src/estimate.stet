// Estimates a freezer by replaying its household's history, a day at a time. No estimate is stored,
// so a visit or an absence that's noted late corrects everything that followed it.
import json { Json }
import sql { Row }
import ./calendar { Day }
import ./freezer { Freezer }
import ./intake { Mark, Percent, Reading, Totals }
import ./meals { Meals }
import ./schedule { Schedule }

// A check sets the pace for this many days, and then another is due.
const check_life = 28

// The next check is due sooner for a client who's eating much less, may have begun to, or ran out.
const worrying_check_life = 7

// A dish is piling up if a check finds this many that have been there for `pile_age` days.
const pile_size = 3
const pile_age = 7

// So is one that was thrown out on two days of this many.
const waste_window = 28

pub type VisitKind = drop | discard | check | full | no_answer | worry
pub VisitKind is Json
pub VisitKind is Row

pub data Visit {
  id: Int,
  day: Day,
  kind: VisitKind,
  meals: List<Meals>,
  recorded_at: Moment = Moment.epoch(),
  ran_out: Bool = false,   // For a check, as `finds_run_out` judged it when it was recorded.
  capacity: Size? = none,  // For a full freezer, as it was when that was recorded.
}

// A meal plan that was replaced on the day `until`.
pub data EarlierPlan { until: Day, meals_per_week: Size }

// A dish that was known to have an excluded ingredient from `since`, and is allowed again on
// `until`. The moments put those changes in order with the visits of the same day.
pub data ExcludedDish {
  dish_id: Int,
  since: Day,
  until: Day? = none,
  began_at: Moment = Moment.epoch(),
  ended_at: Moment? = none,
}

fn ExcludedDish.applies_on(self, day: Day) -> Bool {
  @since <= day and not (@until is some(end) and end <= day)
}

fn ExcludedDish.applies_to(self, visit: Visit) -> Bool {
  made = (visit.day, visit.recorded_at)
  has_ended = @until is some(day) and @ended_at is some(moment) and (day, moment) <= made
  (@since, @began_at) <= made and not has_ended
}

pub data History {
  enrolled_on: Day,
  schedule: Schedule,
  meals_per_week: Size,
  earlier_plans: List<EarlierPlan> = [],  // Oldest first.
  excluded_dishes: List<ExcludedDish> = [],
  visits: List<Visit> = [],  // Oldest first.
}

fn History.meals_per_week_on(self, day: Day) -> Size {
  @earlier_plans.first_where(plan => day < plan.until)?.meals_per_week else @meals_per_week
}

// The plan that an appetite is judged by. It's the smallest of that day and the seven before, so
// that raising it doesn't hide last week's uneaten meals.
fn History.weeks_plan(self, day: Day) -> Size {
  var smallest = @meals_per_week_on(day)
  for earlier in max(day - 7, @enrolled_on)..day {
    smallest = min(smallest, @meals_per_week_on(earlier))
  }

  smallest
}

pub fn History.excluded_on(self, day: Day) -> List<Int> {
  @excluded_dishes.filter(dish => dish.applies_on(day)).map(dish => dish.dish_id)
}

fn History.excluded_at(self, visit: Visit) -> List<Int> {
  claim if @excluded_dishes.is_empty() { result.is_empty() }

  @excluded_dishes.filter(dish => dish.applies_to(visit)).map(dish => dish.dish_id)
}

// The days at home on which nobody answered the door.
pub fn History.unanswered_days(self) -> List<Day> {
  claim every day: Day {
    result.has(day)
      == (@visits.any(visit => visit.kind is :no_answer and visit.day == day)
        and @schedule.is_home(day))
  }

  @visits
    .filter(visit => visit.kind is :no_answer and @schedule.is_home(visit.day))
    .map(visit => visit.day)
}

// A reading, and the visit at which it was taken.
pub data Finding { visit_id: Int, reading: Reading, is_much_less: Bool }

// A household on one day, after that day's visits and before its meals.
pub type Estimate {
  pub readonly day: Day,
  pub readonly freezer: Freezer = Freezer(),
  pub readonly checked_on: Day? = none,
  piles_found: Map<Int, Size> = Map(),    // By dish, as the last check found them.
  pub readonly finding: Finding? = none,  // The latest.

  // The latest check that found a week's meals uneaten, and whether the last one found over half or
  // that the client had run out.
  pub readonly uneaten_week: Finding? = none,
  needs_recheck: Bool = false,

  // A door report has cast doubt on the estimate since the last check.
  is_in_doubt: Bool = false,

  // The freezer if nothing had been eaten since the last check, which dates what the next one
  // finds.
  untouched: Freezer = Freezer(),

  // Dropped today, and kept aside while the driver may still be clearing out older meals.
  unshelved: List<Meals> = [],

  // The daily meals that would be left if the client had kept to their plan since the last check.
  // Those that are excluded at a mealtime are set aside, until they're allowed again.
  left_on_plan: Size = 0,
  set_aside: Size = 0,

  // A slow eater is sent less, and so may or may not have had food once `left_on_plan` ran out.
  // This has the day of each such mealtime since the last check.
  doubtful_mealtimes: List<Day> = [],

  // The mealtimes since the last check at which there was only the reserve to eat.
  reserve_mealtimes: Size = 0,

  // Aging reserve meals that were taken to be moved since the last check, but may have been eaten
  // first at one of those two kinds of mealtime.
  doubtfully_rotated: Size = 0,

  // The mealtimes since the last check at which there were only excluded meals. A client who eats
  // those anyway is sent too few once they're allowed, and makes that up from the reserve.
  excluded_mealtimes: Size = 0,

  // The excluded meals that checks have found to be gone.
  cleared_out: Int = 0,
  totals: Totals = Totals {},
  marks: List<Mark>,
  pace: Percent = 100,

  // Parts of a meal that carry over: in sevenths for the plan, and in hundredths for the pace.
  plan_carry: Size = 0,
  pace_carry: Size = 0,
}

// The meals that are in the freezer or have been eaten.
spec fn Estimate.accounted_for(self) -> Int { @freezer.size() + @totals.eaten }

// The meals that are in the freezer, with today's drops.
spec fn Estimate.held(self) -> Int { @freezer.size() + @unshelved.sum(line => line.count) }

spec fn net_delivered(visits: [Visit]) -> Int {
  visits.sum(visit => match visit.kind {
    :drop => visit.meals.sum(line => line.count)
    :discard => -visit.meals.sum(line => line.count)
    :check | :full | :no_answer | :worry => 0
  })
}

// What the last check found, and all that has been dropped since.
spec fn supplied(visits: [Visit]) -> Int {
  last = visits.last() else return 0
  count = last.meals.sum(line => line.count)
  if last.kind is :check { return count }
  supplied(visits[..visits.size - 1]) + if last.kind is :drop { count } else { 0 }
}

pub fn History.estimate(self, day: Day) -> Estimate {
  // Each meal that was dropped and not discarded is in the freezer, or taken to be eaten or cleared
  // out.
  claim result.accounted_for() + result.cleared_out == net_delivered(@visits)
  claim if @excluded_dishes.is_empty() { result.cleared_out == 0 }

  // No report makes up a meal.
  claim result.freezer.size() <= supplied(@visits)

  // Just after a check, the estimate is what the driver counted.
  claim if @visits.last() is some(last) and last.kind is :check and day <= last.day {
    result.freezer.size() == last.meals.sum(line => line.count)
  }

  // A freezer is taken to be empty at enrollment, as if it had been checked.
  start = Mark { day: @enrolled_on, totals: Totals {}, is_check: true }
  var estimate = Estimate { day: @enrolled_on, marks: [start] }
  for at, visit in @visits {
    invariant estimate.accounted_for()
        + estimate.cleared_out
        + estimate.unshelved.sum(line => line.count)
      == net_delivered(@visits[..at])
    invariant estimate.freezer.at_most() + estimate.unshelved.sum(line => line.count)
      <= supplied(@visits[..at])
    invariant if @excluded_dishes.is_empty() { estimate.cleared_out == 0 }
    invariant if at > 0 and @visits[at - 1].kind is :check {
      estimate.freezer.size() == @visits[at - 1].meals.sum(line => line.count)
        and estimate.day >= @visits[at - 1].day
        and estimate.unshelved.is_empty()
    }

    if not estimate.comes_before_shelving(self, visit) { estimate.shelve() }
    estimate.advance(self, visit.day)
    match visit.kind {
      :drop => estimate.unshelved.extend(visit.meals)
      :discard => estimate.note_discard(self, visit)
      :check => estimate.note_check(self, visit)
      :full => estimate.note_full(self, visit)
      :no_answer => estimate.is_in_doubt = true
      :worry => {}
    }
  }

  estimate.shelve()
  estimate.advance(self, day)
  estimate
}

// Whether the check at this position finds nothing to eat, though the estimate had something.
pub fn History.finds_run_out(self, at: Size) -> Bool {
  claim result
    == ((every line in @visits[at].meals {
      line.count == 0 or @excluded_at(@visits[at]).has(line.dish_id)
    })
      and History { ..self, visits: @visits[..at] }.estimate(@visits[at].day).freezer
          .food(@excluded_at(@visits[at]))
        > 0)

  check = @visits[at]
  excluded = @excluded_at(check)
  if check.meals.any(line => line.count > 0 and not excluded.has(line.dish_id)) { return false }

  freezer = History { ..self, visits: @visits[..at] }.estimate(check.day).freezer
  freezer.daily.edible(excluded) + freezer.reserve.edible(excluded) > 0
}

pub fn Estimate.excluded_meals(self, history: History) -> Map<Int, Size> {
  excluded = history.excluded_on(@day)
  @freezer.by_dish(lot => excluded.has(lot.dish_id))
}

pub fn Estimate.needs_check(self, history: History) -> Bool {
  if @is_in_doubt { return true }

  is_worrying = @needs_recheck or (@finding?.is_much_less else false)
  @day - (@checked_on else history.enrolled_on)
    >= if is_worrying { worrying_check_life } else { check_life }
}

// Counts the meals of each dish that's piling up. An estimate for a later day has the same piles.
pub fn Estimate.piling_up(self, history: History, today: Day) -> Map<Int, Size> {
  var piles = history.repeated_waste(today)
  for dish_id, count in @piles_found { piles[dish_id] = count }
  piles
}

// Counts the daily meals that were lately thrown out, of each dish that was on more than one day.
fn History.repeated_waste(self, today: Day) -> Map<Int, Size> {
  var counts = Map<Int, Size>(), days = Map<Int, Set<Day>>()
  for visit in @visits {
    if visit.kind is not :discard or today - visit.day >= waste_window { continue }

    excluded = @excluded_at(visit)
    for line in visit.meals {
      if line.purpose is not :daily or excluded.has(line.dish_id) { continue }
      counts.get_or_insert(line.dish_id, 0) += line.count
      days.get_or_insert(line.dish_id, Set()).add(visit.day)
    }
  }

  counts.retain((dish_id, _) => days[dish_id].size > 1)
  counts
}

// The meals that the present plan has for the next so many days at home.
pub fn Estimate.planned_in(self, history: History, days: Size) -> Int {
  (@plan_carry + days * history.meals_per_week) / 7
}

// The sevenths of a meal that the plan has for the days at home from `first` up to `end`.
spec fn History.planned(self, first: Day, end: Day) -> Int {
  decreases max(end - first, 0)

  if end <= first { return 0 }
  @planned(first, end - 1)
    + if @schedule.is_home(end - 1) { @meals_per_week_on(end - 1) } else { 0 }
}

// Eats the meals of each day before `day`.
fn Estimate.advance(edit self, history: History, day: Day) {
  claim @day == max(old @day, day)
  claim @accounted_for() == (old self).accounted_for() and @freezer.size() <= (old @freezer).size()
  claim @freezer.at_most() == (old @freezer).at_most()

  // Nothing is eaten on days away.
  claim if every passed in old @day..day { not history.schedule.is_home(passed) } {
    @freezer == old @freezer
  }

  // Meals never go faster than the plan, which would make room that isn't there.
  claim 7 * ((old @freezer).size() - @freezer.size()) + @plan_carry
    <= old @plan_carry + history.planned(old @day, @day)

  while @day < day {
    if history.schedule.is_home(@day) {
      @plan_carry += history.meals_per_week_on(@day)
      spec before = @freezer.size()
      for passed in 0..@plan_carry / 7 {
        invariant before - @freezer.size() <= passed

        @pass_mealtime(history.excluded_on(@day))
      }

      @plan_carry %= 7
    }

    @day += 1
    if @checked_on == @day - check_life { @pace = 100 }
    if @set_aside > 0 { @restore_allowed(history) }
  }
}

// The meals whose exclusion ends today are expected to be eaten again.
fn Estimate.restore_allowed(edit self, history: History) {
  (before, now) = (history.excluded_on(@day - 1), history.excluded_on(@day))
  allowed = @freezer.daily.count(lot => before.has(lot.dish_id) and not now.has(lot.dish_id))
  restored = min(@set_aside, allowed)
  @left_on_plan += restored

  // Some may have been taken away.
  @set_aside = min(@set_aside - restored, @freezer.daily.count(lot => now.has(lot.dish_id)))
}

fn Estimate.pass_mealtime(edit self, excluded: [Int]) {
  claim @accounted_for() == (old self).accounted_for()
  claim 0 <= (old @freezer).size() - @freezer.size() <= 1
  claim @freezer.at_most() == (old @freezer).at_most()

  // A bare freezer is never taken for a poor appetite.
  claim if (old @freezer).daily.food(excluded) == 0 { @totals.expected == old @totals.expected }

  edible = @freezer.daily.edible(excluded)
  @set_aside += max(@left_on_plan - edible, 0)
  @left_on_plan = min(@left_on_plan, edible)
  if @left_on_plan > 0 {
    @left_on_plan -= 1
    @totals.expected += 1
  } else if edible > 0 {
    @doubtful_mealtimes.push(@day)
  } else if @freezer.reserve.edible(excluded) > 0 {
    @reserve_mealtimes += 1
  } else if @freezer.total() > 0 {
    @excluded_mealtimes += 1
  }

  @pace_carry += @pace
  if @pace_carry < 100 { return }
  @pace_carry -= 100

  before = @freezer.total()
  @freezer.eat_one(@piles_found.keys(), excluded)
  @totals.eaten += before - @freezer.total()
}

// A driver who leaves new meals and then throws some out is taken to have thrown out old ones, if
// they could all have been there. A door report between the two doesn't change that.
fn Estimate.comes_before_shelving(self, history: History, visit: Visit) -> Bool {
  if visit.day > @day or visit.kind is :check { return false }
  if visit.kind is not :discard { return true }

  // An excluded dish is taken away however new it is.
  excluded = history.excluded_on(@day)
  if @unshelved.any(line => excluded.has(line.dish_id)) { return false }
  @untouched.has_all(visit.meals.filter(line => not excluded.has(line.dish_id)))
}

fn Estimate.shelve(edit self) {
  if @unshelved.is_empty() { return }

  dropped = replace(edit @unshelved, [])
  aging = @freezer.reserve.count(lot => lot.is_aging(@day))
  @doubtfully_rotated = min(@doubtfully_rotated + aging, @gap_mealtimes())

  daily_before = @freezer.daily.total()
  @freezer.receive(@day, dropped)
  @untouched.receive(@day, dropped)
  @left_on_plan += @freezer.daily.total() - daily_before
  @mark(is_check: false)
}

fn Estimate.note_discard(edit self, history: History, visit: Visit) {
  excluded = history.excluded_on(@day)
  (before, edible_before) = (@freezer.total(), @freezer.daily.edible(excluded))
  @freezer.discard(@day, visit.meals, excluded)
  @untouched.discard(@day, visit.meals, excluded)
  @left_on_plan -= min(@left_on_plan, edible_before - @freezer.daily.edible(excluded))

  // The driver threw out more than was thought to be there, so those weren't eaten after all.
  uneaten = meals.total(visit.meals) - (before - @freezer.total())
  @totals.eaten -= uneaten
  @mark(is_check: false)
  if uneaten > 0 { _ = @take_reading(history, visit) }
}

// `left_on_plan` stays as it is. The room may have gone to groceries, so until a check finds the
// meals that come back, it's doubtful that they were there to be eaten.
fn Estimate.note_full(edit self, history: History, visit: Visit) {
  // Meals come back up to the capacity and never past it, unless too few were taken to be eaten.
  claim visit.capacity is some(most)
    and @held()
      == max((old self).held(), min(most, (old self).held() + (old @freezer).eaten.size()))
  claim @pace == old @pace and @checked_on == old @checked_on and @piles_found == old @piles_found

  @is_in_doubt = true
  capacity = visit.capacity else panic("the database keeps a capacity with each full freezer")
  room = capacity - @freezer.total() - meals.total(@unshelved)
  if room <= 0 { return }

  // Today's drop came first, so it didn't rotate a reserve that only comes back now.
  if @freezer.eaten.has_aging_reserve(@day) { @shelve() }

  before = @freezer.total()
  @freezer.bring_back(room)
  uneaten = @freezer.total() - before
  if uneaten == 0 { return }

  @totals.eaten -= uneaten
  @mark(is_check: false)
  _ = @take_reading(history, visit)
}

fn Estimate.note_check(edit self, history: History, visit: Visit) {
  claim if history.excluded_dishes.is_empty() { @cleared_out == old @cleared_out }

  excluded = history.excluded_at(visit)
  cleared_out = @freezer.missing_from(visit.meals, excluded)
  reserve_eaten = @freezer.reserve_eaten(visit.meals, excluded)
  @cleared_out += cleared_out
  @totals.eaten += @freezer.total() - cleared_out - meals.total(visit.meals)
  @freezer = @untouched.recounted(@day, visit.meals, @checked_on else history.enrolled_on)
  @untouched = @freezer
  @left_on_plan = @freezer.daily.total()
  @set_aside = 0
  @checked_on = @day
  @is_in_doubt = false
  @settle_doubts(history.excluded_on(@day), reserve_eaten)

  @piles_found = @freezer.daily.by_dish(lot => @day - lot.since >= pile_age)
  @piles_found.retain((_, count) => count >= pile_size)

  @mark(is_check: true)
  @judge_check(history, visit)
}

fn Estimate.judge_check(edit self, history: History, visit: Visit) {
  reading = @take_reading(history, visit)
  meals_per_week = history.weeks_plan(@day)
  @pace = reading?.pace() else 100
  @needs_recheck = visit.ran_out or (reading?.needs_recheck(meals_per_week) else false)
  if reading?.has_uneaten_week(meals_per_week) == true { @uneaten_week = @finding }
}

// The mealtimes since the last check at which the reserve may have been all that there was to eat.
fn Estimate.gap_mealtimes(self) -> Size { @doubtful_mealtimes.size + @reserve_mealtimes }

// A daily meal that a check finds was there to be eaten at every mealtime since it came. The
// reserve meals that have gone are put down to the other mealtimes first.
fn Estimate.settle_doubts(edit self, excluded: [Int], reserve_eaten: Int) {
  var confirmed = 0
  if @freezer.daily.lots.first_where(lot => not excluded.has(lot.dish_id)) is some(oldest) {
    confirmed = @doubtful_mealtimes.count(day => day >= oldest.since)
  }

  @totals.expected += confirmed
  gaps = @gap_mealtimes() - confirmed
  in_gaps = min(max(reserve_eaten + @doubtfully_rotated, 0), gaps)
  after_exclusions = min(max(reserve_eaten - gaps, 0), @excluded_mealtimes)
  @totals.stopgaps += in_gaps + after_exclusions

  @doubtful_mealtimes.clear()
  @reserve_mealtimes = 0
  @doubtfully_rotated = 0
  @excluded_mealtimes = 0
}

fn Estimate.mark(edit self, is_check: Bool) {
  // Until a check settles them, the stopgaps are the reserve meals that are thought to be eaten.
  var totals = @totals
  if @reserve_mealtimes > 0 { totals.stopgaps += @freezer.eaten.from_reserve() }
  @marks.push(Mark { day: @day, totals, is_check })
}

fn Estimate.take_reading(edit self, history: History, visit: Visit) -> Reading? {
  reading = try intake.latest_reading(@marks)
  is_much_less = reading.is_much_less(history.weeks_plan(@day))
  @finding = Finding { visit_id: visit.id, reading, is_much_less }
  reading
}
