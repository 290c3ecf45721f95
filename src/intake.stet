// Compares what a client has eaten with what their plan expected.
import ./calendar { Day }

// Fewer meals than this say little, since one skipped dinner would swing the answer.
const min_expected_meals = 5

// A discard is judged over about this many days.
const discard_window = 14

// Running totals since enrollment. A meal is only expected when the client is at home and has a
// daily meal to eat, so a bare freezer is never taken for a poor appetite. `stopgaps` are those of
// the eaten meals that came from the reserve when none was expected.
pub data Totals { eaten: Int = 0, stopgaps: Int = 0, expected: Int = 0 }

// The totals just after a visit. Unless that was a check, `eaten` is only an estimate.
pub data Mark { day: Day, totals: Totals, is_check: Bool }

// What was eaten between two visits.
pub data Reading { since: Day, until: Day, eaten: Size, expected: Size } where expected > 0

// Compares the last mark with an earlier one, or returns none if there's too little to go on.
// That's the latest check that's far enough back, or for a discard, a visit of two weeks ago if
// it's later.
pub fn latest_reading(marks: [Mark]) -> Reading? {
  // There's always a reading once five meals have been expected since a check.
  claim if marks.last() is some(end) {
    every mark in marks {
      if mark.is_check and end.totals.expected - mark.totals.expected >= 5 { result is not none }
    }
  }

  end = try marks.last()
  start = try marks.last_where(mark => {
    is_baseline = mark.is_check or (not end.is_check and end.day - mark.day >= discard_window)
    is_baseline and end.totals.expected - mark.totals.expected >= min_expected_meals
  })

  // Stopgaps can't make up for a meal that was expected. Their total falls if some from before the
  // start turn up uneaten, and those count like any other meals that were thought eaten.
  stopgaps = max(end.totals.stopgaps - start.totals.stopgaps, 0)

  // A driver can find more than was ever recorded, and then there's no sign that any was eaten.
  eaten = max(end.totals.eaten - start.totals.eaten - stopgaps, 0)
  Reading {
    since: start.day,
    until: end.day,
    eaten,
    expected: end.totals.expected - start.totals.expected,
  }
}

// Checks can be months apart, and an average over months would hide a client who has just stopped
// eating. So a week of uneaten meals is enough too, or more than a week of a small plan.
pub fn Reading.is_much_less(self, meals_per_week: Size) -> Bool {
  claim if @eaten == 0 { result }
  claim if @eaten >= @expected { not result }
  claim if @expected - @eaten >= meals_per_week >= 5 { result }

  2 * @eaten <= @expected or @uneaten() > meals_per_week or @has_uneaten_week(meals_per_week)
}

fn Reading.uneaten(self) -> Int { @expected - @eaten }

pub fn Reading.has_uneaten_week(self, meals_per_week: Size) -> Bool {
  @uneaten() >= max(meals_per_week, min_expected_meals)
}

// The client may have stopped eating a few days ago.
pub fn Reading.needs_recheck(self, meals_per_week: Size) -> Bool { 2 * @uneaten() > meals_per_week }

pub type Percent = Int where 0 <= it <= 100

// How much of their plan the client is assumed to eat after this reading. It's at least half, or
// someone whose appetite came back would seem to have a full freezer, and be sent nothing.
pub fn Reading.pace(self) -> Percent { (100 * @eaten / @expected).clamp(50, 100) }
