// Days, as the meal service counts them.
import json { Json }
import settings
import sql { Row }
import time { Date }
import zone { Zone }

// A count of days since 1970-01-01. The rules work in these, and the API and the tables in dates.
pub type Day = Int

pub type Weekday = monday | tuesday | wednesday | thursday | friday | saturday | sunday
pub Weekday is Json
pub Weekday is Row

// Returns the latest such weekday that isn't after `day`.
pub fn Weekday.on_or_before(self, day: Day) -> Day {
  day - (day + Int(Weekday.thursday) - Int(self)).floor_mod(7)  // Day 0 was a Thursday.
}

pub fn date_of(day: Day) -> Date { Date.from_day_number(day) }

// The day in the service's own time zone.
pub fn day_at(moment: Moment) -> Day {
  settings.Given<Zone>.get().to_local(moment).date.day_number()
}

pub fn today() -> Day { day_at(Clock.now()) }
