// When a household is at home, and when its boxes are due.
import ./calendar { Day, Weekday }

// Both days are included. `last` is none while nobody knows when the client will be back.
pub data Absence { first: Day, last: Day? }

pub data Schedule { delivery_day: Weekday, absences: List<Absence> = [] }

pub fn Schedule.is_home(self, day: Day) -> Bool {
  not @absences.any(absence => absence.first <= day and day <= (absence.last else day))
}

// Counts the days at home from `first` up to, but not including, `end`.
fn Schedule.days_at_home(self, first: Day, end: Day) -> Size {
  var days: Size = 0
  for day in first..end {
    if @is_home(day) { days += 1 }
  }

  days
}

// A box is due on the first day at home in each week, counting from the delivery day. So a client
// who was away on that day gets one as soon as they're back.
fn Schedule.is_due(self, day: Day) -> Bool {
  @is_home(day) and @days_at_home(@delivery_day.on_or_before(day), day) == 0
}

// Returns the first day on which a box is due, in the seven that begin with `first`.
pub fn Schedule.next_delivery(self, first: Day) -> Day? {
  claim if result is some(due) { first <= due < first + 7 and @is_home(due) }

  for day in first..first + 7 {
    if @is_due(day) { return day }
  }

  none
}

// Returns how many days a box that arrives on `day` has to feed the client.
pub fn Schedule.days_to_cover(self, day: Day) -> Size {
  @days_at_home(day, @delivery_day.on_or_before(day) + 7)
}
