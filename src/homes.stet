// Loads households along with all that their estimates are made from.
import sql { Row }
import time { Date }
import server/db { Tx }
import server/http
import ./absences { AbsenceRow }
import ./access
import ./calendar { Day }
import ./estimate { EarlierPlan, ExcludedDish, History, Visit }
import ./excluded_dishes
import ./households { Household, Profile }
import ./schedule { Absence, Schedule }
import ./visits { VisitRow }

// For a route that may replay the histories of many households.
pub const long_request = http.Options { cpu: 30s, time_limit: 2m }

pub data Home { id: Int, profile: Profile, history: History }

pub fn Home.expects_box_on(self, day: Day) -> Bool {
  @profile.is_active and @history.schedule.is_home(day)
}

pub fn find(edit tx: Tx, id: Int) -> Home { load(edit tx, [households.find(edit tx, id)])[0] }

// Keeps their order, and sends the same few statements however many there are.
pub fn load(edit tx: Tx, wanted: [Household]) -> List<Home> {
  var homes = Map.of(wanted, household => (household.id, newly_enrolled(household)))
  add_absences(edit tx, edit homes)
  add_earlier_plans(edit tx, edit homes)
  add_excluded_dishes(edit tx, edit homes)
  add_visits(edit tx, edit homes)
  homes.values()
}

fn newly_enrolled(household: Household) -> Home {
  history = History {
    enrolled_on: calendar.day_at(household.enrolled_at),
    schedule: Schedule { delivery_day: household.profile.delivery_day },
    meals_per_week: household.profile.meals_per_week,
  }

  Home { id: household.id, profile: household.profile, history }
}

fn add_absences(edit tx: Tx, edit homes: Map<Int, Home>) {
  for row in tx.all<AbsenceRow>(
    "select * from {access.absences()} where household_id = any({homes.keys()})"
  ) {
    absence = Absence { first: row.first_day.day_number(), last: row.last_day?.day_number() }
    homes[row.household_id].history.schedule.absences.push(absence)
  }
}

data PlanRow is Row { household_id: Int, until_day: Date, meals_per_week: Size }

fn add_earlier_plans(edit tx: Tx, edit homes: Map<Int, Home>) {
  rows = tx.all<PlanRow>("""
    select * from {access.earlier_plans()} where household_id = any({homes.keys()})
    order by until_day
    """)
  for row in rows {
    plan = EarlierPlan { until: row.until_day.day_number(), meals_per_week: row.meals_per_week }
    homes[row.household_id].history.earlier_plans.push(plan)
  }
}

fn add_excluded_dishes(edit tx: Tx, edit homes: Map<Int, Home>) {
  for row in excluded_dishes.periods(edit tx, homes.keys()) {
    dish = ExcludedDish {
      dish_id: row.dish_id,
      since: calendar.day_at(row.since),
      until: row.until.map(moment => calendar.day_at(moment)),
      began_at: row.since,
      ended_at: row.until,
    }

    homes[row.household_id].history.excluded_dishes.push(dish)
  }
}

data RecordedVisit is Row { row: VisitRow, recorded_at: Moment, ran_out: Bool, capacity: Size? }

fn add_visits(edit tx: Tx, edit homes: Map<Int, Home>) {
  rows = tx.all<RecordedVisit>(
    "select * from {access.visits()} where household_id = any({homes.keys()}) order by day, id"
  )
  for recorded in take rows {
    RecordedVisit { row, recorded_at, ran_out, capacity } = take recorded
    visit = Visit {
      id: row.id,
      day: row.day.day_number(),
      kind: row.kind,
      meals: row.meals.value,
      recorded_at,
      ran_out,
      capacity,
    }

    homes[row.household_id].history.visits.push(visit)
  }
}
