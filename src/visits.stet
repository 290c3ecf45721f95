// Drivers record what they left in a freezer, threw out of it and found in it.
import error
import json { Json }
import sql { Row }
import time { Date }
import server/db { Page, Tx }
import server/http { Created }
import server/row
import server/verbs { Verbs }
import ./access { Coordinator, Driver, Worker }
import ./calendar
import ./calls
import ./dishes
import ./estimate { VisitKind }
import ./homes { Home }
import ./households
import ./inputs { Paging }
import ./meals { Meals }

pub fn add_routes(edit router: http.Router<Text>) {
  router.query("GET /households/:id/visits", list_visits)
  router.change("POST /households/:id/discards", add_discard)
  router.change("POST /households/:id/checks", add_check)
  router.change("DELETE /visits/:id", remove_visit)
}

type Lines = List<Meals> where it.size <= 500

// What a driver sends. The day is today unless it's given.
pub data Report is Json { day: Date? = none, meals: Lines }

pub data VisitRow is Json, Row {
  id: Int,
  household_id: Int,
  kind: VisitKind,
  day: Date,
  meals: json.AsText<List<Meals>>,
  recorded_by: Int,
}

fn list_visits(_: Worker, edit tx: Tx, id: Int, paging: Paging) -> Page<VisitRow> {
  household = households.find(edit tx, id)
  rows = access.visits().where("household_id = {household.id}")
  tx.page<VisitRow>(rows, "day desc, id desc", paging.page())
}

fn add_discard(driver: Driver, edit tx: Tx, id: Int, report: Report) -> Created<VisitRow> {
  Created(record(driver, edit tx, id, :discard, report))
}

fn add_check(driver: Driver, edit tx: Tx, id: Int, report: Report) -> Created<VisitRow> {
  Created(record(driver, edit tx, id, :check, report))
}

// The driver was there, so a report is never refused for disagreeing with the estimate.
pub fn record(
  driver: Driver,
  edit tx: Tx,
  household_id: Int,
  kind: VisitKind,
  report: Report,
) -> VisitRow {
  household = households.find(edit tx, household_id)
  today = calendar.today()
  day = report.day?.day_number() else today
  error.check(
    calendar.day_at(household.enrolled_at) <= day <= today,
    "the day has to be from enrollment to today",
  )
  if kind is :drop | :discard {
    error.check(meals.total(report.meals) > 0, "only a check can have no meals")
  }

  dishes.require_known(edit tx, report.meals.map(line => line.dish_id))

  lines = json.AsText(report.meals.filter(line => line.count > 0))
  capacity: Int? = if kind is :full { household.profile.freezer_capacity } else { none }
  visit = row.required(tx.execute_one<VisitRow>("""
    insert into {access.visits_to_record(driver)} (household_id, kind, day, meals, capacity,
      recorded_by)
    values ({household_id}, {kind}, {calendar.date_of(day)}, {lines}, {capacity},
      {access.account_id(driver.worker)})
    returning *
    """))
  home = homes.find(edit tx, household_id)
  if kind is :drop { calls.raise_if_excluded(edit tx, household_id, lines.value) }
  if kind is :no_answer { calls.raise_if_home(edit tx, home, visit.day) }
  if kind is :check { note_if_run_out(driver, edit tx, home, visit) }
  calls.raise_if_eating_less(edit tx, home, visit.day)
  visit
}

// This goes by what's known now, so the answer is saved and isn't replayed.
fn note_if_run_out(driver: Driver, edit tx: Tx, home: Home, check: VisitRow) {
  at = home.history.visits.find_where(visit => visit.id == check.id)
    else panic("the history was loaded after the check was saved")
  if not home.history.finds_run_out(at) { return }

  tx.must_change(
    "update {access.visits_to_record(driver)} set ran_out = true where id = {check.id}"
  )
  calls.raise_for_running_out(edit tx, home.id, check.day)
}

// This is for a report that was made by mistake.
fn remove_visit(coordinator: Coordinator, edit tx: Tx, id: Int) {
  visit = error.found(
    tx.execute_one<VisitRow>(
      "delete from {access.visits_to_correct(coordinator)} where id = {id} returning *"
    )
  )
  calls.raise_if_eating_less(edit tx, homes.find(edit tx, visit.household_id), visit.day)
}
