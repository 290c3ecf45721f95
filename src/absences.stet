// Coordinators note the days on which a client is away, in advance or afterward.
import error
import json { Json }
import sql { Row }
import time { Date }
import server/db { Page, Tx }
import server/http { Created }
import server/row
import server/verbs { Verbs }
import ./access { Coordinator }
import ./calls
import ./households
import ./inputs { Paging }

pub fn add_routes(edit router: http.Router<Text>) {
  router.query("GET /households/:id/absences", list_absences)
  router.change("POST /households/:id/absences", add_absence)
  router.change("PUT /absences/:id", change_absence)
  router.change("DELETE /absences/:id", remove_absence)
}

// Both days are included. Without a last day, the client is away until further notice.
data Dates is Json { first_day: Date, last_day: Date? = none }
  where first_day <= (last_day else first_day), "can't end before it begins"

pub data AbsenceRow is Json, Row { id: Int, household_id: Int, first_day: Date, last_day: Date? }

fn list_absences(_: Coordinator, edit tx: Tx, id: Int, paging: Paging) -> Page<AbsenceRow> {
  household = households.find(edit tx, id)
  tx.page<AbsenceRow>(
    access.absences().where("household_id = {household.id}"),
    "id desc",
    paging.page(),
  )
}

fn add_absence(
  coordinator: Coordinator,
  edit tx: Tx,
  id: Int,
  dates: Dates,
) -> Created<AbsenceRow> {
  household = households.find(edit tx, id)
  absence = row.required(tx.execute_one<AbsenceRow>("""
    insert into {access.editable_absences(coordinator)} (household_id, first_day, last_day)
    values ({household.id}, {dates.first_day}, {dates.last_day}) returning *
    """))
  calls.raise_for_absence(edit tx, household.id, absence.first_day)
  Created(absence)
}

fn change_absence(coordinator: Coordinator, edit tx: Tx, id: Int, dates: Dates) -> AbsenceRow {
  before = error.found(tx.find<AbsenceRow>(access.absences(), id))
  absence = error.found(tx.execute_one<AbsenceRow>("""
    update {access.editable_absences(coordinator)}
    set first_day = {dates.first_day}, last_day = {dates.last_day} where id = {id} returning *
    """))
  calls.raise_for_absence(edit tx, absence.household_id, min(before.first_day, absence.first_day))
  absence
}

fn remove_absence(coordinator: Coordinator, edit tx: Tx, id: Int) {
  absence = error.found(
    tx.execute_one<AbsenceRow>(
      "delete from {access.editable_absences(coordinator)} where id = {id} returning *"
    )
  )
  calls.raise_for_absence(edit tx, absence.household_id, absence.first_day)
}
