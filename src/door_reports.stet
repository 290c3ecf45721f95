// Drivers report trouble that they find at the door.
import json { Json }
import time { Date }
import server/db { Tx }
import server/http { Created }
import server/verbs { Verbs }
import ./access { Driver }
import ./calls
import ./estimate { VisitKind }
import ./inputs { Note }
import ./visits { Report, VisitRow }

pub fn add_routes(edit router: http.Router<Text>) {
  router.change("POST /households/:id/door-reports", add_door_report)
}

table Trouble | visit_kind: VisitKind {
  full        | :full
  no_answer   | :no_answer
  worry       | :worry
}

type WorryNote = Note where not it.is_blank(), "can't be blank"

data DoorReport is Json { kind: Trouble, day: Date? = none, note: WorryNote? = none }
  where (kind is :worry) == (note is not none), "must have a note just if it's a worry"

fn add_door_report(driver: Driver, edit tx: Tx, id: Int, report: DoorReport) -> Created<VisitRow> {
  no_meals = Report { day: report.day, meals: [] }
  visit = visits.record(driver, edit tx, id, report.kind.visit_kind, no_meals)

  // Every role can list visits, so the note is only kept on the call.
  if report.note is some(note) { calls.raise_for_worry(edit tx, id, visit.day, note) }
  Created(visit)
}
