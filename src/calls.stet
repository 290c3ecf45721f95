// Asks a coordinator to call a client who seems to be eating much less, may have an excluded
// meal, or was found in trouble by a driver.
import error
import json { Json }
import sql { Row }
import time { Date }
import server/db { Page, Tx }
import server/http
import server/verbs { Verbs }
import ./access { Coordinator }
import ./calendar
import ./estimate { Finding }
import ./excluded_dishes
import ./homes { Home }
import ./inputs { Note, Paging }
import ./meals { Meals }

pub fn add_routes(edit router: http.Router<Text>) {
  router.read("GET /calls", list_calls)
  router.change("POST /calls/:id/close", close_call)
}

// A household has at most one open call for each reason, and only a coordinator closes it.
type Reason = eating_less | excluded_meal | no_answer | worry | ran_out
Reason is Json
Reason is Row

// Call this after changing a household's absences, with the first day that changed.
pub fn raise_for_absence(edit tx: Tx, household_id: Int, changed_from: Date) {
  home = homes.find(edit tx, household_id)
  raise_if_eating_less(edit tx, home, changed_from)
  raise_if_unanswered(edit tx, home)
}

// Call this after changing a household's visits, with the first day that changed.
pub fn raise_if_eating_less(edit tx: Tx, home: Home, changed_from: Date) {
  (household_id, estimate) = (home.id, home.history.estimate(calendar.today()))
  calls = access.calls_to_raise()
  if estimate.finding is some(latest) and latest.is_much_less {
    answered = tx.one<Int>(
      "select id from {calls} where visit_id = {latest.visit_id} and closed_by is not null"
    )
    if answered is none { raise_eating_less(edit tx, household_id, latest) }
    return
  }

  // What's noted late can show a week's meals uneaten at a check that's no longer the latest.
  earlier = estimate.uneaten_week else return
  checked_on = calendar.date_of(earlier.reading.until)
  if checked_on < changed_from { return }

  raised_since = tx.all<Int>(
    "select id from {calls} where household_id = {household_id} and until >= {checked_on}"
  )
  if raised_since.is_empty() { raise_eating_less(edit tx, household_id, earlier) }
}

// If the household already has such a call open, that gets these figures.
fn raise_eating_less(edit tx: Tx, household_id: Int, finding: Finding) {
  (calls, today, reading) = (access.calls_to_raise(), calendar.today(), finding.reading)
  tx.execute("""
    insert into {calls} (household_id, reason, visit_id, raised_on, since, until, eaten, expected)
    values ({household_id}, {Reason.eating_less}, {finding.visit_id}, {calendar.date_of(today)},
      {calendar.date_of(reading.since)}, {calendar.date_of(reading.until)},
      {reading.eaten}, {reading.expected})
    on conflict (household_id, reason) where closed_by is null do update
    set visit_id = excluded.visit_id, since = excluded.since, until = excluded.until,
      eaten = excluded.eaten, expected = excluded.expected,
      revision = call.revision + case
        when (call.since, call.until, call.eaten, call.expected)
          = (excluded.since, excluded.until, excluded.eaten, excluded.expected)
        then 0 else 1 end
    """)
}

// Call this as a drop is recorded. The call isn't tied to the visit, so it outlasts its removal.
pub fn raise_if_excluded(edit tx: Tx, household_id: Int, left: [Meals]) {
  dish_ids = excluded_dishes.among(edit tx, household_id, left.map(line => line.dish_id))
  if not dish_ids.is_empty() { raise_for_dishes(edit tx, household_id, dish_ids) }
}

data DishesInHome is Row { household_id: Int, dish_ids: List<Int> }

// Call this when these dishes become excluded for these households. The estimate only guesses which
// dishes were eaten, so this goes by the last check and the drops after it.
pub fn raise_if_in_home(edit tx: Tx, household_ids: [Int], dish_ids: [Int]) {
  if household_ids.is_empty() or dish_ids.is_empty() { return }

  found = tx.all<DishesInHome>("""
    select visit.household_id, array_agg(distinct line.dish_id order by line.dish_id) as dish_ids
    from {access.households()} household
    left join lateral (
      select latest.day, latest.id from {access.visits()} latest
      where latest.household_id = household.id and latest.kind = 'check'
      order by latest.day desc, latest.id desc limit 1
    ) last_check on true
    join {access.visits()} visit on visit.household_id = household.id
      and (last_check.id is null or (visit.day, visit.id) >= (last_check.day, last_check.id))
    cross join jsonb_to_recordset(visit.meals) line (dish_id bigint)
    where household.id = any({household_ids}) and visit.kind in ('check', 'drop')
      and line.dish_id = any({dish_ids})
    group by visit.household_id order by visit.household_id
    """)
  for home in found { raise_for_dishes(edit tx, home.household_id, home.dish_ids) }
}

// If the household already has such a call open, these are added to it. They have to be ascending,
// with each once.
fn raise_for_dishes(edit tx: Tx, household_id: Int, dish_ids: [Int]) {
  today = calendar.date_of(calendar.today())
  tx.execute("""
    insert into {access.calls_to_raise()} (household_id, reason, raised_on, dish_ids)
    values ({household_id}, {Reason.excluded_meal}, {today}, {dish_ids}::bigint[])
    on conflict (household_id, reason) where closed_by is null do update
    set dish_ids = array(select distinct unnest(call.dish_ids || excluded.dish_ids) order by 1),
      revision = call.revision + case when call.dish_ids @> excluded.dish_ids then 0 else 1 end
    """)
}

// Call this as an unanswered door is recorded.
pub fn raise_if_home(edit tx: Tx, home: Home, day: Date) {
  if home.history.schedule.is_home(day.day_number()) {
    raise_for_days(edit tx, home.id, :no_answer, [day])
  }
}

// An unanswered door that no call has was reported on what was then thought to be a day away.
fn raise_if_unanswered(edit tx: Tx, home: Home) {
  unanswered = home.history.unanswered_days().map(calendar.date_of)
  if unanswered.is_empty() { return }

  days = tx.all<Date>("""
    select unnest({unanswered}::date[]) as day
    except select unnest(days) from {access.calls_to_raise()}
      where household_id = {home.id} and reason = {Reason.no_answer}
    order by day
    """)
  if not days.is_empty() { raise_for_days(edit tx, home.id, :no_answer, days) }
}

pub fn raise_for_running_out(edit tx: Tx, household_id: Int, day: Date) {
  raise_for_days(edit tx, household_id, :ran_out, [day])
}

pub fn raise_for_worry(edit tx: Tx, household_id: Int, day: Date, note: Text) {
  raise_for_days(edit tx, household_id, :worry, [day], notes: [note])
}

// If the household already has such a call open, these are added to it. `days` has to be ascending,
// with each once.
fn raise_for_days(
  edit tx: Tx,
  household_id: Int,
  reason: Reason,
  days: [Date],
  notes: [Text] = [],
) {
  today = calendar.date_of(calendar.today())
  tx.execute("""
    insert into {access.calls_to_raise()} (household_id, reason, raised_on, days, notes)
    values ({household_id}, {reason}, {today}, {days}::date[],
      nullif({notes}::text[], array[]::text[]))
    on conflict (household_id, reason) where closed_by is null do update
    set days = array(select distinct unnest(call.days || excluded.days) order by 1),
      notes = call.notes || excluded.notes,
      revision = call.revision
        + case when call.days @> excluded.days and excluded.notes is null then 0 else 1 end
    """)
}

data Call is Json, Row {
  id: Int,
  household_id: Int,
  name: Text,
  phone: Text,
  raised_on: Date,
  reason: Reason,
  dish_ids: List<Int>?,  // This is for an excluded meal, and the next four are for eating less.
  since: Date?,
  until: Date?,
  eaten: Int?,
  expected: Int?,
  days: List<Date>?,  // This is for the other reasons, and only a worry has notes.
  notes: List<Text>?,
  revision: Int,
  closed_by: Int?,
  outcome: Text?,
}

data Filter is http.Query { closed: Bool = false, reason: Reason? = none }

fn list_calls(coordinator: Coordinator, filter: Filter, paging: Paging) -> Page<Call> {
  var rows: sql.Rows<Call> = """
    select call.*, name, phone
    from {access.calls(coordinator)} call
    join {access.households()} household on household.id = call.household_id
    where (closed_by is not null) = {filter.closed}
    """
  if filter.reason is some(reason) { rows = rows.where("reason = {reason}") }
  db.page<Call>(rows, "id", paging.page())
}

// `revision` is the one that the coordinator read.
data Closing is Json { outcome: Note, revision: Int = 1 }
data Standing is Row { revision: Int, closed_by: Int? }

fn close_call(coordinator: Coordinator, edit tx: Tx, id: Int, closing: Closing) {
  calls = access.calls(coordinator)
  call = error.found(tx.one<Standing>("select revision, closed_by from {calls} where id = {id}"))
  if call.closed_by is not none {
    fail error.conflict("that call is already closed", code: "already_closed")
  }

  if closing.revision != call.revision {
    fail error.conflict(
      "that isn't the call's latest revision, so read it again",
      code: "out_of_date",
    )
  }

  closed_by = access.account_id(http.caller_of_staff(coordinator))
  tx.must_change(
    "update {calls} set closed_by = {closed_by}, outcome = {closing.outcome} where id = {id}"
  )
}
