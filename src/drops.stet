// A drop moves meals from the kitchen's count to a household's freezer.
import error
import server/db { Tx }
import server/http { Created }
import server/verbs { Verbs }
import ./access { Driver }
import ./boxes
import ./dishes
import ./homes
import ./inspection { MealBox }
import ./meals
import ./reserve_checks
import ./visits { Report, VisitRow }

pub fn add_routes(edit router: http.Router<Text>) {
  router.with(homes.long_request, group => {
    group.change("POST /boxes/:id/drop", drop_box)

    // With no box to use up, only the key can tell a retry from a second drop.
    group.change("POST /households/:id/drops", drop_extras, key: :required)
  })
}

// The driver says what they left, since the slip may have changed after they read it. The rest goes
// back to the kitchen.
fn drop_box(driver: Driver, edit tx: Tx, id: Int, report: Report) -> Created<VisitRow> {
  box = boxes.find(edit tx, id)
  for line in report.meals {
    in_box = meals.total_of(box.meals, line.dish_id)
    if meals.total_of(report.meals, line.dish_id) > in_box {
      fail error.conflict("the box only had {in_box} of dish {line.dish_id}", code: "not_in_box")
    }
  }

  // A reserve that skipped the seal is judged as if it were being sealed now.
  if not box.is_sealed and leaves_reserve(report, box) {
    tx.must_change("update {access.boxes_to_drop(driver)} set is_sealed = true where id = {id}")
    if not reserve_checks.is_spare(edit tx, box) {
      fail error.conflict(
        "this box's reserve is now needed for daily meals, so leave only its daily meals",
        code: "out_of_date",
      )
    }
  }

  visit = visits.record(driver, edit tx, box.household_id, :drop, report)
  dishes.withdraw(driver, edit tx, report.meals)
  tx.must_change("delete from {access.boxes_to_drop(driver)} where id = {id}")
  Created(visit)
}

fn leaves_reserve(report: Report, box: MealBox) -> Bool {
  report.meals.any(line => line.purpose is :reserve)
    or meals.total(report.meals) > meals.total(box.meals.filter(line => line.purpose is :daily))
}

data Keyed is http.Header { idempotency_key: Text }

fn drop_extras(
  driver: Driver,
  edit tx: Tx,
  id: Int,
  keyed: Keyed,
  report: Report,
) -> Created<VisitRow> {
  use_up_key(driver, edit tx, keyed.idempotency_key)
  visit = visits.record(driver, edit tx, id, :drop, report)
  dishes.withdraw(driver, edit tx, report.meals)
  dishes.fit_boxes_to_counts(edit tx)
  Created(visit)
}

// The library forgets a key after a day, and a driver's phone can be out of reach for longer. A key
// can be too long for an index, so its hash is kept.
fn use_up_key(driver: Driver, edit tx: Tx, key: Str) {
  added = tx.execute_and_count("""
    insert into {access.drop_keys(driver)} (account_id, key_hash)
    values ({access.account_id(driver.worker)}, sha256({key.bytes})) on conflict do nothing
    """)
  if added == 0 {
    fail error.conflict("a drop with that key was already recorded", code: "already_done")
  }
}
