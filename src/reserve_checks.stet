// Keeps a box from being sealed if its reserve has come to be needed for someone's daily meals.
import error
import server/db { Tx }
import ./boxes
import ./dishes
import ./households
import ./inspection { MealBox }
import ./packing_runs
import ./reserves { Demand }

// Call this just after marking the box as sealed, since it judges the boxes as they would be saved.
pub fn require_spare(edit tx: Tx, box: MealBox) {
  if box.meals.any(line => line.purpose is :reserve) and not is_spare(edit tx, box) {
    fail error.conflict(
      "this box's reserve is now needed for daily meals, so run the packing again",
      code: "out_of_date",
    )
  }
}

fn is_spare(edit tx: Tx, box: MealBox) -> Bool {
  (menu, unpacked) = (dishes.load_menu(edit tx), dishes.load_unpacked(edit tx))
  active = households.active(edit tx)
  waiting =
    boxes.load(edit tx, active.map(household => household.id)).group_by(other => other.household_id)

  demands = packing_runs.boxes_due(edit tx, active, menu).map(next => {
    needed = min(next.need.daily.missing(), next.need.room)
    Demand(next.need.excludes, needed, waiting.get(next.household_id) else [], menu)
  })

  reserves.can_spare(box.meals, demands, unpacked)
}
