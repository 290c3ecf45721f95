// Finds out whether a box's reserve has come to be needed for someone's daily meals.
import server/db { Tx }
import ./boxes
import ./dishes
import ./households { Household }
import ./inspection { MealBox }
import ./packing_runs
import ./reserves { Demand }

// Call this just after marking the box as sealed, since it judges the boxes as they would be saved.
pub fn is_spare(edit tx: Tx, box: MealBox) -> Bool {
  if not box.has_reserve() { return true }

  (menu, unpacked) = (dishes.load_menu(edit tx), dishes.load_unpacked(edit tx))
  active = households.active(edit tx)
  waiting =
    boxes.load(edit tx, active.map(household => household.id)).group_by(other => other.household_id)

  // Replaying histories is slow, and isn't needed if the stock would do with every freezer bare.
  at_most = active.map(household => {
    reserves.greatest_demand(household.profile, waiting.get(household.id) else [], menu)
  })

  if reserves.can_spare(box.meals, at_most, unpacked) { return true }

  // A household that would lack nothing even then needs no replay either.
  var demands = List<Demand>(), in_doubt = List<Household>()
  for at, demand in at_most {
    if demand.lacks == 0 { demands.push(demand) } else { in_doubt.push(active[at]) }
  }

  for next in packing_runs.boxes_due(edit tx, in_doubt, menu) {
    needed = min(next.need.daily.missing(), next.need.room)
    demands.push(Demand(next.need.excludes, needed, waiting.get(next.household_id) else [], menu))
  }

  reserves.can_spare(box.meals, demands, unpacked)
}
