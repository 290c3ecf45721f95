// Finds out whether a box's reserve has come to be needed for someone's daily meals.
import server/db { Tx }
import ./boxes
import ./dishes
import ./households { Household }
import ./inspection { MealBox }
import ./meals { Meals }
import ./menu { Menu }
import ./packing_runs
import ./reserves { Demand }

// Call this just after marking the box as sealed, since it judges the boxes as they would be saved.
pub fn is_spare(edit tx: Tx, box: MealBox) -> Bool {
  if not box.has_reserve() { return true }

  unpacked = Menu { dishes: dishes.load_unpacked(edit tx) }
  demands = demands_if_tight(edit tx, box.meals, unpacked, _ => true) else return true
  reserves.can_spare(box.meals, demands, unpacked.dishes)
}

// How many more daily meals a run would pack, if it could use these sealed meals. An ignored box
// keeps its meals, but has no part in what its client needs, or when.
pub fn count_needed(edit tx: Tx, lines: [Meals], ignored_box: Int? = none) -> Int {
  unsealed = dishes.load_menu(edit tx)
  demands =
    demands_if_tight(edit tx, lines, unsealed, box => box.is_sealed, ignored_box) else return 0
  reserves.count_needed(lines, demands, unsealed.dishes)
}

// Returns what the households need besides the boxes that are kept, or none if these lines can be
// spared whatever that is. The menu's `available` meals are those in no kept box.
fn demands_if_tight(
  edit tx: Tx,
  lines: [Meals],
  menu: Menu,
  is_kept: fn(MealBox) -> Bool,
  ignored_box: Int? = none,
) -> List<Demand>? {
  active = households.active(edit tx)
  waiting = boxes.load(edit tx, active.map(household => household.id))
    .filter(box => is_kept(box) and ignored_box != box.id)
    .group_by(box => box.household_id)

  // Replaying histories is slow, and isn't needed if the stock would do with every freezer bare.
  at_most = active.map(household => {
    reserves.greatest_demand(household.profile, waiting.get(household.id) else [], menu)
  })

  if reserves.can_spare(lines, at_most, menu.dishes) { return none }

  // A household that would lack nothing even then needs no replay either.
  var demands = List<Demand>(), in_doubt = List<Household>()
  for at, demand in at_most {
    if demand.lacks == 0 { demands.push(demand) } else { in_doubt.push(active[at]) }
  }

  for next in packing_runs.boxes_due(edit tx, in_doubt, menu, ignored_box) {
    needed = min(next.need.daily.missing(), next.need.room)
    demands.push(Demand(next.need.excludes, needed, waiting.get(next.household_id) else [], menu))
  }

  demands
}
