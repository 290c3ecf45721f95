// The kitchen swaps some of a sealed box's meals for another dish.
import error
import server/db { Tx }
import server/http
import server/verbs { Verbs }
import ./access { Kitchen }
import ./boxes { LineRow, Slip }
import ./dishes
import ./homes
import ./households
import ./inspection { MealBox }
import ./meals { Meals }
import ./menu { Menu }
import ./reserve_checks
import ./swapping { Refusal, Swap }

pub fn add_routes(edit router: http.Router<Text>) {
  router.with(homes.long_request, group => group.change("POST /boxes/:id/swaps", swap_meals))
}

fn swap_meals(kitchen: Kitchen, edit tx: Tx, id: Int, swap: Swap) -> Slip {
  box = boxes.find(edit tx, id)
  dishes.require_known(edit tx, [swap.from_dish_id, swap.to_dish_id])
  excludes = households.find(edit tx, box.household_id).profile.excludes
  unpacked = Menu { dishes: dishes.load_unpacked(edit tx) }
  lines = swap.applied_to(box, excludes, unpacked) catch refusal { fail conflict_for(refusal) }

  // Daily meals come before reserves. So no new reserve meal may be needed as a daily one, and new
  // daily meals mustn't take the stock that let a sealed reserve be spared.
  (at_stake, most_needed) = match swap.purpose {
    :reserve =>
      (lines.filter(line => line.dish_id == swap.to_dish_id and line.purpose is :reserve), 0)
    :daily => {
      sealed = boxes.sealed_reserves(edit tx)
      (sealed, reserve_checks.count_needed(edit tx, sealed))
    }
  }

  // A new reserve makes a useless box its client's next one, which would hide the week after it.
  hides_next_box = swap.purpose is :reserve and not box.has_food(unpacked, excludes)

  save(kitchen, edit tx, box, lines)
  if reserve_checks.count_needed(edit tx, at_stake) > most_needed
      or (hides_next_box
        and reserve_checks.count_needed(edit tx, at_stake, ignored_box: box.id) > 0) {
    fail error.conflict(
      "that would leave meals in a reserve that are needed for someone's daily meals",
      code: "reserve_needed",
    )
  }

  boxes.find_slip(edit tx, id)
}

fn conflict_for(refusal: Refusal) -> error.Error {
  match refusal {
    :not_sealed => error.conflict("only a sealed box can have a swap", code: "not_sealed")
    :not_in_box => error.conflict("the box has too few of those meals", code: "not_in_box")
    :not_in_stock => error.conflict("too few of the new dish are in no box", code: "not_in_stock")
    :excluded => error.conflict("the new dish has an excluded ingredient", code: "excluded")
  }
}

fn save(kitchen: Kitchen, edit tx: Tx, box: MealBox, lines: [Meals]) {
  rows = access.lines_to_swap(kitchen)
  for before in box.meals {
    if lines.any(line => line.dish_id == before.dish_id and line.purpose == before.purpose) {
      continue
    }

    tx.must_change("""
      delete from {rows}
      where box_id = {box.id} and dish_id = {before.dish_id} and purpose = {before.purpose}
      """)
  }

  changed = lines.filter(line => not box.meals.has(line))
  _ = tx.insert_all(
    rows,
    changed.map(line => LineRow { box_id: box.id, meals: line }),
    on_conflict: "(box_id, dish_id, purpose) do update set count = excluded.count",
  )
}
