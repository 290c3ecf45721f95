// Decides what a swap makes of a box, or why it can't be made.
import json { Json }
import ./inspection { MealBox }
import ./meals { Meals, Purpose, count_for, count_of }
import ./menu { Menu, is_safe }

type Positive = Int where it >= 1

pub data Swap is Json {
  from_dish_id: Int,
  to_dish_id: Int,
  count: Positive,
  purpose: Purpose = :daily,
} where from_dish_id != to_dish_id, "must have two different dishes"

pub type Refusal = not_sealed | not_in_box | not_in_stock | excluded

// Returns the box's new lines. Each dish's `available` is how many of it are in no box at all.
pub fn Swap.applied_to(self, box: MealBox, excludes: [Text], unpacked: Menu) -> List<Meals> {
  // The box has as many daily meals as it had, and as many reserve meals.
  claim every purpose: Purpose {
    if succeeds { count_for(result, purpose) == count_for(box.meals, purpose) }
  }

  // Just the meals that were named change, and by just as many as were asked for.
  claim every dish_id: Int {
    every purpose: Purpose {
      if succeeds {
        count_of(result, dish_id, purpose)
          == count_of(box.meals, dish_id, purpose)
            + (if dish_id == @to_dish_id and purpose == @purpose { @count } else { 0 })
            - (if dish_id == @from_dish_id and purpose == @purpose { @count } else { 0 })
      }
    }
  }

  // Whatever the box gains is safe for its client, and was in no other box.
  claim every dish_id: Int {
    every purpose: Purpose {
      if succeeds and count_of(result, dish_id, purpose) > count_of(box.meals, dish_id, purpose) {
        any dish in unpacked.dishes {
          dish.id == dish_id
            and is_safe(dish, excludes)
            and count_of(result, dish_id, purpose) - count_of(box.meals, dish_id, purpose)
              <= dish.available
        }
      }
    }
  }

  // Nothing else stops it here.
  claim if fails {
    not box.is_sealed
      or count_of(box.meals, @from_dish_id, @purpose) < @count
      or any dish in unpacked.dishes {
        dish.id == @to_dish_id and (dish.available < @count or not is_safe(dish, excludes))
      }
  }

  if not box.is_sealed { fail Refusal.not_sealed }

  left = @count_in(box.meals, @from_dish_id) - @count
  if left < 0 { fail Refusal.not_in_box }

  wanted = unpacked.dish(@to_dish_id)
  if wanted.available < @count { fail Refusal.not_in_stock }
  if not wanted.is_free_of(excludes) { fail Refusal.excluded }

  total = @count_in(box.meals, @to_dish_id) + @count
  fewer = with_line(box.meals, Meals { dish_id: @from_dish_id, purpose: @purpose, count: left })
  with_line(fewer, Meals { dish_id: @to_dish_id, purpose: @purpose, count: total })
}

fn Swap.count_in(self, lines: [Meals], dish_id: Int) -> Int {
  claim result == count_of(lines, dish_id, @purpose)

  meals.total_of(lines.filter(line => line.purpose == @purpose), dish_id)
}

// Replaces the line for that dish and purpose. A box has no line with a count of 0.
fn with_line(lines: [Meals], new: Meals) -> List<Meals> {
  claim every purpose: Purpose {
    count_for(result, purpose)
      == count_for(lines, purpose)
        + if purpose == new.purpose {
          new.count - count_of(lines, new.dish_id, new.purpose)
        } else {
          0
        }
  }

  claim every dish_id: Int {
    every purpose: Purpose {
      count_of(result, dish_id, purpose)
        == if dish_id == new.dish_id and purpose == new.purpose {
          new.count
        } else {
          count_of(lines, dish_id, purpose)
        }
    }
  }

  var kept = lines.filter(line => line.dish_id != new.dish_id or line.purpose != new.purpose)
  if new.count > 0 { kept.push(new) }
  kept
}
