// The meals that are only taken to be eaten, and so may still be in the freezer.
import ./calendar { Day }
import ./freezer { Lot }
import ./meals { Purpose }

// Meals as they were kept until they were taken to be eaten.
pub data Helping { purpose: Purpose, lot: Lot }

// The last eaten is last.
pub type Eaten { pub readonly helpings: List<Helping> = [] }

pub fn Eaten.new() -> Eaten { Eaten {} }

pub spec fn Eaten.size(self) -> Int { @helpings.sum(helping => helping.lot.count) }

// The meals of one dish that were put on one shelf on one day.
pub spec fn alike(helpings: [Helping], dish_id: Int, purpose: Purpose, since: Day) -> Int {
  helpings.sum(each => {
    if each.purpose == purpose and each.lot.dish_id == dish_id and each.lot.since == since {
      each.lot.count
    } else {
      0
    }
  })
}

pub fn Eaten.from_reserve(self) -> Size {
  @helpings.sum(helping => if helping.purpose is :reserve { helping.lot.count } else { 0 })
}

pub fn Eaten.has_aging_reserve(self, day: Day) -> Bool {
  @helpings.any(helping => helping.purpose is :reserve and helping.lot.is_aging(day))
}

pub fn Eaten.add(edit self, purpose: Purpose, lots: [Lot]) {
  claim @size() == (old self).size() + lots.sum(lot => lot.count)

  for lot in lots { @helpings.push(Helping { purpose, lot }) }
}

// Removes up to this many meals, and returns them with the last eaten first.
pub fn Eaten.take_last(edit self, count: Size) -> List<Helping> {
  claim result.sum(helping => helping.lot.count) == min(count, (old self).size())
  claim @size() == max((old self).size() - count, 0)
  claim every dish_id: Int {
    every purpose: Purpose {
      every since: Day {
        alike(result, dish_id, purpose, since) + alike(@helpings, dish_id, purpose, since)
          == alike(old @helpings, dish_id, purpose, since)
      }
    }
  }

  @remove(count, _ => true)
}

// These meals were thrown out, and so weren't eaten. Which were eaten is a guess, so if this has
// too few of their dish, they stand for others.
pub fn Eaten.account_for(edit self, dish_id: Int, purpose: Purpose, count: Size) {
  claim @size() == max((old self).size() - count, 0)

  var left = count
  left -= total(@remove(left, each => each.lot.dish_id == dish_id and each.purpose == purpose))
  left -= total(@remove(left, each => each.lot.dish_id == dish_id))
  _ = @take_last(left)
}

fn total(helpings: [Helping]) -> Size { helpings.sum(helping => helping.lot.count) }

fn Eaten.remove(edit self, count: Size, matches: fn(Helping) -> Bool) -> List<Helping> {
  claim result.sum(helping => helping.lot.count) <= count
  claim @size() == (old self).size() - result.sum(helping => helping.lot.count)

  var removed = List<Helping>(), left = count
  if count == 0 { return removed }

  for edit helping in reverse @helpings {
    if left == 0 { break }
    if not matches(helping) { continue }
    taken = min(left, helping.lot.count)
    helping.lot.count -= taken
    left -= taken
    removed.push(Helping { ..helping, lot: Lot { ..helping.lot, count: taken } })
  }

  @helpings.retain(helping => helping.lot.count > 0)
  removed
}
