// What's in one freezer, and how drops, discards, checks and dinners change it.
import ./calendar { Day }
import ./eaten { Eaten }
import ./meals { Meals, Purpose }

// A reserve meal is replaced once it has been in the home for this many days.
pub const reserve_life = 90

// Meals of one dish that were put on a shelf on the same day.
pub data Lot { dish_id: Int, count: Size, since: Day }

pub fn Lot.is_aging(self, day: Day) -> Bool { day - @since >= reserve_life }

// The oldest lot is first.
pub type Shelf { pub readonly lots: List<Lot> = [] }
  claim every lot in @lots { lot.count > 0 }

pub spec fn Shelf.size(self) -> Int { @lots.sum(lot => lot.count) }

spec fn count_of(lots: [Lot], dish_id: Int) -> Int {
  lots.sum(lot => if lot.dish_id == dish_id { lot.count } else { 0 })
}

pub spec fn Shelf.matching(self, matches: fn(Lot) -> Bool) -> Int {
  @lots.sum(lot => if matches(lot) { lot.count } else { 0 })
}

// The meals that aren't of an excluded dish.
pub spec fn Shelf.food(self, excluded: [Int]) -> Int {
  @lots.sum(lot => if excluded.has(lot.dish_id) { 0 } else { lot.count })
}

pub fn Shelf.total(self) -> Size {
  claim result == @size()

  @count(_ => true)
}

pub fn Shelf.edible(self, excluded: [Int]) -> Size { @count(lot => not excluded.has(lot.dish_id)) }

pub fn Shelf.count(self, matches: fn(Lot) -> Bool) -> Size {
  @lots.sum(lot => if matches(lot) { lot.count } else { 0 })
}

// Adds up the lots that match, for each dish.
pub fn Shelf.by_dish(self, matches: fn(Lot) -> Bool) -> Map<Int, Size> {
  claim result.values().sum() == @matching(matches)

  var counts = Map<Int, Size>()
  for lot in @lots {
    if matches(lot) { counts.get_or_insert(lot.dish_id, 0) += lot.count }
  }

  counts
}

fn Shelf.add(edit self, lot: Lot) {
  if lot.count > 0 { @lots.push(lot) }
}

// It goes ahead of the others of its day, since it was the first of them to be taken.
fn Shelf.put_back(edit self, lot: Lot) {
  if lot.count == 0 { return }
  @lots.insert(@lots.find_where(other => other.since >= lot.since) else @lots.size, lot)
}

// Takes up to this many meals from the lots that match, oldest first, and returns them.
fn Shelf.remove(edit self, count: Size, matches: fn(Lot) -> Bool) -> List<Lot> {
  claim result.sum(lot => lot.count)
    == min(count, (old @lots).sum(lot => if matches(lot) { lot.count } else { 0 }))
  claim @size() == (old self).size() - result.sum(lot => lot.count)
  claim if result.sum(lot => lot.count) == 0 { @lots == old @lots }
  claim result.is_empty() == (result.sum(lot => lot.count) == 0)
  claim every dish_id: Int {
    if every lot in old @lots { lot.dish_id != dish_id or not matches(lot) } {
      count_of(@lots, dish_id) == count_of(old @lots, dish_id)
    }
  }

  claim every dish_id: Int {
    if every lot in old @lots { lot.dish_id == dish_id or not matches(lot) } {
      count_of(@lots, dish_id) == count_of(old @lots, dish_id) - result.sum(lot => lot.count)
    }
  }

  var removed = List<Lot>(), missing = count
  for at, edit lot in @lots {
    invariant missing
      == max(count - (old @lots)[..at].sum(each => if matches(each) { each.count } else { 0 }), 0)

    if missing == 0 or not matches(lot) { continue }
    taken = min(missing, lot.count)
    lot.count -= taken
    missing -= taken
    removed.push(Lot { ..lot, count: taken })
  }

  @lots.retain(lot => lot.count > 0)
  removed
}

// Returns how many it couldn't find.
fn Shelf.remove_dish(edit self, dish_id: Int, count: Size) -> Size {
  claim result == max(count - count_of(old @lots, dish_id), 0)
  claim every each: Int {
    count_of(@lots, each)
      == count_of(old @lots, each) - if each == dish_id { count - result } else { 0 }
  }

  count - @remove(count, lot => lot.dish_id == dish_id).sum(lot => lot.count)
}

// Returns a shelf with just the counted meals, which are taken to be this one's newest. Any that
// this one can't account for are dated `unknown_since`.
fn Shelf.recounted(self, counted: [Meals], unknown_since: Day) -> Shelf {
  claim result.size() == counted.sum(line => line.count)

  var undated = Map<Int, Size>()
  for line in counted { undated.get_or_insert(line.dish_id, 0) += line.count }

  var shelf = Shelf {}
  for lot in reverse @lots {
    invariant shelf.size() + undated.values().sum() == counted.sum(line => line.count)

    edit left = undated.get(lot.dish_id) else continue
    count = min(left, lot.count)
    left -= count
    shelf.add(Lot { ..lot, count })
  }

  for dish_id, count in undated {
    invariant shelf.size() + _rest.entry_list().sum(entry => entry.value)
      == counted.sum(line => line.count)

    shelf.add(Lot { dish_id, count, since: unknown_since })
  }

  shelf.lots.sort_by(lot => (lot.since, lot.dish_id))
  shelf
}

pub type Freezer {
  pub readonly daily: Shelf,
  pub readonly reserve: Shelf,
  pub readonly eaten: Eaten = Eaten(),  // Since it was last counted.
}

pub fn Freezer.new() -> Freezer { Freezer { daily: Shelf {}, reserve: Shelf {} } }

pub spec fn Freezer.size(self) -> Int { @daily.size() + @reserve.size() }

spec fn Freezer.holds(self, dish_id: Int) -> Int {
  count_of(@daily.lots, dish_id) + count_of(@reserve.lots, dish_id)
}

// The meals that it would hold if none of those that were taken to be eaten had been.
pub spec fn Freezer.at_most(self) -> Int { @size() + @eaten.size() }

// The same, of one dish that was put on one shelf on one day.
spec fn Freezer.at_most_alike(self, dish_id: Int, purpose: Purpose, since: Day) -> Int {
  lots = if purpose is :daily { @daily.lots } else { @reserve.lots }
  lots.sum(lot => if lot.dish_id == dish_id and lot.since == since { lot.count } else { 0 })
    + eaten.alike(@eaten.helpings, dish_id, purpose, since)
}

spec fn listed(lines: [Meals], dish_id: Int) -> Int {
  lines.sum(line => if line.dish_id == dish_id { line.count } else { 0 })
}

pub spec fn Freezer.food(self, excluded: [Int]) -> Int {
  @daily.food(excluded) + @reserve.food(excluded)
}

// The food that's there for daily meals, once the reserve has been rotated on that day.
pub spec fn Freezer.daily_food(self, day: Day, excluded: [Int]) -> Int {
  @daily.food(excluded) + @reserve.lots.sum(lot => {
    if day - lot.since >= reserve_life and not excluded.has(lot.dish_id) { lot.count } else { 0 }
  })
}

pub fn Freezer.total(self) -> Size { @daily.total() + @reserve.total() }

pub fn Freezer.by_dish(self, matches: fn(Lot) -> Bool) -> Map<Int, Size> {
  claim result.values().sum() == @daily.matching(matches) + @reserve.matching(matches)

  var counts = @daily.by_dish(matches)
  in_reserve = @reserve.by_dish(matches)
  for dish_id, count in in_reserve {
    invariant counts.values().sum() + _rest.entry_list().sum(entry => entry.value)
      == @daily.matching(matches) + @reserve.matching(matches)

    counts.get_or_insert(dish_id, 0) += count
  }

  counts
}

pub fn Freezer.has_all(self, lines: [Meals]) -> Bool {
  var rest = copy self
  for line in lines {
    if rest.take_out(line, excluded: []) > 0 { return false }
  }

  true
}

// How many of the excluded meals a driver didn't find, on either shelf.
pub fn Freezer.missing_from(self, counted: [Meals], excluded: [Int]) -> Int {
  claim 0 <= result <= @size() - @food(excluded)

  estimated = @by_dish(lot => excluded.has(lot.dish_id))
  var missing = 0
  for dish_id, count in estimated {
    invariant missing + _rest.entry_list().sum(entry => entry.value) <= @size() - @food(excluded)

    missing += max(count - meals.total_of(counted, dish_id), 0)
  }

  missing
}

// How many reserve meals were eaten since the last count, going by this one. Excluded ones that are
// missing weren't. It's negative if a driver finds more than was recorded.
pub fn Freezer.reserve_eaten(self, counted: [Meals], excluded: [Int]) -> Int {
  found = counted.filter(line => line.purpose is :reserve)
  cleared_out = Freezer { daily: Shelf {}, reserve: @reserve }.missing_from(found, excluded)
  @eaten.from_reserve() + @reserve.total() - cleared_out - meals.total(found)
}

pub fn Freezer.aging_reserve(self, day: Day, excluded: [Int]) -> Map<Int, Size> {
  @reserve.by_dish(lot => lot.is_aging(day) and not excluded.has(lot.dish_id))
}

// A check can find more than the freezer was thought to fit.
pub fn Freezer.room(self, capacity: Size) -> Size {
  claim if @size() >= capacity { result == 0 } else { @size() + result == capacity }

  max(capacity - @total(), 0)
}

// Moves the aging reserve to the daily meals.
pub fn Freezer.rotate(edit self, day: Day) {
  claim @size() == (old self).size()
  claim every lot in @reserve.lots { day - lot.since < reserve_life }
  claim every excluded: List<Int> {
    @daily.food(excluded) == (old self).daily_food(day, excluded)
  }

  for at, lot in @reserve.lots {
    invariant every excluded: List<Int> {
      @daily.food(excluded)
        == (old self).daily.food(excluded) + @reserve.lots[..at].sum(each => {
          if day - each.since >= reserve_life and not excluded.has(each.dish_id) {
            each.count
          } else {
            0
          }
        })
    }

    invariant @daily.size()
        + @reserve.lots[..at].filter(each => not each.is_aging(day)).sum(each => each.count)
      == (old self).daily.size() + @reserve.lots[..at].sum(each => each.count)

    if lot.is_aging(day) { @daily.add(Lot { ..lot, since: day }) }
  }

  @reserve.lots.retain(lot => not lot.is_aging(day))
}

// The driver rotates the reserve with each drop.
pub fn Freezer.receive(edit self, day: Day, dropped: [Meals]) {
  claim @size() == (old self).size() + dropped.sum(line => line.count)
  claim every excluded: List<Int> {
    0
      <= @daily_food(day, excluded) - (old self).daily_food(day, excluded)
      <= meals.count_for(dropped, :daily)
  }

  @rotate(day)
  for at, line in dropped {
    invariant every excluded: List<Int> {
      0
        <= @daily_food(day, excluded) - (old self).daily_food(day, excluded)
        <= meals.count_for(dropped[..at], :daily)
    }

    edit shelf = if line.purpose is :daily { @daily } else { @reserve }
    shelf.add(Lot { dish_id: line.dish_id, count: line.count, since: day })
  }
}

// Which dishes were eaten is a guess. So if the discarded dish was thought to be gone, another was
// eaten in its place. That can't be an excluded dish, or one that only came today.
pub fn Freezer.discard(edit self, day: Day, discarded: [Meals], excluded: [Int]) {
  claim 0 <= (old self).size() - @size() <= discarded.sum(line => line.count)

  // Those that weren't thought to be there are taken from the eaten ones, and can't come back.
  claim @eaten.size() == max((old self).at_most() - discarded.sum(line => line.count) - @size(), 0)

  // An excluded dish falls by just what was taken away, wherever it was kept.
  claim every dish_id in excluded {
    @holds(dish_id) == max((old self).holds(dish_id) - listed(discarded, dish_id), 0)
  }

  var misjudged = List<(Meals, Size)>()
  for at, line in discarded {
    invariant @size() <= (old self).size()
    invariant (old self).size() - @size() + misjudged.sum(each => each.1)
      == discarded[..at].sum(each => each.count)
    invariant every dish_id in excluded {
      @holds(dish_id) == max((old self).holds(dish_id) - listed(discarded[..at], dish_id), 0)
    }

    misjudged.push((line, @take_out(line, excluded)))
  }

  for at, (line, count) in misjudged {
    invariant (old self).size() - @size() + misjudged[at..].sum(each => each.1)
      <= discarded.sum(each => each.count)
    invariant @eaten.size() == max(
      (old self).at_most()
        - discarded.sum(each => each.count)
        + misjudged[at..].sum(each => each.1)
        - @size(),
      0,
    )

    _ = @eat(line.purpose, count, lot => lot.since < day and not excluded.has(lot.dish_id))
    @eaten.account_for(line.dish_id, line.purpose, count)
  }
}

// Returns how many it couldn't find. A slip doesn't say where an excluded dish is kept, so that's
// looked for on both shelves.
fn Freezer.take_out(edit self, line: Meals, excluded: [Int]) -> Size {
  claim every dish_id in excluded {
    @holds(dish_id)
      == max((old self).holds(dish_id) - if dish_id == line.dish_id { line.count } else { 0 }, 0)
  }

  edit shelf = if line.purpose is :daily { @daily } else { @reserve }
  missing = shelf.remove_dish(line.dish_id, line.count)
  if not excluded.has(line.dish_id) { return missing }

  edit other = if line.purpose is :daily { @reserve } else { @daily }
  other.remove_dish(line.dish_id, missing)
}

// Eats the oldest daily meal, leaving the shunned dishes for last, or else one from the reserve.
pub fn Freezer.eat_one(edit self, shunned: [Int], excluded: [Int]) {
  // One meal goes if there's any food, and it isn't of an excluded dish.
  claim @size() == (old self).size() - min((old self).food(excluded), 1)
  claim every dish_id in excluded {
    count_of(@daily.lots, dish_id) == count_of(old @daily.lots, dish_id)
      and count_of(@reserve.lots, dish_id) == count_of(old @reserve.lots, dish_id)
  }

  claim @at_most() == (old self).at_most()

  // The reserve is left alone while there's a daily meal to eat.
  claim if (old self).daily.food(excluded) > 0 { @reserve == old @reserve }

  if @eat(:daily, 1, lot => not excluded.has(lot.dish_id) and not shunned.has(lot.dish_id)) {
    return
  }

  if @eat(:daily, 1, lot => not excluded.has(lot.dish_id)) { return }
  _ = @eat(:reserve, 1, lot => not excluded.has(lot.dish_id))
}

// Takes up to this many meals to be eaten. Returns false if there were none.
fn Freezer.eat(edit self, purpose: Purpose, count: Size, matches: fn(Lot) -> Bool) -> Bool {
  edit shelf = if purpose is :daily { @daily } else { @reserve }
  lots = shelf.remove(count, matches)
  @eaten.add(purpose, lots)
  not lots.is_empty()
}

// Puts back up to this many of the meals that were taken to be eaten, the last eaten first.
pub fn Freezer.bring_back(edit self, count: Size) {
  claim @size() == (old self).size() + min(count, (old @eaten).size())
  claim @at_most() == (old self).at_most()

  // Each was taken to be eaten, and has the dish, shelf and age that it had.
  claim every dish_id: Int {
    every purpose: Purpose {
      every since: Day {
        @at_most_alike(dish_id, purpose, since) == (old self).at_most_alike(dish_id, purpose, since)
      }
    }
  }

  uneaten = @eaten.take_last(count)
  for at, helping in uneaten {
    invariant @size() == (old self).size() + uneaten[..at].sum(each => each.lot.count)
    invariant every dish_id: Int {
      every purpose: Purpose {
        every since: Day {
          @at_most_alike(dish_id, purpose, since)
              + eaten.alike(uneaten[at..], dish_id, purpose, since)
            == (old self).at_most_alike(dish_id, purpose, since)
        }
      }
    }

    edit shelf = if helping.purpose is :daily { @daily } else { @reserve }
    shelf.put_back(helping.lot)
  }
}

// Returns what a driver counted, dated by this freezer's lots. A daily meal that nobody recorded
// may have been there since the previous check. Such a reserve meal could be any age, so it's
// aging.
pub fn Freezer.recounted(self, day: Day, counted: [Meals], previous_check: Day) -> Freezer {
  claim result.size() == counted.sum(line => line.count) and result.eaten.size() == 0

  Freezer {
    daily: @daily.recounted(counted.filter(line => line.purpose is :daily), previous_check),
    reserve: @reserve.recounted(
      counted.filter(line => line.purpose is :reserve),
      day - reserve_life,
    ),
  }
}
