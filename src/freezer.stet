// What's in one freezer, and how drops, discards, checks and dinners change it.
import ./calendar { Day }
import ./meals { Meals, Purpose }

// A reserve meal is replaced once it has been in the home for this many days.
pub const reserve_life = 90

// Meals of one dish that were put on a shelf on the same day.
pub data Lot { dish_id: Int, count: Size, since: Day }

pub fn Lot.is_aging(self, day: Day) -> Bool { day - @since >= reserve_life }

// The oldest lot is first, and none is empty.
pub type Shelf { pub readonly lots: List<Lot> = [] }

pub fn Shelf.total(self) -> Size { @count(_ => true) }

pub fn Shelf.edible(self, excluded: [Int]) -> Size { @count(lot => not excluded.has(lot.dish_id)) }

pub fn Shelf.count(self, matches: fn(Lot) -> Bool) -> Size {
  @lots.sum(lot => if matches(lot) { lot.count } else { 0 })
}

// Adds up the lots that match, for each dish.
pub fn Shelf.by_dish(self, matches: fn(Lot) -> Bool) -> Map<Int, Size> {
  var counts = Map<Int, Size>()
  for lot in @lots {
    if matches(lot) { counts.get_or_insert(lot.dish_id, 0) += lot.count }
  }

  counts
}

fn Shelf.add(edit self, lot: Lot) {
  if lot.count > 0 { @lots.push(lot) }
}

// Takes meals from the lots that match, oldest first. Returns how many it couldn't find.
fn Shelf.remove(edit self, count: Size, matches: fn(Lot) -> Bool) -> Size {
  var missing = count
  for edit lot in @lots {
    if not matches(lot) { continue }
    taken = min(missing, lot.count)
    lot.count -= taken
    missing -= taken
  }

  @lots.retain(lot => lot.count > 0)
  missing
}

// Returns a shelf with just the counted meals, which are taken to be this one's newest. Any that
// this one can't account for are dated `unknown_since`.
fn Shelf.recounted(self, counted: [Meals], unknown_since: Day) -> Shelf {
  var undated = Map<Int, Size>()
  for line in counted { undated.get_or_insert(line.dish_id, 0) += line.count }

  var shelf = Shelf {}
  for lot in reverse @lots {
    edit left = undated.get(lot.dish_id) else continue
    count = min(left, lot.count)
    left -= count
    shelf.add(Lot { ..lot, count })
  }

  for dish_id, count in undated { shelf.add(Lot { dish_id, count, since: unknown_since }) }
  shelf.lots.sort_by(lot => (lot.since, lot.dish_id))
  shelf
}

pub type Freezer { pub readonly daily: Shelf, pub readonly reserve: Shelf }

pub fn Freezer.new() -> Freezer { Freezer { daily: Shelf {}, reserve: Shelf {} } }

pub fn Freezer.total(self) -> Size { @daily.total() + @reserve.total() }

pub fn Freezer.by_dish(self, matches: fn(Lot) -> Bool) -> Map<Int, Size> {
  var counts = @daily.by_dish(matches)
  for dish_id, count in @reserve.by_dish(matches) { counts.get_or_insert(dish_id, 0) += count }
  counts
}

pub fn Freezer.aging_reserve(self, day: Day, excluded: [Int]) -> Map<Int, Size> {
  @reserve.by_dish(lot => lot.is_aging(day) and not excluded.has(lot.dish_id))
}

// A check can find more than the freezer was thought to fit.
pub fn Freezer.room(self, capacity: Size) -> Size {
  claim if @total() >= capacity { result == 0 } else { @total() + result == capacity }

  max(capacity - @total(), 0)
}

// Moves the aging reserve to the daily meals.
pub fn Freezer.rotate(edit self, day: Day) {
  for lot in @reserve.lots {
    if lot.is_aging(day) { @daily.add(Lot { ..lot, since: day }) }
  }

  @reserve.lots.retain(lot => not lot.is_aging(day))
}

// The driver rotates the reserve with each drop.
pub fn Freezer.receive(edit self, day: Day, dropped: [Meals]) {
  @rotate(day)
  for line in dropped {
    edit shelf = if line.purpose is :daily { @daily } else { @reserve }
    shelf.add(Lot { dish_id: line.dish_id, count: line.count, since: day })
  }
}

// Which dishes were eaten is a guess. So if the discarded dish was thought to be gone, another was
// eaten in its place. That can't be an excluded dish, or one that only came today.
pub fn Freezer.discard(edit self, day: Day, discarded: [Meals], excluded: [Int]) {
  var misjudged = List<(Purpose, Size)>()
  for line in discarded {
    edit shelf = if line.purpose is :daily { @daily } else { @reserve }
    misjudged.push((line.purpose, shelf.remove(line.count, lot => lot.dish_id == line.dish_id)))
  }

  for (purpose, count) in misjudged {
    edit shelf = if purpose is :daily { @daily } else { @reserve }
    _ = shelf.remove(count, lot => lot.since < day and not excluded.has(lot.dish_id))
  }
}

// Eats the oldest daily meal, leaving the shunned dishes for last, or else one from the reserve.
pub fn Freezer.eat_one(edit self, shunned: [Int], excluded: [Int]) {
  if @daily.remove(1, lot => not excluded.has(lot.dish_id) and not shunned.has(lot.dish_id)) == 0 {
    return
  }

  if @daily.remove(1, lot => not excluded.has(lot.dish_id)) == 0 { return }
  _ = @reserve.remove(1, lot => not excluded.has(lot.dish_id))
}

// Returns what a driver counted, dated by this freezer's lots. A daily meal that nobody recorded
// may have been there since the previous check. Such a reserve meal could be any age, so it's
// aging.
pub fn Freezer.recounted(self, day: Day, counted: [Meals], previous_check: Day) -> Freezer {
  Freezer {
    daily: @daily.recounted(counted.filter(line => line.purpose is :daily), previous_check),
    reserve: @reserve.recounted(
      counted.filter(line => line.purpose is :reserve),
      day - reserve_life,
    ),
  }
}
