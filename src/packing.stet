// Decides what goes in everyone's next box.
import ./meals { Meals, Purpose }
import ./menu { MenuDish }
import ./sharing { Request, Taste }

// How many meals a household should have for one purpose, and how many of each dish it does have.
pub data Want { target: Size, held: Map<Int, Size> = Map() }

pub fn Want.missing(self) -> Size { max(@target - @held.values().sum(), 0) }

// A household, as it's expected to be when its box arrives.
pub data Need {
  excludes: List<Text> = [],
  likes: List<Int> = [],
  avoids: List<Int> = [],
  room: Size,
  daily: Want,
  reserve: Want,
  is_urgent: Bool = false,  // It's due before stock next comes.
}

// A box's number of each dish, in the order of the dishes that it was packed from.
pub data Packed { daily: List<Size>, reserve: List<Size> }

// The household has all the daily meals that it's missing, or as many as fit.
spec fn is_fed(need: Need, box: Packed) -> Bool {
  box.daily.sum() == min(lack(need.daily), need.room)
}

spec fn is_storm_ready(need: Need, box: Packed) -> Bool {
  box.reserve.sum() == min(lack(need.reserve), need.room - box.daily.sum())
}

spec fn lack(want: Want) -> Int { max(want.target - want.held.values().sum(), 0) }

spec fn daily_total(boxes: [Packed], dish: Int) -> Int {
  sharing.handed_out(boxes.map(box => box.daily), dish)
}

spec fn reserve_total(boxes: [Packed], dish: Int) -> Int {
  sharing.handed_out(boxes.map(box => box.reserve), dish)
}

// Returns a box for each need. The urgent ones get their daily meals first, and the reserves share
// only what's left after everyone's.
pub fn pack(needs: [Need], dishes: [MenuDish]) -> List<Packed> {
  claim result.size == needs.size
  claim every box in result {
    box.daily.size == dishes.size and box.reserve.size == dishes.size
  }

  // No box has an excluded ingredient.
  claim every at in 0..needs.size {
    every dish in 0..dishes.size {
      menu.is_safe(dishes[dish], needs[at].excludes)
        or result[at].daily[dish] + result[at].reserve[dish] == 0
    }
  }

  // Every box fits, and has no more than the household is missing.
  claim every at in 0..needs.size {
    result[at].daily.sum() + result[at].reserve.sum() <= needs[at].room
      and result[at].daily.sum() <= lack(needs[at].daily)
      and result[at].reserve.sum() <= lack(needs[at].reserve)
  }

  // No more of a dish is packed than the kitchen has.
  claim every dish in 0..dishes.size {
    daily_total(result, dish) + reserve_total(result, dish) <= dishes[dish].available
  }

  // If anyone is short of daily meals, all that they could eat has gone to daily meals, and none of
  // it to a reserve.
  claim every at in 0..needs.size {
    every dish in 0..dishes.size {
      if not is_fed(needs[at], result[at]) and menu.is_safe(dishes[dish], needs[at].excludes) {
        daily_total(result, dish) == dishes[dish].available and reserve_total(result, dish) == 0
      }
    }
  }

  // A reserve is only left short if the freezer is full, or all that its client can eat is packed.
  claim every at in 0..needs.size {
    every dish in 0..dishes.size {
      if not is_storm_ready(needs[at], result[at])
          and menu.is_safe(dishes[dish], needs[at].excludes) {
        daily_total(result, dish) + reserve_total(result, dish) == dishes[dish].available
      }
    }
  }

  daily_requests = needs.map(need => {
    Request { ..need.request(need.daily, need.room, dishes), is_urgent: need.is_urgent }
  })

  daily = sharing.share(daily_requests, dishes.map(dish => dish.available))

  reserve_requests = List.filled_by(needs.size, at => {
    needs[at].request(needs[at].reserve, needs[at].room - daily.given[at].sum(), dishes)
  })

  reserve = sharing.share(reserve_requests, daily.left)

  List.filled_by(needs.size, at => Packed { daily: daily.given[at], reserve: reserve.given[at] })
}

fn Need.request(self, want: Want, room: Size, dishes: [MenuDish]) -> Request {
  Request {
    tastes: dishes.map(dish => @taste_for(dish)),
    held: dishes.map(dish => want.held.get(dish.id) else 0),
    count: min(want.missing(), room),
  }
}

fn Need.taste_for(self, dish: MenuDish) -> Taste {
  if not dish.is_free_of(@excludes) { return :excluded }
  if @avoids.has(dish.id) { return :avoided }
  if @likes.has(dish.id) { :liked } else { :neutral }
}

spec fn is_line_of(line: Meals, counts: [Size], dishes: [MenuDish]) -> Bool {
  any at in 0..min(counts.size, dishes.size) {
    dishes[at].id == line.dish_id and counts[at] == line.count
  }
}

pub fn Packed.lines(self, dishes: [MenuDish]) -> List<Meals> {
  claim result.sum(line => line.count) == @daily.sum() + @reserve.sum()
  claim every line in result {
    is_line_of(line, if line.purpose is :daily { @daily } else { @reserve }, dishes)
  }

  lines_of(@daily, :daily, dishes) + lines_of(@reserve, :reserve, dishes)
}

fn lines_of(counts: [Size], purpose: Purpose, dishes: [MenuDish]) -> List<Meals> {
  claim result.sum(line => line.count) == counts.sum()
  claim every line in result { line.purpose == purpose and is_line_of(line, counts, dishes) }

  var lines = List<Meals>()
  for at, count in counts {
    if count > 0 { lines.push(Meals { dish_id: dishes[at].id, purpose, count }) }
  }

  lines
}
