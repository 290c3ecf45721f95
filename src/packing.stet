// Decides what goes in everyone's next box.
import ./meals { Meals, Purpose }
import ./menu { MenuDish }
import ./sharing { Request, Taste }

// How many meals a household should have for one purpose, and how many of each dish it does have.
pub data Want { target: Size, held: Map<Int, Size> = Map() }

pub fn Want.missing(self) -> Size { max(@target - @held.values().sum(), 0) }

// A household, as it's expected to be when its box arrives.
pub data Need {
  excludes: List<Text> = [],
  likes: List<Int> = [],
  avoids: List<Int> = [],
  room: Size,
  daily: Want,
  reserve: Want,
}

// A box's number of each dish, in the order of the dishes that it was packed from.
pub data Packed { daily: List<Size>, reserve: List<Size> }

// Returns a box for each need. The reserves share only what's left after all of the daily meals.
pub fn pack(needs: [Need], dishes: [MenuDish]) -> List<Packed> {
  daily_requests = needs.map(need => need.request(need.daily, need.room, dishes))
  daily = sharing.share(daily_requests, dishes.map(dish => dish.available))

  reserve_requests = List.filled_by(needs.size, at => {
    needs[at].request(needs[at].reserve, needs[at].room - daily.given[at].sum(), dishes)
  })

  reserve = sharing.share(reserve_requests, daily.left)

  List.filled_by(needs.size, at => Packed { daily: daily.given[at], reserve: reserve.given[at] })
}

fn Need.request(self, want: Want, room: Size, dishes: [MenuDish]) -> Request {
  Request {
    tastes: dishes.map(dish => @taste_for(dish)),
    held: dishes.map(dish => want.held.get(dish.id) else 0),
    count: min(want.missing(), room),
  }
}

fn Need.taste_for(self, dish: MenuDish) -> Taste {
  if not dish.is_free_of(@excludes) { return :excluded }
  if @avoids.has(dish.id) { return :avoided }
  if @likes.has(dish.id) { :liked } else { :neutral }
}

pub fn Packed.lines(self, dishes: [MenuDish]) -> List<Meals> {
  lines_of(@daily, :daily, dishes) + lines_of(@reserve, :reserve, dishes)
}

fn lines_of(counts: [Size], purpose: Purpose, dishes: [MenuDish]) -> List<Meals> {
  var lines = List<Meals>()
  for at, count in counts {
    if count > 0 { lines.push(Meals { dish_id: dishes[at].id, purpose, count }) }
  }

  lines
}
