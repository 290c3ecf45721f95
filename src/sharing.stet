// Shares a stock of meals among households. Here a dish is its position in the stock, and a
// household is the position of its request.

// A household gets about twice as many of a dish that has half the weight.
pub table Taste | weight: Int {
  liked         | 1
  neutral       | 2
  avoided       | 2
  excluded      | 2
}

// `tastes` and `held` have an item for each dish. `held` is what the household already has, and
// `count` is how many more it should get.
pub data Request { tastes: List<Taste>, held: List<Size>, count: Size }

pub fn Request.allows(self, dish: Int) -> Bool {
  @tastes.get(dish) is some(taste) and taste is not :excluded
}

// `given[household][dish]` is a number of meals, and `left[dish]` is what remains in stock.
pub data Shares { given: List<List<Size>>, left: List<Size> }

// Meals go out in rounds, each of which brings every household up to the same fraction of its need.
// So a shortage is spread evenly, and the barest freezers come first. There's a round for each meal
// of the largest weekly plan.
const rounds = 21

// How many meals the household should have been given by the end of a round.
fn Request.quota(self, round: Int) -> Int {
  @count - (@held.sum() + @count) * (rounds - round) / rounds
}

pub fn share(requests: [Request], stock: [Size]) -> Shares {
  var shares = Shares {
    given: List.filled(requests.size, List.filled(stock.size, Size(0))),
    left: copy stock,
  }

  var is_dead_end = List.filled(stock.size, false)
  for round in 1..rounds + 1 {
    for household, request in requests {
      shares.fill(requests, household, request.quota(round), edit is_dead_end)
    }
  }

  shares
}

// A household takes the meal that it's offered, and gives up one of another dish.
data Trade { household: Size, gives_up: Size }

// A way to get one meal: take `dish` from the stock, and make each trade in turn.
data Source { dish: Size, trades: List<Trade> = [] }

fn Shares.fill(
  edit self,
  requests: [Request],
  household: Size,
  quota: Int,
  edit is_dead_end: List<Bool>,
) {
  request = requests[household]
  while @given[household].sum() < quota {
    direct = @best_dish(request, household).map(dish => Source { dish })
    source = direct else @find_trades(requests, request, edit is_dead_end) else return
    @give(requests, household, source)
  }
}

fn Shares.give(edit self, requests: [Request], household: Size, source: Source) {
  var offered = source.dish
  @left[offered] -= 1
  for trade in source.trades {
    @add(requests, trade.household, offered)
    offered = trade.gives_up
    @given[trade.household][offered] -= 1
  }

  @add(requests, household, offered)
}

fn Shares.add(edit self, requests: [Request], household: Size, dish: Size) {
  require requests[household].allows(dish)

  @given[household][dish] += 1
}

// Picks the dish that the household has least of, and an avoided one only if there's no other. A
// tie goes to a dish that's liked, and then to the most plentiful.
fn Shares.best_dish(self, request: Request, household: Size) -> Size? {
  @available_to(request).min_by(dish => {
    taste = request.tastes[dish]
    repeats = request.held[dish] + @given[household][dish]
    (taste is :avoided, repeats * taste.weight, taste.weight, -@left[dish])
  })
}

fn Shares.available_to(self, request: Request) -> List<Size> {
  var dishes = List<Size>()
  for dish, count in @left {
    if count > 0 and request.allows(dish) { dishes.push(dish) }
  }

  dishes
}

// All that this household can eat has been given out. Searches, breadth first, for others who could
// give up such a meal and have something else instead.
//
// A dish from which no trades lead to any stock stays that way, since the stock only falls. So
// `is_dead_end` remembers those, and a shortage doesn't cost a whole search for each household.
fn Shares.find_trades(
  self,
  requests: [Request],
  request: Request,
  edit is_dead_end: List<Bool>,
) -> Source? {
  var search = Search { is_seen: is_dead_end, taken_in: List.filled(@left.size, none) }
  search.reach(request, none)
  while search.queue.pop_front() is some(dish) {
    for household, row in @given {
      if row[dish] == 0 or not search.asked.add(household) { continue }
      search.reach(requests[household], Trade { household, gives_up: dish })
      if @best_dish(requests[household], household) is some(other) { return search.source(other) }
    }
  }

  is_dead_end = search.is_seen
  none
}

type Search {
  is_seen: List<Bool>,
  taken_in: List<Trade?>,  // For each dish, the trade that would accept it, if it needs one.
  queue: Deque<Size> = Deque(),
  asked: Set<Size> = Set(),
}

fn Search.reach(edit self, request: Request, trade: Trade?) {
  for dish in 0..@is_seen.size {
    if @is_seen[dish] or not request.allows(dish) { continue }
    @is_seen[dish] = true
    @taken_in[dish] = trade
    @queue.push_back(dish)
  }
}

fn Search.source(self, dish: Size) -> Source {
  var source = Source { dish }, offered = dish
  while @taken_in[offered] is some(trade) {
    source.trades.push(trade)
    offered = trade.gives_up
  }

  source
}
