// Shares a stock of meals among households. Here a dish is its position in the stock, and a
// household is the position of its request.

// A household gets about twice as many of a dish that has half the weight.
pub table Taste | weight: Int {
  liked         | 1
  neutral       | 2
  avoided       | 2
  excluded      | 2
}

// `tastes` and `held` have an item for each dish. `held` is what the household already has, and
// `count` is how many more it should get. Urgent requests share the stock first.
pub data Request { tastes: List<Taste>, held: List<Size>, count: Size, is_urgent: Bool = false }

pub fn Request.allows(self, dish: Int) -> Bool {
  @tastes.get(dish) is some(taste) and taste is not :excluded
}

// `given[household][dish]` is a number of meals, and `left[dish]` is what remains in stock.
pub type Shares {
  pub readonly requests: List<Request>,
  pub readonly stock: List<Size>,
  pub readonly given: List<List<Size>>,
  pub readonly left: List<Size>,
}
  claim @left.size == @stock.size and is_allowed(@given, @requests, @stock.size)

  // No meal is made up or lost.
  claim every dish in 0..@stock.size { handed_out(@given, dish) + @left[dish] == @stock[dish] }

// Every household has a count of every dish, and none of a dish that it excludes.
pub spec fn is_allowed(given: [List<Size>], requests: [Request], dishes: Int) -> Bool {
  given.size == requests.size and every household in 0..given.size {
    given[household].size == dishes and every dish in 0..dishes {
      given[household][dish] == 0 or requests[household].allows(dish)
    }
  }
}

pub spec fn handed_out(given: [List<Size>], dish: Int) -> Int {
  given.sum(row => row.get(dish) else 0)
}

pub spec fn has_nothing_for(request: Request, left: [Size]) -> Bool {
  every dish in 0..left.size { left[dish] == 0 or not request.allows(dish) }
}

spec fn has_only_fallen(left: [Size], before: [Size]) -> Bool {
  left.size == before.size and every dish in 0..left.size { left[dish] <= before[dish] }
}

// The household has `more` meals than before, and the others have as many as they had.
spec fn has_gained(given: [List<Size>], before: [List<Size>], household: Int, more: Int) -> Bool {
  given.size == before.size and every at in 0..given.size {
    given[at].sum() == before[at].sum() + if at == household { more } else { 0 }
  }
}

// Meals go out in rounds, each of which brings every household up to the same fraction of its need.
// So a shortage is spread evenly, and the barest freezers come first. There's a round for each meal
// of the largest weekly plan.
const rounds = 21

// How many meals the household should have been given by the end of a round.
fn Request.quota(self, round: Int) -> Int {
  require 1 <= round <= rounds
  claim result <= @count
  claim if round == rounds { result == @count }

  @count - (@held.sum() + @count) * (rounds - round) / rounds
}

pub spec fn Shares.is_within_requests(self) -> Bool {
  every at in 0..@requests.size { @given[at].sum() <= @requests[at].count }
}

// Each of the first so many households has all that it asked for, or nothing is left that it can
// eat.
pub spec fn Shares.has_served(self, households: Int) -> Bool {
  every at in 0..min(households, @requests.size) {
    @given[at].sum() == @requests[at].count or has_nothing_for(@requests[at], @left)
  }
}

pub fn share(requests: [Request], stock: [Size]) -> Shares {
  claim result.requests == requests and result.stock == stock
  claim result.is_within_requests() and result.has_served(requests.size)

  given = List.filled(requests.size, List.filled(stock.size, Size(0)))
  var shares = Shares { requests, stock, given, left: stock }
  var is_dead_end = List.filled(stock.size, false)
  for round in 1..rounds + 1 {
    shares.deal_round(round, edit is_dead_end, urgent_only: true)
  }

  // A trade may change an urgent household's dishes, but never how many meals it has.
  for round in 1..rounds + 1 {
    shares.deal_round(round, edit is_dead_end, urgent_only: false)
  }

  shares
}

fn Shares.deal_round(edit self, round: Int, edit is_dead_end: List<Bool>, urgent_only: Bool) {
  proved require @is_within_requests()
  claim @is_within_requests()
  claim if round == rounds and not urgent_only { @has_served(@requests.size) }

  for household in 0..@requests.size {
    if urgent_only and not @requests[household].is_urgent { continue }
    @fill(household, @requests[household].quota(round), edit is_dead_end)
  }
}

// A household takes the meal that it's offered, and gives up one of another dish.
data Trade { household: Size, gives_up: Size }

// A way to get one meal: take `dish` from the stock, and make each trade in turn.
data Source { dish: Size, trades: List<Trade> = [] }

fn Shares.fill(edit self, household: Size, quota: Int, edit is_dead_end: List<Bool>) {
  require household < @requests.size
  claim has_only_fallen(@left, old @left)
  claim has_gained(
    @given,
    old @given,
    household,
    @given[household].sum() - (old @given)[household].sum(),
  )
  claim @given[household].sum() <= max(quota, (old @given)[household].sum())
  claim @given[household].sum() >= quota or has_nothing_for(@requests[household], @left)

  while @given[household].sum() < quota {
    direct = @best_dish(household).map(dish => Source { dish })
    source = direct else @find_trades(@requests[household], edit is_dead_end) else return
    @give(household, source)
  }
}

// The search for trades needs no proof, since a bad source stops here with a panic.
fn Shares.give(edit self, household: Size, source: Source) {
  claim has_only_fallen(@left, old @left) and has_gained(@given, old @given, household, 1)

  var offered = source.dish
  @left[offered] -= 1
  for trade in source.trades {
    invariant is_allowed(@given, @requests, @stock.size)
      and has_gained(@given, old @given, household, 0)
    invariant every dish in 0..@stock.size {
      handed_out(@given, dish) + @left[dish] + (if dish == offered { 1 } else { 0 }) == @stock[dish]
    }

    adjust(edit @given, @requests, trade.household, offered, 1)
    offered = trade.gives_up
    adjust(edit @given, @requests, trade.household, offered, -1)
  }

  adjust(edit @given, @requests, household, offered, 1)
}

fn adjust(
  edit given: List<List<Size>>,
  requests: [Request],
  household: Size,
  dish: Size,
  change: Int,
) {
  require requests[household].allows(dish)

  given[household][dish] += change
}

// Picks the dish that the household has least of, and an avoided one only if there's no other. A
// tie goes to a dish that's liked, and then to the most plentiful.
fn Shares.best_dish(self, household: Size) -> Size? {
  require household < @requests.size
  claim if result is none { has_nothing_for(@requests[household], @left) }

  request = @requests[household]
  @available_to(request).min_by(dish => {
    taste = request.tastes[dish]
    repeats = request.held[dish] + @given[household][dish]
    (taste is :avoided, repeats * taste.weight, taste.weight, -@left[dish])
  })
}

fn Shares.available_to(self, request: Request) -> List<Size> {
  claim if result.is_empty() { has_nothing_for(request, @left) }

  var dishes = List<Size>()
  for dish, count in @left {
    if count > 0 and request.allows(dish) { dishes.push(dish) }
  }

  dishes
}

// All that this household can eat has been given out. Searches, breadth first, for others who could
// give up such a meal and have something else instead.
//
// A dish from which no trades lead to any stock stays that way, since the stock only falls. So
// `is_dead_end` remembers those, and a shortage doesn't cost a whole search for each household.
fn Shares.find_trades(self, request: Request, edit is_dead_end: List<Bool>) -> Source? {
  var search = Search { is_seen: is_dead_end, taken_in: List.filled(@left.size, none) }
  search.reach(request, none)
  while search.queue.pop_front() is some(dish) {
    for household, row in @given {
      if row[dish] == 0 or not search.asked.add(household) { continue }
      search.reach(@requests[household], Trade { household, gives_up: dish })
      if @best_dish(household) is some(other) { return search.source(other) }
    }
  }

  is_dead_end = search.is_seen
  none
}

type Search {
  is_seen: List<Bool>,
  taken_in: List<Trade?>,  // For each dish, the trade that would accept it, if it needs one.
  queue: Deque<Size> = Deque(),
  asked: Set<Size> = Set(),
}

fn Search.reach(edit self, request: Request, trade: Trade?) {
  for dish in 0..@is_seen.size {
    if @is_seen[dish] or not request.allows(dish) { continue }
    @is_seen[dish] = true
    @taken_in[dish] = trade
    @queue.push_back(dish)
  }
}

fn Search.source(self, dish: Size) -> Source {
  var source = Source { dish }, offered = dish
  while @taken_in[offered] is some(trade) {
    source.trades.push(trade)
    offered = trade.gives_up
  }

  source
}

// ## What a shortage reaches

fn Shares.is_short(self, household: Size) -> Bool {
  @given[household].sum() < @requests[household].count
}

// The household would take another meal: it's short, or could give up one of the marked dishes.
fn Shares.would_take_more(self, household: Size, is_marked: [Bool]) -> Bool {
  if @is_short(household) { return true }
  for dish, marked in is_marked {
    if marked and @requests[household].held[dish] + @given[household][dish] > 0 { return true }
  }

  false
}

// Marks each dish of which one more meal would feed someone who's short, directly or by trades.
// Here a household may also trade what its request says that it holds.
pub fn Shares.scarce_dishes(self) -> List<Bool> {
  claim result.size == @stock.size
  claim every household in 0..@requests.size {
    every dish in 0..@stock.size {
      if @given[household].sum() < @requests[household].count
          and @requests[household].allows(dish) {
        result[dish]
      }
    }
  }

  claim if every at in 0..@requests.size { @given[at].sum() == @requests[at].count } {
    every is_scarce in result { not is_scarce }
  }

  var is_scarce = List.filled(@stock.size, false)
  loop {
    before = copy is_scarce
    for household, request in @requests {
      if not @would_take_more(household, before) { continue }
      for dish in 0..@stock.size {
        if request.allows(dish) { is_scarce[dish] = true }
      }
    }

    if is_scarce == before { return is_scarce }
  }
}
