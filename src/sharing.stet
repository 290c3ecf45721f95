// Shares a stock of meals among households. Here a dish is its position in the stock, and a
// household is the position of its request.

// A household gets about twice as many of a dish that has half the weight.
pub table Taste | weight: Int {
  liked         | 1
  neutral       | 2
  avoided       | 2
  excluded      | 2
}

// `tastes` and `held` have an item for each dish. `held` is what the household already has, and
// `count` is how many more it should get.
pub data Request { tastes: List<Taste>, held: List<Size>, count: Size }

pub fn Request.allows(self, dish: Int) -> Bool {
  @tastes.get(dish) is some(taste) and taste is not :excluded
}

// `given[household][dish]` is a number of meals, and `left[dish]` is what remains in stock.
pub data Shares { given: List<List<Size>>, left: List<Size> }

// Meals go out in rounds, each of which brings every household up to the same fraction of its need.
// So a shortage is spread evenly, and the barest freezers come first. There's a round for each meal
// of the largest weekly plan.
const rounds = 21

// How many meals the household should have been given by the end of a round.
fn Request.quota(self, round: Int) -> Int {
  @count - (@held.sum() + @count) * (rounds - round) / rounds
}

pub fn share(requests: [Request], stock: [Size]) -> Shares {
  var shares = Shares {
    given: List.filled(requests.size, List.filled(stock.size, Size(0))),
    left: copy stock,
  }

  for round in 1..rounds + 1 {
    for household, request in requests { shares.fill(requests, household, request.quota(round)) }
  }

  shares
}

fn Shares.fill(edit self, requests: [Request], household: Size, quota: Int) {
  while @given[household].sum() < quota {
    dish = @best_dish(requests[household], household) else return
    @left[dish] -= 1
    @given[household][dish] += 1
  }
}

// Picks the dish that the household has least of, and an avoided one only if there's no other. A
// tie goes to a dish that's liked, and then to the most plentiful.
fn Shares.best_dish(self, request: Request, household: Size) -> Size? {
  @available_to(request).min_by(dish => {
    taste = request.tastes[dish]
    repeats = request.held[dish] + @given[household][dish]
    (taste is :avoided, repeats * taste.weight, taste.weight, -@left[dish])
  })
}

fn Shares.available_to(self, request: Request) -> List<Size> {
  var dishes = List<Size>()
  for dish, count in @left {
    if count > 0 and request.allows(dish) { dishes.push(dish) }
  }

  dishes
}
