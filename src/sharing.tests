fn asks(count: Size, take tastes: List<Taste>, take held: List<Size> = []) -> Request {
  held.grow_to(tastes.size, 0)
  Request { tastes, held, count }
}

test "a box is varied, counting what's already in the freezer" {
  request = asks(7, [:neutral, :neutral, :neutral], held: [2])
  expect share([request], [50, 50, 50]).given == [[1, 3, 3]]
}

test "a liked dish comes twice as often, and an avoided one only as a last resort" {
  request = asks(6, [:liked, :neutral, :avoided, :excluded])
  expect share([request], [9, 9, 9, 9]).given == [[4, 2, 0, 0]]
  expect share([request], [1, 2, 2, 9]).given == [[1, 2, 2, 0]]
}

test "a shortage is spread evenly, and the barest freezer comes first" {
  requests = [asks(3, [:neutral], held: [4]), asks(7, [:neutral]), asks(14, [:neutral])]
  expect share(requests, [9]).given == [[0], [3], [6]]
  expect share(requests, [16]).given == [[1], [5], [10]]
}

expect share([], [3]).left == [3]
expect share([asks(7, [])], []).given[0].is_empty()

test "households trade along a chain, so that the most restricted one is fed" {
  requests = [
    asks(1, [:liked, :neutral, :excluded]),
    asks(1, [:excluded, :liked, :neutral]),
    asks(1, [:neutral, :excluded, :excluded]),
  ]
  expect share(requests, [1, 1, 1]).given == [[0, 1, 0], [0, 0, 1], [1, 0, 0]]
}

test "a household that trades isn't handed a dish that it avoids while there's another" {
  requests = [asks(1, [:liked, :avoided, :neutral]), asks(1, [:neutral, :excluded, :excluded])]
  expect share(requests, [1, 5, 5]).given == [[0, 0, 1], [1, 0, 0]]
}

type Few = Int where 0 <= it <= 5
data Sample { count: Few, held: Few, can_eat: [Bool; 4] }

// The most meals that any sharing could hand out. Whichever dishes are picked, it's no more than
// their stock plus the requests of all who can eat another, and the least such bound is exact.
fn most_possible(samples: [Sample], stock: [Int]) -> Int {
  bounds = List.filled_by(16, picked => {
    (inside, outside) = (
      [0, 1, 2, 3].filter(dish => ((picked >> dish) & 1) == 1),
      [0, 1, 2, 3].filter(dish => ((picked >> dish) & 1) == 0),
    )
    others = samples.filter(sample => outside.any(dish => sample.can_eat[dish]))
    inside.sum(dish => stock[dish]) + others.sum(sample => sample.count)
  })

  bounds.sorted()[0]
}

fn Sample.request(self, take held: List<Size>) -> Request {
  asks(@count, @can_eat.map(can => if can { Taste.neutral } else { Taste.excluded }), held)
}

test "no other sharing hands out more meals" (samples: [Sample; 5], stock: [Few; 4]) {
  requests = samples.map(sample => sample.request([sample.held]))
  shares = share(requests, stock.map(count => Size(count)))
  expect shares.given.sum(row => row.sum())
    == most_possible(samples, stock.map(count => Int(count)))
}

test "urgent requests get as many meals as they would alone, and as many go out in all" (
  samples: [Sample; 5],
  is_urgent: [Bool; 5],
  counts: [Few; 4],
) {
  requests = List.filled_by(5, at => {
    Request { ..samples[at].request([samples[at].held]), is_urgent: is_urgent[at] }
  })

  stock = counts.map(count => Size(count))
  totals = share(requests, stock).given.map(row => row.sum())
  expect totals.sum() == most_possible(samples, counts.map(count => Int(count)))

  urgent = [0, 1, 2, 3, 4].filter(at => is_urgent[at])
  alone = share(urgent.map(at => Request { ..requests[at], is_urgent: false }), stock)
  expect urgent.map(at => totals[at]) == alone.given.map(row => row.sum())
}

test "a dish is scarce just if more of it would feed someone" (
  samples: [Sample; 5],
  stock: [Few; 4],
) {
  shares = share(samples.map(sample => sample.request([])), stock.map(count => Size(count)))
  for dish, is_scarce in shares.scarce_dishes() {
    more = List.filled_by(4, at => Int(stock[at]) + if at == dish { 1 } else { 0 })
    expect is_scarce == (most_possible(samples, more) > shares.given.sum(row => row.sum()))
  }
}

test "a shortage reaches a dish through a meal that someone already holds" {
  requests = [
    asks(0, [:neutral, :neutral, :excluded], held: [1]),
    asks(1, [:neutral, :excluded, :excluded]),
  ]
  expect share(requests, [0, 5, 5]).scarce_dishes() == [true, true, false]
}
