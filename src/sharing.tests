fn asks(count: Size, take tastes: List<Taste>, take held: List<Size> = []) -> Request {
  held.grow_to(tastes.size, 0)
  Request { tastes, held, count }
}

test "a box is varied, counting what's already in the freezer" {
  request = asks(7, [:neutral, :neutral, :neutral], held: [2])
  expect share([request], [50, 50, 50]).given == [[1, 3, 3]]
}

test "a liked dish comes twice as often, and an avoided one only as a last resort" {
  request = asks(6, [:liked, :neutral, :avoided, :excluded])
  expect share([request], [9, 9, 9, 9]).given == [[4, 2, 0, 0]]
  expect share([request], [1, 2, 2, 9]).given == [[1, 2, 2, 0]]
}

test "a shortage is spread evenly, and the barest freezer comes first" {
  requests = [asks(3, [:neutral], held: [4]), asks(7, [:neutral]), asks(14, [:neutral])]
  expect share(requests, [9]).given == [[0], [3], [6]]
  expect share(requests, [16]).given == [[1], [5], [10]]
}

expect share([], [3]).left == [3]
expect share([asks(7, [])], []).given[0].is_empty()
