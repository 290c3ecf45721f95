fn checked(day: Day, eaten: Int, expected: Int) -> Mark {
  Mark { day, totals: Totals { eaten, expected }, is_check: true }
}

fn visited(day: Day, eaten: Int, expected: Int) -> Mark {
  Mark { ..checked(day, eaten, expected), is_check: false }
}

fn ate(eaten: Size, of: Size) -> Reading { Reading { since: 0, until: of, eaten, expected: of } }

expect latest_reading([checked(0, 0, 0), checked(4, 0, 4)]) is none
expect latest_reading([checked(0, 0, 0), checked(5, -2, 5)]) == ate(0, of: 5)

test "daily checks are judged together" {
  marks = List.filled_by(9, day => checked(day, 0, day))
  expect latest_reading(marks) == Reading { since: 3, until: 8, eaten: 0, expected: 5 }
}

test "a discard is judged over two weeks, and a check since the last one" {
  earlier: List<Mark> = [checked(0, 0, 0), visited(70, 70, 70), visited(77, 77, 77)]
  expect latest_reading(earlier + [visited(84, 77, 84)])?.since == 70
  expect latest_reading(earlier + [checked(84, 77, 84)])?.since == 0
}

test "much less is half of the plan, or a week's meals uneaten" {
  expect ate(7, of: 14).is_much_less(7) and not ate(8, of: 14).is_much_less(7)
  expect ate(4, of: 9).is_much_less(9) and not ate(5, of: 9).is_much_less(9)
  expect ate(173, of: 180).is_much_less(7) and not ate(174, of: 180).is_much_less(7)
}

test "a plan of under five meals needs more than a week's uneaten" {
  expect ate(15, of: 20).is_much_less(5) and not ate(16, of: 20).is_much_less(5)
  expect ate(15, of: 20).is_much_less(4) and not ate(16, of: 20).is_much_less(4)
}

test "the assumed pace is from half of the plan to all of it" {
  expect ate(0, of: 8).pace() == 50 and ate(6, of: 8).pace() == 75 and ate(9, of: 8).pace() == 100
}
