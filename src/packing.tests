import ./samples { daily, fish, menu_with, reserve, satay, stew }

// An empty freezer that should have seven daily meals and three in reserve.
fn bare(room: Size = 20, take excludes: List<Text> = []) -> Need {
  Need { excludes, room, daily: Want { target: 7 }, reserve: Want { target: 3 } }
}

fn boxes(needs: [Need], from: menu.Menu) -> List<List<Meals>> {
  pack(needs, from.dishes).map(box => box.lines(from.dishes))
}

test "an excluded dish stays out, even if it's liked and there's no other" {
  need = Need { ..bare(excludes: ["rice"]), likes: [satay] }
  expect boxes([need], menu_with(2, 50, 50)) == [[daily(stew, 2)]]
}

test "a small freezer's room goes to daily meals first" {
  packed = boxes([bare(room: 8), bare(room: 5), bare(room: 0)], menu_with(50, 0, 0))
  expect packed[0] == [daily(stew, 7), reserve(stew, 1)]
  expect packed[1] == [daily(stew, 5)] and packed[2].is_empty()
}

test "the reserves share what the daily meals leave" {
  expect boxes([bare(), bare()], menu_with(13, 0, 0)) == [[daily(stew, 7)], [daily(stew, 6)]]
  expect boxes([bare(), bare()], menu_with(16, 0, 0))
    .all(box => box == [daily(stew, 7), reserve(stew, 1)])
}

test "an urgent box comes first for daily meals, and not for its reserve" {
  needs = [Need { ..bare(), is_urgent: true }, bare(), bare()]
  expect boxes(needs, menu_with(13, 0, 0)) == [[daily(stew, 7)], [daily(stew, 3)], [daily(stew, 3)]]
  expect boxes(needs, menu_with(24, 0, 0)).all(box => box == [daily(stew, 7), reserve(stew, 1)])
}

test "no reserve is packed if it could free a daily meal for someone else" {
  packed = boxes([bare(), bare(excludes: ["cod"])], menu_with(7, 7, 0))
  expect packed == [[daily(fish, 7)], [daily(stew, 7)]]
}

test "a dish that a hungry client can't eat may still be someone's reserve" {
  packed = boxes([bare(), bare(excludes: ["cod"])], menu_with(2, 50, 0))
  expect packed[0] == [daily(fish, 7), reserve(fish, 3)] and packed[1] == [daily(stew, 2)]
}
