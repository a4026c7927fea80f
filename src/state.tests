import ./samples { at, recipe }

test "a bath leaves the board when the next one's mixing begins" {
  var state = State {}
  for number in 1..=3 { state.baths.insert(number, Bath(recipe, at(number * 100))) }

  expect state.board(at(0)).map(row => row.0) == [1, 2, 3]
  expect state.board(at(199)).map(row => row.0) == [1, 2, 3]
  expect state.board(at(200)).map(row => row.0) == [2, 3]
  expect state.board(at(9_000)).map(row => row.0) == [3]
}
