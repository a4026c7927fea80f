import ./samples { at, booking, recipe }

test "a bath leaves the board when the next one's mixing begins" {
  var state = State {}
  for number in 1..=3 { state.baths.insert(number, Bath(recipe, at(number * 100))) }

  expect state.board(at(0)).map(row => row.0) == [1, 2, 3]
  expect state.board(at(199)).map(row => row.0) == [1, 2, 3]
  expect state.board(at(200)).map(row => row.0) == [2, 3]
  expect state.board(at(9_000)).map(row => row.0) == [3]
}

// Books a minute for one sheet.
fn book_sheet(edit state: State, edit tx: Tx, minute: Int) {
  _ = state.book(edit tx, at(minute), 1, Film { sheets_4x5: 1 })
}

test "a member may have 100 bookings to come, and those that have begun don't count" {
  var state = State {}, tx = saved_state.fake_tx("ann", at(0))
  for i in 1..=100 { book_sheet(edit state, edit tx, i * 100) }
  expect book_sheet(edit state, edit tx, 20_000) fails e and e.code == "too_many_bookings"

  tx = saved_state.fake_tx("ann", at(100))
  book_sheet(edit state, edit tx, 20_000)
}

test "the board takes 5,000 bookings to come" {
  waiting = List.filled(5_000, booking("ann", 100, rolls: 1))
  check_quotas(waiting[1..], "bo")
  expect check_quotas(waiting, "bo") fails e and e.code == "board_full"
}
