// The lemmas that state.stet's claims need.
part of state

// Numbers that rise, and are just those from `first` up to `end`, are all of those in order.
proof fn count_up(numbers: [Int], first: Int, end: Int) {
  require first <= end
  require every i in 0..numbers.size {
    every j in 0..i { numbers[j] < numbers[i] }
  }

  require every number in numbers { first <= number < end }
  require every number in first..end { numbers.has(number) }
  claim numbers.size == end - first and every i in 0..numbers.size { numbers[i] == first + i }
  decreases end - first

  if first < end {
    prove numbers.has(end - 1)
    spec rest = numbers[..numbers.size - 1]
    prove numbers[numbers.size - 1] == end - 1
    prove every number in first..end - 1 { rest.has(number) } by { prove numbers.has(number) }
    count_up(rest, first, end - 1)
  } else {
    prove numbers.size == 0 or first <= numbers[0] < end
  }
}

// A walk that has each row from `first` on, in order, has the rest of the baths.
proof fn rows_from(state: State, baths: [Bath], first: Int, rows: [(Int, Bath)]) {
  spec numbers = rows.map(row => row.0)

  require state.has_rows(baths), 1 <= first <= baths.size + 1
  require every i in 0..rows.size {
    every j in 0..i { rows[j].0 < rows[i].0 }
  }

  require every (number, bath) in rows { first <= number and state.baths.row(number) == some(bath) }
  require every number: Int {
    if first <= number and state.baths.row(number) is not none { numbers.has(number) }
  }

  claim rows.map(row => row.1) == baths[first - 1..]

  prove every number in first..baths.size + 1 { numbers.has(number) } by {
    prove state.baths.row(number) is not none
  }

  prove every i in 0..rows.size { first <= numbers[i] <= baths.size } by {
    prove state.baths.row(rows[i].0) == some(rows[i].1)
  }

  count_up(numbers, first, baths.size + 1)
  prove every i in 0..rows.size { rows[i].1 == baths[first - 1 + i] } by {
    prove numbers[i] == first + i
    prove state.baths.row(first + i) == some(rows[i].1)
  }
}

// `waiting` takes each bath's bookings before it filters them.
proof fn board_bookings(board: [(Int, Bath)], now: Moment) {
  claim board
      .flat_map(((_, bath)) => bath.sessions.map(session => session.booking))
      .filter(booking => not booking.has_begun(now))
    == bookings_of(upcoming(board.map(row => row.1), now))

  if board.last() is some((_, last)) {
    spec rest = board[..board.size - 1]
    board_bookings(rest, now)
    prove board == rest + [board[board.size - 1]]
    prove board.map(row => row.1) == rest.map(row => row.1) + [last]
    upcoming_joins(rest.map(row => row.1), [last], now)
    session_bookings(last.sessions, now)
  }
}

proof fn session_bookings(sessions: [Session], now: Moment) {
  claim sessions.map(session => session.booking).filter(booking => not booking.has_begun(now))
    == bookings_of(sessions.filter(session => now < session.booking.start))
}
