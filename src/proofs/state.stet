// The lemmas that state.stet's claims need.
part of state

// Numbers that rise, and are just those from `first` up to `end`, are all of those in order.
proof fn count_up(numbers: [Int], first: Int, end: Int) {
  require first <= end
  require every i in 0..numbers.size {
    every j in 0..i { numbers[j] < numbers[i] }
  }

  require every number in numbers { first <= number < end }
  require every number in first..end { numbers.has(number) }
  claim numbers.size == end - first and every i in 0..numbers.size { numbers[i] == first + i }
  decreases end - first

  if first < end {
    spec rest = numbers[..numbers.size - 1]
    count_up(rest, first, end - 1)
  }
}

// A walk that has each row from `first` on, in order, has the rest of the baths.
proof fn rows_from(state: State, baths: [Bath], first: Int, rows: [(Int, Bath)]) {
  spec numbers = rows.map(row => row.0)

  require state.has_rows(baths), 1 <= first <= baths.size + 1
  require every i in 0..rows.size {
    every j in 0..i { rows[j].0 < rows[i].0 }
  }

  require every (number, bath) in rows { first <= number and state.baths.row(number) == some(bath) }
  require every number: Int {
    if first <= number and state.baths.row(number) is not none { numbers.has(number) }
  }

  claim rows.map(row => row.1) == baths[first - 1..]
  claim every i in 0..rows.size { rows[i].0 == first + i }

  count_up(numbers, first, baths.size + 1)
}

proof fn ledger_is(state: State, baths: [Bath]) {
  require state.has_rows(baths)
  claim state.ledger() == baths

  rows_from(state, baths, 1, state.baths.entries())
}

proof fn tank_is_found(state: State, current: Int, in_tank: Bath?, now: Moment) {
  require state.is_valid(), current >= 1
  require every number: Int {
    if number > current and state.baths.row(number) is some(bath) { now < bath.mixing.start }
  }

  require if state.baths.row(current) is some(bath) and bath.mixing.start <= now {
    in_tank is some(so_far)
      and so_far.recipe == bath.recipe
      and so_far.mixing == bath.mixing
      and so_far.discarded_at == bath.discarded_at
      and so_far.sessions == timeline.begun_in(bath, now)
  } else {
    current == 1 and in_tank is none
  }

  claim is_in_tank(in_tank, state.ledger(), current - 1, :nothing, now)

  if in_tank is some(so_far) {
    filter_all(so_far.sessions, session => session.booking.start <= now)
  }
}

// A report moves no session, so those that had begun still have.
proof fn tank_is_amended(
  baths: [Bath],
  over: Int,
  before: Bath?,
  after: Bath?,
  amendment: Amendment,
  now: Moment,
) {
  require is_in_tank(before, baths, over, :nothing, now)
  require if before is some(was) {
    after is some(bath) and is_amended(bath, was, amendment, now)
  } else {
    after is none
  }

  claim is_in_tank(after, baths, over, amendment, now)
}

// What a report may do can be read from the bath in the tank.
proof fn report_is_of_tank(
  state: State,
  over: Int,
  in_tank: Bath?,
  member_id: Str,
  start: Moment,
  film: Film,
  now: Moment,
) {
  require is_in_tank(in_tank, state.ledger(), over, :nothing, now)

  spec so_far = in_tank?.sessions else []
  claim every place in 0..so_far.size {
    state.began_at(place, so_far[place].booking.start, now)
      and if in_tank is some(bath) and takes_report(so_far, bath.recipe, place, film, now) {
        can_amend(state.ledger(), :report(place, film), now)
      }
  }

  claim every is_keeper: Bool {
    state.may_report(member_id, is_keeper, start, film, now)
      == (in_tank is some(bath)
        and may_report_in(so_far, bath.recipe, member_id, is_keeper, start, film, now))
  }
}

// Looking up the start of a session that has begun in the tank finds it, and no other. A
// ChangeTime is short of the last Moment, at which sessions would have no length.
proof fn session_is_found(
  state: State,
  number: Int,
  over: Int,
  in_tank: Bath?,
  start: Moment,
  now: saved_state.ChangeTime,
) {
  require state.is_valid(), is_in_tank(in_tank, state.ledger(), over, :nothing, now)
  require number == 1 or state.baths.row(number) is some(bath) and bath.mixing.start <= start
  require every later: Int {
    if later > number and state.baths.row(later) is some(bath) { start < bath.mixing.start }
  }

  spec so_far = in_tank?.sessions else []
  claim every i in 0..so_far.size {
    if so_far[i].booking.start == start {
      start <= now
        and state.baths.row(number) is some(bath)
        and bath.sessions.find_where(each => each.booking.start == start) is some(place)
        and bath.sessions[place] == so_far[i]
        and so_far.find(so_far[i]) == some(i)
    }
  } by {
    if so_far[i].booking.start == start and in_tank is some(tank) {
      spec bath = state.ledger()[over]
      prove bath.sessions.has(so_far[i])

      // The lookup comes to the bath in the tank, where no other session has that start.
      only_tank_is_in_use(state, number, start)
      timeline.one_session_at_a_time(bath, start)
      timeline.one_session_at_a_time(tank, start)
    }
  }
}

// A plan that starts from the tank can follow the baths that are over.
proof fn plan_fits(
  was: [Bath],
  over: Int,
  in_tank: Bath?,
  amendment: Amendment,
  planned: plan.Plan,
  now: Moment,
) {
  spec placed = planned.placements.map(placement => placement.session)
  spec earlier = in_tank?.sessions else []

  require are_in_turn(was), is_in_tank(in_tank, was, over, amendment, now)
  require sessions_of(planned.baths) == earlier + placed
  require every session in placed { now < session.booking.start }
  require every placement in planned.placements { plan.is_in(placement, planned.baths) }
  require if in_tank is some(bath) {
    planned.baths.size > 0 and plan.carries_on(planned.baths[0], bath)
  }

  require every i in (if in_tank is none { 0 } else { 1 })..planned.baths.size {
    now <= planned.baths[i].mixing.start and planned.baths[i].discarded_at is none
  }

  spec baths = was[..over] + planned.baths
  claim are_in_turn(baths)
  claim keeps_past_of(was, baths, amendment, now)
  claim upcoming(baths, now) == placed
  claim every placement in planned.placements { plan.is_in(placement, baths) }

  filter_none(earlier, session => now < session.booking.start)
  prove upcoming(planned.baths, now) == placed
  if in_tank is some(bath) {
    earlier_baths_are_over(was, over, now)

    // The sessions that the plan adds to the tank are all to come.
    spec sessions = planned.baths[0].sessions
    spec added = sessions[earlier.size..]
    prove planned.baths == [planned.baths[0]] + planned.baths[1..]
    prove sessions_of(planned.baths) == sessions + sessions_of(planned.baths[1..])

    filter_none(added, session => session.booking.start <= now)
  }
}

// The only sessions that a plan doesn't quote are those that have begun.
proof fn plan_is_quoted(
  was: [Bath],
  over: Int,
  in_tank: Bath?,
  amendment: Amendment,
  planned: [Bath],
  now: Moment,
) {
  require are_in_turn(was), is_in_tank(in_tank, was, over, amendment, now)
  require if in_tank is some(bath) { planned.size > 0 and plan.carries_on(planned[0], bath) }
  require plan.are_quoted_afresh(planned, in_tank?.sessions.size else 0)
  claim timeline.are_quotes_current(was[..over] + planned, now)

  if in_tank is not none { earlier_baths_are_over(was, over, now) }
  prove every i in 0..over {
    every session in was[i].sessions { session.booking.start <= now }
  } by {
    timeline.lies_within(was[i])
  }
}

// `waiting` takes each bath's bookings before it filters them.
proof fn board_bookings(board: [(Int, Bath)], now: Moment) {
  claim board
      .flat_map(((_, bath)) => bath.sessions.map(session => session.booking))
      .filter(booking => not booking.has_begun(now))
    == bookings_of(upcoming(board.map(row => row.1), now))

  if board.last() is some((_, last)) {
    spec rest = board[..board.size - 1]
    board_bookings(rest, now)
    prove board.map(row => row.1) == rest.map(row => row.1) + [last]
    session_bookings(last.sessions, now)
  }
}

proof fn session_bookings(sessions: [Session], now: Moment) {
  claim sessions.map(session => session.booking).filter(booking => not booking.has_begun(now))
    == bookings_of(sessions.filter(session => now < session.booking.start))
}

// The baths that have left the board don't have the room at any time to come.
proof fn board_shows_all_use(
  baths: [Bath],
  over: Int,
  board: [(Int, Bath)],
  period: Period,
  now: Moment,
) {
  require are_in_turn(baths), now < period.start
  require over == 0 or 0 < over < baths.size and baths[over].mixing.start <= now
  require board.map(row => row.1) == baths[over..]

  claim (every row in board { leaves_free(row.1, period.start, period.end) })
    == every bath in baths { leaves_free(bath, period.start, period.end) }

  if over > 0 { earlier_baths_are_over(baths, over, now) }
  prove every i in 0..over { leaves_free(baths[i], period.start, period.end) } by {
    timeline.lies_within(baths[i])
  }
}

// A session that's under way is in the last bath whose mixing has begun.
proof fn only_tank_is_in_use(state: State, current: Int, now: Moment) {
  spec baths = state.ledger()

  require state.is_valid()
  require current == 1 or state.baths.row(current) is some(bath) and bath.mixing.start <= now
  require every number: Int {
    if number > current and state.baths.row(number) is some(bath) { now < bath.mixing.start }
  }

  claim every i in 0..baths.size {
    every session in baths[i].sessions {
      if session.booking.start <= now < session.booking.end() { i == current - 1 }
    }
  } by {
    if current > 1 { earlier_baths_are_over(baths, current - 1, now) }
    timeline.lies_within(baths[i])
  }
}
