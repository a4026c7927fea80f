// What claims say about a run of baths, be it a plan or the whole ledger. Nothing here runs.
import ./bath { Bath, Booking, Session, periods_are_in_turn, periods_of }

// A bath isn't mixed until the one before it is finished with.
pub spec fn are_in_turn(baths: [Bath]) -> Bool {
  every i in 1..baths.size { baths[i - 1].end() <= baths[i].mixing.start }
}

pub spec fn sessions_of(baths: [Bath]) -> [Session] { baths.flat_map(bath => bath.sessions) }

// The sessions that have yet to begin, in order.
pub spec fn upcoming(baths: [Bath], now: Moment) -> [Session] {
  sessions_of(baths).filter(session => now < session.booking.start)
}

pub spec fn bookings_of(sessions: [Session]) -> [Booking] {
  sessions.map(session => session.booking)
}

pub proof fn baths_are_in_turn(baths: [Bath], earlier: Int, later: Int) {
  require are_in_turn(baths), 0 <= earlier < later < baths.size
  claim baths[earlier].end() <= baths[later].mixing.start

  if earlier < later - 1 {
    baths_are_in_turn(baths, earlier, later - 1)
    periods_are_in_turn(baths[later - 1], 0, baths[later - 1].sessions.size)
  }
}

// At no moment do two things have the room, be they sessions or mixing periods. They're period `i`
// of bath `a`, and period `j` of bath `b`.
pub proof fn room_is_never_shared(baths: [Bath], moment: Moment, a: Int, i: Int, b: Int, j: Int) {
  require are_in_turn(baths), 0 <= a <= b < baths.size

  spec first = periods_of(baths[a])
  spec second = periods_of(baths[b])

  require 0 <= i < first.size and 0 <= j < second.size and (a < b or i < j)

  claim not (first[i].start <= moment < first[i].end and second[j].start <= moment < second[j].end)

  if a == b {
    periods_are_in_turn(baths[a], i, j)
  } else {
    periods_are_in_turn(baths[a], i, first.size - 1)
    baths_are_in_turn(baths, a, b)
    periods_are_in_turn(baths[b], 0, j)
  }
}

// Once a bath's mixing has begun, all that's in the baths before it is over.
pub proof fn earlier_baths_are_over(baths: [Bath], current: Int, now: Moment) {
  require are_in_turn(baths), 0 <= current < baths.size, baths[current].mixing.start <= now
  claim every i in 0..current { baths[i].end() <= now and baths[i].mixing.start <= now }
  claim upcoming(baths[..current], now).size == 0

  if current > 0 {
    spec previous = baths[current - 1]
    lies_within(previous)
    earlier_baths_are_over(baths, current - 1, now)
    filter_none(previous.sessions, session => now < session.booking.start)
    prove baths[..current] == baths[..current - 1] + [previous]
    upcoming_joins(baths[..current - 1], [previous], now)
  }
}

// A bath's sessions are between its mixing and its end.
pub proof fn lies_within(bath: Bath) {
  claim bath.mixing.end <= bath.end()
  claim every i in 0..bath.sessions.size {
    bath.mixing.end <= bath.sessions[i].booking.start
      and bath.sessions[i].booking.end() <= bath.end()
  } by {
    periods_are_in_turn(bath, 0, i + 1)
    periods_are_in_turn(bath, i + 1, bath.sessions.size)
  }

  periods_are_in_turn(bath, 0, bath.sessions.size)
}

pub proof fn upcoming_joins(earlier: [Bath], later: [Bath], now: Moment) {
  claim upcoming(earlier + later, now) == upcoming(earlier, now) + upcoming(later, now)
}
