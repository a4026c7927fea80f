// What claims say about a run of baths, be it a plan or the whole ledger. Nothing here runs.
import ./bath {
  Amendment, Bath, Booking, Session, is_quote_current, periods_are_in_turn, periods_of, with_report,
}

// A bath isn't mixed until the one before it is finished with.
pub spec fn are_in_turn(baths: [Bath]) -> Bool {
  every i in 1..baths.size { baths[i - 1].end() <= baths[i].mixing.start }
}

pub spec fn sessions_of(baths: [Bath]) -> [Session] { baths.flat_map(bath => bath.sessions) }

// The sessions that have yet to begin, in order.
pub spec fn upcoming(baths: [Bath], now: Moment) -> [Session] {
  sessions_of(baths).filter(session => now < session.booking.start)
}

// Whether each session that has yet to begin is quoted by what's now charged for those before it,
// and is never held far above that.
pub spec fn are_quotes_current(baths: [Bath], now: Moment) -> Bool {
  every bath in baths {
    every i in 0..bath.sessions.size {
      if now < bath.sessions[i].booking.start { is_quote_current(bath.sessions, i, bath.recipe) }
    }
  }
}

pub spec fn bookings_of(sessions: [Session]) -> [Booking] {
  sessions.map(session => session.booking)
}

// Whether `after` is `before`, in the same order, with each booking changed at most by a later
// start.
pub spec fn are_pushed(before: [Booking], after: [Booking]) -> Bool {
  before.size == after.size and every i in 0..before.size {
    before[i].start <= after[i].start and after[i] == Booking { ..before[i], start: after[i].start }
  }
}

pub spec fn begun_in(bath: Bath, now: Moment) -> [Session] {
  bath.sessions.filter(session => session.booking.start <= now)
}

// Whether what has begun in `bath` is just what had in `was`, but for the amendment.
pub spec fn has_past_of(bath: Bath, was: Bath, amendment: Amendment, now: Moment) -> Bool {
  bath.recipe == was.recipe
    and bath.mixing == was.mixing
    and bath.discarded_at == (if amendment is :discard { some(now) } else { was.discarded_at })
    and begun_in(bath, now)
      == if amendment is :report(place, film) {
        with_report(begun_in(was, now), place, film)
      } else {
        begun_in(was, now)
      }
}

// Whether the bath at `place` is in the tank or being mixed: it's the last whose mixing has begun.
pub spec fn is_current(baths: [Bath], place: Int, now: Moment) -> Bool {
  0 <= place < baths.size
    and baths[place].mixing.start <= now
    and every i in place + 1..baths.size { now < baths[i].mixing.start }
}

// Whether each bath and session that had begun is as it was, but for the amendment to the bath in
// the tank, and no other is put in the past or discarded.
pub spec fn keeps_past_of(was: [Bath], baths: [Bath], amendment: Amendment, now: Moment) -> Bool {
  every i in 0..max(was.size, baths.size) {
    if i < was.size and was[i].mixing.start <= now {
      its_own: Amendment = if is_current(was, i, now) { amendment } else { :nothing }
      i < baths.size and has_past_of(baths[i], was[i], its_own, now)
    } else {
      i >= baths.size or now <= baths[i].mixing.start and baths[i].discarded_at is none
    }
  }
}

// Whatever the amendment, each session that had begun has the same member, times, booked film, bath
// and quote. Its charge can only change if it's in the tank, and is the one that's reported on.
pub proof fn amendment_moves_nothing(
  was: [Bath],
  baths: [Bath],
  amendment: Amendment,
  now: Moment,
  place: Int,
) {
  require keeps_past_of(was, baths, amendment, now)
  require 0 <= place < was.size and was[place].mixing.start <= now

  spec before = begun_in(was[place], now)
  claim place < baths.size and baths[place].mixing == was[place].mixing
  claim begun_in(baths[place], now).size == before.size and every i in 0..before.size {
    spec after = begun_in(baths[place], now)[i]
    after.development_seconds == before[i].development_seconds
      and Booking { ..after.booking, reported_film: none }
        == Booking { ..before[i].booking, reported_film: none }
      and (after == before[i]
        or amendment is :report(reported, _) and i == reported and is_current(was, place, now))
  }
}

// Whether `in_tank` is the last bath whose mixing has begun, amended, with just the sessions that
// have, and `over` baths came before it. It's none if no mixing has begun.
pub spec fn is_in_tank(
  in_tank: Bath?,
  baths: [Bath],
  over: Int,
  amendment: Amendment,
  now: Moment,
) -> Bool {
  if in_tank is some(bath) {
    is_current(baths, over, now)
      and has_past_of(bath, baths[over], amendment, now)
      and bath.sessions == begun_in(bath, now)
  } else {
    over == 0 and every i in 0..baths.size { now < baths[i].mixing.start }
  }
}

pub proof fn baths_are_in_turn(baths: [Bath], earlier: Int, later: Int) {
  require are_in_turn(baths), 0 <= earlier < later < baths.size
  claim baths[earlier].end() <= baths[later].mixing.start

  if earlier < later - 1 {
    baths_are_in_turn(baths, earlier, later - 1)
    periods_are_in_turn(baths[later - 1], 0, baths[later - 1].sessions.size)
  }
}

// At no moment do two things have the room, be they sessions or mixing periods. They're period `i`
// of bath `a`, and period `j` of bath `b`.
pub proof fn room_is_never_shared(baths: [Bath], moment: Moment, a: Int, i: Int, b: Int, j: Int) {
  require are_in_turn(baths), 0 <= a <= b < baths.size

  spec first = periods_of(baths[a])
  spec second = periods_of(baths[b])

  require 0 <= i < first.size and 0 <= j < second.size and (a < b or i < j)

  claim not (first[i].start <= moment < first[i].end and second[j].start <= moment < second[j].end)

  if a == b {
    periods_are_in_turn(baths[a], i, j)
  } else {
    periods_are_in_turn(baths[a], i, first.size - 1)
    baths_are_in_turn(baths, a, b)
  }
}

// Once a bath's mixing has begun, all that's in the baths before it is over.
pub proof fn earlier_baths_are_over(baths: [Bath], current: Int, now: Moment) {
  require are_in_turn(baths), 0 <= current < baths.size, baths[current].mixing.start <= now
  claim every i in 0..current { baths[i].end() <= now and baths[i].mixing.start <= now }
  claim upcoming(baths[..current], now).size == 0

  if current > 0 {
    spec previous = baths[current - 1]
    earlier_baths_are_over(baths, current - 1, now)
    filter_none(previous.sessions, session => now < session.booking.start)
  }
}

// A bath's sessions are between its mixing and its end.
pub proof fn lies_within(bath: Bath) {
  claim bath.mixing.end <= bath.end()
  claim every i in 0..bath.sessions.size {
    bath.mixing.end <= bath.sessions[i].booking.start
      and bath.sessions[i].booking.end() <= bath.end()
  }
}

pub proof fn one_session_at_a_time(bath: Bath, moment: Moment) {
  claim every i in 0..bath.sessions.size {
    every j in 0..i {
      bath.sessions[j].booking.end() <= moment or moment < bath.sessions[i].booking.start
    }
  }
}

pub proof fn upcoming_joins(earlier: [Bath], later: [Bath], now: Moment) {
  claim upcoming(earlier + later, now) == upcoming(earlier, now) + upcoming(later, now)
}

pub spec fn are_in_order(sessions: [Session]) -> Bool {
  every i in 0..sessions.size {
    every j in 0..i { sessions[j].booking.end() <= sessions[i].booking.start }
  }
}

proof fn sessions_are_in_order(baths: [Bath]) {
  require are_in_turn(baths)
  claim are_in_order(sessions_of(baths))
  claim if baths.last() is some(last) {
    every session in sessions_of(baths) { session.booking.end() <= last.end() }
  }

  if baths.last() is some(last) {
    spec rest = baths[..baths.size - 1]
    sessions_are_in_order(rest)
  }
}

pub proof fn upcoming_is_in_order(baths: [Bath], now: Moment) {
  require are_in_turn(baths)
  claim are_in_order(upcoming(baths, now))

  sessions_are_in_order(baths)
}
