// Proves that no page of bookings or baths shows who made someone else's booking, or what its id
// is. Nothing here runs.
import ./bath { Bath, Session }
import ./board { bath_view, board_view }
import ./bookings { booking_list, listed_in }
import ./state { State }

// Whether two sessions are the same, except perhaps for the member and the id of someone else's.
spec fn sessions_match(one: Session, other: Session, viewer_id: Str) -> Bool {
  (a, b) = (one.booking, other.booking)
  if a.member_id == viewer_id or b.member_id == viewer_id { return one == other }
  (a.start, a.minutes, a.film, a.reported_film, one.development_seconds)
    == (b.start, b.minutes, b.film, b.reported_film, other.development_seconds)
}

spec fn baths_match(one: Bath, other: Bath, viewer_id: Str) -> Bool {
  (one.recipe, one.mixing, one.charged) == (other.recipe, other.mixing, other.charged)
    and one.discarded_at == other.discarded_at
    and one.sessions.size == other.sessions.size
    and every i in 0..one.sessions.size {
      sessions_match(one.sessions[i], other.sessions[i], viewer_id)
    }
}

spec fn ledgers_match(one: State, other: State, viewer_id: Str) -> Bool {
  one.is_valid()
    and other.is_valid()
    and one.ledger().size == other.ledger().size
    and every i in 0..one.ledger().size {
      baths_match(one.ledger()[i], other.ledger()[i], viewer_id)
    }
}

// Each bath in GET /baths. A proof doesn't know which baths are on which page.
pub proof fn bath_hides_members(number: Int, one: Bath, other: Bath, viewer_id: Str) {
  require baths_match(one, other, viewer_id)
  claim bath_view(number, one, viewer_id) == bath_view(number, other, viewer_id)
}

proof fn boards_match(one: State, other: State, viewer_id: Str, now: Moment) {
  require ledgers_match(one, other, viewer_id)

  spec (ones, others) = (one.board(now), other.board(now))
  claim ones.size == others.size and every i in 0..ones.size {
    ones[i].0 == others[i].0 and baths_match(ones[i].1, others[i].1, viewer_id)
  }
}

// GET /board
pub proof fn board_hides_members(one: State, other: State, viewer_id: Str, now: Moment) {
  require ledgers_match(one, other, viewer_id)
  claim board_view(one, viewer_id, now) == board_view(other, viewer_id, now)

  boards_match(one, other, viewer_id, now)
}

// GET /bookings
pub proof fn list_hides_members(one: State, other: State, viewer_id: Str, now: Moment) {
  require ledgers_match(one, other, viewer_id)
  claim booking_list(one, viewer_id, now) == booking_list(other, viewer_id, now)

  boards_match(one, other, viewer_id, now)

  spec (ones, others) = (one.board(now), other.board(now))
  prove every i in 0..ones.size {
    listed_in(ones[i].0, ones[i].1, viewer_id, now)
      == listed_in(others[i].0, others[i].1, viewer_id, now)
  } by {
    own_sessions_match(ones[i].1.sessions, others[i].1.sessions, viewer_id, now)
  }

  flat_map_same(
    ones,
    ((number, bath)) => listed_in(number, bath, viewer_id, now),
    others,
    ((number, bath)) => listed_in(number, bath, viewer_id, now),
  )
}

proof fn own_sessions_match(ones: [Session], others: [Session], viewer_id: Str, now: Moment) {
  require ones.size == others.size
  require every i in 0..ones.size { sessions_match(ones[i], others[i], viewer_id) }

  claim ones.filter(each => each.booking.member_id == viewer_id and now < each.booking.end())
    == others.filter(each => each.booking.member_id == viewer_id and now < each.booking.end())

  if ones.size > 0 {
    own_sessions_match(ones[..ones.size - 1], others[..ones.size - 1], viewer_id, now)
  }
}
