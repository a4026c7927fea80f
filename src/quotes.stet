// The email that gives a member their development time, which is final once their session begins.
// state.stet decides when it's owed, and notice_mail.stet sends it.
import json { Json }
import server/jobs
import server/saved_state { Tx }
import ./bath { Session }

pub data Quote {
  booking_id: Text,
  member_id: Text,
  start: Moment,
  end: Moment,
  bath: Int,
  development_seconds: Int,
}

pub Quote is Json { is_saved = true }

pub data Outbox {}

pub Outbox is jobs.Queue {
  name = "quotes"
  Value = Quote
}

pub fn quote_for(bath_number: Int, session: Session) -> Quote {
  booking = session.booking
  Quote {
    booking_id: booking.id,
    member_id: booking.member_id,
    start: booking.start,
    end: booking.end(),
    bath: bath_number,
    development_seconds: session.development_seconds,
  }
}

// Whether `quote` says what the ledger keeps. It doesn't use `quote_for`, which it checks.
pub spec fn tells_of(quote: Quote, bath_number: Int, session: Session) -> Bool {
  booking = session.booking
  (quote.booking_id, quote.member_id) == (booking.id, booking.member_id)
    and (quote.start, quote.end) == (booking.start, booking.start + booking.minutes * 1m)
    and (quote.bath, quote.development_seconds) == (bath_number, session.development_seconds)
}

// A claim can't read the value that's given to `add`, so the claims about these name this call.
pub fn post(edit tx: Tx, quote: Quote) {
  claim jobs.Queue.add<Outbox>.calls.size == 1

  Outbox {}.add(edit tx, quote.member_id, quote)
}
