// The email that gives a member their development time, which is final once their session begins.
// state_quote_emails.stet decides when it's owed, and booking_mail.stet sends it.
import json { Json }
import server/jobs
import server/saved_state { Tx }
import ./bath { Session }

// What one email says. It's both the job that sends it, and the record that it has been queued.
pub data QuoteEmail {
  booking_id: Text,
  member_id: Text,
  start: Moment,
  end: Moment,
  bath: Int,
  development_seconds: Int,
}

pub QuoteEmail is Json { is_saved = true }

pub data QuoteOutbox {}

pub QuoteOutbox is jobs.Queue {
  name = "quotes"
  Value = QuoteEmail
}

pub fn email_for(bath_number: Int, session: Session) -> QuoteEmail {
  booking = session.booking
  QuoteEmail {
    booking_id: booking.id,
    member_id: booking.member_id,
    start: booking.start,
    end: booking.end(),
    bath: bath_number,
    development_seconds: session.development_seconds,
  }
}

// Whether `email` says what the ledger keeps. It doesn't use `email_for`, which it checks.
pub spec fn tells_of(email: QuoteEmail, bath_number: Int, session: Session) -> Bool {
  booking = session.booking
  (email.booking_id, email.member_id) == (booking.id, booking.member_id)
    and (email.start, email.end) == (booking.start, booking.start + booking.minutes * 1m)
    and (email.bath, email.development_seconds) == (bath_number, session.development_seconds)
}

// A claim can't read the value that's given to `add`, so the claims about these name this call.
pub fn post(edit tx: Tx, email: QuoteEmail) {
  claim jobs.Queue.add<QuoteOutbox>.calls.size == 1

  QuoteOutbox {}.add(edit tx, email.member_id, email)
}
