// Decides when a member is owed the email with their development time, and records that it's
// queued.
part of state

// The email for the session that has the room at `moment`, if one does.
pub fn State.quote_email_at(self, moment: Moment) -> QuoteEmail? {
  claim if result is some(email) {
    email.start <= moment < email.end
      and @baths.row(email.bath) is some(bath)
      and any session in bath.sessions { quote_emails.tells_of(email, email.bath, session) }
  }

  claim if @is_valid() {
    every i in 0..@ledger().size {
      every session in @ledger()[i].sessions {
        if session.booking.start <= moment < session.booking.end() {
          result is some(email) and quote_emails.tells_of(email, i + 1, session)
        }
      }
    }
  }

  number = @current_number(moment)
  proof if @is_valid() { only_tank_is_in_use(self, number, moment) }
  bath = try @baths.get(number)

  // Without this, the search for the proof is long.
  proof timeline.one_session_at_a_time(bath, moment)
  session = try bath.sessions.first_where(each => each.booking.start <= moment < each.booking.end())
  quote_emails.email_for(number, session)
}

// Queues the email for the session that's under way, unless it has had one. It only gets another if
// the clock has been set back, and it has changed before beginning again.
pub fn State.announce_quote(edit self, edit tx: Tx) {
  spec was = old self
  spec under_way = was.quote_email_at(old tx.now)
  spec is_owed = under_way is some(email) and was.quoted.row(email.booking_id) != under_way

  claim quote_emails.post.calls.size == if is_owed { 1 } else { 0 }
  claim before quote_emails.post(_, posted) { under_way == some(posted) }
  claim every id: Text {
    @quoted.row(id)
      == if under_way?.booking_id == some(id) { under_way } else { was.quoted.row(id) }
  }

  email = @quote_email_at(tx.now) else return
  if @quoted.get(email.booking_id) == some(email) { return }
  @quoted.put(email.booking_id, email)
  quote_emails.post(edit tx, email)
}
