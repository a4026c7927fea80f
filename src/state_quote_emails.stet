// Decides when a member is owed the email with their development time, and records that it's
// queued.
part of state

// The quote for the session that has the room at `moment`, if one does.
pub fn State.quote_at(self, moment: Moment) -> Quote? {
  claim if result is some(quote) {
    quote.start <= moment < quote.end
      and @baths.row(quote.bath) is some(bath)
      and any session in bath.sessions { quotes.tells_of(quote, quote.bath, session) }
  }

  claim if @is_valid() {
    every i in 0..@ledger().size {
      every session in @ledger()[i].sessions {
        if session.booking.start <= moment < session.booking.end() {
          result is some(quote) and quotes.tells_of(quote, i + 1, session)
        }
      }
    }
  }

  number = @current_number(moment)
  proof if @is_valid() { only_tank_is_in_use(self, number, moment) }
  bath = try @baths.get(number)

  // Without this, the search for the proof is long.
  proof timeline.one_session_at_a_time(bath, moment)
  session = try bath.sessions.first_where(each => each.booking.start <= moment < each.booking.end())
  quotes.quote_for(number, session)
}

// Queues the email for the session that's under way, unless it has had one. It only gets another if
// the clock has been set back, and it has changed before beginning again.
pub fn State.announce_quote(edit self, edit tx: Tx) {
  spec was = old self
  spec under_way = was.quote_at(old tx.now)
  spec is_owed = under_way is some(quote) and was.quoted.row(quote.booking_id) != under_way

  claim quotes.post.calls.size == if is_owed { 1 } else { 0 }
  claim before quotes.post(_, posted) { under_way == some(posted) }
  claim every id: Text {
    @quoted.row(id)
      == if under_way?.booking_id == some(id) { under_way } else { was.quoted.row(id) }
  }

  quote = @quote_at(tx.now) else return
  if @quoted.get(quote.booking_id) == some(quote) { return }
  @quoted.put(quote.booking_id, quote)
  quotes.post(edit tx, quote)
}
