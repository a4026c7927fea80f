// The terms that the claims about the stored ledger use. Nothing here runs.
part of state

// Every stored bath, in order.
pub spec fn State.ledger(self) -> [Bath] { @baths.entries().map(row => row.1) }

// Whether the stored baths are just these, numbered from 1.
spec fn State.has_rows(self, baths: [Bath]) -> Bool {
  baths.size < Int.max_value() and every number: Int {
    @baths.row(number) == if 1 <= number <= baths.size { some(baths[number - 1]) } else { none }
  }
}

// The claims about changes start from a valid ledger. A new one is valid, and each change is
// proved, and checked as it's saved, to keep it so.
pub spec fn State.is_valid(self) -> Bool { @has_rows(@ledger()) and are_in_turn(@ledger()) }

pub proof fn new_ledger_is_valid() { claim State {}.is_valid() }

// Every booking in the whole ledger that has yet to begin, in order.
spec fn State.to_come(self, now: Moment) -> [Booking] { bookings_of(upcoming(@ledger(), now)) }

// Every change leaves this true of the bookings to come, so only a clock that's set back can undo
// it.
spec fn all_fit(bookings: [Booking], recipe: Recipe) -> Bool {
  bookings.all(booking => booking.area() <= recipe.capacity)
}

// ## Changes

// Whether the sessions to come are just those of `placements`, each in the bath that it says.
spec fn State.shows(self, placements: [plan.Placement], now: Moment) -> Bool {
  upcoming(@ledger(), now) == placements.map(placement => placement.session)
    and every placement in placements { plan.is_in(placement, @ledger()) }
}

// Whether the bookings to come are just those `wanted`, in order, changed at most by a later start,
// and one set of emails has been queued, for the differences between the two.
spec fn State.has_scheduled(self, wanted: [Booking], now: Moment) -> Bool {
  are_pushed(wanted, @to_come(now))
    and notices.queue.calls.size == 1
    and any notices.queue(_, placements) returned _ {
      @shows(placements, now)
        and placements.map(placement => placement.old_start) == wanted.map(booking => booking.start)
    }
}

// Whether a member may ask for `wanted` in place of the bookings `was`. They may add or remove one
// of their own, or all of them once they have left.
spec fn may_ask(member_id: Str, is_gone: Bool, was: [Booking], wanted: [Booking]) -> Bool {
  wanted == was
    or is_one_more(wanted, was, member_id)
    or is_one_more(was, wanted, member_id)
    or is_gone and wanted == was.filter(booking => booking.member_id != member_id)
}

spec fn is_one_more(more: [Booking], fewer: [Booking], member_id: Str) -> Bool {
  any place in 0..more.size {
    more[place].member_id == member_id and more.without(place) == fewer
  }
}

// Whether the bath in the tank can be amended so. Who may do it is a separate matter.
spec fn can_amend(baths: [Bath], amendment: Amendment, now: Moment) -> Bool {
  amendment is :nothing or any place in 0..baths.size {
    is_current(baths, place, now) and match amendment {
      :nothing => true
      :discard => baths[place].discarded_at is none
      :report(reported, film) =>
        takes_report(timeline.begun_in(baths[place], now), baths[place].recipe, reported, film, now)
    }
  }
}

// Whether the session at `place`, of a bath's sessions so far, is the latest or ended no more than
// 24 hours ago, and all of the others leave room for `film`.
spec fn takes_report(
  so_far: [Session],
  recipe: Recipe,
  place: Int,
  film: Film,
  now: Moment,
) -> Bool {
  0 <= place < so_far.size
    and (place == so_far.size - 1 or now <= so_far[place].booking.end() + 24h)
    and so_far.without(place).sum(session => session.booking.area()) + film.area()
      <= recipe.capacity
}

// Whether all that had begun in `was` is as it was, but for the amendment.
spec fn State.keeps_past_of(self, was: State, amendment: Amendment, now: Moment) -> Bool {
  keeps_past_of(was.ledger(), @ledger(), amendment, now)
}

// Whether they differ at most in their records of emails, and their counts for the day.
spec fn has_same_ledger(before: State, after: State) -> Bool {
  identical(after, State {
    ..before,
    quoted: after.quoted,
    resets_sent: after.resets_sent,
    made_by_login: after.made_by_login,
    made_by_account: after.made_by_account,
  })
}

// What every change to the ledger comes to.
spec fn is_fair_change(
  before: State,
  after: State,
  member_id: Str,
  is_gone: Bool,
  now: Moment,
) -> Bool {
  opaque
  after.is_valid()
    and after.revision == before.revision + 1
    and (any amendment: Amendment {
      can_amend(before.ledger(), amendment, now) and after.keeps_past_of(before, amendment, now)
    })
    and all_fit(after.to_come(now), after.recipe)
    and timeline.are_quotes_current(after.ledger(), now)
    and any wanted: List<Booking> {
      may_ask(member_id, is_gone, before.to_come(now), wanted)
        and are_pushed(wanted, after.to_come(now))
    }
}

// ## Requests

spec fn is_place_for(start: Moment, bookings: [Booking], place: Int) -> Bool {
  every i in 0..bookings.size { (i < place) == (bookings[i].start < start) }
}

// The requests that README.md says are accepted. It gives the limits again, so as to check them.
spec fn State.may_book(
  self,
  member_id: Str,
  start: Moment,
  minutes: Minutes,
  film: Film,
  now: Moment,
) -> Bool {
  @is_bookable(start, minutes, film, now)
    and @to_come(now).count(booking => booking.member_id == member_id) < 100
    and @to_come(now).size < 5_000
}

spec fn State.is_bookable(self, start: Moment, minutes: Minutes, film: Film, now: Moment) -> Bool {
  start == start.round_down(1m)
    and now < start <= now + 366 * 24h
    and film.area() <= @recipe.capacity
    and is_long_enough(minutes, film, @recipe)
    and every bath in @ledger() { leaves_free(bath, start, start + minutes * 1m) }
}

// Whether the session at `place` in the tank has begun, at `start`.
spec fn State.began_at(self, place: Int, start: Moment, now: Moment) -> Bool {
  any current in 0..@ledger().size {
    is_current(@ledger(), current, now)
      and timeline.begun_in(@ledger()[current], now).get(place)?.booking.start == some(start)
  }
}

// Whether `start` is that of a session that has begun, with no mixing since, and so on as README.md
// says.
spec fn State.may_report(
  self,
  member_id: Str,
  is_keeper: Bool,
  start: Moment,
  film: Film,
  now: Moment,
) -> Bool {
  opaque
  any current in 0..@ledger().size {
    is_current(@ledger(), current, now)
      and may_report_in(
        timeline.begun_in(@ledger()[current], now),
        @ledger()[current].recipe,
        member_id,
        is_keeper,
        start,
        film,
        now,
      )
  }
}

spec fn may_report_in(
  so_far: [Session],
  recipe: Recipe,
  member_id: Str,
  is_keeper: Bool,
  start: Moment,
  film: Film,
  now: Moment,
) -> Bool {
  any place in 0..so_far.size {
    so_far[place].booking.start == start
      and (is_keeper or so_far[place].booking.member_id == member_id)
      and takes_report(so_far, recipe, place, film, now)
  }
}

spec fn is_discardable(baths: [Bath], number: Int, now: Moment) -> Bool {
  is_current(baths, number - 1, now) and baths[number - 1].discarded_at is none
}

// The index refuses to save two bookings with one id, but a proof doesn't know that.
spec fn may_cancel(baths: [Bath], member_id: Str, booking_id: Str, now: Moment) -> Bool {
  (any bath in baths {
    bath.sessions.any(session => session.booking.id == booking_id)
  })
    and every bath in baths {
      every session in bath.sessions {
        if session.booking.id == booking_id {
          session.booking.member_id == member_id and now < session.booking.start
        }
      }
    }
}

// ## The count for the day

// When the address made each booking or report in the 24 hours up to `now`.
spec fn State.counted(self, login_key: Str, now: Moment) -> [Moment] {
  (@made_by_login.row(login_key)?.times else []).filter(time => now - 24h < time <= now)
}

spec fn State.has_allowance(self, login_key: Str, now: Moment) -> Bool {
  @counted(login_key, now).size < 200
}

// Whether the address had made under 200, and has now made one more, and no other count has
// changed.
spec fn State.has_counted(self, was: State, login_key: Str, now: Moment) -> Bool {
  was.has_allowance(login_key, now)
    and @counted(login_key, now) == was.counted(login_key, now) + [now]
    and @made_by_login.differs_only_at(was.made_by_login, login_key)
}
