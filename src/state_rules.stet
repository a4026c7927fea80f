// The rules that every change to the stored ledger has to follow.
part of state

pub State is saved_state.Stored {
  keeps_members = true
  keeps_jobs = true

  // A Bath's own claims cover each row. These cover how the rows fit together and may change.
  fn rules(before: State, after: State, edit tx: Tx) {
    is_gone = has_left(tx)

    // This is proved of every route and job. `run_rules` skips it, for tests that break the rules.
    if not tx.skips_proof {
      proved require if before.is_valid() {
        has_same_ledger(before, after) or is_fair_change(before, after, tx.user_id, is_gone, tx.now)
      }
    }

    // The rest is checked as each change is saved, and doesn't rely on the proofs or what they
    // assume.
    State { baths, recipe: _, revision, made: _, quoted: _, resets_sent: _ } = after
    are_baths_unchanged = baths.all_changes(before.baths, (_, _, _) => false)

    // A second plan would send a second email, and open boards learn of a plan by the revision.
    is_one_plan =
      revision == before.revision + 1 or (revision == before.revision and are_baths_unchanged)
    tx.guard_rule("the ledger changes by one new plan at a time", is_one_plan)
    if are_baths_unchanged { return }

    are_baths_in_turn = baths.all_changes(before.baths, (number, _, _) => {
      after.follows_previous(number) and after.follows_previous(number + 1)
    })

    tx.guard_rule(
      "a bath is mixed only after the one before it is finished with",
      are_baths_in_turn,
    )

    current = before.current_number(tx.now)
    are_all_kept = baths.all_changes(before.baths, (number, old_bath, new_bath) => {
      keeps_past(old_bath, new_bath, number == current, tx.now)
    })

    tx.guard_rule("what has begun never changes", are_all_kept)

    latest = latest_begun(before.baths.get(current), tx.now)
    is_report = latest_begun(baths.get(current), tx.now) != latest
    is_by_keeper = is_keeper(tx)
    may_report = is_by_keeper or latest?.member_id == some(tx.user_id)
    tx.guard_rule("only its member or a keeper reports on a session", may_report or not is_report)

    are_discards_fair = baths.all_changes(before.baths, (number, old_bath, new_bath) => {
      is_discard_fair(old_bath, new_bath, is_by_keeper and number == current, tx.now)
    })

    tx.guard_rule("only a keeper discards, and only the bath in the tank", are_discards_fair)

    (was, now) = (before.waiting(tx.now), after.waiting(tx.now))
    are_others_kept = are_only_pushed(not_of(tx.user_id, was), not_of(tx.user_id, now))
    tx.guard_rule("other members' bookings can only be pushed later", are_others_kept)

    is_leaving = is_gone and now.all(booking => booking.member_id != tx.user_id)
    are_own_kept = is_leaving or are_pushed_but_for_one(was, now)
    tx.guard_rule("a member makes or cancels one booking, and keeps the rest", are_own_kept)

    tx.guard_rule(
      "a member whose booking moves is owed an email",
      are_moves_announced(was, now, tx),
    )

    made = after.made_lately(tx.user_id, tx.now)
    is_counted = made == before.made_lately(tx.user_id, tx.now) + [tx.now]
    has_to_count = now.size > was.size or is_report
    is_allowed = not has_to_count or (is_counted and made.size <= max_made_per_day)
    tx.guard_rule("a booking or a report counts toward its member's limit for the day", is_allowed)

    tx.guard_rule("only a listed member makes a booking", now.size <= was.size or is_listed(tx))
  }
}

fn has_left(tx: Tx) -> Bool { tx.members.get(tx.user_id) is none }

// Whether the member who is making the change may book.
fn is_listed(tx: Tx) -> Bool { settings.Given<Roster>.get().lists(caller_address(tx)) }

fn is_keeper(tx: Tx) -> Bool { settings.Given<Roster>.get().has_keeper(caller_address(tx)) }

// It's empty if the change isn't a member's, and no list has the empty address.
fn caller_address(tx: Tx) -> Text { tx.members.get(tx.user_id)?.name else "" }

fn State.follows_previous(self, number: Int) -> Bool {
  bath = @baths.get(number) else return true
  previous = @baths.get(number - 1) else return number == 1
  previous.end() <= bath.mixing.start
}

// What starts at `now` has begun, so it can't change. But a new bath may be mixed from `now`, and
// the latest session in the tank may be reported on.
fn keeps_past(old_bath: Bath?, new_bath: Bath?, is_in_tank: Bool, now: Moment) -> Bool {
  if old_bath is some(was) and was.mixing.start <= now {
    bath = new_bath else return false
    var expected = begun(was, now)
    if is_in_tank and latest_begun(bath, now)?.reported_film is some(film) and expected.size > 0 {
      expected[expected.size - 1].booking.reported_film = film
    }

    bath.recipe == was.recipe and bath.mixing == was.mixing and begun(bath, now) == expected
  } else {
    now <= (new_bath?.mixing.start else now)
  }
}

// Once a bath's mixing has begun it may be discarded, and that can't be changed or undone.
fn is_discard_fair(old_bath: Bath?, new_bath: Bath?, may_discard: Bool, now: Moment) -> Bool {
  discarded_at = new_bath?.discarded_at
  if old_bath is some(was) and was.mixing.start <= now {
    discarded_at == was.discarded_at
      or may_discard and was.discarded_at is none and discarded_at == some(now)
  } else {
    discarded_at is none
  }
}

fn begun(bath: Bath, now: Moment) -> List<Session> {
  bath.sessions.filter(session => session.booking.start <= now)
}

fn latest_begun(bath: Bath?, now: Moment) -> Booking? {
  (try bath).sessions.last_where(session => session.booking.start <= now)?.booking
}

fn not_of(member_id: Str, bookings: [Booking]) -> List<Booking> {
  bookings.filter(booking => booking.member_id != member_id)
}

fn is_only_pushed(was: Booking, now: Booking) -> Bool {
  was.start <= now.start and now == Booking { ..was, start: now.start }
}

fn are_only_pushed(was: [Booking], now: [Booking]) -> Bool {
  was.size == now.size and every i in 0..was.size { is_only_pushed(was[i], now[i]) }
}

// The same, except that one booking may have been added or removed.
fn are_pushed_but_for_one(was: [Booking], now: [Booking]) -> Bool {
  var same = 0
  while same < min(was.size, now.size) and is_only_pushed(was[same], now[same]) { same += 1 }

  if now.size > was.size { return are_only_pushed(was[same..], now[same + 1..]) }
  if now.size < was.size { return are_only_pushed(was[same + 1..], now[same..]) }
  same == was.size
}

// A rule can't tell this change's emails from older ones that have yet to be sent.
fn are_moves_announced(was: [Booking], now: [Booking], tx: Tx) -> Bool {
  old_starts = Map.of(was, booking => (booking.id, booking.start))
  now.all(booking => {
    has_moved = old_starts.get(booking.id) is some(old_start) and old_start != booking.start
    not has_moved or notices.Outbox {}.count_for(tx, booking.member_id) > 0
  })
}
