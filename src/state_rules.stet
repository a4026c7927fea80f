// The rules that every change to the stored ledger has to follow.
part of state

pub State is saved_state.Stored {
  keeps_members = true
  keeps_jobs = true

  // A Bath's own claims cover each row. These cover how the rows fit together and may change.
  fn rules(before: State, after: State, edit tx: Tx) {
    is_gone = has_left(tx)

    // This is proved of every route and job. `run_rules` skips it, for tests that break the rules.
    if not tx.skips_proof {
      proved require if before.is_valid() {
        has_same_ledger(before, after) or is_fair_change(before, after, tx.user_id, is_gone, tx.now)
      }
    }

    // Not even leaving takes back what an address has made. This is both proved and checked.
    are_counts_kept = after.made_by_login.all_changes(before.made_by_login, (_, was, now) => {
      still_counting(now, tx.now).starts_with(still_counting(was, tx.now))
    })

    kept_counts = tx.keeps_rule("a booking or a report counts for 24 hours", are_counts_kept)
    proved require kept_counts

    // The rest is checked as each change is saved, and doesn't rely on the proofs or what they
    // assume.
    State {
      baths,
      recipe: _,
      revision,
      made_by_login: _,
      made_by_account: _,
      quoted: _,
      resets_sent: _,
    } = after

    are_baths_unchanged = baths.all_changes(before.baths, (_, _, _) => false)

    // A second plan would send a second email, and open boards learn of a plan by the revision.
    is_one_plan =
      revision == before.revision + 1 or (revision == before.revision and are_baths_unchanged)
    tx.guard_rule("the ledger changes by one new plan at a time", is_one_plan)
    if are_baths_unchanged { return }

    are_baths_in_turn = baths.all_changes(before.baths, (number, _, _) => {
      after.follows_previous(number) and after.follows_previous(number + 1)
    })

    tx.guard_rule(
      "a bath is mixed only after the one before it is finished with",
      are_baths_in_turn,
    )

    current = before.current_number(tx.now)
    are_all_kept = baths.all_changes(before.baths, (number, old_bath, new_bath) => {
      keeps_past(old_bath, new_bath, number == current, tx.now)
    })

    tx.guard_rule("what has begun never changes", are_all_kept)

    so_far = begun(before.baths.get(current), tx.now)
    reported = first_changed(so_far, begun(baths.get(current), tx.now))
    is_by_keeper = is_keeper(tx)
    is_anothers = reported is some(place) and so_far[place].booking.member_id != tx.user_id
    tx.guard_rule(
      "only its member or a keeper reports on a session",
      is_by_keeper or not is_anothers,
    )

    are_discards_fair = baths.all_changes(before.baths, (number, old_bath, new_bath) => {
      is_discard_fair(old_bath, new_bath, is_by_keeper and number == current, tx.now)
    })

    tx.guard_rule("only a keeper discards, and only the bath in the tank", are_discards_fair)

    (was, now) = (before.waiting(tx.now), after.waiting(tx.now))
    are_others_kept = are_only_pushed(not_of(tx.user_id, was), not_of(tx.user_id, now))
    tx.guard_rule("other members' bookings can only be pushed later", are_others_kept)

    is_leaving = is_gone and now.all(booking => booking.member_id != tx.user_id)
    are_own_kept = is_leaving or are_pushed_but_for_one(was, now)
    tx.guard_rule("a member makes or cancels one booking, and keeps the rest", are_own_kept)

    tx.guard_rule(
      "a member whose booking moves is owed an email",
      are_moves_announced(was, now, tx),
    )

    made = after.made_lately(caller_key(tx), tx.now)
    is_counted = made == before.made_lately(caller_key(tx), tx.now) + [tx.now]
    has_to_count = now.size > was.size or reported is not none
    is_allowed = not has_to_count or (is_counted and made.size <= max_made_per_day)
    tx.guard_rule("a booking or a report counts toward its member's limit for the day", is_allowed)

    tx.guard_rule("only a listed member makes a booking", now.size <= was.size or is_listed(tx))
  }
}

fn still_counting(made: Made?, now: Moment) -> List<Moment> {
  (made else return []).times.filter(time => now - 24h < time <= now)
}

fn State.follows_previous(self, number: Int) -> Bool {
  bath = @baths.get(number) else return true
  previous = @baths.get(number - 1) else return number == 1
  previous.end() <= bath.mixing.start
}

// What starts at `now` has begun, so it can't change. But a new bath may be mixed from `now`, and
// one session in the tank may be reported on, while it's open to that.
fn keeps_past(old_bath: Bath?, new_bath: Bath?, is_in_tank: Bool, now: Moment) -> Bool {
  if old_bath is some(was) and was.mixing.start <= now {
    bath = new_bath else return false
    so_far = begun(bath, now)
    var expected = begun(was, now)
    if is_in_tank
        and first_changed(expected, so_far) is some(place)
        and is_open_to_reports(expected, place, now) {
      expected[place].booking.reported_film = so_far[place].booking.reported_film else return false
    }

    bath.recipe == was.recipe and bath.mixing == was.mixing and so_far == expected
  } else {
    now <= (new_bath?.mixing.start else now)
  }
}

// Once a bath's mixing has begun it may be discarded, and that can't be changed or undone.
fn is_discard_fair(old_bath: Bath?, new_bath: Bath?, may_discard: Bool, now: Moment) -> Bool {
  discarded_at = new_bath?.discarded_at
  if old_bath is some(was) and was.mixing.start <= now {
    discarded_at == was.discarded_at
      or may_discard and was.discarded_at is none and discarded_at == some(now)
  } else {
    discarded_at is none
  }
}

fn begun(bath: Bath?, now: Moment) -> List<Session> {
  (bath else return []).sessions.filter(session => session.booking.start <= now)
}

// The first place at which both have a session, and those differ.
fn first_changed(was: [Session], now: [Session]) -> Int? {
  for place in 0..min(was.size, now.size) {
    if was[place] != now[place] { return place }
  }

  none
}

fn not_of(member_id: Str, bookings: [Booking]) -> List<Booking> {
  bookings.filter(booking => booking.member_id != member_id)
}

fn is_only_pushed(was: Booking, now: Booking) -> Bool {
  was.start <= now.start and now == Booking { ..was, start: now.start }
}

fn are_only_pushed(was: [Booking], now: [Booking]) -> Bool {
  was.size == now.size and every i in 0..was.size { is_only_pushed(was[i], now[i]) }
}

// The same, except that one booking may have been added or removed.
fn are_pushed_but_for_one(was: [Booking], now: [Booking]) -> Bool {
  var same = 0
  while same < min(was.size, now.size) and is_only_pushed(was[same], now[same]) { same += 1 }

  if now.size > was.size { return are_only_pushed(was[same..], now[same + 1..]) }
  if now.size < was.size { return are_only_pushed(was[same + 1..], now[same..]) }
  same == was.size
}

// A rule can't tell this change's emails from older ones that have yet to be sent.
fn are_moves_announced(was: [Booking], now: [Booking], tx: Tx) -> Bool {
  old_starts = Map.of(was, booking => (booking.id, booking.start))
  now.all(booking => {
    has_moved = old_starts.get(booking.id) is some(old_start) and old_start != booking.start
    not has_moved or notices.Outbox {}.count_for(tx, booking.member_id) > 0
  })
}
