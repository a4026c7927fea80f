// The rules that every change to the stored ledger has to follow.
part of state

pub State is saved_state.Stored {
  keeps_members = true
  keeps_jobs = true

  // A Bath's own claims cover each row. These cover how the rows fit together and may change.
  fn rules(before: State, after: State, edit tx: Tx) {
    // This names every field, so that a new one won't compile until someone has come here and
    // decided what rules it needs.
    State {
      baths,
      recipe: _,
      revision,
      made_by_login: _,
      made_by_account: _,
      quoted: _,
      resets_sent: _,
    } = after

    // This is proved of every route and job. `run_rules` skips it, for tests that break the rules.
    is_gone = has_left(tx)
    if not tx.skips_proof {
      proved require if before.is_valid() {
        has_same_ledger(before, after) or is_fair_change(before, after, tx.user_id, is_gone, tx.now)
      }
    }

    // This is both proved and checked.
    kept_counts = tx.keeps_rule(
      "a booking or a report counts for 24 hours",
      are_counts_kept(before, after, tx.now),
    )
    proved require kept_counts

    // The rest is checked as each change is saved, and doesn't rely on the proofs or what they
    // assume.
    have_baths_changed = not baths.all_changes(before.baths, (_, _, _) => false)
    tx.guard_rule(
      "the ledger changes by one new plan at a time",
      is_one_plan(before.revision, revision, have_baths_changed),
    )

    if have_baths_changed { guard_new_plan(before, after, edit tx) }
  }
}

// A change that leaves the baths alone can't break these, so it's spared their cost.
fn guard_new_plan(before: State, after: State, edit tx: Tx) {
  current = before.current_number(tx.now)
  reported = reported_session(before.baths.get(current), after.baths.get(current), tx.now)
  (old_waiting, new_waiting) = (before.waiting(tx.now), after.waiting(tx.now))
  is_new_booking = new_waiting.size > old_waiting.size
  is_by_keeper = is_keeper(tx)

  tx.guard_rule(
    "a bath is mixed only after the one before it is finished with",
    are_baths_in_turn(before, after),
  )
  tx.guard_rule("what has begun never changes", is_past_kept(before, after, current, tx.now))
  tx.guard_rule(
    "only its member or a keeper reports on a session",
    is_report_fair(reported, tx.user_id, is_by_keeper),
  )
  tx.guard_rule(
    "only a keeper discards, and only the bath in the tank",
    are_discards_fair(before, after, current, is_by_keeper, tx.now),
  )
  tx.guard_rule(
    "other members' bookings can only be pushed later",
    are_others_kept(old_waiting, new_waiting, tx.user_id),
  )
  tx.guard_rule(
    "a member makes or cancels one booking, and keeps the rest",
    are_own_kept(old_waiting, new_waiting, tx),
  )
  tx.guard_rule(
    "a member whose booking moves is owed an email",
    are_moves_announced(old_waiting, new_waiting, tx),
  )

  has_to_count = is_new_booking or reported is not none
  tx.guard_rule(
    "a booking or a report counts toward its address's limit for the day",
    not has_to_count or is_counted_within_limit(before, after, caller_key(tx), tx.now),
  )

  tx.guard_rule("only a listed member makes a booking", not is_new_booking or is_listed(tx))
}

// ## The baths

// A second plan would send a second email, and open boards learn of a plan by the revision.
fn is_one_plan(old_revision: Int, new_revision: Int, have_baths_changed: Bool) -> Bool {
  new_revision == old_revision + 1 or (new_revision == old_revision and not have_baths_changed)
}

fn are_baths_in_turn(before: State, after: State) -> Bool {
  after.baths.all_changes(before.baths, (number, _, _) => {
    after.follows_previous(number) and after.follows_previous(number + 1)
  })
}

fn State.follows_previous(self, number: Int) -> Bool {
  bath = @baths.get(number) else return true
  previous = @baths.get(number - 1) else return number == 1
  previous.end() <= bath.mixing.start
}

// `current` is the number of the bath in the tank.
fn is_past_kept(before: State, after: State, current: Int, now: Moment) -> Bool {
  after.baths.all_changes(before.baths, (number, old_bath, new_bath) => {
    keeps_past(old_bath, new_bath, number == current, now)
  })
}

// What starts at `now` has begun, so it can't change. But a new bath may be mixed from `now`, and
// one session in the tank may be reported on, while it's open to that.
fn keeps_past(old_bath: Bath?, new_bath: Bath?, is_in_tank: Bool, now: Moment) -> Bool {
  if old_bath is some(was) and was.mixing.start <= now {
    bath = new_bath else return false
    so_far = begun(bath, now)
    var expected = begun(was, now)
    if is_in_tank
        and first_changed(expected, so_far) is some(place)
        and is_open_to_reports(expected, place, now) {
      expected[place].booking.reported_film = so_far[place].booking.reported_film else return false
    }

    bath.recipe == was.recipe and bath.mixing == was.mixing and so_far == expected
  } else {
    now <= (new_bath?.mixing.start else now)
  }
}

// The session, as it was, that has begun in the tank and that the change has altered. Only a report
// may do that.
fn reported_session(old_tank: Bath?, new_tank: Bath?, now: Moment) -> Session? {
  so_far = begun(old_tank, now)
  so_far[try first_changed(so_far, begun(new_tank, now))]
}

fn is_report_fair(reported: Session?, member_id: Str, is_by_keeper: Bool) -> Bool {
  session = reported else return true
  is_by_keeper or session.booking.member_id == member_id
}

fn are_discards_fair(
  before: State,
  after: State,
  current: Int,
  is_by_keeper: Bool,
  now: Moment,
) -> Bool {
  after.baths.all_changes(before.baths, (number, old_bath, new_bath) => {
    is_discard_fair(old_bath, new_bath, is_by_keeper and number == current, now)
  })
}

// Once a bath's mixing has begun it may be discarded, and that can't be changed or undone.
fn is_discard_fair(old_bath: Bath?, new_bath: Bath?, may_discard: Bool, now: Moment) -> Bool {
  discarded_at = new_bath?.discarded_at
  if old_bath is some(was) and was.mixing.start <= now {
    discarded_at == was.discarded_at
      or may_discard and was.discarded_at is none and discarded_at == some(now)
  } else {
    discarded_at is none
  }
}

fn begun(bath: Bath?, now: Moment) -> List<Session> {
  (bath else return []).sessions.filter(session => session.booking.start <= now)
}

// The first place at which both have a session, and those differ.
fn first_changed(before: [Session], after: [Session]) -> Int? {
  for place in 0..min(before.size, after.size) {
    if before[place] != after[place] { return place }
  }

  none
}

// ## The waiting bookings

fn are_others_kept(before: [Booking], after: [Booking], member_id: Str) -> Bool {
  are_only_pushed(not_of(member_id, before), not_of(member_id, after))
}

fn are_own_kept(before: [Booking], after: [Booking], tx: Tx) -> Bool {
  is_leaving = has_left(tx) and after.all(booking => booking.member_id != tx.user_id)
  is_leaving or are_pushed_but_for_one(before, after)
}

fn not_of(member_id: Str, bookings: [Booking]) -> List<Booking> {
  bookings.filter(booking => booking.member_id != member_id)
}

fn is_only_pushed(before: Booking, after: Booking) -> Bool {
  before.start <= after.start and after == Booking { ..before, start: after.start }
}

fn are_only_pushed(before: [Booking], after: [Booking]) -> Bool {
  before.size == after.size and every i in 0..before.size { is_only_pushed(before[i], after[i]) }
}

// The same, except that one booking may have been added or removed.
fn are_pushed_but_for_one(before: [Booking], after: [Booking]) -> Bool {
  var same = 0
  while same < min(before.size, after.size) and is_only_pushed(before[same], after[same]) {
    same += 1
  }

  if after.size > before.size { return are_only_pushed(before[same..], after[same + 1..]) }
  if after.size < before.size { return are_only_pushed(before[same + 1..], after[same..]) }
  same == before.size
}

// A rule can't tell this change's emails from older ones that have yet to be sent.
fn are_moves_announced(before: [Booking], after: [Booking], tx: Tx) -> Bool {
  old_starts = Map.of(before, booking => (booking.id, booking.start))
  after.all(booking => {
    has_moved = old_starts.get(booking.id) is some(old_start) and old_start != booking.start
    not has_moved or notices.MoveOutbox {}.count_for(tx, booking.member_id) > 0
  })
}

// ## The count for the day

// Not even leaving takes back what an address has made. The proof needs this to be inline.
inline fn are_counts_kept(before: State, after: State, now: Moment) -> Bool {
  after.made_by_login.all_changes(before.made_by_login, (_, old_row, new_row) => {
    still_counting(new_row, now).starts_with(still_counting(old_row, now))
  })
}

// It doesn't use `made_lately` or its window, which it checks.
fn still_counting(made: Made?, now: Moment) -> List<Moment> {
  (made else return []).times.filter(time => now - 24h < time <= now)
}

fn is_counted_within_limit(before: State, after: State, login_key: Str, now: Moment) -> Bool {
  made = after.made_lately(login_key, now)
  made == before.made_lately(login_key, now) + [now] and made.size <= max_made_per_day
}
