// The stored ledger, and the changes that can be made to it. What's stored beside the ledger is
// looked after by the parts for the daily count, the quote emails and the resets.
part state_caller
part state_counts
part state_quote_emails
part state_resets
part state_rules
part state_terms
part proofs/state

import error
import settings
import server/jobs { Queue }
import server/saved_state { Tx }
import server/store
import ./bath { Amendment, Bath, Booking, Period, Session, is_amended, is_long_enough, leaves_free }
import ./chemistry { BookedFilm, Film, Minutes, Recipe }
import ./notices
import ./plan
import ./quote_emails { QuoteEmail }
import ./roster { Roster }
import ./timeline {
  are_in_turn, are_pushed, bookings_of, earlier_baths_are_over, is_current, is_in_tank,
  keeps_past_of, sessions_of, upcoming, upcoming_is_in_order, upcoming_joins,
}

// Each change plans all of the waiting bookings again, so their number is limited.
const max_waiting = 5_000
const max_waiting_per_member = 100
const max_days_ahead = 366

// How long after its end a session can be reported on, once a later one has begun.
const report_window = 24h

const default_recipe = Recipe {
  capacity: 1_920,
  base_seconds: 480,
  extra_seconds_per_roll: 15,
  mixing_minutes: 60,
}

pub data BathIndexes { booking: store.Index<Text> }

pub BathIndexes is store.Indexes<Int, Bath> {
  fn add_keys(edit self, _number: Int, bath: Bath) {
    claim every id: Text {
      @booking.has(id) == (old @booking.has(id) or bath.sessions.any(each => each.booking.id == id))
    }

    for session in bath.sessions { @booking.add_unique(session.booking.id) }
  }
}

// Baths are numbered from 1, in the order that they're mixed. Only `replan` changes them.
pub type State {
  pub readonly baths: store.Table<Int, Bath, store.InMemory, BathIndexes> = store.Table(),
  pub readonly recipe: Recipe = default_recipe,  // for the baths that have yet to be mixed
  pub readonly revision: Int = 0,  // goes up with each new plan, which tells open boards to refresh
  made_by_login: store.Table<Text, Made, store.InMemory, MadeIndexes> = store.Table(),
  made_by_account: store.Table<Text, Made> = store.Table(),  // only in an older build's data
  quoted: store.Table<Text, QuoteEmail> = store.Table(),     // each that was queued, by booking id
  resets_sent: store.Table<Text, Moment> = store.Table(),    // the latest, by the member's id
}

// The names that these tables were first stored under.
pub State is store.Tables {
  made_by_login as "made_by_address"
  made_by_account as "made"
}

pub fn State.new() -> State { State {} }

pub const database = saved_state.Database<State>.new()

// ## Reading

// The number of the bath that's in the tank or being mixed, or 1 if there hasn't been one yet.
fn State.current_number(self, now: Moment) -> Int {
  claim result == 1 or @baths.row(result) is some(bath) and bath.mixing.start <= now
  claim if @is_valid() {
    every number: Int {
      if number > result and @baths.row(number) is some(bath) { now < bath.mixing.start }
    }
  }

  for row in @baths.all().reversed() {
    if row.value().mixing.start <= now { return row.key() }
  }

  1
}

// The bath that's in the tank or being mixed, with just the sessions that have begun.
fn State.tank(self, now: Moment) -> Bath? {
  claim if result is some(bath) {
    every session in bath.sessions { session.booking.start <= now }
  }

  claim if @is_valid() {
    is_in_tank(result, @ledger(), @current_number(now) - 1, :nothing, now)
  } by {
    tank_is_found(self, @current_number(now), result, now)
  }

  bath = try @baths.get(@current_number(now))
  if bath.mixing.start <= now { bath.as_of(now) } else { none }
}

// The bath that's in the tank and those that are planned after it, each with its number.
pub fn State.board(self, now: Moment) -> List<(Int, Bath)> {
  spec first = @current_number(now)
  claim if @is_valid() {
    1 <= first <= @ledger().size + 1
      and result.map(row => row.1) == @ledger()[first - 1..]
      and every i in 0..result.size { result[i].0 == first + i }
  } by {
    rows_from(self, @ledger(), first, result)
  }

  @baths.all().from(@current_number(now)).to_list()
}

// What an open board watches. It changes with each new plan, and when the next bath's mixing
// begins.
pub fn State.board_version(self, now: Moment) -> (Int, Int) { (@revision, @current_number(now)) }

// The number of a booking's bath, and its session. Someone else's gets 404, as if it didn't exist.
pub fn State.own_session(self, member_id: Str, booking_id: Str) -> (Int, Session) {
  claim if succeeds {
    result.1.booking.member_id == member_id and result.1.booking.id == booking_id
  }

  claim if fails refusal { identical(refusal, error.not_found()) }

  (number, bath) = error.found(@baths.find(it => it.booking, booking_id))
  session = bath.sessions.first_where(each => each.booking.id == booking_id)
    else panic("the index says that the booking is in this bath")
  if session.booking.member_id != member_id { fail error.not_found() }
  (number, session)
}

// The bookings that have yet to begin, in order.
fn State.waiting(self, now: Moment) -> List<Booking> {
  claim if @is_valid() { result == @to_come(now) } by {
    spec skipped = @current_number(now) - 1
    if skipped > 0 { earlier_baths_are_over(@ledger(), skipped, now) }
    upcoming_joins(@ledger()[..skipped], @ledger()[skipped..], now)
    board_bookings(@board(now), now)
  }

  claim every booking in result { now < booking.start }

  @board(now)
    .flat_map(((_, bath)) => bath.sessions.map(session => session.booking))
    .filter(booking => not booking.has_begun(now))
}

// Whether the session at `place`, of those that have begun in the tank, can still be reported on.
fn is_open_to_reports(so_far: [Session], place: Int, now: Moment) -> Bool {
  place == so_far.size - 1 or now <= so_far[place].booking.end() + report_window
}

// ## Changing

// Books a session for the member who is making the change, and returns its id. It starts later than
// `start` if a bath has to be mixed for it and there isn't time for that.
pub fn State.book(
  edit self,
  edit tx: Tx,
  start: Moment,
  minutes: Minutes,
  film: BookedFilm,
) -> Text {
  spec now = old tx.now
  spec was = old self
  spec member_id = old tx.user_id
  spec login_key = caller_key(old tx)

  claim if was.is_valid() and all_fit(was.to_come(now), was.recipe) {
    succeeds
      == (is_listed returned true
        and was.may_book(member_id, start, minutes, film, now)
        and was.has_allowance(login_key, now))
  }

  claim if succeeds { @has_counted(was, login_key, now) }
  claim if was.is_valid() and succeeds {
    is_fair_change(was, self, tx.user_id, has_left(tx), tx.now)
  }

  claim if was.is_valid() and succeeds { @keeps_past_of(was, :nothing, now) }

  // It goes after the bookings that start earlier, and before the rest.
  claim if was.is_valid() and succeeds {
    spec new = Booking { id: result, member_id, start, minutes, film }
    spec others = was.to_come(now)
    any place in 0..=others.size {
      is_place_for(start, others, place)
        and @has_scheduled(others[..place] + [new] + others[place..], now)
    }
  }

  if not is_listed(tx) { fail roster.not_listed() }

  booking = Booking { id: tx.new_id(), member_id: tx.user_id, start, minutes, film }
  var waiting = @waiting(tx.now)
  @check_booking(booking, tx.now)
  check_quotas(waiting, tx.user_id)
  @add_to_count(caller_key(tx), tx.now)

  place = waiting.partition_point(other => other.start < start)
  prove if was.is_valid() { is_place_for(start, waiting, place) } by {
    upcoming_is_in_order(was.ledger(), now)
  }

  waiting.insert(place, booking)
  @replan(edit tx, waiting)
  booking.id
}

fn State.check_booking(self, booking: Booking, now: Moment) {
  claim if succeeds { now < booking.start }
  claim if @is_valid() {
    succeeds == @is_bookable(booking.start, booking.minutes, booking.film, now)
  }

  is_whole_minute = booking.start == booking.start.round_down(1m)
  error.check(is_whole_minute, "a session starts on a whole minute", code: "bad_start")
  error.check(not booking.has_begun(now), "that time has passed", code: "bad_start")
  error.check(
    booking.start <= now + max_days_ahead * 24h,
    "the room can be booked up to {max_days_ahead} days ahead",
    code: "bad_start",
  )

  error.check(
    booking.film.area() <= @recipe.capacity,
    "a whole bath only takes {@recipe.capacity} square inches of film",
    code: "too_much_film",
  )

  fewest = @recipe.fewest_minutes(booking.film)
  error.check(
    booking.minutes >= fewest,
    "that film needs at least {fewest} minutes, since its time grows if the bath is used first",
    code: "too_short",
  )

  is_in_use = @board(now).any(((_, bath)) => bath.uses_room_during(booking.period()))
  proof if @is_valid() {
    board_shows_all_use(@ledger(), @current_number(now) - 1, @board(now), booking.period(), now)
  }

  if is_in_use {
    fail error.conflict("the room is booked then, or a bath is being mixed", code: "room_in_use")
  }
}

fn check_quotas(waiting: [Booking], member_id: Str) {
  if waiting.count(booking => booking.member_id == member_id) >= max_waiting_per_member {
    fail error.conflict(
      "you already have {max_waiting_per_member} bookings to come",
      code: "too_many_bookings",
    )
  }

  if waiting.size >= max_waiting {
    fail error.conflict("the board already has {max_waiting} bookings to come", code: "board_full")
  }
}

pub fn State.cancel(edit self, edit tx: Tx, booking_id: Str) {
  spec now = old tx.now
  spec was = old self

  // It isn't refused if there's such a booking, and it's the caller's and hasn't begun.
  claim if was.is_valid() and all_fit(was.to_come(now), was.recipe) {
    if may_cancel(was.ledger(), old tx.user_id, booking_id, now) { succeeds }
  }

  claim if was.is_valid() and succeeds { @keeps_past_of(was, :nothing, now) }

  // Just one booking goes, which is the one that was named, is the caller's, and hasn't begun.
  claim if was.is_valid() and succeeds {
    spec bookings = was.to_come(now)
    any place in 0..bookings.size {
      (bookings[place].id, bookings[place].member_id) == (booking_id, old tx.user_id)
        and @has_scheduled(bookings.without(place), now)
    }
  }

  (_, session) = @own_session(tx.user_id, booking_id)
  if session.booking.has_begun(tx.now) {
    fail error.conflict("the session has already begun", code: "already_begun")
  }

  var waiting = @waiting(tx.now)
  waiting.remove(waiting.find(session.booking) else panic("a booking that hasn't begun is waiting"))
  @replan(edit tx, waiting)
}

// Cancels the waiting bookings of a member who has left. Those that have begun stay in the ledger,
// since their film has used the developer, and their address keeps its count for the day.
pub fn State.remove_member(edit self, edit tx: Tx, member_id: Str) {
  spec now = old tx.now
  spec was = old self

  require member_id == tx.user_id and has_left(tx)

  claim if was.is_valid() and all_fit(was.to_come(now), was.recipe) { succeeds }
  claim if was.is_valid() and succeeds {
    @has_scheduled(was.to_come(now).filter(booking => booking.member_id != member_id), now)
      and @keeps_past_of(was, :nothing, now)
  }

  @resets_sent.remove(member_id)
  @replan(edit tx, @waiting(tx.now).filter(booking => booking.member_id != member_id))
}

// The bath that's in the tank keeps its own recipe, and the later ones are planned by this one.
pub fn State.change_recipe(edit self, edit tx: Tx, recipe: Recipe) {
  spec now = old tx.now
  spec was = old self

  claim if was.is_valid() {
    succeeds == was.to_come(now).all(booking => booking.area() <= recipe.capacity)
  }

  claim if was.is_valid() and succeeds {
    @recipe == recipe
      and @has_scheduled(was.to_come(now), now)
      and @keeps_past_of(was, :nothing, now)
  }

  waiting = @waiting(tx.now)
  if waiting.map(booking => booking.area()).max() is some(area) and area > recipe.capacity {
    fail error.conflict("the capacity is too small for a booking of {area} square inches")
  }

  @recipe = recipe
  @replan(edit tx, waiting)
}

// Charges the bath for the film that the session at `start` really had, in place of what it was
// charged for.
pub fn State.report(edit self, edit tx: Tx, start: Moment, film: Film) {
  spec now = old tx.now
  spec was = old self
  spec member_id = old tx.user_id
  spec login_key = caller_key(old tx)

  claim if was.is_valid() and all_fit(was.to_come(now), was.recipe) {
    succeeds
      == (was.may_report(member_id, is_keeper returned true, start, film, now)
        and was.has_allowance(login_key, now))
  }

  claim if succeeds { @has_counted(was, login_key, now) }
  claim if was.is_valid() and succeeds {
    is_fair_change(was, self, tx.user_id, has_left(tx), tx.now)
  }

  claim if was.is_valid() and succeeds {
    was.may_report(member_id, is_keeper returned true, start, film, now)
      and (any place: Int {
        was.began_at(place, start, now) and @keeps_past_of(was, :report(place, film), now)
      })
      and @has_scheduled(was.to_come(now), now)
  }

  (number, tank) = (@current_number(start), @tank(tx.now))
  proof if was.is_valid() {
    spec over = was.current_number(now) - 1
    report_is_of_tank(was, over, tank, member_id, start, film, now)
    session_is_found(was, number, over, tank, start, now)
  }

  bath = error.found(@baths.get(number))
  session = error.found(bath.sessions.first_where(each => each.booking.start == start))
  if session.booking.member_id != tx.user_id and not is_keeper(tx) {
    fail error.forbidden("only its member or a keeper can report on a session", code: "not_yours")
  }

  if not session.booking.has_begun(tx.now) {
    fail error.conflict("the session hasn't begun", code: "not_begun")
  }

  in_tank = tank else panic("a session's bath is mixed before it begins")
  place = in_tank.sessions.find(session)
    else fail error.conflict("the next bath's mixing has begun", code: "too_late")
  if not is_open_to_reports(in_tank.sessions, place, tx.now) {
    fail error.conflict(
      "the session ended over 24 hours ago, and a later one has begun",
      code: "too_late",
    )
  }

  most = in_tank.most_for(place)
  if film.area() > most {
    fail error.conflict(
      "the bath only had room for {most} square inches of film in that session",
      code: "too_much_film",
    )
  }

  @add_to_count(caller_key(tx), tx.now)
  @replan(edit tx, @waiting(tx.now), :report(place, film))
}

// Marks the bath that's in the tank as spoiled, so that the next session gets a fresh one.
pub fn State.discard(edit self, edit tx: Tx, number: Int) {
  spec now = old tx.now
  spec was = old self

  claim if succeeds { is_keeper returned true }
  claim if was.is_valid() and all_fit(was.to_come(now), was.recipe) {
    succeeds == (is_keeper returned true and is_discardable(was.ledger(), number, now))
  }

  claim if was.is_valid() and succeeds {
    @keeps_past_of(was, :discard, now) and @has_scheduled(was.to_come(now), now)
  }

  if not is_keeper(tx) {
    fail error.forbidden("only a keeper can discard a bath", code: "not_keeper")
  }

  bath = error.found(@baths.get(number))
  if bath.discarded_at is not none {
    fail error.conflict("that bath has already been discarded", code: "already_discarded")
  }

  if number != @current_number(tx.now) or tx.now < bath.mixing.start {
    fail error.conflict("that bath isn't in the tank or being mixed", code: "not_in_tank")
  }

  @replan(edit tx, @waiting(tx.now), :discard)
}

// Keeps all that has begun, but for any amendment to the bath in the tank. Replaces the rest of the
// ledger with a plan for `waiting`, and queues an email for each member whose booking that moves.
fn State.replan(edit self, edit tx: Tx, waiting: [Booking], amendment: Amendment = :nothing) {
  spec now = old tx.now
  spec was = old self

  proved require every booking in waiting { tx.now < booking.start }
  proved require if @is_valid() { may_ask(tx.user_id, has_left(tx), @to_come(tx.now), waiting) }
  proved require if @is_valid() {
    every booking in waiting {
      @to_come(tx.now).has(booking) or is_long_enough(booking.minutes, booking.film, @recipe)
    }
  }

  proved require if @is_valid() { can_amend(@ledger(), amendment, tx.now) }
  proved require if amendment is :report(place, film) {
    @tank(tx.now) is some(bath)
      and 0 <= place < bath.sessions.size
      and film.area() <= bath.most_for(place)
  }

  claim succeeds == all_fit(waiting, was.recipe)
  claim if was.is_valid() and succeeds { @keeps_past_of(was, amendment, now) }
  claim if was.is_valid() and succeeds { is_fair_change(was, self, tx.user_id, has_left(tx), now) }
  claim if was.is_valid() and succeeds { @has_scheduled(waiting, now) }
  claim if succeeds { @recipe == was.recipe and @revision == was.revision + 1 }

  // What's saved is the plan, and it's made from the tank as it is now, by the current recipe.
  claim if was.is_valid() and succeeds {
    any plan.lay_out(in_tank, given, recipe, soonest) returned planned {
      (given, recipe, soonest) == (waiting, was.recipe, now.round_up(1m))
        and any over in 0..=was.ledger().size {
          is_in_tank(in_tank, was.ledger(), over, amendment, now)
            and @ledger() == was.ledger()[..over] + planned.baths
        }
    }
  }

  // Each change leaves only bookings that fit. But one that had begun when the capacity was lowered
  // is waiting again if the clock has since been set back, and no plan can hold it.
  if waiting.any(booking => booking.area() > @recipe.capacity) {
    fail error.unavailable(
      "the clock has gone back to before a session that's too large for today's capacity",
      code: "clock_set_back",
    )
  }

  first = @current_number(tx.now)
  var in_tank = @tank(tx.now)
  spec unamended = in_tank
  if edit in_tank is some(bath) { bath.amend(amendment, tx.now) }

  planned = plan.lay_out(in_tank, waiting, @recipe, soonest: tx.now.round_up(1m))
  @save_baths(first, planned.baths)
  @revision += 1
  notices.queue(edit tx, planned.placements)

  proof if was.is_valid() {
    tank_is_amended(was.ledger(), first - 1, unamended, in_tank, amendment, now)
    ledger_is(self, was.ledger()[..first - 1] + planned.baths)
    plan_fits(was.ledger(), first - 1, in_tank, amendment, planned, now)
    plan_is_quoted(was.ledger(), first - 1, in_tank, amendment, planned.baths, now)
  }
}

// The row that's under `number` once `baths` have been written over `state` from `first` on.
spec fn row_after(state: State, first: Int, baths: [Bath], number: Int) -> Bath? {
  if first <= number < first + baths.size { baths[number - first] } else { state.baths.row(number) }
}

// Replaces the baths from number `first` on, and writes only the rows that differ.
fn State.save_baths(edit self, first: Int, baths: [Bath]) {
  spec was = old self
  spec end = first + baths.size

  claim end <= Int.max_value() and every number: Int {
    @baths.row(number) == if number < end { row_after(was, first, baths, number) } else { none }
  }

  for offset, bath in baths {
    invariant every number: Int {
      @baths.row(number) == row_after(was, first, baths[..offset], number)
    }

    if @baths.get(first + offset) != some(bath) { @baths.put(first + offset, bath) }
  }

  spec written = @baths
  unneeded = @baths.all().from(first + baths.size).keys()
  for done, removed in unneeded {
    invariant every number: Int {
      @baths.row(number) == if unneeded[..done].has(number) { none } else { written.row(number) }
    }

    @baths.remove(removed)
  }
}
