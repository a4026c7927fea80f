// One tankful of developer and the sessions that are charged to it, which is one page of the
// ledger. Only this module can make or change a Bath, so its claims hold for every one that's
// saved.
import server/store
import ./chemistry { Area, BookedFilm, Film, Minutes, Recipe }

// A stretch of time that includes its start and not its end, so one may start as another ends.
pub data Period { start: Moment, end: Moment } where start <= end

pub fn Period.overlaps(self, other: Period) -> Bool { @start < other.end and other.start < @end }

// The report is kept here so that it outlasts a new plan, should the clock be set back.
pub data Booking {
  id: Text,
  member_id: Text,
  start: Moment,
  minutes: Minutes,
  film: BookedFilm,
  reported_film: Film? = none,
}

// What it's charged for.
pub fn Booking.area(self) -> Int {
  claim result == if @reported_film is some(film) { film.area() } else { @film.area() }

  (@reported_film else @film).area()
}

pub fn Booking.end(self) -> Moment { @start + @minutes * 1m }

pub fn Booking.period(self) -> Period { Period { start: @start, end: @end() } }

pub fn Booking.has_begun(self, now: Moment) -> Bool { @start <= now }

// A booking that has been charged to a bath, with the time that's quoted for it.
pub data Session { booking: Booking, development_seconds: Int }

// The time that the recipe gives for the film that `earlier` is charged for.
spec fn quote_by_use(earlier: [Session], recipe: Recipe) -> Int {
  used = earlier.sum(session => session.booking.area())
  recipe.base_seconds + used * recipe.extra_seconds_per_roll / 80
}

// The quote for the session that comes after `earlier` in a bath. A late report of less film leaves
// their quotes as they were, so it may have to be *held* above the last of those. A held quote has
// two limits: it's within a tenth of the time by use, and within its session's length.
spec fn quote_after(earlier: [Session], recipe: Recipe) -> Int {
  by_use = quote_by_use(earlier, recipe)
  previous = earlier.last() else return by_use
  max(by_use, previous.development_seconds + if previous.booking.area() > 0 { 1 } else { 0 })
}

// The first limit, which keeps film from being overdeveloped. A Bath can't claim it, since a late
// report lowers the time by use of sessions that have begun, and their quotes stand.
spec fn is_held_within_a_tenth(seconds: Int, earlier: [Session], recipe: Recipe) -> Bool {
  10 * seconds <= 11 * quote_by_use(earlier, recipe)
}

// The second limit. A session that's too short anyway, as after a change of recipe, is let off if
// its quote is within the most that its booked film could be quoted by use.
fn is_held_within_session(session: Session, recipe: Recipe) -> Bool {
  booking = session.booking
  used = recipe.capacity - booking.film.area()
  booking.reported_film is not none
    or session.development_seconds <= booking.minutes * 60
    or session.development_seconds
      <= recipe.base_seconds + used * recipe.extra_seconds_per_roll / 80
}

// Whether the session at `place` is quoted by what's now charged for those before it.
pub spec fn is_quote_current(sessions: [Session], place: Int, recipe: Recipe) -> Bool {
  seconds = sessions[place].development_seconds
  seconds == quote_after(sessions[..place], recipe)
    and is_held_within_a_tenth(seconds, sessions[..place], recipe)
}

pub spec fn are_quoted_from(sessions: [Session], first: Int, recipe: Recipe) -> Bool {
  every i in 0..sessions.size {
    if first <= i { is_quote_current(sessions, i, recipe) }
  }
}

// No quote is held unless a late report has left an earlier one out of date.
pub proof fn only_late_reports_hold_quotes(sessions: [Session], recipe: Recipe) {
  require are_quoted_from(sessions, 0, recipe)
  claim quote_after(sessions, recipe) == quote_by_use(sessions, recipe)

  if sessions.size > 0 {
    only_late_reports_hold_quotes(sessions[..sessions.size - 1], recipe)
  }
}

// A report may have changed the previous session's film since this quote was made.
fn is_next_quote(seconds: Int, previous: Session) -> Bool {
  seconds > previous.development_seconds
    or seconds == previous.development_seconds and previous.booking.reported_film is not none
}

// A bath keeps the recipe that it was mixed by.
pub type Bath {
  pub readonly recipe: Recipe,
  pub readonly mixing: Period,
  pub readonly sessions: List<Session> = [],
  pub readonly charged: Area = 0,
  pub readonly discarded_at: Moment? = none,
}
  // It's charged for all of its sessions' film, and that's within its capacity.
  claim @charged == @sessions.sum(session => session.booking.area())
  claim @charged <= @recipe.capacity

  // The first session gets the base time, and the time never decreases.
  claim if @sessions.first() is some(first) { first.development_seconds == @recipe.base_seconds }
  claim every i in 1..@sessions.size {
    is_next_quote(@sessions[i].development_seconds, @sessions[i - 1])
  }

  claim every session in @sessions { is_held_within_session(session, @recipe) }

  // The whole mixing period comes first, and then one session at a time.
  claim @mixing.end == @mixing.start + @recipe.mixing_minutes * 1m
  claim if @sessions.first() is some(first) { @mixing.end <= first.booking.start }
  claim every i in 1..@sessions.size {
    @sessions[i - 1].booking.end() <= @sessions[i].booking.start
  }

  // No session begins after the bath is discarded, or ends after it expires.
  claim if @discarded_at is some(moment) {
    every session in @sessions { session.booking.start <= moment }
  }
  claim @recipe.shelf_days == 0 or every session in @sessions {
    session.booking.end() <= @mixing.end + @recipe.shelf_days * 24h
  }

pub Bath is store.Row

pub fn Bath.new(recipe: Recipe, mixing_start: Moment) -> Bath {
  mixing = Period { start: mixing_start, end: mixing_start + recipe.mixing_minutes * 1m }
  Bath { recipe, mixing }
}

pub fn Bath.remaining(self) -> Int { @recipe.capacity - @charged }

pub fn Bath.expires_at(self) -> Moment? {
  if @recipe.shelf_days == 0 { none } else { @mixing.end + @recipe.shelf_days * 24h }
}

// The development time for the bath's next session.
fn Bath.next_quote(self) -> Int {
  claim result == quote_after(@sessions, @recipe)

  by_use = @recipe.development_seconds(@charged)
  previous = @sessions.last() else return by_use
  max(by_use, least_quote_after(previous))
}

// Film ages the developer, so the next quote has to be longer. After none, it may be the same.
fn least_quote_after(previous: Session) -> Int {
  had_film = previous.booking.area() > 0
  if had_film { previous.development_seconds + 1 } else { previous.development_seconds }
}

// Whether the next quote would be held past either of its limits, in a session of `minutes`.
fn Bath.would_hold_too_long(self, minutes: Minutes) -> Bool {
  (quote, by_use) = (@next_quote(), @recipe.development_seconds(@charged))
  is_held = quote > by_use
  is_over_a_tenth = quote - by_use > by_use / 10
  outlasts_session = quote > minutes * 60
  is_held and (is_over_a_tenth or outlasts_session)
}

// Whether the developer will do for this booking, at the start that it has.
pub fn Bath.can_take(self, booking: Booking) -> Bool {
  claim result == is_usable_for(self, booking)

  is_too_old = @expires_at() is some(expiry) and expiry < booking.end()
  booking.area() <= @remaining()
    and not is_too_old
    and not @would_hold_too_long(booking.minutes)
    and @discarded_at is none
}

pub spec fn is_usable_for(bath: Bath, booking: Booking) -> Bool {
  days = bath.recipe.shelf_days
  quote = quote_after(bath.sessions, bath.recipe)
  bath.discarded_at is none
    and bath.charged + booking.area() <= bath.recipe.capacity
    and (days == 0 or booking.end() <= bath.mixing.end + days * 24h)
    and is_held_within_a_tenth(quote, bath.sessions, bath.recipe)
    and (quote <= booking.minutes * 60 or quote == quote_by_use(bath.sessions, bath.recipe))
}

// When the room is free again, after this bath's mixing and all of its sessions.
pub fn Bath.end(self) -> Moment { @sessions.last()?.booking.end() else @mixing.end }

// Adds the bath's next session, and quotes its time from the film that has gone before it.
pub fn Bath.charge(edit self, take booking: Booking) {
  proved require @can_take(booking), @end() <= booking.start

  claim every first: Int {
    if are_quoted_from(old @sessions, first, @recipe) { are_quoted_from(@sessions, first, @recipe) }
  }

  development_seconds = @next_quote()
  @charged += booking.area()
  @sessions.push(Session { booking, development_seconds })
}

// What someone may tell the ledger about the bath that's in the tank. A report is of the film that
// the session at that place in it really had.
pub type Amendment = nothing | discard | report(place: Int, film: Film)

// The most film that the session at `place` could have had, beside all of the others.
pub fn Bath.most_for(self, place: Int) -> Int {
  require 0 <= place < @sessions.size
  claim result == @recipe.capacity - @sessions.without(place).sum(session => session.booking.area())

  @remaining() + @sessions[place].booking.area()
}

// The same sessions, with `film` reported for the one at `place`.
pub spec fn with_report(sessions: [Session], place: Int, film: Film) -> [Session] {
  session = sessions.get(place) else return sessions
  booking = Booking { ..session.booking, reported_film: film }
  sessions.with_item_at(place, Session { ..session, booking })
}

pub spec fn is_amended(bath: Bath, was: Bath, amendment: Amendment, now: Moment) -> Bool {
  bath.recipe == was.recipe
    and bath.mixing == was.mixing
    and bath.discarded_at == (if amendment is :discard { some(now) } else { was.discarded_at })
    and bath.sessions
      == if amendment is :report(place, film) {
        with_report(was.sessions, place, film)
      } else {
        was.sessions
      }
}

// The bath mustn't have sessions that have yet to begin.
pub fn Bath.amend(edit self, amendment: Amendment, now: Moment) {
  proved require every session in @sessions { session.booking.start <= now }
  proved require if amendment is :report(place, film) {
    0 <= place < @sessions.size and film.area() <= @most_for(place)
  }

  claim is_amended(self, old self, amendment, now)

  match amendment {
    :nothing => {}
    :discard => @discarded_at = now
    :report(place, film) => {
      edit booking = @sessions[place].booking
      @charged += film.area() - booking.area()
      booking.reported_film = film
    }
  }
}

// The bath without the sessions that have yet to begin. The others keep their quotes.
pub fn Bath.as_of(self, now: Moment) -> Bath {
  claim result.recipe == @recipe and result.mixing == @mixing
  claim result.discarded_at == @discarded_at
  claim result.sessions == @sessions.filter(session => session.booking.start <= now)

  sessions = @sessions.filter(session => session.booking.has_begun(now))
  Bath { ..self, sessions, charged: sessions.sum(session => session.booking.area()) }
}

// Whether its mixing or one of its sessions has the room at any time in `period`.
pub fn Bath.uses_room_during(self, period: Period) -> Bool {
  claim result == not leaves_free(self, period.start, period.end)

  @mixing.overlaps(period) or @sessions.any(session => session.booking.period().overlaps(period))
}

// Whether its mixing and each of its sessions are over by `start`, or don't begin until `end`.
pub spec fn leaves_free(bath: Bath, start: Moment, end: Moment) -> Bool {
  (bath.mixing.end <= start or end <= bath.mixing.start) and every session in bath.sessions {
    session.booking.end() <= start or end <= session.booking.start
  }
}

// Whether it lasts as long as its film would be quoted, were that to exactly fill the bath.
pub spec fn is_long_enough(minutes: Minutes, film: Film, recipe: Recipe) -> Bool {
  used = recipe.capacity - film.area()
  minutes * 60 >= recipe.base_seconds + used * recipe.extra_seconds_per_roll / 80
}

// Such a booking has time to develop wherever it's put, in any bath of that recipe. Once it's been
// reported on, its length isn't checked again.
pub proof fn has_time_to_develop(bath: Bath, place: Int) {
  require 0 <= place < bath.sessions.size

  spec session = bath.sessions[place]

  require session.booking.reported_film is none
  require is_long_enough(session.booking.minutes, session.booking.film, bath.recipe)

  claim session.booking.start + session.development_seconds * 1s <= session.booking.end()
}

// Everything that takes the room for this bath.
pub spec fn periods_of(bath: Bath) -> [Period] {
  [bath.mixing] + bath.sessions.map(session => session.booking.period())
}

pub proof fn periods_are_in_turn(bath: Bath, earlier: Int, later: Int) {
  require 0 <= earlier <= later < periods_of(bath).size
  claim earlier == later or periods_of(bath)[earlier].end <= periods_of(bath)[later].start

  if earlier < later { periods_are_in_turn(bath, earlier, later - 1) }
}
