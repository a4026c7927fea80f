// Decides which bath each booking gets, when a bath is replaced, and how far that pushes the
// bookings after it.
import ./bath { Bath, Booking, Period, Session, are_quoted_from, is_usable_for }
import ./chemistry { Recipe }
import ./timeline { are_in_turn, sessions_of }

// Where a booking that was to start at `old_start` has been put, and when its bath is mixed.
pub data Placement { old_start: Moment, session: Session, mixing: Period }

pub fn Placement.has_moved(self) -> Bool { @session.booking.start != @old_start }

// The bath that's in the tank, if there is one, and those that follow it.
pub type Plan { pub readonly baths: List<Bath> = [], pub readonly placements: List<Placement> = [] }
  claim are_in_turn(@baths)

// Whether `placement` is of this very booking, and differs at most by a later start.
spec fn honors(placement: Placement, booking: Booking) -> Bool {
  placed = placement.session.booking
  placement.old_start == booking.start
    and placed.start >= booking.start
    and placed == Booking { ..booking, start: placed.start }
}

// Whether `later` is `bath`, with any further sessions after those that it has.
pub spec fn carries_on(later: Bath, bath: Bath) -> Bool {
  later.recipe == bath.recipe
    and later.mixing == bath.mixing
    and later.discarded_at == bath.discarded_at
    and bath.sessions.is_prefix_of(later.sessions)
}

// Whether a new bath follows `recipe`, and is mixed as late as it can be: just before its first
// session.
spec fn is_mixed_to_order(bath: Bath, recipe: Recipe, soonest: Moment) -> Bool {
  bath.recipe == recipe
    and bath.discarded_at is none
    and soonest <= bath.mixing.start
    and bath.sessions.first() is some(first)
    and first.booking.start == bath.mixing.end
}

// Whether `bath` will do for a booking, counting the push that it would get with no replacement.
spec fn will_do(bath: Bath, booking: Booking, soonest: Moment) -> Bool {
  is_usable_for(bath, Booking { ..booking, start: max(booking.start, max(soonest, bath.end())) })
}

spec fn had_to_be_replaced(
  bath: Bath,
  next: Bath,
  placements: [Placement],
  soonest: Moment,
) -> Bool {
  next.sessions.first() is some(first) and any placement in placements {
    placement.session == first
      and not will_do(bath, Booking { ..first.booking, start: placement.old_start }, soonest)
  }
}

// Whether one of `baths` has the placement's session, and is mixed when the placement says.
pub spec fn is_in(placement: Placement, baths: [Bath]) -> Bool {
  any bath in baths {
    bath.mixing == placement.mixing and bath.sessions.has(placement.session)
  }
}

// Whether all but the first `kept` sessions of the first bath are quoted by their bath's charge.
pub spec fn are_quoted_afresh(baths: [Bath], kept: Int) -> Bool {
  every i in 0..baths.size {
    are_quoted_from(baths[i].sessions, if i == 0 { kept } else { 0 }, baths[i].recipe)
  }
}

// What a booking is placed after: the latest bath's mixing, and the time that the room is free.
spec data Ahead { mixing: Period, end: Moment }

spec fn ahead_in(bath: Bath?) -> Ahead? {
  bath.map(latest => Ahead { mixing: latest.mixing, end: latest.end() })
}

spec fn ahead_of(i: Int, placements: [Placement], in_tank: Bath?) -> Ahead? {
  previous = placements.get(i - 1) else return ahead_in(in_tank)
  Ahead { mixing: previous.mixing, end: previous.session.booking.end() }
}

// Whether a booking keeps its start, or else it, or the mixing of its fresh bath, begins as soon as
// the room is free.
spec fn is_prompt(placement: Placement, ahead: Ahead?, soonest: Moment) -> Bool {
  opaque
  start = placement.session.booking.start
  room_needed = if ahead?.mixing == some(placement.mixing) { start } else { placement.mixing.start }
  start == placement.old_start or room_needed == max(soonest, ahead?.end else soonest)
}

// Places the `waiting` bookings, in their order, after the sessions that `in_tank` has had. Nothing
// is put before `soonest`, and each new bath is mixed by `recipe`.
pub fn lay_out(in_tank: Bath?, waiting: [Booking], recipe: Recipe, soonest: Moment) -> Plan {
  proved require waiting.all(booking => booking.area() <= recipe.capacity)

  // Every booking is placed once, and none is earlier than it was or overtakes another.
  claim result.placements.size == waiting.size
  claim every i in 0..waiting.size { honors(result.placements[i], waiting[i]) }
  spec earlier = in_tank?.sessions else []
  claim sessions_of(result.baths) == earlier + result.placements.map(each => each.session)
  claim every placement in result.placements { is_in(placement, result.baths) }
  claim are_quoted_afresh(result.baths, earlier.size)

  // None is put in the past, or pushed further than it has to be.
  claim every placement in result.placements { soonest <= placement.session.booking.start }
  claim every i in 0..waiting.size {
    is_prompt(result.placements[i], ahead_of(i, result.placements, in_tank), soonest)
  }

  // The bath in the tank is used first, and each is replaced only when it won't do for the next
  // booking.
  spec first_new = if in_tank is none { 0 } else { 1 }
  claim if in_tank is some(bath) { result.baths.size > 0 and carries_on(result.baths[0], bath) }
  claim every i in first_new..result.baths.size {
    is_mixed_to_order(result.baths[i], recipe, soonest)
  }

  claim every i in 1..result.baths.size {
    had_to_be_replaced(result.baths[i - 1], result.baths[i], result.placements, soonest)
  }

  var plan = Plan { baths: if in_tank is some(bath) { [bath] } else { [] } }
  for done, booking in waiting {
    invariant plan.placements.size == done
    invariant ahead_in(plan.baths.last()) == ahead_of(done, plan.placements, in_tank)

    // A later booking takes none out of its bath.
    invariant every placement in plan.placements { is_in(placement, plan.baths) }

    // Nor does it push any.
    invariant every i in 0..done {
      is_prompt(plan.placements[i], ahead_of(i, plan.placements, in_tank), soonest)
    }

    plan.place(booking, recipe, soonest)
  }

  plan
}

fn Plan.place(edit self, booking: Booking, recipe: Recipe, soonest: Moment) {
  require booking.area() <= recipe.capacity

  spec fits = old @baths.last() is some(bath) and will_do(bath, booking, soonest)
  spec free = max(soonest, (old @baths).last()?.end() else soonest)
  spec ready = if fits { free } else { free + recipe.mixing_minutes * 1m }

  // The bath is replaced only if it won't do, and the booking is pushed no further than it has to
  // be.
  claim @baths.size == old @baths.size + if fits { 0 } else { 1 }
  claim @placements.last() is some(placed)
    and honors(placed, booking)
    and placed.session.booking.start == max(booking.start, ready)
    and @placements == old @placements + [placed]
    and sessions_of(@baths) == sessions_of(old @baths) + [placed.session]

  // Only the last bath changes, and the booking is its last session.
  claim @baths[..@baths.size - 1] == (old @baths)[..@baths.size - 1]
  claim @baths.last() is some(bath)
    and @placements.last() is some(placed)
    and placed.mixing == bath.mixing
    and is_prompt(placed, ahead_in((old @baths).last()), soonest)
    and if fits {
      (old @baths).last() is some(was)
        and carries_on(bath, was)
        and bath.sessions == was.sessions + [placed.session]
    } else {
      bath.sessions == [placed.session] and is_mixed_to_order(bath, recipe, soonest)
    }

  claim every kept: Int {
    if are_quoted_afresh(old @baths, kept) { are_quoted_afresh(@baths, kept) }
  }

  free_at = max(soonest, @baths.last()?.end() else soonest)
  pushed = Booking { ..booking, start: max(booking.start, free_at) }
  if not (@baths.last() is some(last) and last.can_take(pushed)) {
    // Mixing as late as possible leaves the old bath for any smaller booking that comes first.
    @baths.push(Bath(recipe, max(free_at, booking.start - recipe.mixing_minutes * 1m)))
  }

  edit bath = @baths[@baths.size - 1]
  bath.charge(Booking { ..booking, start: max(pushed.start, bath.end()) })
  session = bath.sessions[bath.sessions.size - 1]
  @placements.push(Placement { old_start: booking.start, session, mixing: bath.mixing })
}
