// Decides which bath each booking gets, when a bath is replaced, and how far that pushes the
// bookings after it.
import ./bath { Bath, Booking, Period, Session }
import ./chemistry { Recipe }

// Where a booking that was to start at `old_start` has been put, and when its bath is mixed.
pub data Placement { old_start: Moment, session: Session, mixing: Period }

pub fn Placement.has_moved(self) -> Bool { @session.booking.start != @old_start }

// The bath that's in the tank, if there is one, and those that follow it.
pub type Plan { pub readonly baths: List<Bath> = [], pub readonly placements: List<Placement> = [] }
  // A bath isn't mixed until the one before it is finished with.
  claim every i in 1..@baths.size { @baths[i - 1].end() <= @baths[i].mixing.start }

spec fn sessions_of(baths: [Bath]) -> [Session] { baths.flat_map(bath => bath.sessions) }

// Whether `placement` is of this very booking, and differs at most by a later start.
spec fn honors(placement: Placement, booking: Booking) -> Bool {
  placed = placement.session.booking
  placement.old_start == booking.start
    and placed.start >= booking.start
    and placed == Booking { ..booking, start: placed.start }
}

// Places the `waiting` bookings, in their order, after the sessions that `in_tank` has had. Nothing
// is put before `soonest`, and each new bath is mixed by `recipe`.
pub fn lay_out(in_tank: Bath?, waiting: [Booking], recipe: Recipe, soonest: Moment) -> Plan {
  require waiting.all(booking => booking.film.area() <= recipe.capacity)

  // Every booking is placed once, and none is earlier than it was or overtakes another.
  claim result.placements.size == waiting.size
  claim every i in 0..waiting.size { honors(result.placements[i], waiting[i]) }
  spec earlier = in_tank?.sessions else []
  claim sessions_of(result.baths) == earlier + result.placements.map(each => each.session)

  var plan = Plan { baths: if in_tank is some(bath) { [bath] } else { [] } }
  for done, booking in waiting {
    invariant plan.placements.size == done
    invariant every i in 0..done { honors(plan.placements[i], waiting[i]) }
    invariant sessions_of(plan.baths) == earlier + plan.placements.map(each => each.session)

    plan.place(booking, recipe, soonest)
  }

  plan
}

fn Plan.place(edit self, booking: Booking, recipe: Recipe, soonest: Moment) {
  require booking.film.area() <= recipe.capacity

  spec fits =
    old @baths.last() is some(bath) and bath.charged + booking.film.area() <= bath.recipe.capacity
  spec free = max(soonest, (old @baths).last()?.end() else soonest)
  spec ready = if fits { free } else { free + recipe.mixing_minutes * 1m }

  // The bath is replaced only if the film would exceed what's left, and the booking is pushed no
  // further than it has to be.
  claim @baths.size == old @baths.size + if fits { 0 } else { 1 }
  claim @placements.last() is some(placed)
    and honors(placed, booking)
    and placed.session.booking.start == max(booking.start, ready)
    and @placements == old @placements + [placed]
    and sessions_of(@baths) == sessions_of(old @baths) + [placed.session]

  free_at = max(soonest, @baths.last()?.end() else soonest)
  if not (@baths.last() is some(last) and last.has_room_for(booking.film)) {
    // Mixing as late as possible leaves the old bath for any smaller booking that comes first.
    @baths.push(Bath(recipe, max(free_at, booking.start - recipe.mixing_minutes * 1m)))
  }

  edit bath = @baths[@baths.size - 1]
  bath.charge(Booking { ..booking, start: max(booking.start, max(free_at, bath.end())) })
  session = bath.sessions[bath.sessions.size - 1]
  @placements.push(Placement { old_start: booking.start, session, mixing: bath.mixing })
}
