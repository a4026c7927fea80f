// The routes for a member's own bookings.
import json { Json }
import server/http { Created, Request, Response, SignedIn }
import server/verbs { Verbs }
import ./bath { Bath, Session }
import ./chemistry { BookedFilm, Film, Minutes }
import ./state { database, State }

pub fn add_routes(edit router: http.Router<Text>) {
  router.write("POST /bookings", book)
  router.read("GET /bookings", list)
  router.read("GET /bookings/:id", show)
  router.write("DELETE /bookings/:id", cancel)
}

pub data BookingView {
  id: Text,
  start: Moment,
  end: Moment,
  film: Film,
  reported_film: Film?,
  area: Int,
  bath: Int,
  development_seconds: Int,
}

pub BookingView is Json { writes_null = true }

fn booking_view(bath_number: Int, session: Session) -> BookingView {
  booking = session.booking
  BookingView {
    id: booking.id,
    start: booking.start,
    end: booking.end(),
    film: booking.film,
    reported_film: booking.reported_film,
    area: booking.area(),
    bath: bath_number,
    development_seconds: session.development_seconds,
  }
}

fn own_booking(state: State, member_id: Str, id: Str) -> BookingView {
  (bath_number, session) = state.own_session(member_id, id)
  booking_view(bath_number, session)
}

data NewBooking is Json { start: Moment, minutes: Minutes, film: BookedFilm }

fn book(caller: SignedIn<Text>, request: Request, new: NewBooking) -> Response {
  database.write(request, caller, (state, tx) => {
    id = state.book(edit tx, new.start, new.minutes, new.film)
    Created(own_booking(state, tx.user_id, id)).respond()
  })
}

fn show(caller: SignedIn<Text>, request: Request, id: Str) -> BookingView {
  database.read(request, state => own_booking(state, caller.id, id))
}

pub data BookingList is Json { bookings: List<BookingView> }

fn list(caller: SignedIn<Text>, request: Request) -> BookingList {
  now = Clock.now()
  database.read(request, state => booking_list(state, caller.id, now))
}

// The member's bookings that haven't ended, soonest first.
pub fn booking_list(state: State, member_id: Str, now: Moment) -> BookingList {
  BookingList {
    bookings: state.board(now)
      .flat_map(((number, bath)) => listed_in(number, bath, member_id, now)),
  }
}

pub fn listed_in(number: Int, bath: Bath, member_id: Str, now: Moment) -> List<BookingView> {
  bath.sessions
    .filter(session => session.booking.member_id == member_id and now < session.booking.end())
    .map(session => booking_view(number, session))
}

fn cancel(caller: SignedIn<Text>, request: Request, id: Str) -> Response {
  database.write(request, caller, (state, tx) => {
    state.cancel(edit tx, id)
    http.empty(204)
  })
}
