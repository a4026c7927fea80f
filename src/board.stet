// The booking board and the ledger of baths, which every member may see. They say when the room is
// in use and how the developer is doing, but not who has booked.
import json { Json }
import server/http { Request, SignedIn }
import server/updates
import server/verbs { Verbs }
import ./bath { Bath, Session }
import ./state { database, State }

pub fn add_routes(edit router: http.Router<Text>) {
  router.read("GET /board", show_board)
  router.stream("GET /board/events", watch_board)
  router.read("GET /baths", show_ledger)
}

pub data SessionView is Json {
  start: Moment,
  end: Moment,
  area: Int,
  development_seconds: Int,
  is_mine: Bool,
}

fn session_view(session: Session, viewer_id: Str) -> SessionView {
  booking = session.booking
  SessionView {
    start: booking.start,
    end: booking.end(),
    area: booking.area(),
    development_seconds: session.development_seconds,
    is_mine: booking.member_id == viewer_id,
  }
}

pub data BathView {
  number: Int,
  mixing_start: Moment,
  mixing_end: Moment,
  expires_at: Moment?,
  discarded_at: Moment?,
  capacity: Int,
  charged: Int,
  remaining: Int,
  sessions: List<SessionView>,
}

pub BathView is Json { writes_null = true }

pub fn bath_view(number: Int, bath: Bath, viewer_id: Str) -> BathView {
  BathView {
    number,
    mixing_start: bath.mixing.start,
    mixing_end: bath.mixing.end,
    expires_at: bath.expires_at(),
    discarded_at: bath.discarded_at,
    capacity: bath.recipe.capacity,
    charged: bath.charged,
    remaining: bath.remaining(),
    sessions: bath.sessions.map(session => session_view(session, viewer_id)),
  }
}

pub data BoardView is Json { baths: List<BathView> }

fn show_board(caller: SignedIn<Text>, request: Request) -> BoardView {
  now = Clock.now()
  database.read(request, state => board_view(state, caller.id, now))
}

pub fn board_view(state: State, viewer_id: Str, now: Moment) -> BoardView {
  BoardView { baths: state.board(now).map(((number, bath)) => bath_view(number, bath, viewer_id)) }
}

// Sends a `changed` event at once and when the board changes, at which a client reads it again.
fn watch_board(caller: SignedIn<Text>, edit out: http.Stream, request: Request) {
  updates.notify_on_change(request, caller.id, edit out, () => {
    some(database.state().board_version(Clock.now()))
  })
}

// Each change to the ledger raises its revision. This shows that time can't change the board
// unannounced either.
pub proof fn version_tells_of_time(state: State, viewer_id: Str, then: Moment, now: Moment) {
  require state.is_valid(), state.board_version(then) == state.board_version(now)
  claim board_view(state, viewer_id, then) == board_view(state, viewer_id, now)
}

const baths_per_page = 10

data Cursor is http.Query { from: Text = "" }
data LedgerPage { baths: List<BathView>, next: Text? }
LedgerPage is Json { writes_null = true }

fn show_ledger(caller: SignedIn<Text>, request: Request, cursor: Cursor) -> LedgerPage {
  database.read(request, state => {
    page = state.baths.all()
      .reversed()
      .page(cursor.from, baths_per_page, (number, bath) => { bath_view(number, bath, caller.id) })

    LedgerPage { baths: page.items, next: page.next }
  })
}
