// The booking board, which every member may see.
import json { Json }
import server/http { Request, SignedIn }
import server/verbs { Verbs }
import ./bath { Bath }
import ./state { database }

pub fn add_routes(edit router: http.Router<Text>) { router.read("GET /board", show_board) }

data BathView is Json { number: Int, mixing_start: Moment, mixing_end: Moment, capacity: Int }
data BoardView is Json { baths: List<BathView> }

fn bath_view(number: Int, bath: Bath) -> BathView {
  BathView {
    number,
    mixing_start: bath.mixing.start,
    mixing_end: bath.mixing.end,
    capacity: bath.recipe.capacity,
  }
}

fn show_board(_: SignedIn<Text>, request: Request) -> BoardView {
  now = Clock.now()
  database.read(request, state => {
    BoardView { baths: state.board(now).map(((number, bath)) => bath_view(number, bath)) }
  })
}
