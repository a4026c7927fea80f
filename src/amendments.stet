// The routes that tell the ledger what has really happened to the tank.
import server/http { Request, Response, SignedIn }
import server/verbs { Verbs }
import ./state { database }

pub fn add_routes(edit router: http.Router<Text>) {
  router.write("POST /baths/:number/discard", discard)
}

fn discard(caller: SignedIn<Text>, request: Request, number: Int) -> Response {
  database.write(request, caller, (state, tx) => {
    state.discard(edit tx, number)
    http.empty(204)
  })
}
