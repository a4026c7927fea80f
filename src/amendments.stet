// The routes that tell the ledger what has really happened to the tank.
import json { Json }
import server/http { Request, Response, SignedIn }
import server/verbs { Verbs }
import ./chemistry { Film }
import ./state { database }

pub fn add_routes(edit router: http.Router<Text>) {
  router.write("POST /reports", report)
  router.write("POST /baths/:number/discard", discard)
}

data Report is Json { start: Moment, film: Film }

fn report(caller: SignedIn<Text>, request: Request, form: Report) -> Response {
  database.write(request, caller, (state, tx) => {
    state.report(edit tx, form.start, form.film)
    http.empty(204)
  })
}

fn discard(caller: SignedIn<Text>, request: Request, number: Int) -> Response {
  database.write(request, caller, (state, tx) => {
    state.discard(edit tx, number)
    http.empty(204)
  })
}
