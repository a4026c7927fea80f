// The largest report and discard that the server's limits allow. It waits for two sessions to
// begin, so it takes minutes. It needs the same folder and variables as full_board.stet.
import clock
import exec
import json
import web
import ../test/run { Board, book, member_count }

const board_size = 5_000

// Sends a request that renumbers every bath to come, and says how long that took.
fn amend(keeper: web.Client, path: Url, body: Str, baths_after: Int) {
  began = Clock.monotonic()
  _ = keeper.request(path, web.Request { method: "POST", body: :json(body) })
  Console.print("POST {Str(path)} took {Clock.monotonic() - began}")
  if keeper.get_json<Board>("/board").baths.size != baths_after { panic("the plan is wrong") }
}

fn report_json(start: Moment, rolls: Int) -> Text {
  film = json.object().put("rolls_35mm", rolls)
  json.object().put("start", "{start}").object("film", film).finish()
}

fn main() {
  server = run.start(is_quick: true)
  members = List.filled_by(member_count, number => run.sign_up(number))
  keeper = members[0]

  // A short session is over, and a day's is under way. The next one just fills their bath, and
  // there are no gaps.
  first = Clock.now().round_up(1m) + 2m
  second = first + 2m
  book(keeper, first, rolls: 1, minutes: 2)
  book(keeper, second, rolls: 1, minutes: 1_440)
  _ = clock.sleep_until(second + 1s)
  book(keeper, second + 24h, rolls: 22)
  for i in 1..board_size { book(members[i % member_count], second + 24h + i * 31m) }

  for start in [first, second] {
    amend(keeper, "/reports", report_json(start, rolls: 2), board_size + 1)
    amend(keeper, "/reports", report_json(start, rolls: 1), board_size)
  }

  amend(keeper, "/baths/1/discard", `{}`, board_size + 1)
  if run.logged_after("Your darkroom booking has moved", member_count).size != member_count {
    panic("someone got a second email")
  }

  if exec.stop(server, :term, 10s) is not :exited(0) { panic("the server didn't stop cleanly") }
}
