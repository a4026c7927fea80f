// Runs the built server, with real sockets and files. Its email goes to its log.
import clock
import exec
import io
import json { Json }
import settings
import web

data Joined is Json { token: Text }
data Booked is Json { id: Text }
pub data Bath is Json { mixing_end: Moment }
pub data Board is Json { baths: List<Bath> }

pub const member_count = 50

// Starts the server, and waits until it says that it's ready. A quick one mixes a bath in a minute,
// and develops any film in two.
pub fn start(is_quick: Bool = false) -> exec.Child {
  program = settings.program("PROGRAM") else panic("PROGRAM isn't set")
  options = exec.Start {
    output: :pipe,
    error: :file("server.log", :append),
    overrides: exec.any_environment(),
    settings: [
      exec.EnvVar { name: "SMTP", value: "log" },
      exec.EnvVar { name: "MAIL_FROM", value: "darkroom@example.com" },
      exec.EnvVar { name: "KEEPERS", value: "member0@example.com" },
      exec.EnvVar { name: "MIXING_MINUTES", value: if is_quick { "1" } else { "60" } },
      exec.EnvVar { name: "BASE_SECONDS", value: if is_quick { "1" } else { "480" } },
      exec.EnvVar { name: "EXTRA_SECONDS_PER_ROLL", value: if is_quick { "4" } else { "15" } },
    ],
  }

  :started(server) = exec.start(program, options) else panic("the server didn't start")
  if Exec.stream(server, :output)?.next() is none { panic("the server didn't start") }
  server
}

// What follows each place where the log has `marker`, once there are `count` of those.
pub fn logged_after(marker: Str, count: Int) -> List<Text> {
  for _ in 0..3_000 {
    log = io.read_text("server.log")
    if log.count(marker) >= count {
      return log.split_text(marker).list()[1..].map(rest => copy rest)
    }

    _ = clock.sleep_until(Clock.now() + 20ms)
  }

  panic("the server didn't log enough")
}

// Signs up the member with this number, counting from 0, and returns a client who is signed in.
pub fn sign_up(number: Int) -> web.Client {
  url = settings.url("URL") else panic("URL isn't set")
  var api = web.Client { site: web.site(url) }
  email = "member{number}@example.com"
  _ = api.request("/codes", web.Request {
    method: "POST",
    body: :json(json.object().put("email", email).finish()),
  })

  code = logged_after("within an hour: ", number + 1)[number].cut('"').0
  form = json.object().put("email", email).put("password", "a long password").put("code", code)
  api.auth = web.bearer_from_secret(api.post_json<Joined>("/join", form.finish()).token, url)
  api
}

// 24 rolls are a whole bath's worth of film.
pub fn book(member: web.Client, at: Moment, rolls: Int = 24, minutes: Int = 30) {
  film = json.object().put("rolls_35mm", rolls)
  form = json.object().put("start", "{at}").put("minutes", minutes).object("film", film)
  _ = member.post_json<Booked>("/bookings", form.finish())
}

// Fills the board with sessions that each take a whole bath, and then makes one booking that pushes
// all but the first.
pub fn push_whole_board(board_size: Int) {
  var server = start()
  members = List.filled_by(member_count, number => sign_up(number))

  // After the first session there's a half hour to spare, and from then on no gaps.
  first = Clock.now().round_up(1m) + 24h
  book(members[0], first)
  for i in 1..board_size - 1 { book(members[i % member_count], first + 30m + i * 90m) }

  planned = members[0].get_json<Board>("/board").baths
  began = Clock.monotonic()
  book(members[member_count - 1], first + 30m)
  Console.print("pushing a full board took {Clock.monotonic() - began}")
  if logged_after("Your darkroom booking has moved", member_count).size != member_count {
    panic("someone got a second email")
  }

  // The change is really on the disk.
  _ = exec.stop(server, :kill, 0s)
  server = start()
  pushed = members[0].get_json<Board>("/board").baths
  if pushed.size != board_size { panic("a bath is lost") }
  for i in 1..planned.size {
    if pushed[i + 1].mixing_end != planned[i].mixing_end + 1h { panic("a bath wasn't pushed") }
  }

  if exec.stop(server, :term, 10s) is not :exited(0) { panic("the server didn't stop cleanly") }
}

fn main() { push_whole_board(1_000) }
