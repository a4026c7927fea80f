// Runs the built server, with real sockets and files. Its email goes to its log.
import clock
import exec
import io
import json { Json }
import settings
import web

data Joined is Json { token: Text }
data Board is Json { baths: List<json.RawJson> }

// Starts the server, and waits until it says that it's ready.
fn start() -> exec.Child {
  program = settings.program("PROGRAM") else panic("PROGRAM isn't set")
  options = exec.Start {
    output: :pipe,
    error: :file("server.log", :append),
    overrides: exec.any_environment(),
    settings: [
      exec.EnvVar { name: "SMTP", value: "log" },
      exec.EnvVar { name: "MAIL_FROM", value: "darkroom@example.com" },
    ],
  }

  :started(server) = exec.start(program, options) else panic("the server didn't start")
  if Exec.stream(server, :output)?.next() is none { panic("the server didn't start") }
  server
}

// What follows each place where the log has `marker`, once there are `count` of those.
fn logged_after(marker: Str, count: Int) -> List<Text> {
  for _ in 0..3_000 {
    log = io.read_text("server.log")
    if log.count(marker) >= count {
      return log.split_text(marker).list()[1..].map(rest => copy rest)
    }

    _ = clock.sleep_until(Clock.now() + 20ms)
  }

  panic("the server didn't log enough")
}

// Signs up the member with this number, counting from 0, and returns a client who is signed in.
fn sign_up(number: Int) -> web.Client {
  url = settings.url("URL") else panic("URL isn't set")
  var api = web.Client { site: web.site(url) }
  email = "member{number}@example.com"
  _ = api.request("/codes", web.Request {
    method: "POST",
    body: :json(json.object().put("email", email).finish()),
  })

  code = logged_after("within an hour: ", number + 1)[number].cut('"').0
  form = json.object().put("email", email).put("password", "a long password").put("code", code)
  api.auth = web.bearer_from_secret(api.post_json<Joined>("/join", form.finish()).token, url)
  api
}

fn main() {
  var server = start()
  api = sign_up(0)

  // The member is really on the disk.
  _ = exec.stop(server, :kill, 0s)
  server = start()
  if not api.get_json<Board>("/board").baths.is_empty() { panic("the board isn't empty") }

  if exec.stop(server, :term, 10s) is not :exited(0) { panic("the server didn't stop cleanly") }
}
