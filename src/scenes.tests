// The steps that several files' scenes share. A scene runs the real server on a simulated network,
// disk and clock, and begins on 2027-03-01, just after 09:00 UTC.
import json
import time
import server/scenarios {
  Checkpoint, OutgoingCall, Reply, TestClient, anonymous, as_user, becomes_true, checkpoint,
  last_as_reply, mail_relay_address, move_clock, wait,
}
import ./main

pub fn with_server(scene: fn()) {
  settings = ["SMTP={mail_relay_address("smtp")}", "MAIL_FROM=darkroom@example.com"]
  scenarios.run(main.main, settings: settings.map(setting => setting[..]), scene)
}

// The same, with Kay as the keeper. It's 07:00, so there's time to mix a bath for 10:00.
pub fn with_keeper(scene: fn()) {
  with_server(() => {
    set_clock("07:00")
    scenarios.start(["KEEPERS=kay@example.com"])
    scene()
  })
}

// Asks for a code for joining, or at "/resets" for a new password.
pub fn mailed_code(name: Str, route: Str = "/codes") -> Text {
  since = checkpoint()
  form = json.object().put("email", "{name}@example.com")
  expect anonymous().post(route, form.finish()).status() == 202
  expect becomes_true(20s, () => not since.outgoing_calls("MAIL {name}@example.com").is_empty())
  email = last_as_reply(since.outgoing_calls("MAIL {name}@example.com"))
  email.body.words().last() else panic("the email is empty")
}

pub fn login_json(name: Str) -> json.Writer {
  json.object().put("email", "{name}@example.com").put("password", "{name} password")
}

pub fn join(name: Str, code: Str) -> Reply {
  anonymous().post("/join", login_json(name).put("code", code).finish())
}

pub fn sign_up(name: Str) -> TestClient { as_user(name).with_login(join(name, mailed_code(name))) }

// Joins by an address that's spelled just so, with the password "a long password".
pub fn join_as(email: Str, code: Str) -> Reply {
  form = json.object().put("email", email).put("password", "a long password").put("code", code)
  anonymous().post("/join", form.finish())
}

pub fn sign_up_as(email: Str) -> TestClient {
  joined = join_as(email, code_for(email))
  expect joined.status() == 201
  as_user("member").with_login(joined)
}

pub fn code_for(email: Str) -> Text {
  since = checkpoint()
  expect anonymous().post("/codes", json.object().put("email", email).finish()).status() == 202
  expect becomes_true(20s, () => since.outgoing_calls("MAIL").any(is_code))
  email_sent = last_as_reply(since.outgoing_calls("MAIL").filter(is_code))
  email_sent.body.words().last() else panic("the email is empty")
}

fn is_code(email: OutgoingCall) -> Bool { email.header("subject") == "Your darkroom code" }

pub fn log_in(name: Str) -> TestClient {
  as_user(name).with_login(anonymous().post("/login", login_json(name).finish()))
}

pub fn set_password(code: Str, password: Str) -> Int {
  form = json.object().put("code", code).put("password", password)
  anonymous().post("/password", form.finish()).status()
}

pub fn booking_json(start: Str, rolls: Int, minutes: Int = 60) -> Text {
  film = json.object().put("rolls_35mm", rolls)
  json.object().put("start", start).put("minutes", minutes).object("film", film).finish()
}

// A time on the day that the scene begins, as the server writes it.
pub fn today(time: Str) -> Text { "2027-03-01T{time}:00.000Z" }

// Sets the clock to a time today, such as "10:30".
pub fn set_clock(to: Str) {
  move_clock((time.parse(today(to)) else panic("that's a time")) - Moment.from_ms(checkpoint().at))
}

// Asks for an hour today.
pub fn book(member: TestClient, time: Str, rolls: Int) -> Reply {
  member.post("/bookings", booking_json(today(time), rolls))
}

// The start, bath and development time of each of the member's bookings.
pub fn bookings_of(member: TestClient) -> List<Text> {
  reply = member.get("/bookings")
  List.filled_by(reply.int_at("bookings.size"), i => {
    start = reply.text_at("bookings.{i}.start")
    seconds = reply.int_at("bookings.{i}.development_seconds")
    "{start[11..16]} bath {reply.int_at("bookings.{i}.bath")} {seconds}s"
  })
}

pub fn cancel(member: TestClient, made: Reply) -> Int {
  member.delete("/bookings/{made.text_at("id")}").status()
}

pub fn report_json(start: Str, rolls: Int) -> Text {
  film = if rolls == 0 { json.object() } else { json.object().put("rolls_35mm", rolls) }
  json.object().put("start", start).object("film", film).finish()
}

// Reports on the session that starts at that time today.
pub fn report(member: TestClient, time: Str, rolls: Int) -> Reply {
  member.post("/reports", report_json(today(time), rolls))
}

pub fn discard(member: TestClient, bath: Int) -> Int {
  member.post("/baths/{bath}/discard", "").status()
}

pub fn emails_to(name: Str, since: Checkpoint) -> List<OutgoingCall> {
  since.outgoing_calls("MAIL {name}@example.com")
}

// Waits for the emails that are owed, and lists whom each one about a move has gone to.
pub fn told_of_moves(since: Checkpoint) -> List<Text> {
  wait(5s)
  since.outgoing_calls("MAIL")
    .filter(email => email.header("subject") == "Your darkroom booking has moved")
    .map(email => copy email.header("to").cut('@').0.trim_prefix("<"))
    .sorted()
}
