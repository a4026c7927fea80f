// The steps that several files' scenes share. A scene runs the real server on a simulated network,
// disk and clock.
import json
import smtp
import time
import server/scenarios {
  Checkpoint, OutgoingCall, Reply, TestClient, anonymous, as_user, becomes_true, checkpoint,
  last_as_reply, mail_relay_address, move_clock, wait,
}
import ./main

// Starts a new ledger at 07:00 UTC on 2027-03-01, so there's time to mix a bath for the morning.
pub fn with_server(scene: fn()) {
  relay = "SMTP={mail_relay_address("smtp")}"
  scenarios.run(
    main.main,
    autostart: false,
    settings: [relay, "MAIL_FROM=darkroom@example.com"],
    () => {
      set_clock("07:00")
      scenarios.start([])
      scene()
    },
  )
}

// The same, with Kay as the keeper.
pub fn with_keeper(scene: fn()) {
  with_server(() => {
    scenarios.start(["KEEPERS=kay@example.com"])
    scene()
  })
}

// ## Time

// A time on the day that the scene begins, as the server writes it.
pub fn today(time: Str) -> Text { "2027-03-01T{time}:00.000Z" }

pub fn moment_of(text: Str) -> Moment { time.parse(text) else panic("that's a time") }

// What the server's clock says.
pub fn now() -> Moment { Moment.from_ms(checkpoint().at) }

// Sets the clock to a time today, such as "10:30".
pub fn set_clock(to: Str) { move_clock(moment_of(today(to)) - now()) }

// ## Accounts

// In these steps, `who` is a name such as "ann", or a whole address where its spelling matters.
fn address_of(who: Str) -> Text {
  if who.has('@') { who } else { "{who}@example.com" }
}

pub fn password_of(who: Str) -> Text { "{who} password" }

pub table CodeFor | route: Str | subject: Str {
  joining         | "/codes"   | "Your darkroom code"
  reset           | "/resets"  | "Reset your darkroom password"
}

// Sends `email` just as it's given, and doesn't wait for the code.
pub fn ask_for_code(email: Str, purpose: CodeFor = :joining) -> Reply {
  anonymous().post(purpose.route, json.object().put("email", email).finish())
}

fn code_emails(who: Str, since: Checkpoint, purpose: CodeFor) -> List<OutgoingCall> {
  emails_to(who, since).filter(email => email.header("subject") == purpose.subject)
}

pub fn latest_code(who: Str, since: Checkpoint, purpose: CodeFor) -> Text {
  last_as_reply(code_emails(who, since, purpose)).body.words().last() else panic("it's empty")
}

// Asks for a code, and waits for it.
pub fn mailed_code(who: Str, purpose: CodeFor = :joining) -> Text {
  since = checkpoint()
  expect ask_for_code(address_of(who), purpose).status() == 202
  expect becomes_true(20s, () => not code_emails(who, since, purpose).is_empty())
  latest_code(who, since, purpose)
}

// It has their usual password, unless another is given.
pub fn login_json(who: Str, password: Str? = none) -> json.Writer {
  usual = password_of(who)
  json.object().put("email", address_of(who)).put("password", password else usual)
}

pub fn join(who: Str, code: Str, password: Str? = none) -> Reply {
  anonymous().post("/join", login_json(who, password).put("code", code).finish())
}

pub fn sign_up(who: Str) -> TestClient {
  joined = join(who, mailed_code(who))
  expect joined.status() == 201
  as_user(who).with_login(joined)
}

pub fn try_log_in(who: Str, password: Str? = none) -> Reply {
  anonymous().post("/login", login_json(who, password).finish())
}

pub fn log_in(who: Str) -> TestClient { as_user(who).with_login(try_log_in(who)) }

pub fn set_password(code: Str, password: Str) -> Reply {
  anonymous().post("/password", json.object().put("code", code).put("password", password).finish())
}

pub fn leave(member: TestClient) -> Int {
  form = json.object().put("password", password_of(member.name))
  member.call("DELETE", "/me", form.finish()).status()
}

// ## The ledger

pub fn booking_json(start: Str, rolls: Int, minutes: Int = 60) -> Text {
  film = json.object().put("rolls_35mm", rolls)
  json.object().put("start", start).put("minutes", minutes).object("film", film).finish()
}

// Asks for an hour today.
pub fn book(member: TestClient, time: Str, rolls: Int) -> Reply {
  member.post("/bookings", booking_json(today(time), rolls))
}

// The start, bath and development time of each of the member's bookings.
pub fn bookings_of(member: TestClient) -> List<Text> {
  reply = member.get("/bookings")
  List.filled_by(reply.int_at("bookings.size"), i => {
    start = reply.text_at("bookings.{i}.start")
    seconds = reply.int_at("bookings.{i}.development_seconds")
    "{start[11..16]} bath {reply.int_at("bookings.{i}.bath")} {seconds}s"
  })
}

pub fn cancel(member: TestClient, made: Reply) -> Int {
  member.delete("/bookings/{made.text_at("id")}").status()
}

pub fn report_json(start: Str, rolls: Int) -> Text {
  film = if rolls == 0 { json.object() } else { json.object().put("rolls_35mm", rolls) }
  json.object().put("start", start).object("film", film).finish()
}

// Reports on the session that starts at that time today.
pub fn report(member: TestClient, time: Str, rolls: Int) -> Reply {
  member.post("/reports", report_json(today(time), rolls))
}

pub fn discard(member: TestClient, bath: Int) -> Int {
  member.post("/baths/{bath}/discard", "").status()
}

// ## Emails

// The relay is given the address in lower case, with its domain in ASCII.
pub fn emails_to(who: Str, since: Checkpoint) -> List<OutgoingCall> {
  to = smtp.Address.parse_international(address_of(who)) else panic("that's an address")
  since.outgoing_calls("MAIL {to.with_ascii_domain().as_str().lower_ascii()}")
}

// Waits for the emails that are owed, and lists whom each one about a move has gone to.
pub fn told_of_moves(since: Checkpoint) -> List<Text> {
  wait(5s)
  since.outgoing_calls("MAIL")
    .filter(email => email.header("subject") == "Your darkroom booking has moved")
    .map(email => copy email.header("to").cut('@').0.trim_prefix("<"))
    .sorted()
}
