// The email that gives a member their development time as their session begins.
import time
import server/scenarios {
  Checkpoint, OutgoingCall, Reply, TestClient, checkpoint, move_clock, start, wait,
}
import ./scenes { booking_json, emails_to, sign_up, with_server }

with scenarios

fn moment_of(text: Str) -> Moment { time.parse(text) else panic("that's a time") }

// These scenes' sessions are on a day next week.
fn at(hour_and_minute: Str) -> Moment { moment_of("2027-03-08T{hour_and_minute}:00Z") }

fn book(member: TestClient, start: Moment, rolls: Int, minutes: Int = 60) -> Reply {
  member.post("/bookings", booking_json("{start}", rolls, minutes))
}

// Sets the clock, and lets most of a minute pass.
fn reach(moment: Moment) {
  move_clock(moment - Moment.from_ms(checkpoint().at))
  wait(55s)
}

// The start, bath and time in each such email that the member has had.
fn quotes_to(name: Str, since: Checkpoint) -> List<Text> {
  emails_to(name, since)
    .filter(email => email.header("subject") == "Your development time")
    .map(email => {
      start = line_after("Starts: Mon 8 Mar 2027 ", email)
      "{start}, bath {line_after("Bath: ", email)}, {line_after("Development time: ", email)}"
    })
}

fn line_after(label: Str, email: OutgoingCall) -> Text {
  (email.body.cut_text(label).1 else panic("the email lacks a line")).cut('\n').0.trim()
}

test "a member is emailed their real development time as their session begins" {
  with_server(() => {
    (ann, bo) = (sign_up("ann"), sign_up("bo"))
    since = checkpoint()
    expect book(ann, at("18:00"), rolls: 1).int_at("development_seconds") == 480
    _ = book(bo, at("10:00"), rolls: 23)
    reach(at("09:59"))
    expect since.outgoing_calls("MAIL").is_empty()

    reach(at("10:00"))
    expect quotes_to("bo", since) == ["10:00 UTC, bath 1, 8 min 0 s"]

    reach(at("17:59"))
    expect emails_to("ann", since).is_empty()
    reach(at("18:00"))
    expect quotes_to("ann", since) == ["18:00 UTC, bath 1, 13 min 45 s"]

    reach(at("18:30"))
    start([])
    wait(5m)
    expect since.outgoing_calls("MAIL").size == 2
  })
}
