// The email that gives a member their development time as their session begins.
import time
import server/scenarios {
  Checkpoint, OutgoingCall, Reply, TestClient, checkpoint, kill, move_clock, start, wait,
}
import ./scenes { booking_json, cancel, emails_to, sign_up, with_server }

with scenarios

fn moment_of(text: Str) -> Moment { time.parse(text) else panic("that's a time") }

// These scenes' sessions are on a day next week.
fn at(hour_and_minute: Str) -> Moment { moment_of("2027-03-08T{hour_and_minute}:00Z") }

fn book(member: TestClient, start: Moment, rolls: Int, minutes: Int = 60) -> Reply {
  member.post("/bookings", booking_json("{start}", rolls, minutes))
}

fn now() -> Moment { Moment.from_ms(checkpoint().at) }

// Sets the clock, and lets most of a minute pass.
fn reach(moment: Moment) {
  move_clock(moment - now())
  wait(55s)
}

// The start, bath and time in each such email that the member has had.
fn quotes_to(name: Str, since: Checkpoint) -> List<Text> {
  quote_emails_to(name, since).map(email => {
    start = line_after("Starts: Mon 8 Mar 2027 ", email)
    "{start}, bath {line_after("Bath: ", email)}, {line_after("Development time: ", email)}"
  })
}

fn quote_emails_to(name: Str, since: Checkpoint) -> List<OutgoingCall> {
  emails_to(name, since).filter(email => email.header("subject") == "Your development time")
}

fn line_after(label: Str, email: OutgoingCall) -> Text {
  (email.body.cut_text(label).1 else panic("the email lacks a line")).cut('\n').0.trim()
}

test "a member is emailed their real development time as their session begins" {
  with_server(() => {
    (ann, bo) = (sign_up("ann"), sign_up("bo"))
    since = checkpoint()
    expect book(ann, at("18:00"), rolls: 1).int_at("development_seconds") == 480
    _ = book(bo, at("10:00"), rolls: 23)
    reach(at("09:59"))
    expect since.outgoing_calls("MAIL").is_empty()

    reach(at("10:00"))
    expect quotes_to("bo", since) == ["10:00 UTC, bath 1, 8 min 0 s"]

    reach(at("17:59"))
    expect emails_to("ann", since).is_empty()
    reach(at("18:00"))
    expect quotes_to("ann", since) == ["18:00 UTC, bath 1, 13 min 45 s"]

    reach(at("18:30"))
    start([])
    wait(5m)
    expect since.outgoing_calls("MAIL").size == 2
  })
}

// ## Any day in the darkroom

type Member = ann | bo
type HalfHours = Int where 1 <= it <= 5
type Rolls = Int where 1 <= it <= 24

type Step =
  | book(Member, HalfHours, Rolls)  // for that long after the half hour that it's now
  | cancel_latest(Member)
  | restart
  | restart_with_new_recipe
  | reach_next_session

type Steps = List<Step> where it.size <= 8  // so that the ledger has just one page

data Kept { start: Moment, bath: Int, seconds: Int }

// What the ledger keeps for each of the member's sessions, in order.
fn sessions_of(member: TestClient) -> List<Kept> {
  page = member.get("/baths")
  var kept = List<Kept>()
  for b in reverse 0..page.int_at("baths.size") {
    for s in 0..page.int_at("baths.{b}.sessions.size") {
      session = "baths.{b}.sessions.{s}"
      if page.json_at("{session}.is_mine") == "true" {
        kept.push(Kept {
          start: moment_of(page.text_at("{session}.start")),
          bath: page.int_at("baths.{b}.number"),
          seconds: page.int_at("{session}.development_seconds"),
        })
      }
    }
  }

  kept
}

// Returns false if there's none to come.
fn reach_next_session(members: [TestClient]) -> Bool {
  starts = members.flat_map(member => sessions_of(member)).map(kept => kept.start)
  soon = now()
  reach(starts.filter(start => soon < start).min() else return false)
  true
}

test "whatever is booked, each session's member is told what the ledger keeps, once, as it begins" (
  first: (Member, HalfHours, Rolls),
  steps: Steps,
) {
  set_time_limit(120s)
  with_server(() => {
    members = Member.all.map(member => sign_up(member.name))
    reach(at("00:00"))
    since = checkpoint()
    var made = List.filled(members.size, List<Reply>())
    opening: List<Step> = [:book(first.0, first.1, first.2)]
    for step in opening + steps {
      match step {
        :book(member, ahead, rolls) => {
          reply = book(members[Int(member)], now().round_down(30m) + ahead * 30m, rolls, 30)
          if reply.status() != 409 { made[Int(member)].push(reply) }
        }
        :cancel_latest(member) => if made[Int(member)].pop() is some(latest) {
          expect cancel(members[Int(member)], latest) is 204 | 409
        }
        :restart => {
          kill()
          start([])
        }
        :restart_with_new_recipe => start(["BASE_SECONDS=301", "MIXING_MINUTES=75"])
        :reach_next_session => _ = reach_next_session(members)
      }
    }

    while reach_next_session(members) {}
    wait(2m)

    for member in Member.all {
      sessions = sessions_of(members[Int(member)])
      expect quotes_to(member.name, since) == sessions.map(kept => {
        start = "{kept.start}"[11..16]
        "{start} UTC, bath {kept.bath}, {kept.seconds / 60} min {kept.seconds % 60} s"
      })

      for i, email in quote_emails_to(member.name, since) {
        expect 0s <= Moment.from_ms(email.at) - sessions[i].start < 1m
      }
    }
  })
}
