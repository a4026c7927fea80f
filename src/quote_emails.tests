// The email that gives a member their development time as their session begins.
import zone { Zone }
import server/scenarios {
  Checkpoint, OutgoingCall, Reply, TestClient, becomes_true, checkpoint, kill, move_clock,
  send_sigterm, set_peer, start, wait,
}
import ./scenes {
  book, booking_json, cancel, emails_to, moment_of, now, set_clock, sign_up, today, with_server,
}

with scenarios

// Sets the clock, and lets most of a minute pass.
fn reach_moment(moment: Moment) {
  move_clock(moment - now())
  wait(55s)
}

fn reach(time: Str) { reach_moment(moment_of(today(time))) }

// The start, bath and time in each such email that the member has had.
fn quotes_to(name: Str, since: Checkpoint) -> List<Text> {
  emails_to(name, since)
    .filter(email => email.header("subject") == "Your development time")
    .map(email => {
      start = line_after("Starts: ", email)
      "{start}, bath {line_after("Bath: ", email)}, {line_after("Development time: ", email)}"
    })
}

fn line_after(label: Str, email: OutgoingCall) -> Text {
  (email.body.cut_text(label).1 else panic("the email lacks a line")).cut('\n').0.trim()
}

test "a member is emailed their real development time as their session begins" {
  with_server(() => {
    (ann, bo) = (sign_up("ann"), sign_up("bo"))
    since = checkpoint()
    expect book(ann, "18:00", rolls: 1).int_at("development_seconds") == 480
    _ = book(bo, "10:00", rolls: 23)
    reach("09:59")
    expect since.outgoing_calls("MAIL").is_empty()

    reach("10:00")
    expect quotes_to("bo", since) == ["Mon 1 Mar 2027 10:00 UTC, bath 1, 8 min 0 s"]

    reach("17:59")
    expect emails_to("ann", since).is_empty()
    reach("18:00")
    expect quotes_to("ann", since) == ["Mon 1 Mar 2027 18:00 UTC, bath 1, 13 min 45 s"]

    reach("18:30")
    start([])
    wait(5m)
    expect since.outgoing_calls("MAIL").size == 2
  })
}

test "a pushed session gets its email at its real start, and a canceled one never" {
  with_server(() => {
    (ann, bo, cy) = (sign_up("ann"), sign_up("bo"), sign_up("cy"))
    since = checkpoint()
    _ = book(bo, "17:00", rolls: 23)
    expect book(ann, "18:00", rolls: 2).text_at("start") == today("19:00")
    expect cancel(cy, book(cy, "21:00", rolls: 1)) == 204

    reach("18:00")
    expect emails_to("ann", since) is [moved] and moved.contains("has moved")
    reach("19:00")
    expect quotes_to("ann", since) == ["Mon 1 Mar 2027 19:00 UTC, bath 2, 8 min 0 s"]
    reach("21:00")
    expect emails_to("cy", since).is_empty() and emails_to("ann", since).size == 2
  })
}

// Ann books an hour from 18:00, and it's now 17:50.
fn await_anns_session() -> Checkpoint {
  _ = book(sign_up("ann"), "18:00", rolls: 1)
  reach("17:50")
  checkpoint()
}

const anns_quote = "Mon 1 Mar 2027 18:00 UTC, bath 1, 8 min 0 s"

test "if the service was stopped, the email is sent late, unless the session has ended" {
  (back, count) = each(("18:30", 1), ("18:59", 1), ("19:00", 0), ("19:10", 0))
  with_server(() => {
    since = await_anns_session()
    send_sigterm()
    set_clock(back)
    start([])
    wait(5s)
    expect quotes_to("ann", since).size == count

    wait(5m)
    expect quotes_to("ann", since) == List<Text>.filled(count, anns_quote)
  })
}

test "once a relay is back, the email follows within a minute, unless the session has ended" {
  set_time_limit(120s)
  statuses = [421, 450, 451, 452, 530, 535, 550, 554]
  troubles = statuses.map(code => scenarios.PeerResponse.status(code)) + [:down, :drop]
  trouble = troubles[each(0..troubles.size)]
  (back, count) = each(("18:58", 1), ("19:00", 0))
  with_server(() => {
    _ = await_anns_session()
    set_peer("smtp", trouble)
    wait(moment_of(today(back)) - now())

    since = checkpoint()
    set_peer("smtp", :ok, optional: count == 0)
    wait(1m)
    expect quotes_to("ann", since).size == count

    wait(10m)
    expect quotes_to("ann", since) == List<Text>.filled(count, anns_quote)
  })
}

// A relay may take that long to confirm an email that it's going to deliver.
test "if a relay takes the email and says nothing, it's sent again after ten minutes" {
  with_server(() => {
    _ = await_anns_session()
    set_peer("smtp", :stall)
    reach("18:00")
    since = checkpoint()
    set_peer("smtp", :ok)
    wait(9m)
    expect emails_to("ann", since).is_empty()

    wait(1m)
    expect quotes_to("ann", since) == [anns_quote]
  })
}

test "whatever fails as a session begins, its member gets the one email" {
  set_time_limit(5m)
  with_server(() => {
    since = await_anns_session()
    reach("17:59")
    simulate(() => wait(7s))
    expect becomes_true(20m, () => not emails_to("ann", since).is_empty())

    // If the relay's answer was lost, the same email is sent again, under the same id.
    wait(2m)
    expect Set.of(emails_to("ann", since).map(email => email.header("message-id"))).size == 1
    expect quotes_to("ann", since).all(quote => quote == anns_quote)
  })
}

test "if the clock is set back, a session that begins again gets an email only if it has changed" {
  (is_changed, relay) = (each(false, true), each(scenarios.PeerResponse.ok, :down))
  with_server(() => {
    bo = sign_up("bo")
    since = await_anns_session()
    set_peer("smtp", relay)
    reach("18:00")
    reach("12:00")
    if is_changed { expect book(bo, "14:00", rolls: 23).status() == 201 }

    set_peer("smtp", :ok)
    reach("18:00")
    wait(1m)
    new_quote = "Mon 1 Mar 2027 18:00 UTC, bath 1, 13 min 45 s"
    expect quotes_to("ann", since)
      == if not is_changed {
        [anns_quote]
      } else if relay is :ok {
        [anns_quote, new_quote]
      } else {
        [new_quote]
      }
  })
}

// ## Any day in the darkroom

type Member = ann | bo
type HalfHours = Int where 1 <= it <= 5
type Rolls = Int where 1 <= it <= 24

type Step =
  | book(Member, HalfHours, Rolls)  // for that long after the half hour that it's now
  | cancel_latest(Member)
  | restart
  | restart_with_new_recipe
  | reach_next_session

type Steps = List<Step> where it.size <= 8  // so that the ledger has just one page

data Kept { start: Moment, bath: Int, seconds: Int }

// What the ledger keeps for each of the member's sessions, in order.
fn sessions_of(member: TestClient) -> List<Kept> {
  page = member.get("/baths")
  var kept = List<Kept>()
  for b in reverse 0..page.int_at("baths.size") {
    for s in 0..page.int_at("baths.{b}.sessions.size") {
      session = "baths.{b}.sessions.{s}"
      if page.json_at("{session}.is_mine") == "true" {
        kept.push(Kept {
          start: moment_of(page.text_at("{session}.start")),
          bath: page.int_at("baths.{b}.number"),
          seconds: page.int_at("{session}.development_seconds"),
        })
      }
    }
  }

  kept
}

// Each member has been told of just their sessions that have begun.
fn expect_told(members: [TestClient], since: Checkpoint) {
  present = now()
  for member in Member.all {
    begun = sessions_of(members[Int(member)]).filter(kept => kept.start <= present)
    expect quotes_to(member.name, since) == begun.map(kept => {
      start = Zone.new_utc().format("%a %-d %b %Y %H:%M", kept.start)
      "{start} UTC, bath {kept.bath}, {kept.seconds / 60} min {kept.seconds % 60} s"
    })
  }
}

// Returns false if there's none to come.
fn reach_next_session(members: [TestClient], since: Checkpoint) -> Bool {
  starts = members.flat_map(member => sessions_of(member)).map(kept => kept.start)
  present = now()
  reach_moment(starts.filter(start => present < start).min() else return false)
  expect_told(members, since)
  true
}

test "whatever is booked, each session's member is told what the ledger keeps, once, as it begins" (
  first: (Member, HalfHours, Rolls),
  steps: Steps,
) {
  set_time_limit(120s)
  with_server(() => {
    members = Member.all.map(member => sign_up(member.name))
    since = checkpoint()
    var made = List.filled(members.size, List<Reply>())
    opening: List<Step> = [:book(first.0, first.1, first.2)]
    for step in opening + steps {
      match step {
        :book(member, ahead, rolls) => {
          form = booking_json("{now().round_down(30m) + ahead * 30m}", rolls, minutes: 30)
          reply = members[Int(member)].post("/bookings", form)
          if reply.status() != 409 { made[Int(member)].push(reply) }
        }
        :cancel_latest(member) => if made[Int(member)].pop() is some(latest) {
          expect cancel(members[Int(member)], latest) is 204 | 409
        }
        :restart => {
          kill()
          start([])
        }
        :restart_with_new_recipe => start(["BASE_SECONDS=301", "MIXING_MINUTES=75"])
        :reach_next_session => _ = reach_next_session(members, since)
      }
    }

    while reach_next_session(members, since) {}
    wait(2m)
    expect_told(members, since)
  })
}
