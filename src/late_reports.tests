// Reporting on a session once a later one has begun.
import tasks
import server/scenarios { TestClient, checkpoint, kill, last_as_reply, move_clock, start, wait }
import ./scenes {
  book, booking_json, bookings_of, discard, emails_to, report, set_clock, sign_up, today,
  told_of_moves, with_keeper, with_server,
}

with scenarios

// One field of each session in the first bath on the board.
fn column(member: TestClient, field: Str) -> List<Int> {
  board = member.get("/board")
  List.filled_by(
    board.int_at("baths.0.sessions.size"),
    i => board.int_at("baths.0.sessions.{i}.{field}"),
  )
}

fn quotes(member: TestClient) -> List<Int> { column(member, "development_seconds") }

fn charged(member: TestClient) -> Int { member.get("/board").int_at("baths.0.charged") }

test "a late report corrects the charge and the quotes to come, and not those that have begun" {
  with_server(() => {
    (ann, bob, cy) = (sign_up("ann"), sign_up("bob"), sign_up("cy"))
    _ = (book(ann, "10:00", rolls: 2), book(bob, "11:00", rolls: 1), book(cy, "18:00", rolls: 1))
    expect quotes(cy) == [480, 510, 525]

    set_clock("11:30")
    wait(1m)  // Bob is sent his development time.
    (since, live) = (checkpoint(), cy.stream("/board/events"))
    expect live.next(2s).contains("changed")
    expect report(ann, "10:00", rolls: 4).status() == 204
    expect live.next(2s).contains("changed")
    live.close()

    for _ in 0..2 {
      wait(2m)
      expect charged(cy) == 480 and quotes(cy) == [480, 510, 555]
      expect since.outgoing_calls("MAIL").is_empty()
      kill()
      start([])
    }

    set_clock("18:00")
    wait(1m)
    expect last_as_reply(emails_to("cy", since)).contains("9 min 15 s")
  })
}

test "a keeper's late report of less film shortens the quotes to come" {
  with_keeper(() => {
    (ann, bob, cy, kay) = (sign_up("ann"), sign_up("bob"), sign_up("cy"), sign_up("kay"))
    _ = (book(ann, "10:00", rolls: 3), book(bob, "11:00", rolls: 4), book(cy, "18:00", rolls: 1))
    expect quotes(cy) == [480, 525, 585]

    set_clock("12:30")
    expect [cy, bob, kay].map(sender => report(sender, "10:00", rolls: 2).status())
      == [403, 403, 204]
    expect charged(cy) == 560 and quotes(cy) == [480, 525, 570]
  })
}

test "a late report has to fit beside later sessions, and may bring a replacement" {
  with_server(() => {
    (ann, bob, cy) = (sign_up("ann"), sign_up("bob"), sign_up("cy"))
    _ = (book(ann, "10:00", rolls: 10), book(bob, "11:00", rolls: 10), book(cy, "12:00", rolls: 2))
    set_clock("11:30")
    since = checkpoint()
    refused = report(ann, "10:00", rolls: 15)
    expect refused.status() == 409 and refused.text_at("message").contains(" 1120 ")

    expect report(ann, "10:00", rolls: 14).status() == 204
    expect charged(cy) == 1920 and bookings_of(bob) == ["11:00 bath 1 630s"]
    expect cy.get("/board").text_at("baths.1.mixing_start") == today("12:00")
    expect bookings_of(cy) == ["13:00 bath 2 480s"] and told_of_moves(since) == ["cy"]

    set_clock("12:00")
    for reply in [report(ann, "10:00", rolls: 13), report(bob, "11:00", rolls: 9)] {
      expect reply.status() == 409 and reply.text_at("error") == "too_late"
    }
  })
}

test "after 24 hours, only the latest session can be reported on" {
  with_keeper(() => {
    (ann, bob, di, kay) = (sign_up("ann"), sign_up("bob"), sign_up("di"), sign_up("kay"))
    _ = (book(ann, "10:00", rolls: 1), book(bob, "11:00", rolls: 1))

    // A request may take a millisecond to arrive, so the clock is stopped for the first report.
    scenarios.main_host().set_clock_speed(0)
    set_clock("11:00")
    move_clock(24h)
    expect report(ann, "10:00", rolls: 2).status() == 204
    scenarios.main_host().set_clock_speed(100)

    move_clock(1m)
    expect [ann, kay].map(sender => report(sender, "10:00", rolls: 3).status()) == [409, 409]
    expect [ann, di].map(sender => report(sender, "10:00", rolls: 25).text_at("error"))
      == ["too_late", "not_yours"]

    move_clock(48h)
    expect report(bob, "11:00", rolls: 2).status() == 204 and charged(bob) == 320
    dis = di.post("/bookings", booking_json("2027-03-04T18:00:00Z", rolls: 1))
    expect dis.int_at("development_seconds") == 540
  })
}

test "a discarded bath takes late reports until the next one's mixing begins" {
  with_keeper(() => {
    (ann, bob, cy, kay) = (sign_up("ann"), sign_up("bob"), sign_up("cy"), sign_up("kay"))
    _ = (book(ann, "10:00", rolls: 1), book(bob, "11:00", rolls: 1), book(cy, "18:00", rolls: 1))
    set_clock("12:30")
    expect discard(kay, 1) == 204
    expect cy.get("/board").text_at("baths.1.mixing_start") == today("17:00")

    set_clock("16:59")
    expect report(ann, "10:00", rolls: 3).status() == 204
    expect charged(cy) == 320 and bookings_of(cy) == ["18:00 bath 2 480s"]

    set_clock("17:00")
    expect report(ann, "10:00", rolls: 2).status() == 409
  })
}

test "each session keeps the quote that it began with, through several late reports" {
  with_server(() => {
    (ann, bob, cy, di) = (sign_up("ann"), sign_up("bob"), sign_up("cy"), sign_up("di"))
    _ = (book(ann, "10:00", rolls: 1), book(bob, "11:00", rolls: 1), book(cy, "12:00", rolls: 1))
    set_clock("11:30")
    expect report(ann, "10:00", rolls: 3).status() == 204
    set_clock("12:30")
    expect report(bob, "11:00", rolls: 2).status() == 204

    expect quotes(di) == [480, 495, 540] and column(di, "area") == [240, 160, 80]
    expect book(di, "18:00", rolls: 1).int_at("development_seconds") == 570
  })
}

test "a late report of less film never makes a bath's quotes drop, or a session too short" {
  with_server(() => {
    (ann, bob, cy) = (sign_up("ann"), sign_up("bob"), sign_up("cy"))
    _ = (book(ann, "10:00", rolls: 4), book(bob, "11:00", rolls: 1), book(cy, "18:00", rolls: 1))
    set_clock("11:30")
    expect report(ann, "10:00", rolls: 0).status() == 204
    kill()
    start([])
    expect charged(cy) == 160 and quotes(cy) == [480, 540, 541]

    // Nine minutes cover any quote by use for 20 rolls, but not a held one.
    expect cy.post("/bookings", booking_json(today("21:00"), rolls: 20, minutes: 9)).status() == 201
    expect bookings_of(cy) == ["18:00 bath 1 541s", "21:00 bath 2 480s"]

    // The latest report stands, and ends the hold.
    expect report(ann, "10:00", rolls: 5).status() == 204
    expect quotes(cy) == [480, 540, 570]
  })
}

test "a quote that would be held far above the charge's time gets a fresh bath" {
  with_keeper(() => {
    (ann, bob, cy, kay) = (sign_up("ann"), sign_up("bob"), sign_up("cy"), sign_up("kay"))
    _ = (book(ann, "10:00", rolls: 23), book(bob, "11:00", rolls: 1), book(cy, "18:00", rolls: 1))
    set_clock("11:30")
    since = checkpoint()
    expect report(kay, "10:00", rolls: 0).status() == 204
    expect bookings_of(cy) == ["18:00 bath 2 480s"] and told_of_moves(since).is_empty()
    expect charged(cy) == 80 and bookings_of(bob) == ["11:00 bath 1 825s"]
    expect cy.get("/board").text_at("baths.1.mixing_start") == today("17:00")

    expect bob.post("/bookings", booking_json(today("19:00"), 12, minutes: 11)).status() == 201
    expect bookings_of(bob) == ["11:00 bath 1 825s", "19:00 bath 2 495s"]
  })
}

// Ann books 10:00 with this film, Bob 11:00 with two rolls and Cy 12:00 with one. It's then 11:30.
fn book_three_hours(film: Str) -> (TestClient, TestClient) {
  (ann, bob, cy) = (sign_up("ann"), sign_up("bob"), sign_up("cy"))
  form = "\{\"start\":\"{today("10:00")}\",\"minutes\":60,\"film\":{film}}"
  _ = (ann.post("/bookings", form), book(bob, "11:00", rolls: 2), book(cy, "12:00", rolls: 1))
  set_clock("11:30")
  (ann, cy)
}

test "a quote may be held exactly a tenth above the charge's time" {
  with_keeper(() => {
    (_, cy) = book_three_hours(`{"rolls_35mm":4,"sheets_5x7":2,"sheets_4x5":2}`)
    (kay, since) = (sign_up("kay"), checkpoint())
    expect report(kay, "10:00", rolls: 0).status() == 204
    expect quotes(cy) == [480, 560, 561] and bookings_of(cy) == ["12:00 bath 1 561s"]
    expect told_of_moves(since).is_empty()
  })
}

test "a second more brings a fresh bath, until a later report makes it needless" {
  with_keeper(() => {
    (ann, cy) = book_three_hours(`{"rolls_35mm":5,"sheets_5x7":1}`)
    (kay, since) = (sign_up("kay"), checkpoint())
    expect report(kay, "10:00", rolls: 0).status() == 204
    expect quotes(cy) == [480, 561] and bookings_of(cy) == ["13:00 bath 2 480s"]
    expect cy.get("/board").text_at("baths.1.mixing_start") == today("12:00")
    expect told_of_moves(since) == ["cy"]

    set_clock("11:40")
    expect report(ann, "10:00", rolls: 1).status() == 204
    expect cy.get("/board").int_at("baths.size") == 1 and bookings_of(cy) == ["13:00 bath 1 562s"]
    expect told_of_moves(since) == ["cy"]
  })
}

test "two reports at once can't both have the last of a bath" {
  with_server(() => {
    (ann, bob) = (sign_up("ann"), sign_up("bob"))
    _ = (book(ann, "10:00", rolls: 10), book(bob, "11:00", rolls: 10))
    set_clock("11:30")
    statuses = simulate(only: [], () => {
      tasks.map_index(2, i => match i {
        0 => report(ann, "10:00", rolls: 14).status()
        else => report(bob, "11:00", rolls: 14).status()
      })
    })

    expect statuses.sorted() == [204, 409] and quotes(ann) == [480, 630]
    expect column(ann, "area") == statuses.map(status => if status == 204 { 1_120 } else { 800 })
  })
}
