// Reporting the film that a session really had.
import tasks
import server/scenarios {
  anonymous, becomes_true, checkpoint, kill, last_as_reply, move_clock, start, wait,
}
import ./scenes {
  book, booking_json, bookings_of, cancel, discard, emails_to, leave, report, set_clock, sign_up,
  today, told_of_moves, with_keeper, with_server,
}

with scenarios

test "a bath is charged the film that was last reported" {
  with_server(() => {
    (ann, bob) = (sign_up("ann"), sign_up("bob"))
    anns = book(ann, "10:00", rolls: 2)
    expect anns.json_at("reported_film") == "null"
    expect book(bob, "14:00", rolls: 1).int_at("development_seconds") == 510
    set_clock("09:59")
    expect report(ann, "10:00", rolls: 4).status() == 409

    set_clock("10:30")
    wait(1m)  // She's sent her development time.
    since = checkpoint()
    expect report(ann, "10:00", rolls: 4).status() == 204
    kill()
    start([])
    board = bob.get("/board")
    expect board.int_at("baths.0.charged") == 400 and board.int_at("baths.0.sessions.0.area") == 320
    expect bookings_of(bob) == ["14:00 bath 1 540s"]

    shown = ann.get("/bookings/{anns.text_at("id")}")
    expect shown.int_at("film.rolls_35mm") == 2 and shown.int_at("reported_film.rolls_35mm") == 4
    expect shown.int_at("area") == 320 and shown.int_at("development_seconds") == 480
    wait(2m)
    expect since.outgoing_calls("MAIL").is_empty()

    set_clock("13:00")
    expect report(ann, "10:00", rolls: 1).status() == 204
    set_clock("14:00")
    expect report(ann, "10:00", rolls: 1).status() == 204
    wait(1m)
    expect last_as_reply(emails_to("bob", since)).contains("8 min 15 s")
  })
}

test "a keeper reports that nobody came, and the replacement goes" {
  with_keeper(() => {
    (ann, bob, kay) = (sign_up("ann"), sign_up("bob"), sign_up("kay"))
    _ = book(ann, "10:00", rolls: 20)
    expect book(bob, "14:00", rolls: 6).int_at("bath") == 2
    expect bob.get("/board").text_at("baths.1.mixing_start") == today("13:00")
    set_clock("10:30")
    live = bob.stream("/board/events")
    expect live.next(2s).contains("changed")

    expect report(bob, "10:00", rolls: 0).status() == 403
    expect report(kay, "10:01", rolls: 0).status() == 404
    expect live.read_for(5s).is_empty()
    expect report(kay, "10:00", rolls: 0).status() == 204
    expect live.next(2s).contains("changed")
    live.close()

    board = bob.get("/board")
    expect board.int_at("baths.size") == 1 and board.int_at("baths.0.charged") == 480
    expect bookings_of(bob) == ["14:00 bath 1 480s"]
    expect ann.get("/bookings").int_at("bookings.0.reported_film.rolls_35mm") == 0
    expect bob.post("/bookings", booking_json(today("10:40"), 1, minutes: 15)).status() == 409
  })
}

test "extra film can bring a replacement, and those it pushed stay put when it's taken back" {
  with_server(() => {
    (ann, bob, cy) = (sign_up("ann"), sign_up("bob"), sign_up("cy"))
    _ = (book(ann, "10:00", rolls: 20), book(bob, "11:00", rolls: 2), book(cy, "12:00", rolls: 1))
    set_clock("10:30")
    since = checkpoint()
    refused = report(ann, "10:00", rolls: 25)
    expect refused.status() == 409 and refused.text_at("message").contains(" 1920 ")

    expect report(ann, "10:00", rolls: 23).status() == 204
    expect ann.get("/board").text_at("baths.1.mixing_start") == today("11:00")
    expect bookings_of(bob) + bookings_of(cy) == ["12:00 bath 2 480s", "13:00 bath 2 510s"]
    expect told_of_moves(since) == ["bob", "cy"]

    set_clock("10:40")
    expect report(ann, "10:00", rolls: 20).status() == 204
    expect ann.get("/board").int_at("baths.size") == 1
    expect bookings_of(bob) + bookings_of(cy) == ["12:00 bath 1 780s", "13:00 bath 1 810s"]
    expect told_of_moves(since) == ["bob", "cy"]
  })
}

test "an accepted report counts toward its sender's 200 a day" {
  with_keeper(() => {
    (ann, kay) = (sign_up("ann"), sign_up("kay"))
    _ = book(ann, "10:00", rolls: 1)
    for _ in 2..=199 { expect cancel(ann, book(ann, "15:00", rolls: 1)) == 204 }

    set_clock("10:30")
    expect [25, 2, 2, 25].map(rolls => report(ann, "10:00", rolls).status()) == [409, 204, 429, 409]
    expect book(ann, "15:00", rolls: 1).status() == 429
    expect report(kay, "10:00", rolls: 3).status() == 204
  })
}

test "refusals come in their order, and change nothing" {
  with_server(() => {
    (ann, bob) = (sign_up("ann"), sign_up("bob"))
    for (time, rolls) in [("10:00", 4), ("11:00", 19), ("14:00", 2)] { _ = book(ann, time, rolls) }
    set_clock("11:30")
    ledger = ann.get("/baths").body

    expect report(anonymous(), "11:00", rolls: 1).status() == 401
    for film in ["", `,"film":null`, `,"film":{"rolls_120":-1}`, `,"film":{"rolls":1}`] {
      expect ann.post("/reports", `{"start":"2027-03-01T11:00:00Z"` + film + "}").status() == 400
    }

    for (member, time, code) in [
      (bob, "09:00", "not_found"),  // That's when the bath was mixed.
      (bob, "06:00", "not_found"),
      (bob, "10:00", "not_yours"),
      (bob, "14:00", "not_yours"),
      (ann, "14:00", "not_begun"),
      (ann, "10:00", "too_much_film"),
      (ann, "11:00", "too_much_film"),
    ] {
      expect report(member, time, rolls: 21).text_at("error") == code
    }

    expect report(ann, "11:00", rolls: 21).text_at("message").contains(" 1600 ")
    set_clock("13:00")  // The second bath's mixing begins.
    expect report(ann, "11:00", rolls: 1).text_at("error") == "too_late"
    expect ann.get("/baths").body == ledger
  })
}

test "a member who isn't listed can report, and a keeper can for one who has left" {
  with_keeper(() => {
    (eve, kay) = (sign_up("eve"), sign_up("kay"))
    _ = book(eve, "10:00", rolls: 1)
    set_clock("10:30")

    // The bath in the tank keeps its own capacity.
    start(["MEMBERS=kay@example.com", "CAPACITY=80"])
    expect report(eve, "10:00", rolls: 24).status() == 204

    expect leave(eve) == 204
    expect report(kay, "10:00", rolls: 3).status() == 204
    expect kay.get("/board").int_at("baths.0.charged") == 240
  })
}

test "a report stands if the clock is set back to before its session" {
  with_server(() => {
    (ann, bob) = (sign_up("ann"), sign_up("bob"))
    _ = book(ann, "10:00", rolls: 1)
    set_clock("10:05")
    expect report(ann, "10:00", rolls: 4).status() == 204

    move_clock(-10m)
    expect book(bob, "14:00", rolls: 1).int_at("development_seconds") == 540
  })
}

test "a report, a booking and two discards at once all count, whichever is first" {
  with_keeper(() => {
    (ann, bob, kay) = (sign_up("ann"), sign_up("bob"), sign_up("kay"))
    _ = book(ann, "10:00", rolls: 1)
    set_clock("10:30")
    since = checkpoint()
    statuses = simulate(only: [], () => {
      tasks.map_index(4, i => match i {
        0 => report(ann, "10:00", rolls: 24).status()
        1 => book(bob, "11:00", rolls: 1).status()
        else => discard(kay, 1)
      })
    })

    expect statuses[..2] == [204, 201] and statuses[2..].sorted() == [204, 409]
    expect bookings_of(bob) == ["12:00 bath 2 480s"] and told_of_moves(since) == ["bob"]
    expect bob.get("/board").int_at("baths.0.charged") == 1920
  })
}

test "whatever fails, a report is saved with its push and its email, or not at all" {
  set_time_limit(5m)
  with_server(() => {
    (ann, bob) = (sign_up("ann"), sign_up("bob"))
    anns = "/bookings/{book(ann, "10:00", rolls: 1).text_at("id")}"
    _ = book(bob, "14:00", rolls: 1)
    set_clock("13:30")
    since = checkpoint()
    reply = simulate(() => report(ann, "10:00", rolls: 24))

    is_saved = ann.get(anns).int_at("area") == 1920
    if reply.end is :status(204) { expect is_saved }
    if is_saved {
      expect bob.get("/bookings").int_at("bookings.0.bath") == 2
      expect becomes_true(20m, () => not emails_to("bob", since).is_empty())
    } else {
      expect bookings_of(bob) == ["14:00 bath 1 495s"] and told_of_moves(since).is_empty()
    }
  })
}
