// These tests run the real server on a simulated network, disk and clock.
import tasks
import server/access_test { Customer }
import server/request_search
import server/scenarios {
  anonymous, becomes_true, checkpoint, kill, last_as_reply, move_clock, power_loss, send_sigterm,
  set_peer, start, wait,
}
import server/two_worlds
import ./scenes {
  book, booking_json, bookings_of, cancel, emails_to, join, leave, log_in, mailed_code, moment_of,
  password_of, report, set_clock, set_password, sign_up, today, with_server,
}

test "only the owner of an address can join with it" with scenarios {
  with_server(() => {
    (anns_code, bos_code) = (mailed_code("ann"), mailed_code("bo"))
    expect join("ann", bos_code).status() == 403
    expect join("ann", anns_code).status() == 201
    expect join("ann", bos_code).status() == 403  // not 409, which would show that she has joined

    ann = log_in("ann")
    expect ann.get("/board").status() == 200
    expect ann.post("/logout", "").status() == 204
    expect ann.get("/board").status() == 401
  })
}

test "a new ledger's board is empty, and only members see it" with scenarios {
  with_server(() => {
    expect anonymous().get("/board").status() == 401
    expect sign_up("ann").get("/board").int_at("baths.size") == 0
  })
}

test "a booking is quoted its time, is private to its member, and survives a crash" with scenarios {
  with_server(() => {
    (ann, bo) = (sign_up("ann"), sign_up("bo"))
    expect book(bo, "11:00", rolls: 2).int_at("development_seconds") == 480

    made = ann.post(
      "/bookings",
      `{"start":"2027-03-01T14:00:00+01:00","minutes":90,"film":{"rolls_120":1,"sheets_4x5":3}}`,
    )
    expect made.status() == 201
    expect made.text_at("start") == today("13:00") and made.text_at("end") == today("14:30")
    expect made.int_at("area") == 140 and made.int_at("development_seconds") == 510

    kill()
    start([])
    expect ann.get("/bookings/{made.text_at("id")}").body == made.body
    expect bo.get("/bookings/{made.text_at("id")}").status() == 404
    expect bookings_of(ann) == ["13:00 bath 1 510s"]
  })
}

test "an earlier booking ages the bath for later ones, and may bring a replacement" with scenarios {
  with_server(() => {
    (ann, bo) = (sign_up("ann"), sign_up("bo"))
    for time in ["13:00", "14:00", "15:00"] { _ = book(ann, time, rolls: 4) }
    expect bookings_of(ann) == ["13:00 bath 1 480s", "14:00 bath 1 540s", "15:00 bath 1 600s"]

    expect book(bo, "11:00", rolls: 20).status() == 201
    expect bookings_of(ann) == ["13:00 bath 1 780s", "15:00 bath 2 480s", "16:00 bath 2 540s"]
  })
}

test "film that has been developed stays charged as time passes" with scenarios {
  with_server(() => {
    ann = sign_up("ann")
    _ = book(ann, "11:00", rolls: 20)
    set_clock("11:30")
    expect book(ann, "11:45", rolls: 1).status() == 409
    expect book(ann, "12:00", rolls: 4).status() == 201
    expect book(ann, "13:00", rolls: 1).text_at("start") == today("14:00")

    set_clock("12:30")
    expect bookings_of(ann) == ["12:00 bath 1 780s", "14:00 bath 2 480s"]
  })
}

test "a booking that can't be kept is refused, and changes nothing" with scenarios {
  with_server(() => {
    ann = sign_up("ann")
    _ = book(ann, "12:00", rolls: 1)

    for (body, status, code) in [
      (booking_json(today("12:59"), 1), 409, "room_in_use"),
      (booking_json(today("10:01"), 1), 409, "room_in_use"),  // The bath is mixed from 11:00.
      (booking_json(today("15:00"), 25), 400, "too_much_film"),
      (booking_json(today("07:00"), 1), 400, "bad_start"),
      (booking_json("2027-03-01T15:00:30Z", 1), 400, "bad_start"),
      (booking_json("2028-03-02T15:00:00Z", 1), 400, "bad_start"),
      (booking_json("9999-12-31T23:59:00Z", 1), 400, "bad_start"),
      (booking_json(today("15:00"), 0), 400, "at least one roll or sheet"),
      (booking_json(today("15:00"), -1), 400, "rolls_35mm"),
      (booking_json(today("15:00"), 1, minutes: 0), 400, "minutes"),
      (booking_json(today("15:00"), 1, minutes: 1_441), 400, "minutes"),
    ] {
      reply = ann.post("/bookings", body)
      expect reply.status() == status and reply.contains(code)
    }

    expect bookings_of(ann) == ["12:00 bath 1 480s"]
  })
}

test "a session has to be long enough for the longest time that its film could be quoted"
    with scenarios {
  with_server(() => {
    ann = sign_up("ann")
    for (date, rolls, fewest) in [(10, 1, 14), (12, 12, 11), (14, 24, 8)] {
      short = ann.post("/bookings", booking_json("2027-03-{date}T18:00:00Z", rolls, fewest - 1))
      expect short.status() == 400 and short.text_at("message").contains(" {fewest} minutes")

      enough = ann.post("/bookings", booking_json("2027-03-{date + 1}T18:00:00Z", rolls, fewest))
      expect enough.status() == 201
    }
  })
}

test "a session that's already too short stays as it is, and is in nobody's way" with scenarios {
  with_server(() => {
    (ann, bo) = (sign_up("ann"), sign_up("bo"))
    start(["BASE_SECONDS=1", "EXTRA_SECONDS_PER_ROLL=4"])
    short = ann.post("/bookings", booking_json(today("14:00"), rolls: 12, minutes: 1))
    start(["BASE_SECONDS=480", "EXTRA_SECONDS_PER_ROLL=15"])

    for time in ["11:00", "14:01"] { expect book(bo, time, rolls: 1).status() == 201 }
    expect bookings_of(ann) == ["14:00 bath 1 495s"]
    expect ann.get("/bookings").text_at("bookings.0.end") == today("14:01")
    expect cancel(ann, short) == 204
  })
}

test "of two members who ask for the same hour at once, one gets it" with scenarios {
  with_server(() => {
    rivals = [sign_up("ann"), sign_up("bo")]
    replies = simulate(only: [], () => tasks.map_index(2, i => book(rivals[i], "12:00", rolls: 1)))
    expect replies.map(reply => reply.status()).sorted() == [201, 409]
  })
}

test "two members can't both have the last of a bath" with scenarios {
  with_server(() => {
    ann = sign_up("ann")
    rivals = [sign_up("bo"), sign_up("cy")]
    _ = book(ann, "11:00", rolls: 23)
    simulate(only: [], () => {
      _ = tasks.map_index(2, i => book(rivals[i], "{12 + i}:00", 1))
    })

    expect bookings_of(rivals[0]) == ["12:00 bath 1 825s"]
    expect bookings_of(rivals[1]) == ["14:00 bath 2 480s"]
  })
}

test "the board shows each mixing period and session, but not who booked it" with scenarios {
  with_server(() => {
    (ann, bo) = (sign_up("ann"), sign_up("bo"))
    _ = book(ann, "11:00", rolls: 20)
    _ = book(bo, "12:00", rolls: 5)

    board = ann.get("/board")
    expect board.int_at("baths.size") == 2
    expect board.int_at("baths.0.remaining") == 320
    expect board.json_at("baths.0.sessions.0.is_mine") == "true"
    expect board.json_at("baths.1")
      == `{"number":2,"mixing_start":"2027-03-01T12:00:00.000Z",`
        + `"mixing_end":"2027-03-01T13:00:00.000Z","expires_at":null,"discarded_at":null,`
        + `"capacity":1920,"charged":400,"remaining":1520,`
        + `"sessions":[{"start":"2027-03-01T13:00:00.000Z","end":"2027-03-01T14:00:00.000Z",`
        + `"area":400,"development_seconds":480,"is_mine":false}]}`
  })
}

test "the ledger keeps the baths that have left the board, newest first" with scenarios {
  with_server(() => {
    ann = sign_up("ann")
    for date in 10..22 {
      _ = ann.post("/bookings", booking_json("2027-03-{date}T12:00:00Z", 24))
    }

    move_clock(25 * 24h)
    expect ann.get("/board").int_at("baths.size") == 1

    first = ann.get("/baths")
    expect first.int_at("baths.size") == 10 and first.int_at("baths.0.number") == 12

    second = ann.get("/baths?from={first.text_at("next")}")
    expect second.int_at("baths.size") == 2 and second.json_at("next") == "null"
    expect second.text_at("baths.1.sessions.0.start") == "2027-03-10T12:00:00.000Z"
  })
}

test "canceling gives the film back to the bath, but makes nobody's session earlier"
    with scenarios {
  with_server(() => {
    (ann, bo) = (sign_up("ann"), sign_up("bo"))
    made = book(ann, "11:00", rolls: 24)
    _ = book(bo, "12:00", rolls: 1)
    expect bookings_of(bo) == ["13:00 bath 2 480s"]

    expect cancel(bo, made) == 404
    expect cancel(ann, made) == 204
    expect cancel(ann, made) == 404
    expect bookings_of(bo) == ["13:00 bath 1 480s"]
    expect bo.get("/board").int_at("baths.size") == 1
  })
}

test "a session that has begun can't be canceled" with scenarios {
  with_server(() => {
    ann = sign_up("ann")
    made = book(ann, "11:00", rolls: 1)
    set_clock("11:00")
    expect cancel(ann, made) == 409
  })
}

test "a bath that's being mixed is kept for the next member if its booking is canceled"
    with scenarios {
  with_server(() => {
    ann = sign_up("ann")
    made = book(ann, "11:00", rolls: 1)
    set_clock("10:30")
    expect cancel(ann, made) == 204
    expect book(ann, "10:45", rolls: 1).status() == 409
    expect book(ann, "11:00", rolls: 1).status() == 201
    expect bookings_of(ann) == ["11:00 bath 1 480s"]
  })
}

test "a member who leaves frees their later times, and their past film stays charged"
    with scenarios {
  with_server(() => {
    (ann, bo) = (sign_up("ann"), sign_up("bo"))
    for time in ["11:00", "13:00", "14:00"] { _ = book(ann, time, rolls: 4) }
    _ = book(bo, "15:00", rolls: 1)
    set_clock("12:00")

    expect ann.delete("/me").status() == 403
    expect leave(ann) == 204
    expect becomes_true(10s, () => bookings_of(bo) == ["15:00 bath 1 540s"])
  })
}

test "each member whose bookings moved gets one email, and nobody else does" with scenarios {
  with_server(() => {
    (ann, bo, cy, di) = (sign_up("ann"), sign_up("bo"), sign_up("cy"), sign_up("di"))
    since = checkpoint()
    _ = cy.post("/bookings", booking_json(today("10:30"), rolls: 1, minutes: 30))
    for time in ["12:00", "14:00"] { _ = book(ann, time, rolls: 1) }
    _ = book(bo, "13:00", rolls: 1)
    _ = book(cy, "16:00", rolls: 1)

    expect book(di, "11:00", rolls: 23).status() == 201
    wait(1m)
    expect since.outgoing_calls("MAIL").size == 2
    expect emails_to("ann", since).size == 1 and emails_to("bo", since).size == 1

    anns = last_as_reply(emails_to("ann", since))
    expect anns.body.count("has moved") == 2
    expect anns.contains("Starts: Mon 1 Mar 2027 13:00 UTC")
    expect anns.contains("Starts: Mon 1 Mar 2027 15:00 UTC")
    expect anns.contains("mixed from Mon 1 Mar 2027 12:00 UTC to Mon 1 Mar 2027 13:00 UTC")
    expect bookings_of(ann) == ["13:00 bath 2 480s", "15:00 bath 2 510s"]
    expect last_as_reply(emails_to("bo", since)).contains("Development time: 8 min 15 s")
  })
}

test "a cancellation that puts off a replacement emails those whom that pushes" with scenarios {
  with_server(() => {
    (ann, bo) = (sign_up("ann"), sign_up("bo"))
    since = checkpoint()
    made = book(ann, "11:00", rolls: 4)
    _ = book(ann, "12:00", rolls: 12)
    for time in ["14:00", "15:00"] { _ = book(bo, time, rolls: 12) }

    expect cancel(ann, made) == 204
    wait(1m)
    expect bookings_of(bo) == ["14:00 bath 1 660s", "16:00 bath 2 480s"]
    expect since.outgoing_calls("MAIL").size == 1 and emails_to("bo", since).size == 1
  })
}

test "a member can't keep pushing another's booking by booking and canceling" with scenarios {
  with_server(() => {
    (ann, bo) = (sign_up("ann"), sign_up("bo"))
    _ = book(bo, "11:00", rolls: 1)
    anns = "/bookings/{book(ann, "13:00", rolls: 1).text_at("id")}"
    since = checkpoint()

    // Bo uses up the bath just before Ann's session, and then takes that back.
    for round in 2..=201 {
      anns_start = moment_of(ann.get(anns).text_at("start"))
      made = bo.post("/bookings", booking_json("{anns_start - 9m}", rolls: 23, minutes: 9))
      expect made.status() == if round <= 200 { 201 } else { 429 }
      if round <= 200 { expect cancel(bo, made) == 204 }
    }

    wait(1m)
    expect emails_to("ann", since).size == 199

    // A restart doesn't lift the limit, and it's only on Bo, for a day.
    kill()
    start([])
    later = booking_json("2027-04-01T12:00:00Z", rolls: 1)
    expect bo.post("/bookings", later).text_at("error") == "too_many_today"
    expect book(ann, "12:00", rolls: 1).status() == 201
    move_clock(24h)
    expect bo.post("/bookings", later).status() == 201
  })
}

test "an email outlasts a power loss and a long outage of the relay" with scenarios {
  with_server(() => {
    ann = sign_up("ann")
    set_peer("smtp", :down)
    since = checkpoint()
    expect book(ann, "07:30", rolls: 1).text_at("start") == today("08:01")
    power_loss()
    start(["TIME_ZONE=America/New_York"])
    wait(4 * 24h)

    set_peer("smtp", :ok)
    wait(1h)
    expect emails_to("ann", since).size == 1
    expect last_as_reply(emails_to("ann", since)).contains("Starts: Mon 1 Mar 2027 03:01 EST")
  })
}

// Ann's booking for 12:00 on 5 March is pushed to 13:00, while the relay is doing this.
fn push_booking_during(trouble: scenarios.PeerResponse) {
  ann = sign_up("ann")
  _ = book(ann, "11:00", rolls: 1)
  _ = ann.post("/bookings", booking_json("2027-03-05T12:00:00Z", rolls: 1))
  set_peer("smtp", trouble)
  expect ann.post("/bookings", booking_json("2027-03-05T11:00:00Z", rolls: 23)).status() == 201
}

// A relay that's at its sending limit may answer 550, as it would for a bad address.
test "whatever a relay does for a day, the member is then told" with scenarios {
  set_time_limit(120s)
  statuses = [421, 450, 451, 452, 500, 530, 535, 550, 551, 552, 553, 554]
  troubles = statuses.map(code => scenarios.PeerResponse.status(code)) + [:down, :drop, :stall]
  trouble = troubles[each(0..troubles.size)]
  with_server(() => {
    push_booking_during(trouble)
    wait(24h)

    since = checkpoint()
    set_peer("smtp", :ok)
    wait(2h)
    expect emails_to("ann", since).size == 1
    expect last_as_reply(emails_to("ann", since)).contains("Starts: Fri 5 Mar 2027 13:00 UTC")
  })
}

test "an email that's still refused after a week is given up" with scenarios {
  with_server(() => {
    push_booking_during(:status(550))
    since = checkpoint()
    wait(7 * 24h - 1m)
    expect not since.was_logged("gave up")

    wait(20m)
    expect since.was_logged("gave up")
  })
}

test "an email that's still owed when its member leaves isn't sent, and others' are"
    with scenarios {
  with_server(() => {
    (ann, bo) = (sign_up("ann"), sign_up("bo"))
    set_peer("smtp", :down)
    since = checkpoint()
    expect book(ann, "07:30", rolls: 24).text_at("start") == today("08:01")
    expect book(bo, "09:01", rolls: 1).text_at("start") == today("10:01")
    expect ann.delete("/me").status() == 204

    set_peer("smtp", :ok)
    wait(1h)
    expect emails_to("ann", since).is_empty() and emails_to("bo", since).size == 1
  })
}

test "a booking and a cancellation at once are each announced, whichever is first" with scenarios {
  with_server(() => {
    (ann, bo, cy) = (sign_up("ann"), sign_up("bo"), sign_up("cy"))
    made = book(ann, "11:00", rolls: 4)
    _ = book(cy, "13:00", rolls: 4)
    since = checkpoint()
    statuses = simulate(only: [], () => {
      tasks.map_index(2, i => if i == 0 {
        cancel(ann, made)
      } else {
        book(bo, "12:00", 20).status()
      })
    })

    wait(1m)
    expect bookings_of(ann).is_empty()
    (theirs, emails) = (bookings_of(bo) + bookings_of(cy), emails_to("cy", since))
    expect emails.size == since.outgoing_calls("MAIL").size
    if statuses == [204, 201] {
      // Bo came first, while Ann's film was still charged, and pushed Cy.
      expect theirs == ["12:00 bath 1 480s", "14:00 bath 1 780s"] and emails.size == 1
      expect last_as_reply(emails).contains("Starts: Mon 1 Mar 2027 14:00 UTC")
    } else {
      // Ann came first, so the mixing moved to just before Cy's session.
      expect statuses == [204, 409] and theirs == ["13:00 bath 1 480s"] and emails.is_empty()
    }
  })
}

test "whatever fails, a retried booking is made once, and there's one email about it"
    with scenarios {
  set_time_limit(5m)
  with_server(() => {
    (ann, bo) = (sign_up("ann"), sign_up("bo").with_header("idempotency-key", "once"))
    for time in ["11:00", "13:00"] { _ = book(ann, time, rolls: 1) }
    since = checkpoint()

    first_try = simulate(() => {
      reply = book(bo, "12:00", rolls: 24)
      wait(1s)  // The emails are sent in this time.
      reply
    })

    if first_try.end is :status(201) { expect bookings_of(bo).size == 1 }
    expect book(bo, "12:00", rolls: 24).status() == 201
    expect bookings_of(bo) == ["13:00 bath 2 480s"]
    expect bookings_of(ann) == ["11:00 bath 1 480s", "15:00 bath 3 480s"]

    // If the relay's answer was lost, the same email is sent again, under the same id.
    for name in ["ann", "bo"] {
      expect becomes_true(20m, () => not emails_to(name, since).is_empty())
    }

    wait(1m)
    for name in ["ann", "bo"] {
      expect Set.of(emails_to(name, since).map(email => email.header("message-id"))).size == 1
    }
  })
}

test "an open board is told when sessions shift or are canceled, and not otherwise" with scenarios {
  with_server(() => {
    (ann, bo) = (sign_up("ann"), sign_up("bo"))
    for time in ["11:00", "13:00"] { _ = book(ann, time, rolls: 1) }
    expect anonymous().get("/board/events").status() == 401
    live = ann.stream("/board/events")
    expect live.next(2s).contains("changed")

    made = book(bo, "12:00", rolls: 23)
    expect live.next(2s).contains("changed")
    expect ann.get("/board").text_at("baths.1.sessions.0.start") == today("14:00")

    expect book(bo, "12:00", rolls: 1).status() == 409
    expect live.read_for(5s).is_empty()

    expect cancel(bo, made) == 204
    expect live.next(2s).contains("changed")
    live.close()
  })
}

test "an open board is told when the bath in the tank is replaced" with scenarios {
  with_server(() => {
    ann = sign_up("ann")
    for time in ["11:00", "13:00"] { _ = book(ann, time, rolls: 24) }
    live = ann.stream("/board/events")
    expect live.next(2s).contains("changed")

    set_clock("11:59")  // The second bath is mixed from 12:00.
    expect live.read_for(5s).is_empty()
    expect ann.get("/board").int_at("baths.0.number") == 1

    set_clock("12:00")
    expect ann.get("/board").int_at("baths.0.number") == 2
    expect live.read_for(5s).map(event => event.contains("changed")) == [true]
    live.close()
  })
}

test "a new recipe applies from the next bath, is announced to those it pushes, and is kept"
    with scenarios {
  with_server(() => {
    ann = sign_up("ann")
    for time in ["11:00", "13:00"] { _ = book(ann, time, rolls: 20) }
    set_clock("10:30")
    since = checkpoint()
    send_sigterm()
    start(["CAPACITY=1600", "BASE_SECONDS=300", "EXTRA_SECONDS_PER_ROLL=10", "MIXING_MINUTES=90"])
    wait(1m)
    expect bookings_of(ann) == ["11:00 bath 1 480s", "13:30 bath 2 300s"]

    send_sigterm()
    start(["CAPACITY=", "BASE_SECONDS=", "EXTRA_SECONDS_PER_ROLL=", "MIXING_MINUTES="])
    expect book(ann, "18:00", rolls: 21).status() == 400
    expect book(ann, "18:00", rolls: 2).int_at("development_seconds") == 300
    expect book(ann, "19:00", rolls: 1).int_at("development_seconds") == 320
    wait(1m)
    expect emails_to("ann", since).size == 1
  })
}

test "the service won't start with a capacity that's too small for a waiting booking"
    with scenarios {
  with_server(() => {
    ann = sign_up("ann")
    _ = book(ann, "11:00", rolls: 20)
    send_sigterm()
    since = checkpoint()
    start(["CAPACITY=1599"])
    expect since.exit_codes() == [1] and since.was_logged("too small for a booking of 1600")

    start(["CAPACITY=1600"])
    expect bookings_of(ann) == ["11:00 bath 1 480s"]
  })
}

test "if the clock is set back to before a session that no longer fits a bath, changes wait"
    with scenarios {
  with_server(() => {
    (ann, bo) = (sign_up("ann"), sign_up("bo"))
    _ = book(ann, "11:00", rolls: 20)
    _ = book(bo, "17:00", rolls: 1)
    small = book(ann, "15:00", rolls: 1)
    set_clock("11:05")
    send_sigterm()
    start(["CAPACITY=800"])

    move_clock(-10m)
    expect book(ann, "16:00", rolls: 1).text_at("error") == "clock_set_back"
    expect cancel(ann, small) == 503
    expect leave(bo) == 204

    wait(20m)  // The session begins again, and then Bo's booking goes.
    expect book(ann, "17:00", rolls: 1).status() == 201
    expect cancel(ann, small) == 204
    expect bookings_of(ann) == ["11:00 bath 1 480s", "17:00 bath 1 780s"]
  })
}

// The next two tests find each route by themselves, and copy the requests that are made here.
fn set_up_customer(name: Str) -> Customer {
  _ = sign_up(name)
  expect set_password(mailed_code(name, :reset), password_of(name)).status() == 204
  member = log_in(name)
  date = 10 + (access_test.names.find(name) else panic("an unknown customer"))
  for hour in 11..=13 {
    made = member.post("/bookings", booking_json("2027-03-{date}T{hour}:00:00Z", 8))
    expect made.status() == 201
  }

  spare = log_in(name)
  Customer { people: [member], leavers: [(spare, spare.new_request("POST", "/logout", ""))] }
}

test "each route keeps members apart" with scenarios {
  set_time_limit(5m)

  // There's one tank, so everyone's film shows in these.
  access_test.run(with_server, set_up_customer, [
    :shared_reply("GET /board"),
    :shared_reply("GET /baths"),

    // These need a session to have begun, so keepers.tests tries them.
    :untested("POST /reports"),
    :untested("POST /baths/:number/discard"),
  ])
}

test "no sequence of requests breaks a rule" (seed: request_search.Seed) with scenarios {
  request_search.run(with_server, seed, set_up_customer)
}

test "nobody can tell which of two other members made a booking" with scenarios {
  two_worlds.run(with_server, worlds => {
    (ann, bo, cy) = (sign_up("ann"), sign_up("bo"), sign_up("cy"))
    for time in ["11:00", "13:00"] { _ = book(cy, time, rolls: 1) }

    // It pushes Cy's second booking, so that his own times depend on it.
    _ = worlds.secretly_either(
      owner: ann,
      outsiders: [cy, anonymous()],
      () => book(ann, "12:00", rolls: 24),
      () => book(bo, "12:00", rolls: 24),
    )

    expect report(cy, "13:00", rolls: 1).status() == 403
  })
}
