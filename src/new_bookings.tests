// Making a booking, and what it's quoted or refused for.
import tasks
import server/scenarios { becomes_true, checkpoint, kill, start, wait }
import ./scenes {
  book, booking_json, bookings_of, cancel, emails_to, set_clock, sign_up, today, with_server,
}

with scenarios

test "a booking is quoted its time, is private to its member, and survives a crash" {
  with_server(() => {
    (ann, bo) = (sign_up("ann"), sign_up("bo"))
    expect book(bo, "11:00", rolls: 2).int_at("development_seconds") == 480

    made = ann.post(
      "/bookings",
      `{"start":"2027-03-01T14:00:00+01:00","minutes":90,"film":{"rolls_120":1,"sheets_4x5":3}}`,
    )
    expect made.status() == 201
    expect made.text_at("start") == today("13:00") and made.text_at("end") == today("14:30")
    expect made.int_at("area") == 140 and made.int_at("development_seconds") == 510

    kill()
    start([])
    expect ann.get("/bookings/{made.text_at("id")}").body == made.body
    expect bo.get("/bookings/{made.text_at("id")}").status() == 404
    expect bookings_of(ann) == ["13:00 bath 1 510s"]
  })
}

test "an earlier booking ages the bath for later ones, and may bring a replacement" {
  with_server(() => {
    (ann, bo) = (sign_up("ann"), sign_up("bo"))
    for time in ["13:00", "14:00", "15:00"] { _ = book(ann, time, rolls: 4) }
    expect bookings_of(ann) == ["13:00 bath 1 480s", "14:00 bath 1 540s", "15:00 bath 1 600s"]

    expect book(bo, "11:00", rolls: 20).status() == 201
    expect bookings_of(ann) == ["13:00 bath 1 780s", "15:00 bath 2 480s", "16:00 bath 2 540s"]
  })
}

test "film that has been developed stays charged as time passes" {
  with_server(() => {
    ann = sign_up("ann")
    _ = book(ann, "11:00", rolls: 20)
    set_clock("11:30")
    expect book(ann, "11:45", rolls: 1).status() == 409
    expect book(ann, "12:00", rolls: 4).status() == 201
    expect book(ann, "13:00", rolls: 1).text_at("start") == today("14:00")

    set_clock("12:30")
    expect bookings_of(ann) == ["12:00 bath 1 780s", "14:00 bath 2 480s"]
  })
}

test "a booking that can't be kept is refused, and changes nothing" {
  with_server(() => {
    ann = sign_up("ann")
    _ = book(ann, "12:00", rolls: 1)

    for (body, status, code) in [
      (booking_json(today("12:59"), 1), 409, "room_in_use"),
      (booking_json(today("10:01"), 1), 409, "room_in_use"),  // The bath is mixed from 11:00.
      (booking_json(today("15:00"), 25), 400, "too_much_film"),
      (booking_json(today("07:00"), 1), 400, "bad_start"),
      (booking_json("2027-03-01T15:00:30Z", 1), 400, "bad_start"),
      (booking_json("2028-03-02T15:00:00Z", 1), 400, "bad_start"),
      (booking_json("9999-12-31T23:59:00Z", 1), 400, "bad_start"),
      (booking_json(today("15:00"), 0), 400, "at least one roll or sheet"),
      (booking_json(today("15:00"), -1), 400, "rolls_35mm"),
      (booking_json(today("15:00"), 1, minutes: 0), 400, "minutes"),
      (booking_json(today("15:00"), 1, minutes: 1_441), 400, "minutes"),
    ] {
      reply = ann.post("/bookings", body)
      expect reply.status() == status and reply.contains(code)
    }

    expect bookings_of(ann) == ["12:00 bath 1 480s"]
  })
}

test "a session has to be long enough for the longest time that its film could be quoted" {
  with_server(() => {
    ann = sign_up("ann")
    for (date, rolls, fewest) in [(10, 1, 14), (12, 12, 11), (14, 24, 8)] {
      short = ann.post("/bookings", booking_json("2027-03-{date}T18:00:00Z", rolls, fewest - 1))
      expect short.status() == 400 and short.text_at("message").contains(" {fewest} minutes")

      enough = ann.post("/bookings", booking_json("2027-03-{date + 1}T18:00:00Z", rolls, fewest))
      expect enough.status() == 201
    }
  })
}

test "a session that's already too short stays as it is, and is in nobody's way" {
  with_server(() => {
    (ann, bo) = (sign_up("ann"), sign_up("bo"))
    start(["BASE_SECONDS=1", "EXTRA_SECONDS_PER_ROLL=4"])
    short = ann.post("/bookings", booking_json(today("14:00"), rolls: 12, minutes: 1))
    start(["BASE_SECONDS=480", "EXTRA_SECONDS_PER_ROLL=15"])

    for time in ["11:00", "14:01"] { expect book(bo, time, rolls: 1).status() == 201 }
    expect bookings_of(ann) == ["14:00 bath 1 495s"]
    expect ann.get("/bookings").text_at("bookings.0.end") == today("14:01")
    expect cancel(ann, short) == 204
  })
}

test "of two members who ask for the same hour at once, one gets it" {
  with_server(() => {
    rivals = [sign_up("ann"), sign_up("bo")]
    replies = simulate(only: [], () => tasks.map_index(2, i => book(rivals[i], "12:00", rolls: 1)))
    expect replies.map(reply => reply.status()).sorted() == [201, 409]
  })
}

test "two members can't both have the last of a bath" {
  with_server(() => {
    ann = sign_up("ann")
    rivals = [sign_up("bo"), sign_up("cy")]
    _ = book(ann, "11:00", rolls: 23)
    simulate(only: [], () => {
      _ = tasks.map_index(2, i => book(rivals[i], "{12 + i}:00", 1))
    })

    expect bookings_of(rivals[0]) == ["12:00 bath 1 825s"]
    expect bookings_of(rivals[1]) == ["14:00 bath 2 480s"]
  })
}

test "whatever fails, a retried booking is made once, and there's one email about it" {
  set_time_limit(5m)
  with_server(() => {
    (ann, bo) = (sign_up("ann"), sign_up("bo").with_header("idempotency-key", "once"))
    for time in ["11:00", "13:00"] { _ = book(ann, time, rolls: 1) }
    since = checkpoint()

    first_try = simulate(() => {
      reply = book(bo, "12:00", rolls: 24)
      wait(1s)  // The emails are sent in this time.
      reply
    })

    if first_try.end is :status(201) { expect bookings_of(bo).size == 1 }
    expect book(bo, "12:00", rolls: 24).status() == 201
    expect bookings_of(bo) == ["13:00 bath 2 480s"]
    expect bookings_of(ann) == ["11:00 bath 1 480s", "15:00 bath 3 480s"]

    // If the relay's answer was lost, the same email is sent again, under the same id.
    for name in ["ann", "bo"] {
      expect becomes_true(20m, () => not emails_to(name, since).is_empty())
    }

    wait(1m)
    for name in ["ann", "bo"] {
      expect Set.of(emails_to(name, since).map(email => email.header("message-id"))).size == 1
    }
  })
}
