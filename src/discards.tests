// Discarding a spoiled bath.
import server/scenarios { anonymous, checkpoint, kill, start }
import ./scenes {
  book, bookings_of, cancel, discard, report, set_clock, sign_up, today, told_of_moves, with_keeper,
  with_server,
}

with scenarios

test "a keeper discards the bath in the tank, and the next session gets a fresh one" {
  with_keeper(() => {
    (ann, bob, kay) = (sign_up("ann"), sign_up("bob"), sign_up("kay"))
    anns = book(ann, "10:00", rolls: 5)
    expect book(bob, "11:00", rolls: 1).int_at("development_seconds") == 555
    since = checkpoint()

    set_clock("10:30")
    expect discard(anonymous(), 1) == 401 and discard(ann, 1) == 403 and discard(ann, 9) == 403
    expect discard(kay, 1) == 204

    set_clock("10:45")
    for _ in 0..2 {
      expect told_of_moves(since) == ["bob"]
      expect [1, 2, 9, 0].map(number => discard(kay, number)) == [409, 409, 404, 404]

      board = kay.get("/board")
      expect board.text_at("baths.0.discarded_at").starts_with("2027-03-01T10:30:00")
      expect board.int_at("baths.0.charged") == 400 and board.int_at("baths.0.remaining") == 1520
      expect board.text_at("baths.1.mixing_start") == today("11:00")
      expect board.json_at("baths.1.discarded_at") == "null"
      expect ann.get("/bookings/{anns.text_at("id")}").body == anns.body
      expect bookings_of(bob) == ["12:00 bath 2 480s"]

      kill()
      start([])
    }
  })
}

test "with nobody waiting, no mixing is planned until someone books" {
  with_keeper(() => {
    (ann, bob, kay) = (sign_up("ann"), sign_up("bob"), sign_up("kay"))
    _ = book(ann, "10:00", rolls: 1)
    set_clock("12:00")
    live = bob.stream("/board/events")
    expect live.next(2s).contains("changed")

    expect discard(kay, 1) == 204
    expect live.next(2s).contains("changed") and bob.get("/board").int_at("baths.size") == 1
    live.close()
    expect report(ann, "10:00", rolls: 2).status() == 204
    expect bob.get("/board").int_at("baths.0.charged") == 160

    _ = book(bob, "18:00", rolls: 1)
    expect bookings_of(bob) == ["18:00 bath 2 480s"]
    expect bob.get("/board").text_at("baths.1.mixing_start") == today("17:00")
  })
}

test "a bath can be discarded from when its mixing begins until the next one's does" {
  with_keeper(() => {
    (ann, kay) = (sign_up("ann"), sign_up("kay"))
    _ = book(ann, "10:00", rolls: 24)
    set_clock("08:59")
    expect discard(kay, 1) == 409

    set_clock("09:00")
    expect discard(kay, 1) == 204
    expect ann.get("/board").text_at("baths.0.mixing_end") == today("10:00")
    _ = book(ann, "13:00", rolls: 1)
    expect bookings_of(ann) == ["11:00 bath 2 480s", "13:00 bath 3 480s"]

    set_clock("12:00")
    expect discard(kay, 2) == 409 and discard(kay, 3) == 204
  })
}

test "setting the clock back doesn't put a discarded bath back in use" {
  // Before its mixing, the first bath is planned afresh.
  (back_to, bath) = each(("11:00", 2), ("09:30", 2), ("08:30", 1))
  with_keeper(() => {
    (ann, kay) = (sign_up("ann"), sign_up("kay"))
    _ = book(ann, "10:00", rolls: 1)
    set_clock("14:00")
    expect discard(kay, 1) == 204

    set_clock(back_to)
    expect book(ann, "13:00", rolls: 1).int_at("bath") == bath
    expect ann.get("/baths").json_at("baths.0.discarded_at") == "null"
  })
}

test "a keeper can't see or cancel another's booking, and is one only while KEEPERS says so" {
  with_server(() => {
    (ann, kay) = (sign_up("ann"), sign_up("kay"))
    anns = book(ann, "12:00", rolls: 1)
    set_clock("11:30")
    expect discard(kay, 1) == 403
    board = kay.get("/board").body

    start(["KEEPERS=kay@example.com"])
    expect kay.get("/board").body == board
    expect kay.get("/bookings/{anns.text_at("id")}").status() == 404 and cancel(kay, anns) == 404

    start(["KEEPERS=ann@example.com"])
    expect discard(kay, 1) == 403 and discard(ann, 1) == 204
  })
}

test "a discard doesn't count toward the 200 a day, and isn't refused for it" {
  with_keeper(() => {
    kay = sign_up("kay")
    _ = book(kay, "10:00", rolls: 1)
    for _ in 0..198 { expect cancel(kay, book(kay, "15:00", rolls: 1)) == 204 }

    set_clock("09:30")
    expect discard(kay, 1) == 204
    expect ["15:00", "17:00"].map(time => book(kay, time, rolls: 1).status()) == [201, 429]

    set_clock("10:30")
    expect discard(kay, 2) == 204
  })
}
