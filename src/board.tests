// The board, its live events and the ledger's pages.
import server/scenarios { anonymous, move_clock }
import ./scenes { book, booking_json, cancel, set_clock, sign_up, today, with_server }

with scenarios

test "a new ledger's board is empty, and only members see it" {
  with_server(() => {
    expect anonymous().get("/board").status() == 401
    expect sign_up("ann").get("/board").int_at("baths.size") == 0
  })
}

test "the board shows each mixing period and session, but not who booked it" {
  with_server(() => {
    (ann, bo) = (sign_up("ann"), sign_up("bo"))
    _ = book(ann, "11:00", rolls: 20)
    _ = book(bo, "12:00", rolls: 5)

    board = ann.get("/board")
    expect board.int_at("baths.size") == 2
    expect board.int_at("baths.0.remaining") == 320
    expect board.json_at("baths.0.sessions.0.is_mine") == "true"
    expect board.json_at("baths.1")
      == `{"number":2,"mixing_start":"2027-03-01T12:00:00.000Z",`
        + `"mixing_end":"2027-03-01T13:00:00.000Z","expires_at":null,"discarded_at":null,`
        + `"capacity":1920,"charged":400,"remaining":1520,`
        + `"sessions":[{"start":"2027-03-01T13:00:00.000Z","end":"2027-03-01T14:00:00.000Z",`
        + `"area":400,"development_seconds":480,"is_mine":false}]}`
  })
}

test "the ledger keeps the baths that have left the board, newest first" {
  with_server(() => {
    ann = sign_up("ann")
    for date in 10..22 {
      _ = ann.post("/bookings", booking_json("2027-03-{date}T12:00:00Z", 24))
    }

    move_clock(25 * 24h)
    expect ann.get("/board").int_at("baths.size") == 1

    first = ann.get("/baths")
    expect first.int_at("baths.size") == 10 and first.int_at("baths.0.number") == 12

    second = ann.get("/baths?from={first.text_at("next")}")
    expect second.int_at("baths.size") == 2 and second.json_at("next") == "null"
    expect second.text_at("baths.1.sessions.0.start") == "2027-03-10T12:00:00.000Z"
  })
}

test "an open board is told when sessions shift or are canceled, and not otherwise" {
  with_server(() => {
    (ann, bo) = (sign_up("ann"), sign_up("bo"))
    for time in ["11:00", "13:00"] { _ = book(ann, time, rolls: 1) }
    expect anonymous().get("/board/events").status() == 401
    live = ann.stream("/board/events")
    expect live.next(2s).contains("changed")

    made = book(bo, "12:00", rolls: 23)
    expect live.next(2s).contains("changed")
    expect ann.get("/board").text_at("baths.1.sessions.0.start") == today("14:00")

    expect book(bo, "12:00", rolls: 1).status() == 409
    expect live.read_for(5s).is_empty()

    expect cancel(bo, made) == 204
    expect live.next(2s).contains("changed")
    live.close()
  })
}

test "an open board is told when the bath in the tank is replaced" {
  with_server(() => {
    ann = sign_up("ann")
    for time in ["11:00", "13:00"] { _ = book(ann, time, rolls: 24) }
    live = ann.stream("/board/events")
    expect live.next(2s).contains("changed")

    set_clock("11:59")  // The second bath is mixed from 12:00.
    expect live.read_for(5s).is_empty()
    expect ann.get("/board").int_at("baths.0.number") == 1

    set_clock("12:00")
    expect ann.get("/board").int_at("baths.0.number") == 2
    expect live.read_for(5s).map(event => event.contains("changed")) == [true]
    live.close()
  })
}
