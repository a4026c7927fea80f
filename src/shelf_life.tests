// Baths that expire.
import server/scenarios {
  Reply, TestClient, checkpoint, move_clock, run_command, send_sigterm, start,
}
import ./scenes {
  book, booking_json, bookings_of, discard, report, set_clock, sign_up, told_of_moves, with_keeper,
  with_server,
}

with scenarios

fn book_roll(member: TestClient, date: Str, time: Str) -> Reply {
  member.post("/bookings", booking_json("2027-{date}T{time}:00Z", rolls: 1))
}

test "a session that would end after its bath expires gets a fresh one" {
  with_server(() => {
    start(["SHELF_DAYS=7"])
    (ann, bob, cy, di) = (sign_up("ann"), sign_up("bob"), sign_up("cy"), sign_up("di"))
    since = checkpoint()
    _ = book_roll(ann, "06-01", "10:00")
    expect ann.get("/board").text_at("baths.0.expires_at") == "2027-06-08T10:00:00.000Z"

    _ = book_roll(bob, "06-08", "09:00")
    _ = book_roll(cy, "06-08", "10:00")
    expect bookings_of(bob) + bookings_of(cy) == ["09:00 bath 1 495s", "11:00 bath 2 480s"]
    expect told_of_moves(since) == ["cy"]

    expect book_roll(di, "05-31", "18:00").status() == 201
    expect ann.get("/board").text_at("baths.0.expires_at") == "2027-06-07T18:00:00.000Z"
    expect bookings_of(ann) + bookings_of(bob) + bookings_of(cy)
      == ["10:00 bath 1 495s", "09:00 bath 2 480s", "11:00 bath 2 495s"]
    expect told_of_moves(since) == ["cy"]
  })
}

test "a shelf life applies from the next bath to be mixed" {
  (restart, second) = each(("08:00", "10:00 bath 2 480s"), ("12:00", "10:00 bath 1 495s"))
  with_server(() => {
    ann = sign_up("ann")
    _ = book(ann, "10:00", rolls: 1)
    expect book_roll(ann, "12-26", "10:00").int_at("bath") == 1  // 300 days later
    expect ann.get("/board").json_at("baths.0.expires_at") == "null"

    set_clock(restart)
    start(["SHELF_DAYS=7"])
    expect bookings_of(ann).last() == some(second)
  })
}

test "a bath that has expired stays on the board, and can be reported on and discarded" {
  with_keeper(() => {
    start(["SHELF_DAYS=1"])
    (ann, kay) = (sign_up("ann"), sign_up("kay"))
    _ = book(ann, "10:00", rolls: 1)

    move_clock(3 * 24h)
    board = ann.get("/board")
    expect board.int_at("baths.size") == 1 and board.int_at("baths.0.number") == 1
    expect board.text_at("baths.0.expires_at") == "2027-03-02T10:00:00.000Z"

    expect report(ann, "10:00", rolls: 2).status() == 204
    expect ann.get("/board").int_at("baths.0.charged") == 160
    expect discard(kay, 1) == 204
  })
}

test "the shelf life is stored, and 0 lifts it" {
  with_server(() => {
    ann = sign_up("ann")
    start(["SHELF_DAYS=366"])
    start(["SHELF_DAYS="])
    _ = book(ann, "12:00", rolls: 1)
    expect ann.get("/baths").text_at("baths.0.expires_at") == "2028-03-01T12:00:00.000Z"

    start(["SHELF_DAYS=0"])
    expect ann.get("/baths").json_at("baths.0.expires_at") == "null"
  })
}

test "the service won't start with a shelf life that isn't 0 to 366 whole days" {
  days = each("367", "-1", "1.5", "week")
  with_server(() => {
    send_sigterm()
    refused = run_command("SHELF_DAYS={days}")
    expect refused.exit_code == 2 and refused.stderr.contains("SHELF_DAYS")
  })
}
