// The 200 bookings and reports a day belong to an address, however often its owner leaves and
// joins.
import tasks
import server/scenarios {
  TestClient, as_user, checkpoint, count_files_containing, kill, move_clock, start, stored_rows,
  wait,
}
import ./scenes {
  ask_for_code, book, booking_json, bookings_of, cancel, emails_to, join, leave, mailed_code,
  moment_of, report, set_clock, sign_up, with_server,
}

with scenarios

fn book_and_cancel(member: TestClient, times: Int) {
  for _ in 0..times {
    expect cancel(member, book(member, "15:00", rolls: 1)) == 204
  }
}

fn book_in_april(member: TestClient) -> Int {
  member.post("/bookings", booking_json("2027-04-01T12:00:00Z", rolls: 1)).status()
}

fn start_of(member: TestClient) -> Moment {
  moment_of(member.get("/bookings").text_at("bookings.0.start"))
}

test "leaving and joining again doesn't let a member go on pushing another's booking" {
  with_server(() => {
    (ann, eve) = (sign_up("ann"), sign_up("eve"))
    _ = ann.post("/bookings", booking_json("2027-03-09T10:00:00Z", rolls: 1))
    day_before = booking_json("2027-03-08T10:00:00Z", rolls: 1)
    _ = eve.post("/bookings", day_before)
    (asked_for, since) = (start_of(ann), checkpoint())
    for _ in 0..199 {
      expect cancel(eve, eve.post("/bookings", booking_json("{start_of(ann) - 1h}", 23))) == 204
    }

    expect leave(eve) == 204
    again = sign_up("EVE@example.com")
    for _ in 0..2 {
      expect again.post("/bookings", day_before).status() == 429
      wait(1m)
      kill()
      start([])
    }

    expect start_of(ann) == asked_for + 199h and emails_to("ann", since).size == 199
    expect book(ann, "15:00", rolls: 1).status() == 201

    move_clock(23h + 55m)
    wait(1m)
    expect book_in_april(again) == 429
    move_clock(3m)
    expect book_in_april(again) == 201
  })
}

test "a new account inherits its address's count, and nothing else" {
  with_server(() => {
    eve = sign_up("eve")
    _ = book(eve, "10:00", rolls: 1)
    book_and_cancel(eve, times: 147)
    _ = book(eve, "20:00", rolls: 1)
    set_clock("10:30")
    expect report(eve, "10:00", rolls: 2).status() == 204 and leave(eve) == 204

    again = sign_up("eve")
    expect bookings_of(again).is_empty() and report(again, "10:00", rolls: 1).status() == 403
    book_and_cancel(again, times: 50)
    expect book(again, "15:00", rolls: 1).status() == 429

    // Nor does the limit keep her from leaving, or from joining a third time.
    expect leave(again) == 204 and book_in_april(sign_up("eve")) == 429
  })
}

test "addresses that logging in takes for one share a count, though their domains differ" {
  with_server(() => {
    eve = sign_up("kay@φωσ.com")
    book_and_cancel(eve, times: 200)

    since = checkpoint()
    expect ask_for_code("kay@φως.com", :reset).status() == 202
    wait(1m)
    expect since.outgoing_calls("MAIL").size == 1
    expect since.outgoing_calls("MAIL kay@xn--4xafj.com").size == 1  // That's φωσ.com.

    expect leave(eve) == 204
    expect book(sign_up("kay@φως.com"), "15:00", rolls: 1).status() == 429
  })
}

test "a code still works after its owner has left, and makes a new account" {
  with_server(() => {
    code = mailed_code("ann")
    ann = as_user("ann").with_login(join("ann", code))
    anns = "/bookings/{book(ann, "10:00", rolls: 1).text_at("id")}"
    expect join("ann", code).status() == 409
    expect leave(ann) == 204 and ann.get(anns).status() == 401

    set_clock("07:59")
    joined = join("ann", code)
    expect joined.status() == 201 and as_user("ann").with_login(joined).get(anns).status() == 404
  })
}

test "bookings that are sent while their member leaves can't slip past the limit" {
  with_server(() => {
    eve = sign_up("eve")
    book_and_cancel(eve, times: 199)

    // A slow request is let in before she leaves, and makes its change afterward.
    sender = if each(false, true) { eve.with_slow_body(2s) } else { copy eve }
    statuses = simulate(only: [], () => {
      tasks.map_index(3, i => if i == 0 {
        leave(eve)
      } else {
        book(sender, "1{3 * i}:00", 1).status()
      })
    })

    expect statuses.sorted() is [201, 204, 401 | 429] | [204, 401, 401]
    expect book_in_april(sign_up("eve")) == if statuses.has(201) { 429 } else { 201 }
  })
}

fn tables_with(text: Str) -> List<Text> {
  stored_rows().filter(row => "{row.key} {row.value}".contains(text)).map(row => copy row.table)
}

test "the address of someone who has left is kept until 24 hours after their last booking" {
  with_server(() => {
    eve = sign_up("eve")
    _ = book(eve, "10:00", rolls: 1)
    set_clock("12:00")
    expect book_in_april(eve) == 201 and leave(eve) == 204

    wait(24h - 1m)
    expect tables_with("eve@") == ["made_by_address"]
    start([])
    wait(2m)
    expect tables_with("eve@").is_empty()

    wait(24h)
    expect count_files_containing("eve@") == 0
  })
}
