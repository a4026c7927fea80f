// Looks for leaks and broken rules once sessions have begun, and the club has a keeper.
import server/access_test { Customer }
import server/request_search
import server/scenarios { move_clock }
import server/two_worlds
import ./scenes {
  book, booking_json, cancel, discard, log_in, now, report, report_json, set_clock, sign_up,
  with_keeper,
}

with scenarios

fn with_kay_joined(scene: fn()) {
  with_keeper(() => {
    _ = sign_up("kay")
    scene()
  })
}

// The member has a booking to come, and a session under way that's reported on, and whose bath is
// then discarded.
fn set_up_customer(name: Str) -> Customer {
  (member, kay) = (sign_up(name), log_in("kay"))
  soon = now().round_up(1m) + 3h
  made = member.post("/bookings", booking_json("{soon}", rolls: 8))
  expect member.post("/bookings", booking_json("{soon + 48h}", rolls: 8)).status() == 201

  move_clock(3h + 1m)
  expect member.post("/reports", report_json("{soon}", rolls: 20)).status() == 204
  expect discard(kay, made.int_at("bath")) == 204
  Customer { people: [member], staff: [kay], staff_only: ["/baths/:number/discard"] }
}

test "only a keeper discards a bath, or reports on another's session" {
  set_time_limit(5m)

  // There's one tank, so a discard shows in the bath that everyone's later bookings get.
  access_test.run(with_kay_joined, set_up_customer, [
    :shared_reply("GET /board"),
    :shared_reply("GET /baths"),
    :shared_reply("GET /bookings"),
    :shared_reply("GET /bookings/:id"),

    // access.tests tries these.
    :untested("DELETE /me"),
    :untested("POST /password"),
  ])
}

test "no sequence of requests breaks a rule" (seed: request_search.Seed) {
  set_time_limit(120s)
  request_search.run(with_kay_joined, seed, set_up_customer)
}

test "a keeper can't tell who booked, even by reporting on it or discarding its bath" {
  two_worlds.run(with_keeper, worlds => {
    (ann, bo, kay) = (sign_up("ann"), sign_up("bo"), sign_up("kay"))
    _ = worlds.secretly_either(
      owner: ann,
      outsiders: [kay],
      () => book(ann, "10:00", rolls: 1),
      () => book(bo, "10:00", rolls: 1),
    )

    set_clock("10:30")
    expect report(kay, "10:00", rolls: 2).status() == 204 and discard(kay, 1) == 204
    expect cancel(kay, book(kay, "11:00", rolls: 1)) == 204
  })
}
