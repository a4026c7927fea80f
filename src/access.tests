// Looks for leaks and broken rules among ordinary members. keepers.tests adds a keeper.
import server/access_test { Customer }
import server/request_search
import server/scenarios { anonymous }
import server/two_worlds
import ./scenes {
  book, booking_json, log_in, mailed_code, password_of, report, set_password, sign_up, with_server,
}

with scenarios

// The next two tests find each route by themselves, and copy the requests that are made here.
fn set_up_customer(name: Str) -> Customer {
  _ = sign_up(name)
  expect set_password(mailed_code(name, :reset), password_of(name)).status() == 204
  member = log_in(name)
  date = 10 + (access_test.names.find(name) else panic("an unknown customer"))
  for hour in 11..=13 {
    made = member.post("/bookings", booking_json("2027-03-{date}T{hour}:00:00Z", 8))
    expect made.status() == 201
  }

  spare = log_in(name)
  Customer { people: [member], leavers: [(spare, spare.new_request("POST", "/logout", ""))] }
}

test "each route keeps members apart" {
  set_time_limit(5m)

  // There's one tank, so everyone's film shows in these.
  access_test.run(with_server, set_up_customer, [
    :shared_reply("GET /board"),
    :shared_reply("GET /baths"),

    // These need a session to have begun, so keepers.tests tries them.
    :untested("POST /reports"),
    :untested("POST /baths/:number/discard"),
  ])
}

test "no sequence of requests breaks a rule" (seed: request_search.Seed) {
  request_search.run(with_server, seed, set_up_customer)
}

test "nobody can tell which of two other members made a booking" {
  two_worlds.run(with_server, worlds => {
    (ann, bo, cy) = (sign_up("ann"), sign_up("bo"), sign_up("cy"))
    for time in ["11:00", "13:00"] { _ = book(cy, time, rolls: 1) }

    // It pushes Cy's second booking, so that his own times depend on it.
    _ = worlds.secretly_either(
      owner: ann,
      outsiders: [cy, anonymous()],
      () => book(ann, "12:00", rolls: 24),
      () => book(bo, "12:00", rolls: 24),
    )

    expect report(cy, "13:00", rolls: 1).status() == 403
  })
}
