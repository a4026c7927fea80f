// The email that tells a member that their booking has moved.
import server/scenarios { checkpoint, last_as_reply, power_loss, set_peer, start, wait }
import ./scenes { book, booking_json, bookings_of, emails_to, sign_up, today, with_server }

with scenarios

test "each member whose bookings moved gets one email, and nobody else does" {
  with_server(() => {
    (ann, bo, cy, di) = (sign_up("ann"), sign_up("bo"), sign_up("cy"), sign_up("di"))
    since = checkpoint()
    _ = cy.post("/bookings", booking_json(today("10:30"), rolls: 1, minutes: 30))
    for time in ["12:00", "14:00"] { _ = book(ann, time, rolls: 1) }
    _ = book(bo, "13:00", rolls: 1)
    _ = book(cy, "16:00", rolls: 1)

    expect book(di, "11:00", rolls: 23).status() == 201
    wait(1m)
    expect since.outgoing_calls("MAIL").size == 2
    expect emails_to("ann", since).size == 1 and emails_to("bo", since).size == 1

    anns = last_as_reply(emails_to("ann", since))
    expect anns.body.count("has moved") == 2
    expect anns.contains("Starts: Mon 1 Mar 2027 13:00 UTC")
    expect anns.contains("Starts: Mon 1 Mar 2027 15:00 UTC")
    expect anns.contains("mixed from Mon 1 Mar 2027 12:00 UTC to Mon 1 Mar 2027 13:00 UTC")
    expect bookings_of(ann) == ["13:00 bath 2 480s", "15:00 bath 2 510s"]
    expect last_as_reply(emails_to("bo", since)).contains("Development time: 8 min 15 s")
  })
}

test "an email outlasts a power loss and a long outage of the relay" {
  with_server(() => {
    ann = sign_up("ann")
    set_peer("smtp", :down)
    since = checkpoint()
    expect book(ann, "07:30", rolls: 1).text_at("start") == today("08:01")
    power_loss()
    start(["TIME_ZONE=America/New_York"])
    wait(4 * 24h)

    set_peer("smtp", :ok)
    wait(1h)
    expect emails_to("ann", since).size == 1
    expect last_as_reply(emails_to("ann", since)).contains("Starts: Mon 1 Mar 2027 03:01 EST")
  })
}

// Ann's booking for 12:00 on 5 March is pushed to 13:00, while the relay is doing this.
fn push_booking_during(trouble: scenarios.PeerResponse) {
  ann = sign_up("ann")
  _ = book(ann, "11:00", rolls: 1)
  _ = ann.post("/bookings", booking_json("2027-03-05T12:00:00Z", rolls: 1))
  set_peer("smtp", trouble)
  expect ann.post("/bookings", booking_json("2027-03-05T11:00:00Z", rolls: 23)).status() == 201
}

// A relay that's at its sending limit may answer 550, as it would for a bad address.
test "whatever a relay does for a day, the member is then told" {
  set_time_limit(120s)
  statuses = [421, 450, 451, 452, 500, 530, 535, 550, 551, 552, 553, 554]
  troubles = statuses.map(code => scenarios.PeerResponse.status(code)) + [:down, :drop, :stall]
  trouble = troubles[each(0..troubles.size)]
  with_server(() => {
    push_booking_during(trouble)
    wait(24h)

    since = checkpoint()
    set_peer("smtp", :ok)
    wait(2h)
    expect emails_to("ann", since).size == 1
    expect last_as_reply(emails_to("ann", since)).contains("Starts: Fri 5 Mar 2027 13:00 UTC")
  })
}

test "an email that's still refused after a week is given up" {
  with_server(() => {
    push_booking_during(:status(550))
    since = checkpoint()
    wait(7 * 24h - 1m)
    expect not since.was_logged("gave up")

    wait(20m)
    expect since.was_logged("gave up")
  })
}

test "an email that's still owed when its member leaves isn't sent, and others' are" {
  with_server(() => {
    (ann, bo) = (sign_up("ann"), sign_up("bo"))
    set_peer("smtp", :down)
    since = checkpoint()
    expect book(ann, "07:30", rolls: 24).text_at("start") == today("08:01")
    expect book(bo, "09:01", rolls: 1).text_at("start") == today("10:01")
    expect ann.delete("/me").status() == 204

    set_peer("smtp", :ok)
    wait(1h)
    expect emails_to("ann", since).is_empty() and emails_to("bo", since).size == 1
  })
}
