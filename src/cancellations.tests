// Canceling a booking.
import tasks
import server/scenarios { checkpoint, kill, last_as_reply, move_clock, start, wait }
import ./scenes {
  book, booking_json, bookings_of, cancel, emails_to, moment_of, set_clock, sign_up, with_server,
}

with scenarios

test "canceling gives the film back to the bath, but makes nobody's session earlier" {
  with_server(() => {
    (ann, bo) = (sign_up("ann"), sign_up("bo"))
    made = book(ann, "11:00", rolls: 24)
    _ = book(bo, "12:00", rolls: 1)
    expect bookings_of(bo) == ["13:00 bath 2 480s"]

    expect cancel(bo, made) == 404
    expect cancel(ann, made) == 204
    expect cancel(ann, made) == 404
    expect bookings_of(bo) == ["13:00 bath 1 480s"]
    expect bo.get("/board").int_at("baths.size") == 1
  })
}

test "a session that has begun can't be canceled" {
  with_server(() => {
    ann = sign_up("ann")
    made = book(ann, "11:00", rolls: 1)
    set_clock("11:00")
    expect cancel(ann, made) == 409
  })
}

test "a bath that's being mixed is kept for the next member if its booking is canceled" {
  with_server(() => {
    ann = sign_up("ann")
    made = book(ann, "11:00", rolls: 1)
    set_clock("10:30")
    expect cancel(ann, made) == 204
    expect book(ann, "10:45", rolls: 1).status() == 409
    expect book(ann, "11:00", rolls: 1).status() == 201
    expect bookings_of(ann) == ["11:00 bath 1 480s"]
  })
}

test "a cancellation that puts off a replacement emails those whom that pushes" {
  with_server(() => {
    (ann, bo) = (sign_up("ann"), sign_up("bo"))
    since = checkpoint()
    made = book(ann, "11:00", rolls: 4)
    _ = book(ann, "12:00", rolls: 12)
    for time in ["14:00", "15:00"] { _ = book(bo, time, rolls: 12) }

    expect cancel(ann, made) == 204
    wait(1m)
    expect bookings_of(bo) == ["14:00 bath 1 660s", "16:00 bath 2 480s"]
    expect since.outgoing_calls("MAIL").size == 1 and emails_to("bo", since).size == 1
  })
}

test "a member can't keep pushing another's booking by booking and canceling" {
  with_server(() => {
    (ann, bo) = (sign_up("ann"), sign_up("bo"))
    _ = book(bo, "11:00", rolls: 1)
    anns = "/bookings/{book(ann, "13:00", rolls: 1).text_at("id")}"
    since = checkpoint()

    // Bo uses up the bath just before Ann's session, and then takes that back.
    for round in 2..=201 {
      anns_start = moment_of(ann.get(anns).text_at("start"))
      made = bo.post("/bookings", booking_json("{anns_start - 9m}", rolls: 23, minutes: 9))
      expect made.status() == if round <= 200 { 201 } else { 429 }
      if round <= 200 { expect cancel(bo, made) == 204 }
    }

    wait(1m)
    expect emails_to("ann", since).size == 199

    // A restart doesn't lift the limit, and it's only on Bo, for a day.
    kill()
    start([])
    later = booking_json("2027-04-01T12:00:00Z", rolls: 1)
    expect bo.post("/bookings", later).text_at("error") == "too_many_today"
    expect book(ann, "12:00", rolls: 1).status() == 201
    move_clock(24h)
    expect bo.post("/bookings", later).status() == 201
  })
}

test "a booking and a cancellation at once are each announced, whichever is first" {
  with_server(() => {
    (ann, bo, cy) = (sign_up("ann"), sign_up("bo"), sign_up("cy"))
    made = book(ann, "11:00", rolls: 4)
    _ = book(cy, "13:00", rolls: 4)
    since = checkpoint()
    statuses = simulate(only: [], () => {
      tasks.map_index(2, i => if i == 0 {
        cancel(ann, made)
      } else {
        book(bo, "12:00", 20).status()
      })
    })

    wait(1m)
    expect bookings_of(ann).is_empty()
    (theirs, emails) = (bookings_of(bo) + bookings_of(cy), emails_to("cy", since))
    expect emails.size == since.outgoing_calls("MAIL").size
    if statuses == [204, 201] {
      // Bo came first, while Ann's film was still charged, and pushed Cy.
      expect theirs == ["12:00 bath 1 480s", "14:00 bath 1 780s"] and emails.size == 1
      expect last_as_reply(emails).contains("Starts: Mon 1 Mar 2027 14:00 UTC")
    } else {
      // Ann came first, so the mixing moved to just before Cy's session.
      expect statuses == [204, 409] and theirs == ["13:00 bath 1 480s"] and emails.is_empty()
    }
  })
}
