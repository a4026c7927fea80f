// Starts that fail, and what they leave behind.
import server/scenarios {
  anonymous, checkpoint, close, listen_at, run_command, send_sigterm, start, stored_rows,
}
import ./scenes { book, bookings_of, sign_up, today, told_of_moves, with_server }

with scenarios

test "a start on a port that's in use moves nobody, and one that succeeds does so at once" {
  with_server(() => {
    (ann, bob) = (sign_up("ann"), sign_up("bob"))
    _ = (book(ann, "10:00", rolls: 24), book(bob, "12:00", rolls: 1))
    send_sigterm()

    since = checkpoint()
    listen_at("another program", scenarios.port)
    refused = run_command("MIXING_MINUTES=90")
    expect refused.exit_code == 1 and refused.stderr.contains("can't listen")
    close("another program")

    start([])
    expect bookings_of(bob) == ["12:00 bath 2 480s"]
    expect bob.get("/board").text_at("baths.1.mixing_start") == today("11:00")
    expect told_of_moves(since).is_empty()

    start(["MIXING_MINUTES=90"])
    expect bookings_of(bob) == ["12:30 bath 2 480s"] and told_of_moves(since) == ["bob"]
  })
}

test "however a start fails, it changes nothing that's stored" {
  recipe = each(
    "CAPACITY=1840",
    "BASE_SECONDS=300",
    "EXTRA_SECONDS_PER_ROLL=20",
    "MIXING_MINUTES=90",
    "SHELF_DAYS=1",
  )
  (mistake, reason) = each(
    ("PORT=9000", "already in use"),
    ("HOST=nowhere.invalid", "can't listen"),
    ("HOST=nowhere.invalid PORT=0", "can't listen"),
    ("HOSTS=//", "HOSTS"),
    ("TIME_ZONE=Nowhere", "TIME_ZONE"),
    ("MEMBERS=ann", "MEMBERS"),
    ("CAPACITY=1839", "too small for a booking"),
  )
  with_server(() => {
    (ann, bob) = (sign_up("ann"), sign_up("bob"))
    _ = (book(ann, "10:00", rolls: 23), book(bob, "11:00", rolls: 1), book(bob, "13:00", rolls: 1))
    send_sigterm()

    before = stored_rows()
    listen_at("another program", 9000)
    refused = run_command("{recipe} {mistake}")
    expect refused.exit_code != 0 and refused.stderr.contains(reason)
    expect stored_rows() == before
  })
}

test "the service starts at either end of a number's range, and not just beyond it" {
  (name, lowest, highest) = each(
    ("CAPACITY", 20, 80_000),
    ("BASE_SECONDS", 1, 86_400),
    ("EXTRA_SECONDS_PER_ROLL", 4, 3_600),
    ("MIXING_MINUTES", 1, 1_440),
  )
  (allowed, beyond) = each((lowest, lowest - 1), (highest, highest + 1))
  with_server(() => {
    start(["{name}={allowed}"])
    expect anonymous().get("/healthz").status() == 200

    send_sigterm()
    refused = run_command("{name}={beyond}")
    expect refused.exit_code == 2 and refused.stderr.contains(name)
  })
}
