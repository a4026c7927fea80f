// Changing the recipe between starts.
import server/scenarios { checkpoint, move_clock, send_sigterm, start, wait }
import ./scenes { book, bookings_of, cancel, emails_to, leave, set_clock, sign_up, with_server }

with scenarios

test "a new recipe applies from the next bath, is announced to those it pushes, and is kept" {
  with_server(() => {
    ann = sign_up("ann")
    for time in ["11:00", "13:00"] { _ = book(ann, time, rolls: 20) }
    set_clock("10:30")
    since = checkpoint()
    send_sigterm()
    start(["CAPACITY=1600", "BASE_SECONDS=300", "EXTRA_SECONDS_PER_ROLL=10", "MIXING_MINUTES=90"])
    wait(1m)
    expect bookings_of(ann) == ["11:00 bath 1 480s", "13:30 bath 2 300s"]

    send_sigterm()
    start(["CAPACITY=", "BASE_SECONDS=", "EXTRA_SECONDS_PER_ROLL=", "MIXING_MINUTES="])
    expect book(ann, "18:00", rolls: 21).status() == 400
    expect book(ann, "18:00", rolls: 2).int_at("development_seconds") == 300
    expect book(ann, "19:00", rolls: 1).int_at("development_seconds") == 320
    wait(1m)
    expect emails_to("ann", since).size == 1
  })
}

test "the service won't start with a capacity that's too small for a waiting booking" {
  with_server(() => {
    ann = sign_up("ann")
    _ = book(ann, "11:00", rolls: 20)
    send_sigterm()
    since = checkpoint()
    start(["CAPACITY=1599"])
    expect since.exit_codes() == [1] and since.was_logged("too small for a booking of 1600")

    start(["CAPACITY=1600"])
    expect bookings_of(ann) == ["11:00 bath 1 480s"]
  })
}

test "if the clock is set back to before a session that no longer fits a bath, changes wait" {
  with_server(() => {
    (ann, bo) = (sign_up("ann"), sign_up("bo"))
    _ = book(ann, "11:00", rolls: 20)
    _ = book(bo, "17:00", rolls: 1)
    small = book(ann, "15:00", rolls: 1)
    set_clock("11:05")
    send_sigterm()
    start(["CAPACITY=800"])

    move_clock(-10m)
    expect book(ann, "16:00", rolls: 1).text_at("error") == "clock_set_back"
    expect cancel(ann, small) == 503
    expect leave(bo) == 204

    wait(20m)  // The session begins again, and then Bo's booking goes.
    expect book(ann, "17:00", rolls: 1).status() == 201
    expect cancel(ann, small) == 204
    expect bookings_of(ann) == ["11:00 bath 1 480s", "17:00 bath 1 780s"]
  })
}
