// Joining, logging in and leaving.
import server/scenarios { becomes_true }
import ./scenes {
  book, bookings_of, join, leave, log_in, mailed_code, set_clock, sign_up, with_server,
}

with scenarios

test "only the owner of an address can join with it" {
  with_server(() => {
    (anns_code, bos_code) = (mailed_code("ann"), mailed_code("bo"))
    expect join("ann", bos_code).status() == 403
    expect join("ann", anns_code).status() == 201
    expect join("ann", bos_code).status() == 403  // not 409, which would show that she has joined

    ann = log_in("ann")
    expect ann.get("/board").status() == 200
    expect ann.post("/logout", "").status() == 204
    expect ann.get("/board").status() == 401
  })
}

test "a member who leaves frees their later times, and their past film stays charged" {
  with_server(() => {
    (ann, bo) = (sign_up("ann"), sign_up("bo"))
    for time in ["11:00", "13:00", "14:00"] { _ = book(ann, time, rolls: 4) }
    _ = book(bo, "15:00", rolls: 1)
    set_clock("12:00")

    expect ann.delete("/me").status() == 403
    expect leave(ann) == 204
    expect becomes_true(10s, () => bookings_of(bo) == ["15:00 bath 1 540s"])
  })
}
