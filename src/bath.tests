import ./samples { at, booking, recipe }

test "each session is charged, and is quoted by the film that went before it" {
  var bath = Bath(recipe, at(0))
  expect bath.end() == at(60) and bath.remaining() == 240

  bath.charge(booking("ann", 60, rolls: 2))
  bos = booking("bo", 200, rolls: 1)
  expect bath.can_take(Booking { ..bos, film: Film { rolls_120: 1 } })
  expect not bath.can_take(Booking { ..bos, film: Film { rolls_120: 1, sheets_4x5: 1 } })

  bath.charge(bos)
  expect bath.sessions.map(session => session.development_seconds) == [480, 520]
  expect bath.end() == at(260) and bath.remaining() == 0
}

test "the room is in use during the mixing and the sessions, but not at their edges" {
  var bath = Bath(recipe, at(100))
  bath.charge(booking("ann", 200, rolls: 1))

  for (start, end) in [(0, 101), (159, 161), (199, 201), (210, 220), (259, 300), (0, 900)] {
    expect bath.uses_room_during(Period { start: at(start), end: at(end) })
  }

  for (start, end) in [(0, 100), (160, 200), (260, 300)] {
    expect not bath.uses_room_during(Period { start: at(start), end: at(end) })
  }
}

test "a session counts from the moment that it begins" {
  var bath = Bath(recipe, at(0))
  bath.charge(booking("ann", 60, rolls: 2))
  after_ann = copy bath
  bath.charge(booking("bo", 200, rolls: 1))

  expect bath.as_of(at(59)) == Bath(recipe, at(0))
  expect bath.as_of(at(199)) == after_ann
  expect bath.as_of(at(200)) == bath
}

test "a report changes what the latest session is charged, and the next one's quote" {
  (rolls, remaining, next_quote) = each((0, 160, 500), (1, 80, 520))
  var bath = Bath(recipe, at(0))
  bath.charge(booking("ann", 60, rolls: 1))
  bath.charge(booking("bo", 120, rolls: 1))
  expect bath.most_for(1) == 160

  bath.amend(:report(1, Film { rolls_220: 1 }), at(130))
  expect bath.remaining() == 0 and bath.most_for(1) == 160

  bath.amend(:report(1, Film { rolls_120: rolls }), at(140))
  expect bath.remaining() == remaining and bath.as_of(at(140)) == bath

  bath.charge(booking("cy", 180, rolls: 1))
  expect bath.sessions.map(session => session.development_seconds) == [480, 500, next_quote]
}

fn quotes_in(bath: Bath) -> List<Int> { bath.sessions.map(session => session.development_seconds) }

test "a report on an earlier session changes the charge, and no quote that's been made" {
  var bath = Bath(Recipe { ..recipe, capacity: 400 }, at(0))
  bath.charge(booking("ann", 60, rolls: 1))
  bath.charge(booking("bo", 120, rolls: 2))
  expect bath.most_for(0) == 240 and bath.most_for(1) == 320

  bath.amend(:report(0, Film { rolls_35mm: 2 }), at(130))
  expect bath.charged == 320 and bath.as_of(at(130)) == bath

  bath.charge(booking("cy", 180, rolls: 1))
  expect quotes_in(bath) == [480, 500, 560]
}

test "after a late report of less film, quotes are held until the charge catches up" {
  var bath = Bath(Recipe { ..recipe, capacity: 800 }, at(0))
  bath.charge(booking("ann", 60, rolls: 3))
  bath.charge(booking("bo", 120, rolls: 1))
  bath.amend(:report(0, Film {}), at(130))

  // By the charge alone, these would be 500, 540 and 560.
  for (minute, rolls) in [(180, 2), (240, 1), (300, 1)] {
    bath.charge(booking("cy", minute, rolls))
  }

  expect quotes_in(bath) == [480, 540, 541, 542, 560]
}

test "a held quote is the same as the one before, if that session had no film" {
  var bath = Bath(recipe, at(0))
  bath.charge(booking("ann", 60, rolls: 2))
  bath.charge(booking("bo", 120, rolls: 1))
  for place in 0..2 { bath.amend(:report(place, Film {}), at(130)) }

  bath.charge(booking("cy", 180, rolls: 1))
  expect quotes_in(bath) == [480, 520, 520]
}
