import ./chemistry { Film }
import ./samples { at, booking, recipe }

fn minute_of(moment: Moment) -> Int { (moment - at(0)) / 1m }

// A line for each bath, with the minutes at which its mixing and its sessions start, and each
// quote.
fn outline(plan: Plan) -> List<Text> {
  plan.baths.map(bath => {
    sessions = bath.sessions.map(session => {
      "{session.booking.member_id} {minute_of(session.booking.start)} {session.development_seconds}s"
    })

    "mix {minute_of(bath.mixing.start)}: {sessions.join(", ")}"
  })
}

fn from_empty_tank(waiting: [Booking]) -> Plan { lay_out(none, waiting, recipe, at(0)) }

test "nothing is mixed until someone books" { expect from_empty_tank([]).baths.is_empty() }

test "a bath may be used to its last square inch" {
  plan = from_empty_tank([booking("ann", 100, rolls: 2), booking("bo", 160, rolls: 1)])
  expect outline(plan) == ["mix 40: ann 100 480s, bo 160 520s"]
}

test "a replacement pushes the bookings after it, until a gap takes up the delay" {
  plan = from_empty_tank([
    booking("ann", 100, rolls: 3),
    booking("bo", 160, rolls: 1),
    booking("cy", 240, rolls: 1),
    booking("di", 340, rolls: 1),
  ])
  expect outline(plan) == ["mix 40: ann 100 480s", "mix 160: bo 220 480s, cy 280 500s, di 340 520s"]
  expect plan.placements.map(each => each.has_moved()) == [false, true, true, false]
}

test "a replacement that fits in a gap moves nobody" {
  plan = from_empty_tank([booking("ann", 100, rolls: 2), booking("bo", 900, rolls: 2)])
  expect outline(plan) == ["mix 40: ann 100 480s", "mix 840: bo 900 480s"]
}

test "the delays of two replacements add up" {
  plan = from_empty_tank([100, 160, 220].map(minute => booking("ann", minute, rolls: 2)))
  expect outline(plan) == ["mix 40: ann 100 480s", "mix 160: ann 220 480s", "mix 280: ann 340 480s"]
}

test "mixing can't start in the past" {
  plan = lay_out(none, [booking("ann", 100, rolls: 1)], recipe, at(90))
  expect outline(plan) == ["mix 90: ann 150 480s"]
}

test "the bath in the tank is used up by its own recipe, and the next follows the new one" {
  var in_tank = Bath(recipe, at(0))
  in_tank.charge(booking("ann", 60, rolls: 2))
  waiting = [booking("bo", 120, rolls: 1), booking("cy", 180, rolls: 1)]
  new_recipe = Recipe { ..recipe, base_seconds: 300, mixing_minutes: 10 }
  expect outline(lay_out(in_tank, waiting, new_recipe, at(70)))
    == ["mix 0: ann 60 480s, bo 120 520s", "mix 180: cy 190 300s"]
}

const day_recipe = Recipe { ..recipe, shelf_days: 1 }

test "a session may end just as its bath expires, and no later" {
  (minutes, expected) = each((60, 1), (61, 2))
  waiting = [booking("ann", 100, rolls: 1), booking("bo", 1_480, rolls: 1, minutes: minutes)]
  expect lay_out(none, waiting, day_recipe, at(0)).baths.size == expected
}

test "a push counts toward the expiry, and a fresh bath lasts for the longest session" {
  waiting = [booking("ann", 10, rolls: 1, minutes: 1_440), booking("bo", 1_450, 1, minutes: 10)]
  expect outline(lay_out(none, waiting, day_recipe, at(0)))
    == ["mix 0: ann 60 480s", "mix 1500: bo 1560 480s"]
}

test "a session that's too short for a held quote gets a fresh bath" {
  // Bo is quoted 540 or 539 seconds, and Ann then reports that she had no film.
  (base_seconds, expected) = each((500, "mix 240: cy 300 480s"), (499, "bo 120 539s, cy 300 540s"))
  var in_tank = Bath(Recipe { ..recipe, base_seconds }, at(0))
  in_tank.charge(booking("ann", 60, rolls: 2))
  in_tank.charge(booking("bo", 120, rolls: 1))
  in_tank.amend(:report(0, Film {}), at(130))

  plan = lay_out(in_tank, [booking("cy", 300, rolls: 2, minutes: 9)], recipe, at(130))
  expect outline(plan).join("; ").ends_with(expected)
}
