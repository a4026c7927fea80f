// Looks for a way in which one member could keep moving bookings and having emails sent. Each
// change may be fair by itself, so this repeats a few of them for as long as a day.
import settings
import server/jobs { Queue }
import server/saved_state { Tx }
import ./bath { Booking }
import ./chemistry { Film }
import ./notices { MoveOutbox }
import ./roster { Roster }
import ./samples { Accounts, at, recipe }
import ./state { State }

with settings.Given = settings.give(Roster.anyone())

type Position = Int where 0 <= it <= 3  // among some bookings, counting back from the last
type Gap = Int where 0 <= it <= 2
type Rolls = Int where 1 <= it <= 3
type Pause = Int where 0 <= it <= 80

// Bo books nine minutes that end `gap` minutes before one of Ann's sessions, perhaps cancels one of
// his own, perhaps leaves and joins again, and waits `pause` seconds.
data Round {
  before: Position,
  gap: Gap,
  rolls: Rolls,
  cancel: Position?,
  rejoins: Bool,
  pause: Pause,
}

type Rounds = List<Round> where 1 <= it.size <= 3

fn booking_of(member_id: Str, position: Position, state: State) -> Booking? {
  theirs = state.baths.all()
    .values()
    .flat_map(bath => bath.sessions.map(session => session.booking))
    .filter(booking => booking.member_id == member_id)
  if theirs.is_empty() { none } else { theirs[theirs.size - 1 - position % theirs.size] }
}

fn play(edit state: State, edit tx: Tx, round: Round) {
  anns = booking_of("ann", round.before, state) else panic("Ann's bookings are never lost")
  start = anns.start - (round.gap + 9) * 1m
  _ = state.book(edit tx, start, 9, Film { rolls_35mm: round.rolls }) catch e {
    expect e.status is 409 | 429
  }

  if round.cancel is some(position) and booking_of(tx.user_id, position, state) is some(bos) {
    state.cancel(edit tx, bos.id)
  }
}

// Bo may make 200 bookings in a day, and cancel each of them.
fn expect_at_most_400_emails_each(rounds: Rounds) {
  var state = State(), setup = saved_state.fake_tx("ann", at(0))
  state.change_recipe(edit setup, recipe)
  for minute in [2_000, 3_000, 3_060] {
    _ = state.book(edit setup, at(minute), 60, Film { rolls_35mm: 1 })
  }

  var now = at(0), to_ann = 0, to_bo = 0
  var accounts = Accounts(), bo = accounts.join("bo@example.com")
  for i in 0..600 {
    round = rounds[i % rounds.size]
    now += round.pause * 1s + 1ms  // Each change needs a time of its own, to get a new id.
    var tx = accounts.tx(bo, now)
    play(edit state, edit tx, round)
    to_ann += MoveOutbox {}.count_for(tx, "ann")
    to_bo += MoveOutbox {}.count_for(tx, bo)

    if round.rejoins {
      accounts.leave(bo)
      tx = accounts.tx(bo, now)
      state.remove_member(edit tx, bo)
      to_ann += MoveOutbox {}.count_for(tx, "ann")
      bo = accounts.join("bo@example.com")
    }
  }

  expect to_ann <= 400 and to_bo <= 400
}

test "no round that a member repeats for a day sends anyone over 400 emails" {
  (before, gap, rolls) = (each(0..3), each(0, 2), each(1..=3))
  cancel: Position? = each(none, some(0), some(1))
  expect_at_most_400_emails_each([
    Round { before, gap, rolls, cancel, rejoins: each(false, true), pause: 0 },
  ])
}

test "no mix of rounds that a member repeats for a day sends anyone over 400 emails" (
  rounds: Rounds,
) {
  expect_at_most_400_emails_each(rounds)
}
