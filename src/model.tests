// Compares the ledger with a plain model, which is one list of the room's uses in whole minutes. It
// shares no code with the planner.
import server/jobs { Queue }
import server/saved_state
import ./chemistry { Film }
import ./notices { Outbox }
import ./samples { at, recipe }
import ./state { State }

// A mixing period has no member.
data Use { member: Text = "", id: Text = "", start: Int, end: Int, area: Int = 0, seconds: Int = 0 }

data Model { uses: List<Use> = [], now: Int = 0 }

fn Model.waiting(self) -> List<Use> { @uses.filter(use => use.member != "" and use.start > @now) }

// How much of the latest bath has been used, or none if the tank is empty.
fn Model.used(self) -> Int? {
  mixed = try @uses.find_last_where(use => use.member == "")
  @uses[mixed..].sum(use => use.area)
}

// Returns the members whose bookings moved. The numbers are those of the sample recipe.
fn Model.reschedule(edit self, waiting: [Use]) -> Set<Text> {
  now = @now
  @uses.retain(use => use.start <= now)
  var moved = Set<Text>()
  for wanted in waiting.sorted_by(use => use.start) {
    needs_mixing = not (@used() is some(used) and used + wanted.area <= 240)
    free_from = max(now + 1, @uses.last()?.end else 0)
    var start = wanted.start
    while start - (if needs_mixing { 60 } else { 0 }) < free_from { start += 1 }

    if needs_mixing { @uses.push(Use { start: start - 60, end: start }) }
    seconds = 480 + (@used() else panic("a bath has been mixed")) / 4
    @uses.push(Use { ..wanted, start, end: start + wanted.end - wanted.start, seconds })
    if start != wanted.start { moved.add(wanted.member) }
  }

  moved
}

fn minute_of(moment: Moment) -> Int { (moment - at(0)) / 1m }

fn uses_in(state: State) -> List<Use> {
  state.baths.all().values().flat_map(bath => {
    mixing: List<Use> = [
      Use { start: minute_of(bath.mixing.start), end: minute_of(bath.mixing.end) },
    ]
    mixing + bath.sessions.map(session => Use {
      member: session.booking.member_id,
      id: session.booking.id,
      start: minute_of(session.booking.start),
      end: minute_of(session.booking.end()),
      area: session.booking.film.area(),
      seconds: session.development_seconds,
    })
  })
}

type Member = ann | bo | cy
type Slot = Int where 0 <= it <= 16    // in half hours
type Length = Int where 1 <= it <= 3   // in half hours
type Sheets = Int where 1 <= it <= 13  // A bath takes 12.

type Step = book(Member, Slot, Length, Sheets) | cancel(Member, Slot) | leave(Member) | wait(Slot)

// Takes the step in both, and returns the members whose bookings the model moved.
fn take_step(
  edit state: State,
  edit tx: saved_state.Tx,
  edit model: Model,
  step: Step,
) -> Set<Text> {
  match step {
    :book(member, slot, length, sheets) => {
      (start, minutes, film) = (model.now + slot * 30, length * 30, Film { sheets_4x5: sheets })
      is_taken = model.uses.any(use => use.start < start + minutes and start < use.end)
      if slot == 0 or sheets > 12 or is_taken {
        expect state.book(edit tx, at(start), minutes, film) fails _
        return Set()
      }

      id = state.book(edit tx, at(start), minutes, film)
      new = Use { member: member.name, id, start, end: start + minutes, area: sheets * 20 }
      model.reschedule(model.waiting() + [new])
    }
    :cancel(member, position) => {
      target = copy (model.uses.reversed().get(position) else return Set())
      if target.member != member.name or target.start <= model.now {
        expect state.cancel(edit tx, target.id) fails _
        return Set()
      }

      state.cancel(edit tx, target.id)
      model.reschedule(model.waiting().filter(use => use != target))
    }
    :leave(member) => {
      state.remove_member(edit tx, member.name)
      model.reschedule(model.waiting().filter(use => use.member != member.name))
    }
    :wait(half_hours) => {
      model.now += half_hours * 30
      Set()
    }
  }
}

fn caller_of(step: Step) -> Text {
  match step {
    :book(member, _, _, _) | :cancel(member, _) | :leave(member) => member.name
    :wait(_) => ""
  }
}

test "the ledger and its emails agree with the model, and keep the store's rules" (
  steps: List<Step>,
) {
  var state = State(), model = Model {}, setup = saved_state.fake_tx("", at(0))
  state.change_recipe(edit setup, recipe)

  for number, step in steps {
    // Each step is a little later within its minute, so that it gets an id of its own.
    var tx = saved_state.fake_tx(caller_of(step), at(model.now) + (number + 1) * 1ms)
    before = copy state
    moved = take_step(edit state, edit tx, edit model, step)

    expect uses_in(state) == model.uses
    for member in Member.all {
      expect Outbox {}.count_for(tx, member.name) == if moved.has(member.name) { 1 } else { 0 }
    }

    saved_state.run_rules(before, state, edit tx)
    expect tx.broken_rule is none
  }
}
