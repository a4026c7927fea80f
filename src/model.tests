// Compares the ledger and its emails with a plain model, which is one list of the room's uses in
// whole minutes. It shares no code with the planner.
import settings
import zone { Zone }
import server/jobs { Queue }
import server/saved_state { Tx }
import ./booking_mail
import ./chemistry { Film, Recipe }
import ./notices { MoveOutbox }
import ./samples { Accounts, at }
import ./state { State }

with settings.Given = settings.give(samples.club())

// `member` is an account's id. A mixing period has none, and has the recipe that it's mixed by and
// any discard.
data Use {
  member: Text = "",
  id: Text = "",
  start: Int,
  end: Int,
  area: Int = 0,
  seconds: Int = 0,
  recipe: Recipe? = none,
  discarded_ms: Int? = none,
}

data Model {
  recipe: Recipe,
  uses: List<Use> = [],
  now_ms: Int = 0,
  made: List<(Sender, Int)> = [],  // who made each booking or report, and at what `now_ms`
}

fn Model.minute(self) -> Int { @now_ms / 60_000 }

fn Model.waiting(self) -> List<Use> {
  @uses.filter(use => use.member != "" and use.start > @minute())
}

fn Model.made_in_last_day(self, sender: Sender) -> Int {
  @made.count(((maker, ms)) => maker == sender and @now_ms - ms < 86_400_000)
}

// A session has to cover its quote in a bath that has just enough left for it.
fn Model.fewest_minutes(self, area: Int) -> Int {
  longest = @recipe.base_seconds + (@recipe.capacity - area) * @recipe.extra_seconds_per_roll / 80
  var minutes = 1
  while minutes * 60 < longest { minutes += 1 }
  minutes
}

data Tank { mixing: Use, recipe: Recipe, used: Int, latest: Use }

fn Tank.seconds_by_use(self) -> Int {
  @recipe.base_seconds + @used * @recipe.extra_seconds_per_roll / 80
}

fn Tank.will_do(self, area: Int, minutes: Int, end: Int) -> Bool {
  if @quote() - @seconds_by_use() > @seconds_by_use() / 10 { return false }
  if @quote() != @seconds_by_use() and @quote() > minutes * 60 { return false }
  if @recipe.shelf_days > 0 and end - @mixing.end > @recipe.shelf_days * 1_440 { return false }
  @used + area <= @recipe.capacity and @mixing.discarded_ms is none
}

// The latest bath, or none if there hasn't been one.
fn Model.tank(self) -> Tank? {
  mixed = try @uses.find_last_where(use => use.member == "")
  used = @uses[mixed..].sum(use => use.area)
  Tank { mixing: @uses[mixed], recipe: try @uses[mixed].recipe, used, latest: try @uses.last() }
}

// The recipe's time, unless that would break the rule that each quote is longer than the last.
fn Tank.quote(self) -> Int {
  var seconds = @seconds_by_use()
  while seconds < @latest.seconds or (seconds == @latest.seconds and @latest.area > 0) {
    seconds += 1
  }

  seconds
}

// What the other sessions that have begun leave for the one at `place`, if its bath is in the tank.
fn Model.room_for(self, place: Int) -> Int {
  begun = @uses.filter(use => use.start <= @minute() and use != @uses[place])
  tank = Model { ..self, uses: begun }.tank() else panic("a session has a bath")
  tank.recipe.capacity - tank.used
}

fn Model.is_open(self, place: Int) -> Bool {
  since = @uses[place + 1..].filter(use => use.start <= @minute())
  if @uses[place].start > @minute() or since.any(use => use.member == "") { return false }
  since.is_empty() or @now_ms - @uses[place].end * 60_000 <= 86_400_000
}

// What a member's email has to say about one of their bookings.
data News { member: Text, paragraph: Text }

fn clock_time(minute: Int) -> Text { Zone.new_utc().format("%a %-d %b %Y %H:%M UTC", at(minute)) }

fn news_of(wanted: Use, placed: Use, mixing: Use) -> News {
  paragraph = """
    Your booking for {clock_time(wanted.start)} has moved.
      Starts: {clock_time(placed.start)}
      Ends: {clock_time(placed.end)}
      Development time: {placed.seconds / 60} min {placed.seconds % 60} s
      Its bath is mixed from {clock_time(mixing.start)} to {clock_time(mixing.end)}.
    """
  News { member: placed.member, paragraph }
}

fn Model.reschedule(edit self, waiting: [Use]) -> List<News> {
  minute = @minute()
  @uses.retain(use => use.start <= minute)
  var news = List<News>()
  for wanted in waiting.sorted_by(use => use.start) {
    free_from = @uses.last()?.end else 0
    minutes = wanted.end - wanted.start
    end_if_kept = max(wanted.start, free_from) + minutes
    needs_mixing = not (@tank() is some(tank) and tank.will_do(wanted.area, minutes, end_if_kept))
    lead = if needs_mixing { @recipe.mixing_minutes } else { 0 }
    var start = wanted.start
    while start - lead < free_from or (start - lead) * 60_000 < @now_ms { start += 1 }

    if needs_mixing {
      @uses.push(Use { start: start - lead, end: start, recipe: @recipe })
    }

    tank = @tank() else panic("a bath has been mixed")
    placed = Use { ..wanted, start, end: start + minutes, seconds: tank.quote() }
    @uses.push(placed)
    if start != wanted.start { news.push(news_of(wanted, placed, tank.mixing)) }
  }

  news
}

fn minute_of(moment: Moment) -> Int {
  expect moment == moment.round_down(1m)
  (moment - at(0)) / 1m
}

fn uses_in(state: State) -> List<Use> {
  state.baths.all().values().flat_map(bath => {
    (start, end) = (minute_of(bath.mixing.start), minute_of(bath.mixing.end))
    discarded_ms = bath.discarded_at.map(moment => moment.ms())
    mixing: List<Use> = [Use { start, end, recipe: bath.recipe, discarded_ms }]
    mixing + bath.sessions.map(session => Use {
      member: session.booking.member_id,
      id: session.booking.id,
      start: minute_of(session.booking.start),
      end: minute_of(session.booking.end()),
      area: session.booking.area(),
      seconds: session.development_seconds,
    })
  })
}

// ## The steps

type Member = ann | bo | cy
type Position = Int where 0 <= it <= 8  // among the room's uses, counting back from the last
type Nudge = Int where -1 <= it <= 1
type Back = Int where -1 <= it <= 3
type Delay = Int where 0 <= it <= 480

// the minutes that are booked beyond the fewest that would do
type Spare = Int where -1 <= it <= 89

// Minutes that are drawn at random seldom meet, so a time may also be at the edge of another use,
// or just before a whole day has passed since it ended.
type When =
  | after(Delay)
  | near_start(Position, Nudge)
  | near_end(Position, Nudge)
  | day_after(Position, Spare)

fn Model.use_at(self, position: Position) -> Use? {
  if @uses.is_empty() { none } else { @uses[@uses.size - 1 - position % @uses.size] }
}

fn Model.minute_for(self, when: When) -> Int {
  match when {
    :after(minutes) => @minute() + minutes
    :near_start(position, nudge) => (@use_at(position)?.start else @minute()) + nudge
    :near_end(position, nudge) => (@use_at(position)?.end else @minute()) + nudge
    :day_after(position, early) => (@use_at(position)?.end else @minute()) + 1_440 - early
  }
}

table Format | area: Int {
  roll_35mm  | 80
  roll_120   | 80
  roll_220   | 160
  sheet_4x5  | 20
  sheet_5x7  | 35
  sheet_8x10 | 80
}

type Reported = List<Format> where it.size <= 3
type Pieces = List<Format> where 1 <= it.size <= 3

fn film_of(pieces: [Format]) -> Film {
  Film {
    rolls_35mm: pieces.count(piece => piece == :roll_35mm),
    rolls_120: pieces.count(piece => piece == :roll_120),
    rolls_220: pieces.count(piece => piece == :roll_220),
    sheets_4x5: pieces.count(piece => piece == :sheet_4x5),
    sheets_5x7: pieces.count(piece => piece == :sheet_5x7),
    sheets_8x10: pieces.count(piece => piece == :sheet_8x10),
  }
}

// A bath is small, so that a few bookings use it up or outlast it.
type SmallRecipe = Recipe
  where 100 <= it.capacity <= 400 and it.mixing_minutes <= 120 and it.shelf_days <= 2

// Kay is the keeper, and books nothing.
type Sender = kay | member(Member)

fn Sender.address(self) -> Text {
  "{if self is :member(member) { member.name } else { "kay" }}@example.com"
}

type Step =
  | book(Member, When, Spare, Pieces)
  | cancel(Member, Position)
  | leave(Member)
  | change_recipe(SmallRecipe)
  | report(Sender, Back, Reported)  // from the latest use of the room to have begun
  | discard(Sender, Nudge)          // from the number of the bath in the tank
  | wait_until(When)

// Takes the step in both, and returns what the model says that its emails have to tell.
fn take_step(edit state: State, edit tx: Tx, edit model: Model, step: Step) -> List<News> {
  match step {
    :book(member, when, spare, pieces) => {
      (start, area) = (model.minute_for(when), pieces.sum(piece => piece.area))
      minutes = (model.fewest_minutes(area) + spare).clamp(1, 1_440)
      refusal = if start <= model.minute() {
        "bad_start"
      } else if area > model.recipe.capacity {
        "too_much_film"
      } else if minutes < model.fewest_minutes(area) {
        "too_short"
      } else if model.uses.any(use => use.start < start + minutes and start < use.end) {
        "room_in_use"
      } else if model.waiting().count(use => use.member == tx.user_id) >= 100 {
        "too_many_bookings"
      } else if model.made_in_last_day(:member(member)) >= 200 {
        "too_many_today"
      } else {
        model.made.push((:member(member), model.now_ms))
        id = state.book(edit tx, at(start), minutes, film_of(pieces))
        new = Use { member: tx.user_id, id, start, end: start + minutes, area }
        return model.reschedule(model.waiting() + [new])
      }

      expect state.book(edit tx, at(start), minutes, film_of(pieces)) fails e and e.code == refusal
      []
    }
    :cancel(_, position) => {
      target = model.use_at(position) else return []
      if target.member != tx.user_id or target.start <= model.minute() {
        status = if target.member != tx.user_id { 404 } else { 409 }
        expect state.cancel(edit tx, target.id) fails e and e.status == status
        return []
      }

      state.cancel(edit tx, target.id)
      model.reschedule(model.waiting().filter(use => use != target))
    }
    :leave(_) => {
      state.remove_member(edit tx, copy tx.user_id)
      model.reschedule(model.waiting().filter(use => use.member != tx.user_id))
    }
    :change_recipe(recipe) => {
      if model.waiting().any(use => use.area > recipe.capacity) {
        expect state.change_recipe(edit tx, recipe) fails e and e.status == 409
        return []
      }

      state.change_recipe(edit tx, recipe)
      model.recipe = recipe
      model.reschedule(model.waiting())
    }
    :report(sender, back, pieces) => {
      place = model.uses.count(use => use.start <= model.minute()) - 1 - back
      target = copy (model.uses.get(place) else return [])
      area = pieces.sum(piece => piece.area)
      status = if target.member == "" {
        404
      } else if sender != :kay and tx.user_id != target.member {
        403
      } else if not model.is_open(place) or area > model.room_for(place) {
        409
      } else if model.made_in_last_day(sender) >= 200 {
        429
      } else {
        state.report(edit tx, at(target.start), film_of(pieces))
        model.made.push((sender, model.now_ms))
        model.uses[place].area = area
        return model.reschedule(model.waiting())
      }

      expect state.report(edit tx, at(target.start), film_of(pieces)) fails e and e.status == status
      []
    }
    :discard(sender, nudge) => {
      mixings = model.uses.filter(use => use.member == "")
      in_tank = mixings.count(use => use.start <= model.minute())
      number = in_tank + nudge
      status = if sender != :kay {
        403
      } else if number < 1 or number > mixings.size {
        404
      } else if number != in_tank or mixings[number - 1].discarded_ms is not none {
        409
      } else {
        state.discard(edit tx, number)
        for edit use in model.uses {
          if use == mixings[number - 1] { use.discarded_ms = model.now_ms }
        }

        return model.reschedule(model.waiting())
      }

      expect state.discard(edit tx, number) fails e and e.status == status
      []
    }
    :wait_until(when) => {
      model.now_ms = max(model.now_ms, model.minute_for(when) * 60_000)
      []
    }
  }
}

fn caller_of(step: Step) -> Sender? {
  match step {
    :book(member, _, _, _) | :cancel(member, _) | :leave(member) => Sender.member(member)
    :report(sender, _, _) | :discard(sender, _) => sender
    :change_recipe(_) | :wait_until(_) => none
  }
}

// Expects one email to the member with just these paragraphs, or no email if there are none.
fn expect_email(tx: Tx, member_id: Str, paragraphs: [Text]) {
  expect MoveOutbox {}.count_for(tx, member_id) == min(paragraphs.size, 1)
  job = MoveOutbox {}.first_for(tx, member_id) else return
  text = booking_mail.move_email_body(job.value.moves, Zone.new_utc())
  expect job.value.member_id == member_id
  expect text.contains(paragraphs.join("\n\n")) and text.count("has moved") == paragraphs.size
}

fn play(recipe: SmallRecipe, steps: [Step]) {
  var state = State(), model = Model { recipe }, setup = saved_state.fake_tx("", at(0))
  state.change_recipe(edit setup, recipe)

  var accounts = Accounts(), ids = Map<Sender, Text>()
  for sender in Member.all.map(member => Sender.member(member)) + [Sender.kay] {
    ids[sender] = accounts.join(sender.address())
  }

  var is_same_recipe = true
  for number, step in steps {
    caller_id = caller_of(step).map(sender => copy ids[sender]) else ""

    // Whoever leaves joins again at once, and may spell their address another way.
    if step is :leave(member) {
      accounts.leave(caller_id)
      address = Sender.member(member).address()
      ids[:member(member)] =
        accounts.join(if number % 2 == 0 { address } else { address.upper_ascii() })
    }

    var tx = accounts.tx(caller_id, at(0) + model.now_ms * 1ms)
    before = copy state
    news = take_step(edit state, edit tx, edit model, step)

    expect uses_in(state) == model.uses
    expect state.baths.all().values().sum(bath => bath.charged) == model.uses.sum(use => use.area)
    expect every i in 1..model.uses.size {
      model.uses[i].member == "" or model.uses[i - 1].seconds <= model.uses[i].seconds
    }

    if model.recipe != recipe { is_same_recipe = false }
    if is_same_recipe {
      expect model.uses.all(use => use.seconds <= (use.end - use.start) * 60)
    }

    for _, id in ids {
      theirs = news.filter(each => each.member == id)
      expect_email(tx, id, theirs.map(each => each.paragraph))
    }

    saved_state.run_rules(before, state, edit tx)
    expect tx.broken_rule is none

    // The step after a wait is exactly on the minute. Others are later, to get ids of their own.
    if step is not :wait_until(_) { model.now_ms += 1 }
  }
}

test "the ledger and its emails agree with the model, and keep the store's rules" (
  recipe: SmallRecipe,
  steps: List<Step>,
) {
  play(recipe, steps)
}

data Request { member: Member, when: When, spare: Spare, pieces: Pieces }

test "so do they on a busy board" (
  recipe: SmallRecipe,
  requests: [Request; 20],
  steps: List<Step>,
) {
  bookings = requests.map(each => Step.book(each.member, each.when, each.spare, each.pieces))
  play(recipe, bookings + steps)
}

type Gap = Int where 0 <= it <= 120

// Steps that are drawn freely seldom come while a session is the latest, and others are waiting.
data Visit { gap: Gap, sender: Sender, reported: Reported, is_spoiled: Bool, step: Step? }

test "so do they as a busy board's sessions are reported on, and its baths discarded" (
  recipe: SmallRecipe,
  requests: [Request; 12],
  visits: [Visit; 12],
) {
  var steps = requests.map(each => Step.book(each.member, each.when, each.spare, each.pieces))
  for visit in visits {
    steps.push(:wait_until(:after(visit.gap)))
    steps.push(:report(visit.sender, 0, visit.reported))
    if visit.is_spoiled { steps.push(:discard(visit.sender, 0)) }
    if visit.step is some(step) { steps.push(step) }
  }

  play(recipe, steps)
}

// Each session follows the last, so that several are open to reports, and each is reported on.
data Turn { member: Member, spare: Spare, piece: Format }
data Hindsight { back: Back, reported: Reported, step: Step? }

test "so do they as a busy evening's sessions are reported on late" (
  recipe: SmallRecipe,
  turns: [Turn; 10],
  reports: [Hindsight; 10],
) {
  var steps = turns.map(turn => Step.book(turn.member, :near_end(0, 1), turn.spare, [turn.piece]))
  for i, late in reports {
    steps.push(:wait_until(:near_start(8 - min(i, 8), 0)))
    steps.push(:report(:kay, late.back, late.reported))
    if late.step is some(step) { steps.push(step) }
  }

  play(recipe, steps)
}

// A held quote only outlasts a session that has few minutes to spare.
test "so do they when short sessions follow a late report" (
  reported: Reported,
  films: [Pieces; 3],
) {
  short = films.map(pieces => Step.book(:cy, :near_end(0, 0), 0, pieces))
  opening: List<Step> = [
    :book(:ann, :after(100), 0, [:roll_220, :roll_220]),
    :book(:bo, :near_end(0, 0), 0, [:sheet_4x5]),
    :wait_until(:near_start(0, 0)),
  ]

  // The longer the base time, the more of these holds are within a tenth.
  steep = Recipe { ..samples.recipe, capacity: 400, extra_seconds_per_roll: 240 }
  for base_seconds in [480, 4_800, 9_600] {
    steps = opening + short + [Step.report(:kay, 1, reported)] + short
    play(Recipe { ..steep, base_seconds }, steps)
  }
}

test "so do they as a session closes to reports" {
  play(samples.recipe, [
    :book(:ann, :after(100), 1, [:sheet_4x5]),
    :book(:bo, :near_end(0, 0), 1, [:sheet_4x5]),
    :wait_until(:day_after(1, each(-1..=1))),
    :report(:kay, 1, []),
    :report(:member(:ann), 1, [:roll_120]),
  ])
}

test "so do they once a member has 100 bookings to come" {
  play(samples.recipe, List.filled(101, Step.book(:ann, :near_end(0, 1), 1, [:sheet_4x5])))
}

test "so do they once a member has made 200 bookings in a day" {
  round: List<Step> = [:book(:ann, :after(100), 1, [:sheet_4x5]), :cancel(:ann, 0)]
  play(samples.recipe, List.filled(201, round).flat_map(steps => steps))
}

type Few = Int where 0 <= it <= 3

test "so do they whatever a member does near their 200, such as leaving" (
  short_by: Few,
  steps: [Step; 8],
) {
  booking = Step.book(:ann, :after(100), 1, [:sheet_4x5])
  opening = List.filled(200 - short_by, [booking, :cancel(:ann, 0)]).flat_map(round => round)
  play(samples.recipe, opening + steps.flat_map(step => [step, booking, :leave(:ann)]))
}

test "so do they once a keeper has made 200 reports in a day" {
  opening: List<Step> = [:book(:ann, :after(100), 1, [:sheet_4x5]), :wait_until(:after(100))]
  play(samples.recipe, opening + List.filled(201, Step.report(:kay, 0, [])))
}

test "late reports count toward the 200 too" {
  opening: List<Step> = [
    :book(:ann, :after(100), 1, [:sheet_4x5]),
    :book(:bo, :near_end(0, 0), 1, [:sheet_4x5]),
    :wait_until(:after(200)),
  ]
  play(samples.recipe, opening + List.filled(200, Step.report(:member(:ann), 1, [])))
}
