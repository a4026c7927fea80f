// Compares the ledger and its emails with a plain model, which is one list of the room's uses in
// whole minutes. It shares no code with the planner.
import settings
import zone { Zone }
import server/jobs { Queue }
import server/saved_state { Tx }
import ./booking_mail
import ./chemistry { Film, Recipe }
import ./notices { MoveOutbox }
import ./samples { Accounts, at }
import ./state { State }

with settings.Given = settings.give(samples.club())

// ## The model

// `member` is an account's id. A mixing period has none, and has the recipe that it's mixed by and
// any discard.
data Use {
  member: Text = "",
  id: Text = "",
  start: Int,
  end: Int,
  area: Int = 0,
  seconds: Int = 0,
  recipe: Recipe? = none,
  discarded_ms: Int? = none,
}

data Model {
  recipe: Recipe,
  uses: List<Use> = [],
  now_ms: Int = 0,
  made: List<(Sender, Int)> = [],  // who made each booking or report, and at what `now_ms`
}

fn Model.minute(self) -> Int { @now_ms / 60_000 }

fn Model.waiting(self) -> List<Use> {
  @uses.filter(use => use.member != "" and use.start > @minute())
}

fn Model.mixings(self) -> List<Use> { @uses.filter(use => use.member == "") }

// The number of the bath in the tank, or 0 if there's none.
fn Model.tank_number(self) -> Int { @mixings().count(use => use.start <= @minute()) }

fn Model.made_in_last_day(self, sender: Sender) -> Int {
  @made.count(((maker, ms)) => maker == sender and @now_ms - ms < 86_400_000)
}

// A session has to cover its quote in a bath that has just enough left for it.
fn Model.fewest_minutes(self, area: Int) -> Int {
  longest = @recipe.base_seconds + (@recipe.capacity - area) * @recipe.extra_seconds_per_roll / 80
  var minutes = 1
  while minutes * 60 < longest { minutes += 1 }
  minutes
}

data Tank { mixing: Use, recipe: Recipe, used: Int, latest: Use }

fn Tank.seconds_by_use(self) -> Int {
  @recipe.base_seconds + @used * @recipe.extra_seconds_per_roll / 80
}

fn Tank.will_do(self, area: Int, minutes: Int, end: Int) -> Bool {
  if @quote() - @seconds_by_use() > @seconds_by_use() / 10 { return false }
  if @quote() != @seconds_by_use() and @quote() > minutes * 60 { return false }
  if @recipe.shelf_days > 0 and end - @mixing.end > @recipe.shelf_days * 1_440 { return false }
  @used + area <= @recipe.capacity and @mixing.discarded_ms is none
}

// The latest bath, or none if there hasn't been one.
fn Model.tank(self) -> Tank? {
  mixed = try @uses.find_last_where(use => use.member == "")
  used = @uses[mixed..].sum(use => use.area)
  Tank { mixing: @uses[mixed], recipe: try @uses[mixed].recipe, used, latest: try @uses.last() }
}

// The recipe's time, unless that would break the rule that each quote is longer than the last.
fn Tank.quote(self) -> Int {
  var seconds = @seconds_by_use()
  while seconds < @latest.seconds or (seconds == @latest.seconds and @latest.area > 0) {
    seconds += 1
  }

  seconds
}

// What the other sessions that have begun leave for the one at `place`, if its bath is in the tank.
fn Model.room_for(self, place: Int) -> Int {
  begun = @uses.filter(use => use.start <= @minute() and use != @uses[place])
  tank = Model { ..self, uses: begun }.tank() else panic("a session has a bath")
  tank.recipe.capacity - tank.used
}

fn Model.is_open(self, place: Int) -> Bool {
  since = @uses[place + 1..].filter(use => use.start <= @minute())
  if @uses[place].start > @minute() or since.any(use => use.member == "") { return false }
  since.is_empty() or @now_ms - @uses[place].end * 60_000 <= 86_400_000
}

// What a member's email has to say about one of their bookings.
data News { member: Text, paragraph: Text }

fn clock_time(minute: Int) -> Text { Zone.new_utc().format("%a %-d %b %Y %H:%M UTC", at(minute)) }

fn news_of(wanted: Use, placed: Use, mixing: Use) -> News {
  paragraph = """
    Your booking for {clock_time(wanted.start)} has moved.
      Starts: {clock_time(placed.start)}
      Ends: {clock_time(placed.end)}
      Development time: {placed.seconds / 60} min {placed.seconds % 60} s
      Its bath is mixed from {clock_time(mixing.start)} to {clock_time(mixing.end)}.
    """
  News { member: placed.member, paragraph }
}

fn Model.reschedule(edit self, waiting: [Use]) -> List<News> {
  minute = @minute()
  @uses.retain(use => use.start <= minute)
  var news = List<News>()
  for wanted in waiting.sorted_by(use => use.start) {
    free_from = @uses.last()?.end else 0
    minutes = wanted.end - wanted.start
    end_if_kept = max(wanted.start, free_from) + minutes
    needs_mixing = not (@tank() is some(tank) and tank.will_do(wanted.area, minutes, end_if_kept))
    lead = if needs_mixing { @recipe.mixing_minutes } else { 0 }
    var start = wanted.start
    while start - lead < free_from or (start - lead) * 60_000 < @now_ms { start += 1 }

    if needs_mixing {
      @uses.push(Use { start: start - lead, end: start, recipe: @recipe })
    }

    tank = @tank() else panic("a bath has been mixed")
    placed = Use { ..wanted, start, end: start + minutes, seconds: tank.quote() }
    @uses.push(placed)
    if start != wanted.start { news.push(news_of(wanted, placed, tank.mixing)) }
  }

  news
}

// ## What the model refuses
// Each gives the refusal's code or status, or none if the request is accepted.

fn Model.booking_refusal(self, sender: Sender, wanted: Use) -> Str? {
  if wanted.start <= @minute() { return "bad_start" }
  if wanted.area > @recipe.capacity { return "too_much_film" }
  if wanted.end - wanted.start < @fewest_minutes(wanted.area) { return "too_short" }
  if @uses.any(use => use.start < wanted.end and wanted.start < use.end) { return "room_in_use" }
  if @waiting().count(use => use.member == wanted.member) >= 100 { return "too_many_bookings" }
  if @made_in_last_day(sender) >= 200 { return "too_many_today" }
  none
}

fn Model.cancel_refusal(self, member_id: Str, target: Use) -> Int? {
  if target.member != member_id { return 404 }
  if target.start <= @minute() { return 409 }
  none
}

fn Model.recipe_refusal(self, recipe: Recipe) -> Int? {
  if @waiting().any(use => use.area > recipe.capacity) { 409 } else { none }
}

fn Model.report_refusal(self, sender: Sender, sender_id: Str, place: Int, area: Int) -> Int? {
  if @uses[place].member == "" { return 404 }
  if sender != :kay and sender_id != @uses[place].member { return 403 }
  if not @is_open(place) or area > @room_for(place) { return 409 }
  if @made_in_last_day(sender) >= 200 { return 429 }
  none
}

fn Model.discard_refusal(self, sender: Sender, number: Int) -> Int? {
  if sender != :kay { return 403 }
  mixing = @mixings().get(number - 1) else return 404
  if number != @tank_number() or mixing.discarded_ms is not none { return 409 }
  none
}

// ## What the model does with a request that it accepts
// Each returns what the emails have to tell.

fn Model.book(edit self, sender: Sender, wanted: Use) -> List<News> {
  @made.push((sender, @now_ms))
  @reschedule(@waiting() + [wanted])
}

fn Model.cancel(edit self, target: Use) -> List<News> {
  @reschedule(@waiting().filter(use => use != target))
}

fn Model.leave(edit self, member_id: Str) -> List<News> {
  @reschedule(@waiting().filter(use => use.member != member_id))
}

fn Model.change_recipe(edit self, recipe: Recipe) -> List<News> {
  @recipe = recipe
  @reschedule(@waiting())
}

fn Model.report(edit self, sender: Sender, place: Int, area: Int) -> List<News> {
  @made.push((sender, @now_ms))
  @uses[place].area = area
  @reschedule(@waiting())
}

fn Model.discard(edit self, number: Int) -> List<News> {
  mixing = @mixings()[number - 1]
  for edit use in @uses {
    if use == mixing { use.discarded_ms = @now_ms }
  }

  @reschedule(@waiting())
}

// ## The ledger, in the model's terms

fn minute_of(moment: Moment) -> Int {
  expect moment == moment.round_down(1m)
  (moment - at(0)) / 1m
}

fn uses_in(state: State) -> List<Use> {
  state.baths.all().values().flat_map(bath => {
    (start, end) = (minute_of(bath.mixing.start), minute_of(bath.mixing.end))
    discarded_ms = bath.discarded_at.map(moment => moment.ms())
    mixing: List<Use> = [Use { start, end, recipe: bath.recipe, discarded_ms }]
    mixing + bath.sessions.map(session => Use {
      member: session.booking.member_id,
      id: session.booking.id,
      start: minute_of(session.booking.start),
      end: minute_of(session.booking.end()),
      area: session.booking.area(),
      seconds: session.development_seconds,
    })
  })
}

// ## The steps

type Member = ann | bo | cy
type Position = Int where 0 <= it <= 8  // among the room's uses, counting back from the last
type Nudge = Int where -1 <= it <= 1
type Back = Int where -1 <= it <= 3
type Delay = Int where 0 <= it <= 480

// the minutes that are booked beyond the fewest that would do
type Spare = Int where -1 <= it <= 89

// Minutes that are drawn at random seldom meet, so a time may also be at the edge of another use,
// or just before a whole day has passed since it ended.
type When =
  | after(Delay)
  | near_start(Position, Nudge)
  | near_end(Position, Nudge)
  | day_after(Position, Spare)

fn Model.use_at(self, position: Position) -> Use? {
  if @uses.is_empty() { none } else { @uses[@uses.size - 1 - position % @uses.size] }
}

fn Model.minute_for(self, when: When) -> Int {
  match when {
    :after(minutes) => @minute() + minutes
    :near_start(position, nudge) => (@use_at(position)?.start else @minute()) + nudge
    :near_end(position, nudge) => (@use_at(position)?.end else @minute()) + nudge
    :day_after(position, early) => (@use_at(position)?.end else @minute()) + 1_440 - early
  }
}

table Format | area: Int {
  roll_35mm  | 80
  roll_120   | 80
  roll_220   | 160
  sheet_4x5  | 20
  sheet_5x7  | 35
  sheet_8x10 | 80
}

type Reported = List<Format> where it.size <= 3
type Pieces = List<Format> where 1 <= it.size <= 3

fn film_of(pieces: [Format]) -> Film {
  Film {
    rolls_35mm: pieces.count(piece => piece == :roll_35mm),
    rolls_120: pieces.count(piece => piece == :roll_120),
    rolls_220: pieces.count(piece => piece == :roll_220),
    sheets_4x5: pieces.count(piece => piece == :sheet_4x5),
    sheets_5x7: pieces.count(piece => piece == :sheet_5x7),
    sheets_8x10: pieces.count(piece => piece == :sheet_8x10),
  }
}

// A bath is small, so that a few bookings use it up or outlast it.
type SmallRecipe = Recipe
  where 100 <= it.capacity <= 400 and it.mixing_minutes <= 120 and it.shelf_days <= 2

// Kay is the keeper, and books nothing.
type Sender = kay | member(Member)

fn Sender.address(self) -> Text {
  "{if self is :member(member) { member.name } else { "kay" }}@example.com"
}

data Request { member: Member, when: When, spare: Spare, pieces: Pieces }

type Step =
  | book(Member, When, Spare, Pieces)
  | cancel(Member, Position)
  | leave(Member)
  | change_recipe(SmallRecipe)
  | report(Sender, Back, Reported)  // from the latest use of the room to have begun
  | discard(Sender, Nudge)          // from the number of the bath in the tank
  | wait_until(When)

// ## Taking a step in both

// Returns what the model says that the step's emails have to tell. Each `try_` function asks the
// model first, and expects the ledger to refuse the request or accept it in the same way.
fn take_step(edit state: State, edit tx: Tx, edit model: Model, step: Step) -> List<News> {
  match step {
    :book(member, when, spare, pieces) =>
      try_booking(edit state, edit tx, edit model, Request { member, when, spare, pieces })
    :cancel(_, position) => try_cancel(edit state, edit tx, edit model, position)
    :leave(_) => {
      state.remove_member(edit tx, copy tx.user_id)
      model.leave(tx.user_id)
    }
    :change_recipe(recipe) => try_recipe(edit state, edit tx, edit model, recipe)
    :report(sender, back, pieces) =>
      try_report(edit state, edit tx, edit model, sender, back, pieces)
    :discard(sender, nudge) => try_discard(edit state, edit tx, edit model, sender, nudge)
    :wait_until(when) => {
      model.now_ms = max(model.now_ms, model.minute_for(when) * 60_000)
      []
    }
  }
}

fn try_booking(edit state: State, edit tx: Tx, edit model: Model, request: Request) -> List<News> {
  (sender, start) = (Sender.member(request.member), model.minute_for(request.when))
  (film, area) = (film_of(request.pieces), request.pieces.sum(piece => piece.area))
  minutes = (model.fewest_minutes(area) + request.spare).clamp(1, 1_440)
  wanted = Use { member: tx.user_id, start, end: start + minutes, area }
  if model.booking_refusal(sender, wanted) is some(code) {
    expect state.book(edit tx, at(start), minutes, film) fails e and e.code == code
    return []
  }

  id = state.book(edit tx, at(start), minutes, film)
  model.book(sender, Use { ..wanted, id })
}

fn try_cancel(edit state: State, edit tx: Tx, edit model: Model, position: Position) -> List<News> {
  target = model.use_at(position) else return []
  if model.cancel_refusal(tx.user_id, target) is some(status) {
    expect state.cancel(edit tx, target.id) fails e and e.status == status
    return []
  }

  state.cancel(edit tx, target.id)
  model.cancel(target)
}

fn try_recipe(edit state: State, edit tx: Tx, edit model: Model, recipe: Recipe) -> List<News> {
  if model.recipe_refusal(recipe) is some(status) {
    expect state.change_recipe(edit tx, recipe) fails e and e.status == status
    return []
  }

  state.change_recipe(edit tx, recipe)
  model.change_recipe(recipe)
}

fn try_report(
  edit state: State,
  edit tx: Tx,
  edit model: Model,
  sender: Sender,
  back: Back,
  pieces: Reported,
) -> List<News> {
  place = model.uses.count(use => use.start <= model.minute()) - 1 - back
  start = at(model.uses.get(place)?.start else return [])
  (film, area) = (film_of(pieces), pieces.sum(piece => piece.area))
  if model.report_refusal(sender, tx.user_id, place, area) is some(status) {
    expect state.report(edit tx, start, film) fails e and e.status == status
    return []
  }

  state.report(edit tx, start, film)
  model.report(sender, place, area)
}

fn try_discard(
  edit state: State,
  edit tx: Tx,
  edit model: Model,
  sender: Sender,
  nudge: Nudge,
) -> List<News> {
  number = model.tank_number() + nudge
  if model.discard_refusal(sender, number) is some(status) {
    expect state.discard(edit tx, number) fails e and e.status == status
    return []
  }

  state.discard(edit tx, number)
  model.discard(number)
}

fn caller_of(step: Step) -> Sender? {
  match step {
    :book(member, _, _, _) | :cancel(member, _) | :leave(member) => Sender.member(member)
    :report(sender, _, _) | :discard(sender, _) => sender
    :change_recipe(_) | :wait_until(_) => none
  }
}

// Expects one email to the member with just these paragraphs, or no email if there are none.
fn expect_email(tx: Tx, member_id: Str, paragraphs: [Text]) {
  expect MoveOutbox {}.count_for(tx, member_id) == min(paragraphs.size, 1)
  job = MoveOutbox {}.first_for(tx, member_id) else return
  text = booking_mail.move_email_body(job.value.moves, Zone.new_utc())
  expect job.value.member_id == member_id
  expect text.contains(paragraphs.join("\n\n")) and text.count("has moved") == paragraphs.size
}

fn play(recipe: SmallRecipe, steps: [Step]) {
  var state = State(), model = Model { recipe }, setup = saved_state.fake_tx("", at(0))
  state.change_recipe(edit setup, recipe)

  var accounts = Accounts(), ids = Map<Sender, Text>()
  for sender in Member.all.map(member => Sender.member(member)) + [Sender.kay] {
    ids[sender] = accounts.join(sender.address())
  }

  var is_same_recipe = true
  for number, step in steps {
    caller_id = caller_of(step).map(sender => copy ids[sender]) else ""

    // Whoever leaves joins again at once, and may spell their address another way.
    if step is :leave(member) {
      accounts.leave(caller_id)
      address = Sender.member(member).address()
      ids[:member(member)] =
        accounts.join(if number % 2 == 0 { address } else { address.upper_ascii() })
    }

    var tx = accounts.tx(caller_id, at(0) + model.now_ms * 1ms)
    before = copy state
    news = take_step(edit state, edit tx, edit model, step)

    expect uses_in(state) == model.uses
    expect state.baths.all().values().sum(bath => bath.charged) == model.uses.sum(use => use.area)
    expect every i in 1..model.uses.size {
      model.uses[i].member == "" or model.uses[i - 1].seconds <= model.uses[i].seconds
    }

    if model.recipe != recipe { is_same_recipe = false }
    if is_same_recipe {
      expect model.uses.all(use => use.seconds <= (use.end - use.start) * 60)
    }

    for _, id in ids {
      theirs = news.filter(each => each.member == id)
      expect_email(tx, id, theirs.map(each => each.paragraph))
    }

    saved_state.run_rules(before, state, edit tx)
    expect tx.broken_rule is none

    // The step after a wait is exactly on the minute. Others are later, to get ids of their own.
    if step is not :wait_until(_) { model.now_ms += 1 }
  }
}

// ## The tests

test "the ledger and its emails agree with the model, and keep the store's rules" (
  recipe: SmallRecipe,
  steps: List<Step>,
) {
  play(recipe, steps)
}

test "the ledger agrees with the model on a busy board" (
  recipe: SmallRecipe,
  requests: [Request; 20],
  steps: List<Step>,
) {
  bookings = requests.map(each => Step.book(each.member, each.when, each.spare, each.pieces))
  play(recipe, bookings + steps)
}

type Gap = Int where 0 <= it <= 120

// Steps that are drawn freely seldom come while a session is the latest, and others are waiting.
data Visit { gap: Gap, sender: Sender, reported: Reported, is_spoiled: Bool, step: Step? }

test "the ledger agrees with the model as a busy board has reports and discards" (
  recipe: SmallRecipe,
  requests: [Request; 12],
  visits: [Visit; 12],
) {
  var steps = requests.map(each => Step.book(each.member, each.when, each.spare, each.pieces))
  for visit in visits {
    steps.push(:wait_until(:after(visit.gap)))
    steps.push(:report(visit.sender, 0, visit.reported))
    if visit.is_spoiled { steps.push(:discard(visit.sender, 0)) }
    if visit.step is some(step) { steps.push(step) }
  }

  play(recipe, steps)
}

// Each session follows the last, so that several are open to reports, and each is reported on.
data Turn { member: Member, spare: Spare, piece: Format }
data Hindsight { back: Back, reported: Reported, step: Step? }

test "the ledger agrees with the model as a busy evening's sessions are reported on late" (
  recipe: SmallRecipe,
  turns: [Turn; 10],
  reports: [Hindsight; 10],
) {
  var steps = turns.map(turn => Step.book(turn.member, :near_end(0, 1), turn.spare, [turn.piece]))
  for i, late in reports {
    steps.push(:wait_until(:near_start(8 - min(i, 8), 0)))
    steps.push(:report(:kay, late.back, late.reported))
    if late.step is some(step) { steps.push(step) }
  }

  play(recipe, steps)
}

// A held quote only outlasts a session that has few minutes to spare.
test "the ledger agrees with the model when short sessions follow a late report" (
  reported: Reported,
  films: [Pieces; 3],
) {
  short = films.map(pieces => Step.book(:cy, :near_end(0, 0), 0, pieces))
  opening: List<Step> = [
    :book(:ann, :after(100), 0, [:roll_220, :roll_220]),
    :book(:bo, :near_end(0, 0), 0, [:sheet_4x5]),
    :wait_until(:near_start(0, 0)),
  ]

  // The longer the base time, the more of these holds are within a tenth.
  steep = Recipe { ..samples.recipe, capacity: 400, extra_seconds_per_roll: 240 }
  for base_seconds in [480, 4_800, 9_600] {
    steps = opening + short + [Step.report(:kay, 1, reported)] + short
    play(Recipe { ..steep, base_seconds }, steps)
  }
}

test "the ledger agrees with the model as a session closes to reports" {
  play(samples.recipe, [
    :book(:ann, :after(100), 1, [:sheet_4x5]),
    :book(:bo, :near_end(0, 0), 1, [:sheet_4x5]),
    :wait_until(:day_after(1, each(-1..=1))),
    :report(:kay, 1, []),
    :report(:member(:ann), 1, [:roll_120]),
  ])
}

test "the ledger agrees with the model once a member has 100 bookings to come" {
  play(samples.recipe, List.filled(101, Step.book(:ann, :near_end(0, 1), 1, [:sheet_4x5])))
}

test "the ledger agrees with the model once a member has made 200 bookings in a day" {
  round: List<Step> = [:book(:ann, :after(100), 1, [:sheet_4x5]), :cancel(:ann, 0)]
  play(samples.recipe, List.filled(201, round).flat_map(steps => steps))
}

type Few = Int where 0 <= it <= 3

test "the ledger agrees with the model whatever a member does near their 200, such as leaving" (
  short_by: Few,
  steps: [Step; 8],
) {
  booking = Step.book(:ann, :after(100), 1, [:sheet_4x5])
  opening = List.filled(200 - short_by, [booking, :cancel(:ann, 0)]).flat_map(round => round)
  play(samples.recipe, opening + steps.flat_map(step => [step, booking, :leave(:ann)]))
}

test "the ledger agrees with the model once a keeper has made 200 reports in a day" {
  opening: List<Step> = [:book(:ann, :after(100), 1, [:sheet_4x5]), :wait_until(:after(100))]
  play(samples.recipe, opening + List.filled(201, Step.report(:kay, 0, [])))
}

test "late reports count toward the 200 too" {
  opening: List<Step> = [
    :book(:ann, :after(100), 1, [:sheet_4x5]),
    :book(:bo, :near_end(0, 0), 1, [:sheet_4x5]),
    :wait_until(:after(200)),
  ]
  play(samples.recipe, opening + List.filled(200, Step.report(:member(:ann), 1, [])))
}
