import server/members
import server/rules
import server/scenarios
import ./accounts as account_routes
import ./main
import ./scenes
import ./samples { Accounts, at, booking, keepers_tx, recipe }

with settings.Given = settings.give(samples.club())

test "a bath leaves the board when the next one's mixing begins" {
  var state = State {}
  for number in 1..=3 { state.baths.insert(number, Bath(recipe, at(number * 100))) }

  expect state.board(at(0)).map(row => row.0) == [1, 2, 3]
  expect state.board(at(199)).map(row => row.0) == [1, 2, 3]
  expect state.board(at(200)).map(row => row.0) == [2, 3]
  expect state.board(at(9_000)).map(row => row.0) == [3]
}

// Books a quarter of an hour for one sheet.
fn book_sheet(edit state: State, edit tx: Tx, minute: Int) {
  _ = state.book(edit tx, at(minute), 15, Film { sheets_4x5: 1 })
}

test "a member may have 100 bookings to come, and those that have begun don't count" {
  var state = State {}, tx = saved_state.fake_tx("ann", at(0))
  for i in 1..=100 { book_sheet(edit state, edit tx, i * 100) }
  expect book_sheet(edit state, edit tx, 20_000) fails e and e.code == "too_many_bookings"

  tx = saved_state.fake_tx("ann", at(100))
  book_sheet(edit state, edit tx, 20_000)
}

test "a member may make all of their bookings twice in 24 hours, and can still cancel them" {
  var accounts = Accounts()
  ann = accounts.join("Ann@example.com")
  var state = State {}, tx = accounts.tx(ann, at(0))
  for _ in 0..2 {
    for i in 1..=100 { book_sheet(edit state, edit tx, 2_000 + i * 100) }
    for each in state.waiting(at(0)) { state.cancel(edit tx, each.id) }
  }

  tx = accounts.tx(ann, at(1_440) - 1ms)
  expect book_sheet(edit state, edit tx, 2_000) fails e and e.code == "too_many_today"

  tx = accounts.tx(ann, at(1_440))
  book_sheet(edit state, edit tx, 2_000)
  expect state.made_by_login.get("ann@example.com") == some(Made { times: [at(1_440)] })
}

// Stands in for an older build, on which Eve made 199 bookings, as did an account that's gone.
fn count_by_account(_program: Str) -> u8 {
  {
    with settings.Given = settings.give(samples.club()),
        saved_state.Store = database.open(saved_state.Options { members: account_routes.options }) {
      eve = database.members().by_name("eve@example.com") else panic("Eve has joined")
      database.change(rules.no_caller(), (state, tx) => {
        for id in [eve.id, "gone"] {
          state.made_by_account.put(id, Made { times: List.filled(199, tx.now) })
        }
      })
    }
  } catch _ {
    return 1
  }

  0
}

test "counts in old data carry over to their addresses, once" with scenarios {
  relay = "SMTP={scenarios.mail_relay_address("smtp")}"
  scenarios.run(
    main.main,
    settings: [relay, "MAIL_FROM=darkroom@example.com"],
    other_programs: count_by_account,
    () => {
      eve = scenes.sign_up("eve")
      scenarios.send_sigterm()
      expect scenarios.run_command("", program: "older").exit_code == 0

      for _ in 0..2 { scenarios.start([]) }
      expect scenarios.stored_rows("made").is_empty() and eve.delete("/me").status() == 204
      again = scenes.sign_up("eve")
      expect ["12:00", "13:00"].map(time => scenes.book(again, time, 1).status()) == [201, 429]
    },
  )
}

test "the board takes 5,000 bookings to come" {
  waiting = List.filled(5_000, booking("ann", 100, rolls: 1))
  check_quotas(waiting[1..], "bo")
  expect check_quotas(waiting, "bo") fails e and e.code == "board_full"
}

test "the capacity can't be lowered below a waiting booking's film" {
  var state = State {}, tx = saved_state.fake_tx("ann", at(0))
  _ = state.book(edit tx, at(100), 60, Film { rolls_35mm: 3 })
  expect state.change_recipe(edit tx, Recipe { ..recipe, capacity: 239 }) fails e
    and e.status == 409
  state.change_recipe(edit tx, Recipe { ..recipe, capacity: 240 })
}

// The rest of these tests break each rule on purpose. The routes never do, so nothing else would
// notice if a rule were weakened.

fn bath_with(mixing_minute: Int, bookings: [Booking]) -> Bath {
  var bath = Bath(recipe, at(mixing_minute))
  for each in bookings { bath.charge(each) }
  bath
}

const ann_begun = booking("ann", 60, rolls: 1)
const bo_waiting = booking("bo", 200, rolls: 1)

fn ledger_of(rows: [(Int, Bath)], revision: Int) -> State {
  var state = State { revision }
  for (number, bath) in rows { state.baths.insert(number, bath) }
  state
}

fn broken_rule(before: State, after: State, take tx: Tx) -> Text {
  saved_state.run_rules(before, after, edit tx)
  "{tx.broken_rule else return "none"}"
}

fn with_email_to(member_id: Str, take tx: Tx) -> Tx {
  notices.MoveOutbox {}.add(edit tx, member_id, notices.Notice { member_id, moves: [] })
  tx
}

// The rule that Ann breaks, if any, by saving these rows once her session has begun.
fn rule_broken_by(rows: [(Int, Bath)], minute: Int = 90, emailed: Str = "bo") -> Text {
  before = ledger_of([(1, bath_with(0, [ann_begun, bo_waiting])), (2, bath_with(300, []))], 0)
  tx = with_email_to(emailed, saved_state.fake_tx("ann", at(minute)))
  broken_rule(before, ledger_of(rows, 1), tx)
}

test "a bath is mixed only after the one before it is finished with" {
  first = bath_with(0, [ann_begun, bo_waiting])
  overrunning = bath_with(0, [ann_begun, Booking { ..bo_waiting, start: at(241) }])
  expect rule_broken_by([(1, first), (2, bath_with(260, []))]) == "none"
  expect rule_broken_by([(1, first), (2, bath_with(259, []))]).contains("mixed only after")
  expect rule_broken_by([(1, overrunning), (2, bath_with(300, []))]).contains("mixed only after")
  expect rule_broken_by([(1, first), (3, bath_with(300, []))]).contains("mixed only after")
}

test "what has begun never changes" {
  for bath in [
    bath_with(0, [bo_waiting]),
    bath_with(0, [Booking { ..ann_begun, start: at(100) }, bo_waiting]),
    bath_with(-1, [ann_begun, bo_waiting]),
  ] {
    expect rule_broken_by([(1, bath)]).contains("what has begun")
  }
}

test "other members' bookings can only be pushed later" {
  pushed = Booking { ..bo_waiting, start: at(201) }
  expect rule_broken_by([(1, bath_with(0, [ann_begun, pushed]))]) == "none"

  changes: List<List<Booking>> = [
    [],
    [Booking { ..bo_waiting, start: at(199) }],
    [Booking { ..bo_waiting, minutes: 59 }],
    [Booking { ..bo_waiting, member_id: "ann" }],
    [bo_waiting, booking("cy", 900, rolls: 1)],
  ]
  for later in changes {
    expect rule_broken_by([(1, bath_with(0, [ann_begun] + later))]).contains("only be pushed")
  }
}

test "that includes a session or a mixing period that begins at this very moment" {
  first = bath_with(0, [ann_begun, bo_waiting])
  expect rule_broken_by([(1, bath_with(0, [ann_begun]))], minute: 200).contains("what has begun")
  expect rule_broken_by([(1, first)], minute: 299) == "none"
  expect rule_broken_by([(1, first)], minute: 300).contains("what has begun")

  // A new bath may be mixed from now, but no earlier.
  expect rule_broken_by([(1, first), (2, bath_with(280, []))], minute: 280) == "none"
  expect rule_broken_by([(1, first), (2, bath_with(279, []))], minute: 280)
    .contains("what has begun")
}

test "a member whose booking moves is owed an email" {
  rows = [(1, bath_with(0, [ann_begun, Booking { ..bo_waiting, start: at(201) }]))]
  expect rule_broken_by(rows, emailed: "bo") == "none"
  expect rule_broken_by(rows, emailed: "ann").contains("owed an email")
}

test "the ledger changes by one new plan at a time" {
  (before, rows) = (State {}, [(1, bath_with(100, []))])
  expect broken_rule(before, ledger_of(rows, 1), saved_state.fake_tx("", at(0))) == "none"
  expect broken_rule(before, ledger_of([], 0), saved_state.fake_tx("", at(0))) == "none"
  for after in [ledger_of(rows, 0), ledger_of(rows, 2), ledger_of([], 2)] {
    expect broken_rule(before, after, saved_state.fake_tx("", at(0))).contains("one new plan")
  }
}

fn sheet_for(member_id: Str, minute: Int) -> Booking {
  Booking { ..booking(member_id, minute, rolls: 1), film: Film { sheets_4x5: 1 } }
}

test "a member makes or cancels one booking and keeps the rest, unless they have left" {
  var joining = saved_state.fake_tx("", at(0))
  ann = members.add_account(edit joining, "ann@example.com", members.no_password(), database).id
  var tx = with_email_to(ann, with_email_to("bo", saved_state.fake_tx(ann, at(0))))
  has_left = each(false, true)
  if not has_left { tx.members = take joining.members }

  (early, bos, late) = (sheet_for(ann, 100), sheet_for("bo", 200), sheet_for(ann, 300))
  (new, shortened) = (sheet_for(ann, 400), Booking { ..late, minutes: 59 })
  cases: List<(List<Booking>, Bool)> = [
    ([early, bos, late, new], true),
    ([bos, late], true),
    ([early, bos, Booking { ..late, start: at(301) }], true),
    ([bos], has_left),
    ([early, bos, new], false),
    ([early, bos, shortened, new], false),
    ([bos, shortened], false),
    ([bos, Booking { ..late, start: at(299) }], false),
    ([early, late, Booking { ..bos, start: at(360) }], false),
    ([early, bos, late, new, sheet_for(ann, 500)], false),
  ]

  (bookings, is_allowed) = cases[each(0..cases.size)]
  before = ledger_of([(1, bath_with(0, [early, bos, late]))], 0)
  var after = ledger_of([(1, bath_with(0, bookings))], 1)
  after.add_to_count(caller_key(tx), at(0))
  rule = broken_rule(before, after, tx)
  expect if is_allowed { rule == "none" } else { rule.contains("keeps the rest") }
}

test "a new booking counts toward its address's limit for the day" {
  (counted_before, counted_after, is_allowed) =
    each((0, 1, true), (199, 200, true), (0, 0, false), (199, 1, false), (200, 201, false))
  var accounts = Accounts()
  ann = accounts.join("ANN@example.com")
  var before = State {}, after = ledger_of([(1, bath_with(0, [sheet_for(ann, 100)]))], 1)
  before.made_by_login.put("ann@example.com", Made { times: List.filled(counted_before, at(0)) })
  after.made_by_login.put("ann@example.com", Made { times: List.filled(counted_after, at(0)) })
  rule = broken_rule(before, after, accounts.tx(ann, at(0)))
  refusal = if counted_after < counted_before { "counts for 24 hours" } else { "limit for the day" }
  expect if is_allowed { rule == "none" } else { rule.contains(refusal) }
}

test "nothing takes back what an address has made in the last 24 hours" {
  cases: List<(List<Int>, Bool)> = [
    ([1, 1, 9, 1_440], true),
    ([1, 1, 9], true),
    ([0, 1, 9], false),
    ([0, 1, 1], false),
    ([], false),
  ]
  (minutes, is_allowed) = cases[each(0..cases.size)]
  var before = State {}, after = State {}
  before.made_by_login.put("ann@example.com", Made { times: [0, 1, 1, 9].map(at) })
  if not minutes.is_empty() {
    after.made_by_login.put("ann@example.com", Made { times: minutes.map(at) })
  }

  rule = broken_rule(before, after, saved_state.fake_tx("", at(1_440)))
  expect if is_allowed { rule == "none" } else { rule.contains("counts for 24 hours") }
}

test "only a listed member makes a booking, though anyone may cancel one" {
  var joining = saved_state.fake_tx("", at(0))
  eve = members.add_account(edit joining, "eve@example.com", members.no_password(), database).id
  var tx = saved_state.fake_tx(eve, at(0))
  tx.members = take joining.members

  var booked = ledger_of([(1, bath_with(0, [sheet_for(eve, 100)]))], 1)
  booked.add_to_count(caller_key(tx), at(0))
  (list, is_canceling) = (each("eve@example.com", "ann@example.com"), each(false, true))
  with settings.Given = settings.give(Roster.parse(list)) {
    var emptied = ledger_of([(1, bath_with(0, []))], 2)
    emptied.add_to_count(caller_key(tx), at(0))
    (before, after) = if is_canceling { (booked, emptied) } else { (State {}, booked) }
    rule = broken_rule(before, after, tx)
    is_allowed = is_canceling or list == "eve@example.com"
    expect if is_allowed { rule == "none" } else { rule.contains("only a listed member") }
  }
}

fn amended(take bath: Bath, amendment: Amendment, minute: Int) -> Bath {
  bath.amend(amendment, at(minute))
  bath
}

test "only a keeper discards, and only the bath in the tank" {
  (over, in_tank, planned) = (bath_with(0, []), bath_with(100, []), bath_with(300, []))
  discarded = amended(in_tank, :discard, 200)
  cases: List<(Bath, List<Bath>, Bool)> = [
    (in_tank, [over, discarded, planned], true),
    (in_tank, [over, amended(in_tank, :discard, 199), planned], false),
    (in_tank, [amended(over, :discard, 200), in_tank, planned], false),
    (in_tank, [over, in_tank, amended(planned, :discard, 200)], false),
    (amended(in_tank, :discard, 150), [over, discarded, planned], false),
    (discarded, [over, in_tank, planned], false),
  ]

  (was, baths, is_keepers_right) = cases[each(0..cases.size)]
  is_kay = each(true, false)
  tx = if is_kay { keepers_tx(at(200)) } else { saved_state.fake_tx("ann", at(200)) }
  before = ledger_of([(1, over), (2, was), (3, planned)], 0)
  rule = broken_rule(before, ledger_of([(1, baths[0]), (2, baths[1]), (3, baths[2])], 1), tx)
  expect if is_kay and is_keepers_right { rule == "none" } else { rule.contains("keeper discards") }
}

fn with_no_film(booking: Booking) -> Booking { Booking { ..booking, reported_film: Film {} } }

// The rule that's broken, if any, by saving these sessions while Bo's is under way, after Ann's.
fn rule_broken_by_report(sessions: [Booking], take tx: Tx, is_counted: Bool = true) -> Text {
  before = ledger_of([(1, bath_with(0, [ann_begun, bo_waiting]))], 0)
  var after = ledger_of([(1, bath_with(0, sessions))], 1)
  if is_counted { after.add_to_count(caller_key(tx), tx.now) }
  broken_rule(before, after, tx)
}

test "only its member or a keeper reports on a session, and that counts toward their limit" {
  reported = [ann_begun, with_no_film(bo_waiting)]
  for tx in [saved_state.fake_tx("bo", at(210)), keepers_tx(at(210))] {
    expect rule_broken_by_report(reported, copy tx) == "none"
    expect rule_broken_by_report(reported, copy tx, is_counted: false).contains("limit for the day")
  }

  for sender in ["ann", ""] {
    rule = rule_broken_by_report(reported, saved_state.fake_tx(sender, at(210)))
    expect rule.contains("only its member or a keeper")
  }
}

test "even a keeper changes nothing but one session's report, and only in the tank" {
  for sessions in [
    [with_no_film(ann_begun), with_no_film(bo_waiting)],
    [with_no_film(ann_begun), bo_waiting],  // That quotes Bo's session again.
    [ann_begun, Booking { ..with_no_film(bo_waiting), minutes: 59 }],
    [ann_begun, Booking { ..bo_waiting, film: Film { rolls_35mm: 2 } }],
  ] {
    expect rule_broken_by_report(sessions, keepers_tx(at(210))).contains("what has begun")
  }

  before = ledger_of([(1, bath_with(0, [ann_begun])), (2, bath_with(200, []))], 0)
  after = ledger_of([(1, bath_with(0, [with_no_film(ann_begun)])), (2, bath_with(200, []))], 1)
  expect broken_rule(before, after, keepers_tx(at(210))).contains("what has begun")
}

// The rule that's broken, if any, by saving a report on Ann's session once Bo's has begun.
fn rule_broken_by_late_report(take tx: Tx, is_counted: Bool = true) -> Text {
  bath = bath_with(0, [ann_begun, bo_waiting])
  var after = ledger_of([(1, amended(bath, :report(0, Film {}), 200))], 1)
  if is_counted { after.add_to_count(caller_key(tx), tx.now) }
  broken_rule(ledger_of([(1, bath)], 0), after, tx)
}

test "a late report follows the same rules, until 24 hours after its session ends" {
  closing = at(120) + 24h
  for tx in [saved_state.fake_tx("ann", closing), keepers_tx(closing)] {
    expect rule_broken_by_late_report(copy tx) == "none"
    expect rule_broken_by_late_report(copy tx, is_counted: false).contains("limit for the day")
  }

  expect rule_broken_by_late_report(saved_state.fake_tx("bo", closing)).contains("only its member")
  expect rule_broken_by_late_report(keepers_tx(closing + 1ms)).contains("what has begun")
}

test "a report exactly 24 hours after its session ends is in time" {
  var state = ledger_of([(1, bath_with(0, [ann_begun, bo_waiting]))], 0)
  var tx = saved_state.fake_tx("ann", at(120) + 24h)
  state.report(edit tx, at(60), Film {})

  tx = saved_state.fake_tx("ann", at(120) + 24h + 1ms)
  expect state.report(edit tx, at(60), Film {}) fails e and e.code == "too_late"
}
