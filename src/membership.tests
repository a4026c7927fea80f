// Who may join and book, when the club lists its members, and who its keepers are.
import server/scenarios {
  checkpoint, run_command, send_sigterm, set_peer, start, start_command, wait,
}
import ./roster { Roster }
import ./scenes {
  ask_for_code, book, bookings_of, cancel, discard, emails_to, join, leave, log_in, mailed_code,
  password_of, report, set_clock, sign_up, try_log_in, with_server,
}

with scenarios

test "a stranger gets no code, and can't join even with an earlier one" {
  with_server(() => {
    earlier_code = mailed_code("eve")
    start(["MEMBERS=ann@example.com, bob@example.com"])
    expect book(sign_up("ann"), "12:00", rolls: 1).status() == 201

    since = checkpoint()
    expect ask_for_code("eve@example.com").status() == 202
    expect join("eve", earlier_code).status() == 403
    wait(1m)
    expect since.outgoing_calls("MAIL").is_empty()
  })
}

test "the answers don't show who is listed" {
  with_server(() => {
    start(["MEMBERS=ann@example.com"])
    expect ask_for_code("ann").status() == 400 and ask_for_code("eve").status() == 400
    expect join("ann", "a guess").body == join("eve", "a guess").body
  })
}

test "a code that's still waiting when its address is left off the list isn't sent" {
  with_server(() => {
    set_peer("smtp", :down)
    expect ask_for_code("ann@example.com").status() == 202
      and ask_for_code("eve@example.com").status() == 202
    start(["MEMBERS=ann@example.com"])

    since = checkpoint()
    set_peer("smtp", :ok)
    wait(10m)
    expect emails_to("ann", since).size == 1 and emails_to("eve", since).is_empty()
  })
}

test "an address is listed exactly when logging in would take it for the same one" {
  // The first of each list has an account.
  lookalikes: List<List<Text>> = [
    ["ann@example.com", " Ann@EXAMPLE.com ", "ann+x@example.com", "a.nn@example.com"],
    ["éva@müller.de", "ÉVA@MÜLLER.DE", "e\u{301}va@müller.de", "éva@xn--mller-kva.de"],
    ["strauß@example.com", "STRAUSS@example.com", "STRAU\u{1e9e}@example.com"],
    ["kim@example.com", "\u{212a}im@example.com", "kİm@example.com", "\u{ff4b}im@example.com"],
    ["\u{1f0}ο\u{3c2}@example.com", "J\u{30c}ΟΣ@example.com", "j\u{30c}οσ@example.com"],
  ]
  spellings = lookalikes[each(0..lookalikes.size)]
  email = spellings[0]
  with_server(() => {
    start(["MEMBERS={email.upper_ascii()}"])
    _ = sign_up(email)

    for spelling in spellings {
      is_same = try_log_in(spelling, password_of(email)).status() == 200
      expect Roster.parse(spelling).lists(email) == is_same
      expect Roster.parse(email).lists(spelling) == is_same
      expect Roster.anyone().with_keepers(spelling).has_keeper(email) == is_same
    }
  })
}

test "a stranger at a lookalike domain gets no code, and can't join as a listed keeper" {
  with_server(() => {
    earlier_code = mailed_code("kay@φωσ.com")
    start(["MEMBERS=ann@example.com,kay@φως.com", "KEEPERS=kay@φως.com"])
    since = checkpoint()
    for stranger in ["kay@φωσ.com", "KAY@ΦΩΣ.COM"] {
      expect ask_for_code(stranger).status() == 202 and join(stranger, earlier_code).status() == 403
    }

    expect join("kay@φως.com", earlier_code).status() == 403
    wait(1m)
    expect since.outgoing_calls("MAIL").is_empty()

    kay = sign_up("KAY@φως.COM")
    expect book(kay, "12:00", rolls: 1).status() == 201
    set_clock("11:00")
    expect discard(kay, 1) == 204
  })
}

test "an account at a lookalike domain isn't a keeper's, or a listed member's" {
  with_server(() => {
    start(["KEEPERS=kay@φως.com"])
    (ann, eve) = (sign_up("ann"), sign_up("kay@φωσ.com"))
    expect book(ann, "12:00", rolls: 1).status() == 201
    set_clock("12:00")
    expect discard(eve, 1) == 403 and report(eve, "12:00", rolls: 0).status() == 403

    // Logging in takes the two for one address, so they can't both have accounts.
    expect join("kay@φως.com", mailed_code("kay@φως.com")).status() == 409

    start(["MEMBERS=ann@example.com,kay@φως.com"])
    expect book(eve, "15:00", rolls: 1).status() == 403
  })
}

test "the service won't start with an empty list, or an entry that isn't an address" {
  (list, reason) = each(
    ("ann@example.com,bob", "the entry bob isn't an email address"),
    ("ann@example.com bob@example.com", "isn't an email address"),
    ("ann@example.com,", "isn't an email address"),
    ("", "MEMBERS: it's empty"),
    (" ", "MEMBERS: it's empty"),
  )
  with_server(() => {
    send_sigterm()
    refused = run_command("MEMBERS='{list}'")
    expect refused.exit_code == 2 and refused.stderr.contains(reason)
  })
}

test "nobody is a keeper unless KEEPERS names them" {
  club = Roster.parse("ann@example.com, kay@example.com, kit@example.com")
  expect not club.has_keeper("kay@example.com")
    and not Roster.anyone().has_keeper("kay@example.com")

  kept = club.with_keepers(" KAY@example.com,kit@example.com")
  expect kept.has_keeper("kay@example.com") and kept.has_keeper("kit@example.com")
  expect not kept.has_keeper("ann@example.com") and not kept.has_keeper("")
  expect kept.lists("ann@example.com") and not kept.lists("eve@example.com")
}

test "the service won't start with a bad list of keepers, or a keeper who isn't a member" {
  (variables, reason) = each(
    ("KEEPERS=kay", "KEEPERS: the entry kay isn't an email address"),
    ("KEEPERS=kay@example.com,", "isn't an email address"),
    ("KEEPERS=''", "KEEPERS: it's empty"),
    ("KEEPERS=kay@example.com MEMBERS=ann@example.com", `"kay@example.com" isn't in MEMBERS`),
  )
  with_server(() => {
    send_sigterm()
    refused = run_command(variables)
    expect refused.exit_code == 2 and refused.stderr.contains(reason)
  })
}

test "an account that isn't listed can't book, and keeps everything else" {
  with_server(() => {
    (ann, _) = (sign_up("ann"), sign_up("eve"))
    first = book(log_in("eve"), "11:00", rolls: 1)
    _ = book(log_in("eve"), "13:00", rolls: 2)
    start(["MEMBERS=ann@example.com"])

    eve = log_in("eve")
    expect bookings_of(eve) == ["11:00 bath 1 480s", "13:00 bath 1 495s"]
    expect book(eve, "15:00", rolls: 1).status() == 403
    expect cancel(eve, first) == 204

    since = checkpoint()
    expect book(ann, "11:00", rolls: 1).status() == 201
    expect book(ann, "12:00", rolls: 23).status() == 201
    set_clock("14:00")
    wait(1m)
    expect emails_to("eve", since).map(email => email.header("subject")).sorted()
      == ["Your darkroom booking has moved", "Your development time"]
    expect leave(eve) == 204
  })
}

test "the list isn't stored" {
  with_server(() => {
    eve = sign_up("eve")
    send_sigterm()
    listing = start_command("MEMBERS=ann@example.com")  // `start` would leave it set.
    wait(1s)
    expect book(eve, "11:00", rolls: 1).status() == 403

    listing.signal(:term)
    expect listing.wait_for_exit(10s) == 0
    start([])
    expect book(eve, "11:00", rolls: 1).status() == 201
  })
}
