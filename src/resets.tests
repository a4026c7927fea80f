// Replacing a forgotten password.
import tasks
import server/scenarios {
  Reply, as_user, checkpoint, count_writes_containing, move_clock, set_peer, start, wait,
}
import ./scenes {
  ask_for_code, book, cancel, emails_to, join, latest_code, mailed_code, password_of, set_password,
  sign_up, try_log_in, with_server,
}

with scenarios

fn ask_for_reset(email: Str) -> Reply {
  reply = ask_for_code(email, :reset)
  wait(2s)  // Any email is sent in this time.
  reply
}

test "a member who has forgotten their password gets back in, and can cancel" {
  with_server(() => {
    ann = sign_up("ann")
    made = book(ann, "12:00", rolls: 1)
    since = checkpoint()
    (anns, nobodys) = (ask_for_reset("ann@example.com"), ask_for_reset("nobody@example.com"))
    expect anns.status() == 202 and nobodys.status() == 202 and anns.body == nobodys.body
    expect since.outgoing_calls("MAIL").size == 1

    code = latest_code("ann", since, :reset)
    expect set_password(code, "a new password").status() == 204
    expect ann.get("/bookings").status() == 401
      and try_log_in("ann", password_of("ann")).status() == 401
    expect cancel(as_user("ann").with_login(try_log_in("ann", "a new password")), made) == 204
    expect set_password(code, "another password").status() == 403
  })
}

fn expect_bad_code(reply: Reply) {
  expect reply.status() == 403
  expect reply.body == `{"error":"bad_code","message":"that code is wrong or has expired"}`
}

test "a wrong, used or expired code is refused in the same words as for joining" {
  with_server(() => {
    _ = sign_up("ann")
    code = mailed_code("ann", :reset)
    expect_bad_code(join("bo", "a guess"))
    expect_bad_code(set_password("a guess", "a new password"))
    accepted = set_password(code, "a new password")
    expect accepted.status() == 204 and accepted.body == ""
    expect_bad_code(set_password(code, "a new password"))

    move_clock(10m)
    expired = mailed_code("ann", :reset)
    move_clock(1h)
    expect_bad_code(set_password(expired, "a new password"))
  })
}

test "a password is refused exactly when joining would refuse it, and the code then still works" {
  passwords: List<Text> = [
    "",
    "7 chars",
    "8 chars.",
    "iloveyou",
    "annabella",
    "annabella@example.com",
    "Annabella@Example.com",
    " annabella@example.com ",
    "with a \u{0} in it",
    "anna bella@example.com",
    "x".repeat(4_096),
    "x".repeat(4_097),
  ]
  password = passwords[each(0..passwords.size)]
  with_server(() => {
    joined = join("annabella", mailed_code("annabella"), password).status()
    if joined != 201 { _ = sign_up("annabella") }

    code = mailed_code("annabella", :reset)
    expect (joined, set_password(code, password).status()) is (201, 204) | (400, 400)
    expect set_password(code, "a new password").status() == if joined == 201 { 403 } else { 204 }
  })
}

test "neither joining nor a reset takes a password that's a lookalike of the address" {
  password = each("\u{212a}ris@example.com", "kri\u{17f}@example.com")
  with_server(() => {
    code = mailed_code("kris")
    expect join("kris", code, password).status() == 400 and join("kris", code).status() == 201
    expect set_password(mailed_code("kris", :reset), password).status() == 400
  })
}

test "a stranger who keeps asking can't end a member's code, or tell that they have an account" {
  with_server(() => {
    _ = sign_up("ann")
    since = checkpoint()
    first = mailed_code("ann", :reset)
    for _ in 0..11 {
      move_clock(5m)
      (anns, nobodys) = (ask_for_reset("ann@example.com"), ask_for_reset("nobody@example.com"))
      expect (anns.status(), anns.body) == (nobodys.status(), nobodys.body)
    }

    expect emails_to("ann", since).size == 6
    expect set_password(first, "silver halide").status() == 204
    expect since.places_reached(first) == [:mail("ann@example.com")]
    expect since.places_reached("silver halide").is_empty()
    expect count_writes_containing("silver halide") == 0
  })
}

test "using a code doesn't let another be sent within the ten minutes, even after a restart" {
  play([
    :ask,
    :use_code(0),
    :ask,
    :restart,
    :pause(:nine),
    :ask,
    :pause(:brief),
    :ask,
    :use_code(0),
  ])
}

test "an email that the relay refuses uses up the ten minutes" {
  with_server(() => {
    _ = sign_up("bob")
    set_peer("smtp", :status(550))
    expect ask_for_reset("bob@example.com").status() == 202

    set_peer("smtp", :ok)
    since = checkpoint()
    wait(1m)
    expect ask_for_reset("bob@example.com").status() == 202
    wait(10m)
    expect since.outgoing_calls("MAIL").is_empty()

    expect ask_for_reset("bob@example.com").status() == 202
    wait(1m)
    expect since.outgoing_calls("MAIL").size == 1
    expect set_password(latest_code("bob", since, :reset), "a new password").status() == 204
  })
}

test "requests at the same time send one email, and only one of them can use its code" {
  with_server(() => {
    _ = sign_up("ann")
    since = checkpoint()
    simulate(only: [], () => {
      _ = tasks.map_index(2, _ => ask_for_reset("ann@example.com"))
    })

    expect emails_to("ann", since).size == 1

    code = latest_code("ann", since, :reset)
    statuses = simulate(only: [], () => {
      tasks.map_index(2, i => set_password(code, "Ann's choice {i}").status())
    })

    expect statuses.sorted() == [204, 403]
    for i, status in statuses {
      expect try_log_in("ann", "Ann's choice {i}").status() == if status == 204 { 200 } else { 401 }
    }
  })
}

test "an account that isn't listed can still reset its password" {
  with_server(() => {
    _ = sign_up("ann")
    start(["MEMBERS=bo@example.com"])
    expect set_password(mailed_code("ann", :reset), "a new password").status() == 204
  })
}

// ## Any run of resets

type Position = Int where 0 <= it <= 2  // among the codes, counting back from the newest

table Pause | minutes: Int {
  brief     | 1
  nine      | 9
  ten       | 10
  fifty     | 50
  an_hour   | 60
}

type Step = ask | use_code(Position) | pause(Pause) | restart

// The seconds that these take add up to under a minute, so the test can count in whole minutes.
type Steps = List<Step> where it.size <= 16

data Mailed { code: Text, minute: Int, is_spent: Bool = false }

fn play(steps: [Step]) {
  with_server(() => {
    var ann = sign_up("ann"), password = password_of("ann"), mailed = List<Mailed>(), minute = 0
    bo = sign_up("bo")
    for number, step in steps {
      match step {
        :ask => {
          since = checkpoint()
          is_due = mailed.all(earlier => minute - earlier.minute >= 10)
          email = if number % 2 == 0 { "ann@example.com" } else { " ANN@example.com" }
          expect ask_for_reset(email).status() == 202
          expect since.outgoing_calls("MAIL").size == if is_due { 1 } else { 0 }
          if is_due {
            mailed.push(Mailed { code: latest_code("ann", since, :reset), minute })
          }
        }
        :use_code(position) => {
          chosen = mailed.get(mailed.size - 1 - position)
          works = chosen is some(mail) and not mail.is_spent and minute - mail.minute < 60
          new = "password number {number}"
          expect set_password(chosen?.code else "a guess", new).status()
            == if works { 204 } else { 403 }

          (right, wrong) = if works { (new, password) } else { (password, new) }
          expect ann.get("/bookings").status() == if works { 401 } else { 200 }
          expect try_log_in("ann", wrong).status() == 401
          ann = as_user("ann").with_login(try_log_in("ann", right))
          password = right
          if works {
            for edit mail in mailed { mail.is_spent = true }
          }
        }
        :pause(pause) => {
          move_clock(pause.minutes * 1m)
          minute += pause.minutes
        }
        :restart => start([])
      }
    }

    expect ann.get("/bookings").status() == 200 and bo.get("/bookings").status() == 200
  })
}

test "a member is emailed at most once in ten minutes, and each code works once, for an hour" (
  steps: Steps,
) {
  set_time_limit(120s)
  opening: List<Step> = [:ask]
  play(opening + steps)
}
