// Replacing a forgotten password.
import json
import server/scenarios { Checkpoint, Reply, anonymous, as_user, checkpoint, last_as_reply, wait }
import ./scenes { book, cancel, emails_to, sign_up, with_server }

with scenarios

fn ask_for_reset(email: Str) -> Reply {
  reply = anonymous().post("/resets", json.object().put("email", email).finish())
  wait(2s)  // Any email is sent in this time.
  reply
}

fn latest_code(name: Str, since: Checkpoint) -> Text {
  last_as_reply(emails_to(name, since)).body.words().last() else panic("the email is empty")
}

fn set_password(code: Str, password: Str) -> Int {
  form = json.object().put("code", code).put("password", password)
  anonymous().post("/password", form.finish()).status()
}

fn log_in_with(password: Str) -> Reply {
  form = json.object().put("email", "ann@example.com").put("password", password)
  anonymous().post("/login", form.finish())
}

test "a member who has forgotten their password gets back in, and can cancel" {
  with_server(() => {
    ann = sign_up("ann")
    made = book(ann, "12:00", rolls: 1)
    since = checkpoint()
    (anns, nobodys) = (ask_for_reset("ann@example.com"), ask_for_reset("nobody@example.com"))
    expect anns.status() == 202 and nobodys.status() == 202 and anns.body == nobodys.body
    expect since.outgoing_calls("MAIL").size == 1

    code = latest_code("ann", since)
    expect set_password(code, "a new password") == 204
    expect ann.get("/bookings").status() == 401 and log_in_with("ann password").status() == 401
    expect cancel(as_user("ann").with_login(log_in_with("a new password")), made) == 204
    expect set_password(code, "another password") == 403
  })
}
