// Whatever a member gets wrong, the refusal tells them so in words.
import json
import server/scenarios { Reply, anonymous, fill_in_path, served_routes }
import ./scenes {
  book, booking_json, login_json, mailed_code, report_json, set_clock, sign_up, today, with_keeper,
}

with scenarios

fn expect_words(reply: Reply) {
  if reply.status() < 400 { return }
  expect reply.text_at("message").words().count() > 1
}

// Each is a mistake, or becomes one when it's sent again or to another route.
fn bodies() -> List<Text> {
  reset_code = mailed_code("ann", :reset)
  new_password = json.object().put("password", "a new password")
  [
    "",
    `{}`,
    `{"email":"ann"}`,
    `{"password":"a wrong password"}`,
    login_json("bo").finish(),
    login_json("ann").put("code", "a guess").finish(),
    login_json("ann").put("code", mailed_code("ann")).finish(),
    json.object().put("password", "short").put("code", reset_code).finish(),
    (copy new_password).put("code", "a guess").finish(),
    new_password.put("code", reset_code).finish(),
    booking_json(today("09:00"), rolls: 1),
    booking_json(today("15:00"), rolls: 1),
    report_json(today("10:00"), rolls: 25),
    report_json(today("10:01"), rolls: 1),
  ]
}

test "every route's refusals have a message that's more than their code" {
  (is_signed_in, has_key) = (each(false, true), each(false, true))
  with_keeper(() => {
    (ann, kay) = (sign_up("ann"), sign_up("kay"))
    _ = book(ann, "10:00", rolls: 1)
    set_clock("10:30")

    // Kay has to stay logged in, and a stream has no end.
    routes = served_routes().filter(((_, path)) => path != "/logout" and path != "/board/events")
    for body in bodies() {
      for (method, pattern) in routes {
        var sender = if is_signed_in { copy kay } else { anonymous() }
        if has_key {
          sender = sender.with_header("idempotency-key", "{Random.below(1 << 60)}")
        }

        for path in fill_in_path(pattern, ["1"]) {
          for _ in 0..2 { expect_words(sender.call(method, path, body)) }
        }
      }
    }
  })
}
