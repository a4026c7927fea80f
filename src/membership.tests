// Who may join and book, when the club lists its members.
import json
import server/scenarios { anonymous, checkpoint, start, wait }
import ./scenes { book, join, mailed_code, sign_up, with_server }

with scenarios

fn ask_for_code(email: Str) -> Int {
  anonymous().post("/codes", json.object().put("email", email).finish()).status()
}

test "a stranger gets no code, and can't join even with an earlier one" {
  with_server(() => {
    earlier_code = mailed_code("eve")
    start(["MEMBERS=ann@example.com, bob@example.com"])
    expect book(sign_up("ann"), "12:00", rolls: 1).status() == 201

    since = checkpoint()
    expect ask_for_code("eve@example.com") == 202
    expect join("eve", earlier_code).status() == 403
    wait(1m)
    expect since.outgoing_calls("MAIL").is_empty()
  })
}
