// These tests run the real server on a simulated network, disk and clock. Each begins on
// 2027-03-01, just after 09:00 UTC.
import server/scenarios { TestClient, anonymous, as_user }

fn with_server(scene: fn()) { scenarios.run(main, scene) }

fn sign_up(name: Str) -> TestClient {
  as_user(name).with_login(anonymous().post("/join", "name={name}&password={name}+password", :form))
}

test "a new ledger's board is empty, and only members see it" with scenarios {
  with_server(() => {
    expect anonymous().get("/board").status() == 401
    expect sign_up("ann").get("/board").int_at("baths.size") == 0
  })
}
