// These tests run the real server beside an empty database, on a simulated network and clock. The
// clock starts on 2027-03-01, just after 09:00 UTC.
import json
import keys { FakeKeys }
import server/db { Schema }
import server/scenarios { Reply, TestClient, anonymous, as_user }
import server/test_db

with scenarios

const admin_token: Str = "the admin's token for tests"

// The test database accepts any client, so its password is empty.
with Keys, KeyChecks =
  FakeKeys.with_keys([("DATABASE_URL", "".bytes), ("ADMIN_TOKEN", admin_token.bytes)])

fn with_server(scene: fn()) { test_db.run(main, database.Migrations.steps, scene) }

fn with_token(name: Str, token: Str) -> TestClient {
  as_user(name).with_header("authorization", "Bearer {token}")
}

fn admin() -> TestClient { with_token("admin", admin_token) }

fn add_account(name: Str, role: Str) -> TestClient {
  id = admin()
    .post("/accounts", json.object().put("name", name).put("role", role).finish())
    .int_at("id")
  with_token(name, admin().post("/accounts/{id}/token", "").text_at("token"))
}

fn is_refused(reply: Reply, status: Int, code: Str) -> Bool {
  reply.status() == status and reply.text_at("code") == code
}

// ## Accounts and physics

test "only an admin hands out tokens, and a new token ends the last one" {
  with_server(() => {
    pia = add_account("pia", "physicist")
    expect anonymous().post("/accounts/2/token", "").status() == 401
    expect pia.post("/accounts/2/token", "").status() == 403
    expect admin().post("/accounts/2/token", "").status() == 201
    expect pia.post("/places", `{"name":"cavern","rate":0}`).status() == 401
  })
}

test "a physicist lists a place once, with a rate that isn't negative" {
  with_server(() => {
    (pia, carl) = (add_account("pia", "physicist"), add_account("carl", "crew"))
    cavern = `{"name":"cavern","rate":0.000001}`
    expect carl.post("/places", cavern).status() == 403
    expect pia.post("/places", cavern).body == `{"id":1,"name":"cavern","rate":0.000001000}`
    expect is_refused(pia.post("/places", cavern), 409, "name_taken")
    expect pia.post("/places", `{"name":"yard","rate":-1}`).status() == 400
  })
}

test "a physicist corrects a place's rate" {
  with_server(() => {
    (pia, carl) = (add_account("pia", "physicist"), add_account("carl", "crew"))
    for place in [`{"name":"cavern","rate":0}`, `{"name":"yard","rate":1}`] {
      expect pia.post("/places", place).status() == 201
    }

    expect carl.put("/places/2", `{"name":"yard","rate":0}`).status() == 403
    expect pia.put("/places/2", `{"name":"yard","rate":2}`).status() == 200
    expect is_refused(pia.put("/places/2", `{"name":"cavern","rate":3}`), 409, "name_taken")
    expect pia.put("/places/3", `{"name":"roof","rate":3}`).status() == 404
    expect carl.get("/places").json_at("items.1") == `{"id":2,"name":"yard","rate":2.000000000}`
  })
}

test "there's no half-life until a physicist supplies one" {
  with_server(() => {
    (pia, carl) = (add_account("pia", "physicist"), add_account("carl", "crew"))
    expect carl.get("/half-life").status() == 404
    expect carl.put("/half-life", `{"days":1}`).status() == 403
    expect pia.put("/half-life", `{"days":0}`).status() == 400
    expect pia.put("/half-life", `{"days":1900}`).status() == 200
    expect pia.put("/half-life", `{"days":1925.28}`).status() == 200
    expect carl.get("/half-life").body == `{"days":1925.280}`
  })
}
