import server/scenarios { anonymous }
import ../lab { admin, is_refused, sign_up }
import ../main { with_server }

with main

test "only an admin hands out tokens, and a new token ends the last one" {
  with_server(() => {
    pia = sign_up("pia", "physicist")
    expect anonymous().post("/accounts/2/token", "").status() == 401
    expect pia.post("/accounts/2/token", "").status() == 403
    expect admin().post("/accounts/2/token", "").status() == 201
    expect pia.post("/places", `{"name":"cavern","rate":0}`).status() == 401
  })
}

test "the first admin can't be given a token, since that wouldn't end ADMIN_TOKEN" {
  with_server(() => {
    expect is_refused(admin().post("/accounts/1/token", ""), 409, "token_is_a_setting")
    expect sign_up("ada", "admin").post("/accounts/2/token", "").status() == 201
  })
}
