import ../lab { sign_up }
import ../main { with_server }

with main

test "there's no half-life until a physicist supplies one" {
  with_server(() => {
    (pia, carl) = (sign_up("pia", "physicist"), sign_up("carl", "crew"))
    expect carl.get("/half-life").status() == 404
    expect carl.put("/half-life", `{"days":1}`).status() == 403
    expect pia.put("/half-life", `{"days":0}`).status() == 400
    expect pia.put("/half-life", `{"days":1900}`).status() == 200
    expect pia.put("/half-life", `{"days":1925.28}`).status() == 200
    expect carl.get("/half-life").body == `{"days":1925.280}`
  })
}
