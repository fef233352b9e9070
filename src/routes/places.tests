import ../lab { is_refused, sign_up }
import ../main { with_server }

with main

test "a physicist lists a place once, with a rate that isn't negative" {
  with_server(() => {
    (pia, carl) = (sign_up("pia", "physicist"), sign_up("carl", "crew"))
    place = `{"name":"cavern","rate":0.000001}`
    expect carl.post("/places", place).status() == 403
    expect pia.post("/places", place).body == `{"id":1,"name":"cavern","rate":0.000001000}`
    expect is_refused(pia.post("/places", place), 409, "name_taken")
    expect pia.post("/places", `{"name":"yard","rate":-1}`).status() == 400
  })
}

test "a physicist corrects a place's rate" {
  with_server(() => {
    (pia, carl) = (sign_up("pia", "physicist"), sign_up("carl", "crew"))
    for place in [`{"name":"cavern","rate":0}`, `{"name":"yard","rate":1}`] {
      expect pia.post("/places", place).status() == 201
    }

    expect carl.put("/places/2", `{"name":"yard","rate":0}`).status() == 403
    expect pia.put("/places/2", `{"name":"yard","rate":2}`).status() == 200
    expect is_refused(pia.put("/places/2", `{"name":"cavern","rate":3}`), 409, "name_taken")
    expect pia.put("/places/3", `{"name":"roof","rate":3}`).status() == 404
    expect carl.get("/places").json_at("items.1") == `{"id":2,"name":"yard","rate":2.000000000}`
  })
}
