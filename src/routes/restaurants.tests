import json
import server/scenarios
import ../scene { add_rep, add_restaurant, add_wine, log_in, refusal, with_server }

with scenarios

test "the manager enters restaurants, and representatives read them" {
  with_server(() => {
    manager = log_in("manager")
    ann = add_rep(manager, "ann")
    shiraz = add_wine(manager, "Shiraz")
    path = "/restaurants/{add_restaurant(manager, "Oak", [shiraz])}"
    _ = add_restaurant(manager, "Fig", [])

    expect manager.patch(path, `{"address":"1 Dorp Street"}`).status() == 200
    oak = ann.get(path)
    expect oak.text_at("address") == "1 Dorp Street" and oak.text_at("wines.0") == shiraz
    expect oak.int_at("lineup_size") == 3
    expect ann.get("/restaurants").text_at("items.0.name") == "Fig"
  })
}

test "a restaurant's wines have to exist, and be listed once" {
  with_server(() => {
    manager = log_in("manager")
    shiraz = add_wine(manager, "Shiraz")
    path = "/restaurants/{add_restaurant(manager, "Oak", [shiraz])}"
    expect refusal(manager.patch(path, `{"wines":["unknown"]}`)) == "400 unknown_wine"
    expect manager.patch(path, json.object().put("wines", [shiraz, shiraz]).finish()).status()
      == 400
  })
}

test "two restaurants share a name only at different addresses" {
  with_server(() => {
    manager = log_in("manager")
    _ = add_restaurant(manager, "Oak", [])
    expect refusal(manager.post("/restaurants", `{"name":"OAK","wines":[]}`)) == "409 duplicate"
    expect manager.post("/restaurants", `{"name":"Oak","address":"Paarl","wines":[]}`).status()
      == 201
  })
}
