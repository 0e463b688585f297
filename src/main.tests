// Tests of the server as a whole. They find each route by themselves, including any that's added.
import json
import server/access_test { Customer }
import server/request_search
import server/scenarios
import ./hours { ClockTime, Span, Weekday }
import ./scene {
  Person, add_rep, add_restaurant, add_wine, ask_for, created, discard_from, hand_over, log_in,
  open_and_pour, pour_from, with_server,
}

with scenarios

// Wines and restaurants belong to the whole winery, so they're made before any representative is.
fn with_catalog(scene: fn()) {
  with_server(() => {
    manager = log_in("manager")
    wines = ["Red", "White"].map(name => add_wine(manager, name))
    vintages = `{"vintages":[{"year":2024,"bottle_cost":90},{"year":2025,"bottle_cost":100}]}`
    for wine in wines {
      expect manager.patch("/wines/{wine}", vintages).status() == 200
    }

    for i in 0..12 { _ = add_restaurant(manager, "Bistro {i}", wines) }
    scene()
  })
}

// Books the representative's next call, and returns its path and the first wine in its lineup.
fn next_call(rep: Person) -> (Text, Text) {
  board = ask_for(rep, 1)
  ("/visits/{board.text_at("visits.0.id")}", board.text_at("visits.0.lineup.0.wine"))
}

// The tests can't make up a time of day, so this shows them a restaurant that has hours.
fn add_cafe(manager: Person) {
  (from, to) = (ClockTime { minutes: 9 * 60 }, ClockTime { minutes: 17 * 60 })
  cafe = json.object()
    .put("name", "Café {manager.get("/restaurants").int_at("items.size")}")
    .put("address", "1 Main Road")
    .put("wines", [0, 1].map(i => manager.get("/wines").text_at("items.{i}.id")))
    .put("lineup_size", 2)
    .put("is_active", true)
    .put("area", "Paarl")
    .put("hours", Weekday.all.map(day => Span { day, from, to }))
    .finish()
  id = created(manager.post("/restaurants", cafe))
  expect manager.patch("/restaurants/{id}", cafe).status() == 200
}

// To these tests, each representative is a customer, and the manager is staff.
fn set_up_rep(name: Str) -> Customer {
  manager = log_in("manager")
  add_cafe(manager)
  rep = add_rep(manager, name)
  (visit, wine) = next_call(rep)
  bottle = open_and_pour(rep, visit, wine)
  expect discard_from(rep, bottle, "spilled", 5).status() == 200
  expect rep.post("{visit}/report", json.object().put("note", "A note by {name}").finish()).status()
    == 200
  expect pour_from(rep, next_call(rep).0, bottle).status() == 200

  spare = add_rep(manager, "{name}-spare")
  _ = next_call(spare)
  expect hand_over(rep, bottle, "{name}-spare").status() == 200
  expect hand_over(spare, bottle, name).status() == 200

  Customer {
    people: [rep.client],
    staff: [manager.client],
    staff_only: [
      "/reps/*",
      "/follow-ups",
      "/summary",
      "POST PATCH /wines/*",
      "POST /restaurants",
      "PATCH /restaurants/:id",
    ],
    leavers: [(spare.client, manager.client.new_request("POST", "/reps/{spare.id}/disable", ""))],
  }
}

test "each route keeps representatives apart, and the manager's routes refuse them" {
  set_time_limit(5m)
  access_test.run(with_catalog, set_up_rep, [
    :shared("GET /wines"),
    :shared("GET /restaurants/*"),
    :shared_input("POST /restaurants/:id/visits", "id"),
    :shared_input("POST /bottles/:id/handover", "to"),  // Anyone can be handed a bottle.
  ])
}

// This fails if a request breaks a rule in state.stet, causes a panic or gets a 500.
test "no sequence of requests breaks a rule" (seed: request_search.Seed) {
  set_time_limit(5m)
  request_search.run(with_catalog, seed, set_up_rep)
}
