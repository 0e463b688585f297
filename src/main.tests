// Tests of the server as a whole. They find each route by themselves, including any that's added.
import server/access_test { Customer }
import server/request_search
import server/scenarios
import ./scene {
  add_rep, add_restaurant, add_wine, book_visit, created, credentials, log_in, open_bottle,
  pour_from, with_server,
}

with scenarios

// To these tests, each representative is a customer, and the manager is staff.
fn set_up_rep(name: Str) -> Customer {
  manager = log_in("manager")
  rep = add_rep(manager, name)
  spare_id = created(manager.post("/reps", credentials("{name}-spare")))
  wines = ["Red", "White"].map(color => add_wine(manager, "{color} of {name}"))
  vintages = `{"vintages":[{"year":2024,"bottle_cost":90},{"year":2025,"bottle_cost":100}]}`
  expect manager.patch("/wines/{wines[0]}", vintages).status() == 200
  visit = book_visit(rep, add_restaurant(manager, "Bistro of {name}", wines))
  bottle = created(open_bottle(rep, visit, wines[0]))
  expect pour_from(rep, visit, bottle).status() == 200
  _ = add_restaurant(manager, "Cafe of {name}", wines)

  Customer {
    people: [rep],
    staff: [manager],
    staff_only: ["/reps/*", "POST PATCH /wines/*", "POST /restaurants", "PATCH /restaurants/:id"],
    leavers: [
      (log_in("{name}-spare"), manager.new_request("POST", "/reps/{spare_id}/disable", "")),
    ],
  }
}

test "each route keeps representatives apart, and the manager's routes refuse them" {
  set_time_limit(5m)
  access_test.run(with_server, set_up_rep, [
    :shared("GET /wines"),
    :shared("GET /restaurants/*"),
    :shared_input("POST /restaurants/:id/visits", "id"),
  ])
}

// This fails if a request breaks a rule in state.stet, causes a panic or gets a 500.
test "no sequence of requests breaks a rule" (seed: request_search.Seed) {
  request_search.run(with_server, seed, set_up_rep)
}
