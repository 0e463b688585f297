import json
import tasks
import server/scenarios
import ../scene {
  Winery, add_rep, add_restaurant, add_wine, book_visit, created, log_in, open_and_pour,
  open_bottle, ordering, pour_from, refusal, set_area, set_hours, span, with_server, with_winery,
}

with scenarios

test "the manager enters restaurants, and representatives read them" {
  with_server(() => {
    manager = log_in("manager")
    ann = add_rep(manager, "ann")
    shiraz = add_wine(manager, "Shiraz")
    path = "/restaurants/{add_restaurant(manager, "Oak", [shiraz])}"
    _ = add_restaurant(manager, "Fig", [])

    expect manager.patch(path, `{"address":"1 Dorp Street"}`).status() == 200
    oak = ann.get(path)
    expect oak.text_at("address") == "1 Dorp Street" and oak.text_at("wines.0") == shiraz
    expect oak.int_at("lineup_size") == 3
    expect ann.get("/restaurants").text_at("items.0.name") == "Fig"
  })
}

test "a restaurant's wines have to exist, and be listed once" {
  with_server(() => {
    manager = log_in("manager")
    shiraz = add_wine(manager, "Shiraz")
    path = "/restaurants/{add_restaurant(manager, "Oak", [shiraz])}"
    expect refusal(manager.patch(path, `{"wines":["unknown"]}`)) == "400 unknown_wine"
    expect manager.patch(path, json.object().put("wines", [shiraz, shiraz]).finish()).status()
      == 400
  })
}

test "two restaurants share a name only at different addresses" {
  with_server(() => {
    manager = log_in("manager")
    _ = add_restaurant(manager, "Oak", [])
    expect refusal(manager.post("/restaurants", `{"name":"OAK","wines":[]}`)) == "409 duplicate"
    expect manager.post("/restaurants", `{"name":"Oak","address":"Paarl","wines":[]}`).status()
      == 201
  })
}

test "a restaurant takes an area and hours, and changing them cancels nothing" {
  with_winery(w => {
    a = w.add_buyer("A")
    at_a = book_visit(w.ann, a)
    path = "/restaurants/{a}"
    expect w.ann.get(path).text_at("area") == "" and w.ann.get(path).json_at("hours") == "[]"

    spans = [span("tue", "09:00", "12:00"), span("tue", "00:00", "24:00")]
    expect set_hours(w.manager, a, spans).status() == 200
    expect set_area(w.manager, a, "Paarl ").status() == 200
    expect w.ann.get(path).json_at("hours") == "[{spans.join(",")}]"
    expect w.ann.get(path).text_at("area") == "Paarl "

    visit = w.ann.get(at_a)
    expect visit.text_at("status") == "booked" and visit.text_at("restaurant.area") == "Paarl "
  })
}

test "bad hours are refused, and so is too long an area" {
  with_winery(w => {
    a = w.add_buyer("A")
    for bad in [
      span("mon", "12:00", "12:00"),
      span("mon", "12:00", "11:00"),
      span("mon", "9:00", "12:00"),
      span("mon", "09:00", "24:01"),
      span("monday", "09:00", "12:00"),
      `{"day":"mon","from":"09:00"}`,
    ] {
      expect set_hours(w.manager, a, [bad]).status() == 400
      body = `{"name":"C","wines":[],"hours":[SPAN]}`.replace("SPAN", bad)
      expect w.manager.post("/restaurants", body).status() == 400
    }

    morning = span("mon", "09:00", "12:00")
    expect set_hours(w.manager, a, List.filled(14, morning)).status() == 200
    expect set_hours(w.manager, a, List.filled(15, morning)).status() == 400
    expect set_area(w.manager, a, "é".repeat(100)).status() == 200
    expect set_area(w.manager, a, "é".repeat(100) + "e").status() == 400
  })
}

fn Winery.set_active(self, id: Str, is_active: Bool) -> scenarios.Reply {
  @manager.patch("/restaurants/{id}", json.object().put("is_active", is_active).finish())
}

// Each restaurant on Ann's board, and where its Chenin is to come from.
fn Winery.board(self) -> List<Text> {
  calls = @ann.get("/calls")
  List.filled_by(calls.int_at("visits.size"), i => {
    "{calls.text_at("visits.{i}.restaurant.name")} {calls.text_at("visits.{i}.lineup.0.source")}"
  })
}

test "making a restaurant inactive cancels its visit for good" {
  with_winery(w => {
    a = w.add_buyer("A")
    at_a = book_visit(w.ann, a)
    _ = w.book_buyer("B")
    expect w.board() == ["A new", "B earlier_call"]
    closed = w.set_active(a, false)
    expect w.ann.get(at_a).text_at("status") == "canceled"
    expect w.board() == ["B new"]

    // It rests for a day, as after any cancellation.
    expect closed.text_at("rests_until").starts_with("2027-03-02T07:00:")
    expect w.set_active(a, true).status() == 200
    expect w.board() == ["B new"]
    expect w.ann.post("/calls", `{}`).int_at("visits.size") == 1
  })
}

test "a visit with a pour outlasts its restaurant's closing, and can be reported" {
  with_winery(w => {
    a = w.add_buyer("A")
    at_a = book_visit(w.ann, a)
    _ = open_and_pour(w.ann, at_a, w.chenin)
    expect w.set_active(a, false).status() == 200
    expect w.ann.get(at_a).text_at("status") == "booked"
    expect w.ann.post("{at_a}/report", ordering(w.chenin)).status() == 200
    expect w.manager.get("/summary").int_at("total.sales") == 1
  })
}

test "of a closing and a first pour at once, the earlier decides the visit" {
  with_winery(w => {
    a = w.add_buyer("A")
    at_a = book_visit(w.ann, a)
    bottle = created(open_bottle(w.ann, at_a, w.chenin))
    statuses = simulate(only: [], () => tasks.map_index(2, i => {
      if i == 0 { w.set_active(a, false).status() } else { pour_from(w.ann, at_a, bottle).status() }
    }))

    is_booked = w.ann.get(at_a).text_at("status") == "booked"
    expect statuses == [200, if is_booked { 200 } else { 409 }]
  })
}
