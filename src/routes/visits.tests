import tasks
import server/scenarios
import ../scene { add_rep, add_restaurant, book_visit, refusal, with_winery }

with scenarios

test "a booked visit has a lineup, until it's canceled" {
  with_winery(w => {
    path = book_visit(w.ann, add_restaurant(w.manager, "Oak", [w.shiraz, w.rose]))
    visit = w.ann.get(path)
    expect visit.text_at("restaurant.name") == "Oak" and visit.text_at("status") == "booked"
    expect visit.json_at("lineup.0")
      == `{"wine":"ID","name":"Shiraz","year":2025,"ml":60,"source":"new"}`.replace("ID", w.shiraz)

    expect w.ann.post("{path}/cancel", "").status() == 204
    expect w.ann.get(path).json_at("lineup") == "[]"
    expect refusal(w.ann.post("{path}/cancel", "")) == "409 visit_ended"
  })
}

test "of two who book a restaurant at once, one gets it" {
  with_winery(w => {
    reps = [w.ann, add_rep(w.manager, "bo")]
    oak = add_restaurant(w.manager, "Oak", [w.shiraz])
    replies = simulate(
      only: [],
      () => tasks.map_index(2, i => reps[i].post("/restaurants/{oak}/visits", "")),
    )
    expect replies.map(reply => reply.status()).sorted() == [201, 409]
  })
}

test "an inactive restaurant can't be booked, and nor can a ninth visit" {
  with_winery(w => {
    oak = add_restaurant(w.manager, "Oak", [w.shiraz])
    expect w.manager.patch("/restaurants/{oak}", `{"is_active":false}`).status() == 200
    expect refusal(w.ann.post("/restaurants/{oak}/visits", "")) == "409 inactive"

    for i in 0..8 {
      _ = book_visit(w.ann, add_restaurant(w.manager, "Bistro {i}", []))
    }

    fig = add_restaurant(w.manager, "Fig", [])
    expect refusal(w.ann.post("/restaurants/{fig}/visits", "")) == "409 board_full"
  })
}

test "the manager sees everyone's visits, and a representative their own" {
  with_winery(w => {
    bo = add_rep(w.manager, "bo")
    anns = book_visit(w.ann, add_restaurant(w.manager, "Oak", []))
    _ = book_visit(bo, add_restaurant(w.manager, "Fig", []))
    expect w.ann.get(anns).text_at("rep") == w.ann.id

    expect bo.get(anns).status() == 404 and bo.post("{anns}/cancel", "").status() == 404
    expect bo.get("/visits").int_at("items.size") == 1
    expect bo.get("/visits?rep={w.ann.id}").status() == 403
    expect w.manager.get("/visits").int_at("items.size") == 2
    expect w.manager.get("/visits?rep={w.ann.id}").text_at("items.0.restaurant.name") == "Oak"

    expect w.manager.post("{anns}/cancel", "").status() == 204
    expect w.manager.get("/visits?status=booked").int_at("items.size") == 1
  })
}

test "disabling a representative frees the restaurants that they had booked" {
  with_winery(w => {
    bo = add_rep(w.manager, "bo")
    oak = add_restaurant(w.manager, "Oak", [w.shiraz])
    _ = book_visit(bo, oak)
    expect w.manager.post("/reps/{bo.id}/disable", "").status() == 204
    _ = book_visit(w.ann, oak)
  })
}
