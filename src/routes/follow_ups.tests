import server/scenarios { day, move_clock }
import ../scene { add_restaurant, book_visit, open_and_pour, ordering, with_winery }

with scenarios

test "a follow-up is listed from when it's promised until it's made" {
  with_winery(w => {
    oak = book_visit(w.ann, add_restaurant(w.manager, "Oak", [w.shiraz]))
    _ = open_and_pour(w.ann, oak, w.shiraz)
    expect w.ann.post("{oak}/report", "\{}").json_at("is_follow_up") == "false"
    fig = book_visit(w.ann, add_restaurant(w.manager, "Fig", []))
    expect w.ann.post("{fig}/report", `{"follow_up_at":"2027-03-03T08:00:00+02:00"}`).status()
      == 200

    promised = w.manager.get("/follow-ups")
    expect [0, 1].map(i => promised.text_at("items.{i}.restaurant.name")) == ["Fig", "Oak"]
    expect promised.json_at("items.0.is_due") == "false"
    expect w.ann.post("/calls", "\{}").json_at("visits") == "[]"

    move_clock(day * 2)
    board = w.ann.post("/calls", "\{}")
    expect board.int_at("visits.size") == 1 and board.json_at("visits.0.is_follow_up") == "true"
    visit = board.text_at("visits.0.id")
    due = w.manager.get("/follow-ups")
    expect due.json_at("items.0.is_due") == "true" and due.text_at("items.0.visit") == visit

    expect w.ann.post("/visits/{visit}/report", ordering(w.shiraz)).status() == 200
    expect w.manager.get("/follow-ups").int_at("items.size") == 1
  })
}

test "a follow-up outlasts a canceled visit, but not the restaurant's closing" {
  with_winery(w => {
    oak = add_restaurant(w.manager, "Oak", [])
    promise = `{"follow_up_at":"2027-03-03T10:00:00Z"}`
    expect w.ann.post("{book_visit(w.ann, oak)}/report", promise).status() == 200
    expect w.ann.post("{book_visit(w.ann, oak)}/cancel", "").status() == 204
    expect w.manager.get("/follow-ups").int_at("items.size") == 1

    expect w.manager.patch("/restaurants/{oak}", `{"is_active":false}`).status() == 200
    expect w.manager.get("/follow-ups").int_at("items.size") == 0
  })
}
