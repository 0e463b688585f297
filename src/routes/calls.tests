import tasks
import server/scenarios { Reply, day, move_clock }
import ../scene {
  add_rep, add_restaurant, ask_for, book_visit, column, created, open_bottle, ordering, pour_from,
  set_area, set_areas, with_winery,
}

with scenarios

fn names(board: Reply) -> List<Text> { column(board, "visits", "restaurant.name") }

test "a representative is sent where their open bottle can be poured, until it spoils" {
  with_winery(w => {
    _ = add_restaurant(w.manager, "Grill", [w.shiraz])
    _ = add_restaurant(w.manager, "Terrace", [w.shiraz, w.rose])
    oak = book_visit(w.ann, add_restaurant(w.manager, "Oak", [w.rose]))
    bottle = created(open_bottle(w.ann, oak, w.rose))
    expect w.ann.post("{oak}/report", ordering(w.rose)).status() == 200

    board = ask_for(w.ann, 1)
    expect names(board) == ["Terrace"] and board.text_at("visits.0.lineup.0.bottle") == bottle
    expect board.json_at("pour_away") == "[]"

    move_clock(day)
    later = w.ann.get("/calls")
    expect not later.json_at("visits").contains(bottle)
    expect later.text_at("pour_away.0.id") == bottle
  })
}

test "later calls share the bottle that the first one opens" {
  with_winery(w => {
    for (name, wine) in [("Oak", w.shiraz), ("Terrace", w.rose), ("Grill", w.shiraz)] {
      _ = add_restaurant(w.manager, name, [wine])
    }

    board = w.ann.post("/calls", "\{}")
    expect names(board) == ["Oak", "Grill", "Terrace"]
    expect [0, 1, 2].map(i => board.text_at("visits.{i}.lineup.0.source"))
      == ["new", "earlier_call", "new"]

    oak = "/visits/{board.text_at("visits.0.id")}"
    bottle = created(open_bottle(w.ann, oak, w.shiraz))
    expect pour_from(w.ann, oak, bottle, 690).status() == 200
    expect w.ann.get("/calls").text_at("visits.1.lineup.0.bottle") == bottle
  })
}

test "asking again only tops the board up" {
  with_winery(w => {
    for name in ["Oak", "Fig", "Elm"] { _ = add_restaurant(w.manager, name, [w.rose]) }
    for _ in 0..2 { expect names(ask_for(w.ann, 2)) == ["Oak", "Fig"] }
    expect names(ask_for(w.ann, 8)) == ["Oak", "Fig", "Elm"]
    expect ask_for(w.ann, 9).status() == 400
  })
}

test "representatives who ask at once are sent to different restaurants" {
  with_winery(w => {
    reps = [w.ann, add_rep(w.manager, "bo")]
    for name in ["Oak", "Fig", "Elm"] { _ = add_restaurant(w.manager, name, [w.rose]) }
    boards = simulate(only: [], () => tasks.map_index(2, i => ask_for(reps[i], 2)))
    expect (names(boards[0]) + names(boards[1])).sorted() == ["Elm", "Fig", "Oak"]
  })
}

test "a restaurant is left alone after a visit or a cancellation, and while it's inactive" {
  with_winery(w => {
    oak = add_restaurant(w.manager, "Oak", [w.rose, w.shiraz])
    expect w.ann.post("{book_visit(w.ann, oak)}/cancel", "").status() == 204
    expect names(ask_for(w.ann, 1)) == []

    move_clock(day)
    visit = ask_for(w.ann, 1).text_at("visits.0.id")
    expect w.ann.post("/visits/{visit}/report", ordering(w.rose)).status() == 200

    // A cancellation doesn't cut the fortnight short.
    expect w.ann.post("{book_visit(w.ann, oak)}/cancel", "").status() == 204
    move_clock(day * 13)
    expect names(ask_for(w.ann, 1)) == []

    move_clock(day)
    for (change, expected) in [(`{"is_active":false}`, 0), (`{"is_active":true}`, 1)] {
      expect w.manager.patch("/restaurants/{oak}", change).status() == 200
      expect ask_for(w.ann, 1).int_at("visits.size") == expected
    }
  })
}

test "the board only chooses restaurants in a representative's areas, or in none" {
  with_winery(w => {
    ids = ["A", "B", "C"].map(name => add_restaurant(w.manager, name, [w.rose]))
    (a, b) = (ids[0], ids[1])
    expect set_area(w.manager, a, "Stellenbosch").status() == 200
    expect set_area(w.manager, b, "Paarl").status() == 200
    bo = add_rep(w.manager, "bo")

    expect set_areas(w.manager, bo.id, ["paarl"]).status() == 200
    expect set_areas(bo, bo.id, ["paarl"]).status() == 403
    expect names(ask_for(bo, 3)) == ["B", "C"]

    _ = book_visit(bo, a)
    expect set_areas(w.manager, bo.id, ["Franschhoek"]).status() == 200
    expect names(bo.get("/calls")) == ["B", "C", "A"]

    expect set_area(w.manager, add_restaurant(w.manager, "D", [w.rose]), "Paarl").status() == 200
    expect names(ask_for(bo, 4)) == ["B", "C", "A"]
    expect set_areas(w.manager, bo.id, []).status() == 200
    expect names(ask_for(bo, 4)) == ["B", "C", "A", "D"]
  })
}

test "a retry books nothing more, and names no bottle that has spoiled since" {
  with_winery(w => {
    oak = book_visit(w.ann, add_restaurant(w.manager, "Oak", [w.rose]))
    bottle = created(open_bottle(w.ann, oak, w.rose))
    expect w.ann.post("{oak}/report", "\{}").status() == 200
    fig = add_restaurant(w.manager, "Fig", [w.rose])
    is_from_board = each(true, false)
    path: Text = if is_from_board { "/calls" } else { "/restaurants/{fig}/visits" }
    first_wine = if is_from_board { "visits.0.lineup.0" } else { "lineup.0" }

    move_clock(23h)
    phone = w.ann.with_key("a")
    first = phone.post(path, "\{}")
    expect first.text_at("{first_wine}.bottle") == bottle

    move_clock(2h)
    _ = add_restaurant(w.manager, "Elm", [w.rose])
    retried = phone.post(path, "\{}")
    expect retried.status() == first.status() and names(w.ann.get("/calls")) == ["Fig"]
    expect retried.text_at("{first_wine}.source") == "new"
  })
}
