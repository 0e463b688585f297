import tasks
import server/scenarios { move_clock }
import ../scene { add_rep, add_restaurant, book_visit, created, open_bottle, refusal, with_winery }

with scenarios

// In every scene, it's just after 09:00 on 1 March 2027 when the server starts.
fn opening_at(wine: Str, time: Str) -> Text {
  json.object().put("wine", wine).put("year", 2025).put("at", "2027-03-01T{time}:00Z").finish()
}

test "an open bottle is used at every restaurant until it spoils" {
  with_winery(w => {
    oak = book_visit(w.ann, add_restaurant(w.manager, "Oak", [w.rose]))
    fig = book_visit(w.ann, add_restaurant(w.manager, "Fig", [w.rose]))
    bottle = created(open_bottle(w.ann, oak, w.rose))

    move_clock(23h)
    expect w.ann.get(fig).text_at("lineup.0.bottle") == bottle
    expect refusal(open_bottle(w.ann, fig, w.rose)) == "409 not_needed"

    move_clock(1h)
    expect w.ann.get("/bottles/{bottle}").text_at("condition") == "spoiled"
    expect w.ann.get(fig).text_at("lineup.0.source") == "new"
    expect open_bottle(w.ann, fig, w.rose).status() == 201
  })
}

test "a shorter keeping time applies to the bottles that are already open" {
  with_winery(w => {
    oak = book_visit(w.ann, add_restaurant(w.manager, "Oak", [w.shiraz]))
    _ = created(open_bottle(w.ann, oak, w.shiraz))
    move_clock(10h)
    expect w.manager.patch("/wines/{w.shiraz}", `{"keeps_hours":8}`).status() == 200
    expect w.ann.get(oak).text_at("lineup.0.source") == "new"
  })
}

test "nothing is opened that the lineup doesn't call for" {
  with_winery(w => {
    oak_id = add_restaurant(w.manager, "Oak", [w.shiraz])
    oak = book_visit(w.ann, oak_id)
    expect refusal(open_bottle(w.ann, oak, w.rose)) == "409 not_needed"
    expect refusal(open_bottle(w.ann, oak, w.shiraz, year: 2019)) == "409 not_on_sale"
    expect refusal(open_bottle(w.ann, oak, "unknown")) == "400 unknown_wine"

    // The open Shiraz fills the only place, though the Rosé is likelier to sell.
    _ = created(open_bottle(w.ann, oak, w.shiraz))
    change = json.object().put("wines", [w.rose, w.shiraz]).put("lineup_size", 1).finish()
    expect w.manager.patch("/restaurants/{oak_id}", change).status() == 200
    expect refusal(open_bottle(w.ann, oak, w.rose)) == "409 not_needed"
  })
}

test "two requests at once open one bottle" {
  with_winery(w => {
    oak = book_visit(w.ann, add_restaurant(w.manager, "Oak", [w.rose]))
    statuses =
      simulate(only: [], () => tasks.map_index(2, _ => open_bottle(w.ann, oak, w.rose).status()))
    expect statuses.sorted() == [201, 409]
  })
}

test "an opening that's recorded late keeps from when it happened" {
  with_winery(w => {
    oak = book_visit(w.ann, add_restaurant(w.manager, "Oak", [w.rose]))
    move_clock(8h)
    for time in ["08:00", "18:00"] {
      expect refusal(w.ann.post("{oak}/bottles", opening_at(w.rose, time))) == "400 bad_time"
    }

    opened = w.ann.post("{oak}/bottles", opening_at(w.rose, "10:00"))
    expect opened.text_at("spoils_at") == "2027-03-02T10:00:00.000Z"
  })
}

test "a bottle is only its representative's" {
  with_winery(w => {
    bo = add_rep(w.manager, "bo")
    oak = book_visit(w.ann, add_restaurant(w.manager, "Oak", [w.rose]))
    fig = book_visit(bo, add_restaurant(w.manager, "Fig", [w.rose]))
    expect open_bottle(bo, oak, w.rose).status() == 404
    expect open_bottle(w.manager, oak, w.rose).status() == 403

    bottle = created(open_bottle(w.ann, oak, w.rose))
    expect bo.get(fig).text_at("lineup.0.source") == "new"
    expect bo.get("/bottles/{bottle}").status() == 404
    expect bo.get("/bottles").int_at("items.size") == 0
    expect w.manager.get("/bottles?status=unfinished").text_at("items.0.id") == bottle
  })
}
