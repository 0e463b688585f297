import server/scenarios { day, move_clock }
import ../scene {
  Winery, add_rep, add_restaurant, book_visit, discard_from, open_and_pour, ordering, refusal,
  with_winery,
}

with scenarios

// On 1 March, Ann opens both wines at Oak and sells the Shiraz. On 3 March, when her Rosé has
// spoiled, Bo makes the follow-up with a new one, spills some and sells it.
fn make_two_sales(w: Winery) {
  oak = add_restaurant(w.manager, "Oak", [w.shiraz, w.rose])
  first = book_visit(w.ann, oak)
  for wine in [w.shiraz, w.rose] { _ = open_and_pour(w.ann, first, wine, ml: 150) }

  expect w.ann.post("{first}/report", ordering(w.shiraz)).status() == 200
  expect w.ann.post("{book_visit(w.ann, oak)}/cancel", "").status() == 204

  // The new price isn't applied to the bottle that's already open.
  move_clock(day * 2)
  expect w.manager.patch("/wines/{w.rose}", `{"vintages":[{"year":2025,"bottle_cost":50.05}]}`)
      .status()
    == 200
  bo = add_rep(w.manager, "bo")
  second = book_visit(bo, oak)
  bottle = open_and_pour(bo, second, w.rose)
  expect discard_from(bo, bottle, "spilled", 100).status() == 200
  expect bo.post("{second}/report", ordering(w.rose)).status() == 200
}

test "the manager sees waste, follow-up visits and sample cost per sale" {
  with_winery(w => {
    make_two_sales(w)
    summary = w.manager.get("/summary")
    expected = [
      ("total.bottles_opened", "3"),
      ("total.opened_ml", "2250"),
      ("total.poured_ml", "360"),
      ("total.remaining_ml", "1790"),
      ("total.discarded_ml", "100"),
      ("total.spoiled_ml", "600"),
      ("total.waste_ml", "700"),
      ("total.waste_percent", "31.1"),
      ("total.waste_cost", "86.67"),
      ("total.sample_cost", "250.05"),
      ("total.visits", "2"),
      ("total.follow_up_visits", "1"),
      ("total.sales", "2"),
      ("total.bottles_sold", "24"),
      ("total.revenue", "3600.00"),
      ("total.sample_cost_per_sale", "125.02"),
      ("by_wine.0.name", `"Rosé"`),
      ("by_wine.0.visits", "2"),
      ("by_wine.0.sample_cost_per_sale", "150.05"),
      ("by_wine.1.waste_ml", "0"),
      ("by_rep.0.name", `"ann"`),
      ("by_rep.0.sample_cost_per_sale", "200.00"),
      ("by_rep.1.waste_cost", "6.67"),
    ]
    for (path, value) in expected { expect (path, summary.json_at(path)) == (path, value) }
  })
}

test "pouring a spoiled bottle away doesn't count it twice" {
  with_winery(w => {
    make_two_sales(w)
    spoiled = w.ann.get("/calls").text_at("pour_away.0.id")
    expect discard_from(w.ann, spoiled, "spoiled").status() == 200
    summary = w.manager.get("/summary")
    expect summary.int_at("total.spoiled_ml") == 0 and summary.int_at("total.waste_ml") == 700
  })
}

test "a period has only its own bottles and visits" {
  with_winery(w => {
    make_two_sales(w)
    opened_at = w.manager.get("/bottles").text_at("items.0.opened_at")
    expect w.manager.get("/summary?to={opened_at}").json_at("total.sample_cost_per_sale")
      == "200.00"
    expect w.manager.get("/summary?from={opened_at}").json_at("total.sample_cost_per_sale")
      == "50.05"

    nothing = w.manager.get("/summary?from=2028-01-01T00:00:00Z")
    expect nothing.json_at("total.sample_cost_per_sale") == "null"
    expect nothing.json_at("total.waste_percent") == "null" and nothing.json_at("by_rep") == "[]"
    expect refusal(w.manager.get("/summary?from=2028-01-01T00:00:00Z&to={opened_at}"))
      == "400 bad_time"
  })
}
