// Pouring a wine that the restaurant doesn't want. All times are South African, on Monday.
import json
import server/scenarios
import ./samples { local }
import ./scene {
  Winery, add_restaurant, add_wine, book_visit, discard_from, open_and_pour, open_bottle, pour_from,
  refusal, set_clock, tastings, with_winery,
}

with scenarios

// Restaurant `a` wants Chenin, Shiraz and Merlot. Ann opened `rose_bottle` elsewhere at 09:00. It's
// now 10:00, and she has booked `visit` at A.
data Arrival { a: Text, visit: Text, merlot: Text, rose_bottle: Text }

fn Winery.arrive_with_rose(self, lineup_size: Int) -> Arrival {
  merlot = add_wine(@manager, "Merlot")
  a = add_restaurant(@manager, "A", [@chenin, @shiraz, merlot])
  places = json.object().put("lineup_size", lineup_size).finish()
  expect @manager.patch("/restaurants/{a}", places).status() == 200

  at_x = book_visit(@ann, add_restaurant(@manager, "X", [@rose]))
  rose_bottle = open_and_pour(@ann, at_x, @rose)
  expect @ann.post("{at_x}/report", `{}`).status() == 200

  set_clock(local(1, "10:00"))
  Arrival { a, visit: book_visit(@ann, a), merlot, rose_bottle }
}

// It's the same on the board as in the visit by itself.
fn Winery.lineup(self, visit: Str) -> List<Text> {
  alone = tastings(@ann.get(visit), "lineup")
  expect tastings(@ann.get("/calls"), "visits.0.lineup") == alone
  alone
}

test "a corked bottle can be replaced after an extra pour, at once or late" {
  with_winery(w => {
    Arrival { visit, merlot, rose_bottle, .. } = w.arrive_with_rose(lineup_size: 3)
    bottles = [w.chenin, w.shiraz, merlot].map(wine => open_and_pour(w.ann, visit, wine))
    expect pour_from(w.ann, visit, rose_bottle).status() == 200
    expect discard_from(w.ann, bottles[2], "faulty").status() == 200

    at: Moment? = each(none, some(local(1, "10:30")))
    if at is not none { set_clock(local(1, "11:00")) }
    expect open_bottle(w.ann, visit, merlot, at: at).status() == 201
  })
}

test "an extra pour leaves the lineup as it was" {
  with_winery(w => {
    Arrival { visit, rose_bottle, .. } = w.arrive_with_rose(lineup_size: 1)
    expect pour_from(w.ann, visit, rose_bottle, 10).status() == 200
    expect w.lineup(visit) == ["Chenin new"]
    expect refusal(open_bottle(w.ann, visit, w.shiraz)) == "409 not_needed"
    _ = open_and_pour(w.ann, visit, w.chenin)
    expect w.lineup(visit) == []
  })
}

test "a poured wine takes a place just while the restaurant wants it" {
  with_winery(w => {
    Arrival { a, visit, rose_bottle, .. } = w.arrive_with_rose(lineup_size: 1)
    expect pour_from(w.ann, visit, rose_bottle).status() == 200
    for wines in [[w.chenin, w.rose], [w.chenin, w.shiraz]] {
      wanted = json.object().put("wines", wines).finish()
      expect w.manager.patch("/restaurants/{a}", wanted).status() == 200
      expect w.lineup(visit) == if wines.has(w.rose) { [] } else { ["Chenin new"] }
    }
  })
}

test "an extra pour still puts a visit under way, and earns a follow-up" {
  with_winery(w => {
    Arrival { a, visit, rose_bottle, .. } = w.arrive_with_rose(lineup_size: 3)
    expect pour_from(w.ann, visit, rose_bottle).int_at("remaining_ml") == 630
    expect w.manager.patch("/restaurants/{a}", `{"is_active":false}`).status() == 200
    expect w.ann.get(visit).text_at("status") == "booked"

    expect w.manager.patch("/restaurants/{a}", `{"is_active":true}`).status() == 200
    expect w.ann.post("{visit}/report", `{}`).status() == 200
    expect w.manager.get("/follow-ups").text_at("items.1.restaurant.id") == a
  })
}
