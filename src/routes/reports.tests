import json
import server/scenarios { kill, move_clock, start }
import ../samples { label }
import ../scene {
  Person, Winery, add_rep, add_restaurant, book_visit, created, declining, open_and_pour,
  open_bottle, ordering, pour_from, refusal, with_winery,
}

with scenarios

test "a declined vintage is never offered there again, by anyone, but the next one is" {
  with_winery(w => {
    oak = add_restaurant(w.manager, "Oak", [w.shiraz])
    first = book_visit(w.ann, oak)
    bottle = created(open_bottle(w.ann, first, w.shiraz))
    expect w.ann.post("{first}/report", declining(w.shiraz)).text_at("status") == "reported"

    kill()
    start([])
    expect w.manager.patch("/restaurants/{oak}", `{"name":"Old Oak"}`).text_at("declined.0.wine")
      == w.shiraz
    second = book_visit(w.ann, oak)
    expect w.ann.get(second).json_at("lineup") == "[]"
    expect refusal(pour_from(w.ann, second, bottle)) == "409 declined"
    expect w.ann.post("{second}/cancel", "").status() == 204

    bo = add_rep(w.manager, "bo")
    third = book_visit(bo, oak)
    expect bo.get(third).json_at("lineup") == "[]"
    vintages = `{"vintages":[{"year":2025,"bottle_cost":100},{"year":2026,"bottle_cost":110}]}`
    expect w.manager.patch("/wines/{w.shiraz}", vintages).status() == 200
    expect bo.get(third).int_at("lineup.0.year") == 2026
    expect refusal(open_bottle(bo, third, w.shiraz, year: 2025)) == "409 decided"
  })
}

test "a declined vintage can still be ordered, and stays declined" {
  with_winery(w => {
    a = w.add_buyer("A")
    at_a = book_visit(w.ann, a)
    bottle = open_and_pour(w.ann, at_a, w.chenin)
    expect w.ann.post("{at_a}/report", declining(w.chenin)).status() == 200
    expect w.ann.post("{book_visit(w.ann, a)}/report", ordering(w.chenin)).status() == 200

    restaurant = w.ann.get("/restaurants/{a}")
    for list in ["declined", "ordered"] {
      expect restaurant.json_at(list) == json.encode([label(w.chenin)])
    }

    expect w.manager.get("/summary").int_at("total.sales") == 1
    expect refusal(pour_from(w.ann, book_visit(w.ann, a), bottle)) == "409 declined"
  })
}

test "a report is kept with its visit, and ends it" {
  with_winery(w => {
    oak = book_visit(w.ann, add_restaurant(w.manager, "Oak", [w.shiraz, w.rose]))
    bottle = created(open_bottle(w.ann, oak, w.shiraz))
    expect w.ann.post("{oak}/report", ordering(w.shiraz)).status() == 200
    expect w.manager.get(oak).json_at("report.orders.0.amount") == "1800.00"

    expect refusal(w.ann.post("{oak}/report", ordering(w.shiraz))) == "409 visit_ended"
    expect refusal(pour_from(w.ann, oak, bottle)) == "409 visit_ended"
    expect refusal(open_bottle(w.ann, oak, w.rose)) == "409 visit_ended"
  })
}

fn following_up_at(time: Str) -> Text { json.object().put("follow_up_at", time).finish() }

test "a report that makes no sense is refused" {
  with_winery(w => {
    path = "{book_visit(w.ann, add_restaurant(w.manager, "Oak", [w.shiraz]))}/report"
    both = "{ordering(w.shiraz).trim_suffix("}")},{declining(w.shiraz)[1..]}"
    expect refusal(w.ann.post(path, both)) == "400 named_twice"
    expect refusal(w.ann.post(path, declining("unknown"))) == "400 unknown_vintage"
    expect refusal(w.ann.post(path, declining(w.shiraz, 2019))) == "400 unknown_vintage"
    for time in ["2027-02-28T09:00:00Z", "9999-12-31T23:59:59Z"] {
      expect refusal(w.ann.post(path, following_up_at(time))) == "400 bad_time"
    }
  })
}

test "a follow-up has to be later than now, and within 366 days" {
  with_winery(w => {
    at_a = w.book_buyer("A")
    for time in ["2027-03-01T08:59:00+02:00", "2028-03-01T09:01:00+02:00"] {
      expect refusal(w.ann.post("{at_a}/report", following_up_at(time))) == "400 bad_time"
    }

    expect w.ann.post("{at_a}/report", following_up_at("2028-03-01T08:59:00+02:00")).status() == 200
  })
}

test "a vintage that was tasted can be declined after it's taken off sale" {
  with_winery(w => {
    oak = book_visit(w.ann, add_restaurant(w.manager, "Oak", [w.shiraz]))
    _ = open_and_pour(w.ann, oak, w.shiraz)
    expect w.manager.patch("/wines/{w.shiraz}", `{"vintages":[]}`).status() == 200
    expect w.ann.post("{oak}/report", declining(w.shiraz)).status() == 200
  })
}

fn sell_only(w: Winery, wine: Str, year: Int) {
  vintages = `{"vintages":[{"year":YEAR,"bottle_cost":100}]}`.replace("YEAR", "{year}")
  expect w.manager.patch("/wines/{wine}", vintages).status() == 200
}

// Ann poured the 2024 Chenin at restaurant A a week ago, and it has since gone off sale. Bo has
// booked the next `visit` there.
data NextWeek { bo: Person, a: Text, visit: Text }

fn next_week(w: Winery, was_canceled: Bool = false) -> NextWeek {
  sell_only(w, w.chenin, 2024)
  a = w.add_buyer("A")
  first = book_visit(w.ann, a)
  _ = open_and_pour(w.ann, first, w.chenin, 2024)
  if was_canceled {
    expect w.ann.post("{first}/cancel", "").status() == 204
  } else {
    expect w.ann.post("{first}/report", `{}`).status() == 200
  }

  sell_only(w, w.chenin, 2025)
  move_clock(24h * 7)
  bo = add_rep(w.manager, "bo")
  NextWeek { bo, a, visit: book_visit(bo, a) }
}

test "a vintage that was tasted at an earlier visit can be declined while it's off sale" {
  with_winery(w => {
    NextWeek { bo, a, visit } = next_week(w, was_canceled: each(false, true))
    expect bo.post("{visit}/report", declining(w.chenin, 2024)).status() == 200
    expect bo.get("/restaurants/{a}").json_at("declined")
      == `[{"wine":"ID","year":2024}]`.replace("ID", w.chenin)

    sell_only(w, w.chenin, 2024)
    expect w.ann.get(book_visit(w.ann, a)).json_at("lineup") == "[]"
  })
}

test "that vintage can't be ordered, or declined where it was never poured" {
  with_winery(w => {
    NextWeek { bo, visit, .. } = next_week(w)
    order = ordering(w.chenin).replace(`"year":2025`, `"year":2024`)
    expect refusal(bo.post("{visit}/report", order)) == "400 unknown_vintage"

    at_b = book_visit(bo, w.add_buyer("B"))
    expect refusal(bo.post("{at_b}/report", declining(w.chenin, 2024))) == "400 unknown_vintage"
    for path in [visit, at_b] { expect bo.get(path).text_at("status") == "booked" }
  })
}
