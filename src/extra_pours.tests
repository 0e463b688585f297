// Pouring a wine that the restaurant doesn't want. All times are South African, on Monday.
import json
import server/scenarios { Reply }
import ./samples { local }
import ./scene {
  Person, add_rep, add_restaurant, add_wine, book_visit, discard_from, log_in, open_and_pour,
  open_bottle, pour_from, refusal, set_clock, tastings, with_server,
}

with scenarios

// Restaurant `a` wants Chenin, Syrah and Merlot. Ann opened `rose_bottle` elsewhere at 09:00. It's
// now 10:00, and she has booked `visit` at A.
data Call {
  manager: Person,
  ann: Person,
  chenin: Text,
  syrah: Text,
  merlot: Text,
  rose: Text,
  rose_bottle: Text,
  a: Text,
  visit: Text,
}

fn with_call(lineup_size: Int, scene: fn(Call)) {
  with_server(() => {
    set_clock(local(1, "09:00"))
    manager = log_in("manager")
    ann = add_rep(manager, "ann")
    (chenin, syrah) = (add_wine(manager, "Chenin"), add_wine(manager, "Syrah"))
    (merlot, rose) = (add_wine(manager, "Merlot"), add_wine(manager, "Rosé"))
    a = add_restaurant(manager, "A", [chenin, syrah, merlot])
    places = json.object().put("lineup_size", lineup_size).finish()
    expect manager.patch("/restaurants/{a}", places).status() == 200

    at_x = book_visit(ann, add_restaurant(manager, "X", [rose]))
    rose_bottle = open_and_pour(ann, at_x, rose)
    expect ann.post("{at_x}/report", `{}`).status() == 200

    set_clock(local(1, "10:00"))
    visit = book_visit(ann, a)
    scene(Call { manager, ann, chenin, syrah, merlot, rose, rose_bottle, a, visit })
  })
}

// It's the same on the board as in the visit by itself.
fn Call.lineup(self) -> List<Text> {
  alone = tastings(@ann.get(@visit), "lineup")
  expect tastings(@ann.get("/calls"), "visits.0.lineup") == alone
  alone
}

test "a corked bottle can be replaced after an extra pour, at once or late" {
  with_call(3, c => {
    bottles = [c.chenin, c.syrah, c.merlot].map(wine => open_and_pour(c.ann, c.visit, wine))
    expect pour_from(c.ann, c.visit, c.rose_bottle).status() == 200
    expect discard_from(c.ann, bottles[2], "faulty").status() == 200

    at: Moment? = each(none, some(local(1, "10:30")))
    if at is not none { set_clock(local(1, "11:00")) }
    expect open_bottle(c.ann, c.visit, c.merlot, at: at).status() == 201
  })
}

test "an extra pour leaves the lineup as it was" {
  with_call(1, c => {
    expect pour_from(c.ann, c.visit, c.rose_bottle, 10).status() == 200
    expect c.lineup() == ["Chenin new"]
    expect refusal(open_bottle(c.ann, c.visit, c.syrah)) == "409 not_needed"
    _ = open_and_pour(c.ann, c.visit, c.chenin)
    expect c.lineup() == []
  })
}

test "a poured wine takes a place just while the restaurant wants it" {
  with_call(1, c => {
    expect pour_from(c.ann, c.visit, c.rose_bottle).status() == 200
    for wines in [[c.chenin, c.rose], [c.chenin, c.syrah]] {
      wanted = json.object().put("wines", wines).finish()
      expect c.manager.patch("/restaurants/{c.a}", wanted).status() == 200
      expect c.lineup() == if wines.has(c.rose) { [] } else { ["Chenin new"] }
    }
  })
}

test "an extra pour still puts a visit under way, and earns a follow-up" {
  with_call(3, c => {
    expect pour_from(c.ann, c.visit, c.rose_bottle).int_at("remaining_ml") == 630
    expect c.manager.patch("/restaurants/{c.a}", `{"is_active":false}`).status() == 200
    expect c.ann.get(c.visit).text_at("status") == "booked"

    expect c.manager.patch("/restaurants/{c.a}", `{"is_active":true}`).status() == 200
    expect c.ann.post("{c.visit}/report", `{}`).status() == 200
    expect c.manager.get("/follow-ups").text_at("items.1.restaurant.id") == c.a
  })
}
