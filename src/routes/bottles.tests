import tasks
import server/scenarios { move_clock }
import ../samples { local }
import ../scene {
  Winery, add_rep, add_restaurant, book_visit, created, discard_from, open_bottle, pour_from,
  refusal, with_winery,
}

with scenarios

test "an open bottle is used at every restaurant until it spoils" {
  with_winery(w => {
    oak = book_visit(w.ann, add_restaurant(w.manager, "Oak", [w.rose]))
    fig = book_visit(w.ann, add_restaurant(w.manager, "Fig", [w.rose]))
    bottle = created(open_bottle(w.ann, oak, w.rose))

    move_clock(23h)
    expect w.ann.get(fig).text_at("lineup.0.bottle") == bottle
    expect refusal(open_bottle(w.ann, fig, w.rose)) == "409 not_needed"

    move_clock(1h)
    expect w.ann.get("/bottles/{bottle}").text_at("condition") == "spoiled"
    expect w.ann.get(fig).text_at("lineup.0.source") == "new"
    expect open_bottle(w.ann, fig, w.rose).status() == 201
  })
}

test "a shorter keeping time applies to the bottles that are already open" {
  with_winery(w => {
    oak = book_visit(w.ann, add_restaurant(w.manager, "Oak", [w.shiraz]))
    _ = created(open_bottle(w.ann, oak, w.shiraz))
    move_clock(10h)
    expect w.manager.patch("/wines/{w.shiraz}", `{"keeps_hours":8}`).status() == 200
    expect w.ann.get(oak).text_at("lineup.0.source") == "new"
  })
}

test "nothing is opened that the lineup doesn't call for" {
  with_winery(w => {
    oak_id = add_restaurant(w.manager, "Oak", [w.shiraz])
    oak = book_visit(w.ann, oak_id)
    expect refusal(open_bottle(w.ann, oak, w.rose)) == "409 not_needed"
    expect refusal(open_bottle(w.ann, oak, w.shiraz, year: 2019)) == "409 not_on_sale"
    expect refusal(open_bottle(w.ann, oak, "unknown")) == "400 unknown_wine"

    // The open Shiraz fills the only place, though the Rosé is likelier to sell.
    _ = created(open_bottle(w.ann, oak, w.shiraz))
    change = json.object().put("wines", [w.rose, w.shiraz]).put("lineup_size", 1).finish()
    expect w.manager.patch("/restaurants/{oak_id}", change).status() == 200
    expect refusal(open_bottle(w.ann, oak, w.rose)) == "409 not_needed"
  })
}

test "two requests at once open one bottle" {
  with_winery(w => {
    oak = book_visit(w.ann, add_restaurant(w.manager, "Oak", [w.rose]))
    statuses =
      simulate(only: [], () => tasks.map_index(2, _ => open_bottle(w.ann, oak, w.rose).status()))
    expect statuses.sorted() == [201, 409]
  })
}

test "an opening that's recorded late keeps from when it happened" {
  with_winery(w => {
    oak = book_visit(w.ann, add_restaurant(w.manager, "Oak", [w.rose]))
    move_clock(8h)
    for time in ["08:00", "18:00"] {
      expect refusal(open_bottle(w.ann, oak, w.rose, at: local(1, time))) == "400 bad_time"
    }

    opened = open_bottle(w.ann, oak, w.rose, at: local(1, "10:00"))
    expect opened.text_at("spoils_at") == "2027-03-02T08:00:00.000Z"
  })
}

test "a late opening is refused if a bottle would have done then, though it's been poured out since" {
  with_winery(w => {
    oak = book_visit(w.ann, add_restaurant(w.manager, "Oak", [w.rose]))
    fig = book_visit(w.ann, add_restaurant(w.manager, "Fig", [w.rose]))
    bottle = created(open_bottle(w.ann, fig, w.rose))
    move_clock(3h)
    expect pour_from(w.ann, fig, bottle, each(691, 750)).status() == 200

    move_clock(3h)
    expect open_bottle(w.ann, oak, w.rose, at: local(1, "11:00")).status() == 409
    expect open_bottle(w.ann, oak, w.rose, at: local(1, "13:00")).status() == 201
  })
}

test "a late opening doesn't lose its place to a wine that was opened or poured after it" {
  with_winery(w => {
    oak_id = add_restaurant(w.manager, "Oak", [w.rose, w.shiraz])
    expect w.manager.patch("/restaurants/{oak_id}", `{"lineup_size":1}`).status() == 200
    oak = book_visit(w.ann, oak_id)
    fig = book_visit(w.ann, add_restaurant(w.manager, "Fig", [w.shiraz]))
    move_clock(3h)
    shiraz = created(open_bottle(w.ann, fig, w.shiraz))
    if each(false, true) { expect pour_from(w.ann, oak, shiraz).status() == 200 }
    expect open_bottle(w.ann, oak, w.rose, at: local(1, "10:00")).status() == 201
  })
}

test "a late opening is refused if it would still have been good when its wine was next opened" {
  with_winery(w => {
    oak = book_visit(w.ann, add_restaurant(w.manager, "Oak", [w.rose]))
    move_clock(30h)
    expect open_bottle(w.ann, oak, w.rose, at: local(2, "11:00")).status() == 201
    expect open_bottle(w.ann, oak, w.rose, at: local(1, "11:01")).status() == 409
    expect open_bottle(w.ann, oak, w.rose, at: local(1, "11:00")).status() == 201
  })
}

test "a bottle is only its representative's" {
  with_winery(w => {
    bo = add_rep(w.manager, "bo")
    oak = book_visit(w.ann, add_restaurant(w.manager, "Oak", [w.rose]))
    fig = book_visit(bo, add_restaurant(w.manager, "Fig", [w.rose]))
    expect open_bottle(bo, oak, w.rose).status() == 404
    expect open_bottle(w.manager, oak, w.rose).status() == 403

    bottle = created(open_bottle(w.ann, oak, w.rose))
    expect bo.get(fig).text_at("lineup.0.source") == "new"
    expect pour_from(bo, fig, bottle).status() == 404
    expect bo.get("/bottles/{bottle}").status() == 404
    expect bo.get("/bottles").int_at("items.size") == 0
    expect w.manager.get("/bottles?status=unfinished").text_at("items.0.id") == bottle
  })
}

test "nobody else can pour or report at a visit, not even the manager" {
  with_winery(w => {
    at_a = w.book_buyer("A")
    bottle = created(open_bottle(w.ann, at_a, w.chenin))
    bo = add_rep(w.manager, "bo")
    for (other, expected) in [(w.manager, "403 not_yours"), (bo, "404 not_found")] {
      expect refusal(pour_from(other, at_a, bottle)) == expected
      expect refusal(other.post("{at_a}/report", `{}`)) == expected
    }

    expect w.ann.get(at_a).text_at("status") == "booked"
    expect w.ann.get("/bottles/{bottle}").int_at("remaining_ml") == 750
  })
}

test "a pour comes out of the bottle, and takes its wine off the lineup" {
  with_winery(w => {
    oak = book_visit(w.ann, add_restaurant(w.manager, "Oak", [w.rose, w.shiraz]))
    bottle = created(open_bottle(w.ann, oak, w.rose))
    poured = pour_from(w.ann, oak, bottle, 720)
    expect poured.int_at("poured_ml") == 720 and poured.int_at("remaining_ml") == 30
    expect refusal(pour_from(w.ann, oak, bottle, 31)) == "409 too_much"
    expect pour_from(w.ann, oak, bottle, 0).status() == 400

    visit = w.ann.get(oak)
    expect visit.int_at("pours.size") == 1 and visit.int_at("pours.0.ml") == 720
    expect visit.int_at("lineup.size") == 1 and visit.text_at("lineup.0.wine") == w.shiraz
  })
}

test "a bottle that runs out partway through a tasting can be replaced, but not before" {
  with_winery(w => {
    oak = book_visit(w.ann, add_restaurant(w.manager, "Oak", [w.rose]))
    bottle = created(open_bottle(w.ann, oak, w.rose))
    expect pour_from(w.ann, oak, bottle, 690).status() == 200
    expect refusal(open_bottle(w.ann, oak, w.rose)) == "409 not_needed"

    expect pour_from(w.ann, oak, bottle, 1).status() == 200
    expect open_bottle(w.ann, oak, w.rose).status() == 201
  })
}

test "pours at the same time never overdraw a bottle" {
  with_winery(w => {
    oak = book_visit(w.ann, add_restaurant(w.manager, "Oak", [w.rose]))
    bottle = created(open_bottle(w.ann, oak, w.rose))
    statuses =
      simulate(only: [], () => tasks.map_index(3, _ => pour_from(w.ann, oak, bottle, 300).status()))
    expect statuses.sorted() == [200, 200, 409]
    expect w.ann.get("/bottles/{bottle}").int_at("remaining_ml") == 150
  })
}

test "a spoiled bottle can't be poured, but a pour from before it spoiled can be recorded late" {
  with_winery(w => {
    oak = book_visit(w.ann, add_restaurant(w.manager, "Oak", [w.rose]))
    move_clock(2h)
    bottle = created(open_bottle(w.ann, oak, w.rose, at: local(1, "10:00")))
    move_clock(30h)
    expect refusal(pour_from(w.ann, oak, bottle)) == "409 spoiled"

    (opened_at, spoiled_at) = (local(1, "10:00"), local(2, "10:00"))
    expect refusal(pour_from(w.ann, oak, bottle, at: opened_at - 1s)) == "400 bad_time"
    expect refusal(pour_from(w.ann, oak, bottle, at: spoiled_at)) == "409 spoiled"

    // A time can be sent with any offset.
    late = json.object().put("bottle", bottle).put("ml", 60).put("at", "2027-03-02T09:59:59+02:00")
    expect w.ann.post("{oak}/pours", late.finish()).int_at("poured_ml") == 60
  })
}

test "whatever fails, an acknowledged pour is kept and a retry isn't counted twice" {
  with_winery(w => {
    oak = book_visit(w.ann, add_restaurant(w.manager, "Oak", [w.rose]))
    bottle = created(open_bottle(w.ann, oak, w.rose))
    phones = [w.ann.with_key("a"), w.ann.with_key("b")]
    replies = simulate(() => tasks.map_index(2, i => pour_from(phones[i], oak, bottle, 50 + i)))

    saved = w.ann.get(oak)
    for i, reply in replies {
      if reply.end is :status(200) { expect saved.contains(`"ml":` + "{50 + i}") }
    }

    for i, phone in phones { expect pour_from(phone, oak, bottle, 50 + i).status() == 200 }
    expect w.ann.get("/bottles/{bottle}").int_at("poured_ml") == 101
  })
}

test "a bottle's history accounts for all of it" {
  with_winery(w => {
    oak = book_visit(w.ann, add_restaurant(w.manager, "Oak", [w.rose]))
    bottle = created(open_bottle(w.ann, oak, w.rose))
    expect pour_from(w.ann, oak, bottle, 100).status() == 200
    expect discard_from(w.ann, bottle, "spilled", 25).int_at("remaining_ml") == 625
    expect refusal(discard_from(w.ann, bottle, "spilled", 626)) == "409 too_much"
    expect discard_from(w.manager, bottle, "leftover").text_at("condition") == "empty"
    expect refusal(discard_from(w.ann, bottle, "leftover")) == "409 empty"

    history = w.ann.get("/bottles/{bottle}")
    expect ["pours.0.ml", "discards.0.ml", "discards.1.ml"].map(path => history.int_at(path))
      == [100, 25, 625]
    expect history.int_at("discarded_ml") == 650
    expect w.ann.get("/bottles?status=unfinished").int_at("items.size") == 0
  })
}

// Ann opens a Chenin at 10:00, and the clock moves on to 14:00. Returns the bottle's id.
fn Winery.open_in_the_morning(self, visit: Str) -> Text {
  move_clock(1h)
  bottle = created(open_bottle(@ann, visit, @chenin, at: local(1, "10:00")))
  move_clock(4h)
  bottle
}

test "a discard can be dated from its bottle's opening until now" {
  with_winery(w => {
    at_a = w.book_buyer("A")
    bottle = w.open_in_the_morning(at_a)
    for time in ["09:30", "15:00"] {
      expect refusal(discard_from(w.ann, bottle, "spilled", 10, local(1, time))) == "400 bad_time"
    }

    spilled = discard_from(w.ann, bottle, "spilled", 10, local(1, "10:00"))
    expect spilled.status() == 200
    expect spilled.int_at("remaining_ml") == 740 and spilled.int_at("discarded_ml") == 10

    // A null is the same as a field that's left out.
    rest = `{"reason":"leftover","ml":null,"at":null}`
    expect w.ann.post("/bottles/{bottle}/discards", rest).int_at("discarded_ml") == 750

    history = w.ann.get("/bottles/{bottle}")
    expect history.text_at("discards.0.at") == "2027-03-01T08:00:00.000Z"
    expect history.text_at("discards.1.at").starts_with("2027-03-01T12:00:")
  })
}

test "a bottle's history is in the order that it was recorded, however it's dated" {
  with_winery(w => {
    at_a = w.book_buyer("A")
    bottle = created(open_bottle(w.ann, at_a, w.chenin))
    move_clock(3h)
    for (ml, time) in [(50, "11:00"), (40, "10:00")] {
      expect pour_from(w.ann, at_a, bottle, ml, local(1, time)).status() == 200
    }

    for (ml, time) in [(20, "11:30"), (10, "09:30")] {
      expect discard_from(w.ann, bottle, "spilled", ml, local(1, time)).status() == 200
    }

    history = w.ann.get("/bottles/{bottle}")
    expect [0, 1].map(i => history.int_at("pours.{i}.ml")) == [50, 40]
    expect [0, 1].map(i => history.int_at("discards.{i}.ml")) == [20, 10]
    expect history.int_at("remaining_ml") == 630
  })
}

test "no pour or discard takes more than is left now, however it's dated" {
  with_winery(w => {
    at_a = w.book_buyer("A")
    bottle = w.open_in_the_morning(at_a)
    expect discard_from(w.ann, bottle, "spilled", 700).status() == 200
    expect refusal(discard_from(w.ann, bottle, "spilled", 51, local(1, "11:00"))) == "409 too_much"
    expect discard_from(w.ann, bottle, "leftover", at: local(1, "12:00")).int_at("discarded_ml")
      == 750
    expect refusal(pour_from(w.ann, at_a, bottle, 1, local(1, "11:00"))) == "409 too_much"
  })
}

test "a late opening is refused if a bottle would have done then, though it's been discarded since" {
  with_winery(w => {
    (at_a, at_b) = (w.book_buyer("A"), w.book_buyer("B"))
    bottle = w.open_in_the_morning(at_a)
    expect discard_from(w.ann, bottle, each("leftover", "spilled", "spoiled")).status() == 200
    late = open_bottle(w.ann, at_b, w.chenin, at: local(1, "11:00"))
    expect late.status() == 409 and late.text_at("error") == "not_needed"
    expect open_bottle(w.ann, at_b, w.chenin).status() == 201
  })
}

test "wine is gone from the very instant of its discard" {
  with_winery(w => {
    (at_a, at_b) = (w.book_buyer("A"), w.book_buyer("B"))
    bottle = w.open_in_the_morning(at_a)
    spilled = discard_from(w.ann, bottle, "spilled", 700, local(1, "11:00"))
    expect spilled.status() == 200 and spilled.int_at("remaining_ml") == 50
    expect w.ann.get("/bottles/{bottle}").text_at("discards.0.at") == "2027-03-01T09:00:00.000Z"

    early = open_bottle(w.ann, at_b, w.chenin, at: local(1, "10:30"))
    expect early.status() == 409 and early.text_at("error") == "not_needed"
    expect open_bottle(w.ann, at_b, w.chenin, at: local(1, "11:00")).status() == 201
  })
}

test "a corked bottle's replacement can be recorded late" {
  with_winery(w => {
    at_a = w.book_buyer("A")
    expect discard_from(w.ann, w.open_in_the_morning(at_a), "faulty").status() == 200
    expect open_bottle(w.ann, at_a, w.chenin, at: local(1, "10:15")).status() == 201
  })
}

test "a corked bottle can be replaced at the same visit" {
  with_winery(w => {
    oak = book_visit(w.ann, add_restaurant(w.manager, "Oak", [w.rose]))
    corked = created(open_bottle(w.ann, oak, w.rose))
    expect discard_from(w.ann, corked, "faulty").status() == 200
    expect open_bottle(w.ann, oak, w.rose).status() == 201
  })
}

test "a wine that's been poured keeps its place for a new bottle, unless an open one can take it" {
  with_winery(w => {
    is_rose_open = each(false, true)
    fig = book_visit(w.ann, add_restaurant(w.manager, "Fig", [w.shiraz, w.rose]))
    shiraz = created(open_bottle(w.ann, fig, w.shiraz))
    if is_rose_open { _ = created(open_bottle(w.ann, fig, w.rose)) }

    // The Rosé is likelier to sell, but the Shiraz is poured, and turns out to be corked.
    oak_id = add_restaurant(w.manager, "Oak", [w.rose, w.shiraz])
    expect w.manager.patch("/restaurants/{oak_id}", `{"lineup_size":1}`).status() == 200
    oak = book_visit(w.ann, oak_id)
    expect pour_from(w.ann, oak, shiraz).status() == 200
    expect discard_from(w.ann, shiraz, "faulty").status() == 200

    expect refusal(open_bottle(w.ann, oak, w.rose)) == "409 not_needed"
    expect open_bottle(w.ann, oak, w.shiraz).status() == if is_rose_open { 409 } else { 201 }
  })
}

test "a visit has at most 100 pours, and a bag at most 200 unfinished bottles" {
  with_winery(w => {
    oak = book_visit(w.ann, add_restaurant(w.manager, "Oak", [w.shiraz, w.rose]))
    shiraz = created(open_bottle(w.ann, oak, w.shiraz))
    for _ in 0..100 { expect pour_from(w.ann, oak, shiraz, 1).status() == 200 }
    expect refusal(pour_from(w.ann, oak, shiraz, 1)) == "409 too_many_pours"

    for _ in 1..200 {
      bottle = created(open_bottle(w.ann, oak, w.rose))
      expect discard_from(w.ann, bottle, "spilled", 749).status() == 200
    }

    expect refusal(open_bottle(w.ann, oak, w.rose)) == "409 bag_full"
  })
}
