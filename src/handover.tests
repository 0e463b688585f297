// Handing a bottle to a colleague. All times are South African, and begin on Monday 1 March 2027.
import json
import tasks
import server/scenarios { anonymous, kill, move_clock, start }
import ./samples { local }
import ./scene {
  Person, Winery, add_rep, add_restaurant, ask_for, book_visit, column, created, discard_from,
  hand_over, open_and_pour, open_bottle, pour_from, refusal, set_clock, time_at, with_winery,
}

with scenarios

// Bo and Cy are representatives too. Restaurants A and C want only Chenin, and B only Shiraz. Ann
// opened `bottle` at A at 09:00, poured 60 ml and reported the visit `at_a`. It's now 10:00.
data Morning { bo: Person, cy: Person, a: Text, b: Text, c: Text, at_a: Text, bottle: Text }

fn Winery.make_first_call(self) -> Morning {
  (bo, cy) = (add_rep(@manager, "bo"), add_rep(@manager, "cy"))
  (a, b, c) = (@add_buyer("A"), add_restaurant(@manager, "B", [@shiraz]), @add_buyer("C"))
  at_a = book_visit(@ann, a)
  bottle = open_and_pour(@ann, at_a, @chenin)
  expect @ann.post("{at_a}/report", `{}`).status() == 200

  set_clock(local(1, "10:00"))
  Morning { bo, cy, a, b, c, at_a, bottle }
}

// A handover that has to be accepted.
fn give(giver: Person, bottle: Str, to: Str) { expect hand_over(giver, bottle, to).status() == 200 }

fn Winery.disable(self, rep: Person) {
  expect @manager.post("/reps/{rep.id}/disable", "").status() == 204
}

fn bottles_of(rep: Person, query: Str = "") -> List<Text> {
  column(rep.get("/bottles{query}"), "items", "id")
}

test "a bottle that's handed over is in the receiver's lineup, and theirs to pour" {
  with_winery(w => {
    Morning { bo, c, bottle, .. } = w.make_first_call()
    visit = book_visit(bo, c)
    expect bo.get(visit).text_at("lineup.0.source") == "new"

    spoils_at = w.ann.get("/bottles/{bottle}").text_at("spoils_at")
    handed = hand_over(w.ann, bottle, "bo")
    expect handed.status() == 200 and handed.text_at("rep") == bo.id
    expect handed.int_at("remaining_ml") == 690
    expect handed.text_at("spoils_at") == spoils_at and spoils_at.starts_with("2027-03-03T07:00:")

    expect bo.get(visit).text_at("lineup.0.source") == "open"
    expect bo.get(visit).text_at("lineup.0.bottle") == bottle
    expect refusal(open_bottle(bo, visit, w.chenin)) == "409 not_needed"
    expect pour_from(bo, visit, bottle).int_at("remaining_ml") == 630
  })
}

test "to its giver, a bottle is like anyone else's" {
  with_winery(w => {
    Morning { c, bottle, .. } = w.make_first_call()
    visit = book_visit(w.ann, c)
    expect w.ann.get(visit).text_at("lineup.0.bottle") == bottle

    give(w.ann, bottle, "Bo")
    expect w.ann.get(visit).text_at("lineup.0.source") == "new"
    expect bottles_of(w.ann).is_empty()
    expect w.ann.get("/bottles/{bottle}").status() == 404
    expect pour_from(w.ann, visit, bottle).status() == 404
    expect discard_from(w.ann, bottle, "leftover").status() == 404
    expect hand_over(w.ann, bottle, each("ann", "cy", "nobody")).status() == 404

    set_clock(local(1, "10:30"))
    expect open_bottle(w.ann, visit, w.chenin).status() == 201
  })
}

test "the receiver's choice of calls counts on the bottle" {
  with_winery(w => {
    Morning { bo, b, c, bottle, .. } = w.make_first_call()
    is_handed = each(true, false)
    if is_handed { give(w.ann, bottle, "bo") }
    board = ask_for(bo, 1)
    expect board.text_at("visits.0.restaurant.id") == if is_handed { c } else { b }
    if is_handed { expect board.text_at("visits.0.lineup.0.bottle") == bottle }
  })
}

test "a bottle can be handed on and back, until it spoils" {
  with_winery(w => {
    Morning { bo, cy, bottle, .. } = w.make_first_call()
    give(w.ann, bottle, "bo")
    give(bo, bottle, "cy")
    give(cy, bottle, "ann")
    expect bottles_of(w.ann) == [bottle]
    expect bottles_of(bo).is_empty() and bottles_of(cy).is_empty()
    expect w.ann.get("/bottles").int_at("items.0.remaining_ml") == 690

    give(w.ann, bottle, "bo")
    set_clock(time_at(bo.get("/bottles/{bottle}"), "spoils_at"))
    expect column(bo.get("/calls"), "pour_away", "id") == [bottle]
    expect column(w.ann.get("/calls"), "pour_away", "id").is_empty()
    expect refusal(hand_over(bo, bottle, "cy")) == "409 spoiled"
  })
}

test "a handover is refused for the first cause that applies" {
  with_winery(w => {
    Morning { bo, cy, bottle, .. } = w.make_first_call()
    w.disable(cy)
    expect hand_over(bo, bottle, "bo").status() == 404
    expect hand_over(w.manager, "missing", "nobody").status() == 404

    is_emptied = each(true, false)
    if is_emptied {
      expect discard_from(w.ann, bottle, "leftover").status() == 200
    }

    if each(true, false) { move_clock(48h) }
    for name in ["cy", "nobody"] {
      expect refusal(hand_over(w.ann, bottle, name)) == "400 unknown_rep"
    }

    expect refusal(hand_over(w.ann, bottle, "ann")) == "409 same_rep"
    expect refusal(hand_over(w.manager, bottle, "ann")) == "409 same_rep"
    if is_emptied {
      expect refusal(hand_over(w.ann, bottle, "bo")) == "409 empty"
    }

    expect bottles_of(w.ann) == [bottle]
  })
}

test "the manager can hand over the bottle of someone who's disabled" {
  with_winery(w => {
    Morning { bo, bottle, .. } = w.make_first_call()
    w.disable(w.ann)
    expect refusal(hand_over(w.manager, bottle, "ann")) == "400 unknown_rep"
    give(w.manager, bottle, "bo")

    kill()
    start([])
    if each(false, true) { expect discard_from(bo, bottle, "leftover").status() == 200 }

    expect bottles_of(w.manager, "?rep={bo.id}") == [bottle]
    expect bottles_of(w.manager, "?rep={w.ann.id}").is_empty()
    expect w.manager.get("/bottles").text_at("items.0.rep") == bo.id
  })
}

test "a bottle still counts for whoever opened it" {
  with_winery(w => {
    Morning { bo, c, bottle, .. } = w.make_first_call()
    give(w.ann, bottle, "bo")
    visit = book_visit(bo, c)
    expect pour_from(bo, visit, bottle).status() == 200
    expect bo.post("{visit}/report", `{}`).status() == 200
    expect discard_from(bo, bottle, "leftover").status() == 200

    summary = w.manager.get("/summary")
    expect column(summary, "by_rep", "id") == [w.ann.id, bo.id]
    counts = ["bottles_opened", "poured_ml", "discarded_ml", "waste_ml", "visits"]
    expect counts.map(name => summary.int_at("by_rep.0.{name}")) == [1, 120, 630, 630, 1]
    expect counts.map(name => summary.int_at("by_rep.1.{name}")) == [0, 0, 0, 0, 1]
    costs = ["0.sample_cost", "0.waste_cost", "1.sample_cost", "1.waste_cost"]
    expect costs.map(path => summary.json_at("by_rep.{path}")) == ["90.00", "75.60", "0.00", "0.00"]
  })
}

test "a name finds a receiver just when it would log them in" {
  with_winery(w => {
    Morning { bottle, .. } = w.make_first_call()
    for added in ["Zoë", "Bo@winery.example", "zoë+wine@winery.example"] {
      account = json.object().put("name", added).put("password", "bo password").finish()
      expect w.manager.post("/reps", account).status() == 201
    }

    name = each<Text>(
      "BO",
      "ZOË",
      "Zoe\u{308}",
      "Zoe",
      " bo",
      "bo ",
      "",
      "b".repeat(60_000),
      "bo@WINERY.example",
      " bo@winery.example",
      "bo@winery.example.",
      "b.o@winery.example",
      "bo+wine@winery.example",
      "ZOE\u{308}+wine@winery.example",
      "zoë@winery.example",
      "bo@",
    )
    login = json.object().put("name", name).put("password", "bo password").finish()
    (session, handed) = (anonymous().post("/login", login), hand_over(w.ann, bottle, name))
    if session.status() == 200 {
      expect handed.text_at("rep") == session.text_at("id")
    } else {
      expect refusal(handed) == "400 unknown_rep"
    }
  })
}

test "someone whose name is an email address can be handed a bottle, until they're disabled" {
  with_winery(w => {
    Morning { bottle, .. } = w.make_first_call()
    cy = add_rep(w.manager, "cy@winery.example")
    if each(false, true) { start([]) }

    expect hand_over(w.ann, bottle, "Cy@Winery.Example").status() == 200
    expect cy.get("/bottles/{bottle}").text_at("rep") == cy.id
    expect refusal(hand_over(cy, bottle, "cy@winery.example")) == "409 same_rep"
    give(cy, bottle, "ann")

    expect refusal(hand_over(w.ann, bottle, "cy@other.example")) == "400 unknown_rep"
    w.disable(cy)
    expect refusal(hand_over(w.ann, bottle, "cy@winery.example")) == "400 unknown_rep"
  })
}

test "the manager can be handed a bottle, even with less than a tasting left" {
  with_winery(w => {
    Morning { c, bottle, .. } = w.make_first_call()
    expect discard_from(w.ann, bottle, "spilled", 689).status() == 200
    expect hand_over(w.ann, bottle, "manager").text_at("condition") == "low"
    expect pour_from(w.manager, book_visit(w.manager, c), bottle, 1).status() == 200
  })
}

test "the receiver sees a bottle's history, but not the visits in it" {
  with_winery(w => {
    Morning { bo, a, at_a, bottle, .. } = w.make_first_call()
    pours = w.ann.get("/bottles/{bottle}").json_at("pours")
    give(w.ann, bottle, "bo")
    history = bo.get("/bottles/{bottle}")
    expect history.json_at("pours") == pours and not history.contains(a)
    expect bo.get(at_a).status() == 404
    expect w.ann.get(at_a).int_at("pours.0.ml") == 60
  })
}

test "a late opening is refused if a bottle would have done then, though it's been handed over" {
  with_winery(w => {
    Morning { bo, c, bottle, .. } = w.make_first_call()
    visit = book_visit(w.ann, c)
    set_clock(local(1, "11:00"))
    give(each(w.ann, w.manager), bottle, "bo")
    if each(false, true) { expect discard_from(bo, bottle, "leftover").status() == 200 }

    set_clock(local(1, "12:00"))
    kill()
    start([])
    expect refusal(open_bottle(w.ann, visit, w.chenin, at: local(1, "10:59"))) == "409 not_needed"
    expect open_bottle(w.ann, visit, w.chenin, at: local(1, "11:01")).status() == 201
  })
}

test "a late opening isn't refused for a bottle that was only received afterward" {
  with_winery(w => {
    Morning { bo, c, bottle, .. } = w.make_first_call()
    visit = book_visit(bo, c)
    set_clock(local(1, "11:00"))
    give(w.ann, bottle, "bo")

    set_clock(local(1, "12:00"))
    expect refusal(open_bottle(bo, visit, w.chenin, at: local(1, "11:01"))) == "409 not_needed"
    expect open_bottle(bo, visit, w.chenin, at: local(1, "10:59")).status() == 201
  })
}

test "a bottle that's handed on and back counts for each person while they had it" {
  with_winery(w => {
    Morning { bo, a, c, bottle, .. } = w.make_first_call()
    (anns, bos) = (book_visit(w.ann, a), book_visit(bo, c))
    for (clock, to) in [("11:00", "bo"), ("12:00", "cy"), ("13:00", "ann")] {
      set_clock(local(1, clock))
      give(w.manager, bottle, to)
    }

    set_clock(local(1, "14:00"))
    (clock, holder) = each(("10:30", "ann"), ("11:30", "bo"), ("12:30", "cy"), ("13:30", "ann"))
    expect open_bottle(w.ann, anns, w.chenin, at: local(1, clock)).status()
      == if holder == "ann" { 409 } else { 201 }
    expect open_bottle(bo, bos, w.chenin, at: local(1, clock)).status()
      == if holder == "bo" { 409 } else { 201 }
  })
}

test "an opening can't be recorded again, with an earlier time, once its bottle is handed over" {
  with_winery(w => {
    Morning { bo, a, c, bottle, .. } = w.make_first_call()
    (anns, bos) = (book_visit(w.ann, a), book_visit(bo, c))
    give(w.ann, bottle, "cy")
    set_clock(local(1, "11:00"))
    expect hand_over(bo, created(open_bottle(bo, bos, w.chenin)), "ann").status() == 200

    set_clock(local(1, "12:00"))
    expect refusal(open_bottle(bo, bos, w.chenin, at: local(1, "10:30"))) == "409 not_needed"
    expect open_bottle(w.ann, anns, w.chenin, at: local(1, "10:30")).status() == 201
  })
}

// Ann books D and Bo books `c`, and at 12:00 she hands him the bottle. Returns their visits' paths.
fn Winery.hand_over_at_noon(self, bottle: Str, bo: Person, c: Str) -> (Text, Text) {
  visits = (@book_buyer("D"), book_visit(bo, c))
  set_clock(local(1, "12:00"))
  give(@ann, bottle, "bo")
  visits
}

test "the receiver can't date a pour or a discard before the handover" {
  with_winery(w => {
    Morning { bo, c, bottle, .. } = w.make_first_call()
    (anns, bos) = w.hand_over_at_noon(bottle, bo, c)
    set_clock(local(1, "13:00"))
    expect refusal(pour_from(bo, bos, bottle, at: local(1, "12:00") - each(1s, 1ms)))
      == "400 bad_time"
    for reason in ["leftover", "faulty"] {
      expect refusal(discard_from(bo, bottle, reason, at: local(1, "10:30"))) == "400 bad_time"
    }

    expect bo.get("/bottles/{bottle}").int_at("remaining_ml") == 690
    expect refusal(open_bottle(w.ann, anns, w.chenin, at: local(1, "11:00"))) == "409 not_needed"
    expect pour_from(bo, bos, bottle, at: local(1, "12:00")).status() == 200
    expect discard_from(bo, bottle, "spilled", at: local(1, "12:00")).status() == 200
  })
}

test "a bottle that's handed back can be used for any time when one had it, and no other" {
  with_winery(w => {
    Morning { bo, c, bottle, .. } = w.make_first_call()
    (anns, _) = w.hand_over_at_noon(bottle, bo, c)
    expect pour_from(w.ann, anns, bottle, at: local(1, "11:00")).status() == 404
    set_clock(local(1, "14:00"))
    give(bo, bottle, "ann")

    set_clock(local(1, "15:00"))
    for (clock, was_hers) in [
      ("11:00", true),
      ("14:00", true),
      ("12:00", false),
      ("13:00", false),
    ] {
      at = local(1, clock)
      for reply in [
        pour_from(w.ann, anns, bottle, at: at),
        discard_from(w.ann, bottle, "spilled", 10, at),
      ] {
        if was_hers {
          expect reply.status() == 200
        } else {
          expect refusal(reply) == "400 bad_time"
        }
      }
    }

    expect discard_from(w.manager, bottle, "spilled", 10, local(1, "13:00")).status() == 200
  })
}

test "the manager may date a discard before receiving the bottle, but not a pour" {
  with_winery(w => {
    Morning { c, bottle, .. } = w.make_first_call()
    visit = book_visit(w.manager, c)
    set_clock(local(1, "12:00"))
    give(w.ann, bottle, "manager")
    expect refusal(pour_from(w.manager, visit, bottle, at: local(1, "11:00"))) == "400 bad_time"
    expect refusal(discard_from(w.manager, bottle, "spilled", at: local(1, "08:59")))
      == "400 bad_time"
    expect discard_from(w.manager, bottle, "spilled", at: local(1, "11:00")).status() == 200
  })
}

test "a clock that's set back to before a handover gets no pour or discard into that time" {
  with_winery(w => {
    Morning { bo, c, bottle, .. } = w.make_first_call()
    (_, bos) = w.hand_over_at_noon(bottle, bo, c)
    set_clock(local(1, "11:00"))
    expect refusal(pour_from(bo, bos, bottle)) == "400 bad_time"
    expect refusal(discard_from(bo, bottle, "leftover")) == "400 bad_time"
  })
}

test "wine that the receiver finds faulty counts as gone for the giver's late opening" {
  with_winery(w => {
    Morning { bo, c, bottle, .. } = w.make_first_call()
    (anns, _) = w.hand_over_at_noon(bottle, bo, c)
    expect discard_from(bo, bottle, "faulty", at: local(1, "12:00")).status() == 200
    expect open_bottle(w.ann, anns, w.chenin, at: local(1, "11:00")).status() == 201
  })
}

// Opens bottles, and leaves a drop in each.
fn Winery.fill_bag(self, rep: Person, visit: Str, count: Int) {
  for _ in 0..count {
    bottle = created(open_bottle(rep, visit, @chenin))
    expect discard_from(rep, bottle, "spilled", 749).status() == 200
  }
}

test "two handovers at once can't both take the last place in a bag" {
  set_time_limit(120s)
  with_winery(w => {
    Morning { bo, cy, a, c, bottle, .. } = w.make_first_call()
    w.fill_bag(bo, book_visit(bo, c), 199)
    bottles = [bottle, created(open_bottle(cy, book_visit(cy, a), w.chenin))]
    givers = [w.ann, cy]
    replies =
      simulate(only: [], () => tasks.map_index(2, i => hand_over(givers[i], bottles[i], "bo")))
    late = replies.find_where(reply => reply.status() != 200) else panic("both were accepted")
    expect refusal(replies[late]) == "409 bag_full" and replies[1 - late].status() == 200
    expect bottles_of(givers[late]) == [bottles[late]]
  })
}

test "a full bag is the last cause for refusal, and empty bottles don't fill it" {
  with_winery(w => {
    Morning { bo, a, c, bottle, .. } = w.make_first_call()
    w.fill_bag(bo, book_visit(bo, c), 200)
    newest = bottles_of(bo)[0]
    expect refusal(hand_over(w.ann, bottle, "bo")) == "409 bag_full"
    expect refusal(hand_over(bo, newest, "bo")) == "409 same_rep"

    expect discard_from(bo, newest, "leftover").status() == 200
    give(w.ann, bottle, "bo")
    give(bo, bottle, "ann")
    expect open_bottle(bo, book_visit(bo, a), w.chenin).status() == 201

    move_clock(47h)
    expect refusal(hand_over(w.ann, bottle, "bo")) == "409 spoiled"
    expect discard_from(w.ann, bottle, "leftover").status() == 200
    expect refusal(hand_over(w.ann, bottle, "bo")) == "409 empty"
  })
}

test "a bottle that's poured and handed to two people at once ends up in one bag" {
  with_winery(w => {
    Morning { bo, cy, c, bottle, .. } = w.make_first_call()
    visit = book_visit(w.ann, c)
    statuses = simulate(only: [], () => tasks.map_index(3, i => match i {
      0 => hand_over(w.ann, bottle, "bo").status()
      1 => hand_over(w.ann, bottle, "cy").status()
      else => pour_from(w.ann, visit, bottle).status()
    }))

    expect statuses[..2].sorted() == [200, 404] and statuses[2] is 200 | 404
    expect bottles_of(w.ann).is_empty()
    for i, rep in [bo, cy] { expect bottles_of(rep).size == Int(statuses[i] == 200) }
    expect w.manager.get("/bottles/{bottle}").int_at("remaining_ml")
      == if statuses[2] == 200 { 630 } else { 690 }
  })
}

test "whatever fails, an acknowledged handover is kept and a retry isn't done again" {
  with_winery(w => {
    Morning { bo, bottle, .. } = w.make_first_call()
    phone = w.ann.with_key("gift")
    reply = simulate(() => hand_over(phone, bottle, "bo"))
    holders = [w.ann, bo].map(rep => bottles_of(rep).size)
    expect holders.sum() == 1
    if reply.end is :status(200) { expect holders == [0, 1] }

    give(phone, bottle, "bo")
    give(bo, bottle, "ann")
    give(phone, bottle, "bo")
    expect bottles_of(w.ann) == [bottle] and bottles_of(bo).is_empty()
  })
}
