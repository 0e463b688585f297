// Handing a bottle to a colleague. All times are South African, and begin on Monday 1 March 2027.
import json
import tasks
import server/scenarios { Reply, anonymous, kill, move_clock, start }
import ./samples { local }
import ./scene {
  Person, add_rep, add_restaurant, add_wine, ask_for, book_visit, column, created, discard_from,
  hand_over, log_in, open_and_pour, open_bottle, pour_from, refusal, set_clock, with_server,
}

with scenarios

// Restaurants A and C want only Chenin, which keeps for 48 hours, and B only Syrah. Ann opened
// `bottle` at A at 09:00, and poured 60 ml. It's now 10:00.
data Team {
  manager: Person,
  ann: Person,
  bo: Person,
  cy: Person,
  chenin: Text,
  a: Text,
  b: Text,
  c: Text,
  at_a: Text,
  bottle: Text,
}

fn with_team(scene: fn(Team)) {
  with_server(() => {
    set_clock(local(1, "08:00"))
    manager = log_in("manager")
    (ann, bo, cy) = (add_rep(manager, "ann"), add_rep(manager, "bo"), add_rep(manager, "cy"))
    wine = `{"name":"Chenin","keeps_hours":48,"vintages":[{"year":2025,"bottle_cost":90}]}`
    chenin = created(manager.post("/wines", wine))
    a = add_restaurant(manager, "A", [chenin])
    b = add_restaurant(manager, "B", [add_wine(manager, "Syrah")])
    c = add_restaurant(manager, "C", [chenin])

    set_clock(local(1, "09:00"))
    at_a = book_visit(ann, a)
    bottle = open_and_pour(ann, at_a, chenin)
    expect ann.post("{at_a}/report", `{}`).status() == 200

    set_clock(local(1, "10:00"))
    scene(Team { manager, ann, bo, cy, chenin, a, b, c, at_a, bottle })
  })
}

fn Team.hand(self, giver: Person, to: Str) { expect hand_over(giver, @bottle, to).status() == 200 }

fn Team.disable(self, rep: Person) {
  expect @manager.post("/reps/{rep.id}/disable", "").status() == 204
}

fn bottles_of(rep: Person, query: Str = "") -> List<Text> {
  column(rep.get("/bottles{query}"), "items", "id")
}

test "a bottle that's handed over is in the receiver's lineup, and theirs to pour" {
  with_team(t => {
    visit = book_visit(t.bo, t.c)
    expect t.bo.get(visit).text_at("lineup.0.source") == "new"

    spoils_at = t.ann.get("/bottles/{t.bottle}").text_at("spoils_at")
    handed = hand_over(t.ann, t.bottle, "bo")
    expect handed.status() == 200 and handed.text_at("rep") == t.bo.id
    expect handed.int_at("remaining_ml") == 690
    expect handed.text_at("spoils_at") == spoils_at and spoils_at.starts_with("2027-03-03T07:00:")

    expect t.bo.get(visit).text_at("lineup.0.source") == "open"
    expect t.bo.get(visit).text_at("lineup.0.bottle") == t.bottle
    expect refusal(open_bottle(t.bo, visit, t.chenin)) == "409 not_needed"
    expect pour_from(t.bo, visit, t.bottle).int_at("remaining_ml") == 630
  })
}

test "to its giver, a bottle is like anyone else's" {
  with_team(t => {
    visit = book_visit(t.ann, t.c)
    expect t.ann.get(visit).text_at("lineup.0.bottle") == t.bottle

    t.hand(t.ann, "Bo")
    expect t.ann.get(visit).text_at("lineup.0.source") == "new"
    expect bottles_of(t.ann).is_empty()
    expect t.ann.get("/bottles/{t.bottle}").status() == 404
    expect pour_from(t.ann, visit, t.bottle).status() == 404
    expect discard_from(t.ann, t.bottle, "leftover").status() == 404
    expect hand_over(t.ann, t.bottle, each("ann", "cy", "nobody")).status() == 404

    set_clock(local(1, "10:30"))
    expect open_bottle(t.ann, visit, t.chenin).status() == 201
  })
}

test "the receiver's choice of calls counts on the bottle" {
  with_team(t => {
    is_handed = each(true, false)
    if is_handed { t.hand(t.ann, "bo") }
    board = ask_for(t.bo, 1)
    expect board.text_at("visits.0.restaurant.id") == if is_handed { t.c } else { t.b }
    if is_handed { expect board.text_at("visits.0.lineup.0.bottle") == t.bottle }
  })
}

test "a bottle can be handed on and back, until it spoils" {
  with_team(t => {
    t.hand(t.ann, "bo")
    t.hand(t.bo, "cy")
    t.hand(t.cy, "ann")
    expect bottles_of(t.ann) == [t.bottle]
    expect bottles_of(t.bo).is_empty() and bottles_of(t.cy).is_empty()
    expect t.ann.get("/bottles").int_at("items.0.remaining_ml") == 690

    t.hand(t.ann, "bo")
    set_clock(json.decode<Moment>(t.bo.get("/bottles/{t.bottle}").json_at("spoils_at")))
    expect column(t.bo.get("/calls"), "pour_away", "id") == [t.bottle]
    expect column(t.ann.get("/calls"), "pour_away", "id").is_empty()
    expect refusal(hand_over(t.bo, t.bottle, "cy")) == "409 spoiled"
  })
}

test "a handover is refused for the first cause that applies" {
  with_team(t => {
    t.disable(t.cy)
    expect hand_over(t.bo, t.bottle, "bo").status() == 404
    expect hand_over(t.manager, "missing", "nobody").status() == 404

    is_emptied = each(true, false)
    if is_emptied {
      expect discard_from(t.ann, t.bottle, "leftover").status() == 200
    }

    if each(true, false) { move_clock(48h) }
    for name in ["cy", "nobody"] {
      expect refusal(hand_over(t.ann, t.bottle, name)) == "400 unknown_rep"
    }

    expect refusal(hand_over(t.ann, t.bottle, "ann")) == "409 same_rep"
    expect refusal(hand_over(t.manager, t.bottle, "ann")) == "409 same_rep"
    if is_emptied {
      expect refusal(hand_over(t.ann, t.bottle, "bo")) == "409 empty"
    }

    expect bottles_of(t.ann) == [t.bottle]
  })
}

test "the manager can hand over the bottle of someone who's disabled" {
  with_team(t => {
    t.disable(t.ann)
    expect refusal(hand_over(t.manager, t.bottle, "ann")) == "400 unknown_rep"
    t.hand(t.manager, "bo")

    kill()
    start([])
    if each(false, true) {
      expect discard_from(t.bo, t.bottle, "leftover").status() == 200
    }

    expect bottles_of(t.manager, "?rep={t.bo.id}") == [t.bottle]
    expect bottles_of(t.manager, "?rep={t.ann.id}").is_empty()
    expect t.manager.get("/bottles").text_at("items.0.rep") == t.bo.id
  })
}

test "a bottle still counts for whoever opened it" {
  with_team(t => {
    t.hand(t.ann, "bo")
    visit = book_visit(t.bo, t.c)
    expect pour_from(t.bo, visit, t.bottle).status() == 200
    expect t.bo.post("{visit}/report", `{}`).status() == 200
    expect discard_from(t.bo, t.bottle, "leftover").status() == 200

    summary = t.manager.get("/summary")
    expect column(summary, "by_rep", "id") == [t.ann.id, t.bo.id]
    counts = ["bottles_opened", "poured_ml", "discarded_ml", "waste_ml", "visits"]
    expect counts.map(name => summary.int_at("by_rep.0.{name}")) == [1, 120, 630, 630, 1]
    expect counts.map(name => summary.int_at("by_rep.1.{name}")) == [0, 0, 0, 0, 1]
    costs = ["0.sample_cost", "0.waste_cost", "1.sample_cost", "1.waste_cost"]
    expect costs.map(path => summary.json_at("by_rep.{path}")) == ["90.00", "75.60", "0.00", "0.00"]
  })
}

test "a name finds a receiver just when it would log them in" {
  with_team(t => {
    for added in ["Zoë", "Bo@winery.example", "zoë+wine@winery.example"] {
      account = json.object().put("name", added).put("password", "bo password").finish()
      expect t.manager.post("/reps", account).status() == 201
    }

    name = each<Text>(
      "BO",
      "ZOË",
      "Zoe\u{308}",
      "Zoe",
      " bo",
      "bo ",
      "",
      "b".repeat(60_000),
      "bo@WINERY.example",
      " bo@winery.example",
      "bo@winery.example.",
      "b.o@winery.example",
      "bo+wine@winery.example",
      "ZOE\u{308}+wine@winery.example",
      "zoë@winery.example",
      "bo@",
    )
    login = json.object().put("name", name).put("password", "bo password").finish()
    (session, handed) = (anonymous().post("/login", login), hand_over(t.ann, t.bottle, name))
    if session.status() == 200 {
      expect handed.text_at("rep") == session.text_at("id")
    } else {
      expect refusal(handed) == "400 unknown_rep"
    }
  })
}

test "someone whose name is an email address can be handed a bottle, until they're disabled" {
  with_team(t => {
    cy = add_rep(t.manager, "cy@winery.example")
    if each(false, true) { start([]) }

    expect hand_over(t.ann, t.bottle, "Cy@Winery.Example").status() == 200
    expect cy.get("/bottles/{t.bottle}").text_at("rep") == cy.id
    expect refusal(hand_over(cy, t.bottle, "cy@winery.example")) == "409 same_rep"
    t.hand(cy, "ann")

    expect refusal(hand_over(t.ann, t.bottle, "cy@other.example")) == "400 unknown_rep"
    t.disable(cy)
    expect refusal(hand_over(t.ann, t.bottle, "cy@winery.example")) == "400 unknown_rep"
  })
}

test "the manager can be handed a bottle, even with less than a tasting left" {
  with_team(t => {
    expect discard_from(t.ann, t.bottle, "spilled", 689).status() == 200
    expect hand_over(t.ann, t.bottle, "manager").text_at("condition") == "low"
    expect pour_from(t.manager, book_visit(t.manager, t.c), t.bottle, 1).status() == 200
  })
}

test "the receiver sees a bottle's history, but not the visits in it" {
  with_team(t => {
    pours = t.ann.get("/bottles/{t.bottle}").json_at("pours")
    t.hand(t.ann, "bo")
    history = t.bo.get("/bottles/{t.bottle}")
    expect history.json_at("pours") == pours and not history.contains(t.a)
    expect t.bo.get(t.at_a).status() == 404
    expect t.ann.get(t.at_a).int_at("pours.0.ml") == 60
  })
}

test "a late opening is refused if a bottle would have done then, though it's been handed over" {
  with_team(t => {
    visit = book_visit(t.ann, t.c)
    set_clock(local(1, "11:00"))
    t.hand(each(t.ann, t.manager), "bo")
    if each(false, true) {
      expect discard_from(t.bo, t.bottle, "leftover").status() == 200
    }

    set_clock(local(1, "12:00"))
    kill()
    start([])
    expect refusal(open_bottle(t.ann, visit, t.chenin, at: local(1, "10:59"))) == "409 not_needed"
    expect open_bottle(t.ann, visit, t.chenin, at: local(1, "11:01")).status() == 201
  })
}

test "a late opening isn't refused for a bottle that was only received afterward" {
  with_team(t => {
    visit = book_visit(t.bo, t.c)
    set_clock(local(1, "11:00"))
    t.hand(t.ann, "bo")

    set_clock(local(1, "12:00"))
    expect refusal(open_bottle(t.bo, visit, t.chenin, at: local(1, "11:01"))) == "409 not_needed"
    expect open_bottle(t.bo, visit, t.chenin, at: local(1, "10:59")).status() == 201
  })
}

test "a bottle that's handed on and back counts for each person while they had it" {
  with_team(t => {
    (anns, bos) = (book_visit(t.ann, t.a), book_visit(t.bo, t.c))
    for (clock, to) in [("11:00", "bo"), ("12:00", "cy"), ("13:00", "ann")] {
      set_clock(local(1, clock))
      t.hand(t.manager, to)
    }

    set_clock(local(1, "14:00"))
    (clock, holder) = each(("10:30", "ann"), ("11:30", "bo"), ("12:30", "cy"), ("13:30", "ann"))
    expect open_bottle(t.ann, anns, t.chenin, at: local(1, clock)).status()
      == if holder == "ann" { 409 } else { 201 }
    expect open_bottle(t.bo, bos, t.chenin, at: local(1, clock)).status()
      == if holder == "bo" { 409 } else { 201 }
  })
}

test "an opening can't be recorded again, with an earlier time, once its bottle is handed over" {
  with_team(t => {
    (anns, bos) = (book_visit(t.ann, t.a), book_visit(t.bo, t.c))
    t.hand(t.ann, "cy")
    set_clock(local(1, "11:00"))
    expect hand_over(t.bo, created(open_bottle(t.bo, bos, t.chenin)), "ann").status() == 200

    set_clock(local(1, "12:00"))
    expect refusal(open_bottle(t.bo, bos, t.chenin, at: local(1, "10:30"))) == "409 not_needed"
    expect open_bottle(t.ann, anns, t.chenin, at: local(1, "10:30")).status() == 201
  })
}

// Ann books D and Bo books C, and at 12:00 she hands him the bottle. Returns their visits' paths.
fn Team.hand_over_at_noon(self) -> (Text, Text) {
  visits = (book_visit(@ann, add_restaurant(@manager, "D", [@chenin])), book_visit(@bo, @c))
  set_clock(local(1, "12:00"))
  @hand(@ann, "bo")
  visits
}

test "the receiver can't date a pour or a discard before the handover" {
  with_team(t => {
    (anns, bos) = t.hand_over_at_noon()
    set_clock(local(1, "13:00"))
    expect refusal(pour_from(t.bo, bos, t.bottle, at: local(1, "12:00") - each(1s, 1ms)))
      == "400 bad_time"
    for reason in ["leftover", "faulty"] {
      expect refusal(discard_from(t.bo, t.bottle, reason, at: local(1, "10:30"))) == "400 bad_time"
    }

    expect t.bo.get("/bottles/{t.bottle}").int_at("remaining_ml") == 690
    expect refusal(open_bottle(t.ann, anns, t.chenin, at: local(1, "11:00"))) == "409 not_needed"
    expect pour_from(t.bo, bos, t.bottle, at: local(1, "12:00")).status() == 200
    expect discard_from(t.bo, t.bottle, "spilled", at: local(1, "12:00")).status() == 200
  })
}

test "a bottle that's handed back can be used for any time when one had it, and no other" {
  with_team(t => {
    (anns, _) = t.hand_over_at_noon()
    expect pour_from(t.ann, anns, t.bottle, at: local(1, "11:00")).status() == 404
    set_clock(local(1, "14:00"))
    t.hand(t.bo, "ann")

    set_clock(local(1, "15:00"))
    for (clock, was_hers) in [
      ("11:00", true),
      ("14:00", true),
      ("12:00", false),
      ("13:00", false),
    ] {
      at = local(1, clock)
      for reply in [
        pour_from(t.ann, anns, t.bottle, at: at),
        discard_from(t.ann, t.bottle, "spilled", 10, at),
      ] {
        if was_hers {
          expect reply.status() == 200
        } else {
          expect refusal(reply) == "400 bad_time"
        }
      }
    }

    expect discard_from(t.manager, t.bottle, "spilled", 10, local(1, "13:00")).status() == 200
  })
}

test "the manager may date a discard before receiving the bottle, but not a pour" {
  with_team(t => {
    visit = book_visit(t.manager, t.c)
    set_clock(local(1, "12:00"))
    t.hand(t.ann, "manager")
    expect refusal(pour_from(t.manager, visit, t.bottle, at: local(1, "11:00"))) == "400 bad_time"
    expect refusal(discard_from(t.manager, t.bottle, "spilled", at: local(1, "08:59")))
      == "400 bad_time"
    expect discard_from(t.manager, t.bottle, "spilled", at: local(1, "11:00")).status() == 200
  })
}

test "a clock that's set back to before a handover gets no pour or discard into that time" {
  with_team(t => {
    (_, bos) = t.hand_over_at_noon()
    set_clock(local(1, "11:00"))
    expect refusal(pour_from(t.bo, bos, t.bottle)) == "400 bad_time"
    expect refusal(discard_from(t.bo, t.bottle, "leftover")) == "400 bad_time"
  })
}

test "wine that the receiver finds faulty counts as gone for the giver's late opening" {
  with_team(t => {
    (anns, _) = t.hand_over_at_noon()
    expect discard_from(t.bo, t.bottle, "faulty", at: local(1, "12:00")).status() == 200
    expect open_bottle(t.ann, anns, t.chenin, at: local(1, "11:00")).status() == 201
  })
}

// Opens bottles, and leaves a drop in each.
fn Team.fill_bag(self, rep: Person, visit: Str, count: Int) {
  for _ in 0..count {
    bottle = created(open_bottle(rep, visit, @chenin))
    expect discard_from(rep, bottle, "spilled", 749).status() == 200
  }
}

test "two handovers at once can't both take the last place in a bag" {
  set_time_limit(120s)
  with_team(t => {
    t.fill_bag(t.bo, book_visit(t.bo, t.c), 199)
    bottles = [t.bottle, created(open_bottle(t.cy, book_visit(t.cy, t.a), t.chenin))]
    givers = [t.ann, t.cy]
    replies =
      simulate(only: [], () => tasks.map_index(2, i => hand_over(givers[i], bottles[i], "bo")))
    late = replies.find_where(reply => reply.status() != 200) else panic("both were accepted")
    expect refusal(replies[late]) == "409 bag_full" and replies[1 - late].status() == 200
    expect bottles_of(givers[late]) == [bottles[late]]
  })
}

test "a full bag is the last cause for refusal, and empty bottles don't fill it" {
  with_team(t => {
    t.fill_bag(t.bo, book_visit(t.bo, t.c), 200)
    newest = bottles_of(t.bo)[0]
    expect refusal(hand_over(t.ann, t.bottle, "bo")) == "409 bag_full"
    expect refusal(hand_over(t.bo, newest, "bo")) == "409 same_rep"

    expect discard_from(t.bo, newest, "leftover").status() == 200
    t.hand(t.ann, "bo")
    t.hand(t.bo, "ann")
    expect open_bottle(t.bo, book_visit(t.bo, t.a), t.chenin).status() == 201

    move_clock(47h)
    expect refusal(hand_over(t.ann, t.bottle, "bo")) == "409 spoiled"
    expect discard_from(t.ann, t.bottle, "leftover").status() == 200
    expect refusal(hand_over(t.ann, t.bottle, "bo")) == "409 empty"
  })
}

test "a bottle that's poured and handed to two people at once ends up in one bag" {
  with_team(t => {
    visit = book_visit(t.ann, t.c)
    statuses = simulate(only: [], () => tasks.map_index(3, i => match i {
      0 => hand_over(t.ann, t.bottle, "bo").status()
      1 => hand_over(t.ann, t.bottle, "cy").status()
      else => pour_from(t.ann, visit, t.bottle).status()
    }))

    expect statuses[..2].sorted() == [200, 404] and statuses[2] is 200 | 404
    expect bottles_of(t.ann).is_empty()
    for i, rep in [t.bo, t.cy] { expect bottles_of(rep).size == Int(statuses[i] == 200) }
    expect t.manager.get("/bottles/{t.bottle}").int_at("remaining_ml")
      == if statuses[2] == 200 { 630 } else { 690 }
  })
}

test "whatever fails, an acknowledged handover is kept and a retry isn't done again" {
  with_team(t => {
    phone = t.ann.with_key("gift")
    reply = simulate(() => hand_over(phone, t.bottle, "bo"))
    holders = [t.ann, t.bo].map(rep => bottles_of(rep).size)
    expect holders.sum() == 1
    if reply.end is :status(200) { expect holders == [0, 1] }

    t.hand(phone, "bo")
    t.hand(t.bo, "ann")
    t.hand(phone, "bo")
    expect bottles_of(t.ann) == [t.bottle] and bottles_of(t.bo).is_empty()
  })
}
