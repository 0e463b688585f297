// Boards that can be driven. All times are South African, and each test begins on Monday at 09:00.
import json
import time
import server/scenarios { Reply }
import ./samples { local }
import ./scene {
  Winery, add_rep, add_restaurant, add_wine, ask_for, book_visit, created, open_and_pour,
  open_bottle, pour_from, refusal, set_area, set_clock, set_hours, span, tastings, with_winery,
}
import ./wine { KeepingHours }

with scenarios

fn Winery.change_hours(self, id: Str, hours: [Text]) {
  expect set_hours(@manager, id, hours).status() == 200
}

// Sums up each call, as in "A Thu 4 09:00 new", with the source of its first wine.
fn calls(board: Reply) -> List<Text> {
  List.filled_by(board.int_at("visits.size"), i => {
    visit = json.parse(board.json_at("visits.{i}"))
    at = visit.at("expected_at").decode<Moment>() + 2h
    day = ["Mon", "Tue", "Wed", "Thu", "Fri", "Sat", "Sun"][time.date(at).weekday() - 1]
    clock = "{time.time_of_day(at)}".first_bytes(5)
    source = visit.at("lineup").item(0).at("source").opt_text() else "poured"
    "{visit.at("restaurant").at("name").text()} {day} {time.date(at).day} {clock} {source}"
  })
}

fn Winery.board(self) -> List<Text> { calls(@ann.get("/calls")) }

test "a call waits for its restaurant's hours, unless it already has a pour" {
  with_winery(w => {
    visit = w.book_buyer("A", [span("mon", "10:00", "12:00"), span("thu", "14:00", "24:00")])
    expect w.board() == ["A Mon 1 10:00 new"]
    set_clock(local(1, "11:59"))
    expect w.board() == ["A Mon 1 11:59 new"]
    set_clock(local(1, "12:00"))
    expect w.board() == ["A Thu 4 14:00 new"]

    bottle = created(open_bottle(w.ann, visit, w.chenin))
    expect w.board() == ["A Thu 4 14:00 new"]
    expect pour_from(w.ann, visit, bottle).status() == 200
    expect w.board() == ["A Mon 1 12:00 poured"]
  })
}

test "a board's lineup is for when its call begins, and a visit's own is for now" {
  with_winery(w => {
    // The opening is dated, so that the bottle spoils at the very instant when A's hours begin.
    set_clock(local(1, "08:59"))
    at_x = w.book_buyer("X")
    set_clock(local(1, "09:00"))
    _ = created(open_bottle(w.ann, at_x, w.chenin, at: local(1, "09:00")))
    expect w.ann.post("{at_x}/report", `{}`).status() == 200

    a = w.add_buyer("A", [span("wed", "09:00", "12:00")])
    visit = book_visit(w.ann, a)
    expect w.board() == ["A Wed 3 09:00 new"]
    alone = w.ann.get(visit)
    expect alone.text_at("lineup.0.source") == "open" and not alone.contains("expected_at")
    expect refusal(open_bottle(w.ann, visit, w.chenin)) == "409 not_needed"

    w.change_hours(a, [span("wed", "08:59", "12:00")])
    expect w.board() == ["A Wed 3 08:59 open"]
  })
}

test "with no visit within reach, the soonest goes next, and then the earliest booked" {
  with_winery(w => {
    for (name, day) in [("A", "thu"), ("B", "tue"), ("C", "tue")] {
      _ = w.book_buyer(name, [span(day, "09:00", "12:00")])
    }

    expect w.board() == ["B Tue 2 09:00 new", "C Tue 2 10:00 earlier_call", "A Thu 4 09:00 new"]
  })
}

// The same, with no sources.
fn Winery.times(self) -> List<Text> { @board().map<Text>(call => call.cut_last(' ').0) }

test "a call in another area takes a drive, and one that's out of reach lets others go first" {
  with_winery(w => {
    c = w.add_buyer("C", [span("mon", "13:00", "15:00")], "Paarl")
    for id in [
      w.add_buyer("A", area: "Stellenbosch"),
      w.add_buyer("B", area: "stellenbosch "),
      c,
      w.add_buyer("D"),
    ] {
      _ = book_visit(w.ann, id)
    }

    expect w.times() == ["A Mon 1 09:00", "B Mon 1 10:00", "C Mon 1 13:00", "D Mon 1 14:00"]
    expect w.ann.get("/calls").text_at("visits.2.restaurant.area") == "Paarl"

    w.change_hours(c, [span("mon", "13:01", "15:00")])
    expect w.times() == ["A Mon 1 09:00", "B Mon 1 10:00", "D Mon 1 11:00", "C Mon 1 13:01"]

    w.change_hours(c, [span("mon", "12:00", "12:30"), span("mon", "16:00", "17:00")])
    expect w.times() == ["A Mon 1 09:00", "B Mon 1 10:00", "C Mon 1 12:00", "D Mon 1 13:00"]
  })
}

fn Winery.report_at(self, visit: Str, clock: Str) {
  set_clock(local(1, clock))
  expect @ann.post("{visit}/report", `{}`).status() == 200
}

test "a first drive begins at the last report, from the last area that was reported" {
  with_winery(w => {
    // They're reported in the opposite order to their booking.
    visits = [
      w.add_buyer("X"),
      w.add_buyer("Y", area: "Stellenbosch"),
      w.add_buyer("Z", area: "Paarl"),
    ].map(id => book_visit(w.ann, id))
    _ = w.book_buyer("A", area: "Paarl")
    for (i, clock) in [(2, "09:10"), (1, "09:20"), (0, "09:30")] { w.report_at(visits[i], clock) }
    expect w.times() == ["A Mon 1 10:30"]

    set_clock(local(1, "10:45"))
    expect w.times() == ["A Mon 1 10:45"]
  })
}

test "only a report places someone, and only whoever made it, until midnight" {
  with_winery(w => {
    (x, bo) = (w.add_buyer("X", area: "Stellenbosch"), add_rep(w.manager, "bo"))
    _ = w.book_buyer("A", area: "Paarl")
    expect w.ann.post("{book_visit(w.ann, x)}/cancel", "").status() == 204
    expect bo.post("{book_visit(bo, x)}/report", `{}`).status() == 200
    expect w.times() == ["A Mon 1 09:00"]

    w.report_at(book_visit(w.ann, x), "23:30")
    expect w.times() == ["A Tue 2 00:30"]
    set_clock(local(2, "00:00"))
    expect w.times() == ["A Tue 2 00:00"]
  })
}

test "a visit with a pour needs no drive, but the next call sets out from its area" {
  with_winery(w => {
    visits = [("A", "Stellenbosch"), ("B", "Paarl"), ("C", "Stellenbosch")].map(
      ((name, area)) => w.book_buyer(name, area: area)
    )
    bottle = created(open_bottle(w.ann, visits[1], w.chenin))
    expect w.times() == ["A Mon 1 09:00", "B Mon 1 11:00", "C Mon 1 13:00"]
    expect pour_from(w.ann, visits[1], bottle).status() == 200
    expect w.times() == ["B Mon 1 09:00", "A Mon 1 11:00", "C Mon 1 12:00"]
  })
}

test "a call is booked ahead of a visit that's out of reach" {
  with_winery(w => {
    _ = w.book_buyer("A", [span("thu", "09:00", "12:00")])
    _ = w.add_buyer("B")
    expect calls(ask_for(w.ann, 2)) == ["B Mon 1 09:00 new", "A Thu 4 09:00 new"]
  })
}

test "with nothing within reach, the soonest calls are booked" {
  with_winery(w => {
    _ = w.add_buyer("A", [span("mon", "14:00", "17:00")])
    _ = w.add_buyer("B", [span("mon", "09:00", "12:00")])
    _ = w.add_buyer("C", [span("tue", "09:00", "12:00")])
    set_clock(local(5, "18:00"))
    expect calls(ask_for(w.ann, 2)) == ["B Mon 8 09:00 new", "A Mon 8 14:00 earlier_call"]
  })
}

test "a booked visit wins a tie for the soonest, and the next call is chosen from where it ends" {
  with_winery(w => {
    _ = w.book_buyer("A", [span("tue", "09:00", "12:00")])
    _ = w.add_buyer("B", [span("tue", "09:00", "10:00")])
    _ = w.add_buyer("C", [span("tue", "11:00", "12:00")])
    expect calls(ask_for(w.ann, 2)) == ["A Tue 2 09:00 new", "C Tue 2 11:00 earlier_call"]
  })
}

test "a restaurant that's resting now isn't chosen for a time when it won't be" {
  with_winery(w => {
    a = w.add_buyer("A", [span("thu", "09:00", "12:00")])
    expect w.ann.post("{book_visit(w.ann, a)}/cancel", "").status() == 204
    expect calls(ask_for(w.ann, 1)) == []
  })
}

// Ann has opened a Chenin and a Syrah at X, in Stellenbosch. A is there too, and wants one wine. B
// is in Paarl, and wants both of hers.
fn check_next_call(wanted_at_a: Str, syrah_keeps_hours: KeepingHours, expected: Str) {
  with_winery(w => {
    both = [w.chenin, add_wine(w.manager, "Syrah", syrah_keeps_hours)]
    one = if wanted_at_a == "Chenin" { w.chenin } else { add_wine(w.manager, wanted_at_a, 96) }
    (x, a, b) = (
      add_restaurant(w.manager, "X", both),
      add_restaurant(w.manager, "A", [one]),
      add_restaurant(w.manager, "B", both),
    )
    for (id, area) in [(x, "Stellenbosch"), (a, "Stellenbosch"), (b, "Paarl")] {
      expect set_area(w.manager, id, area).status() == 200
    }

    visit = book_visit(w.ann, x)
    for wine in both { _ = open_and_pour(w.ann, visit, wine) }

    w.report_at(visit, "09:30")
    set_clock(local(1, "09:45"))
    expect calls(ask_for(w.ann, 1)) == [expected]
  })
}

test "a call nearby is chosen, so long as anything open can be poured there" {
  check_next_call("Chenin", 96, "A Mon 1 09:45 open")
}

test "a drive is made if nothing open can be poured nearby" {
  check_next_call("Merlot", 96, "B Mon 1 10:30 open")
}

test "a drive is made for a bottle that spoils within a day" {
  check_next_call("Chenin", 24, "B Mon 1 10:30 open")
}

test "no drive is made for a bottle that won't last the call" {
  check_next_call("Chenin", 2, "A Mon 1 09:45 open")
}

// Ann has booked A, in Stellenbosch, and then B, in Paarl. Returns the path of the visit to B.
fn Winery.book_a_and_b(self, hours_at_a: [Text] = []) -> Text {
  _ = @book_buyer("A", hours_at_a, "Stellenbosch")
  @book_buyer("B", area: "Paarl")
}

test "a visit that's under way keeps first place when an earlier booking comes within reach" {
  with_winery(w => {
    at_b = w.book_a_and_b([span("mon", "10:30", "12:00")])
    expect w.times() == ["B Mon 1 09:00", "A Mon 1 11:00"]

    set_clock(local(1, "09:30"))
    _ = open_and_pour(w.ann, at_b, w.chenin)
    expect w.times() == ["B Mon 1 09:30", "A Mon 1 11:30"]

    w.report_at(at_b, "09:45")
    expect w.times() == ["A Mon 1 10:45"]
  })
}

test "a pour out of turn puts a visit first, and an opening doesn't" {
  with_winery(w => {
    at_b = w.book_a_and_b()
    bottle = created(open_bottle(w.ann, at_b, w.chenin))
    expect w.times() == ["A Mon 1 09:00", "B Mon 1 11:00"]
    expect pour_from(w.ann, at_b, bottle).status() == 200
    expect w.times() == ["B Mon 1 09:00", "A Mon 1 11:00"]
  })
}

test "a wine that's still to be opened at a visit under way is new, and later calls count on it" {
  with_winery(w => {
    both = [w.chenin, add_wine(w.manager, "Syrah", 96)]
    visits = ["A", "B"].map(name => book_visit(w.ann, add_restaurant(w.manager, name, both)))
    _ = open_and_pour(w.ann, visits[1], w.chenin)
    expect w.times() == ["B Mon 1 09:00", "A Mon 1 10:00"]

    board = w.ann.get("/calls")
    expect tastings(board, "visits.0.lineup") == ["Syrah new"]
    expect tastings(board, "visits.1.lineup") == ["Chenin open", "Syrah earlier_call"]
  })
}

test "a visit under way keeps its lineup when its restaurant is made inactive" {
  with_winery(w => {
    syrah = add_wine(w.manager, "Syrah")
    restaurants = ["A", "B"].map(name => add_restaurant(w.manager, name, [w.chenin, syrah]))
    visits = restaurants.map(id => book_visit(w.ann, id))
    _ = open_and_pour(w.ann, visits[0], w.chenin)
    expect w.manager.patch("/restaurants/{restaurants[0]}", `{"is_active":false}`).status() == 200
    expect w.times() == ["A Mon 1 09:00", "B Mon 1 10:00"]

    board = w.ann.get("/calls")
    expect tastings(board, "visits.0.lineup") == ["Syrah new"]
    expect tastings(board, "visits.1.lineup") == ["Chenin open", "Syrah earlier_call"]
    expect open_bottle(w.ann, visits[0], syrah).status() == 201
  })
}

test "calls are chosen for a day that begins with the visit under way" {
  with_winery(w => {
    at_b = w.book_a_and_b()
    _ = w.add_buyer("C", area: "Stellenbosch")
    _ = w.add_buyer("D", area: "Paarl")
    _ = open_and_pour(w.ann, at_b, w.chenin)
    expect calls(ask_for(w.ann, 3))
      == ["B Mon 1 09:00 poured", "A Mon 1 11:00 open", "C Mon 1 12:00 open"]
  })
}

test "of several visits under way, the earliest booked goes first" {
  with_winery(w => {
    at_b = w.book_a_and_b()
    bottle = open_and_pour(w.ann, w.book_buyer("C", area: "Paarl"), w.chenin)
    set_clock(local(1, "09:30"))
    expect pour_from(w.ann, at_b, bottle).status() == 200
    expect w.times() == ["B Mon 1 09:30", "C Mon 1 10:30", "A Mon 1 12:30"]
  })
}

test "a visit under way goes first even if another then misses its hours, until it's canceled" {
  with_winery(w => {
    at_b = w.book_a_and_b([span("mon", "09:00", "10:00"), span("tue", "09:00", "10:00")])
    _ = open_and_pour(w.ann, at_b, w.chenin)
    expect w.times() == ["B Mon 1 09:00", "A Tue 2 09:00"]
    expect w.ann.post("{at_b}/cancel", "").status() == 204
    expect w.times() == ["A Mon 1 09:00"]
  })
}

test "visits under way need no drive, from a report or from each other, and stay so overnight" {
  with_winery(w => {
    at_b = w.book_a_and_b()
    (at_c, at_x) = (w.book_buyer("C", area: "Elgin"), w.book_buyer("X", area: "Elgin"))
    expect pour_from(w.ann, at_c, open_and_pour(w.ann, at_b, w.chenin)).status() == 200
    w.report_at(at_x, "09:30")
    expect w.times() == ["B Mon 1 09:30", "C Mon 1 10:30", "A Mon 1 12:30"]

    set_clock(local(2, "09:00"))
    expect w.times() == ["B Tue 2 09:00", "C Tue 2 10:00", "A Tue 2 12:00"]
  })
}

// Ann has booked A, in Paarl, whose hours on Monday begin at 10:30. B is in Hermanus. Returns the
// path of her visit.
fn Winery.book_paarl(self, until: Str) -> Text {
  _ = @add_buyer("B", area: "Hermanus")
  @book_buyer("A", [span("mon", "10:30", until)], "Paarl")
}

test "no call is booked that would make a booked visit miss its day" {
  with_winery(w => {
    visit = w.book_paarl(until: "11:00")
    expect calls(ask_for(w.ann, 2)) == ["A Mon 1 10:30 new"]
    expect w.manager.get("/visits").int_at("items.size") == 1

    set_clock(local(1, "10:30"))
    _ = open_and_pour(w.ann, visit, w.chenin)
    expect calls(ask_for(w.ann, 2)) == ["A Mon 1 10:30 poured", "B Mon 1 12:30 open"]
  })
}

test "a call may move a booked visit within its day" {
  with_winery(w => {
    _ = w.book_paarl(until: "12:00")
    expect calls(ask_for(w.ann, 2)) == ["B Mon 1 09:00 new", "A Mon 1 11:00 earlier_call"]
  })
}

test "booking stops at the first call that would put any visit off, and keeps those before it" {
  with_winery(w => {
    _ = w.book_buyer("A", [span("mon", "11:30", "13:00")])
    _ = w.book_buyer("B", [span("mon", "12:30", "13:00")])

    // D would hold A up until 12:00, which is too late for B. E would do no harm, but isn't next.
    _ = w.add_buyer("C")
    _ = w.add_buyer("D", [span("mon", "11:00", "12:00")])
    _ = w.add_buyer("E", [span("tue", "09:00", "12:00")])
    expect calls(ask_for(w.ann, 5))
      == ["C Mon 1 09:00 new", "A Mon 1 11:30 earlier_call", "B Mon 1 12:30 earlier_call"]
  })
}

test "a visit can't be moved past midnight in South Africa, but can past midnight UTC" {
  with_winery(w => {
    hours = [
      span("mon", "23:30", "24:00"),
      span("tue", "00:00", "00:30"),
      span("tue", "01:45", "03:00"),
    ]
    _ = w.book_buyer("A", hours, "Paarl")
    _ = w.add_buyer("B", area: "Hermanus")

    set_clock(local(1, "22:00"))
    expect calls(ask_for(w.ann, 2)) == ["A Mon 1 23:30 new"]
    set_clock(local(2, "00:30"))
    expect calls(ask_for(w.ann, 2)) == ["B Tue 2 00:30 new", "A Tue 2 02:30 earlier_call"]
  })
}

test "booking your own choice may still put a visit off" {
  with_winery(w => {
    _ = w.book_paarl(until: "11:00")
    _ = w.book_buyer("C", area: "Hermanus")
    expect w.times() == ["C Mon 1 09:00", "A Mon 8 10:30"]
  })
}
