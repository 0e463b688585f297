// Boards that can be driven. All times are South African, and each test begins on Monday at 09:00.
import json
import time
import server/scenarios { Reply, TestClient, checkpoint, move_clock }
import ./samples { local }
import ./scene {
  add_rep, add_restaurant, add_wine, book_visit, created, log_in, open_bottle, pour_from, refusal,
  set_hours, span, with_server,
}

with scenarios

// The Chenin keeps for 48 hours.
data Week { manager: TestClient, ann: TestClient, chenin: Text }

fn set_clock(to: Moment) { move_clock(to - Moment.from_ms(checkpoint().at)) }

fn with_week(scene: fn(Week)) {
  with_server(() => {
    set_clock(local(1, "08:00"))
    manager = log_in("manager")
    week = Week { manager, ann: add_rep(manager, "ann"), chenin: add_wine(manager, "Chenin") }
    set_clock(local(1, "09:00"))
    scene(week)
  })
}

// Adds a restaurant that wants only Chenin.
fn Week.add(self, name: Str, hours: [Text] = []) -> Text {
  id = add_restaurant(@manager, name, [@chenin])
  @change_hours(id, hours)
  id
}

fn Week.change_hours(self, id: Str, hours: [Text]) {
  expect set_hours(@manager, id, hours).status() == 200
}

// Sums up each call, as in "A Thu 4 09:00 new", with the source of its first wine.
fn calls(board: Reply) -> List<Text> {
  List.filled_by(board.int_at("visits.size"), i => {
    visit = json.parse(board.json_at("visits.{i}"))
    at = visit.at("expected_at").decode<Moment>() + 2h
    day = ["Mon", "Tue", "Wed", "Thu", "Fri", "Sat", "Sun"][time.date(at).weekday() - 1]
    clock = "{time.time_of_day(at)}".first_bytes(5)
    source = visit.at("lineup").item(0).at("source").opt_text() else "poured"
    "{visit.at("restaurant").at("name").text()} {day} {time.date(at).day} {clock} {source}"
  })
}

fn Week.board(self) -> List<Text> { calls(@ann.get("/calls")) }

test "a call waits for its restaurant's hours, unless it already has a pour" {
  with_week(w => {
    visit =
      book_visit(w.ann, w.add("A", [span("mon", "10:00", "12:00"), span("thu", "14:00", "24:00")]))
    expect w.board() == ["A Mon 1 10:00 new"]
    set_clock(local(1, "11:59"))
    expect w.board() == ["A Mon 1 11:59 new"]
    set_clock(local(1, "12:00"))
    expect w.board() == ["A Thu 4 14:00 new"]

    bottle = created(open_bottle(w.ann, visit, w.chenin))
    expect w.board() == ["A Thu 4 14:00 new"]
    expect pour_from(w.ann, visit, bottle).status() == 200
    expect w.board() == ["A Mon 1 12:00 poured"]
  })
}

test "a board's lineup is for when its call begins, and a visit's own is for now" {
  with_week(w => {
    // The opening is dated, so that the bottle spoils at the very instant when A's hours begin.
    set_clock(local(1, "08:59"))
    at_x = book_visit(w.ann, w.add("X"))
    set_clock(local(1, "09:00"))
    opening = json.object().put("wine", w.chenin).put("year", 2025).put("at", local(1, "09:00"))
    _ = created(w.ann.post("{at_x}/bottles", opening.finish()))
    expect w.ann.post("{at_x}/report", `{}`).status() == 200

    a = w.add("A", [span("wed", "09:00", "12:00")])
    visit = book_visit(w.ann, a)
    expect w.board() == ["A Wed 3 09:00 new"]
    alone = w.ann.get(visit)
    expect alone.text_at("lineup.0.source") == "open" and not alone.contains("expected_at")
    expect refusal(open_bottle(w.ann, visit, w.chenin)) == "409 not_needed"

    w.change_hours(a, [span("wed", "08:59", "12:00")])
    expect w.board() == ["A Wed 3 08:59 open"]
  })
}

test "with no visit within reach, the soonest goes next, and then the earliest booked" {
  with_week(w => {
    for (name, day) in [("A", "thu"), ("B", "tue"), ("C", "tue")] {
      _ = book_visit(w.ann, w.add(name, [span(day, "09:00", "12:00")]))
    }

    expect w.board() == ["B Tue 2 09:00 new", "C Tue 2 10:00 earlier_call", "A Thu 4 09:00 new"]
  })
}
