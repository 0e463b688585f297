// Two representatives work through generated days on the real server. After each step, their boards
// and the manager's summary are checked against the books in books.tests.
import json
import server/scenarios { Reply, TestClient, checkpoint, move_clock }
import ./books {
  Books, Cost, Figures, Label, Money, Order, Profile, Report, Restaurant, Scope, Wine,
}
import ./scene { created, credentials, log_in, open_bottle, pour_from, with_server }

type Rep = Int where 0 <= it <= 1
type Hours = Int where 1 <= it <= 20
type Thirst = Int where 1 <= it <= 7  // in hundreds of milliliters
type Verdict = undecided | declined | ordered(Cents)
type Cents = Int where 0 <= it <= 1_000_000_000

// A verdict for each vintage, in turn. A follow-up within the hour keeps the restaurant in play.
data Outcome { verdicts: [Verdict; 3], is_followed_up_soon: Bool }

// At a call, the whole lineup is poured and reported.
type Step = call(Rep, Thirst, Outcome) | spill(Rep, Thirst) | wait(Hours)

data Winery { manager: TestClient, reps: Map<Text, TestClient>, books: Books }

fn now() -> Moment { Moment.from_ms(checkpoint().at) }

fn time_at(reply: Reply, path: Str) -> Moment { json.decode<Moment>(reply.json_at(path)) }

fn set_up() -> Winery {
  manager = log_in("manager")
  var reps = Map<Text, TestClient>(), books = Books {}
  for name in ["ann", "bo"] {
    id = created(manager.post("/reps", credentials(name)))
    reps[id] = log_in(name)
  }

  for keeps_hours in [12, 24, 48, 96] {
    wine = Wine {
      name: "Keeps {keeps_hours}",
      keeps_hours,
      bottle_ml: 750,
      tasting_ml: 60,
      vintages: [Cost { year: 2024, bottle_cost: 80 }, Cost { year: 2025, bottle_cost: 90.05 }],
    }

    books.wines[created(manager.post("/wines", json.encode(wine)))] = wine
  }

  ids = books.wines.keys()
  for i, wines in [ids, ids.reversed(), copy ids[..2], copy ids[1..], copy ids[3..]] {
    profile = Profile { name: "Bistro {i}", wines }
    id = created(manager.post("/restaurants", json.encode(profile)))
    books.restaurants[id] = Restaurant { profile }
  }

  Winery { manager, reps, books }
}

data Item is json.Json { wine: Text, year: Int, source: Text, bottle: Text? }

fn Item.label(self) -> Label { Label { wine: @wine, year: @year } }

fn lineup_at(board: Reply, call: Int) -> List<Item> {
  json.decode<List<Item>>(board.json_at("visits.{call}.lineup"))
}

fn Winery.check_board(self, board: Reply) {
  for call in 0..board.int_at("visits.size") {
    visit = @books.visits[board.text_at("visits.{call}.id")]
    lineup = lineup_at(board, call)
    for item in lineup {
      expect not @books.restaurants[visit.restaurant].declined.has(item.label())
      if item.bottle is some(id) { expect @books.will_do(@books.bottles[id], visit, now()) }
    }

    // The first call is made with the bag as it is, so a new bottle means that no open one is
    // spare.
    if call == 0 and lineup.any(item => item.source == "new") {
      for _, bottle in @books.bottles {
        if @books.will_do(bottle, visit, now()) {
          expect lineup.any(item => item.wine == bottle.label.wine and item.source == "open")
        }
      }
    }
  }
}

// Each wine or representative with anything to count has one line, with the costliest waste first.
fn check_lines(summary: Reply, list: Str, expected: Map<Text, Figures>) {
  paths = List.filled_by(summary.int_at("{list}.size"), i => "{list}.{i}")
  lines = Map.of(
    paths,
    path => (summary.text_at("{path}.id"), json.decode<Figures>(summary.json_at(path))),
  )
  expect lines == expected.filter((_, figures) => figures.bottles_opened + figures.visits > 0)
  expect lines.size == paths.size and lines.values().map(line => -line.waste_cost).is_sorted()
}

fn Winery.check_summary(self, query: Str, scope: Scope) {
  summary = @manager.get("/summary{query}")
  at = now()
  expect json.decode<Figures>(summary.json_at("total")) == @books.figures(scope, at)

  by_wine = Map.of(@books.wines.keys(), wine => (wine, @books.figures(Scope { ..scope, wine }, at)))
  check_lines(summary, "by_wine", by_wine)

  by_rep = Map.of(@reps.keys(), rep => (rep, @books.figures(Scope { ..scope, rep }, at)))
  check_lines(summary, "by_rep", by_rep)
}

// The period begins and ends at the very instant of an opening or a report.
fn Winery.check_summaries(self) {
  @check_summary("", Scope { from: Moment.epoch(), to: now() + 1h })

  openings = @books.bottles.values().map(bottle => bottle.opened_at)
  times = (openings + @books.visits.values().filter_map(visit => visit.ended_at)).sorted()
  if times.is_empty() { return }
  (from, to) = (times[times.size / 4], times[times.size * 3 / 4])
  @check_summary("?from={from}&to={to}", Scope { from, to })
}

fn Winery.ask(edit self, rep: Text, count: Int) -> Reply {
  board = @reps[rep].post("/calls", json.object().put("count", count).finish())
  for call in 0..board.int_at("visits.size") {
    (id, place) = (board.text_at("visits.{call}.id"), board.text_at("visits.{call}.restaurant.id"))
    if @books.visits.has(id) { continue }
    expect @books.restaurants[place].rests_until <= now()
    @books.book(id, rep, place, time_at(board, "visits.{call}.booked_at"))
  }

  @check_board(board)
  board
}

fn Outcome.report(self, labels: [Label]) -> Report {
  var orders = List<Order>(), declined = List<Label>()
  for i, label in labels.first_items(@verdicts.size) {
    match @verdicts[i] {
      :undecided => {}
      :declined => declined.push(label)
      :ordered(cents) => {
        amount = Money.units(cents)
        orders.push(Order { wine: label.wine, year: label.year, bottles: 6 + i, amount })
      }
    }
  }

  Report { orders, declined, follow_up_at: if @is_followed_up_soon { now() + 1h } else { none } }
}

fn Winery.call(edit self, rep: Text, thirst: Int, outcome: Outcome) {
  board = @ask(rep, 2)
  if board.int_at("visits.size") == 0 { return }

  visit = board.text_at("visits.0.id")
  lineup = lineup_at(board, 0)
  for item in lineup {
    id = item.bottle else {
      opened = open_bottle(@reps[rep], "/visits/{visit}", item.wine, item.year)
      @books.open(created(opened), rep, item.label(), time_at(opened, "opened_at"))
      created(opened)
    }

    ml = min(thirst * 100, @books.bottles[id].left())
    expect pour_from(@reps[rep], "/visits/{visit}", id, ml).status() == 200
    @books.pour(visit, id, ml)
  }

  report = outcome.report(lineup.map(item => item.label()))
  reply = @reps[rep].post("/visits/{visit}/report", json.encode(report))
  @books.report(visit, report, time_at(reply, "ended_at"))
}

fn Winery.spill(edit self, rep: Text, ml: Int) {
  for id in @books.bottles.keys().filter(id => @books.bottles[id].rep == rep).last_items(1) {
    body = json.object().put("reason", "spilled").put("ml", ml).finish()
    is_enough = ml <= @books.bottles[id].left()
    expect @reps[rep].post("/bottles/{id}/discards", body).status()
      == if is_enough { 200 } else { 409 }
    if is_enough { @books.bottles[id].discarded += ml }
  }
}

fn Winery.play(edit self, step: Step) {
  reps = @reps.keys()
  match step {
    :call(rep, thirst, outcome) => @call(reps[rep], thirst, outcome)
    :spill(rep, amount) => @spill(reps[rep], amount * 100)

    // The odd seconds keep a check clear of the instant at which a bottle spoils.
    :wait(hours) => move_clock(1h * hours + 40s)
  }
}

test "the server agrees with the books through any run of working days" (steps: [Step; 30])
    with scenarios {
  set_time_limit(5m)
  with_server(() => {
    var winery = set_up()
    for step in steps {
      winery.play(step)
      for _, client in winery.reps { winery.check_board(client.get("/calls")) }
      winery.check_summaries()
    }
  })
}
