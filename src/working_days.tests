// Two representatives work through generated days on the real server. The test keeps its own books,
// from the spec's words and with none of the server's code, and checks each board against them.
import json
import server/scenarios { Reply, TestClient, checkpoint, move_clock }
import ./scene { add_rep, add_restaurant, created, log_in, open_bottle, pour_from, with_server }

type Rep = Int where 0 <= it <= 1
type Hours = Int where 1 <= it <= 20
type Thirst = Int where 1 <= it <= 7  // in hundreds of milliliters
type Choice = Int where 0 <= it <= 2

// At a call, the whole lineup is poured, and then one of its vintages may be declined.
type Step = call(Rep, Thirst, Choice?) | spill(Rep, Thirst) | wait(Hours)

data Opened { rep: Int, wine: Text, year: Int, at_ms: Int, poured: Int = 0, discarded: Int = 0 }

fn Opened.left(self) -> Int { 750 - @poured - @discarded }

data Books {
  keeps_hours: Map<Text, Int> = Map(),
  wanted: Map<Text, List<Text>> = Map(),
  declined: Set<(Text, Text, Int)> = Set(),
  bottles: Map<Text, Opened> = Map(),
}

fn Books.will_do(self, bottle: Opened, rep: Int, restaurant: Text) -> Bool {
  bottle.rep == rep
    and checkpoint().at - bottle.at_ms < @keeps_hours[bottle.wine] * 3_600_000
    and bottle.left() >= 60
    and @wanted[restaurant].has(bottle.wine)
    and not @declined.has((restaurant, bottle.wine, bottle.year))
}

data Item is json.Json { wine: Text, year: Int, source: Text, bottle: Text? }

data Declined is json.Json { wine: Text, year: Int }

fn lineup_at(board: Reply, call: Int) -> List<Item> {
  json.decode<List<Item>>(board.json_at("visits.{call}.lineup"))
}

fn Books.check_board(self, board: Reply, rep: Int) {
  for call in 0..board.int_at("visits.size") {
    restaurant = board.text_at("visits.{call}.restaurant.id")
    lineup = lineup_at(board, call)
    for item in lineup {
      expect not @declined.has((restaurant, item.wine, item.year))
      if item.bottle is some(id) { expect @will_do(@bottles[id], rep, restaurant) }
    }

    // The first call is made with the bag as it is, so a new bottle means that no open one is
    // spare.
    if call == 0 and lineup.any(item => item.source == "new") {
      for _, bottle in @bottles {
        if @will_do(bottle, rep, restaurant) {
          expect lineup.any(item => item.wine == bottle.wine and item.source == "open")
        }
      }
    }
  }
}

fn Books.make_call(edit self, client: TestClient, rep: Int, thirst: Int, declines: Int?) {
  board = client.post("/calls", `{"count":2}`)
  @check_board(board, rep)
  if board.int_at("visits.size") == 0 { return }

  visit = "/visits/{board.text_at("visits.0.id")}"
  lineup = lineup_at(board, 0)
  for item in lineup {
    id = item.bottle else created(open_bottle(client, visit, item.wine, item.year))
    opened = Opened { rep, wine: item.wine, year: item.year, at_ms: checkpoint().at }
    edit bottle = @bottles.get_or_insert(id, opened)
    ml = min(thirst * 100, bottle.left())
    expect pour_from(client, visit, id, ml).status() == 200
    bottle.poured += ml
  }

  // A follow-up within the hour keeps the restaurant in play.
  var report = json.object().put("follow_up_at", Moment.from_ms(checkpoint().at) + 1h)
  if declines is some(choice) and lineup.get(choice) is some(item) {
    report = report.put("declined", [Declined { wine: item.wine, year: item.year }])
    @declined.add((board.text_at("visits.0.restaurant.id"), item.wine, item.year))
  }

  expect client.post("{visit}/report", report.finish()).status() == 200
}

fn Books.spill(edit self, client: TestClient, rep: Int, ml: Int) {
  for id in @bottles.keys().filter(id => @bottles[id].rep == rep).last_items(1) {
    reply = client.post(
      "/bottles/{id}/discards",
      json.object().put("reason", "spilled").put("ml", ml).finish(),
    )
    is_enough = ml <= @bottles[id].left()
    expect reply.status() == if is_enough { 200 } else { 409 }
    if is_enough { @bottles[id].discarded += ml }
  }
}

fn Books.check_totals(self, summary: Reply) {
  bottles = @bottles.values()
  expect summary.int_at("total.poured_ml") == bottles.sum(bottle => bottle.poured)
  expect summary.int_at("total.remaining_ml") == bottles.sum(bottle => bottle.left())
  expect summary.int_at("total.discarded_ml") == bottles.sum(bottle => bottle.discarded)
}

fn set_up(manager: TestClient) -> Books {
  var books = Books {}
  for hours in [12, 24, 48, 96] {
    wine = `{"name":"Keeps HOURS","keeps_hours":HOURS,"vintages":[{"year":2024,"bottle_cost":80},{"year":2025,"bottle_cost":90}]}`
    books.keeps_hours[created(manager.post("/wines", wine.replace("HOURS", "{hours}")))] = hours
  }

  wines = books.keeps_hours.keys()
  for i, wanted in [wines, wines.reversed(), copy wines[..2], copy wines[1..], copy wines[3..]] {
    books.wanted[add_restaurant(manager, "Bistro {i}", wanted)] = wanted
  }

  books
}

test "the spec's three rules hold through any run of working days" (steps: [Step; 30])
    with scenarios {
  set_time_limit(5m)
  with_server(() => {
    manager = log_in("manager")
    reps = [add_rep(manager, "ann"), add_rep(manager, "bo")]
    var books = set_up(manager)
    for step in steps {
      match step {
        :call(rep, thirst, declines) => books.make_call(reps[rep], rep, thirst, declines)
        :spill(rep, amount) => books.spill(reps[rep], rep, amount * 100)

        // The odd seconds keep a check clear of the instant at which a bottle spoils.
        :wait(hours) => move_clock(1h * hours + 40s)
      }

      for rep, client in reps { books.check_board(client.get("/calls"), rep) }
      books.check_totals(manager.get("/summary"))
    }
  })
}
