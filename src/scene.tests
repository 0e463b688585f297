// Steps for the tests that run the real server on a simulated network, disk and clock. Tests give
// their times by `local`, in South African time. Replies give theirs in UTC, two hours earlier.
import json { Json }
import server/scenarios { Reply, TestClient, anonymous, as_user, checkpoint, move_clock }
import ./fields { Price }
import ./main
import ./samples { local }
import ./wine { KeepingHours, Vintage, Wine, WineYear, Year }

pub fn with_server(scene: fn()) {
  settings = ["MANAGER_NAME=manager", "MANAGER_PASSWORD=manager password"]
  scenarios.run(main.main, settings: settings, scene)
}

pub fn now() -> Moment { Moment.from_ms(checkpoint().at) }
pub fn set_clock(to: Moment) { move_clock(to - now()) }

pub fn credentials(name: Str) -> Text {
  json.object().put("name", name).put("password", "{name} password").finish()
}

// A representative or a manager who has logged in.
pub data Person { id: Text, client: TestClient }

pub fn Person.get(self, path: Str) -> Reply { @client.get(path) }
pub fn Person.post(self, path: Str, body: Str) -> Reply { @client.post(path, body) }
pub fn Person.put(self, path: Str, body: Str) -> Reply { @client.put(path, body) }
pub fn Person.patch(self, path: Str, body: Str) -> Reply { @client.patch(path, body) }

// The same person, sending every request under one idempotency key.
pub fn Person.with_key(self, key: Str) -> Person {
  Person { ..self, client: @client.with_header("idempotency-key", key) }
}

pub fn log_in(name: Str) -> Person {
  session = anonymous().post("/login", credentials(name))
  Person { id: session.text_at("id"), client: as_user(name).with_login(session) }
}

// Sums up a refusal, as in "409 duplicate".
pub fn refusal(reply: Reply) -> Text { "{reply.status()} {reply.text_at("error")}" }

// Returns the id of the record that a request made.
pub fn created(reply: Reply) -> Text {
  expect reply.status() == 201
  reply.text_at("id")
}

pub fn time_at(reply: Reply, path: Str) -> Moment { json.decode<Moment>(reply.json_at(path)) }

// One field of each item in a list.
pub fn column(reply: Reply, list: Str, field: Str) -> List<Text> {
  List.filled_by(reply.int_at("{list}.size"), i => reply.text_at("{list}.{i}.{field}"))
}

// Sums up each tasting in a lineup, as in "Chenin open".
pub fn tastings(reply: Reply, lineup: Str) -> List<Text> {
  (names, sources) = (column(reply, lineup, "name"), column(reply, lineup, "source"))
  List.filled_by(names.size, i => "{names[i]} {sources[i]}")
}

// Adds a wine whose one vintage is 2025, and returns its id.
pub fn add_wine(
  manager: Person,
  name: Str,
  keeps_hours: KeepingHours = 48,
  bottle_cost: Price = 100,
) -> Text {
  wine = Wine { name, keeps_hours, vintages: [Vintage { year: 2025, bottle_cost }] }
  created(manager.post("/wines", json.encode(wine)))
}

pub fn add_rep(manager: Person, name: Str) -> Person {
  id = created(manager.post("/reps", credentials(name)))
  rep = log_in(name)
  expect rep.id == id
  rep
}

pub fn add_restaurant(manager: Person, name: Str, wines: [Text]) -> Text {
  created(
    manager.post("/restaurants", json.object().put("name", name).put("wines", wines).finish())
  )
}

// One span of a restaurant's hours, as JSON.
pub fn span(day: Str, from: Str, to: Str) -> Text {
  json.object().put("day", day).put("from", from).put("to", to).finish()
}

pub fn set_hours(manager: Person, restaurant: Str, spans: [Text]) -> Reply {
  manager.patch("/restaurants/{restaurant}", "\{\"hours\":[{spans.join(",")}]}")
}

pub fn set_area(manager: Person, restaurant: Str, area: Str) -> Reply {
  manager.patch("/restaurants/{restaurant}", json.object().put("area", area).finish())
}

pub fn set_areas(manager: Person, rep_id: Str, areas: [Text]) -> Reply {
  manager.put("/reps/{rep_id}/areas", json.object().put("areas", areas).finish())
}

// Books a visit, and returns its path.
pub fn book_visit(rep: Person, restaurant: Str) -> Text {
  "/visits/{created(rep.post("/restaurants/{restaurant}/visits", ""))}"
}

pub fn ask_for(rep: Person, count: Int) -> Reply {
  rep.post("/calls", json.object().put("count", count).finish())
}

// An opening, a pour or a discard that has an `at` is being recorded late.
data Opening is Json { wine: Text, year: Int, at: Moment? }
data Pouring is Json { bottle: Text, ml: Int, at: Moment? }
data Discarding is Json { reason: Text, ml: Int?, at: Moment? }

pub fn open_bottle(
  rep: Person,
  visit: Str,
  wine: Str,
  year: Int = 2025,
  at: Moment? = none,
) -> Reply {
  rep.post("{visit}/bottles", json.encode(Opening { wine, year, at }))
}

pub fn pour_from(rep: Person, visit: Str, bottle: Str, ml: Int = 60, at: Moment? = none) -> Reply {
  rep.post("{visit}/pours", json.encode(Pouring { bottle, ml, at }))
}

// With no `ml`, this discards all that's left.
pub fn discard_from(
  rep: Person,
  bottle: Str,
  reason: Str,
  ml: Int? = none,
  at: Moment? = none,
) -> Reply {
  rep.post("/bottles/{bottle}/discards", json.encode(Discarding { reason, ml, at }))
}

// Opens a bottle and pours from it, and returns its id.
pub fn open_and_pour(rep: Person, visit: Str, wine: Str, year: Int = 2025, ml: Int = 60) -> Text {
  bottle = created(open_bottle(rep, visit, wine, year))
  expect pour_from(rep, visit, bottle, ml).status() == 200
  bottle
}

pub fn hand_over(rep: Person, bottle: Str, to: Str) -> Reply {
  rep.post("/bottles/{bottle}/handover", json.object().put("to", to).finish())
}

pub fn declining(wine: Str, year: Year = 2025) -> Text {
  json.object().put("declined", [WineYear { wine, year }]).finish()
}

// A report of an order for twelve bottles of the 2025, at R1,800.
pub fn ordering(wine: Str) -> Text {
  `{"orders":[{"wine":"ID","year":2025,"bottles":12,"amount":1800}]}`.replace("ID", wine)
}

// The scene that most tests begin with, at 09:00 on Monday 1 March 2027. Ann is a representative,
// and there are no restaurants yet.
pub data Winery {
  manager: Person,
  ann: Person,
  chenin: Text,  // keeps for 48 hours, and costs R90
  shiraz: Text,  // keeps for 72 hours
  rose: Text,    // keeps for 24 hours
}

pub fn with_winery(scene: fn(Winery)) {
  with_server(() => {
    set_clock(local(1, "08:00"))
    manager = log_in("manager")
    winery = Winery {
      manager,
      ann: add_rep(manager, "ann"),
      chenin: add_wine(manager, "Chenin", 48, bottle_cost: 90),
      shiraz: add_wine(manager, "Shiraz", 72),
      rose: add_wine(manager, "Rosé", 24),
    }

    set_clock(local(1, "09:00"))
    scene(winery)
  })
}

// Adds a restaurant that wants only Chenin, and returns its id.
pub fn Winery.add_buyer(self, name: Str, hours: [Text] = [], area: Str = "") -> Text {
  id = add_restaurant(@manager, name, [@chenin])
  if area != "" { expect set_area(@manager, id, area).status() == 200 }
  if not hours.is_empty() { expect set_hours(@manager, id, hours).status() == 200 }
  id
}

// Adds one, and books Ann a visit there. Returns the visit's path.
pub fn Winery.book_buyer(self, name: Str, hours: [Text] = [], area: Str = "") -> Text {
  book_visit(@ann, @add_buyer(name, hours, area))
}
