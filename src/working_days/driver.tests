// Two representatives work through generated days on the real server. After each step, their
// boards, their bags and the manager's summary are checked against the books in books.tests.
import json
import server/scenarios { Reply, move_clock, power_loss, start }
import ../books {
  Books, Cost, Discard, Handover, Label, Money, Order, Profile, Report, Restaurant, Span, Wine,
  local_date, weekdays,
}
import ../scene {
  Person, add_rep, created, discard_from, hand_over, log_in, now, open_bottle, pour_from, refusal,
  set_areas, time_at, with_server,
}
import ./checks { answered_at, calls_on, check_all, check_board, is_accepted, lineup_at }
import ./steps {
  Amount, Area, Choice, Giver, Outcome, Reason, Rep, RestaurantChange, Shift, Site, Step, When,
  WineChange,
}

const rep_names: List<Text> = ["ann", "bo"]

// A request for calls or for one `visit`, which `phone` can send again under the same key.
data Booking { rep: Text, phone: Person, path: Text, body: Text, at: Moment, visit: Text? = none }

fn Booking.send(self) -> Reply { @phone.post(@path, @body) }

// Sends each step to the server, and enters those that are accepted in the books.
data Driver {
  manager: Person,
  reps: Map<Text, Person>,  // by id
  logged_in_at: Moment,
  books: Books,
  bookings: List<Booking> = [],  // those that were accepted
}

fn set_up() -> Driver {
  manager = log_in("manager")
  var reps = Map<Text, Person>(), books = Books {}
  for name in rep_names {
    rep = add_rep(manager, name)
    reps[rep.id] = rep
  }

  for keeps_hours in [12, 24, 48, 96] {
    wine = Wine {
      name: "Keeps {keeps_hours}",
      keeps_hours,
      bottle_ml: 750,
      tasting_ml: 60,
      vintages: [Cost { year: 2024, bottle_cost: 80 }, Cost { year: 2025, bottle_cost: 90.05 }],
    }

    books.wines[created(manager.post("/wines", json.encode(wine)))] = wine
  }

  ids = books.wines.keys()
  for i, wines in [ids, ids.reversed(), copy ids[..2], copy ids[1..], copy ids[3..]] {
    profile = Profile { name: "Bistro {i}", wines }
    id = created(manager.post("/restaurants", json.encode(profile)))
    books.restaurants[id] = Restaurant { profile }
  }

  Driver { manager, reps, logged_in_at: now(), books }
}

fn Driver.new_booking(self, rep: Text, path: Text, body: Text) -> Booking {
  phone = @reps[rep].with_key("booking-{@bookings.size}")
  Booking { rep, phone, path, body, at: now() }
}

fn Driver.ask(edit self, rep: Text, count: Int) -> Reply {
  had = calls_on(@reps[rep].get("/calls"))
  booking = @new_booking(rep, "/calls", json.object().put("count", count).finish())
  board = booking.send()
  @bookings.push(booking)
  calls = calls_on(board)

  // Whatever the books say, each visit that they had is still on the board, and on no later day.
  for was in had {
    expect calls.any(
      it => it.restaurant == was.restaurant
        and local_date(it.expected_at) <= local_date(was.expected_at)
    )
  }

  expect calls == @books.board_on_asking(rep, answered_at(calls, booking.at), count)

  for call in 0..board.int_at("visits.size") {
    (id, place) = (board.text_at("visits.{call}.id"), board.text_at("visits.{call}.restaurant.id"))
    if @books.visits.has(id) { continue }
    expect @books.restaurants[place].rests_until <= now() and @books.covers(rep, place)
    expect not @books.booking_refusals(rep, place).any(it => it.1)
    @books.book(id, rep, place, time_at(board, "visits.{call}.booked_at"))
  }

  check_board(@books, rep, booking.at, board)
  board
}

fn Outcome.report(self, labels: [Label]) -> Report {
  var orders = List<Order>(), declined = List<Label>()
  for i, label in labels.first_items(@verdicts.size) {
    match @verdicts[i] {
      :undecided => {}
      :declined => declined.push(label)
      :ordered(cents) => {
        amount = Money.units(cents)
        orders.push(Order { wine: label.wine, year: label.year, bottles: 6 + i, amount })
      }
    }
  }

  Report { orders, declined, follow_up_at: if @is_followed_up_soon { now() + 1h } else { none } }
}

fn Driver.book(edit self, rep: Text, restaurant: Text) {
  booking = @new_booking(rep, "/restaurants/{restaurant}/visits", "")
  reply = booking.send()
  if is_accepted(reply, 201, @books.booking_refusals(rep, restaurant)) {
    @books.book(created(reply), rep, restaurant, time_at(reply, "booked_at"))
    @bookings.push(Booking { ..booking, visit: created(reply) })
  }
}

// A key lasts for a day. Until then, a retry books nothing, and its lineups are today's.
fn Driver.retry(self, choice: Choice) {
  recent = @bookings.filter(booking => now() < booking.at + 23h)
  if recent.is_empty() { return }

  booking = recent[choice % recent.size]
  (sent_at, reply) = (now(), booking.send())
  expect reply.status() == if booking.visit is none { 200 } else { 201 }
  id = booking.visit else return check_board(@books, booking.rep, sent_at, reply)
  visit = @books.visits[id]
  expect reply.text_at("id") == id
  expect lineup_at(reply, "lineup")
    == if visit.ended_at is none { @books.lineup(visit, now()) } else { [] }
}

fn When.time(self, earliest: Moment) -> Moment? {
  if self is :after(lateness) { earliest + 3h * lateness } else { none }
}

// Returns the bottle's id, or none if it's refused.
fn Driver.open(edit self, visit_id: Text, label: Label, when: When) -> Text? {
  visit = @books.visits[visit_id]
  (at, sent_at) = (when.time(visit.booked_at), now())
  reply = open_bottle(@reps[visit.rep], "/visits/{visit_id}", label.wine, label.year, at)
  if not is_accepted(reply, 201, @books.opening_refusals(visit_id, label, at else sent_at, now())) {
    return none
  }

  opened_at = time_at(reply, "opened_at")
  expect (at else sent_at) <= opened_at <= (at else now())
  @books.open(created(reply), visit.rep, label, opened_at)
  created(reply)
}

// Returns false if it's refused.
fn Driver.pour(edit self, visit_id: Text, bottle: Text, ml: Int, when: When) -> Bool {
  visit = @books.visits[visit_id]
  (at, sent_at) = (when.time(visit.booked_at), now())
  reply = pour_from(@reps[visit.rep], "/visits/{visit_id}", bottle, ml, at)
  refusals = @books.pour_refusals(visit, bottle, ml, at else now(), now())
  if not is_accepted(reply, 200, refusals) { return false }

  poured_at = time_at(@reps[visit.rep].get("/visits/{visit_id}"), "pours.{visit.tasted.size}.at")
  expect (at else sent_at) <= poured_at <= (at else now())
  @books.pour(visit_id, bottle, ml, poured_at)
  true
}

fn Driver.discard(edit self, id: Text, amount: Int?, reason: Reason, when: When, by_manager: Bool) {
  bottle = @books.bottles[id]
  (at, sent_at) = (when.time(bottle.opened_at), now())
  client = if by_manager { @manager } else { @reps[bottle.rep] }
  reply = discard_from(client, id, reason.name, amount, at)
  ml = amount else bottle.left()
  refusals = @books.discard_refusals(id, by_manager, ml, at else now(), now())
  if not is_accepted(reply, 200, refusals) { return }

  earlier = @books.discards.count(it => it.bottle == id)
  discarded_at = time_at(@reps[bottle.rep].get("/bottles/{id}"), "discards.{earlier}.at")
  expect (at else sent_at) <= discarded_at <= (at else now())
  @books.discard(Discard { bottle: id, ml, reason: reason.name, at: discarded_at })
}

fn Driver.hand_over(edit self, id: Text, giver: Giver, to: Rep) {
  (bottle, receiver) = (@books.bottles[id], @reps.keys()[to])
  rep: Text? = match giver {
    :holder => bottle.rep
    :receiver => receiver
    :manager => none
  }

  reply = hand_over(if rep is some(it) { @reps[it] } else { @manager }, id, rep_names[to])
  if @books.handover_refusals(bottle, rep, receiver, now()).first_where(it => it.1) is some(first) {
    expect refusal(reply) == first.0
    return
  }

  expect reply.text_at("rep") == receiver and reply.int_at("remaining_ml") == bottle.left()
  expect time_at(reply, "spoils_at") == @books.spoils_at(bottle)
  @books.hand_over(Handover { bottle: id, to: receiver, at: now() })
}

fn Driver.report_on(edit self, id: Text, labels: [Label], outcome: Outcome) {
  (visit, report) = (@books.visits[id], outcome.report(labels))
  reply = @reps[visit.rep].post("/visits/{id}/report", json.encode(report))
  if is_accepted(reply, 200, @books.report_refusals(visit, report)) {
    @books.report(id, report, time_at(reply, "ended_at"))
  }
}

fn Driver.report(edit self, id: Text, outcome: Outcome) {
  @report_on(id, Set.of(@books.visits[id].tasted).keys(), outcome)
}

// A restaurant gives its verdict on a vintage that it needn't have tasted, at this visit or any.
fn Driver.hear_back(edit self, rep: Text, restaurant: Text, label: Label, outcome: Outcome) {
  @book(rep, restaurant)
  for id, visit in @books.booked() {
    if visit.restaurant == restaurant { @report_on(id, [label], outcome) }
  }
}

fn Driver.cancel(edit self, id: Text) {
  visit = @books.visits[id]
  reply = @reps[visit.rep].post("/visits/{id}/cancel", "")
  if is_accepted(reply, 204, [("409 visit_ended", visit.ended_at is not none)]) {
    @books.cancel(id, now())
  }
}

// Pours up to `wines` of the lineup at one visit on the board, and returns the visit's id. A visit
// that's made out of turn has the lineup that it shows when it's read by itself.
fn Driver.taste(edit self, rep: Text, choice: Choice, amount: Amount, wines: Size) -> Text? {
  board = @ask(rep, 2)
  if board.int_at("visits.size") == 0 { return none }

  visit = board.text_at("visits.{choice % board.int_at("visits.size")}.id")
  for item in lineup_at(@reps[rep].get("/visits/{visit}"), "lineup").first_items(wines) {
    id = item.bottle
      else @open(visit, item.label(), :now)
      else panic("the lineup's bottle was refused")
    expect @pour(visit, id, min(amount.ml, @books.bottles[id].left()), :now)
  }

  visit
}

fn Driver.change_wine(edit self, id: Text, change: WineChange) {
  edit wine = @books.wines[id]
  match change {
    :keeps(hours) => wine.keeps_hours = 3 * hours
    :tasting(amount) => wine.tasting_ml = amount.ml
    :magnums => wine.bottle_ml = 1_500
    :off_sale(year) => wine.vintages.retain(vintage => vintage.year != year)
    :on_sale(year, cents) => {
      wine.vintages.retain(vintage => vintage.year != year)
      wine.vintages.push(Cost { year, bottle_cost: Money.units(cents) })
    }
  }

  expect @manager.patch("/wines/{id}", json.encode(wine)).status() == 200
}

fn Driver.change_restaurant(edit self, id: Text, change: RestaurantChange) {
  var profile = copy @books.restaurants[id].profile
  match change {
    :favors(wine) => profile.wines = [@wine(wine)] + profile.wines.filter(it => it != @wine(wine))
    :drops(wine) => profile.wines.retain(it => it != @wine(wine))
    :places(places) => profile.lineup_size = places
    :closes => profile.is_active = false
    :reopens => profile.is_active = true
  }

  expect @manager.patch("/restaurants/{id}", json.encode(profile)).status() == 200
  @books.describe(id, profile, now())
}

fn Shift.spans(self) -> List<Span> {
  (from, to) = ("{@from.zero_pad(2)}:00", "{min(@from + 1 + 2 * @extension, 24).zero_pad(2)}:00")
  days: List<Text> = if @day is some(day) { [weekdays[day]] } else { weekdays }
  days.map(day => Span { day, from, to })
}

fn Driver.relocate(edit self, id: Text, site: Site) {
  edit profile = @books.restaurants[id].profile
  profile.area = site.area?.typed else " "
  profile.hours = site.shifts.filter_map(it => it).flat_map(shift => shift.spans())
  expect @manager.patch("/restaurants/{id}", json.encode(profile)).status() == 200
}

fn Driver.cover(edit self, rep: Text, areas: [Area?]) {
  @books.areas[rep] = areas.filter_map(it => it).map<Text>(area => area.typed)
  expect set_areas(@manager, rep, @books.areas[rep]).status() == 200
}

// A session lasts 30 days, so everyone logs in again after a fortnight.
fn Driver.wait(edit self, time: Duration) {
  move_clock(time)
  if now() < @logged_in_at + 24h * 14 { return }

  (@manager, @logged_in_at) = (log_in("manager"), now())
  for i, id in @reps.keys() { @reps[id] = log_in(rep_names[i]) }
}

// Counts back from the newest.
fn chosen(ids: [Text], choice: Choice) -> Text? {
  if ids.is_empty() { none } else { ids[ids.size - 1 - choice % ids.size] }
}

// The last choice is the oldest visit, which has usually ended, and the others are booked ones.
fn Driver.visit(self, choice: Choice) -> Text? {
  if choice == 4 { @books.visits.keys().first() } else { chosen(@books.booked().keys(), choice) }
}

fn Driver.bottle(self, choice: Choice) -> Text? { chosen(@books.bottles.keys(), choice) }
fn Driver.wine(self, choice: Choice) -> Text { @books.wines.keys()[choice % @books.wines.size] }

fn Driver.play(edit self, step: Step) {
  (reps, restaurants) = (@reps.keys(), @books.restaurants.keys())
  match step {
    :call(rep, visit, amount, outcome) => {
      @report(@taste(reps[rep], visit, amount, wines: 8) else return, outcome)
    }
    :book(rep, restaurant) => @book(reps[rep], restaurants[restaurant])
    :retry(booking) => @retry(booking)
    :open(visit, wine, year, when) => {
      _ = @open(@visit(visit) else return, Label { wine: @wine(wine), year }, when)
    }
    :pour(visit, bottle, amount, when) => {
      _ = @pour(@visit(visit) else return, @bottle(bottle) else return, amount.ml, when)
    }
    :discard(bottle, amount, reason, when, by_manager) => {
      @discard(@bottle(bottle) else return, amount?.ml, reason, when, by_manager)
    }
    :report(visit, outcome) => @report(@visit(visit) else return, outcome)
    :hear_back(rep, restaurant, bottle, is_withdrawn, outcome) => {
      label = @books.bottles[@bottle(bottle) else return].label
      if is_withdrawn { @change_wine(label.wine, :off_sale(label.year)) }
      @hear_back(reps[rep], restaurants[restaurant], label, outcome)
    }
    :cancel(visit) => @cancel(@visit(visit) else return)
    :change_wine(wine, change) => @change_wine(@wine(wine), change)
    :change_restaurant(restaurant, change) => @change_restaurant(restaurants[restaurant], change)
    :wait(hours) => @wait(1h * hours)
    :ask(rep, more) => _ = @ask(reps[rep], 1 + more)
    :relocate(restaurant, site) => @relocate(restaurants[restaurant], site)
    :cover(rep, areas) => @cover(reps[rep], areas)
    :begin(rep, visit) => _ = @taste(reps[rep], visit, :tasting, wines: 1)
    :hand_over(bottle, giver, to) => @hand_over(@bottle(bottle) else return, giver, to)
  }
}

// Plays the steps on a new server, and checks it after each one and after a power failure.
pub fn check_days(steps: [Step]) {
  with_server(() => {
    var driver = set_up()
    for step in steps {
      driver.play(step)

      // The odd seconds keep a check clear of the instant at which a bottle spoils.
      move_clock(10s)
      check_all(driver.books, driver.manager, driver.reps)
    }

    power_loss()
    start([])
    check_all(driver.books, driver.manager, driver.reps)
  })
}
