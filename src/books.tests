// The books that the tests in working_days/ check the server against. They're kept from the words
// of SPEC.md, README.md and NOTES.md, with none of the server's code.
import json { Json }
import time

pub type Money = Decimal(2)
type Percent = Decimal(1)

pub data Label { wine: Text, year: Int }
pub Label is Json

pub data Cost { year: Int, bottle_cost: Money }

pub data Wine {
  name: Text,
  keeps_hours: Int,
  bottle_ml: Int,
  tasting_ml: Int,
  vintages: List<Cost>,
}

pub Wine is Json

pub const weekdays: List<Text> = ["mon", "tue", "wed", "thu", "fri", "sat", "sun"]

pub data Span { day: Text, from: Text, to: Text }

pub data Profile {
  name: Text,
  wines: List<Text>,
  lineup_size: Int = 3,
  is_active: Bool = true,
  area: Text = "",
  hours: List<Span> = [],
}

pub Profile is Json

pub fn plain(area: Str) -> Text { area.trim().lower_ascii() }

pub fn local_date(at: Moment) -> time.Date { time.date(at + 2h) }

pub fn Profile.sees_callers(self, at: Moment) -> Bool {
  day = weekdays[local_date(at).weekday() - 1]
  clock: Text = "{time.time_of_day(at + 2h)}".first_bytes(5)
  @hours.is_empty() or @hours.any(span => span.day == day and span.from <= clock < span.to)
}

// Every span here begins on the hour.
fn Profile.sees_callers_from(self, arrival: Moment) -> Moment {
  var at = arrival
  while not @sees_callers(at) { at = at.round_down(1h) + 1h }
  at
}

pub data Restaurant {
  profile: Profile,
  declined: List<Label> = [],
  ordered: List<Label> = [],
  has_follow_up: Bool = false,
  rests_until: Moment = Moment.epoch(),
}

pub data Bottle {
  rep: Text,  // who has it
  opener: Text,
  label: Label,
  opened_at: Moment,
  size: Int,
  cost: Money,
  poured: Int = 0,
  discarded: Int = 0,
}

pub fn Bottle.left(self) -> Int { @size - @poured - @discarded }

pub data Order { wine: Text, year: Int, bottles: Int, amount: Money }

pub data Report { orders: List<Order>, declined: List<Label>, follow_up_at: Moment? }
pub Report is Json

pub fn Report.ordered(self) -> List<Label> {
  @orders.map(order => Label { wine: order.wine, year: order.year })
}

pub data Visit {
  rep: Text,
  restaurant: Text,
  booked_at: Moment,
  is_follow_up: Bool,
  tasted: List<Label> = [],
  ended_at: Moment? = none,
  report: Report? = none,
}

pub data Pour { visit: Text, bottle: Text, ml: Int, at: Moment }
pub data Discard { bottle: Text, ml: Int, reason: Text, at: Moment }
pub data Handover { bottle: Text, to: Text, at: Moment }

pub data Books {
  wines: Map<Text, Wine> = Map(),
  restaurants: Map<Text, Restaurant> = Map(),
  visits: Map<Text, Visit> = Map(),
  bottles: Map<Text, Bottle> = Map(),
  pours: List<Pour> = [],
  discards: List<Discard> = [],
  handovers: List<Handover> = [],
  areas: Map<Text, List<Text>> = Map(),  // by representative
}

pub fn Books.book(edit self, id: Text, rep: Text, restaurant: Text, booked_at: Moment) {
  is_follow_up = @restaurants[restaurant].has_follow_up
  @visits[id] = Visit { rep, restaurant, booked_at, is_follow_up }
}

// Returns none if the vintage isn't on sale.
fn Books.cost(self, label: Label) -> Money? {
  @wines[label.wine].vintages.first_where(vintage => vintage.year == label.year)?.bottle_cost
}

pub fn Books.open(edit self, id: Text, rep: Text, label: Label, opened_at: Moment) {
  cost = @cost(label) else panic("a vintage was opened that isn't on sale")
  size = @wines[label.wine].bottle_ml
  @bottles[id] = Bottle { rep, opener: rep, label, opened_at, size, cost }
}

pub fn Books.pour(edit self, visit: Text, bottle: Text, ml: Int, at: Moment) {
  @pours.push(Pour { visit, bottle, ml, at })
  @bottles[bottle].poured += ml
  @visits[visit].tasted.push(@bottles[bottle].label)
}

pub fn Books.discard(edit self, discard: Discard) {
  @discards.push(discard)
  @bottles[discard.bottle].discarded += discard.ml
}

pub fn Books.hand_over(edit self, handover: Handover) {
  @handovers.push(handover)
  @bottles[handover.bottle].rep = handover.to
}

pub fn Books.report(edit self, id: Text, report: Report, at: Moment) {
  edit visit = @visits[id]
  (visit.ended_at, visit.report) = (at, report)

  edit place = @restaurants[visit.restaurant]
  place.declined += report.declined
  place.ordered += report.ordered()
  is_deciding = visit.tasted.any(label => not (place.declined + place.ordered).has(label))
  place.has_follow_up = is_deciding or report.follow_up_at is not none
  place.rests_until = report.follow_up_at else (at + 24h * if is_deciding { 7 } else { 14 })
}

pub fn Books.cancel(edit self, id: Text, at: Moment) {
  @visits[id].ended_at = at
  edit place = @restaurants[@visits[id].restaurant]
  place.rests_until = max(place.rests_until, at + 24h)
}

pub fn Books.describe(edit self, restaurant: Text, profile: Profile, at: Moment) {
  if @restaurants[restaurant].profile.is_active and not profile.is_active {
    for id, visit in @booked() {
      if visit.restaurant == restaurant and visit.tasted.is_empty() { @cancel(id, at) }
    }
  }

  @restaurants[restaurant].profile = profile
}

pub fn Books.booked(self) -> Map<Text, Visit> {
  @visits.filter((_, visit) => visit.ended_at is none)
}

pub fn Books.spoils_at(self, bottle: Bottle) -> Moment {
  bottle.opened_at + 1h * @wines[bottle.label.wine].keeps_hours
}

fn Books.might_buy(self, visit: Visit, label: Label) -> Bool {
  place = @restaurants[visit.restaurant]
  place.profile.wines.has(label.wine)
    and @cost(label) is not none
    and not (place.declined + place.ordered).has(label)
}

pub fn Books.will_do(self, bottle: Bottle, visit: Visit, at: Moment) -> Bool {
  bottle.rep == visit.rep
    and at < @spoils_at(bottle)
    and bottle.left() >= @wines[bottle.label.wine].tasting_ml
    and @might_buy(visit, bottle.label)
}

// One tasting in a lineup.
pub data Item { wine: Text, year: Int, ml: Int, source: Text, bottle: Text? }
pub Item is Json

pub fn Item.label(self) -> Label { Label { wine: @wine, year: @year } }

fn Books.item(self, label: Label, bottle: Text?) -> Item {
  source = if bottle is none { "new" } else { "open" }
  Item { wine: label.wine, year: label.year, ml: @wines[label.wine].tasting_ml, source, bottle }
}

fn Books.oldest_usable(self, visit: Visit, wine: Text, at: Moment) -> Text? {
  usable = @bottles.filter((_, bottle) => bottle.label.wine == wine and @will_do(bottle, visit, at))
  usable.keys().min_by(id => (@bottles[id].opened_at, id))
}

pub fn Books.lineup(self, visit: Visit, at: Moment) -> List<Item> {
  profile = @restaurants[visit.restaurant].profile
  poured = Set.of(visit.tasted.map<Text>(label => label.wine))
  var open = List<Text>(), new = List<Item>()
  for wine in profile.wines.filter(wine => not poured.has(wine)) {
    labels = @wines[wine].vintages.map(vintage => Label { wine, year: vintage.year })
    if @oldest_usable(visit, wine, at) is some(id) {
      open.push(id)
    } else if labels.filter(it => @might_buy(visit, it)).max_by(it => it.year) is some(label) {
      new.push(@item(label, none))
    }
  }

  open.sort_by(id => @spoils_at(@bottles[id]))
  items = open.map(id => @item(@bottles[id].label, id)) + new
  items.first_items(max(profile.lineup_size - poured.intersection(Set.of(profile.wines)).size, 0))
}

// One call on a board.
pub data Call { restaurant: Text, area: Text, expected_at: Moment, lineup: List<Item> }

// A visit that could be next on a board. One that isn't booked yet has no id.
data Option { id: Text?, visit: Visit, has_drive: Bool, begins_at: Moment, wait: Duration }

fn Books.option(self, id: Text?, visit: Visit, board: [Call], now: Moment) -> Option {
  reported = @visits.values()
    .filter(it => it.rep == visit.rep and it.report is not none)
    .sorted_by(it => it.ended_at else now)
  today = reported.filter(it => local_date(it.ended_at else now) == local_date(now))
  been_in = (today.map<Text>(it => it.restaurant) + board.map<Text>(it => it.restaurant))
    .map(place => plain(@restaurants[place].profile.area))
    .filter(area => area != "")

  profile = @restaurants[visit.restaurant].profile
  has_pour = not visit.tasted.is_empty()
  has_drive = not has_pour
    and plain(profile.area) != ""
    and been_in.last() is some(here)
    and here != plain(profile.area)
  arrival = if board.last() is some(previous) {
    previous.expected_at + if has_drive { 2h } else { 1h }
  } else if has_drive and reported.last()?.ended_at is some(at) {
    max(now, at + 1h)
  } else {
    now
  }

  begins_at = if has_pour { arrival } else { profile.sees_callers_from(arrival) }
  Option { id, visit, has_drive, begins_at, wait: begins_at - arrival }
}

pub fn Books.covers(self, rep: Text, restaurant: Text) -> Bool {
  (area, areas) = (plain(@restaurants[restaurant].profile.area), @areas.get(rep) else [])
  area == "" or areas.is_empty() or areas.any(it => plain(it) == area)
}

// The visits that the board could book.
fn Books.bookable(self, rep: Text, now: Moment) -> List<Visit> {
  @restaurants.filter_map((restaurant, place) => {
    visit = Visit { rep, restaurant, booked_at: now, is_follow_up: place.has_follow_up }
    is_free = not @booking_refusals(rep, restaurant).any(it => it.1) and place.rests_until <= now
    is_worth_it = place.has_follow_up or not @lineup(visit, now).is_empty()
    if is_free and is_worth_it and @covers(rep, restaurant) { some(visit) } else { none }
  })
}

fn Books.best(self, options: [Option]) -> Option? {
  options.min_by(option => {
    items = @lineup(option.visit, option.begins_at + 1h)
    open = items.filter_map(item => item.bottle)
    urgent = open.count(id => @spoils_at(@bottles[id]) - option.begins_at <= 24h)
    (
      (-urgent, open.is_empty(), option.has_drive, -open.size),
      (not option.visit.is_follow_up, items.size - open.size),
      @restaurants[option.visit.restaurant].rests_until,
    )
  })
}

fn Books.next(self, booked: [Option], unbooked: [Option]) -> Option? {
  soonest = try (booked + unbooked).map(it => it.begins_at).min()
  booked.first_where(it => not it.visit.tasted.is_empty())
    else booked.first_where(it => it.wait <= 1h)
    else @best(unbooked.filter(it => it.wait <= 1h))
    else booked.first_where(it => it.begins_at == soonest)
    else @best(unbooked.filter(it => it.begins_at == soonest))
}

// A representative's board, once it's been topped up to `count` calls, if each is made as it says.
pub fn Books.board(self, rep: Text, now: Moment, count: Int = 0) -> List<Call> {
  var plan = copy self, board = List<Call>()
  var waiting = @booked().filter((_, visit) => visit.rep == rep), free = @bookable(rep, now)
  loop {
    if board.size + waiting.size >= count { free = [] }
    next = plan.next(
      waiting.map((id, visit) => @option(id, visit, board, now)),
      free.map(visit => @option(none, visit, board, now)),
    ) else return board
    (restaurant, at) = (next.visit.restaurant, next.begins_at)
    waiting.retain((id, _) => id != next.id)
    free.retain(visit => visit.restaurant != restaurant)

    var lineup = plan.lineup(next.visit, at)
    for edit item in lineup {
      bottle: Text = item.bottle else "planned {plan.bottles.size}"
      if item.bottle is none {
        plan.open(bottle, rep, item.label(), at)
      } else if not @bottles.has(bottle) {
        (item.source, item.bottle) = ("earlier_call", none)
      }

      plan.bottles[bottle].poured += item.ml
    }

    board.push(Call {
      restaurant,
      area: @restaurants[restaurant].profile.area,
      expected_at: at,
      lineup,
    })
  }
}

// Their board once they've asked for `count` calls, which stops short of putting a visit off.
pub fn Books.board_on_asking(self, rep: Text, now: Moment, count: Int) -> List<Call> {
  had = @board(rep, now)
  var size = had.size
  while size < count {
    dates = Map.of(@board(rep, now, size + 1), it => (it.restaurant, local_date(it.expected_at)))
    if had.any(it => dates[it.restaurant] > local_date(it.expected_at)) { break }
    size += 1
  }

  @board(rep, now, size)
}

fn Books.is_needed(self, visit: Visit, wine: Text, at: Moment) -> Bool {
  others = visit.tasted.filter(label => label.wine != wine)
  new = @lineup(Visit { ..visit, tasted: others }, at).filter(item => item.source == "new")
  if others == visit.tasted { return new.any(item => item.wine == wine) }

  // It's been poured, so this would replace its bottle.
  @restaurants[visit.restaurant].profile.wines.has(wine)
    and @oldest_usable(visit, wine, at) is none
    and not new.is_empty()
}

// The books that an opening of this wine is judged by, which leave out whatever happened later. The
// exceptions are faulty wine, and a bottle of the same wine that this one would have made needless.
fn Books.before_opening(self, wine: Text, at: Moment) -> Books {
  var then = Books { ..self, pours: [], discards: [], handovers: [] }
  for id, bottle in @bottles {
    then.bottles[id] = Bottle { ..bottle, rep: bottle.opener, poured: 0, discarded: 0 }
  }

  for id in @visits.keys() { then.visits[id].tasted = [] }
  for pour in @pours.filter(it => it.at <= at) {
    then.pour(pour.visit, pour.bottle, pour.ml, pour.at)
  }

  for discard in @discards.filter(it => it.at <= at or it.reason == "faulty") {
    then.discard(discard)
  }

  for handover in @handovers.filter(it => it.at <= at) { then.hand_over(handover) }

  spoils_at = at + 1h * @wines[wine].keeps_hours
  then.bottles.retain(
    (_, it) => it.opened_at <= at or (it.label.wine == wine and it.opened_at < spoils_at)
  )
  then
}

// Each refusal that a request could get, and whether there's cause for it.
pub type Refusals = List<(Text, Bool)>

pub fn Books.booking_refusals(self, rep: Text, restaurant: Text) -> Refusals {
  [
    ("409 inactive", not @restaurants[restaurant].profile.is_active),
    ("409 already_booked", @booked().any((_, visit) => visit.restaurant == restaurant)),
    ("409 board_full", @booked().count((_, visit) => visit.rep == rep) == 8),
  ]
}

pub fn Books.opening_refusals(
  self,
  visit_id: Text,
  label: Label,
  at: Moment,
  now: Moment,
) -> Refusals {
  (visit, then) = (@visits[visit_id], @before_opening(label.wine, at))
  place = @restaurants[visit.restaurant]
  [
    ("409 visit_ended", visit.ended_at is not none),
    ("400 bad_time", at < visit.booked_at or at > now),
    ("409 not_on_sale", @cost(label) is none),
    ("409 decided", (place.declined + place.ordered).has(label)),
    ("409 not_needed", not then.is_needed(then.visits[visit_id], label.wine, at)),
  ]
}

fn Books.holder(self, bottle: Text, at: Moment) -> Text {
  @handovers.last_where(it => it.bottle == bottle and it.at <= at)?.to else @bottles[bottle].opener
}

pub fn Books.pour_refusals(
  self,
  visit: Visit,
  id: Text,
  ml: Int,
  at: Moment,
  now: Moment,
) -> Refusals {
  bottle = @bottles[id]
  [
    ("409 visit_ended", visit.ended_at is not none),
    ("404 not_found", bottle.rep != visit.rep),
    ("400 bad_time", at < visit.booked_at or at < bottle.opened_at or at > now),
    ("400 bad_time", @holder(id, at) != visit.rep),
    ("409 spoiled", at >= @spoils_at(bottle)),
    ("409 declined", @restaurants[visit.restaurant].declined.has(bottle.label)),
    ("409 too_much", ml > bottle.left()),
  ]
}

// A discard is by whoever has the bottle now, unless it's by the manager.
pub fn Books.discard_refusals(
  self,
  id: Text,
  by_manager: Bool,
  ml: Int,
  at: Moment,
  now: Moment,
) -> Refusals {
  bottle = @bottles[id]
  [
    ("400 bad_time", at < bottle.opened_at or at > now),
    ("400 bad_time", not by_manager and @holder(id, at) != bottle.rep),
    ("409 empty", bottle.left() == 0),
    ("409 too_much", ml > bottle.left()),
  ]
}

// A handover gets the first of these that applies. A giver of none is the manager.
pub fn Books.handover_refusals(
  self,
  bottle: Bottle,
  giver: Text?,
  to: Text,
  now: Moment,
) -> Refusals {
  [
    ("404 not_found", giver is some(rep) and rep != bottle.rep),
    ("409 same_rep", to == bottle.rep),
    ("409 empty", bottle.left() == 0),
    ("409 spoiled", now >= @spoils_at(bottle)),
    ("409 bag_full", @bottles.count((_, it) => it.rep == to and it.left() > 0) >= 200),
  ]
}

pub fn Books.report_refusals(self, visit: Visit, report: Report) -> Refusals {
  there = @visits.values().filter(it => it.restaurant == visit.restaurant)
  untasted = report.ordered().filter(label => not visit.tasted.has(label))
    + report.declined.filter(label => not there.any(it => it.tasted.has(label)))
  [
    ("409 visit_ended", visit.ended_at is not none),
    ("400 unknown_vintage", untasted.any(label => @cost(label) is none)),
  ]
}

pub data Figures {
  bottles_opened: Int,
  opened_ml: Int,
  poured_ml: Int,
  remaining_ml: Int,
  discarded_ml: Int,
  spoiled_ml: Int,
  waste_ml: Int,
  waste_percent: Percent?,
  waste_cost: Money,
  sample_cost: Money,
  visits: Int,
  follow_up_visits: Int,
  sales: Int,
  bottles_sold: Int,
  revenue: Money,
  sample_cost_per_sale: Money?,
}

pub Figures is Json

// What one line of a summary covers.
pub data Scope { from: Moment, to: Moment, wine: Text? = none, rep: Text? = none }

fn Scope.has(self, rep: Text, at: Moment) -> Bool { (@rep else rep) == rep and @from <= at < @to }
fn Scope.has_wine(self, wine: Text) -> Bool { (@wine else wine) == wine }

// The whole number that's nearest to `amount / parts`, or the even one of two.
fn nearest(amount: Int, parts: Int) -> Int {
  (low, high) = (amount / parts, amount / parts + 1)
  if (amount - low * parts, low % 2) < (high * parts - amount, high % 2) { low } else { high }
}

fn Books.wasted(self, bottle: Bottle, now: Moment) -> Int {
  if now < @spoils_at(bottle) { bottle.discarded } else { bottle.size - bottle.poured }
}

pub fn Books.figures(self, scope: Scope, now: Moment) -> Figures {
  var visits = 0, follow_up_visits = 0, sales = 0, orders = List<Order>()
  for _, visit in @visits {
    report = visit.report else continue
    labels = visit.tasted + report.ordered() + report.declined
    is_about = scope.wine is none or labels.any(label => scope.has_wine(label.wine))
    if is_about and visit.ended_at is some(at) and scope.has(visit.rep, at) {
      ordered = report.orders.filter(order => scope.has_wine(order.wine))
      visits += 1
      follow_up_visits += Int(visit.is_follow_up)
      sales += Int(not ordered.is_empty())
      orders += ordered
    }
  }

  bottles = @bottles.values()
    .filter(it => scope.has(it.opener, it.opened_at) and scope.has_wine(it.label.wine))
  (opened_ml, discarded_ml) = (bottles.sum(it => it.size), bottles.sum(it => it.discarded))
  (waste_ml, sample_cost) = (bottles.sum(it => @wasted(it, now)), bottles.sum(it => it.cost))
  Figures {
    bottles_opened: bottles.size,
    opened_ml,
    poured_ml: bottles.sum(it => it.poured),
    remaining_ml: bottles.sum(it => it.left()),
    discarded_ml,
    spoiled_ml: waste_ml - discarded_ml,
    waste_ml,
    waste_percent: if opened_ml > 0 {
      Percent.units(nearest(1_000 * waste_ml, opened_ml))
    } else {
      none
    },
    waste_cost: Money.units(bottles.sum(it => nearest(it.cost.units * @wasted(it, now), it.size))),
    sample_cost,
    visits,
    follow_up_visits,
    sales,
    bottles_sold: orders.sum(order => order.bottles),
    revenue: orders.sum(order => order.amount),
    sample_cost_per_sale: if sales > 0 {
      Money.units(nearest(sample_cost.units, sales))
    } else {
      none
    },
  }
}
