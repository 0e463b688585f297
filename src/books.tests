// The books that working_days.tests checks the server against. They're kept from the words of
// SPEC.md, README.md and NOTES.md, with none of the server's code.
import json { Json }

pub type Money = Decimal(2)
type Percent = Decimal(1)

pub data Label { wine: Text, year: Int }
pub Label is Json

pub data Cost { year: Int, bottle_cost: Money }

pub data Wine {
  name: Text,
  keeps_hours: Int,
  bottle_ml: Int,
  tasting_ml: Int,
  vintages: List<Cost>,
}

pub Wine is Json

pub data Profile { name: Text, wines: List<Text>, lineup_size: Int = 3, is_active: Bool = true }
pub Profile is Json

pub data Restaurant {
  profile: Profile,
  declined: List<Label> = [],
  ordered: List<Label> = [],
  has_follow_up: Bool = false,
  rests_until: Moment = Moment.epoch(),
}

pub data Bottle {
  rep: Text,
  label: Label,
  opened_at: Moment,
  size: Int,
  cost: Money,
  poured: Int = 0,
  discarded: Int = 0,
}

pub fn Bottle.left(self) -> Int { @size - @poured - @discarded }

pub data Order { wine: Text, year: Int, bottles: Int, amount: Money }

pub data Report { orders: List<Order>, declined: List<Label>, follow_up_at: Moment? }
pub Report is Json

pub fn Report.ordered(self) -> List<Label> {
  @orders.map(order => Label { wine: order.wine, year: order.year })
}

pub data Visit {
  rep: Text,
  restaurant: Text,
  booked_at: Moment,
  is_follow_up: Bool,
  tasted: List<Label> = [],
  ended_at: Moment? = none,
  report: Report? = none,
}

pub data Books {
  wines: Map<Text, Wine> = Map(),
  restaurants: Map<Text, Restaurant> = Map(),
  visits: Map<Text, Visit> = Map(),
  bottles: Map<Text, Bottle> = Map(),
}

pub fn Books.book(edit self, id: Text, rep: Text, restaurant: Text, booked_at: Moment) {
  is_follow_up = @restaurants[restaurant].has_follow_up
  @visits[id] = Visit { rep, restaurant, booked_at, is_follow_up }
}

// Returns none if the vintage isn't on sale.
fn Books.cost(self, label: Label) -> Money? {
  @wines[label.wine].vintages.first_where(vintage => vintage.year == label.year)?.bottle_cost
}

pub fn Books.open(edit self, id: Text, rep: Text, label: Label, opened_at: Moment) {
  cost = @cost(label) else panic("a vintage was opened that isn't on sale")
  @bottles[id] = Bottle { rep, label, opened_at, size: @wines[label.wine].bottle_ml, cost }
}

pub fn Books.pour(edit self, visit: Text, bottle: Text, ml: Int) {
  @bottles[bottle].poured += ml
  @visits[visit].tasted.push(@bottles[bottle].label)
}

pub fn Books.report(edit self, id: Text, report: Report, at: Moment) {
  edit visit = @visits[id]
  (visit.ended_at, visit.report) = (at, report)

  edit place = @restaurants[visit.restaurant]
  place.declined += report.declined
  place.ordered += report.ordered()
  is_deciding = visit.tasted.any(label => not (place.declined + place.ordered).has(label))
  place.has_follow_up = is_deciding or report.follow_up_at is not none
  place.rests_until = report.follow_up_at else (at + 24h * if is_deciding { 7 } else { 14 })
}

pub fn Books.spoils_at(self, bottle: Bottle) -> Moment {
  bottle.opened_at + 1h * @wines[bottle.label.wine].keeps_hours
}

fn Books.might_buy(self, visit: Visit, label: Label) -> Bool {
  place = @restaurants[visit.restaurant]
  place.profile.wines.has(label.wine)
    and @cost(label) is not none
    and not (place.declined + place.ordered).has(label)
}

pub fn Books.will_do(self, bottle: Bottle, visit: Visit, at: Moment) -> Bool {
  bottle.rep == visit.rep
    and at < @spoils_at(bottle)
    and bottle.left() >= @wines[bottle.label.wine].tasting_ml
    and @might_buy(visit, bottle.label)
}

pub data Figures {
  bottles_opened: Int,
  opened_ml: Int,
  poured_ml: Int,
  remaining_ml: Int,
  discarded_ml: Int,
  spoiled_ml: Int,
  waste_ml: Int,
  waste_percent: Percent?,
  waste_cost: Money,
  sample_cost: Money,
  visits: Int,
  follow_up_visits: Int,
  sales: Int,
  bottles_sold: Int,
  revenue: Money,
  sample_cost_per_sale: Money?,
}

pub Figures is Json

// What one line of a summary covers.
pub data Scope { from: Moment, to: Moment, wine: Text? = none, rep: Text? = none }

fn Scope.has(self, rep: Text, at: Moment) -> Bool { (@rep else rep) == rep and @from <= at < @to }
fn Scope.has_wine(self, wine: Text) -> Bool { (@wine else wine) == wine }

// The whole number that's nearest to `amount / parts`, or the even one of two.
fn nearest(amount: Int, parts: Int) -> Int {
  (low, high) = (amount / parts, amount / parts + 1)
  if (amount - low * parts, low % 2) < (high * parts - amount, high % 2) { low } else { high }
}

fn Books.wasted(self, bottle: Bottle, now: Moment) -> Int {
  if now < @spoils_at(bottle) { bottle.discarded } else { bottle.size - bottle.poured }
}

pub fn Books.figures(self, scope: Scope, now: Moment) -> Figures {
  var visits = 0, follow_up_visits = 0, sales = 0, orders = List<Order>()
  for _, visit in @visits {
    report = visit.report else continue
    labels = visit.tasted + report.ordered() + report.declined
    is_about = scope.wine is none or labels.any(label => scope.has_wine(label.wine))
    if is_about and visit.ended_at is some(at) and scope.has(visit.rep, at) {
      ordered = report.orders.filter(order => scope.has_wine(order.wine))
      visits += 1
      follow_up_visits += Int(visit.is_follow_up)
      sales += Int(not ordered.is_empty())
      orders += ordered
    }
  }

  bottles = @bottles.values()
    .filter(it => scope.has(it.rep, it.opened_at) and scope.has_wine(it.label.wine))
  (opened_ml, discarded_ml) = (bottles.sum(it => it.size), bottles.sum(it => it.discarded))
  (waste_ml, sample_cost) = (bottles.sum(it => @wasted(it, now)), bottles.sum(it => it.cost))
  Figures {
    bottles_opened: bottles.size,
    opened_ml,
    poured_ml: bottles.sum(it => it.poured),
    remaining_ml: bottles.sum(it => it.left()),
    discarded_ml,
    spoiled_ml: waste_ml - discarded_ml,
    waste_ml,
    waste_percent: if opened_ml > 0 {
      Percent.units(nearest(1_000 * waste_ml, opened_ml))
    } else {
      none
    },
    waste_cost: Money.units(bottles.sum(it => nearest(it.cost.units * @wasted(it, now), it.size))),
    sample_cost,
    visits,
    follow_up_visits,
    sales,
    bottles_sold: orders.sum(order => order.bottles),
    revenue: orders.sum(order => order.amount),
    sample_cost_per_sale: if sales > 0 {
      Money.units(nearest(sample_cost.units, sales))
    } else {
      none
    },
  }
}
