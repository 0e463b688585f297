// Adding up bottles and visits into waste and sample cost per sale.
import json { Json }
import ./bottle { Bottle }
import ./fields { Rand }
import ./lineup
import ./report { Order }
import ./wine { Wine }

pub type Tally {
  pub readonly bottles_opened: Int = 0,
  pub readonly opened_ml: Int = 0,
  pub readonly poured_ml: Int = 0,
  pub readonly remaining_ml: Int = 0,
  pub readonly discarded_ml: Int = 0,
  pub readonly spoiled_ml: Int = 0,  // the part of what remains that's past its keeping time
  pub readonly sample_cost: Rand = 0,
  pub readonly waste_cost: Rand = 0,
  pub readonly visits: Int = 0,
  pub readonly follow_up_visits: Int = 0,
  pub readonly sales: Int = 0,
  pub readonly bottles_sold: Int = 0,
  pub readonly revenue: Rand = 0,
}
  claim @poured_ml + @remaining_ml + @discarded_ml == @opened_ml
  // Waste is never more than what was opened, in milliliters or in rand.
  claim 0 <= @poured_ml and 0 <= @discarded_ml and 0 <= @spoiled_ml <= @remaining_ml
  claim 0 <= @waste_cost <= @sample_cost
  claim 0 <= @sales <= @visits and 0 <= @follow_up_visits <= @visits

pub Tally is Json

// A tally's counts, so that a claim can speak of all of them at once. Money is in cents.
pub type Count =
  | bottles_opened
  | opened_ml
  | poured_ml
  | remaining_ml
  | discarded_ml
  | spoiled_ml
  | sample_cost
  | waste_cost
  | visits
  | follow_up_visits
  | sales
  | bottles_sold
  | revenue

pub spec fn Tally.count(self, count: Count) -> Int {
  match count {
    :bottles_opened => @bottles_opened
    :opened_ml => @opened_ml
    :poured_ml => @poured_ml
    :remaining_ml => @remaining_ml
    :discarded_ml => @discarded_ml
    :spoiled_ml => @spoiled_ml
    :sample_cost => @sample_cost.units
    :waste_cost => @waste_cost.units
    :visits => @visits
    :follow_up_visits => @follow_up_visits
    :sales => @sales
    :bottles_sold => @bottles_sold
    :revenue => @revenue.units
  }
}

// What one bottle adds to a count.
pub spec fn Count.of_bottle(self, bottle: Bottle, wine: Wine, now: Moment) -> Int {
  spoiled = if lineup.is_within_keeping_time(bottle, wine, now) { 0 } else { bottle.remaining_ml }
  match self {
    :bottles_opened => 1
    :opened_ml => bottle.size_ml
    :poured_ml => bottle.poured_ml
    :remaining_ml => bottle.remaining_ml
    :discarded_ml => bottle.discarded_ml
    :spoiled_ml => spoiled
    :sample_cost => bottle.cost.units
    :waste_cost => rounded(bottle.cost.units * (bottle.discarded_ml + spoiled), bottle.size_ml)
    :visits | :follow_up_visits | :sales | :bottles_sold | :revenue => 0
  }
}

// What one reported visit adds to a count.
pub spec fn Count.of_visit(self, is_follow_up: Bool, orders: [Order]) -> Int {
  match self {
    :visits => 1
    :follow_up_visits => Int(is_follow_up)
    :sales => Int(orders.size > 0)
    :bottles_sold => orders.sum(order => order.bottles)
    :revenue => orders.sum(order => order.amount.units)
    else => 0
  }
}

// The whole number that's nearest to `amount / parts`. A tie goes to the even one.
spec fn rounded(amount: Int, parts: Int) -> Int {
  if parts <= 0 { return 0 }
  (whole, rest) = (amount / parts, amount % parts)
  if 2 * rest > parts or (2 * rest == parts and whole % 2 == 1) { whole + 1 } else { whole }
}

pub fn Tally.new() -> Tally { Tally {} }

// A spoiled bottle counts as waste at once, so that leaving it in the car doesn't hide it.
pub fn Tally.add_bottle(edit self, bottle: Bottle, wine: Wine, now: Moment) {
  claim every count: Count {
    @count(count) == (old self).count(count) + count.of_bottle(bottle, wine, now)
  }

  spoiled_ml = if bottle.condition(wine, now) is :spoiled { bottle.remaining_ml } else { 0 }
  waste_cost = Rand(bottle.cost)
      .mul_div(bottle.discarded_ml + spoiled_ml, bottle.size_ml, :half_even)
    else panic("waste costs no more than its bottle")

  @bottles_opened += 1
  @opened_ml += bottle.size_ml
  @poured_ml += bottle.poured_ml
  @remaining_ml += bottle.remaining_ml
  @discarded_ml += bottle.discarded_ml
  @spoiled_ml += spoiled_ml
  @sample_cost += bottle.cost
  @waste_cost += waste_cost
}

// A visit with any orders is one sale.
pub fn Tally.add_visit(edit self, is_follow_up: Bool, orders: [Order]) {
  claim every count: Count {
    @count(count) == (old self).count(count) + count.of_visit(is_follow_up, orders)
  }

  @visits += 1
  if is_follow_up { @follow_up_visits += 1 }
  if not orders.is_empty() { @sales += 1 }
  for order in orders {
    @bottles_sold += order.bottles
    @revenue += order.amount
  }
}

pub fn Tally.waste_ml(self) -> Int {
  // It's all that was opened, apart from what was tasted and what's still good.
  claim result == @opened_ml - @poured_ml - (@remaining_ml - @spoiled_ml)

  @discarded_ml + @spoiled_ml
}

pub type Percent = Decimal(1)

// Returns none if nothing was opened.
pub fn Tally.waste_percent(self) -> Percent? {
  claim (result is none) == (@opened_ml == 0)
  claim if result is some(percent) {
    percent.units == rounded(1_000 * (@discarded_ml + @spoiled_ml), @opened_ml)
      and 0 <= percent <= 100
  }

  if @opened_ml == 0 {
    none
  } else {
    Percent.from_ratio(100 * @waste_ml(), @opened_ml, :half_even)
  }
}

// Returns none if there were no sales.
pub fn Tally.sample_cost_per_sale(self) -> Rand? {
  claim (result is none) == (@sales == 0)
  claim if result is some(cost) { cost.units == rounded(@sample_cost.units, @sales) }

  // Spread over the sales, it accounts for the whole sample cost, to within half a cent for each.
  claim if result is some(cost) {
    -@sales <= 2 * (cost.units * @sales - @sample_cost.units) <= @sales
  }

  if @sales == 0 { none } else { @sample_cost.div(@sales, :half_even) }
}

// Once a bottle has spoiled, all that wasn't tasted is waste, whether or not anyone discards it.
pub proof fn waste_cannot_be_hidden(bottle: Bottle, wine: Wine, now: Moment) {
  require not lineup.is_within_keeping_time(bottle, wine, now)

  claim Count.discarded_ml.of_bottle(bottle, wine, now)
      + Count.spoiled_ml.of_bottle(bottle, wine, now)
    == bottle.size_ml - bottle.poured_ml
  claim if bottle.poured_ml == 0 {
    Count.waste_cost.of_bottle(bottle, wine, now) == bottle.cost.units
  }
}
