// Adding up bottles and visits into waste and sample cost per sale.
import json { Json }
import ./bottle { Bottle }
import ./fields { Rand }
import ./report { Order }
import ./wine { Wine }

pub type Tally {
  pub readonly bottles_opened: Int = 0,
  pub readonly opened_ml: Int = 0,
  pub readonly poured_ml: Int = 0,
  pub readonly remaining_ml: Int = 0,
  pub readonly discarded_ml: Int = 0,
  pub readonly spoiled_ml: Int = 0,  // the part of what remains that's past its keeping time
  pub readonly sample_cost: Rand = 0,
  pub readonly waste_cost: Rand = 0,
  pub readonly visits: Int = 0,
  pub readonly follow_up_visits: Int = 0,
  pub readonly sales: Int = 0,
  pub readonly bottles_sold: Int = 0,
  pub readonly revenue: Rand = 0,
}
  claim @poured_ml + @remaining_ml + @discarded_ml == @opened_ml

pub Tally is Json

pub fn Tally.new() -> Tally { Tally {} }

// A spoiled bottle counts as waste at once, so that leaving it in the car doesn't hide it.
pub fn Tally.add_bottle(edit self, bottle: Bottle, wine: Wine, now: Moment) {
  spoiled_ml = if bottle.condition(wine, now) is :spoiled { bottle.remaining_ml } else { 0 }
  waste_cost = Rand(bottle.cost)
      .mul_div(bottle.discarded_ml + spoiled_ml, bottle.size_ml, :half_even)
    else panic("waste costs no more than its bottle")

  @bottles_opened += 1
  @opened_ml += bottle.size_ml
  @poured_ml += bottle.poured_ml
  @remaining_ml += bottle.remaining_ml
  @discarded_ml += bottle.discarded_ml
  @spoiled_ml += spoiled_ml
  @sample_cost += bottle.cost
  @waste_cost += waste_cost
}

// A visit with any orders is one sale.
pub fn Tally.add_visit(edit self, is_follow_up: Bool, orders: [Order]) {
  @visits += 1
  if is_follow_up { @follow_up_visits += 1 }
  if not orders.is_empty() { @sales += 1 }
  for order in orders {
    @bottles_sold += order.bottles
    @revenue += order.amount
  }
}

pub fn Tally.waste_ml(self) -> Int { @discarded_ml + @spoiled_ml }

pub type Percent = Decimal(1)

// Returns none if nothing was opened.
pub fn Tally.waste_percent(self) -> Percent? {
  if @opened_ml == 0 {
    none
  } else {
    Percent.from_ratio(100 * @waste_ml(), @opened_ml, :half_even)
  }
}

// Returns none if there were no sales.
pub fn Tally.sample_cost_per_sale(self) -> Rand? {
  if @sales == 0 { none } else { @sample_cost.div(@sales, :half_even) }
}
