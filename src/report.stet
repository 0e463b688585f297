// What a representative reports at the end of a visit, and what that means for the restaurant.
import json { Json }
import ./fields { Price }
import ./restaurant { FollowUp, Restaurant }
import ./wine { WineYear, Year }

// How long the board leaves a restaurant alone after a visit, unless the report names a time.
const time_to_decide = 24h * 7
const time_between_calls = 24h * 14

pub type BottleCount = Int where 1 <= it <= 100_000

// `amount` is for all of its bottles.
pub data Order { wine: Text, year: Year, bottles: BottleCount, amount: Price }

pub fn Order.label(self) -> WineYear { WineYear { wine: @wine, year: @year } }

pub type Orders = List<Order> where it.size <= 100
pub type Declines = List<WineYear> where it.size <= 100
pub type Note = Text where it.size <= 4_000

pub data Report {
  orders: Orders = [],
  declined: Declines = [],
  follow_up_at: Moment? = none,
  note: Note = "",
}

pub Report is Json

// Every vintage that's ordered or declined.
pub fn Report.labels(self) -> List<WineYear> { @orders.map(order => order.label()) + @declined }

// `tasted` has the vintages that were poured at the visit. If any is left undecided, that calls for
// a follow-up even if the report doesn't ask for one.
pub fn apply(
  edit restaurant: Restaurant,
  report: Report,
  tasted: [WineYear],
  rep: Str,
  now: Moment,
) {
  claim every label in report.declined { restaurant.declined.has(label) }
  claim every order in report.orders { restaurant.ordered.has(order.label()) }
  claim restaurant.declined.has_all(old restaurant.declined)

  restaurant.declined.extend(report.declined)
  for order in report.orders { restaurant.ordered.add(order.label()) }

  is_deciding = tasted.any(label => restaurant.is_undecided(label))
  follow_up_at = report.follow_up_at
    else if is_deciding { some(now + time_to_decide) } else { none }
  restaurant.follow_up = follow_up_at.map(due_at => FollowUp { due_at, promised_by: rep })
  restaurant.rests_until = follow_up_at else (now + time_between_calls)
}
