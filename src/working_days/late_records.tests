// Days of openings, pours and discards that are dated out of order.
import server/scenarios
import ./driver { check_days }
import ./steps { Amount, Choice, Reason, Rep, Step, When }

with scenarios

// Here the records are all for two wines at one visit, and are sent ten hours after its booking,
// before any bottle has spoiled.
type Record =
  | open(wine: FirstTwo, time: Soon?)
  | pour(bottle: FirstTwo, amount: Amount, time: Soon?)
  | discard(bottle: FirstTwo, amount: Amount?, reason: Reason, time: Soon?)

type FirstTwo = Int where 0 <= it <= 1
type Soon = Int where 0 <= it <= 3

fn dated(time: Soon?) -> When {
  if time is some(lateness) { :after(lateness) } else { :now }
}

fn Record.step(self) -> Step {
  match self {
    :open(wine, time) => :open(0, wine, 2025, dated(time))
    :pour(bottle, amount, time) => :pour(0, bottle, amount, dated(time))
    :discard(bottle, amount, reason, time) =>
      :discard(bottle, amount, reason, dated(time), by_manager: false)
  }
}

test "wine can be recorded in any order" (places: FirstTwo, records: [Record; 60]) {
  set_time_limit(5m)
  morning: List<Step> = [:change_restaurant(0, :places(places)), :book(0, 0), :wait(10)]
  check_days(morning + records.map(record => record.step()))
}

// Here each of them has a visit booked, and bottles go back and forth between records that are
// dated before, between and after the handovers.
type Exchange =
  | open(visit: FirstTwo, wine: FirstTwo, when: When)
  | pour(visit: FirstTwo, bottle: FirstTwo, amount: Amount, when: When)
  | discard(bottle: Choice, reason: Reason, when: When, by_manager: Bool)
  | hand_over(bottle: Choice, to: Rep)
  | wait

fn Exchange.step(self) -> Step {
  match self {
    :open(visit, wine, when) => :open(visit, 2 + wine, 2025, when)
    :pour(visit, bottle, amount, when) => :pour(visit, bottle, amount, when)
    :discard(bottle, reason, when, by_manager) => :discard(bottle, none, reason, when, by_manager)
    :hand_over(bottle, to) => :hand_over(bottle, :holder, to)
    :wait => :wait(2)
  }
}

test "late records are judged by who had each bottle" (
  places: FirstTwo,
  exchanges: [Exchange; 60],
) {
  set_time_limit(5m)
  morning: List<Step> = [
    :change_restaurant(0, :favors(2)),
    :change_restaurant(0, :places(places)),
    :book(0, 0),
    :book(1, 1),
    :wait(4),
  ]

  check_days(morning + exchanges.map(exchange => exchange.step()))
}

test "a late opening gains no place from a pour that came after it" {
  check_days([
    :change_restaurant(0, :places(0)),
    :book(0, 0),
    :book(1, 1),
    :open(0, 3, 2025, :now),
    :hand_over(0, :holder, 0),
    :pour(1, 0, :tasting, :now),
    :open(1, 3, 2025, :after(0)),
  ])
}
