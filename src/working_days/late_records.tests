// Days of openings, pours and discards that are dated out of order.
import server/scenarios
import ./driver { check_days }
import ./steps {
  Amount, Choice, Reason, Rep, Step, When, ann, bo, favors_12h, favors_96h, keeps_48h, keeps_96h,
  newest, second_newest,
}

with scenarios

// Here the records are all for two wines at one visit, and are sent ten hours after its booking,
// before any bottle has spoiled.
type Record =
  | open(wine: FirstTwo, time: Soon?)
  | pour(bottle: FirstTwo, amount: Amount, time: Soon?)
  | discard(bottle: FirstTwo, amount: Amount?, reason: Reason, time: Soon?)

type FirstTwo = Int where 0 <= it <= 1
type OneOrTwo = Int where 1 <= it <= 2
type Soon = Int where 0 <= it <= 3

fn dated(time: Soon?) -> When {
  if time is some(lateness) { :after(lateness) } else { :now }
}

fn Record.step(self) -> Step {
  match self {
    :open(wine, time) => :open(newest, wine, 2025, dated(time))
    :pour(bottle, amount, time) => :pour(newest, bottle, amount, dated(time))
    :discard(bottle, amount, reason, time) =>
      :discard(bottle, amount, reason, dated(time), by_manager: false)
  }
}

test "wine can be recorded in any order" (places: OneOrTwo, records: [Record; 60]) {
  set_time_limit(5m)
  morning: List<Step> = [
    :change_restaurant(favors_12h, :places(places)),
    :book(ann, favors_12h),
    :wait(10),
  ]
  check_days(morning + records.map(record => record.step()))
}

// Here each of them has a visit booked, and bottles go back and forth between records that are
// dated before, between and after the handovers.
type Exchange =
  | open(visit: FirstTwo, wine: FirstTwo, when: When)
  | pour(visit: FirstTwo, bottle: FirstTwo, amount: Amount, when: When)
  | discard(bottle: Choice, reason: Reason, when: When, by_manager: Bool)
  | hand_over(bottle: Choice, to: Rep)
  | wait

// No bottle of these spoils until it has had time to change hands.
const long_keepers: [Choice; 2] = [keeps_48h, keeps_96h]

fn Exchange.step(self) -> Step {
  match self {
    :open(visit, wine, when) => :open(visit, long_keepers[wine], 2025, when)
    :pour(visit, bottle, amount, when) => :pour(visit, bottle, amount, when)
    :discard(bottle, reason, when, by_manager) => :discard(bottle, none, reason, when, by_manager)
    :hand_over(bottle, to) => :hand_over(bottle, :holder, to)
    :wait => :wait(2)
  }
}

test "late records are judged by who had each bottle" (
  places: OneOrTwo,
  exchanges: [Exchange; 60],
) {
  set_time_limit(5m)
  morning: List<Step> = [
    :change_restaurant(favors_12h, :favors(keeps_48h)),
    :change_restaurant(favors_12h, :places(places)),
    :book(ann, favors_12h),
    :book(bo, favors_96h),
    :wait(4),
  ]

  check_days(morning + exchanges.map(exchange => exchange.step()))
}

// Ann's visit has one place, and Bo's bottle is only handed to her and poured there after the time
// that her opening gives. The place then belonged to a likelier wine, so the books refuse it.
test "a late opening gains no place from a pour that came after it" {
  (anns_visit, bos_visit) = (second_newest, newest)
  at_booking = When.after(0)
  check_days([
    :change_restaurant(favors_12h, :places(1)),
    :book(ann, favors_12h),
    :book(bo, favors_96h),
    :open(bos_visit, keeps_96h, 2025, :now),
    :hand_over(bottle: newest, giver: :holder, to: ann),
    :pour(anns_visit, bottle: newest, amount: :tasting, when: :now),
    :open(anns_visit, keeps_96h, 2025, at_booking),
  ])
}
