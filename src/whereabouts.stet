// Where a representative is, before the first call on their board.
import ./area { AreaKey }
import ./hours
import ./itinerary { Position }
import ./state { State }
import ./terms

fn area_of(state: State, restaurant_id: Str) -> AreaKey? {
  state.restaurants.read(restaurant_id, it => area.key(it.profile.area))
    else panic("no restaurant is ever removed")
}

// Where today's reports leave a representative. The newest booking is usually the last to be
// reported, so starting there saves looking up most of the restaurants.
pub fn position(state: State, rep: Str, now: Moment) -> Position {
  claim terms.is_start(state, rep, now, result)

  var last_report_at: Moment? = none, placed: (Moment, AreaKey)? = none
  today = (rep, hours.start_of_day(now))
  for row in state.visits.all_with_key(it => it.reported, today).reversed() {
    invariant every id: Text {
      if terms.reported_today(state, id, rep, now) is some(at) and not _rest.rows_left().has(id) {
        last_report_at is some(last)
          and at <= last
          and (terms.area_visited(state, id) is none
            or (placed is some((latest, _)) and at <= latest))
      }
    }

    invariant if placed is some((latest, key)) {
      any id: Text {
        terms.reported_today(state, id, rep, now) == latest and terms.area_visited(state, id) == key
      }
    }

    (restaurant_id, reported_at) = row.read(visit => (visit.restaurant, visit.reported_at()))
    at = reported_at else panic("the index only has reported visits")
    last_report_at = max(last_report_at else at, at)
    if placed is some((later, _)) and later >= at { continue }
    if area_of(state, restaurant_id) is some(key) { placed = (at, key) }
  }

  itinerary.start(now, placed?.1, last_report_at)
}
