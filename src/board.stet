// The order of a representative's booked visits, and how each is expected to go.
import ./bags
import ./itinerary { Timing }
import ./planner { Call, Day }
import ./pour_log
import ./state { State }
import ./terms
import ./visit { Visit }
import ./whereabouts

pub fn start_day(state: State, rep: Str, now: Moment) -> Day {
  claim result.rep == rep and terms.is_forecast(result, state, now)
  claim result.position == whereabouts.position(state, rep, now)

  Day { rep, bag: bags.bag_of(state, rep), position: whereabouts.position(state, rep, now) }
}

pub fn timing_of(state: State, day: Day, id: Str, visit: Visit) -> Timing {
  profile = state.restaurant(visit.restaurant).profile
  day.position.timing(itinerary.stop_at(profile, pour_log.has_pour(state, id)))
}

// Finds which of these booked visits goes next. Those under way come before the rest, and ties go
// to the first in the list.
pub fn next_visit(state: State, day: Day, visits: [(Text, Visit)]) -> Size? {
  visits.find_where(((id, _)) => pour_log.has_pour(state, id))
    else visits.find_min_by(((id, visit)) => timing_of(state, day, id, visit).turn())
}

// Plays a booked visit forward, and returns how it's expected to go.
pub fn play_visit(state: State, edit day: Day, id: Str, visit: Visit) -> Call {
  claim day.rep == old day.rep
  claim every pick in result.lineup.from_open { result.begins_at < pick.spoils_at }
  claim state.restaurants.row(visit.restaurant) is some(restaurant)
    and (old day.position).can_make(terms.stop_for(state, id, restaurant), result.begins_at)
    and day.position
      == (old day.position).after(terms.stop_for(state, id, restaurant), result.begins_at)

  claim every now: Moment {
    if terms.is_forecast(old day, state, now) {
      terms.is_forecast(day, state, now)
        and now <= result.begins_at
        and state.restaurants.row(visit.restaurant) is some(restaurant)
        and terms.is_safe(state, result.lineup, day.rep, restaurant, result.begins_at)
    }
  }

  claim if terms.has_every_wine(old day.bag, state)
      and terms.has_all_bottles_of(old day.bag, state, day.rep) {
    state.restaurants.row(visit.restaurant) is some(restaurant)
      and every label in result.lineup.to_open {
        not terms.has_usable(state, label.wine, day.rep, restaurant, result.begins_at)
      }
  }

  day.make_call(state.restaurant(visit.restaurant), pour_log.wines_poured_at(state, id))
}
