// Where a representative is and may be sent, and what the time of a call depends on.
part of terms

// The restaurant has no area, or the representative has none, or it's in one of theirs.
pub spec fn is_in_territory(state: State, rep: Str, restaurant_id: Str) -> Bool {
  state.restaurants.row(restaurant_id) is some(restaurant)
    and if state.territories.row(rep) is some(territory) and not territory.areas.is_empty() {
      area.key(restaurant.profile.area) is none
        or any name in territory.areas { area.key(name) == area.key(restaurant.profile.area) }
    }
}

pub spec fn area_visited(state: State, id: Str) -> area.AreaKey? {
  visit = state.visits.row(id) else return none
  restaurant = state.restaurants.row(visit.restaurant) else return none
  area.key(restaurant.profile.area)
}

// The representative has a visit under way in that area.
pub spec fn is_pouring_in(state: State, rep: Str, place: area.AreaKey) -> Bool {
  any id: Text {
    is_booked_by(state, id, rep) and has_pour(state, id) and area_visited(state, id) == place
  }
}

// When the representative reported that visit, if they did so today.
pub spec fn reported_today(state: State, id: Str, rep: Str, now: Moment) -> Moment? {
  if state.visits.row(id) is some(visit)
      and visit.rep == rep
      and visit.ending is some(ending)
      and ending.report is not none
      and hours.start_of_day(ending.at) == hours.start_of_day(now) {
    ending.at
  } else {
    none
  }
}

// The representative is in the area of today's latest report that has one, if any does, and no
// drive ends within an hour of any of today's reports.
pub spec fn is_start(state: State, rep: Str, now: Moment, start: Position) -> Bool {
  start.free_at == now
    and now <= start.driven_at
    and (every id: Text {
      if reported_today(state, id, rep, now) is some(at) {
        at + 1h <= start.driven_at and (start.area is not none or area_visited(state, id) is none)
      }
    })
    and (start.area is none or any latest: Text {
      reported_today(state, latest, rep, now) is some(latest_at)
        and area_visited(state, latest) == start.area
        and every id: Text {
          if reported_today(state, id, rep, now) is some(at) and at > latest_at {
            area_visited(state, id) is none
          }
        }
    })
}

// What the time of a visit's call depends on.
pub spec fn stop_for(state: State, visit_id: Str, restaurant: Restaurant) -> Stop {
  Stop {
    area: area.key(restaurant.profile.area),
    hours: restaurant.profile.hours,
    has_pour: has_pour(state, visit_id),
  }
}
