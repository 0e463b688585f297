// The lineup of one visit by itself, from the bag as it is now. An opening is judged by this,
// unless it's recorded late.
import ./bags
import ./lineup { Lineup }
import ./pour_log
import ./state { State }
import ./terms
import ./visit { Visit }

// What's left to pour at a booked visit, if it's made at that time.
pub fn lineup_for(state: State, id: Str, visit: Visit, at: Moment) -> Lineup {
  claim state.restaurants.row(visit.restaurant) is some(restaurant)
    and terms.is_safe(state, result, visit.rep, restaurant, at)

  // A wine that has a usable bottle isn't opened, and nor is any other until it has a place.
  claim every bottle_id: Text {
    if state.restaurants.row(visit.restaurant) is some(restaurant)
        and state.bottles.row(bottle_id) is some(bottle)
        and terms.is_usable(state, bottle, visit.rep, restaurant, at) {
      every label in result.to_open {
        label.wine != bottle.label.wine
          and (terms.has_poured(state, id, bottle.label.wine)
            or any pick in result.from_open { pick.sample.bottle.label.wine == bottle.label.wine })
      }
    }
  }

  // What's to be opened is wanted, on sale and undecided, and no wine has been poured already.
  claim every label in result.to_open {
    state.restaurants.row(visit.restaurant) is some(restaurant)
      and terms.might_buy(state, restaurant, label)
      and not terms.has_poured(state, id, label.wine)
  }

  claim every pick in result.from_open {
    not terms.has_poured(state, id, pick.sample.bottle.label.wine)
  }

  // No wine is named twice.
  claim every wine: Text {
    lineup.times_named(result.from_open, result.to_open, wine) <= 1
  }

  lineup.choose(
    bags.bag_of(state, visit.rep),
    state.restaurant(visit.restaurant),
    pour_log.wines_poured_at(state, id),
    at,
  )
}

// Whether a visit needs a new bottle of this wine.
pub fn needs_new_bottle(state: State, id: Str, visit: Visit, wine_id: Str, at: Moment) -> Bool {
  claim if result {
    state.restaurants.row(visit.restaurant) is some(place)
      and place.profile.wines.has(wine_id)
      and not terms.has_usable(state, wine_id, visit.rep, place, at)
      and terms.places_taken(state, id, visit.rep, place, wine_id, at) < place.profile.lineup_size
  }

  // It agrees with what the visit's lineup says to open.
  claim if lineup_for(state, id, visit, at) returns shown
      and shown.to_open.any(label => label.wine == wine_id) {
    result
  }

  restaurant = state.restaurant(visit.restaurant)
  (shelves, poured) = (bags.bag_of(state, visit.rep), pour_log.wines_poured_at(state, id))
  prove every other in restaurant.profile.wines {
    terms.has_usable(state, other, visit.rep, restaurant, at)
      == (shelves.get(other) is some(shelf) and lineup.has_usable(shelf, restaurant, at))
  }

  lineup.may_open(shelves, restaurant, poured, wine_id, at)
}
