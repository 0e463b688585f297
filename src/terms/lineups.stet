// Which bottles will do at a restaurant, and when a new one is needed.
part of terms

pub spec fn is_on_sale(state: State, label: WineYear) -> Bool {
  state.wines.row(label.wine) is some(wine)
    and any vintage in wine.vintages { vintage.year == label.year }
}

// Whether the restaurant wants the wine, and the vintage is on sale and undecided there.
pub spec fn might_buy(state: State, restaurant: Restaurant, label: WineYear) -> Bool {
  restaurant.profile.wines.has(label.wine)
    and state.wines.row(label.wine) is some(wine)
    and lineup.might_buy(restaurant, wine, label)
}

// Whether this is the representative's bottle, and will do at the restaurant.
pub spec fn is_usable(
  state: State,
  bottle: Bottle,
  rep: Str,
  restaurant: Restaurant,
  at: Moment,
) -> Bool {
  bottle.rep == rep
    and restaurant.profile.wines.has(bottle.label.wine)
    and state.wines.row(bottle.label.wine) is some(wine)
    and lineup.will_do(bottle, wine, restaurant, at)
}

// Whether the representative has a bottle of that wine that will do at the restaurant.
pub spec fn has_usable(
  state: State,
  wine_id: Str,
  rep: Str,
  restaurant: Restaurant,
  at: Moment,
) -> Bool {
  any id: Text {
    state.bottles.row(id) is some(bottle)
      and bottle.label.wine == wine_id
      and is_usable(state, bottle, rep, restaurant, at)
  }
}

// No vintage in the lineup has been declined, and each stored bottle that it names is usable.
pub spec fn is_safe(
  state: State,
  chosen: Lineup,
  rep: Str,
  restaurant: Restaurant,
  at: Moment,
) -> Bool {
  (every label in chosen.to_open { not restaurant.declined.has(label) })
    and every pick in chosen.from_open {
      not restaurant.declined.has(pick.sample.bottle.label)
        and if pick.sample.id is some(id) {
          state.bottles.row(id) is some(bottle)
            and bottle.label == pick.sample.bottle.label
            and is_usable(state, bottle, rep, restaurant, at)
        }
    }
}

// The restaurant wants the wine and might buy the vintage, none of the representative's bottles of
// that wine is usable, and the other wines that are usable or have been poured leave it a place.
pub spec fn is_needed(
  state: State,
  visit_id: Str,
  visit: Visit,
  label: WineYear,
  at: Moment,
) -> Bool {
  state.restaurants.row(visit.restaurant) is some(restaurant)
    and might_buy(state, restaurant, label)
    and not has_usable(state, label.wine, visit.rep, restaurant, at)
    and places_taken(state, visit_id, visit.rep, restaurant, label.wine, at)
      < restaurant.profile.lineup_size
}

// How many of the other wanted wines have been poured at the visit, or have a usable bottle.
pub spec fn places_taken(
  state: State,
  visit_id: Str,
  rep: Str,
  restaurant: Restaurant,
  apart_from: Str,
  at: Moment,
) -> Int {
  restaurant.profile.wines.count(
    id => id != apart_from
      and (has_poured(state, visit_id, id) or has_usable(state, id, rep, restaurant, at))
  )
}
