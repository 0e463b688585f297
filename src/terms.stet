// The terms in which claims speak of the stored rows. They read the rows themselves, and use none
// of the indexes or the code that the routes do, except for `area.key` and `hours.start_of_day`.
import server/saved_state { Tx }
import ./area
import ./bottle { Bottle, Discard, Pour }
import ./hours
import ./itinerary { Position, Stop }
import ./lineup { Bag, Lineup, Sample }
import ./planner { Day }
import ./restaurant { Restaurant }
import ./state { manager_role, State }
import ./visit { Visit }
import ./wine { WineYear }

// There's a shelf for each wine, as the manager last described it.
pub spec fn has_every_wine(bag: Bag, state: State) -> Bool {
  every id: Text { bag.get(id)?.wine == state.wines.row(id) }
}

// Each sample is one of the representative's unfinished bottles, on its own wine's shelf.
pub spec fn has_only_bottles_of(bag: Bag, state: State, rep: Str) -> Bool {
  every wine_id, shelf in bag {
    every sample in shelf.samples {
      sample.id is some(id)
        and state.bottles.row(id) == sample.bottle
        and sample.bottle.rep == rep
        and sample.bottle.remaining_ml > 0
        and sample.bottle.label.wine == wine_id
    }
  }
}

pub spec fn has_all_bottles_of(bag: Bag, state: State, rep: Str) -> Bool {
  every id: Text {
    if state.bottles.row(id) is some(bottle) and bottle.rep == rep and bottle.remaining_ml > 0 {
      is_in(bag, Sample { id, bottle })
    }
  }
}

pub spec fn is_in(bag: Bag, sample: Sample) -> Bool {
  bag.get(sample.bottle.label.wine) is some(shelf) and shelf.samples.has(sample)
}

// However far a day is played forward, each stored bottle in its bag is its representative's, and
// is taken to be no fresher and no fuller than it is now.
pub spec fn is_forecast(day: Day, state: State, now: Moment) -> Bool {
  now <= day.position.free_at
    and now <= day.position.driven_at
    and has_every_wine(day.bag, state)
    and every wine_id, shelf in day.bag {
      every sample in shelf.samples {
        if sample.id is some(id) {
          state.bottles.row(id) is some(bottle)
            and bottle.rep == day.rep
            and bottle.label.wine == wine_id
            and bottle.origin() == sample.bottle.origin()
            and bottle.remaining_ml >= sample.bottle.remaining_ml
        }
      }
    }
}

pub spec fn has_tasted(state: State, visit_id: Str, label: WineYear) -> Bool {
  any id: Text {
    state.pours.row(id) is some(pour)
      and pour.visit == visit_id
      and state.bottles.row(pour.bottle)?.label == label
  }
}

// Whether anyone has poured it there, at any visit, however that ended.
pub spec fn has_ever_tasted(state: State, restaurant_id: Str, label: WineYear) -> Bool {
  any id: Text {
    state.visits.row(id) is some(visit)
      and visit.restaurant == restaurant_id
      and has_tasted(state, id, label)
  }
}

pub spec fn is_on_sale(state: State, label: WineYear) -> Bool {
  state.wines.row(label.wine) is some(wine)
    and any vintage in wine.vintages { vintage.year == label.year }
}

pub spec fn has_poured(state: State, visit_id: Str, wine_id: Str) -> Bool {
  any label: WineYear { label.wine == wine_id and has_tasted(state, visit_id, label) }
}

// Whether the restaurant wants the wine, and the vintage is on sale and undecided there.
pub spec fn might_buy(state: State, restaurant: Restaurant, label: WineYear) -> Bool {
  restaurant.profile.wines.has(label.wine)
    and state.wines.row(label.wine) is some(wine)
    and lineup.might_buy(restaurant, wine, label)
}

// Whether this is the representative's bottle, and will do at the restaurant.
pub spec fn is_usable(
  state: State,
  bottle: Bottle,
  rep: Str,
  restaurant: Restaurant,
  at: Moment,
) -> Bool {
  bottle.rep == rep
    and restaurant.profile.wines.has(bottle.label.wine)
    and state.wines.row(bottle.label.wine) is some(wine)
    and lineup.will_do(bottle, wine, restaurant, at)
}

// No vintage in the lineup has been declined, and each stored bottle that it names is usable.
pub spec fn is_safe(
  state: State,
  chosen: Lineup,
  rep: Str,
  restaurant: Restaurant,
  at: Moment,
) -> Bool {
  (every label in chosen.to_open { not restaurant.declined.has(label) })
    and every pick in chosen.from_open {
      not restaurant.declined.has(pick.sample.bottle.label)
        and if pick.sample.id is some(id) {
          state.bottles.row(id) is some(bottle)
            and bottle.label == pick.sample.bottle.label
            and is_usable(state, bottle, rep, restaurant, at)
        }
    }
}

pub spec fn has_usable(
  state: State,
  wine_id: Str,
  rep: Str,
  restaurant: Restaurant,
  at: Moment,
) -> Bool {
  any id: Text {
    state.bottles.row(id) is some(bottle)
      and bottle.label.wine == wine_id
      and is_usable(state, bottle, rep, restaurant, at)
  }
}

// The restaurant wants the wine and might buy the vintage, none of the representative's bottles of
// that wine is usable, and the other wines that are usable or have been poured leave it a place.
pub spec fn is_needed(
  state: State,
  visit_id: Str,
  visit: Visit,
  label: WineYear,
  at: Moment,
) -> Bool {
  state.restaurants.row(visit.restaurant) is some(restaurant)
    and might_buy(state, restaurant, label)
    and not has_usable(state, label.wine, visit.rep, restaurant, at)
    and places_taken(state, visit_id, visit.rep, restaurant, label.wine, at)
      < restaurant.profile.lineup_size
}

pub spec fn places_taken(
  state: State,
  visit_id: Str,
  rep: Str,
  restaurant: Restaurant,
  apart_from: Str,
  at: Moment,
) -> Int {
  restaurant.profile.wines.count(
    id => id != apart_from
      and (has_poured(state, visit_id, id) or has_usable(state, id, rep, restaurant, at))
  )
}

// How much of a bottle these pours took after that time.
pub spec fn poured_since(pours: SpecMap<Text, Pour>, bottle_id: Str, at: Moment) -> Int {
  pours.entry_list().sum(row => if row.value.bottle == bottle_id and at < row.value.at {
    Int(row.value.ml)
  } else {
    0
  })
}

// How much of a bottle these discards took after that time. Faulty wine was never fit to pour, so
// it's left out.
pub spec fn discarded_since(discards: SpecMap<Text, Discard>, bottle_id: Str, at: Moment) -> Int {
  discards.entry_list().sum(row => {
    if row.value.bottle == bottle_id and at < row.value.at and row.value.reason is not :faulty {
      Int(row.value.ml)
    } else {
      0
    }
  })
}

// How much that was fit to pour a bottle held at that time.
pub spec fn held_at(state: State, id: Str, bottle: Bottle, at: Moment) -> Int {
  bottle.remaining_ml
    + poured_since(state.pours.contents(), id, at)
    + discarded_since(state.discards.contents(), id, at)
}

// Whether a bottle has a bearing on opening this wine at that time. Either it was open and within
// its keeping time, or it's the same wine, and was opened before the new bottle would have spoiled.
pub spec fn bears_on(state: State, bottle: Bottle, opening: Str, at: Moment) -> Bool {
  state.wines.row(bottle.label.wine) is some(wine)
    and lineup.is_within_keeping_time(bottle, wine, at)
    and (bottle.opened_at <= at
      or (bottle.label.wine == opening and bottle.opened_at < at + 1h * wine.keeps_hours))
}

// Whether the representative had the bottle at that time. Until its first handover, it's its
// opener's.
pub spec fn had_bottle(state: State, rep: Str, id: Str, at: Moment) -> Bool {
  (state.bottles.row(id) is some(bottle)
      and bottle.rep == rep
      and if bottle.received_at is some(since) { since <= at })
    or any key: Text {
      state.handovers.row(key) is some(handover)
        and handover.bottle == id
        and handover.from == rep
        and at < handover.at
        and if handover.received_at is some(since) { since <= at }
    }
}

// Like `has_usable`, but for those of them that the representative had at the time, with what they
// held then.
pub spec fn has_usable_as_of(
  state: State,
  wine_id: Str,
  rep: Str,
  restaurant: Restaurant,
  opening: Str,
  at: Moment,
) -> Bool {
  any id: Text {
    state.bottles.row(id) is some(bottle)
      and had_bottle(state, rep, id, at)
      and bottle.label.wine == wine_id
      and bears_on(state, bottle, opening, at)
      and state.wines.row(wine_id) is some(wine)
      and lineup.might_buy(restaurant, wine, bottle.label)
      and held_at(state, id, bottle, at) >= wine.tasting_ml
  }
}

pub spec fn has_poured_as_of(state: State, visit_id: Str, wine_id: Str, at: Moment) -> Bool {
  any id: Text {
    state.pours.row(id) is some(pour)
      and pour.visit == visit_id
      and pour.at <= at
      and state.bottles.row(pour.bottle) is some(bottle)
      and bottle.label.wine == wine_id
  }
}

// Like `is_needed`, for an opening that's recorded late.
pub spec fn is_needed_as_of(
  state: State,
  visit_id: Str,
  visit: Visit,
  label: WineYear,
  at: Moment,
) -> Bool {
  state.restaurants.row(visit.restaurant) is some(restaurant)
    and might_buy(state, restaurant, label)
    and not has_usable_as_of(state, label.wine, visit.rep, restaurant, label.wine, at)
    and places_taken_as_of(state, visit_id, visit.rep, restaurant, label.wine, at)
      < restaurant.profile.lineup_size
}

pub spec fn places_taken_as_of(
  state: State,
  visit_id: Str,
  rep: Str,
  restaurant: Restaurant,
  opening: Str,
  at: Moment,
) -> Int {
  restaurant.profile.wines.count(
    id => id != opening
      and (has_poured_as_of(state, visit_id, id, at)
        or has_usable_as_of(state, id, rep, restaurant, opening, at))
  )
}

// The bottle is the representative's and was at the time, was open and within its keeping time, and
// is of a vintage that the restaurant hasn't declined.
pub spec fn may_pour(state: State, visit: Visit, pour: Pour) -> Bool {
  state.bottles.row(pour.bottle) is some(bottle)
    and bottle.rep == visit.rep
    and had_bottle(state, visit.rep, pour.bottle, pour.at)
    and bottle.opened_at <= pour.at
    and state.wines.row(bottle.label.wine) is some(wine)
    and lineup.is_within_keeping_time(bottle, wine, pour.at)
    and state.restaurants.row(visit.restaurant) is some(restaurant)
    and not restaurant.declined.has(bottle.label)
}

// Whether the change's user may record something as having happened at this visit at that time.
spec fn may_record(tx: Tx, visit: Visit, at: Moment) -> Bool {
  visit.rep == tx.user_id
    and visit.ending is none
    and (at == tx.now or visit.booked_at <= at <= tx.now)
}

// Each bottle that a change adds is needed at one of its representative's booked visits.
pub spec fn opens_only_when_needed(before: State, after: State, tx: Tx) -> Bool {
  every id: Text {
    if before.bottles.row(id) is none and after.bottles.row(id) is some(bottle) {
      any visit_id: Text {
        before.visits.row(visit_id) is some(visit)
          and bottle.opened_by() == bottle.rep == visit.rep
          and bottle.received_at is none
          and may_record(tx, visit, bottle.opened_at)
          and if bottle.opened_at < tx.now {
            is_needed_as_of(before, visit_id, visit, bottle.label, bottle.opened_at)
          } else {
            is_needed(before, visit_id, visit, bottle.label, bottle.opened_at)
          }
      }
    }
  }
}

// Each pour that a change adds is one that may be poured at its visit.
pub spec fn pours_only_what_it_may(before: State, after: State, tx: Tx) -> Bool {
  every id: Text {
    if before.pours.row(id) is none and after.pours.row(id) is some(pour) {
      before.visits.row(pour.visit) is some(visit)
        and may_record(tx, visit, pour.at)
        and may_pour(before, visit, pour)
    }
  }
}

// Each discard that a change adds is for now, or for a time since its bottle was opened. Unless
// it's a manager's, the change's user has the bottle, and had it then.
pub spec fn discards_only_what_it_may(before: State, after: State, tx: Tx) -> Bool {
  every id: Text {
    if before.discards.row(id) is none and after.discards.row(id) is some(discard) {
      before.bottles.row(discard.bottle) is some(bottle)
        and (discard.at == tx.now or bottle.opened_at <= discard.at <= tx.now)
        and (tx.role >= manager_role
          or (bottle.rep == tx.user_id
            and had_bottle(before, tx.user_id, discard.bottle, discard.at)))
    }
  }
}

// No change alters who had a bottle at any earlier time, so giving one away can't excuse an
// opening, and being given one can't forbid it.
pub spec fn remembers_who_had_bottles(before: State, after: State, tx: Tx) -> Bool {
  every id: Text, rep: Text, at: Moment {
    if before.bottles.row(id) is not none and at < tx.now {
      had_bottle(after, rep, id, at) == had_bottle(before, rep, id, at)
    }
  }
}

// When a change saves a report, its declines and orders reach the restaurant, where lineups look.
pub spec fn records_decisions(before: State, after: State) -> Bool {
  every id: Text {
    if before.visits.row(id)?.ending is none
        and after.visits.row(id) is some(visit)
        and visit.ending?.report is some(report) {
      after.restaurants.row(visit.restaurant) is some(restaurant)
        and report.declined.all(label => restaurant.declined.has(label))
        and report.orders.all(order => restaurant.ordered.has(WineYear {
          wine: order.wine,
          year: order.year,
        }))
    }
  }
}

pub spec fn has_pour(state: State, visit_id: Str) -> Bool {
  any id: Text { state.pours.row(id) is some(pour) and pour.visit == visit_id }
}

pub spec fn is_booked_by(state: State, visit_id: Str, rep: Str) -> Bool {
  state.visits.row(visit_id) is some(visit) and visit.rep == rep and visit.ending is none
}

// The representative has a visit under way in that area.
pub spec fn is_pouring_in(state: State, rep: Str, place: area.AreaKey) -> Bool {
  any id: Text {
    is_booked_by(state, id, rep) and has_pour(state, id) and area_visited(state, id) == place
  }
}

spec fn is_active(state: State, restaurant_id: Str) -> Bool {
  state.restaurants.row(restaurant_id) is some(restaurant) and restaurant.profile.is_active
}

// The visit sends someone to an inactive restaurant, with no pour there to report.
spec fn is_wasted_trip(state: State, id: Str) -> Bool {
  state.visits.row(id) is some(visit)
    and visit.ending is none
    and not is_active(state, visit.restaurant)
    and not has_pour(state, id)
}

// No change makes such a visit, whether by booking it or by closing its restaurant.
pub spec fn adds_no_wasted_trip(before: State, after: State) -> Bool {
  every id: Text {
    if is_wasted_trip(after, id) { is_wasted_trip(before, id) }
  }
}

// A change that closes a restaurant leaves a visit there as it was, if it has a pour.
pub spec fn closing_spares_poured_visits(before: State, after: State) -> Bool {
  every id: Text {
    if before.visits.row(id) is some(visit)
        and has_pour(before, id)
        and is_active(before, visit.restaurant)
        and not is_active(after, visit.restaurant) {
      after.visits.row(id) == visit
    }
  }
}

// The restaurant has no area, or the representative has none, or it's in one of theirs.
pub spec fn is_in_territory(state: State, rep: Str, restaurant_id: Str) -> Bool {
  state.restaurants.row(restaurant_id) is some(restaurant)
    and if state.territories.row(rep) is some(territory) and not territory.areas.is_empty() {
      area.key(restaurant.profile.area) is none
        or any name in territory.areas { area.key(name) == area.key(restaurant.profile.area) }
    }
}

// When the representative reported that visit, if they did so today.
pub spec fn reported_today(state: State, id: Str, rep: Str, now: Moment) -> Moment? {
  if state.visits.row(id) is some(visit)
      and visit.rep == rep
      and visit.ending is some(ending)
      and ending.report is not none
      and hours.start_of_day(ending.at) == hours.start_of_day(now) {
    ending.at
  } else {
    none
  }
}

pub spec fn area_visited(state: State, id: Str) -> area.AreaKey? {
  visit = state.visits.row(id) else return none
  restaurant = state.restaurants.row(visit.restaurant) else return none
  area.key(restaurant.profile.area)
}

// The representative is in the area of today's latest report that has one, if any does, and no
// drive ends within an hour of any of today's reports.
pub spec fn is_start(state: State, rep: Str, now: Moment, start: Position) -> Bool {
  start.free_at == now
    and now <= start.driven_at
    and (every id: Text {
      if reported_today(state, id, rep, now) is some(at) {
        at + 1h <= start.driven_at and (start.area is not none or area_visited(state, id) is none)
      }
    })
    and (start.area is none or any latest: Text {
      reported_today(state, latest, rep, now) is some(latest_at)
        and area_visited(state, latest) == start.area
        and every id: Text {
          if reported_today(state, id, rep, now) is some(at) and at > latest_at {
            area_visited(state, id) is none
          }
        }
    })
}

// What the time of a visit's call depends on.
pub spec fn stop_for(state: State, visit_id: Str, restaurant: Restaurant) -> Stop {
  Stop {
    area: area.key(restaurant.profile.area),
    hours: restaurant.profile.hours,
    has_pour: has_pour(state, visit_id),
  }
}
