// How things stood at an earlier time, for judging what's recorded late.
part of terms

// Whether the representative had the bottle at that time. Until its first handover, it's its
// opener's.
pub spec fn had_bottle(state: State, rep: Str, id: Str, at: Moment) -> Bool {
  (state.bottles.row(id) is some(bottle)
      and bottle.rep == rep
      and if bottle.received_at is some(since) { since <= at })
    or any key: Text {
      state.handovers.row(key) is some(handover)
        and handover.bottle == id
        and handover.from == rep
        and at < handover.at
        and if handover.received_at is some(since) { since <= at }
    }
}

// How much of a bottle these pours took after that time.
pub spec fn poured_since(pours: SpecMap<Text, Pour>, bottle_id: Str, at: Moment) -> Int {
  pours.entry_list().sum(row => if row.value.bottle == bottle_id and at < row.value.at {
    Int(row.value.ml)
  } else {
    0
  })
}

// How much of a bottle these discards took after that time. Faulty wine was never fit to pour, so
// it's left out.
pub spec fn discarded_since(discards: SpecMap<Text, Discard>, bottle_id: Str, at: Moment) -> Int {
  discards.entry_list().sum(row => {
    if row.value.bottle == bottle_id and at < row.value.at and row.value.reason is not :faulty {
      Int(row.value.ml)
    } else {
      0
    }
  })
}

// How much that was fit to pour a bottle held at that time.
pub spec fn held_at(state: State, id: Str, bottle: Bottle, at: Moment) -> Int {
  bottle.remaining_ml
    + poured_since(state.pours.contents(), id, at)
    + discarded_since(state.discards.contents(), id, at)
}

// Whether a bottle has a bearing on opening this wine at that time. Either it was open and within
// its keeping time, or it's the same wine, and was opened before the new bottle would have spoiled.
pub spec fn bears_on(state: State, bottle: Bottle, opening: Str, at: Moment) -> Bool {
  state.wines.row(bottle.label.wine) is some(wine)
    and lineup.is_within_keeping_time(bottle, wine, at)
    and (bottle.opened_at <= at
      or (bottle.label.wine == opening and bottle.opened_at < at + 1h * wine.keeps_hours))
}

// Like `has_usable`, but for those of them that the representative had at the time, with what they
// held then.
pub spec fn has_usable_as_of(
  state: State,
  wine_id: Str,
  rep: Str,
  restaurant: Restaurant,
  opening: Str,
  at: Moment,
) -> Bool {
  any id: Text {
    state.bottles.row(id) is some(bottle)
      and had_bottle(state, rep, id, at)
      and bottle.label.wine == wine_id
      and bears_on(state, bottle, opening, at)
      and state.wines.row(wine_id) is some(wine)
      and lineup.might_buy(restaurant, wine, bottle.label)
      and held_at(state, id, bottle, at) >= wine.tasting_ml
  }
}

// Like `has_poured`, but only for the pours up to that time.
pub spec fn has_poured_as_of(state: State, visit_id: Str, wine_id: Str, at: Moment) -> Bool {
  any id: Text {
    state.pours.row(id) is some(pour)
      and pour.visit == visit_id
      and pour.at <= at
      and state.bottles.row(pour.bottle) is some(bottle)
      and bottle.label.wine == wine_id
  }
}

// Like `is_needed`, for an opening that's recorded late.
pub spec fn is_needed_as_of(
  state: State,
  visit_id: Str,
  visit: Visit,
  label: WineYear,
  at: Moment,
) -> Bool {
  state.restaurants.row(visit.restaurant) is some(restaurant)
    and might_buy(state, restaurant, label)
    and not has_usable_as_of(state, label.wine, visit.rep, restaurant, label.wine, at)
    and places_taken_as_of(state, visit_id, visit.rep, restaurant, label.wine, at)
      < restaurant.profile.lineup_size
}

// Like `places_taken`, for an opening that's recorded late.
pub spec fn places_taken_as_of(
  state: State,
  visit_id: Str,
  rep: Str,
  restaurant: Restaurant,
  opening: Str,
  at: Moment,
) -> Int {
  restaurant.profile.wines.count(
    id => id != opening
      and (has_poured_as_of(state, visit_id, id, at)
        or has_usable_as_of(state, id, rep, restaurant, opening, at))
  )
}
