// Judging an opening that's recorded late, by the bottles that its representative had at the time
// that it gives, and what they held then.
import ./bags
import ./bottle { Discard, Pour }
import ./custody
import ./lineup { Bag, Sample }
import ./pour_log
import ./state { State }
import ./terms
import ./visit { Visit }

fn poured_since(state: State, bottle_id: Str, at: Moment) -> Int {
  claim result == terms.poured_since(state.pours.contents(), bottle_id, at)

  var total = 0
  spec var left = state.pours.contents()
  for row in state.pours.all_with_key(it => it.bottle, bottle_id) {
    invariant every id: Text {
      _rest.rows_left().get(id)
        == if left.get(id)?.bottle == bottle_id { left.get(id) } else { none }
    }

    invariant total + terms.poured_since(left, bottle_id, at)
      == terms.poured_since(state.pours.contents(), bottle_id, at)

    proof one_pour_less(left, row.key(), bottle_id, at)
    spec left = left.without(row.key())

    pour = row.value()
    if pour.at > at { total += pour.ml }
  }

  proof no_pours_left(left, bottle_id, at)
  total
}

proof fn one_pour_less(pours: SpecMap<Text, Pour>, id: Text, bottle_id: Str, at: Moment) {
  claim if pours.get(id) is some(pour) and pour.bottle == bottle_id {
    terms.poured_since(pours, bottle_id, at)
      == terms.poured_since(pours.without(id), bottle_id, at)
        + if at < pour.at { Int(pour.ml) } else { 0 }
  }
}

proof fn no_pours_left(pours: SpecMap<Text, Pour>, bottle_id: Str, at: Moment) {
  require every id: Text { pours.get(id)?.bottle != bottle_id }
  claim terms.poured_since(pours, bottle_id, at) == 0
}

// Faulty wine was never fit to pour, so it counts as gone whenever it was discarded.
fn discarded_since(state: State, bottle_id: Str, at: Moment) -> Int {
  claim result == terms.discarded_since(state.discards.contents(), bottle_id, at)

  var total = 0
  spec var left = state.discards.contents()
  for row in state.discards.all_with_key(it => it.bottle, bottle_id) {
    invariant every id: Text {
      _rest.rows_left().get(id)
        == if left.get(id)?.bottle == bottle_id { left.get(id) } else { none }
    }

    invariant total + terms.discarded_since(left, bottle_id, at)
      == terms.discarded_since(state.discards.contents(), bottle_id, at)

    proof one_discard_less(left, row.key(), bottle_id, at)
    spec left = left.without(row.key())

    discard = row.value()
    if discard.at > at and discard.reason is not :faulty { total += discard.ml }
  }

  proof no_discards_left(left, bottle_id, at)
  total
}

proof fn one_discard_less(discards: SpecMap<Text, Discard>, id: Text, bottle_id: Str, at: Moment) {
  claim if discards.get(id) is some(discard) and discard.bottle == bottle_id {
    terms.discarded_since(discards, bottle_id, at)
      == terms.discarded_since(discards.without(id), bottle_id, at)
        + if at < discard.at and discard.reason is not :faulty { Int(discard.ml) } else { 0 }
  }
}

proof fn no_discards_left(discards: SpecMap<Text, Discard>, bottle_id: Str, at: Moment) {
  require every id: Text { discards.get(id)?.bottle != bottle_id }
  claim terms.discarded_since(discards, bottle_id, at) == 0
}

// The bag that an opening of this wine at that time is judged by.
fn bag_at(state: State, rep: Str, wine_id: Str, at: Moment) -> Bag {
  claim terms.has_every_wine(result, state)
  claim every id: Text {
    if terms.had_bottle(state, rep, id, at) { is_put_back(result, state, id, wine_id, at) }
  }

  var shelves = bags.empty_bag(state)
  bottles = custody.bottles_of(state, rep, at)
  for done, (id, bottle) in bottles {
    invariant every (earlier, _) in bottles[..done] {
      is_put_back(shelves, state, earlier, wine_id, at)
    }

    edit shelf = shelves[bottle.label.wine]

    // Without this, sending an opening again with an earlier time would open a second bottle.
    is_made_needless =
      bottle.label.wine == wine_id and bottle.opened_at < at + 1h * shelf.wine.keeps_hours
    if at < bottle.spoils_at(shelf.wine) and (bottle.opened_at <= at or is_made_needless) {
      then = bottle.before_losing(poured_since(state, id, at), discarded_since(state, id, at))
      shelf.samples.push(Sample { id, bottle: then })
    }
  }

  shelves
}

// If this bottle bears on the opening, it's in the bag, with what it held then.
spec fn is_put_back(bag: Bag, state: State, id: Text, wine_id: Str, at: Moment) -> Bool {
  if state.bottles.row(id) is some(bottle) and terms.bears_on(state, bottle, wine_id, at) {
    bag.get(bottle.label.wine) is some(shelf) and any sample in shelf.samples {
      sample.bottle.origin() == bottle.origin()
        and sample.bottle.remaining_ml == terms.held_at(state, id, bottle, at)
    }
  }
}

fn wines_poured_as_of(state: State, visit_id: Str, at: Moment) -> List<Text> {
  claim every id: Text {
    if terms.has_poured_as_of(state, visit_id, id, at) { result.has(id) }
  }

  pours = pour_log.pours_at(state, visit_id).filter(pour => pour.at <= at)
  Set.of(pours.map<Text>(pour => state.bottle(pour.bottle).label.wine)).keys()
}

// Whether a visit needed a new bottle of this wine at that time.
pub fn needs_new_bottle_as_of(
  state: State,
  id: Str,
  visit: Visit,
  wine_id: Str,
  at: Moment,
) -> Bool {
  claim if result {
    state.restaurants.row(visit.restaurant) is some(place)
      and place.profile.wines.has(wine_id)
      and not terms.has_usable_as_of(state, wine_id, visit.rep, place, wine_id, at)
      and terms.places_taken_as_of(state, id, visit.rep, place, wine_id, at)
        < place.profile.lineup_size
  }

  restaurant = state.restaurant(visit.restaurant)
  (shelves, poured) = (bag_at(state, visit.rep, wine_id, at), wines_poured_as_of(state, id, at))
  prove every other in restaurant.profile.wines {
    if terms.has_usable_as_of(state, other, visit.rep, restaurant, wine_id, at) {
      shelves.get(other) is some(shelf) and lineup.has_usable(shelf, restaurant, at)
    }
  }

  lineup.may_open(shelves, restaurant, poured, wine_id, at)
}
