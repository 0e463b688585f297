// Booking visits, and gathering what their lineups depend on from the stored rows.
import error
import server/saved_state { Tx }
import ./bottle { Pour }
import ./lineup { Bag, Lineup, Sample, Shelf }
import ./state { list_key, State }
import ./visit { max_booked, Ending, Visit }
import ./wine { WineYear }

pub fn bag(state: State, rep: Str) -> Bag {
  var shelves = Bag()
  for row in state.wines.all() { shelves[row.key()] = Shelf { wine: row.value() } }
  for row in state.bottles.all_with_key(it => it.list, list_key(rep, "unfinished")) {
    bottle = row.value()
    shelves[bottle.label.wine].samples.push(Sample { id: row.key(), bottle })
  }

  shelves
}

pub fn pours_at(state: State, visit_id: Str) -> List<Pour> {
  state.pours.all_with_key(it => it.visit, visit_id).values()
}

// The vintages that have been poured at a visit.
pub fn tasted_at(state: State, visit_id: Str) -> List<WineYear> {
  Set.of(pours_at(state, visit_id).map(pour => state.bottle(pour.bottle).label)).keys()
}

pub fn wines_poured_at(state: State, visit_id: Str) -> List<Text> {
  Set.of(tasted_at(state, visit_id).map<Text>(label => label.wine)).keys()
}

// What's left to pour at a booked visit, if it's made at that time.
pub fn lineup_for(state: State, id: Str, visit: Visit, at: Moment) -> Lineup {
  lineup.choose(
    bag(state, visit.rep),
    state.restaurant(visit.restaurant),
    wines_poured_at(state, id),
    at,
  )
}

// A representative's booked visits, in the order that they were booked.
pub fn booked(state: State, rep: Str) -> List<(Text, Visit)> {
  state.visits.all_with_key(it => it.list, list_key(rep, "booked")).to_list()
}

pub fn is_booked(state: State, restaurant_id: Str) -> Bool {
  state.visits.count_by(it => it.booked_restaurant, restaurant_id) > 0
}

// Books a visit for whoever is making the change, and returns its id.
pub fn book(edit state: State, edit tx: Tx, restaurant_id: Str) -> Text {
  restaurant = error.found(state.restaurants.get(restaurant_id))
  if not restaurant.profile.is_active {
    fail error.conflict("that restaurant isn't called on any more", code: "inactive")
  }

  if is_booked(state, restaurant_id) {
    fail error.conflict("a visit to that restaurant is already booked", code: "already_booked")
  }

  if booked(state, tx.user_id).size >= max_booked {
    fail error.conflict("report or cancel a visit first", code: "board_full")
  }

  id = tx.new_id()
  state.visits.insert(id, Visit { rep: tx.user_id, restaurant: restaurant_id, booked_at: tx.now })
  id
}

pub fn cancel(edit state: State, id: Str, visit: Visit, now: Moment) {
  state.visits.put(id, Visit { ..visit, ending: Ending { at: now } })
}
