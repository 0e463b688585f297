// Booking visits, and canceling them.
import error
import server/saved_state { Tx }
import ./pour_log
import ./state { list_key, State }
import ./terms
import ./visit { max_booked, Ending, Visit }

// Without this, the restaurant that was just canceled would be the next one chosen.
const rest_after_canceling = 24h

// A representative's booked visits, in the order that they were booked.
pub fn booked(state: State, rep: Str) -> List<(Text, Visit)> {
  claim every (id, visit) in result {
    state.visits.row(id) == visit and visit.ending is none and (visit.rep == rep or rep.is_empty())
  }

  claim every id: Text {
    if terms.is_booked_by(state, id, rep) {
      any (listed, _) in result { listed == id }
    }
  }

  state.visits.all_with_key(it => it.list, list_key(rep, "booked")).to_list()
}

pub fn is_booked(state: State, restaurant_id: Str) -> Bool {
  state.visits.count_by(it => it.booked_restaurant, restaurant_id) > 0
}

// Books a visit for whoever is making the change, and returns its id.
pub fn book(edit state: State, edit tx: Tx, restaurant_id: Str) -> Text {
  restaurant = error.found(state.restaurants.get(restaurant_id))
  if not restaurant.profile.is_active {
    fail error.conflict("that restaurant isn't called on any more", code: "inactive")
  }

  if is_booked(state, restaurant_id) {
    fail error.conflict("a visit to that restaurant is already booked", code: "already_booked")
  }

  if booked(state, tx.user_id).size >= max_booked {
    fail error.conflict("report or cancel a visit first", code: "board_full")
  }

  id = tx.new_id()
  state.visits.insert(id, Visit {
    rep: tx.user_id,
    restaurant: restaurant_id,
    booked_at: tx.now,
    is_follow_up: restaurant.follow_up is not none,
  })

  id
}

pub fn cancel(edit state: State, id: Str, visit: Visit, now: Moment) {
  state.visits.put(id, Visit { ..visit, ending: Ending { at: now } })

  var restaurant = state.restaurant(visit.restaurant)
  restaurant.rests_until = max(restaurant.rests_until else now, now + rest_after_canceling)
  state.restaurants.put(visit.restaurant, restaurant)
}

// Cancels a restaurant's booked visit, unless it has a pour and so still needs its report.
pub fn cancel_unless_poured(edit state: State, restaurant_id: Str, now: Moment) {
  (id, visit) = state.visits.find(it => it.booked_restaurant, restaurant_id) else return
  if not pour_log.has_pour(state, id) { cancel(edit state, id, visit, now) }
}
