// Booking visits, and ordering them on a board.
import error
import server/saved_state { Tx }
import ./area { AreaKey }
import ./bags
import ./hours
import ./itinerary { Position, Stop, Timing }
import ./planner { Call, Day, Prospect }
import ./pour_log
import ./state { list_key, State }
import ./terms
import ./visit { max_booked, Ending, Visit }

// Without this, the restaurant that was just canceled would be the next one chosen.
const rest_after_canceling = 24h

// A representative's booked visits, in the order that they were booked.
pub fn booked(state: State, rep: Str) -> List<(Text, Visit)> {
  claim every (id, visit) in result {
    state.visits.row(id) == visit and visit.ending is none and (visit.rep == rep or rep.is_empty())
  }

  claim every id: Text {
    if terms.is_booked_by(state, id, rep) {
      any (listed, _) in result { listed == id }
    }
  }

  state.visits.all_with_key(it => it.list, list_key(rep, "booked")).to_list()
}

fn is_booked(state: State, restaurant_id: Str) -> Bool {
  state.visits.count_by(it => it.booked_restaurant, restaurant_id) > 0
}

// Books a visit for whoever is making the change, and returns its id.
pub fn book(edit state: State, edit tx: Tx, restaurant_id: Str) -> Text {
  restaurant = error.found(state.restaurants.get(restaurant_id))
  if not restaurant.profile.is_active {
    fail error.conflict("that restaurant isn't called on any more", code: "inactive")
  }

  if is_booked(state, restaurant_id) {
    fail error.conflict("a visit to that restaurant is already booked", code: "already_booked")
  }

  if booked(state, tx.user_id).size >= max_booked {
    fail error.conflict("report or cancel a visit first", code: "board_full")
  }

  id = tx.new_id()
  state.visits.insert(id, Visit {
    rep: tx.user_id,
    restaurant: restaurant_id,
    booked_at: tx.now,
    is_follow_up: restaurant.follow_up is not none,
  })

  id
}

fn area_of(state: State, restaurant_id: Str) -> AreaKey? {
  state.restaurants.read(restaurant_id, it => area.key(it.profile.area))
    else panic("no restaurant is ever removed")
}

// Where today's reports leave a representative. The newest booking is usually the last to be
// reported, so starting there saves looking up most of the restaurants.
pub fn position(state: State, rep: Str, now: Moment) -> Position {
  claim terms.is_start(state, rep, now, result)

  var last_report_at: Moment? = none, placed: (Moment, AreaKey)? = none
  today = (rep, hours.start_of_day(now))
  for row in state.visits.all_with_key(it => it.reported, today).reversed() {
    invariant every id: Text {
      if terms.reported_today(state, id, rep, now) is some(at) and not _rest.rows_left().has(id) {
        last_report_at is some(last)
          and at <= last
          and (terms.area_visited(state, id) is none
            or (placed is some((latest, _)) and at <= latest))
      }
    }

    invariant if placed is some((latest, key)) {
      any id: Text {
        terms.reported_today(state, id, rep, now) == latest and terms.area_visited(state, id) == key
      }
    }

    (restaurant_id, reported_at) = row.read(visit => (visit.restaurant, visit.reported_at()))
    at = reported_at else panic("the index only has reported visits")
    last_report_at = max(last_report_at else at, at)
    if placed is some((later, _)) and later >= at { continue }
    if area_of(state, restaurant_id) is some(key) { placed = (at, key) }
  }

  itinerary.start(now, placed?.1, last_report_at)
}

pub fn start_day(state: State, rep: Str, now: Moment) -> Day {
  claim result.rep == rep and terms.is_forecast(result, state, now)
  claim result.position == position(state, rep, now)

  Day { rep, bag: bags.bag_of(state, rep), position: position(state, rep, now) }
}

fn timing_of(state: State, day: Day, id: Str, visit: Visit) -> Timing {
  profile = state.restaurant(visit.restaurant).profile
  day.position.timing(itinerary.stop_at(profile, pour_log.has_pour(state, id)))
}

// Finds which of these booked visits goes next. Those under way come before the rest, and ties go
// to the first in the list.
pub fn next_visit(state: State, day: Day, visits: [(Text, Visit)]) -> Size? {
  visits.find_where(((id, _)) => pour_log.has_pour(state, id))
    else visits.find_min_by(((id, visit)) => timing_of(state, day, id, visit).turn())
}

// Plays a booked visit forward, and returns how it's expected to go.
pub fn play_visit(state: State, edit day: Day, id: Str, visit: Visit) -> Call {
  claim day.rep == old day.rep
  claim every pick in result.lineup.from_open { result.begins_at < pick.spoils_at }
  claim state.restaurants.row(visit.restaurant) is some(restaurant)
    and (old day.position).can_make(terms.stop_for(state, id, restaurant), result.begins_at)
    and day.position
      == (old day.position).after(terms.stop_for(state, id, restaurant), result.begins_at)

  claim every now: Moment {
    if terms.is_forecast(old day, state, now) {
      terms.is_forecast(day, state, now)
        and now <= result.begins_at
        and state.restaurants.row(visit.restaurant) is some(restaurant)
        and terms.is_safe(state, result.lineup, day.rep, restaurant, result.begins_at)
    }
  }

  claim if terms.has_every_wine(old day.bag, state)
      and terms.has_all_bottles_of(old day.bag, state, day.rep) {
    state.restaurants.row(visit.restaurant) is some(restaurant)
      and every label in result.lineup.to_open {
        not terms.has_usable(state, label.wine, day.rep, restaurant, result.begins_at)
      }
  }

  day.make_call(state.restaurant(visit.restaurant), pour_log.wines_poured_at(state, id))
}

// A restaurant that the board may choose.
data Candidate { id: Text, stop: Stop }

fn candidates(state: State, rep: Str, now: Moment) -> List<Candidate> {
  claim every it in result { terms.is_in_territory(state, rep, it.id) }

  covered = state.areas_of(rep).map(name => area.key(name))
  var found = List<Candidate>()
  for row in state.restaurants.all() {
    if is_booked(state, row.key()) or not row.read(place => place.is_ready(now)) { continue }

    stop = row.read(place => itinerary.stop_at(place.profile, has_pour: false))
    if area.is_covered(stop.area, covered) { found.push(Candidate { id: row.key(), stop }) }
  }

  found
}

// Returns none if none of them is worth a call.
fn best_prospect(state: State, day: Day, unbooked: [Candidate]) -> Prospect? {
  claim if result is some(chosen) {
    any it in unbooked { it.id == chosen.restaurant_id }
  }

  // Each is read in place, since their declines and orders can outgrow a request's memory.
  planner.best(unbooked.filter_map(it => {
    state.restaurants.read(it.id, place => day.prospect(it.id, place, day.position.timing(it.stop)))
      else panic("no restaurant is ever removed")
  }))
}

// Plays the `waiting` visits forward until it's the turn of a restaurant that isn't booked, and
// returns its id. Returns none if none is worth a call.
fn next_call(
  state: State,
  edit day: Day,
  edit waiting: List<(Text, Visit)>,
  unbooked: [Candidate],
) -> Text? {
  claim if result is some(chosen) {
    any it in unbooked { it.id == chosen }
  }

  while next_visit(state, day, waiting) is some(place) {
    (id, visit) = waiting[place]
    timing = timing_of(state, day, id, visit)
    if not timing.is_within_reach {
      prospect = try best_prospect(state, day, unbooked)
      if prospect.timing.turn() < timing.turn() { return prospect.restaurant_id }
    }

    _ = play_visit(state, edit day, id, visit)
    _ = waiting.remove(place)
  }

  best_prospect(state, day, unbooked)?.restaurant_id
}

// The day on which a representative's board expects each of their visits, by the visit's id.
fn expected_days(state: State, rep: Str, now: Moment) -> Map<Text, Moment> {
  var day = start_day(state, rep, now), waiting = booked(state, rep), days = Map<Text, Moment>()
  while next_visit(state, day, waiting) is some(place) {
    (id, visit) = waiting.remove(place)
    days[id] = hours.start_of_day(play_visit(state, edit day, id, visit).begins_at)
  }

  days
}

// Whether their board expects any of these visits on a later day than the one that it's given.
fn puts_off(state: State, rep: Str, now: Moment, planned: Map<Text, Moment>) -> Bool {
  if planned.is_empty() { return false }

  days = expected_days(state, rep, now)
  planned.any((id, day) => days[id] > day)
}

// Books the best calls for whoever is making the change, until they have `count`, none is left, or
// the next would put a visit that they already had off to a later day.
pub fn fill(edit state: State, edit tx: Tx, count: Int) {
  // Nobody is sent outside their areas.
  claim every id: Text {
    if (old state).visits.row(id) is none and state.visits.row(id) is some(visit) {
      terms.is_in_territory(old state, visit.rep, visit.restaurant)
    }
  }

  // No visit that they already had is put off to a later day.
  claim not puts_off(state, tx.user_id, tx.now, expected_days(old state, tx.user_id, tx.now))

  var waiting = booked(state, tx.user_id)
  room = count - waiting.size
  if room <= 0 { return }

  planned = expected_days(state, tx.user_id, tx.now)
  var day = start_day(state, tx.user_id, tx.now), unbooked = candidates(state, tx.user_id, tx.now)
  for _ in 0..room {
    invariant every it in unbooked { terms.is_in_territory(old state, tx.user_id, it.id) }

    id = next_call(state, edit day, edit waiting, unbooked) else return
    var with_call = copy state
    _ = book(edit with_call, edit tx, id)
    if puts_off(with_call, tx.user_id, tx.now, planned) { return }

    state = with_call
    unbooked.retain(other => other.id != id)
    _ = day.make_call(state.restaurant(id), [])
  }
}

pub fn cancel(edit state: State, id: Str, visit: Visit, now: Moment) {
  state.visits.put(id, Visit { ..visit, ending: Ending { at: now } })

  var restaurant = state.restaurant(visit.restaurant)
  restaurant.rests_until = max(restaurant.rests_until else now, now + rest_after_canceling)
  state.restaurants.put(visit.restaurant, restaurant)
}

// Cancels a restaurant's booked visit, unless it has a pour and so still needs its report.
pub fn cancel_unless_poured(edit state: State, restaurant_id: Str, now: Moment) {
  (id, visit) = state.visits.find(it => it.booked_restaurant, restaurant_id) else return
  if not pour_log.has_pour(state, id) { cancel(edit state, id, visit, now) }
}
