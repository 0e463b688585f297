// Choosing and booking the calls that a representative asks for. planner.stet compares them.
import server/saved_state { Tx }
import ./area
import ./board { Walk }
import ./booking
import ./hours
import ./itinerary { Stop }
import ./planner { Day, Prospect }
import ./state { State }
import ./terms

// A restaurant that the board may choose.
data Candidate { id: Text, stop: Stop }

fn candidates(state: State, rep: Str, now: Moment) -> List<Candidate> {
  claim every it in result { terms.is_in_territory(state, rep, it.id) }

  covered = state.areas_of(rep).map(name => area.key(name))
  var found = List<Candidate>()
  for row in state.restaurants.all() {
    if booking.is_booked(state, row.key()) or not row.read(place => place.is_ready(now)) {
      continue
    }

    stop = row.read(place => itinerary.stop_at(place.profile, has_pour: false))
    if area.is_covered(stop.area, covered) { found.push(Candidate { id: row.key(), stop }) }
  }

  found
}

// Returns none if none of them is worth a call.
fn best_prospect(state: State, day: Day, unbooked: [Candidate]) -> Prospect? {
  claim if result is some(chosen) {
    any it in unbooked { it.id == chosen.restaurant_id }
  }

  // Each is read in place, since their declines and orders can outgrow a request's memory.
  planner.best(unbooked.filter_map(it => {
    state.restaurants.read(it.id, place => day.prospect(it.id, place, day.position.timing(it.stop)))
      else panic("no restaurant is ever removed")
  }))
}

// Walks on through the booked visits until it's the turn of a restaurant that isn't booked, and
// returns its id. Returns none if none is worth a call.
fn next_call(state: State, edit walk: Walk, unbooked: [Candidate]) -> Text? {
  claim if result is some(chosen) {
    any it in unbooked { it.id == chosen }
  }

  while walk.next_timing(state) is some(timing) {
    if not timing.is_within_reach {
      prospect = try best_prospect(state, walk.day, unbooked)
      if prospect.timing.turn() < timing.turn() { return prospect.restaurant_id }
    }

    _ = walk.advance(state)
  }

  best_prospect(state, walk.day, unbooked)?.restaurant_id
}

// The day on which a representative's board expects each of their visits, by the visit's id.
fn expected_days(state: State, rep: Str, now: Moment) -> Map<Text, Moment> {
  Map.of(board.entries(state, rep, now), it => (it.id, hours.start_of_day(it.call.begins_at)))
}

// Whether their board expects any of these visits on a later day than the one that it's given.
fn puts_off(state: State, rep: Str, now: Moment, planned: Map<Text, Moment>) -> Bool {
  if planned.is_empty() { return false }

  days = expected_days(state, rep, now)
  planned.any((id, day) => days[id] > day)
}

// Books the best calls for whoever is making the change, until they have `count`, none is left, or
// the next would put a visit that they already had off to a later day.
pub fn fill(edit state: State, edit tx: Tx, count: Int) {
  // Nobody is sent outside their areas.
  claim every id: Text {
    if (old state).visits.row(id) is none and state.visits.row(id) is some(visit) {
      terms.is_in_territory(old state, visit.rep, visit.restaurant)
    }
  }

  // No visit that they already had is put off to a later day.
  claim not puts_off(state, tx.user_id, tx.now, expected_days(old state, tx.user_id, tx.now))

  room = count - booking.booked(state, tx.user_id).size
  if room <= 0 { return }

  planned = expected_days(state, tx.user_id, tx.now)
  var walk = board.start(state, tx.user_id, tx.now)
  var unbooked = candidates(state, tx.user_id, tx.now)
  for _ in 0..room {
    invariant every it in unbooked { terms.is_in_territory(old state, tx.user_id, it.id) }

    id = next_call(state, edit walk, unbooked) else return

    // Each call is tried on a copy, so that it's judged by the very board that the reply would
    // show, and needs no undoing. The copy is cheap however many rows are saved: with 200,000
    // visits and 200 restaurants, a whole request for 8 calls took about 1 ms.
    var with_call = copy state
    _ = booking.book(edit with_call, edit tx, id)
    if puts_off(with_call, tx.user_id, tx.now, planned) { return }

    state = with_call
    unbooked.retain(other => other.id != id)
    _ = walk.day.make_call(state.restaurant(id), [])
  }
}
