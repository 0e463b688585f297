// A representative's board: the order of their booked visits, and how each is expected to go.
import ./area { AreaKey }
import ./bags
import ./booking
import ./itinerary { Position, Timing }
import ./planner { Call, Day }
import ./pour_log
import ./state { State }
import ./terms
import ./visit { Visit }
import ./whereabouts

// One visit on a board.
pub data Entry { id: Text, visit: Visit, call: Call }

// A day that's being played forward, one booked visit at a time. Showing a board and choosing its
// calls both take this walk, so they agree on the order and the times.
pub data Walk {
  day: Day,
  waiting: List<(Text, Visit)>,  // in the order that they were booked
}

pub fn start(state: State, rep: Str, now: Moment) -> Walk {
  claim result.day.rep == rep and terms.is_forecast(result.day, state, now)
  claim result.day.position == whereabouts.position(state, rep, now)

  position = whereabouts.position(state, rep, now)
  Walk {
    day: Day { rep, bag: bags.bag_of(state, rep), position },
    waiting: booking.booked(state, rep),
  }
}

fn timing_of(state: State, day: Day, id: Str, visit: Visit) -> Timing {
  profile = state.restaurant(visit.restaurant).profile
  day.position.timing(itinerary.stop_at(profile, pour_log.has_pour(state, id)))
}

// Finds which of the waiting visits goes next. Those under way come before the rest, and ties go to
// the earliest booked.
fn Walk.find_next(self, state: State) -> Size? {
  @waiting.find_where(((id, _)) => pour_log.has_pour(state, id))
    else @waiting.find_min_by(((id, visit)) => timing_of(state, @day, id, visit).turn())
}

// How the next visit would be timed. Returns none if none is waiting.
pub fn Walk.next_timing(self, state: State) -> Timing? {
  (id, visit) = @waiting[try @find_next(state)]
  timing_of(state, @day, id, visit)
}

// Moves on past the next visit, and returns it. Returns none if none is waiting.
pub fn Walk.advance(edit self, state: State) -> Entry? {
  (id, visit) = @waiting.remove(try @find_next(state))
  Entry { id, visit, call: play_visit(state, edit @day, id, visit) }
}

// Plays a booked visit forward, and returns how it's expected to go.
fn play_visit(state: State, edit day: Day, id: Str, visit: Visit) -> Call {
  claim day.rep == old day.rep
  claim every pick in result.lineup.from_open { result.begins_at < pick.spoils_at }
  claim state.restaurants.row(visit.restaurant) is some(restaurant)
    and (old day.position).can_make(terms.stop_for(state, id, restaurant), result.begins_at)
    and day.position
      == (old day.position).after(terms.stop_for(state, id, restaurant), result.begins_at)

  claim every now: Moment {
    if terms.is_forecast(old day, state, now) {
      terms.is_forecast(day, state, now)
        and now <= result.begins_at
        and state.restaurants.row(visit.restaurant) is some(restaurant)
        and terms.is_safe(state, result.lineup, day.rep, restaurant, result.begins_at)
    }
  }

  claim if terms.has_every_wine(old day.bag, state)
      and terms.has_all_bottles_of(old day.bag, state, day.rep) {
    state.restaurants.row(visit.restaurant) is some(restaurant)
      and every label in result.lineup.to_open {
        not terms.has_usable(state, label.wine, day.rep, restaurant, result.begins_at)
      }
  }

  day.make_call(state.restaurant(visit.restaurant), pour_log.wines_poured_at(state, id))
}

// It's expected no sooner than now, and whatever it's to pour will do then. That includes a bottle
// that an earlier call is to open.
spec fn Entry.is_fresh(self, state: State, now: Moment) -> Bool {
  now <= @call.begins_at
    and state.restaurants.row(@visit.restaurant) is some(restaurant)
    and terms.is_safe(state, @call.lineup, @visit.rep, restaurant, @call.begins_at)
    and every pick in @call.lineup.from_open { @call.begins_at < pick.spoils_at }
}

// It opens no wine of which the representative has a bottle that will do.
spec fn Entry.is_thrifty(self, state: State) -> Bool {
  state.restaurants.row(@visit.restaurant) is some(restaurant)
    and every label in @call.lineup.to_open {
      not terms.has_usable(state, label.wine, @visit.rep, restaurant, @call.begins_at)
    }
}

// Where these calls leave someone, or none if any of them can't be made when it's expected.
spec fn drive(state: State, from: Position, board: [Entry]) -> Position? {
  last = board.last() else return from
  before = try drive(state, from, board[..board.size - 1])
  stop = terms.stop_for(state, last.id, try state.restaurants.row(last.visit.restaurant))
  at = last.call.begins_at
  if before.can_make(stop, at) { before.after(stop, at) } else { none }
}

// No visit that has a pour is below one that hasn't.
spec fn has_pours_first(state: State, board: [Entry]) -> Bool {
  every place, entry in board {
    if terms.has_pour(state, entry.id) {
      every above in board[..place] { terms.has_pour(state, above.id) }
    }
  }
}

// Someone who's pouring in `here` now isn't expected in another area within two hours, except at a
// visit where they've poured too.
spec fn Entry.leaves_time(self, state: State, here: AreaKey, now: Moment) -> Bool {
  if terms.area_visited(state, @id) is some(there)
      and there != here
      and not terms.has_pour(state, @id) {
    now + 2h <= @call.begins_at
  }
}

// A representative's whole board, in order.
pub fn entries(state: State, rep: Str, now: Moment) -> List<Entry> {
  claim every entry in result { entry.visit.rep == rep and entry.is_fresh(state, now) }

  // Each call is within its hours, and there's time to get to it, unless it already has a pour.
  claim drive(state, whereabouts.position(state, rep, now), result) is not none

  // No booked visit is left off, and nobody is called away from a tasting.
  claim every id: Text {
    if terms.is_booked_by(state, id, rep) {
      any entry in result { entry.id == id }
    }
  }

  claim has_pours_first(state, result)
  claim every here: AreaKey {
    if terms.is_pouring_in(state, rep, here) {
      every entry in result { entry.leaves_time(state, here, now) }
    }
  }

  // A later call may need a new bottle because the earlier ones will have used up the open one.
  claim if result.first() is some(first) { first.is_thrifty(state) }

  var walk = start(state, rep, now), board = List<Entry>()
  loop {
    invariant walk.day.rep == rep and terms.is_forecast(walk.day, state, now)
    invariant every (id, visit) in walk.waiting {
      visit.rep == rep and state.visits.row(id) == visit
    }

    invariant drive(state, whereabouts.position(state, rep, now), board) == walk.day.position
    invariant if board.first() is some(first) {
      first.is_thrifty(state)
    } else {
      terms.has_all_bottles_of(walk.day.bag, state, rep)
    }

    invariant every id: Text {
      if terms.is_booked_by(state, id, rep) {
        (any entry in board { entry.id == id }) or any (left, _) in walk.waiting { left == id }
      }
    }

    // No visit that has a pour is still waiting once one that has none is on the board.
    invariant (every entry in board { terms.has_pour(state, entry.id) })
      or every (id, _) in walk.waiting { not terms.has_pour(state, id) }

    // Once a call has been made, the next in any other area is at least two hours from now.
    invariant every entry in board {
      now + 1h <= walk.day.position.free_at
        and now + 2h <= walk.day.position.driven_at
        and if terms.area_visited(state, entry.id) is some(here) {
          walk.day.position.area == here or now + 2h <= walk.day.position.free_at
        }
    }

    invariant every here: AreaKey {
      if terms.is_pouring_in(state, rep, here) {
        every entry in board { entry.leaves_time(state, here, now) }
      }
    }

    board.push(walk.advance(state) else return board)
  }
}
