// A representative's own board.
import json { Json }
import server/http { Request, Response, SignedIn }
import server/verbs { Verbs }
import ../area { AreaKey }
import ../board
import ../booking
import ../dispatch
import ../itinerary { Position }
import ../state { database, list_key, State }
import ../terms
import ../visit { max_booked }
import ../whereabouts
import ./bottles { BottleView }
import ./visit_view { VisitView }

pub fn add_routes(edit router: http.Router<Text>) {
  router.read("GET /calls", show)

  // This weighs every restaurant once for each call that it books.
  router.with(http.Options { cpu: 2s }, group => { group.write("POST /calls", ask) })
}

// `pour_away` has the bottles that have spoiled and haven't been discarded yet.
data Board is Json { visits: List<VisitView>, pour_away: List<BottleView> }

// It's expected no sooner than now, and whatever it's to pour will do then. That includes a bottle
// that an earlier call is to open.
spec fn is_fresh(state: State, visit: VisitView, now: Moment) -> Bool {
  visit.expected_at is some(at)
    and now <= at
    and visit.is_safe(state, at)
    and every item in visit.lineup {
      if item.spoils_at is some(spoils_at) { at < spoils_at }
    }
}

// Where these calls leave someone, or none if any of them can't be made when it's expected.
spec fn drive(state: State, start: Position, visits: [VisitView]) -> Position? {
  last = visits.last() else return start
  before = try drive(state, start, visits[..visits.size - 1])
  stop = terms.stop_for(state, last.id, try state.restaurants.row(last.restaurant.id))
  at = try last.expected_at
  if before.can_make(stop, at) { before.after(stop, at) } else { none }
}

// No visit that has a pour is below one that hasn't.
spec fn has_pours_first(state: State, visits: [VisitView]) -> Bool {
  every place, visit in visits {
    if terms.has_pour(state, visit.id) {
      every above in visits[..place] { terms.has_pour(state, above.id) }
    }
  }
}

// Someone who's pouring in `here` now isn't expected in another area within two hours, except at a
// visit where they've poured too.
spec fn leaves_time(state: State, visit: VisitView, here: AreaKey, now: Moment) -> Bool {
  if terms.area_visited(state, visit.id) is some(there)
      and there != here
      and not terms.has_pour(state, visit.id) {
    visit.expected_at is some(at) and now + 2h <= at
  }
}

fn view(state: State, rep: Str, now: Moment) -> Board {
  claim every visit in result.visits { visit.rep == rep and is_fresh(state, visit, now) }

  // Each call is within its hours, and there's time to get to it, unless it already has a pour.
  claim drive(state, whereabouts.position(state, rep, now), result.visits) is not none

  // No booked visit is left off, and nobody is called away from a tasting.
  claim every id: Text {
    if terms.is_booked_by(state, id, rep) {
      any visit in result.visits { visit.id == id }
    }
  }

  claim has_pours_first(state, result.visits)
  claim every here: AreaKey {
    if terms.is_pouring_in(state, rep, here) {
      every visit in result.visits { leaves_time(state, visit, here, now) }
    }
  }

  // A later call may need a new bottle because the earlier ones will have used up the open one.
  claim if result.visits.first() is some(next) {
    next.expected_at is some(at) and next.is_thrifty(state, at)
  }

  var day = board.start_day(state, rep, now), visits = List<VisitView>()
  var waiting = booking.booked(state, rep)
  while board.next_visit(state, day, waiting) is some(place) {
    invariant day.rep == rep and terms.is_forecast(day, state, now)
    invariant every (id, visit) in waiting { visit.rep == rep and state.visits.row(id) == visit }
    invariant every shown in visits { shown.rep == rep and is_fresh(state, shown, now) }
    invariant drive(state, whereabouts.position(state, rep, now), visits) == day.position
    invariant if visits.first() is some(next) {
      next.expected_at is some(at) and next.is_thrifty(state, at)
    } else {
      terms.has_all_bottles_of(day.bag, state, rep)
    }

    invariant every id: Text {
      if terms.is_booked_by(state, id, rep) {
        (any shown in visits { shown.id == id }) or any (left, _) in waiting { left == id }
      }
    }

    // No visit that has a pour is still waiting once one that has none is shown.
    invariant (every shown in visits { terms.has_pour(state, shown.id) })
      or every (id, _) in waiting { not terms.has_pour(state, id) }

    // Once a call has been made, the next in any other area is at least two hours from now.
    invariant every shown in visits {
      now + 1h <= day.position.free_at
        and now + 2h <= day.position.driven_at
        and if terms.area_visited(state, shown.id) is some(here) {
          day.position.area == here or now + 2h <= day.position.free_at
        }
    }

    invariant every here: AreaKey {
      if terms.is_pouring_in(state, rep, here) {
        every shown in visits { leaves_time(state, shown, here, now) }
      }
    }

    (id, visit) = waiting.remove(place)
    call = board.play_visit(state, edit day, id, visit)
    shown = visit_view.with_lineup(state, id, visit, call.lineup)
    visits.push(VisitView { ..shown, expected_at: call.begins_at })
  }

  unfinished = state.bottles.all_with_key(it => it.list, list_key(rep, "unfinished")).to_list()
  views = unfinished.map(((id, bottle)) => bottles.view(state, id, bottle, now))
  Board { visits, pour_away: views.filter(bottle => bottle.condition is :spoiled) }
}

fn show(caller: SignedIn<Text>, request: Request) -> Board {
  now = Clock.now()
  database.read(request, state => view(state, caller.id, now))
}

type CallCount = Int where 1 <= it <= max_booked

// `count` includes the visits that are already booked, so asking twice doesn't book twice.
data Wanted is Json { count: CallCount = 3 }

fn ask(caller: SignedIn<Text>, request: Request, wanted: Wanted) -> Response {
  reply = database.write(request, caller, (state, tx) => {
    dispatch.fill(edit state, edit tx, wanted.count)
    http.json_of(200, view(state, tx.user_id, tx.now))
  })

  // The reply that was kept for a retry may name a bottle that has spoiled since.
  if reply.is_repeat { http.json_of(200, show(caller, request)).as_repeat() } else { reply }
}
