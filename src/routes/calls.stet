// A representative's own board.
import json { Json }
import server/http { Request, Response, SignedIn }
import server/verbs { Verbs }
import ../board
import ../state { database, list_key, State }
import ../terms
import ../visit { max_booked }
import ./bottles { BottleView }
import ./visit_view { VisitView }

pub fn add_routes(edit router: http.Router<Text>) {
  router.read("GET /calls", show)

  // This weighs every restaurant once for each call that it books.
  router.with(http.Options { cpu: 2s }, group => { group.write("POST /calls", ask) })
}

// `pour_away` has the bottles that have spoiled and haven't been discarded yet.
data Board is Json { visits: List<VisitView>, pour_away: List<BottleView> }

fn view(state: State, rep: Str, now: Moment) -> Board {
  claim every visit in result.visits {
    visit.rep == rep and visit.expected_at is some(at) and now <= at and visit.is_safe(state, at)
  }

  // A later call may need a new bottle because the earlier ones will have used up the open one.
  claim if result.visits.first() is some(next) {
    next.expected_at is some(at) and next.is_thrifty(state, at)
  }

  var day = board.start_day(state, rep, now), visits = List<VisitView>()
  var waiting = board.booked(state, rep)
  while board.next_visit(state, day, waiting) is some(place) {
    invariant day.rep == rep and terms.is_forecast(day, state, now)
    invariant every shown in visits {
      shown.rep == rep and shown.expected_at is some(at) and now <= at and shown.is_safe(state, at)
    }

    invariant if visits.first() is some(next) {
      next.expected_at is some(at) and next.is_thrifty(state, at)
    } else {
      terms.has_all_bottles_of(day.bag, state, rep)
    }

    (id, visit) = waiting.remove(place)
    call = board.play_visit(state, edit day, id, visit)
    shown = visit_view.with_lineup(state, id, visit, call.lineup)
    visits.push(VisitView { ..shown, expected_at: call.begins_at })
  }

  unfinished = state.bottles.all_with_key(it => it.list, list_key(rep, "unfinished")).to_list()
  views = unfinished.map(((id, bottle)) => bottles.view(state, id, bottle, now))
  Board { visits, pour_away: views.filter(bottle => bottle.condition is :spoiled) }
}

fn show(caller: SignedIn<Text>, request: Request) -> Board {
  now = Clock.now()
  database.read(request, state => view(state, caller.id, now))
}

type CallCount = Int where 1 <= it <= max_booked

// `count` includes the visits that are already booked, so asking twice doesn't book twice.
data Wanted is Json { count: CallCount = 3 }

fn ask(caller: SignedIn<Text>, request: Request, wanted: Wanted) -> Response {
  reply = database.write(request, caller, (state, tx) => {
    board.fill(edit state, edit tx, wanted.count)
    http.json_of(200, view(state, tx.user_id, tx.now))
  })

  // The reply that was kept for a retry may name a bottle that has spoiled since.
  if reply.is_repeat { http.json_of(200, show(caller, request)).as_repeat() } else { reply }
}
