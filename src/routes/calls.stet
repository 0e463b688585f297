// A representative's own board.
import json { Json }
import server/http { Request, Response, SignedIn }
import server/verbs { Verbs }
import ../board { Entry }
import ../dispatch
import ../state { database, list_key, State }
import ../visit { max_booked }
import ./bottles { BottleView }
import ./visit_view { VisitView }

pub fn add_routes(edit router: http.Router<Text>) {
  router.read("GET /calls", show)

  // This weighs every restaurant once for each call that it books.
  router.with(http.Options { cpu: 2s }, group => { group.write("POST /calls", ask) })
}

// `pour_away` has the bottles that have spoiled and haven't been discarded yet.
data Board is Json { visits: List<VisitView>, pour_away: List<BottleView> }

// It's expected no sooner than now, and whatever it's to pour will do then. That includes a bottle
// that an earlier call is to open.
spec fn is_fresh(state: State, visit: VisitView, now: Moment) -> Bool {
  visit.expected_at is some(at)
    and now <= at
    and visit.is_safe(state, at)
    and every item in visit.lineup {
      if item.spoils_at is some(spoils_at) { at < spoils_at }
    }
}

fn entry_view(state: State, entry: Entry) -> VisitView {
  shown = visit_view.with_lineup(state, entry.id, entry.visit, entry.call.lineup)
  VisitView { ..shown, expected_at: entry.call.begins_at }
}

fn view(state: State, rep: Str, now: Moment) -> Board {
  // It shows the board's visits in their order and at their times, so all that's claimed of those
  // holds of the reply.
  claim result.visits.map(visit => (visit.id, visit.restaurant.id, visit.expected_at))
    == board.entries(state, rep, now)
      .map(it => (it.id, it.visit.restaurant, some(it.call.begins_at)))

  claim every visit in result.visits { visit.rep == rep and is_fresh(state, visit, now) }

  // A later call may need a new bottle because the earlier ones will have used up the open one.
  claim if result.visits.first() is some(next) {
    next.expected_at is some(at) and next.is_thrifty(state, at)
  }

  visits = board.entries(state, rep, now).map(entry => entry_view(state, entry))
  unfinished = state.bottles.all_with_key(it => it.list, list_key(rep, "unfinished")).to_list()
  views = unfinished.map(((id, bottle)) => bottles.view(state, id, bottle, now))
  Board { visits, pour_away: views.filter(bottle => bottle.condition is :spoiled) }
}

fn show(caller: SignedIn<Text>, request: Request) -> Board {
  now = Clock.now()
  database.read(request, state => view(state, caller.id, now))
}

type CallCount = Int where 1 <= it <= max_booked

// `count` includes the visits that are already booked, so asking twice doesn't book twice.
data Wanted is Json { count: CallCount = 3 }

fn ask(caller: SignedIn<Text>, request: Request, wanted: Wanted) -> Response {
  reply = database.write(request, caller, (state, tx) => {
    dispatch.fill(edit state, edit tx, wanted.count)
    http.json_of(200, view(state, tx.user_id, tx.now))
  })

  // The reply that was kept for a retry may name a bottle that has spoiled since.
  if reply.is_repeat { http.json_of(200, show(caller, request)).as_repeat() } else { reply }
}
