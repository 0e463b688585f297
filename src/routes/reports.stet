// Ending a visit with its orders and declines.
import error
import server/http { Request, Response, SignedIn }
import server/verbs { Verbs }
import ../access
import ../pour_log
import ../report { Report }
import ../state { database, State }
import ../terms
import ../visit { Ending, Visit }
import ../wine { WineYear }
import ./visit_view

const furthest_follow_up = 24h * 366

pub fn add_routes(edit router: http.Router<Text>) {
  // allow(mass-assignment): the representative sets every field of a report.
  router.write("POST /visits/:id/report", submit)
}

// A vintage that was `tasted` at this visit may have been taken off sale since.
fn can_order(state: State, tasted: [WineYear], label: WineYear) -> Bool {
  is_on_sale = state.wines.get(label.wine) is some(wine) and wine.vintage(label.year) is not none
  is_on_sale or tasted.has(label)
}

fn check_vintages(state: State, id: Str, visit: Visit, sent: Report) {
  // Whatever is on sale can be ordered or declined. Any other vintage can be ordered if it was
  // poured at this visit, and declined if the restaurant has ever tasted it.
  spec ordered = sent.orders.map(order => WineYear { wine: order.wine, year: order.year })
  spec may_order = every label in ordered {
    terms.is_on_sale(state, label) or terms.has_tasted(state, id, label)
  }

  spec may_decline = every label in sent.declined {
    terms.is_on_sale(state, label) or terms.has_ever_tasted(state, visit.restaurant, label)
  }

  claim if state.visits.row(id) == visit { succeeds == (may_order and may_decline) }

  tasted = pour_log.tasted_at(state, id)
  unorderable = sent.declined.filter(label => not can_order(state, tasted, label))
  are_known = sent.orders.all(order => can_order(state, tasted, order.label()))
    and (unorderable.is_empty()
      or pour_log.ever_tasted_at(state, visit.restaurant).has_all(Set.of(unorderable)))
  error.check(are_known, "a vintage isn't known", code: "unknown_vintage")
}

fn check(state: State, id: Str, visit: Visit, sent: Report, now: Moment) {
  labels = sent.labels()
  error.check(Set.of(labels).size == labels.size, "a vintage is named twice", code: "named_twice")
  check_vintages(state, id, visit, sent)

  if sent.follow_up_at is some(due_at) and not now < due_at <= now + furthest_follow_up {
    reason = error.bad_request("must be within the coming year", code: "bad_time")
    fail error.with_field(reason, "follow_up_at")
  }
}

fn submit(caller: SignedIn<Text>, request: Request, id: Str, sent: Report) -> Response {
  database.write(request, caller, (state, tx) => {
    visit = access.own_booked_visit(state, access.writer_for(tx), id)
    check(state, id, visit, sent, tx.now)

    var restaurant = state.restaurant(visit.restaurant)
    report.apply(edit restaurant, sent, pour_log.tasted_at(state, id), visit.rep, tx.now)
    state.restaurants.put(visit.restaurant, restaurant)

    ended = Visit { ..visit, ending: Ending { at: tx.now, report: sent } }
    state.visits.put(id, ended)
    http.json_of(200, visit_view.view(state, id, ended, tx.now))
  })
}
