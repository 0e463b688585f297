// Booking a visit to a chosen restaurant, canceling it and looking it up.
import json
import server/http { Created, Reply, Request, Response, SignedIn }
import server/verbs { Verbs }
import ../access
import ../booking
import ../state { database, list_key }
import ../visit { Status }
import ./paging { Listing, Paging, listing }
import ./visit_view { VisitView, view }

pub fn add_routes(edit router: http.Router<Text>) {
  router.read("GET /visits", list)
  router.read("GET /visits/:id", show)
  router.write("POST /restaurants/:id/visits", book)
  router.write("POST /visits/:id/cancel", cancel)
}

fn book(caller: SignedIn<Text>, request: Request, id: Str) -> Response {
  reply = database.write(request, caller, (state, tx) => {
    visit_id = booking.book(edit state, edit tx, id)
    visit = access.visit(state, access.writer_for(tx), visit_id)
    Created(view(state, visit_id, visit, tx.now)).respond()
  })

  if not reply.is_repeat { return reply }

  // The reply that was kept for a retry may name a bottle that has spoiled since.
  kept = json.parse(reply.bytes() else panic("a reply that was kept has its body"))
  Created(show(caller, request, kept.at("id").text())).respond().as_repeat()
}

fn cancel(caller: SignedIn<Text>, request: Request, id: Str) -> Response {
  database.write(request, caller, (state, tx) => {
    visit = access.booked_visit(state, access.writer_for(tx), id)
    booking.cancel(edit state, id, visit, tx.now)
    http.empty(204)
  })
}

fn show(caller: SignedIn<Text>, request: Request, id: Str) -> VisitView {
  now = Clock.now()
  database.read(request, state => {
    view(state, id, access.visit(state, access.viewer_for(caller), id), now)
  })
}

data Filter is http.Query { rep: Text?, status: Status? }

fn list(
  caller: SignedIn<Text>,
  request: Request,
  filter: Filter,
  paging: Paging,
) -> Listing<VisitView> {
  now = Clock.now()
  key = list_key(access.viewer_for(caller).listed_rep(filter.rep), filter.status?.name)
  database.read(request, state => {
    newest_first = state.visits.all_with_key(it => it.list, key).reversed()
    listing(
      newest_first.page(paging.cursor, paging.limit, (id, visit) => view(state, id, visit, now))
    )
  })
}
