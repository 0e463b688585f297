// The manager's list of wines.
import error
import format
import json { Json }
import server/http { Created, Reply, Request, Response, SignedIn, Staff }
import server/verbs { Verbs }
import ../state { database, State }
import ../wine { Wine }
import ./paging { Listing, Paging, listing }

pub fn add_routes(edit router: http.Router<Text>) {
  router.read("GET /wines", list)
  router.write("PATCH /wines/:id", change)

  // allow(mass-assignment): the manager sets every field of a wine.
  router.write("POST /wines", create)
}

data WineView is Json { id: Text, wine: format.Flat<Wine> }

fn view(id: Str, wine: Wine) -> WineView { WineView { id, wine: format.Flat(wine) } }

fn save(edit state: State, id: Str, wine: Wine) {
  if state.wines.has_conflict(id, wine) {
    fail error.conflict("another wine has that name", code: "duplicate")
  }

  state.wines.put(id, wine)
}

fn create(manager: Staff<Text>, request: Request, wine: Wine) -> Response {
  database.write(request, manager, (state, tx) => {
    id = tx.new_id()
    save(edit state, id, wine)
    Created(view(id, wine)).respond()
  })
}

fn change(manager: Staff<Text>, request: Request, id: Str, patch: http.Patch<Wine>) -> Response {
  database.write(request, manager, (state, _) => {
    // allow(mass-assignment): the manager sets every field of a wine.
    wine = patch.applied_to(error.found(state.wines.get(id)))
    save(edit state, id, wine)
    http.json_of(200, view(id, wine))
  })
}

fn list(_: SignedIn<Text>, request: Request, paging: Paging) -> Listing<WineView> {
  database.read(request, state => {
    by_name = state.wines.all_by(it => it.name)
    listing(by_name.page(paging.cursor, paging.limit, (id, wine) => view(id, wine)))
  })
}
