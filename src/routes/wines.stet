// The manager's list of wines.
import error
import format
import json { Json }
import server/http { Created, Reply, Request, Response, Staff }
import server/verbs { Verbs }
import ../state { database, State }
import ../wine { Wine }

pub fn add_routes(edit router: http.Router<Text>) {
  // allow(mass-assignment): the manager sets every field of a wine.
  router.write("POST /wines", create)
}

data WineView is Json { id: Text, wine: format.Flat<Wine> }

fn view(id: Str, wine: Wine) -> WineView { WineView { id, wine: format.Flat(wine) } }

fn save(edit state: State, id: Str, wine: Wine) {
  if state.wines.has_conflict(id, wine) {
    fail error.conflict("another wine has that name", code: "duplicate")
  }

  state.wines.put(id, wine)
}

fn create(manager: Staff<Text>, request: Request, wine: Wine) -> Response {
  database.write(request, manager, (state, tx) => {
    id = tx.new_id()
    save(edit state, id, wine)
    Created(view(id, wine)).respond()
  })
}
