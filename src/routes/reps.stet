// The manager's representatives. One who leaves is disabled and not removed, since their bottles
// and visits stay in the records.
import error
import json { Json }
import server/http { Created, Reply, Request, Response, Staff }
import server/members { Member }
import server/verbs { Verbs }
import ../area { Areas, Territory }
import ../booking
import ../state { database, manager_role, State }
import ./paging { Listing, Paging }

pub fn add_routes(edit router: http.Router<Text>) {
  router.read("GET /reps", list)
  router.write("POST /reps/:id/disable", disable)
  router.write("POST /reps/:id/enable", enable)

  // allow(mass-assignment): the manager sets all of a territory.
  router.write("PUT /reps/:id/areas", assign_areas)

  router.with(members.slow, group => {
    group.write("POST /reps", create)
    group.write("PUT /reps/:id/password", reset_password)
  })
}

data RepView is Json { id: Text, name: Text, is_manager: Bool, is_disabled: Bool, areas: Areas }

fn view(state: State, member: Member) -> RepView {
  RepView {
    id: member.id,
    name: member.name,
    is_manager: member.role >= manager_role,
    is_disabled: member.disabled,
    areas: state.areas_of(member.id),
  }
}

fn list(_: Staff<Text>, paging: Paging) -> Listing<RepView> {
  page = database.members().list(paging.cursor, paging.limit)
  state = database.state()
  Listing { items: page.items.map(member => view(state, member)), next: page.next }
}

data NewRep is Json { name: Text, password: Text }

fn create(manager: Staff<Text>, request: Request, new: NewRep) -> Response {
  hash = members.hash_password(new.password, database)
  database.write(request, manager, (state, tx) => {
    member = members.add_account(edit tx, new.name, hash, database).to_member()
    Created(view(state, member)).respond()
  })
}

fn assign_areas(manager: Staff<Text>, request: Request, id: Str, territory: Territory) -> Response {
  database.write(request, manager, (state, tx) => {
    member = error.found(tx.members.get(id))
    state.territories.put(id, territory)
    http.json_of(200, view(state, member))
  })
}

data Reset is Json { password: Text }

fn reset_password(manager: Staff<Text>, request: Request, id: Str, reset: Reset) -> Response {
  hash = members.hash_password(reset.password, database)
  database.write(request, manager, (_, tx) => {
    members.set_password(edit tx, id, hash, members.as_staff(manager), database)
    http.empty(204)
  })
}

fn disable(manager: Staff<Text>, request: Request, id: Str) -> Response {
  database.write(request, manager, (state, tx) => {
    members.disable(edit tx, id, members.as_staff(manager), database)
    spec restaurants = state.restaurants
    for (visit_id, visit) in booking.booked(state, id) {
      invariant every place: Text {
        state.restaurants.row(place)?.profile == restaurants.row(place)?.profile
      }

      booking.cancel(edit state, visit_id, visit, tx.now)
    }

    http.empty(204)
  })
}

fn enable(manager: Staff<Text>, request: Request, id: Str) -> Response {
  database.write(request, manager, (_, tx) => {
    members.enable(edit tx, id, members.as_staff(manager), database)
    http.empty(204)
  })
}
