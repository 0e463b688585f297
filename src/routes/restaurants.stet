// The manager's list of restaurants.
import error
import format
import json { Json }
import server/http { Created, Reply, Request, Response, SignedIn, Staff }
import server/verbs { Verbs }
import ../booking
import ../restaurant { Profile, Restaurant }
import ../state { database, State }
import ../wine { WineYear }
import ./paging { Listing, Paging, listing }

pub fn add_routes(edit router: http.Router<Text>) {
  router.read("GET /restaurants", list)
  router.read("GET /restaurants/:id", show)
  router.write("PATCH /restaurants/:id", change)

  // allow(mass-assignment): the manager sets every field of a profile.
  router.write("POST /restaurants", create)
}

data RestaurantView is Json {
  id: Text,
  profile: format.Flat<Profile>,
  declined: List<WineYear>,
  ordered: List<WineYear>,
  rests_until: Moment?,
}

fn view(id: Str, restaurant: Restaurant) -> RestaurantView {
  RestaurantView {
    id,
    profile: format.Flat(restaurant.profile),
    declined: restaurant.declined.keys(),
    ordered: restaurant.ordered.keys(),
    rests_until: restaurant.rests_until,
  }
}

fn check(state: State, id: Str, restaurant: Restaurant) {
  if not restaurant.profile.wines.all(wine => state.wines.has(wine)) {
    fail error.with_field(error.bad_request("there's no such wine", code: "unknown_wine"), "wines")
  }

  if state.restaurants.has_conflict(id, restaurant) {
    fail error.conflict("another restaurant has that name and address", code: "duplicate")
  }
}

fn create(manager: Staff<Text>, request: Request, profile: Profile) -> Response {
  database.write(request, manager, (state, tx) => {
    (id, restaurant) = (tx.new_id(), Restaurant { profile })
    check(state, id, restaurant)
    state.restaurants.insert(id, restaurant)
    Created(view(id, restaurant)).respond()
  })
}

fn change(manager: Staff<Text>, request: Request, id: Str, patch: http.Patch<Profile>) -> Response {
  database.write(request, manager, (state, tx) => {
    var restaurant = error.found(state.restaurants.get(id))
    was_active = restaurant.profile.is_active

    // allow(mass-assignment): the manager sets every field of a profile.
    restaurant.profile = patch.applied_to(restaurant.profile)
    check(state, id, restaurant)
    state.restaurants.put(id, restaurant)
    if was_active and not restaurant.profile.is_active {
      booking.cancel_unless_poured(edit state, id, tx.now)
    }

    http.json_of(200, view(id, state.restaurant(id)))
  })
}

fn show(_: SignedIn<Text>, id: Str) -> RestaurantView {
  view(id, error.found(database.state().restaurants.get(id)))
}

fn list(_: SignedIn<Text>, request: Request, paging: Paging) -> Listing<RestaurantView> {
  database.read(request, state => {
    by_name = state.restaurants.all_by(it => it.name)
    listing(by_name.page(paging.cursor, paging.limit, (id, restaurant) => view(id, restaurant)))
  })
}
