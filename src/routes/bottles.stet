// Sample bottles, and what becomes of their wine.
import error
import format
import json { Json }
import server/http { Created, Reply, Request, Response, SignedIn }
import server/verbs { Verbs }
import ../access
import ../bottle { Bottle, Condition, DiscardReason, Pour, Status }
import ../fields { Milliliters, Rand }
import ../state { database, list_key, State }
import ../tasting
import ../wine { WineYear, Year }
import ./paging { Listing, Paging, listing }

pub fn add_routes(edit router: http.Router<Text>) {
  router.read("GET /bottles", list)
  router.read("GET /bottles/:id", show)
  router.write("POST /visits/:id/bottles", open)
  router.write("POST /visits/:id/pours", pour)
  router.write("POST /bottles/:id/discards", discard)
  router.write("POST /bottles/:id/handover", hand_over)
}

pub data BottleView {
  id: Text,
  rep: Text,
  wine: Text,
  name: Text,
  year: Int,
  cost: Rand,
  opened_at: Moment,
  spoils_at: Moment,
  condition: Condition,
  size_ml: Int,
  poured_ml: Int,
  remaining_ml: Int,
  discarded_ml: Int,
}

pub BottleView is Json

pub fn view(state: State, id: Str, bottle: Bottle, now: Moment) -> BottleView {
  wine = state.wine(bottle.label.wine)
  BottleView {
    id,
    rep: bottle.rep,
    wine: bottle.label.wine,
    name: wine.name,
    year: bottle.label.year,
    cost: bottle.cost,
    opened_at: bottle.opened_at,
    spoils_at: bottle.spoils_at(wine),
    condition: bottle.condition(wine, now),
    size_ml: bottle.size_ml,
    poured_ml: bottle.poured_ml,
    remaining_ml: bottle.remaining_ml,
    discarded_ml: bottle.discarded_ml,
  }
}

data Opening is Json { wine: Text, year: Year, at: Moment? }

fn open(caller: SignedIn<Text>, request: Request, id: Str, opening: Opening) -> Response {
  database.write(request, caller, (state, tx) => {
    viewer = access.writer_for(tx)
    visit = access.own_booked_visit(state, viewer, id)
    at = tasting.time_of(opening.at, visit, tx.now)
    label = WineYear { wine: opening.wine, year: opening.year }
    bottle_id = tasting.open_bottle(edit state, edit tx, id, visit, label, at)
    Created(view(state, bottle_id, access.bottle(state, viewer, bottle_id), tx.now)).respond()
  })
}

data Pouring is Json { bottle: Text, ml: Milliliters, at: Moment? }

// The reply is the bottle, with what's left in it.
fn pour(caller: SignedIn<Text>, request: Request, id: Str, pouring: Pouring) -> Response {
  database.write(request, caller, (state, tx) => {
    visit = access.own_booked_visit(state, access.writer_for(tx), id)
    at = tasting.time_of(pouring.at, visit, tx.now)
    tasting.pour(edit state, edit tx, visit, Pour {
      bottle: pouring.bottle,
      visit: id,
      ml: pouring.ml,
      at,
    })

    http.json_of(200, view(state, pouring.bottle, state.bottle(pouring.bottle), tx.now))
  })
}

data Discarding is Json { reason: DiscardReason, ml: Milliliters?, at: Moment? }

// The manager may do this too, as for the bottles of someone who has left.
fn discard(caller: SignedIn<Text>, request: Request, id: Str, discarding: Discarding) -> Response {
  database.write(request, caller, (state, tx) => {
    _ = access.bottle(state, access.writer_for(tx), id)
    tasting.discard(edit state, edit tx, id, discarding.ml, discarding.reason, discarding.at)
    http.json_of(200, view(state, id, state.bottle(id), tx.now))
  })
}

data Handing is Json { to: Text }

// The manager may do this too, with anyone's bottle.
fn hand_over(caller: SignedIn<Text>, request: Request, id: Str, handing: Handing) -> Response {
  database.write(request, caller, (state, tx) => {
    _ = access.bottle(state, access.writer_for(tx), id)

    // As for logging in, an email address needn't be confirmed. Only a manager can add an account,
    // so no stranger can have taken one.
    receiver = tx.members.any_by_name(handing.to) else fail unknown_rep()
    if receiver.disabled { fail unknown_rep() }

    tasting.hand_over(edit state, edit tx, id, receiver.id)
    http.json_of(200, view(state, id, state.bottle(id), tx.now))
  })
}

fn unknown_rep() -> error.Error {
  error.bad_request("nobody has that name, or they're disabled", code: "unknown_rep")
}

data PourEntry { visit: Text, ml: Int, at: Moment }
data DiscardEntry { reason: DiscardReason, by: Text, ml: Int, at: Moment }

data History is Json {
  bottle: format.Flat<BottleView>,
  pours: List<PourEntry>,
  discards: List<DiscardEntry>,
}

fn show(caller: SignedIn<Text>, request: Request, id: Str) -> History {
  now = Clock.now()
  database.read(request, state => {
    bottle = access.bottle(state, access.viewer_for(caller), id)
    pours = state.pours.all_with_key(it => it.bottle, id).values()
    discards = state.discards.all_with_key(it => it.bottle, id).values()
    History {
      bottle: format.Flat(view(state, id, bottle, now)),
      pours: pours.map(row => PourEntry { visit: row.visit, ml: row.ml, at: row.at }),
      discards: discards.map(row => DiscardEntry {
        reason: row.reason,
        by: row.by,
        ml: row.ml,
        at: row.at,
      }),
    }
  })
}

data Filter is http.Query { rep: Text?, status: Status? }

fn list(
  caller: SignedIn<Text>,
  request: Request,
  filter: Filter,
  paging: Paging,
) -> Listing<BottleView> {
  now = Clock.now()
  key = list_key(access.viewer_for(caller).listed_rep(filter.rep), filter.status?.name)
  database.read(request, state => {
    newest_first = state.bottles.all_with_key(it => it.list, key).reversed()
    listing(
      newest_first.page(paging.cursor, paging.limit, (id, bottle) => view(state, id, bottle, now))
    )
  })
}
