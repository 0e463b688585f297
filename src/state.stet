// The stored data, and the rules that every change to it has to pass.
import unicode
import server/saved_state { Tx }
import server/store
import ./area { Areas, Territory }
import ./bottle { Bottle, Discard, Handover, Pour }
import ./hours
import ./restaurant { Restaurant }
import ./terms
import ./visit { Visit }
import ./wine { Wine }

// The first manager's role. Each later one has a higher role.
pub const manager_role = 1

pub const max_wines = 500
pub const max_restaurants = 5_000

// Names are unique, so that a declined vintage can't come back as a second entry for its wine.
pub data WineIndexes { name: store.Index<Text> }

pub WineIndexes is store.Indexes<Text, Wine> {
  fn add_keys(edit self, _id: Text, wine: Wine) { @name.add_unique(unicode.name_key(wine.name)) }
}

// A second entry for a restaurant would start without its declines, so that's refused too.
pub data RestaurantIndexes { name: store.Index<(Text, Text)>, follow_up: store.Index<Moment> }

pub RestaurantIndexes is store.Indexes<Text, Restaurant> {
  fn add_keys(edit self, _id: Text, restaurant: Restaurant) {
    profile = restaurant.profile
    @name.add_unique((unicode.name_key(profile.name), unicode.name_key(profile.address)))
    if profile.is_active and restaurant.follow_up is some(promised) {
      @follow_up.add(promised.due_at)
    }
  }
}

// A list is narrowed by a representative, a status, both or neither.
pub type ListKey = (Text, Text)

pub fn list_key(rep: Str?, status: Str?) -> ListKey { (rep else "", status else "") }

fn add_list_keys(edit index: store.Index<ListKey>, rep: Str, status: Str) {
  index.add(list_key(rep, status))
  index.add(list_key(rep, none))
  index.add(list_key(none, status))
  index.add(list_key(none, none))
}

pub data VisitIndexes {
  list: store.Index<ListKey>,
  restaurant: store.Index<Text>,
  booked_restaurant: store.Index<Text>,
  reported: store.Index<(Text, Moment)>,  // by representative, and the start of the report's day
}

pub VisitIndexes is store.Indexes<Text, Visit> {
  fn add_keys(edit self, _id: Text, visit: Visit) {
    add_list_keys(edit @list, visit.rep, visit.status().name)
    @restaurant.add(visit.restaurant)
    if visit.reported_at() is some(at) { @reported.add((visit.rep, hours.start_of_day(at))) }

    // A restaurant has at most one booked visit.
    if visit.ending is none { @booked_restaurant.add_unique(visit.restaurant) }
  }
}

pub data BottleIndexes { list: store.Index<ListKey> }

pub BottleIndexes is store.Indexes<Text, Bottle> {
  fn add_keys(edit self, _id: Text, bottle: Bottle) {
    add_list_keys(edit @list, bottle.rep, bottle.status().name)
  }
}

pub data PourIndexes { bottle: store.Index<Text>, visit: store.Index<Text> }

pub PourIndexes is store.Indexes<Text, Pour> {
  fn add_keys(edit self, _id: Text, pour: Pour) {
    @bottle.add(pour.bottle)
    @visit.add(pour.visit)
  }
}

pub data DiscardIndexes { bottle: store.Index<Text> }

pub DiscardIndexes is store.Indexes<Text, Discard> {
  fn add_keys(edit self, _id: Text, discard: Discard) { @bottle.add(discard.bottle) }
}

pub data HandoverIndexes { from: store.Index<Text> }

pub HandoverIndexes is store.Indexes<Text, Handover> {
  fn add_keys(edit self, _id: Text, handover: Handover) { @from.add(handover.from) }
}

pub type State {
  pub wines: store.Table<Text, Wine, store.InMemory, WineIndexes> = store.Table(),
  pub restaurants: store.Table<Text, Restaurant, store.InMemory, RestaurantIndexes> = store.Table(),
  pub visits: store.Table<Text, Visit, store.InMemory, VisitIndexes> = store.Table(),
  pub bottles: store.Table<Text, Bottle, store.InMemory, BottleIndexes> = store.Table(),
  pub pours: store.Table<Text, Pour, store.InMemory, PourIndexes> = store.Table(),
  pub discards: store.Table<Text, Discard, store.InMemory, DiscardIndexes> = store.Table(),
  pub handovers: store.Table<Text, Handover, store.InMemory, HandoverIndexes> = store.Table(),
  pub territories: store.Table<Text, Territory> = store.Table(),  // by the representative's id
}

pub State is store.Tables

// These are for an id that's stored in another row.
pub fn State.wine(self, id: Str) -> Wine { @wines.get(id) else panic("no wine is ever removed") }

pub fn State.restaurant(self, id: Str) -> Restaurant {
  @restaurants.get(id) else panic("no restaurant is ever removed")
}

pub fn State.bottle(self, id: Str) -> Bottle {
  @bottles.get(id) else panic("no bottle is ever removed")
}

pub fn State.areas_of(self, rep: Str) -> Areas { @territories.get(rep)?.areas else [] }

pub const database = saved_state.Database<State>.new()

pub State is saved_state.Stored {
  keeps_members = true

  fn rules(before: State, after: State, edit tx: Tx) {
    // A new table won't compile until it's listed here.
    State { wines, restaurants, visits, bottles, pours, discards, handovers, territories } = after

    is_manager = tx.role >= manager_role
    wines_kept = wines.all_changes(before.wines, (_, _, wine) => is_manager and wine is not none)
    tx.guard_rule("only the manager changes wines, and none is removed", wines_kept)
    tx.guard_rule(
      "wines are limited",
      wines.size() <= max_wines,
      message: "There are too many wines.",
    )

    profiles_kept = restaurants.all_changes(before.restaurants, (_, earlier, later) => {
      later is some(row) and (is_manager or earlier?.profile == row.profile)
    })

    tx.guard_rule("only the manager describes restaurants, and none is removed", profiles_kept)
    tx.guard_rule(
      "restaurants are limited",
      restaurants.size() <= max_restaurants,
      message: "There are too many restaurants.",
    )

    areas_kept = territories.all_changes(before.territories, (_, _, _) => is_manager)
    tx.guard_rule("only the manager sets a representative's areas", areas_kept)

    only_more_declines = restaurants.all_changes(before.restaurants, (_, earlier, later) => {
      was = earlier else return true
      later is some(row) and row.declined.has_all(was.declined)
    })

    declines_kept = tx.keeps_rule("a decline is never forgotten", only_more_declines)
    proved require declines_kept

    own_visits = visits.all_changes(before.visits, (_, earlier, later) => {
      later is some(visit)
        and (is_manager or visit.rep == tx.user_id)
        and (earlier is none or earlier?.rep == visit.rep)
    })

    tx.guard_rule("a visit is changed only by its representative or the manager", own_visits)
    endings_kept = visits.all_old_rows(before.visits, visit => visit.ending is none)
    tx.guard_rule("a visit that has ended stays as it is", endings_kept)

    own_bottles = bottles.all_changes(before.bottles, (_, earlier, later) => {
      later is some(bottle) and (is_manager or (earlier?.rep else bottle.rep) == tx.user_id)
    })

    tx.guard_rule("a bottle is changed only by its representative or the manager", own_bottles)

    bottles_kept = bottles.all_changes(before.bottles, (_, earlier, later) => {
      earlier is none or earlier?.origin() == later?.origin()
    })

    origin_kept =
      tx.keeps_rule("a bottle is never removed, and its origin never changes", bottles_kept)
    proved require origin_kept

    same_levels = bottles.all_changes(before.bottles, (_, earlier, later) => {
      earlier is none or earlier?.rep == later?.rep or earlier?.levels() == later?.levels()
    })

    levels_kept = tx.keeps_rule("a handover never changes what's in a bottle", same_levels)
    proved require levels_kept

    pours_match = pours.totals_match(
      before.pours,
      key: pour => pour.bottle,
      amount: pour => pour.ml,
      totals: bottles,
      totals_before: before.bottles,
      total: bottle => bottle.poured_ml,
    )
    pours_add_up =
      tx.keeps_rule("a bottle's pours add up to what's been poured from it", pours_match)
    proved require pours_add_up

    discards_match = discards.totals_match(
      before.discards,
      key: discard => discard.bottle,
      amount: discard => discard.ml,
      totals: bottles,
      totals_before: before.bottles,
      total: bottle => bottle.discarded_ml,
    )
    discards_add_up =
      tx.keeps_rule("a bottle's discards add up to what's been discarded", discards_match)
    proved require discards_add_up

    only_added = pours.all_old_rows(before.pours, _ => false)
      and discards.all_old_rows(before.discards, _ => false)
    records_kept = tx.keeps_rule("a record of wine is final", only_added)
    proved require records_kept

    none_altered = handovers.all_old_rows(before.handovers, _ => false)
    handovers_kept = tx.keeps_rule("a record of a handover is final", none_altered)
    proved require handovers_kept

    // These are proved of every route, and not checked again as it runs.
    if not tx.skips_proof {
      proved require terms.opens_only_when_needed(before, after, tx)
      proved require terms.pours_only_what_it_may(before, after, tx)
      proved require terms.discards_only_what_it_may(before, after, tx)
      proved require terms.remembers_who_had_bottles(before, after, tx)
      proved require terms.records_decisions(before, after)
      proved require terms.adds_no_wasted_trip(before, after)
      proved require terms.closing_spares_poured_visits(before, after)
    }
  }
}
