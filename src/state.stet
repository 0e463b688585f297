// The stored data, and the rules that every change to it has to pass.
import unicode
import server/saved_state { Tx }
import server/store
import ./restaurant { Restaurant }
import ./wine { Wine }

pub const manager_role = 1
pub const max_wines = 500
pub const max_restaurants = 5_000

// Names are unique, so that a declined vintage can't come back as a second entry for its wine.
pub data WineIndexes { name: store.Index<Text> }

pub WineIndexes is store.Indexes<Text, Wine> {
  fn add_keys(edit self, _id: Text, wine: Wine) { @name.add_unique(unicode.name_key(wine.name)) }
}

// A second entry for a restaurant would start without its declines, so that's refused too.
pub data RestaurantIndexes { name: store.Index<(Text, Text)> }

pub RestaurantIndexes is store.Indexes<Text, Restaurant> {
  fn add_keys(edit self, _id: Text, restaurant: Restaurant) {
    profile = restaurant.profile
    @name.add_unique((unicode.name_key(profile.name), unicode.name_key(profile.address)))
  }
}

pub type State {
  pub wines: store.Table<Text, Wine, store.InMemory, WineIndexes> = store.Table(),
  pub restaurants: store.Table<Text, Restaurant, store.InMemory, RestaurantIndexes> = store.Table(),
}

pub State is store.Tables

pub const database = saved_state.Database<State>.new()

pub State is saved_state.Stored {
  keeps_members = true

  fn rules(before: State, after: State, edit tx: Tx) {
    State { wines, restaurants } = after  // A new table won't compile until it's listed here.

    is_manager = tx.role >= manager_role
    wines_kept = wines.all_changes(before.wines, (_, _, wine) => is_manager and wine is not none)
    tx.guard_rule("only the manager changes wines, and none is removed", wines_kept)
    tx.guard_rule(
      "wines are limited",
      wines.size() <= max_wines,
      message: "There are too many wines.",
    )

    profiles_kept = restaurants.all_changes(before.restaurants, (_, earlier, later) => {
      later is some(row) and (is_manager or earlier?.profile == row.profile)
    })

    tx.guard_rule("only the manager describes restaurants, and none is removed", profiles_kept)
    tx.guard_rule(
      "restaurants are limited",
      restaurants.size() <= max_restaurants,
      message: "There are too many restaurants.",
    )
  }
}
