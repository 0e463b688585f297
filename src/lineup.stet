// Choosing what to pour at one restaurant.
import ./bottle { Bottle }
import ./restaurant { Restaurant }
import ./wine { Wine, WineYear }

// A bottle in a representative's bag. One that a plan only expects to be opened has no id.
pub data Sample { id: Text?, bottle: Bottle }

// A wine, and the bottles of it that a representative has open.
pub data Shelf { wine: Wine, samples: List<Sample> = [] }

// A shelf for each of the winery's wines, by the wine's id.
pub type Bag = Map<Text, Shelf>

// One tasting, from an open bottle.
pub data Pick { sample: Sample, spoils_at: Moment }

// What to pour from open bottles, with the first to spoil first, and what to open.
pub data Lineup { from_open: List<Pick>, to_open: List<WineYear> }

pub fn Lineup.size(self) -> Int { @from_open.size + @to_open.size }

// The claims below use these, which share no code with the choice itself.
pub spec fn is_within_keeping_time(bottle: Bottle, wine: Wine, at: Moment) -> Bool {
  at < bottle.opened_at + 1h * wine.keeps_hours
}

pub spec fn might_buy(restaurant: Restaurant, wine: Wine, label: WineYear) -> Bool {
  (any vintage in wine.vintages { vintage.year == label.year })
    and not restaurant.declined.has(label)
    and not restaurant.ordered.has(label)
}

pub spec fn will_do(bottle: Bottle, wine: Wine, restaurant: Restaurant, at: Moment) -> Bool {
  is_within_keeping_time(bottle, wine, at)
    and bottle.remaining_ml >= wine.tasting_ml
    and might_buy(restaurant, wine, bottle.label)
}

pub spec fn has_usable(shelf: Shelf, restaurant: Restaurant, at: Moment) -> Bool {
  any sample in shelf.samples { will_do(sample.bottle, shelf.wine, restaurant, at) }
}

spec fn has_offer(id: Str, wine: Wine, restaurant: Restaurant) -> Bool {
  any vintage in wine.vintages {
    might_buy(restaurant, wine, WineYear { wine: id, year: vintage.year })
  }
}

// Those of the wines that haven't been poured yet, and can be from an open bottle.
spec fn pourable(
  ids: [Text],
  bag: Bag,
  restaurant: Restaurant,
  poured: [Text],
  at: Moment,
) -> [Text] {
  ids.filter(
    id => not poured.has(id) and bag.get(id) is some(shelf) and has_usable(shelf, restaurant, at)
  )
}

// Those that haven't been poured yet, and have a vintage to offer but no open bottle that will do.
spec fn openable(
  ids: [Text],
  bag: Bag,
  restaurant: Restaurant,
  poured: [Text],
  at: Moment,
) -> [Text] {
  ids.filter(id => {
    not poured.has(id)
      and bag.get(id) is some(shelf)
      and not has_usable(shelf, restaurant, at)
      and has_offer(id, shelf.wine, restaurant)
  })
}

// Every bottle is on its own wine's shelf.
pub spec fn is_shelved(bag: Bag) -> Bool {
  every id, shelf in bag {
    every sample in shelf.samples { sample.bottle.label.wine == id }
  }
}

pub spec fn times_named(from_open: [Pick], to_open: [WineYear], id: Text) -> Int {
  from_open.count(pick => pick.sample.bottle.label.wine == id)
    + to_open.count(label => label.wine == id)
}

fn Shelf.can_pour(self, bottle: Bottle, restaurant: Restaurant, at: Moment) -> Bool {
  bottle.condition(@wine, at) is :open
    and @wine.vintage(bottle.label.year) is not none
    and restaurant.is_undecided(bottle.label)
}

// Finds the usable bottle that will spoil first. This runs for every restaurant that's weighed, so
// it copies no other bottle.
fn Shelf.pick(self, restaurant: Restaurant, at: Moment) -> Pick? {
  claim (result is not none) == has_usable(self, restaurant, at)
  claim if result is some(pick) {
    @samples.has(pick.sample)
      and will_do(pick.sample.bottle, @wine, restaurant, at)
      and at < pick.spoils_at
  }

  sample =
    try @samples.min_by(each => (not @can_pour(each.bottle, restaurant, at), each.bottle.opened_at))
  if not @can_pour(sample.bottle, restaurant, at) { return none }
  Pick { sample, spoils_at: sample.bottle.spoils_at(@wine) }
}

// Finds the newest vintage that the restaurant hasn't made up its mind about.
fn vintage_to_open(wine_id: Str, wine: Wine, restaurant: Restaurant) -> WineYear? {
  claim (result is not none) == has_offer(wine_id, wine, restaurant)
  claim if result is some(label) { label.wine == wine_id and might_buy(restaurant, wine, label) }

  labels = wine.vintages.map(vintage => WineYear { wine: wine_id, year: vintage.year })
  labels.filter(label => restaurant.is_undecided(label)).max_by(label => label.year)
}

// Chooses what's still to be poured at a visit. `poured` has the ids of the wines that already
// have been, and those that the restaurant wants count toward the lineup's size.
pub fn choose(bag: Bag, restaurant: Restaurant, poured: [Text], at: Moment) -> Lineup {
  spec wanted = restaurant.profile.wines
  spec room = max(restaurant.profile.lineup_size - wanted.count(id => poured.has(id)), 0)

  // Each bottle will do, so none is past its keeping time or of a vintage that's been declined. Its
  // wine is wanted and not yet poured.
  claim every pick in result.from_open {
    any id in wanted {
      not poured.has(id)
        and bag.get(id) is some(shelf)
        and shelf.samples.has(pick.sample)
        and will_do(pick.sample.bottle, shelf.wine, restaurant, at)
    }
  }

  // Each vintage to open is one that might be bought, so none has been declined. Its wine is wanted
  // and not yet poured.
  claim every label in result.to_open {
    wanted.has(label.wine)
      and not poured.has(label.wine)
      and bag.get(label.wine) is some(shelf)
      and might_buy(restaurant, shelf.wine, label)
  }

  claim every pick in result.from_open { at < pick.spoils_at }

  // A wine is opened only if none of its open bottles will do.
  claim every label in result.to_open {
    bag.get(label.wine) is some(shelf) and not has_usable(shelf, restaurant, at)
  }

  // While there's room, and so before anything is opened, every wine that can be poured from an
  // open bottle is.
  claim if result.from_open.size < room {
    every id in restaurant.profile.wines {
      if bag.get(id) is some(shelf) and not poured.has(id) and has_usable(shelf, restaurant, at) {
        any pick in result.from_open { shelf.samples.has(pick.sample) }
      }
    }
  }

  // No wine is named twice.
  claim if is_shelved(bag) {
    every id: Text { times_named(result.from_open, result.to_open, id) <= 1 }
  }

  // Open bottles take all the places that they can, and the likeliest other wines take the rest.
  claim result.from_open.size == min(room, pourable(wanted, bag, restaurant, poured, at).size)
  claim result.to_open.map(label => label.wine)
    == openable(wanted, bag, restaurant, poured, at).first_items(room - result.from_open.size)

  poured_count = restaurant.profile.wines.count(id => poured.has(id))
  places_left = max(restaurant.profile.lineup_size - poured_count, 0)
  var from_open = List<Pick>(), to_open = List<WineYear>()
  for done, id in restaurant.profile.wines {
    invariant from_open.size == pourable(wanted[..done], bag, restaurant, poured, at).size
    invariant to_open.map(label => label.wine)
      == openable(wanted[..done], bag, restaurant, poured, at).first_items(places_left)

    // No usable wine has been passed over. Without this, the proof needs a much longer search.
    invariant every wine in wanted[..done] {
      if bag.get(wine) is some(shelf)
          and not poured.has(wine)
          and has_usable(shelf, restaurant, at) {
        any pick in from_open { shelf.samples.has(pick.sample) }
      }
    }

    invariant if is_shelved(bag) {
      every wine: Text {
        times_named(from_open, to_open, wine) <= wanted[..done].count(other => other == wine)
      }
    }

    if poured.has(id) { continue }
    shelf = bag.get(id) else panic("a bag has a shelf for every wine")
    if shelf.pick(restaurant, at) is some(pick) {
      from_open.push(pick)
    } else if to_open.size < places_left
        and vintage_to_open(id, shelf.wine, restaurant) is some(label) {
      to_open.push(label)
    }
  }

  from_open.sort_by(pick => pick.spoils_at)
  prove every id: Text { wanted.count(other => other == id) <= 1 }
  prove if is_shelved(bag) {
    every id: Text { times_named(from_open, to_open, id) <= 1 }
  }

  from_open.truncate(places_left)
  to_open.truncate(places_left - from_open.size)
  Lineup { from_open, to_open }
}

// Whether a new bottle of this wine may be opened. The caller checks its vintage. A wine that's
// been poured has its place already, so likelier ones don't keep it from being replaced if it ran
// dry or turned out to be faulty.
pub fn may_open(bag: Bag, restaurant: Restaurant, poured: [Text], id: Text, at: Moment) -> Bool {
  spec wanted = restaurant.profile.wines
  claim if result {
    wanted.has(id) and bag.get(id) is some(shelf) and not has_usable(shelf, restaurant, at)
  }

  claim if result {
    places_taken(bag, restaurant, poured, id, at) < restaurant.profile.lineup_size
  }

  // A replacement is allowed whenever the other wanted wines leave it a place.
  spec rest = poured.filter(other => other != id)
  claim if poured.has(id)
      and openable(wanted, bag, restaurant, rest, at).has(id)
      and places_taken(bag, restaurant, poured, id, at) < restaurant.profile.lineup_size {
    result
  }

  if not poured.has(id) {
    proof places_are_poured_or_pourable(bag, restaurant, poured, poured, id, at)
    return choose(bag, restaurant, poured, at).to_open.any(label => label.wine == id)
  }

  // For a replacement, choose the lineup as if this wine hadn't been poured. If that opens
  // anything, the other poured wines and the open bottles have left a place, and this wine comes
  // first for it whichever one the lineup names. If it opens nothing, there's no place, or this
  // wine has no vintage to offer.
  others = poured.filter(other => other != id)
  proof places_are_poured_or_pourable(bag, restaurant, poured, others, id, at)
  restaurant.profile.wines.has(id)
    and bag[id].pick(restaurant, at) is none
    and not choose(bag, restaurant, others, at).to_open.is_empty()
}

// How many places a new bottle of `apart_from` can't have. They go to the other wanted wines that
// have been poured, or can be from an open bottle.
pub spec fn places_taken(
  bag: Bag,
  restaurant: Restaurant,
  poured: [Text],
  apart_from: Str,
  at: Moment,
) -> Int {
  restaurant.profile.wines.count(
    id => id != apart_from
      and (poured.has(id) or (bag.get(id) is some(shelf) and has_usable(shelf, restaurant, at)))
  )
}

proof fn places_are_poured_or_pourable(
  bag: Bag,
  restaurant: Restaurant,
  poured: [Text],
  others: [Text],
  id: Text,
  at: Moment,
) {
  spec wanted = restaurant.profile.wines

  require every other: Text { others.has(other) == (other != id and poured.has(other)) }

  claim if not (bag.get(id) is some(shelf) and has_usable(shelf, restaurant, at)) {
    places_taken(bag, restaurant, poured, id, at)
      == wanted.count(other => others.has(other))
        + pourable(wanted, bag, restaurant, others, at).size
  }
}
