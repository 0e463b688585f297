// Choosing what to pour at one restaurant.
import ./bottle { Bottle }
import ./restaurant { Restaurant }
import ./wine { Wine, WineYear }

// A bottle in a representative's bag. One that a plan only expects to be opened has no id.
pub data Sample { id: Text?, bottle: Bottle }

// A wine, and the bottles of it that a representative has open.
pub data Shelf { wine: Wine, samples: List<Sample> = [] }

// A shelf for each of the winery's wines, by the wine's id.
pub type Bag = Map<Text, Shelf>

// One tasting, from an open bottle.
pub data Pick { sample: Sample, spoils_at: Moment }

// What to pour from open bottles, with the first to spoil first, and what to open.
pub data Lineup { from_open: List<Pick>, to_open: List<WineYear> }

pub fn Lineup.size(self) -> Int { @from_open.size + @to_open.size }

// The claims below use these, which share no code with the choice itself.
spec fn is_within_keeping_time(bottle: Bottle, wine: Wine, at: Moment) -> Bool {
  at < bottle.opened_at + 1h * wine.keeps_hours
}

spec fn might_buy(restaurant: Restaurant, wine: Wine, label: WineYear) -> Bool {
  (any vintage in wine.vintages { vintage.year == label.year })
    and not restaurant.declined.has(label)
    and not restaurant.ordered.has(label)
}

spec fn will_do(bottle: Bottle, wine: Wine, restaurant: Restaurant, at: Moment) -> Bool {
  is_within_keeping_time(bottle, wine, at)
    and bottle.remaining_ml >= wine.tasting_ml
    and might_buy(restaurant, wine, bottle.label)
}

spec fn has_usable(shelf: Shelf, restaurant: Restaurant, at: Moment) -> Bool {
  any sample in shelf.samples { will_do(sample.bottle, shelf.wine, restaurant, at) }
}

// Finds the usable bottle that will spoil first.
fn Shelf.pick(self, restaurant: Restaurant, at: Moment) -> Pick? {
  claim (result is not none) == has_usable(self, restaurant, at)
  claim if result is some(pick) {
    @samples.has(pick.sample) and will_do(pick.sample.bottle, @wine, restaurant, at)
  }

  usable = @samples.filter(sample => {
    label = sample.bottle.label
    sample.bottle.condition(@wine, at) is :open
      and @wine.vintage(label.year) is not none
      and restaurant.is_undecided(label)
  })

  sample = try usable.min_by(each => each.bottle.opened_at)
  Pick { sample, spoils_at: sample.bottle.spoils_at(@wine) }
}

// Finds the newest vintage that the restaurant hasn't made up its mind about.
fn vintage_to_open(wine_id: Str, wine: Wine, restaurant: Restaurant) -> WineYear? {
  claim if result is some(label) { label.wine == wine_id and might_buy(restaurant, wine, label) }

  labels = wine.vintages.map(vintage => WineYear { wine: wine_id, year: vintage.year })
  labels.filter(label => restaurant.is_undecided(label)).max_by(label => label.year)
}

// Chooses what's still to be poured at a visit. `poured` has the ids of the wines that already
// have been, once each, and they count toward the lineup's size.
pub fn choose(bag: Bag, restaurant: Restaurant, poured: [Text], at: Moment) -> Lineup {
  // No bottle is past its keeping time.
  claim every pick in result.from_open {
    any id in restaurant.profile.wines {
      bag.get(id) is some(shelf)
        and shelf.samples.has(pick.sample)
        and is_within_keeping_time(pick.sample.bottle, shelf.wine, at)
    }
  }

  // No vintage has been declined.
  claim every pick in result.from_open { not restaurant.declined.has(pick.sample.bottle.label) }
  claim every label in result.to_open { not restaurant.declined.has(label) }

  // A wine is opened only if none of its open bottles will do.
  claim every label in result.to_open {
    bag.get(label.wine) is some(shelf) and not has_usable(shelf, restaurant, at)
  }

  // While there's room, and so before anything is opened, every wine that can be poured from an
  // open bottle is.
  claim if result.from_open.size + poured.size < restaurant.profile.lineup_size {
    every id in restaurant.profile.wines {
      if bag.get(id) is some(shelf) and not poured.has(id) and has_usable(shelf, restaurant, at) {
        any pick in result.from_open { shelf.samples.has(pick.sample) }
      }
    }
  }

  claim result.from_open.size + result.to_open.size
    <= max(restaurant.profile.lineup_size - poured.size, 0)

  places = max(restaurant.profile.lineup_size - poured.size, 0)
  var from_open = List<Pick>(), to_open = List<WineYear>()
  for id in restaurant.profile.wines {
    if poured.has(id) { continue }
    shelf = bag.get(id) else panic("a bag has a shelf for every wine")
    if shelf.pick(restaurant, at) is some(pick) {
      from_open.push(pick)
    } else if to_open.size < places and vintage_to_open(id, shelf.wine, restaurant) is some(label) {
      to_open.push(label)
    }
  }

  from_open.sort_by(pick => pick.spoils_at)
  from_open.truncate(places)
  to_open.truncate(places - from_open.size)
  Lineup { from_open, to_open }
}
