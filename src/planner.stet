// Choosing a representative's next restaurant, by playing their day forward one call at a time.
import ./area
import ./bottle
import ./itinerary { call_length, Position, Stop, Timing }
import ./lineup { Bag, Lineup, Sample }
import ./restaurant { Restaurant }

// A bottle that spoils within this time may not get another chance.
const last_chance = 24h

// A representative and their bag, as they're expected to be after the calls so far.
pub data Day { rep: Text, bag: Bag, position: Position }

// A call as it's expected to go.
pub data Call { begins_at: Moment, lineup: Lineup }

// The shelves are as they were, except that stored bottles may hold less and planned ones be added.
spec fn is_drawn_from(bag: Bag, was: Bag) -> Bool {
  (every id: Text { bag.get(id)?.wine == was.get(id)?.wine }) and every id, shelf in bag {
    every sample in shelf.samples {
      sample.id is none
        or (was.get(id) is some(stocked) and any earlier in stocked.samples {
          earlier.id == sample.id
            and earlier.bottle.origin() == sample.bottle.origin()
            and earlier.bottle.remaining_ml >= sample.bottle.remaining_ml
        })
    }
  }
}

// Plays a call forward.
pub fn Day.make_call(edit self, restaurant: Restaurant, poured: [Text]) -> Call {
  claim result.lineup == lineup.choose(old @bag, restaurant, poured, result.begins_at)
  claim is_drawn_from(@bag, old @bag) and @rep == old @rep

  spec stop = Stop {
    area: area.key(restaurant.profile.area),
    hours: restaurant.profile.hours,
    has_pour: not poured.is_empty(),
  }

  claim (old @position).can_make(stop, result.begins_at)
  claim @position == (old @position).after(stop, result.begins_at)

  begins_at = @position.call_at(itinerary.stop_at(restaurant.profile, not poured.is_empty()))
  chosen = lineup.choose(@bag, restaurant, poured, begins_at)
  for pick in chosen.from_open {
    invariant is_drawn_from(@bag, old @bag)

    edit shelf = @bag[pick.sample.bottle.label.wine]
    place = shelf.samples.find(pick.sample) else panic("a pick comes from its wine's shelf")
    if not shelf.samples[place].bottle.pour(shelf.wine.tasting_ml) {
      panic("a pick holds a tasting")
    }
  }

  for label in chosen.to_open {
    invariant is_drawn_from(@bag, old @bag)

    edit shelf = @bag[label.wine]
    vintage = shelf.wine.vintage(label.year) else panic("a lineup's vintages are on sale")
    var opened = bottle.open(@rep, label.wine, shelf.wine, vintage, begins_at)
    if not opened.pour(shelf.wine.tasting_ml) { panic("a full bottle holds a tasting") }
    shelf.samples.push(Sample { id: none, bottle: opened })
  }

  Call { begins_at, lineup: chosen }
}

// What a call on one restaurant would do.
pub type Prospect {
  pub readonly restaurant_id: Text,
  pub readonly timing: Timing,
  rescued: Size,  // how many of the open bottles are on their last chance
  from_open: Size,
  is_follow_up: Bool,
  to_open: Size,
  waiting_since: Moment,
} where rescued <= from_open

// Returns none if there's no reason to call.
pub fn Day.prospect(self, restaurant_id: Str, restaurant: Restaurant, timing: Timing) -> Prospect? {
  // A bottle is only worth a drive if it will last to the end of the call.
  chosen = lineup.choose(@bag, restaurant, [], timing.begins_at + call_length)
  is_follow_up = restaurant.follow_up is not none
  if chosen.size() == 0 and not is_follow_up { return none }

  Prospect {
    restaurant_id,
    timing,
    rescued: chosen.from_open.count(pick => pick.spoils_at <= timing.begins_at + last_chance),
    from_open: chosen.from_open.size,
    is_follow_up,
    to_open: chosen.to_open.size,
    waiting_since: restaurant.rests_until else Moment.epoch(),
  }
}

// Whether it's as fair a choice as `chosen`, going by when the two can begin.
spec fn Prospect.rivals(self, chosen: Prospect) -> Bool {
  @timing.is_within_reach
    or (not chosen.timing.is_within_reach and @timing.begins_at == chosen.timing.begins_at)
}

pub fn best(prospects: [Prospect]) -> Prospect? {
  claim (result is none) == prospects.is_empty()
  claim if result is some(chosen) { prospects.has(chosen) }

  // Nobody is sent out of reach, unless nothing is within it and nothing can begin sooner.
  claim if result is some(chosen) and not chosen.timing.is_within_reach {
    every other in prospects {
      not other.timing.is_within_reach and chosen.timing.begins_at <= other.timing.begins_at
    }
  }

  // Nobody is sent where nothing open can be poured, if there's a rival where something can.
  claim if result is some(chosen) {
    every other in prospects {
      if other.rivals(chosen) and other.from_open > 0 { chosen.from_open > 0 }
    }
  }

  // No rival would save more bottles that are about to spoil.
  claim if result is some(chosen) {
    every other in prospects {
      if other.rivals(chosen) { other.rescued <= chosen.rescued }
    }
  }

  prospects.min_by(
    it => (
      it.timing.turn(),
      (-it.rescued, it.from_open == 0, it.timing.needs_drive, -it.from_open),
      (not it.is_follow_up, it.to_open, it.waiting_since),
    )
  )
}
