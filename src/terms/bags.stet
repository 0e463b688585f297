// How a bag, or a forecast of one, has to match the stored bottles.
part of terms

// There's a shelf for each wine, as the manager last described it.
pub spec fn has_every_wine(bag: Bag, state: State) -> Bool {
  every id: Text { bag.get(id)?.wine == state.wines.row(id) }
}

// Each sample is one of the representative's unfinished bottles, on its own wine's shelf.
pub spec fn has_only_bottles_of(bag: Bag, state: State, rep: Str) -> Bool {
  every wine_id, shelf in bag {
    every sample in shelf.samples {
      sample.id is some(id)
        and state.bottles.row(id) == sample.bottle
        and sample.bottle.rep == rep
        and sample.bottle.remaining_ml > 0
        and sample.bottle.label.wine == wine_id
    }
  }
}

// Each of the representative's unfinished bottles is in the bag.
pub spec fn has_all_bottles_of(bag: Bag, state: State, rep: Str) -> Bool {
  every id: Text {
    if state.bottles.row(id) is some(bottle) and bottle.rep == rep and bottle.remaining_ml > 0 {
      is_in(bag, Sample { id, bottle })
    }
  }
}

pub spec fn is_in(bag: Bag, sample: Sample) -> Bool {
  bag.get(sample.bottle.label.wine) is some(shelf) and shelf.samples.has(sample)
}

// However far a day is played forward, each stored bottle in its bag is its representative's, and
// is taken to be no fresher and no fuller than it is now.
pub spec fn is_forecast(day: Day, state: State, now: Moment) -> Bool {
  now <= day.position.free_at
    and now <= day.position.driven_at
    and has_every_wine(day.bag, state)
    and every wine_id, shelf in day.bag {
      every sample in shelf.samples {
        if sample.id is some(id) {
          state.bottles.row(id) is some(bottle)
            and bottle.rep == day.rep
            and bottle.label.wine == wine_id
            and bottle.origin() == sample.bottle.origin()
            and bottle.remaining_ml >= sample.bottle.remaining_ml
        }
      }
    }
}
