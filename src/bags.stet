// Packing a representative's bag from the stored rows.
import ./lineup { Bag, Sample, Shelf }
import ./state { list_key, State }
import ./terms

pub fn empty_bag(state: State) -> Bag {
  claim terms.has_every_wine(result, state)
  claim every _, shelf in result { shelf.samples.is_empty() }

  var shelves = Bag()
  for row in state.wines.all() {
    invariant every id: Text {
      _rest.rows_left().has(id) or shelves.get(id)?.wine == state.wines.row(id)
    }

    shelves[row.key()] = Shelf { wine: row.value() }
  }

  shelves
}

pub fn bag_of(state: State, rep: Str) -> Bag {
  require not rep.is_empty()  // In the index, that stands for everyone.

  // It has all of the representative's unfinished bottles, and only those.
  claim terms.has_every_wine(result, state)
  claim terms.has_all_bottles_of(result, state, rep)
  claim terms.has_only_bottles_of(result, state, rep)

  // So an unfinished bottle is in exactly one person's bag.
  claim every id: Text {
    if state.bottles.row(id) is some(bottle) and bottle.remaining_ml > 0 {
      terms.is_in(result, Sample { id, bottle }) == (bottle.rep == rep)
    }
  }

  var shelves = empty_bag(state)
  for row in state.bottles.all_with_key(it => it.list, list_key(rep, "unfinished")) {
    invariant terms.has_every_wine(shelves, state)
    invariant terms.has_only_bottles_of(shelves, state, rep)
    invariant every id: Text {
      if state.bottles.row(id) is some(own) and own.rep == rep and own.remaining_ml > 0 {
        _rest.rows_left().has(id) or terms.is_in(shelves, Sample { id, bottle: own })
      }
    }

    bottle = row.value()
    shelves[bottle.label.wine].samples.push(Sample { id: row.key(), bottle })
  }

  shelves
}
