// Looking up what has been poured, at a visit or at a restaurant.
import ./bottle { Pour }
import ./state { State }
import ./terms
import ./wine { WineYear }

pub fn pours_at(state: State, visit_id: Str) -> List<Pour> {
  claim every pour in result {
    pour.visit == visit_id and any id: Text { state.pours.row(id) == pour }
  }

  claim every id: Text {
    if state.pours.row(id) is some(pour) and pour.visit == visit_id { result.has(pour) }
  }

  state.pours.all_with_key(it => it.visit, visit_id).values()
}

// A booked visit that has a pour is under way.
pub fn has_pour(state: State, visit_id: Str) -> Bool {
  claim result == terms.has_pour(state, visit_id)

  not pours_at(state, visit_id).is_empty()
}

// The vintages that have been poured at a visit.
pub fn tasted_at(state: State, visit_id: Str) -> List<WineYear> {
  claim every label in result { terms.has_tasted(state, visit_id, label) }
  claim every label: WineYear {
    if terms.has_tasted(state, visit_id, label) { result.has(label) }
  }

  Set.of(pours_at(state, visit_id).map(pour => state.bottle(pour.bottle).label)).keys()
}

// The vintages that have been poured at any of a restaurant's visits.
pub fn ever_tasted_at(state: State, restaurant_id: Str) -> Set<WineYear> {
  claim every label: WineYear {
    result.has(label) == terms.has_ever_tasted(state, restaurant_id, label)
  }

  var tasted = Set<WineYear>()
  ids = state.visits.all_with_key(it => it.restaurant, restaurant_id).keys()
  for done, id in ids {
    invariant every label: WineYear {
      tasted.has(label) == any earlier in ids[..done] { terms.has_tasted(state, earlier, label) }
    }

    tasted.extend(tasted_at(state, id))
  }

  tasted
}

pub fn wines_poured_at(state: State, visit_id: Str) -> List<Text> {
  claim every id in result { terms.has_poured(state, visit_id, id) }
  claim every id: Text {
    if terms.has_poured(state, visit_id, id) { result.has(id) }
  }

  claim every id: Text { result.count_of(id) <= 1 }

  Set.of(tasted_at(state, visit_id).map<Text>(label => label.wine)).keys()
}
