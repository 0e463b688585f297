// Which visits are booked, and what has been poured at them.
part of terms

pub spec fn is_booked_by(state: State, visit_id: Str, rep: Str) -> Bool {
  state.visits.row(visit_id) is some(visit) and visit.rep == rep and visit.ending is none
}

pub spec fn has_pour(state: State, visit_id: Str) -> Bool {
  any id: Text { state.pours.row(id) is some(pour) and pour.visit == visit_id }
}

// Whether that vintage has been poured at the visit.
pub spec fn has_tasted(state: State, visit_id: Str, label: WineYear) -> Bool {
  any id: Text {
    state.pours.row(id) is some(pour)
      and pour.visit == visit_id
      and state.bottles.row(pour.bottle)?.label == label
  }
}

// Whether any vintage of that wine has been poured at the visit.
pub spec fn has_poured(state: State, visit_id: Str, wine_id: Str) -> Bool {
  any label: WineYear { label.wine == wine_id and has_tasted(state, visit_id, label) }
}

// Whether anyone has poured it there, at any visit, however that ended.
pub spec fn has_ever_tasted(state: State, restaurant_id: Str, label: WineYear) -> Bool {
  any id: Text {
    state.visits.row(id) is some(visit)
      and visit.restaurant == restaurant_id
      and has_tasted(state, id, label)
  }
}
