// The rules that `State.rules` has proved of every route. Each compares the state before a change
// with the state after it. The few terms that they add come last.
part of terms

// Each bottle that a change adds is needed at one of its representative's booked visits.
pub spec fn opens_only_when_needed(before: State, after: State, tx: Tx) -> Bool {
  every id: Text {
    if before.bottles.row(id) is none and after.bottles.row(id) is some(bottle) {
      any visit_id: Text {
        before.visits.row(visit_id) is some(visit)
          and bottle.opened_by() == bottle.rep == visit.rep
          and bottle.received_at is none
          and may_record(tx, visit, bottle.opened_at)
          and if bottle.opened_at < tx.now {
            is_needed_as_of(before, visit_id, visit, bottle.label, bottle.opened_at)
          } else {
            is_needed(before, visit_id, visit, bottle.label, bottle.opened_at)
          }
      }
    }
  }
}

// Each pour that a change adds is one that may be poured at its visit.
pub spec fn pours_only_what_it_may(before: State, after: State, tx: Tx) -> Bool {
  every id: Text {
    if before.pours.row(id) is none and after.pours.row(id) is some(pour) {
      before.visits.row(pour.visit) is some(visit)
        and may_record(tx, visit, pour.at)
        and may_pour(before, visit, pour)
    }
  }
}

// Each discard that a change adds is for now, or for a time since its bottle was opened. Unless
// it's a manager's, the change's user has the bottle, and had it then.
pub spec fn discards_only_what_it_may(before: State, after: State, tx: Tx) -> Bool {
  every id: Text {
    if before.discards.row(id) is none and after.discards.row(id) is some(discard) {
      before.bottles.row(discard.bottle) is some(bottle)
        and (discard.at == tx.now or bottle.opened_at <= discard.at <= tx.now)
        and (tx.role >= manager_role
          or (bottle.rep == tx.user_id
            and had_bottle(before, tx.user_id, discard.bottle, discard.at)))
    }
  }
}

// No change alters who had a bottle at any earlier time, so giving one away can't excuse an
// opening, and being given one can't forbid it.
pub spec fn remembers_who_had_bottles(before: State, after: State, tx: Tx) -> Bool {
  every id: Text, rep: Text, at: Moment {
    if before.bottles.row(id) is not none and at < tx.now {
      had_bottle(after, rep, id, at) == had_bottle(before, rep, id, at)
    }
  }
}

// When a change saves a report, its declines and orders reach the restaurant, where lineups look.
pub spec fn records_decisions(before: State, after: State) -> Bool {
  every id: Text {
    if before.visits.row(id)?.ending is none
        and after.visits.row(id) is some(visit)
        and visit.ending?.report is some(report) {
      after.restaurants.row(visit.restaurant) is some(restaurant)
        and report.declined.all(label => restaurant.declined.has(label))
        and report.orders.all(order => restaurant.ordered.has(WineYear {
          wine: order.wine,
          year: order.year,
        }))
    }
  }
}

// No change makes such a visit, whether by booking it or by closing its restaurant.
pub spec fn adds_no_wasted_trip(before: State, after: State) -> Bool {
  every id: Text {
    if is_wasted_trip(after, id) { is_wasted_trip(before, id) }
  }
}

// A change that closes a restaurant leaves a visit there as it was, if it has a pour.
pub spec fn closing_spares_poured_visits(before: State, after: State) -> Bool {
  every id: Text {
    if before.visits.row(id) is some(visit)
        and has_pour(before, id)
        and is_active(before, visit.restaurant)
        and not is_active(after, visit.restaurant) {
      after.visits.row(id) == visit
    }
  }
}

// Whether the change's user may record something as having happened at this visit at that time.
spec fn may_record(tx: Tx, visit: Visit, at: Moment) -> Bool {
  visit.rep == tx.user_id
    and visit.ending is none
    and (at == tx.now or visit.booked_at <= at <= tx.now)
}

// The bottle is the representative's and was at the time, was open and within its keeping time, and
// is of a vintage that the restaurant hasn't declined.
pub spec fn may_pour(state: State, visit: Visit, pour: Pour) -> Bool {
  state.bottles.row(pour.bottle) is some(bottle)
    and bottle.rep == visit.rep
    and had_bottle(state, visit.rep, pour.bottle, pour.at)
    and bottle.opened_at <= pour.at
    and state.wines.row(bottle.label.wine) is some(wine)
    and lineup.is_within_keeping_time(bottle, wine, pour.at)
    and state.restaurants.row(visit.restaurant) is some(restaurant)
    and not restaurant.declined.has(bottle.label)
}

spec fn is_active(state: State, restaurant_id: Str) -> Bool {
  state.restaurants.row(restaurant_id) is some(restaurant) and restaurant.profile.is_active
}

// The visit sends someone to an inactive restaurant, with no pour there to report.
spec fn is_wasted_trip(state: State, id: Str) -> Bool {
  state.visits.row(id) is some(visit)
    and visit.ending is none
    and not is_active(state, visit.restaurant)
    and not has_pour(state, id)
}
