// A visit as it's sent to clients.
import json { Json }
import ../bottle { Pour }
import ../lineup { Lineup }
import ../pour_log
import ../report { Report }
import ../restaurant { Profile }
import ../state { State }
import ../terms
import ../visit { Status, Visit }
import ../visit_lineup
import ../wine { WineYear, Year }

pub data VisitView {
  id: Text,
  rep: Text,
  restaurant: Place,
  status: Status,
  is_follow_up: Bool,
  booked_at: Moment,
  expected_at: Moment? = none,  // only on a board
  ended_at: Moment?,
  lineup: List<Tasting>,
  pours: List<PourView>,
  report: Report?,
}

pub VisitView is Json

pub data Place { id: Text, name: Text, address: Text, area: Text }

pub fn place(id: Str, profile: Profile) -> Place {
  Place { id, name: profile.name, address: profile.address, area: profile.area }
}

pub data Tasting {
  wine: Text,
  name: Text,
  year: Year,
  ml: Int,
  source: Source,
  bottle: Text? = none,
  spoils_at: Moment? = none,
}

// An `earlier_call` bottle is one that a visit higher on the board is expected to open.
pub type Source = open | earlier_call | new

// No vintage that's shown has been declined, and each bottle is the representative's and will do.
pub spec fn VisitView.is_safe(self, state: State, now: Moment) -> Bool {
  state.restaurants.row(@restaurant.id) is some(restaurant) and every item in @lineup {
    not restaurant.declined.has(item.label())
      and if item.bottle is some(id) {
        state.bottles.row(id) is some(bottle)
          and bottle.label == item.label()
          and terms.is_usable(state, bottle, @rep, restaurant, now)
      }
  }
}

// No wine is shown as one to open while the representative has a bottle of it that will do.
pub spec fn VisitView.is_thrifty(self, state: State, now: Moment) -> Bool {
  state.restaurants.row(@restaurant.id) is some(restaurant) and every item in @lineup {
    if item.source is :new {
      not terms.has_usable(state, item.wine, @rep, restaurant, now)
    }
  }
}

spec fn Tasting.label(self) -> WineYear { WineYear { wine: @wine, year: @year } }

fn tasting(state: State, label: WineYear, source: Source) -> Tasting {
  wine = state.wine(label.wine)
  Tasting { wine: label.wine, name: wine.name, year: label.year, ml: wine.tasting_ml, source }
}

fn tastings(state: State, lineup: Lineup) -> List<Tasting> {
  from_open = lineup.from_open.map(pick => Tasting {
    ..tasting(
      state,
      pick.sample.bottle.label,
      if pick.sample.id is none { :earlier_call } else { :open },
    ),
    bottle: pick.sample.id,
    spoils_at: pick.spoils_at,
  })

  from_open + lineup.to_open.map(label => tasting(state, label, :new))
}

pub data PourView { bottle: Text, wine: Text, year: Int, ml: Int, at: Moment }

fn pour_view(state: State, pour: Pour) -> PourView {
  label = state.bottle(pour.bottle).label
  PourView { bottle: pour.bottle, wine: label.wine, year: label.year, ml: pour.ml, at: pour.at }
}

pub fn with_lineup(state: State, id: Str, visit: Visit, lineup: Lineup) -> VisitView {
  claim result.id == id and result.rep == visit.rep and result.restaurant.id == visit.restaurant
  claim result.lineup.size == lineup.size()
  claim every item in result.lineup {
    if item.source is :new {
      item.bottle is none and item.spoils_at is none and lineup.to_open.has(item.label())
    } else {
      any pick in lineup.from_open {
        pick.sample.id == item.bottle
          and pick.spoils_at == item.spoils_at
          and pick.sample.bottle.label == item.label()
      }
    }
  }

  profile = state.restaurant(visit.restaurant).profile
  VisitView {
    id,
    rep: visit.rep,
    restaurant: place(visit.restaurant, profile),
    status: visit.status(),
    is_follow_up: visit.is_follow_up,
    booked_at: visit.booked_at,
    ended_at: visit.ending?.at,
    lineup: tastings(state, lineup),
    pours: pour_log.pours_at(state, id).map(pour => pour_view(state, pour)),
    report: visit.ending?.report,
  }
}

// A booked visit is shown with the lineup that it would have now, and one that has ended with none.
pub fn view(state: State, id: Str, visit: Visit, now: Moment) -> VisitView {
  claim result.rep == visit.rep and result.restaurant.id == visit.restaurant
  claim result.is_safe(state, now) and result.is_thrifty(state, now)

  lineup = if visit.ending is none {
    visit_lineup.lineup_for(state, id, visit, now)
  } else {
    Lineup { from_open: [], to_open: [] }
  }

  with_lineup(state, id, visit, lineup)
}
