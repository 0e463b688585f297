// Recording what's done with bottles. Each function refuses what the rules don't allow.
import error
import server/saved_state { Tx }
import ./board
import ./bottle { max_unfinished }
import ./state { list_key, State }
import ./visit { Visit }
import ./wine { WineYear }

// Something can be recorded after the fact, with the time when it happened.
pub fn time_of(reported: Moment?, visit: Visit, now: Moment) -> Moment {
  at = reported else return now
  if not visit.booked_at <= at <= now {
    reason = error.bad_request("must be between the visit's booking and now", code: "bad_time")
    fail error.with_field(reason, "at")
  }

  at
}

// Opens a bottle of a wine that the visit's lineup says to open, and returns its id. The lineup
// names the newest vintage, but a representative may be carrying another that can be offered.
pub fn open_bottle(
  edit state: State,
  edit tx: Tx,
  visit: Visit,
  label: WineYear,
  at: Moment,
) -> Text {
  wine = state.wines.get(label.wine)
    else fail error.bad_request("there's no such wine", code: "unknown_wine")
  vintage = wine.vintage(label.year)
    else fail error.conflict("that vintage isn't on sale", code: "not_on_sale")
  if not state.restaurant(visit.restaurant).is_undecided(label) {
    fail error.conflict("the restaurant has declined or ordered that vintage", code: "decided")
  }

  lineup = board.lineup_for(state, visit, at)
  if not lineup.to_open.any(wanted => wanted.wine == label.wine) {
    fail error.conflict("the lineup doesn't need a new bottle of that wine", code: "not_needed")
  }

  if state.bottles.count_by(it => it.list, list_key(visit.rep, "unfinished")) >= max_unfinished {
    fail error.conflict("discard some of your bottles first", code: "bag_full")
  }

  id = tx.new_id()
  state.bottles.insert(id, bottle.open(visit.rep, label.wine, wine, vintage, at))
  id
}
