// Recording what's done with bottles. Each function refuses what the rules don't allow.
import error
import server/saved_state { Tx }
import ./bottle { max_unfinished, Discard, DiscardReason, Handover, Pour }
import ./custody
import ./fields { Milliliters }
import ./hindsight
import ./lineup
import ./state { list_key, manager_role, State }
import ./terms
import ./visit { max_pours, Visit }
import ./visit_lineup
import ./wine { Vintage, WineYear }

fn bad_time(message: error.Sentence) -> error.Error {
  error.with_field(error.bad_request(message, code: "bad_time"), "at")
}

// Something can be recorded after the fact, with the time when it happened.
pub fn time_of(reported: Moment?, visit: Visit, now: Moment) -> Moment {
  at = reported else return now
  if not visit.booked_at <= at <= now {
    fail bad_time("must be between the visit's booking and now")
  }

  at
}

fn is_bag_full(state: State, rep: Str) -> Bool {
  state.bottles.count_by(it => it.list, list_key(rep, "unfinished")) >= max_unfinished
}

// Opens a bottle of a wine that the visit's lineup says to open, and returns its id. The lineup
// names the newest vintage, but a representative may be carrying another that can be offered.
pub fn open_bottle(
  edit state: State,
  edit tx: Tx,
  visit_id: Str,
  visit: Visit,
  label: WineYear,
  at: Moment,
) -> Text {
  // A new bottle is opened only when no usable open one will do.
  claim if succeeds and at >= tx.now { terms.is_needed(old state, visit_id, visit, label, at) }
  claim if succeeds and at < tx.now { terms.is_needed_as_of(old state, visit_id, visit, label, at) }

  // Whatever the lineup says to open now can be, while the bag has room.
  claim if at >= tx.now
      and visit_lineup.lineup_for(old state, visit_id, visit, at) returns shown
      and shown.to_open.has(label)
      and (old state).bottles.rows_with(it => it.list, list_key(visit.rep, "unfinished")).size()
        < 200 {
    succeeds
  }

  // What's saved is one full bottle, as it was asked for.
  claim if succeeds {
    state.bottles.differs_only_at((old state).bottles, result)
      and state.bottles.row(result) is some(opened)
      and opened.rep == visit.rep
      and opened.label == label
      and opened.opened_at == at
      and state.wines.row(label.wine) is some(described)
      and opened.remaining_ml == opened.size_ml == described.bottle_ml
      and described.vintages.has(Vintage { year: label.year, bottle_cost: opened.cost })
  }

  wine = state.wines.get(label.wine)
    else fail error.bad_request("there's no such wine", code: "unknown_wine")
  vintage = wine.vintage(label.year)
    else fail error.conflict("that vintage isn't on sale", code: "not_on_sale")
  if not state.restaurant(visit.restaurant).is_undecided(label) {
    fail error.conflict("the restaurant has declined or ordered that vintage", code: "decided")
  }

  is_needed = if at < tx.now {
    hindsight.needs_new_bottle_as_of(state, visit_id, visit, label.wine, at)
  } else {
    visit_lineup.needs_new_bottle(state, visit_id, visit, label.wine, at)
  }

  if not is_needed {
    fail error.conflict("the lineup doesn't need a new bottle of that wine", code: "not_needed")
  }

  if is_bag_full(state, visit.rep) {
    fail error.conflict("discard some of your bottles first", code: "bag_full")
  }

  id = tx.new_id()
  state.bottles.insert(id, bottle.open(visit.rep, label.wine, wine, vintage, at))
  id
}

fn nothing_left() -> error.Error { error.conflict("the bottle is empty", code: "empty") }

fn past_keeping_time() -> error.Error {
  error.conflict("the bottle is past its keeping time", code: "spoiled")
}

fn not_yours_then() -> error.Error { bad_time("you didn't have the bottle then") }

fn more_than_is_left() -> error.Error {
  error.conflict("the bottle doesn't have that much left", code: "too_much")
}

// A pour needn't be in the lineup, since wine that's open is better tasted than wasted.
pub fn pour(edit state: State, edit tx: Tx, visit: Visit, pour: Pour) {
  // It's accepted just when it may be poured, the bottle has that much, and the visit has room.
  claim succeeds
    == (terms.may_pour(old state, visit, pour)
      and (old state).bottles.row(pour.bottle) is some(was)
      and pour.ml <= was.remaining_ml
      and (old state).pours.rows_with(it => it.visit, pour.visit).size() < 100)

  // A refusal gives away nothing about someone else's bottle, not even that there is one.
  claim if (old state).bottles.row(pour.bottle)?.rep != visit.rep {
    fails refusal and identical(refusal, error.not_found())
  }

  // That much is recorded, and comes out of that bottle alone.
  claim if succeeds {
    (any id: Text {
      (old state).pours.row(id) is none and state.pours.row(id) == pour
    })
      and state.bottles.differs_only_at((old state).bottles, pour.bottle)
      and (old state).bottles.row(pour.bottle) is some(was)
      and state.bottles.row(pour.bottle) is some(now)
      and now.poured_ml == was.poured_ml + pour.ml
      and now.remaining_ml == was.remaining_ml - pour.ml
  }

  var bottle = error.found(state.bottles.get(pour.bottle))
  if bottle.rep != visit.rep { fail error.not_found() }
  if pour.at < bottle.opened_at { fail bad_time("the bottle wasn't open yet") }
  if not custody.had_bottle(state, visit.rep, pour.bottle, pour.at) { fail not_yours_then() }

  if pour.at >= bottle.spoils_at(state.wine(bottle.label.wine)) { fail past_keeping_time() }

  if state.restaurant(visit.restaurant).declined.has(bottle.label) {
    fail error.conflict("the restaurant has declined that vintage", code: "declined")
  }

  if state.pours.count_by(it => it.visit, pour.visit) >= max_pours {
    fail error.conflict("that visit has too many pours", code: "too_many_pours")
  }

  if not bottle.pour(pour.ml) { fail more_than_is_left() }
  state.bottles.put(pour.bottle, bottle)
  state.pours.insert(tx.new_id(), pour)
}

// With no amount, this discards all that's left, and with no time, it happens now.
pub fn discard(
  edit state: State,
  edit tx: Tx,
  bottle_id: Str,
  amount: Milliliters?,
  reason: DiscardReason,
  reported: Moment?,
) {
  // Any amount that's left now can be discarded, at any time from the bottle's opening until now.
  // Anyone but a manager has to have had it then.
  claim if (old state).bottles.row(bottle_id) is some(was) {
    succeeds
      == (1 <= (amount else was.remaining_ml) <= was.remaining_ml
        and if reported is some(at) { was.opened_at <= at <= tx.now }
        and (tx.role >= manager_role
          or terms.had_bottle(old state, tx.user_id, bottle_id, reported else tx.now)))
  }

  // It's recorded with that reason and time.
  claim if succeeds {
    any id: Text {
      (old state).discards.row(id) is none
        and state.discards.row(id) is some(saved)
        and saved.bottle == bottle_id
        and saved.reason == reason
        and saved.at == (reported else tx.now)
    }
  }

  // Just that much comes out of that bottle.
  claim if succeeds {
    state.bottles.differs_only_at((old state).bottles, bottle_id)
      and (old state).bottles.row(bottle_id) is some(was)
      and state.bottles.row(bottle_id) is some(now)
      and now.discarded_ml == was.discarded_ml + (amount else was.remaining_ml)
      and now.poured_ml == was.poured_ml
  }

  var bottle = state.bottle(bottle_id)
  at = reported else tx.now
  if reported is not none and not bottle.opened_at <= at <= tx.now {
    fail bad_time("must be between the bottle's opening and now")
  }

  // A manager may date a discard to a time when anyone had the bottle.
  is_manager = tx.role >= manager_role
  if not is_manager and not custody.had_bottle(state, tx.user_id, bottle_id, at) {
    fail not_yours_then()
  }

  left = Milliliters.of(bottle.remaining_ml) else fail nothing_left()
  ml = amount else left
  if not bottle.discard(ml) { fail more_than_is_left() }
  state.bottles.put(bottle_id, bottle)
  state.discards.insert(tx.new_id(), Discard { bottle: bottle_id, ml, reason, by: tx.user_id, at })
}

// Puts a bottle in the receiver's bag, with all that's left in it.
pub fn hand_over(edit state: State, edit tx: Tx, bottle_id: Str, receiver: Str) {
  // It's accepted just when it's someone else's, unfinished and unspoiled, and their bag has room.
  claim if (old state).bottles.row(bottle_id) is some(was)
      and (old state).wines.row(was.label.wine) is some(wine) {
    succeeds
      == (was.rep != receiver
        and was.remaining_ml > 0
        and lineup.is_within_keeping_time(was, wine, tx.now)
        and (old state).bottles.rows_with(it => it.list, list_key(receiver, "unfinished")).size()
          < 200)
  }

  // Just that bottle changes hands. It holds as much as it did, and spoils when it would have.
  claim if succeeds {
    state.bottles.differs_only_at((old state).bottles, bottle_id)
      and (old state).bottles.row(bottle_id) is some(was)
      and state.bottles.row(bottle_id) is some(now)
      and now.rep == receiver
      and now.received_at == tx.now
      and now.remaining_ml == was.remaining_ml
      and now.label == was.label
      and now.opened_at == was.opened_at
      and state.wines.row(now.label.wine) == (old state).wines.row(was.label.wine)
  }

  var bottle = state.bottle(bottle_id)
  if bottle.rep == receiver {
    fail error.conflict("they already have that bottle", code: "same_rep")
  }

  match bottle.condition(state.wine(bottle.label.wine), tx.now) {
    :empty => fail nothing_left()
    :spoiled => fail past_keeping_time()
    :open | :low => {}
  }

  if is_bag_full(state, receiver) {
    fail error.conflict("they have too many unfinished bottles", code: "bag_full")
  }

  state.handovers.insert(tx.new_id(), Handover {
    bottle: bottle_id,
    from: bottle.rep,
    received_at: bottle.received_at,
    at: tx.now,
  })

  bottle.hand_to(receiver, tx.now)
  state.bottles.put(bottle_id, bottle)
}
