// These break each rule in `State.rules` on purpose. The routes never do, so nothing else would
// notice if a rule were weakened.
import ./fields { Milliliters }
import ./samples { buyer_of, chenin, chenin_bottle, label, noon, sample }
import ./visit { Ending }

const booked = Visit { rep: "ann", restaurant: "oak", booked_at: noon }
const canceled = Visit { ..booked, ending: Ending { at: noon } }
const gift = Handover { bottle: "first", from: "cy", received_at: none, at: noon }

// Takes wine out of the first bottle, and records a pour that needn't match.
fn add_pour(edit state: State, id: Str, taken: Milliliters, recorded: Milliliters) {
  expect state.bottles.update("first", bottle => { expect bottle.pour(taken) })
  state.pours.put(id, Pour { bottle: "first", visit: "today", ml: recorded, at: noon })
}

fn add_discard(edit state: State, id: Str, taken: Milliliters, recorded: Milliliters) {
  expect state.bottles.update("first", bottle => { expect bottle.discard(taken) })
  state.discards.put(id, Discard {
    bottle: "first",
    ml: recorded,
    reason: :spilled,
    by: "ann",
    at: noon,
  })
}

fn sample_state() -> State {
  var state = State {}
  state.wines.insert("chenin", chenin)
  state.restaurants.insert("oak", buyer_of(["chenin"]))
  state.restaurants.insert("fig", Restaurant {
    ..buyer_of([], "Fig"),
    declined: Set.of([label("chenin")]),
  })

  state.visits.insert("earlier", canceled)
  state.visits.insert("today", booked)
  state.bottles.insert("first", chenin_bottle())
  add_pour(edit state, "taste", 60, 60)
  add_discard(edit state, "spill", 5, 5)
  state.handovers.insert("gift", gift)
  state
}

// Returns the rule that refuses this user's edit of the sample state, or "" if none does.
fn refusal(user_id: Str, make_edit: fn(edit State)) -> Text {
  before = sample_state()
  role = if user_id == "manager" { manager_role } else { 0 }
  var after = copy before, tx = saved_state.fake_tx(user_id, Moment.epoch(), role)
  make_edit(edit after)
  saved_state.run_rules(before, after, edit tx)
  if tx.broken_rule is some(broken) { "{broken.text()}" } else { "" }
}

fn add_wines(edit state: State, count: Int) {
  for i in 0..count {
    state.wines.insert("{i}", Wine { ..chenin, name: "Wine {i}" })
  }
}

test "only the manager changes wines, and none is removed" {
  rule = "only the manager changes wines, and none is removed"
  expect refusal("manager", state => add_wines(edit state, 1)) == ""
  expect refusal("ann", state => add_wines(edit state, 1)) == rule
  expect refusal("manager", state => state.wines.remove("chenin")) == rule
}

test "there are at most 500 wines" {
  expect refusal("manager", state => add_wines(edit state, 499)) == ""
  expect refusal("manager", state => add_wines(edit state, 500)) == "There are too many wines."
}

fn add_restaurants(edit state: State, count: Int) {
  for i in 0..count {
    state.restaurants.insert("{i}", buyer_of([], "Restaurant {i}"))
  }
}

test "only the manager describes restaurants, and none is removed" {
  rule = "only the manager describes restaurants, and none is removed"
  expect refusal("manager", state => state.restaurants.put("oak", buyer_of([]))) == ""
  expect refusal("ann", state => state.restaurants.put("oak", buyer_of([]))) == rule
  expect refusal("ann", state => add_restaurants(edit state, 1)) == rule
  expect refusal("manager", state => state.restaurants.remove("oak")) == rule
}

test "there are at most 5,000 restaurants" {
  expect refusal("manager", state => add_restaurants(edit state, 4_998)) == ""
  expect refusal("manager", state => add_restaurants(edit state, 4_999))
    == "There are too many restaurants."
}

test "only the manager sets a representative's areas" {
  paarl = Territory { areas: ["Paarl"] }
  expect refusal("manager", state => state.territories.put("ann", paarl)) == ""
  expect refusal("ann", state => state.territories.put("ann", paarl))
    == "only the manager sets a representative's areas"
}

test "a visit is changed only by its representative or the manager" {
  rule = "a visit is changed only by its representative or the manager"
  expect refusal(each("ann", "manager"), state => state.visits.put("today", canceled)) == ""
  expect refusal("bo", state => state.visits.put("today", canceled)) == rule
  expect refusal("bo", state => state.visits.put("today", Visit { ..booked, rep: "bo" })) == rule
  expect refusal("ann", state => state.visits.remove("today")) == rule
}

test "the store won't take a second booked visit to a restaurant" {
  visits = sample_state().visits
  expect visits.has_conflict("second", Visit { ..booked, rep: "bo" })
  expect not visits.has_conflict("second", each(canceled, Visit { ..booked, restaurant: "fig" }))
}

test "a visit that has ended stays as it is" {
  moved = Visit { ..canceled, booked_at: noon - 1h }
  expect refusal("ann", state => state.visits.put("earlier", moved))
    == "a visit that has ended stays as it is"
}

test "a bottle is changed only by its representative or the manager" {
  expect refusal("ann", state => state.bottles.insert("second", chenin_bottle())) == ""
  expect refusal("bo", state => state.bottles.insert("second", chenin_bottle()))
    == "a bottle is changed only by its representative or the manager"
}

fn hand_to_bo(edit state: State) {
  expect state.bottles.update("first", bottle => bottle.hand_to("bo", noon))
}

test "a bottle can be given, but not taken" {
  expect refusal(each("ann", "manager"), state => hand_to_bo(edit state)) == ""
  expect refusal("bo", state => hand_to_bo(edit state))
    == "a bottle is changed only by its representative or the manager"
}

test "a handover can't take wine out of a bottle, even with a record of it" {
  broken = refusal("ann", state => {
    if each(true, false) {
      add_pour(edit state, "more", 50, 50)
    } else {
      add_discard(edit state, "more", 50, 50)
    }

    hand_to_bo(edit state)
  })

  expect broken == "a handover never changes what's in a bottle"
}

test "a record of a handover is final" {
  rule = "a record of a handover is final"
  expect refusal("ann", state => state.handovers.insert("another", gift)) == ""
  expect refusal("ann", state => state.handovers.put("gift", Handover { ..gift, from: "bo" }))
    == rule
  expect refusal("manager", state => state.handovers.remove("gift")) == rule
}

test "a bottle can't be removed, or made out to be fresher" {
  fresher = sample("", "chenin", age: -1h).bottle
  expect refusal("ann", state => state.bottles.put("first", fresher))
    == "a bottle is never removed, and its origin never changes"
  expect refusal("manager", state => state.bottles.remove("first")) != ""
}

test "a bottle's pours add up" {
  rule = "a bottle's pours add up to what's been poured from it"
  expect refusal("ann", state => add_pour(edit state, "more", 50, 50)) == ""
  expect refusal("ann", state => add_pour(edit state, "more", 50, each(49, 51))) == rule
  expect refusal("ann", state => state.bottles.put("first", chenin_bottle())) == rule
}

test "a pour can't be changed, even with its bottle" {
  expect refusal("ann", state => add_pour(edit state, "taste", 10, 70))
    == "a record of wine is final"
}

test "a bottle's discards add up, and can't be changed" {
  rule = "a bottle's discards add up to what's been discarded"
  expect refusal("ann", state => add_discard(edit state, "more", 50, 50)) == ""
  expect refusal("ann", state => add_discard(edit state, "more", 50, each(49, 51))) == rule
  expect refusal("ann", state => add_discard(edit state, "spill", 10, 15))
    == "a record of wine is final"
}

test "a decline is never forgotten" {
  expect refusal("manager", state => state.restaurants.put("fig", buyer_of([], "Fig")))
    == "a decline is never forgotten"
}
