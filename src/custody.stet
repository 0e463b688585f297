// Who had a bottle at a given time. Someone had it then if they've kept it ever since, which its
// own row shows, or if they've given it up since, which their handover shows.
import ./bottle { Bottle, Handover }
import ./state { list_key, State }
import ./terms

// A bottle is its receiver's from the very instant of the handover. Its opener has no
// `received_at`, and counts as having had it even before it was opened, since that can bear on a
// late opening.
fn had_received(received_at: Moment?, at: Moment) -> Bool {
  if received_at is some(since) { since <= at } else { true }
}

// Whether the representative had the bottle at that time, and hasn't parted with it since.
fn has_kept(rep: Str, bottle: Bottle, at: Moment) -> Bool {
  bottle.rep == rep and had_received(bottle.received_at, at)
}

// The handovers by which the representative has given up bottles that they had at that time.
fn given_up_since(state: State, rep: Str, at: Moment) -> List<Handover> {
  claim every handover in result {
    handover.from == rep and any key: Text { state.handovers.row(key) == handover }
  }

  claim every key: Text {
    if state.handovers.row(key) is some(handover) and handover.from == rep {
      result.has(handover) == (had_received(handover.received_at, at) and at < handover.at)
    }
  }

  handovers = state.handovers.all_with_key(it => it.from, rep).values()
  handovers.filter(it => had_received(it.received_at, at) and at < it.at)
}

pub fn had_bottle(state: State, rep: Str, id: Str, at: Moment) -> Bool {
  claim result == terms.had_bottle(state, rep, id, at)

  has_kept(rep, state.bottle(id), at) or given_up_since(state, rep, at).any(it => it.bottle == id)
}

// The bottles that are in the representative's name now, finished or not.
fn own_bottles(state: State, rep: Str) -> List<(Text, Bottle)> {
  claim every (id, bottle) in result { state.bottles.row(id) == bottle }
  claim every id: Text {
    if state.bottles.row(id) is some(bottle) and bottle.rep == rep { result.has((id, bottle)) }
  }

  state.bottles.all_with_key(it => it.list, list_key(rep, "unfinished")).to_list()
    + state.bottles.all_with_key(it => it.list, list_key(rep, "empty")).to_list()
}

// All the bottles of which `had_bottle` is true, which includes those that they opened later.
pub fn bottles_of(state: State, rep: Str, at: Moment) -> List<(Text, Bottle)> {
  claim every (id, bottle) in result { state.bottles.row(id) == bottle }
  claim every id: Text {
    if state.bottles.row(id) is some(bottle) and terms.had_bottle(state, rep, id, at) {
      result.has((id, bottle))
    }
  }

  own_bottles(state, rep).filter(((_, bottle)) => has_kept(rep, bottle, at))
    + given_up_since(state, rep, at).map<(Text, Bottle)>(it => (it.bottle, state.bottle(it.bottle)))
}
