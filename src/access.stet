// Who may see and use what. A representative has only their own rows, and the manager sees
// everyone's. Someone else's row gets 404, as if it didn't exist.
import error
import server/http { SignedIn }
import server/saved_state { Tx }
import ./bottle { Bottle }
import ./state { manager_role, State }
import ./visit { Visit }

// Who is asking. The fields are private, so that handlers can't test a role themselves.
pub check Viewer { id: Text, is_manager: Bool }

pub fn viewer_for(caller: SignedIn<Text>) -> Viewer {
  Viewer { id: caller.id, is_manager: caller.role >= manager_role }
}

// Who a change is made for.
pub fn writer_for(tx: Tx) -> Viewer {
  Viewer { id: tx.user_id, is_manager: tx.role >= manager_role }
}

fn Viewer.sees(self, rep: Str) -> Bool { @is_manager or @id == rep }

// Whose rows a list shows, when it asks for `rep`'s. None stands for everyone.
pub fn Viewer.listed_rep(self, rep: Text?) -> Text? {
  claim if succeeds {
    result == if @is_manager { rep } else { some(@id) }
  }

  claim fails == (not @is_manager and rep is not none and rep != @id)

  if @is_manager { return rep }
  if rep is some(other) and other != @id { fail error.forbidden() }
  @id
}

pub fn visit(state: State, viewer: Viewer, id: Str) -> Visit {
  // Someone else's visit gets the very refusal that a missing one does.
  claim if state.visits.row(id) is some(row) and (viewer.is_manager or row.rep == viewer.id) {
    succeeds and result == row
  } else {
    fails refusal and identical(refusal, error.not_found())
  }

  found = error.found(state.visits.get(id))
  if not viewer.sees(found.rep) { fail error.not_found() }
  found
}

pub fn booked_visit(state: State, viewer: Viewer, id: Str) -> Visit {
  found = visit(state, viewer, id)
  if found.ending is not none {
    fail error.conflict("that visit has ended", code: "visit_ended")
  }

  found
}

// Only whoever makes a visit records what happens at it, so the manager is refused here.
pub fn own_booked_visit(state: State, viewer: Viewer, id: Str) -> Visit {
  found = booked_visit(state, viewer, id)
  if found.rep != viewer.id {
    fail error.forbidden("that's someone else's visit", code: "not_yours")
  }

  found
}

pub fn bottle(state: State, viewer: Viewer, id: Str) -> Bottle {
  // Someone else's bottle gets the very refusal that a missing one does.
  claim if state.bottles.row(id) is some(row) and (viewer.is_manager or row.rep == viewer.id) {
    succeeds and result == row
  } else {
    fails refusal and identical(refusal, error.not_found())
  }

  found = error.found(state.bottles.get(id))
  if not viewer.sees(found.rep) { fail error.not_found() }
  found
}
