import server/saved_state
import ./samples { chenin, chenin_bottle, noon }
import ./tasting

test "a bottle changes hands at the very instant of its handover" {
  var state = State {}
  state.wines.insert("chenin", chenin)
  state.bottles.insert("first", chenin_bottle())

  // Bo hands it straight on, so he never has it.
  var tx = saved_state.fake_tx("manager", noon, 1)
  for to in ["bo", "cy"] { tasting.hand_over(edit state, edit tx, "first", to) }
  var later = saved_state.fake_tx("manager", noon + 1h, 1)
  tasting.hand_over(edit state, edit later, "first", "ann")

  (at, holder) =
    each((noon - 1ms, "ann"), (noon, "cy"), (noon + 1h - 1ms, "cy"), (noon + 1h, "ann"))
  for rep in ["ann", "bo", "cy"] {
    expect bottles_of(state, rep, at).size == Int(rep == holder)
    expect had_bottle(state, rep, "first", at) == (rep == holder)
  }
}
