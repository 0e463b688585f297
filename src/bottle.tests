import ./samples { chenin, chenin_bottle, noon }

test "a bottle gives up no more than it holds" {
  var bottle = chenin_bottle()
  expect bottle.pour(700) and bottle.discard(20)
  expect not bottle.pour(31) and not bottle.discard(31)
  expect (bottle.poured_ml, bottle.remaining_ml, bottle.discarded_ml) == (700, 30, 20)
  expect bottle.pour(30) and bottle.condition(chenin, noon + 100h) == :empty
}

test "a bottle spoils at the very end of its keeping time" {
  expect chenin_bottle().condition(chenin, noon + 48h - 1ms) == :open
  expect chenin_bottle().condition(chenin, noon + 48h) == :spoiled
}

test "a bottle is low once it can't fill a tasting" {
  var bottle = chenin_bottle()
  expect bottle.pour(690) and bottle.condition(chenin, noon) == :open
  expect bottle.pour(1) and bottle.condition(chenin, noon) == :low
}

test "a bottle remembers who opened it, however often it's handed on" {
  var bottle = chenin_bottle()
  for receiver in ["bo", "cy", "ann", "bo"] {
    bottle.hand_to(receiver, noon)
    expect bottle.rep == receiver and bottle.opened_by() == "ann"
  }
}
