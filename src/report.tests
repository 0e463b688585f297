import ./samples { buyer_of, label, noon }

fn after(report: Report, tasted: [WineYear]) -> Restaurant {
  var oak = buyer_of(["a", "b"])
  oak.follow_up = FollowUp { due_at: noon, promised_by: "bo" }
  apply(edit oak, report, tasted, "ann", noon)
  oak
}

const order = Order { wine: "a", year: 2025, bottles: 6, amount: 900 }

test "once all that was tasted is decided, there's no follow-up, and a fortnight's rest" {
  oak = after(Report { orders: [order], declined: [label("b")] }, [label("a"), label("b")])
  expect oak.ordered.keys() == [label("a")] and oak.declined.keys() == [label("b")]
  expect oak.follow_up is none and oak.rests_until == noon + 336h
}

test "a vintage that's left undecided is followed up in a week" {
  oak = after(Report { orders: [order] }, [label("a"), label("b")])
  expect oak.follow_up == FollowUp { due_at: noon + 168h, promised_by: "ann" }
  expect oak.rests_until == noon + 168h
}

test "a report can name the time of the follow-up" {
  oak = after(
    Report { follow_up_at: noon + 48h },
    if each(true, false) { [label("a")] } else { [] },
  )
  expect oak.follow_up?.due_at == noon + 48h and oak.rests_until == noon + 48h
}
