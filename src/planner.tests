import ./area { Area }
import ./restaurant { FollowUp, Profile }
import ./samples { bag_of, buyer_of, label, noon, sample, weekly }

fn day_with(samples: [Sample]) -> Day {
  Day { rep: "ann", bag: bag_of(samples), position: itinerary.start(noon) }
}

// Returns the position of the one that's chosen.
fn Day.next_call(self, candidates: [Restaurant]) -> Int? {
  prospects = List.filled_by(candidates.size, i => {
    stop = itinerary.stop_at(candidates[i].profile, has_pour: false)
    @prospect("{i}", candidates[i], @position.timing(stop))
  })

  (try best(prospects.filter_map(it => it))).restaurant_id.to_int()
}

// Whether the first is chosen over the second, whichever comes first in the list.
fn prefers(day: Day, better: Restaurant, worse: Restaurant) -> Bool {
  day.next_call([better, worse]) == 0 and day.next_call([worse, better]) == 1
}

fn with_follow_up(restaurant: Restaurant) -> Restaurant {
  Restaurant { ..restaurant, follow_up: FollowUp { due_at: noon, promised_by: "ann" } }
}

test "the next call is where the most can be poured from open bottles" {
  day = day_with([sample("a1", "a"), sample("b1", "b")])
  expect prefers(day, buyer_of(["a", "b", "c"]), buyer_of(["a"]))
  expect prefers(day, buyer_of(["a", "c", "d"]), with_follow_up(buyer_of(["c"])))
}

test "a bottle that spoils within a day comes first, unless it won't last the call" {
  (one, two) = (buyer_of(["c"]), buyer_of(["a", "b"]))
  fresh = [sample("a1", "a"), sample("b1", "b")]
  expect prefers(day_with(fresh + [sample("c1", "c", age: each(24h, 47h - 1ms))]), one, two)
  expect prefers(day_with(fresh + [sample("c1", "c", age: each(24h - 1ms, 47h))]), two, one)
}

test "ties go to a follow-up, then to fewer new bottles, then to the longest wait" {
  day = day_with([])
  rested = Restaurant { ..buyer_of(["a"]), rests_until: noon - 1h }
  expect prefers(day, with_follow_up(buyer_of(["a", "b"])), buyer_of(["a"]))
  expect prefers(day, rested, buyer_of(["a", "b"]))
  expect prefers(day, Restaurant { ..rested, rests_until: noon - 2h }, rested)
  expect prefers(day, buyer_of(["a"]), rested)
}

fn in_area(restaurant: Restaurant, area: Area) -> Restaurant {
  Restaurant { ..restaurant, profile: Profile { ..restaurant.profile, area } }
}

test "a drive is made for a last chance or for any open bottle, but not for one more" {
  var day = day_with([sample("a1", "a"), sample("b1", "b"), sample("c1", "c", age: 23h)])
  _ = day.make_call(in_area(buyer_of([]), "Paarl"), [])
  expect prefers(day, in_area(buyer_of(["c"]), "Elgin"), buyer_of(["a", "b"]))
  expect prefers(day, in_area(buyer_of(["a"]), "Elgin"), with_follow_up(buyer_of(["d"])))
  expect prefers(
    day,
    in_area(buyer_of(["a"]), each("paarl", "")),
    in_area(buyer_of(["a", "b"]), "Elgin"),
  )
}

// `noon` is a Friday, and 10:00 in South Africa.
fn open_from(restaurant: Restaurant, hour: Int) -> Restaurant {
  Restaurant {
    ..restaurant,
    profile: Profile { ..restaurant.profile, hours: [weekly(:fri, hour, 24)] },
  }
}

test "the best call within reach is chosen, and failing that the best of the soonest" {
  day = day_with([sample("a1", "a")])
  (open, new) = (buyer_of(["a"]), buyer_of(["b"]))
  expect prefers(day, open_from(open, 11), new)
  expect prefers(day, open_from(new, 11), open_from(open, 12))
  expect prefers(day, open_from(new, 12), open_from(open, 13))
  expect prefers(day, open_from(open, 13), open_from(new, 13))
}

test "a bottle's last day is counted from when the call begins" {
  day = day_with([sample("a1", "a"), sample("b1", "b"), sample("c1", "c", age: 20h)])
  (one, two) = (buyer_of(["c"]), buyer_of(["a", "b"]))
  expect prefers(day, open_from(two, 13), open_from(one, 13))
  expect prefers(day, open_from(one, 14), open_from(two, 14))
}

test "with nothing to pour, only a follow-up is worth a call" {
  expect day_with([]).next_call([]) is none
  expect day_with([]).next_call([buyer_of([])]) is none
  expect day_with([]).next_call([with_follow_up(buyer_of([]))]) == 0
}

test "a later call counts on what the earlier ones open, empty and outlast" {
  var day = day_with([sample("a1", "a", left: 100), sample("b1", "b", age: 47h)])
  oak = buyer_of(["a", "b", "c"])
  expect day.make_call(oak, []).lineup.to_open == [label("c")]

  second = day.make_call(oak, []).lineup
  expect second.to_open == [label("a"), label("b")]
  expect second.from_open.map(pick => pick.sample.bottle.remaining_ml) == [690]
}
