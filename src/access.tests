// Each of these plays a scene with and without one of Ann's secrets, and fails if Bo is sent
// anything different.
import server/scenarios
import server/two_worlds
import ./scene {
  Person, add_rep, add_restaurant, add_wine, book_visit, created, discard_from, hand_over, log_in,
  open_and_pour, open_bottle, ordering, pour_from, with_server,
}

with scenarios

// Each of them has booked a restaurant that wants the same wine.
data Colleagues { ann: Person, bo: Person, wine: Text, anns_visit: Text, bos_visit: Text }

fn colleagues() -> Colleagues {
  manager = log_in("manager")
  (ann, bo, wine) = (add_rep(manager, "ann"), add_rep(manager, "bo"), add_wine(manager, "Rosé"))
  anns_visit = book_visit(ann, add_restaurant(manager, "Oak", [wine]))
  bos_visit = book_visit(bo, add_restaurant(manager, "Fig", [wine]))
  Colleagues { ann, bo, wine, anns_visit, bos_visit }
}

test "Bo can't tell that Ann has opened a bottle" {
  set_time_limit(120s)
  two_worlds.run(with_server, worlds => {
    Colleagues { ann, bo, wine, anns_visit, bos_visit } = colleagues()
    opened = worlds.secretly(
      owner: ann.client,
      outsiders: [bo.client],
      () => open_bottle(ann, anns_visit, wine),
    )
    expect pour_from(bo, bos_visit, created(opened), 751).status() == 404
    expect open_bottle(bo, bos_visit, wine).status() == 201
    worlds.also_get(["/bottles?limit=1", "/bottles?rep=&status=unfinished"])
  })
}

test "Bo can't tell how much Ann has poured" {
  two_worlds.run(with_server, worlds => {
    Colleagues { ann, bo, wine, anns_visit, bos_visit } = colleagues()
    bottle = created(open_bottle(ann, anns_visit, wine))
    _ = worlds.secretly_either(
      owner: ann.client,
      outsiders: [bo.client],
      () => pour_from(ann, anns_visit, bottle, 60),
      () => pour_from(ann, anns_visit, bottle, 750),
    )
    expect pour_from(bo, bos_visit, bottle).status() == 404
    expect discard_from(bo, bottle, "spilled").status() == 404
  })
}

// Which vintage was ordered is no secret, since nobody should offer it there again.
test "Bo can't tell what Ann's order was worth" {
  two_worlds.run(with_server, worlds => {
    Colleagues { ann, bo, wine, anns_visit, bos_visit } = colleagues()
    _ = worlds.secretly_either(
      owner: ann.client,
      outsiders: [bo.client],
      () => ann.post("{anns_visit}/report", ordering(wine)),
      () => ann.post("{anns_visit}/report", ordering(wine).replace(":1800", ":900")),
    )
    _ = open_and_pour(bo, bos_visit, wine)
  })
}

test "Bo can't tell what becomes of a bottle that he has handed to Ann" {
  two_worlds.run(with_server, worlds => {
    Colleagues { ann, bo, wine, anns_visit, bos_visit } = colleagues()
    bottle = open_and_pour(bo, bos_visit, wine)
    expect hand_over(bo, bottle, "ann").status() == 200
    _ = worlds.secretly_either(
      owner: ann.client,
      outsiders: [bo.client],
      () => pour_from(ann, anns_visit, bottle, 60),
      () => pour_from(ann, anns_visit, bottle, 690),
    )
    expect hand_over(bo, bottle, "bo").status() == 404
    expect open_bottle(bo, bos_visit, wine).status() == 201
  })
}
