import ./restaurant { LineupSize }
import ./samples { bag_of, buyer_of, chenin, label, noon, sample }

// Shows a lineup as the ids of its open bottles, and then the vintages to open.
fn shown(bag: Bag, restaurant: Restaurant, poured: [Text] = [], at: Moment = noon) -> Text {
  lineup = choose(bag, restaurant, poured, at)
  open = lineup.from_open.map(pick => pick.sample.id else "?")
  (open + lineup.to_open.map<Text>(new => "new {new.wine} {new.year}")).join(", ")
}

test "with nothing open, the likeliest wines are opened in their newest vintages" {
  expect shown(bag_of([]), buyer_of(["d", "a", "c", "b"])) == "new d 2025, new a 2025, new c 2025"
  expect shown(bag_of([]), buyer_of([])) == ""
}

test "open bottles come before likelier wines, with the first to spoil first" {
  bag = bag_of([sample("c1", "c", age: 1h), sample("d1", "d", age: 2h)])
  var oak = buyer_of(["a", "b", "c", "d"])
  expect shown(bag, oak) == "d1, c1, new a 2025"

  oak.profile.lineup_size = 1
  expect shown(bag, oak) == "d1"
}

test "an open bottle of an older vintage will do, and the oldest bottle goes first" {
  bag = bag_of([sample("young", "a", age: 1h), sample("old", "a", year: 2024, age: 5h)])
  expect shown(bag, buyer_of(["a"])) == "old"
}

test "a bottle won't do once it's spoiled, low or off sale" {
  oak = buyer_of(["a"])
  var bag = bag_of([sample("a1", "a", year: 2024, left: 60)])
  expect shown(bag, oak, at: noon + 48h - 1ms) == "a1"
  expect shown(bag, oak, at: noon + 48h) == "new a 2025"
  expect shown(bag_of([sample("a1", "a", left: 59)]), oak) == "new a 2025"

  bag["a"].wine.vintages = [chenin.vintages[1]]
  expect shown(bag, oak) == "new a 2025"
}

test "a vintage that was declined or ordered isn't offered again, though another is" {
  bag = bag_of([sample("a1", "a")])
  var oak = buyer_of(["a"])
  oak.declined.add(label("a", 2025))
  expect shown(bag, oak) == "new a 2024"

  oak.ordered.add(label("a", 2024))
  expect shown(bag, oak) == ""
}

test "the wines that have been poured keep their places" {
  oak = buyer_of(["a", "b", "c", "d"])
  bag = bag_of([sample("a1", "a")])
  expect shown(bag, oak, poured: ["a"]) == "new b 2025, new c 2025"
  expect shown(bag, oak, poured: ["a", "b", "c"]) == ""
  expect shown(bag, oak, poured: ["a", "b", "c", "x"]) == ""
}

type WineNumber = Int where 0 <= it <= 3

fn wine_ids(numbers: [WineNumber]) -> List<Text> {
  Set.of(numbers.map<Text>(number => ["a", "b", "c", "d"][number])).keys()
}

test "pouring an unwanted wine changes no lineup, and no opening" (
  wanted: [WineNumber; 3],
  open: [WineNumber; 2],
  poured: [WineNumber; 2],
  lineup_size: LineupSize,
) {
  var oak = buyer_of(wine_ids(wanted))
  oak.profile.lineup_size = lineup_size
  bag = bag_of(wine_ids(open).map(id => sample("{id}1", id)))
  all_poured = wine_ids(poured) + ["x"]
  asked_for = all_poured.filter(id => oak.profile.wines.has(id))

  expect shown(bag, oak, all_poured) == shown(bag, oak, asked_for)
  for id in bag.keys() {
    expect may_open(bag, oak, all_poured, id, noon) == may_open(bag, oak, asked_for, id, noon)
  }
}
