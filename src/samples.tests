// Values that several files of tests share.
import time
import ./bottle { Bottle }
import ./fields { Milliliters, Name }
import ./hours { ClockTime, Span, Weekday }
import ./lineup { Bag, Sample, Shelf }
import ./restaurant { Profile, Restaurant }
import ./wine { Vintage, Wine, WineYear, Year }

pub const chenin = Wine {
  name: "Chenin Blanc",
  keeps_hours: 48,
  vintages: [Vintage { year: 2024, bottle_cost: 80 }, Vintage { year: 2025, bottle_cost: 90 }],
}

pub fn buyer_of(wines: [Text], name: Name = "Oak") -> Restaurant {
  Restaurant { profile: Profile { name, wines: copy wines } }
}

pub const noon = Moment.from_seconds(1_800_000_000)

// A South African time in March 2027, whose first day is a Monday.
pub fn local(day: Int, clock: Str) -> Moment {
  time.parse("2027-03-{day.zero_pad(2)}T{clock}:00+02:00") else panic("there's no such time")
}

// A span from one whole hour to another.
pub fn weekly(day: Weekday, from: Int, to: Int) -> Span {
  Span { day, from: ClockTime { minutes: 60 * from }, to: ClockTime { minutes: 60 * to } }
}

// Ann's bottle of the 2025, which she opened at noon.
pub fn chenin_bottle() -> Bottle {
  bottle.open("ann", "chenin", chenin, chenin.vintages[1], noon)
}

pub fn label(wine: Str, year: Year = 2025) -> WineYear { WineYear { wine, year } }

// A bottle that has been open for `age` at noon.
pub fn sample(
  id: Str,
  wine: Str,
  year: Year = 2025,
  age: Duration = 0s,
  left: Milliliters = 750,
) -> Sample {
  var opened = bottle.open("ann", wine, chenin, Vintage { year, bottle_cost: 90 }, noon - age)
  if left < 750 { expect opened.pour(750 - left) }
  Sample { id, bottle: opened }
}

// The winery's wines are "a" to "d", and each is like `chenin`.
pub fn bag_of(samples: [Sample]) -> Bag {
  var bag = Bag()
  for id in ["a", "b", "c", "d"] {
    bag[id] = Shelf { wine: chenin, samples: samples.filter(each => each.bottle.label.wine == id) }
  }

  bag
}
