// Values that several files of tests share.
import ./bottle { Bottle }
import ./fields { Name }
import ./restaurant { Profile, Restaurant }
import ./wine { Vintage, Wine }

pub const chenin = Wine {
  name: "Chenin Blanc",
  keeps_hours: 48,
  vintages: [Vintage { year: 2024, bottle_cost: 80 }, Vintage { year: 2025, bottle_cost: 90 }],
}

pub fn buyer_of(wines: [Text], name: Name = "Oak") -> Restaurant {
  Restaurant { profile: Profile { name, wines: copy wines } }
}

pub const noon = Moment.from_seconds(1_800_000_000)

// Ann's bottle of the 2025, which she opened at noon.
pub fn chenin_bottle() -> Bottle {
  bottle.open("ann", "chenin", chenin, chenin.vintages[1], noon)
}
