// Values that several files of tests share.
import ./fields { Name }
import ./restaurant { Profile, Restaurant }
import ./wine { Vintage, Wine }

pub const chenin = Wine {
  name: "Chenin Blanc",
  keeps_hours: 48,
  vintages: [Vintage { year: 2024, bottle_cost: 80 }, Vintage { year: 2025, bottle_cost: 90 }],
}

pub fn buyer_of(wines: [Text], name: Name = "Oak") -> Restaurant {
  Restaurant { profile: Profile { name, wines: copy wines } }
}
