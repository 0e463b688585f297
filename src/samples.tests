// Values that several files of tests share.
import ./wine { Vintage, Wine }

pub const chenin = Wine {
  name: "Chenin Blanc",
  keeps_hours: 48,
  vintages: [Vintage { year: 2024, bottle_cost: 80 }, Vintage { year: 2025, bottle_cost: 90 }],
}
