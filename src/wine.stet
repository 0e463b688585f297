// A wine, and the vintages of it that are on sale.
import json { Json }
import ./fields { Milliliters, Name, Price }

pub type Year = Int where 1900 <= it <= 2200
pub type KeepingHours = Int where 1 <= it <= 8_760

pub data Vintage { year: Year, bottle_cost: Price }

pub type Vintages = List<Vintage>
  where it.size <= 20 and has_distinct_years(it),
    "must have at most 20 vintages, each of a different year"

fn has_distinct_years(vintages: [Vintage]) -> Bool {
  vintages.all(vintage => vintages.count(other => other.year == vintage.year) == 1)
}

pub data Wine {
  name: Name,
  keeps_hours: KeepingHours,  // once it's opened
  bottle_ml: Milliliters = 750,
  tasting_ml: Milliliters = 60,  // what one visit is expected to pour
  vintages: Vintages,
} where tasting_ml <= bottle_ml, "a tasting can't be larger than a bottle"

pub Wine is Json

// Returns none if that year isn't on sale.
pub fn Wine.vintage(self, year: Year) -> Vintage? {
  @vintages.first_where(each => each.year == year)
}

// One vintage of one wine, which is named by its id.
pub data WineYear { wine: Text, year: Year }
pub WineYear is Json
