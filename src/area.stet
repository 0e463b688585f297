// The parts of the country that restaurants are in, and that representatives cover.
import json { Json }
import unicode
import ./fields { Name }

// As it was typed. A blank one means none.
pub type Area = Text where it.size <= 200

// An area in the one spelling by which it's compared.
pub data AreaKey { text: Text }

// Returns none for a blank area.
pub fn key(area: Str) -> AreaKey? {
  if unicode.trim(area).is_empty() { none } else { AreaKey { text: unicode.name_key(area) } }
}

pub type Areas = List<Name> where it.size <= 50, "must have at most 50 areas"

// Where the board may send a representative. With no areas, that's everywhere.
pub data Territory { areas: Areas }
pub Territory is Json

// Whether a restaurant in this area, or in none, is for a representative who has these.
pub fn is_covered(area: AreaKey?, covered: [AreaKey?]) -> Bool {
  area is none or covered.is_empty() or covered.has(area)
}
