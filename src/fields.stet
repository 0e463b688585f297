// The kinds of value that several records share. Each is checked as a request is read.
import unicode

pub type Name = Text
  where it.size <= 200 and not unicode.trim(it).is_empty(), "must be 1 to 200 bytes, and not blank"

pub type Rand = Decimal(2)
pub type Price = Rand where 0 <= it <= 10_000_000

// An amount of wine. The largest is a double magnum.
pub type Milliliters = Int where 1 <= it <= 3_000
