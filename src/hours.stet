// The weekly hours in which a restaurant's buyer sees representatives. They're South African.
import json { Json }

pub type Weekday = mon | tue | wed | thu | fri | sat | sun

pub type Minutes = Int where 0 <= it <= 24 * 60

// A time of day, from 00:00 to 24:00.
pub data ClockTime { minutes: Minutes }

pub ClockTime is Shown, FromText {
  misfit = "must be a time from 00:00 to 24:00"

  fn text(self) -> Text {
    "{(@minutes / 60).zero_pad(2)}:{(@minutes % 60).zero_pad(2)}"
  }

  fn read(text: Str) -> ClockTime? {
    (hour, rest) = text.cut(':')
    ClockTime { minutes: try Minutes.of(60 * (try two_digits(hour)) + (try two_digits(try rest))) }
  }
}

// Reads a number from 00 to 59.
fn two_digits(text: Str) -> Int? {
  number = try text.to_u64()
  if text.size == 2 and number < 60 { Int(number) } else { none }
}

// A call may begin from `from` until just before `to`.
pub data Span { day: Weekday, from: ClockTime, to: ClockTime }
  where from.minutes < to.minutes, "must end later than it begins"

pub Span is Json

// Spans may overlap. With none, a call may begin at any time.
pub type Hours = List<Span> where it.size <= 14, "must have at most 14 spans"
