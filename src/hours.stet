// The weekly hours in which a restaurant's buyer sees representatives. They're South African.
import json { Json }

pub type Weekday = mon | tue | wed | thu | fri | sat | sun

pub type Minutes = Int where 0 <= it <= 24 * 60

// A time of day, from 00:00 to 24:00.
pub data ClockTime { minutes: Minutes }

pub ClockTime is Shown, FromText {
  misfit = "must be a time from 00:00 to 24:00"

  fn text(self) -> Text {
    "{(@minutes / 60).zero_pad(2)}:{(@minutes % 60).zero_pad(2)}"
  }

  fn read(text: Str) -> ClockTime? {
    (hour, rest) = text.cut(':')
    ClockTime { minutes: try Minutes.of(60 * (try two_digits(hour)) + (try two_digits(try rest))) }
  }
}

// Reads a number from 00 to 59.
fn two_digits(text: Str) -> Int? {
  number = try text.to_u64()
  if text.size == 2 and number < 60 { Int(number) } else { none }
}

// A call may begin from `from` until just before `to`.
pub data Span { day: Weekday, from: ClockTime, to: ClockTime }
  where from.minutes < to.minutes, "must end later than it begins"

pub Span is Json

// Spans may overlap. With none, a call may begin at any time.
pub type Hours = List<Span> where it.size <= 14, "must have at most 14 spans"

// The claims use this, which shares no code with the search. 1970 began on a Thursday.
pub spec fn allows(hours: [Span], at: Moment) -> Bool {
  minute = at.micros().floor_div(60_000_000) + 120
  hours.is_empty() or any span in hours {
    Int(span.day) == (minute.floor_div(1_440) + 3).floor_mod(7)
      and span.from.minutes <= minute.floor_mod(1_440) < span.to.minutes
  }
}

// South Africa has no summer time.
const utc_offset = 2h

const week = 24h * 7

// The first midnight in 1970 at which a Monday began there.
const first_monday = Moment.epoch() + 24h * 4 - utc_offset

// The midnight at which that moment's day began.
pub fn start_of_day(at: Moment) -> Moment { (at + utc_offset).round_down(24h) - utc_offset }

// How long it is until a call may begin, for someone who arrives this far into a week.
fn Span.wait(self, arrival: Duration) -> Duration {
  midnight = 24h * Int(@day)
  (opens, closes) = (midnight + 1m * @from.minutes, midnight + 1m * @to.minutes)
  if arrival < closes { max(opens - arrival, 0s) } else { opens + week - arrival }
}

// The first moment, from `arrival` on, at which a call may begin.
pub fn first_moment(hours: [Span], arrival: Moment) -> Moment {
  claim arrival <= result and allows(hours, result)
  claim every at: Moment {
    if arrival <= at < result { not allows(hours, at) }
  }

  elapsed = arrival - first_monday
  into_week = elapsed - elapsed.round_down(week)
  wait = hours.map(span => span.wait(into_week)).min() else return arrival
  Moment.checked_from_micros(arrival.micros() + wait.micros()) else panic("time has a week to run")
}
