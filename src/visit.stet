// A representative's visit to a restaurant. Its lineup isn't stored, but is worked out whenever
// it's asked for, so that it can't go stale.
import json { Json }
import ./report { Report }

// The most visits that one representative can have booked.
pub const max_booked = 8

pub const max_pours = 100

pub type Status = booked | reported | canceled
pub Status is Json

pub data Visit {
  rep: Text,
  restaurant: Text,
  booked_at: Moment,
  is_follow_up: Bool = false,
  ending: Ending? = none,
}

// A visit that was canceled has no report.
pub data Ending { at: Moment, report: Report? = none }

pub fn Visit.status(self) -> Status {
  ending = @ending else return :booked
  if ending.report is none { :canceled } else { :reported }
}

pub fn Visit.reported_at(self) -> Moment? {
  if @status() is :reported { @ending?.at } else { none }
}
