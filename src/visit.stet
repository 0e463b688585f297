// A representative's visit to a restaurant. Its lineup isn't stored, but is worked out whenever
// it's asked for, so that it can't go stale.
import json { Json }

// The most visits that one representative can have booked.
pub const max_booked = 8

pub const max_pours = 100

pub type Status = booked | canceled
pub Status is Json

pub data Visit { rep: Text, restaurant: Text, booked_at: Moment, ending: Ending? = none }

pub data Ending { at: Moment }

pub fn Visit.status(self) -> Status {
  if @ending is none { :booked } else { :canceled }
}
