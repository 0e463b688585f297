// When each of a representative's calls can begin, and which of them goes next.
import ./hours { Hours }
import ./restaurant { Profile }

pub const call_length = 1h

// A call is within reach if it can begin this soon after arriving.
const longest_wait = 1h

// All that the time of a call depends on, at the restaurant's end.
pub data Stop { hours: Hours, has_pour: Bool }

pub fn stop_at(profile: Profile, has_pour: Bool) -> Stop { Stop { hours: profile.hours, has_pour } }

// How a representative stands between calls. They can be at the next by `free_at`.
pub data Position { free_at: Moment }

pub data Timing { begins_at: Moment, is_within_reach: Bool }

// How a call would go if it were the next.
pub fn Position.timing(self, stop: Stop) -> Timing {
  if stop.has_pour { return Timing { begins_at: @free_at, is_within_reach: true } }

  begins_at = hours.first_moment(stop.hours, @free_at)
  Timing { begins_at, is_within_reach: begins_at - @free_at <= longest_wait }
}

// Moves on past a call, and returns when it began.
pub fn Position.call_at(edit self, stop: Stop) -> Moment {
  begins_at = @timing(stop).begins_at
  @free_at = begins_at + call_length
  begins_at
}

// The lowest goes first. All calls within reach tie, and the others follow as they can begin.
pub fn Timing.turn(self) -> (Bool, Moment) {
  if @is_within_reach { (false, Moment.epoch()) } else { (true, @begins_at) }
}
