// When each of a representative's calls can begin, and which of them goes next.
import ./area { AreaKey }
import ./hours { Hours }
import ./restaurant { Profile }

pub const call_length = 1h

// From one area to any other.
const drive_length = 1h

// A call is within reach if it can begin this soon after arriving.
const longest_wait = 1h

// All that the time of a call depends on, at the restaurant's end.
pub data Stop { area: AreaKey?, hours: Hours, has_pour: Bool }

pub fn stop_at(profile: Profile, has_pour: Bool) -> Stop {
  Stop { area: area.key(profile.area), hours: profile.hours, has_pour }
}

// How a representative stands between calls. They can be at the next by `free_at`, or by
// `driven_at` if that needs a drive.
pub data Position { area: AreaKey?, free_at: Moment, driven_at: Moment }

// Before a board's first call. A drive to it may have begun as early as the last report.
pub fn start(now: Moment, area: AreaKey? = none, last_report_at: Moment? = none) -> Position {
  driven_at = if last_report_at is some(at) { max(now, at + drive_length) } else { now }
  Position { area, free_at: now, driven_at }
}

pub data Timing { begins_at: Moment, needs_drive: Bool, is_within_reach: Bool }

// How a call would go if it were the next.
pub fn Position.timing(self, stop: Stop) -> Timing {
  if stop.has_pour {
    return Timing { begins_at: @free_at, needs_drive: false, is_within_reach: true }
  }

  needs_drive = @area is not none and stop.area is not none and stop.area != @area
  arrival = if needs_drive { @driven_at } else { @free_at }
  begins_at = hours.first_moment(stop.hours, arrival)
  Timing { begins_at, needs_drive, is_within_reach: begins_at - arrival <= longest_wait }
}

// A call that begins at that time is within its hours and leaves time for any drive, or else has a
// pour already.
pub spec fn Position.can_make(self, stop: Stop, at: Moment) -> Bool {
  if stop.has_pour { return at == @free_at }

  is_elsewhere = @area is some(here) and stop.area is some(there) and here != there
  hours.allows(stop.hours, at) and at >= if is_elsewhere { @driven_at } else { @free_at }
}

pub spec fn Position.after(self, stop: Stop, at: Moment) -> Position {
  Position { area: stop.area else @area, free_at: at + 1h, driven_at: at + 2h }
}

// Moves on past a call, and returns when it began.
pub fn Position.call_at(edit self, stop: Stop) -> Moment {
  claim (old self).can_make(stop, result) and self == (old self).after(stop, result)

  // No time is lost.
  claim every at: Moment {
    if (old self).can_make(stop, at) { result <= at }
  }

  begins_at = @timing(stop).begins_at
  if stop.area is not none { @area = stop.area }
  @free_at = begins_at + call_length
  @driven_at = @free_at + drive_length
  begins_at
}

// The lowest goes first. All calls within reach tie, and the others follow as they can begin.
pub fn Timing.turn(self) -> (Bool, Moment) {
  if @is_within_reach { (false, Moment.epoch()) } else { (true, @begins_at) }
}
