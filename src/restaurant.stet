// A restaurant, as the manager describes it and as the visits to it have left it.
import json { Json }
import ./area { Area }
import ./fields { Name }
import ./hours { Hours }
import ./wine { WineYear }

pub type Address = Text where it.size <= 500
pub type LineupSize = Int where 1 <= it <= 8

pub type WineIds = List<Text>
  where it.size <= 30 and it.all(id => it.count(other => other == id) == 1),
    "must have at most 30 wines, and none twice"

// The part that the manager sets.
pub data Profile {
  name: Name,
  address: Address = "",
  wines: WineIds,  // what it might buy, with the likeliest first
  lineup_size: LineupSize = 3,
  is_active: Bool = true,
  area: Area = "",
  hours: Hours = [],
}

pub Profile is Json

pub data FollowUp { due_at: Moment, promised_by: Text }

pub data Restaurant {
  profile: Profile,
  declined: Set<WineYear> = Set(),
  ordered: Set<WineYear> = Set(),
  follow_up: FollowUp? = none,
  // The board sends nobody before this. None if it's never been tried.
  rests_until: Moment? = none,
}

// Samples aren't spent on a vintage that it has already declined or ordered.
pub fn Restaurant.is_undecided(self, label: WineYear) -> Bool {
  not @declined.has(label) and not @ordered.has(label)
}

// Whether the board may send someone there.
pub fn Restaurant.is_ready(self, now: Moment) -> Bool {
  @profile.is_active and (@rests_until else now) <= now
}
