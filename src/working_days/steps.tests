// The steps that generated working days are made of. driver.tests plays them.

pub type Rep = Int where 0 <= it <= 1
pub const ann: Rep = 0
pub const bo: Rep = 1

// One of a few things, by its position. These name the ones that tests choose by hand.
pub type Choice = Int where 0 <= it <= 4

// Wines are in the order of their keeping times, which are 12, 24, 48 and 96 hours.
pub const keeps_48h: Choice = 2
pub const keeps_96h: Choice = 3

// The first two of the five restaurants want every wine, and differ on which is likeliest.
pub const favors_12h: Choice = 0
pub const favors_96h: Choice = 1

// Bottles and booked visits are counted back from the newest.
pub const newest: Choice = 0
pub const second_newest: Choice = 1

// Every run begins at this hour of a Monday, in South African time.
pub const starting_hour: Hour = 11

pub type Hours = Int where 1 <= it <= 20
pub type Year = Int where 2024 <= it <= 2025
pub type Places = Int where 1 <= it <= 5

// From a full bottle, the last three leave a tasting, a drop less than one, and nothing.
pub table Amount | ml: Int {
  tasting        | 60
  glass          | 200
  half           | 375
  most           | 690
  too_much       | 691
  bottle         | 750
}

// When something is said to have happened, in threes of hours after the earliest that it could
// have.
pub type When = now | after(Lateness)
pub type Lateness = Int where -1 <= it <= 8

pub type Reason = spoiled | faulty | spilled | leftover

pub type Verdict = undecided | declined | ordered(Cents)
pub type Cents = Int where 0 <= it <= 1_000_000_000

// A verdict for each vintage, in turn. A follow-up within the hour keeps the restaurant in play.
pub data Outcome { verdicts: [Verdict; 3], is_followed_up_soon: Bool }

pub type WineChange =
  | keeps(Hours)
  | tasting(Amount)
  | magnums
  | on_sale(Year, Cents)
  | off_sale(Year)

pub type RestaurantChange = favors(Choice) | drops(Choice) | places(Places) | closes | reopens

pub table Area | typed: Str {
  paarl        | "Paarl"
  shouted      | " PAARL "
  elgin        | "Elgin"
  tulbagh      | "Tulbagh"
}

// Some hours of one day of the week, or else of every day. There's one hour, and two more for each
// `extension`, but they end at midnight at the latest.
pub data Shift { day: Weekday?, from: Hour, extension: Choice }
pub type Weekday = Int where 0 <= it <= 6
pub type Hour = Int where 0 <= it <= 23

pub data Site { area: Area?, shifts: [Shift?; 2] }

// At a `call`, one visit on the board has its whole lineup poured, and is reported. At `begin`, it
// has one wine poured, and is left under way. The other steps pay no heed to the board, so many of
// them should be refused.
pub type Step =
  | call(rep: Rep, visit: Choice, amount: Amount, outcome: Outcome)
  | book(rep: Rep, restaurant: Choice)
  | retry(booking: Choice)
  | open(visit: Choice, wine: Choice, year: Year, when: When)
  | pour(visit: Choice, bottle: Choice, amount: Amount, when: When)
  | discard(bottle: Choice, amount: Amount?, reason: Reason, when: When, by_manager: Bool)
  | report(visit: Choice, outcome: Outcome)
  | hear_back(rep: Rep, restaurant: Choice, bottle: Choice, is_withdrawn: Bool, outcome: Outcome)
  | cancel(visit: Choice)
  | change_wine(wine: Choice, change: WineChange)
  | change_restaurant(restaurant: Choice, change: RestaurantChange)
  | wait(Hours)
  | ask(rep: Rep, more: Choice)
  | relocate(restaurant: Choice, site: Site)
  | cover(rep: Rep, areas: [Area?; 2])
  | begin(rep: Rep, visit: Choice)
  | hand_over(bottle: Choice, giver: Giver, to: Rep)

pub type Giver = holder | receiver | manager
