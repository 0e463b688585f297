// The steps that generated working days are made of. driver.tests plays them.

pub type Rep = Int where 0 <= it <= 1
pub type Hours = Int where 1 <= it <= 20
pub type Choice = Int where 0 <= it <= 4
pub type Year = Int where 2024 <= it <= 2025

// From a full bottle, the last three leave a tasting, a drop less than one, and nothing.
pub table Amount | ml: Int {
  tasting        | 60
  glass          | 200
  half           | 375
  most           | 690
  too_much       | 691
  bottle         | 750
}

// When something is said to have happened, in threes of hours after the earliest that it could
// have.
pub type When = now | after(Lateness)
pub type Lateness = Int where -1 <= it <= 8

pub type Reason = spoiled | faulty | spilled | leftover

pub type Verdict = undecided | declined | ordered(Cents)
pub type Cents = Int where 0 <= it <= 1_000_000_000

// A verdict for each vintage, in turn. A follow-up within the hour keeps the restaurant in play.
pub data Outcome { verdicts: [Verdict; 3], is_followed_up_soon: Bool }

pub type WineChange =
  | keeps(Hours)
  | tasting(Amount)
  | magnums
  | on_sale(Year, Cents)
  | off_sale(Year)

pub type RestaurantChange = favors(Choice) | drops(Choice) | places(Choice) | closes | reopens

pub table Area | typed: Str {
  paarl        | "Paarl"
  shouted      | " PAARL "
  elgin        | "Elgin"
  tulbagh      | "Tulbagh"
}

// Some hours of one day of the week, or else of every day. They end at midnight at the latest.
pub data Shift { day: Weekday?, from: Hour, length: Choice }
pub type Weekday = Int where 0 <= it <= 6
pub type Hour = Int where 0 <= it <= 23

pub data Site { area: Area?, shifts: [Shift?; 2] }

// At a `call`, one visit on the board has its whole lineup poured, and is reported. At `begin`, it
// has one wine poured, and is left under way. The other steps pay no heed to the board, so many of
// them should be refused.
pub type Step =
  | call(rep: Rep, visit: Choice, amount: Amount, outcome: Outcome)
  | book(rep: Rep, restaurant: Choice)
  | retry(booking: Choice)
  | open(visit: Choice, wine: Choice, year: Year, when: When)
  | pour(visit: Choice, bottle: Choice, amount: Amount, when: When)
  | discard(bottle: Choice, amount: Amount?, reason: Reason, when: When, by_manager: Bool)
  | report(visit: Choice, outcome: Outcome)
  | hear_back(rep: Rep, restaurant: Choice, bottle: Choice, is_withdrawn: Bool, outcome: Outcome)
  | cancel(visit: Choice)
  | change_wine(wine: Choice, change: WineChange)
  | change_restaurant(restaurant: Choice, change: RestaurantChange)
  | wait(Hours)
  | ask(rep: Rep, more: Choice)
  | relocate(restaurant: Choice, site: Site)
  | cover(rep: Rep, areas: [Area?; 2])
  | begin(rep: Rep, visit: Choice)
  | hand_over(bottle: Choice, giver: Giver, to: Rep)

pub type Giver = holder | receiver | manager
