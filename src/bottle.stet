// A sample bottle that has been opened. Sealed ones aren't tracked.
import json { Json }
import server/store
import ./fields { Milliliters, Price }
import ./wine { Vintage, Wine, WineYear }

// The most bottles with any wine left in them that one representative can have.
pub const max_unfinished = 200

// The size and the cost are as they were when it was opened.
pub type Bottle {
  pub readonly rep: Text,  // who has it now, or had it last
  pub readonly label: WineYear,
  pub readonly cost: Price,
  pub readonly opened_at: Moment,
  pub readonly size_ml: Milliliters,
  pub readonly poured_ml: Level,
  pub readonly remaining_ml: Level,
  pub readonly discarded_ml: Level,

  // These are none until it's handed over.
  first_rep: Text? = none,
  pub readonly received_at: Moment? = none,
}
  // Every milliliter is poured, remaining or discarded.
  claim @poured_ml + @remaining_ml + @discarded_ml == @size_ml

pub Bottle is store.Row
pub Bottle is Equal

pub type Level = Int where 0 <= it <= 3_000

// The record of wine that left a bottle at a visit.
pub data Pour { bottle: Text, visit: Text, ml: Milliliters, at: Moment }

pub type DiscardReason = spoiled | faulty | spilled | leftover
pub DiscardReason is Json

// The record of wine that was poured away, and of who recorded that.
pub data Discard { bottle: Text, ml: Milliliters, reason: DiscardReason, by: Text, at: Moment }

// The record that someone gave a bottle up, and of when they'd received it, unless they opened it.
pub data Handover { bottle: Text, from: Text, received_at: Moment?, at: Moment }

pub fn open(rep: Str, wine_id: Str, wine: Wine, vintage: Vintage, at: Moment) -> Bottle {
  claim result.remaining_ml == result.size_ml == wine.bottle_ml
  claim result.opened_by() == result.rep == rep and result.received_at is none

  Bottle {
    rep,
    label: WineYear { wine: wine_id, year: vintage.year },
    cost: vintage.bottle_cost,
    opened_at: at,
    size_ml: wine.bottle_ml,
    poured_ml: 0,
    remaining_ml: wine.bottle_ml,
    discarded_ml: 0,
  }
}

pub fn Bottle.opened_by(self) -> Text { @first_rep else @rep }

// All that's settled when it's opened.
pub fn Bottle.origin(self) -> (Text, WineYear, Price, Moment, Milliliters) {
  (@opened_by(), @label, @cost, @opened_at, @size_ml)
}

pub fn Bottle.levels(self) -> (Level, Level, Level) { (@poured_ml, @remaining_ml, @discarded_ml) }

pub fn Bottle.hand_to(edit self, receiver: Str, at: Moment) {
  claim @rep == receiver and @received_at == at
  claim @origin() == (old self).origin() and @levels() == (old self).levels()

  @first_rep = @opened_by()
  (@rep, @received_at) = (receiver, at)
}

// This isn't stored, so that a correction to the wine's keeping time reaches its open bottles.
pub fn Bottle.spoils_at(self, wine: Wine) -> Moment {
  claim result == @opened_at + 1h * wine.keeps_hours

  @opened_at + 1h * wine.keeps_hours
}

// Returns false if there isn't that much left.
pub fn Bottle.pour(edit self, ml: Milliliters) -> Bool {
  claim result == (ml <= old @remaining_ml)
  claim @poured_ml == old @poured_ml + if result { ml } else { 0 }
  claim @discarded_ml == old @discarded_ml and @size_ml == old @size_ml

  if ml > @remaining_ml { return false }
  @remaining_ml -= ml
  @poured_ml += ml
  true
}

// The bottle as it was before that much of it was poured, and that much discarded.
pub fn Bottle.before_losing(self, poured: Int, discarded: Int) -> Bottle {
  require 0 <= poured <= @poured_ml and 0 <= discarded <= @discarded_ml

  Bottle {
    ..self,
    poured_ml: @poured_ml - poured,
    remaining_ml: @remaining_ml + poured + discarded,
    discarded_ml: @discarded_ml - discarded,
  }
}

// Returns false if there isn't that much left.
pub fn Bottle.discard(edit self, ml: Milliliters) -> Bool {
  claim result == (ml <= old @remaining_ml)
  claim @discarded_ml == old @discarded_ml + if result { ml } else { 0 }
  claim @poured_ml == old @poured_ml and @size_ml == old @size_ml

  if ml > @remaining_ml { return false }
  @remaining_ml -= ml
  @discarded_ml += ml
  true
}

pub type Status = unfinished | empty
pub Status is Json

pub fn Bottle.status(self) -> Status {
  if @remaining_ml > 0 { :unfinished } else { :empty }
}

// A bottle that's `low` has less than a tasting left.
pub type Condition = open | low | spoiled | empty

pub fn Bottle.condition(self, wine: Wine, at: Moment) -> Condition {
  if @remaining_ml == 0 { return :empty }
  if at >= @spoils_at(wine) { return :spoiled }
  if @remaining_ml < wine.tasting_ml { :low } else { :open }
}
