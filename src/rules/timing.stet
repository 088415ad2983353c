// When a cross can be made. Pollen has to be fresh or in usable storage while the seed parent is
// flowering.
import time { Date, DayNumber }

// A run of days, which includes both of its ends.
pub data Days { first: DayNumber, last: DayNumber } where first <= last

pub fn Days.between(first: Date, last: Date) -> Days {
  Days { first: first.day_number(), last: last.day_number() }
}

pub spec fn Days.has(self, day: Int) -> Bool { @first <= day <= @last }

fn Days.count(self) -> Int { @last - @first + 1 }

// Returns the days that are left once `day` has begun, if any are.
pub fn Days.starting(self, day: DayNumber) -> Days? {
  if day > @last { none } else { Days { first: max(@first, day), last: @last } }
}

fn Days.overlap(self, other: Days) -> Days? {
  (first, last) = (max(@first, other.first), min(@last, other.last))
  if first <= last { Days { first, last } } else { none }
}

pub data Lot { id: Int, usable: Days }

// A tulip's pollen, which is fresh on the days that it flowers.
pub data Pollen { fresh: Days?, lots: List<Lot> }

pub type Source = fresh | stored(lot_id: Int)

// Pollen from one source, and the days on which to use it.
pub data Supply { source: Source, days: Days }

pub spec fn Pollen.is_usable(self, source: Source, day: Int) -> Bool {
  match source {
    :fresh => @fresh is some(days) and days.has(day)
    :stored(id) => any lot in @lots { lot.id == id and lot.usable.has(day) }
  }
}

// Finds pollen for a seed parent with this flowering. Fresh pollen comes first, since storage costs
// it some vigor. Failing that, it's the first of the lots that give the most days.
pub fn Pollen.supply_for(self, flowering: Days) -> Supply? {
  claim if result is some(supply) {
    every day: Int {
      if supply.days.has(day) { flowering.has(day) and @is_usable(supply.source, day) }
    }
  }

  // No chance is missed.
  claim if result is none {
    every day: Int, source: Source { not (flowering.has(day) and @is_usable(source, day)) }
  }

  if @fresh is some(fresh) and fresh.overlap(flowering) is some(days) {
    return Supply { source: :fresh, days }
  }

  var best: Supply? = none
  for lot in @lots {
    days = lot.usable.overlap(flowering) else continue
    if best is some(earlier) and earlier.days.count() >= days.count() { continue }
    best = Supply { source: :stored(lot.id), days }
  }

  best
}
