// When a cross can be made. Pollen has to be fresh or in usable storage while the seed parent is
// flowering. A plan may also count on pollen that has yet to be collected.
import time { Date, DayNumber }

// A run of days, which includes both of its ends.
pub data Days { first: DayNumber, last: DayNumber } where first <= last

pub fn Days.between(first: Date, last: Date) -> Days {
  Days { first: first.day_number(), last: last.day_number() }
}

pub spec fn Days.has(self, day: Int) -> Bool { @first <= day <= @last }

fn Days.count(self) -> Int { @last - @first + 1 }

// Returns the days that are left once `day` has begun, if any are.
pub fn Days.starting(self, day: DayNumber) -> Days? {
  claim every other: Int {
    (result is some(rest) and rest.has(other)) == (@has(other) and other >= day)
  }

  if day > @last { none } else { Days { first: max(@first, day), last: @last } }
}

fn Days.overlap(self, other: Days) -> Days? {
  (first, last) = (max(@first, other.first), min(@last, other.last))
  if first <= last { Days { first, last } } else { none }
}

pub data Lot { id: Int, usable: Days }

// Pollen that's collected on a day is usable until this many days later, inclusive.
pub type KeepDays = Int where 0 <= it <= 365

// A tulip's pollen, which is fresh on the days that it flowers. If there are `keep_days`, it can
// also be collected on those days.
pub data Pollen { fresh: Days?, lots: List<Lot>, keep_days: KeepDays? = none }

// A collection can be made on any one day of its `window`.
pub type Source = fresh | stored(lot_id: Int) | to_collect(window: Days)

// Pollen from one source, and the days on which to use it.
pub data Supply { source: Source, days: Days }

// Whichever day of the window is chosen, the tulip is in flower, and its pollen is usable on `day`.
pub spec fn collection_serves(window: Days, day: Int, fresh: Days?, keep_days: KeepDays?) -> Bool {
  fresh is some(days)
    and keep_days is some(keep)
    and days.first <= window.first
    and window.last <= days.last
    and window.last <= day <= window.first + keep
}

pub spec fn Pollen.is_usable(self, source: Source, day: Int) -> Bool {
  match source {
    :fresh => @fresh is some(days) and days.has(day)
    :stored(id) => any lot in @lots { lot.id == id and lot.usable.has(day) }
    :to_collect(window) => collection_serves(window, day, @fresh, @keep_days)
  }
}

spec fn shared_days(one: Days, other: Days) -> Int {
  max(min(one.last, other.last) - max(one.first, other.first) + 1, 0)
}

spec fn Days.is_overlap_of(self, one: Days, other: Days) -> Bool {
  @first == max(one.first, other.first) and @last == min(one.last, other.last)
}

pub spec fn are_in_id_order(lots: [Lot]) -> Bool {
  every later in 0..lots.size, earlier in 0..later { lots[earlier].id < lots[later].id }
}

// Fresh pollen is used if it's there on any day. Otherwise it's the lot that gives the most days,
// and of those the one that was recorded first. If no lot gives a day, it's a collection, for the
// days that the last of the fresh pollen would serve. In each case, none of its days is left out.
pub spec fn Supply.is_best(
  self,
  flowering: Days,
  fresh: Days?,
  lots: [Lot],
  keep_days: KeepDays?,
) -> Bool {
  if fresh is some(days) and shared_days(days, flowering) > 0 {
    return @source is :fresh and @days.is_overlap_of(days, flowering)
  }

  if every lot in lots { shared_days(lot.usable, flowering) == 0 } {
    return @source is :to_collect(window)
      and fresh is some(days)
      and keep_days is some(keep)
      and @days.first == max(flowering.first, days.last)
      and @days.last == min(flowering.last, days.last + keep)
      and window.first == max(days.first, @days.last - keep)
      and window.last == days.last
  }

  @is_best_lot(flowering, lots)
}

spec fn Supply.is_best_lot(self, flowering: Days, lots: [Lot]) -> Bool {
  @source is :stored(id)
    and (any lot in lots { lot.id == id and @days.is_overlap_of(lot.usable, flowering) })
    and every lot in lots {
      (its_days, our_days) = (shared_days(lot.usable, flowering), shared_days(@days, flowering))
      its_days <= our_days and if its_days == our_days and are_in_id_order(lots) { id <= lot.id }
    }
}

// Finds pollen for a seed parent with this flowering. Fresh pollen comes first, since storage costs
// it some vigor. Failing that, it's the first of the lots that give the most days, and last of all
// a collection.
pub fn Pollen.supply_for(self, flowering: Days) -> Supply? {
  claim if result is some(supply) {
    every day: Int {
      if supply.days.has(day) { flowering.has(day) and @is_usable(supply.source, day) }
    }
  }

  claim if result is some(supply) { supply.is_best(flowering, @fresh, @lots, @keep_days) }

  // No chance is missed.
  claim if result is none {
    every day: Int, source: Source { not (flowering.has(day) and @is_usable(source, day)) }
  }

  if @fresh is some(fresh) and fresh.overlap(flowering) is some(days) {
    return Supply { source: :fresh, days }
  }

  @lot_for(flowering) else @collection_for(flowering)
}

fn Pollen.lot_for(self, flowering: Days) -> Supply? {
  claim if result is some(supply) { supply.is_best_lot(flowering, @lots) }
  claim (result is none) == every lot in @lots { shared_days(lot.usable, flowering) == 0 }

  var best: Supply? = none
  for lot in @lots {
    days = lot.usable.overlap(flowering) else continue
    if best is some(earlier) and earlier.days.count() >= days.count() { continue }
    best = Supply { source: :stored(lot.id), days }
  }

  best
}

// The cross gets each day that pollen from the last fresh day would serve. It can be collected
// earlier, so long as it still lasts until the cross's last day.
fn Pollen.collection_for(self, flowering: Days) -> Supply? {
  (keep_days, fresh) = (try @keep_days, try @fresh)
  (first, last) = (max(flowering.first, fresh.last), min(flowering.last, fresh.last + keep_days))
  if first > last { return none }
  window = Days { first: max(fresh.first, last - keep_days), last: fresh.last }
  Supply { source: :to_collect(window), days: Days { first, last } }
}
