// Reads the records that a search needs, and puts them in the form that the rules take. The rules
// know nothing of statuses, so this is where the table `tulips.Status` takes effect.
part proofs/inventory

import sql { Row }
import time { Date, Year }
import server/db { Tx }
import ./access { Member }
import ./pollen { Lot }
import ./rules/forecast { Span }
import ./rules/pairing { Goal }
import ./rules/timing { Days }
import ./rules/yields { Cross, Harvest, History, Tally }
import ./tulips { Fertility, Status }

// A tulip, with this spring's recorded flowering and those of its traits that are wanted.
pub data Entry is Row {
  id: Int,
  name: Text,
  status: Status,
  wanted_traits: List<Text>,
  seed_fertility: Fertility,
  pollen_fertility: Fertility,
  seed_parent_id: Int?,
  pollen_parent_id: Int?,
  first_day: Date?,
  last_day: Date?,
}

data FloweringRow is Row { tulip_id: Int, first_day: Date, last_day: Date }
data HarvestRow is Row { seed_parent_id: Int, pollen_parent_id: Int, attempts: Size, seeds: Size }

// A pollination that awaits its harvest.
data AwaitedRow is Row { seed_parent_id: Int, pollen_parent_id: Int }

// The rules know a tulip by its position in `entries`. Both it and `lots` are in order of id, which
// is how ties are settled.
pub type Inventory {
  pub readonly entries: List<Entry>,
  pub readonly lots: List<Lot>,
  harvests: List<HarvestRow>,
  awaited: List<AwaitedRow>?,  // none if they weren't read
  year: Year,
  earlier_flowering: Map<Int, List<forecast.Record>>,  // by tulip's id, and only read for a plan
}
  where every at in 1..entries.size { entries[at - 1].id < entries[at].id },
    every at in 1..lots.size { lots[at - 1].id.value < lots[at].id.value }

pub fn load(caller: Member, edit tx: Tx, goal: Goal) -> Inventory {
  from = Date.from_day_number(goal.from)
  (register, pollinations) = (access.tulips(caller), access.pollinations(caller))

  // If a tulip's status leaves nothing to use, it's only read when another record names it, since
  // it may then make two others related, or have harvests that count.
  unused = Status.all.filter(status => status.is_unused())
  entries = tx.all<Entry>("""
    select id, name, status, seed_fertility, pollen_fertility, seed_parent_id, pollen_parent_id,
      first_day, last_day,
      array(select trait from unnest(tulip.traits) trait where trait = any({goal.traits}::text[]))
        as wanted_traits
    from {register}
    left join {access.flowering(caller)} on tulip_id = id and year = {Int(from.year)}
    where id in (
      select id from {register} where status not in ({unused})
      union select seed_parent_id from {register}
      union select pollen_parent_id from {register}
      union select seed_parent_id from {pollinations}
      union select pollen_parent_id from {pollinations}
      union select tulip_id from {access.pollen_lots(caller)})
    order by id
    """)

  lots = tx.all<Lot>("""
    select * from {access.pollen_lots(caller)}
    where status = {pollen.Status.stored} and usable_until >= {from} order by id
    """)

  harvests = tx.all<HarvestRow>("""
    select seed_parent_id, pollen_parent_id, attempts, seeds from {pollinations}
    where seeds is not null
    """)

  // These only tell which crosses are new, so no other goal takes the time to read them.
  awaited = if goal.is_new_only() {
    tx.all<AwaitedRow>("""
      select seed_parent_id, pollen_parent_id from {pollinations} where seeds is null
      """)
  } else {
    none
  }

  var earlier_flowering = Map<Int, List<forecast.Record>>()
  if goal.is_plan() {
    rows = tx.all<FloweringRow>("""
      select tulip_id, first_day, last_day from {access.flowering(caller)}
      where year >= {from.year - forecast.years_used} and year < {Int(from.year)}
      """)

    for row in rows {
      record = forecast.Record { first_day: row.first_day, last_day: row.last_day }
      earlier_flowering.get_or_insert(row.tulip_id, []).push(record)
    }
  }

  // allow(slow-guard): the proofs rest on the order of the rows, and one pass checks it.
  Inventory { entries, lots, harvests, awaited, year: from.year, earlier_flowering }
}

pub fn Inventory.lot(self, id: Int) -> read Lot {
  @lots.first_where(lot => lot.id.value == id) else panic("an offer's lot is one that was loaded")
}

pub fn Inventory.offers_trait(self, trait: Text) -> Bool {
  @entries.any(entry => entry.status.offers_traits and entry.wanted_traits.has(trait))
}

pub fn Inventory.has_every_pollination(self) -> Bool { @awaited is not none }

pub fn Entry.has_recorded_flowering(self) -> Bool {
  @first_day is not none and @last_day is not none
}

// Rules 2, 10 and 11. Only a growing tulip flowers, and what's recorded for its year always stands.
pub spec fn Inventory.flowering_span(self, entry: Entry) -> Span? {
  if entry.status is :lost | :discarded { return none }
  if entry.first_day is some(first) and entry.last_day is some(last) {
    return Span { first: first.day_number(), last: last.day_number() }
  }

  earlier = @earlier_flowering.get(entry.id) else return none
  forecast.expected_span(earlier, @year)
}

pub fn Inventory.flowering(self, entry: Entry) -> Days? {
  claim forecast.are_same(result, @flowering_span(entry))

  if not entry.status.flowers { return none }
  if entry.first_day is some(first) and entry.last_day is some(last) {
    return Days.between(first, last)
  }

  forecast.expected(try @earlier_flowering.get(entry.id), @year)
}

spec fn is_between(days: Days, first: Date, last: Date) -> Bool {
  days.first == first.day_number() and days.last == last.day_number()
}

// Apart from its lots, the tulip says all that its entry does, and no more.
spec fn is_tulip_of(tulip: pairing.Tulip, entry: Entry, records: Inventory) -> Bool {
  entries = records.entries
  tulip.traits == entry.wanted_traits
    and tulip.can_set_seed == (entry.seed_fertility is :fertile | :unknown)
    and tulip.can_pollinate
      == (entry.pollen_fertility is :fertile | :unknown and entry.status is :growing | :lost)
    and forecast.are_same(tulip.flowering, records.flowering_span(entry))
    and every at: Size {
      tulip.parents.has(at)
        == (at < entries.size
          and (entry.seed_parent_id == entries[at].id or entry.pollen_parent_id == entries[at].id))
    }
}

spec fn is_lot_of(lot: timing.Lot, row: Lot) -> Bool {
  lot.id == row.id.value and is_between(lot.usable, row.collected_on, row.usable_until)
}

// These are all of the tulip's lots, and nobody else's, in the order in which they were recorded.
spec fn are_lots_of(lots: [timing.Lot], tulip_id: Int, rows: [Lot]) -> Bool {
  timing.are_in_id_order(lots)
    and (every lot in lots {
      any row in rows { row.tulip_id == tulip_id and is_lot_of(lot, row) }
    })
    and every row in rows {
      if row.tulip_id == tulip_id {
        any lot in lots { is_lot_of(lot, row) }
      }
    }
}

spec fn is_cross_of(cross: Cross, seed_id: Int, pollen_id: Int, entries: [Entry]) -> Bool {
  Cross { seed_parent, pollen_parent } = cross
  seed_parent < entries.size
    and pollen_parent < entries.size
    and entries[seed_parent].id == seed_id
    and entries[pollen_parent].id == pollen_id
}

spec fn is_harvest_of(harvest: Harvest, row: HarvestRow, entries: [Entry]) -> Bool {
  is_cross_of(harvest.cross, row.seed_parent_id, row.pollen_parent_id, entries)
    and harvest.tally.attempts == row.attempts
    and harvest.tally.seeds == row.seeds
}

pub spec fn Inventory.has_tulips(self, nursery: [pairing.Tulip]) -> Bool {
  nursery.size == @entries.size and every at, tulip in nursery {
    is_tulip_of(tulip, @entries[at], self) and are_lots_of(tulip.lots, @entries[at].id, @lots)
  }
}

pub spec fn Inventory.has_history(self, history: History) -> Bool {
  History { harvests, awaited } = history
  harvests.size == @harvests.size
    and (every at, harvest in harvests { is_harvest_of(harvest, @harvests[at], @entries) })
    and match @awaited {
      none => awaited.is_empty()
      some(rows) => awaited.size == rows.size and every at, row in rows {
        is_cross_of(awaited[at], row.seed_parent_id, row.pollen_parent_id, @entries)
      }
    }
}

// These are the totals of the harvests that were recorded with these parents in these roles.
pub spec fn Inventory.is_total(
  self,
  attempts: Int,
  seeds: Int,
  seed_id: Int,
  pollen_id: Int,
) -> Bool {
  attempts == @harvests.sum(row => if row.is_of(seed_id, pollen_id) { row.attempts } else { 0 })
    and seeds == @harvests.sum(row => if row.is_of(seed_id, pollen_id) { row.seeds } else { 0 })
}

// Every pollination was read, harvested or not, and none has these parents in these roles.
pub spec fn Inventory.shows_as_new(self, seed_id: Int, pollen_id: Int) -> Bool {
  @awaited is some(awaited)
    and (every row in awaited {
      row.seed_parent_id != seed_id or row.pollen_parent_id != pollen_id
    })
    and every row in @harvests { not row.is_of(seed_id, pollen_id) }
}

spec fn HarvestRow.is_of(self, seed_id: Int, pollen_id: Int) -> Bool {
  @seed_parent_id == seed_id and @pollen_parent_id == pollen_id
}

pub fn Inventory.for_rules(self) -> (List<pairing.Tulip>, History) {
  claim @has_tulips(result.0)
  claim @has_history(result.1)

  proof ids_rise(self)
  var positions = Map<Int, Size>()
  for at, entry in @entries {
    invariant are_positions(positions, @entries[..at])

    positions[entry.id] = at
  }

  var nursery = @entries.map(entry => entry.for_rules(self, positions))
  for done, lot in @lots {
    invariant every at, tulip in nursery { are_lots_of(tulip.lots, @entries[at].id, @lots[..done]) }

    usable = Days.between(lot.collected_on, lot.usable_until)
    nursery[position(positions, lot.tulip_id)].lots.push(timing.Lot { id: lot.id.value, usable })
  }

  harvests = @harvests.map(row => Harvest {
    cross: cross_of(positions, row.seed_parent_id, row.pollen_parent_id),
    tally: Tally { attempts: row.attempts, seeds: row.seeds },
  })

  awaited = match @awaited {
    none => List<Cross>()
    some(rows) => rows.map(row => cross_of(positions, row.seed_parent_id, row.pollen_parent_id))
  }

  (nursery, History { harvests, awaited })
}

fn Entry.for_rules(self, records: Inventory, positions: Map<Int, Size>) -> pairing.Tulip {
  claim result.lots.is_empty()
  claim if are_positions(positions, records.entries) { is_tulip_of(result, self, records) }

  pairing.Tulip {
    traits: @wanted_traits,
    parents: [@seed_parent_id, @pollen_parent_id].filter_map(
      parent => parent.map(id => position(positions, id))
    ),
    can_set_seed: @seed_fertility != :sterile,
    can_pollinate: @pollen_fertility != :sterile and @status.gives_pollen,
    flowering: records.flowering(self),
    lots: [],
  }
}

fn cross_of(positions: Map<Int, Size>, seed_id: Int, pollen_id: Int) -> Cross {
  Cross { seed_parent: position(positions, seed_id), pollen_parent: position(positions, pollen_id) }
}

fn position(positions: Map<Int, Size>, id: Int) -> Size {
  positions.get(id) else panic("each tulip that a record names was read")
}
