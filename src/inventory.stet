// Reads the records that a search needs, and puts them in the form that the rules take.
import sql { Row }
import time { Date }
import server/db { Tx }
import server/http { SignedIn }
import ./access
import ./pollen { Lot }
import ./rules/pairing
import ./rules/timing { Days }
import ./rules/yields { Cross, Harvest, Tally }
import ./tulips { Fertility }

// A tulip, with this spring's flowering and those of its traits that are wanted.
pub data Entry is Row {
  id: Int,
  name: Text,
  wanted_traits: List<Text>,
  seed_fertility: Fertility,
  pollen_fertility: Fertility,
  seed_parent_id: Int?,
  pollen_parent_id: Int?,
  first_day: Date?,
  last_day: Date?,
}

data HarvestRow is Row { seed_parent_id: Int, pollen_parent_id: Int, attempts: Size, seeds: Size }

// The rules know a tulip by its position in `entries`. Both it and `lots` are in order of id, which
// is how ties are settled.
pub type Inventory {
  pub readonly entries: List<Entry>,
  lots: List<Lot>,
  harvests: List<HarvestRow>,
}

// Every tulip is read, since even one that's long gone can make two others related.
pub fn load(caller: SignedIn<Text>, edit tx: Tx, wanted: [Text], from: Date) -> Inventory {
  entries = tx.all<Entry>("""
    select id, name, seed_fertility, pollen_fertility, seed_parent_id, pollen_parent_id,
      first_day, last_day,
      array(select trait from unnest(tulip.traits) trait where trait = any({wanted}::text[]))
        as wanted_traits
    from {access.tulips(caller)}
    left join {access.flowering(caller)} on tulip_id = id and year = {Int(from.year)}
    order by id
    """)

  lots = tx.all<Lot>("""
    select * from {access.pollen_lots(caller)}
    where status = {pollen.Status.stored} and usable_until >= {from} order by id
    """)

  harvests = tx.all<HarvestRow>("""
    select seed_parent_id, pollen_parent_id, attempts, coalesce(seeds, 0) as seeds
    from {access.pollinations(caller)} where seeds is not null
    """)

  Inventory { entries, lots, harvests }
}

pub fn Inventory.lot(self, id: Int) -> read Lot {
  @lots.first_where(lot => lot.id.value == id) else panic("a plan's lot is one that was loaded")
}

pub fn Inventory.for_rules(self) -> (List<pairing.Tulip>, List<Harvest>) {
  var positions = Map<Int, Size>()
  for at, entry in @entries { positions[entry.id] = at }

  var nursery = @entries.map(entry => entry.for_rules(positions))
  for lot in @lots {
    usable = Days.between(lot.collected_on, lot.usable_until)
    nursery[position(positions, lot.tulip_id)].lots.push(timing.Lot { id: lot.id.value, usable })
  }

  harvests = @harvests.map(row => Harvest {
    cross: Cross {
      seed_parent: position(positions, row.seed_parent_id),
      pollen_parent: position(positions, row.pollen_parent_id),
    },
    tally: Tally { attempts: row.attempts, seeds: row.seeds },
  })

  (nursery, harvests)
}

fn Entry.for_rules(self, positions: Map<Int, Size>) -> pairing.Tulip {
  pairing.Tulip {
    traits: @wanted_traits,
    parents: [@seed_parent_id, @pollen_parent_id].filter_map(
      parent => parent.map(id => position(positions, id))
    ),
    can_set_seed: @seed_fertility != :sterile,
    can_pollinate: @pollen_fertility != :sterile,
    flowering: if @first_day is some(first) and @last_day is some(last) {
      Days.between(first, last)
    } else {
      none
    },
    lots: [],
  }
}

fn position(positions: Map<Int, Size>, id: Int) -> Size {
  positions.get(id) else panic("foreign keys hold within a snapshot")
}
