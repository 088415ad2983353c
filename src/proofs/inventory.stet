// The facts that the inventory's claims are proved from.
part of inventory

spec fn are_positions(positions: Map<Int, Size>, entries: [Entry]) -> Bool {
  (every at, entry in entries { positions.get(entry.id) is some(found) and found == at })
    and every id: Int {
      if positions.get(id) is some(at) { at < entries.size and entries[at].id == id }
    }
}

pub proof fn ids_rise(records: Inventory) {
  claim every later in 0..records.entries.size, earlier in 0..later {
    records.entries[earlier].id < records.entries[later].id
  }

  claim every later in 0..records.lots.size, earlier in 0..later {
    records.lots[earlier].id.value < records.lots[later].id.value
  }
}

// A cross has the same totals by its parents' ids as by their positions.
pub proof fn totals_agree(records: Inventory, harvests: [Harvest], cross: Cross, tally: Tally) {
  require records.has_harvests(harvests), yields.is_total(tally, cross, harvests)
  require cross.seed_parent < records.entries.size, cross.pollen_parent < records.entries.size

  spec seed_id = records.entries[cross.seed_parent].id
  spec pollen_id = records.entries[cross.pollen_parent].id
  claim records.is_total(tally.attempts, tally.seeds, seed_id, pollen_id)

  ids_rise(records)
}

pub proof fn pollination_is_found(records: Inventory, harvests: [Harvest], cross: Cross) {
  require records.has_harvests(harvests)
  require cross.seed_parent < records.entries.size, cross.pollen_parent < records.entries.size

  spec seed_id = records.entries[cross.seed_parent].id
  spec pollen_id = records.entries[cross.pollen_parent].id
  claim if records.has_pollination(seed_id, pollen_id) { yields.was_made(cross, harvests) }
}
