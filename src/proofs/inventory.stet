// The facts that the inventory's claims are proved from.
part of inventory

spec fn are_positions(positions: Map<Int, Size>, entries: [Entry]) -> Bool {
  (every at, entry in entries { positions.get(entry.id) is some(found) and found == at })
    and every id: Int {
      if positions.get(id) is some(at) { at < entries.size and entries[at].id == id }
    }
}

pub proof fn ids_rise(records: Inventory) {
  claim every later in 0..records.entries.size, earlier in 0..later {
    records.entries[earlier].id < records.entries[later].id
  }

  claim every later in 0..records.lots.size, earlier in 0..later {
    records.lots[earlier].id.value < records.lots[later].id.value
  }
}

// A cross has the same totals by its parents' ids as by their positions.
pub proof fn totals_agree(records: Inventory, history: History, cross: Cross, tally: Tally) {
  require records.has_history(history), yields.is_total(tally, cross, history.harvests)
  require cross.seed_parent < records.entries.size, cross.pollen_parent < records.entries.size

  spec seed_id = records.entries[cross.seed_parent].id
  spec pollen_id = records.entries[cross.pollen_parent].id
  claim records.is_total(tally.attempts, tally.seeds, seed_id, pollen_id)

  ids_rise(records)
}

pub proof fn new_cross_shows_as_new(records: Inventory, history: History, cross: Cross) {
  require records.has_history(history)
  require cross.seed_parent < records.entries.size, cross.pollen_parent < records.entries.size

  spec seed_id = records.entries[cross.seed_parent].id
  spec pollen_id = records.entries[cross.pollen_parent].id
  claim if records.has_every_pollination() and not yields.was_made(cross, history) {
    records.shows_as_new(seed_id, pollen_id)
  }
}
