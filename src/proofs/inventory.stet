// The facts that the inventory's claims are proved from.
part of inventory

spec fn are_positions(positions: Map<Int, Size>, entries: [Entry]) -> Bool {
  (every at, entry in entries { positions.get(entry.id) is some(found) and found == at })
    and every id: Int {
      if positions.get(id) is some(at) { at < entries.size and entries[at].id == id }
    }
}

pub proof fn ids_rise(records: Inventory) {
  claim every later in 0..records.entries.size, earlier in 0..later {
    records.entries[earlier].id < records.entries[later].id
  }

  claim every later in 0..records.lots.size, earlier in 0..later {
    records.lots[earlier].id.value < records.lots[later].id.value
  }
}
