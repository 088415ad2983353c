// Why an offer that's sound for the rules' tulips keeps the rules for the records that they came
// from.
part of answers

spec fn has_its_location(pair: Pair, records: Inventory) -> Bool {
  if pair.pollen is :stored(named) {
    any lot in records.lots {
      lot.id.value == named.lot_id and lot.location == named.location
    }
  }
}

// All that `answer` needs to know of its pairs, and of any work list that's made from them.
proof fn pairs_keep_the_rules(
  pairs: [Pair],
  offers: [Offer],
  records: Inventory,
  nursery: [pairing.Tulip],
  history: History,
  goal: Goal,
) {
  require records.has_tulips(nursery), records.has_history(history)
  require if pairing.wants_new_crosses(goal) { records.has_every_pollination() }
  require every offer in offers {
    pairing.is_sound(offer, nursery, history, goal)
      and pairing.has_best_pollen(offer, nursery, goal)
  }

  require pairs.size == offers.size
  require every at, pair in pairs {
    is_wording_of(pair, offers[at], records, goal) and has_its_location(pair, records)
  }

  claim every pair in pairs { keeps_the_rules(pair, records, goal) }
  claim every entry in records.entries, pair in pairs {
    if entry.status != :growing { does_without(pair, entry) }
  } by {
    gone_tulip_is_not_needed(pair, entry, records, goal)
  }

  claim every item: Collection {
    if is_item_for(item, pairs) { serves_its_crosses(item, pairs, records, goal) }
  } by {
    shared_window_serves(item, pairs, records, goal)
  }

  prove every at, pair in pairs { keeps_the_rules(pair, records, goal) } by {
    sound_offer_keeps_the_rules(pair, offers[at], records, nursery, history, goal)
  }

  prove every at, pair in pairs { ends_with_flowering(pair, records, goal) } by {
    window_ends_with_flowering(pair, offers[at], records, nursery, goal)
  }
}

proof fn ancestors_are_found(
  records: Inventory,
  nursery: [pairing.Tulip],
  at: Size,
  ancestor: Size,
  generations: Int,
) {
  require records.has_tulips(nursery), at < nursery.size, ancestor < nursery.size

  spec entries = records.entries
  spec parents = nursery.map(tulip => tulip.parents)
  claim if has_ancestor(entries, entries[at].id, entries[ancestor].id, generations) {
    pedigree.descends(parents, at, ancestor, generations)
  }

  inventory.ids_rise(records)
  if generations > 0 {
    prove every parent in 0..nursery.size {
      if has_ancestor(entries, entries[parent].id, entries[ancestor].id, generations - 1) {
        pedigree.descends(parents, parent, ancestor, generations - 1)
      }
    } by {
      ancestors_are_found(records, nursery, parent, ancestor, generations - 1)
    }
  }
}

proof fn sound_offer_keeps_the_rules(
  pair: Pair,
  offer: Offer,
  records: Inventory,
  nursery: [pairing.Tulip],
  history: History,
  goal: Goal,
) {
  require records.has_tulips(nursery), records.has_history(history)
  require if pairing.wants_new_crosses(goal) { records.has_every_pollination() }
  require pairing.is_sound(offer, nursery, history, goal),
    pairing.has_best_pollen(offer, nursery, goal)
  require is_wording_of(pair, offer, records, goal), has_its_location(pair, records)
  claim keeps_the_rules(pair, records, goal)

  Cross { seed_parent, pollen_parent } = offer.cross
  entries = records.entries
  inventory.totals_agree(records, history, offer.cross, offer.tally)
  inventory.new_cross_shows_as_new(records, history, offer.cross)
  prove can_be_made(pair, entries[seed_parent], entries[pollen_parent], records, goal)
  prove every ancestor in 0..entries.size {
    not has_ancestor(entries, pair.seed_parent.id, entries[ancestor].id, goal.generations)
      or not has_ancestor(entries, pair.pollen_parent.id, entries[ancestor].id, goal.generations)
  } by {
    ancestors_are_found(records, nursery, seed_parent, ancestor, goal.generations)
    ancestors_are_found(records, nursery, pollen_parent, ancestor, goal.generations)
  }
}

// No two tulips have the same id, so a pair that names this one was checked against its record.
proof fn gone_tulip_is_not_needed(pair: Pair, entry: Entry, records: Inventory, goal: Goal) {
  require keeps_the_rules(pair, records, goal), records.entries.has(entry)
  claim if entry.status != :growing { does_without(pair, entry) }

  inventory.ids_rise(records)
}

// ## The work list

// All of a tulip's windows end on its last day of flowering, which is why they always share a day.
spec fn ends_with_flowering(pair: Pair, records: Inventory, goal: Goal) -> Bool {
  every donor in records.entries {
    if window_for(pair, donor.id) is some(window) {
      can_collect(window.collect_from, window.collect_by, pair, donor, records, goal)
        and records.flowering_span(donor) is some(span)
        and window.collect_by.day_number() == span.last
    }
  }
}

proof fn window_ends_with_flowering(
  pair: Pair,
  offer: Offer,
  records: Inventory,
  nursery: [pairing.Tulip],
  goal: Goal,
) {
  require records.has_tulips(nursery), pairing.has_best_pollen(offer, nursery, goal)
  require is_wording_of(pair, offer, records, goal)
  claim ends_with_flowering(pair, records, goal)

  inventory.ids_rise(records)
}

proof fn shared_window_serves(item: Collection, pairs: [Pair], records: Inventory, goal: Goal) {
  require every pair in pairs { ends_with_flowering(pair, records, goal) }
  claim if is_item_for(item, pairs) { serves_its_crosses(item, pairs, records, goal) }
}
