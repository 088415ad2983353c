// The pollen that field staff have to collect for a plan's listed pairs.
part of answers

// The days on which this pair needs pollen collected from that tulip, if it does.
spec fn window_for(pair: Pair, tulip_id: Int) -> Window? {
  if pair.pollen_parent.id == tulip_id and pair.pollen is :to_collect(window) {
    window
  } else {
    none
  }
}

// The item names just the seed parents that need its pollen. It begins with the latest of their
// windows, and ends with one of them.
spec fn is_item_for(item: Collection, pairs: [Pair]) -> Bool {
  (every pair in pairs {
    if window_for(pair, item.tulip_id) is some(window) {
      window.collect_from.day_number() <= item.collect_from.day_number()
    }
  })
    and (any pair in pairs {
      window_for(pair, item.tulip_id) is some(window) and window.collect_from == item.collect_from
    })
    and (any pair in pairs {
      window_for(pair, item.tulip_id) is some(window)
        and window.collect_by == item.collect_by
        and pair.pollen_parent.name == item.name
    })
    and every id: Int {
      item.seed_parent_ids.has(id) == any pair in pairs {
        window_for(pair, item.tulip_id) is not none and pair.seed_parent.id == id
      }
    }
}

spec fn leaves_no_pair_out(items: [Collection], pairs: [Pair]) -> Bool {
  every pair in pairs {
    if pair.pollen is :to_collect(_) {
      any item in items { item.tulip_id == pair.pollen_parent.id }
    }
  }
}

spec fn is_work_list(items: [Collection], pairs: [Pair]) -> Bool {
  leaves_no_pair_out(items, pairs) and every item in items { is_item_for(item, pairs) }
}

// Rule 10, for the work list.
spec fn serves_its_crosses(
  item: Collection,
  pairs: [Pair],
  records: Inventory,
  goal: Goal,
) -> Bool {
  every pair in pairs, donor in records.entries {
    if donor.id == item.tulip_id and window_for(pair, donor.id) is not none {
      can_collect(item.collect_from, item.collect_by, pair, donor, records, goal)
    }
  }
}

fn work_list(pairs: [Pair]) -> List<Collection> {
  claim is_work_list(result, pairs)

  var items = List<Collection>()
  for done, pair in pairs {
    invariant leaves_no_pair_out(items, pairs[..done])

    :to_collect(window) = pair.pollen else continue
    if items.any(item => item.tulip_id == pair.pollen_parent.id) { continue }
    items.push(collection_from(pair.pollen_parent, window, pairs))
  }

  items.sorted_by(item => (item.collect_by.day_number(), item.tulip_id))
}

// Narrows one of a tulip's windows to the days that all of them share. Each ends on its last day of
// flowering, so that day is always left.
fn collection_from(donor: Parent, window: Window, pairs: [Pair]) -> Collection {
  proved require any pair in pairs {
    window_for(pair, donor.id) == window and pair.pollen_parent.name == donor.name
  }

  claim result.tulip_id == donor.id and is_item_for(result, pairs)

  var collect_from = window.collect_from, seed_parent_ids = List<Int>()
  for done, pair in pairs {
    invariant every seen in pairs[..done] {
      if window_for(seen, donor.id) is some(its) {
        its.collect_from.day_number() <= collect_from.day_number()
      }
    }

    invariant any seen in pairs {
      window_for(seen, donor.id) is some(its) and its.collect_from == collect_from
    }

    invariant every id: Int {
      seed_parent_ids.has(id) == any seen in pairs[..done] {
        window_for(seen, donor.id) is not none and seen.seed_parent.id == id
      }
    }

    :to_collect(other) = pair.pollen else continue
    if pair.pollen_parent.id != donor.id { continue }
    collect_from = max(collect_from, other.collect_from)
    seed_parent_ids.push(pair.seed_parent.id)
  }

  Collection {
    tulip_id: donor.id,
    name: donor.name,
    collect_from,
    collect_by: window.collect_by,
    seed_parent_ids: seed_parent_ids.sorted(),
  }
}
