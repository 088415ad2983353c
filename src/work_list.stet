// The pollen that field staff have to collect for a plan's listed pairs.
part of search

// One collection from this tulip, on any of these days, serves all of these seed parents.
data Collection {
  tulip_id: Int,
  name: Text,
  collect_from: Date,
  collect_by: Date,
  seed_parent_ids: List<Int>,
}

fn work_list(pairs: [Pair]) -> List<Collection> {
  var items = List<Collection>()
  for pair in pairs {
    :to_collect(window) = pair.pollen else continue
    if items.any(item => item.tulip_id == pair.pollen_parent.id) { continue }
    items.push(collection_from(pair.pollen_parent, window, pairs))
  }

  items.sorted_by(item => (item.collect_by.day_number(), item.tulip_id))
}

// Narrows one of a tulip's windows to the days that all of them share. Each ends on its last day of
// flowering, so that day is always left.
fn collection_from(donor: Parent, window: Window, pairs: [Pair]) -> Collection {
  var collect_from = window.collect_from, seed_parent_ids = List<Int>()
  for pair in pairs {
    :to_collect(other) = pair.pollen else continue
    if pair.pollen_parent.id != donor.id { continue }
    collect_from = max(collect_from, other.collect_from)
    seed_parent_ids.push(pair.seed_parent.id)
  }

  Collection {
    tulip_id: donor.id,
    name: donor.name,
    collect_from,
    collect_by: window.collect_by,
    seed_parent_ids: seed_parent_ids.sorted(),
  }
}
