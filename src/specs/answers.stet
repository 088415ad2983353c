// What the breeder is promised of a reply. The rules are those of NOTES.md. These speak of the
// saved records and the reply, so they cover each step in between.
part of answers

spec fn is_record_of(parent: Parent, entry: Entry) -> Bool {
  parent.id == entry.id
    and parent.name == entry.name
    and parent.wanted_traits == entry.wanted_traits
}

// Rule 11. A plan shows the whole flowering that it went by, and says truly whether it's recorded.
spec fn shows_flowering(parent: Parent, entry: Entry, records: Inventory, goal: Goal) -> Bool {
  if goal.kind is :search { return parent.flowering is none }
  span = records.flowering_span(entry) else return parent.flowering is some(none)
  parent.flowering is some(some(shown))
    and shown.first_day.day_number() == span.first
    and shown.last_day.day_number() == span.last
    and shown.expected == (entry.first_day is none or entry.last_day is none)
}

spec fn is_within(pair: Pair, first: Int, last: Int) -> Bool {
  first <= pair.first_day.day_number() <= pair.last_day.day_number() <= last
}

spec fn flowers_throughout(entry: Entry, pair: Pair, records: Inventory) -> Bool {
  records.flowering_span(entry) is some(span) and is_within(pair, span.first, span.last)
}

// Rule 10. Pollen can be collected on each of these days, and is then usable on all of the pair's.
spec fn can_collect(
  from: Date,
  by: Date,
  pair: Pair,
  donor: Entry,
  records: Inventory,
  goal: Goal,
) -> Bool {
  goal.kind is :plan(keep_days, _)
    and records.flowering_span(donor) is some(span)
    and from.day_number() <= by.day_number()
    and every collected in from.day_number()..=by.day_number() {
      collected >= goal.from
        and span.first <= collected <= span.last
        and collected <= pair.first_day.day_number()
        and pair.last_day.day_number() <= collected + keep_days
    }
}

// Rule 2.
spec fn can_be_made(pair: Pair, seed: Entry, donor: Entry, records: Inventory, goal: Goal) -> Bool {
  seed.seed_fertility != :sterile
    and donor.pollen_fertility != :sterile
    and donor.status != :discarded
    and flowers_throughout(seed, pair, records)
    and match pair.pollen {
      :fresh => flowers_throughout(donor, pair, records)
      :stored(named) => any lot in records.lots {
        lot.id.value == named.lot_id
          and lot.tulip_id == donor.id
          and lot.location == named.location
          and is_within(pair, lot.collected_on.day_number(), lot.usable_until.day_number())
      }
      :to_collect(window) =>
        can_collect(window.collect_from, window.collect_by, pair, donor, records, goal)
    }
}

spec fn has_ancestor(entries: [Entry], id: Int, ancestor_id: Int, generations: Int) -> Bool {
  if id == ancestor_id { return true }
  generations > 0 and any entry in entries {
    entry.id == id
      and ((entry.seed_parent_id is some(seed)
          and has_ancestor(entries, seed, ancestor_id, generations - 1))
        or (entry.pollen_parent_id is some(donor)
          and has_ancestor(entries, donor, ancestor_id, generations - 1)))
  }
}

// Rule 3.
spec fn are_unrelated(entries: [Entry], one_id: Int, other_id: Int, generations: Int) -> Bool {
  every ancestor in entries {
    not has_ancestor(entries, one_id, ancestor.id, generations)
      or not has_ancestor(entries, other_id, ancestor.id, generations)
  }
}

// Rules 1 to 4, 10 and 11, and rule 5's new crosses.
spec fn keeps_the_rules(pair: Pair, records: Inventory, goal: Goal) -> Bool {
  (every trait in goal.traits {
    pair.seed_parent.wanted_traits.has(trait) or pair.pollen_parent.wanted_traits.has(trait)
  })
    and pair.first_day.day_number() >= goal.from
    and (any seed in records.entries, donor in records.entries {
      is_record_of(pair.seed_parent, seed)
        and is_record_of(pair.pollen_parent, donor)
        and can_be_made(pair, seed, donor, records, goal)
        and shows_flowering(pair.seed_parent, seed, records, goal)
        and shows_flowering(pair.pollen_parent, donor, records, goal)
    })
    and are_unrelated(records.entries, pair.seed_parent.id, pair.pollen_parent.id, goal.generations)
    and (if pairing.wants_new_crosses(goal) {
      records.shows_as_new(pair.seed_parent.id, pair.pollen_parent.id)
    })
    and records.is_total(
      pair.this_cross.attempts, pair.this_cross.seeds, pair.seed_parent.id, pair.pollen_parent.id,
    )
}

// Rule 2. All that a pair may need from a tulip that's gone is a lost one's stored pollen.
spec fn does_without(pair: Pair, gone: Entry) -> Bool {
  pair.seed_parent.id != gone.id
    and if pair.pollen_parent.id == gone.id { gone.status is :lost and pair.pollen is :stored(_) }
}

spec fn is_wording_of(pair: Pair, offer: Offer, records: Inventory, goal: Goal) -> Bool {
  entries = records.entries
  Cross { seed_parent, pollen_parent } = offer.cross
  seed_parent < entries.size
    and pollen_parent < entries.size
    and is_record_of(pair.seed_parent, entries[seed_parent])
    and is_record_of(pair.pollen_parent, entries[pollen_parent])
    and shows_flowering(pair.seed_parent, entries[seed_parent], records, goal)
    and shows_flowering(pair.pollen_parent, entries[pollen_parent], records, goal)
    and pair.seed_parent.fertility == entries[seed_parent].seed_fertility
    and pair.pollen_parent.fertility == entries[pollen_parent].pollen_fertility
    and pair.first_day.day_number() == offer.supply.days.first
    and pair.last_day.day_number() == offer.supply.days.last
    and pair.this_cross.shows(offer.tally)
    and pair.similar_crosses.shows(offer.similar)
    and match offer.supply.source {
      :fresh => pair.pollen is :fresh
      :stored(id) => pair.pollen is :stored(named) and named.lot_id == id
      :to_collect(window) => pair.pollen is :to_collect(named)
        and named.collect_from.day_number() == window.first
        and named.collect_by.day_number() == window.last
    }
}

spec fn shows_outcomes(counts: Counts, outcomes: Outcomes, goal: Goal) -> Bool {
  counts.cannot_be_crossed == outcomes.cannot_be_crossed
    and counts.too_related == outcomes.too_related
    and counts.suitable == outcomes.suitable
    and if goal.kind is :search {
      counts.already_made is none
    } else {
      counts.already_made == outcomes.already_made
    }
}
