// Answers a search or a plan: runs the rules on the records, and words what they found.
part work_list, specs/answers, proofs/answers

import time { Date }
import ./inventory { Entry, Inventory }
import ./pollinations { Harvested }
import ./reply { Answer, Collection, Counts, Flowering, Pair, Parent, StoredLot, Window }
import ./rules/pairing { Goal, Offer, Outcomes }
import ./rules/pedigree
import ./rules/yields { Cross, History }
import ./tulips { Fertility }

pub fn answer(records: Inventory, goal: Goal) -> Answer {
  require if goal.is_new_only() { records.has_every_pollination() }
  claim every pair in result.pairs { keeps_the_rules(pair, records, goal) }

  claim (result.collections is none) == (goal.kind is :search)
  claim if result.collections is some(items) {
    is_work_list(items, result.pairs)
      and every item in items { serves_its_crosses(item, result.pairs, records, goal) }
  }

  claim every entry in records.entries, pair in result.pairs {
    if entry.status != :growing { does_without(pair, entry) }
  }

  claim if result.collections is some(items) {
    every entry in records.entries, item in items {
      if item.tulip_id == entry.id { entry.status is :growing }
    }
  }

  claim result.from.day_number() == goal.from
  claim every trait: Text {
    result.traits_no_tulip_has.has(trait)
      == (goal.traits.has(trait) and every entry in records.entries {
        if entry.wanted_traits.has(trait) { entry.status is :discarded }
      })
  }

  // It's what the search found, in the same order, so rule 5 and the counts hold of the reply too.
  claim if records.for_rules() returns given {
    if pairing.find_pairs(given.0, given.1, goal) returns findings {
      result.available_tulips == findings.available_tulips
        and shows_outcomes(result.pairs_covering_goal, findings.outcomes, goal)
        and result.pairs.size == findings.best.size
        and every at, pair in result.pairs { is_wording_of(pair, findings.best[at], records, goal) }
    }
  }

  (nursery, history) = records.for_rules()
  found = pairing.find_pairs(nursery, history, goal)
  pairs = found.best.map(offer => describe(offer, records, goal))
  proof pairs_keep_the_rules(pairs, found.best, records, nursery, history, goal)
  Answer {
    from: Date.from_day_number(goal.from),
    pairs,
    collections: if goal.is_plan() { work_list(pairs) } else { none },
    traits_no_tulip_has: goal.traits.filter(trait => not records.offers_trait(trait)),
    available_tulips: found.available_tulips,
    pairs_covering_goal: Counts {
      cannot_be_crossed: found.outcomes.cannot_be_crossed,
      too_related: found.outcomes.too_related,
      already_made: if goal.is_plan() { found.outcomes.already_made } else { none },
      suitable: found.outcomes.suitable,
    },
  }
}

fn describe(offer: Offer, records: Inventory, goal: Goal) -> Pair {
  claim is_wording_of(result, offer, records, goal)
  claim has_its_location(result, records)

  seed_parent = records.entries[offer.cross.seed_parent]
  pollen_parent = records.entries[offer.cross.pollen_parent]
  Pair {
    seed_parent: as_parent(seed_parent, seed_parent.seed_fertility, records, goal),
    pollen_parent: as_parent(pollen_parent, pollen_parent.pollen_fertility, records, goal),
    pollen: match offer.supply.source {
      :fresh => :fresh
      :stored(lot_id) => :stored(StoredLot { lot_id, location: records.lot(lot_id).location })
      :to_collect(window) => :to_collect(Window {
        collect_from: Date.from_day_number(window.first),
        collect_by: Date.from_day_number(window.last),
      })
    },
    first_day: Date.from_day_number(offer.supply.days.first),
    last_day: Date.from_day_number(offer.supply.days.last),
    this_cross: Harvested(offer.tally),
    similar_crosses: Harvested(offer.similar),
  }
}

fn as_parent(entry: Entry, fertility: Fertility, records: Inventory, goal: Goal) -> Parent {
  Parent {
    id: entry.id,
    name: entry.name,
    wanted_traits: entry.wanted_traits,
    fertility,
    flowering: if goal.is_plan() { some(flowering_of(entry, records)) } else { none },
  }
}

fn flowering_of(entry: Entry, records: Inventory) -> Flowering? {
  days = try records.flowering(entry)
  Flowering {
    first_day: Date.from_day_number(days.first),
    last_day: Date.from_day_number(days.last),
    expected: not entry.has_recorded_flowering(),
  }
}
