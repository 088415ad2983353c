// The breeder's search for pairs, and the plan for a spring, which is a search that looks ahead.
part work_list, proofs/search

import json { Json }
import time { Date }
import server/db
import server/http
import server/verbs { Verbs }
import ./access { Breeder, Login }
import ./calendar
import ./inventory { Entry, Inventory }
import ./parameters { Only }
import ./pollinations { Harvested }
import ./rules/pairing { Goal, Limit, Outcomes, Offer }
import ./rules/pedigree
import ./rules/timing { KeepDays }
import ./rules/yields { Cross, History }
import ./tulips { Fertility, Trait }

pub fn add_routes(edit router: http.Router<Login>) {
  // A search compares every two available tulips, so a loose goal in a huge nursery takes a while.
  // `cpu` and `memory` are for the old tulips and harvests that `inventory.load` has to read.
  router.with(http.Options { time_limit: 5m, slow: :finish, cpu: 10s, memory: 2 << 30 }, group => {
    group.read("GET /pairs", show_search)
    group.read("GET /plan", show_plan)
  })
}

type Traits = List<Trait> where 1 <= it.size <= 64, "must be given 1 to 64 times"

data Search is http.Query {
  trait: Traits,
  generations: Size,
  from: Date? = none,
  limit: Limit = 20,
}

// A Bool would also take other words, such as "1".
type TrueOrFalse = Text where it == "true" or it == "false", "must be true or false"

// What a plan takes besides.
data Planning is http.Query { keep_days: KeepDays, new_only: TrueOrFalse = "false" }

data Flowering { first_day: Date, last_day: Date, expected: Bool }

// Only a plan has `flowering`, which is null if the parent has none.
data Parent {
  id: Int,
  name: Text,
  wanted_traits: List<Text>,
  fertility: Fertility,
  flowering: Flowering??,
}

Parent is Json { writes_null = true }

data StoredLot { lot_id: Int, location: Text }
data Window { collect_from: Date, collect_by: Date }
type PollenSource = fresh | stored(StoredLot) | to_collect(Window)
PollenSource is Json { tag = :member("source") }

data Pair {
  seed_parent: Parent,
  pollen_parent: Parent,
  pollen: PollenSource,
  first_day: Date,
  last_day: Date,
  this_cross: Harvested,
  similar_crosses: Harvested,
}

// Only a plan has `already_made`.
data Counts { cannot_be_crossed: Size, too_related: Size, already_made: Size?, suitable: Size }

// The last three fields say why there are no more pairs than these.
data Answer is Json {
  from: Date,
  pairs: List<Pair>,
  collections: List<Collection>?,  // Only a plan has these.
  traits_no_tulip_has: List<Text>,
  available_tulips: Int,
  pairs_covering_goal: Counts,
}

fn show_search(breeder: Breeder, request: http.Request, _: Only<Search>, search: Search) -> Answer {
  respond(breeder, request, search.goal())
}

fn show_plan(
  breeder: Breeder,
  request: http.Request,
  _: Only<Planning, Search>,
  planning: Planning,
  search: Search,
) -> Answer {
  (keep_days, new_only) = (planning.keep_days, planning.new_only == "true")
  respond(breeder, request, Goal { ..search.goal(), kind: :plan(keep_days, new_only) })
}

fn Search.goal(self) -> Goal {
  Goal {
    traits: tulips.trait_keys(@trait),
    generations: @generations,
    from: (@from else calendar.today()).day_number(),
    limit: @limit,
  }
}

fn respond(breeder: Breeder, request: http.Request, goal: Goal) -> Answer {
  // The snapshot ends first, so that a long search doesn't hold a connection.
  records = db.snapshot(tx => inventory.load(breeder.member, edit tx, goal))
  request.compute(() => answer(records, goal))
}

// ## What the breeder is told
// These speak of the saved records and the reply, so they cover each step in between.

spec fn is_record_of(parent: Parent, entry: Entry) -> Bool {
  parent.id == entry.id
    and parent.name == entry.name
    and parent.wanted_traits == entry.wanted_traits
}

// Rule 11. A plan shows the whole flowering that it went by, and says truly whether it's recorded.
spec fn shows_flowering(parent: Parent, entry: Entry, records: Inventory, goal: Goal) -> Bool {
  if goal.kind is :search { return parent.flowering is none }
  span = records.flowering_span(entry) else return parent.flowering is some(none)
  parent.flowering is some(some(shown))
    and shown.first_day.day_number() == span.first
    and shown.last_day.day_number() == span.last
    and shown.expected == (entry.first_day is none or entry.last_day is none)
}

spec fn is_within(pair: Pair, first: Int, last: Int) -> Bool {
  first <= pair.first_day.day_number() <= pair.last_day.day_number() <= last
}

spec fn flowers_throughout(entry: Entry, pair: Pair, records: Inventory) -> Bool {
  records.flowering_span(entry) is some(span) and is_within(pair, span.first, span.last)
}

// Rule 10. Pollen can be collected on each of these days, and is then usable on all of the pair's.
spec fn can_collect(
  from: Date,
  by: Date,
  pair: Pair,
  donor: Entry,
  records: Inventory,
  goal: Goal,
) -> Bool {
  goal.kind is :plan(keep_days, _)
    and records.flowering_span(donor) is some(span)
    and from.day_number() <= by.day_number()
    and every collected in from.day_number()..=by.day_number() {
      collected >= goal.from
        and span.first <= collected <= span.last
        and collected <= pair.first_day.day_number()
        and pair.last_day.day_number() <= collected + keep_days
    }
}

// Rule 2.
spec fn can_be_made(pair: Pair, seed: Entry, donor: Entry, records: Inventory, goal: Goal) -> Bool {
  seed.seed_fertility != :sterile
    and donor.pollen_fertility != :sterile
    and donor.status != :discarded
    and flowers_throughout(seed, pair, records)
    and match pair.pollen {
      :fresh => flowers_throughout(donor, pair, records)
      :stored(named) => any lot in records.lots {
        lot.id.value == named.lot_id
          and lot.tulip_id == donor.id
          and lot.location == named.location
          and is_within(pair, lot.collected_on.day_number(), lot.usable_until.day_number())
      }
      :to_collect(window) =>
        can_collect(window.collect_from, window.collect_by, pair, donor, records, goal)
    }
}

spec fn has_ancestor(entries: [Entry], id: Int, ancestor_id: Int, generations: Int) -> Bool {
  if id == ancestor_id { return true }
  generations > 0 and any entry in entries {
    entry.id == id
      and ((entry.seed_parent_id is some(seed)
          and has_ancestor(entries, seed, ancestor_id, generations - 1))
        or (entry.pollen_parent_id is some(donor)
          and has_ancestor(entries, donor, ancestor_id, generations - 1)))
  }
}

// Rule 3.
spec fn are_unrelated(entries: [Entry], one_id: Int, other_id: Int, generations: Int) -> Bool {
  every ancestor in entries {
    not has_ancestor(entries, one_id, ancestor.id, generations)
      or not has_ancestor(entries, other_id, ancestor.id, generations)
  }
}

// Rules 1 to 4, 10 and 11, and rule 5's new crosses.
spec fn keeps_the_rules(pair: Pair, records: Inventory, goal: Goal) -> Bool {
  (every trait in goal.traits {
    pair.seed_parent.wanted_traits.has(trait) or pair.pollen_parent.wanted_traits.has(trait)
  })
    and pair.first_day.day_number() >= goal.from
    and (any seed in records.entries, donor in records.entries {
      is_record_of(pair.seed_parent, seed)
        and is_record_of(pair.pollen_parent, donor)
        and can_be_made(pair, seed, donor, records, goal)
        and shows_flowering(pair.seed_parent, seed, records, goal)
        and shows_flowering(pair.pollen_parent, donor, records, goal)
    })
    and are_unrelated(records.entries, pair.seed_parent.id, pair.pollen_parent.id, goal.generations)
    and (if pairing.wants_new_crosses(goal) {
      records.shows_as_new(pair.seed_parent.id, pair.pollen_parent.id)
    })
    and records.is_total(
      pair.this_cross.attempts, pair.this_cross.seeds, pair.seed_parent.id, pair.pollen_parent.id,
    )
}

// Rule 2. All that a pair may need from a tulip that's gone is a lost one's stored pollen.
spec fn does_without(pair: Pair, gone: Entry) -> Bool {
  pair.seed_parent.id != gone.id
    and if pair.pollen_parent.id == gone.id { gone.status is :lost and pair.pollen is :stored(_) }
}

spec fn is_wording_of(pair: Pair, offer: Offer, records: Inventory, goal: Goal) -> Bool {
  entries = records.entries
  Cross { seed_parent, pollen_parent } = offer.cross
  seed_parent < entries.size
    and pollen_parent < entries.size
    and is_record_of(pair.seed_parent, entries[seed_parent])
    and is_record_of(pair.pollen_parent, entries[pollen_parent])
    and shows_flowering(pair.seed_parent, entries[seed_parent], records, goal)
    and shows_flowering(pair.pollen_parent, entries[pollen_parent], records, goal)
    and pair.seed_parent.fertility == entries[seed_parent].seed_fertility
    and pair.pollen_parent.fertility == entries[pollen_parent].pollen_fertility
    and pair.first_day.day_number() == offer.supply.days.first
    and pair.last_day.day_number() == offer.supply.days.last
    and pair.this_cross.shows(offer.tally)
    and pair.similar_crosses.shows(offer.similar)
    and match offer.supply.source {
      :fresh => pair.pollen is :fresh
      :stored(id) => pair.pollen is :stored(named) and named.lot_id == id
      :to_collect(window) => pair.pollen is :to_collect(named)
        and named.collect_from.day_number() == window.first
        and named.collect_by.day_number() == window.last
    }
}

spec fn Counts.shows(self, outcomes: Outcomes, goal: Goal) -> Bool {
  @cannot_be_crossed == outcomes.cannot_be_crossed
    and @too_related == outcomes.too_related
    and @suitable == outcomes.suitable
    and if goal.kind is :search {
      @already_made is none
    } else {
      @already_made == outcomes.already_made
    }
}

fn answer(records: Inventory, goal: Goal) -> Answer {
  require if goal.is_new_only() { records.has_every_pollination() }
  claim every pair in result.pairs { keeps_the_rules(pair, records, goal) }

  claim (result.collections is none) == (goal.kind is :search)
  claim if result.collections is some(items) {
    is_work_list(items, result.pairs)
      and every item in items { serves_its_crosses(item, result.pairs, records, goal) }
  }

  claim every entry in records.entries, pair in result.pairs {
    if entry.status != :growing { does_without(pair, entry) }
  }

  claim if result.collections is some(items) {
    every entry in records.entries, item in items {
      if item.tulip_id == entry.id { entry.status is :growing }
    }
  }

  claim result.from.day_number() == goal.from
  claim every trait: Text {
    result.traits_no_tulip_has.has(trait)
      == (goal.traits.has(trait) and every entry in records.entries {
        if entry.wanted_traits.has(trait) { entry.status is :discarded }
      })
  }

  // It's what the search found, in the same order, so rule 5 and the counts hold of the reply too.
  claim if records.for_rules() returns given {
    if pairing.find_pairs(given.0, given.1, goal) returns findings {
      result.available_tulips == findings.available_tulips
        and result.pairs_covering_goal.shows(findings.outcomes, goal)
        and result.pairs.size == findings.best.size
        and every at, pair in result.pairs { is_wording_of(pair, findings.best[at], records, goal) }
    }
  }

  (nursery, history) = records.for_rules()
  found = pairing.find_pairs(nursery, history, goal)
  pairs = found.best.map(offer => describe(offer, records, goal))
  prove every at, pair in pairs { keeps_the_rules(pair, records, goal) } by {
    sound_offer_keeps_the_rules(pair, found.best[at], records, nursery, history, goal)
  }

  prove every entry in records.entries, pair in pairs {
    if entry.status != :growing { does_without(pair, entry) }
  } by {
    gone_tulip_is_not_needed(pair, entry, records, goal)
  }

  prove every at, pair in pairs { ends_with_flowering(pair, records, goal) } by {
    window_ends_with_flowering(pair, found.best[at], records, nursery, goal)
  }

  collections = if goal.is_plan() { work_list(pairs) } else { none }
  prove every item: Collection {
    if is_item_for(item, pairs) { serves_its_crosses(item, pairs, records, goal) }
  } by {
    shared_window_serves(item, pairs, records, goal)
  }

  Answer {
    from: Date.from_day_number(goal.from),
    pairs,
    collections,
    traits_no_tulip_has: goal.traits.filter(trait => not records.offers_trait(trait)),
    available_tulips: found.available_tulips,
    pairs_covering_goal: Counts {
      cannot_be_crossed: found.outcomes.cannot_be_crossed,
      too_related: found.outcomes.too_related,
      already_made: if goal.is_plan() { found.outcomes.already_made } else { none },
      suitable: found.outcomes.suitable,
    },
  }
}

fn describe(offer: Offer, records: Inventory, goal: Goal) -> Pair {
  claim is_wording_of(result, offer, records, goal)
  claim has_its_location(result, records)

  seed_parent = records.entries[offer.cross.seed_parent]
  pollen_parent = records.entries[offer.cross.pollen_parent]
  Pair {
    seed_parent: as_parent(seed_parent, seed_parent.seed_fertility, records, goal),
    pollen_parent: as_parent(pollen_parent, pollen_parent.pollen_fertility, records, goal),
    pollen: match offer.supply.source {
      :fresh => :fresh
      :stored(lot_id) => :stored(StoredLot { lot_id, location: records.lot(lot_id).location })
      :to_collect(window) => :to_collect(Window {
        collect_from: Date.from_day_number(window.first),
        collect_by: Date.from_day_number(window.last),
      })
    },
    first_day: Date.from_day_number(offer.supply.days.first),
    last_day: Date.from_day_number(offer.supply.days.last),
    this_cross: Harvested(offer.tally),
    similar_crosses: Harvested(offer.similar),
  }
}

fn as_parent(entry: Entry, fertility: Fertility, records: Inventory, goal: Goal) -> Parent {
  Parent {
    id: entry.id,
    name: entry.name,
    wanted_traits: entry.wanted_traits,
    fertility,
    flowering: if goal.is_plan() { some(flowering_of(entry, records)) } else { none },
  }
}

fn flowering_of(entry: Entry, records: Inventory) -> Flowering? {
  days = try records.flowering(entry)
  Flowering {
    first_day: Date.from_day_number(days.first),
    last_day: Date.from_day_number(days.last),
    expected: not entry.has_recorded_flowering(),
  }
}
