// The breeder's search for pairs.
import json { Json }
import time { Date }
import server/db
import server/http
import server/verbs { Verbs }
import ./access { Breeder }
import ./calendar
import ./inventory { Entry, Inventory }
import ./pollinations { Harvested }
import ./rules/pairing { Goal, Limit, Outcomes, Plan }
import ./tulips { Fertility, Trait }

pub fn add_routes(edit router: http.Router<Text>) {
  // A search compares every two available tulips, so a loose goal in a huge nursery takes a while.
  router.with(http.Options { time_limit: 5m, slow: :finish }, group => {
    group.read("GET /pairs", find_pairs)
  })
}

type Traits = List<Trait> where 1 <= it.size <= 64, "must be given 1 to 64 times"

data Search is http.Query {
  trait: Traits,
  generations: Size,
  from: Date? = none,
  limit: Limit = 20,
}

data Parent { id: Int, name: Text, wanted_traits: List<Text>, fertility: Fertility }
data StoredLot { lot_id: Int, location: Text }
type PollenSource = fresh | stored(StoredLot)
PollenSource is Json { tag = :member("source") }

data Pair {
  seed_parent: Parent,
  pollen_parent: Parent,
  pollen: PollenSource,
  first_day: Date,
  last_day: Date,
  this_cross: Harvested,
  similar_crosses: Harvested,
}

// The last three fields say why there are no more pairs than these.
data Answer is Json {
  from: Date,
  pairs: List<Pair>,
  traits_no_tulip_has: List<Text>,
  available_tulips: Int,
  pairs_covering_goal: Outcomes,
}

fn find_pairs(breeder: Breeder, request: http.Request, search: Search) -> Answer {
  from = search.from else calendar.today()
  goal = Goal {
    traits: tulips.trait_keys(search.trait),
    generations: search.generations,
    from: from.day_number(),
    limit: search.limit,
  }

  // The snapshot ends first, so that a long search doesn't hold a connection.
  records = db.snapshot(tx => inventory.load(breeder.caller, edit tx, goal.traits, from))
  request.compute(() => answer(records, goal))
}

fn answer(records: Inventory, goal: Goal) -> Answer {
  (nursery, harvests) = records.for_rules()
  found = pairing.find_pairs(nursery, harvests, goal)
  Answer {
    from: Date.from_day_number(goal.from),
    pairs: found.best.map(plan => describe(plan, records)),
    traits_no_tulip_has: goal.traits.filter(
      trait => not nursery.any(tulip => tulip.traits.has(trait))
    ),
    available_tulips: found.available_tulips,
    pairs_covering_goal: found.outcomes,
  }
}

fn describe(plan: Plan, records: Inventory) -> Pair {
  seed_parent = records.entries[plan.cross.seed_parent]
  pollen_parent = records.entries[plan.cross.pollen_parent]
  Pair {
    seed_parent: as_parent(seed_parent, seed_parent.seed_fertility),
    pollen_parent: as_parent(pollen_parent, pollen_parent.pollen_fertility),
    pollen: match plan.supply.source {
      :fresh => :fresh
      :stored(lot_id) => :stored(StoredLot { lot_id, location: records.lot(lot_id).location })
    },
    first_day: Date.from_day_number(plan.supply.days.first),
    last_day: Date.from_day_number(plan.supply.days.last),
    this_cross: Harvested(plan.tally),
    similar_crosses: Harvested(plan.similar),
  }
}

fn as_parent(entry: Entry, fertility: Fertility) -> Parent {
  Parent { id: entry.id, name: entry.name, wanted_traits: entry.wanted_traits, fertility }
}
