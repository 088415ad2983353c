import sim
import ./model
import ./timing { Lot }
import ./yields { harvest }

const early_purple = Goal { traits: ["early", "purple"], generations: 2, from: 0, limit: 10 }
const april = Days { first: 90, last: 119 }

fn tulip(trait: Text) -> Tulip {
  Tulip {
    traits: [trait],
    parents: [],
    can_set_seed: true,
    can_pollinate: true,
    flowering: april,
    lots: [],
  }
}

// Each is the seed parent and then the pollen parent.
fn crosses(
  tulips: [Tulip],
  history: History = History {},
  goal: Goal = early_purple,
) -> List<(Int, Int)> {
  find_pairs(tulips, history, goal).best
    .map(offer => (Int(offer.cross.seed_parent), Int(offer.cross.pollen_parent)))
}

expect crosses([]) == []

test "a tulip that has every trait isn't paired with itself" {
  expect crosses([Tulip { ..tulip("early"), traits: ["early", "purple"] }]) == []
}

test "the direction with the better yield is chosen, unless it's impossible" {
  (early, purple) = (tulip("early"), tulip("purple"))
  history = History { harvests: [harvest(0, 1, 10, 100), harvest(1, 0, 2, 90)] }
  expect crosses([early, purple], history) == [(1, 0)]
  expect crosses([Tulip { ..early, can_pollinate: false }, purple], history) == [(0, 1)]
  expect crosses([early, Tulip { ..purple, can_set_seed: false }], history) == [(0, 1)]
}

test "a cross that failed is tried the other way around" {
  expect crosses([tulip("early"), tulip("purple")], History { harvests: [harvest(0, 1, 3, 0)] })
    == [(1, 0)]
}

test "a cross that's been made gives way to its reverse, if that's possible and new" {
  (early, purple, goal) = (
    tulip("early"),
    tulip("purple"),
    Goal { ..early_purple, kind: :plan(keep_days: 0, new_only: true) },
  )
  made = History { harvests: [harvest(0, 1, 2, 90)] }
  reversed = Cross { seed_parent: 1, pollen_parent: 0 }
  expect crosses([early, purple], made, goal) == [(1, 0)]
  expect find_pairs([early, purple], History { ..made, awaited: [reversed] }, goal).outcomes
    == Outcomes { already_made: 1 }
  expect find_pairs([early, Tulip { ..purple, can_set_seed: false }], made, goal).outcomes
    == Outcomes { already_made: 1 }
}

test "an early tulip's stored pollen reaches a later one" {
  lots = [Lot { id: 7, usable: Days { first: 70, last: 100 } }]
  tulips = [
    Tulip { ..tulip("early"), flowering: Days { first: 65, last: 75 }, lots },
    tulip("purple"),
  ]
  expect crosses(tulips) == [(1, 0)]
  expect find_pairs(tulips, History {}, early_purple).best[0].supply
    == Supply { source: :stored(7), days: Days { first: 90, last: 100 } }
  expect crosses(tulips, goal: Goal { ..early_purple, from: 101 }) == []
}

test "of crosses that are otherwise alike, fresh pollen beats stored, which beats a collection" {
  march = Tulip { ..tulip("early"), flowering: Days { first: 65, last: 75 } }
  tulips = [
    tulip("purple"),
    march,
    Tulip { ..march, lots: [Lot { id: 7, usable: april }] },
    tulip("early"),
  ]
  expect crosses(tulips, goal: Goal { ..early_purple, kind: :plan(keep_days: 30, new_only: false) })
    == [(0, 3), (0, 2), (0, 1)]
  expect crosses(tulips) == [(0, 3), (0, 2)]
}

test "an untried cross ranks by its parents' other crosses" {
  tulips = [tulip("early"), tulip("purple"), tulip("purple"), tulip("purple"), tulip("red")]
  history = History { harvests: [harvest(0, 3, 1, 1), harvest(4, 2, 1, 200)] }
  expect crosses(tulips, history) == [(0, 3), (0, 2), (0, 1)]
  expect crosses(tulips, history, Goal { ..early_purple, limit: 2 }) == [(0, 3), (0, 2)]
}

test "the pairs that were left out are counted" {
  found = find_pairs(
    [
      tulip("early"),
      Tulip { ..tulip("purple"), parents: [0] },
      Tulip { ..tulip("purple"), flowering: Days { first: 120, last: 130 } },
      Tulip { ..tulip("purple"), flowering: none },
      tulip("purple"),
    ],
    History {},
    early_purple,
  )

  expect found.available_tulips == 4
  expect found.outcomes == Outcomes { cannot_be_crossed: 1, too_related: 1, suitable: 1 }
}

test "the search agrees with a plain model" (generations: Depth, limit: ShortLimit) {
  (tulips, history) = model.some_nursery()
  goal = Goal { traits: model.some_traits(), generations, from: Sim.below(5), limit }
  expect find_pairs(tulips, history, goal) == model.find_pairs(tulips, history, goal)
}

test "a plan agrees with the model too" (generations: Depth, limit: ShortLimit) {
  (tulips, history) = model.some_nursery()
  goal = Goal {
    traits: model.some_traits(),
    generations,
    from: Sim.below(5),
    limit,
    kind: :plan(keep_days: Sim.below(9), new_only: Sim.below(2) == 1),
  }

  expect find_pairs(tulips, history, goal) == model.find_pairs(tulips, history, goal)
}

type Depth = Int where 0 <= it <= 3
type ShortLimit = Int where 1 <= it <= 30
