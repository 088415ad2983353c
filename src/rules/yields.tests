fn cross(seed_parent: Size, pollen_parent: Size) -> Cross { Cross { seed_parent, pollen_parent } }
fn tally(attempts: Size, seeds: Size) -> Tally { Tally { attempts, seeds } }

pub fn harvest(seed_parent: Size, pollen_parent: Size, attempts: Size, seeds: Size) -> Harvest {
  Harvest { cross: cross(seed_parent, pollen_parent), tally: tally(attempts, seeds) }
}

expect tally(3, 200).seeds_per_attempt() == some(66.66)
expect tally(0, 0).seeds_per_attempt() is none

test "a cross and its reverse are counted apart" {
  harvests = [harvest(0, 1, 2, 100), harvest(1, 0, 5, 7), harvest(0, 1, 1, 20)]
  ledger = Ledger(3, History { harvests })
  expect ledger.tally(cross(0, 1)) == tally(3, 120)
  expect ledger.tally(cross(1, 0)) == tally(5, 7)
  expect ledger.tally(cross(0, 2)) == tally(0, 0)
}

test "similar crosses have one of the parents in the same role" {
  harvests = [
    harvest(0, 2, 1, 10),  // the same seed parent
    harvest(2, 1, 2, 20),  // the same pollen parent
    harvest(0, 1, 4, 40),
    harvest(1, 0, 8, 80),
    harvest(2, 0, 16, 0),
    harvest(1, 2, 32, 0),
  ]

  expect Ledger(3, History { harvests }).similar(cross(0, 1)) == tally(3, 30)
}

test "any seed beats an untried cross, which beats a failed one" {
  best_first = [
    tally(1, 90),
    tally(10, 800),
    tally(1, 80),
    tally(13, 1),
    tally(14, 1),
    tally(1000, 9),
    tally(1000, 1),
    tally(5000, 1),
    tally(0, 0),
    tally(1, 0),
    tally(9, 0),
  ]

  for at in 1..best_first.size {
    expect best_first[at - 1].beats(best_first[at])
    expect not best_first[at].beats(best_first[at - 1])
  }
}
