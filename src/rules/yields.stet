// What earlier crosses gave, and how promising that makes the next one.

// The parents' positions in the nursery's list. With the two swapped, it's another cross.
pub data Cross { seed_parent: Size, pollen_parent: Size }

// An attempt is one pollinated flower, and it's counted here once its seeds have been.
pub data Tally { attempts: Size = 0, seeds: Size = 0 }

// What one pollination gave.
pub data Harvest { cross: Cross, tally: Tally }

// The pollinations so far. One that awaits its harvest adds to no total, but its cross is no longer
// new.
pub data History { harvests: List<Harvest> = [], awaited: List<Cross> = [] }

fn Tally.plus(self, other: Tally) -> Tally {
  Tally { attempts: @attempts + other.attempts, seeds: @seeds + other.seeds }
}

fn Tally.minus(self, other: Tally) -> Tally {
  Tally { attempts: @attempts - other.attempts, seeds: @seeds - other.seeds }
}

pub type Yield = Decimal(2)

// This is rounded down, so it's for showing and not for ranking.
pub fn Tally.seeds_per_attempt(self) -> Yield? {
  if @attempts == 0 { none } else { Yield.units(@seeds * 100 / @attempts) }
}

// Says whether this is the more promising. A cross that has given seed stands by its exact yield,
// and then by how much bears that out. One that hasn't stands lower with each attempt, so an
// untried cross comes between the two kinds.
pub fn Tally.beats(self, other: Tally) -> Bool {
  if @seeds == 0 and other.seeds == 0 { return @attempts < other.attempts }
  if @seeds == 0 or other.seeds == 0 { return @seeds > 0 }
  (ours, theirs) = (i128(@seeds) * i128(other.attempts), i128(other.seeds) * i128(@attempts))
  ours > theirs or (ours == theirs and @seeds > other.seeds)
}

// The order that README.md gives. The search's claims call `beats`, so they rest on this.
pub proof fn tallies_are_ordered(one: Tally, other: Tally) {
  require one.attempts > 0 or one.seeds == 0, other.attempts > 0 or other.seeds == 0
  claim one.beats(other)
    == if one.seeds > 0 and other.seeds > 0 {
      lead = one.seeds * other.attempts - other.seeds * one.attempts
      lead > 0 or (lead == 0 and one.attempts > other.attempts)
    } else {
      one.seeds > 0 or (other.seeds == 0 and one.attempts < other.attempts)
    }
}

// Tallies can be put in one order, with no ties and no circles.
pub proof fn order_is_total(one: Tally, other: Tally, third: Tally) {
  claim if one == other { not one.beats(other) } else { one.beats(other) != other.beats(one) }
  claim if one.beats(other) and other.beats(third) { one.beats(third) }
}

// One more seed always raises a cross, and one more attempt that gave nothing always lowers it.
pub proof fn rank_follows_results(worse: Tally, better: Tally) {
  require better.attempts > 0 or better.seeds == 0
  require better.seeds >= worse.seeds, better.attempts <= worse.attempts, better != worse
  claim better.beats(worse) and not worse.beats(better)
}

// The harvests, added up by cross and by each tulip's role in them.
pub type Ledger {
  by_cross: Map<Cross, Tally>,  // has each cross that was made, even if it has no harvest yet
  by_seed_parent: List<Tally>,
  by_pollen_parent: List<Tally>,
}

pub fn Ledger.new(tulip_count: Size, history: History) -> Ledger {
  // Only a cross's own harvests count toward it, and so its reverse's never do.
  claim every cross: Cross { is_total(result.tally(cross), cross, history.harvests) }
  claim result.adds_up(tulip_count, history.harvests)
  claim every cross: Cross { result.has(cross) == was_made(cross, history) }

  History { harvests, awaited } = history
  var ledger = Ledger {
    by_cross: Map(),
    by_seed_parent: List.filled(tulip_count, Tally {}),
    by_pollen_parent: List.filled(tulip_count, Tally {}),
  }

  for at, harvest in harvests {
    invariant every cross: Cross { is_total(ledger.tally(cross), cross, harvests[..at]) }
    invariant ledger.adds_up(tulip_count, harvests[..at])
    invariant every cross: Cross { ledger.has(cross) == was_harvested(cross, harvests[..at]) }

    Cross { seed_parent, pollen_parent } = harvest.cross
    ledger.by_cross[harvest.cross] = ledger.tally(harvest.cross).plus(harvest.tally)
    ledger.by_seed_parent[seed_parent] = ledger.by_seed_parent[seed_parent].plus(harvest.tally)
    ledger.by_pollen_parent[pollen_parent] =
      ledger.by_pollen_parent[pollen_parent].plus(harvest.tally)
  }

  for at, made in awaited {
    invariant every cross: Cross { is_total(ledger.tally(cross), cross, harvests) }
    invariant ledger.adds_up(tulip_count, harvests)
    invariant every cross: Cross {
      ledger.has(cross) == (was_harvested(cross, harvests) or awaited[..at].has(cross))
    }

    if not ledger.has(made) { ledger.by_cross[made] = Tally {} }
  }

  ledger
}

pub spec fn was_made(cross: Cross, history: History) -> Bool {
  was_harvested(cross, history.harvests) or history.awaited.has(cross)
}

spec fn was_harvested(cross: Cross, harvests: [Harvest]) -> Bool {
  any harvest in harvests { harvest.cross == cross }
}

pub spec fn is_total(tally: Tally, cross: Cross, harvests: [Harvest]) -> Bool {
  tally.attempts == harvests.sum(each => if each.cross == cross { each.tally.attempts } else { 0 })
    and tally.seeds == harvests.sum(each => if each.cross == cross { each.tally.seeds } else { 0 })
}

// Two different crosses are similar if a parent has the same role in both.
spec fn are_similar(one: Cross, other: Cross) -> Bool {
  one != other
    and (one.seed_parent == other.seed_parent or one.pollen_parent == other.pollen_parent)
}

pub spec fn is_similar_total(tally: Tally, cross: Cross, harvests: [Harvest]) -> Bool {
  tally.attempts
      == harvests.sum(each => if are_similar(each.cross, cross) { each.tally.attempts } else { 0 })
    and tally.seeds
      == harvests.sum(each => if are_similar(each.cross, cross) { each.tally.seeds } else { 0 })
}

// Rule 4 can't be broken by way of the similar crosses either.
pub proof fn reverse_is_never_similar(cross: Cross) {
  claim not are_similar(
    Cross { seed_parent: cross.pollen_parent, pollen_parent: cross.seed_parent },
    cross,
  )
}

// For any cross, its two parents' totals have each similar harvest once, and each of its own twice.
pub spec fn Ledger.adds_up(self, tulip_count: Size, harvests: [Harvest]) -> Bool {
  @by_seed_parent.size == tulip_count
    and @by_pollen_parent.size == tulip_count
    and every cross: Cross {
      if cross.seed_parent < tulip_count and cross.pollen_parent < tulip_count {
        (as_seed, as_pollen) =
          (@by_seed_parent[cross.seed_parent], @by_pollen_parent[cross.pollen_parent])
        own = @tally(cross)
        as_seed.attempts + as_pollen.attempts - 2 * own.attempts
            == harvests.sum(each => if are_similar(each.cross, cross) {
              each.tally.attempts
            } else {
              0
            })
          and as_seed.seeds + as_pollen.seeds - 2 * own.seeds
            == harvests.sum(each => if are_similar(each.cross, cross) {
              each.tally.seeds
            } else {
              0
            })
      }
    }
}

pub fn Ledger.has(self, cross: Cross) -> Bool { @by_cross.has(cross) }

pub fn Ledger.tally(self, cross: Cross) -> Tally { @by_cross.get(cross) else Tally {} }

// Adds up the other crosses that have the same seed parent or the same pollen parent. They're all
// that there is to go on for an untried cross. The reverse has neither, so it isn't among them.
pub fn Ledger.similar(self, cross: Cross) -> Tally {
  claim every tulip_count: Size, harvests: List<Harvest> {
    if @adds_up(tulip_count, harvests) { is_similar_total(result, cross, harvests) }
  }

  own = @tally(cross)
  with_seed_parent = @by_seed_parent[cross.seed_parent].minus(own)
  with_pollen_parent = @by_pollen_parent[cross.pollen_parent].minus(own)
  with_seed_parent.plus(with_pollen_parent)
}
