// The search for pairs, which puts the other rules together.
part proofs/pairing

import time { DayNumber }
import ./pedigree
import ./timing { Days, KeepDays, Pollen, Source, Supply }
import ./traits { Gaps, Wanted }
import ./yields { Cross, History, Ledger, Tally }

// What the search knows of a tulip. Its `parents` are positions in the same list as its own.
pub data Tulip {
  traits: List<Text>,
  parents: List<Size>,
  can_set_seed: Bool,
  can_pollinate: Bool,  // false if its pollen is sterile, or is no longer wanted
  flowering: Days?,     // this spring's, whether recorded or expected
  lots: List<timing.Lot>,
}

pub type Limit = Int where 1 <= it <= 500

// A search goes by what's recorded. A plan also counts on expected flowering and on pollen that has
// yet to be collected, and may leave out the crosses that have been made.
pub type Kind = search | plan(keep_days: KeepDays, new_only: Bool)

// `from` is the first day on which the breeder could make a cross.
pub data Goal {
  traits: Wanted,
  generations: Size,
  from: DayNumber,
  limit: Limit,
  kind: Kind = :search,
}

pub fn Goal.is_plan(self) -> Bool { @kind is :plan(_, _) }
pub fn Goal.is_new_only(self) -> Bool { @kind is :plan(_, new_only) and new_only }

// A cross that a search or a plan could list. `gap_count` is how many wanted traits only one of its
// parents has.
pub data Offer { cross: Cross, supply: Supply, tally: Tally, similar: Tally, gap_count: Size }

// What became of the pairs that cover the goal. Each is counted under the first of these that fits.
pub data Outcomes {
  cannot_be_crossed: Size = 0,
  too_related: Size = 0,
  already_made: Size = 0,
  suitable: Size = 0,
}

pub data Findings { best: List<Offer>, available_tulips: Size, outcomes: Outcomes }

// How long collected pollen keeps. A search collects none.
spec fn days_kept(goal: Goal) -> KeepDays? {
  if goal.kind is :plan(keep_days, _) { keep_days } else { none }
}

pub spec fn wants_new_crosses(goal: Goal) -> Bool { goal.kind is :plan(_, true) }

spec fn covers(one: Tulip, other: Tulip, goal: Goal) -> Bool {
  every trait in goal.traits { one.traits.has(trait) or other.traits.has(trait) }
}

spec fn unshared_traits(one: Tulip, other: Tulip, goal: Goal) -> Int {
  goal.traits.count(trait => not (one.traits.has(trait) and other.traits.has(trait)))
}

spec fn flowering_left(tulip: Tulip, goal: Goal) -> Days? {
  if tulip.flowering is some(days) { days.starting(goal.from) } else { none }
}

spec fn can_cross(
  seed_parent: Tulip,
  pollen_parent: Tulip,
  source: Source,
  day: Int,
  goal: Goal,
) -> Bool {
  seed_parent.can_set_seed
    and pollen_parent.can_pollinate
    and seed_parent.flowering is some(flowering)
    and flowering.has(day)
    and match source {
      :fresh => pollen_parent.flowering is some(days) and days.has(day)
      :stored(id) => any lot in pollen_parent.lots { lot.id == id and lot.usable.has(day) }
      :to_collect(window) =>
        timing.collection_serves(window, day, flowering_left(pollen_parent, goal), days_kept(goal))
    }
}

spec fn is_unwanted_repeat(cross: Cross, history: History, goal: Goal) -> Bool {
  wants_new_crosses(goal) and yields.was_made(cross, history)
}

// Rules 1 to 4 of NOTES.md, and rule 5's new crosses. The cross is allowed on each of its days, and
// its figures are true.
pub spec fn is_sound(offer: Offer, tulips: [Tulip], history: History, goal: Goal) -> Bool {
  Cross { seed_parent, pollen_parent } = offer.cross
  seed_parent < tulips.size
    and pollen_parent < tulips.size
    and covers(tulips[seed_parent], tulips[pollen_parent], goal)
    and not pedigree.are_related(
      tulips.map(tulip => tulip.parents),
      seed_parent,
      pollen_parent,
      goal.generations,
    )
    and not is_unwanted_repeat(offer.cross, history, goal)
    and yields.is_total(offer.tally, offer.cross, history.harvests)
    and yields.is_similar_total(offer.similar, offer.cross, history.harvests)
    and offer.gap_count == unshared_traits(tulips[seed_parent], tulips[pollen_parent], goal)
    and every day in offer.supply.days.first..=offer.supply.days.last {
      day >= goal.from
        and can_cross(tulips[seed_parent], tulips[pollen_parent], offer.supply.source, day, goal)
    }
}

// Of the pollen that this cross could use from `goal.from` on, the offer names the best.
pub spec fn has_best_pollen(offer: Offer, tulips: [Tulip], goal: Goal) -> Bool {
  Cross { seed_parent, pollen_parent } = offer.cross
  seed_parent < tulips.size
    and pollen_parent < tulips.size
    and flowering_left(tulips[seed_parent], goal) is some(rest)
    and offer.supply.is_best(
      rest,
      flowering_left(tulips[pollen_parent], goal),
      tulips[pollen_parent].lots,
      days_kept(goal),
    )
}

spec fn is_same_pair(one: Cross, other: Cross) -> Bool {
  one == other
    or (one.seed_parent == other.pollen_parent and one.pollen_parent == other.seed_parent)
}

spec fn has_no_pair_twice(best: [Offer]) -> Bool {
  every later in 0..best.size, earlier in 0..later {
    not is_same_pair(best[earlier].cross, best[later].cross)
  }
}

// The ranking that README.md gives. It's written apart from `Offer.beats`, which it checks.
spec fn ranks_above(one: Offer, other: Offer) -> Bool {
  if one.tally != other.tally { return one.tally.beats(other.tally) }
  if one.similar != other.similar { return one.similar.beats(other.similar) }
  if one.gap_count != other.gap_count { return one.gap_count < other.gap_count }
  if (one.supply.source is :fresh) != (other.supply.source is :fresh) {
    return one.supply.source is :fresh
  }

  if (one.supply.source is :stored(_)) != (other.supply.source is :stored(_)) {
    return one.supply.source is :stored(_)
  }

  if one.cross.seed_parent != other.cross.seed_parent {
    return one.cross.seed_parent < other.cross.seed_parent
  }

  one.cross.pollen_parent < other.cross.pollen_parent
}

// The rival's pair is listed in a way that ranks at least as well, or else the list is full of
// crosses that do.
spec fn is_matched(best: [Offer], limit: Limit, rival: Offer) -> Bool {
  (any offer in best {
    is_same_pair(offer.cross, rival.cross) and not ranks_above(rival, offer)
  }) or (best.size == limit and every offer in best { not ranks_above(rival, offer) })
}

// It can still set seed or give pollen.
spec fn is_available(tulip: Tulip, goal: Goal) -> Bool {
  will_flower = tulip.flowering is some(days) and days.last >= goal.from
  has_pollen = will_flower or any lot in tulip.lots { lot.usable.last >= goal.from }
  (tulip.can_set_seed and will_flower) or (tulip.can_pollinate and has_pollen)
}

spec fn available_positions(tulips: [Tulip], goal: Goal) -> [Int] {
  range_list(0, tulips.size).filter(at => 0 <= at < tulips.size and is_available(tulips[at], goal))
}

spec fn can_ever_cross(seed_parent: Tulip, pollen_parent: Tulip, goal: Goal) -> Bool {
  any source: Source, day: Int {
    day >= goal.from and can_cross(seed_parent, pollen_parent, source, day, goal)
  }
}

spec fn can_offer(
  seed_parent: Int,
  pollen_parent: Int,
  tulips: [Tulip],
  history: History,
  goal: Goal,
) -> Bool {
  0 <= seed_parent < tulips.size
    and 0 <= pollen_parent < tulips.size
    and can_ever_cross(tulips[seed_parent], tulips[pollen_parent], goal)
    and not is_unwanted_repeat(Cross { seed_parent, pollen_parent }, history, goal)
}

spec type Outcome = misses_goal | cannot_be_crossed | too_related | already_made | suitable

spec fn outcome_of(one: Int, other: Int, tulips: [Tulip], history: History, goal: Goal) -> Outcome {
  opaque
  if not (0 <= one < tulips.size and 0 <= other < tulips.size) { return :misses_goal }
  if not covers(tulips[one], tulips[other], goal) { return :misses_goal }
  if not can_ever_cross(tulips[one], tulips[other], goal)
      and not can_ever_cross(tulips[other], tulips[one], goal) {
    return :cannot_be_crossed
  }

  parents = tulips.map(tulip => tulip.parents)
  if pedigree.are_related(parents, one, other, goal.generations) { return :too_related }
  if can_offer(one, other, tulips, history, goal) or can_offer(other, one, tulips, history, goal) {
    :suitable
  } else {
    :already_made
  }
}

// Counts the pairs of available tulips that have this outcome, each pair once.
spec fn count_pairs(outcome: Outcome, tulips: [Tulip], history: History, goal: Goal) -> Int {
  positions = available_positions(tulips, goal)
  range_list(0, positions.size)
    .sum(first => count_partners(outcome, positions, first, positions.size, tulips, history, goal))
}

// Counts those that pair the tulip at `first` in `positions` with a later one, up to `end`.
spec fn count_partners(
  outcome: Outcome,
  positions: [Int],
  first: Int,
  end: Int,
  tulips: [Tulip],
  history: History,
  goal: Goal,
) -> Int {
  if not (0 <= first < end <= positions.size) { return 0 }
  positions[first + 1..end].count(
    other => outcome_of(positions[first], other, tulips, history, goal) == outcome
  )
}

// Returns the best `goal.limit` pairs in order, each in its better direction.
pub fn find_pairs(tulips: [Tulip], history: History, goal: Goal) -> Findings {
  claim every offer in result.best { is_sound(offer, tulips, history, goal) }
  claim every offer in result.best { has_best_pollen(offer, tulips, goal) }
  claim result.best.size == min(result.outcomes.suitable, goal.limit)
  claim every later in 0..result.best.size, earlier in 0..later {
    ranks_above(result.best[earlier], result.best[later])
  }

  claim has_no_pair_twice(result.best)

  // Rule 5. A rival is any cross that the rules allow, with any pollen on any of its days.
  claim every rival: Offer {
    if is_sound(rival, tulips, history, goal) { is_matched(result.best, goal.limit, rival) }
  }

  claim result.available_tulips == tulips.count(tulip => is_available(tulip, goal))
  claim result.outcomes.cannot_be_crossed == count_pairs(:cannot_be_crossed, tulips, history, goal)
  claim result.outcomes.too_related == count_pairs(:too_related, tulips, history, goal)
  claim result.outcomes.already_made == count_pairs(:already_made, tulips, history, goal)
  claim result.outcomes.suitable == count_pairs(:suitable, tulips, history, goal)

  (ledger, new_only) = (Ledger(tulips.size, history), goal.is_new_only())
  candidates = available(tulips, goal)
  (family, places) = pedigree.narrowed_to(
    candidates.map(candidate => candidate.at),
    tulips.map(tulip => copy tulip.parents),
    goal.generations,
  )

  var best = List<Offer>(), outcomes = Outcomes {}
  for index, one in candidates {
    invariant every offer in best { is_sound(offer, tulips, history, goal) }
    invariant every offer in best { has_best_pollen(offer, tulips, goal) }
    invariant best.size == min(outcomes.suitable, goal.limit) and is_in_order(best)
    invariant has_no_pair_twice(best)
    invariant every offer in best { is_behind(offer.cross, candidates, index, index + 1) }
    invariant are_counted(outcomes, index, index + 1, tulips, history, goal)
    invariant every i in 0..index, j in i + 1..candidates.size {
      is_settled(best, candidates[i].at, candidates[j].at, tulips, history, goal)
    }

    is_related = family.relatives(places[index], goal.generations)
    spec at_start = best
    for next in index + 1..candidates.size {
      invariant every offer in best { is_sound(offer, tulips, history, goal) }
      invariant every offer in best { has_best_pollen(offer, tulips, goal) }
      invariant best.size == min(outcomes.suitable, goal.limit) and is_in_order(best)
      invariant has_no_pair_twice(best)
      invariant every offer in best { is_behind(offer.cross, candidates, index, next) }
      invariant are_counted(outcomes, index, next, tulips, history, goal)
      invariant is_no_worse(best, at_start, goal.limit)
      invariant every j in index + 1..next {
        is_settled(best, one.at, candidates[j].at, tulips, history, goal)
      }

      other = candidates[next]
      proof one_more_pair(index, next, tulips, history, goal)
      proof tests_are_exact(one, other, ledger, tulips, goal)
      proof tests_are_exact(other, one, ledger, tulips, goal)
      if not one.gaps.are_filled_by(other.gaps) { continue }
      proof offer_is_right(one, other, ledger, tulips, history, goal)
      proof offer_is_right(other, one, ledger, tulips, history, goal)
      (one_way, other_way) = (offer_for(one, other, ledger), offer_for(other, one, ledger))
      if one_way is none and other_way is none {
        outcomes.cannot_be_crossed += 1
        continue
      }

      if is_related[places[next]] {
        outcomes.too_related += 1
        continue
      }

      offer = better(
        if_wanted(one_way, ledger, new_only),
        if_wanted(other_way, ledger, new_only),
      ) else {
        outcomes.already_made += 1
        continue
      }

      prove every rival: Offer {
        if is_same_pair(rival.cross, Cross { seed_parent: one.at, pollen_parent: other.at })
            and is_sound(rival, tulips, history, goal) {
          is_same_pair(offer.cross, rival.cross) and not ranks_above(rival, offer)
        }
      } by {
        better_is_no_worse(
          if_wanted(one_way, ledger, new_only),
          if_wanted(other_way, ledger, new_only),
          rival,
        )
      }

      outcomes.suitable += 1
      shortlist(edit best, offer, goal.limit)
      prove is_settled(best, one.at, other.at, tulips, history, goal)
    }

    proof one_more_tulip(index, tulips, history, goal)
  }

  proof every_pair_is_tried(best, candidates, tulips, history, goal)
  Findings { best, available_tulips: candidates.size, outcomes }
}

// What a tulip can still do this spring. One that can't take a role has nothing for that role.
data Candidate { at: Size, gaps: Gaps, takes_pollen: Days?, pollen: Pollen }

// Most of a register is ancestors and seedlings that haven't flowered yet, which this leaves out.
fn available(tulips: [Tulip], goal: Goal) -> List<Candidate> {
  claim every candidate in result {
    candidate.at < tulips.size and candidate.stands_for(tulips[candidate.at], goal)
  }

  claim every later in 0..result.size, earlier in 0..later { result[earlier].at < result[later].at }
  claim every at in 0..tulips.size {
    if is_available(tulips[at], goal) {
      any candidate in result { candidate.at == at }
    }
  }

  claim result.size == tulips.count(tulip => is_available(tulip, goal))
  claim result.map(candidate => Int(candidate.at)) == available_positions(tulips, goal)

  var candidates = List<Candidate>()
  for at, tulip in tulips {
    if as_candidate(tulip, at, goal) is some(candidate) { candidates.push(candidate) }
  }

  candidates
}

fn as_candidate(tulip: Tulip, at: Size, goal: Goal) -> Candidate? {
  claim (result is not none) == is_available(tulip, goal)
  claim if result is some(candidate) { candidate.at == at and candidate.stands_for(tulip, goal) }

  flowering = if tulip.flowering is some(days) { days.starting(goal.from) } else { none }
  takes_pollen = if tulip.can_set_seed { flowering } else { none }
  pollen = if tulip.can_pollinate {
    Pollen {
      fresh: flowering,
      lots: tulip.lots.filter(lot => lot.usable.last >= goal.from),
      keep_days: if goal.kind is :plan(keep_days, _) { keep_days } else { none },
    }
  } else {
    Pollen { fresh: none, lots: [] }
  }

  if takes_pollen is none and pollen.fresh is none and pollen.lots.is_empty() { return none }
  Candidate { at, gaps: Gaps(goal.traits, tulip.traits), takes_pollen, pollen }
}

fn offer_for(seed_parent: Candidate, pollen_parent: Candidate, ledger: Ledger) -> Offer? {
  supply = try pollen_parent.pollen.supply_for(try seed_parent.takes_pollen)
  cross = Cross { seed_parent: seed_parent.at, pollen_parent: pollen_parent.at }
  Offer {
    cross,
    supply,
    tally: ledger.tally(cross),
    similar: ledger.similar(cross),
    gap_count: seed_parent.gaps.count() + pollen_parent.gaps.count(),
  }
}

fn if_wanted(possible: Offer?, ledger: Ledger, new_only: Bool) -> Offer? {
  offer = try possible
  if new_only and ledger.has(offer.cross) { none } else { offer }
}

// For crosses whose harvests are alike. These are compared field by field, and the greater comes
// first. The last field settles any tie.
data TieBreak { shared_traits: Int, readiness: Int, seniority: (Int, Int) }
TieBreak is Ordered

table readiness(source: Source) -> Int {
  :fresh         => 2
  :stored(_)     => 1
  :to_collect(_) => 0
}

fn Offer.tie_break(self) -> TieBreak {
  TieBreak {
    shared_traits: -@gap_count,
    readiness: readiness(@supply.source),
    seniority: (-@cross.seed_parent, -@cross.pollen_parent),
  }
}

fn Offer.beats(self, other: Offer) -> Bool {
  claim result == ranks_above(self, other)

  if @tally != other.tally { return @tally.beats(other.tally) }
  if @similar != other.similar { return @similar.beats(other.similar) }
  @tie_break() > other.tie_break()
}

fn better(one: Offer?, other: Offer?) -> Offer? {
  first = one else return other
  second = other else return one
  if second.beats(first) { second } else { first }
}

// Adds `offer` in its place, and keeps the first `limit`.
fn shortlist(edit best: List<Offer>, offer: Offer, limit: Limit) {
  proved require best.size <= limit and is_in_order(best)
  claim is_in_order(best) and is_no_worse(best, old best, limit)
  claim every rival: Offer {
    if is_same_pair(offer.cross, rival.cross) and not ranks_above(rival, offer) {
      is_matched(best, limit, rival)
    }
  }

  claim if has_no_pair_twice(old best)
      and every kept in old best { not is_same_pair(kept.cross, offer.cross) } {
    has_no_pair_twice(best)
  }

  claim every kept in best { kept == offer or (old best).has(kept) }
  claim best.size == min((old best).size + 1, limit)

  prove every one: Offer, other: Offer, third: Offer {
    if not ranks_above(one, other) and not ranks_above(other, third) { not ranks_above(one, third) }
  } by {
    order_carries_over(one, other, third)
  }

  if best.size >= limit and not offer.beats(best[limit - 1]) { return }
  best.insert(best.partition_point(kept => kept.beats(offer)), offer)
  best.truncate(limit)
}
