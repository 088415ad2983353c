// The facts that the search's claims are proved from.
part of pairing

spec fn is_rest_of(days: Days?, flowering: Days?, from: Int) -> Bool {
  if flowering is some(whole) and whole.last >= from {
    return days is some(rest) and rest.first == max(whole.first, from) and rest.last == whole.last
  }

  days is none
}

spec fn Candidate.stands_for(self, tulip: Tulip, goal: Goal) -> Bool {
  @gaps.are_of(goal.traits, tulip.traits)
    and @gaps.count() == goal.traits.count(trait => not tulip.traits.has(trait))
    and is_rest_of(
      @takes_pollen,
      if tulip.can_set_seed { tulip.flowering } else { none },
      goal.from,
    )
    and is_rest_of(
      @pollen.fresh,
      if tulip.can_pollinate { tulip.flowering } else { none },
      goal.from,
    )
    and (if tulip.can_pollinate { @pollen.keep_days == days_kept(goal) })
    and (if timing.are_in_id_order(tulip.lots) { timing.are_in_id_order(@pollen.lots) })
    and every lot in @pollen.lots { tulip.can_pollinate and tulip.lots.has(lot) }
    and every lot in tulip.lots {
      if tulip.can_pollinate and lot.usable.last >= goal.from { @pollen.lots.has(lot) }
    }
}

spec fn is_in_order(best: [Offer]) -> Bool {
  every later in 0..best.size, earlier in 0..later { not ranks_above(best[later], best[earlier]) }
}

// The prover needs this stated, since comparing yields multiplies two unknowns.
proof fn order_carries_over(one: Offer, other: Offer, third: Offer) {
  claim if not ranks_above(one, other) and not ranks_above(other, third) {
    not ranks_above(one, third)
  }
}

proof fn better_is_no_worse(one: Offer?, other: Offer?, rival: Offer) {
  claim if (one is some(first) and not ranks_above(rival, first))
      or (other is some(second) and not ranks_above(rival, second)) {
    better(one, other) is some(offer) and not ranks_above(rival, offer)
  }
}

spec fn is_no_worse(best: [Offer], before: [Offer], limit: Limit) -> Bool {
  every rival: Offer {
    if is_matched(before, limit, rival) { is_matched(best, limit, rival) }
  }
}

// The search has passed this cross's pair by the time that it comes to these two candidates.
spec fn is_behind(cross: Cross, candidates: [Candidate], index: Size, next: Int) -> Bool {
  (low, high) =
    (min(cross.seed_parent, cross.pollen_parent), max(cross.seed_parent, cross.pollen_parent))
  index >= candidates.size
    or low < candidates[index].at
    or (low == candidates[index].at
      and (not (0 <= next < candidates.size) or high < candidates[next].at))
}

// Rule 5 holds for both directions of this pair.
spec fn is_settled(
  best: [Offer],
  one: Size,
  other: Size,
  tulips: [Tulip],
  history: History,
  goal: Goal,
) -> Bool {
  every rival: Offer {
    if is_same_pair(rival.cross, Cross { seed_parent: one, pollen_parent: other })
        and is_sound(rival, tulips, history, goal) {
      is_matched(best, goal.limit, rival)
    }
  }
}

proof fn gaps_add_up(one: Tulip, other: Tulip, goal: Goal) {
  require covers(one, other, goal)
  claim unshared_traits(one, other, goal)
    == goal.traits.count(trait => not one.traits.has(trait))
      + goal.traits.count(trait => not other.traits.has(trait))
}

// What `offer_for` gives for a pair that covers the goal.
proof fn offer_is_right(
  one: Candidate,
  other: Candidate,
  ledger: Ledger,
  tulips: [Tulip],
  history: History,
  goal: Goal,
) {
  require one.at < tulips.size, one.stands_for(tulips[one.at], goal)
  require other.at < tulips.size, other.stands_for(tulips[other.at], goal)
  require covers(tulips[one.at], tulips[other.at], goal)
  require ledger.adds_up(tulips.size, history.harvests)
  require every cross: Cross {
    yields.is_total(ledger.tally(cross), cross, history.harvests)
  }

  claim if offer_for(one, other, ledger) returns some(offer) {
    has_best_pollen(offer, tulips, goal)
  }

  claim if offer_for(one, other, ledger) returns some(offer) {
    pedigree.are_related(tulips.map(tulip => tulip.parents), one.at, other.at, goal.generations)
      or is_unwanted_repeat(offer.cross, history, goal)
      or is_sound(offer, tulips, history, goal)
  }

  claim if offer_for(one, other, ledger) returns possible {
    every rival: Offer {
      if rival.cross == Cross { seed_parent: one.at, pollen_parent: other.at }
          and is_sound(rival, tulips, history, goal) {
        possible is some(offer) and not ranks_above(rival, offer)
      }
    }
  }

  gaps_add_up(tulips[one.at], tulips[other.at], goal)
}

proof fn every_pair_is_tried(
  best: [Offer],
  candidates: [Candidate],
  tulips: [Tulip],
  history: History,
  goal: Goal,
) {
  require every at in 0..tulips.size {
    if is_available(tulips[at], goal) {
      any candidate in candidates { candidate.at == at }
    }
  }

  require every i in 0..candidates.size, j in i + 1..candidates.size {
    is_settled(best, candidates[i].at, candidates[j].at, tulips, history, goal)
  }

  claim every rival: Offer {
    if is_sound(rival, tulips, history, goal) { is_matched(best, goal.limit, rival) }
  }
}

// ## The counts

// The pairs that the search has passed by the time that it comes to these two candidates.
spec fn count_behind(
  outcome: Outcome,
  index: Int,
  next: Int,
  tulips: [Tulip],
  history: History,
  goal: Goal,
) -> Int {
  positions = available_positions(tulips, goal)
  range_list(0, index).sum(
    first => count_partners(outcome, positions, first, positions.size, tulips, history, goal)
  ) + count_partners(outcome, positions, index, next, tulips, history, goal)
}

spec fn are_counted(
  outcomes: Outcomes,
  index: Int,
  next: Int,
  tulips: [Tulip],
  history: History,
  goal: Goal,
) -> Bool {
  outcomes.cannot_be_crossed == count_behind(:cannot_be_crossed, index, next, tulips, history, goal)
    and outcomes.too_related == count_behind(:too_related, index, next, tulips, history, goal)
    and outcomes.already_made == count_behind(:already_made, index, next, tulips, history, goal)
    and outcomes.suitable == count_behind(:suitable, index, next, tulips, history, goal)
}

proof fn one_more_pair(index: Int, next: Int, tulips: [Tulip], history: History, goal: Goal) {
  spec positions = available_positions(tulips, goal)

  require 0 <= index < next < positions.size

  claim every outcome: Outcome {
    count_behind(outcome, index, next + 1, tulips, history, goal)
      == count_behind(outcome, index, next, tulips, history, goal)
        + Int(outcome_of(positions[index], positions[next], tulips, history, goal) == outcome)
  }
}

proof fn one_more_tulip(index: Int, tulips: [Tulip], history: History, goal: Goal) {
  spec size = available_positions(tulips, goal).size

  require 0 <= index < size

  claim every outcome: Outcome {
    count_behind(outcome, index + 1, index + 2, tulips, history, goal)
      == count_behind(outcome, index, size, tulips, history, goal)
  }
}

// The search tests a cross just as `outcome_of` does.
proof fn tests_are_exact(
  one: Candidate,
  other: Candidate,
  ledger: Ledger,
  tulips: [Tulip],
  goal: Goal,
) {
  require one.at < tulips.size, one.stands_for(tulips[one.at], goal)
  require other.at < tulips.size, other.stands_for(tulips[other.at], goal)
  claim one.gaps.are_filled_by(other.gaps) == covers(tulips[one.at], tulips[other.at], goal)
  claim if offer_for(one, other, ledger) returns possible {
    (possible is not none) == can_ever_cross(tulips[one.at], tulips[other.at], goal)
  }

  prove if offer_for(one, other, ledger) returns some(offer) {
    offer.supply.days.has(offer.supply.days.first)
      and offer.supply.days.first >= goal.from
      and can_cross(
        tulips[one.at],
        tulips[other.at],
        offer.supply.source,
        offer.supply.days.first,
        goal,
      )
  }
}
