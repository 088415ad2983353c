// The facts that the search's claims are proved from.
part of pairing

spec fn is_rest_of(days: Days?, flowering: Days?, from: Int) -> Bool {
  if flowering is some(whole) and whole.last >= from {
    return days is some(rest) and rest.first == max(whole.first, from) and rest.last == whole.last
  }

  days is none
}

spec fn Candidate.stands_for(self, tulip: Tulip, goal: Goal) -> Bool {
  @gaps.are_of(goal.traits, tulip.traits)
    and is_rest_of(
      @takes_pollen,
      if tulip.can_set_seed { tulip.flowering } else { none },
      goal.from,
    )
    and is_rest_of(
      @pollen.fresh,
      if tulip.can_pollinate { tulip.flowering } else { none },
      goal.from,
    )
    and (if timing.are_in_id_order(tulip.lots) { timing.are_in_id_order(@pollen.lots) })
    and every lot in @pollen.lots { tulip.can_pollinate and tulip.lots.has(lot) }
    and every lot in tulip.lots {
      if tulip.can_pollinate and lot.usable.last >= goal.from { @pollen.lots.has(lot) }
    }
}

spec fn is_idle(tulip: Tulip, goal: Goal) -> Bool {
  (if tulip.flowering is some(days) and days.last >= goal.from {
    not tulip.can_set_seed and not tulip.can_pollinate
  }) and every lot in tulip.lots { lot.usable.last < goal.from or not tulip.can_pollinate }
}

spec fn is_in_order(best: [Plan]) -> Bool {
  every later in 0..best.size, earlier in 0..later { not best[later].beats(best[earlier]) }
}

spec fn is_no_worse(best: [Plan], before: [Plan], limit: Limit) -> Bool {
  every cross: Cross, standing: Standing {
    if is_matched(before, limit, cross, standing) { is_matched(best, limit, cross, standing) }
  }
}

// Rule 5 holds for both directions of this pair.
spec fn is_settled(
  best: [Plan],
  one: Size,
  other: Size,
  tulips: [Tulip],
  ledger: Ledger,
  goal: Goal,
) -> Bool {
  every cross: Cross, source: Source, day: Int {
    if is_same_pair(cross, Cross { seed_parent: one, pollen_parent: other })
        and is_allowed(cross, source, day, tulips, goal) {
      is_matched(best, goal.limit, cross, ledger.tally(cross).standing())
    }
  }
}

proof fn every_pair_is_tried(
  best: [Plan],
  candidates: [Candidate],
  tulips: [Tulip],
  ledger: Ledger,
  goal: Goal,
) {
  require every at in 0..tulips.size {
    is_idle(tulips[at], goal) or any candidate in candidates { candidate.at == at }
  }

  require every i in 0..candidates.size, j in i + 1..candidates.size {
    is_settled(best, candidates[i].at, candidates[j].at, tulips, ledger, goal)
  }

  claim every cross: Cross, source: Source, day: Int {
    if is_allowed(cross, source, day, tulips, goal) {
      is_matched(best, goal.limit, cross, ledger.tally(cross).standing())
    }
  }
}
