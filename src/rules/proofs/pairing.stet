// The facts that the search's claims are proved from.
part of pairing

spec fn Candidate.stands_for(self, tulip: Tulip, goal: Goal) -> Bool {
  @gaps.are_of(goal.traits, tulip.traits)
    and (if @takes_pollen is some(days) {
      tulip.can_set_seed
        and tulip.flowering is some(flowering)
        and days.first == max(flowering.first, goal.from)
        and days.last == flowering.last
    })
    and (if @pollen.fresh is some(days) {
      tulip.can_pollinate
        and tulip.flowering is some(flowering)
        and days.first == max(flowering.first, goal.from)
        and days.last == flowering.last
    })
    and every lot in @pollen.lots { tulip.can_pollinate and tulip.lots.has(lot) }
}
