// A plain model of the search, which tries every cross on every day, and calls none of the rules.
// Its nurseries are small and have few traits and days, so that pairs often fit and often tie.
import sim
import ./pairing { Findings, Goal, Outcomes, Offer, Tulip }
import ./timing { Days, Lot, Supply }
import ./yields { Cross, Harvest, History, Tally }

// ## Generated nurseries

pub fn some_days() -> Days {
  first = Sim.below(6)
  Days { first, last: first + Sim.below(5) }
}

const all_traits: List<Text> = ["a", "b", "c"]

pub fn some_traits() -> List<Text> { all_traits.filter(_ => Sim.below(3) > 0) }

fn some_tulip(at: Size) -> Tulip {
  Tulip {
    traits: some_traits(),
    parents: List.filled_by(if at < 3 { 0 } else { Sim.below(3) }, _ => Size(Sim.below(at))),
    can_set_seed: Sim.below(5) > 0,
    can_pollinate: Sim.below(5) > 0,
    flowering: if Sim.below(5) > 0 { some_days() } else { none },
    lots: List.filled_by(Sim.below(3), n => Lot { id: at * 10 + n, usable: some_days() }),
  }
}

fn some_cross() -> Cross {
  Cross { seed_parent: Sim.below(8), pollen_parent: Sim.below(8) }
}

pub fn some_nursery() -> (List<Tulip>, History) {
  harvests = List.filled_by(Sim.below(30), _ => Harvest {
    cross: some_cross(),
    tally: Tally { attempts: 1 + Sim.below(3), seeds: Sim.below(3) },
  })

  awaited = List.filled_by(Sim.below(12), _ => some_cross())
  (List.filled_by(8, at => some_tulip(at)), History { harvests, awaited })
}

// ## Tulips that are gone

pub fn lost(tulip: Tulip) -> Tulip { Tulip { ..tulip, flowering: none } }

// Nothing is left of it but its place in the pedigree, and in the harvests.
pub fn discarded(tulip: Tulip) -> Tulip { Tulip { ..tulip, traits: [], flowering: none, lots: [] } }

// ## The search

fn lineage(tulips: [Tulip], at: Size, generations: Int) -> List<Size> {
  if generations == 0 { return [at] }
  tulips[at].parents.flat_map(parent => lineage(tulips, parent, generations - 1)) + [at]
}

fn days_from(from: Int) -> List<Int> { List.filled_by(10, day => from + day) }

fn is_in(days: Days?, day: Int) -> Bool { days is some(run) and run.first <= day <= run.last }

fn model_supply(seed_parent: Tulip, pollen_parent: Tulip, goal: Goal) -> Supply? {
  if not seed_parent.can_set_seed or not pollen_parent.can_pollinate { return none }
  open = days_from(goal.from).filter(day => is_in(seed_parent.flowering, day))
  fresh = open.filter(day => is_in(pollen_parent.flowering, day))
  if not fresh.is_empty() { return supply_on(:fresh, fresh) }

  longest_first = pollen_parent.lots.sorted_by(lot => -open.count(day => is_in(lot.usable, day)))
  if longest_first.first() is some(lot) and open.any(day => is_in(lot.usable, day)) {
    return supply_on(:stored(lot.id), open.filter(day => is_in(lot.usable, day)))
  }

  :plan(keep_days, _) = goal.kind else return none
  in_flower = days_from(goal.from).filter(day => is_in(pollen_parent.flowering, day))
  last_day = try in_flower.last()
  served = open.filter(day => last_day <= day <= last_day + keep_days)
  window =
    in_flower.filter(collected => served.all(day => collected <= day <= collected + keep_days))
  supply_on(:to_collect(try span(window)), served)
}

fn span(days: [Int]) -> Days? { Days { first: try days.min(), last: try days.max() } }

fn supply_on(source: timing.Source, days: [Int]) -> Supply? {
  Supply { source, days: try span(days) }
}

fn total(harvests: [Harvest], counts: fn(Cross) -> Bool) -> Tally {
  counted = harvests.filter(each => counts(each.cross))
  Tally {
    attempts: counted.sum(each => each.tally.attempts),
    seeds: counted.sum(each => each.tally.seeds),
  }
}

fn model_offer(tulips: [Tulip], harvests: [Harvest], goal: Goal, cross: Cross) -> Offer? {
  (seed_parent, pollen_parent) = (tulips[cross.seed_parent], tulips[cross.pollen_parent])
  Offer {
    cross,
    supply: try model_supply(seed_parent, pollen_parent, goal),
    tally: total(harvests, other => other == cross),
    similar: total(harvests, other => {
      (other.seed_parent == cross.seed_parent) != (other.pollen_parent == cross.pollen_parent)
    }),
    gap_count: goal.traits.count(t => seed_parent.traits.has(t) != pollen_parent.traits.has(t)),
  }
}

// The least comes first. Nine places tell apart any two yields from under 30,000 attempts.
fn place(tally: Tally) -> List<Int> {
  if tally.attempts == 0 { return [2] }
  if tally.seeds == 0 { return [3, tally.attempts] }
  [1, -(1_000_000_000 * tally.seeds / tally.attempts), -tally.attempts]
}

fn model_order(offer: Offer) -> List<Int> {
  ties: List<Int> = [
    offer.gap_count,
    if offer.supply.source == :fresh { 0 } else { 1 },
    if offer.supply.source is :to_collect(_) { 1 } else { 0 },
    offer.cross.seed_parent,
    offer.cross.pollen_parent,
  ]

  place(offer.tally) + place(offer.similar) + ties
}

fn is_available(tulip: Tulip, from: Int) -> Bool {
  days_from(from).any(day => {
    ((tulip.can_set_seed or tulip.can_pollinate) and is_in(tulip.flowering, day))
      or (tulip.can_pollinate and tulip.lots.any(lot => is_in(lot.usable, day)))
  })
}

pub fn find_pairs(tulips: [Tulip], history: History, goal: Goal) -> Findings {
  new_only = goal.kind is :plan(_, true)
  made = history.harvests.map(each => each.cross) + history.awaited
  var offers = List<Offer>(), cannot_be_crossed = 0, too_related = 0, already_made = 0
  for a in 0..tulips.size {
    for b in 0..a {
      if not is_available(tulips[a], goal.from) or not is_available(tulips[b], goal.from) {
        continue
      }

      if not goal.traits.all(t => tulips[a].traits.has(t) or tulips[b].traits.has(t)) { continue }
      both_ways = [
        Cross { seed_parent: a, pollen_parent: b },
        Cross { seed_parent: b, pollen_parent: a },
      ]
      possible = both_ways.filter_map(cross => model_offer(tulips, history.harvests, goal, cross))
      theirs = lineage(tulips, b, goal.generations)
      are_related = lineage(tulips, a, goal.generations).any(ancestor => theirs.has(ancestor))
      wanted = possible.filter(offer => not new_only or not made.has(offer.cross))
      match wanted.min_by(model_order) {
        _ if possible.is_empty() => cannot_be_crossed += 1
        _ if are_related => too_related += 1
        none => already_made += 1
        some(offer) => offers.push(offer)
      }
    }
  }

  Findings {
    best: offers.sorted_by(model_order).first_items(goal.limit),
    available_tulips: tulips.count(tulip => is_available(tulip, goal.from)),
    outcomes: Outcomes { cannot_be_crossed, too_related, already_made, suitable: offers.size },
  }
}
