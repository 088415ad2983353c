// Why a search up the pedigree, and then down it, finds exactly a tulip's relatives.
part of pedigree

spec fn stay_inside(links: [List<Size>]) -> Bool {
  every from in 0..links.size {
    every to in links[from] { to < links.size }
  }
}

spec fn are_inverse(parents: [List<Size>], children: [List<Size>]) -> Bool {
  parents.size == children.size
    and stay_inside(parents)
    and every parent in 0..parents.size, child in 0..parents.size {
      children[parent].has(child) == parents[child].has(parent)
    }
}

spec fn is_reached(links: [List<Size>], starts: [Bool], at: Size, steps: Int) -> Bool {
  if steps <= 0 { return at < starts.size and starts[at] }
  is_reached(links, starts, at, steps - 1) or any from in 0..links.size {
    links[from].has(at) and is_reached(links, starts, from, steps - 1)
  }
}

// The frontier is marked, and has each marked tulip that links to an unmarked one.
spec fn is_frontier(links: [List<Size>], marks: [Bool], frontier: [Size]) -> Bool {
  marks.size == links.size
    and every from in frontier { from < marks.size and marks[from] }
    and every from in 0..marks.size, to in 0..marks.size {
      if marks[from] and links[from].has(to) { marks[to] or frontier.has(from) }
    }
}

proof fn nothing_more_is_reached(
  links: [List<Size>],
  starts: [Bool],
  marks: [Bool],
  step: Int,
  steps: Int,
) {
  require 0 <= step <= steps, is_frontier(links, marks, [])
  require every at in 0..links.size { marks[at] == is_reached(links, starts, at, step) }
  claim every at in 0..links.size { marks[at] == is_reached(links, starts, at, steps) }

  if steps > step {
    nothing_more_is_reached(links, starts, marks, step, steps - 1)
  }
}

// `descends` takes the first step of a line, and the search takes the last.
proof fn last_step(parents: [List<Size>], tulip: Size, ancestor: Size, generations: Int) {
  require stay_inside(parents), tulip < parents.size, generations > 0
  claim descends(parents, tulip, ancestor, generations)
    == (descends(parents, tulip, ancestor, generations - 1) or any child in 0..parents.size {
      parents[child].has(ancestor) and descends(parents, tulip, child, generations - 1)
    })

  if generations > 1 {
    prove every parent in parents[tulip] {
      descends(parents, parent, ancestor, generations - 1)
        == (descends(parents, parent, ancestor, generations - 2) or any child in 0..parents.size {
          parents[child].has(ancestor) and descends(parents, parent, child, generations - 2)
        })
    } by {
      last_step(parents, parent, ancestor, generations - 1)
    }
  }
}

proof fn upward_finds_ancestors(
  parents: [List<Size>],
  itself: [Bool],
  tulip: Size,
  at: Size,
  generations: Int,
) {
  require stay_inside(parents), itself.size == parents.size, generations >= 0
  require tulip < parents.size, at < parents.size
  require every other in 0..itself.size { itself[other] == (other == tulip) }
  claim is_reached(parents, itself, at, generations) == descends(parents, tulip, at, generations)

  if generations > 0 {
    last_step(parents, tulip, at, generations)
    prove every child in 0..parents.size {
      is_reached(parents, itself, child, generations - 1)
        == descends(parents, tulip, child, generations - 1)
    } by {
      upward_finds_ancestors(parents, itself, tulip, child, generations - 1)
    }
  }
}

proof fn downward_finds_descendants(
  parents: [List<Size>],
  children: [List<Size>],
  starts: [Bool],
  at: Size,
  generations: Int,
) {
  require are_inverse(parents, children), starts.size == parents.size
  require at < parents.size, generations >= 0
  claim is_reached(children, starts, at, generations) == any ancestor in 0..parents.size {
    starts[ancestor] and descends(parents, at, ancestor, generations)
  }

  if generations > 0 {
    prove every parent in 0..parents.size {
      is_reached(children, starts, parent, generations - 1) == any ancestor in 0..parents.size {
        starts[ancestor] and descends(parents, parent, ancestor, generations - 1)
      }
    } by {
      downward_finds_descendants(parents, children, starts, parent, generations - 1)
    }

    prove every ancestor in 0..parents.size {
      if descends(parents, at, ancestor, generations - 1) {
        descends(parents, at, ancestor, generations)
      }
    } by {
      last_step(parents, at, ancestor, generations)
    }
  }
}

// ## A narrowed pedigree

// `links` has just the kept tulips, each at its own place, with all the links among them.
spec fn is_part_of(
  parents: [List<Size>],
  is_kept: [Bool],
  links: [List<Size>],
  places: [Size],
) -> Bool {
  is_kept.size == parents.size
    and places.size == parents.size
    and stay_inside(parents)
    and (every tulip in 0..parents.size {
      if is_kept[tulip] { places[tulip] < links.size }
    })
    and (every one in 0..parents.size, other in 0..parents.size {
      if is_kept[one] and is_kept[other] and places[one] == places[other] { one == other }
    })
    and every tulip in 0..parents.size, place: Size {
      if is_kept[tulip] {
        links[places[tulip]].has(place)
          == any parent in parents[tulip] { is_kept[parent] and places[parent] == place }
      }
    }
}

spec fn keeps_ancestors(
  parents: [List<Size>],
  is_kept: [Bool],
  tulip: Size,
  generations: Int,
) -> Bool {
  every ancestor in 0..is_kept.size {
    if descends(parents, tulip, ancestor, generations) { is_kept[ancestor] }
  }
}

proof fn ancestors_are_reached(
  parents: [List<Size>],
  starts: [Bool],
  tulip: Size,
  generations: Int,
) {
  require stay_inside(parents), starts.size == parents.size, generations >= 0
  require tulip < parents.size, starts[tulip]
  claim every at in 0..parents.size {
    if descends(parents, tulip, at, generations) { is_reached(parents, starts, at, generations) }
  }

  if generations > 0 {
    ancestors_are_reached(parents, starts, tulip, generations - 1)
    prove every at in 0..parents.size {
      if descends(parents, tulip, at, generations) { is_reached(parents, starts, at, generations) }
    } by {
      last_step(parents, tulip, at, generations)
    }
  }
}

proof fn descent_is_kept(
  parents: [List<Size>],
  is_kept: [Bool],
  links: [List<Size>],
  places: [Size],
  tulip: Size,
  place: Size,
  generations: Int,
) {
  require is_part_of(parents, is_kept, links, places), tulip < parents.size
  require keeps_ancestors(parents, is_kept, tulip, generations)
  claim descends(links, places[tulip], place, generations) == any ancestor in 0..parents.size {
    places[ancestor] == place and descends(parents, tulip, ancestor, generations)
  }

  if generations > 0 {
    prove every parent in parents[tulip] {
      is_kept[parent]
        and descends(links, places[parent], place, generations - 1)
          == any ancestor in 0..parents.size {
            places[ancestor] == place and descends(parents, parent, ancestor, generations - 1)
          }
    } by {
      descent_is_kept(parents, is_kept, links, places, parent, place, generations - 1)
    }
  }
}

proof fn kinship_is_kept(
  parents: [List<Size>],
  is_kept: [Bool],
  links: [List<Size>],
  places: [Size],
  one: Size,
  other: Size,
  generations: Int,
) {
  require is_part_of(parents, is_kept, links, places), one < parents.size, other < parents.size
  require keeps_ancestors(parents, is_kept, one, generations)
  require keeps_ancestors(parents, is_kept, other, generations)
  claim are_related(links, places[one], places[other], generations)
    == are_related(parents, one, other, generations)

  prove every place in 0..links.size {
    (descends(links, places[one], place, generations)
        and descends(links, places[other], place, generations))
      == any ancestor in 0..parents.size {
        places[ancestor] == place
          and descends(parents, one, ancestor, generations)
          and descends(parents, other, ancestor, generations)
      }
  } by {
    descent_is_kept(parents, is_kept, links, places, one, place, generations)
    descent_is_kept(parents, is_kept, links, places, other, place, generations)
  }

  prove every ancestor in 0..parents.size {
    if descends(parents, one, ancestor, generations)
        and descends(parents, other, ancestor, generations) {
      are_related(links, places[one], places[other], generations)
    }
  } by {
    descent_is_kept(parents, is_kept, links, places, one, places[ancestor], generations)
  }
}
