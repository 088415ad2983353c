// Why a search up the pedigree, and then down it, finds exactly a tulip's relatives.
part of pedigree

spec fn stay_inside(links: [List<Size>]) -> Bool {
  every from in 0..links.size {
    every to in links[from] { to < links.size }
  }
}

spec fn are_inverse(parents: [List<Size>], children: [List<Size>]) -> Bool {
  parents.size == children.size
    and stay_inside(parents)
    and every parent in 0..parents.size, child in 0..parents.size {
      children[parent].has(child) == parents[child].has(parent)
    }
}

spec fn is_reached(links: [List<Size>], starts: [Bool], at: Size, steps: Int) -> Bool {
  if steps <= 0 { return at < starts.size and starts[at] }
  is_reached(links, starts, at, steps - 1) or any from in 0..links.size {
    links[from].has(at) and is_reached(links, starts, from, steps - 1)
  }
}

// The frontier is marked, and has each marked tulip that links to an unmarked one.
spec fn is_frontier(links: [List<Size>], marks: [Bool], frontier: [Size]) -> Bool {
  marks.size == links.size
    and every from in frontier { from < marks.size and marks[from] }
    and every from in 0..marks.size, to in 0..marks.size {
      if marks[from] and links[from].has(to) { marks[to] or frontier.has(from) }
    }
}

proof fn nothing_more_is_reached(
  links: [List<Size>],
  starts: [Bool],
  marks: [Bool],
  step: Int,
  steps: Int,
) {
  require 0 <= step <= steps, is_frontier(links, marks, [])
  require every at in 0..links.size { marks[at] == is_reached(links, starts, at, step) }
  claim every at in 0..links.size { marks[at] == is_reached(links, starts, at, steps) }

  if steps > step {
    nothing_more_is_reached(links, starts, marks, step, steps - 1)
  }
}

// `descends` takes the first step of a line, and the search takes the last.
proof fn last_step(parents: [List<Size>], tulip: Size, ancestor: Size, generations: Int) {
  require stay_inside(parents), tulip < parents.size, generations > 0
  claim descends(parents, tulip, ancestor, generations)
    == (descends(parents, tulip, ancestor, generations - 1) or any child in 0..parents.size {
      parents[child].has(ancestor) and descends(parents, tulip, child, generations - 1)
    })

  if generations > 1 {
    prove every parent in parents[tulip] {
      descends(parents, parent, ancestor, generations - 1)
        == (descends(parents, parent, ancestor, generations - 2) or any child in 0..parents.size {
          parents[child].has(ancestor) and descends(parents, parent, child, generations - 2)
        })
    } by {
      last_step(parents, parent, ancestor, generations - 1)
    }
  }
}

proof fn upward_finds_ancestors(
  parents: [List<Size>],
  itself: [Bool],
  tulip: Size,
  at: Size,
  generations: Int,
) {
  require stay_inside(parents), itself.size == parents.size, generations >= 0
  require tulip < parents.size, at < parents.size
  require every other in 0..itself.size { itself[other] == (other == tulip) }
  claim is_reached(parents, itself, at, generations) == descends(parents, tulip, at, generations)

  if generations > 0 {
    last_step(parents, tulip, at, generations)
    prove every child in 0..parents.size {
      is_reached(parents, itself, child, generations - 1)
        == descends(parents, tulip, child, generations - 1)
    } by {
      upward_finds_ancestors(parents, itself, tulip, child, generations - 1)
    }
  }
}

proof fn downward_finds_descendants(
  parents: [List<Size>],
  children: [List<Size>],
  starts: [Bool],
  at: Size,
  generations: Int,
) {
  require are_inverse(parents, children), starts.size == parents.size
  require at < parents.size, generations >= 0
  claim is_reached(children, starts, at, generations) == any ancestor in 0..parents.size {
    starts[ancestor] and descends(parents, at, ancestor, generations)
  }

  if generations > 0 {
    prove every parent in 0..parents.size {
      is_reached(children, starts, parent, generations - 1) == any ancestor in 0..parents.size {
        starts[ancestor] and descends(parents, parent, ancestor, generations - 1)
      }
    } by {
      downward_finds_descendants(parents, children, starts, parent, generations - 1)
    }

    prove every ancestor in 0..parents.size {
      if descends(parents, at, ancestor, generations - 1) {
        descends(parents, at, ancestor, generations)
      }
    } by {
      last_step(parents, at, ancestor, generations)
    }
  }
}
