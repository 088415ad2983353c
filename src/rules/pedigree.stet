// Who is related to whom. A tulip is known here by its position in the nursery's list.
part proofs/pedigree

// A tulip counts as its own ancestor, so that its parents and its offspring are its relatives too.
pub spec fn descends(parents: [List<Size>], tulip: Size, ancestor: Size, generations: Int) -> Bool {
  if tulip == ancestor { return true }
  if generations <= 0 or tulip >= parents.size { return false }
  any parent in parents[tulip] { descends(parents, parent, ancestor, generations - 1) }
}

pub spec fn are_related(parents: [List<Size>], one: Size, other: Size, generations: Int) -> Bool {
  any ancestor in 0..parents.size {
    descends(parents, one, ancestor, generations)
      and descends(parents, other, ancestor, generations)
  }
}

// No years are wasted on a selfing, nor on a parent or a sibling once any kin are ruled out.
pub proof fn close_kin_are_related(
  parents: [List<Size>],
  one: Size,
  other: Size,
  generations: Size,
) {
  require one < parents.size, other < parents.size
  claim are_related(parents, one, one, generations)
  claim if generations >= 1 and (parents[one].has(other) or parents[other].has(one)) {
    are_related(parents, one, other, generations)
  }

  claim every parent in 0..parents.size {
    if generations >= 1 and parents[one].has(parent) and parents[other].has(parent) {
      are_related(parents, one, other, generations)
    }
  }
}

// Each tulip's recorded parents, and the same links from the other end.
pub type Pedigree { pub readonly parents: List<List<Size>>, children: List<List<Size>> }
  claim are_inverse(@parents, @children)

pub fn Pedigree.new(take parents: List<List<Size>>) -> Pedigree {
  require every own_parents in parents {
    every parent in own_parents { parent < parents.size }
  }

  claim result.parents == old parents

  var children = List.filled(parents.size, List<Size>())
  for child, own_parents in parents {
    // The tulips before this one are listed under their parents, and nowhere else.
    invariant every p in 0..parents.size, c: Size {
      children[p].has(c) == (c < child and parents[c].has(p))
    }

    for done, parent in own_parents {
      invariant every p in 0..parents.size, c: Size {
        children[p].has(c)
          == ((c < child and parents[c].has(p)) or (c == child and own_parents[..done].has(p)))
      }

      children[parent].push(child)
    }
  }

  Pedigree { parents, children }
}

// Returns the pedigree of just these tulips and their ancestors within `generations`, and each
// one's position in it. Nothing else can relate two of them, and `relatives` takes time for every
// tulip.
pub fn narrowed_to(
  tulips: [Size],
  parents: [List<Size>],
  generations: Size,
) -> (Pedigree, List<Size>) {
  require every own_parents in parents {
    every parent in own_parents { parent < parents.size }
  }

  claim result.1.size == tulips.size
  claim every one in 0..tulips.size, other in 0..tulips.size {
    are_related(result.0.parents, result.1[one], result.1[other], generations)
      == are_related(parents, tulips[one], tulips[other], generations)
  }

  var starts = List.filled(parents.size, false)
  for done, tulip in tulips {
    invariant every earlier in tulips[..done] { earlier < starts.size and starts[earlier] }

    starts[tulip] = true
  }

  is_kept = spread(parents, starts, generations)
  (links, places) = keep_only(parents, is_kept)
  prove every tulip in tulips { keeps_ancestors(parents, is_kept, tulip, generations) } by {
    ancestors_are_reached(parents, starts, tulip, generations)
  }

  prove every one in tulips, other in tulips {
    are_related(links, places[one], places[other], generations)
      == are_related(parents, one, other, generations)
  } by {
    kinship_is_kept(parents, is_kept, links, places, one, other, generations)
  }

  (Pedigree(links), tulips.map(tulip => places[tulip]))
}

// Returns the links among the tulips that are kept, and each such tulip's position in those.
fn keep_only(parents: [List<Size>], is_kept: [Bool]) -> (List<List<Size>>, List<Size>) {
  proved require is_kept.size == parents.size and stay_inside(parents)
  claim is_part_of(parents, is_kept, result.0, result.1)

  var kept = List<Size>(), places = List.filled(parents.size, Size(0))
  for at, keep in is_kept {
    invariant every tulip in 0..at {
      if is_kept[tulip] { places[tulip] < kept.size and kept[places[tulip]] == tulip }
    }

    if not keep { continue }
    places[at] = kept.size
    kept.push(at)
  }

  links =
    kept.map(at => parents[at].filter(parent => is_kept[parent]).map(parent => places[parent]))
  (links, places)
}

// Says of each tulip whether it shares an ancestor with `tulip`, within `generations` of them both.
pub fn Pedigree.relatives(self, tulip: Size, generations: Size) -> List<Bool> {
  require tulip < @parents.size
  claim result.size == @parents.size
  claim every other in 0..result.size {
    result[other] == are_related(@parents, tulip, other, generations)
  }

  itself = List.filled_by(@parents.size, at => at == tulip)
  ancestors = spread(@parents, itself, generations)
  prove every at in 0..ancestors.size {
    ancestors[at] == descends(@parents, tulip, at, generations)
  } by {
    upward_finds_ancestors(@parents, itself, tulip, at, generations)
  }

  found = spread(@children, ancestors, generations)
  prove every at in 0..found.size {
    found[at] == are_related(@parents, tulip, at, generations)
  } by {
    downward_finds_descendants(@parents, @children, ancestors, at, generations)
  }

  found
}

// Marks each tulip that's at most `steps` links away from one in `starts`. The search is breadth
// first, so it visits a tulip once however many lines lead to it.
fn spread(links: [List<Size>], starts: [Bool], steps: Size) -> List<Bool> {
  proved require starts.size == links.size
  claim result.size == links.size
  claim every at in 0..links.size { result[at] == is_reached(links, starts, at, steps) }

  var marks = copy starts, frontier = List<Size>()
  for at, is_start in starts {
    invariant every from: Size { frontier.has(from) == (from < at and starts[from]) }

    if is_start { frontier.push(at) }
  }

  for step in 0..steps {
    // Each pass marks one more generation.
    invariant every at in 0..links.size { marks[at] == is_reached(links, starts, at, step) }
    invariant is_frontier(links, marks, frontier)

    if frontier.is_empty() {
      proof nothing_more_is_reached(links, starts, marks, step, steps)
      return marks
    }

    frontier = mark_next(links, frontier, edit marks)
  }

  marks
}

// Marks the tulips that `frontier` links to, and returns those that weren't marked before.
fn mark_next(links: [List<Size>], frontier: [Size], edit marks: List<Bool>) -> List<Size> {
  claim marks.size == (old marks).size
  claim every at in 0..marks.size {
    marks[at]
      == ((old marks)[at] or any from in frontier { from < links.size and links[from].has(at) })
  }

  claim every at: Size {
    result.has(at) == (at < marks.size and marks[at] and not (old marks)[at])
  }

  var found = List<Size>()
  for from in frontier {
    spec before = marks
    for done, to in links[from] {
      invariant every at in 0..marks.size {
        marks[at] == (before[at] or links[from][..done].has(at))
      }

      if marks[to] { continue }
      marks[to] = true
      found.push(to)
    }
  }

  found
}
