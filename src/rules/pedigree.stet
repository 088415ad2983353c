// Who is related to whom. A tulip is known here by its position in the nursery's list.

// Each tulip's recorded parents, and the same links from the other end.
pub type Pedigree { pub readonly parents: List<List<Size>>, children: List<List<Size>> }

pub fn Pedigree.new(take parents: List<List<Size>>) -> Pedigree {
  var children = List.filled(parents.size, List<Size>())
  for child, own_parents in parents {
    for parent in own_parents { children[parent].push(child) }
  }

  Pedigree { parents, children }
}

// Says of each tulip whether it shares an ancestor with `tulip`, within `generations` of them both.
// A tulip counts as its own ancestor, so that its parents and its offspring are relatives too.
pub fn Pedigree.relatives(self, tulip: Size, generations: Size) -> List<Bool> {
  itself = List.filled_by(@parents.size, at => at == tulip)
  ancestors = spread(@parents, itself, generations)
  spread(@children, ancestors, generations)
}

// Marks each tulip that's at most `steps` links away from one in `starts`. The search is breadth
// first, so it visits a tulip once however many lines lead to it.
fn spread(links: [List<Size>], starts: [Bool], steps: Size) -> List<Bool> {
  var marks = copy starts, frontier = List<Size>()
  for at, is_start in starts {
    if is_start { frontier.push(at) }
  }

  for _ in 0..steps {
    if frontier.is_empty() { break }
    frontier = mark_next(links, frontier, edit marks)
  }

  marks
}

// Marks the tulips that `frontier` links to, and returns those that weren't marked before.
fn mark_next(links: [List<Size>], frontier: [Size], edit marks: List<Bool>) -> List<Size> {
  var found = List<Size>()
  for from in frontier {
    for to in links[from] {
      if marks[to] { continue }
      marks[to] = true
      found.push(to)
    }
  }

  found
}
