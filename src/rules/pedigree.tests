type Member = founder | uncle | mother | father | daughter | cousin | stranger

fn parents_of(member: Member) -> List<Member> {
  match member {
    :founder | :father | :stranger => []
    :uncle | :mother => [:founder]
    :daughter => [:mother, :father]
    :cousin => [:uncle]
  }
}

fn relatives_of(member: Member, generations: Size) -> List<Member> {
  family = Pedigree(Member.all.map(child => parents_of(child).map(parent => Size(Int(parent)))))
  is_related = family.relatives(Int(member), generations)
  Member.all.filter(other => is_related[Int(other)])
}

expect relatives_of(:daughter, 0) == [:daughter]
expect relatives_of(:mother, 1) == [:founder, :uncle, :mother, :daughter]

// The founder is one generation above the uncle, but two above the daughter.
expect relatives_of(:daughter, 1) == [:mother, :father, :daughter]
expect relatives_of(:daughter, 2) == [:founder, :uncle, :mother, :father, :daughter, :cousin]

// Having a child together doesn't make two tulips related, and nor does having no known parents.
expect relatives_of(:father, 1_000_000_000_000) == [:father, :daughter]

test "an ancestor counts by the shortest line that leads to it" {
  // 3 is both a child and a great-grandchild of 0, and 4 is another child.
  expect Pedigree([[], [0], [1], [2, 0], [0]]).relatives(3, 1)[4]
}

type Position = Int where 0 <= it < 8
type Depth = Int where 0 <= it <= 4

fn lineage(parents: [List<Size>], tulip: Size, generations: Int) -> Set<Int> {
  var found = Set.of([Int(tulip)])
  if generations == 0 { return found }
  for parent in parents[tulip] { found.add_all(lineage(parents, parent, generations - 1)) }
  found
}

test "relatives are the tulips whose lineages meet" (
  links: [(Position?, Position?); 8],
  generations: Depth,
) {
  parents = links.map(((seed, pollen)) => [seed, pollen].filter_map(at => at.map(p => Size(p))))
  for one in 0..8 {
    expected = List.filled_by(8, other => {
      lineage(parents, one, generations).has_any(lineage(parents, other, generations))
    })

    expect Pedigree(parents).relatives(one, generations) == expected
  }
}

test "a narrowed pedigree keeps its tulips' lineages and no more, and relates them as before" (
  links: [(Position?, Position?); 8],
  chosen: List<Position>,
  generations: Depth,
) {
  parents = links.map(((seed, pollen)) => [seed, pollen].filter_map(at => at.map(p => Size(p))))
  tulips = Set.of(chosen).keys().map(at => Size(at))
  lineages = tulips.map(tulip => lineage(parents, tulip, generations))
  (family, places) = narrowed_to(tulips, parents, generations)
  expect family.parents.size == Set.of(lineages.flat_map(each => each.keys())).size
  for one, place in places {
    is_related = family.relatives(place, generations)
    expect places.map(other => is_related[other])
      == lineages.map(other => other.has_any(lineages[one]))
  }
}
