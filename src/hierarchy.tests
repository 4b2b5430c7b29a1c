import random
import ./containment { find_mapping }
import ./samples { clique, path, random_query, sample_tables }
import ./search { default_steps }

test "paths form a chain, which closes up when a link is removed" {
  var hierarchy = Hierarchy()
  [three, one, two] = [3, 1, 2].map(
    edges => hierarchy.file(path(edges), sample_tables(), default_steps).group
  ) else panic("there are three")
  expect hierarchy.file(path(2), sample_tables(), default_steps).group == two
  expect hierarchy.nearest_broader(three) == [two] and hierarchy.nearest_broader(two) == [one]
  expect hierarchy.nearest_broader(one).is_empty()

  hierarchy.remove(two)
  expect hierarchy.nearest_broader(three) == [one] and hierarchy.check(sample_tables())
}

test "a search that runs out of steps is recorded as undecided" {
  var hierarchy = Hierarchy()
  small = hierarchy.file(clique(4), sample_tables(), 2000).group
  large = hierarchy.file(clique(5), sample_tables(), 2000).group
  expect hierarchy.finding(large, small) == :undecided
}

test "the check rejects a wrong mapping" {
  var hierarchy = Hierarchy()
  (one, two) = (
    hierarchy.file(path(1), sample_tables(), 100).group,
    hierarchy.file(path(2), sample_tables(), 100).group,
  )
  hierarchy.groups[two].broader[one] = Evidence([1])
  expect not hierarchy.check(sample_tables())
}

test "the hierarchy agrees with comparing each pair directly" (seed: Int) {
  var rng = random.new(seed), hierarchy = Hierarchy()
  queries = List.filled_by(12, _ => random_query(edit rng, rng.below(2)))
  groups = queries.map(query => hierarchy.file(query, sample_tables(), default_steps).group)
  expect hierarchy.check(sample_tables())
  for a, broad in queries {
    for b, narrow in queries {
      is_contained = find_mapping(broad.select, narrow, default_steps) is :found(_)
      expect (hierarchy.finding(groups[a], groups[b]) is :found(_)) == is_contained
    }
  }

  for id, group in hierarchy.groups {
    above = group.broader.keys()
    nearest = above.filter(far => not above.any(near => hierarchy.groups[near].broader.has(far)))
    expect hierarchy.nearest_broader(id).sorted() == nearest.sorted()
  }
}

test "an undecided pair is linked through a group between them" {
  var hierarchy = Hierarchy()
  ids = [1, 2, 3].map(edges => hierarchy.file(path(edges), sample_tables(), default_steps).group)
  _ = hierarchy.groups[ids[2]].broader.swap_remove(ids[0])
  hierarchy.groups[ids[2]].undecided.add(ids[0])

  expect hierarchy.settle().is_empty()
  expect hierarchy.finding(ids[0], ids[2]) == :found(Evidence([0]))
    and hierarchy.undecided_pairs().is_empty()
}

test "a retry merges groups that were filed apart for lack of steps" {
  var hierarchy = Hierarchy()
  ids = [2, 2, 2].map(edges => hierarchy.file(path(edges), sample_tables(), 0).group)
  expect hierarchy.groups.size == 3 and hierarchy.undecided_pairs().size == 6

  hierarchy.retry(sample_tables(), default_steps)
  merged = hierarchy.settle()
  expect hierarchy.groups.keys() == [ids[0]] and hierarchy.undecided_pairs().is_empty()
  expect merged[ids[1]].group == ids[0] and merged[ids[2]].group == ids[0]
}

test "with any number of steps, a settled hierarchy is an order" (seed: Int) {
  var rng = random.new(seed), hierarchy = Hierarchy()
  queries = List.filled_by(5, _ => random_query(edit rng, 0))
  for _ in 0..15 {
    _ = hierarchy.file(queries[rng.below(queries.size)], sample_tables(), rng.below(30))
  }

  if rng.below(2) == 0 { hierarchy.retry(sample_tables(), rng.below(60)) }
  before = copy hierarchy
  for id, place in hierarchy.settle() {
    expect place.evidence.holds(
      before.groups[id].core,
      hierarchy.groups[place.group].core,
      sample_tables(),
    )
  }

  expect hierarchy.check(sample_tables())
  for id, group in hierarchy.groups {
    for above, _ in group.broader {
      expect above != id and hierarchy.groups[above].broader.all((far, _) => group.broader.has(far))
    }
  }
}
