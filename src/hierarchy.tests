import random
import ./samples { clique, path, random_query }
import ./search { default_steps }

test "paths form a chain, which closes up when a link is removed" {
  var hierarchy = Hierarchy()
  [three, one, two] = [3, 1, 2].map(edges => hierarchy.file(path(edges), default_steps).group)
    else panic("there are three")
  expect hierarchy.file(path(2), default_steps).group == two
  expect hierarchy.nearest_broader(three) == [two] and hierarchy.nearest_broader(two) == [one]
  expect hierarchy.nearest_broader(one).is_empty()

  hierarchy.remove(two)
  expect hierarchy.nearest_broader(three) == [one] and hierarchy.check()
}

test "a search that runs out of steps is recorded as undecided" {
  var hierarchy = Hierarchy()
  small = hierarchy.file(clique(4), 2000).group
  large = hierarchy.file(clique(5), 2000).group
  expect hierarchy.finding(large, small) == :undecided
}

test "the check rejects a wrong mapping" {
  var hierarchy = Hierarchy()
  (one, two) = (hierarchy.file(path(1), 100).group, hierarchy.file(path(2), 100).group)
  hierarchy.groups[two].broader[one] = [1]
  expect not hierarchy.check()
}

test "the hierarchy agrees with comparing each pair directly" (seed: Int) {
  var rng = random.new(seed), hierarchy = Hierarchy()
  queries = List.filled_by(12, _ => random_query(edit rng, rng.below(2)))
  groups = queries.map(query => hierarchy.file(query, default_steps).group)
  expect hierarchy.check()
  for a, broad in queries {
    for b, narrow in queries {
      is_contained = find_mapping(broad.select, narrow, default_steps) is :found(_)
      expect (hierarchy.finding(groups[a], groups[b]) is :found(_)) == is_contained
    }
  }

  for id, group in hierarchy.groups {
    above = group.broader.keys()
    nearest = above.filter(far => not above.any(near => hierarchy.groups[near].broader.has(far)))
    expect hierarchy.nearest_broader(id).sorted() == nearest.sorted()
  }
}
