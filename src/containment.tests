import random
import ./samples { all_lists, clique, path, random_query }
import ./search { default_steps }

test "a mapping is found just when trying every one finds one" (seed: Int) {
  var rng = random.new(seed)
  for _ in 0..10 {
    outputs = rng.below(3)
    (broad, narrow) = (random_query(edit rng, outputs).select, random_query(edit rng, outputs))
    candidates = all_lists(broad.tables.size, narrow.select.tables.size) + [[]]
    mappings = candidates.filter(mapping => is_mapping(mapping, broad, narrow))
    match find_mapping(broad, narrow, default_steps) {
      :found(mapping) => expect mappings.has(mapping)
      :no_mapping => expect mappings.is_empty()
      :undecided => expect false
    }
  }
}

test "fewer steps can only turn an answer into undecided" (seed: Int, steps: u8) {
  var rng = random.new(seed)
  (broad, narrow) = (random_query(edit rng, 0).select, random_query(edit rng, 0))
  hurried = find_mapping(broad, narrow, steps)
  expect hurried is :undecided or hurried == find_mapping(broad, narrow, default_steps)
}

test "long paths are easy" {
  expect find_mapping(path(60).select, path(61), default_steps) is :found(_)
  expect find_mapping(path(61).select, path(60), default_steps) == :no_mapping
}

test "cliques are hard, and end as undecided" {
  expect find_mapping(clique(4).select, clique(3), 100) == :undecided
  expect find_mapping(clique(4).select, clique(3), default_steps) == :no_mapping
  expect find_mapping(clique(3).select, clique(4), default_steps) is :found(_)
}

test "setting up a search takes steps too, so a huge query can't outlast them" {
  expect find_mapping(path(1500).select, path(1500), default_steps, avoided: 0) == :undecided
}
