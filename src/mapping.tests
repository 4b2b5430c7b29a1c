import random
import ./evidence { Evidence }
import ./samples {
  all_lists, cell, model_answer, number, path, query_of, random_database, random_query,
}

test "a short path contains a long one, and only by the right mapping" {
  expect all_lists(2, 4).filter(mapping => is_mapping(mapping, path(2).select, path(3))) == [[0, 1]]
  expect not all_lists(3, 2).any(mapping => is_mapping(mapping, path(3).select, path(2)))
  expect not is_mapping([0], path(2).select, path(3))
}

test "a self-join drops nulls, so it doesn't contain the plain table" {
  plain = query_of([0], [cell(0, 0)], [])
  joined = query_of([0, 0], [cell(0, 0)], [(cell(0, 1), cell(1, 1))])
  expect is_mapping([0], plain.select, joined)
  expect not is_mapping([0, 0], joined.select, plain)
}

test "a query with no rows is contained in any other of its width" {
  nothing = query_of([1], [cell(0, 0)], [(number(1), number(0))])
  expect is_mapping([], path(2).select, nothing)
  expect not is_mapping([], query_of([0], [], []).select, nothing)
  expect not is_mapping([0], nothing.select, query_of([1], [cell(0, 0)], []))
}

fn mappings_between(broad: Query, narrow: Query) -> List<Mapping> {
  candidates = all_lists(broad.select.tables.size, narrow.select.tables.size) + [[]]
  candidates.filter(mapping => is_mapping(mapping, broad.select, narrow))
}

test "where a mapping passes, the model finds no missing row" (seed: Int) {
  var rng = random.new(seed)
  for _ in 0..10 {
    (broad, narrow) = (random_query(edit rng, 1), random_query(edit rng, 1))
    if mappings_between(broad, narrow).is_empty() { continue }
    database = random_database(edit rng)
    expect model_answer(broad.select, database).has_all(model_answer(narrow.select, database))
  }
}

test "mappings compose, and each query maps to itself" (seed: Int) {
  var rng = random.new(seed)
  queries = List.filled_by(5, _ => random_query(edit rng, 1))
  for b in queries {
    expect is_mapping(identity(b), b.select, b)
    for a in queries {
      first = mappings_between(a, b).pop() else continue
      for c in queries {
        second = mappings_between(b, c).pop() else continue
        expect Evidence(first).then(Evidence(second)).holds(a.select, c, [])
      }
    }
  }
}
