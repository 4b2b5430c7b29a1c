import random
import ./mapping { is_mapping }
import ./samples {
  all_lists, cell, clique, model_answer, number, path, query_of, random_database, random_query,
  sample_tables,
}
import ./search { default_steps }

test "a redundant self-join leaves only its test for null" {
  joined = query_of([0, 0], [cell(1, 0)], [(cell(0, 1), cell(1, 1))])
  reduction = reduce(joined, sample_tables(), default_steps)
  expect reduction.core.select == query_of([0], [cell(0, 0)], [(cell(0, 1), cell(0, 1))]).select
  expect reduction.kept() == [1]
}

test "a path is its own core" {
  expect reduce(path(30), sample_tables(), default_steps).core.select == path(30).select
}

test "a contradiction needs no tables" {
  core = reduce(
    query_of([0], [cell(0, 0)], [(number(1), number(2))]),
    sample_tables(),
    default_steps,
  ).core
  expect core.is_impossible() and core.select.tables.is_empty()
}

test "a reduction that runs out of steps says so" {
  expect reduce(clique(4), sample_tables(), 100).is_undecided
  expect not reduce(clique(4), sample_tables(), default_steps).is_undecided
}

test "a core gives the model's rows, however few the steps" (seed: Int, steps: u8) {
  var rng = random.new(seed)
  query = random_query(edit rng, 2)
  core = reduce(query, sample_tables(), steps).core
  for _ in 0..3 {
    database = random_database(edit rng)
    expect model_answer(core.select, database) == model_answer(query.select, database)
  }
}

test "a core that isn't undecided has no source to spare" (seed: Int, steps: u8) {
  var rng = random.new(seed)
  reduction = reduce(
    random_query(edit rng, 1),
    sample_tables(),
    if steps > 50 { default_steps } else { steps },
  )
  size = reduction.core.select.tables.size
  for mapping in all_lists(size, size) {
    if is_mapping(mapping, reduction.core.select, reduction.core) {
      expect reduction.is_undecided or Set.of(mapping).size == size
    }
  }
}

test "hundreds of copies of one join are removed" {
  joins = List.filled_by(299, at => (cell(0, 0), cell(at + 1, 0)))
  reduction =
    reduce(query_of(List.filled(300, Size(0)), [cell(0, 0)], joins), sample_tables(), default_steps)
  expect reduction.core.select.tables.size == 1 and not reduction.is_undecided
}
