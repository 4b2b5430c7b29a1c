import random
import ./mapping { is_mapping }
import ./samples {
  all_lists, cell, clique, model_answer, number, path, query_of, random_database, random_query,
  sample_tables, filed, random_keyed_query, random_keyed_tables, random_obeying_rows, shop_tables,
}
import ./search { default_steps }

test "a redundant self-join leaves only its test for null" {
  joined = query_of([0, 0], [cell(1, 0)], [(cell(0, 1), cell(1, 1))])
  reduction = reduce(joined, sample_tables(), default_steps)
  expect reduction.core.select == query_of([0], [cell(0, 0)], [(cell(0, 1), cell(0, 1))]).select
  expect reduction.kept() == [1]
}

test "a path is its own core" {
  expect reduce(path(30), sample_tables(), default_steps).core.select == path(30).select
}

test "a contradiction needs no tables" {
  core = reduce(
    query_of([0], [cell(0, 0)], [(number(1), number(2))]),
    sample_tables(),
    default_steps,
  ).core
  expect core.is_impossible() and core.select.tables.is_empty()
}

test "a reduction that runs out of steps says so" {
  expect reduce(clique(4), sample_tables(), 100).is_undecided
  expect not reduce(clique(4), sample_tables(), default_steps).is_undecided
}

test "a core gives the model's rows, however few the steps" (seed: Int, steps: u8) {
  var rng = random.new(seed)
  query = random_query(edit rng, 2)
  core = reduce(query, sample_tables(), steps).core
  for _ in 0..3 {
    database = random_database(edit rng)
    expect model_answer(core.select, database) == model_answer(query.select, database)
  }
}

test "a core that isn't undecided has no source to spare" (seed: Int, steps: u8) {
  var rng = random.new(seed)
  reduction = reduce(
    random_query(edit rng, 1),
    sample_tables(),
    if steps > 50 { default_steps } else { steps },
  )
  size = reduction.core.select.tables.size
  for mapping in all_lists(size, size) {
    if is_mapping(mapping, reduction.core.select, reduction.core) {
      expect reduction.is_undecided or Set.of(mapping).size == size
    }
  }
}

test "hundreds of copies of one join are removed" {
  joins = List.filled_by(299, at => (cell(0, 0), cell(at + 1, 0)))
  reduction =
    reduce(query_of(List.filled(300, Size(0)), [cell(0, 0)], joins), sample_tables(), default_steps)
  expect reduction.core.select.tables.size == 1 and not reduction.is_undecided
}

fn reduced_sql(select: Str) -> Text {
  catalog = filed(shop_tables, [select])
  catalog.entry("q0").reduced().sql(catalog.tables).trim_prefix("SELECT DISTINCT ")
}

test "a lookup goes if it adds nothing, in any order of FROM" {
  from = each("orders o, customers c, regions r", "regions r, orders o, customers c")
  joined = "FROM {from} WHERE c.id = o.customer AND r.id = c.region"
  expect reduced_sql("SELECT o.id, c.id AS who {joined}")
    == "o.id, o.customer AS who FROM orders AS o"
  expect reduced_sql("SELECT r.id {joined}")
    == "c.region AS id FROM orders AS o, customers AS c WHERE o.customer = c.id"
  expect reduced_sql("SELECT o.id {joined} AND r.name IS NOT NULL").count(" AS ") == 3
}

test "a table that's joined to nothing goes if a foreign key shows that it has a row" {
  expect reduced_sql("SELECT o.id FROM orders o, regions") == "o.id FROM orders AS o"
  expect reduced_sql("SELECT o.id FROM orders o, staff") == "o.id FROM orders AS o, staff"
}

test "a copy of a row goes, and leaves its conditions" {
  select = "SELECT b.boss FROM staff a, staff b WHERE a.id = b.id AND b.name = 'Bo'"
  expect reduced_sql(select) == "a.boss FROM staff AS a WHERE a.name = 'Bo'"
  expect reduced_sql("{select} AND a.name = 'Cy'") == "NULL AS boss WHERE 1 = 0"
}

test "under keys, a core gives the model's rows, however few the steps" (seed: Int, steps: u8) {
  set_time_limit(120s)  // A tangled circle uses up each search's steps.
  var rng = random.new(seed)
  tables = random_keyed_tables(edit rng)
  query = random_keyed_query(edit rng, tables, 2)
  reduction = reduce(query, tables, if steps > 100 { default_steps } else { steps })
  expect reduction.core.select.tables == reduction.kept().map(source => query.select.tables[source])
  for _ in 0..3 {
    database = random_obeying_rows(edit rng, tables)
    expect model_answer(reduction.core.select, database) == model_answer(query.select, database)
  }
}

test "under keys, a core that isn't undecided has no source to spare" (seed: Int, steps: u8) {
  var rng = random.new(seed)
  tables = random_keyed_tables(edit rng, may_circle: false)
  query = random_keyed_query(edit rng, tables, 1)
  reduction = reduce(query, tables, if steps > 100 { default_steps } else { steps })
  expect steps <= 100 or not reduction.is_undecided
  if reduction.is_undecided { return }
  expect reduce(reduction.core, tables, default_steps).kept() == identity(reduction.core)
  for picks in all_lists(max(reduction.kept().size - 1, 0), reduction.kept().size) {
    if picks.size == reduction.kept().size { continue }
    part = keep_sources(reduction.core, Set.of(picks).keys()) else continue
    expect find_evidence(query.select, part, tables, default_steps) == :no_mapping
  }
}
