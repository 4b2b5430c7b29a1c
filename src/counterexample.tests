import random
import ./containment { find_mapping }
import ./keyed_search { find_evidence }
import ./samples {
  cell, clique, model_answer, number, path, query_of, random_database, random_query, sample_tables,
  filed, model_obeys, random_keyed_query, random_keyed_tables, random_obeying_rows, shop_tables,
}
import ./search { default_steps }

fn refute(giver: Query, other: Query) -> Refutation {
  find_counterexample(giver, other.select, sample_tables(), default_steps)
}

test "one edge isn't a path of two" {
  database = [Row { table: 0, values: [:number("1"), :number("2")] }]
  expect refute(path(1), path(2)) == :found(Counterexample { database, row: [:number("1")] })
  expect refute(path(2), path(1)) == :none_exists
}

test "made-up values avoid the other query's constants" {
  first_is_one = query_of([0], [], [(cell(0, 0), number(1))])
  expect refute(query_of([0], [], []), first_is_one) is :found(example)
    and example.database[0].values == [:number("2"), :number("3")]
}

test "a null is used where nothing else tells two queries apart" {
  joined = query_of([0, 0], [cell(0, 0)], [(cell(0, 1), cell(1, 1))])
  expect refute(path(1), joined) is :found(example)
    and example.database[0].values == [:number("1"), :null]
}

test "a check that runs out of steps gives no counterexample" {
  expect find_counterexample(clique(3), clique(4).select, sample_tables(), 100) == :undecided
  expect refute(clique(3), clique(4)) is :found(_)
}

test "the model agrees with each counterexample, and finds none where there's none" (seed: Int) {
  var rng = random.new(seed)
  for _ in 0..5 {
    outputs = rng.below(3)
    (giver, other) = (random_query(edit rng, outputs), random_query(edit rng, outputs))
    match refute(giver, other) {
      :found(example) => {
        expect model_answer(giver.select, example.database).has(example.row)
        expect not model_answer(other.select, example.database).has(example.row)
        expect example.database.size == giver.select.tables.size
        expect find_mapping(other.select, giver, default_steps) == :no_mapping
      }
      :none_exists => {
        database = random_database(edit rng)
        expect model_answer(other.select, database).has_all(model_answer(giver.select, database))
      }
      :undecided | :left_open => expect false
    }
  }
}

// Returns the rows of a counterexample, as their tables' names and their values.
fn rows_for(giver: Str, other: Str) -> List<Text> {
  catalog = filed(shop_tables, [giver, other])
  :found(example) = find_counterexample(
    catalog.entry("q0").written.query,
    catalog.entry("q1").written.query.select,
    catalog.tables,
    default_steps,
  ) else return []
  example.database.map(
    row => "{catalog.tables[row.table].name} {row.values.map(value => value.sql()).join(" ")}"
  )
}

test "a counterexample has the parents that it needs, and a null where it needs none" {
  expect rows_for("SELECT id FROM orders", "SELECT o.id FROM orders o, staff")
    == ["orders 1 2 NULL", "customers 2 3 't4'", "regions 3 't5'"]
}

test "a foreign key is filled where a null would match the other query's" {
  expect rows_for("SELECT boss FROM staff", "SELECT NULL FROM staff")
    == ["staff 1 2 't3'", "staff 2 NULL 't4'"]
  expect rows_for("SELECT NULL FROM staff", "SELECT boss FROM staff")
    == ["staff 1 2 't3'", "staff 2 2 't4'"]
}

test "under keys, the model agrees with each counterexample, and finds none where there's none" (
  seed: Int,
  may_circle: Bool,
) {
  set_time_limit(120s)  // A tangled circle uses up each search's steps.
  var rng = random.new(seed)
  tables = random_keyed_tables(edit rng, may_circle)
  for _ in 0..5 {
    outputs = rng.below(3)
    (giver, other) = (
      random_keyed_query(edit rng, tables, outputs),
      random_keyed_query(edit rng, tables, outputs).select,
    )
    finding = find_evidence(other, giver, tables, default_steps)
    refutation = find_counterexample(giver, other, tables, default_steps)
    expect may_circle or refutation is :found(_) | :none_exists
    match refutation {
      :found(example) => {
        expect model_obeys(example.database, tables) and finding is not :found(_)
        expect model_answer(giver.select, example.database).has(example.row)
        expect not model_answer(other, example.database).has(example.row)
      }
      :none_exists => for _ in 0..3 {
        database = random_obeying_rows(edit rng, tables)
        expect model_answer(other, database).has_all(model_answer(giver.select, database))
      }
      :undecided | :left_open => {}
    }
  }
}
