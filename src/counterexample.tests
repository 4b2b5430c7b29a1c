import random
import ./containment { find_mapping }
import ./samples {
  cell, clique, model_answer, number, path, query_of, random_database, random_query, sample_tables,
}
import ./search { default_steps }

fn refute(giver: Query, other: Query) -> Refutation {
  find_counterexample(giver, other.select, sample_tables(), default_steps)
}

test "one edge isn't a path of two" {
  database = [Row { table: 0, values: [:number("1"), :number("2")] }]
  expect refute(path(1), path(2)) == :found(Counterexample { database, row: [:number("1")] })
  expect refute(path(2), path(1)) == :none_exists
}

test "made-up values avoid the other query's constants" {
  first_is_one = query_of([0], [], [(cell(0, 0), number(1))])
  expect refute(query_of([0], [], []), first_is_one) is :found(example)
    and example.database[0].values == [:number("2"), :number("3")]
}

test "a null is used where nothing else tells two queries apart" {
  joined = query_of([0, 0], [cell(0, 0)], [(cell(0, 1), cell(1, 1))])
  expect refute(path(1), joined) is :found(example)
    and example.database[0].values == [:number("1"), :null]
}

test "a check that runs out of steps gives no counterexample" {
  expect find_counterexample(clique(3), clique(4).select, sample_tables(), 100) == :undecided
  expect refute(clique(3), clique(4)) is :found(_)
}

test "the model agrees with each counterexample, and finds none where there's none" (seed: Int) {
  var rng = random.new(seed)
  for _ in 0..5 {
    outputs = rng.below(3)
    (giver, other) = (random_query(edit rng, outputs), random_query(edit rng, outputs))
    match refute(giver, other) {
      :found(example) => {
        expect model_answer(giver.select, example.database).has(example.row)
        expect not model_answer(other.select, example.database).has(example.row)
        expect example.database.size == giver.select.tables.size
        expect find_mapping(other.select, giver, default_steps) == :no_mapping
      }
      :none_exists => {
        database = random_database(edit rng)
        expect model_answer(other.select, database).has_all(model_answer(giver.select, database))
      }
      :undecided => expect false
    }
  }
}
