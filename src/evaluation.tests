import random
import tasks
import ./samples { cell, model_answer, path, query_of, random_database, random_query }

test "the joins give the model's rows, once each" (seed: Int) {
  var rng = random.new(seed)
  for _ in 0..5 {
    (query, database) = (random_query(edit rng, rng.below(4)), random_database(edit rng))
    answer = evaluate(query, database)
    expect Set.of(answer) == model_answer(query.select, database)
      and Set.of(answer).size == answer.size
  }
}

test "a long chain doesn't list every way along it" {
  // There are 10^21 paths of 20 edges here.
  edges = List.filled_by(100, at => Row {
    table: 0,
    values: [:number("{at / 10}"), :number("{at % 10}")],
  })

  expect evaluate(path(20), edges).size == 10
}

fn rows_of(table: Size, count: Size, values: fn(Int) -> List<Int>) -> List<Row> {
  List.filled_by(count, id => Row { table, values: values(id).map(n => Value.number("{n}")) })
}

// That's room for some tens of thousands of rows, and not for a million.
fn count_in_little_memory(query: Query, database: List<Row>) -> Int {
  tasks.isolated(limits: tasks.Limits { memory: 1 << 26 }, () => evaluate(query, database).size)
}

test "orders within one country don't pair every supplier with every customer" {
  (suppliers, customers) = (rows_of(0, 1000, id => [id, 0]), rows_of(1, 2000, id => [id, id % 2]))
  orders = rows_of(2, 3000, id => [id, id % 1000, id % 2000])
  domestic = query_of(
    [0, 1, 2],
    [cell(2, 0)],
    [(cell(2, 1), cell(0, 0)), (cell(2, 2), cell(1, 0)), (cell(0, 1), cell(1, 1))],
  )

  expect count_in_little_memory(domestic, suppliers + customers + orders) == 1500
}
