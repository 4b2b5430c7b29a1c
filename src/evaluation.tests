import random
import tasks
import ./samples { cell, model_answer, path, query_of, random_database, random_query }

test "the joins give the model's rows, once each" (seed: Int) {
  var rng = random.new(seed)
  for _ in 0..5 {
    (query, database) = (random_query(edit rng, rng.below(4)), random_database(edit rng))
    answer = evaluate(query, database)
    expect Set.of(answer) == model_answer(query.select, database)
      and Set.of(answer).size == answer.size
  }
}

test "a long chain doesn't list every way along it" {
  // There are 10^21 paths of 20 edges here.
  edges = List.filled_by(100, at => Row {
    table: 0,
    values: [:number("{at / 10}"), :number("{at % 10}")],
  })

  expect evaluate(path(20), edges).size == 10
}

fn rows_of(table: Size, count: Size, values: fn(Int) -> List<Int>) -> List<Row> {
  List.filled_by(count, id => Row { table, values: values(id).map(n => Value.number("{n}")) })
}

// That's room for some thousands of rows, and not for the pairs of two tables.
fn count_in_little_memory(query: Query, database: List<Row>) -> Int {
  tasks.isolated(limits: tasks.Limits { memory: 1 << 24 }, () => evaluate(query, database).size)
}

test "orders within one country don't pair every supplier with every customer" {
  (suppliers, customers) = (rows_of(0, 1000, id => [id, 0]), rows_of(1, 2000, id => [id, id % 2]))
  orders = rows_of(2, 3000, id => [id, id % 1000, id % 2000])
  domestic = query_of(
    [0, 1, 2],
    [cell(2, 0)],
    [(cell(2, 1), cell(0, 0)), (cell(2, 2), cell(1, 0)), (cell(0, 1), cell(1, 1))],
  )

  expect count_in_little_memory(domestic, suppliers + customers + orders) == 1500
}

// Each table has an id, a country, and a column for each other table's id. Each but the first is
// looked up by an earlier one, so the answer has one row for each of the first table's.
test "lookups by id take little memory, whatever else the tables have to agree on" (seed: Int) {
  var rng = random.new(seed)
  sizes = List.filled_by(3 + rng.below(3), _ => Size(400 + rng.below(400)))
  tables = List.filled_by(sizes.size, table => Size(table))
  database = tables.flat_map(table => rows_of(table, sizes[table], id => {
    List<Int>() + [id, 0] + sizes.map(size => id % size)
  }))

  var conditions = List<(Term, Term)>()
  for table in 1..sizes.size {
    conditions.push((cell(rng.below(table), 2 + table), cell(table, 0)))
    if rng.below(2) == 0 { conditions.push((cell(rng.below(table), 1), cell(table, 1))) }
  }

  query = query_of(tables, tables.map(table => cell(table, 0)), conditions)
  expect count_in_little_memory(query, database) == sizes[0]
}
