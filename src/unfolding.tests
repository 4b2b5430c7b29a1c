import random
import ./catalog { Refused }
import ./samples { add_sql, filed, keyed_tables, random_sql, typed_tables }
import ./search { default_steps }
import ./value { Value, read_number }

fn rows_of(table: Size, rows: [Text]) -> List<Row> {
  rows.map(row => Row {
    table,
    values: row.words().map(cell => read_number(cell) else Value.text(cell)),
  })
}

// Runs the last query on just the tables that it says it needs. A row is its cells' SQL.
fn answer(catalog: Catalog, database: [Row]) -> List<Text> {
  stages = unfold(catalog, catalog.entry("q{catalog.entries.size - 1}"))
  needed = tables_needed(stages)
  given = database.filter(row => needed.has(row.table))
  evaluate_stages(stages, given, catalog.tables.size, default_steps)
    .map(row => row.map(cell => cell.sql()).join(" "))
    .sorted()
}

const people = """
  CREATE TABLE people (id INT PRIMARY KEY, boss INT NOT NULL REFERENCES people, name TEXT);
  CREATE TABLE notes (note TEXT);
  """

// Ada and Ava share an id, and Bo's boss is missing.
fn strays() -> List<Row> {
  rows_of(0, ["1 1 Ada", "1 1 Ava", "2 9 Bo"]) + rows_of(1, ["hi"])
}

const managed = "SELECT a.* FROM people a, people b WHERE a.boss = b.id"

const clash =
  "SELECT a.id FROM people a, people b WHERE a.id = b.id AND a.name = 'Ada' AND b.name = 'Ava'"

test "a join that a foreign key made redundant still drops a stray, however far below" {
  layers: List<Text> = [managed, "SELECT * FROM q0", "SELECT name FROM Q1"]
  expect answer(filed(people, layers[..each(1, 2)]), strays()) == ["1 1 'Ada'", "1 1 'Ava'"]
  expect answer(filed(people, layers), strays()) == ["'Ada'", "'Ava'"]
}

test "rows that a key made one are two again" {
  twins = "SELECT a.name, b.name AS twin FROM people a, people b WHERE a.id = b.id"
  expect answer(filed(people, [twins, "SELECT twin FROM q0 WHERE name = 'Ada'"]), strays())
    == ["'Ada'", "'Ava'"]
}

test "a query that only the keys left no rows has some, from tables that it had dropped" {
  layers: List<Text> = [clash, "SELECT * FROM q0, notes", "SELECT note, id FROM q1"]
  expect answer(filed(people, layers), strays()) == ["'hi' 1"]
}

// The clash's reduced form gives a null, so this comparison wasn't refused.
test "a number that's compared with text equals none" {
  expect answer(filed(people, [clash, "SELECT id FROM q0 WHERE id = '1'"]), strays()).is_empty()
}

test "a query that contradicts itself needs no table" {
  catalog = filed(people, ["SELECT note FROM people, notes WHERE id = 1 AND id = 2"])
  expect tables_needed(unfold(catalog, catalog.entry("q0"))).is_empty()
}

test "a statement with no keys below it isn't read again" {
  var catalog = filed(people, ["SELECT note FROM notes"])
  sql = "CREATE VIEW q1 AS SELECT q0.note FROM q0"
  _ = add_sql(edit catalog, sql, filed_as: "{sql} */")
  expect catalog.layer_on_keys(catalog.entry("q1")) is none
  expect answer(catalog, strays()) == ["'hi'"]
}

test "a statement on keys is read as it is today, even if the catalog can't tell how it was" {
  mixed = "SELECT name FROM q0 -- just Ada\rWHERE name = 'Ada'\nORDER BY name"
  var catalog = filed(people, [managed, mixed], 0)
  catalog.retry(default_steps)
  expect add_sql(edit catalog, "CREATE VIEW q1 AS {mixed}") fails Refused { .. }
  expect answer(catalog, strays()) == ["'Ada'"]
}

// Joins that the keys of `keyed_tables` make redundant or impossible.
const reducible: List<Text> = [
  "SELECT x.* FROM r x, r y WHERE x.b = y.a",
  "SELECT x.a, x.b, y.c FROM r x, r y WHERE x.a = y.a",
  "SELECT x.* FROM s x, r y WHERE x.a = y.a AND x.c = y.c",
  "SELECT x.* FROM s x, s y WHERE x.b = y.b AND x.a = 1 AND y.a = 2",
]

fn random_strays(edit rng: random.Rng) -> List<Row> {
  List.filled_by(rng.below(12), _ => {
    table = rng.below(2)
    var values: List<Value> = [
      :number("{1 + rng.below(3)}"),
      :number("{1 + rng.below(3)}"),
      :text("t{1 + rng.below(2)}"),
    ]

    if rng.below(3) == 0 { values[rng.below(2) + (1 - table)] = :null }
    Row { table, values }
  })
}

test "layers give the rows that they would if no key had been declared" (seed: Int) {
  var rng = random.new(seed)
  var selects = List.filled_by(2, _ => copy reducible[rng.below(reducible.size)])
  var names: List<Text> = ["r", "s", "q0", "q1"]
  for at in 2..4 {
    selects.push(random_sql(edit rng, names))
    names.push("q{at}")
  }

  var keyed = filed(keyed_tables, selects, [0, 20, default_steps][rng.below(3)])
  if rng.below(2) == 0 { keyed.retry(default_steps) }
  loose = filed(typed_tables, selects)
  for _ in 0..3 {
    database = random_strays(edit rng)
    for name in names[2..] {
      stages = unfold(keyed, keyed.entry(name))
      expected = Set.of(evaluate(loose.entry(name).written.query, database))
      for max_copied in [0, 1, 2, 100] {
        rows = evaluate_stages(stages, database, keyed.tables.size, rng.below(100), max_copied)
        expect Set.of(rows) == expected
      }
    }
  }
}

test "what counts as already there gives the filed query's rows, even with strays" (seed: Int) {
  var rng = random.new(seed)
  bases = reducible + ["SELECT * FROM r", "SELECT * FROM s", "SELECT * FROM s WHERE 1 = 2"]
  selects = List.filled_by(bases.size, at => "SELECT t.a, t.b, t.c FROM q{at} t")
  loose = filed(typed_tables, bases + selects)
  var keyed = filed(keyed_tables, bases + [selects[rng.below(selects.size)]])
  name = "q{bases.size}"
  database = random_strays(edit rng)
  stages = unfold(keyed, keyed.entry(name))
  rows = Set.of(evaluate_stages(stages, database, keyed.tables.size, default_steps))
  for at, select in selects {
    _ = add_sql(edit keyed, "CREATE VIEW {name} AS {select}") catch Refused(_) { continue }
    expect Set.of(evaluate(loose.entry("q{bases.size + at}").written.query, database)) == rows
  }
}
