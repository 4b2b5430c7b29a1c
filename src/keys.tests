import random
import ./samples { model_obeys, random_keyed_tables, random_rows, sample_tables }
import ./schema { check_fit }

// Both columns of r are its key, and s refers to them the other way round.
fn crosswise_tables() -> List<Table> {
  var tables = sample_tables()
  tables[0].unique_keys.push(UniqueKey { columns: [0, 1] })
  tables[1].foreign_keys.push(ForeignKey { columns: [0, 1], parent: 0, parent_columns: [1, 0] })
  tables
}

fn row_of(table: Size, cells: [Int?]) -> Row {
  Row {
    table,
    values: cells.map(cell => if cell is some(n) { Value.number("{n}") } else { :null }),
  }
}

test "a key can't repeat, even in two rows that are alike" {
  database = [row_of(0, [1, 2]), row_of(0, [1, 3]), row_of(0, [1, 2])]
  expect find_breach(database, crosswise_tables())
    is some(Breach { row: 2, fault: :repeats(_, 0), count: 1 })
}

test "a foreign key matches its parent column by column" {
  database = [row_of(0, [1, 2]), row_of(1, [2, 1]), row_of(1, [1, 2])]
  expect find_breach(database, crosswise_tables())
    is some(Breach { row: 2, fault: :has_no_parent(_), count: 1 })
}

test "a row with a null in the key is exempt" {
  database = [row_of(0, [1, none]), row_of(0, [1, none]), row_of(1, [7, none])]
  expect find_breach(database, crosswise_tables()) is none
}

test "a breach is found just when comparing every two rows finds one" (seed: Int) {
  var rng = random.new(seed)
  tables = random_keyed_tables(edit rng)
  for _ in 0..10 {
    database = random_rows(edit rng, tables, rng.below(6))
    expect check_fit(database, tables)
    expect (find_breach(database, tables) is none) == model_obeys(database, tables)
  }
}

test "each broken key has its first row and its count, and a stray can still be a parent" {
  var tables = crosswise_tables()
  tables[0].foreign_keys.push(ForeignKey { columns: [0, 1], parent: 0, parent_columns: [1, 0] })
  database = [
    row_of(0, [1, 1]),
    row_of(0, [1, 2]),
    row_of(0, [1, 2]),
    row_of(0, [1, 1]),
    row_of(0, [1, 2]),
    row_of(1, [2, 1]),
  ]

  expect find_breaches(database, tables) == [
    Breach { row: 2, fault: :repeats(tables[0].unique_keys[0], 1), count: 3 },
    Breach { row: 1, fault: :has_no_parent(tables[0].foreign_keys[0]), count: 3 },
  ]
}

// Returns the first row of the table that has these values, none of them null, in these columns.
fn model_find(database: [Row], table: Size, columns: [Size], values: [Value]) -> Int? {
  if values.has(:null) { return none }
  database.find_where(row => row.table == table and columns.map(at => row.values[at]) == values)
}

fn model_breach(database: [Row], table: Size, fault_of: fn(Size) -> Fault?) -> Breach? {
  strays = List
    .filled_by(database.size, at => Size(at))
    .filter(at => database[at].table == table and fault_of(at) is not none)
  row = try strays.first()
  Breach { row, fault: try fault_of(row), count: strays.size }
}

// Judges each row by itself, in the words of the rule.
fn model_breaches(database: [Row], tables: [Table]) -> List<Breach> {
  var breaches = List<Breach?>()
  for at, table in tables {
    for key in table.unique_keys {
      breaches.push(model_breach(database, at, row => {
        values = key.columns.map(column => database[row].values[column])
        :repeats(key, try model_find(database[..row], at, key.columns, values))
      }))
    }

    for key in table.foreign_keys {
      breaches.push(model_breach(database, at, row => {
        values = key.columns.map(column => database[row].values[column])
        parent = model_find(database, key.parent, key.parent_columns, values)
        if values.has(:null) or parent is not none { none } else { :has_no_parent(key) }
      }))
    }
  }

  breaches.filter_map(breach => breach)
}

test "the breaches are those that judging each row finds" (seed: Int) {
  var rng = random.new(seed)
  tables = random_keyed_tables(edit rng)
  for _ in 0..10 {
    database = random_rows(edit rng, tables, rng.below(14))
    expect check_fit(database, tables)
    breaches = find_breaches(database, tables)
    expect breaches == model_breaches(database, tables)
    expect find_breach(database, tables) == breaches.first()
  }
}
