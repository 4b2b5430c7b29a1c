import random
import ./samples { model_obeys, random_keyed_tables, random_rows, sample_tables }
import ./schema { check_fit }

// Both columns of r are its key, and s refers to them the other way round.
fn keyed_tables() -> List<Table> {
  var tables = sample_tables()
  tables[0].unique_keys.push(UniqueKey { columns: [0, 1] })
  tables[1].foreign_keys.push(ForeignKey { columns: [0, 1], parent: 0, parent_columns: [1, 0] })
  tables
}

fn row_of(table: Size, cells: [Int?]) -> Row {
  Row {
    table,
    values: cells.map(cell => if cell is some(n) { Value.number("{n}") } else { :null }),
  }
}

test "a key can't repeat, even in two rows that are alike" {
  database = [row_of(0, [1, 2]), row_of(0, [1, 3]), row_of(0, [1, 2])]
  expect find_breach(database, keyed_tables()) is some(Breach { row: 2, fault: :repeats(_, 0) })
}

test "a foreign key matches its parent column by column" {
  database = [row_of(0, [1, 2]), row_of(1, [2, 1]), row_of(1, [1, 2])]
  expect find_breach(database, keyed_tables()) is some(Breach { row: 2, fault: :has_no_parent(_) })
}

test "a row with a null in the key is exempt" {
  database = [row_of(0, [1, none]), row_of(0, [1, none]), row_of(1, [7, none])]
  expect find_breach(database, keyed_tables()) is none
}

test "a breach is found just when comparing every two rows finds one" (seed: Int) {
  var rng = random.new(seed)
  tables = random_keyed_tables(edit rng)
  for _ in 0..10 {
    database = random_rows(edit rng, tables, rng.below(6))
    expect check_fit(database, tables)
    expect (find_breach(database, tables) is none) == model_obeys(database, tables)
  }
}
