// A query of joins and equalities, and what it means. Every claim about rows rests on the
// definitions here, which follow SQL's.
import ./value { Value }

// A column of one of a query's sources. A source is one use of a table, so a table that's joined
// to itself is two sources.
pub data Cell { source: Size, column: Size }

pub type Term = cell(Cell) | constant(Value)

// As in SQL, a null equals nothing, so `x = x` says that x isn't null.
pub data Equality { left: Term, right: Term }

// `tables` has each source's table, by its position in the schema.
pub data Select { tables: List<Size>, outputs: List<Term>, conditions: List<Equality> }

pub fn Term.is_within(self, sources: Size) -> Bool {
  if self is :cell(cell) { cell.source < sources } else { true }
}

// Every cell belongs to one of the query's own sources.
pub fn Select.is_closed(self) -> Bool {
  (@outputs.all(output => output.is_within(@tables.size))) and @conditions.all(condition => {
    condition.left.is_within(@tables.size) and condition.right.is_within(@tables.size)
  })
}

// A database is a list of these.
pub data Row { table: Size, values: List<Value> }

pub fn Row.value(self, column: Size) -> Value { @values.get(column) else :null }

// `picks` has a row of the database for each source.
pub spec fn value_of(term: Term, database: [Row], picks: [Size]) -> Value {
  match term {
    :constant(constant) => constant
    :cell(cell) => if cell.source < picks.size and picks[cell.source] < database.size {
      database[picks[cell.source]].values.get(cell.column) else :null
    } else {
      :null
    }
  }
}

pub spec fn are_equal(left: Term, right: Term, database: [Row], picks: [Size]) -> Bool {
  value_of(left, database, picks) != :null
    and value_of(left, database, picks) == value_of(right, database, picks)
}

pub spec fn all_hold(conditions: [Equality], database: [Row], picks: [Size]) -> Bool {
  every condition in conditions { are_equal(condition.left, condition.right, database, picks) }
}

// The picked rows are from the right tables, meet the conditions, and make this row of the answer.
pub spec fn yields(select: Select, database: [Row], picks: [Size], row: [Value]) -> Bool {
  picks.size == select.tables.size
    and (every source, pick in picks {
      pick < database.size and database[pick].table == select.tables[source]
    })
    and all_hold(select.conditions, database, picks)
    and row.size == select.outputs.size
    and every at, output in select.outputs { row[at] == value_of(output, database, picks) }
}

pub spec fn gives(select: Select, database: [Row], row: [Value]) -> Bool {
  any picks: List<Size> { yields(select, database, picks, row) }
}

pub fn evaluate_term(term: Term, database: [Row], picks: [Size]) -> Value {
  claim result == value_of(term, database, picks)

  match term {
    :constant(constant) => constant
    :cell(cell) => if picks.get(cell.source) is some(pick) and database.get(pick) is some(row) {
      row.value(cell.column)
    } else {
      :null
    }
  }
}

// Checks that these picks make this row of the answer.
pub fn Select.check_picks(self, database: [Row], picks: [Size], row: [Value]) -> Bool {
  claim result == yields(self, database, picks, row)

  if picks.size != @tables.size or row.size != @outputs.size { return false }
  for source, pick in picks {
    if pick >= database.size or database[pick].table != @tables[source] { return false }
  }

  for condition in @conditions {
    left = evaluate_term(condition.left, database, picks)
    if left == :null or left != evaluate_term(condition.right, database, picks) { return false }
  }

  for at, output in @outputs {
    if row[at] != evaluate_term(output, database, picks) { return false }
  }

  true
}

test "a join matches equal values, and never two nulls" {
  first = Term.cell(Cell { source: 0, column: 0 })
  second = Term.cell(Cell { source: 1, column: 0 })
  join = Select {
    tables: [0, 1],
    outputs: [first],
    conditions: [Equality { left: first, right: second }],
  }

  one = Value.number("1")
  database = [
    Row { table: 0, values: [one] },
    Row { table: 1, values: [one] },
    Row { table: 0, values: [:null] },
    Row { table: 1, values: [:null] },
  ]

  expect join.check_picks(database, [0, 1], [one])
  expect not join.check_picks(database, [1, 0], [one])
  expect not join.check_picks(database, [0, 3], [one])
  expect not join.check_picks(database, [2, 3], [:null])
}
