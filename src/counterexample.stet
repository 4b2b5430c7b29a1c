// Builds a small database on which one query gives a row that another lacks.
//
// It starts from the most general database that satisfies the first query: one row for each
// source, with two cells equal only where the conditions make them so. If the other query gives
// the row there too, it may be relying on a cell that could have been null, so nulls are tried.
//
// Under keys it starts from a closed chase of the first query, onto which the other has no mapping.
import ./chase { Chase }
import ./keys { check_reference, find_breach, is_bound, meets_keys, obeys, refers_to }
import ./query { Query }
import ./schema { Table, check_fit, fits }
import ./search { Budget, OutOfSteps }
import ./select { Cell, Row, Select, Term, evaluate_term, gives }
import ./value { Kind, Value }
import ./witness { find_witness }

// `database` has a row for each source of the query that gives `row`, and those that keys need.
pub data Counterexample { database: List<Row>, row: List<Value> }

pub type Refutation = found(Counterexample) | none_exists | undecided | left_open

pub spec fn separates(example: Counterexample, giver: Select, other: Select) -> Bool {
  gives(giver, example.database, example.row) and not gives(other, example.database, example.row)
}

// It has one row for each of the query's sources, in that source's table, and no others.
pub spec fn is_small(example: Counterexample, giver: Select) -> Bool {
  example.database.size == giver.tables.size
    and every source, row in example.database { row.table == giver.tables[source] }
}

// With keys, two sources may share a row, and any further row is one that a foreign key refers to.
pub spec fn is_small_enough(example: Counterexample, giver: Select, tables: [Table]) -> Bool {
  if any table in giver.tables { table < tables.size and tables[table].has_keys() } {
    every at, row in example.database {
      at < giver.tables.size or is_needed(row, example.database, tables)
    }
  } else {
    is_small(example, giver)
  }
}

pub spec fn is_needed(row: Row, database: [Row], tables: [Table]) -> Bool {
  any child in database {
    child.table < tables.size and any key in tables[child.table].foreign_keys {
      is_bound(child, key.columns) and refers_to(child, row, key)
    }
  }
}

pub fn find_counterexample(
  giver: Query,
  other: Select,
  tables: [Table],
  steps: Size,
) -> Refutation {
  claim if result is :found(example) {
    separates(example, giver.select, other)
      and is_small_enough(example, giver.select, tables)
      and fits(example.database, tables)
      and obeys(example.database, tables)
  }

  claim if find_witness failed { result is :undecided }

  if giver.is_impossible() { return :none_exists }
  var budget = Budget(steps)
  refutation = (if meets_keys(giver.select, tables) {
    refute_under_keys(giver, other, tables, edit budget)
  } else if try_nulls(giver, other, general_database(giver, other, tables), [], edit budget)
      is some(example) {
    :found(example)
  } else {
    :none_exists
  }) catch OutOfSteps(_) {
    return :undecided
  }

  :found(example) = refutation else return refutation
  if not check_fit(example.database, tables) { panic("a counterexample doesn't fit its tables") }
  if find_breach(example.database, tables) is not none { panic("a counterexample breaks a key") }
  refutation
}

fn refute_under_keys(
  giver: Query,
  other: Select,
  tables: [Table],
  edit budget: Budget,
) -> Refutation {
  claim if succeeds and result is :found(example) {
    separates(example, giver.select, other) and every at, row in example.database {
      at < giver.select.tables.size or is_needed(row, example.database, tables)
    }
  }

  claim if find_witness failed { fails }

  refutation = try_filling(Chase(giver, tables), other, [], tables, edit budget)
  :found(example) = refutation else return refutation
  if find_witness(giver.select, example.database, example.row, edit budget) is none {
    panic("a query doesn't match its own chase")
  }

  for at, row in example.database {
    if at >= giver.select.tables.size and not is_parent(row, example.database, tables) {
      panic("a counterexample has a row that no key needs")
    }
  }

  refutation
}

fn is_parent(row: Row, database: [Row], tables: [Table]) -> Bool {
  claim if result { is_needed(row, database, tables) }

  database.any(
    child => tables[child.table].foreign_keys.any(key => check_reference(child, row, key))
  )
}

// A foreign key that may be null starts out so, since then it needs no parent. But a null can match
// another in the answer, so those that might are filled in turn. `settled` has the ones that stay.
fn try_filling(
  take chase: Chase,
  other: Select,
  take settled: List<Cell>,
  tables: [Table],
  edit budget: Budget,
) -> Refutation {
  claim if succeeds and result is :found(example) {
    not gives(other, example.database, example.row)
  }

  claim if find_witness failed { fails }

  match chase.find_match(other, tables, edit budget) {
    :mapped(_) => return :none_exists
    :left_open => return :left_open
    :unmapped => if chase.is_impossible { return :none_exists }
  }

  rows = chase.rows_where(_ => true)
  giver = chase.query_on(rows, tables)
  database = general_database(giver, other, tables)
  nulls = suspect_nulls(giver, other, database)
  if try_nulls(giver, other, database, [], edit budget) is some(example) { return :found(example) }

  var failure = Refutation.none_exists
  for null in nulls {
    cell = Cell { ..null, source: rows[null.source] }
    if settled.has(cell) { continue }
    settled.push(cell)
    var trial = copy chase
    trial.fill(cell, tables)
    match try_filling(trial, other, copy settled, tables, edit budget) {
      :found(example) => return :found(example)
      :left_open => failure = :left_open
      else => {}
    }
  }

  // The other query may have matched only because some rows share a parent.
  if not chase.has_assumptions() { return failure }
  if not chase.unfold(other, tables) { return :left_open }
  try_filling(chase, other, [], tables, edit budget)
}

// Returns the cells that are null, and that either query may have as an output where the row that's
// wanted has a null.
fn suspect_nulls(giver: Query, other: Select, database: [Row]) -> List<Cell> {
  var own = List<Cell>(), others = List<Cell>()
  for at, output in giver.select.outputs {
    if giver.class_of(output) is not none { continue }
    if output is :cell(cell) { own.push(cell) }
    some(:cell(rival)) = other.outputs.get(at) else continue
    for source, row in database {
      if row.table == other.tables[rival.source] { others.push(Cell { ..rival, source }) }
    }
  }

  (own + others).filter(cell => database[cell.source].values[cell.column] == :null)
}

// Tries this database, and then those with more nulls. The cells in `settled` stay as they are.
fn try_nulls(
  giver: Query,
  other: Select,
  take database: List<Row>,
  take settled: List<Cell>,
  edit budget: Budget,
) -> Counterexample? {
  claim if succeeds and result is some(example) {
    separates(example, giver.select, other) and is_small(example, giver.select)
  }

  claim if find_witness failed { fails }

  own_rows = List.filled_by(database.size, source => Size(source))
  row = giver.select.outputs.map(output => evaluate_term(output, database, own_rows))
  if not giver.select.check_picks(database, own_rows, row) {
    panic("a query doesn't match its own rows")
  }

  picks = find_witness(other, database, row, edit budget)
    else return Counterexample { database, row }

  // Only a null in a cell that the other query compared can stop these picks from working.
  for cell in compared_cells(other, picks, giver) {
    if settled.has(cell) { continue }
    settled.push(cell)
    var trial = copy database
    trial[cell.source].values[cell.column] = :null
    if try_nulls(giver, other, trial, copy settled, edit budget) is some(example) { return example }
  }

  none
}

// Returns the giver's cells that the other query's conditions read, and that may be null. Outputs
// come last, because a null there can match another null, and so lead nowhere.
fn compared_cells(other: Select, picks: [Size], giver: Query) -> List<Cell> {
  var cells = List<Cell>()
  for condition in other.conditions {
    for term in [condition.left, condition.right] {
      :cell(compared) = term else continue
      cell = Cell { ..compared, source: picks[compared.source] }
      if giver.class_of(:cell(cell)) is none { cells.push(cell) }
    }
  }

  cells.sorted_by(cell => Int(giver.select.outputs.has(:cell(cell))))
}

fn general_database(giver: Query, other: Select, tables: [Table]) -> List<Row> {
  var fresh = FreshValues { taken: Set.of(constants(giver.select) + constants(other)) }
  var chosen = Map<Term, Value>(), database = List<Row>()
  for source, table in giver.select.tables {
    var values = List<Value>()
    for at, column in tables[table].columns {
      cell = Term.cell(Cell { source, column: at })
      is_reference = tables[table].foreign_keys.any(key => key.columns.has(at))
      values.push(match giver.representative(cell) {
        :constant(constant) => constant
        _ if is_reference and giver.class_of(cell) is none => :null
        class => chosen.get_or_insert_by(class, () => fresh.next(column.kind))
      })
    }

    database.push(Row { table, values })
  }

  database
}

fn constants(select: Select) -> List<Value> {
  terms =
    select.outputs + select.conditions.flat_map(condition => [condition.left, condition.right])
  terms.filter_map(term => if term is :constant(constant) { constant } else { none })
}

// A supply of values that differ from each other and from those in `taken`.
type FreshValues { taken: Set<Value>, count: Size = 0 }

fn FreshValues.next(edit self, kind: Kind) -> Value {
  loop {
    @count += 1
    value: Value = match kind {
      :number => :number("{@count}")
      :text => :text("t{@count}")
    }

    if not @taken.has(value) { return value }
  }
}
