// Builds a small database on which one query gives a row that another lacks.
//
// It starts from the most general database that satisfies the first query: one row for each
// source, with two cells equal only where the conditions make them so. If the other query gives
// the row there too, it may be relying on a cell that could have been null, so nulls are tried.
import ./query { Query }
import ./schema { Table, check_fit, fits }
import ./search { Budget, OutOfSteps }
import ./select { Cell, Row, Select, Term, evaluate_term, gives }
import ./value { Kind, Value }
import ./witness { find_witness }

// `database` has a row for each source of the query that gives `row`.
pub data Counterexample { database: List<Row>, row: List<Value> }

pub type Refutation = found(Counterexample) | none_exists | undecided

pub spec fn separates(example: Counterexample, giver: Select, other: Select) -> Bool {
  gives(giver, example.database, example.row) and not gives(other, example.database, example.row)
}

// It has one row for each of the query's sources, in that source's table, and no others.
pub spec fn is_small(example: Counterexample, giver: Select) -> Bool {
  example.database.size == giver.tables.size
    and every source, row in example.database { row.table == giver.tables[source] }
}

pub fn find_counterexample(
  giver: Query,
  other: Select,
  tables: [Table],
  steps: Size,
) -> Refutation {
  claim if result is :found(example) {
    separates(example, giver.select, other)
      and is_small(example, giver.select)
      and fits(example.database, tables)
  }

  claim if find_witness failed { result is :undecided }

  if giver.is_impossible() { return :none_exists }
  var budget = Budget(steps)
  database = general_database(giver, other, tables)
  answer = try_nulls(giver, other, database, [], edit budget) catch OutOfSteps(_) {
    return :undecided
  }

  example = answer else return :none_exists
  if not check_fit(example.database, tables) { panic("a counterexample doesn't fit its tables") }
  :found(example)
}

// Tries this database, and then those with more nulls. The cells in `settled` stay as they are.
fn try_nulls(
  giver: Query,
  other: Select,
  take database: List<Row>,
  take settled: List<Cell>,
  edit budget: Budget,
) -> Counterexample? {
  claim if succeeds and result is some(example) {
    separates(example, giver.select, other) and is_small(example, giver.select)
  }

  claim if find_witness failed { fails }

  own_rows = List.filled_by(database.size, source => Size(source))
  row = giver.select.outputs.map(output => evaluate_term(output, database, own_rows))
  if not giver.select.check_picks(database, own_rows, row) {
    panic("a query doesn't match its own rows")
  }

  picks = find_witness(other, database, row, edit budget)
    else return Counterexample { database, row }

  // Only a null in a cell that the other query compared can stop these picks from working.
  for cell in compared_cells(other, picks, giver) {
    if settled.has(cell) { continue }
    settled.push(cell)
    var trial = copy database
    trial[cell.source].values[cell.column] = :null
    if try_nulls(giver, other, trial, copy settled, edit budget) is some(example) { return example }
  }

  none
}

// Returns the giver's cells that the other query's conditions read, and that may be null. Outputs
// come last, because a null there can match another null, and so lead nowhere.
fn compared_cells(other: Select, picks: [Size], giver: Query) -> List<Cell> {
  var cells = List<Cell>()
  for condition in other.conditions {
    for term in [condition.left, condition.right] {
      :cell(compared) = term else continue
      cell = Cell { ..compared, source: picks[compared.source] }
      if giver.class_of(:cell(cell)) is none { cells.push(cell) }
    }
  }

  cells.sorted_by(cell => Int(giver.select.outputs.has(:cell(cell))))
}

fn general_database(giver: Query, other: Select, tables: [Table]) -> List<Row> {
  var fresh = FreshValues { taken: Set.of(constants(giver.select) + constants(other)) }
  var chosen = Map<Term, Value>(), database = List<Row>()
  for source, table in giver.select.tables {
    var values = List<Value>()
    for at, column in tables[table].columns {
      values.push(match giver.representative(:cell(Cell { source, column: at })) {
        :constant(constant) => constant
        class => chosen.get_or_insert_by(class, () => fresh.next(column.kind))
      })
    }

    database.push(Row { table, values })
  }

  database
}

fn constants(select: Select) -> List<Value> {
  terms =
    select.outputs + select.conditions.flat_map(condition => [condition.left, condition.right])
  terms.filter_map(term => if term is :constant(constant) { constant } else { none })
}

// A supply of values that differ from each other and from those in `taken`.
type FreshValues { taken: Set<Value>, count: Size = 0 }

fn FreshValues.next(edit self, kind: Kind) -> Value {
  loop {
    @count += 1
    value: Value = match kind {
      :number => :number("{@count}")
      :text => :text("t{@count}")
    }

    if not @taken.has(value) { return value }
  }
}
