// Decides whether a query gives a certain row on a small database. It's proved right both ways,
// since a counterexample rests on a "no".
import ./search { Budget, Join, Side, solves }
import ./select { Cell, Equality, Row, Select, Term, gives, yields }
import ./value { Value }

// Returns the rows that make `wanted`, one for each source, or none if the query doesn't give it.
pub fn find_witness(
  select: Select,
  database: [Row],
  wanted: [Value],
  edit budget: Budget,
) -> List<Size>? {
  claim if succeeds and result is some(picks) { yields(select, database, picks, wanted) }
  claim if succeeds and result is none { not gives(select, database, wanted) }

  if not constants_fit(select, wanted) { return none }

  budget.spend(select.tables.size * database.size)
  options =
    List.filled_by(select.tables.size, source => options_for(select, source, database, wanted))
  joins = select.conditions.filter_map(condition => join_for(condition, database))

  // No witness is lost in handing the question to the search.
  prove every picks: List<Size> {
    if yields(select, database, picks, wanted) { solves(picks, options, joins) }
  }

  picks = try search.solve(options, joins, edit budget)
  if not select.check_picks(database, picks, wanted) { panic("the search picked the wrong rows") }
  picks
}

// Tests the parts of the query that no choice of rows can change.
fn constants_fit(select: Select, wanted: [Value]) -> Bool {
  claim every database: List<Row> {
    every picks: List<Size> {
      if yields(select, database, picks, wanted) { result }
    }
  }

  may_yield(select, none, Row { table: 0, values: [] }, wanted)
}

fn options_for(select: Select, source: Size, database: [Row], wanted: [Value]) -> List<Size> {
  require source < select.tables.size
  claim every picks: List<Size> {
    if yields(select, database, picks, wanted) { result.has(picks[source]) }
  }

  var options = List<Size>()
  for at, row in database {
    invariant every picks: List<Size> {
      if yields(select, database, picks, wanted) and picks[source] < at {
        options.has(picks[source])
      }
    }

    if row.table == select.tables[source] and may_yield(select, source, row, wanted) {
      options.push(at)
    }
  }

  options
}

// Returns false if the query can't give `wanted` while this source has this row.
fn may_yield(select: Select, source: Size?, row: Row, wanted: [Value]) -> Bool {
  if select.outputs.size != wanted.size { return false }
  for at, output in select.outputs {
    if known_value(output, source, row) is some(value) and value != wanted[at] { return false }
  }

  select.conditions.all(condition => {
    may_be_equal(
      known_value(condition.left, source, row),
      known_value(condition.right, source, row),
    )
  })
}

// Returns none for a cell of another source.
fn known_value(term: Term, source: Size?, row: Row) -> Value? {
  match term {
    :constant(constant) => constant
    :cell(cell) => if cell.source == source { row.value(cell.column) } else { none }
  }
}

fn may_be_equal(left: Value?, right: Value?) -> Bool {
  left != Value.null and right != Value.null and (left is none or right is none or left == right)
}

fn join_for(condition: Equality, database: [Row]) -> Join? {
  (:cell(left), :cell(right)) = (condition.left, condition.right) else return none
  if left.source == right.source { return none }
  Join { left: side_for(left, database), right: side_for(right, database) }
}

fn side_for(cell: Cell, database: [Row]) -> Side {
  Side { source: cell.source, keys: database.map(row => Term.constant(row.value(cell.column))) }
}
