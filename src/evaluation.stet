// Runs a query on tables of real size, by hash joins.
//
// It takes in one source at a time. Between sources it keeps only the distinct combinations of the
// values that are still needed, so a long chain of joins doesn't multiply its rows.
import ./query { Query }
import ./relation { Relation, join, picked }
import ./select { Cell, Term }
import ./value { Value }

pub type Rows = List<List<Value>>

// `data` has the rows of each table that the query uses. The answer has no repeats.
pub fn evaluate(query: Query, data: Map<Size, Rows>) -> Rows {
  if query.is_impossible() { return [] }

  outputs = query.select.outputs.map(output => query.representative(output))
  var waiting = List.filled_by(
    query.select.tables.size,
    source => scan(query, source, data[query.select.tables[source]]),
  )
  var joined = Relation { classes: [], rows: Set.of([List<Value>()]) }
  while next_to_join(waiting, joined) is some(at) {
    next = waiting.remove(at)
    var needed = Set.of(outputs)
    for relation in waiting { needed.extend(relation.classes) }
    joined = join(joined, next, needed)
  }

  positions = outputs.map(output => joined.classes.find(output))
  joined.rows.map(row => List.filled_by(outputs.size, at => match outputs[at] {
    :constant(constant) => constant
    :cell(_) => row[positions[at] else panic("an output is always kept")]
  }))
}

// Returns the rows of one source that meet the conditions on it alone.
fn scan(query: Query, source: Size, rows: Rows) -> Relation {
  claim result.is_well_formed()

  // For each class, the first of this source's columns that's in it.
  var first_columns = Map<Term, Size>(), tests = List<(Size, Test)>()
  for (cell, class) in query.constrained_cells() {
    if cell.source != source { continue }
    tests.push(
      (
        cell.column,
        match class {
          :constant(constant) => :equals(constant)
          :cell(_) => :equals_column(first_columns.get_or_insert(class, cell.column))
        },
      )
    )
  }

  for output in query.select.outputs {
    if output is :cell(cell) and cell.source == source and query.class_of(output) is none {
      first_columns[output] = cell.column
    }
  }

  var relation = Relation { classes: first_columns.keys(), rows: Set() }
  columns = first_columns.values()
  for row in rows {
    if tests.all(((column, test)) => test.passes(row[column], row)) {
      relation.rows.add(picked(row, columns))
    }
  }

  relation
}

type Test = equals(Value) | equals_column(Size)

fn Test.passes(self, value: Value, row: [Value]) -> Bool {
  match self {
    :equals(constant) => value == constant
    :equals_column(column) => value != :null and value == row[column]
  }
}

// Prefers a relation that shares a class with what's been joined, and then a small one.
fn next_to_join(waiting: [Relation], joined: Relation) -> Size? {
  waiting.find_min_by(relation => {
    is_cross_join = not relation.classes.any(class => joined.classes.has(class))
    (is_cross_join and relation.rows.size > 1, relation.rows.size)
  })
}
