// Runs a query on tables of real size, by hash joins.
//
// It joins two relations at a time, and keeps only the distinct combinations of the values that
// are still needed, so a long chain of joins doesn't multiply its rows.
import ./join_order { next_pair }
import ./query { Classes, Query, are_exact, are_true, are_well_formed }
import ./relation { Binding, Relation, can_complete, join, value_in }
import ./select { Cell, Row, Select, Term, gives, value_of, yields }
import ./value { Value }

part proofs/evaluation

pub type Rows = List<List<Value>>

// These are all of the rows that the query gives on the database, and no others.
pub spec fn is_answer(rows: [List<Value>], select: Select, database: [Row]) -> Bool {
  every row: List<Value> { rows.has(row) == gives(select, database, row) }
}

pub spec fn has_no_repeats(rows: [List<Value>]) -> Bool {
  every at, row in rows {
    every earlier in 0..at { rows[earlier] != row }
  }
}

pub fn evaluate(query: Query, database: List<Row>) -> Rows {
  require query.select.is_closed()
  claim is_answer(result, query.select, database)
  claim has_no_repeats(result)

  classes = query.classes else return []
  outputs = query.select.outputs.map(output => query.representative(output))
  scans = List.filled_by(
    query.select.tables.size,
    source => scan(query.select, classes, source, database),
  )
  prove every row: List<Value> {
    gives(query.select, database, row) == can_make(scans, outputs, row)
  } by {
    scans_make_the_answer(query.select, classes, database, scans, outputs, row)
  }

  project(join_all(scans, outputs), outputs)
}

// Joins the relations, and keeps only the classes that are outputs.
fn join_all(take waiting: List<Relation>, outputs: [Term]) -> Relation {
  proved require every relation in waiting { is_sound(relation) }
  claim is_sound(result) and every class in result.classes { outputs.has(class) }
  claim every row: List<Value> {
    can_make([result], outputs, row) == can_make(old waiting, outputs, row)
  }

  loop {
    invariant every row: List<Value> {
      can_make(waiting, outputs, row) == can_make(old waiting, outputs, row)
    }

    spec before = waiting
    (left, right) = take_pair(edit waiting, outputs)
    needed = needed_classes(waiting, outputs)
    joined = join(left, right, needed)
    prove every row: List<Value> {
      can_extend(joined, waiting, outputs, row) == can_make(before, outputs, row)
    } by {
      joining_keeps_the_answer(before, left, right, needed, joined, waiting, outputs, row)
    }

    if waiting.is_empty() { return joined }
    waiting.push(joined)
  }
}

// Takes out the two to join next. If there are fewer, a relation that allows anything fills in.
fn take_pair(edit waiting: List<Relation>, outputs: [Term]) -> (Relation, Relation) {
  proved require every relation in waiting { is_sound(relation) }
  claim is_sound(result.0) and is_sound(result.1)
  claim every relation in waiting { is_sound(relation) }
  claim is_split(old waiting, result.0, result.1, waiting)

  if waiting.size < 2 { return (waiting.pop() else anything(), anything()) }
  pair = next_pair(waiting, outputs)
  right = waiting.remove(pair.second)
  (waiting.remove(pair.first), right)
}

fn anything() -> Relation {
  claim is_sound(result) and every binding: Binding { result.allows(binding) }

  Relation { classes: [], rows: Set.of([List<Value>()]) }
}

fn needed_classes(waiting: [Relation], outputs: [Term]) -> Set<Term> {
  claim every class: Term {
    result.has(class)
      == (outputs.has(class) or any relation in waiting { relation.classes.has(class) })
  }

  var needed = Set.of(outputs)
  for relation in waiting { needed.extend(relation.classes) }
  needed
}

fn project(joined: Relation, outputs: [Term]) -> Rows {
  proved require is_sound(joined) and every class in joined.classes { outputs.has(class) }
  claim every row: List<Value> { result.has(row) == can_make([joined], outputs, row) }
  claim has_no_repeats(result)

  positions = outputs.map(output => joined.classes.find(output))
  answer = joined.rows.map(row => output_row(row, outputs, positions))
  proof projections_are_distinct(joined, outputs, answer)
  prove every row: List<Value> { answer.has(row) == can_make([joined], outputs, row) } by {
    projections_are_the_answer(joined, outputs, answer, row)
  }

  answer
}

fn output_row(row: [Value], outputs: [Term], positions: [Int?]) -> List<Value> {
  claim result.size == outputs.size
  claim every at, output in outputs {
    match output {
      :constant(constant) => result[at] == constant
      :cell(_) => at < positions.size
        and positions[at] is some(position)
        and position < row.size
        and result[at] == row[position]
    }
  }

  List.filled_by(outputs.size, at => match outputs[at] {
    :constant(constant) => constant
    :cell(_) => row[positions[at] else panic("an output is always kept")]
  })
}

// Returns the rows of one source that meet the conditions on it alone.
fn scan(select: Select, classes: Classes, source: Size, database: [Row]) -> Relation {
  require source < select.tables.size
  proved require are_well_formed(classes)
  claim is_sound(result) and is_scan(result, select, classes, source, database)

  reading = Reading(select, classes, source)
  var relation = Relation { classes: reading.first_columns.keys(), rows: Set() }
  columns = reading.first_columns.values()
  for at, row in database {
    invariant every values in relation.rows {
      any other in database { reading.reads(other, select.tables[source], values) }
    }

    invariant every other in database[..at] {
      if other.table == select.tables[source] and reading.accepts(other) {
        any values in relation.rows { reading.reads(other, select.tables[source], values) }
      }
    }

    if row.table == select.tables[source] and reading.accepts(row) {
      relation.rows.add(columns.map(column => row.value(column)))
    }
  }

  prove every binding: Binding {
    relation.allows(binding)
      == any row in database { serves(row, select, classes, source, binding) }
  } by {
    prove every row in database {
      serves(row, select, classes, source, binding)
        == (row.table == select.tables[source]
          and reading.accepts(row)
          and reading.agrees(row, binding))
    } by {
      reading_is_right(reading, select, classes, source, row, binding)
    }
  }

  relation
}

// How to read one source's rows. `first_columns` has, for each class, the first column that's in
// it.
data Reading { first_columns: Map<Term, Size>, tests: List<(Size, Test)> }

type Test = equals(Value) | equals_column(Size)

fn Reading.new(select: Select, classes: Classes, source: Size) -> Reading {
  proved require are_well_formed(classes)
  claim result.is_for(select, classes, source)

  var first_columns = Map<Term, Size>(), tests = List<(Size, Test)>()
  for cell, class in classes {
    invariant every term, column in first_columns {
      term is :cell(_) and classes.get(Cell { source, column }) == term
    }

    invariant every entry in tests {
      is_test_for(entry.1, entry.0, classes, source, first_columns)
    }

    invariant every other, _ in classes {
      if not _rest.has(other) and other.source == source {
        any entry in tests { entry.0 == other.column }
      }
    }

    if cell.source != source { continue }
    test: Test = match class {
      :constant(constant) => :equals(constant)
      :cell(_) => :equals_column(first_columns.get_or_insert(class, cell.column))
    }

    tests.push((cell.column, test))
  }

  for at, output in select.outputs {
    invariant every term, column in first_columns {
      is_column_for(term, column, select, classes, source)
    }

    invariant every entry in tests {
      is_test_for(entry.1, entry.0, classes, source, first_columns)
    }

    invariant every other in select.outputs[..at] {
      if other is :cell(cell) and cell.source == source and not classes.has(cell) {
        first_columns.get(other) == cell.column
      }
    }

    if output is :cell(cell) and cell.source == source and not classes.has(cell) {
      first_columns[output] = cell.column
    }
  }

  Reading { first_columns, tests }
}

fn Reading.accepts(self, row: Row) -> Bool {
  @tests.all(((column, test)) => test.passes(row.value(column), row))
}

fn Test.passes(self, value: Value, row: Row) -> Bool {
  match self {
    :equals(constant) => value == constant
    :equals_column(column) => value != :null and value == row.value(column)
  }
}
