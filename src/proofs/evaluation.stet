// Why scanning each source and joining the scans gives a query's rows. A query gives a row just
// when some binding of its classes makes that row, and each source has a row that serves the
// binding.
part of evaluation

spec fn is_sound(relation: Relation) -> Bool {
  relation.is_well_formed() and every class in relation.classes { class is :cell(_) }
}

spec fn bound_value(binding: Binding, class: Term) -> Value {
  match class {
    :constant(constant) => constant
    :cell(_) => binding.value(class)
  }
}

spec fn makes(binding: Binding, outputs: [Term], row: [Value]) -> Bool {
  row.size == outputs.size
    and every at, output in outputs { row[at] == bound_value(binding, output) }
}

spec fn all_allow(relations: [Relation], binding: Binding) -> Bool {
  every relation in relations { relation.allows(binding) }
}

spec fn can_make(relations: [Relation], outputs: [Term], row: [Value]) -> Bool {
  any binding: Binding {
    all_allow(relations, binding) and makes(binding, outputs, row)
  }
}

spec fn can_extend(joined: Relation, waiting: [Relation], outputs: [Term], row: [Value]) -> Bool {
  any binding: Binding {
    joined.allows(binding) and all_allow(waiting, binding) and makes(binding, outputs, row)
  }
}

// The source could take this row, given the binding's values.
spec fn serves(row: Row, select: Select, classes: Classes, source: Size, binding: Binding) -> Bool {
  source < select.tables.size
    and row.table == select.tables[source]
    and (every cell, class in classes {
      if cell.source == source {
        row.value(cell.column) != :null and row.value(cell.column) == bound_value(binding, class)
      }
    })
    and every output in select.outputs {
      if output is :cell(cell) and cell.source == source and not classes.has(cell) {
        row.value(cell.column) == binding.value(output)
      }
    }
}

spec fn is_scan(
  relation: Relation,
  select: Select,
  classes: Classes,
  source: Size,
  database: [Row],
) -> Bool {
  every binding: Binding {
    relation.allows(binding)
      == any row in database { serves(row, select, classes, source, binding) }
  }
}

spec fn are_representatives(outputs: [Term], select: Select, classes: Classes) -> Bool {
  outputs.size == select.outputs.size and every at, output in select.outputs {
    outputs[at] == if output is :cell(cell) { classes.get(cell) else output } else { output }
  }
}

proof fn scans_make_the_answer(
  select: Select,
  classes: Classes,
  database: List<Row>,
  scans: [Relation],
  outputs: [Term],
  row: List<Value>,
) {
  require select.is_closed(),
    are_exact(classes, select),
    are_representatives(outputs, select, classes)
  require scans.size == select.tables.size, database.size <= 1 << 56
  require every source, relation in scans { is_scan(relation, select, classes, source, database) }
  claim gives(select, database, row) == can_make(scans, outputs, row)

  prove every picks: List<Size> {
    if yields(select, database, picks, row) { can_make(scans, outputs, row) }
  } by {
    binding = Binding.picked(database, picks)
    prove are_true(classes, database, picks)
    prove every source, relation in scans { relation.allows(binding) } by {
      prove serves(database[picks[source]], select, classes, source, binding)
    }

    prove makes(binding, outputs, row)
  }

  prove every binding: Binding {
    if all_allow(scans, binding) and makes(binding, outputs, row) { gives(select, database, row) }
  } by {
    picks = serving_rows(select, classes, database, binding, select.tables.size)
    prove are_true(classes, database, picks)
    prove yields(select, database, picks, row)
  }
}

// Picks a row for each of the first `count` sources, which serves the binding if any does.
spec fn serving_rows(
  select: Select,
  classes: Classes,
  database: List<Row>,
  binding: Binding,
  count: Size,
) -> [Size] {
  require database.size <= 1 << 56
  claim result.size == count
  claim every source, pick in result {
    if any row in database { serves(row, select, classes, source, binding) } {
      pick < database.size and serves(database[pick], select, classes, source, binding)
    }
  }

  if count == 0 { return [] }
  pick = database.find_where(row => serves(row, select, classes, count - 1, binding)) else 0
  serving_rows(select, classes, database, binding, count - 1) + [pick]
}

// The pair and the rest together allow just what all of them did.
spec fn is_split(before: [Relation], left: Relation, right: Relation, rest: [Relation]) -> Bool {
  every binding: Binding {
    all_allow(before, binding)
      == (left.allows(binding) and right.allows(binding) and all_allow(rest, binding))
  }
}

proof fn joining_keeps_the_answer(
  before: [Relation],
  left: Relation,
  right: Relation,
  needed: Set<Term>,
  joined: Relation,
  waiting: [Relation],
  outputs: [Term],
  row: [Value],
) {
  require is_split(before, left, right, waiting)
  require every output in outputs { needed.has(output) }
  require every relation in waiting {
    every class in relation.classes { needed.has(class) }
  }

  require every binding: Binding {
    if left.allows(binding) and right.allows(binding) { joined.allows(binding) }
  }

  require every binding: Binding {
    if joined.allows(binding) { can_complete(binding, left, right, needed) }
  }

  claim can_extend(joined, waiting, outputs, row) == can_make(before, outputs, row)

  prove every binding: Binding {
    every whole: Binding {
      if all_allow(waiting, binding)
          and makes(binding, outputs, row)
          and left.allows(whole)
          and right.allows(whole)
          and every class in needed { whole.value(class) == binding.value(class) } {
        can_make(before, outputs, row)
      }
    }
  } by {
    prove all_allow(waiting, whole)
    prove all_allow(before, whole)
    prove makes(whole, outputs, row)
  }
}

spec fn is_projection(joined: Relation, values: [Value], outputs: [Term], row: [Value]) -> Bool {
  row.size == outputs.size and every at, output in outputs {
    match output {
      :constant(constant) => row[at] == constant
      :cell(_) => joined.classes.has(output) and row[at] == value_in(joined.classes, values, output)
    }
  }
}

spec fn are_projections(joined: Relation, outputs: [Term], answer: [List<Value>]) -> Bool {
  answer.size == joined.rows.size and every at, values in joined.rows.keys() {
    is_projection(joined, values, outputs, answer[at])
  }
}

proof fn projections_are_distinct(joined: Relation, outputs: [Term], answer: [List<Value>]) {
  require is_sound(joined), are_projections(joined, outputs, answer)
  require every class in joined.classes { outputs.has(class) }
  claim has_no_repeats(answer)
}

proof fn projections_are_the_answer(
  joined: Relation,
  outputs: [Term],
  answer: [List<Value>],
  row: List<Value>,
) {
  require is_sound(joined), are_projections(joined, outputs, answer)
  claim answer.has(row) == can_make([joined], outputs, row)

  prove every at, values in joined.rows.keys() {
    if answer[at] == row { can_make([joined], outputs, row) }
  } by {
    binding = Binding.rebound(joined.classes, values, Binding.picked([], []))
    prove binding.matches(joined.classes, values)
  }
}

spec fn is_column_for(
  class: Term,
  column: Size,
  select: Select,
  classes: Classes,
  source: Size,
) -> Bool {
  cell = Cell { source, column }
  class is :cell(_)
    and if classes.has(cell) {
      classes.get(cell) == class
    } else {
      class == :cell(cell) and select.outputs.has(class)
    }
}

spec fn is_test_for(
  test: Test,
  column: Size,
  classes: Classes,
  source: Size,
  first_columns: Map<Term, Size>,
) -> Bool {
  classes.get(Cell { source, column }) is some(class) and match test {
    :equals(constant) => class == :constant(constant)
    :equals_column(first) => class is :cell(_) and first_columns.get(class) == first
  }
}

spec fn Reading.is_for(self, select: Select, classes: Classes, source: Size) -> Bool {
  (every class, column in @first_columns { is_column_for(class, column, select, classes, source) })
    and (every entry in @tests {
      is_test_for(entry.1, entry.0, classes, source, @first_columns)
    })
    and (every cell, _ in classes {
      if cell.source == source {
        any entry in @tests { entry.0 == cell.column }
      }
    })
    and every output in select.outputs {
      if output is :cell(cell) and cell.source == source and not classes.has(cell) {
        @first_columns.get(output) == cell.column
      }
    }
}

spec fn Reading.reads(self, row: Row, table: Size, values: [Value]) -> Bool {
  row.table == table
    and @accepts(row)
    and values.size == @first_columns.size
    and every at, column in @first_columns.values() { values[at] == row.value(column) }
}

spec fn Reading.agrees(self, row: Row, binding: Binding) -> Bool {
  every class, column in @first_columns { row.value(column) == binding.value(class) }
}

proof fn reading_is_right(
  reading: Reading,
  select: Select,
  classes: Classes,
  source: Size,
  row: Row,
  binding: Binding,
) {
  require source < select.tables.size,
    are_well_formed(classes),
    reading.is_for(select, classes, source)
  claim serves(row, select, classes, source, binding)
    == (row.table == select.tables[source]
      and reading.accepts(row)
      and reading.agrees(row, binding))
}
