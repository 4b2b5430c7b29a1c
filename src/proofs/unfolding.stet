// Why the stages keep their rows. Each one's form has to stay right while later answers are stored.
part of unfolding

// `later` is the database with more rows, none of them in a table before `first_new`.
spec fn is_later(later: [Row], database: [Row], first_new: Int) -> Bool {
  database.size <= later.size and every at, row in later {
    if at < database.size { row == database[at] } else { row.table >= first_new }
  }
}

// On `database` and every later one, the form gives the rows that the stage does on `original`.
spec fn gives_stage_rows(
  form: Select,
  stages: [Stage],
  at: Int,
  original: [Row],
  database: [Row],
  first_new: Int,
) -> Bool {
  every later: List<Row> {
    every row: List<Value> {
      if is_later(later, database, first_new) {
        gives(form, later, row) == stage_gives(stages, at, original, row)
      }
    }
  }
}

spec fn Stage.has_form(self, form: Select, forms: [Select], table_count: Int) -> Bool {
  match self {
    :flat(query) => (every table in query.select.tables { table < table_count })
      and every database: List<Row> {
        every row: List<Value> {
          gives(form, database, row) == gives(query.select, database, row)
        }
      }
    :layered(layer, sources) => (every source in sources { source < forms.size })
      and is_layering(form, layer, sources.map(source => forms[source]))
  }
}

proof fn new_tables_are_ignored(
  select: Select,
  database: List<Row>,
  later: List<Row>,
  first_new: Int,
  row: List<Value>,
) {
  require is_later(later, database, first_new), every table in select.tables { table < first_new }
  claim gives(select, later, row) == gives(select, database, row)
}

proof fn stage_is_flattened(
  form: Select,
  forms: [Select],
  stages: [Stage],
  original: List<Row>,
  database: List<Row>,
  table_count: Int,
) {
  require forms.size < stages.size, stages[forms.size].has_form(form, forms, table_count)
  require is_later(database, original, table_count)
  require every at, earlier in forms {
    gives_stage_rows(earlier, stages, at, original, database, table_count + forms.size)
  }

  claim gives_stage_rows(form, stages, forms.size, original, database, table_count + forms.size)

  prove every later: List<Row> {
    every row: List<Value> {
      if is_later(later, database, table_count + forms.size) {
        gives(form, later, row) == stage_gives(stages, forms.size, original, row)
      }
    }
  } by {
    if stages[forms.size] is :flat(query) {
      new_tables_are_ignored(query.select, original, later, table_count, row)
    }
  }
}

proof fn stored_rows_are_read(
  stored: Select,
  rows: [List<Value>],
  before: List<Row>,
  database: List<Row>,
  later: List<Row>,
  row: List<Value>,
) {
  require stored.tables.size == 1, stored.conditions.is_empty()
  require every column, output in stored.outputs {
    output is :cell(cell) and cell.source == 0 and cell.column == column
  }

  require every values in rows { values.size == stored.outputs.size }
  require every other in before { other.table < stored.tables[0] }
  require database == before + rows.map(values => Row { table: stored.tables[0], values })
  require is_later(later, database, stored.tables[0] + 1)
  claim gives(stored, later, row) == rows.has(row)

  if rows.find(row) is some(at) { prove yields(stored, later, [before.size + at], row) }
}
