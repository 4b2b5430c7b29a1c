// Runs a query without relying on any key, for data that breaks some.
//
// Its reduced form may lack joins that only the keys made redundant. So may its `written` form,
// which took in the reduced forms of the queries below it.
import ./catalog { Catalog, Entry }
import ./evaluation { Rows, evaluate, has_no_repeats }
import ./keys { meets_keys }
import ./layering { Layer, flatten, is_layering }
import ./named_query { whole_table }
import ./query { Query }
import ./reduction { reduce_without_keys }
import ./schema { name_key }
import ./select { Cell, Row, Select, Term, gives, yields }
import ./value { Value }

part proofs/unfolding

// A query on tables, or a layer on the stages at some earlier positions in its list.
pub type Stage = flat(Query) | layered(Layer, sources: List<Size>)

// What SQL means by a stage: run each of its sources, and then run its layer on their answers.
spec fn stage_gives(stages: [Stage], at: Int, database: [Row], row: [Value]) -> Bool {
  decreases at

  if not (0 <= at < stages.size) { return false }
  match stages[at] {
    :flat(query) => gives(query.select, database, row)
    :layered(layer, sources) => any rows: List<List<Value>> {
      rows.size == sources.size
        and (every position, source in sources {
          source < at and stage_gives(stages, source, database, rows[position])
        })
        and layer.makes(rows, row)
    }
  }
}

pub spec fn is_answer_of_last(rows: [List<Value>], stages: [Stage], database: [Row]) -> Bool {
  every row: List<Value> {
    rows.has(row) == stage_gives(stages, stages.size - 1, database, row)
  }
}

// Returns the query as the last of some stages.
pub fn unfold(catalog: Catalog, entry: Entry) -> List<Stage> {
  stack = catalog.stack_of(entry)
  var stages = List<Stage>(), positions = Map<Text, Size>(), keyed = Set<Text>()

  // A query is always filed after those that it's built on.
  for key, part in catalog.entries {
    if not stack.has(key) { continue }
    is_on_keyed = part.built_on.any(base => keyed.has(base))
    if is_on_keyed or meets_keys(part.written.query.select, catalog.tables) { keyed.add(key) }

    // With no keys below it, the written form lacks nothing. So a statement from before there were
    // keys is never read again, which matters as earlier versions read SQL differently.
    stage: Stage = if is_on_keyed {
      (layer, names) =
        catalog.layer_on_keys(part) else panic("a query on keys reads as it was filed")
      :layered(layer, names.map(name => {
        positions.get(name_key(name)) else add_table(edit stages, name, catalog)
      }))
    } else {
      :flat(part.written.query)
    }

    positions[key] = stages.size
    stages.push(stage)
  }

  stages
}

// Returns the new stage's position.
fn add_table(edit stages: List<Stage>, name: Str, catalog: Catalog) -> Size {
  table = catalog.find_table(name) else panic("a source is a table or an earlier query")
  stages.push(:flat(whole_table(table, catalog.tables).query))
  stages.size - 1
}

pub fn tables_needed(stages: [Stage]) -> Set<Size> {
  var tables = Set<Size>()
  for stage in stages {
    if stage is :flat(query) and not query.is_impossible() { tables.extend(query.select.tables) }
  }

  tables
}

// Returns the rows of the last stage. The schema has `table_count` tables.
//
// A stage is copied into those above it, so that their conditions can narrow it. But copies can
// double with each layer, so one of more than `max_copied` tables is run by itself, and its rows
// are stored as a new table.
pub fn evaluate_stages(
  stages: [Stage],
  take database: List<Row>,
  table_count: Size,
  steps: Size,
  max_copied: Size = 32,
) -> Rows {
  require not stages.is_empty()
  proved require every row in database { row.table < table_count }
  claim is_answer_of_last(result, stages, old database) and has_no_repeats(result)

  var forms = List<Select>()
  for at, stage in stages {
    invariant forms.size == at and is_later(database, old database, table_count)
    invariant every done, form in forms {
      gives_stage_rows(form, stages, done, old database, database, table_count + at)
    }

    form = reduce_without_keys(stage.flatten(forms, table_count), steps)
    proof stage_is_flattened(form.select, forms, stages, old database, database, table_count)
    if form.select.tables.size > max_copied and at < stages.size - 1 {
      forms.push(store_answer(form, table_count + at, edit database))
    } else {
      forms.push(form.select)
    }
  }

  evaluate(Query(forms[forms.size - 1]), database)
}

// `forms` has a query on tables for each earlier stage.
fn Stage.flatten(self, forms: [Select], table_count: Size) -> Query {
  require self is not :flat(query) or query.select.tables.all(table => table < table_count)
  claim @has_form(result.select, forms, table_count)

  match self {
    :flat(query) => query
    :layered(layer, sources) => Query(flatten(layer, sources.map(source => forms[source])))
  }
}

// Adds the query's rows as this new table, and returns the query for all of it.
fn store_answer(query: Query, table: Size, edit database: List<Row>) -> Select {
  proved require every row in database { row.table < table }
  claim is_later(database, old database, table) and every row in database { row.table <= table }
  claim every later: List<Row> {
    every row: List<Value> {
      if is_later(later, database, table + 1) {
        gives(result, later, row) == gives(query.select, old database, row)
      }
    }
  }

  rows = evaluate(query, database)
  database.append(rows.map(values => Row { table, values }))
  outputs =
    List.filled_by(query.select.outputs.size, column => Term.cell(Cell { source: 0, column }))
  stored = Select { tables: [table], outputs, conditions: [] }
  prove every later: List<Row> {
    every row: List<Value> {
      if is_later(later, database, table + 1) { gives(stored, later, row) == rows.has(row) }
    }
  } by {
    stored_rows_are_read(stored, rows, old database, database, later, row)
  }

  stored
}
