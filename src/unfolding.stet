// Runs a query without relying on any key, for data that breaks some.
//
// Neither the query's reduced form nor its `written` form will do. That one took in the reduced
// forms of the queries below it, which may lack joins that only the keys made redundant.
import ./catalog { Catalog, Entry }
import ./evaluation { Rows, evaluate }
import ./keys { meets_keys }
import ./layering { Layer, flatten }
import ./named { whole_table }
import ./query { Query }
import ./reduction { reduce_without_keys }
import ./schema { name_key }
import ./select { Cell, Row, Select, Term }

// A query on tables, or a layer on the stages at some earlier positions in its list.
pub type Stage = flat(Query) | layered(Layer, sources: List<Size>)

// Returns the query as the last of some stages.
pub fn unfold(catalog: Catalog, entry: Entry) -> List<Stage> {
  stack = catalog.stack_of(entry)
  var stages = List<Stage>(), positions = Map<Text, Size>(), keyed = Set<Text>()

  // A query is always filed after those that it's built on.
  for key, part in catalog.entries {
    if not stack.has(key) { continue }
    is_on_keyed = part.built_on.any(base => keyed.has(base))
    if is_on_keyed or meets_keys(part.written.query.select, catalog.tables) { keyed.add(key) }

    // What was filed before there were keys is never read again, since SQL was read differently.
    stage: Stage = if is_on_keyed {
      (layer, names) = catalog.reread(part) else panic("a query on keys reads as it was filed")
      :layered(layer, names.map(name => {
        positions.get(name_key(name)) else add_table(edit stages, name, catalog)
      }))
    } else {
      :flat(part.written.query)
    }

    positions[key] = stages.size
    stages.push(stage)
  }

  stages
}

// Returns the new stage's position.
fn add_table(edit stages: List<Stage>, name: Str, catalog: Catalog) -> Size {
  table = catalog.find_table(name) else panic("a source is a table or an earlier query")
  stages.push(:flat(whole_table(table, catalog.tables).query))
  stages.size - 1
}

pub fn tables_needed(stages: [Stage]) -> Set<Size> {
  var tables = Set<Size>()
  for stage in stages {
    if stage is :flat(query) and not query.is_impossible() { tables.extend(query.select.tables) }
  }

  tables
}

// Returns the rows of the last stage. The schema has `table_count` tables.
//
// A stage is copied into those above it, so that their conditions can narrow it. But copies can
// double with each layer, so one of more than `max_copied` tables is run by itself, and its rows
// are stored as a new table.
pub fn evaluate_stages(
  stages: [Stage],
  take database: List<Row>,
  table_count: Size,
  steps: Size,
  max_copied: Size = 32,
) -> Rows {
  require not stages.is_empty()

  var forms = List<Select>()
  for at, stage in stages {
    whole = match stage {
      :flat(query) => query
      :layered(layer, sources) => Query(flatten(layer, sources.map(source => forms[source])))
    }

    form = reduce_without_keys(whole, steps)
    if form.select.tables.size > max_copied and at < stages.size - 1 {
      forms.push(store_answer(form, table_count + at, edit database))
    } else {
      forms.push(form.select)
    }
  }

  evaluate(Query(forms[forms.size - 1]), database)
}

// Adds the query's rows as this new table, and returns the query for all of it.
fn store_answer(query: Query, table: Size, edit database: List<Row>) -> Select {
  rows = evaluate(query, database)
  for values in take rows { database.push(Row { table, values }) }
  outputs =
    List.filled_by(query.select.outputs.size, column => Term.cell(Cell { source: 0, column }))
  Select { tables: [table], outputs, conditions: [] }
}
