// A query with the names that people know its parts by, and its SQL.
import ./parser { name_sql }
import ./query { Query }
import ./schema { Column, Table, fits }
import ./select { Cell, Equality, Row, Select, Term, gives, yields }
import ./value { Kind, Value }

// `aliases` names each source, and `labels` each output.
pub data NamedQuery { query: Query, aliases: List<Text>, labels: List<Text> }

// It has the table's column names, and gives just its rows on any database that fits the tables.
pub spec fn NamedQuery.is_table(self, table: Int, tables: [Table]) -> Bool {
  0 <= table < tables.size
    and @labels.size == tables[table].columns.size
    and (every at, column in tables[table].columns { @labels[at] == column.name })
    and every database: List<Row> {
      every values: List<Value> {
        if fits(database, tables) {
          gives(@query.select, database, values)
            == any row in database { row.table == table and row.values == values }
        }
      }
    }
}

// Returns the query for all of a table. Its NOT NULL columns become conditions, so apart from the
// keys, a comparison needs nothing else of the schema.
pub fn whole_table(table: Size, tables: [Table]) -> NamedQuery {
  require table < tables.size
  claim result.is_table(table, tables)

  columns = tables[table].columns
  outputs = List.filled_by(columns.size, column => Term.cell(Cell { source: 0, column }))
  var conditions = List<Equality>()
  for at, column in columns {
    if column.is_required {
      conditions.push(Equality { left: outputs[at], right: outputs[at] })
    }
  }

  select = Select { tables: [table], outputs, conditions }
  prove every database: List<Row> {
    every pick, row in database {
      if fits(database, tables) and row.table == table and pick <= 1 << 56 {
        yields(select, database, [pick], row.values)
      }
    }
  }

  prove every database: List<Row> {
    every values: List<Value> {
      every picks: List<Size> {
        if fits(database, tables) and yields(select, database, picks, values) {
          database[picks[0]].values == values
        }
      }
    }
  }

  NamedQuery {
    query: Query(select),
    aliases: [tables[table].name],
    labels: columns.map(column => column.name),
  }
}

// Returns none for an output that's always null.
pub fn NamedQuery.kind_of(self, output: Size, tables: [Table]) -> Kind? {
  match @query.select.outputs[output] {
    :constant(constant) => constant.kind()
    :cell(cell) => column_of(cell, @query.select, tables).kind
  }
}

fn column_of(cell: Cell, select: Select, tables: [Table]) -> read Column {
  tables[select.tables[cell.source]].columns[cell.column]
}

pub fn NamedQuery.sql(self, tables: [Table]) -> Text {
  select = @query.select
  items = List.filled_by(select.outputs.size, at => @item_sql(at, tables))
  sources = List.filled_by(select.tables.size, source => @source_sql(source, tables))
  conditions = select.conditions.filter_map(condition => @condition_sql(condition, tables))

  var sql = "SELECT DISTINCT {items.join(", ")}"
  if not sources.is_empty() { sql.add(" FROM {sources.join(", ")}") }
  if not conditions.is_empty() { sql.add(" WHERE {conditions.join(" AND ")}") }
  sql
}

pub fn NamedQuery.source_sql(self, source: Size, tables: [Table]) -> Text {
  (name, alias) = (tables[@query.select.tables[source]].name, @aliases[source])
  if name == alias { name_sql(name) } else { "{name_sql(name)} AS {name_sql(alias)}" }
}

fn NamedQuery.item_sql(self, at: Size, tables: [Table]) -> Text {
  (output, label) = (@query.select.outputs[at], @labels[at])
  is_own_name = output is :cell(cell) and column_of(cell, @query.select, tables).name == label
  if is_own_name {
    @term_sql(output, tables)
  } else {
    "{@term_sql(output, tables)} AS {name_sql(label)}"
  }
}

// Returns none for a condition that the schema already states.
fn NamedQuery.condition_sql(self, condition: Equality, tables: [Table]) -> Text? {
  left = @term_sql(condition.left, tables)
  if condition.left != condition.right { return "{left} = {@term_sql(condition.right, tables)}" }
  if condition.left is :cell(cell) and column_of(cell, @query.select, tables).is_required {
    return none
  }

  "{left} IS NOT NULL"
}

fn NamedQuery.term_sql(self, term: Term, tables: [Table]) -> Text {
  match term {
    :constant(constant) => constant.sql()
    :cell(cell) => {
      "{name_sql(@aliases[cell.source])}.{name_sql(column_of(cell, @query.select, tables).name)}"
    }
  }
}
