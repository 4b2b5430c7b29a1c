// What the tests of several modules share: tables, queries and databases, fixed or drawn, as values
// or as SQL; slow models of what a query gives and of when keys are obeyed; and ways to fill a
// catalog.
import random
import ./batch { Script }
import ./catalog { Addition, Catalog }
import ./intake { add_scripts }
import ./query { Query }
import ./schema { Column, ForeignKey, Table, UniqueKey }
import ./search { default_steps }
import ./select { Cell, Equality, Row, Select, Term }
import ./syntax
import ./tokens { split_statements }
import ./value { Value }

// Two tables without keys, each with two columns of numbers. The queries and databases from here to
// `random_database` are on these.
pub fn sample_tables() -> List<Table> {
  columns = [Column { name: "a", kind: :number }, Column { name: "b", kind: :number }]
  [Table { name: "r", columns }, Table { name: "s", columns }]
}

pub fn cell(source: Size, column: Size) -> Term { :cell(Cell { source, column }) }
pub fn number(n: Int) -> Term { :constant(:number("{n}")) }

pub fn query_of(tables: [Size], outputs: [Term], conditions: [(Term, Term)]) -> Query {
  Query(Select {
    tables: copy tables,
    outputs: copy outputs,
    conditions: conditions.map(((left, right)) => Equality { left, right }),
  })
}

// Gives the start of each path of this many edges, where a row of table 0 is an edge.
pub fn path(edges: Size) -> Query {
  joins = List.filled_by(edges - 1, edge => (cell(edge, 1), cell(edge + 1, 0)))
  query_of(List.filled(edges, Size(0)), [cell(0, 0)], joins)
}

// Asks whether some nodes all have edges to each other. Fitting a larger clique into a smaller one
// takes the search exponential time to rule out.
pub fn clique(nodes: Size) -> Query {
  var conditions = List<(Term, Term)>(), first_use = Map<Size, Term>(), edges = 0
  for ends in all_lists(2, nodes).filter(pair => pair[0] != pair[1]) {
    for column, node in ends {
      conditions.push((cell(edges, column), first_use.get_or_insert(node, cell(edges, column))))
    }

    edges += 1
  }

  query_of(List.filled(edges, Size(0)), [], conditions)
}

fn random_term(edit rng: random.Rng, sources: Size, columns: Size = 2) -> Term {
  match rng.below(40) {
    0 => :constant(:null)
    1..=4 => number(rng.below(2))
    else => cell(rng.below(sources), rng.below(columns))
  }
}

pub fn random_query(edit rng: random.Rng, outputs: Size) -> Query {
  sources = 1 + rng.below(4)
  query_of(
    List.filled_by(sources, _ => Size(if rng.below(4) == 0 { 1 } else { 0 })),
    List.filled_by(outputs, _ => random_term(edit rng, sources)),
    List.filled_by(
      rng.below(5),
      _ => (random_term(edit rng, sources), random_term(edit rng, sources)),
    ),
  )
}

pub fn random_database(edit rng: random.Rng) -> List<Row> {
  values: List<Value> = [:null, :number("0"), :number("1"), :number("2")]
  List.filled_by(rng.below(7), _ => Row {
    table: rng.below(2),
    values: List.filled_by(2, _ => values[rng.below(values.size)]),
  })
}

// Every list of `size` numbers that are each less than `limit`.
pub fn all_lists(size: Size, limit: Size) -> List<List<Size>> {
  if size == 0 { return [[]] }
  all_lists(size - 1, limit).flat_map(start => List.filled_by(limit, last => start + [Size(last)]))
}

fn model_value(term: Term, rows: [Row]) -> Value {
  match term {
    :constant(constant) => constant
    :cell(at) => rows[at.source].values[at.column]
  }
}

// Tries every combination of rows, as SQL's definition does.
pub fn model_answer(select: Select, database: [Row]) -> Set<List<Value>> {
  var answer = Set<List<Value>>()
  for picks in all_lists(select.tables.size, database.size) {
    rows = picks.map(pick => database[pick])
    is_match = rows.map(row => row.table) == select.tables and select.conditions.all(condition => {
      left = model_value(condition.left, rows)
      left != :null and left == model_value(condition.right, rows)
    })

    if is_match {
      answer.add(select.outputs.map(output => model_value(output, rows)))
    }
  }

  answer
}

// Two tables with both kinds of column, and one that can't be null.
pub const typed_tables = """
  CREATE TABLE r (a INT NOT NULL, b INT, c TEXT);
  CREATE TABLE s (a INT, b INT, c TEXT NOT NULL);
  """

// The same with keys, one of which is part of another.
pub const keyed_tables = """
  CREATE TABLE r (a INT PRIMARY KEY, b INT REFERENCES r, c TEXT, UNIQUE (a, c));
  CREATE TABLE s (a INT, b INT UNIQUE, c TEXT NOT NULL, FOREIGN KEY (a, c) REFERENCES r (a, c));
  """

// Returns a SELECT from some of these names. It has the columns a, b and c, as `typed_tables` do,
// so it can be a source in its turn. Its constants are the first that a counterexample makes up.
pub fn random_sql(edit rng: random.Rng, names: [Text]) -> Text {
  sources = List.filled_by(1 + rng.below(3), at => "{names[rng.below(names.size)]} t{at}")
  conditions = List.filled_by(rng.below(4), _ => {
    is_text = rng.below(3) == 0
    left = random_operand(edit rng, sources.size, is_text)
    "{left} = {random_operand(edit rng, sources.size, is_text)}"
  })

  b = if rng.below(3) == 0 { random_operand(edit rng, sources.size, false) } else { "t0.b" }
  filter = if conditions.is_empty() { "" } else { " WHERE {conditions.join(" AND ")}" }
  "SELECT t0.a, {b} AS b, t0.c FROM {sources.join(", ")}{filter}"
}

fn random_operand(edit rng: random.Rng, sources: Size, is_text: Bool) -> Text {
  match rng.below(40) {
    0 => "NULL"
    1..=5 => if is_text { "'t{1 + rng.below(3)}'" } else { "{1 + rng.below(3)}" }
    else => "t{rng.below(sources)}.{if is_text { "c" } else { ["a", "b"][rng.below(2)] }}"
  }
}

const keyed_table_count = 3

// Some of a keyed table's three columns, in any order.
fn random_columns(edit rng: random.Rng, count: Size) -> List<Size> {
  var columns: List<Size> = [0, 1, 2]
  rng.shuffle(edit columns)
  columns[..count]
}

// Three tables of three numbers, whose keys may overlap in any way. Without circles, a table refers
// only to earlier ones.
pub fn random_keyed_tables(edit rng: random.Rng, may_circle: Bool = true) -> List<Table> {
  var tables = List.filled_by(keyed_table_count, at => Table {
    name: "t{at}",
    columns: ["a", "b", "c"].map(name => Column {
      name,
      kind: :number,
      is_required: rng.below(2) == 0,
    }),
    unique_keys: List.filled_by(1 + rng.below(2), _ => UniqueKey {
      columns: random_columns(edit rng, 1 + rng.below(3) / 2),
    }),
  })

  for child in (if may_circle { 0 } else { 1 })..keyed_table_count {
    for _ in 0..rng.below(3) {
      parent = rng.below(if may_circle { keyed_table_count } else { child })
      parent_columns =
        tables[parent].unique_keys[rng.below(tables[parent].unique_keys.size)].columns
      columns = random_columns(edit rng, parent_columns.size)
      tables[child].foreign_keys.push(ForeignKey { columns, parent, parent_columns })
    }
  }

  tables
}

// These fit their tables, but may break keys.
pub fn random_rows(edit rng: random.Rng, tables: [Table], count: Size) -> List<Row> {
  List.filled_by(count, _ => {
    table = rng.below(tables.size)
    values = tables[table].columns.map(column => {
      if not column.is_required and rng.below(4) == 0 {
        Value.null
      } else {
        :number("{rng.below(3)}")
      }
    })

    Row { table, values }
  })
}

// How many rows of a table have these values in these columns.
fn model_count(database: [Row], table: Size, columns: [Size], values: [Value]) -> Int {
  database.count(row => row.table == table and columns.map(at => row.values[at]) == values)
}

fn model_row_obeys(row: Row, database: [Row], tables: [Table]) -> Bool {
  tables[row.table].unique_keys.all(key => {
    values = key.columns.map(at => row.values[at])
    values.has(:null) or model_count(database, row.table, key.columns, values) == 1
  })
    and tables[row.table].foreign_keys.all(key => {
      values = key.columns.map(at => row.values[at])
      values.has(:null) or model_count(database, key.parent, key.parent_columns, values) > 0
    })
}

pub fn model_obeys(database: [Row], tables: [Table]) -> Bool {
  database.all(row => model_row_obeys(row, database, tables))
}

// Takes out rows until the rest obey the keys.
pub fn random_obeying_rows(edit rng: random.Rng, tables: [Table]) -> List<Row> {
  var database = random_rows(edit rng, tables, 4 + rng.below(8))
  while database.find_where(row => not model_row_obeys(row, database, tables)) is some(at) {
    _ = database.remove(at)
  }

  database
}

// As in a filed query, each NOT NULL column is a condition. Many of the joins follow a key.
pub fn random_keyed_query(edit rng: random.Rng, tables: [Table], outputs: Size) -> Query {
  var sources: List<Size> = [rng.below(tables.size)], conditions = List<(Term, Term)>()
  for added in 1..1 + rng.below(3) {
    earlier = rng.below(added)
    table = tables[sources[earlier]]
    choice = rng.below(4)
    if choice < 2 and not table.foreign_keys.is_empty() {
      key = table.foreign_keys[rng.below(table.foreign_keys.size)]
      sources.push(key.parent)
      for at, column in key.columns {
        conditions.push((cell(earlier, column), cell(added, key.parent_columns[at])))
      }
    } else if choice == 2 {
      sources.push(sources[earlier])
      for column in table.unique_keys[rng.below(table.unique_keys.size)].columns {
        conditions.push((cell(earlier, column), cell(added, column)))
      }
    } else {
      sources.push(rng.below(tables.size))
    }
  }

  for _ in 0..rng.below(3) {
    conditions.push(
      (random_term(edit rng, sources.size, 3), random_term(edit rng, sources.size, 3))
    )
  }

  for source, table in sources {
    for at, column in tables[table].columns {
      if column.is_required { conditions.push((cell(source, at), cell(source, at))) }
    }
  }

  query_of(
    sources,
    List.filled_by(outputs, _ => random_term(edit rng, sources.size, 3)),
    conditions,
  )
}

// An order has a customer, and may have a taker, who's one of the staff. Each table's first column
// is its primary key.
pub const shop_tables = """
  CREATE TABLE regions (id INT PRIMARY KEY, name TEXT);
  CREATE TABLE customers (id INT PRIMARY KEY, region INT NOT NULL REFERENCES regions, email TEXT UNIQUE);
  CREATE TABLE staff (id INT PRIMARY KEY, boss INT REFERENCES staff, name TEXT);
  CREATE TABLE orders (id INT PRIMARY KEY, customer INT NOT NULL REFERENCES customers, taker INT REFERENCES staff);
  """

// Files the tables, and each SELECT as q0, q1 and so on.
pub fn filed(tables: Str, selects: [Text], steps: Size = default_steps) -> Catalog {
  views = List.filled_by(selects.size, at => "CREATE VIEW q{at} AS {selects[at]};")
  var catalog = Catalog()
  script = Script { file: "sample", sql: "{tables} {views.join("")}" }
  expect add_scripts(edit catalog, [script], steps).refusals.is_empty()
  catalog
}

// Gives each statement straight to the catalog, in order and without intake's rules, and fails at
// the first that's refused. A query is filed with the text `filed_as`, if there is one, as an
// earlier version might have filed it.
pub fn add_sql(
  edit catalog: Catalog,
  sql: Str,
  steps: Size = default_steps,
  filed_as: Str? = none,
) -> List<Addition> {
  additions = split_statements(sql).map(statement => match syntax.parse(statement) {
    :table(table, keys) => {
      expect keys.is_empty()  // Only intake can give a table its keys.
      catalog.add_table(table)
    }
    :query(name, select) => catalog.add_query(name, select, filed_as else statement.text, steps)
  })

  catalog.settle()
  additions
}
