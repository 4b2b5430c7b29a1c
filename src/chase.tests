import random
import ./samples { filed, model_obeys, random_keyed_query, random_keyed_tables, shop_tables }
import ./schema { check_fit }
import ./search { default_steps }
import ./select { Row }

// Returns the closed chase of a SELECT, and the table of each of its rows.
fn closed(tables: Str, select: Str) -> (Chase, List<Text>) {
  catalog = filed(tables, [select])
  var chase = Chase(catalog.entry("q0").written.query, catalog.tables)
  var budget = Budget(default_steps)
  chase.close(2, catalog.tables, edit budget)
  names = chase.rows_where(_ => true).map(row => catalog.tables[chase.rows[row].table].name)
  (chase, names)
}

test "only a foreign key that can't be null promises a row, and only if there's none" {
  expect closed(shop_tables, "SELECT id FROM orders").1 == ["orders", "customers", "regions"]
  expect closed(shop_tables, "SELECT s.id FROM staff s WHERE boss = 7").1 == ["staff", "staff"]
  expect closed(shop_tables, "SELECT s.id FROM staff s WHERE boss = id").0.adds_nothing()
}

test "one merge leads to another, and may leave no row" {
  select = """
    SELECT a.id FROM regions x, regions y, customers a, customers b
    WHERE a.email = b.email AND x.id = a.region AND y.id = b.region
    """

  expect closed(shop_tables, select).1 == ["regions", "customers"]
  expect closed(shop_tables, "{select} AND x.name = 'N' AND y.name = 'S'").0.is_impossible
}

test "two promised rows may be one, which says more of the query's own" {
  tables = """
    CREATE TABLE parts (id INT PRIMARY KEY, maker INT, UNIQUE (id, maker));
    CREATE TABLE lines (part INT, maker INT, FOREIGN KEY (part, maker) REFERENCES parts (id, maker));
    """

  select = "SELECT 1 FROM lines a, lines b WHERE a.part = b.part AND a.maker = 1"
  expect closed(tables, "{select} AND b.maker = 2").0.is_impossible
  expect closed(tables, "{select} AND b.maker IS NOT NULL").1 == ["lines", "lines", "parts"]
}

test "promised rows share their parents, so they don't double with each table" {
  tables = List.filled_by(30, at => {
    reference = if at == 0 { "" } else { "REFERENCES t{at - 1}" }
    "CREATE TABLE t{at} (id INT PRIMARY KEY, a INT NOT NULL {reference}, b INT NOT NULL {reference});"
  })

  (chase, names) = closed(tables.join(""), "SELECT id FROM t29")
  expect chase.is_closed and names.size == 31
}

test "a circle is closed, even if no two rows can share a parent" {
  table =
    "CREATE TABLE t (id INT PRIMARY KEY, next INT NOT NULL {each("", "UNIQUE")} REFERENCES t);"
  (chase, names) = closed(table, "SELECT id FROM t")
  expect chase.is_closed and names.size == 2
}

// Each class is a number of its own, and the other cells are null.
fn database_of(query: Query) -> List<Row> {
  List.filled_by(query.select.tables.size, source => Row {
    table: query.select.tables[source],
    values: List.filled_by(3, column => match query.class_of(:cell(Cell { source, column })) {
      none => Value.null
      some(:constant(constant)) => constant
      some(:cell(cell)) => :number("{10 + 3 * cell.source + cell.column}")
    }),
  })
}

test "a closed chase obeys the keys, and without circles every chase can be closed" (
  seed: Int,
  may_circle: Bool,
) {
  var rng = random.new(seed)
  tables = random_keyed_tables(edit rng, may_circle)
  for _ in 0..5 {
    query = random_keyed_query(edit rng, tables, 1)
    var chase = Chase(query, tables), budget = Budget(default_steps)
    chase.close(2, tables, edit budget)
    if chase.is_impossible {
      expect chase.evidence([])
        .holds(Select { tables: [], outputs: [:constant(:null)], conditions: [] }, query, tables)
    } else if chase.is_closed or not may_circle {
      database = database_of(chase.query_on(chase.rows_where(_ => true), tables))
      expect chase.is_closed and check_fit(database, tables) and model_obeys(database, tables)
    }
  }
}
