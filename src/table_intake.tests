import ./intake { Script, add_scripts }
import ./search { default_steps }

// Adds files named 1, 2 and so on, and returns the refusals.
fn refusals_of(edit catalog: Catalog, files: [Text]) -> List<Text> {
  scripts = List.filled_by(files.size, at => Script { file: "{at + 1}", sql: files[at] })
  add_scripts(edit catalog, scripts, default_steps).refusals
}

// Writes each table with its keys, as in `b (id) (x)->a`.
fn keys_in(catalog: Catalog) -> List<Text> {
  lines = catalog.tables.map(table => {
    unique = table.unique_keys.map(key => table.columns_sql(key.columns))
    foreign = table.foreign_keys.map(
      key => "{table.columns_sql(key.columns)}->{catalog.tables[key.parent].name}"
    )

    ([copy table.name] + unique + foreign).join(" ")
  })

  lines.sorted()
}

const circle = """
  CREATE TABLE a (id INT PRIMARY KEY, x INT REFERENCES b, y INT REFERENCES c);
  CREATE TABLE b (id INT PRIMARY KEY, x INT NOT NULL REFERENCES A);
  """

test "parents may come later, in another file or in a circle" {
  var catalog = Catalog()
  files: List<Text> = [circle, "CREATE TABLE c (id INT PRIMARY KEY, x INT REFERENCES c)"]
  for _ in 0..2 {
    expect refusals_of(edit catalog, files).is_empty()
    expect keys_in(catalog) == ["a (id) (x)->b (y)->c", "b (id) (x)->a", "c (id) (x)->c"]
  }
}

table Parent | sql: Str                               | reason: Str {
  missing    | ""                                     | "there's no table named c"
  keyless    | "CREATE TABLE c (id INT)"              | "c has no primary key"
  query      | "CREATE VIEW c AS SELECT 1"            | "c is a query, and not a table"
  unreadable | "CREATE TABLE c (id BLOB PRIMARY KEY)" | "it refers to c, which was refused"
  bad_key    | "CREATE TABLE c (id INT PRIMARY KEY, UNIQUE (z))" | "it refers to c, which was refused"
  changed    | "CREATE TABLE c (id INT PRIMARY KEY); ALTER TABLE c ADD z INT" | "it refers to c, which was refused"
}

test "a bad parent refuses the whole circle, and its queries" {
  var catalog = Catalog()
  parent = each(Parent.all)
  refusals = refusals_of(edit catalog, ["{circle}\nCREATE VIEW v AS SELECT id FROM b", parent.sql])
  expect refusals.filter(line => line.starts_with("1:")) == [
    "1:1: a was refused: {parent.reason}",
    "1:2: b was refused: it refers to A, which was refused",
    "1:3: v was refused: it selects from b, which was refused",
  ]

  expect catalog.tables.all(table => table.name == "c")
}

test "a parent is its own file's, or else every file's, or else the catalog's" {
  var catalog = Catalog()
  parent = "CREATE TABLE p (id INT PRIMARY KEY);"
  expect refusals_of(edit catalog, [
    "{parent} CREATE TABLE a (x INT REFERENCES p)",
    "CREATE TABLE p (id INT UNIQUE); CREATE TABLE b (x INT REFERENCES p)",
    "CREATE TABLE c (x INT REFERENCES p)",
  ])
    == [
      "2:1: p was refused: a table of that name has other keys",
      "2:1: b was refused: it refers to p, which was refused",
      "3:1: c was refused: it refers to p, which was refused",
    ]

  expect refusals_of(edit catalog, ["CREATE TABLE c (x INT REFERENCES p)"]).is_empty()
  expect refusals_of(edit catalog, ["CREATE TABLE d (x INT REFERENCES p); ALTER TABLE p DROP id"])
    .has("1:1: d was refused: it refers to p, which was refused")
  expect keys_in(catalog) == ["a (x)->p", "c (x)->p", "p (id)"]
}

test "a parent that's filed early is counted once, and its queries keep their turns" {
  sql = """
    CREATE TABLE child (x INT REFERENCES parent);
    CREATE VIEW early AS SELECT id FROM parent;
    CREATE TABLE parent (id INT PRIMARY KEY);
    CREATE TABLE parent (id INT NOT NULL, PRIMARY KEY (id));
    CREATE VIEW late AS SELECT id FROM parent;
    """

  var catalog = Catalog()
  summary = add_scripts(edit catalog, [Script { file: "1", sql }], default_steps)
  expect summary == intake.Summary { tables: 2, queries: 2, already_there: 1 }
  expect catalog.members().values() == [["late", "early"]]
}

test "a query that comes first keeps its name from a table with keys" {
  var catalog = Catalog()
  expect refusals_of(edit catalog, [
    "CREATE VIEW p AS SELECT 1",
    "CREATE TABLE p (id INT PRIMARY KEY); CREATE TABLE a (x INT REFERENCES p)",
  ])
    == [
      "2:1: p was refused: a query has that name",
      "2:1: a was refused: it refers to p, which was refused",
    ]
}
