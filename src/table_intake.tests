import random
import ./batch { Script }
import ./intake { add_scripts }
import ./search { default_steps }

// Adds files named 1, 2 and so on, and returns the refusals.
fn refusals_of(edit catalog: Catalog, files: [Text]) -> List<Text> {
  scripts = List.filled_by(files.size, at => Script { file: "{at + 1}", sql: files[at] })
  add_scripts(edit catalog, scripts, default_steps).refusals
}

// Writes each table with its keys, as in `b (id) (x)->a`.
fn keys_in(catalog: Catalog) -> List<Text> {
  lines = catalog.tables.map(table => {
    unique = table.unique_keys.map(key => table.columns_sql(key.columns))
    foreign = table.foreign_keys.map(
      key => "{table.columns_sql(key.columns)}->{catalog.tables[key.parent].name}"
    )

    ([copy table.name] + unique + foreign).join(" ")
  })

  lines.sorted()
}

const circle = """
  CREATE TABLE a (id INT PRIMARY KEY, x INT REFERENCES b, y INT REFERENCES c);
  CREATE TABLE b (id INT PRIMARY KEY, x INT NOT NULL REFERENCES A);
  """

test "parents may come later, in another file or in a circle" {
  var catalog = Catalog()
  files: List<Text> = [circle, "CREATE TABLE c (id INT PRIMARY KEY, x INT REFERENCES c)"]
  for _ in 0..2 {
    expect refusals_of(edit catalog, files).is_empty()
    expect keys_in(catalog) == ["a (id) (x)->b (y)->c", "b (id) (x)->a", "c (id) (x)->c"]
  }
}

table Parent | sql: Str                               | reason: Str {
  missing    | ""                                     | "there's no table named c"
  keyless    | "CREATE TABLE c (id INT)"              | "c has no primary key"
  query      | "CREATE VIEW c AS SELECT 1"            | "c is a query, and not a table"
  unreadable | "CREATE TABLE c (id BLOB PRIMARY KEY)" | "it refers to c, which was refused"
  bad_key    | "CREATE TABLE c (id INT PRIMARY KEY, UNIQUE (z))" | "it refers to c, which was refused"
  changed    | "CREATE TABLE c (id INT PRIMARY KEY); ALTER TABLE c ADD z INT" | "it refers to c, which was refused"
}

test "a bad parent refuses the whole circle, and its queries" {
  var catalog = Catalog()
  parent = each(Parent.all)
  refusals = refusals_of(edit catalog, ["{circle}\nCREATE VIEW v AS SELECT id FROM b", parent.sql])
  expect refusals.filter(line => line.starts_with("1:")) == [
    "1:1: a was refused: {parent.reason}",
    "1:2: b was refused: it refers to A, which was refused",
    "1:3: v was refused: it selects from b, which was refused",
  ]

  expect catalog.tables.all(table => table.name == "c")
}

test "a parent is its own file's, or else every file's, or else the catalog's" {
  var catalog = Catalog()
  parent = "CREATE TABLE p (id INT PRIMARY KEY);"
  expect refusals_of(edit catalog, [
    "{parent} CREATE TABLE a (x INT REFERENCES p)",
    "CREATE TABLE p (id INT UNIQUE); CREATE TABLE b (x INT REFERENCES p)",
    "CREATE TABLE c (x INT REFERENCES p)",
  ])
    == [
      "2:1: p was refused: a table of that name has other keys",
      "2:1: b was refused: it refers to p, which was refused",
      "3:1: c was refused: it refers to p, which was refused",
    ]

  expect refusals_of(edit catalog, ["CREATE TABLE c (x INT REFERENCES p)"]).is_empty()
  expect refusals_of(edit catalog, ["CREATE TABLE d (x INT REFERENCES p); ALTER TABLE p DROP id"])
    .has("1:1: d was refused: it refers to p, which was refused")
  expect keys_in(catalog) == ["a (x)->p", "c (x)->p", "p (id)"]
}

test "a parent that's filed early is counted once, and its queries keep their turns" {
  sql = """
    CREATE TABLE child (x INT REFERENCES parent);
    CREATE VIEW early AS SELECT id FROM parent;
    CREATE TABLE parent (id INT PRIMARY KEY);
    CREATE TABLE parent (id INT NOT NULL, PRIMARY KEY (id));
    CREATE VIEW late AS SELECT id FROM parent;
    """

  var catalog = Catalog()
  summary = add_scripts(edit catalog, [Script { file: "1", sql }], default_steps)
  expect summary == intake.Summary { tables: 2, queries: 2, already_there: 1 }
  expect catalog.members().values() == [["late", "early"]]
}

test "a query that comes first keeps its name from a table with keys" {
  var catalog = Catalog()
  expect refusals_of(edit catalog, [
    "CREATE VIEW p AS SELECT 1",
    "CREATE TABLE p (id INT PRIMARY KEY); CREATE TABLE a (x INT REFERENCES p)",
  ])
    == [
      "2:1: p was refused: a query has that name",
      "2:1: a was refused: it refers to p, which was refused",
    ]
}

test "ALTERs give their keys in any order, and can be repeated" (seed: Int) {
  var statements: List<Text> = [
    "CREATE TABLE a (id INT, x INT);",
    "CREATE TABLE Only (id INT, x INT REFERENCES a);",
    "ALTER TABLE ONLY a ADD CONSTRAINT k PRIMARY KEY (id);",
    "ALTER TABLE Only ADD UNIQUE (id);",
    "alter table A add foreign key (x) references [only] (id) on delete cascade;",
  ]

  var rng = random.new(seed), catalog = Catalog()
  rng.shuffle(edit statements)
  split = rng.below(statements.size)
  files = [statements[..split].join(""), statements[split..].join("")]
  for _ in 0..2 { expect refusals_of(edit catalog, files).is_empty() }
  expect refusals_of(edit catalog, statements.filter(sql => not sql.starts_with("CREATE")))
    .is_empty()
  expect keys_in(catalog) == ["Only (id) (x)->a", "a (id) (x)->Only"]
}

table BadAlter | sql: Str                                       | reason: Str {
  no_table     | "b ADD UNIQUE (x)"                             | "there's no table named b"
  query        | "v ADD UNIQUE (x)"                             | "v is a query, and not a table"
  no_column    | "a ADD UNIQUE (z)"                             | "a has no column z"
  second_key   | "a ADD PRIMARY KEY (x)"                        | "a would have two primary keys"
  no_parent    | "a ADD FOREIGN KEY (x) REFERENCES b"           | "there's no table named b"
  no_key       | "a ADD FOREIGN KEY (id) REFERENCES a (x)"      | "a has no key (x)"
  not_valid    | "a ADD FOREIGN KEY (x) REFERENCES a NOT VALID" | "expected CREATE, but found ALTER"
  qualified    | "archive.a ADD UNIQUE (x)"                     | "expected CREATE, but found ALTER"
  conditional  | "IF EXISTS a ADD UNIQUE (x)"                   | "expected CREATE, but found ALTER"
}

test "a refused ALTER gives no key, and holds nothing back" {
  var catalog = Catalog()
  alter = each(BadAlter.all)
  sql = "CREATE TABLE a (id INT PRIMARY KEY, x INT); CREATE VIEW v AS SELECT x FROM a"
  for _ in 0..2 {
    expect refusals_of(edit catalog, ["ALTER TABLE {alter.sql}", sql])
      == ["1:1: a statement was refused: {alter.reason}"]
    expect keys_in(catalog) == ["a (id)"] and catalog.entries.size == 1
  }
}

test "an ALTER is refused with any definition that it stands for, and takes its key along" {
  var catalog = Catalog()
  for _ in 0..2 {
    expect refusals_of(edit catalog, [
      "CREATE TABLE a (id INT); CREATE TABLE b (x INT REFERENCES a)",
      "CREATE TABLE a (id INT, more INT)",
      "ALTER TABLE a ADD PRIMARY KEY (id)",
    ]).sorted()
      == [
        "1:1: b was refused: a has no primary key",
        "2:1: a was refused: a table of that name has other columns",
        "3:1: a statement was refused: it refers to a, which was refused",
      ]

    expect keys_in(catalog) == ["a"]
  }
}

test "a filed table's keys never change" {
  var catalog = Catalog()
  table = "CREATE TABLE a (id INT, x INT UNIQUE);"
  _ = refusals_of(edit catalog, [table])
  alter = "ALTER TABLE a ADD {each("PRIMARY KEY (x)", "UNIQUE (id)", "FOREIGN KEY (id) REFERENCES a (x)")};"
  expect refusals_of(edit catalog, [alter, "CREATE VIEW v AS SELECT x FROM a"])
    == ["1:1: a statement was refused: it would change the keys of a"]
  expect refusals_of(edit catalog, [table, alter]) == [
    "1:1: a was refused: a table of that name has other keys",
    "2:1: a statement was refused: it refers to a, which was refused",
  ]

  expect keys_in(catalog) == ["a (x)"] and not catalog.tables[0].columns[1].is_required
}

// A CREATE or an ALTER on one of three tables, which often disagrees with the others.
fn random_statement(edit rng: random.Rng) -> Text {
  name = "t{rng.below(3)}"
  key = match rng.below(8) {
    0..=2 => Text("PRIMARY KEY (id)")
    3 => "{["PRIMARY KEY", "UNIQUE"][rng.below(2)]} ({["x", "z"][rng.below(2)]})"
    else => "FOREIGN KEY (x) REFERENCES t{rng.below(3)}"
  }

  match rng.below(12) {
    0 => "CREATE VIEW {name} AS SELECT 1;"
    1 => "ALTER TABLE {name} DROP x;"
    2..=5 => "ALTER TABLE {name} ADD {key};"
    6 => "CREATE TABLE {name} (id INT, x INT);"
    else => "CREATE TABLE {name} (id INT PRIMARY KEY, x INT, {key});"
  }
}

// Returns a key as `keys_in` writes it.
fn key_in(statement: Str) -> Text? {
  if statement.cut_text("REFERENCES ").1 is some(rest) { return "(x)->{rest[..2]}" }
  ["(x)", "(z)", "(id)"].first_where(columns => statement.contains(columns))
}

test "a table is filed with just the keys that accepted statements give it" (seed: Int) {
  var rng = random.new(seed), catalog = Catalog()
  for _ in 0..3 {
    files = List.filled_by(2, _ => List.filled_by(rng.below(5), _ => random_statement(edit rng)))
    before = copy catalog.tables
    refusals = refusals_of(edit catalog, files.map(lines => lines.join("\n")))
    expect catalog.tables[..before.size] == before

    var given = Map<Text, Set<Text>>()
    for file, lines in files {
      for line, sql in lines {
        if refusals.any(refusal => refusal.starts_with("{file + 1}:{line + 1}:")) { continue }
        edit keys = given.get_or_insert(sql.words().list()[2], Set())
        if sql.contains("INT PRIMARY KEY") { keys.add("(id)") }
        if key_in(sql) is some(key) { keys.add(key) }
      }
    }

    for line in keys_in(catalog) {
      words = line.words().map(word => Text(word))
      (keys, wanted) = (Set.of(words[1..]), given.get(words[0]) else Set())
      expect keys.has_all(wanted)
        and (before.any(table => table.name == words[0]) or keys == wanted)
    }

    for table in catalog.tables {
      for key in table.foreign_keys {
        expect catalog.tables[key.parent].unique_keys.any(
          other => other.is_primary and other.columns == key.parent_columns
        )
      }
    }
  }
}
