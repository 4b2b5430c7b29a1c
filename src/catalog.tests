import random
import ./batch { Script }
import ./intake { add_scripts }
import ./samples { add_sql, filed, keyed_tables, random_sql, typed_tables }
import ./search { default_steps }

const office = """
  CREATE TABLE staff (id INT NOT NULL, name TEXT, boss INT);
  CREATE VIEW names AS SELECT name FROM staff;
  CREATE VIEW by_id AS SELECT b.name FROM staff a JOIN staff b ON a.id = b.id;
  CREATE VIEW by_boss AS SELECT b.name FROM staff a JOIN staff b ON a.boss = b.boss;
  """

test "a self-join is a copy in disguise only if its column can't be null" {
  var catalog = Catalog()
  expect add_sql(edit catalog, office) == [:new_table, :new_query, :new_query, :new_query]
  expect catalog.members().values() == [["names", "by_id"], ["by_boss"]] and catalog.check()
  expect catalog.entry("BY_BOSS").reduced().sql(catalog.tables)
    == "SELECT DISTINCT b.name FROM staff AS b WHERE b.boss IS NOT NULL"
}

test "a name keeps its first meaning" {
  var catalog = Catalog()
  _ = add_sql(edit catalog, office)
  expect add_sql(edit catalog, office).all(addition => addition == :already_there)

  clash = each(
    "CREATE TABLE Staff (id INT)",
    "CREATE TABLE staff (id INT, name TEXT, boss INT)",
    "CREATE TABLE staff (id INT NOT NULL, name TEXT, boss TEXT)",
    "CREATE TABLE staff (id INT NOT NULL, name TEXT, chief INT)",
    "CREATE TABLE names (id INT)",
    "CREATE VIEW staff AS SELECT 1",
    "CREATE VIEW NAMES AS SELECT boss FROM staff",
    "CREATE VIEW names AS SELECT name AS who FROM staff",
    "CREATE VIEW names AS SELECT name FROM staff WHERE boss = 1",
  )

  expect add_sql(edit catalog, clash) fails Refused { .. }
}

test "a text in another case makes a different query" {
  var catalog = Catalog()
  _ = add_sql(edit catalog, "{office} CREATE VIEW bo AS SELECT id FROM staff WHERE name = 'Bo'")
  expect add_sql(
    edit catalog,
    "CREATE VIEW bo AS SELECT id FROM staff WHERE name = 'BO'",
  ) fails Refused { .. }
}

test "what an earlier version misread is compared as it was filed" {
  source = each("staff", "names")
  start = "CREATE VIEW v AS SELECT name FROM {source}"
  read_as = "{start} ORDER BY name"

  // That version's comments ran on past a CR.
  written_as = "{start} -- {each("Bo", "Bo\rBo's")}\rWHERE name = 'Bo'\nORDER BY name"
  var catalog = Catalog()
  _ = add_sql(edit catalog, office)
  _ = add_sql(edit catalog, read_as, filed_as: written_as)
  expect add_sql(edit catalog, read_as) == [:already_there]
  expect add_sql(edit catalog, "{start} WHERE name = 'Bo'") fails Refused { .. }
}

test "a comment that this version ended at a CR is read that way again" {
  var catalog = Catalog()
  start = "CREATE VIEW v AS SELECT name FROM names"
  _ = add_sql(
    edit catalog,
    "{office} {start} -- Bo\rWHERE name = 'Bo'{each("\r", "\n")}ORDER BY name",
  )
  expect add_sql(edit catalog, "{start} WHERE name = 'Bo'") == [:already_there]
  expect add_sql(edit catalog, start) fails Refused { .. }
}

// Changes the layout, and the case of any word. A text is left as it is.
fn respelled(edit rng: random.Rng, sql: Str) -> Text {
  var again = ""
  for word in sql.words() {
    again.add(if word.contains("'") or rng.below(2) == 0 { word } else { word.upper_ascii() })
    again.add(if rng.below(4) == 0 { " -- a note\n" } else { " " })
  }

  again
}

test "what's filed is already there in any spelling, whatever has happened since" (seed: Int) {
  var rng = random.new(seed), catalog = Catalog()
  var sql = copy typed_tables, names: List<Text> = ["r", "s"]
  _ = add_sql(edit catalog, sql)
  for at in 0..4 {
    view = "CREATE VIEW q{at} AS {random_sql(edit rng, names.first_items(4))};"
    _ = add_sql(edit catalog, view, [0, 20, default_steps][rng.below(3)])
    sql.add(view)
    names.push("q{at}")
    if rng.below(2) == 0 { catalog.retry(default_steps) }
    expect add_sql(edit catalog, respelled(edit rng, sql))
      .all(addition => addition == :already_there)
  }
}

test "under keys too, what's filed is already there whatever has happened since" (seed: Int) {
  var rng = random.new(seed), catalog = filed(keyed_tables, [])
  var sql = copy keyed_tables, names: List<Text> = ["r", "s"]
  for at in 0..4 {
    view = "CREATE VIEW q{at} AS {random_sql(edit rng, names.first_items(4))};"
    _ = add_sql(edit catalog, view, [0, 20, default_steps][rng.below(3)])
    sql.add(view)
    names.push("q{at}")
    if rng.below(2) == 0 { catalog.retry(default_steps) }
    summary = add_scripts(
      edit catalog,
      [Script { file: "again", sql: respelled(edit rng, sql) }],
      default_steps,
    )
    expect summary.already_there == names.size and catalog.check()
  }
}

// Many of these have the same reduced form, or two columns that reduce to one.
table Lookalike | select: Str {
  whole         | "* FROM r"
  rejoined      | "x.a, x.b, y.c FROM r x, r y WHERE x.a = y.a"
  doubled       | "a, a AS b, c FROM r"
  twinned       | "x.a, y.a AS b, x.c FROM r x, r y WHERE x.a = y.a"
  clashing      | "x.* FROM r x, r y WHERE x.a = y.a AND x.b = 1 AND y.b = 2"
  never         | "* FROM r WHERE 1 = 2"
}

// A SELECT's first term is its output, and each later pair is a condition. A term is a position in
// FROM and a column.
data Sketch { sources: List<Text>, terms: List<(Size, Text)> }

fn draw_source(edit rng: random.Rng) -> Text {
  Lookalike.all.get(rng.below(Lookalike.all.size + 1))?.name else "r"
}

fn Sketch.draw_term(self, edit rng: random.Rng) -> (Size, Text) {
  (rng.below(@sources.size), ["a", "b"][rng.below(2)])
}

fn Sketch.add_condition(edit self, edit rng: random.Rng) {
  for _ in 0..2 { @terms.push(@draw_term(edit rng)) }
}

fn Sketch.sql(self, edit rng: random.Rng) -> Text {
  terms = @terms.map(((source, column)) => {
    is_bare = @sources.size == 1 and rng.below(2) == 0
    "{if is_bare { "" } else { "t{source}." }}{bracketed_or_not(edit rng, column)}"
  })

  sources = List.filled_by(@sources.size, at => "{bracketed_or_not(edit rng, @sources[at])} t{at}")
  conditions = terms[1..].chunks(2).map(pair => pair.join(" = "))
  filter = if conditions.is_empty() { "" } else { " WHERE {conditions.join(" AND ")}" }
  respelled(edit rng, "CREATE VIEW v AS SELECT {terms[0]} AS o FROM {sources.join(", ")}{filter}")
}

fn bracketed_or_not(edit rng: random.Rng, name: Str) -> Text {
  if rng.below(3) == 0 { "[{name}]" } else { name }
}

test "a query is already there just if it has the same sources, columns and conditions" (
  seed: Int,
) {
  var rng = random.new(seed)
  views = Lookalike.all.map(view => "CREATE VIEW {view.name} AS SELECT {view.select};").join("")
  tables = if rng.below(4) == 0 { typed_tables } else { keyed_tables }
  var catalog = filed("{tables} {views}", [], [0, default_steps][rng.below(2)])
  var first = Sketch {
    sources: List.filled_by(1 + rng.below(2), _ => draw_source(edit rng)),
    terms: [],
  }

  first.terms.push(first.draw_term(edit rng))
  for _ in 0..rng.below(3) { first.add_condition(edit rng) }
  _ = add_sql(edit catalog, first.sql(edit rng))
  if rng.below(2) == 0 { catalog.retry(default_steps) }

  for _ in 0..20 {
    var second = copy first
    match rng.below(3) {
      0 => second.sources[rng.below(first.sources.size)] = draw_source(edit rng)
      1 => second.terms[rng.below(first.terms.size)] = first.draw_term(edit rng)
      else => second.add_condition(edit rng)
    }

    sql = second.sql(edit rng)
    if second == first {
      expect add_sql(edit catalog, sql) == [:already_there]
    } else {
      expect add_sql(edit catalog, sql) fails Refused {
        message: "a different query has that name, so remove it first",
      }
    }
  }
}

test "the check rejects evidence that rests on a key which the table lacks" {
  var catalog = filed(keyed_tables, ["SELECT x.a FROM r x, r y WHERE x.b = y.a"])
  expect catalog.check()
  catalog.tables[0].foreign_keys.clear()
  expect not catalog.check()
}

test "the check rejects a query that's in the wrong group" {
  var catalog = Catalog()
  _ = add_sql(edit catalog, office)
  catalog.entries["by_boss"].place.group = catalog.entries["names"].place.group
  expect not catalog.check()
}

test "the check rejects a query that's filed under another's name" {
  var catalog = Catalog()
  _ = add_sql(edit catalog, office)
  catalog.entries["by_boss"].name = "by_id"
  expect not catalog.check()
}
