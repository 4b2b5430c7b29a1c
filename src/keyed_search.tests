import random
import ./deduction { Deduction, deduce }
import ./samples { all_lists, filed, random_keyed_query, random_keyed_tables, shop_tables }
import ./search { default_steps }

fn finding_for(
  tables: Str,
  broad: Str,
  narrow: Str,
  steps: Size = default_steps,
) -> Finding<Evidence> {
  catalog = filed(tables, [broad, narrow], steps)
  find_evidence(
    catalog.entry("q0").written.query.select,
    catalog.entry("q1").written.query,
    catalog.tables,
    steps,
  )
}

test "the evidence has just the promises that its mapping needs" {
  narrow = "SELECT customer FROM orders WHERE taker = 7"
  expect finding_for(shop_tables, "SELECT id FROM customers", narrow)
    == :found(Evidence { mapping: [:promised(0)], deductions: [:promise(:source(0), 0)] })
  expect finding_for(shop_tables, "SELECT id FROM staff", narrow) == :no_mapping
  expect finding_for(shop_tables, "SELECT id FROM customers", narrow, 1) == :undecided
}

test "a row that's promised 29 tables away is found, though each table has two keys to the next" {
  tables = List
    .filled_by(30, at => {
      reference = if at == 29 { "" } else { "REFERENCES t{at + 1}" }
      "CREATE TABLE t{at} (id INT PRIMARY KEY, a INT NOT NULL {reference}, b INT NOT NULL {reference});"
    })
    .join("")

  joins = List.filled_by(29, at => " JOIN t{at + 1} ON t{at + 1}.id = t{at}.{["a", "b"][at % 2]}")
  narrow = "SELECT id FROM t0"
  expect finding_for(tables, "SELECT t0.id FROM t0{joins.join("")}", narrow) is :found(_)
  expect finding_for(tables, "SELECT t0.id FROM t0, t29", narrow) is :found(_)
  expect finding_for(tables, "SELECT t0.id FROM t0, t20 WHERE t20.a = t20.b", narrow) == :no_mapping
}

const bosses = "CREATE TABLE t (id INT PRIMARY KEY, boss INT NOT NULL REFERENCES t);"

test "most questions on a circle are decided" {
  (everyone, third) =
    ("SELECT id FROM t", "FROM t a, t b, t c WHERE a.boss = b.id AND b.boss = c.id")
  expect finding_for(bosses, "SELECT a.id {third}", everyone) is :found(_)
  expect finding_for(bosses, "SELECT c.id {third}", everyone) == :no_mapping
  expect finding_for(bosses, "SELECT o.id FROM t o, t a WHERE a.boss = a.id", everyone)
    == :no_mapping
  expect finding_for(bosses, "SELECT c.id {third}", "SELECT boss FROM t") == :no_mapping

  two_bosses = bosses.replace(");", ", mentor INT NOT NULL REFERENCES t);")
  expect finding_for(
    two_bosses,
    "SELECT 1 FROM t WHERE boss = {each("id", "mentor")}",
    "SELECT 1 FROM t",
  ) == :no_mapping
}

test "a containment that holds only because tables are finite is left open" {
  tables = bosses.replace("NOT NULL", "NOT NULL UNIQUE")
  expect finding_for(tables, "SELECT boss FROM t", "SELECT id FROM t") == :undecided
}

test "a circle that can't be closed leaves a question open, unless the widths differ" {
  tables = "CREATE TABLE t (id INT UNIQUE, next INT NOT NULL UNIQUE REFERENCES t (id));"
  expect finding_for(tables, "SELECT next FROM t WHERE next = id", "SELECT next FROM t")
    == :undecided
  expect finding_for(tables, "SELECT next, id FROM t", "SELECT next FROM t") == :no_mapping
}

test "a key of a circle is followed even if none of the query's own rows needs that" {
  tables = """
    CREATE TABLE t (a INT PRIMARY KEY, b INT NOT NULL REFERENCES t, c INT NOT NULL REFERENCES t);
    CREATE TABLE u (a INT PRIMARY KEY, b INT NOT NULL REFERENCES t, c INT NOT NULL REFERENCES u);
    """

  narrow = "SELECT 1 FROM t, u WHERE u.b = t.a AND t.c = t.a"
  expect finding_for(tables, "SELECT 1 FROM t WHERE b = c", narrow) == :no_mapping
}

test "a near mapping is found in a circle that's too tangled to close" {
  tables = """
    CREATE TABLE t0 (a INT NOT NULL UNIQUE, b INT, c INT NOT NULL, UNIQUE (b, c),
      FOREIGN KEY (b, c) REFERENCES t2 (a, c), FOREIGN KEY (c, a) REFERENCES t2 (a, c));
    CREATE TABLE t2 (a INT NOT NULL, b INT NOT NULL UNIQUE, c INT NOT NULL, UNIQUE (a, c),
      FOREIGN KEY (a, b) REFERENCES t2 (a, c), FOREIGN KEY (b, a) REFERENCES t0 (b, c));
    """

  broad = "SELECT y.a FROM t2 x, t2 y WHERE x.a = y.a AND x.b = y.c"
  narrow = "SELECT x.a FROM t2 x, t0 y WHERE x.b = y.b AND x.a = y.c AND x.b = y.a AND x.c = y.c"
  expect finding_for(tables, broad, narrow, 10_000) is :found(_)
}

// Returns the query after one more deduction, unless that doesn't follow.
fn after(query: Query, deduction: Deduction, tables: [Table]) -> Query? {
  if query.is_impossible() { none } else { deduce(query, [deduction], tables)?.query }
}

// Tries every promise and every merge, in rounds, with no sharing. Without circles, that's all of
// them.
fn model_chase(take query: Query, tables: [Table], rounds: Size) -> Query {
  var promised = Set<(Size, Size)>()
  for _ in 0..rounds {
    for source in 0..query.select.tables.size {
      for key in 0..2 {
        if promised.has((source, key)) { continue }
        query = after(query, :promise(:source(source), key), tables) else continue
        promised.add((source, key))
      }
    }

    loop {
      before = copy query.select
      for pair in all_lists(2, before.tables.size) {
        for key in 0..2 {
          if pair[0] >= pair[1] or before.tables[pair[0]] != before.tables[pair[1]] { continue }
          query =
            after(query, :merge(:source(pair[0]), :source(pair[1]), key), tables) else continue
        }
      }

      if query.select == before { break }
    }
  }

  query
}

test "evidence is found whenever making every deduction leads to a mapping" (
  seed: Int,
  may_circle: Bool,
) {
  set_time_limit(120s)  // A tangled circle uses up each search's steps.
  var rng = random.new(seed)
  tables = random_keyed_tables(edit rng, may_circle)
  outputs = rng.below(2)
  narrow = random_keyed_query(edit rng, tables, outputs)
  chased = model_chase(narrow, tables, if may_circle { 2 } else { 6 })
  for _ in 0..10 {
    broad = random_keyed_query(edit rng, tables, outputs).select
    is_mapped = find_mapping(broad, chased, default_steps) is :found(_)
    finding = find_evidence(broad, narrow, tables, default_steps)
    expect if is_mapped { finding is :found(_) } else { may_circle or finding == :no_mapping }
  }
}

test "circles of plain references to primary keys leave nothing open" (seed: Int) {
  var rng = random.new(seed)
  sql = List.filled_by(2, at => {
    references = ["b", "c"].map(column => "{column} INT NOT NULL REFERENCES t{rng.below(2)}")
    "CREATE TABLE t{at} (a INT PRIMARY KEY, {references.join(", ")});"
  })

  tables = filed(sql.join(""), []).tables
  for _ in 0..10 {
    outputs = rng.below(2)
    (broad, narrow) =
      (random_keyed_query(edit rng, tables, outputs), random_keyed_query(edit rng, tables, outputs))
    expect find_evidence(broad.select, narrow, tables, default_steps) != :undecided
  }
}

test "fewer steps can only turn an answer into undecided" (seed: Int, steps: u8) {
  var rng = random.new(seed)
  tables = random_keyed_tables(edit rng, may_circle: false)
  (broad, narrow) =
    (random_keyed_query(edit rng, tables, 0).select, random_keyed_query(edit rng, tables, 0))
  hurried = find_evidence(broad, narrow, tables, steps)
  expect hurried is :undecided
    or (hurried is :found(_)) == (find_evidence(broad, narrow, tables, default_steps) is :found(_))
}
