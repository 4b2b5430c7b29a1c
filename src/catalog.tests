import ./search { default_steps }
import ./tokens { split_statements }

fn Catalog.add_sql(edit self, sql: Str, steps: Size = default_steps) -> List<Addition> {
  additions =
    split_statements(sql).map(statement => @add(syntax.parse(statement), statement.text, steps))
  @settle()
  additions
}

const office = """
  CREATE TABLE staff (id INT NOT NULL, name TEXT, boss INT);
  CREATE VIEW names AS SELECT name FROM staff;
  CREATE VIEW by_id AS SELECT b.name FROM staff a JOIN staff b ON a.id = b.id;
  CREATE VIEW by_boss AS SELECT b.name FROM staff a JOIN staff b ON a.boss = b.boss;
  """

test "a self-join is a copy in disguise only if its column can't be null" {
  var catalog = Catalog()
  expect catalog.add_sql(office) == [:new_table, :new_query, :new_query, :new_query]
  expect catalog.members().values() == [["names", "by_id"], ["by_boss"]] and catalog.check()
  expect catalog.entry("BY_BOSS").reduced().sql(catalog.tables)
    == "SELECT DISTINCT b.name FROM staff AS b WHERE b.boss IS NOT NULL"
}

test "a name keeps its first meaning" {
  var catalog = Catalog()
  _ = catalog.add_sql(office)
  expect catalog.add_sql(office).all(addition => addition == :already_there)

  clash = each(
    "CREATE TABLE Staff (id INT)",
    "CREATE TABLE names (id INT)",
    "CREATE VIEW staff AS SELECT 1",
    "CREATE VIEW NAMES AS SELECT boss FROM staff",
  )

  expect catalog.add_sql(clash) fails Refused { .. }
}

test "the check rejects a query that's in the wrong group" {
  var catalog = Catalog()
  _ = catalog.add_sql(office)
  catalog.entries["by_boss"].place.group = catalog.entries["names"].place.group
  expect not catalog.check()
}

test "the check rejects a query that's filed under another's name" {
  var catalog = Catalog()
  _ = catalog.add_sql(office)
  catalog.entries["by_boss"].name = "by_id"
  expect not catalog.check()
}
