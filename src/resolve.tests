import random
import ./named_query { whole_table }
import ./samples { cell, number, query_of, random_query, sample_tables }
import ./schema { Column }
import ./tokens { split_statements }

fn office() -> List<Table> {
  id = Column { name: "id", kind: :number, is_required: true }
  sample_tables()
    + [Table { name: "Order", columns: [id, Column { name: "ship to", kind: :text }] }]
}

fn resolved(select: Str) -> NamedQuery {
  :query(_, parsed) =
    syntax.parse(split_statements("CREATE VIEW v AS {select}")[0]) else panic("it's a view")
  tables = office()
  queries = find_sources(parsed.sources, name => {
    whole_table(try tables.find_where(table => name_key(table.name) == name_key(name)), tables)
  })

  resolve(parsed, queries, tables)
}

test "names are found in any case, with or without their source" {
  named = resolved("SELECT X.A, 7, s.* FROM R x JOIN s ON x.b = S.a")
  outputs = [cell(0, 0), number(7), cell(1, 0), cell(1, 1)]
  expect named.query.select == query_of([0, 1], outputs, [(cell(0, 1), cell(1, 0))]).select
  expect named.aliases == ["x", "s"] and named.labels == ["A", "column2", "a", "b"]
}

test "a required column is known not to be null, and its SQL doesn't repeat that" {
  named = resolved(`SELECT id FROM [order] o WHERE [ship to] = "it's"`)
  expect named.query.implies(cell(0, 0), cell(0, 0))
  expect named.sql(office()) == "SELECT DISTINCT o.id FROM [Order] AS o WHERE o.[ship to] = 'it''s'"
}

table Mistake   | select: Str                     | message: Str {
  no_table      | "SELECT a FROM t"               | "there's no table or query named t"
  no_column     | "SELECT r.c FROM r"             | "there's no column r.c"
  hidden_table  | "SELECT r.a FROM r x"           | "there's no column r.a"
  ambiguous     | "SELECT a FROM r, s"            | "more than one column is named a"
  repeated      | "SELECT 1 FROM r, R"            | "R is in FROM twice, so one needs an alias"
  no_source     | "SELECT s.* FROM r"             | "nothing in FROM matches s.*"
  mixed_kinds   | "SELECT a FROM r WHERE a = '1'" | "a number is compared with text"
  quoted_column | `SELECT "a" FROM r`             | `"a" could be a text or a column, so write it in '…' or […]`
}

test "each mistake is named" {
  mistake = each(Mistake.all)
  message = {
    _ = resolved(mistake.select)
    ""
  } catch Unresolved(found) {
    found.message
  }

  expect message == mistake.message
}

test "a query's SQL reads back as the same query" (seed: Int) {
  var rng = random.new(seed)
  query = random_query(edit rng, 2)
  aliases = List.filled_by(query.select.tables.size, source => "t {source}")
  named = NamedQuery { query, aliases, labels: ["a", "from"] }
  again = resolved(named.sql(office()))
  expect again.query.select == query.select
    and again.aliases == aliases
    and again.labels == named.labels
}
