import ./tokens { split_statements }

fn parse_view(select: Str) -> SelectSyntax {
  :query(_, syntax) =
    parse(split_statements("CREATE VIEW v AS {select}")[0]) else panic("it's a view")
  syntax
}

test "the parts of a query" {
  syntax = parse_view("select distinct a.x AS y, b.*, -1.0 from t a, u where x is not null")
  x = Operand.column(none, "x")
  expect syntax == SelectSyntax {
    items: [
      :single(:column("a", "x"), "y"),
      :every_column("b"),
      :single(:literal(:number("-1")), none),
    ],
    sources: [Source { name: "t", alias: "a" }, Source { name: "u", alias: "u" }],
    comparisons: [Comparison { left: x, right: x }],
  }
}

test "a desktop database's nested joins and parentheses read as the plain form does" {
  plain =
    parse_view(`SELECT a.x FROM a, b, c WHERE b.y = c.y AND a.x = b.x AND c.z = "N" AND a.w = 2`)
  expect plain == parse_view("""
    SELECT DISTINCTROW [a].[x] FROM a INNER JOIN (b INNER JOIN c ON b.y = c.y) ON a.x = b.x
    WHERE (((c.z)="N") AND ((a.w)=2)) ORDER BY a.x DESC, 1
    """)
}

test "anything beyond joins and equalities is refused by name" {
  select = each(
    "SELECT x FROM a LEFT JOIN b ON a.x = b.x",
    "SELECT x FROM (a RIGHT JOIN b ON a.x = b.x)",
    "SELECT x FROM a NATURAL JOIN b",
    "SELECT x FROM a JOIN b USING (x)",
    "SELECT x FROM a WHERE x = 1 OR x = 2",
    "SELECT x FROM a WHERE (x = 1 OR x = 2)",
    "SELECT x FROM a WHERE NOT x = 1",
    "SELECT x FROM a WHERE x <= 1",
    "SELECT x FROM a WHERE x <> 1",
    "SELECT x FROM a WHERE x = 1 + 1",
    "SELECT x FROM a WHERE x = 1 = y",
    "SELECT x FROM a WHERE x = (y = 1)",
    "SELECT x FROM a WHERE x = -y",
    "SELECT x FROM a WHERE x IS NULL",
    "SELECT x FROM a WHERE x LIKE 'a%'",
    "SELECT x FROM a WHERE (x)",
    "SELECT x FROM a WHERE (x = 1 AND y)",
    "SELECT x FROM a WHERE x = (SELECT y FROM b)",
    "SELECT x FROM a GROUP BY x",
    "SELECT x FROM a ORDER BY x LIMIT 1",
    "SELECT x FROM a UNION SELECT x FROM b",
    "SELECT TOP 1 x FROM a",
    "SELECT count(x) FROM a",
    "SELECT x ISNULL FROM a",
    "SELECT 1e3 FROM a",
    "SELECT x FROM a CREATE VIEW w AS SELECT x FROM a",
    "SELECT",
  )

  expect parse_view(select) fails Unreadable { name: some("v"), .. }
}

test "parentheses can nest up to the limit" {
  expect parse_view("SELECT x FROM {"(".repeat(1000)}a{")".repeat(1000)}").sources.size == 1
  expect parse_view("SELECT x WHERE {"(".repeat(1000)}x=1{")".repeat(1000)}").comparisons.size == 1
  expect parse_view("SELECT x WHERE {"(".repeat(1001)}x=1{")".repeat(1001)}") fails Unreadable {
    ..,
  }
}
