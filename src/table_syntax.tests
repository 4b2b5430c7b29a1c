import ./problem { Problem }
import ./tokens { split_statements }

fn columns_of(sql: Str) -> List<Column> {
  statements = split_statements(sql)
  var parser = Parser(statements[0].tokens)
  var keys = List<KeySyntax>()
  parse_columns(edit parser, edit keys)
}

fn keys_of(sql: Str) -> List<KeySyntax> {
  statements = split_statements(sql)
  var parser = Parser(statements[0].tokens), keys = List<KeySyntax>()
  _ = parse_columns(edit parser, edit keys)
  keys
}

test "columns have a name, a kind, and may be required" {
  expect columns_of("(id int not null, [Unit Price] DECIMAL(8, 2) NULL, name VARCHAR(40))") == [
    Column { name: "id", kind: :number, is_required: true },
    Column { name: "Unit Price", kind: :number },
    Column { name: "name", kind: :text },
  ]
}

test "a key reads the same after its column, on either side of NOT NULL, or among the columns" {
  name = each("", "CONSTRAINT [the key]")
  (before, after) = each(("", ""), ("NOT NULL", ""), ("", "NOT NULL"), ("NULL", ""))
  actions = each("", "ON DELETE SET NULL ON UPDATE NO ACTION", "on update cascade")
  (short, long, kind) = each(
    (Text("PRIMARY KEY"), Text("PRIMARY KEY (a)"), KeyKind.primary),
    (Text("unique"), Text("unique (a)"), KeyKind.unique),
    (
      "REFERENCES p {actions}",
      "FOREIGN KEY (a) REFERENCES p {actions}",
      KeyKind.foreign(ReferenceSyntax { parent: "p" }),
    ),
  )

  expected = [KeySyntax { columns: ["a"], kind }]
  expect keys_of("(a INT {before} {name} {short} {after}, b INT)") == expected
  expect keys_of("({name} {long}, a INT)") == expected
  expect columns_of("(a INT {before} {name} {short} {after})")
    == columns_of("(a INT {before} {after})")
}

test "a key may have several columns, and a column several keys" {
  expect keys_of("(a INT UNIQUE NOT NULL REFERENCES p (x), FOREIGN KEY (a, b) REFERENCES q (y, x))")
    == [
      KeySyntax { columns: ["a"], kind: :unique },
      KeySyntax { columns: ["a"], kind: :foreign(ReferenceSyntax { parent: "p", columns: ["x"] }) },
      KeySyntax {
        columns: ["a", "b"],
        kind: :foreign(ReferenceSyntax { parent: "q", columns: ["y", "x"] }),
      },
    ]
}

test "other constraints, unknown types and repeated names are refused" {
  sql = each(
    "(id INT PRIMARY KEY AUTOINCREMENT)",
    "(id INT REFERENCES archive.Orders)",
    "(id INT REFERENCES p MATCH FULL)",
    "(id INT REFERENCES p DEFERRABLE)",
    "(id INT REFERENCES p NOT ENFORCED)",
    "(id INT REFERENCES p ON DELETE)",
    "(id INT UNIQUE ON DELETE CASCADE)",
    "(id INT UNIQUE NULLS NOT DISTINCT)",
    "(id INT CONSTRAINT c)",
    "(id INT NULL UNIQUE NOT NULL)",
    "(id INT, PRIMARY KEY (id DESC))",
    "(id INT, UNIQUE ())",
    "(id INT, CONSTRAINT c CHECK (id = 1))",
    "(id INT, CONSTRAINT c other INT)",
    "(id BLOB)",
    "(a INT, A INT)",
    "()",
    "(a INT",
  )
  expect columns_of(sql) fails Problem { .. }
}
