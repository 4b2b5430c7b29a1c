import ./problem { Problem }
import ./tokens { split_statements }

fn columns_of(sql: Str) -> List<Column> {
  statements = split_statements(sql)
  var parser = Parser(statements[0].tokens)
  parse_columns(edit parser)
}

test "columns have a name, a kind, and may be required" {
  expect columns_of("(id int not null, [Unit Price] DECIMAL(8, 2) NULL, name VARCHAR(40))") == [
    Column { name: "id", kind: :number, is_required: true },
    Column { name: "Unit Price", kind: :number },
    Column { name: "name", kind: :text },
  ]
}

test "keys, unknown types and repeated names are refused" {
  sql = each(
    "(id INT PRIMARY KEY)",
    "(id INT, PRIMARY KEY (id))",
    "(id BLOB)",
    "(a INT, A INT)",
    "()",
    "(a INT",
  )
  expect columns_of(sql) fails Problem { .. }
}
