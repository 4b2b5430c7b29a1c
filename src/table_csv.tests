fn items() -> Table {
  id = Column { name: "id", kind: :number, is_required: true }
  Table { name: "items", columns: [id, Column { name: "name", kind: :text }] }
}

fn rows_in(text: Str, table: Table) -> Rows { read_sheet(text, table).rows }

test "a row's line counts blank lines, and the line breaks in cells" {
  expect read_sheet("id,name\n1,\"a\nb\"\n\n2,c\n", items()).lines == [2, 5]
}

test "columns are found by name, and an empty text isn't a null" {
  expect rows_in("\u{feff}NAME,note,id\r\n,x,01\r\n\r\n\"\",y,2.0\r\n", items())
    == [[:number("1"), :null], [:number("2"), :text("")]]
}

test "bad data is reported with its line" {
  expect rows_in(each("", "id\n", "id,name,ID\n"), items()) fails Problem { line: 1, .. }
  bad = each(",a", "x,a", "1", "1,a,b", "1,\"a")
  expect rows_in("id,name\n1,a\n{bad}\n", items()) fails Problem { line: 3, .. }
}

test "rows read back, even with one column" (cells: List<Text?>, is_wide: Bool) {
  names: List<Text> = if is_wide { ["a", "b,\"c"] } else { ["a"] }
  table = Table { name: "t", columns: names.map(name => Column { name, kind: :text }) }
  rows: Rows =
    cells.map(cell => names.map(_ => if cell is some(text) { Value.text(text) } else { :null }))
  again = rows_in(write_rows(names, rows), table)
  expect again.size == rows.size and Set.of(again) == Set.of(rows)
}
