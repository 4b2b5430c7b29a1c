fn lines() -> Table {
  Table {
    name: "Lines",
    columns: [
      Column { name: "Invoice", kind: :number },
      Column { name: "Line", kind: :number },
      Column { name: "Code", kind: :text },
    ],
  }
}

fn keyed_lines() -> Table {
  var table = lines()
  add_unique_key(edit table, ["invoice", "LINE"], true)
  add_unique_key(edit table, ["Code"], false)
  table
}

fn names_in(text: Str) -> List<Text> { text.words().map(word => Text(word)) }

// Adds a foreign key from the table to itself.
fn with_reference(take table: Table, columns: Str, referenced: Str) -> Table {
  reference = ReferenceSyntax {
    parent: "Lines",
    columns: if referenced.is_empty() { none } else { names_in(referenced) },
  }

  add_foreign_key(edit table, names_in(columns), reference, copy table, 0)
  table
}

test "only a primary key's columns become NOT NULL" {
  expect keyed_lines().columns.map(column => column.is_required) == [true, true, false]
}

test "a key can be stated again, but a table has one primary key" {
  var table = keyed_lines()
  add_unique_key(edit table, ["Line", "Invoice"], each(true, false))
  expect table == keyed_lines()
  expect add_unique_key(edit table, ["Code"], true) fails BadKey {
    message: "Lines would have two primary keys",
  }
}

test "a foreign key refers to the primary key, or to the whole of any key in any order" {
  expect with_reference(keyed_lines(), "Line Invoice", "").foreign_keys
    == [ForeignKey { columns: [1, 0], parent: 0, parent_columns: [0, 1] }]
  expect with_reference(keyed_lines(), "Invoice Line", "Line Invoice").foreign_keys
    == [ForeignKey { columns: [0, 1], parent: 0, parent_columns: [1, 0] }]
}

table Mistake  | columns: Str   | referenced: Str | message: Str {
  no_column    | "Part"         | "Code"          | "Lines has no column Part"
  twice        | "Line line"    | ""              | "line is in a key twice"
  part_of_key  | "Line"         | "Invoice"       | "Lines has no key (Invoice)"
  beyond_key   | "Code Line"    | "Code Line"     | "Lines has no key (Code, Line)"
  unknown      | "Code Line"    | "Code Part"     | "Lines has no key (Code, Part)"
  repeated     | "Invoice Line" | "Line Line"     | "Lines has no key (Line, Line)"
  too_few      | "Line"         | ""              | "(Line) doesn't match the key (Invoice, Line) of Lines"
  another_kind | "Line"         | "Code"          | "(Line) doesn't match the key (Code) of Lines"
}

test "each bad foreign key is named" {
  mistake = each(Mistake.all)
  message = {
    _ = with_reference(keyed_lines(), mistake.columns, mistake.referenced)
    ""
  } catch BadKey(found) {
    found.message
  }

  expect message == mistake.message
  expect with_reference(lines(), "Line", "") fails BadKey { message: "Lines has no primary key" }
}

test "two definitions differ in their keys, but not in the order of those" {
  var reordered = lines()
  add_unique_key(edit reordered, ["Code"], false)
  add_unique_key(edit reordered, ["Line", "Invoice"], true)
  linked = with_reference(keyed_lines(), "Line Invoice", "")
  expect find_difference(linked, with_reference(reordered, "Invoice Line", "Line Invoice")) is none
  expect find_difference(linked, with_reference(reordered, "Invoice Line", "Invoice Line")) == :keys
  expect find_difference(linked, reordered) == :keys
  expect find_difference(lines(), reordered) == :keys

  reordered.columns[2].is_required = true
  expect find_difference(lines(), reordered) == :columns
}
