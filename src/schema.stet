// The tables that queries are written against.
import unicode
import ./parser { name_sql }
import ./select { Row }
import ./value { Kind, Value }

// `is_required` means NOT NULL.
pub data Column { name: Text, kind: Kind, is_required: Bool = false }

// No two rows have the same values in these columns, unless one of those is null.
pub data UniqueKey { columns: List<Size>, is_primary: Bool = false }

// `parent` is a table's position, and `parent_columns` are all those of one of its unique keys.
pub data ForeignKey { columns: List<Size>, parent: Size, parent_columns: List<Size> }
  where columns.size == parent_columns.size

pub data Table {
  name: Text,
  columns: List<Column>,
  unique_keys: List<UniqueKey> = [],
  foreign_keys: List<ForeignKey> = [],
}

// There's a value for each column, which is of that column's kind, or is null where that's allowed.
pub spec fn Table.could_hold(self, values: [Value]) -> Bool {
  values.size == @columns.size and every at, column in @columns {
    match values[at] {
      :null => not column.is_required
      :number(_) => column.kind == :number
      :text(_) => column.kind == :text
    }
  }
}

pub spec fn fits(database: [Row], tables: [Table]) -> Bool {
  every row in database {
    row.table < tables.size and tables[row.table].could_hold(row.values)
  }
}

pub fn check_fit(database: [Row], tables: [Table]) -> Bool {
  claim result == fits(database, tables)

  for row in database {
    table = tables.get(row.table) else return false
    if row.values.size != table.columns.size { return false }
    for at, column in table.columns {
      if not column.allows(row.values[at]) { return false }
    }
  }

  true
}

fn Column.allows(self, value: Value) -> Bool {
  if value.kind() is some(kind) { kind == @kind } else { not @is_required }
}

pub fn Table.has_keys(self) -> Bool { not @unique_keys.is_empty() or not @foreign_keys.is_empty() }

// Writes a key's columns, as in (Invoice, Line).
pub fn Table.columns_sql(self, columns: [Size]) -> Text {
  "({columns.map(column => name_sql(@columns[column].name)).join(", ")})"
}

// As in SQL, two names are the same if they differ only in case.
pub fn name_key(name: Str) -> Text { unicode.fold_simple(name) }

pub fn are_same_names(first: [Text], second: [Text]) -> Bool {
  first.map(name => name_key(name)) == second.map(name => name_key(name))
}

expect name_key("Größe") == name_key("GRÖßE")
