// Gives a table the keys that are declared for it, and compares two definitions of one table.
import ./parser { name_sql }
import ./schema { Column, ForeignKey, Table, UniqueKey, name_key }
import ./value { Kind }

// A key as it was written. A reference with no columns is to the primary key.
pub data KeySyntax { columns: List<Text>, kind: KeyKind }
pub type KeyKind = primary | unique | foreign(ReferenceSyntax)
pub data ReferenceSyntax { parent: Text, columns: List<Text>? = none }

pub data BadKey { message: Text }

pub fn add_unique_key(edit table: Table, names: [Text], is_primary: Bool) {
  columns = find_columns(table, names)
  at = find_key(table, columns) else table.unique_keys.size
  if at == table.unique_keys.size { table.unique_keys.push(UniqueKey { columns }) }
  if not is_primary or table.unique_keys[at].is_primary { return }

  if primary_key(table) is not none {
    fail BadKey { message: "{name_sql(table.name)} would have two primary keys" }
  }

  table.unique_keys[at].is_primary = true
  for column in columns { table.columns[column].is_required = true }
}

// `position` is the parent's among the catalog's tables.
pub fn add_foreign_key(
  edit table: Table,
  names: [Text],
  reference: ReferenceSyntax,
  parent: Table,
  position: Size,
) {
  columns = find_columns(table, names)
  parent_columns = referenced_columns(reference, parent)
  if kinds_of(table, columns) != kinds_of(parent, parent_columns) {
    fail BadKey {
      message: "{table.columns_sql(columns)} doesn't match the key {parent.columns_sql(parent_columns)} of {name_sql(parent.name)}",
    }
  }

  key = ForeignKey { columns, parent: position, parent_columns }
  if not table.foreign_keys.any(other => sorted_pairs(other) == sorted_pairs(key)) {
    table.foreign_keys.push(key)
  }
}

fn referenced_columns(reference: ReferenceSyntax, parent: Table) -> List<Size> {
  name = name_sql(parent.name)
  if reference.columns is some(names) {
    columns = names.filter_map(column => find_column(parent, column))
    if columns.size == names.size and find_key(parent, columns) is not none { return columns }
    fail BadKey {
      message: "{name} has no key ({names.map(column => name_sql(column)).join(", ")})",
    }
  }

  primary_key(parent) else fail BadKey { message: "{name} has no primary key" }
}

pub fn has_columns(table: Table, names: [Text]) -> Bool {
  names.all(name => find_column(table, name) is not none)
}

pub fn find_columns(table: Table, names: [Text]) -> List<Size> {
  var columns = List<Size>()
  for name in names {
    column = find_column(table, name)
      else fail BadKey { message: "{name_sql(table.name)} has no column {name_sql(name)}" }
    if columns.has(column) {
      fail BadKey { message: "{name_sql(name)} is in a key twice" }
    }

    columns.push(column)
  }

  columns
}

fn find_column(table: Table, name: Str) -> Size? {
  key = name_key(name)
  table.columns.find_where(column => name_key(column.name) == key)
}

fn find_key(table: Table, columns: [Size]) -> Size? {
  table.unique_keys.find_where(key => key.columns.sorted() == columns.sorted())
}

fn primary_key(table: Table) -> List<Size>? {
  table.unique_keys.first_where(key => key.is_primary)?.columns
}

fn kinds_of(table: Table, columns: [Size]) -> List<Kind> {
  columns.map(column => table.columns[column].kind)
}

pub table Difference | message: Str {
  columns            | "a table of that name has other columns"
  keys               | "a table of that name has other keys"
}

pub fn find_difference(first: Table, second: Table) -> Difference? {
  // A column that's NOT NULL only by a primary key is a difference in the keys.
  primary = [first, second].flat_map(table => primary_key(table) else [])
  if plain_columns(first, primary) != plain_columns(second, primary) { return :columns }
  if unique_keys(first) != unique_keys(second) { return :keys }
  if foreign_keys(first) != foreign_keys(second) { return :keys }
  none
}

fn plain_columns(table: Table, required: [Size]) -> List<Column> {
  List.filled_by(table.columns.size, at => {
    Column { name, kind, is_required } = table.columns[at]
    Column { name: name_key(name), kind, is_required: is_required or required.has(at) }
  })
}

// Neither the order of the keys matters, nor that of a key's columns.
fn unique_keys(table: Table) -> Set<UniqueKey> {
  Set.of(table.unique_keys.map(key => UniqueKey { ..key, columns: key.columns.sorted() }))
}

fn foreign_keys(table: Table) -> Set<(Size, List<(Size, Size)>)> {
  Set.of(table.foreign_keys.map(sorted_pairs))
}

fn sorted_pairs(key: ForeignKey) -> (Size, List<(Size, Size)>) {
  pairs = List.filled_by(key.columns.size, at => (key.columns[at], key.parent_columns[at]))
  (key.parent, pairs.sorted())
}
