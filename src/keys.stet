// What it means for a database to obey its tables' keys, and the check of that.
import ./schema { ForeignKey, Table, UniqueKey, fits }
import ./select { Row, Select, gives }
import ./value { Value }

// A row with a null in a key is exempt from it.
pub spec fn is_bound(row: Row, columns: [Size]) -> Bool {
  every column in columns { row.value(column) != :null }
}

pub spec fn have_same_key(row: Row, other: Row, key: UniqueKey) -> Bool {
  row.table == other.table
    and is_bound(row, key.columns)
    and every column in key.columns { row.value(column) == other.value(column) }
}

pub spec fn refers_to(child: Row, parent: Row, key: ForeignKey) -> Bool {
  parent.table == key.parent and every at, column in key.columns {
    child.value(column) == parent.value(key.parent_columns[at])
  }
}

// No two rows share the key.
pub spec fn is_unique(key: UniqueKey, table: Int, database: [Row]) -> Bool {
  every at, row in database {
    every earlier in 0..at {
      row.table != table or not have_same_key(row, database[earlier], key)
    }
  }
}

// The key of each row matches a row that its parent could hold.
pub spec fn is_matched(key: ForeignKey, table: Int, database: [Row], tables: [Table]) -> Bool {
  every child in database {
    if child.table == table and is_bound(child, key.columns) {
      any parent in database {
        refers_to(child, parent, key)
          and if key.parent < tables.size { tables[key.parent].could_hold(parent.values) }
      }
    }
  }
}

// If the tables have no keys, this is true of every database.
pub spec fn obeys(database: [Row], tables: [Table]) -> Bool {
  every at, table in tables {
    (every key in table.unique_keys { is_unique(key, at, database) })
      and every key in table.foreign_keys { is_matched(key, at, database, tables) }
  }
}

// On every database that obeys the keys, the broad query gives each row that the narrow one does.
pub spec fn contains(broad: Select, narrow: Select, tables: [Table]) -> Bool {
  every database: List<Row> {
    every row: List<Value> {
      if obeys(database, tables) and gives(narrow, database, row) { gives(broad, database, row) }
    }
  }
}

pub spec fn give_same_rows(first: Select, second: Select, tables: [Table]) -> Bool {
  contains(first, second, tables) and contains(second, first, tables)
}

pub spec fn gives_nothing(select: Select, tables: [Table]) -> Bool {
  every database: List<Row> {
    every row: List<Value> {
      not obeys(database, tables) or not gives(select, database, row)
    }
  }
}

pub fn meets_keys(select: Select, tables: [Table]) -> Bool {
  select.tables.any(table => tables[table].has_keys())
}

// A broken key, with the first row that breaks it and the number that do. Rows go by their
// positions in the database.
pub data Breach { row: Size, fault: Fault, count: Int }
pub type Fault = repeats(UniqueKey, earlier: Size) | has_no_parent(ForeignKey)

// Returns the first of `find_breaches`, without looking at the later keys.
pub fn find_breach(database: [Row], tables: [Table]) -> Breach? {
  proved require fits(database, tables)
  claim (result is none) == obeys(database, tables)

  if not tables.any(table => table.has_keys()) { return none }
  present = Set.of(database.map(row => row.table))
  for at, table in tables {
    if not present.has(at) { continue }
    for key in table.unique_keys {
      if find_repeats(key, at, database) is some(breach) { return breach }
    }

    for key in table.foreign_keys {
      if find_orphans(key, at, database) is some(breach) { return breach }
    }
  }

  none
}

// Returns a breach for each key that's broken.
pub fn find_breaches(database: [Row], tables: [Table]) -> List<Breach> {
  proved require fits(database, tables)
  claim result.is_empty() == obeys(database, tables)

  present = Set.of(database.map(row => row.table))
  var breaches = List<Breach>()
  for at, table in tables {
    if not present.has(at) { continue }
    breaches.append(table.unique_keys.filter_map(key => find_repeats(key, at, database)))
    breaches.append(table.foreign_keys.filter_map(key => find_orphans(key, at, database)))
  }

  breaches
}

// Finds the rows that have the same key as an earlier one.
fn find_repeats(key: UniqueKey, table: Size, database: [Row]) -> Breach? {
  claim (result is none) == is_unique(key, table, database)

  var seen = Map<List<Value>, Size>(), breach: Breach? = none
  for at, row in database {
    invariant every values, earlier in seen {
      earlier < at
        and database[earlier].table == table
        and values_in(database[earlier], key.columns) == values
    }

    invariant every done in database[..at] {
      if done.table == table and is_bound(done, key.columns) {
        seen.has(values_in(done, key.columns))
      }
    }

    if row.table != table or has_null(row, key.columns) { continue }
    values = values_in(row, key.columns)
    if seen.get(values) is some(earlier) {
      count_stray(edit breach, at, :repeats(key, earlier))
    } else {
      seen[values] = at
    }
  }

  breach
}

// Finds the rows that match no row of the parent.
fn find_orphans(key: ForeignKey, table: Size, database: [Row]) -> Breach? {
  claim (result is none) == every child in database {
    if child.table == table and is_bound(child, key.columns) {
      any parent in database { refers_to(child, parent, key) }
    }
  }

  var offered = Set<List<Value>>()
  for at, row in database {
    invariant every values in offered {
      any parent in database {
        parent.table == key.parent and values_in(parent, key.parent_columns) == values
      }
    }

    invariant every parent in database[..at] {
      if parent.table == key.parent { offered.has(values_in(parent, key.parent_columns)) }
    }

    if row.table == key.parent { offered.add(values_in(row, key.parent_columns)) }
  }

  var breach: Breach? = none
  for at, row in database {
    if row.table != table or has_null(row, key.columns) { continue }
    if not offered.has(values_in(row, key.columns)) {
      count_stray(edit breach, at, :has_no_parent(key))
    }
  }

  breach
}

fn count_stray(edit breach: Breach?, row: Size, take fault: Fault) {
  if edit breach is some(first) {
    first.count += 1
  } else {
    breach = Breach { row, fault, count: 1 }
  }
}

pub fn check_reference(child: Row, parent: Row, key: ForeignKey) -> Bool {
  claim if result {
    is_bound(child, key.columns) and refers_to(child, parent, key)
  }

  parent.table == key.parent
    and not has_null(child, key.columns)
    and values_in(child, key.columns) == values_in(parent, key.parent_columns)
}

fn has_null(row: Row, columns: [Size]) -> Bool {
  claim result == not is_bound(row, columns)

  columns.any(column => row.value(column) == :null)
}

fn values_in(row: Row, columns: [Size]) -> List<Value> {
  claim result.size == columns.size
  claim every at, column in columns { result[at] == row.value(column) }

  columns.map(column => row.value(column))
}
