// What it means for a database to obey its tables' keys, and the check of that.
import ./schema { ForeignKey, Table, UniqueKey, fits }
import ./select { Row, Select, gives }
import ./value { Value }

// A row with a null in a key is exempt from it.
pub spec fn is_bound(row: Row, columns: [Size]) -> Bool {
  every column in columns { row.value(column) != :null }
}

pub spec fn have_same_key(row: Row, other: Row, key: UniqueKey) -> Bool {
  row.table == other.table
    and is_bound(row, key.columns)
    and every column in key.columns { row.value(column) == other.value(column) }
}

pub spec fn refers_to(child: Row, parent: Row, key: ForeignKey) -> Bool {
  parent.table == key.parent and every at, column in key.columns {
    child.value(column) == parent.value(key.parent_columns[at])
  }
}

// No two rows share the key.
pub spec fn is_unique(key: UniqueKey, table: Int, database: [Row]) -> Bool {
  every at, row in database {
    every earlier in 0..at {
      row.table != table or not have_same_key(row, database[earlier], key)
    }
  }
}

// The key of each row matches a row that its parent could hold.
pub spec fn is_matched(key: ForeignKey, table: Int, database: [Row], tables: [Table]) -> Bool {
  every child in database {
    if child.table == table and is_bound(child, key.columns) {
      any parent in database {
        refers_to(child, parent, key)
          and if key.parent < tables.size { tables[key.parent].could_hold(parent.values) }
      }
    }
  }
}

// If the tables have no keys, this is true of every database.
pub spec fn obeys(database: [Row], tables: [Table]) -> Bool {
  every at, table in tables {
    (every key in table.unique_keys { is_unique(key, at, database) })
      and every key in table.foreign_keys { is_matched(key, at, database, tables) }
  }
}

// On every database that obeys the keys, the broad query gives each row that the narrow one does.
pub spec fn contains(broad: Select, narrow: Select, tables: [Table]) -> Bool {
  every database: List<Row> {
    every row: List<Value> {
      if obeys(database, tables) and gives(narrow, database, row) { gives(broad, database, row) }
    }
  }
}

pub spec fn give_same_rows(first: Select, second: Select, tables: [Table]) -> Bool {
  contains(first, second, tables) and contains(second, first, tables)
}

pub spec fn gives_nothing(select: Select, tables: [Table]) -> Bool {
  every database: List<Row> {
    every row: List<Value> {
      not obeys(database, tables) or not gives(select, database, row)
    }
  }
}

pub fn meets_keys(select: Select, tables: [Table]) -> Bool {
  select.tables.any(table => tables[table].has_keys())
}

// A broken key, with the first row that breaks it and the number that do. Rows go by their
// positions in the database.
pub data Breach { row: Size, fault: Fault, count: Int }
pub type Fault = repeats(UniqueKey, earlier: Size) | has_no_parent(ForeignKey)

spec fn is_repeat(at: Int, key: UniqueKey, table: Int, database: [Row]) -> Bool {
  0 <= at < database.size
    and database[at].table == table
    and any earlier in 0..at { have_same_key(database[at], database[earlier], key) }
}

spec fn is_orphan(at: Int, key: ForeignKey, table: Int, database: [Row]) -> Bool {
  0 <= at < database.size
    and database[at].table == table
    and is_bound(database[at], key.columns)
    and not any parent in database { refers_to(database[at], parent, key) }
}

// The breach names the first row that repeats the key, and the earliest that it repeats. It counts
// those before `end` that do.
spec fn Breach.is_of_unique(self, key: UniqueKey, table: Int, database: [Row], end: Int) -> Bool {
  @fault is :repeats(broken, earlier)
    and broken == key
    and is_repeat(@row, key, table, database)
    and (every at in 0..@row { not is_repeat(at, key, table, database) })
    and earlier < @row
    and have_same_key(database[@row], database[earlier], key)
    and (every at in 0..earlier { not have_same_key(database[@row], database[at], key) })
    and @count == range_list(0, end).count(at => is_repeat(at, key, table, database))
}

spec fn Breach.is_of_foreign(self, key: ForeignKey, table: Int, database: [Row], end: Int) -> Bool {
  @fault == :has_no_parent(key)
    and is_orphan(@row, key, table, database)
    and (every at in 0..@row { not is_orphan(at, key, table, database) })
    and @count == range_list(0, end).count(at => is_orphan(at, key, table, database))
}

// The breach is true of one of this table's keys.
spec fn Breach.is_of(self, at: Int, database: [Row], tables: [Table]) -> Bool {
  tables.get(at) is some(table)
    and ((any key in table.unique_keys { @is_of_unique(key, at, database, database.size) })
      or any key in table.foreign_keys { @is_of_foreign(key, at, database, database.size) })
}

// Each of this table's keys is obeyed, or has a breach.
spec fn covers(breaches: [Breach], at: Int, database: [Row], tables: [Table]) -> Bool {
  tables.get(at) is some(table)
    and (every key in table.unique_keys {
      is_unique(key, at, database)
        or any breach in breaches { breach.is_of_unique(key, at, database, database.size) }
    })
    and every key in table.foreign_keys {
      is_matched(key, at, database, tables)
        or any breach in breaches { breach.is_of_foreign(key, at, database, database.size) }
    }
}

spec fn broken_key_count(at: Int, database: [Row], tables: [Table]) -> Int {
  table = tables.get(at) else return 0
  table.unique_keys.count(key => not is_unique(key, at, database))
    + table.foreign_keys.count(key => not is_matched(key, at, database, tables))
}

// There's a true breach for each broken key of the tables before `end`, and no other.
pub spec fn are_all_breaches(
  breaches: [Breach],
  database: [Row],
  tables: [Table],
  end: Int,
) -> Bool {
  (every at in 0..end { covers(breaches, at, database, tables) })
    and (every breach in breaches {
      any at in 0..end { breach.is_of(at, database, tables) }
    })
    and breaches.size == range_list(0, end).sum(at => broken_key_count(at, database, tables))
}

// Returns the first of `find_breaches`, without looking at the later keys.
pub fn find_breach(database: [Row], tables: [Table]) -> Breach? {
  proved require fits(database, tables)
  claim (result is none) == obeys(database, tables)

  if not tables.any(table => table.has_keys()) { return none }
  present = Set.of(database.map(row => row.table))
  for at, table in tables {
    if not present.has(at) { continue }
    for key in table.unique_keys {
      if find_repeats(key, at, database) is some(breach) { return breach }
    }

    for key in table.foreign_keys {
      if find_orphans(key, at, database) is some(breach) { return breach }
    }
  }

  none
}

// Returns a breach for each key that's broken.
pub fn find_breaches(database: [Row], tables: [Table]) -> List<Breach> {
  proved require fits(database, tables)
  claim are_all_breaches(result, database, tables, tables.size)
  claim result.is_empty() == obeys(database, tables)

  present = Set.of(database.map(row => row.table))
  var breaches = List<Breach>()
  for at in 0..tables.size {
    invariant are_all_breaches(breaches, database, tables, at)

    if present.has(at) { breaches.append(breaches_in(at, database, tables)) }
  }

  breaches
}

fn breaches_in(at: Size, database: [Row], tables: [Table]) -> List<Breach> {
  proved require at < tables.size and fits(database, tables)
  claim covers(result, at, database, tables)
  claim every breach in result { breach.is_of(at, database, tables) }
  claim result.size == broken_key_count(at, database, tables)

  table = tables[at]
  var breaches = List<Breach>()
  for done, key in table.unique_keys {
    invariant breaches.size
      == table.unique_keys[..done].count(other => not is_unique(other, at, database))

    if find_repeats(key, at, database) is some(breach) { breaches.push(breach) }
  }

  spec repeated = breaches.size
  for done, key in table.foreign_keys {
    invariant breaches.size
      == repeated
        + table.foreign_keys[..done].count(other => not is_matched(other, at, database, tables))

    if find_orphans(key, at, database) is some(breach) { breaches.push(breach) }
  }

  breaches
}

// Finds the rows that have the same key as an earlier one.
fn find_repeats(key: UniqueKey, table: Size, database: [Row]) -> Breach? {
  claim (result is none) == is_unique(key, table, database)
  claim if result is some(breach) { breach.is_of_unique(key, table, database, database.size) }

  var seen = Map<List<Value>, Size>(), breach: Breach? = none
  for at, row in database {
    invariant every values, earlier in seen {
      earlier < at
        and database[earlier].table == table
        and values_in(database[earlier], key.columns) == values
    }

    invariant if breach is some(first) {
      first.is_of_unique(key, table, database, at)
    } else {
      every done in 0..at { not is_repeat(done, key, table, database) }
    }

    invariant every position, done in database[..at] {
      if done.table == table and is_bound(done, key.columns) {
        seen.get(values_in(done, key.columns)) is some(earliest) and earliest <= position
      }
    }

    if row.table != table or has_null(row, key.columns) { continue }
    values = values_in(row, key.columns)
    prove seen.has(values) == is_repeat(at, key, table, database)
    if seen.get(values) is some(earlier) {
      count_stray(edit breach, at, :repeats(key, earlier))
    } else {
      seen[values] = at
    }
  }

  breach
}

// Finds the rows that match no row of the parent.
fn find_orphans(key: ForeignKey, table: Size, database: [Row]) -> Breach? {
  claim (result is none) == every child in database {
    if child.table == table and is_bound(child, key.columns) {
      any parent in database { refers_to(child, parent, key) }
    }
  }

  claim if result is some(breach) { breach.is_of_foreign(key, table, database, database.size) }

  var offered = Set<List<Value>>()
  for at, row in database {
    invariant every values in offered {
      any parent in database {
        parent.table == key.parent and values_in(parent, key.parent_columns) == values
      }
    }

    invariant every parent in database[..at] {
      if parent.table == key.parent { offered.has(values_in(parent, key.parent_columns)) }
    }

    if row.table == key.parent { offered.add(values_in(row, key.parent_columns)) }
  }

  var breach: Breach? = none
  for at, row in database {
    invariant if breach is some(first) {
      first.is_of_foreign(key, table, database, at)
    } else {
      every done in 0..at { not is_orphan(done, key, table, database) }
    }

    if row.table != table or has_null(row, key.columns) { continue }
    prove offered.has(values_in(row, key.columns)) == not is_orphan(at, key, table, database)
    if not offered.has(values_in(row, key.columns)) {
      count_stray(edit breach, at, :has_no_parent(key))
    }
  }

  breach
}

fn count_stray(edit breach: Breach?, row: Size, take fault: Fault) {
  if edit breach is some(first) {
    first.count += 1
  } else {
    breach = Breach { row, fault, count: 1 }
  }
}

pub fn check_reference(child: Row, parent: Row, key: ForeignKey) -> Bool {
  claim if result {
    is_bound(child, key.columns) and refers_to(child, parent, key)
  }

  parent.table == key.parent
    and not has_null(child, key.columns)
    and values_in(child, key.columns) == values_in(parent, key.parent_columns)
}

fn has_null(row: Row, columns: [Size]) -> Bool {
  claim result == not is_bound(row, columns)

  columns.any(column => row.value(column) == :null)
}

fn values_in(row: Row, columns: [Size]) -> List<Value> {
  claim result.size == columns.size
  claim every at, column in columns { result[at] == row.value(column) }

  columns.map(column => row.value(column))
}
