// Closes a chase: gives every foreign key a parent, with few rows. A value that a promised row made
// up may be assumed to be the key of a row that's already there. The query's own values never are,
// so a closed chase is a database on which the query gives its row.
part of chase

// A class was given another's value, so that this reference has this parent.
data Assumption { class: Size, reference: Reference, parent: Size }

// A circle of foreign keys is followed round at most `max_laps` times. If that leaves a row with no
// parent, or the steps run out, the chase isn't closed.
pub fn Chase.close(edit self, max_laps: Size, tables: [Table], edit budget: Budget) {
  @drop_assumptions()
  while not @is_impossible and not @give_parents(max_laps, tables, edit budget) {
    // The newest row shares a key with another, either in truth or only by an assumption.
    (count, assumptions) = (@events.size, copy @assumptions)
    @drop_assumptions()
    @merge_twins(tables)
    if @events.size > count { continue }
    newest = @rows[@rows.size - 1]
    classes =
      List.filled_by(tables[newest.table].columns.size, column => @root(newest.first_slot + column))
    blamed = assumptions.first_where(assumption => classes.has(assumption.class))
      else assumptions[assumptions.size - 1]
    if not @replace_by_promise(blamed.reference, max_laps, tables) { return }
  }
}

pub fn Chase.has_assumptions(self) -> Bool { not @assumptions.is_empty() }

// Narrows the query, so that this cell of the chase isn't null. No evidence can be taken after
// that.
pub fn Chase.fill(edit self, cell: Cell, tables: [Table]) {
  @drop_assumptions()
  @slots[@root(@slot(cell.source, cell.column))].is_filled = true
  @merge_twins(tables)
}

fn Chase.drop_assumptions(edit self) {
  @undo_assumptions(0)
  @is_closed = false
}

fn Chase.undo_assumptions(edit self, kept: Size) {
  for assumption in @assumptions[kept..] {
    @slots[assumption.class].assumed = assumption.class
    @rows[assumption.parent].shares -= 1
  }

  @assumptions.truncate(kept)
}

// Drops the assumptions, and gives the reference a parent of its own. Returns false if that would
// be a lap too many.
fn Chase.replace_by_promise(
  edit self,
  reference: Reference,
  max_laps: Size,
  tables: [Table],
) -> Bool {
  @drop_assumptions()
  if @laps(reference) >= max_laps { return false }
  @promise(reference, tables)
  if @twin_of(@rows.size - 1, tables) is not none { @merge_twins(tables) }
  true
}

// Returns false as soon as it promises a row that shares a key with another.
fn Chase.give_parents(edit self, max_laps: Size, tables: [Table], edit budget: Budget) -> Bool {
  var row = Size(0), is_complete = true
  while row < @rows.size {
    for at, key in tables[@rows[row].table].foreign_keys {
      if not @lacks_parent(row, key, edit budget) { continue }
      reference = Reference { row, key: at }
      if @assume_parent(reference, tables, edit budget) { continue }
      if @laps(reference) >= max_laps {
        is_complete = false
        continue
      }

      @promise(reference, tables)
      if @twin_of(@rows.size - 1, tables) is not none { return false }
    }

    row += 1
  }

  @is_closed = is_complete
  @output_tables = @find_output_tables(tables)
  true
}

fn Chase.lacks_parent(self, row: Size, key: ForeignKey, edit budget: Budget) -> Bool {
  budget.spend(1 + @rows_of(key.parent).size)
  @are_filled(row, key.columns)
    and @is_live(row)
    and not @rows_of(key.parent).any(parent => @agree(row, key.columns, parent, key.parent_columns))
}

// Returns how often the same foreign key was followed on the way to this row.
fn Chase.laps(self, reference: Reference) -> Size {
  var laps = Size(0), row = reference.row
  while @rows[row].origin is some(origin) {
    row = origin.row
    if @have_same_key(origin, reference) { laps += 1 }
  }

  laps
}

// The query's own rows only serve to close a circle.
fn Chase.assume_parent(
  edit self,
  reference: Reference,
  tables: [Table],
  edit budget: Budget,
) -> Bool {
  if reference.row < @source_count { return false }
  key = tables[@rows[reference.row].table].foreign_keys[reference.key]
  parents = @rows_of(key.parent)
    .filter(parent => @are_filled(parent, key.parent_columns))
    .sorted_by(parent => @rank(parent, reference))
  for parent in parents {
    if parent < @source_count and @laps(reference) == 0 { break }
    kept = @assumptions.size
    if @assume(reference, parent, tables, edit budget) { return true }
    @undo_assumptions(kept)
  }

  false
}

// Few joins should hold by chance. So the best parent was promised by the same foreign key, and is
// little shared. It's also midway from the query's own rows to the child, so that as a circle is
// followed further, it gets both longer and further from those.
fn Chase.rank(self, parent: Size, reference: Reference) -> (Bool, Bool, Bool, Size) {
  ChaseRow { origin, depth, shares, .. } = @rows[parent]
  child_depth = @rows[reference.row].depth
  is_alike = origin is some(other) and @have_same_key(other, reference) and parent != reference.row
  is_midway = child_depth <= 2 * depth and 4 * depth <= 3 * child_depth
  (origin is none, not is_alike, not is_midway, shares)
}

fn Chase.have_same_key(self, first: Reference, second: Reference) -> Bool {
  first.key == second.key and @rows[first.row].table == @rows[second.row].table
}

// Returns false if that would change one of the query's own values, or break a unique key.
fn Chase.assume(
  edit self,
  reference: Reference,
  parent: Size,
  tables: [Table],
  edit budget: Budget,
) -> Bool {
  key = tables[@rows[reference.row].table].foreign_keys[reference.key]
  var is_key_changed = false
  for at, column in key.columns {
    class = @class(@slot(reference.row, column))
    wanted = @class(@slot(parent, key.parent_columns[at]))
    if class == wanted { continue }
    if class < @own_slot_count { return false }
    @slots[class].assumed = wanted
    @assumptions.push(Assumption { class, reference, parent })
    @rows[parent].shares += 1
    is_key_changed = is_key_changed or @slots[class].is_in_key
  }

  if not is_key_changed { return true }
  budget.spend(@rows.size)
  not @in_table.any((_, rows) => rows.any(row => @twin_of(row, tables) is not none))
}
