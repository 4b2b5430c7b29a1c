// Searches for a mapping onto a chase. A closed chase is a database, so if there's no mapping onto
// it, there's none at all. A mapping that needs no assumption is a true one. Between those, one
// assumption is replaced by a promised row, and the search is made again.
part of chase

// `mapped` has a row for each of the broad query's sources.
pub type Match = mapped(List<Size>) | unmapped | left_open

pub fn Chase.find_match(edit self, broad: Select, tables: [Table], edit budget: Budget) -> Match {
  claim if succeeds and result is :unmapped { @is_closed or @is_impossible }

  max_laps = laps_for(broad)
  loop {
    if not @is_closed { @close(max_laps, tables, edit budget) }
    if @is_impossible {
      return if broad.outputs.size == @outputs.size { :mapped([]) } else { :unmapped }
    }

    targets = @find_targets(broad, tables, edit budget)
      else return if @is_closed { :unmapped } else { :left_open }
    reference = @first_assumed(broad, targets) else return :mapped(targets)
    if @replace_by_promise(reference, max_laps, tables) { continue }

    // The assumptions are gone now, and another mapping may never have needed them.
    return if @find_targets(broad, tables, edit budget) is some(found) {
      :mapped(found)
    } else {
      :left_open
    }
  }
}

// Looks for a mapping a level of promises at a time, with no assumptions. That can't show that
// there's none, but it finds a near one in a circle that's too tangled to close.
pub fn Chase.find_nearby(
  edit self,
  broad: Select,
  tables: [Table],
  edit budget: Budget,
) -> List<Size>? {
  for _ in 0..laps_for(broad) {
    for row in 0..@rows.size {
      for at, key in tables[@rows[row].table].foreign_keys {
        if @lacks_parent(row, key, edit budget) { @promise(Reference { row, key: at }, tables) }
      }
    }

    @merge_twins(tables)
    if @is_impossible { return [] }
    if @find_targets(broad, tables, edit budget) is some(targets) { return targets }
  }

  none
}

// A query's joins follow a circle round at most once for each of its sources. This is enough for
// both the way to a closed circle and the way round it to be longer than that.
fn laps_for(broad: Select) -> Size { 2 * broad.tables.size + 2 }

// Replaces the assumption that's nearest to the query's own rows. Returns false if that would
// follow a circle further than matters to the broad query.
pub fn Chase.unfold(edit self, broad: Select, tables: [Table]) -> Bool {
  reference = @nearest(@assumptions) else panic("only an assumption can be unfolded")
  @replace_by_promise(reference, laps_for(broad), tables)
}

// Of two in one row, the less followed key is chosen, so that each gets parents of its own.
fn Chase.nearest(self, assumptions: [Assumption]) -> Reference? {
  assumptions
    .map(assumption => assumption.reference)
    .min_by(reference => (@rows[reference.row].depth, @laps(reference)))
}

fn Chase.find_targets(self, broad: Select, tables: [Table], edit budget: Budget) -> List<Size>? {
  if not @may_match(broad) { return none }
  rows = @rows_where(table => broad.tables.has(table))
  mapping = try search_for_mapping(broad, @query_on(rows, tables), none, edit budget)
  mapping.map(source => rows[source])
}

// A quick test that rules out most queries: in a closed chase, each table, constant and output
// needs a row for it.
pub fn Chase.may_match(self, broad: Select) -> Bool {
  if broad.outputs.size != @outputs.size { return false }
  if not @is_closed { return true }
  if broad.outputs.first() is some(:cell(cell))
      and @output_tables & table_bit(broad.tables[cell.source]) == 0 {
    return false
  }

  if not broad.tables.all(table => @in_table.has(table)) { return false }
  for condition in broad.conditions {
    (:cell(cell), :constant(constant)) = (condition.left, condition.right) else continue
    slot = @constants.get(constant) else return false
    if not @is_held(slot, broad.tables[cell.source], cell.column) { return false }
  }

  for at, output in broad.outputs {
    :cell(cell) = output else continue
    if not @is_held(@outputs[at], broad.tables[cell.source], cell.column) { return false }
  }

  true
}

// Each new query meets every group's chase, and these bits spare it a look inside most of them.
fn table_bit(table: Size) -> u64 { u64(1) << (table % 64) }

fn Chase.find_output_tables(self, tables: [Table]) -> u64 {
  output = @outputs.first() else return 0
  var bits: u64 = 0
  for table, _ in @in_table {
    for column in 0..tables[table].columns.size {
      if @is_held(output, table, column) { bits |= table_bit(table) }
    }
  }

  bits
}

fn Chase.is_held(self, slot: Size, table: Size, column: Size) -> Bool {
  @rows_of(table).any(row => @class(@slot(row, column)) == @class(slot))
}

// Returns the reference behind an assumption that the mapping rests on. It's the nearest to the
// query's own rows, since replacing that one moves the rest of a chain of joins to other rows.
fn Chase.first_assumed(self, broad: Select, targets: [Size]) -> Reference? {
  var pairs = broad.conditions.map(condition => {
    (@image(condition.left, targets), @image(condition.right, targets))
  })

  for at, output in broad.outputs { pairs.push((@image(output, targets), @outputs[at])) }
  var doubted = Set<Size>()
  for pair in pairs {
    (some(left), some(right)) = pair else continue
    if @root(left) != @root(right) { doubted.extend([@root(left), @root(right)]) }
  }

  @nearest(@assumptions.filter(assumption => doubted.has(assumption.class)))
}

// Returns the slot for a term of the broad query, or none for a constant that the chase lacks.
fn Chase.image(self, term: Term, targets: [Size]) -> Size? {
  match term {
    :cell(cell) => @slot(targets[cell.source], cell.column)
    :constant(constant) => @constants.get(constant)
  }
}
