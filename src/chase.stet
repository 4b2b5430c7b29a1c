// Works out what the keys say of a query's rows, which is known as the chase (Maier, Mendelzon and
// Sagiv, 1979). It only proposes deductions, and evidence checks them.
//
// The rows that foreign keys promise may double with each table, and in a circle they never end. So
// a chase is closed by assumptions, which let promised rows share their parents.
import ./containment { search_for_mapping }
import ./deduction { Deduction, Place }
import ./evidence { Evidence }
import ./query { Query }
import ./schema { ForeignKey, Table }
import ./search { Budget }
import ./select { Cell, Equality, Select, Term }
import ./value { Value }

part closing, matching

// A row's foreign key, by its position among the table's.
data Reference { row: Size, key: Size }

// Its values are in the slots from `first_slot` on. `origin` is none for the query's own sources.
// `depth` counts the promises that led to it, and `shares` the assumptions that make it a parent.
data ChaseRow { table: Size, first_slot: Size, origin: Reference?, depth: Size, shares: Size = 0 }

// Slots with the same value form a class, which goes by the first of them. `parent` leads there,
// and `assumed` leads on to a class that it's only assumed to equal. The flags are about the class.
data Slot {
  parent: Size,
  assumed: Size,
  is_filled: Bool = false,  // It isn't null.
  is_in_key: Bool = false,  // Some row has it in a unique key.
  is_constant: Bool = false,
}

type Event = merged(kept: Size, dropped: Size, key: Size) | promised(row: Size)

pub type Chase {
  rows: List<ChaseRow> = [],                // The query's sources come first.
  in_table: Map<Size, List<Size>> = Map(),  // the rows that haven't been merged away
  slots: List<Slot> = [],
  source_count: Size,
  own_slot_count: Size = 0,
  constants: Map<Value, Size> = Map(),  // the slot of each
  outputs: List<Size> = [],             // the slot of each
  events: List<Event> = [],
  assumptions: List<Assumption> = [],
  output_tables: u64 = 0,  // Once it's closed, the `table_bit` of each table with the first output.
  pub readonly is_impossible: Bool,
  pub readonly is_closed: Bool = false,  // With the assumptions, the rows obey every key.
}

// Merges the query's own rows, and promises none yet.
pub fn Chase.new(query: Query, tables: [Table]) -> Chase {
  var chase = Chase { source_count: query.select.tables.size, is_impossible: query.is_impossible() }
  for table in query.select.tables { chase.add_row(table, none, tables) }
  for (cell, representative) in query.constrained_cells() {
    slot = chase.own_slot(:cell(cell))
    chase.slots[chase.root(slot)].is_filled = true
    chase.unite(slot, chase.own_slot(representative))
  }

  chase.outputs = query.select.outputs.map(output => chase.own_slot(output))
  chase.own_slot_count = chase.slots.size
  chase.merge_twins(tables)
  chase
}

fn Chase.add_row(edit self, table: Size, origin: Reference?, tables: [Table]) {
  first_slot = @slots.size
  @in_table.get_or_insert(table, []).push(@rows.size)
  depth = if origin is some(from) { @rows[from.row].depth + 1 } else { 0 }
  @rows.push(ChaseRow { table, first_slot, origin, depth })
  for column in tables[table].columns {
    // A query has its own conditions for its NOT NULL columns.
    is_filled = column.is_required and origin is not none
    @slots.push(Slot { parent: @slots.size, assumed: @slots.size, is_filled })
  }

  for key in tables[table].unique_keys {
    for column in key.columns { @slots[first_slot + column].is_in_key = true }
  }
}

// Gives a new constant a slot.
fn Chase.own_slot(edit self, term: Term) -> Size {
  match term {
    :cell(cell) => @slot(cell.source, cell.column)
    :constant(constant) => {
      slot = @constants.get_or_insert(constant, @slots.size)
      if slot == @slots.size {
        @slots.push(Slot {
          parent: slot,
          assumed: slot,
          is_filled: constant != :null,
          is_constant: true,
        })
      }

      slot
    }
  }
}

fn Chase.slot(self, row: Size, column: Size) -> Size { @rows[row].first_slot + column }

// Returns the class that a slot is known to be in.
fn Chase.root(self, slot: Size) -> Size {
  var root = slot
  while @slots[root].parent != root { root = @slots[root].parent }
  root
}

// Returns the class that a slot is in, given the assumptions.
fn Chase.class(self, slot: Size) -> Size {
  var class = @root(slot)
  while @slots[class].assumed != class { class = @slots[class].assumed }
  class
}

fn Chase.unite(edit self, first: Size, second: Size) {
  (kept, dropped) = (min(@root(first), @root(second)), max(@root(first), @root(second)))
  if kept == dropped { return }
  other = @slots[dropped]
  @slots[dropped].parent = kept
  edit class = @slots[kept]
  if class.is_constant and other.is_constant { @is_impossible = true }
  class.is_filled = class.is_filled or other.is_filled
  class.is_in_key = class.is_in_key or other.is_in_key
  class.is_constant = class.is_constant or other.is_constant
}

fn Chase.rows_of(self, table: Size) -> [Size] { @in_table.get(table) else [] }

fn Chase.is_live(self, row: Size) -> Bool { @rows_of(@rows[row].table).has(row) }

fn Chase.are_filled(self, row: Size, columns: [Size]) -> Bool {
  columns.all(column => @slots[@root(@slot(row, column))].is_filled)
}

fn Chase.agree(self, row: Size, columns: [Size], other: Size, other_columns: [Size]) -> Bool {
  for at, column in columns {
    if @class(@slot(row, column)) != @class(@slot(other, other_columns[at])) { return false }
  }

  true
}

// Returns an earlier row that shares a unique key with this one, and that key.
fn Chase.twin_of(self, row: Size, tables: [Table]) -> (Size, Size)? {
  table = @rows[row].table
  for at, key in tables[table].unique_keys {
    if not @are_filled(row, key.columns) { continue }
    for other in @rows_of(table) {
      if other == row { break }
      if @agree(row, key.columns, other, key.columns) { return (other, at) }
    }
  }

  none
}

// Merges rows until no two share a key. There may be no assumptions.
fn Chase.merge_twins(edit self, tables: [Table]) {
  loop {
    count = @events.size
    for row in 0..@rows.size {
      if @is_impossible { return }
      if not @is_live(row) { continue }
      (kept, key) = @twin_of(row, tables) else continue
      table = @rows[row].table
      for column in 0..tables[table].columns.size {
        @unite(@slot(kept, column), @slot(row, column))
      }

      @in_table[table].retain(other => other != row)
      @events.push(:merged(kept, row, key))
    }

    if @events.size == count { return }
  }
}

fn Chase.promise(edit self, reference: Reference, tables: [Table]) {
  key = tables[@rows[reference.row].table].foreign_keys[reference.key]
  row = @rows.size
  @add_row(key.parent, reference, tables)
  for at, column in key.columns {
    @unite(@slot(reference.row, column), @slot(row, key.parent_columns[at]))
  }

  @events.push(:promised(row))
}

// Whether the keys are known to add nothing to the query.
pub fn Chase.adds_nothing(self) -> Bool { @is_closed and @events.is_empty() }

// The query's own sources that haven't been merged away, and then the promised rows that `keep`
// accepts the table of.
pub fn Chase.rows_where(self, keep: fn(Size) -> Bool) -> List<Size> {
  List
    .filled_by(@rows.size, row => Size(row))
    .filter(row => (row < @source_count or keep(@rows[row].table)) and @is_live(row))
}

// Returns a query with these rows as its sources, and all that's known or assumed of them.
pub fn Chase.query_on(self, rows: [Size], tables: [Table]) -> Query {
  var terms = Map<Size, Term>(), conditions = List<Equality>()
  for constant, slot in @constants { terms[@root(slot)] = :constant(constant) }
  for source, row in rows {
    for column in 0..tables[@rows[row].table].columns.size {
      (cell, class) = (Term.cell(Cell { source, column }), @class(@slot(row, column)))
      term = terms.get_or_insert(class, cell)
      if @slots[class].is_filled { conditions.push(Equality { left: term, right: cell }) }
    }
  }

  Query(Select {
    tables: rows.map(row => @rows[row].table),
    outputs: @outputs.map(slot => terms[@root(slot)]),
    conditions,
  })
}

// Returns the evidence for a mapping onto these rows. It has every merge, but only the promises
// that those and the mapping need.
pub fn Chase.evidence(self, targets: [Size]) -> Evidence {
  var needed = Set.of(targets)
  for event in reverse @events {
    match event {
      :merged(kept, dropped, _) => needed.extend([kept, dropped])
      :promised(row) => if needed.has(row) and @rows[row].origin is some(origin) {
        needed.add(origin.row)
      }
    }
  }

  var places = Map<Size, Place>(), deductions = List<Deduction>()
  for source in 0..@source_count { places[source] = :source(source) }
  for event in @events {
    match event {
      :merged(kept, dropped, key) => deductions.push(:merge(places[kept], places[dropped], key))
      :promised(row) => if needed.has(row) and @rows[row].origin is some(origin) {
        deductions.push(:promise(places[origin.row], origin.key))
        places[row] = :promised(places.size - @source_count)
      }
    }
  }

  Evidence { mapping: targets.map(row => places[row]), deductions }
}
