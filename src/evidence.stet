// The evidence that one query contains another under the tables' keys: some deductions about the
// narrow query, and then a mapping of the broad one onto what those leave.
import bytes { Bytes }
import ./deduction { Deduction, Place, deduce }
import ./keys { contains, give_same_rows }
import ./mapping { Mapping, is_mapping }
import ./query { Query }
import ./schema { Table }
import ./select { Select }

pub data Evidence { mapping: List<Place>, deductions: List<Deduction> = [] }

// Before there were keys, just the mapping was saved.
pub Evidence is Bytes {
  version = 2
  fn upgrade(take old: Mapping) -> Evidence { Evidence(old) }
}

// A mapping that needs no keys.
pub fn Evidence.new(mapping: [Size]) -> Evidence {
  Evidence { mapping: mapping.map(source => Place.source(source)) }
}

pub fn Evidence.holds(self, broad: Select, narrow: Query, tables: [Table]) -> Bool {
  claim if result { contains(broad, narrow.select, tables) }

  if @deductions.is_empty() {
    sources = @sources()
    return sources.size == @mapping.size and is_mapping(sources, broad, narrow)
  }

  deduced = deduce(narrow, @deductions, tables) else return false
  if deduced.query.is_impossible() { return is_mapping([], broad, deduced.query) }
  leaders = @mapping.filter_map(place => deduced.leader(place))
  leaders.size == @mapping.size and is_mapping(leaders, broad, deduced.query)
}

// Whether the deductions show that the narrow query can't give a row.
pub fn Evidence.rules_out(self, narrow: Query, tables: [Table]) -> Bool {
  deduce(narrow, @deductions, tables) is some(deduced) and deduced.query.is_impossible()
}

// Leaves out each merge that the evidence holds without.
pub fn Evidence.trimmed(self, broad: Select, narrow: Query, tables: [Table]) -> Evidence {
  var trimmed = copy self
  for at, deduction in reverse @deductions {
    if deduction is not :merge(_, _, _) { continue }
    _ = trimmed.deductions.remove(at)
    if not trimmed.holds(broad, narrow, tables) { trimmed.deductions.insert(at, deduction) }
  }

  trimmed
}

// The narrow query's own sources that the mapping leads to, in its order.
pub fn Evidence.sources(self) -> List<Size> {
  @mapping.filter_map(place => if place is :source(source) { source } else { none })
}

// Given that a contains b, and `next`, that b contains c, returns the evidence that a contains c.
// What was deduced about b is deduced again about its image in c.
pub fn Evidence.then(self, next: Evidence) -> Evidence {
  // Either c can't give a row, or b has no tables and so neither has a.
  if next.mapping.is_empty() { return next }

  promised = Size(next.deductions.count(deduction => deduction is :promise(_, _)))
  deductions = @deductions.map(deduction => match deduction {
    :merge(first, second, key) =>
      Deduction.merge(next.carry(first, promised), next.carry(second, promised), key)
    :promise(child, key) => :promise(next.carry(child, promised), key)
  })

  Evidence {
    mapping: @mapping.map(place => next.carry(place, promised)),
    deductions: (copy next.deductions) + deductions,
  }
}

// Returns the image of a place in the broad query. This evidence has promised that many rows
// itself.
fn Evidence.carry(self, place: Place, promised: Size) -> Place {
  match place {
    :source(source) => @mapping[source]
    :promised(count) => :promised(promised + count)
  }
}

// The evidence that two queries give the same rows: that the first contains the second, and that
// the second contains the first.
pub data Equivalence { forward: Evidence, back: Evidence }

pub fn Equivalence.holds(self, first: Query, second: Query, tables: [Table]) -> Bool {
  claim if result { give_same_rows(first.select, second.select, tables) }

  @forward.holds(first.select, second, tables) and @back.holds(second.select, first, tables)
}

// Given that a equals b, and `next`, that b equals c, returns the evidence that a equals c.
pub fn Equivalence.then(self, next: Equivalence) -> Equivalence {
  Equivalence { forward: @forward.then(next.forward), back: next.back.then(@back) }
}
