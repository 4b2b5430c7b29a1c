// The evidence that one query contains another, and the check of that evidence.
//
// A mapping sends each source of the broad query to a source of the narrow one. If the narrow
// query's conditions then imply the broad one's, and their outputs line up, any rows that satisfy
// the narrow query also satisfy the broad one (Chandra and Merlin, 1977).
import ./query { Query, classes_are_true }
import ./select { Cell, Row, Select, Term, are_equal, gives, value_of, yields }
import ./value { Value }

pub type Mapping = List<Size>

// On every database, the broad query gives each row that the narrow one does.
pub spec fn always_contains(broad: Select, narrow: Select) -> Bool {
  every database: List<Row> {
    every row: List<Value> {
      if gives(narrow, database, row) { gives(broad, database, row) }
    }
  }
}

// Returns the narrow query's term for one of the broad query's.
pub fn image(term: Term, mapping: [Size]) -> Term {
  :cell(cell) = term else return term
  source = mapping.get(cell.source) else return :constant(:null)
  :cell(Cell { source, column: cell.column })
}

// What it takes to be a mapping. A query that can't give a row is contained in any other of its
// width, by the empty one.
pub spec fn maps(mapping: List<Size>, broad: Select, narrow: Query) -> Bool {
  broad.outputs.size == narrow.select.outputs.size
    and if narrow.is_impossible() {
      mapping.is_empty()
    } else {
      mapping.size == broad.tables.size
        and (every source, target in mapping {
          narrow.select.tables.get(target) == broad.tables[source]
        })
        and (every at, output in broad.outputs {
          narrow.representative(image(output, mapping))
            == narrow.representative(narrow.select.outputs[at])
        })
        and every condition in broad.conditions {
          narrow.implies(image(condition.left, mapping), image(condition.right, mapping))
        }
    }
}

pub spec fn has_no_mapping(broad: Select, narrow: Query) -> Bool {
  every mapping: List<Size> { not maps(mapping, broad, narrow) }
}

pub fn is_mapping(mapping: [Size], broad: Select, narrow: Query) -> Bool {
  claim result == maps(mapping, broad, narrow)
  claim if result { always_contains(broad, narrow.select) }

  if not passes_check(mapping, broad, narrow) { return false }
  prove every database: List<Row> {
    every row: List<Value> {
      every picks: List<Size> {
        if yields(narrow.select, database, picks, row) { gives(broad, database, row) }
      }
    }
  } by {
    carries_over(mapping, broad, narrow, database, picks, row)
  }

  true
}

fn passes_check(mapping: [Size], broad: Select, narrow: Query) -> Bool {
  if broad.outputs.size != narrow.select.outputs.size { return false }
  if narrow.is_impossible() { return mapping.is_empty() }
  if mapping.size != broad.tables.size { return false }
  for source, target in mapping {
    if narrow.select.tables.get(target) != broad.tables[source] { return false }
  }

  for at, output in broad.outputs {
    wanted = narrow.representative(narrow.select.outputs[at])
    if narrow.representative(image(output, mapping)) != wanted { return false }
  }

  broad.conditions.all(condition => {
    narrow.implies(image(condition.left, mapping), image(condition.right, mapping))
  })
}

proof fn carries_over(
  mapping: [Size],
  broad: Select,
  narrow: Query,
  database: List<Row>,
  picks: List<Size>,
  row: List<Value>,
) {
  require passes_check(mapping, broad, narrow), yields(narrow.select, database, picks, row)
  claim gives(broad, database, row)

  carried = mapping.map(target => picks[target])

  // Each broad source takes its target's row, so a term has the same value as its image.
  prove every term: Term {
    value_of(term, database, carried) == value_of(image(term, mapping), database, picks)
  }

  prove every condition in broad.conditions {
    are_equal(condition.left, condition.right, database, carried)
  } by {
    classes_are_true(narrow, database, picks, image(condition.left, mapping))
    classes_are_true(narrow, database, picks, image(condition.right, mapping))
  }

  prove every at, output in broad.outputs { row[at] == value_of(output, database, carried) } by {
    classes_are_true(narrow, database, picks, image(output, mapping))
    classes_are_true(narrow, database, picks, narrow.select.outputs[at])
  }
}

pub fn identity(query: Query) -> Mapping {
  if query.is_impossible() {
    []
  } else {
    List.filled_by(query.select.tables.size, source => Size(source))
  }
}
