// What the keys add to a query: two of its rows may have to be one, and a row may promise another.
// Each deduction is checked as it's made, and is proved to lose no row of the answer.
import ./keys { contains, is_bound, is_matched, obeys, refers_to }
import ./query { Query, classes_are_true }
import ./schema { ForeignKey, Table }
import ./select { Cell, Equality, Row, Select, Term, all_hold, gives, value_of, yields }
import ./value { Value }

// One of the query's own sources, or a row that a deduction promised. Each kind counts from 0.
pub type Place = source(Size) | promised(Size)

// `key` is a position among the table's unique keys for a merge, and its foreign keys for a
// promise.
pub type Deduction =
  | merge(first: Place, second: Place, key: Size)
  | promise(child: Place, key: Size)

// The promised rows are further sources of `query`. Where two were merged, the later one is left
// with no conditions, and `leaders` has the source that now stands for each.
pub data Deduced { query: Query, source_count: Size, leaders: List<Size> }

pub fn Deduced.leader(self, place: Place) -> Size? {
  match place {
    :source(source) => if source < @source_count { @leaders.get(source) } else { none }
    :promised(count) => @leaders.get(@source_count + count)
  }
}

// Returns none if a deduction doesn't follow. It stops early if the conditions come to contradict
// each other.
pub fn deduce(query: Query, deductions: [Deduction], tables: [Table]) -> Deduced? {
  claim if result is some(deduced) { contains(deduced.query.select, query.select, tables) }

  source_count = query.select.tables.size
  var deduced = Deduced {
    query,
    source_count,
    leaders: List.filled_by(source_count, at => Size(at)),
  }

  for deduction in deductions {
    if deduced.query.is_impossible() { break }
    match deduction {
      :merge(first, second, key) => {
        (one, other) = (try deduced.leader(first), try deduced.leader(second))
        (kept, dropped) = (min(one, other), max(one, other))
        if kept == dropped { continue }
        deduced.query = Query(try merge(deduced.query, kept, dropped, key, tables))
        deduced.leaders =
          deduced.leaders.map(leader => if leader == dropped { kept } else { leader })
      }
      :promise(child, key) => {
        deduced.query = Query(try promise(deduced.query, try deduced.leader(child), key, tables))
        deduced.leaders.push(deduced.leaders.size)
      }
    }
  }

  deduced
}

fn cell(source: Size, column: Size) -> Term { :cell(Cell { source, column }) }

// Two sources that agree on a unique key are one row.
fn merge(query: Query, kept: Size, dropped: Size, key: Size, tables: [Table]) -> Select? {
  claim if result is some(merged) { contains(merged, query.select, tables) }

  table = try query.select.tables.get(kept)
  unique_key = try (try tables.get(table)).unique_keys.get(key)
  if query.select.tables.get(dropped) != table { return none }
  if not unique_key.columns.all(
    column => query.implies(cell(kept, column), cell(dropped, column))
  ) {
    return none
  }

  Select {
    tables: copy query.select.tables,
    outputs: query.select.outputs.map(output => moved(output, dropped, kept)),
    conditions: query.select.conditions.map(condition => Equality {
      left: moved(condition.left, dropped, kept),
      right: moved(condition.right, dropped, kept),
    }),
  }
}

fn moved(term: Term, from: Size, to: Size) -> Term {
  if term is :cell(at) and at.source == from { cell(to, at.column) } else { term }
}

// A foreign key with no null in it matches a row, which has no null in a NOT NULL column.
fn promise(query: Query, child: Size, key: Size, tables: [Table]) -> Select? {
  claim if result is some(longer) { contains(longer, query.select, tables) }

  table = try query.select.tables.get(child)
  foreign_key = try (try tables.get(table)).foreign_keys.get(key)
  parent = try tables.get(foreign_key.parent)
  if not query.select.is_closed() { return none }
  if foreign_key.columns.any(column => query.class_of(cell(child, column)) is none) { return none }

  added = query.select.tables.size
  longer = Select {
    tables: (copy query.select.tables) + [foreign_key.parent],
    outputs: copy query.select.outputs,
    conditions: (copy query.select.conditions)
      + promised_conditions(child, added, foreign_key, parent),
  }

  prove every database: List<Row> {
    every row: List<Value> {
      every picks: List<Size> {
        if obeys(database, tables) and yields(query.select, database, picks, row) {
          gives(longer, database, row)
        }
      }
    }
  } by {
    // The child's key has no null, so it has a parent, which the new source can pick.
    prove is_bound(database[picks[child]], foreign_key.columns)

    prove every pick, found in database {
      if refers_to(database[picks[child]], found, foreign_key) and parent.could_hold(found.values) {
        gives(longer, database, row)
      }
    } by {
      prove yields(longer, database, picks + [pick], row)
    }
  }

  longer
}

fn promised_conditions(child: Size, added: Size, key: ForeignKey, parent: Table) -> List<Equality> {
  claim every database: List<Row> {
    every picks: List<Size> {
      if child < picks.size
          and added < picks.size
          and picks[child] < database.size
          and picks[added] < database.size
          and is_bound(database[picks[child]], key.columns)
          and refers_to(database[picks[child]], database[picks[added]], key)
          and parent.could_hold(database[picks[added]].values) {
        all_hold(result, database, picks)
      }
    }
  }

  joins = List.filled_by(key.columns.size, at => Equality {
    left: cell(child, key.columns[at]),
    right: cell(added, key.parent_columns[at]),
  })

  required =
    List.filled_by(parent.columns.size, at => Size(at)).filter(at => parent.columns[at].is_required)
  joins + required.map(at => Equality { left: cell(added, at), right: cell(added, at) })
}
