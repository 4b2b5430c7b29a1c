// Removes a query's redundant joins, which leaves its core.
import ./containment { find_mapping }
import ./deduction { deduce }
import ./evidence { Equivalence, Evidence }
import ./keyed_search { find_evidence, prepare }
import ./keys { give_same_rows, meets_keys }
import ./mapping { identity, image }
import ./query { Query }
import ./schema { Table }
import ./select { Cell, Equality, Select, Term }

// `evidence` leads from the query to its core.
// `is_undecided` says that a search was undecided, so one of the core's joins may still be
// redundant.
pub data Reduction { core: Query, evidence: Equivalence, is_undecided: Bool = false }

// The query's sources that its core has, in the core's order.
pub fn Reduction.kept(self) -> List<Size> { @evidence.back.sources() }

// Given the reduction of this one's core, returns that of its query.
pub fn Reduction.then(self, take next: Reduction) -> Reduction {
  Reduction { ..next, evidence: @evidence.then(next.evidence) }
}

// Each search gets `steps` of its own, so that a hard join doesn't keep an easy one in.
pub fn reduce(query: Query, tables: [Table], steps: Size) -> Reduction {
  claim give_same_rows(query.select, result.core.select, tables)

  reduction = if query.is_impossible() {
    without_rows(query, Evidence([]))
  } else if meets_keys(query.select, tables) {
    reduce_by_keys(query, tables, steps)
  } else {
    fold_sources(query, steps)
  }

  if not reduction.evidence.holds(query, reduction.core, tables) {
    panic("a core differs from its query")
  }

  reduction
}

// Removes only the joins that are redundant on every database, even one that breaks keys.
pub fn reduce_without_keys(query: Query, steps: Size) -> Query {
  claim give_same_rows(query.select, result.select, [])

  if query.is_impossible() { return query }
  reduction = fold_sources(query, steps)
  if not reduction.evidence.holds(query, reduction.core, []) {
    panic("a core differs from its query")
  }

  reduction.core
}

fn reduce_by_keys(query: Query, tables: [Table], steps: Size) -> Reduction {
  merged = merge_sources(query, tables, steps)
  if merged.core.is_impossible() { return merged }

  var reduction = merged.then(fold_sources(merged.core, steps))
  if reduction.core.select.tables.any(table => not tables[table].foreign_keys.is_empty()) {
    reduction = reduction.then(drop_lookups(reduction.core, tables, steps))
  }

  Reduction { ..reduction, is_undecided: reduction.is_undecided or merged.is_undecided }
}

// Keeps one of each set of sources that the keys make one row, with all that they say of it.
fn merge_sources(query: Query, tables: [Table], steps: Size) -> Reduction {
  chase = prepare(query, tables, steps) else return unchanged(query)
  if chase.is_impossible { return without_rows(query, chase.evidence([])) }

  kept = chase.rows_where(_ => false)
  back = chase.evidence(kept)
  deduced = deduce(query, back.deductions, tables) else panic("a chase's deductions follow")
  core = keep_sources(deduced.query, kept) else panic("a merged source has no outputs")
  forward: List<Size> = deduced.leaders[..query.select.tables.size].map(leader => {
    kept.find(leader) else panic("a source is merged only into an earlier one")
  })

  Reduction {
    core,
    evidence: Equivalence { forward: Evidence(forward), back },
    is_undecided: not chase.is_closed,
  }
}

fn unchanged(query: Query) -> Reduction {
  same = Evidence(identity(query))
  Reduction { core: query, evidence: Equivalence { forward: same, back: same } }
}

// `back` shows that the query can't give a row.
fn without_rows(query: Query, take back: Evidence) -> Reduction {
  select = Select {
    tables: [],
    outputs: query.select.outputs.map(_ => Term.constant(:null)),
    conditions: [Equality { left: :constant(:number("1")), right: :constant(:number("0")) }],
  }

  Reduction { core: Query(select), evidence: Equivalence { forward: Evidence([]), back } }
}

// A source is redundant if the query maps onto itself without it. One pass is enough, since a
// source that the query needs is also needed by any equivalent part of it.
fn fold_sources(query: Query, steps: Size) -> Reduction {
  var reduction = keep_image(query, identity(query)), undecided = List<Size>()
  for original in reverse 0..query.select.tables.size {
    source = reduction.kept().find(original) else continue
    match find_mapping(reduction.core.select, reduction.core, steps, avoided: source) {
      :found(mapping) => reduction = reduction.then(keep_image(reduction.core, mapping))
      :no_mapping => {}
      :undecided => undecided.push(original)
    }
  }

  reduction.is_undecided = undecided.any(original => reduction.kept().has(original))
  reduction
}

// With foreign keys, a source is also redundant if the query maps onto the others and the rows that
// those promise.
fn drop_lookups(query: Query, tables: [Table], steps: Size) -> Reduction {
  var reduction = unchanged(query), is_undecided = false
  for source in reverse 0..query.select.tables.size {
    others = identity(reduction.core).filter(other => other != source)
    core = keep_sources(reduction.core, others) else continue
    match find_evidence(reduction.core.select, core, tables, steps) {
      :found(forward) => {
        reduction = reduction.then(Reduction {
          core,
          evidence: Equivalence { forward, back: Evidence(others) },
        })
      }
      :no_mapping => {}
      :undecided => is_undecided = true
    }
  }

  Reduction { ..reduction, is_undecided }
}

// Given a mapping of the query onto itself, keeps just the sources that it uses.
fn keep_image(query: Query, mapping: [Size]) -> Reduction {
  kept = Set.of(mapping).keys().sorted()
  positions = positions_of(kept)
  forward = mapping.map(target => positions[target])
  outputs = query.select.outputs.map(output => image(output, forward))
  core = part_of(query, kept, outputs, classes_among(query, positions))
  Reduction { core, evidence: Equivalence { forward: Evidence(forward), back: Evidence(kept) } }
}

// Returns none if an output is in another source, and nothing that's kept has to equal it.
fn keep_sources(query: Query, kept: [Size]) -> Query? {
  positions = positions_of(kept)
  classes = classes_among(query, positions)
  var outputs = List<Term>()
  for output in query.select.outputs {
    representative = query.representative(output)
    if output is :cell(cell) and positions.get(cell.source) is some(source) {
      outputs.push(:cell(Cell { ..cell, source }))
    } else if representative is :constant(_) {
      outputs.push(representative)
    } else {
      outputs.push((try classes.get(representative))[0])
    }
  }

  part_of(query, kept, outputs, classes)
}

fn positions_of(kept: [Size]) -> Map<Size, Size> {
  Map.of_pairs(List.filled_by(kept.size, at => (kept[at], Size(at))))
}

// Returns the cells that each class has in the kept sources, at their new positions.
fn classes_among(query: Query, positions: Map<Size, Size>) -> Map<Term, List<Term>> {
  var classes = Map<Term, List<Term>>()
  for (cell, representative) in query.constrained_cells() {
    source = positions.get(cell.source) else continue
    classes.get_or_insert(representative, []).push(:cell(Cell { ..cell, source }))
  }

  classes
}

fn part_of(
  query: Query,
  kept: [Size],
  take outputs: List<Term>,
  classes: Map<Term, List<Term>>,
) -> Query {
  Query(Select {
    tables: kept.map(source => query.select.tables[source]),
    outputs,
    conditions: classes
      .map((representative, cells) => conditions_for(representative, cells))
      .join([]),
  })
}

// Returns the fewest conditions that make these cells a class.
fn conditions_for(representative: Term, cells: [Term]) -> List<Equality> {
  if representative is :constant(_) {
    return cells.map(cell => Equality { left: cell, right: representative })
  }

  // A cell whose partners have all been removed still can't be null.
  others = if cells.size == 1 { cells } else { cells[1..] }
  others.map(cell => Equality { left: cells[0], right: cell })
}
