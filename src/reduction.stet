// Removes a query's redundant joins, which leaves its core.
import ./containment { find_mapping }
import ./evidence { Equivalence, Evidence }
import ./keys { give_same_rows }
import ./mapping { identity, image }
import ./query { Query }
import ./schema { Table }
import ./select { Cell, Equality, Select, Term }

// `evidence` leads from the query to its core.
// `is_undecided` says that a search ran out of steps, so one of those may still be redundant.
pub data Reduction { core: Query, evidence: Equivalence, is_undecided: Bool = false }

// The query's sources that its core has, in the core's order.
pub fn Reduction.kept(self) -> List<Size> { @evidence.back.sources() }

// Each search gets `steps` of its own, so that a hard join doesn't keep an easy one in.
pub fn reduce(query: Query, tables: [Table], steps: Size) -> Reduction {
  claim give_same_rows(query.select, result.core.select, tables)

  reduction = if query.is_impossible() { without_rows(query) } else { fold_sources(query, steps) }
  if not reduction.evidence.holds(query, reduction.core, tables) {
    panic("a core differs from its query")
  }

  reduction
}

fn without_rows(query: Query) -> Reduction {
  select = Select {
    tables: [],
    outputs: query.select.outputs.map(_ => Term.constant(:null)),
    conditions: [Equality { left: :constant(:number("1")), right: :constant(:number("0")) }],
  }

  Reduction {
    core: Query(select),
    evidence: Equivalence { forward: Evidence([]), back: Evidence([]) },
  }
}

// A source is redundant if the query maps onto itself without it. One pass is enough, since a
// source that the query needs is also needed by any equivalent part of it.
fn fold_sources(query: Query, steps: Size) -> Reduction {
  var reduction = keep_image(query, identity(query)), undecided = List<Size>()
  for original in reverse 0..query.select.tables.size {
    source = reduction.kept().find(original) else continue
    match find_mapping(reduction.core.select, reduction.core, steps, avoided: source) {
      :found(mapping) => {
        smaller = keep_image(reduction.core, mapping)
        reduction = Reduction {
          core: smaller.core,
          evidence: reduction.evidence.then(smaller.evidence),
        }
      }
      :no_mapping => {}
      :undecided => undecided.push(original)
    }
  }

  reduction.is_undecided = undecided.any(original => reduction.kept().has(original))
  reduction
}

// Given a mapping of the query onto itself, keeps just the sources that it uses.
fn keep_image(query: Query, mapping: [Size]) -> Reduction {
  kept = Set.of(mapping).keys().sorted()
  positions = Map.of_pairs(List.filled_by(kept.size, at => (kept[at], Size(at))))
  forward = mapping.map(target => positions[target])

  var classes = Map<Term, List<Term>>()
  for (cell, representative) in query.constrained_cells() {
    source = positions.get(cell.source) else continue
    classes.get_or_insert(representative, []).push(:cell(Cell { ..cell, source }))
  }

  select = Select {
    tables: kept.map(source => query.select.tables[source]),
    outputs: query.select.outputs.map(output => image(output, forward)),
    conditions: classes
      .map((representative, cells) => conditions_for(representative, cells))
      .join([]),
  }

  Reduction {
    core: Query(select),
    evidence: Equivalence { forward: Evidence(forward), back: Evidence(kept) },
  }
}

// Returns the fewest conditions that make these cells a class.
fn conditions_for(representative: Term, cells: [Term]) -> List<Equality> {
  if representative is :constant(_) {
    return cells.map(cell => Equality { left: cell, right: representative })
  }

  // A cell whose partners have all been removed still can't be null.
  others = if cells.size == 1 { cells } else { cells[1..] }
  others.map(cell => Equality { left: cells[0], right: cell })
}
