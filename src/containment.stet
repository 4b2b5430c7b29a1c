// Searches for a mapping of one query's sources onto another's.
import ./mapping { Mapping, has_no_mapping, image, is_mapping, maps }
import ./query { Query }
import ./search { Budget, Join, Options, OutOfSteps, Side, is_among, solves }
import ./select { Cell, Equality, Select, Term }

pub type Finding<T> = found(T) | no_mapping | undecided

spec fn is_wanted(mapping: List<Size>, broad: Select, narrow: Query, avoided: Size?) -> Bool {
  maps(mapping, broad, narrow) and every target in mapping { target != avoided }
}

// `avoided` is a source of the narrow query that the mapping may not use.
pub fn find_mapping(
  broad: Select,
  narrow: Query,
  steps: Size,
  avoided: Size? = none,
) -> Finding<Mapping> {
  claim if result is :found(mapping) { is_mapping(mapping, broad, narrow) }
  claim if result is :no_mapping and avoided is none { has_no_mapping(broad, narrow) }
  claim if result is :no_mapping {
    every mapping: List<Size> { not is_wanted(mapping, broad, narrow, avoided) }
  }

  claim if search_for_mapping failed { result is :undecided }

  var budget = Budget(steps)
  answer = search_for_mapping(broad, narrow, avoided, edit budget) catch OutOfSteps(_) {
    return :undecided
  }

  mapping = answer else return :no_mapping
  if not is_mapping(mapping, broad, narrow) { panic("the search returned a wrong mapping") }
  :found(mapping)
}

pub fn search_for_mapping(
  broad: Select,
  narrow: Query,
  avoided: Size?,
  edit budget: Budget,
) -> Mapping? {
  claim if succeeds and result is none {
    every mapping: List<Size> { not is_wanted(mapping, broad, narrow, avoided) }
  }

  if broad.outputs.size != narrow.select.outputs.size { return none }
  if narrow.is_impossible() { return [] }
  if not broad.tables.all(table => narrow.select.tables.has(table)) { return none }

  // Before the search proper, each source and term is tried against each target.
  parts = broad.tables.size + broad.outputs.size + 2 * broad.conditions.size
  budget.spend(parts * narrow.select.tables.size)

  var options = Options()
  for source, table in broad.tables {
    invariant options.size == source
    invariant every mapping: List<Size> {
      if is_wanted(mapping, broad, narrow, avoided) {
        every earlier, targets in options { targets.has(mapping[earlier]) }
      }
    }

    var targets = List<Size>()
    for target, other in narrow.select.tables {
      invariant every earlier in 0..target {
        if narrow.select.tables[earlier] == table and earlier != avoided { targets.has(earlier) }
      }

      if other == table and target != avoided { targets.push(target) }
    }

    if targets.is_empty() { return none }
    options.push(targets)
  }

  // Most queries on one table differ in a constant, which shows sooner than in a wide table's many
  // outputs and NOT NULL columns. A reduced form has its constants on the right.
  for condition in broad.conditions {
    invariant every mapping: List<Size> {
      if is_wanted(mapping, broad, narrow, avoided) { is_among(mapping, options) }
    }

    if condition.right is not :constant(_) { continue }
    if not restrict_side(edit options, condition.left, condition.right, narrow) { return none }
  }

  for at, output in broad.outputs {
    invariant every mapping: List<Size> {
      if is_wanted(mapping, broad, narrow, avoided) { is_among(mapping, options) }
    }

    wanted = narrow.representative(narrow.select.outputs[at])
    if not restrict(edit options, output, moved => narrow.representative(moved) == wanted) {
      return none
    }
  }

  for condition in broad.conditions {
    invariant every mapping: List<Size> {
      if is_wanted(mapping, broad, narrow, avoided) { is_among(mapping, options) }
    }

    if not restrict_side(edit options, condition.left, condition.right, narrow) { return none }
    if not restrict_side(edit options, condition.right, condition.left, narrow) { return none }
  }

  joins = broad.conditions.filter_map(condition => join_for(condition, narrow))

  // No mapping is lost in handing the question to the search.
  prove every mapping: List<Size> {
    if is_wanted(mapping, broad, narrow, avoided) { solves(mapping, options, joins) }
  }

  search.solve(options, joins, edit budget)
}

// Keeps the targets that the term's source could be sent to, judging by the term's image there.
// Returns whether any are left, or for a constant, whether it's allowed as it is.
fn restrict(edit options: Options, term: Term, allows: fn(Term) -> Bool) -> Bool {
  claim every mapping: List<Size> {
    if is_among(mapping, old options) and allows(image(term, mapping)) {
      result and is_among(mapping, options)
    }
  }

  :cell(cell) = term else return allows(term)
  options[cell.source].retain(target => allows(:cell(Cell { ..cell, source: target })))
  not options[cell.source].is_empty()
}

// Applies as much of `term = other` as can be judged from the term's source alone.
fn restrict_side(edit options: Options, term: Term, other: Term, narrow: Query) -> Bool {
  claim every mapping: List<Size> {
    if is_among(mapping, old options)
        and narrow.implies(image(term, mapping), image(other, mapping)) {
      result and is_among(mapping, options)
    }
  }

  restrict(
    edit options,
    term,
    moved => narrow.implies(moved, if other is :constant(_) { other } else { moved }),
  )
}

fn join_for(condition: Equality, narrow: Query) -> Join? {
  (:cell(left), :cell(right)) = (condition.left, condition.right) else return none
  if left == right { return none }
  Join { left: side_for(left, narrow), right: side_for(right, narrow) }
}

fn side_for(cell: Cell, narrow: Query) -> Side {
  keys = List.filled_by(narrow.select.tables.size, target => {
    narrow.representative(:cell(Cell { ..cell, source: target }))
  })

  Side { source: cell.source, keys }
}
