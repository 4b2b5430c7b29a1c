// Searches for a mapping of one query's sources onto another's.
import ./mapping { Mapping, is_mapping }
import ./query { Query }
import ./search { Budget, Join, Options, OutOfSteps, Side }
import ./select { Cell, Equality, Select, Term }

pub type Finding = found(Mapping) | no_mapping | undecided

// `avoided` is a source of the narrow query that the mapping may not use.
pub fn find_mapping(broad: Select, narrow: Query, steps: Size, avoided: Size? = none) -> Finding {
  claim if result is :found(mapping) { is_mapping(mapping, broad, narrow) }
  claim if search_for_mapping failed { result is :undecided }

  var budget = Budget(steps)
  answer = search_for_mapping(broad, narrow, avoided, edit budget) catch OutOfSteps(_) {
    return :undecided
  }

  mapping = answer else return :no_mapping
  if not is_mapping(mapping, broad, narrow) { panic("the search returned a wrong mapping") }
  :found(mapping)
}

fn search_for_mapping(
  broad: Select,
  narrow: Query,
  avoided: Size?,
  edit budget: Budget,
) -> Mapping? {
  if broad.outputs.size != narrow.select.outputs.size { return none }
  if narrow.is_impossible() { return [] }
  if not broad.tables.all(table => narrow.select.tables.has(table)) { return none }

  // Before the search proper, each source and term is tried against each target.
  parts = broad.tables.size + broad.outputs.size + 2 * broad.conditions.size
  budget.spend(parts * narrow.select.tables.size)

  var options = Options()
  for table in broad.tables {
    var targets = List<Size>()
    for target, other in narrow.select.tables {
      if other == table and target != avoided { targets.push(target) }
    }

    if targets.is_empty() { return none }
    options.push(targets)
  }

  for at, output in broad.outputs {
    wanted = narrow.representative(narrow.select.outputs[at])
    if not restrict(edit options, output, moved => narrow.representative(moved) == wanted) {
      return none
    }
  }

  for condition in broad.conditions {
    if not restrict_side(edit options, condition.left, condition.right, narrow) { return none }
    if not restrict_side(edit options, condition.right, condition.left, narrow) { return none }
  }

  search.solve(
    options,
    broad.conditions.filter_map(condition => join_for(condition, narrow)),
    edit budget,
  )
}

// Keeps the targets that the term's source could be sent to, judging by the term's image there.
// Returns whether any are left, or for a constant, whether it's allowed as it is.
fn restrict(edit options: Options, term: Term, allows: fn(Term) -> Bool) -> Bool {
  :cell(cell) = term else return allows(term)
  options[cell.source].retain(target => allows(:cell(Cell { ..cell, source: target })))
  not options[cell.source].is_empty()
}

// Applies as much of `term = other` as can be judged from the term's source alone.
fn restrict_side(edit options: Options, term: Term, other: Term, narrow: Query) -> Bool {
  restrict(
    edit options,
    term,
    moved => narrow.implies(moved, if other is :constant(_) { other } else { moved }),
  )
}

fn join_for(condition: Equality, narrow: Query) -> Join? {
  (:cell(left), :cell(right)) = (condition.left, condition.right) else return none
  if left == right { return none }
  Join { left: side_for(left, narrow), right: side_for(right, narrow) }
}

fn side_for(cell: Cell, narrow: Query) -> Side {
  keys = List.filled_by(narrow.select.tables.size, target => {
    narrow.representative(:cell(Cell { ..cell, source: target }))
  })

  Side { source: cell.source, keys }
}
