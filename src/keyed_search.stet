// Searches for the evidence that one query contains another under the tables' keys.
import ./chase { Chase }
import ./containment { Finding, find_mapping }
import ./evidence { Evidence }
import ./keys { meets_keys }
import ./mapping { has_no_mapping }
import ./query { Query }
import ./schema { Table }
import ./search { Budget, OutOfSteps }
import ./select { Select }

// Most circles close at once, and a search that meets one that didn't tries again.
const first_laps = 2

// Returns the query's chase, closed if the steps allow, or none if the keys add nothing to it.
pub fn prepare(query: Query, tables: [Table], steps: Size) -> Chase? {
  if query.is_impossible() or not meets_keys(query.select, tables) { return none }
  var chase = Chase(query, tables), budget = Budget(steps)
  chase.close(first_laps, tables, edit budget) catch OutOfSteps(_) {}
  if chase.adds_nothing() { none } else { chase }
}

pub fn find_evidence(
  broad: Select,
  narrow: Query,
  tables: [Table],
  steps: Size,
) -> Finding<Evidence> {
  claim if result is :found(evidence) { evidence.holds(broad, narrow, tables) }
  claim if result is :no_mapping { has_no_mapping(broad, narrow) }
  claim if find_prepared returned :undecided { result is :undecided }

  find_prepared(broad, narrow, prepare(narrow, tables, steps), tables, steps)
}

// `chase` is what `prepare` returns for the narrow query. A mapping that needs no keys is
// preferred.
pub inline fn find_prepared(
  broad: Select,
  narrow: Query,
  chase: read Chase?,
  tables: [Table],
  steps: Size,
) -> Finding<Evidence> {
  claim if result is :found(evidence) { evidence.holds(broad, narrow, tables) }
  claim if result is :no_mapping { has_no_mapping(broad, narrow) }
  claim if find_mapping returned :undecided or find_in_chase returned :undecided {
    result is :undecided
  }

  match find_mapping(broad, narrow, steps) {
    :found(mapping) => checked(Evidence(mapping), broad, narrow, tables)
    :undecided => :undecided
    :no_mapping => {
      known = chase else return :no_mapping
      if not known.may_match(broad) { return :no_mapping }
      find_in_chase(broad, narrow, copy known, tables, steps)
    }
  }
}

fn find_in_chase(
  broad: Select,
  narrow: Query,
  take chase: Chase,
  tables: [Table],
  steps: Size,
) -> Finding<Evidence> {
  claim if result is :found(evidence) { evidence.holds(broad, narrow, tables) }
  claim if result is :no_mapping { Chase.find_match returned :unmapped }

  var budget = Budget(steps)
  found = chase.find_match(broad, tables, edit budget) catch OutOfSteps(_) { :left_open }
  match found {
    :mapped(targets) => checked(chase.evidence(targets), broad, narrow, tables)
    :unmapped => :no_mapping
    :left_open => {
      var fresh = Chase(narrow, tables), second_budget = Budget(steps)
      nearby = fresh.find_nearby(broad, tables, edit second_budget) catch OutOfSteps(_) { none }
      checked(fresh.evidence(nearby else return :undecided), broad, narrow, tables)
    }
  }
}

fn checked(
  take evidence: Evidence,
  broad: Select,
  narrow: Query,
  tables: [Table],
) -> Finding<Evidence> {
  if not evidence.holds(broad, narrow, tables) { panic("the search returned a wrong mapping") }
  :found(evidence)
}
