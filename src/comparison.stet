// Answers whether one saved query contains another, with the evidence either way.
import ./catalog { Catalog, Entry }
import ./containment { Finding }
import ./counterexample { Counterexample, find_counterexample, is_small_enough, separates }
import ./evidence { Evidence }
import ./keyed_search { find_evidence }
import ./keys { contains, gives_nothing, obeys }
import ./schema { Table, fits }
import ./select { Select }

pub type Verdict =
  | contained(Evidence)
  | not_contained(Counterexample)
  | other_width  // The narrow query never gives a row, but it has a different number of columns.
  | out_of_steps
  | depends_on_nulls  // No counterexample was found, but no one mapping covers every case.
  | left_open         // A circle of foreign keys led to neither a mapping nor a counterexample.

pub type Conclusion = equivalent | broader | narrower | unrelated | undecided

// `forward` says whether the first query contains the second, and `back` the reverse.
pub data Comparison { conclusion: Conclusion, forward: Verdict, back: Verdict }

// The evidence is about the queries as they were written. Only an example's size is the core's.
pub spec fn Verdict.is_true(self, broad: Entry, narrow: Entry, tables: [Table]) -> Bool {
  (above, below) = (broad.written.query, narrow.written.query)
  match self {
    :contained(evidence) => {
      evidence.holds(above.select, below, tables) and contains(above.select, below.select, tables)
    }
    :not_contained(example) => {
      separates(example, below.select, above.select)
        and fits(example.database, tables)
        and obeys(example.database, tables)
        and is_small_enough(example, narrow.reduction.core.select, tables)
    }
    :other_width =>
      gives_nothing(below.select, tables) and above.select.outputs.size != below.select.outputs.size
    :out_of_steps | :depends_on_nulls | :left_open => true
  }
}

// What each conclusion tells the reader about the first query's rows and the second's.
pub spec fn Conclusion.is_true(self, first: Select, second: Select, tables: [Table]) -> Bool {
  match self {
    :equivalent => contains(first, second, tables) and contains(second, first, tables)
    :broader => contains(first, second, tables) and not contains(second, first, tables)
    :narrower => contains(second, first, tables) and not contains(first, second, tables)
    :unrelated => first.outputs.size != second.outputs.size
      or (not contains(first, second, tables) and not contains(second, first, tables))
    :undecided => true
  }
}

pub spec fn Comparison.is_true(self, first: Entry, second: Entry, tables: [Table]) -> Bool {
  @conclusion.is_true(first.written.query.select, second.written.query.select, tables)
    and @forward.is_true(first, second, tables)
    and @back.is_true(second, first, tables)
}

pub fn compare(catalog: Catalog, first: Entry, second: Entry, steps: Size) -> Comparison {
  claim result.is_true(first, second, catalog.tables)
  claim result.conclusion == conclude(result.forward, result.back)

  forward = verdict(catalog, first, second, steps)
  back = verdict(catalog, second, first, steps)
  Comparison { conclusion: conclude(forward, back), forward, back }
}

fn conclude(forward: Verdict, back: Verdict) -> Conclusion {
  claim (result == :equivalent) == (forward is :contained(_) and back is :contained(_))
  claim (result == :broader) == (forward is :contained(_) and back is :not_contained(_))
  claim (result == :narrower) == (forward is :not_contained(_) and back is :contained(_))
  claim if forward is :out_of_steps or back is :out_of_steps { result == :undecided }

  match (forward, back) {
    (:contained(_), :contained(_)) => :equivalent
    (:contained(_), :not_contained(_)) => :broader
    (:not_contained(_), :contained(_)) => :narrower
    (:not_contained(_) | :other_width, :not_contained(_) | :other_width) => :unrelated
    else => :undecided
  }
}

fn verdict(catalog: Catalog, broad: Entry, narrow: Entry, steps: Size) -> Verdict {
  claim result.is_true(broad, narrow, catalog.tables)

  if not is_reduced_rightly(broad, catalog.tables)
      or not is_reduced_rightly(narrow, catalog.tables) {
    panic("a core differs from its query")
  }

  is_as_wide = broad.written.query.select.outputs.size == narrow.written.query.select.outputs.size
  if narrow.reduction.core.is_impossible() and not is_as_wide { return :other_width }

  finding = evidence_between(catalog, broad, narrow, steps)
  if finding is :found(composed) {
    evidence = simplified(composed, broad, narrow, catalog.tables, steps)
    if not evidence.holds(broad.written.query.select, narrow.written.query, catalog.tables) {
      panic("mappings didn't compose")
    }

    return :contained(evidence)
  }

  // The cores make the example smaller and the search quicker.
  match find_counterexample(
    narrow.reduction.core, broad.reduction.core.select, catalog.tables, steps,
  ) {
    :found(example) => :not_contained(example)
    :none_exists if finding is :no_mapping and is_as_wide => :depends_on_nulls
    :none_exists | :undecided => :out_of_steps
    :left_open => :left_open
  }
}

// Evidence that has passed through the cores may promise a row that the narrow query has itself, or
// merge rows for no reason.
fn simplified(
  composed: Evidence,
  broad: Entry,
  narrow: Entry,
  tables: [Table],
  steps: Size,
) -> Evidence {
  if composed.deductions.is_empty() { return composed }
  (above, below) = (broad.written.query.select, narrow.written.query)
  if not narrow.reduction.core.is_impossible()
      and find_evidence(above, below, tables, steps) is :found(direct) {
    return direct.trimmed(above, below, tables)
  }

  composed.trimmed(above, below, tables)
}

fn is_reduced_rightly(entry: Entry, tables: [Table]) -> Bool {
  entry.reduction.evidence.holds(entry.written.query, entry.reduction.core, tables)
}

// Uses what the hierarchy knows, and searches only if that's undecided.
fn evidence_between(
  catalog: Catalog,
  broad: Entry,
  narrow: Entry,
  steps: Size,
) -> Finding<Evidence> {
  if narrow.reduction.core.is_impossible() { return :found(narrow.reduction.evidence.back) }

  (above, below) = (broad.place.group, narrow.place.group)
  var finding = catalog.hierarchy.finding(above, below)
  if finding is :undecided {
    groups = catalog.hierarchy.groups
    finding = find_evidence(groups[above].core.select, groups[below].core, catalog.tables, steps)
  }

  :found(between_cores) = finding else return finding
  :found(broad.place.evidence.forward.then(between_cores).then(narrow.place.evidence.back))
}
