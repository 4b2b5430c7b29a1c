// Answers whether one saved query contains another, with the evidence either way.
import ./catalog { Catalog, Entry }
import ./containment { Finding, find_mapping }
import ./counterexample { Counterexample, find_counterexample, separates }
import ./mapping { Mapping, compose, contains, is_mapping }

pub type Verdict =
  | contained(Mapping)
  | not_contained(Counterexample)
  | other_width  // The narrow query never gives a row, but it has a different number of columns.
  | out_of_steps
  | depends_on_nulls  // No counterexample was found, but no one mapping covers every case.

// The evidence is about the queries as they were written, and is checked against those.
pub fn compare(catalog: Catalog, broad: Entry, narrow: Entry, steps: Size) -> Verdict {
  claim if result is :contained(mapping) {
    is_mapping(mapping, broad.written.query.select, narrow.written.query)
      and contains(broad.written.query.select, narrow.written.query.select)
  }

  claim if result is :not_contained(example) {
    separates(example, narrow.written.query.select, broad.written.query.select)
  }

  finding = mapping_between(catalog, broad, narrow, steps)
  if finding is :found(mapping) {
    if not is_mapping(mapping, broad.written.query.select, narrow.written.query) {
      panic("mappings didn't compose")
    }

    return :contained(mapping)
  }

  if narrow.written.query.is_impossible() { return :other_width }

  // The cores make the example smaller and the search quicker.
  if not is_reduced_rightly(broad) or not is_reduced_rightly(narrow) {
    panic("a core differs from its query")
  }

  match find_counterexample(
    narrow.reduction.core, broad.reduction.core.select, catalog.tables, steps,
  ) {
    :found(example) => :not_contained(example)
    :none_exists if finding is :no_mapping => :depends_on_nulls
    :none_exists | :undecided => :out_of_steps
  }
}

fn is_reduced_rightly(entry: Entry) -> Bool {
  entry.reduction.evidence.holds(entry.written.query, entry.reduction.core)
}

// Uses what the hierarchy knows, and searches only if that's undecided.
fn mapping_between(catalog: Catalog, broad: Entry, narrow: Entry, steps: Size) -> Finding {
  (above, below) = (broad.place.group, narrow.place.group)
  var finding = catalog.hierarchy.finding(above, below)
  if finding is :undecided {
    groups = catalog.hierarchy.groups
    finding = find_mapping(groups[above].core.select, groups[below].core, steps)
  }

  :found(between_cores) = finding else return finding
  :found(compose(compose(broad.place.evidence.forward, between_cores), narrow.place.evidence.back))
}
