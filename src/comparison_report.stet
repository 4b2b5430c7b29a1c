// The text of a comparison, with its mappings and counterexamples.
import unicode
import ./catalog { Entry }
import ./comparison { Verdict }
import ./counterexample { Counterexample }
import ./mapping { Mapping }
import ./parser { name_sql }
import ./schema { Table }

// `forward` says whether the first query contains the second, and `back` the reverse.
pub fn text(first: Entry, second: Entry, forward: Verdict, back: Verdict, tables: [Table]) -> Text {
  (a, b) = (name_sql(first.name), name_sql(second.name))
  headline = match relation(forward, back) {
    :equivalent => "{a} and {b} are equivalent."
    :broader => "{a} is broader than {b}."
    :narrower => "{a} is narrower than {b}."
    :unrelated => "Neither of {a} and {b} contains the other."
    :undecided => "How {a} and {b} compare is undecided."
  }

  "{headline}\n\n{verdict_text(first, second, forward, tables)}\n{verdict_text(second, first, back, tables)}"
}

type Relation = equivalent | broader | narrower | unrelated | undecided

fn relation(forward: Verdict, back: Verdict) -> Relation {
  claim (result == :equivalent) == (forward is :contained(_) and back is :contained(_))
  claim if forward is :out_of_steps or back is :out_of_steps { result == :undecided }

  match (forward, back) {
    (:contained(_), :contained(_)) => :equivalent
    (:contained(_), :not_contained(_)) => :broader
    (:not_contained(_), :contained(_)) => :narrower
    (:not_contained(_) | :other_width, :not_contained(_) | :other_width) => :unrelated
    else => :undecided
  }
}

fn verdict_text(broad: Entry, narrow: Entry, verdict: Verdict, tables: [Table]) -> Text {
  (a, b) = (name_sql(broad.name), name_sql(narrow.name))
  match verdict {
    :contained(_) if narrow.written.query.is_impossible() => {
      "{a} contains {b}, whose conditions can never all hold.\n"
    }
    :contained(mapping) =>
      "{a} contains {b}, by this mapping:\n{mapping_text(mapping, broad, narrow, tables)}"
    :not_contained(example) => {
      row = example.row.map(value => value.sql()).join(", ")
      "{a} lacks the row ({row}), which {b} gives on this database:\n{database_text(example, tables)}"
    }
    :other_width => "{b} never gives a row, but it has a different number of columns from {a}.\n"
    :out_of_steps => "Whether {a} contains {b} is undecided: the search ran out of steps.\n"
    :depends_on_nulls => {
      "Whether {a} contains {b} is undecided: there's no counterexample, but the mapping depends on which cells are null.\n"
    }
  }
}

fn mapping_text(mapping: Mapping, broad: Entry, narrow: Entry, tables: [Table]) -> Text {
  if mapping.is_empty() { return "  (no tables)\n" }
  var text = ""
  for source, target in mapping {
    text.add(
      "  {broad.written.source_sql(source, tables)} -> {name_sql(narrow.written.aliases[target])}\n"
    )
  }

  text
}

// Tables with no rows are left out.
fn database_text(example: Counterexample, tables: [Table]) -> Text {
  if example.database.is_empty() { return "  (no rows)\n" }
  var text = ""
  for at, rows in example.database.group_by(row => row.table) {
    header = tables[at].columns.map(column => name_sql(column.name))
    cells = [header] + rows.map(row => row.values.map(value => value.sql()))
    text.add("  {name_sql(tables[at].name)}\n")
    for line in unicode.format_table(cells, []).lines() { text.add("    {line}\n") }
  }

  text
}
