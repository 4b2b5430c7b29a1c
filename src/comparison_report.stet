// The text of a comparison, with its mappings and counterexamples.
import unicode
import ./catalog { Entry }
import ./comparison { Comparison, Relation, Verdict }
import ./counterexample { Counterexample }
import ./mapping { Mapping }
import ./parser { name_sql }
import ./schema { Table }

pub fn text(first: Entry, second: Entry, comparison: Comparison, tables: [Table]) -> Text {
  proved require comparison.is_true(first, second, tables)
  claim result.starts_with(
    headline(name_sql(first.name), comparison.relation, name_sql(second.name))
  )

  forward = verdict_text(first, second, comparison.forward, tables)
  back = verdict_text(second, first, comparison.back, tables)
  "{headline(name_sql(first.name), comparison.relation, name_sql(second.name))}\n\n{forward}\n{back}"
}

fn headline(first: Str, relation: Relation, second: Str) -> Text {
  match relation {
    :equivalent => "{first} and {second} are equivalent."
    :broader => "{first} is broader than {second}."
    :narrower => "{first} is narrower than {second}."
    :unrelated => "Neither of {first} and {second} contains the other."
    :undecided => "How {first} and {second} compare is undecided."
  }
}

fn verdict_text(broad: Entry, narrow: Entry, verdict: Verdict, tables: [Table]) -> Text {
  (a, b) = (name_sql(broad.name), name_sql(narrow.name))
  match verdict {
    :contained(_) if narrow.written.query.is_impossible() => {
      "{a} contains {b}, whose conditions can never all hold.\n"
    }
    :contained(evidence) => "{a} contains {b}, by this mapping:\n{mapping_text(evidence.sources(), broad, narrow, tables)}"
    :not_contained(example) => {
      row = example.row.map(value => value.sql()).join(", ")
      "{a} lacks the row ({row}), which {b} gives on this database:\n{database_text(example, tables)}"
    }
    :other_width => "{b} never gives a row, but it has a different number of columns from {a}.\n"
    :out_of_steps => "Whether {a} contains {b} is undecided: the search ran out of steps.\n"
    :depends_on_nulls => {
      "Whether {a} contains {b} is undecided: there's no counterexample, but the mapping depends on which cells are null.\n"
    }
  }
}

fn mapping_text(mapping: Mapping, broad: Entry, narrow: Entry, tables: [Table]) -> Text {
  if mapping.is_empty() { return "  (no tables)\n" }
  var text = ""
  for source, target in mapping {
    text.add(
      "  {broad.written.source_sql(source, tables)} -> {name_sql(narrow.written.aliases[target])}\n"
    )
  }

  text
}

// Tables with no rows are left out.
fn database_text(example: Counterexample, tables: [Table]) -> Text {
  if example.database.is_empty() { return "  (no rows)\n" }
  var text = ""
  for at, rows in example.database.group_by(row => row.table) {
    header = tables[at].columns.map(column => name_sql(column.name))
    cells = [header] + rows.map(row => row.values.map(value => value.sql()))
    text.add("  {name_sql(tables[at].name)}\n")
    for line in unicode.format_table(cells, []).lines() { text.add("    {line}\n") }
  }

  text
}
