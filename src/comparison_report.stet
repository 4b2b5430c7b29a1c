// The text of a comparison, with its mappings and counterexamples.
import unicode
import ./catalog { Entry }
import ./comparison { Comparison, Conclusion, Verdict }
import ./counterexample { Counterexample }
import ./deduction { Place }
import ./evidence { Evidence }
import ./named_query { NamedQuery }
import ./parser { name_sql }
import ./schema { ForeignKey, Table }

pub fn text(first: Entry, second: Entry, comparison: Comparison, tables: [Table]) -> Text {
  proved require comparison.is_true(first, second, tables)
  claim result.starts_with(
    headline(name_sql(first.name), comparison.conclusion, name_sql(second.name))
  )

  forward = verdict_text(first, second, comparison.forward, tables)
  back = verdict_text(second, first, comparison.back, tables)
  "{headline(name_sql(first.name), comparison.conclusion, name_sql(second.name))}\n\n{forward}\n{back}"
}

fn headline(first: Str, conclusion: Conclusion, second: Str) -> Text {
  match conclusion {
    :equivalent => "{first} and {second} are equivalent."
    :broader => "{first} is broader than {second}."
    :narrower => "{first} is narrower than {second}."
    :unrelated => "Neither of {first} and {second} contains the other."
    :undecided => "How {first} and {second} compare is undecided."
  }
}

fn verdict_text(broad: Entry, narrow: Entry, verdict: Verdict, tables: [Table]) -> Text {
  (a, b) = (name_sql(broad.name), name_sql(narrow.name))
  match verdict {
    :contained(evidence) => {
      rows = RowNames(evidence, narrow, tables)
      start = if evidence.rules_out(narrow.written.query, tables) {
        "{a} contains {b}, whose conditions can never all hold.\n"
      } else {
        "{a} contains {b}, by this mapping:\n{mapping_text(evidence, broad, rows)}"
      }

      start + merges_text(evidence, rows)
    }
    :not_contained(example) => {
      row = example.row.map(value => value.printable_sql()).join(", ")
      "{a} lacks the row ({row}), which {b} gives on this database:\n{database_text(example, tables)}"
    }
    :other_width => "{b} never gives a row, but it has a different number of columns from {a}.\n"
    :out_of_steps => "Whether {a} contains {b} is undecided: the search ran out of steps.\n"
    :left_open =>
      "Whether {a} contains {b} is undecided: a circle of foreign keys leaves it open.\n"
    :depends_on_nulls => {
      "Whether {a} contains {b} is undecided: there's no counterexample, but the mapping depends on which cells are null.\n"
    }
  }
}

fn mapping_text(evidence: Evidence, broad: Entry, rows: RowNames) -> Text {
  if evidence.mapping.is_empty() { return "  (no tables)\n" }
  var text = ""
  for source, target in evidence.mapping {
    text.add("  {broad.written.source_sql(source, rows.tables)} -> {rows.name(target)}\n")
  }

  text
}

fn merges_text(evidence: Evidence, rows: RowNames) -> Text {
  var text = ""
  for deduction in evidence.deductions {
    :merge(first, second, key) = deduction else continue
    table = rows.table(first)
    columns = table.columns_sql(table.unique_keys[key].columns)
    text.add("  {rows.name(first)} = {rows.name(second)}, by the key {columns}\n")
  }

  text
}

// The names of the narrow query's rows. `promises` has the child and the key of each promised one.
data RowNames { narrow: read NamedQuery, tables: [Table], promises: List<(Place, ForeignKey)> = [] }

fn RowNames.new(evidence: Evidence, narrow: Entry, tables: [Table]) -> RowNames {
  var rows = RowNames { narrow: narrow.written, tables }
  for deduction in evidence.deductions {
    :promise(child, key) = deduction else continue
    rows.promises.push((child, rows.table(child).foreign_keys[key]))
  }

  rows
}

fn RowNames.table(self, place: Place) -> read Table {
  match place {
    :source(source) => @tables[@narrow.query.select.tables[source]]
    :promised(count) => @tables[@promises[count].1.parent]
  }
}

// A promised row is named after the cells that refer to it, as in Customers(o.Customer). If
// another key would fit that name, it also has the columns referred to, as in Parts(ID = l.Part).
fn RowNames.name(self, place: Place) -> Text {
  match place {
    :source(source) => name_sql(@narrow.aliases[source])
    :promised(count) => {
      (child, key) = @promises[count]
      (owner, table, parent) = (@name(child), @table(child), @table(place))
      alike = table.foreign_keys.count(other => {
        other.parent == key.parent and other.columns.sorted() == key.columns.sorted()
      })

      cells = List.filled_by(key.columns.size, at => {
        cell = "{owner}.{name_sql(table.columns[key.columns[at]].name)}"
        referred = name_sql(parent.columns[key.parent_columns[at]].name)
        if alike > 1 { "{referred} = {cell}" } else { cell }
      })

      "{name_sql(parent.name)}({cells.join(", ")})"
    }
  }
}

// Tables with no rows are left out.
fn database_text(example: Counterexample, tables: [Table]) -> Text {
  if example.database.is_empty() { return "  (no rows)\n" }
  var text = ""
  for at, rows in example.database.group_by(row => row.table) {
    header = tables[at].columns.map(column => name_sql(column.name))
    cells = [header] + rows.map(row => row.values.map(value => value.printable_sql()))
    text.add("  {name_sql(tables[at].name)}\n")
    for line in unicode.format_table(cells, []).lines() { text.add("    {line}\n") }
  }

  text
}
