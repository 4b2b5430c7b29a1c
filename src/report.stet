// The text that each command prints.
import ./catalog { Catalog }
import ./intake { Summary }
import ./parser { name_sql }

fn names_text(names: [Text]) -> Text { names.map(name => name_sql(name)).join(", ") }

pub fn additions(summary: Summary) -> Text {
  var text = "Added {summary.tables.with_noun("table", "tables")}"
  text.add(" and {summary.queries.with_noun("query", "queries")}.")
  if summary.already_there > 0 {
    text.add(" Already there: {summary.already_there.with_commas()}.")
  }

  if summary.refusals.size > 0 { text.add(" Refused: {summary.refusals.size.with_commas()}.") }
  "{text}\n"
}

pub fn totals(catalog: Catalog) -> Text {
  queries = catalog.entries.size.with_noun("query", "queries")
  "The catalog has {queries} in {catalog.hierarchy.groups.size.with_noun("group", "groups")}.\n"
}

pub fn duplicates(catalog: Catalog) -> Text {
  var text = ""
  for _, names in catalog.members() {
    if names.size > 1 { text.add("{names_text(names)}\n") }
  }

  text
}
