// The text that each command prints.
import ./catalog { Catalog, Entry }
import ./hierarchy { GroupId }
import ./intake { Summary }
import ./listings { Line, are_duplicates, is_outline }
import ./parser { name_sql }

fn names_text(names: [Text]) -> Text { names.map(name => name_sql(name)).join(", ") }

pub fn additions(summary: Summary) -> Text {
  var text = "Added {summary.tables.with_noun("table", "tables")}"
  text.add(" and {summary.queries.with_noun("query", "queries")}.")
  if summary.already_there > 0 {
    text.add(" Already there: {summary.already_there.with_commas()}.")
  }

  if summary.refusals.size > 0 { text.add(" Refused: {summary.refusals.size.with_commas()}.") }
  "{text}\n"
}

pub fn totals(catalog: Catalog) -> Text {
  queries = catalog.entries.size.with_noun("query", "queries")
  groups = catalog.hierarchy.groups.size.with_noun("group", "groups")
  count = catalog.undecided_count()
  open = if count == 0 { "" } else { ", with {count.with_noun("search", "searches")} undecided" }
  "The catalog has {queries} in {groups}{open}.\n"
}

pub fn undecided(catalog: Catalog) -> Text {
  members = catalog.members()
  var text = ""
  for _, entry in catalog.entries {
    if entry.reduction.is_undecided {
      text.add("{name_sql(entry.name)} may have a redundant join\n")
    }
  }

  for (broad, narrow) in catalog.hierarchy.undecided_pairs() {
    text.add("{name_sql(members[broad][0])} may contain {name_sql(members[narrow][0])}\n")
  }

  text
}

pub fn duplicates(catalog: Catalog) -> Text {
  claim any listings.duplicates returned lines {
    result == duplicates_text(lines) and if catalog.is_true() { are_duplicates(lines, catalog) }
  }

  duplicates_text(listings.duplicates(catalog))
}

fn duplicates_text(lines: [List<Text>]) -> Text {
  lines.map(names => "{names_text(names)}\n").join("")
}

pub fn outline(catalog: Catalog) -> Text {
  claim any listings.outline returned lines {
    result == outline_text(lines) and if catalog.is_true() { is_outline(lines, catalog) }
  }

  outline_text(listings.outline(catalog))
}

fn outline_text(lines: [Line]) -> Text {
  var text = ""
  for line in lines {
    text.add("  ".repeat(line.depth))
    if line.is_repeat {
      text.add("{name_sql(line.names[0])} (see above)\n")
    } else {
      text.add("{line.names.map(name => name_sql(name)).join(" = ")}\n")
    }
  }

  text
}

pub fn details(catalog: Catalog, entry: Entry) -> Text {
  (id, members) = (entry.place.group, catalog.members())
  kept = entry.reduction.kept()
  var removed = List<Text>()
  for source in 0..entry.written.aliases.size {
    if not kept.has(source) {
      removed.push(entry.written.source_sql(source, catalog.tables))
    }
  }

  var text = "{entry.statement};\n\nReduced: {entry.reduced().sql(catalog.tables)};\n"
  if not removed.is_empty() { text.add("Redundant: {removed.join(", ")}\n") }
  if entry.reduction.core.is_impossible() { text.add("Its conditions can never all hold.\n") }
  if entry.reduction.is_undecided {
    text.add("It's undecided whether more joins are redundant.\n")
  }

  add_names(edit text, "Same as", members[id].filter(name => name != entry.name))
  add_names(edit text, "Just broader", first_names(catalog.hierarchy.nearest_broader(id), members))
  add_names(
    edit text,
    "Just narrower",
    first_names(catalog.hierarchy.nearest_narrower()[id], members),
  )
  pairs = catalog.hierarchy.undecided_pairs()
  maybe_above = pairs.filter_map(((broad, narrow)) => if narrow == id { broad } else { none })
  maybe_below = pairs.filter_map(((broad, narrow)) => if broad == id { narrow } else { none })
  add_names(edit text, "Undecided, may contain it", first_names(maybe_above, members))
  add_names(edit text, "Undecided, may be contained in it", first_names(maybe_below, members))
  text
}

// A group goes by the name of its first query.
fn first_names(groups: [GroupId], members: Map<GroupId, List<Text>>) -> List<Text> {
  groups.map(id => members[id][0])
}

fn add_names(edit text: Text, heading: Str, names: [Text]) {
  if not names.is_empty() { text.add("{heading}: {names_text(names)}\n") }
}
