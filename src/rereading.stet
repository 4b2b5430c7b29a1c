// Recovers the SELECT that a query was filed from. An entry's `written` form has taken in its
// sources' reduced forms, so whoever needs the query's own layer reads its statement again.
//
// The statement may have been filed by an early version, which let a `--` comment run on past a CR.
// All that allows for that is in this file.
part of catalog

// The `written` forms can't tell whether two definitions are the same, since the reduced forms in
// them hide differences, and a retry may change those.
fn Catalog.is_restated_by(self, entry: Entry, select: SelectSyntax) -> Bool {
  filed = @filed_select(entry) else return false
  if filed == select { return true }  // This keeps a repeated import quick.
  if not are_same_names(filed.source_names(), select.source_names()) { return false }
  { read_alike(filed, select, @sources_of(filed), @tables) } catch Unresolved(_) { false }
}

// Returns the query's layer, and the names in its FROM. It's none if the statement can't be read.
//
// This is only for a query with keys below it. Keys came after the early version, and a filed table
// never gets any, so such a query was read as it is today. `filed_select` would be wrong here,
// since it may give up on a statement that reads both ways, and a lenient run has to go on.
pub fn Catalog.layer_on_keys(self, entry: Entry) -> (Layer, List<Text>)? {
  select = try select_in(entry.statement, block_comments)
  {
    some((read_layer(select, @sources_of(select), @tables).0, select.source_names()))
  } catch Unresolved(_) {
    none
  }
}

// The scanner's own line comments end only at LF, as the early version's did.
const early_comments = scan.Comments { ..block_comments, line: "--" }

// Returns the SELECT of a query that any version may have filed. The catalog doesn't say which did,
// so if the statement reads both ways, this takes the reading that gives its `written` form. It's
// none if neither does, as after a retry has reduced one of its sources.
fn Catalog.filed_select(self, entry: Entry) -> SelectSyntax? {
  today = select_in(entry.statement, block_comments)
  if not entry.statement.has('\r') { return today }
  early = select_in(entry.statement, early_comments)
  if early is none or early == today { return today }

  for reading in [today, early] {
    select = reading else continue
    if @gives_written_form(select, entry) { return select }
  }

  none
}

fn Catalog.gives_written_form(self, select: SelectSyntax, entry: Entry) -> Bool {
  again = @read_select(select) catch Unresolved(_) { return false }
  again.query.select == entry.written.query.select
    and are_same_names(again.aliases, entry.written.aliases)
    and are_same_names(again.labels, entry.written.labels)
}

// Returns none unless the whole text reads as one query.
fn select_in(statement: Str, comments: scan.Comments) -> SelectSyntax? {
  {
    [only] = split_statements(statement, comments) else return none
    :query(_, select) = syntax.parse(only) else return none
    if only.text == statement { some(select) } else { none }
  } catch _ {
    none
  }
}
