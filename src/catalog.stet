// The tables, the saved queries and their hierarchy. This is all that's stored.
import bytes { Bytes }
import graph
import scan
import ./declaring { find_difference }
import ./hierarchy { GroupId, Hierarchy, Placement }
import ./keys { contains, give_same_rows }
import ./layering { Layer }
import ./named_query { NamedQuery, whole_table }
import ./parser { name_sql }
import ./reduction { Reduction, reduce }
import ./resolve { Unresolved, find_sources, read_alike, read_layer, resolve }
import ./schema { Table, are_same_names, name_key }
import ./scoping { is_flat_form }
import ./select { Select }
import ./syntax { Definition, SelectSyntax }
import ./tokens { block_comments, split_statements }

part rereading

// A saved query. `statement` is its text, and `place` leads from `written` to its group's core.
pub data Entry {
  name: Text,
  statement: Text,
  written: NamedQuery,
  reduction: Reduction,
  place: Placement,
  built_on: List<Text>,  // the keys of the saved queries in its FROM
}

// `entries` is keyed by `name_key`. A table never moves, since queries refer to its position.
pub type Catalog {
  pub readonly tables: List<Table> = [],
  pub readonly entries: Map<Text, Entry> = Map(),
  pub readonly hierarchy: Hierarchy,
}
  // No change loses an undecided pair.
  claim every method {
    if (old @hierarchy).is_complete() { @hierarchy.is_complete() }
  }

  // Only `remove` takes anything out, and nothing changes a table or a query as it was written.
  claim every method except [remove] { @keeps_all_of(old self) }

  // The statements of one `add` are built on each other before the catalog is next checked.
  claim every method {
    if (old self).has_true_reductions() { @has_true_reductions() }
  }

pub Catalog is Bytes { is_saved = true }

pub data Refused { message: Text }
pub type Addition = new_table | new_query | already_there

pub fn Catalog.new() -> Catalog {
  claim result.is_true() and result.hierarchy.is_complete()

  Catalog { hierarchy: Hierarchy() }
}

pub fn Catalog.entry(self, name: Str) -> read Entry {
  @entries.get(name_key(name))
    else fail Refused { message: "there's no query named {name_sql(name)}" }
}

pub fn Catalog.find_table(self, name: Str) -> Size? {
  key = name_key(name)
  @tables.find_where(table => name_key(table.name) == key)
}

pub fn Catalog.demand_no_query(self, name: Str) {
  if @entries.has(name_key(name)) { fail Refused { message: "a query has that name" } }
}

// The table has to have been given its keys. Adding the same one again changes nothing.
pub fn Catalog.add_table(edit self, take table: Table) -> Addition {
  claim if fails or result == :already_there { identical(self, old self) }
  claim if succeeds and result != :already_there {
    result == :new_table and @tables == (old @tables) + [old table]
  }

  @demand_no_query(table.name)
  if @find_table(table.name) is some(at) {
    difference = find_difference(@tables[at], table) else return :already_there
    fail Refused { message: difference.message }
  }

  @tables.push(table)
  :new_table
}

// Adding the same query again changes nothing, so an import can be repeated. Call `settle` after
// the last one.
pub fn Catalog.add_query(
  edit self,
  name: Str,
  select: SelectSyntax,
  statement: Str,
  steps: Size,
) -> Addition {
  claim if fails or result == :already_there { identical(self, old self) }
  claim if succeeds { result != :new_table }
  claim if succeeds and result == :new_query and (old self).has_true_reductions() {
    @entries.get(name_key(name)) is some(entry)
      and (old self).means(select, entry.written.query.select)
      and every source in select.sources {
        if (old @entries).has(name_key(source.name)) { entry.built_on.has(name_key(source.name)) }
      }
  }

  if @find_table(name) is not none { fail Refused { message: "a table has that name" } }
  written = @read_select(select) catch Unresolved(reason) {
    fail Refused { message: reason.message }
  }

  if @entries.get(name_key(name)) is some(existing) {
    if @is_restated_by(existing, select) { return :already_there }
    fail Refused { message: "a different query has that name, so remove it first" }
  }

  built_on = select.sources.map(source => name_key(source.name)).filter(key => @entries.has(key))
  reduction = reduce(written.query, @tables, steps)
  place = @hierarchy.file(reduction.core, @tables, steps)
  @entries[name_key(name)] = Entry {
    name,
    statement,
    place: Placement { ..place, evidence: reduction.evidence.then(place.evidence) },
    written,
    reduction,
    built_on,
  }

  :new_query
}

// The query has the columns and the rows of the saved query or the table that has this name.
pub spec fn Catalog.is_named(self, query: NamedQuery, name: Str) -> Bool {
  if @entries.get(name_key(name)) is some(entry) {
    query.labels == entry.written.labels
      and give_same_rows(query.query.select, entry.written.query.select, @tables)
  } else {
    any at, table in @tables {
      name_key(table.name) == name_key(name) and query.is_table(at, @tables)
    }
  }
}

// `flat` gives the rows that the SELECT makes of the tables and saved queries that it names.
pub spec fn Catalog.means(self, syntax: SelectSyntax, flat: Select) -> Bool {
  any queries: List<NamedQuery> {
    queries.size == syntax.sources.size
      and (every at, source in syntax.sources { @is_named(queries[at], source.name) })
      and is_flat_form(flat, syntax, queries)
  }
}

fn Catalog.read_select(self, syntax: SelectSyntax) -> NamedQuery {
  claim if succeeds and @has_true_reductions() { @means(syntax, result.query.select) }

  resolve(syntax, @sources_of(syntax), @tables)
}

fn Catalog.sources_of(self, syntax: SelectSyntax) -> List<NamedQuery> {
  find_sources(syntax.sources, name => @look_up(name))
}

// A saved query stands for its reduced form, so that redundant joins don't pile up in layers.
fn Catalog.look_up(self, name: Str) -> NamedQuery? {
  claim if result is some(query) and @has_true_reductions() { @is_named(query, name) }

  if @entries.get(name_key(name)) is some(entry) { return entry.reduced() }
  whole_table(try @find_table(name), @tables)
}

pub fn Catalog.has_name(self, name: Str) -> Bool {
  @entries.has(name_key(name)) or @find_table(name) is not none
}

// Returns whether everything that the definition selects from is here.
pub fn Catalog.has_sources_for(self, definition: Definition) -> Bool {
  :query(_, select) = definition else return true
  select.sources.all(source => @has_name(source.name))
}

// Removes all of these queries, or none if one is unknown or is still built on.
pub fn Catalog.remove(edit self, names: [Text]) {
  claim if fails { identical(self, old self) }
  claim @tables == old @tables
  claim if succeeds {
    every name in names { not @entries.has(name_key(name)) }
  }

  claim every key, was in old @entries {
    (any name in names { name_key(name) == key })
      or (@entries.get(key) is some(now) and identical(now, was))
  }

  // No query loses one that it's built on.
  claim every _, entry in @entries {
    every base in entry.built_on {
      if (old @entries).has(base) { @entries.has(base) }
    }
  }

  for name in names { _ = @entry(name) }
  keys = Set.of(names.map(name => name_key(name)))
  for key, entry in @entries {
    if not keys.has(key) and entry.built_on.first_where(base => keys.has(base)) is some(needed) {
      fail Refused {
        message: "{name_sql(entry.name)} is built on {name_sql(@entries[needed].name)}",
      }
    }
  }

  @entries.retain((key, _) => not keys.has(key))

  members = @members()
  for id in @hierarchy.groups.keys() {
    if not members.has(id) { @hierarchy.remove(id) }
  }
}

// Runs each undecided search again.
pub fn Catalog.retry(edit self, steps: Size) {
  for _, edit entry in @entries {
    if not entry.reduction.is_undecided { continue }
    entry.reduction = entry.reduction.then(reduce(entry.reduction.core, @tables, steps))
  }

  @hierarchy.retry(@tables, steps)
  @settle()
}

pub fn Catalog.undecided_count(self) -> Int {
  @hierarchy.undecided_pairs().size + @entries.count((_, entry) => entry.reduction.is_undecided)
}

pub fn Catalog.settle(edit self) {
  merged = @hierarchy.settle()
  for _, edit entry in @entries {
    moved = merged.get(entry.place.group) else continue
    entry.place = Placement { ..moved, evidence: entry.place.evidence.then(moved.evidence) }
  }
}

pub fn Entry.reduced(self) -> NamedQuery {
  aliases = @reduction.kept().map(source => @written.aliases[source])
  NamedQuery { query: @reduction.core, aliases, labels: @written.labels }
}

// Returns the `name_key` of this query and of each that it's built on, however far below.
pub fn Catalog.stack_of(self, entry: Entry) -> Set<Text> {
  graph.reachable([name_key(entry.name)], key => @entries[key].built_on)
}

// A reduced form gives its query's rows only if the keys hold, so they're checked in every table
// that it may rely on. That includes those that the queries below it have reduced away.
pub fn Catalog.tables_to_read(self, entry: Entry) -> Set<Size> {
  keyed = @stack_of(entry)
    .keys()
    .flat_map(key => @entries[key].written.query.select.tables)
    .filter(table => @tables[table].has_keys())
  graph.reachable(
    entry.reduction.core.select.tables + keyed,
    table => @tables[table].foreign_keys.map(key => key.parent),
  )
}

// Returns the names of each group's queries, in the order in which they were added.
pub fn Catalog.members(self) -> Map<GroupId, List<Text>> {
  claim every _, entry in @entries {
    result.get(entry.place.group) is some(names) and names.has(entry.name)
  }

  claim every id, names in result {
    every name in names {
      any _, entry in @entries { entry.name == name and entry.place.group == id }
    }
  }

  var members = Map<GroupId, List<Text>>()
  for _, entry in @entries {
    members.get_or_insert(entry.place.group, []).push(entry.name)
  }

  members
}

pub spec fn Catalog.keeps_all_of(self, earlier: Catalog) -> Bool {
  earlier.tables.is_prefix_of(@tables) and every key, was in earlier.entries {
    @entries.get(key) is some(now)
      and now.name == was.name
      and now.statement == was.statement
      and identical(now.written, was.written)
      and now.built_on == was.built_on
  }
}

pub spec fn Catalog.has_true_reductions(self) -> Bool {
  every _, entry in @entries {
    give_same_rows(entry.written.query.select, entry.reduction.core.select, @tables)
  }
}

pub spec fn Catalog.has_distinct_names(self) -> Bool {
  every key, entry in @entries {
    every other_key, other in @entries { key == other_key or entry.name != other.name }
  }
}

// Each query gives the same rows as its reduced form and as its group's core, and each link in
// the hierarchy is a true containment.
pub spec fn Catalog.is_true(self) -> Bool {
  @hierarchy.is_true(@tables)
    and @has_distinct_names()
    and @has_true_reductions()
    and every _, entry in @entries {
      @hierarchy.groups.get(entry.place.group) is some(group)
        and give_same_rows(entry.written.query.select, group.core.select, @tables)
    }
}

// Checks every mapping, and that each query is filed under its own name.
pub fn Catalog.check(self) -> Bool {
  claim if result { @is_true() }

  for key, entry in @entries {
    if key != name_key(entry.name) { return false }
    group = @hierarchy.groups.get(entry.place.group) else return false
    if not entry.reduction.evidence.holds(entry.written.query, entry.reduction.core, @tables) {
      return false
    }

    if not entry.place.evidence.holds(entry.written.query, group.core, @tables) { return false }
  }

  @hierarchy.check(@tables)
}

// What a user relies on in deleting a duplicate, or in using a broader query for a narrower one.
pub proof fn filing_loses_no_rows(catalog: Catalog, first_key: Text, second_key: Text) {
  require catalog.is_true()
  claim if catalog.entries.get(first_key) is some(first)
      and catalog.entries.get(second_key) is some(second) {
    (if first.place.group == second.place.group {
      give_same_rows(first.written.query.select, second.written.query.select, catalog.tables)
    })
      and if catalog.hierarchy.groups[second.place.group].broader.has(first.place.group) {
        contains(first.written.query.select, second.written.query.select, catalog.tables)
      }
  }
}
