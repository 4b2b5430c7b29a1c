// Files the tables of an `add` that declares keys. A table is accepted only if its parents are, and
// foreign keys may form circles, so the tables of a circle are judged together.
import graph
import ./catalog { Addition, Catalog, Refused }
import ./declaring {
  BadKey, Difference, KeySyntax, add_foreign_key, add_unique_key, find_columns, find_difference,
  has_columns,
}
import ./dependencies { Dependencies }
import ./parser { name_sql }
import ./schema { Table, name_key }

// A CREATE TABLE, whose `table` has only its columns, or an ALTER TABLE, which has none. `file` is
// a position among the files.
pub data Declaration { file: Size, name: Text, table: Table?, keys: List<KeySyntax> }

// A declaration goes by its statement's position, as in `Dependencies`. The ALTERs come after
// all of those.
pub type TableIntake {
  declarations: Map<Size, Declaration> = Map(),
  unsettled: Map<Text, List<Size>> = Map(),  // by the `name_key` of their table
  refusals: Map<Size, Text> = Map(),
  additions: Map<Size, Addition> = Map(),
}

// The table that each definition in a circle would make. An ALTER of a table that only the catalog
// has is tried on a draft of its own.
type Drafts = Map<Size, Table>

pub fn TableIntake.new() -> TableIntake { TableIntake {} }

pub fn TableIntake.declare(edit self, at: Size, take declaration: Declaration) {
  @unsettled.get_or_insert(name_key(declaration.name), []).push(at)
  @declarations[at] = declaration
}

pub fn TableIntake.has(self, at: Size) -> Bool { @declarations.has(at) }

pub fn TableIntake.is_refused(self, at: Size) -> Bool { @refusals.has(at) }

// Returns what became of a statement. The first time that a name is asked for, its tables are
// filed, with all that their foreign keys lead to.
pub fn TableIntake.add(
  edit self,
  edit catalog: Catalog,
  at: Size,
  dependencies: Dependencies,
) -> Addition {
  name = name_key(@declarations[at].name)
  if @unsettled.has(name) {
    names = graph.reachable([name], child => @unsettled_parents(child)).keys()
    edges = names.flat_map(child => @unsettled_parents(child).map(parent => (child, parent)))
    for circle in graph.strongly_connected_components(names, edges) {
      statements = circle.flat_map(member => @unsettled.swap_remove(member) else []).sorted()
      @settle(edit catalog, statements, dependencies)
    }
  }

  @additions.get(at) else fail Refused { message: @refusals[at] }
}

// A key on columns that the table lacks is refused whatever its parent, so that keeps its turn.
fn TableIntake.unsettled_parents(self, name: Str) -> List<Text> {
  definitions = @unsettled[name].filter_map(at => @declarations[at].table)
  keys = @unsettled[name].flat_map(at => @declarations[at].keys).filter(key => {
    definitions.is_empty() or definitions.any(table => has_columns(table, key.columns))
  })

  parents_of(keys).filter(parent => @unsettled.has(parent))
}

// Returns the `name_key` of each table that these keys refer to.
pub fn parents_of(keys: [KeySyntax]) -> List<Text> {
  keys.filter_map(key => if key.kind is :foreign(reference) {
    name_key(reference.parent)
  } else {
    none
  })
}

// One refusal can cause others, so after any, the rest are judged afresh.
fn TableIntake.settle(
  edit self,
  edit catalog: Catalog,
  take statements: List<Size>,
  dependencies: Dependencies,
) {
  statements.retain(at => @declarations[at].table is none or dependencies.first_change(at) is none)
  loop {
    var drafts = @first_drafts(statements, catalog, dependencies)
    faults = @find_faults(statements, edit drafts, catalog, dependencies)
    if faults.is_empty() {
      for at in statements { @additions[at] = :already_there }
      for at, table in drafts { @additions[at] = catalog.add(:table(table, []), "", 0) }
      return
    }

    for at, reason in faults { @refusals[at] = reason }
    statements.retain(at => not faults.has(at))
  }
}

fn TableIntake.first_drafts(
  self,
  statements: [Size],
  catalog: Catalog,
  dependencies: Dependencies,
) -> Drafts {
  var drafts = Drafts()
  for at in statements {
    Declaration { file, name, table, .. } = @declarations[at]
    if table is some(defined) {
      drafts[at] = defined
    } else if dependencies.readable_definers(name, file) is some([])
        and catalog.find_table(name) is some(filed) {
      drafts[at] = catalog.tables[filed]
    }
  }

  drafts
}

// Returns the drafts that a statement gives its keys to.
fn TableIntake.targets(self, at: Size, drafts: Drafts, dependencies: Dependencies) -> List<Size> {
  if drafts.has(at) { return [at] }
  definers = @definitions_of(@declarations[at].name, @declarations[at].file, dependencies)
  if definers.is_empty() { fail no_table(@declarations[at].name) }
  definers
}

// Gives the drafts their keys, in stages. Returns the statements that fail the first stage that any
// does, with the reasons.
fn TableIntake.find_faults(
  self,
  statements: [Size],
  edit drafts: Drafts,
  catalog: Catalog,
  dependencies: Dependencies,
) -> Map<Size, Text> {
  // The first definition of a new name is the one that's filed, at the next free position.
  var positions = Map<Text, Size>(), new_tables = List<Size>()
  for at, table in drafts {
    _ = positions.get_or_insert_by(name_key(table.name), () => {
      catalog.find_table(table.name) else {
        new_tables.push(at)
        catalog.tables.size + new_tables.size - 1
      }
    })
  }

  var faults = faults_of(statements, at => {
    if drafts.has(at) { catalog.demand_no_query(@declarations[at].name) }
    for target in @targets(at, drafts, dependencies) {
      for key in @declarations[at].keys {
        if key.kind is :foreign(_) {
          _ = find_columns(drafts[target], key.columns)
        } else {
          add_unique_key(edit drafts[target], key.columns, key.kind == :primary)
        }
      }
    }
  })

  if not faults.is_empty() { return faults }
  faults = faults_of(statements, at => {
    for key in @declarations[at].keys {
      :foreign(reference) = key.kind else continue
      definers = @definitions_of(reference.parent, @declarations[at].file, dependencies)
      position = positions.get(name_key(reference.parent))
        else catalog.find_table(reference.parent)
        else fail no_table(reference.parent)
      draft = if definers.first() is some(first) { drafts.get(first) } else { none }
      parent = copy (draft else catalog.tables[position])
      for target in @targets(at, drafts, dependencies) {
        add_foreign_key(edit drafts[target], key.columns, reference, parent, position)
      }
    }
  })

  // The keys come last, since a definition with other columns takes its ALTERs with it.
  for difference in Difference.all {
    if not faults.is_empty() { break }
    faults = faults_of(drafts.keys(), at => {
      position = positions[name_key(drafts[at].name)]
      rival = catalog.tables.get(position) else drafts[new_tables[position - catalog.tables.size]]
      if find_difference(rival, drafts[at]) != difference { return }
      if @declarations[at].table is not none { fail Refused { message: difference.message } }
      fail Refused { message: "it would change the keys of {name_sql(rival.name)}" }
    })
  }

  faults
}

fn faults_of(statements: [Size], check: fn(Size) fails Refused | BadKey) -> Map<Size, Text> {
  var faults = Map<Size, Text>()
  for at in statements {
    check(at) catch failure {
      faults[at] = match failure {
        Refused(reason) => reason.message
        BadKey(reason) => reason.message
      }
    }
  }

  faults
}

// Returns the statements that a name in this file stands for. They all have to be tables, and none
// may be refused.
fn TableIntake.definitions_of(
  self,
  name: Str,
  file: Size,
  dependencies: Dependencies,
) -> List<Size> {
  refused = Refused { message: "it refers to {name_sql(name)}, which was refused" }
  definers = dependencies.readable_definers(name, file) else fail refused
  for at in definers {
    if @is_refused(at) or dependencies.first_change(at) is not none { fail refused }
    if not @has(at) {
      fail Refused { message: "{name_sql(name)} is a query, and not a table" }
    }
  }

  definers
}

fn no_table(name: Str) -> Refused {
  Refused { message: "there's no table named {name_sql(name)}" }
}
