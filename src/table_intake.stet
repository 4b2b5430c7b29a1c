// Files the tables of an `add` that declares keys. A table is accepted only if its parents are, and
// foreign keys may form circles, so the tables of a circle are judged together.
import graph
import ./batch { Batch }
import ./catalog { Addition, Catalog, Refused }
import ./declaring {
  BadKey, Difference, KeySyntax, add_foreign_key, add_unique_key, find_columns, find_difference,
  has_columns,
}
import ./dependencies { Dependencies }
import ./parser { name_sql }
import ./schema { Table, name_key }
import ./table_syntax { AddedKey }

// A CREATE TABLE, whose `table` has only its columns, or an ALTER TABLE, which has none. `file` is
// a position among the files.
data Declaration { file: Size, name: Text, table: Table?, keys: List<KeySyntax> }

// A declaration's position in the batch's `creates`, or in its `alters`.
pub type Id = create(Size) | alter(Size)

// Every CREATE is judged before any ALTER.
fn Id.order(self) -> (Int, Size) {
  match self {
    :create(at) => (0, at)
    :alter(at) => (1, at)
  }
}

pub type TableIntake {
  declarations: Map<Id, Declaration> = Map(),
  unsettled: Map<Text, List<Id>> = Map(),  // by the `name_key` of their table
  refusals: Map<Id, Text> = Map(),
  additions: Map<Id, Addition> = Map(),
}

// The table that each definition in a circle would make. An ALTER of a table that only the catalog
// has is tried on a draft of its own.
type Drafts = Map<Id, Table>

// With no keys to give them, tables go straight to the catalog.
pub fn TableIntake.new(batch: Batch) -> TableIntake {
  var intake = TableIntake {}
  if batch.alters.is_empty() and not batch.creates.any(item => item.definition.declares_keys()) {
    return intake
  }

  for at, create in batch.creates {
    :table(table, keys) = create.definition else continue
    intake.declare(:create(at), Declaration { file: create.file, name: table.name, table, keys })
  }

  for at, alter in batch.alters {
    AddedKey { table: name, key } = alter.added
    intake.declare(:alter(at), Declaration { file: alter.file, name, table: none, keys: [key] })
  }

  intake
}

fn TableIntake.declare(edit self, id: Id, take declaration: Declaration) {
  @unsettled.get_or_insert(name_key(declaration.name), []).push(id)
  @declarations[id] = declaration
}

pub fn TableIntake.has(self, id: Id) -> Bool { @declarations.has(id) }

// Returns why a declaration was refused, once it's settled.
pub fn TableIntake.refusal(self, id: Id) -> Str? { try @refusals.get(id) }

// Returns what became of the CREATE TABLE at this position.
pub fn TableIntake.add(
  edit self,
  edit catalog: Catalog,
  at: Size,
  dependencies: Dependencies,
) -> Addition {
  @settle(edit catalog, :create(at), dependencies)
  @additions.get(:create(at)) else fail Refused { message: @refusals[:create(at)] }
}

// An ALTER is settled along with its table. This settles those that are left once every CREATE has
// had its turn, such as an ALTER of a table that only the catalog has.
pub fn TableIntake.settle_alters(edit self, edit catalog: Catalog, dependencies: Dependencies) {
  for id in @declarations.keys() {
    if id is :alter(_) { @settle(edit catalog, id, dependencies) }
  }
}

// The first time that a name is asked for, all of its declarations are filed or refused, after all
// that their foreign keys lead to.
fn TableIntake.settle(edit self, edit catalog: Catalog, id: Id, dependencies: Dependencies) {
  name = name_key(@declarations[id].name)
  if not @unsettled.has(name) { return }

  names = graph.reachable([name], child => @unsettled_parents(child)).keys()
  edges = names.flat_map(child => @unsettled_parents(child).map(parent => (child, parent)))
  for circle in graph.strongly_connected_components(names, edges) {
    ids = circle.flat_map(member => @unsettled.swap_remove(member) else [])
    @settle_circle(edit catalog, ids.sorted_by(other => other.order()), dependencies)
  }
}

// A key on columns that the table lacks is refused whatever its parent, so that keeps its turn.
fn TableIntake.unsettled_parents(self, name: Str) -> List<Text> {
  definitions = @unsettled[name].filter_map(id => @declarations[id].table)
  keys = @unsettled[name].flat_map(id => @declarations[id].keys).filter(key => {
    definitions.is_empty() or definitions.any(table => has_columns(table, key.columns))
  })

  parents_of(keys).filter(parent => @unsettled.has(parent))
}

// Returns the `name_key` of each table that these keys refer to.
pub fn parents_of(keys: [KeySyntax]) -> List<Text> {
  keys.filter_map(key => if key.kind is :foreign(reference) {
    name_key(reference.parent)
  } else {
    none
  })
}

// One refusal can cause others, so after any, the rest are judged afresh.
fn TableIntake.settle_circle(
  edit self,
  edit catalog: Catalog,
  take ids: List<Id>,
  dependencies: Dependencies,
) {
  ids.retain(id => id is not :create(at) or dependencies.first_change(at) is none)
  loop {
    var drafts = @first_drafts(ids, catalog, dependencies)
    faults = @find_faults(ids, edit drafts, catalog, dependencies)
    if faults.is_empty() {
      for id in ids { @additions[id] = :already_there }
      for id, table in drafts { @additions[id] = catalog.add(:table(table, []), "", 0) }
      return
    }

    for id, reason in faults { @refusals[id] = reason }
    ids.retain(id => not faults.has(id))
  }
}

fn TableIntake.first_drafts(
  self,
  ids: [Id],
  catalog: Catalog,
  dependencies: Dependencies,
) -> Drafts {
  var drafts = Drafts()
  for id in ids {
    Declaration { file, name, table, .. } = @declarations[id]
    if table is some(defined) {
      drafts[id] = defined
    } else if dependencies.readable_definers(name, file) is some([])
        and catalog.find_table(name) is some(filed) {
      drafts[id] = catalog.tables[filed]
    }
  }

  drafts
}

// Returns the drafts that a statement gives its keys to.
fn TableIntake.targets(self, id: Id, drafts: Drafts, dependencies: Dependencies) -> List<Id> {
  if drafts.has(id) { return [id] }
  definers = @definitions_of(@declarations[id].name, @declarations[id].file, dependencies)
  if definers.is_empty() { fail no_table(@declarations[id].name) }
  definers
}

// Gives the drafts their keys, in stages. Returns the statements that fail the first stage that any
// does, with the reasons.
fn TableIntake.find_faults(
  self,
  ids: [Id],
  edit drafts: Drafts,
  catalog: Catalog,
  dependencies: Dependencies,
) -> Map<Id, Text> {
  // The first definition of a new name is the one that's filed, at the next free position.
  var positions = Map<Text, Size>(), new_tables = List<Id>()
  for id, table in drafts {
    _ = positions.get_or_insert_by(name_key(table.name), () => {
      catalog.find_table(table.name) else {
        new_tables.push(id)
        catalog.tables.size + new_tables.size - 1
      }
    })
  }

  var faults = faults_of(ids, id => {
    if drafts.has(id) { catalog.demand_no_query(@declarations[id].name) }
    for target in @targets(id, drafts, dependencies) {
      for key in @declarations[id].keys {
        if key.kind is :foreign(_) {
          _ = find_columns(drafts[target], key.columns)
        } else {
          add_unique_key(edit drafts[target], key.columns, key.kind == :primary)
        }
      }
    }
  })

  if not faults.is_empty() { return faults }
  faults = faults_of(ids, id => {
    for key in @declarations[id].keys {
      :foreign(reference) = key.kind else continue
      definers = @definitions_of(reference.parent, @declarations[id].file, dependencies)
      position = positions.get(name_key(reference.parent))
        else catalog.find_table(reference.parent)
        else fail no_table(reference.parent)
      draft = if definers.first() is some(first) { drafts.get(first) } else { none }
      parent = copy (draft else catalog.tables[position])
      for target in @targets(id, drafts, dependencies) {
        add_foreign_key(edit drafts[target], key.columns, reference, parent, position)
      }
    }
  })

  // The keys come last, since a definition with other columns takes its ALTERs with it.
  for difference in Difference.all {
    if not faults.is_empty() { break }
    faults = faults_of(drafts.keys(), id => {
      position = positions[name_key(drafts[id].name)]
      rival = catalog.tables.get(position) else drafts[new_tables[position - catalog.tables.size]]
      if find_difference(rival, drafts[id]) != difference { return }
      if @declarations[id].table is not none { fail Refused { message: difference.message } }
      fail Refused { message: "it would change the keys of {name_sql(rival.name)}" }
    })
  }

  faults
}

fn faults_of(ids: [Id], check: fn(Id) fails Refused | BadKey) -> Map<Id, Text> {
  var faults = Map<Id, Text>()
  for id in ids {
    check(id) catch failure {
      faults[id] = match failure {
        Refused(reason) => reason.message
        BadKey(reason) => reason.message
      }
    }
  }

  faults
}

// Returns the statements that a name in this file stands for. They all have to be tables, and none
// may be refused.
fn TableIntake.definitions_of(self, name: Str, file: Size, dependencies: Dependencies) -> List<Id> {
  refused = Refused { message: "it refers to {name_sql(name)}, which was refused" }
  definers = dependencies.readable_definers(name, file) else fail refused
  for at in definers {
    if @refusals.has(:create(at)) or dependencies.first_change(at) is not none { fail refused }
    if not @has(:create(at)) {
      fail Refused { message: "{name_sql(name)} is a query, and not a table" }
    }
  }

  definers.map(at => Id.create(at))
}

fn no_table(name: Str) -> Refused {
  Refused { message: "there's no table named {name_sql(name)}" }
}
