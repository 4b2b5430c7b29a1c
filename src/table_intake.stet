// Files the tables of an `add`, with their keys. A table is accepted only if its parents are, and
// foreign keys may form circles, so the tables of a circle are judged together. Any other table is
// a circle by itself.
import graph
import ./batch { Batch }
import ./catalog { Addition, Catalog, Refused }
import ./declaring {
  BadKey, KeySyntax, add_foreign_key, add_unique_key, find_columns, find_difference, has_columns,
}
import ./dependencies { Dependencies }
import ./parser { name_sql }
import ./schema { Table, name_key }
import ./table_syntax { AddedKey }

// A CREATE TABLE, whose `table` has only its columns, or an ALTER TABLE, which has none. `file` is
// a position among the files.
data Declaration { file: Size, name: Str, table: read Table?, keys: List<KeySyntax> }

// A declaration's position in the batch's `creates`, or in its `alters`.
pub type Id = create(Size) | alter(Size)

// Every CREATE is judged before any ALTER.
fn Id.order(self) -> (Int, Size) {
  match self {
    :create(at) => (0, at)
    :alter(at) => (1, at)
  }
}

// `filed` has the position of each of the catalog's tables, by its `name_key`, which saves
// searching them all for every name.
pub type TableIntake {
  filed: Map<Text, Size>,
  declarations: Map<Id, Declaration> = Map(),
  unsettled: Map<Text, List<Id>> = Map(),  // by the `name_key` of their table
  refusals: Map<Id, Text> = Map(),
  additions: Map<Id, Addition> = Map(),
}

pub fn TableIntake.new(batch: Batch, catalog: Catalog) -> TableIntake {
  from batch

  var intake = TableIntake { filed: Map() }
  for at, table in catalog.tables { intake.filed[name_key(table.name)] = at }

  for at, create in batch.creates {
    :table(table, keys) = create.definition else continue
    intake.declare(:create(at), Declaration { file: create.file, name: table.name, table, keys })
  }

  for at, alter in batch.alters {
    AddedKey { table: name, key } = alter.added
    intake.declare(:alter(at), Declaration { file: alter.file, name, table: none, keys: [key] })
  }

  intake
}

fn TableIntake.declare(edit self, id: Id, take declaration: Declaration) {
  @unsettled.get_or_insert(name_key(declaration.name), []).push(id)
  @declarations[id] = declaration
}

// Returns why a declaration was refused, once it's settled.
pub fn TableIntake.refusal(self, id: Id) -> Str? { try @refusals.get(id) }

// Returns what became of the CREATE TABLE at this position.
pub fn TableIntake.add(
  edit self,
  edit catalog: Catalog,
  at: Size,
  dependencies: Dependencies,
) -> Addition {
  @settle(edit catalog, :create(at), dependencies)
  @additions.get(:create(at)) else fail Refused { message: @refusals[:create(at)] }
}

// An ALTER is settled along with its table. This settles those that are left once every CREATE has
// had its turn, such as an ALTER of a table that only the catalog has.
pub fn TableIntake.settle_alters(edit self, edit catalog: Catalog, dependencies: Dependencies) {
  for id in @declarations.keys() {
    if id is :alter(_) { @settle(edit catalog, id, dependencies) }
  }
}

// The first time that a name is asked for, all of its declarations are filed or refused, after all
// that their foreign keys lead to.
fn TableIntake.settle(edit self, edit catalog: Catalog, id: Id, dependencies: Dependencies) {
  name = name_key(@declarations[id].name)
  if not @unsettled.has(name) { return }

  names = graph.reachable([name], child => @unsettled_parents(child)).keys()
  edges = names.flat_map(child => @unsettled_parents(child).map(parent => (child, parent)))
  for circle in graph.strongly_connected_components(names, edges) {
    ids = circle.flat_map(member => @unsettled.swap_remove(member) else [])
    @settle_circle(edit catalog, ids.sorted_by(other => other.order()), dependencies)
  }
}

// A key on columns that the table lacks is refused whatever its parent, so that keeps its turn.
fn TableIntake.unsettled_parents(self, name: Str) -> List<Text> {
  ids = @unsettled[name]
  is_defined = ids.any(id => id is :create(_))
  keys = ids.flat_map(id => @declarations[id].keys).filter(key => {
    not is_defined
      or ids.any(id => @declarations[id].table is some(table) and has_columns(table, key.columns))
  })

  parents_of(keys).filter(parent => @unsettled.has(parent))
}

// Returns the `name_key` of each table that these keys refer to.
pub fn parents_of(keys: [KeySyntax]) -> List<Text> {
  keys.filter_map(key => if key.kind is :foreign(reference) {
    name_key(reference.parent)
  } else {
    none
  })
}

// One refusal can cause others, so after any, the rest are judged afresh.
fn TableIntake.settle_circle(
  edit self,
  edit catalog: Catalog,
  take ids: List<Id>,
  dependencies: Dependencies,
) {
  ids.retain(id => id is not :create(at) or dependencies.first_change(at) is none)
  loop {
    match take @judge(ids, catalog, dependencies) {
      :sound(new_tables) => {
        for id in ids { @additions[id] = :already_there }
        for id, table in take new_tables {
          @filed[name_key(table.name)] = catalog.tables.size
          @additions[id] = catalog.add_table(table)
        }

        return
      }
      :faulty(faults) => {
        for id, reason in faults { @refusals[id] = reason }
        ids.retain(id => not faults.has(id))
      }
    }
  }
}

// Why each of some declarations has to be refused.
type Faults = Map<Id, Text>
type Judgment = sound(new_tables: Map<Id, Table>) | faulty(Faults)

// Each stage builds on the one before it, so this stops at the first that finds any fault.
fn TableIntake.judge(self, ids: [Id], catalog: Catalog, dependencies: Dependencies) -> Judgment {
  var trial = Trial { intake: self, catalog, dependencies }
  for id in ids { trial.add_draft(id) }

  var faults = faults_of(ids, id => trial.give_unique_keys(id))
  if faults.is_empty() { faults = faults_of(ids, id => trial.give_foreign_keys(id)) }
  if faults.is_empty() { faults = trial.find_clashes() }
  if not faults.is_empty() { return :faulty(faults) }
  new_tables = Set.of(trial.new_tables)
  trial.drafts.retain((id, _) => new_tables.has(id))
  :sound(take trial.drafts)
}

// One attempt to give a circle's tables their keys, which leaves the catalog as it is. A draft is
// the table that a definition would make. `new_tables` has the first draft of each name that the
// catalog lacks, which is the one that's filed.
type Trial {
  intake: read TableIntake,
  catalog: read Catalog,
  dependencies: read Dependencies,
  drafts: Map<Id, Table> = Map(),
  new_tables: List<Id> = [],
  new_positions: Map<Text, Size> = Map(),  // where those will be in the catalog, by `name_key`
}

// An ALTER has a draft of its own only if its table is one that just the catalog has.
fn Trial.add_draft(edit self, id: Id) {
  Declaration { file, name, table, .. } = @intake.declarations[id]
  if table is some(defined) {
    @drafts[id] = defined
    if @position_of(name) is not none { return }
    @new_positions[name_key(name)] = @catalog.tables.size + @new_tables.size
    @new_tables.push(id)
  } else if @dependencies.readable_definers(name, file) is some([])
      and @intake.filed.get(name_key(name)) is some(position) {
    @drafts[id] = @catalog.tables[position]
  }
}

// Returns where the catalog has this table, or will have it.
fn Trial.position_of(self, name: Str) -> Size? {
  key = name_key(name)
  @intake.filed.get(key) else @new_positions.get(key)
}

// The first stage needs no parent, so it also checks the table's name and a foreign key's columns.
fn Trial.give_unique_keys(edit self, id: Id) {
  declaration = @intake.declarations[id]
  if @drafts.has(id) { @catalog.demand_no_query(declaration.name) }
  for target in @targets(id) {
    for key in declaration.keys {
      if key.kind is :foreign(_) {
        _ = find_columns(@drafts[target], key.columns)
      } else {
        add_unique_key(edit @drafts[target], key.columns, key.kind == :primary)
      }
    }
  }
}

fn Trial.give_foreign_keys(edit self, id: Id) {
  declaration = @intake.declarations[id]
  for key in declaration.keys {
    :foreign(reference) = key.kind else continue
    definers = @definitions_of(reference.parent, declaration.file)
    position = @position_of(reference.parent) else fail no_table(reference.parent)
    draft = if definers.first() is some(first) { @drafts.get(first) } else { none }
    parent = copy (draft else @catalog.tables[position])
    for target in @targets(id) {
      add_foreign_key(edit @drafts[target], key.columns, reference, parent, position)
    }
  }
}

// Finds the drafts that differ from the table that has their name. Those with other columns are
// refused first, since they take their ALTERs with them, and so may change the others' keys.
fn Trial.find_clashes(self) -> Faults {
  var other_columns = Faults(), other_keys = Faults()
  for id, draft in @drafts {
    position = @position_of(draft.name) else panic("each draft is given a position")
    first = @new_tables.get(position - @catalog.tables.size)
    if first == id { continue }
    rival = if first is some(earlier) { @drafts[earlier] } else { @catalog.tables[position] }
    difference = find_difference(rival, draft) else continue
    edit faults = if difference == :columns { other_columns } else { other_keys }
    faults[id] = match id {
      :create(_) => difference.message
      :alter(_) => "it would change the keys of {name_sql(rival.name)}"
    }
  }

  if other_columns.is_empty() { other_keys } else { other_columns }
}

// Returns the drafts that a declaration gives its keys to.
fn Trial.targets(self, id: Id) -> List<Id> {
  if @drafts.has(id) { return [id] }
  Declaration { file, name, .. } = @intake.declarations[id]
  definers = @definitions_of(name, file)
  if definers.is_empty() { fail no_table(name) }
  definers
}

// Returns the statements that a name in this file stands for. They all have to be tables, and none
// may be refused.
fn Trial.definitions_of(self, name: Str, file: Size) -> List<Id> {
  refused = Refused { message: "it refers to {name_sql(name)}, which was refused" }
  definers = @dependencies.readable_definers(name, file) else fail refused
  for at in definers {
    if @intake.refusals.has(:create(at)) or @dependencies.first_change(at) is not none {
      fail refused
    }

    if not @intake.declarations.has(:create(at)) {
      fail Refused { message: "{name_sql(name)} is a query, and not a table" }
    }
  }

  definers.map(at => Id.create(at))
}

fn faults_of(ids: [Id], check: fn(Id) fails Refused | BadKey) -> Faults {
  var faults = Faults()
  for id in ids {
    check(id) catch failure {
      faults[id] = match failure {
        Refused(reason) => reason.message
        BadKey(reason) => reason.message
      }
    }
  }

  faults
}

fn no_table(name: Str) -> Refused {
  Refused { message: "there's no table named {name_sql(name)}" }
}
