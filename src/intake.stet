// Adds the statements of some SQL files to a catalog. One that can't be accepted is reported, and
// holds up only what's built on it, since an office's queries are bound to include other kinds.
import ./catalog { Addition, Catalog, Refused }
import ./dependencies { Change, Defined, Dependencies, Outline }
import ./headings { find_changes }
import ./outcomes {
  Changed, Outcome, avoid_changes, check_changes, check_outcomes, rest_on_accepted,
}
import ./parser { name_sql }
import ./problem { BrokenFile, Problem }
import ./schema { name_key }
import ./syntax { Definition, Unreadable }
import ./table_intake { Declaration, TableIntake, parents_of }
import ./table_syntax { AddedKey, read_added_key }
import ./tokens { split_statements }

pub data Script { file: Text, sql: Text }

// Each of `refusals` is a message that starts with a file and a line.
pub data Summary {
  tables: Size = 0,
  queries: Size = 0,
  already_there: Size = 0,
  refusals: List<Text> = [],
}

data Pending { file: Size, location: Text, statement: Text, definition: Definition }

// An ALTER TABLE that adds a key.
data KeyAlter { file: Size, location: Text, added: AddedKey }

// A statement goes by its position in `pending`, here, in `dependencies` and in `tables`.
type Intake {
  pending: List<Pending>,
  dependencies: Dependencies,
  tables: TableIntake,
  steps: Size,
  summary: Summary,
}

// Fails, having added nothing, if a file can't be split into statements.
pub fn add_scripts(edit catalog: Catalog, scripts: [Script], steps: Size) -> Summary {
  claim if succeeds {
    any Intake.outcomes returned outcomes {
      any changed_names returned changed {
        rest_on_accepted(outcomes) and avoid_changes(outcomes, changed)
      }
    }
  }

  var summary = Summary {}, pending = List<Pending>(), unreadable = List<Defined>()
  var changes = List<Change>(), alters = List<KeyAlter>()
  for file, script in scripts {
    pending.append(
      read_script(script, file, edit summary.refusals, edit unreadable, edit changes, edit alters)
    )
  }

  dependencies = Dependencies(pending.map(item => item.outline()), unreadable, changes)
  tables = declare_tables(pending, alters)
  var intake = Intake { pending, dependencies, tables, steps, summary }
  positions = intake.refuse_changed(changes)
  intake.accept_repeats(edit catalog, positions)
  left = take_turns(positions, at => intake.take_turn(edit catalog, at))
  intake.report_alters(edit catalog, alters)
  intake.refuse_all(edit catalog, left)

  ended = intake.outcomes(unreadable, alters)
  if not check_outcomes(ended) {
    panic("a statement was accepted though its source was refused")
  }

  if not check_changes(ended, changed_names(changes)) {
    panic("a statement was accepted though an ALTER TABLE changes it or its source")
  }

  catalog.settle()
  intake.summary
}

// With no keys to give them, tables go straight to the catalog.
fn declare_tables(pending: [Pending], alters: [KeyAlter]) -> TableIntake {
  var tables = TableIntake()
  if alters.is_empty() and not pending.any(item => item.definition.declares_keys()) {
    return tables
  }

  for at, item in pending {
    :table(table, keys) = item.definition else continue
    tables.declare(at, Declaration { file: item.file, name: table.name, table, keys })
  }

  for at, alter in alters {
    declaration = Declaration {
      file: alter.file,
      name: alter.added.table,
      table: none,
      keys: [alter.added.key],
    }

    tables.declare(pending.size + at, declaration)
  }

  tables
}

// An ALTER that's accepted isn't counted.
fn Intake.report_alters(edit self, edit catalog: Catalog, alters: [KeyAlter]) {
  for at, alter in alters {
    _ = @add(edit catalog, @pending.size + at) catch Refused(reason) {
      @summary.refusals.push(refusal(alter.location, none, reason.message))
    }
  }
}

fn Intake.outcomes(self, unreadable: [Defined], alters: [KeyAlter]) -> List<Outcome> {
  var outcomes = unreadable.map(defined => Outcome {
    file: defined.file,
    name: name_key(defined.name),
    sources: [],
    is_accepted: false,
  })

  for at, item in @pending {
    outcomes.push(Outcome {
      file: item.file,
      name: name_key(item.definition.name()),
      sources: match item.definition {
        :table(_, keys) => parents_of(keys)
        :query(_, select) => select.sources.map(source => name_key(source.name))
      },
      is_accepted: @dependencies.is_accepted(at),
    })
  }

  // An ALTER defines no name, and rests on its table as well as on its parent.
  for at, alter in alters {
    outcomes.push(Outcome {
      file: alter.file,
      name: "",
      sources: [name_key(alter.added.table)] + parents_of([alter.added.key]),
      is_accepted: not @tables.is_refused(@pending.size + at),
    })
  }

  outcomes
}

fn changed_names(changes: [Change]) -> List<Changed> {
  changes.map(change => Changed { file: change.file, name: name_key(change.name) })
}

fn Pending.outline(self) -> Outline {
  Outline {
    defined: Defined { file: @file, name: @definition.name() },
    sources: match @definition {
      :table(_, _) => []
      :query(_, select) => select.sources.map(source => source.name)
    },
  }
}

// Returns the statements that are left.
fn Intake.refuse_changed(edit self, changes: [Change]) -> List<Size> {
  var left = List<Size>()
  for at in 0..@pending.size {
    if @dependencies.first_change(at) is some(first) {
      @refuse(at, "it is changed at {changes[first].location}")
    } else {
      left.push(at)
    }
  }

  left
}

// Goes round the statements until a round deals with none, and returns those that are left.
fn take_turns(take waiting: List<Size>, deal_with: fn(Size) -> Bool) -> List<Size> {
  loop {
    count = waiting.size
    waiting.retain(at => not deal_with(at))
    if waiting.size == count { return waiting }
  }
}

// A query waits for what it selects from, so statements can come in any order. It's not enough
// that the catalog has those names, since the files may mean something else by them.
fn Intake.take_turn(edit self, edit catalog: Catalog, at: Size) -> Bool {
  if @dependencies.is_accepted(at) { return true }
  is_ready =
    @dependencies.unaccepted_source(at) is none and catalog.has_sources_for(@pending[at].definition)
  if is_ready { @add_one(edit catalog, at) }
  is_ready
}

fn Intake.add(edit self, edit catalog: Catalog, at: Size) -> Addition {
  if @tables.has(at) { return @tables.add(edit catalog, at, @dependencies) }
  catalog.add(@pending[at].definition, @pending[at].statement, @steps)
}

fn Intake.add_one(edit self, edit catalog: Catalog, at: Size) {
  addition = @add(edit catalog, at) catch Refused(reason) {
    @refuse(at, reason.message)
    return
  }

  match addition {
    :new_table => @summary.tables += 1
    :new_query => @summary.queries += 1
    :already_there => @summary.already_there += 1
  }

  @accept_repeats(edit catalog, @dependencies.accept(at) + @dependencies.namesakes(at))
}

// A statement that's already there is accepted ahead of its turn. A query that waited for it would
// lose its own turn, which decides who gets a name and which query of a group is the oldest.
fn Intake.accept_repeats(edit self, edit catalog: Catalog, take candidates: List<Size>) {
  while candidates.pop() is some(at) {
    if @dependencies.is_accepted(at) or @dependencies.unaccepted_source(at) is not none { continue }
    if @dependencies.first_change(at) is not none { continue }

    // A refusal is left for its own turn, and so is a parent that was filed with its child.
    if not catalog.has_name(@pending[at].definition.name()) { continue }
    addition = @add(edit catalog, at) catch Refused(_) { continue }
    if addition != :already_there { continue }
    @summary.already_there += 1
    candidates.append(@dependencies.accept(at))
  }
}

// Nothing more can be accepted, so each of these selects from something refused or missing.
fn Intake.refuse_all(edit self, edit catalog: Catalog, left: [Size]) {
  circular = @reasons_in_circles(catalog)
  for at in left {
    if circular.get(at) is some(reason) {
      @refuse(at, reason)
    } else if @dependencies.unaccepted_source(at) is some(source) {
      @refuse(at, "it selects from {name_sql(source)}, which was refused")
    } else {
      @add_one(edit catalog, at)  // The catalog refuses it, and names what's missing.
    }
  }
}

// The queries in a circle would only blame each other, so they're tried on a copy of the catalog.
// This returns its reasons for those that it refuses.
fn Intake.reasons_in_circles(self, catalog: Catalog) -> Map<Size, Text> {
  circles = @dependencies.in_circles()
  if circles.is_empty() { return Map() }

  var trial = copy catalog, reasons = Map<Size, Text>()
  _ = take_turns(circles, at => {
    _ = trial.add(@pending[at].definition, @pending[at].statement, @steps) catch Refused(reason) {
      reasons[at] = reason.message
      return false
    }

    _ = reasons.swap_remove(at)
    true
  })

  reasons
}

fn Intake.refuse(edit self, at: Size, message: Str) {
  @summary.refusals.push(refusal(@pending[at].location, @pending[at].definition.name(), message))
}

fn read_script(
  script: Script,
  file: Size,
  edit refusals: List<Text>,
  edit unreadable: List<Defined>,
  edit changes: List<Change>,
  edit alters: List<KeyAlter>,
) -> List<Pending> {
  statements = split_statements(script.sql) catch Problem(problem) {
    fail BrokenFile { file: script.file, problem }
  }

  var pending = List<Pending>()
  for statement in statements {
    if read_added_key(statement) is some(added) {
      alters.push(KeyAlter { file, location: "{script.file}:{statement.tokens[0].line}", added })
      continue
    }

    definition = syntax.parse(statement) catch Unreadable { name, problem, run_in } {
      refusals.push(refusal("{script.file}:{problem.line}", name, problem.message))
      if name is some(known) { unreadable.push(Defined { file, name: known }) }
      for heading in run_in {
        location = "{script.file}:{heading.line}"
        refusals.push(refusal(location, heading.name, "a semicolon is missing before it"))
        unreadable.push(Defined { file, name: heading.name })
      }

      for heading in find_changes(statement) {
        changes.push(Change { file, name: heading.name, location: "{script.file}:{heading.line}" })
      }

      continue
    }

    location = "{script.file}:{statement.tokens[0].line}"
    pending.push(Pending { file, location, statement: statement.text, definition })
  }

  pending
}

fn refusal(location: Str, name: Str?, message: Str) -> Text {
  subject = if name is some(known) { name_sql(known) } else { "a statement" }
  "{location}: {subject} was refused: {message}"
}
