// Adds the statements of some SQL files to a catalog. One that can't be accepted is reported, and
// holds up only what's built on it, since an office's queries are bound to include other kinds.
import ./batch { Batch, Create, Script, read_batch, refusal }
import ./catalog { Addition, Catalog, Refused }
import ./dependencies { Change, Defined, Dependencies, StatementNames }
import ./outcomes {
  Changed, Outcome, avoid_changes, check_changes, check_outcomes, rest_on_accepted,
}
import ./parser { name_sql }
import ./schema { name_key }
import ./table_intake { TableIntake, parents_of }

// Each of `refusals` is a message that starts with a file and a line.
pub data Summary {
  tables: Size = 0,
  queries: Size = 0,
  already_there: Size = 0,
  refusals: List<Text> = [],
}

// A CREATE goes by its position in `batch.creates`, here and in `dependencies`.
type Intake {
  batch: read Batch,
  dependencies: Dependencies,
  tables: TableIntake,
  steps: Size,
  summary: Summary,
}

// Fails, having added nothing, if a file can't be split into statements.
pub fn add_scripts(edit catalog: Catalog, scripts: [Script], steps: Size) -> Summary {
  claim if succeeds {
    any Intake.outcomes returned outcomes {
      any changed_names returned changed {
        rest_on_accepted(outcomes) and avoid_changes(outcomes, changed)
      }
    }
  }

  var batch = read_batch(scripts)
  summary = Summary { refusals: replace(edit batch.refusals, []) }
  var intake = Intake(batch, catalog, steps, summary)
  positions = intake.refuse_changed()
  intake.accept_repeats(edit catalog, positions)
  left = take_turns(positions, at => intake.take_turn(edit catalog, at))
  intake.tables.settle_alters(edit catalog, intake.dependencies)
  intake.report_alters()
  intake.refuse_all(edit catalog, left)

  ended = intake.outcomes()
  if not check_outcomes(ended) {
    panic("a statement was accepted though its source was refused")
  }

  if not check_changes(ended, changed_names(batch.changes)) {
    panic("a statement was accepted though an ALTER TABLE changes it or its source")
  }

  catalog.settle()
  intake.summary
}

fn Intake.new(batch: Batch, catalog: Catalog, steps: Size, take summary: Summary) -> Intake {
  from batch

  names = batch.creates.map(create => names_in(create))
  dependencies = Dependencies(names, batch.unreadable, batch.changes)
  tables = TableIntake(batch, catalog)
  Intake { batch, dependencies, tables, steps, summary }
}

// An ALTER that's accepted isn't counted.
fn Intake.report_alters(edit self) {
  for at, alter in @batch.alters {
    reason = @tables.refusal(:alter(at)) else continue
    @summary.refusals.push(refusal(alter.location, none, reason))
  }
}

fn Intake.outcomes(self) -> List<Outcome> {
  var outcomes = @batch.unreadable.map(defined => Outcome {
    file: defined.file,
    name: name_key(defined.name),
    sources: [],
    is_accepted: false,
  })

  for at, create in @batch.creates {
    outcomes.push(Outcome {
      file: create.file,
      name: name_key(create.definition.name()),
      sources: match create.definition {
        :table(_, keys) => parents_of(keys)
        :query(_, select) => select.sources.map(source => name_key(source.name))
      },
      is_accepted: @dependencies.is_accepted(at),
    })
  }

  // An ALTER defines no name, and rests on its table as well as on its parent.
  for at, alter in @batch.alters {
    outcomes.push(Outcome {
      file: alter.file,
      name: "",
      sources: [name_key(alter.added.table)] + parents_of([alter.added.key]),
      is_accepted: @tables.refusal(:alter(at)) is none,
    })
  }

  outcomes
}

fn changed_names(changes: [Change]) -> List<Changed> {
  changes.map(change => Changed { file: change.file, name: name_key(change.name) })
}

fn names_in(create: Create) -> StatementNames {
  StatementNames {
    defined: Defined { file: create.file, name: create.definition.name() },
    sources: match create.definition {
      :table(_, _) => []
      :query(_, select) => select.source_names()
    },
  }
}

// Returns the statements that are left.
fn Intake.refuse_changed(edit self) -> List<Size> {
  var left = List<Size>()
  for at in 0..@batch.creates.size {
    if @dependencies.first_change(at) is some(first) {
      @refuse(at, "it is changed at {@batch.changes[first].location}")
    } else {
      left.push(at)
    }
  }

  left
}

// Goes round the statements until a round deals with none, and returns those that are left.
fn take_turns(take waiting: List<Size>, deal_with: fn(Size) -> Bool) -> List<Size> {
  loop {
    count = waiting.size
    waiting.retain(at => not deal_with(at))
    if waiting.size == count { return waiting }
  }
}

// A query waits for what it selects from, so statements can come in any order. It's not enough
// that the catalog has those names, since the files may mean something else by them.
fn Intake.take_turn(edit self, edit catalog: Catalog, at: Size) -> Bool {
  if @dependencies.is_accepted(at) { return true }
  is_ready = @dependencies.unaccepted_source(at) is none
    and catalog.has_sources_for(@batch.creates[at].definition)
  if is_ready { @add_one(edit catalog, at) }
  is_ready
}

fn Intake.add(edit self, edit catalog: Catalog, at: Size) -> Addition {
  create = @batch.creates[at]
  match create.definition {
    :table(_, _) => @tables.add(edit catalog, at, @dependencies)
    :query(name, select) => catalog.add_query(name, select, create.statement, @steps)
  }
}

fn Intake.add_one(edit self, edit catalog: Catalog, at: Size) {
  addition = @add(edit catalog, at) catch Refused(reason) {
    @refuse(at, reason.message)
    return
  }

  match addition {
    :new_table => @summary.tables += 1
    :new_query => @summary.queries += 1
    :already_there => @summary.already_there += 1
  }

  @accept_repeats(edit catalog, @dependencies.accept(at) + @dependencies.namesakes(at))
}

// A statement that's already there is accepted ahead of its turn. A query that waited for it would
// lose its own turn, which decides who gets a name and which query of a group is the oldest.
fn Intake.accept_repeats(edit self, edit catalog: Catalog, take candidates: List<Size>) {
  while candidates.pop() is some(at) {
    if @dependencies.is_accepted(at) or @dependencies.unaccepted_source(at) is not none { continue }
    if @dependencies.first_change(at) is not none { continue }

    // A refusal is left for its own turn, and so is a parent that was filed with its child.
    if not catalog.has_name(@batch.creates[at].definition.name()) { continue }
    addition = @add(edit catalog, at) catch Refused(_) { continue }
    if addition != :already_there { continue }
    @summary.already_there += 1
    candidates.append(@dependencies.accept(at))
  }
}

// Nothing more can be accepted, so each of these selects from something refused or missing.
fn Intake.refuse_all(edit self, edit catalog: Catalog, left: [Size]) {
  circular = @reasons_in_circles(catalog)
  for at in left {
    if circular.get(at) is some(reason) {
      @refuse(at, reason)
    } else if @dependencies.unaccepted_source(at) is some(source) {
      @refuse(at, "it selects from {name_sql(source)}, which was refused")
    } else {
      @add_one(edit catalog, at)  // The catalog refuses it, and names what's missing.
    }
  }
}

// The queries in a circle would only blame each other, so they're tried on a copy of the catalog.
// This returns its reasons for those that it refuses.
fn Intake.reasons_in_circles(self, catalog: Catalog) -> Map<Size, Text> {
  circles = @dependencies.in_circles()
  if circles.is_empty() { return Map() }

  var trial = copy catalog, reasons = Map<Size, Text>()
  _ = take_turns(circles, at => {
    create = @batch.creates[at]
    :query(name, select) = create.definition else panic("only a query selects from anything")
    _ = trial.add_query(name, select, create.statement, @steps) catch Refused(reason) {
      reasons[at] = reason.message
      return false
    }

    _ = reasons.swap_remove(at)
    true
  })

  reasons
}

fn Intake.refuse(edit self, at: Size, message: Str) {
  create = @batch.creates[at]
  @summary.refusals.push(refusal(create.location, create.definition.name(), message))
}
