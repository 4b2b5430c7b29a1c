// These tests draw files whose statements compete for a few names. Each statement puts a label of
// its own before all of its sources' columns, so a filed query's labels say just what it was built
// on.
import graph
import random
import ./samples { add_sql }
import ./schema { name_key }
import ./search { default_steps }

const names: List<Text> = ["a", "b", "c", "d", "e"]
const file_count = 3

table Flaw       | sql: Str {
  sound          | ""
  unreadable     | " GROUP BY 1"
  unknown_column | " WHERE unknown = 1"
}

// How other programs begin a definition, with KIND for TABLE or VIEW. Only the first is supported.
table Opening           | sql: Str {
  plain                 | "CREATE KIND NAME"
  replacing             | "create or replace KIND NAME"
  altering              | "CREATE OR ALTER KIND NAME"
  with_options          | "CREATE ALGORITHM=MERGE DEFINER=`a`@`b` KIND `NAME`"
  conditional           | "CREATE KIND IF NOT EXISTS NAME"
  qualified             | "CREATE KIND [office].dbo.[NAME]"
  quoted                | `CREATE KIND "public"."NAME"`
  after_go              | "GO CREATE KIND NAME"
  after_byte_order_mark | " \u{feff}CREATE KIND NAME"
  after_no_semicolon    | "CREATE INDEX i ON t (x) CREATE KIND NAME"
}

// A statement with no sources is a table.
data Drawn {
  file: Int,
  line: Int,
  opening: Opening,
  name: Text,
  version: Int,
  sources: List<Text>,
  flaw: Flaw,
}

fn Drawn.location(self) -> Text { "{@file}:{@line}" }
fn Drawn.label(self) -> Text { "{name_key(@name)}_{@version}_{@sources.size}" }

fn Drawn.sql(self) -> Text {
  start = @opening.sql.replace("NAME", @name)
  if @sources.is_empty() {
    return "{start.replace("KIND", "TABLE")} ({@label()} INT){@flaw.sql};"
  }

  sources = List.filled_by(@sources.size, at => "{@sources[at]} AS s{at}")
  select = "SELECT 1 AS {@label()}, * FROM {sources.join(", ")}"
  "{start.replace("KIND", "VIEW")} AS {select}{@flaw.sql};"
}

table Target         | sql: Str {
  plain              | "ALTER TABLE NAME"
  conditional        | "alter table if exists NAME"
  only               | "ALTER TABLE IF EXISTS ONLY public.NAME"
  qualified          | "ALTER TABLE [office]..[NAME]"
  quoted             | `ALTER TABLE "public"."NAME"`
  with_options       | "ALTER IGNORE TABLE `NAME`"
  after_go           | "GO ALTER TABLE NAME"
  after_no_semicolon | "ALTER TABLE other OWNER TO bo ALTER TABLE NAME"
}

// How many of the altered name and NEW each one changes.
table Action    | sql: Str                                       | changes: Size {
  constraint    | "ADD CONSTRAINT k CHECK (x IN (1, 2))"         | 0
  primary_key   | "add primary key (x, y)"                       | 0
  foreign_key   | "ADD FOREIGN KEY (x) REFERENCES NEW (x)"       | 0
  unique_key    | "ADD UNIQUE (x)"                               | 0
  owner         | "OWNER TO NEW"                                 | 0
  column        | "ADD x DECIMAL(8, 2)"                          | 1
  odd_column    | "ADD [Unique] INT"                             | 1
  key_and_more  | "ADD UNIQUE (x), ALTER COLUMN y DROP NOT NULL" | 1
  rename_column | "RENAME COLUMN x TO NEW"                       | 1
  rename        | "RENAME TO NEW"                                | 2
  rename_later  | "ADD UNIQUE (x), rename to dbo.[NEW]"          | 2
}

data Alter { file: Int, line: Int, target: Target, name: Text, action: Action, new_name: Text }

fn Alter.sql(self) -> Text {
  "{@target.sql.replace("NAME", @name)} {@action.sql.replace("NEW", @new_name)};"
}

fn Alter.changes(self, name: Str) -> Bool {
  [name_key(@name), name_key(@new_name)][..@action.changes].has(name_key(name))
}

fn spelled(edit rng: random.Rng, name: Size) -> Text {
  if rng.below(4) == 0 { names[name].upper_ascii() } else { names[name] }
}

// Most queries select from earlier names, since otherwise nearly all would be in circles.
fn draw_statement(edit rng: random.Rng, file: Int, line: Int) -> Drawn {
  name = rng.below(names.size)
  limit = if rng.below(8) == 0 { names.size } else { name }
  source_count = if limit == 0 or rng.below(8) == 0 { 0 } else { 1 + rng.below(4) / 3 }
  Drawn {
    file,
    line,
    opening: if rng.below(10) == 0 { Opening.all[rng.below(Opening.all.size)] } else { :plain },
    name: spelled(edit rng, name),
    version: rng.below(6) / 5,
    sources: List.filled_by(source_count, _ => spelled(edit rng, rng.below(limit))),
    flaw: if rng.below(8) == 0 { Flaw.all[1 + rng.below(2)] } else { :sound },
  }
}

fn draw_alter(edit rng: random.Rng, file: Int, line: Int) -> Alter {
  Alter {
    file,
    line,
    target: Target.all[rng.below(Target.all.size)],
    name: spelled(edit rng, rng.below(names.size)),
    action: Action.all[rng.below(Action.all.size)],
    new_name: spelled(edit rng, rng.below(names.size)),
  }
}

// One `add`, with the catalog on each side of it. The lists are in order of file and then line.
data Run {
  drawn: List<Drawn>,
  alters: List<Alter>,
  before: Catalog,
  after: Catalog,
  summary: Summary,
}

// Half of the runs have no ALTER, since a few of those leave little to file.
fn draw_run(edit rng: random.Rng, edit catalog: Catalog) -> Run {
  var drawn = List<Drawn>(), alters = List<Alter>(), scripts = List<Script>()
  may_alter = rng.below(2) == 0
  for file in 0..file_count {
    var lines = List<Text>()
    for line in 1..=rng.below(if may_alter { 7 } else { 5 }) {
      if may_alter and rng.below(3) == 0 {
        alter = draw_alter(edit rng, file, line)
        lines.push(alter.sql())
        alters.push(alter)
      } else {
        item = draw_statement(edit rng, file, line)
        lines.push(item.sql())
        drawn.push(item)
      }
    }

    scripts.push(Script { file: "{file}", sql: lines.join("\n") })
  }

  before = copy catalog
  summary = add_scripts(edit catalog, scripts, default_steps)
  Run { drawn, alters, before, after: catalog, summary }
}

// Each `add` is made on the catalog that the one before it left.
fn draw_runs(seed: Int) -> List<Run> {
  var rng = random.new(seed), runs = List<Run>()
  for _ in 0..20 {
    var catalog = Catalog()
    for _ in 0..3 { runs.push(draw_run(edit rng, edit catalog)) }
  }

  runs
}

// Returns why the statement was refused, if it was.
fn Run.reason(self, item: Drawn) -> Text? {
  start = "{item.location()}: {item.name} was refused: "
  line = try @summary.refusals.first_where(refusal => refusal.starts_with(start))
  line[start.size..]
}

// Returns the statements that a name stands for in this file.
fn Run.definers(self, file: Int, name: Str) -> List<Drawn> {
  anywhere = @drawn.filter(other => name_key(other.name) == name_key(name))
  nearby = anywhere.filter(other => other.file == file)
  if nearby.is_empty() { anywhere } else { nearby }
}

fn Run.first_change(self, item: Drawn) -> Alter? {
  @alters.first_where(alter => {
    alter.changes(item.name) and @definers(alter.file, item.name).has(item)
  })
}

// The name means what the catalog holds, and the files change that.
fn Run.changes_filed(self, name: Str) -> Bool {
  @alters.any(alter => alter.changes(name) and @definers(alter.file, name).is_empty())
}

fn filed_labels(catalog: Catalog, name: Str) -> List<Text>? {
  if catalog.entries.get(name_key(name)) is some(entry) { return entry.written.labels }
  table = try catalog.tables.first_where(table => name_key(table.name) == name_key(name))
  table.columns.map(column => column.name)
}

// Returns the labels that the files give a statement, without regard to what was refused. It's none
// if they give it no meaning, or several. Only a circle has more layers than there are names.
fn Run.given_labels(self, item: Drawn, layer: Int = 1) -> List<Text>? {
  if item.flaw != :sound or layer > names.size { return none }
  var labels: List<Text> = [item.label()]
  for source in item.sources {
    meanings = @definers(item.file, source).map(definer => @given_labels(definer, layer + 1))
    meaning = meanings.first() else filed_labels(@before, source)
    if meanings.any(other => other != meaning) { return none }
    labels.extend(try meaning)
  }

  labels
}

test "whatever is accepted is filed as selecting from just what its files gave it" (seed: Int) {
  for run in draw_runs(seed) {
    for item in run.drawn.filter(item => run.reason(item) is none) {
      filed = filed_labels(run.after, item.name)
      expect filed is not none and filed == run.given_labels(item)
    }
  }
}

test "nothing that the files change is accepted, or has anything built on it" (seed: Int) {
  for run in draw_runs(seed) {
    for item in run.drawn.filter(item => run.reason(item) is none) {
      for used in graph.reachable([item], other => run.all_definers(other)) {
        expect run.first_change(used) is none
        expect not used.sources.any(source => run.changes_filed(source))
      }
    }
  }
}

test "a statement that can be read is refused for its first change, if it has one" (seed: Int) {
  for run in draw_runs(seed) {
    for item in run.drawn {
      if item.is_readable() and run.first_change(item) is some(alter) {
        expect run.reason(item) == "it is changed at {alter.file}:{alter.line}"
      } else {
        expect run.reason(item) is not some(reason) or not reason.starts_with("it is changed")
      }
    }
  }
}

test "a refusal leaves nothing behind, and changes nothing that's filed" (seed: Int) {
  for run in draw_runs(seed) {
    expect run.after.tables[..run.before.tables.size] == run.before.tables
    expect run.after.tables.size == run.before.tables.size + run.summary.tables
    expect run.after.entries.size == run.before.entries.size + run.summary.queries
    expect run.before.entries.all((key, entry) => run.after.entries.get(key) == entry)
    expect run.after.members().size == run.after.hierarchy.groups.size
  }
}

// A table can't be read with either flaw.
fn Drawn.is_readable(self) -> Bool {
  @opening == :plain and (@flaw == :sound or (@flaw == :unknown_column and not @sources.is_empty()))
}

// It's left to its sources and the catalog whether this is accepted.
fn Run.is_candidate(self, item: Drawn) -> Bool {
  item.is_readable() and @first_change(item) is none
}

fn Run.first_refused_source(self, item: Drawn) -> Text? {
  item.sources.first_where(source => {
    @changes_filed(source)
      or @definers(item.file, source).any(definer => @reason(definer) is not none)
  })
}

fn Run.is_in_circle(self, item: Drawn) -> Bool {
  below = graph.reachable(@all_definers(item), other => @all_definers(other))
  below.has(item)
}

fn Run.all_definers(self, item: Drawn) -> List<Drawn> {
  if not @is_candidate(item) { return [] }
  item.sources.flat_map(source => @definers(item.file, source))
}

fn Run.is_refused_for_source(self, item: Drawn) -> Bool {
  @reason(item) is some(reason) and reason.starts_with("it selects from")
}

test "a refusal names the first refused source, if there is one" (seed: Int) {
  for run in draw_runs(seed) {
    summary = run.summary
    expect summary.tables + summary.queries + summary.already_there + summary.refusals.size
      == run.drawn.size + run.alters.size

    for item in run.drawn.filter(item => run.is_candidate(item)) {
      if run.first_refused_source(item) is not some(source) {
        expect not run.is_refused_for_source(item)
      } else if run.is_in_circle(item) and not run.is_refused_for_source(item) {
        expect run.reason(item) is not none
      } else {
        expect run.reason(item) == "it selects from {source}, which was refused"
      }
    }
  }
}

test "the rest are each filed as soon as the catalog has their sources" (seed: Int) {
  for run in draw_runs(seed) {
    var model = copy run.before, accepted = List<Drawn>()
    rest =
      run.drawn.filter(item => run.is_candidate(item) and run.first_refused_source(item) is none)
    for _round in rest {
      for item in rest.filter(item => not accepted.has(item)) {
        _ = add_sql(edit model, item.sql()) catch Refused(_) { continue }
        accepted.push(item)
      }
    }

    expect run.drawn.all(item => accepted.has(item) == (run.reason(item) is none))
    expect run.after.tables == model.tables and run.after.entries.keys() == model.entries.keys()
  }
}

// Each of these makes a name need brackets, though a digit only does if it comes first.
const odd_pieces: List<Text> = [
  "$",
  "#",
  "@",
  "007",
  "\u{0e39}",
  "\u{094d}",
  "٣",
  "€",
  "😀",
  "\u{200c}",
  "\u{feff}",
]

const plain_pieces: List<Text> = [
  "Orders", "é", "_", "2", "Add", "Alter", "As", "Create", "If", "Only", "Select", "Table", "To",
  "Unique", "View",
]

// At least one piece is odd, so the name is never just a keyword.
fn draw_odd_name(edit rng: random.Rng) -> Text {
  var pieces = List.filled_by(rng.below(3), _ => copy plain_pieces[rng.below(plain_pieces.size)])
  for _ in 0..=rng.below(2) { pieces.push(odd_pieces[rng.below(odd_pieces.size)]) }
  rng.shuffle(edit pieces)
  pieces.join("")
}

// Statements that are refused however NAME and NEW are written, with no quotes around those.
fn refused_statements() -> List<Text> {
  var statements: List<Text> = [
    "ALTER VIEW dbo.NAME AS SELECT 1",
    "ALTER VIEW NAME OWNER TO bo",
    "ALTER TABLE NEW.NAME ADD NEW INT",
    "ALTER TABLE NAME RENAME NEW TO x",
    "CREATE INDEX NAME ON NEW (x)",
    "DO $$ALTER TABLE NAME ADD x INT$$",
  ]

  for opening in Opening.all {
    statements.push("{opening.sql.replace("KIND", "TABLE")}(x BLOB)")
    statements.push("{opening.sql.replace("KIND", "VIEW")} AS SELECT 1 GROUP BY 1")
  }

  for target in Target.all {
    for action in Action.all { statements.push("{target.sql} {action.sql} NOT VALID") }
  }

  statements
    .filter(sql => not sql.contains("`NAME`") and not sql.contains(`"NAME"`))
    .map(sql => sql.replace("[NAME]", "NAME").replace("[NEW]", "NEW"))
}

// Returns the names that a refused statement defines, and those that it changes.
fn held_back(sql: Str) -> (List<Defined>, List<Change>) {
  batch = read_batch([Script { file: "odd", sql: "\n{sql}" }])
  expect batch.creates.is_empty() and batch.alters.is_empty()
  (batch.unreadable, batch.changes)
}

test "a refused statement holds back just what it would if its names had brackets" (seed: Int) {
  var rng = random.new(seed)
  for sql in refused_statements() {
    (name, new_name) = (draw_odd_name(edit rng), draw_odd_name(edit rng))
    expect held_back(sql.replace("NAME", name).replace("NEW", new_name))
      == held_back(sql.replace("NAME", "[{name}]").replace("NEW", "[{new_name}]"))
  }
}
