// Reads the files of one `add`, and sorts their statements by kind. This needs no catalog.
import ./dependencies { Change, Defined }
import ./parser { name_sql }
import ./problem { BrokenFile, Problem }
import ./refused_names { find_changes }
import ./syntax { Definition, Unreadable }
import ./table_syntax { AddedKey, read_added_key }
import ./tokens { Statement, split_statements }

pub data Script { file: Text, sql: Text }

// A CREATE TABLE or a CREATE VIEW that could be read. `file` is a position among the scripts.
pub data Create { file: Size, location: Text, statement: Text, definition: Definition }

// An ALTER TABLE that adds a key.
pub data KeyAlter { file: Size, location: Text, added: AddedKey }

// Each list is in the order of the files and their lines. A statement that's neither a `Create` nor
// a `KeyAlter` is refused at once. It leaves its message, and the names that it defines or changes.
pub data Batch {
  creates: List<Create> = [],
  alters: List<KeyAlter> = [],
  refusals: List<Text> = [],
  unreadable: List<Defined> = [],
  changes: List<Change> = [],
}

// Fails if a file can't be split into statements.
pub fn read_batch(scripts: [Script]) -> Batch {
  var batch = Batch {}
  for file, script in scripts {
    statements = split_statements(script.sql) catch Problem(problem) {
      fail BrokenFile { file: script.file, problem }
    }

    for statement in take statements { batch.read(statement, file, script) }
  }

  batch
}

fn Batch.read(edit self, take statement: Statement, file: Size, script: Script) {
  line = statement.tokens[0].line
  if read_added_key(statement) is some(added) {
    @alters.push(KeyAlter { file, location: script.location(line), added })
    return
  }

  definition = syntax.parse(statement) catch Unreadable(failure) {
    @refuse(statement, failure, file, script)
    return
  }

  location = script.location(line)
  @creates.push(Create { file, location, statement: statement.text, definition })
}

fn Batch.refuse(edit self, statement: Statement, failure: Unreadable, file: Size, script: Script) {
  Unreadable { name, problem, run_in } = failure
  @refusals.push(refusal(script.location(problem.line), name, problem.message))
  if name is some(known) { @unreadable.push(Defined { file, name: known }) }
  for next in run_in {
    location = script.location(next.line)
    @refusals.push(refusal(location, next.name, "a semicolon is missing before it"))
    @unreadable.push(Defined { file, name: next.name })
  }

  for changed in find_changes(statement) {
    @changes.push(Change { file, name: changed.name, location: script.location(changed.line) })
  }
}

fn Script.location(self, line: Int) -> Text { "{@file}:{line}" }

pub fn refusal(location: Str, name: Str?, message: Str) -> Text {
  subject = if name is some(known) { name_sql(known) } else { "a statement" }
  "{location}: {subject} was refused: {message}"
}
