// Adds the statements of some SQL files to a catalog. One that can't be accepted is reported, and
// doesn't hold up the rest, since an office's queries are bound to include other kinds.
import ./catalog { Catalog, Refused }
import ./parser { name_sql }
import ./problem { BrokenFile, Problem }
import ./syntax { Definition, Unreadable }
import ./tokens { split_statements }

pub data Script { file: Text, sql: Text }

// Each of `refusals` is a message that starts with a file and a line.
pub data Summary {
  tables: Size = 0,
  queries: Size = 0,
  already_there: Size = 0,
  refusals: List<Text> = [],
}

data Pending { location: Text, statement: Text, definition: Definition }

// Fails, having added nothing, if a file can't be split into statements.
pub fn add_scripts(edit catalog: Catalog, scripts: [Script], steps: Size) -> Summary {
  var summary = Summary {}, pending = List<Pending>()
  for script in scripts { pending.append(read_script(script, edit summary.refusals)) }

  // A query waits for what it selects from, so statements can come in any order.
  loop {
    count = pending.size
    var waiting = List<Pending>()
    for item in take pending {
      if catalog.has_sources_for(item.definition) {
        add_one(edit catalog, item, steps, edit summary)
      } else {
        waiting.push(item)
      }
    }

    pending = waiting
    if pending.size == count { break }
  }

  // These select from something that's missing, which their refusals will name.
  for item in pending { add_one(edit catalog, item, steps, edit summary) }
  catalog.settle()
  summary
}

fn add_one(edit catalog: Catalog, item: Pending, steps: Size, edit summary: Summary) {
  addition = catalog.add(item.definition, item.statement, steps) catch Refused(reason) {
    summary.refusals.push(refusal(item.location, item.definition.name(), reason.message))
    return
  }

  match addition {
    :new_table => summary.tables += 1
    :new_query => summary.queries += 1
    :already_there => summary.already_there += 1
  }
}

fn read_script(script: Script, edit refusals: List<Text>) -> List<Pending> {
  statements = split_statements(script.sql) catch Problem(problem) {
    fail BrokenFile { file: script.file, problem }
  }

  var pending = List<Pending>()
  for statement in statements {
    definition = syntax.parse(statement) catch Unreadable { name, problem } {
      refusals.push(refusal("{script.file}:{problem.line}", name, problem.message))
      continue
    }

    location = "{script.file}:{statement.tokens[0].line}"
    pending.push(Pending { location, statement: statement.text, definition })
  }

  pending
}

fn refusal(location: Str, name: Str?, message: Str) -> Text {
  subject = if name is some(known) { name_sql(known) } else { "a statement" }
  "{location}: {subject} was refused: {message}"
}
