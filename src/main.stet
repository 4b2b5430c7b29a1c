// The command line. This module, store and data_folder do all of the reading and writing.
import cli
import io
import system
import ./batch { Script }
import ./breach_report { warnings }
import ./catalog { Catalog, Entry, Refused }
import ./comparison
import ./comparison_report
import ./data_folder { read_tables, write_tables }
import ./evaluation { Rows, evaluate, has_no_repeats, is_answer }
import ./intake
import ./keys { Breach, are_all_breaches, find_breach, find_breaches, obeys }
import ./parser { name_sql }
import ./problem { BrokenFile, Problem }
import ./report
import ./schema { Table, fits }
import ./search { default_steps }
import ./select { Row }
import ./store { StoreError }
import ./table_csv
import ./unfolding { evaluate_stages, is_answer_of_last, tables_needed, unfold }

// Finds which saved queries contain or equal each other.
data Options {
  catalog: cli.File?,           // the catalog's folder, if it isn't ./catalog
  steps: Size = default_steps,  // how long each search may go on
  command: Command,
}

type Command =
  | add(files: Files)  // file the tables, keys and queries in SQL files
  | duplicates         // list the queries that give the same rows, a group on each line
  | hierarchy          // list each group below the broader ones that contain it
  | show(query: Text)  // print a query, its reduced form and its neighbors
  // print a mapping or a counterexample for each direction
  | compare(first: Text, second: Text, Compare)
  | run(query: Text, data: cli.File, Run)  // run a reduced form on a folder of CSV files
  | remove(queries: Names)                 // take queries out of the catalog
  | undecided                              // list the searches that were left undecided
  | retry                                  // run those searches again, usually with more --steps

data Compare {
  // also write each counterexample as CSV files, in only-first or only-second here
  save: cli.File?,
}

Compare is cli.Cli { save as "--save FOLDER" }

data Run {
  lenient: Bool,  // warn of each broken key, and still print the query's rows
}

Run is cli.Cli

type Names = List<Text> where it.size > 0
type Files = List<cli.File> where it.size > 0

Options is cli.Cli {
  catalog as "-c --catalog FOLDER", steps as "--steps N", command as "COMMAND"
}

const exit_refused: u8 = 1
const exit_trouble: u8 = 2

fn add(folder: Path, files: [cli.File], steps: Size) -> u8 {
  scripts = files.map(file => Script { file: file.text(), sql: io.read_text(file.path()) })
  (summary, totals) = store.update(folder, true, (edit catalog) => {
    (intake.add_scripts(edit catalog, scripts, steps), report.totals(catalog))
  })

  for refusal in summary.refusals { io.print_error(refusal) }
  print(report.additions(summary) + totals)
  if summary.refusals.is_empty() { 0 } else { exit_refused }
}

// These lists hold only what's proved, so the reader is told if they may be incomplete.
fn print_findings(folder: Path, describe: fn(Catalog) -> Text) {
  claim if succeeds {
    any store.load returned catalog {
      catalog.is_true()
        and io.printed() == describe(catalog)
        and every _, group in catalog.hierarchy.groups {
          if not group.undecided.is_empty() { io.print_error called }
        }
    }
  }

  catalog = store.load(folder)
  print(describe(catalog))
  if not catalog.hierarchy.undecided_pairs().is_empty() {
    io.print_error("agree: some pairs are undecided, so this may be incomplete")
  }
}

fn compare(catalog: Catalog, first_name: Str, second_name: Str, steps: Size, save: Path?) {
  (first, second) = (catalog.entry(first_name), catalog.entry(second_name))
  compared = comparison.compare(catalog, first, second, steps)
  print(comparison_report.text(first, second, compared, catalog.tables))

  folder = save else return
  if compared.back is not :not_contained(_) and compared.forward is not :not_contained(_) {
    return demand_unused(folder)
  }

  // The lock keeps another run from saving between this one's look and its writes.
  io.make_folders(folder)
  _lock = io.lock("{folder}/")
  demand_unused(folder)
  used = Set.of(first.written.query.select.tables + second.written.query.select.tables)
    .union(catalog.tables_to_read(first))
    .union(catalog.tables_to_read(second))
  if compared.back is :not_contained(example) {
    write_tables("{folder}/only-first", example.database, used, catalog.tables)
  }

  if compared.forward is :not_contained(example) {
    write_tables("{folder}/only-second", example.database, used, catalog.tables)
  }
}

// One folder holds one comparison.
fn demand_unused(folder: Path) {
  for side in ["only-first", "only-second"] {
    path: Path = "{folder}/{side}"
    if io.exists(path) { fail io.error(path, :exists) }
  }
}

// It's the reduced form that runs, but the rows are those of the query as it was written.
fn run(catalog: Catalog, name: Str, folder: Path) {
  proved require catalog.is_true()
  claim if succeeds {
    any read_database returned database {
      any evaluate returned rows {
        entry = catalog.entry(name)
        obeys(database, catalog.tables)
          and is_answer(rows, entry.written.query.select, database)
          and has_no_repeats(rows)
          and io.printed() == table_csv.write_rows(entry.written.labels, rows)
      }
    }
  }

  entry = catalog.entry(name)
  database = read_database(folder, catalog.tables_to_read(entry), catalog.tables)
  print(table_csv.write_rows(entry.written.labels, evaluate(entry.reduction.core, database)))
}

// The reduced form is only good for data that obeys the keys.
fn run_leniently(catalog: Catalog, name: Str, folder: Path, steps: Size) {
  proved require catalog.is_true()
  claim if succeeds {
    any read_tables(_, used) returned dataset {
      (entry, database) = (catalog.entry(name), dataset.rows)
      used == catalog.tables_to_read(entry)
        and if obeys(database, catalog.tables) {
          complain never called and any evaluate returned rows {
            is_answer(rows, entry.written.query.select, database)
              and has_no_repeats(rows)
              and io.printed() == table_csv.write_rows(entry.written.labels, rows)
          }
        } else {
          any warnings(breaches) returned messages {
            are_all_breaches(breaches, database, catalog.tables, catalog.tables.size)
              and complain.calls.size == breaches.size
              and any run_unfolded(_, ran, given, _, warned) returned _ {
                identical(ran, entry) and given == database and warned == messages
              }
          }
        }
    }
  }

  entry = catalog.entry(name)
  dataset = read_tables(folder, catalog.tables_to_read(entry), catalog.tables)
  database = dataset.rows
  breaches = find_breaches(database, catalog.tables)
  if breaches.is_empty() {
    print(table_csv.write_rows(entry.written.labels, evaluate(entry.reduction.core, database)))
  } else {
    messages = warnings(breaches, dataset, catalog.tables)
    run_unfolded(catalog, entry, database, folder, messages, steps)
  }
}

// `database` has the tables that the reduced form reads.
fn run_unfolded(
  catalog: Catalog,
  entry: Entry,
  take database: List<Row>,
  folder: Path,
  messages: [Text],
  steps: Size,
) {
  proved require fits(database, catalog.tables)
  claim before complain(_, message) {
    messages.get(complain.calls.size) is some(next) and next == message
  }

  claim if succeeds { complain.calls.size == messages.size }
  claim if succeeds {
    any read_tables returned more {
      any evaluate_stages returned rows {
        is_answer_of_last(rows, unfold(catalog, entry), (old database) + more.rows)
          and has_no_repeats(rows)
          and io.printed() == table_csv.write_rows(entry.written.labels, rows)
      }
    }
  }

  // The reduced form may have dropped other tables, which have no keys to check.
  stages = unfold(catalog, entry)
  dropped = tables_needed(stages).difference(catalog.tables_to_read(entry))
  database.append(read_tables(folder, dropped, catalog.tables).rows)

  for message in messages { _ = complain(0, message) }
  rows = evaluate_stages(stages, database, catalog.tables.size, steps)
  print(table_csv.write_rows(entry.written.labels, rows))
}

fn read_database(folder: Path, used: Set<Size>, tables: [Table]) -> List<Row> {
  claim if succeeds { fits(result, tables) and obeys(result, tables) }

  dataset = read_tables(folder, used, tables)
  breach = find_breach(dataset.rows, tables) else return dataset.rows
  fail breach_report.describe(breach, dataset, tables)
}

// Changes a catalog that already exists, and prints its new totals.
fn change<E>(folder: Path, apply: fn(edit Catalog) fails E) {
  totals = store.update(folder, false, (edit catalog) => {
    apply(edit catalog)
    report.totals(catalog)
  })

  print(totals)
}

fn dispatch(folder: Path, options: Options) -> u8 {
  match options.command {
    :add(files) => return add(folder, files, options.steps)
    :duplicates => print_findings(folder, report.duplicates)
    :hierarchy => print_findings(folder, report.outline)
    :undecided => print(report.undecided(store.load(folder)))
    :retry => change(folder, (edit catalog) => catalog.retry(options.steps))
    :compare(first, second, more) => {
      compare(store.load(folder), first, second, options.steps, more.save?.path())
    }
    :run(name, data, more) => if more.lenient {
      run_leniently(store.load(folder), name, data.path(), options.steps)
    } else {
      run(store.load(folder), name, data.path())
    }
    :remove(names) => change(folder, (edit catalog) => catalog.remove(names))
    :show(name) => {
      catalog = store.load(folder)
      print(report.details(catalog, catalog.entry(name)))
    }
  }

  0
}

fn print(text: Str) {
  claim if succeeds { io.printed() == text }

  io.with_stdout(add_output => add_output(text))
}

fn complain(exit_code: u8, message: Str) -> u8 {
  io.report(exit_code, "agree: {system.unquoted_line(message)}")
}

fn main() -> u8 {
  options = cli.read<Options>("agree") catch e { return cli.report(e) }
  folder: Path = if options.catalog is some(named) { named.path() } else { "catalog" }
  dispatch(folder, options) catch failure {
    match failure {
      Refused(reason) => complain(exit_refused, reason.message)
      BrokenFile(broken) => complain(exit_trouble, broken.describe())
      StoreError(reason) => complain(exit_trouble, "{folder.display()}: {reason.message}")
      io.Error(reason) => complain(exit_trouble, "{reason.unquoted()}")
    }
  }
}
