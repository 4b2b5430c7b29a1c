// The command line, and what each command calls.
import cli
import io
import ./batch { Script }
import ./catalog { Catalog, Refused }
import ./comparison
import ./comparison_report
import ./intake
import ./output { print, warn }
import ./problem { BrokenFile }
import ./report
import ./running
import ./saving { save_counterexamples }
import ./search { default_steps }
import ./store { StoreError }

// Finds which saved queries contain or equal each other.
data Options {
  catalog: cli.File?,           // the catalog's folder, if it isn't ./catalog
  steps: Size = default_steps,  // how long each search may go on
  command: Command,
}

type Command =
  | add(files: Files)  // file the tables, keys and queries in SQL files
  | duplicates         // list the queries that give the same rows, a group on each line
  | hierarchy          // list each group below the broader ones that contain it
  | show(query: Text)  // print a query, its reduced form and its neighbors
  // print a mapping or a counterexample for each direction
  | compare(first: Text, second: Text, Compare)
  | run(query: Text, data: cli.File, Run)  // run a reduced form on a folder of CSV files
  | remove(queries: Names)                 // take queries out of the catalog
  | undecided                              // list the searches that were left undecided
  | retry                                  // run those searches again, usually with more --steps

data Compare {
  // also write each counterexample as CSV files, in only-first or only-second here
  save: cli.File?,
}

Compare is cli.Cli { save as "--save FOLDER" }

data Run {
  lenient: Bool,  // warn of each broken key, and still print the query's rows
}

Run is cli.Cli

type Names = List<Text> where it.size > 0
type Files = List<cli.File> where it.size > 0

Options is cli.Cli {
  catalog as "-c --catalog FOLDER", steps as "--steps N", command as "COMMAND"
}

const exit_refused: u8 = 1
const exit_trouble: u8 = 2

fn add(folder: Path, files: [cli.File], steps: Size) -> u8 {
  scripts = files.map(file => Script { file: file.text(), sql: io.read_text(file.path()) })
  (summary, totals) = store.update(folder, true, (edit catalog) => {
    (intake.add_scripts(edit catalog, scripts, steps), report.totals(catalog))
  })

  for refusal in summary.refusals { io.print_error(refusal) }
  print(report.additions(summary) + totals)
  if summary.refusals.is_empty() { 0 } else { exit_refused }
}

// These lists hold only what's proved, so the reader is told if they may be incomplete.
fn print_listing(folder: Path, describe: fn(Catalog) -> Text) {
  claim if succeeds {
    any store.load returned catalog {
      catalog.is_true()
        and io.printed() == describe(catalog)
        and every _, group in catalog.hierarchy.groups {
          if not group.undecided.is_empty() { io.print_error called }
        }
    }
  }

  catalog = store.load(folder)
  print(describe(catalog))
  if not catalog.hierarchy.undecided_pairs().is_empty() {
    io.print_error("agree: some pairs are undecided, so this may be incomplete")
  }
}

fn compare(catalog: Catalog, first_name: Str, second_name: Str, steps: Size, save: Path?) {
  (first, second) = (catalog.entry(first_name), catalog.entry(second_name))
  compared = comparison.compare(catalog, first, second, steps)
  print(comparison_report.text(first, second, compared, catalog.tables))
  if save is some(folder) {
    save_counterexamples(folder, first, second, compared, catalog)
  }
}

// Changes a catalog that already exists, and prints its new totals.
fn change<E>(folder: Path, apply: fn(edit Catalog) fails E) {
  totals = store.update(folder, false, (edit catalog) => {
    apply(edit catalog)
    report.totals(catalog)
  })

  print(totals)
}

fn dispatch(folder: Path, options: Options) -> u8 {
  match options.command {
    :add(files) => return add(folder, files, options.steps)
    :duplicates => print_listing(folder, report.duplicates)
    :hierarchy => print_listing(folder, report.outline)
    :undecided => print(report.undecided(store.load(folder)))
    :retry => change(folder, (edit catalog) => catalog.retry(options.steps))
    :compare(first, second, more) => {
      compare(store.load(folder), first, second, options.steps, more.save?.path())
    }
    :run(name, data, more) => {
      running.run(store.load(folder), name, data.path(), more.lenient, options.steps)
    }
    :remove(names) => change(folder, (edit catalog) => catalog.remove(names))
    :show(name) => {
      catalog = store.load(folder)
      print(report.details(catalog, catalog.entry(name)))
    }
  }

  0
}

fn complain(exit_code: u8, message: Str) -> u8 {
  warn(message)
  exit_code
}

fn main() -> u8 {
  options = cli.read<Options>("agree") catch e { return cli.report(e) }
  folder: Path = if options.catalog is some(named) { named.path() } else { "catalog" }
  dispatch(folder, options) catch failure {
    match failure {
      Refused(reason) => complain(exit_refused, reason.message)
      BrokenFile(broken) => complain(exit_trouble, broken.describe())
      StoreError(reason) => complain(exit_trouble, "{folder.display()}: {reason.message}")
      io.Error(reason) => complain(exit_trouble, "{reason.unquoted()}")
    }
  }
}
