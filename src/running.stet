// Runs a saved query on a folder of CSV files, and prints its rows.
import io
import ./breach_report { warnings }
import ./catalog { Catalog, Entry }
import ./data_folder { Dataset, read_tables }
import ./evaluation { Rows, evaluate, has_no_repeats, is_answer }
import ./keys { Breach, are_all_breaches, find_breach, find_breaches, obeys }
import ./output { print, warn }
import ./schema { Table, fits }
import ./select { Row }
import ./table_csv { write_rows }
import ./unfolding { evaluate_stages, is_answer_of_last, tables_needed, unfold }

// The rows are those of the query as it was written. If the data obeys the keys, its reduced form
// gives them.
pub fn run(catalog: Catalog, name: Str, folder: Path, is_lenient: Bool, steps: Size) {
  proved require catalog.is_true()
  claim if succeeds {
    any read_tables(_, used) returned dataset {
      (entry, database) = (catalog.entry(name), dataset.rows)
      used == catalog.tables_to_read(entry)
        and if obeys(database, catalog.tables) {
          warn never called and any evaluate returned rows {
            is_answer(rows, entry.written.query.select, database)
              and has_no_repeats(rows)
              and io.printed() == write_rows(entry.written.labels, rows)
          }
        } else {
          is_lenient and any warnings(breaches) returned messages {
            are_all_breaches(breaches, database, catalog.tables, catalog.tables.size)
              and warn.calls.size == breaches.size
              and any answer_with_strays(_, ran, given, _, warned) returned rows {
                identical(ran, entry)
                  and given == database
                  and warned == messages
                  and io.printed() == write_rows(entry.written.labels, rows)
              }
          }
        }
    }
  }

  entry = catalog.entry(name)
  dataset = read_tables(folder, catalog.tables_to_read(entry), catalog.tables)
  breaches = check_keys(dataset, catalog.tables, is_lenient)
  rows = if breaches.is_empty() {
    evaluate(entry.reduction.core, dataset.rows)
  } else {
    messages = warnings(breaches, dataset, catalog.tables)
    answer_with_strays(catalog, entry, dataset.rows, folder, messages, steps)
  }

  print(write_rows(entry.written.labels, rows))
}

// Returns the broken keys if the run is lenient. Otherwise it fails at the first.
fn check_keys(dataset: Dataset, tables: [Table], is_lenient: Bool) -> List<Breach> {
  proved require fits(dataset.rows, tables)

  if is_lenient { return find_breaches(dataset.rows, tables) }
  breach = find_breach(dataset.rows, tables) else return []
  fail breach_report.describe(breach, dataset, tables)
}

// `database` has the tables that the reduced form reads. The warnings wait until the rest have been
// read, since a run that stops gives none, but not for the rows, which may take long.
fn answer_with_strays(
  catalog: Catalog,
  entry: Entry,
  take database: List<Row>,
  folder: Path,
  messages: [Text],
  steps: Size,
) -> Rows {
  proved require fits(database, catalog.tables)
  claim before warn(message) {
    messages.get(warn.calls.size) is some(next) and next == message
  }

  claim if succeeds { warn.calls.size == messages.size }
  claim if succeeds {
    any read_tables returned more {
      is_answer_of_last(result, unfold(catalog, entry), (old database) + more.rows)
        and has_no_repeats(result)
    }
  }

  // The reduced form may have dropped other tables, which have no keys to check.
  stages = unfold(catalog, entry)
  dropped = tables_needed(stages).difference(catalog.tables_to_read(entry))
  database.append(read_tables(folder, dropped, catalog.tables).rows)

  for message in messages { warn(message) }
  evaluate_stages(stages, database, catalog.tables.size, steps)
}
