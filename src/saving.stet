// Saves a comparison's counterexamples, as data that `run` can read.
import io
import ./catalog { Catalog, Entry }
import ./comparison { Comparison }
import ./data_folder { write_tables }

// Fails if the folder has an earlier comparison, even if there's nothing to save.
pub fn save_counterexamples(
  folder: Path,
  first: Entry,
  second: Entry,
  compared: Comparison,
  catalog: Catalog,
) {
  proved require compared.is_true(first, second, catalog.tables)

  if compared.back is not :not_contained(_) and compared.forward is not :not_contained(_) {
    return demand_unused(folder)
  }

  // The lock keeps another run from saving between this one's look and its writes.
  io.make_folders(folder)
  _lock = io.lock("{folder}/")
  demand_unused(folder)
  used = Set.of(first.written.query.select.tables + second.written.query.select.tables)
    .union(catalog.tables_to_read(first))
    .union(catalog.tables_to_read(second))
  if compared.back is :not_contained(example) {
    write_tables("{folder}/only-first", example.database, used, catalog.tables)
  }

  if compared.forward is :not_contained(example) {
    write_tables("{folder}/only-second", example.database, used, catalog.tables)
  }
}

// One folder holds one comparison.
fn demand_unused(folder: Path) {
  for side in ["only-first", "only-second"] {
    path: Path = "{folder}/{side}"
    if io.exists(path) { fail io.error(path, :exists) }
  }
}
