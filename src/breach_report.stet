// The messages about keys that a run's data breaks.
import ./data_folder { Dataset }
import ./keys { Breach }
import ./parser { name_sql }
import ./problem { BrokenFile }
import ./schema { Table }

// Names the key, at the first row that breaks it.
pub fn describe(breach: Breach, dataset: Dataset, tables: [Table]) -> BrokenFile {
  table = tables[dataset.rows[breach.row].table]
  message = match breach.fault {
    :repeats(key, earlier) =>
      "the key {table.columns_sql(key.columns)} repeats line {dataset.line_of(earlier)}"
    :has_no_parent(key) =>
      "no row of {name_sql(tables[key.parent].name)} matches {table.columns_sql(key.columns)}"
  }

  dataset.blame(breach.row, message, tables)
}

// Returns the lines that a lenient run warns with, in order.
pub fn warnings(breaches: [Breach], dataset: Dataset, tables: [Table]) -> List<Text> {
  claim result.size == breaches.size
  claim every breach in breaches { result.has(warning(breach, dataset, tables).describe()) }

  breaches
    .map(breach => warning(breach, dataset, tables))
    .sorted_by(broken => (broken.file[..], broken.problem.line, broken.problem.message[..]))
    .map(broken => broken.describe())
}

fn warning(breach: Breach, dataset: Dataset, tables: [Table]) -> BrokenFile {
  var broken = describe(breach, dataset, tables)
  broken.problem.message.add("; {breach.count.with_noun("row breaks", "rows break")} this key")
  broken
}
