// A database as a folder of CSV files, one for each table.
import io
import ./evaluation { Rows }
import ./problem { BrokenFile, Problem }
import ./schema { Table, fits }
import ./select { Row }
import ./table_csv

// The rows that were read from a folder. It remembers where each was, so messages can point there.
// `origins` is by the position of the table.
pub type Dataset { folder: Path, pub readonly rows: List<Row>, origins: Map<Size, Origin> }

// The line that each of one file's rows starts on. Those are the dataset's from `first_row` on.
data Origin { first_row: Size, lines: List<Size> }

// Reads the tables at the positions in `used`.
pub fn read_tables(folder: Path, used: Set<Size>, tables: [Table]) -> Dataset {
  claim if succeeds { fits(result.rows, tables) }

  var rows = List<Row>(), origins = Map<Size, Origin>()
  for table in used {
    path = csv_path(folder, tables[table])
    sheet = table_csv.read_sheet(io.read_text(path), tables[table]) catch Problem(problem) {
      fail BrokenFile { file: path.display(), problem }
    }

    origins[table] = Origin { first_row: rows.size, lines: take sheet.lines }
    for values in take sheet.rows { rows.push(Row { table, values }) }
  }

  Dataset { folder, rows, origins }
}

// Returns the line of its file that the row at this position starts on.
pub fn Dataset.line_of(self, row: Size) -> Size {
  origin = @origins[@rows[row].table]
  origin.lines[row - origin.first_row]
}

// Returns a message that's about the row at this position.
pub fn Dataset.blame(self, row: Size, take message: Text, tables: [Table]) -> BrokenFile {
  file = csv_path(@folder, tables[@rows[row].table]).display()
  BrokenFile { file, problem: Problem { line: @line_of(row), message } }
}

// Writes the tables at the positions in `used`. No file is replaced, in case it holds real data.
pub fn write_tables(folder: Path, database: [Row], used: Set<Size>, tables: [Table]) {
  proved require fits(database, tables)

  io.make_folders(folder)
  for at in used {
    header = tables[at].columns.map(column => column.name)
    rows: Rows = database.filter(row => row.table == at).map(row => row.values)
    io.save_new(csv_path(folder, tables[at]), table_csv.write_rows(header, rows))
  }
}

// A table's name may have a slash, which a file's can't.
fn csv_path(folder: Path, table: Table) -> Path {
  file_name = "{table.name.replace("/", "%2F")}.csv"
  "{folder}/{file_name}"
}
