// A table's rows as CSV. An empty cell is a null, and "" is an empty text.
import csv
import ./evaluation { Rows }
import ./parser { name_sql }
import ./problem { Problem }
import ./schema { Column, Table, name_key }
import ./value { Value, read_number }

// The rows of one file, and the line that each starts on.
pub data Sheet { rows: Rows, lines: List<Size> } where rows.size == lines.size

// The first line names the columns, in any order. Columns that the table lacks are ignored.
pub fn read_sheet(text: Str, table: Table) -> Sheet {
  claim if succeeds {
    every row in result.rows { table.could_hold(row) }
  }

  // Blank lines are kept, since that's how a null is written when there's only one column.
  var reader = csv.reader_with_blank_lines(text.trim_prefix("\u{feff}"), ','), nulls = List<Bool>()
  if not next_row(edit reader, edit nulls) {
    fail Problem { line: 1, message: "there's no header" }
  }

  header = reader.row.map(name => name_key(name))
  positions = table.columns.map(column => position_in(header, column))

  var rows = Rows(), lines = List<Size>()
  while next_row(edit reader, edit nulls) {
    if header.size > 1 and nulls == [true] { continue }
    if reader.row.size != header.size {
      fail Problem {
        line: reader.line,
        message: "expected {header.size.with_noun("cell", "cells")}",
      }
    }

    lines.push(reader.line)
    rows.push(List.filled_by(positions.size, at => {
      read_cell(reader.row[positions[at]], nulls[positions[at]], table.columns[at], reader.line)
    }))
  }

  Sheet { rows, lines }
}

fn next_row(edit reader: csv.Reader, edit nulls: List<Bool>) -> Bool {
  reader.next_with_nulls(edit nulls) catch e {
    fail Problem { line: e.line, message: "{e.kind.message()}" }
  }
}

fn position_in(header: [Text], column: Column) -> Size {
  key = name_key(column.name)
  if header.find(key) is some(at) and not header[at + 1..].has(key) { return at }
  fail Problem { line: 1, message: "the header has to name {name_sql(column.name)} once" }
}

fn read_cell(cell: Str, is_null: Bool, column: Column, line: Int) -> Value {
  // Some programs quote every cell, and "" can't be a number.
  if is_null or (cell.is_empty() and column.kind == :number) {
    if column.is_required {
      fail Problem { line, message: "{name_sql(column.name)} can't be null" }
    }

    return :null
  }

  match column.kind {
    :text => :text(cell)
    :number => read_number(cell)
      else fail Problem { line, message: "{name_sql(column.name)} isn't a plain decimal number" }
  }
}

// The rows are sorted, so that equal answers are equal files.
pub fn write_rows(header: [Text], rows: [List<Value>]) -> Text {
  line_of(header.map(name => Value.text(name))) + rows.map(row => line_of(row)).sorted().join("")
}

fn line_of(row: [Value]) -> Text {
  cells: List<Text> = row.map(value => match value {
    :null => ""
    :number(text) | :text(text) => text
  })

  var line = ""
  csv.add_row_with_nulls(edit line, cells, row.map(value => value == :null), ',')
  line
}
