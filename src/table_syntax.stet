// Reads the columns of a CREATE TABLE.
import ./parser { Parser }
import ./schema { Column, name_key }
import ./value { Kind }

// A type's name only chooses between numbers and text. Its size and range aren't kept.
table kind_of(type_name: Str) -> Kind? {
  "NUMBER" or "INTEGER" or "INT" or "SMALLINT" or "BIGINT" or "LONG" or "BYTE" => :number
  "DECIMAL" or "NUMERIC" or "CURRENCY" or "MONEY" or "REAL" or "FLOAT" or "DOUBLE" => :number
  "COUNTER" or "BIT" or "BOOLEAN" or "YESNO" => :number
  "TEXT" or "CHAR" or "VARCHAR" or "MEMO" or "DATE" or "TIME" or "DATETIME" => :text
  else                                       => none
}

pub fn parse_columns(edit parser: Parser) -> List<Column> {
  var columns = List<Column>(), keys = Set<Text>()
  parser.demand("(")
  loop {
    column = parse_column(edit parser)
    if not keys.add(name_key(column.name)) {
      fail parser.problem("two columns are named {column.name}")
    }

    columns.push(column)
    if parser.eat(")") { return columns }
    if not parser.eat(",") {
      fail parser.unexpected("a comma or ), as NOT NULL is the only constraint")
    }
  }
}

fn parse_column(edit parser: Parser) -> Column {
  name = parser.name("a column's name")
  named_kind = if parser.peek() is some(:word(word)) { kind_of(word.upper_ascii()) } else { none }
  kind = named_kind else fail parser.unexpected("a type, such as NUMBER or TEXT")
  parser.skip()

  if parser.eat("(") {
    skip_size(edit parser)
    if parser.eat(",") { skip_size(edit parser) }
    parser.demand(")")
  }

  is_required = parser.eat("NOT")
  if is_required { parser.demand("NULL") } else { parser.eat("NULL") }
  Column { name, kind, is_required }
}

fn skip_size(edit parser: Parser) {
  if parser.peek() is not some(:literal(:number(_))) { fail parser.unexpected("a size") }
  parser.skip()
}
