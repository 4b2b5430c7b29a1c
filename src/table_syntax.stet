// Reads the columns and keys of a CREATE TABLE, and the key that an ALTER TABLE adds.
import ./declaring { KeyKind, KeySyntax, ReferenceSyntax }
import ./parser { Parser }
import ./problem { Problem }
import ./schema { Column, name_key }
import ./tokens { Statement }
import ./value { Kind }

// A type's name only chooses between numbers and text. Its size and range aren't kept.
table kind_of(type_name: Str) -> Kind? {
  "NUMBER" or "INTEGER" or "INT" or "SMALLINT" or "BIGINT" or "LONG" or "BYTE" => :number
  "DECIMAL" or "NUMERIC" or "CURRENCY" or "MONEY" or "REAL" or "FLOAT" or "DOUBLE" => :number
  "COUNTER" or "BIT" or "BOOLEAN" or "YESNO" => :number
  "TEXT" or "CHAR" or "VARCHAR" or "MEMO" or "DATE" or "TIME" or "DATETIME" => :text
  else                                       => none
}

pub fn parse_columns(edit parser: Parser, edit keys: List<KeySyntax>) -> List<Column> {
  var columns = List<Column>(), names = Set<Text>()
  parser.demand("(")
  loop {
    if eat_table_key(edit parser) is some(key) {
      keys.push(key)
    } else {
      column = parse_column(edit parser, edit keys)
      if not names.add(name_key(column.name)) {
        fail parser.problem("two columns are named {column.name}")
      }

      columns.push(column)
    }

    if parser.eat(")") { return columns }
    if not parser.eat(",") {
      fail parser.unexpected("a comma or ), as NOT NULL and keys are the only constraints")
    }
  }
}

fn parse_column(edit parser: Parser, edit keys: List<KeySyntax>) -> Column {
  name = parser.name("a column's name")
  named_kind = if parser.peek() is some(:word(word)) { kind_of(word.upper_ascii()) } else { none }
  kind = named_kind else fail parser.unexpected("a type, such as NUMBER or TEXT")
  parser.skip()

  if parser.eat("(") {
    skip_size(edit parser)
    if parser.eat(",") { skip_size(edit parser) }
    parser.demand(")")
  }

  while eat_column_key(edit parser) is some(key) {
    keys.push(KeySyntax { columns: [name], kind: key })
  }

  is_required = parser.eat("NOT")
  if is_required { parser.demand("NULL") } else { parser.eat("NULL") }
  while eat_column_key(edit parser) is some(key) {
    keys.push(KeySyntax { columns: [name], kind: key })
  }

  Column { name, kind, is_required }
}

pub data AddedKey { table: Text, key: KeySyntax }

// Returns none unless the whole statement is an ALTER TABLE that adds one key.
pub fn read_added_key(statement: Statement) -> AddedKey? {
  var parser = Parser(statement.tokens)
  if not parser.eat("ALTER") or not parser.eat("TABLE") { return none }

  // ONLY may be the table's own name.
  if read_addition(parser) is some(added) { return added }
  if parser.eat("ONLY") { read_addition(parser) } else { none }
}

fn read_addition(take parser: Parser) -> AddedKey? {
  table = try parser.eat_name()
  if not parser.eat("ADD") { return none }
  key = try (eat_table_key(edit parser) catch Problem(_) { return none })
  if parser.peek() is none { AddedKey { table, key } } else { none }
}

fn eat_column_key(edit parser: Parser) -> KeyKind? {
  is_named = eat_constraint_name(edit parser)
  if eat_unique_kind(edit parser) is some(kind) { return kind }
  if parser.eat("REFERENCES") { return :foreign(parse_reference(edit parser)) }
  if is_named { fail parser.unexpected("PRIMARY KEY, UNIQUE or REFERENCES") }
  none
}

fn eat_table_key(edit parser: Parser) -> KeySyntax? {
  is_named = eat_constraint_name(edit parser)
  if eat_unique_kind(edit parser) is some(kind) {
    parser.demand("(")
    return KeySyntax { columns: parse_names(edit parser), kind }
  }

  if parser.eat("FOREIGN") {
    parser.demand("KEY")
    parser.demand("(")
    columns = parse_names(edit parser)
    parser.demand("REFERENCES")
    return KeySyntax { columns, kind: :foreign(parse_reference(edit parser)) }
  }

  if is_named { fail parser.unexpected("PRIMARY KEY, UNIQUE or FOREIGN KEY") }
  none
}

fn eat_constraint_name(edit parser: Parser) -> Bool {
  if not parser.eat("CONSTRAINT") { return false }
  _ = parser.name("the constraint's name")
  true
}

fn eat_unique_kind(edit parser: Parser) -> KeyKind? {
  if parser.eat("UNIQUE") { return :unique }
  if not parser.eat("PRIMARY") { return none }
  parser.demand("KEY")
  :primary
}

fn parse_reference(edit parser: Parser) -> ReferenceSyntax {
  parent = parser.name("a table's name")
  columns = if parser.eat("(") { some(parse_names(edit parser)) } else { none }

  // An action says how the key is kept, which doesn't matter here.
  while parser.eat("ON") {
    if not parser.eat("DELETE") { parser.demand("UPDATE") }
    is_action = if parser.eat("SET") {
      parser.eat("NULL") or parser.eat("DEFAULT")
    } else if parser.eat("NO") {
      parser.eat("ACTION")
    } else {
      parser.eat("CASCADE") or parser.eat("RESTRICT")
    }

    if not is_action { fail parser.unexpected("an action, such as CASCADE") }
  }

  ReferenceSyntax { parent, columns }
}

// Reads a key's columns, and the parenthesis that closes them.
fn parse_names(edit parser: Parser) -> List<Text> {
  var names: List<Text> = [parser.name("a column's name")]
  while parser.eat(",") { names.push(parser.name("a column's name")) }
  parser.demand(")")
  names
}

fn skip_size(edit parser: Parser) {
  if parser.peek() is not some(:literal(:number(_))) { fail parser.unexpected("a size") }
  parser.skip()
}
