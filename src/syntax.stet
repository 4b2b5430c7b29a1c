// Reads a statement: CREATE TABLE, or CREATE VIEW with a SELECT of joins and equalities. Every
// token has to be accounted for, so that a query with more in it is never taken for a simpler one.
import ./declaring { KeySyntax }
import ./parser { Parser }
import ./problem { Problem }
import ./refused_names { Mention, find_definitions }
import ./schema { Table }
import ./table_syntax { parse_columns }
import ./tokens { Statement }
import ./value { Value, read_number }

pub type Operand = column(source: Text?, name: Text) | literal(Value) | double_quoted(Text)
pub data Comparison { left: Operand, right: Operand }
pub type Item = every_column(source: Text?) | single(Operand, label: Text?)

// `alias` is the same as `name` if none was given.
pub data Source { name: Text, alias: Text }

// The comparisons of every ON are here with those of WHERE, since inner joins treat them alike.
pub data SelectSyntax { items: List<Item>, sources: List<Source>, comparisons: List<Comparison> }

pub fn SelectSyntax.source_names(self) -> List<Text> { @sources.map(source => source.name) }

// A table's `keys` are those that it declares, which it hasn't been given yet.
pub type Definition = table(Table, keys: List<KeySyntax>) | query(name: Text, SelectSyntax)

pub fn Definition.name(self) -> Str {
  match self {
    :table(table, _) => table.name
    :query(name, _) => name
  }
}

// `name` is none if the statement defines nothing. `run_in` has the definitions that follow it with
// no semicolon between.
pub data Unreadable { name: Text?, problem: Problem, run_in: List<Mention> }

// Parentheses are limited only so that they can't exhaust the stack.
const max_nesting = 1000

pub fn parse(statement: Statement) -> Definition {
  var parser = Parser(statement.tokens)
  parse_definition(edit parser) catch failure {
    problem = match failure {
      Problem(found) => found
      TooDeep(_) => parser.problem("parentheses are nested more than {max_nesting} deep")
    }

    var definitions = find_definitions(statement)
    name = if definitions.is_empty() { none } else { some(definitions.remove(0).name) }
    fail Unreadable { name, problem, run_in: definitions }
  }
}

fn parse_definition(edit parser: Parser) -> Definition {
  parser.demand("CREATE")
  is_table = parser.eat("TABLE")
  if not is_table and not parser.eat("VIEW") { fail parser.unexpected("TABLE or VIEW") }
  name = parser.name("a name")

  definition: Definition = if is_table {
    var keys = List<KeySyntax>()
    columns = parse_columns(edit parser, edit keys)
    :table(Table { name, columns }, keys)
  } else {
    parser.demand("AS")
    :query(name, parse_select(edit parser))
  }

  if parser.peek() is some(extra) { fail unsupported(parser, extra.describe()) }
  definition
}

fn unsupported(parser: Parser, what: Str) -> Problem {
  parser.problem("found {what}, but only inner joins and equalities are supported")
}

fn parse_select(edit parser: Parser) -> SelectSyntax {
  parser.demand("SELECT")

  // Queries are compared as sets of rows, so neither these words nor ORDER BY make a difference.
  _ = parser.eat("DISTINCT") or parser.eat("DISTINCTROW") or parser.eat("ALL")

  var select = SelectSyntax { items: [parse_item(edit parser)], sources: [], comparisons: [] }
  while parser.eat(",") { select.items.push(parse_item(edit parser)) }
  if parser.eat("FROM") { parse_sources(edit parser, edit select) }
  if parser.eat("WHERE") { select.comparisons.append(parse_condition(edit parser)) }
  if parser.eat("ORDER") { skip_ordering(edit parser) }
  select
}

fn skip_ordering(edit parser: Parser) {
  parser.demand("BY")
  loop {
    _ = parse_operand(edit parser)
    _ = parser.eat("ASC") or parser.eat("DESC")
    if not parser.eat(",") { return }
  }
}

fn parse_item(edit parser: Parser) -> Item {
  if parser.eat("*") { return :every_column(none) }

  var ahead = copy parser
  if ahead.eat_name() is some(source) and ahead.eat(".") and ahead.eat("*") {
    parser = ahead
    return :every_column(source)
  }

  operand = parse_operand(edit parser)
  :single(operand, parse_alias(edit parser))
}

fn parse_alias(edit parser: Parser) -> Text? {
  if parser.eat("AS") { parser.name("a name") } else { parser.eat_name() }
}

fn parse_sources(edit parser: Parser, edit select: SelectSyntax) {
  max_depth max_nesting + 1

  var needs_on = false
  loop {
    if parser.eat("(") {
      parse_sources(edit parser, edit select)
      close_parenthesis(edit parser)
    } else {
      name = parser.name("a table's name")
      select.sources.push(Source { name, alias: parse_alias(edit parser) else name })
    }

    if needs_on {
      parser.demand("ON")
      select.comparisons.append(parse_condition(edit parser))
    }

    if parser.eat(",") {
      needs_on = false
    } else if parser.eat("CROSS") {
      parser.demand("JOIN")
      needs_on = false
    } else if parser.eat("INNER") {
      parser.demand("JOIN")
      needs_on = true
    } else if parser.eat("JOIN") {
      needs_on = true
    } else {
      return
    }
  }
}

fn close_parenthesis(edit parser: Parser) {
  if parser.eat(")") { return }
  fail if parser.peek() is some(extra) {
    unsupported(parser, extra.describe())
  } else {
    parser.unexpected(")")
  }
}

// Desktop databases put parentheses around columns as well as comparisons, as in `((a.x)=1)`, so
// what an opening one holds is only known once it has been read.
type Expression = operand(Operand) | comparisons(List<Comparison>)

fn parse_condition(edit parser: Parser) -> List<Comparison> {
  :comparisons(comparisons) = parse_expression(edit parser) else fail parser.unexpected("=")
  comparisons
}

fn parse_expression(edit parser: Parser) -> Expression {
  max_depth max_nesting + 1

  var comparisons = List<Comparison>()
  loop {
    match parse_primary(edit parser) {
      :comparisons(inner) => comparisons.extend(inner)
      :operand(left) => if parser.eat("=") {
        :operand(right) =
          parse_primary(edit parser) else fail unsupported(parser, "a comparison of comparisons")
        comparisons.push(Comparison { left, right })
      } else if parser.eat("IS") {
        if not parser.eat("NOT") { fail unsupported(parser, "IS without NOT NULL") }
        parser.demand("NULL")
        comparisons.push(Comparison { left, right: left })
      } else if comparisons.is_empty() and parser.peek() == :symbol(")") {
        return :operand(left)
      } else {
        fail parser.unexpected("= or IS NOT NULL")
      }
    }

    if not parser.eat("AND") { return :comparisons(comparisons) }
  }
}

fn parse_primary(edit parser: Parser) -> Expression {
  if not parser.eat("(") { return :operand(parse_operand(edit parser)) }
  inner = parse_expression(edit parser)
  close_parenthesis(edit parser)
  inner
}

fn parse_operand(edit parser: Parser) -> Operand {
  if parser.eat("NULL") { return :literal(:null) }
  if parser.eat_name() is some(name) {
    if parser.eat(".") { return :column(name, parser.name("a column's name")) }
    return :column(none, name)
  }

  is_negative = parser.eat("-")
  operand: Operand = match parser.peek() {
    some(:literal(:number(digits))) if is_negative => {
      :literal(read_number("-{digits}") else panic("a number's token has no sign"))
    }
    some(:literal(value)) if not is_negative => :literal(value)
    some(:double_quoted(text)) if not is_negative => :double_quoted(text)
    else => fail parser.unexpected(if is_negative { "a number" } else { "a column or a constant" })
  }

  parser.skip()
  operand
}
