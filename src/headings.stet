// Finds the names that a refused statement was meant to define, so that nothing is built on another
// table or query of the same name. This is far more lenient than the parser, since a name too many
// only refuses a query, and one too few may file it wrongly.
import ./parser { Parser }
import ./tokens { Statement, split_statements }

pub data Heading { name: Text, line: Int }

// There's more than one if a semicolon is missing.
pub fn find_headings(statement: Statement) -> List<Heading> {
  has_select = statement.tokens.any(token => {
    token.lexeme is :word(word) and word.equals_no_case_ascii("SELECT")
  })

  var parser = Parser(statement.tokens), headings = List<Heading>()
  while parser.peek() is not none {
    line = parser.line()
    is_defining = if parser.eat("CREATE") {
      skip_to_name(edit parser)
    } else if parser.eat("ALTER") {
      parser.eat("VIEW") and has_select
    } else {
      parser.skip()
      false
    }

    if is_defining and eat_full_name(edit parser) is some(name) {
      headings.push(Heading { name, line })
    }
  }

  headings
}

// Skips options such as OR REPLACE. Returns false if what's created can't be selected from. To a
// desktop database, a procedure is a saved query.
fn skip_to_name(edit parser: Parser) -> Bool {
  while parser.peek() is not none and not eat_any(edit parser, ["(", "AS", "FOR", "ON"]) {
    if eat_any(edit parser, ["TABLE", "VIEW", "PROCEDURE", "PROC"]) { return true }
    parser.skip()
  }

  false
}

fn eat_any(edit parser: Parser, choices: [Str]) -> Bool {
  for choice in choices {
    if parser.eat(choice) { return true }
  }

  false
}

// Returns the last part of a name such as dbo.Orders.
fn eat_full_name(edit parser: Parser) -> Text? {
  var ahead = copy parser
  if ahead.eat("IF") and ahead.eat("NOT") and ahead.eat("EXISTS") { parser = ahead }

  var name = eat_part(edit parser)
  while parser.eat(".") { name = eat_part(edit parser) else name }
  name
}

// Other programs have their own quotes and reserved words.
fn eat_part(edit parser: Parser) -> Text? {
  if eat_any(edit parser, ["AS", "TO"]) { return none }
  part = match try parser.peek() {
    :word(text) | :bracketed(text) | :double_quoted(text) | :backquoted(text) => text
    :literal(:text(text)) => text
    else => return none
  }

  parser.skip()
  if part.is_empty() { none } else { part }
}

fn names_in(sql: Str) -> List<Text> {
  find_headings(split_statements(sql)[0]).map(heading => heading.name)
}

test "a name is found however it's written" {
  sql = each(
    "CREATE TEMP TABLE office..[Order] (id INT)",
    "CREATE PROCEDURE Order AS SELECT 1",
    "CREATE TABLE 'Order' (id INT)",
    "ALTER VIEW dbo.`Order` WITH SCHEMABINDING AS SELECT 1",
  )

  expect names_in(sql) == ["Order"]
  expect names_in("CREATE VIEW If AS SELECT 1 CREATE VIEW `Bo's; list`") == ["If", "Bo's; list"]
}

test "a statement that only mentions a name doesn't define it" {
  sql = each(
    "CREATE INDEX i ON Orders (id)",
    "CREATE PUBLICATION p FOR TABLE Orders",
    "ALTER TABLE Orders ADD PRIMARY KEY (id)",
    "ALTER VIEW v OWNER TO bo",
    "DROP VIEW v",
    "GRANT CREATE VIEW TO bo",
    "INSERT INTO notes VALUES ('CREATE VIEW v AS SELECT 1')",
    "CREATE VIEW AS SELECT 1",
    "CREATE",
  )

  expect names_in(sql).is_empty()
}
