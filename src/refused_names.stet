// Finds the names that a refused statement was meant to define or change, so that nothing is built
// on another table or query of the same name. This is far more lenient than the parser, since a
// name too many only refuses a query, and one too few may file it wrongly.
import unicode
import ./parser { Parser }
import ./tokens { Statement, Token, is_word_char, split_statements }

// A name that a statement defines or changes, with the line of its CREATE or ALTER.
pub data Mention { name: Text, line: Int }

// There's more than one if a semicolon is missing.
pub fn find_definitions(statement: Statement) -> List<Mention> {
  tokens = loose_tokens_if(statement, ["CREATE", "ALTER"]) else return []
  has_select = has_word(tokens, "SELECT")
  var parser = Parser(tokens), definitions = List<Mention>()
  while parser.peek() is not none {
    line = parser.line()
    is_defining = if eat_opening(edit parser, "CREATE") {
      skip_to_name(edit parser)
    } else if eat_opening(edit parser, "ALTER") {
      parser.eat("VIEW") and has_select
    } else {
      parser.skip()
      false
    }

    if is_defining and eat_full_name(edit parser) is some(name) {
      definitions.push(Mention { name, line })
    }
  }

  definitions
}

// Names are read from loose tokens, so that one such as Orders$ is whole. The tokens that the
// statement already has only say whether to split it again, since a dump may have millions of
// INSERTs. This returns none if it has none of these keywords.
fn loose_tokens_if(statement: Statement, keywords: [Str]) -> List<Token>? {
  if not keywords.any(keyword => has_word(statement.tokens, keyword)) { return none }
  statement.loose_tokens()
}

fn has_word(tokens: [Token], wanted: Str) -> Bool {
  tokens.any(token => token.lexeme is :word(word) and word.equals_no_case_ascii(wanted))
}

// Skips options such as OR REPLACE. Returns false if what's created can't be selected from. To a
// desktop database, a procedure is a saved query.
fn skip_to_name(edit parser: Parser) -> Bool {
  while parser.peek() is not none
      and not eat_any(edit parser, ["(", "AS", "FOR", "ON"])
      and not eat_opening(edit parser, "ALTER TABLE") {
    if eat_any(edit parser, ["TABLE", "VIEW", "PROCEDURE", "PROC"]) { return true }
    if not eat_phrase(edit parser, "OR ALTER") { parser.skip() }
  }

  false
}

// Returns each name that an ALTER TABLE changes, with the line of its ALTER.
pub fn find_changes(statement: Statement) -> List<Mention> {
  tokens = loose_tokens_if(statement, ["ALTER"]) else return []
  may_do_more = has_outer_comma(tokens)
  var parser = Parser(tokens), changes = List<Mention>(), changing_at: Int? = none
  while parser.peek() is not none {
    line = parser.line()
    if eat_opening(edit parser, "ALTER TABLE")
        or eat_opening(edit parser, "ALTER IGNORE TABLE")
        or eat_opening(edit parser, "ALTER ONLINE TABLE") {
      altered = eat_altered_name(edit parser)
      changing_at = if may_do_more or not eat_any(edit parser, harmless) { line } else { none }
      if changing_at is not none and altered is some(name) { changes.push(Mention { name, line }) }
    } else if changing_at is some(alter_line) and eat_phrase(edit parser, "RENAME TO") {
      name = eat_full_name(edit parser) else continue
      changes.push(Mention { name, line: alter_line })
    } else if not eat_opening(edit parser, "CREATE OR ALTER") {  // That's a definition.
      parser.skip()
    }
  }

  changes
}

// These leave a table's columns as they are.
const harmless: [Str] = [
  "ADD CONSTRAINT", "ADD PRIMARY KEY", "ADD FOREIGN KEY", "ADD UNIQUE", "OWNER TO",
]

fn has_outer_comma(tokens: [Token]) -> Bool {
  var depth = 0
  for token in tokens {
    :symbol(symbol) = token.lexeme else continue
    if symbol == "(" { depth += 1 }
    if symbol == ")" { depth -= 1 }
    if symbol == "," and depth <= 0 { return true }
  }

  false
}

const actions: [Str] = ["ADD", "ALTER", "DROP", "RENAME"]

fn eat_altered_name(edit parser: Parser) -> Text? {
  _ = eat_phrase(edit parser, "IF EXISTS")

  // ONLY is the table's own name if just one action follows it.
  var ahead = copy parser
  is_name = ahead.eat("ONLY") and eat_any(edit ahead, actions) and not eat_any(edit ahead, actions)
  if not is_name { parser.eat("ONLY") }
  eat_full_name(edit parser)
}

// Consumes all of these words, or none.
fn eat_phrase(edit parser: Parser, phrase: Str) -> Bool {
  var ahead = copy parser
  for word in phrase.words() {
    if not ahead.eat(word) { return false }
  }

  parser = ahead
  true
}

// Does the same for the words that begin a statement. What came before may be run into the first,
// as a byte-order mark or a $$ is.
fn eat_opening(edit parser: Parser, phrase: Str) -> Bool {
  (first, rest) = phrase.cut(' ')
  some(:word(run)) = parser.peek() else return false
  if not unicode.split_suffix_where(run, is_word_char).1.equals_no_case_ascii(first) {
    return false
  }

  var ahead = copy parser
  ahead.skip()
  if not eat_phrase(edit ahead, rest else "") { return false }
  parser = ahead
  true
}

fn eat_any(edit parser: Parser, choices: [Str]) -> Bool {
  for choice in choices {
    if eat_phrase(edit parser, choice) { return true }
  }

  false
}

// Returns the last part of a name such as dbo.Orders.
fn eat_full_name(edit parser: Parser) -> Text? {
  _ = eat_phrase(edit parser, "IF NOT EXISTS")
  var name = eat_part(edit parser)
  while parser.eat(".") { name = eat_part(edit parser) else name }
  name
}

// Other programs have their own quotes and reserved words.
fn eat_part(edit parser: Parser) -> Text? {
  if eat_any(edit parser, ["AS", "TO"]) { return none }
  part = match try parser.peek() {
    :word(text) | :bracketed(text) | :double_quoted(text) | :backquoted(text) => text
    :literal(:text(text)) => text
    else => return none
  }

  parser.skip()
  if part.is_empty() { none } else { part }
}

fn names_in(sql: Str) -> List<Text> {
  find_definitions(split_statements(sql)[0]).map(mention => mention.name)
}

test "a name is found however it's written" {
  sql = each(
    "CREATE TEMP TABLE office..[Order] (id INT)",
    "CREATE PROCEDURE Order AS SELECT 1",
    "CREATE TABLE 'Order' (id INT)",
    "ALTER VIEW dbo.`Order` WITH SCHEMABINDING AS SELECT 1",
  )

  expect names_in(sql) == ["Order"]
  expect names_in("CREATE VIEW If AS SELECT 1 CREATE VIEW `Bo's; list`") == ["If", "Bo's; list"]
}

test "a statement that only mentions a name doesn't define it" {
  sql = each(
    "CREATE INDEX i ON Orders (id)",
    "CREATE PUBLICATION p FOR TABLE Orders",
    "ALTER TABLE Orders ADD PRIMARY KEY (id)",
    "CREATE SEQUENCE s GO ALTER TABLE Orders ADD Note TEXT",
    "ALTER VIEW v OWNER TO bo",
    "DROP VIEW v",
    "GRANT CREATE VIEW TO bo",
    "INSERT INTO notes VALUES ('CREATE VIEW v AS SELECT 1')",
    "CREATE VIEW AS SELECT 1",
    "CREATE",
  )

  expect names_in(sql).is_empty()
}

fn changes_in(sql: Str) -> List<(Text, Int)> {
  find_changes(split_statements(sql)[0]).map(mention => (mention.name, mention.line))
}

test "each ALTER TABLE that a missing semicolon runs together is read" {
  sql = """
    CREATE VIEW v AS SELECT 1
    ALTER TABLE a ADD UNIQUE (x, y)
    ALTER TABLE b
      RENAME TO c
    GO
    ALTER TABLE #work RENAME TO d
    """

  expect changes_in(sql) == [("b", 3), ("c", 3), ("#work", 6), ("d", 6)]
}

test "a table may have the name of a word of ALTER TABLE" {
  name = each("If", "Only", "Add")
  expect changes_in("ALTER TABLE {each("", "ONLY ")}{name} ADD x INT") == [(name, 1)]
}

test "a name ends at any space, or at a sign in ASCII" {
  space = each(" ", "\u{a0}", "\u{3000}")
  expect changes_in("ALTER{space}TABLE{space}ग्राहक{space}ADD x INT") == [("ग्राहक", 1)]
  expect changes_in("ALTER TABLE Orders#2{each("-", "%", "*")}Old ADD x INT") == [("Orders#2", 1)]
}

test "a statement is found even if what came before is run into it" {
  before = each("\u{feff}", "GO\u{feff}", "$$", "$body$", "#")
  expect names_in("USE shop {before}CREATE TABLE a (x INT)") == ["a"]
  sql = "CREATE SEQUENCE s {before}ALTER TABLE a ADD x INT"
  expect changes_in(sql) == [("a", 1)] and names_in(sql).is_empty()
}

test "other statements change nothing" {
  sql = each(
    "DROP TABLE Orders",
    "RENAME TABLE Orders TO Old",
    "ALTER INDEX i RENAME TO Orders",
    "ALTER PUBLICATION p ADD TABLE Orders",
    "CREATE OR ALTER TABLE Orders (id INT)",
    "GRANT ALTER TABLE TO bo, cy",
    "INSERT INTO notes VALUES ('ALTER TABLE Orders ADD x INT')",
    "ALTER TABLE",
  )

  expect changes_in(sql).is_empty()
}
