// A position in a statement's tokens, with the steps that each kind of statement is read by.
import ./problem { Problem }
import ./tokens { Lexeme, Token, is_word_char }

// These can only be names in brackets. Many are listed though they're unsupported, so that in
// `a LEFT JOIN b`, for example, LEFT can't pass for another name for a.
const reserved: Set<Text> = Set.of(
  """
    ALL AND ANTI AS ASC ASOF BETWEEN BY CASE CHECK COLLATE CONSTRAINT CREATE CROSS DEFAULT DELETE
    DESC DISTINCT DISTINCTROW DROP ELSE END EXCEPT EXISTS FETCH FOREIGN FROM FULL GROUP HAVING IN
    INDEX INNER INSERT INTERSECT INTO IS ISNULL JOIN LEFT LIKE LIMIT MINUS NATURAL NOT NOTNULL NULL
    OFFSET ON OR ORDER OUTER PRIMARY REFERENCES RIGHT SELECT SEMI SET TABLE THEN TO TOP UNION UNIQUE
    UPDATE USING VALUES WHEN WHERE WITH
    """.words()
    .map(word => Text(word))
)

// Writes a name so that it reads back, in brackets if it needs them.
pub fn name_sql(name: Str) -> Text {
  is_plain = name.get(0) is some(first)
    and not first.is_digit()
    and name.chars.all(is_word_char)
    and not reserved.has(name.upper_ascii())
  if is_plain { name } else { "[{name.replace("]", "]]")}]" }
}

pub type Parser { tokens: [Token], at: Size = 0 } where tokens.size > 0

pub fn Parser.new(tokens: [Token]) -> Parser {
  require tokens.size > 0

  Parser { tokens }
}

pub fn Parser.peek(self) -> Lexeme? { @tokens.get(@at)?.lexeme }
pub fn Parser.skip(edit self) { @at += 1 }
pub fn Parser.line(self) -> Int { @tokens[min(@at, @tokens.size - 1)].line }
pub fn Parser.problem(self, message: Str) -> Problem { Problem { line: @line(), message } }

pub fn Parser.unexpected(self, wanted: Str) -> Problem {
  found = if @peek() is some(lexeme) { lexeme.describe() } else { "the end of the statement" }
  @problem("expected {wanted}, but found {found}")
}

// Consumes a keyword or a symbol, if it comes next.
pub fn Parser.eat(edit self, wanted: Str) -> ignorable Bool {
  is_next = match @tokens.get(@at)?.lexeme {
    some(:word(text)) | some(:symbol(text)) => text.equals_no_case_ascii(wanted)
    else => false
  }

  if is_next { @skip() }
  is_next
}

pub fn Parser.demand(edit self, wanted: Str) {
  if not @eat(wanted) { fail @unexpected(wanted) }
}

pub fn Parser.eat_name(edit self) -> Text? {
  name = match try @peek() {
    :word(word) if not reserved.has(word.upper_ascii()) => word
    :bracketed(inside) if not inside.is_empty() => inside
    else => return none
  }

  @skip()
  name
}

pub fn Parser.name(edit self, wanted: Str) -> Text { @eat_name() else fail @unexpected(wanted) }

test "a name is bracketed only if it has to be" {
  expect name_sql("Größe_2") == "Größe_2"
  expect name_sql("order") == "[order]" and name_sql("2nd") == "[2nd]"
  expect name_sql("a [b]") == "[a [b]]]"
}

test "any name reads back" (name: Text) {
  if name.is_empty() { return }
  statements = tokens.split_statements(name_sql(name))
  var parser = Parser(statements[0].tokens)
  expect parser.eat_name() == name and parser.peek() is none
}
