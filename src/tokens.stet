// Splits SQL into statements, and those into tokens.
import scan
import unicode
import ./problem { Problem }
import ./value { Value, read_number }

pub type Lexeme =
  | word(Text)           // a keyword or a plain name
  | bracketed(Text)      // a name, as in [Order Details]
  | double_quoted(Text)  // a text to desktop databases, and a name to others
  | backquoted(Text)     // a name to some databases, which isn't supported
  | literal(Value)
  | symbol(Text)

pub data Token { lexeme: Lexeme, line: Int }

// `text` is the statement as it was written, without the semicolon that ends it.
pub data Statement { tokens: List<Token>, text: Text } where tokens.size > 0

pub fn is_word_char(char: Char) -> Bool {
  char == '_' or char.is_digit() or unicode.is_letter(char)
}

// Other programs allow these in a name that has no brackets.
fn is_loose_name_char(char: Char) -> Bool {
  is_word_char(char) or char is '$' | '#' | '@' or (Int(char) >= 128 and not char.is_space())
}

pub const block_comments = scan.Comments { open: "/*", close: "*/" }

// A position in some SQL. `line` is the one that the byte at `counted` is on.
type Lexer { sql: Str, input: scan.Scanner, line: Int, counted: Size = 0 }

fn Lexer.new(sql: Str, comments: scan.Comments, first_line: Int) -> Lexer {
  Lexer { sql, input: scan.new(sql, comments), line: first_line }
}

// Returns the line that the input has reached. A line ends in LF, CR LF or CR.
fn Lexer.count_lines(edit self) -> Int {
  for at in @counted..@input.offset() {
    if @sql[at] == '\n' or (@sql[at] == '\r' and @sql.get(at + 1) != '\n') { @line += 1 }
  }

  @counted = @input.offset()
  @line
}

// Fails only if a quote or a comment isn't closed, or a */ closes nothing, since then it's unclear
// where statements end. `comments` are skipped as well as those that begin with `--`.
pub fn split_statements(file: Str, comments: scan.Comments = block_comments) -> List<Statement> {
  sql = file.trim_prefix("\u{feff}")
  var lexer = Lexer(sql, comments, 1), statements = List<Statement>()
  while find_token(edit lexer.input) {
    start = lexer.input.offset()
    var tokens = List<Token>(), end = start
    while find_token(edit lexer.input) and not eat_end(edit lexer.input) {
      line = lexer.count_lines()
      tokens.push(Token { lexeme: read_lexeme(edit lexer.input, line), line })
      end = lexer.input.offset()
    }

    if not tokens.is_empty() { statements.push(Statement { tokens, text: sql[start..end] }) }
  }

  statements
}

const set_operators: [Str] = ["UNION", "INTERSECT", "EXCEPT", "MINUS"]

// Consumes any semicolons, and returns whether they end the statement. Desktop databases allow one
// after each SELECT of a union.
fn eat_end(edit input: scan.Scanner) -> Bool {
  if not input.eat(";") { return false }
  while find_token(edit input) and input.eat(";") {}

  var ahead = copy input
  while find_token(edit ahead) and not ahead.eat_chars_while(is_unseen).is_empty() {}
  word = ahead.eat_chars_while(is_word_char)
  not set_operators.any(operator => word.equals_no_case_ascii(operator))
}

// The parser refuses a no-break space or a stray byte-order mark, but neither hides the next word.
fn is_unseen(char: Char) -> Bool { char.is_space() or unicode.is_default_ignorable(char) }

// Splits a statement again, as other programs would. A name such as Orders$ or 2020Sales is one
// word, and every kind of space is a blank.
pub fn Statement.loose_tokens(self) -> List<Token> {
  var lexer = Lexer(@text, block_comments, @tokens[0].line), tokens = List<Token>()
  while find_token(edit lexer.input) {
    if not lexer.input.eat_chars_while(char => char.is_space()).is_empty() { continue }
    line = lexer.count_lines()
    tokens.push(Token { lexeme: read_loose_lexeme(edit lexer.input, line), line })
  }

  tokens
}

fn read_loose_lexeme(edit input: scan.Scanner, line: Int) -> Lexeme {
  run = input.eat_chars_while(is_loose_name_char)
  if not run.is_empty() { return :word(run) }
  if input.eat(".") { return :symbol(".") }  // In dbo.2020Sales, this starts no number.
  read_lexeme(edit input, line) catch Problem(_) { panic("the statement was split before") }
}

const line_ends = ascii_set("\r\n")

// Skips blanks and comments, and returns whether anything follows. The scanner's own line comments
// would run on past a CR.
fn find_token(edit input: scan.Scanner) -> Bool {
  while input.eat_token("--") { _ = input.eat_until_one_of(line_ends) }
  input.skip_to_token() is not none
}

fn read_lexeme(edit input: scan.Scanner, line: Int) -> Lexeme {
  if input.rest.starts_with("/*") { fail Problem { line, message: "a comment isn't closed" } }

  // Other databases nest comments, so what came before this may have been commented out.
  if input.rest.starts_with("*/") and not input.rest.starts_with("*/*") {
    fail Problem { line, message: "a */ closes no comment" }
  }

  if input.eat("'") { return :literal(:text(read_quoted(edit input, '\'', line))) }
  if input.eat("\"") { return :double_quoted(read_quoted(edit input, '"', line)) }
  if input.eat("`") { return :backquoted(read_quoted(edit input, '`', line)) }
  if input.eat("[") { return :bracketed(read_quoted(edit input, ']', line)) }

  if input.rest.trim_prefix(".").get(0) is some(byte) and byte.is_digit() {
    // Taking the letters too keeps 1e3 from being read as 1 with the name e3.
    written = input.eat_chars_while(char => char == '.' or is_word_char(char))
    return if read_number(written) is some(number) { :literal(number) } else { :symbol(written) }
  }

  word = input.eat_chars_while(is_word_char)
  if not word.is_empty() { return :word(word) }

  char = input.next() else panic("a token was asked for at the end of the text")
  :symbol("{char}")
}

// Reads up to the closing mark. Two of those stand for one.
fn read_quoted(edit input: scan.Scanner, close: Ascii, line: Int) -> Text {
  mark = "{Char(close)}"
  var text = ""
  loop {
    text.add(input.eat_until(close))
    if not input.eat(mark) {
      fail Problem { line, message: "a closing {mark} is missing" }
    }

    if not input.eat(mark) { return text }
    text.add(mark)
  }
}

pub fn Lexeme.describe(self) -> Text {
  match self {
    :word(text) | :symbol(text) => text
    :bracketed(name) => "[{name}]"
    :double_quoted(text) => "\"{text}\""
    :backquoted(name) => "`{name}`"
    :literal(value) => value.sql()
  }
}
