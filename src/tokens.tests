fn lexemes(sql: Str) -> List<Lexeme> {
  split_statements(sql).flat_map(statement => statement.tokens.map(token => token.lexeme))
}

test "each kind of token" {
  expect lexemes(`Größe.[a b]='it''s' "x" 01.50 1e3`) == [
    :word("Größe"),
    :symbol("."),
    :bracketed("a b"),
    :symbol("="),
    :literal(:text("it's")),
    :double_quoted("x"),
    :literal(:number("1.5")),
    :symbol("1e3"),
  ]
}

test "a semicolon in a text, a name or a comment doesn't end a statement" {
  statements = split_statements("\u{feff}a ';' [;] /* ; */ b -- ;\n;;\n c")
  expect statements.map(statement => statement.text) == ["a ';' [;] /* ; */ b", "c"]
  expect statements[1].tokens[0].line == 3
}

table Gap      | sql: Str               | line_breaks: Int {
  space        | " \t"                  | 0
  line_break   | " \n"                  | 1
  line_comment | " -- ; ' [ /* word\n"  | 1
  bare_comment | "--\n"                 | 1
  block        | "/* ; -- ' \n word */" | 1
}

table LineEnd | text: Str {
  unix        | "\n"
  windows     | "\r\n"
  old_mac     | "\r"
}

test "no layout loses a token, adds one or miscounts its line" (gaps: List<(Gap, LineEnd)>) {
  var sql = "", expected = List<Token>(), line = 1
  for at, (gap, line_end) in gaps {
    sql.add("{gap.sql.replace("\n", line_end.text)}w{at}")
    line += gap.line_breaks
    expected.push(Token { lexeme: :word("w{at}"), line })
  }

  expect split_statements(sql).flat_map(statement => statement.tokens) == expected
}

// What may follow a semicolon, and whether that goes on with the query before it.
table Sequel | sql: Str              | goes_on: Bool {
  union      | "UNION ALL SELECT 2"  | true
  intersect  | "intersect(SELECT 2)" | true
  difference | "Except SELECT 2"     | true
  minus      | "mINUS"               | true
  definition | "CREATE VIEW v"       | false
  select     | "SELECT 2"            | false
  longer     | "EXCEPTION"           | false
  numbered   | "union_2"             | false
  bracketed  | "[UNION]"             | false
  quoted     | "'UNION'"             | false
}

test "semicolons split a file just where what follows doesn't go on with the query" (
  sequels: List<(List<(Gap, LineEnd, Bool)>, Sequel)>,
) {
  var sql = "SELECT 1", expected: List<Text> = ["SELECT 1"]
  for (gaps, sequel) in sequels {
    layout = gaps.map(((gap, line_end, has_semicolon)) => {
      "{gap.sql.replace("\n", line_end.text)}{if has_semicolon { ";" } else { "" }}"
    })

    between = ";{layout.join("")}"
    sql.add(between + sequel.sql)
    if sequel.goes_on {
      expected[expected.size - 1].add(between + sequel.sql)
    } else {
      expected.push(sequel.sql)
    }
  }

  statements = split_statements(sql)
  expect statements.map(statement => statement.text) == expected
  expect statements.flat_map(statement => statement.tokens)
    == split_statements(sql.replace(";", " "))[0].tokens
}

test "what can't be seen doesn't hide a union" {
  expect split_statements("SELECT 1;{each("\u{a0}", "\u{feff}")} -- and\nUNION SELECT 2").size == 1
}

// Pieces of SQL that are fine by themselves.
table Piece    | sql: Str         | has_comment: Bool {
  statement    | "retired;"       | false
  line_break   | "\n"             | false
  star         | " * "            | false
  quoted       | " 'a' [b] "      | false
  line_comment | " -- note\n"     | false
  comment      | "/* note */"     | true
  banner       | "/**\n note **/" | true
}

test "what's commented out is never read, whatever it holds" (pieces: List<Piece>) {
  inside = pieces.map(piece => piece.sql).join("")
  sql = "/* {inside}{each(" */", "\n**/", " *//* next */")} live"
  if pieces.any(piece => piece.has_comment) {
    expect split_statements(sql) fails Problem { message: "a */ closes no comment", .. }
  } else {
    expect lexemes(sql) == [:word("live")]
  }
}

test "a */ is harmless in quotes, brackets or a line comment, or if it starts a comment" {
  sql = each("'*/'", `"*/"`, "`*/`", "[*/]", "a -- */", "*/* a */", "*/**/", "/* a/*b */ *")
  expect lexemes(sql).size == 1
}

test "what's left open is reported where it starts" {
  expect split_statements("a;\n{each("'", "\"", "`", "[", "/*")} b;\nc;") fails Problem {
    line: 2,
    ..,
  }
}

test "any text reads back from its SQL" (text: Text) {
  expect lexemes(Value.text(text).sql()) == [:literal(:text(text))]
}

test "no input makes it panic" (sql: Text) {
  _ = split_statements(sql) catch Problem(_) { [] }
}
