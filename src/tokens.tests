fn lexemes(sql: Str) -> List<Lexeme> {
  split_statements(sql).flat_map(statement => statement.tokens.map(token => token.lexeme))
}

test "each kind of token" {
  expect lexemes(`Größe.[a b]='it''s' "x" 01.50 1e3`) == [
    :word("Größe"),
    :symbol("."),
    :bracketed("a b"),
    :symbol("="),
    :literal(:text("it's")),
    :double_quoted("x"),
    :literal(:number("1.5")),
    :symbol("1e3"),
  ]
}

test "a semicolon in a text, a name or a comment doesn't end a statement" {
  statements = split_statements("\u{feff}a ';' [;] /* ; */ b -- ;\n;;\n c")
  expect statements.map(statement => statement.text) == ["a ';' [;] /* ; */ b", "c"]
  expect statements[1].tokens[0].line == 3
}

test "what's left open is reported where it starts" {
  expect split_statements("a;\n{each("'", "\"", "[", "/*")} b;\nc;") fails Problem { line: 2, .. }
}

test "any text reads back from its SQL" (text: Text) {
  expect lexemes(Value.text(text).sql()) == [:literal(:text(text))]
}

test "no input makes it panic" (sql: Text) {
  _ = split_statements(sql) catch Problem(_) { [] }
}
