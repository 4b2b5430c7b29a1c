// These tests read printed evidence back, as a user would.
import random
import ./named_query { whole_table }
import ./samples { filed, random_keyed_tables }
import ./search { default_steps }
import ./tokens { Lexeme, split_statements }
import ./value { Value }

// Returns the texts in a line, each of which is some pieces with || between them.
fn read_texts(line: Str) -> List<Value> {
  var lexemes = split_statements(line)[0].tokens.map(token => token.lexeme)
  var texts = List<Text>(), is_joined = false
  while not lexemes.is_empty() {
    if not is_joined { texts.push("") }
    (piece, length) = match lexemes {
      [:literal(:text(quoted)), ..] => (copy quoted, 1)
      [:word("CHAR"), :symbol("("), :literal(:number(code)), :symbol(")"), ..] => {
        char = Char.of(u32(code.to_int() else panic("it's whole"))) else panic("it's a code point")
        expect unicode.format_table([["'{char}'"]], []).trim() != "'{char}'"
        ("{char}", 4)
      }
      else => panic("a piece is in quotes, or is a CHAR")
    }

    texts[texts.size - 1].add(piece)
    lexemes.remove_range(0, length)
    was_joined = is_joined
    is_joined = lexemes is [:symbol("|"), :symbol("|"), ..]
    if is_joined { lexemes.remove_range(0, 2) }
    expect not piece.is_empty() or not (was_joined or is_joined)
  }

  texts.map(text => Value.text(text))
}

// Compares a query that asks for these two texts with one that gives nothing.
fn expect_true_as_printed(first: Text, second: Text) {
  values = [Value.text(first), :text(second)]
  catalog = filed("CREATE TABLE t (a TEXT, b TEXT);", [
    "SELECT * FROM t WHERE 1 = 2",
    "SELECT * FROM t WHERE a = {values[0].sql()} AND b = {values[1].sql()}",
  ])

  (empty, asking) = (catalog.entry("q0"), catalog.entry("q1"))
  compared = comparison.compare(catalog, empty, asking, default_steps)
  printed = verdict_text(empty, asking, compared.forward, catalog.tables)
  expect printed.chars.all(char => char == '\n' or not char.is_unsafe_to_print())
  [claimed, _, header, cells] = printed.lines() else panic("a value is on one line")
  expect read_texts(cells) == values

  // The row has the same two cells, and the second is below its column's name.
  indent = unicode.display_width(header.trim_suffix("b"))
  left = unicode.truncate(cells, indent, "")
  expect read_texts(left) == values[..1]
  row = "{left.trim()}, {cells[left.size..]}"
  expect claimed == "q0 lacks the row ({row}), which q1 gives on this database:"
}

const awkward: List<Text> = [
  "a",
  " ",
  "'",
  " || ",
  "CHAR(9)",
  "漢",
  "\u{fffd}",
  "\u{200d}",
  "\u{0}",
  "\t",
  "\n",
  "\r",
  "\u{1b}",
  "\u{7f}",
  "\u{85}",
  "\u{61c}",
  "\u{200f}",
  "\u{2028}",
  "\u{202e}",
  "\u{2066}",
  "\u{10fe80}",
]

test "a counterexample's texts read back as they're printed" (pieces: List<u8>, other: Text) {
  text = pieces.map(piece => awkward[Int(piece) % awkward.size]).join("")
  expect_true_as_printed(text, other)
  expect_true_as_printed(other, text)
}

// The foreign keys that lead to a row, each as its parent and its pairs of columns. Two rows are
// sure to be one only if these are the same.
type KeyPath = List<(Size, Set<(Size, Size)>)>

test "one name means one row" (seed: Int) {
  var rng = random.new(seed)
  for _ in 0..20 {
    tables = random_keyed_tables(edit rng)
    narrow = whole_table(rng.below(tables.size), tables)
    var rows = RowNames { narrow, tables }
    var paths = Map<Text, KeyPath>()
    var waiting: List<(Place, KeyPath)> = [(:source(0), [])]
    while waiting.pop() is some((place, path)) {
      expect paths.get_or_insert(rows.name(place), copy path) == path
      if path.size == 3 { continue }
      for key in copy rows.table(place).foreign_keys {
        pairs = List.filled_by(key.columns.size, at => (key.columns[at], key.parent_columns[at]))
        waiting.push((:promised(rows.promises.size), path + [(key.parent, Set.of(pairs))]))
        rows.promises.push((place, key))
      }
    }
  }
}
