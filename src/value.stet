// What a cell of a table can hold.

pub type Kind = number | text

// A number is kept as its shortest decimal digits, so it's exact at any size, and two numbers are
// equal just when their digits are.
pub type Value = null | number(Text) | text(Text)

// Reads a decimal number, such as 12, -0.50 or .5.
pub fn read_number(written: Str) -> Value? {
  is_negative = written.starts_with("-")
  unsigned = if is_negative or written.starts_with("+") { written[1..] } else { written }
  (whole, after_point) = unsigned.cut('.')
  fraction = after_point else ""
  if whole.is_empty() and fraction.is_empty() { return none }
  if not is_all_digits(whole) or not is_all_digits(fraction) { return none }

  first = whole.bytes.find_where(digit => digit != '0')
  last = fraction.bytes.find_last_where(digit => digit != '0')
  var digits = ""
  if is_negative and (first is not none or last is not none) { digits.add("-") }
  digits.add(if first is some(at) { whole[at..] } else { "0" })
  if last is some(at) { digits.add(".{fraction[..at + 1]}") }
  :number(digits)
}

fn is_all_digits(text: Str) -> Bool { text.bytes.all(byte => byte.is_digit()) }

// A null has no kind, and fits any column.
pub fn Value.kind(self) -> Kind? {
  match self {
    :null => none
    :number(_) => :number
    :text(_) => :text
  }
}

pub fn Value.sql(self) -> Text {
  match self {
    :null => "NULL"
    :number(digits) => digits
    :text(text) => "'{text.replace("'", "''")}'"
  }
}

// The same, but with CHAR(n) for each character that can't be printed as it is. Those are the ones
// that `unicode.format_table` would replace or drop.
pub fn Value.printable_sql(self) -> Text {
  :text(text) = self else return @sql()
  var pieces = List<Text>(), run = ""
  for char in text.chars {
    if char.is_unsafe_to_print() {
      if not run.is_empty() { pieces.push(Value.text(replace(edit run, "")).sql()) }
      pieces.push("CHAR({Int(char)})")
    } else {
      run.push_char(char)
    }
  }

  if not run.is_empty() or pieces.is_empty() { pieces.push(Value.text(run).sql()) }
  pieces.join(" || ")
}

test "a number has one spelling" {
  expect read_number(each("7", "007", "+7", "7.", "7.00")) == :number("7")
  expect read_number(each("-.50", "-0.5")) == :number("-0.5")
  expect read_number(each("0", "-0", "-0.00")) == :number("0")
  expect read_number("100.010") == :number("100.01")
  expect read_number(each("", ".", "-", "1.2.3", "1e3", " 1", "--1", "é")) is none
}

test "whole numbers read as they print" (number: Int) {
  expect read_number("{number}") == :number("{number}")
}

expect Value.text("it's").sql() == "'it''s'"
expect Value.text("a\r\nb").printable_sql() == "'a' || CHAR(13) || CHAR(10) || 'b'"
expect Value.text("\u{200f}").printable_sql() == "CHAR(8207)"
expect Value.text("").printable_sql() == "''"
