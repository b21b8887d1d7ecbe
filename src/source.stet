// The words, numbers and errors that tests and models have in common.
import scan { Scanner }

pub const name_bytes = ascii_set_where(c => c.is_letter() or c.is_digit() or c == '_' or c == '-')

// A name, and where it was written.
pub data Name { text: Text, offset: Size }

pub fn scanner_for(text: Str) -> Scanner { scan.new(text, scan.Comments { line: "#" }) }

pub fn eat_keyword(edit input: Scanner, keyword: Str) -> Bool {
  input.eat_keyword(keyword, name_bytes)
}

pub fn expect_keyword(edit input: Scanner, keyword: Str) {
  if not eat_keyword(edit input, keyword) { fail expected(edit input, "'{keyword}'") }
}

pub fn expect_symbol(edit input: Scanner, symbol: Str) {
  if not input.eat_token(symbol) { fail expected(edit input, "'{symbol}'") }
}

// Skips to the next token, and returns where it begins.
pub fn next_offset(edit input: Scanner) -> Size {
  _ = input.skip_to_token()
  input.offset()
}

// An error that points at the next token.
pub fn expected(edit input: Scanner, what: Str) -> scan.ParseError {
  offset = next_offset(edit input)
  input.error_at(offset, "expected {what}")
}

// Reads a name that isn't one of the `keywords`. An error says that `what` was expected.
pub fn read_name(edit input: Scanner, what: Str, keywords: [Text]) -> Name {
  offset = next_offset(edit input)
  text = input.eat_word(name_bytes)
  starts_well = text.get(0) is some(first) and (first.is_letter() or first == '_')
  if not starts_well { fail input.error_at(offset, "expected {what}") }
  if keywords.any(keyword => keyword == text) {
    fail input.error_at(offset, "expected {what}, but found the keyword '{text}'")
  }

  Name { text, offset }
}

pub fn read_number(edit input: Scanner) -> Int {
  offset = next_offset(edit input)
  input.eat_word(name_bytes).to_int()
    else fail input.error_at(offset, "expected a decimal number that fits in 64 bits")
}
