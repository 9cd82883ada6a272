// Reads the names, keywords and punctuation of one line of a script.
import scan { Scanner }
import ./problem { Problem, problem }

const name_bytes = ascii_set_where(c => c is 'a'..='z' | 'A'..='Z' | '0'..='9' | '_')

// Expressions, blocks and calls are followed by recursion, so the stack limits how deep they go.
pub const max_nesting = 500

pub fn too_deep() -> Problem {
  problem("this is nested more than {max_nesting} levels deep")
}

pub fn expected(edit line: Scanner, what: Str) -> Problem {
  if line.skip_to_token() is none { return problem("expected {what} at the end of the line") }
  problem("expected {what} at `{line.rest}`")
}

pub fn eat_keyword(edit line: Scanner, keyword: Str) -> Bool {
  line.eat_keyword(keyword, name_bytes)
}

pub fn expect_keyword(edit line: Scanner, keyword: Str) {
  if not eat_keyword(edit line, keyword) { fail expected(edit line, "`{keyword}`") }
}

pub fn expect_symbol(edit line: Scanner, symbol: Str) {
  if not line.eat_token(symbol) { fail expected(edit line, "`{symbol}`") }
}

pub fn expect_end(edit line: Scanner) {
  if line.skip_to_token() is not none { fail expected(edit line, "the end of the line") }
}

// `what` describes the name, for the message if there's none.
pub fn read_name(edit line: Scanner, what: Str) -> Text {
  starts_name = line.skip_to_token() is some(byte) and (byte.is_letter() or byte == '_')
  if not starts_name { fail expected(edit line, what) }
  line.eat_word(name_bytes)
}

// Reads one name, or several with commas between them.
pub fn read_names(edit line: Scanner, what: Str) -> List<Text> {
  var names: List<Text> = [read_name(edit line, what)]
  while line.eat_token(",") { names.push(read_name(edit line, what)) }
  names
}

pub fn read_quoted(edit line: Scanner, what: Str) -> Text {
  if not line.eat_token("\"") { fail expected(edit line, what) }
  text = copy line.eat_until('"')
  if not line.eat("\"") { fail problem("a quote isn't closed") }
  text
}
