// Splits a sketch's text into words and punctuation, and reads the numbers among them.
import scan
import unicode

// What's wrong with a sketch, and where.
pub data Mistake { line: Int, column: Int, message: Text }

// A cursor over the tokens. A token is a word, a line break, or one of `{ } : ;`. The end of the
// text reads as an empty token.
pub type Tokens { scanner: scan.Scanner }

const blanks = ascii_set(" \t\r,")
const punctuation = ascii_set("\{}:;\n")

// This keeps every coordinate within what an SVG viewer can hold.
const largest_number = 1e9

pub fn Tokens.new(text: Str) -> Tokens {
  var tokens = Tokens { scanner: scan.new(text.trim_prefix("\u{feff}")) }
  tokens.skip_blanks()
  tokens
}

fn Tokens.skip_blanks(edit self) {
  @scanner.skip_while(blanks)
  if @scanner.eat("//") { _ = @scanner.eat_until('\n') }
}

// The size of the token that `text` starts with.
fn token_size(text: Str) -> Size {
  for at, byte in text.bytes {
    if punctuation.has(byte) { return max(at, 1) }
    if blanks.has(byte) or text.bytes[at..].starts_with("//") { return at }
  }

  text.size
}

pub fn Tokens.peek(self) -> Text { @scanner.rest[..token_size(@scanner.rest)] }

pub fn Tokens.next(edit self) -> Text {
  token = @peek()
  _ = @scanner.eat(token)
  @skip_blanks()
  token
}

// Consumes the next token if it's `token`, and returns whether it was.
pub fn Tokens.eat(edit self, token: Str) -> Bool {
  is_next = @peek() == token
  if is_next { _ = @next() }
  is_next
}

pub fn Tokens.demand(edit self, token: Str) {
  if not @eat(token) { fail @expected("`{token}`") }
}

// A name is a letter of any script, and then letters, digits, `_` and `-`.
pub fn Tokens.is_at_name(self) -> Bool {
  chars = @peek().char_list()
  first = chars.first() else return false
  unicode.is_letter(first) and chars.all(continues_name)
}

// Whether the next token has a colon after it.
pub fn Tokens.is_at_label(self) -> Bool {
  var ahead = copy self
  not ahead.is_at_line_end() and ahead.next() != `{` and ahead.peek() == ":"
}

fn continues_name(c: Char) -> Bool {
  is_mark = unicode.category(c) is :nonspacing_mark | :spacing_mark
  unicode.is_letter(c) or is_mark or c is '0'..='9' | '_' | '-'
}

pub fn Tokens.is_at_line_end(self) -> Bool { @peek() is "" | "\n" | ";" | "}" }

pub fn Tokens.skip_line_ends(edit self) {
  while @peek() is "\n" | ";" { _ = @next() }
}

// Where the next token starts, for a later `mistake_at`.
pub fn Tokens.offset(self) -> Size { @scanner.offset() }

pub fn Tokens.mistake_at(self, offset: Size, message: Str) -> Mistake {
  position = scan.position(@scanner.text, offset)
  Mistake { line: position.line, column: position.column, message }
}

pub fn Tokens.mistake(self, message: Str) -> Mistake { @mistake_at(@offset(), message) }

pub fn Tokens.expected(self, what: Str) -> Mistake {
  token = @peek()
  found = match token {
    "" => "the end of the file"
    "\n" => "the end of the line"
    else => "`{token}`"
  }

  @mistake("expected {what}, but found {found}")
}

pub fn Tokens.is_at_number(self) -> Bool {
  @scanner.peek_byte() is some('0'..='9' | '-' | '+' | '.')
}

// Reads a decimal such as -0.5, or a fraction such as 360/7.
pub fn Tokens.number(edit self, what: Str) -> F64 {
  value = @number_in(@peek(), what)
  _ = @next()
  value
}

pub fn Tokens.whole_number(edit self, what: Str, at_least: Int) -> Int {
  value = @whole(@number_in(@peek(), what), at_least)
  _ = @next()
  value
}

// Reads a range such as 20..30, or a number, which is both ends of its range.
pub fn Tokens.range(edit self, what: Str) -> (F64, F64) {
  ends = @range_ahead(what)
  _ = @next()
  ends
}

pub fn Tokens.whole_range(edit self, what: Str) -> (Int, Int) {
  (low, high) = @range_ahead(what)
  ends = (@whole(low, 0), @whole(high, 0))
  _ = @next()
  ends
}

fn Tokens.range_ahead(self, what: Str) -> (F64, F64) {
  token = @peek()
  if token.contains("...") {
    fail @mistake("a range has just two dots, as in 0..90 or 0..0.9")
  }

  (first, second) = token.cut_text("..")
  (low, high) = (@number_in(first, what), @number_in(second else first, what))
  if low > high {
    fail @mistake("a range goes from its lower number to its higher one")
  }

  (low, high)
}

fn Tokens.whole(self, value: F64, at_least: Int) -> Int {
  if value != value.floor() or value < F64(at_least) {
    fail @expected("a whole number, {at_least} or more")
  }

  value.to_int() else panic("a number is within a billion")
}

fn Tokens.number_in(self, text: Str, what: Str) -> F64 {
  (numerator, denominator) = text.cut('/')
  top = numerator.to_float() else fail @expected(what)
  bottom = (denominator else "1").to_float() else fail @expected(what)
  if bottom == 0.0 { fail @mistake("a fraction can't divide by 0") }
  value = top / bottom
  if value.abs() > largest_number { fail @mistake("a number can't be beyond a billion") }
  value
}
