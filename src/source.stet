// Reads the lines, names and numbers that rulesets and histories are both written in.
import scan
import unicode

// A file that can't be understood. An illegal choice is a violation, and not one of these.
pub data SyntaxError { line: Int, message: Text }

// The notation's range for numbers, which keeps sums of them far from overflowing.
pub type Amount = Int where 0 <= it <= 1_000_000
pub type Positive = Int where 1 <= it <= 1_000_000

// A line that's read from left to right, without its comment.
pub type Line { pub readonly number: Int, pub readonly is_indented: Bool, input: scan.Scanner }

// Gives a file's lines in turn, leaving out comments and blank lines. A line isn't checked until
// it's asked for, so its error can't get ahead of one that the caller finds in an earlier line.
pub type Reader { all: List<Str>, read_count: Size = 0 }

pub fn Reader.new(text: Str) -> Reader { Reader { all: text.trim_prefix("\u{feff}").lines() } }

pub fn Reader.next(edit self) -> Line? {
  while @all.get(@read_count) is some(whole) {
    @read_count += 1
    if read_line(@read_count, whole) is some(line) { return line }
  }

  none
}

// Checks the whole file before any of it is parsed.
pub fn lines(text: Str) -> List<Line> {
  var reader = Reader(text), found = List<Line>()
  while reader.next() is some(line) { found.push(line) }
  found
}

// None if it's blank or only a comment. Control characters are refused here, so whatever a report
// quotes from a file is safe to print.
fn read_line(number: Int, whole: Str) -> Line? {
  (content, comment) = whole.cut('#')
  if comment is not none and not can_precede_comment(content) {
    fail SyntaxError {
      line: number,
      message: "a name can't have a `#`, and a comment needs a space before it",
    }
  }

  // An editor would show what follows it as a line of its own, and not as part of the comment.
  if comment is some(words) and words.chars.any(is_line_break) {
    fail SyntaxError {
      line: number,
      message: "this comment has a line break other than LF or CR LF",
    }
  }

  if content.is_blank() { return none }
  if content.chars.any(c => c != '\t' and c.is_unsafe_to_print()) {
    fail SyntaxError { line: number, message: "this line has a control character" }
  }

  Line { number, is_indented: content[0].is_space(), input: scan.new(content) }
}

fn can_precede_comment(content: Str) -> Bool {
  (_, spaces) = unicode.split_suffix_where(content, c => c.is_space())
  content.is_empty() or not spaces.is_empty()
}

fn is_line_break(c: Char) -> Bool { c is '\n'..='\r' | '\u{85}' | '\u{2028}' | '\u{2029}' }

// Two spellings are the same name if they have the same key. Many editors curl an apostrophe as
// it's typed.
pub fn key(name: Str) -> Text { with_plain_i(unicode.name_key(name.replace("’", "'"))) }

const dot_above: Char = '\u{307}'

// Turkish pairs I with ı and İ with i, and a file doesn't give its language, so all four are one
// letter. In `folded`, İ is an i and then a dot, though other marks may come between them.
fn with_plain_i(take folded: Text) -> Text {
  if not folded.chars.any(c => c == 'ı' or c == dot_above) { return folded }
  var plain = "", is_after_i = false
  for c in unicode.nfd(folded).replace("ı", "i").chars {
    if is_after_i and c == dot_above { continue }
    plain.push_char(c)
    is_after_i = c == 'i' or (is_after_i and sorts_before_dot(c))
  }

  unicode.name_key(plain)
}

fn sorts_before_dot(c: Char) -> Bool { unicode.nfd("{dot_above}{c}") == "{c}{dot_above}" }

// A few letters and marks are invisible, and would make two names that look the same differ.
fn is_name_char(c: Char) -> Bool {
  if unicode.is_default_ignorable(c) { return false }
  unicode.is_letter(c)
    or unicode.is_digit(c)
    or c is '_' | '-' | '\'' | '’'
    or unicode.category(c) is :nonspacing_mark | :spacing_mark
}

pub fn Line.error(self, message: Str) -> SyntaxError { SyntaxError { line: @number, message } }

// Says what should have come next, and what came instead.
pub fn Line.expected(self, what: Str) -> SyntaxError {
  var ahead = copy self
  rest = ahead.rest()
  first = rest.char_list().first() else return @error("expected {what}")
  message = "expected {what}, but found `{rest}`"
  if Int(first) < 128 or is_name_char(first) { return @error(message) }

  // It may be invisible, or look like the character that was meant.
  @error("{message}, which begins with U+{Int(first).hex(4).upper_ascii()}")
}

fn Line.word(edit self) -> Text {
  _ = @input.skip_to_token()
  @input.eat_chars_while(is_name_char)
}

// Consumes a whole word, in any case, if it comes next.
pub fn Line.eat(edit self, keyword: Str) -> Bool {
  var ahead = copy self
  if ahead.word().lower_ascii() != keyword { return false }
  _ = @word()
  true
}

pub fn Line.eat_symbol(edit self, symbol: Str) -> Bool { @input.eat_token(symbol) }

pub fn Line.keyword(edit self, keyword: Str) {
  if not @eat(keyword) { fail @expected("`{keyword}`") }
}

pub fn Line.symbol(edit self, symbol: Str) {
  if not @eat_symbol(symbol) { fail @expected("`{symbol}`") }
}

pub fn Line.is_at_digit(edit self) -> Bool { @input.skip_to_token() is some(c) and c.is_digit() }

pub fn Line.name(edit self, what: Str) -> Text {
  _ = @input.skip_to_token()
  if not (@input.peek() is some(first) and unicode.is_letter(first) and is_name_char(first)) {
    fail @expected(what)
  }

  @word()
}

// Reads one or more names with commas between them.
pub fn Line.names(edit self, what: Str) -> List<Text> {
  var names: List<Text> = [@name(what)]
  while @eat_symbol(",") { names.push(@name(what)) }
  names
}

fn Line.number_from(edit self, least: Amount) -> Amount {
  start = copy self
  if @word().to_int() is some(number) and number >= least and Amount.of(number) is some(amount) {
    return amount
  }

  fail start.expected("a number from {least} to 1000000")
}

pub fn Line.amount(edit self) -> Amount { @number_from(0) }

pub fn Line.positive(edit self) -> Positive { @number_from(1) }

// Consumes all that's left, as free text.
pub fn Line.rest(edit self) -> Text { @input.eat_chars_while(_ => true).trim() }

pub fn Line.end(self) {
  var ahead = copy self
  if ahead.input.skip_to_token() is not none { fail @expected("the end of the line") }
}
