// The input files, and the spans of them that the parsers read.
//
// Every decision about syntax is made on the masked text. The words of a comment only leave as
// prose, or quoted in an error, which a claim on `report.describe` enforces.
import ./byte_sets { blanks, digits }
import ./comments { Masked, filler, is_balanced, is_inside_comment }
import ./lines { Lines, line_of }
import ./marks { Origins }

pub data Place { file: Text, line: Int }

// A mistake in the input. It's an error if it's failed with, and a warning if it's collected.
pub data Problem { place: Place, message: Text }

// What the parsers see at this offset of the cleaned text. The comments are those of the file as
// it's saved, so no mark opens or closes one. A '<' or '>' that wasn't typed there is only a sign.
spec fn seen_byte(written: [u8], at: Int) -> u8 {
  written_at = marks.origin(written, at)
  byte = marks.cleaned(written).get(at) else return filler
  typed = written.get(written_at) else return byte
  is_sign = byte is '<' | '>' and typed != byte
  if is_sign or is_inside_comment(written, written_at) { filler } else { byte }
}

// `masked` has the text with its marks cleaned, and `lines` are those of the file as it's saved.
pub type Source { name: Text, masked: Masked, origins: Origins, lines: Lines }
  claim @origins.written == @lines.text and @masked.whole() == marks.cleaned(@lines.text)
  claim every at, byte in @masked.bytes { byte == seen_byte(@lines.text, at) }

pub fn Source.new(name: Str, contents: [u8]) -> Source {
  claim succeeds == (contents.utf8() is not none and is_balanced(contents))
  claim if succeeds { result.name == name and result.lines.text == contents }
  claim if succeeds { result.masked.whole() == marks.cleaned(contents) }

  marks.Cleaned { text, syntax, origins } = marks.clean(decode(name, contents))
  proof marks.same_balance(contents, 0)
  lines = Lines.new(contents)
  masked = Masked.new(text, syntax) catch unbalanced {
    (at, message) = match unbalanced {
      :never_closed(at) => (at, "this comment's '<' is never closed")
      :never_opened(at) => (at, "this '>' doesn't close a comment")
    }

    line = lines.line_at(origins.written_offset(at))
    fail Problem { place: Place { file: name, line }, message }
  }

  prove every at, byte in masked.bytes { byte == seen_byte(contents, at) } by {
    marks.same_comments(contents, at)
  }

  Source { name, masked, origins, lines }
}

fn decode(name: Str, contents: [u8]) -> Str {
  from contents

  if contents.utf8() is some(text) { return text }
  at = contents.find_invalid_utf8() else panic("what isn't UTF-8 has an invalid byte")
  place = Place { file: name, line: Lines.new(contents).line_at(at) }
  fail Problem { place, message: "this line isn't UTF-8" }
}

// A '<' and a later '>' that were meant as signs pair up, and hide all the data between them.
pub fn Source.bracket_warnings(self) -> List<Problem> {
  message = `this '>' closes a comment; if you meant the sign for 'more than', write \u62?`
  @masked.sign_like_brackets().map(at => Problem { place: @place_of(at), message })
}

fn Source.place_of(self, at: Size) -> Place {
  Place { file: @name, line: @lines.line_at(@origins.written_offset(at)) }
}

// All of the file, apart from a byte-order mark.
pub fn Source.span(self) -> Span {
  claim @masked.bytes == result.unread() or @masked.bytes == "\u{feff}".bytes + result.unread()

  var whole = Span { source: self, start: 0, end: @masked.bytes.size }
  _ = whole.eat("\u{feff}")
  whole
}

// A part of a file, which never begins or ends inside a comment. The `eat` methods move its start.
pub type Span { source: read Source, start: Size, end: Size }
  claim @start <= @end <= @source.masked.bytes.size

fn Span.masked(self) -> [u8] { @source.masked.bytes[@start..@end] }

pub spec fn Span.unread(self) -> [u8] { @source.masked.bytes[@start..@end] }

pub fn Span.is_empty(self) -> Bool { @start == @end }

pub fn Span.peek(self, ahead: Size = 0) -> u8? { @masked().get(ahead) }

pub fn Span.is_at_word_end(self) -> Bool { @peek() is not some(byte) or byte.is_space() }

pub fn Span.place(self) -> Place {
  claim result.file == @source.name
    and result.line == line_of(@source.lines.text, marks.origin(@source.lines.text, @start))

  @source.place_of(@start)
}

pub fn Span.problem(self, message: Str) -> Problem { Problem { place: @place(), message } }

// Says what should have come next, and quotes the word that did.
pub fn Span.expected(self, what: Str) -> Problem {
  word = @source.masked.unmasked(@start, @end).cut_in(blanks).0.first_chars(30)
  @problem(if word.is_empty() { "expected {what}" } else { "expected {what}, but found '{word}'" })
}

fn Span.eat_bytes(edit self, count: Size) -> Span {
  require count <= @end - @start

  eaten = Span { source: @source, start: @start, end: @start + count }
  @start += count
  eaten
}

pub fn Span.eat(edit self, punctuation: Str) -> Bool {
  claim (old self).unread() == if result { punctuation.bytes + @unread() } else { @unread() }

  if not @masked().starts_with(punctuation) { return false }
  @start += punctuation.size
  true
}

pub fn Span.expect_punctuation(edit self, punctuation: Str) {
  if not @eat(punctuation) { fail @expected("'{punctuation}'") }
}

// The set mustn't have '<', or this could stop inside a comment.
pub fn Span.eat_while(edit self, set: AsciiSet) -> Text {
  claim (old self).unread() == result.bytes + @unread()
  claim @unread().first() is not some(next) or not set.has(next)

  eaten = @eat_bytes(@masked().skip(0, set))
  eaten.masked().utf8() else panic("the set has only ASCII")
}

// Eats the number of one of `count` things, such as characters, which are numbered from 1.
pub fn Span.eat_number(edit self, noun: Str, count: Int) -> Int {
  claim if succeeds { 1 <= result <= count }

  written = @eat_while(digits)
  if written.is_empty() { fail @expected("a {noun} number") }
  if written.to_int() is some(number) and 1 <= number <= count { return number }
  fail @problem("there's no {noun} {written} (they go from 1 to {count})")
}

pub fn Span.skip_blanks(edit self) { @start += @masked().skip(0, blanks) }

// Eats a comment if one comes next, with the blanks before it.
pub fn Span.eat_comment(edit self) -> Span? {
  masked = @masked()
  if masked.get(masked.skip(0, blanks)) != '<' { return none }
  @eat_bytes((masked.find('>') else panic("a span holds whole comments")) + 1)
}

// Eats any comments that come next, with the blanks before each.
pub fn Span.eat_comments(edit self) -> Span {
  start = @start
  while @eat_comment() is not none {}
  Span { source: @source, start, end: @start }
}

pub fn Span.skip_blanks_and_comments(edit self) {
  _ = @eat_comments()
  @skip_blanks()
}

pub fn Span.is_all_comments(self) -> Bool {
  var rest = self
  rest.skip_blanks_and_comments()
  rest.is_empty()
}

// Eats up to the next word that begins with this punctuation, or else to the end.
pub fn Span.eat_until_leading(edit self, punctuation: u8) -> Span {
  masked = @masked()
  var size = 0
  while size < masked.size and not (masked[size] == punctuation and @begins_word(size)) {
    size += 1
  }

  @eat_bytes(size)
}

fn Span.begins_word(self, ahead: Size) -> Bool {
  @source.masked.bytes.get(@start + ahead - 1) is not some(before)
    or before.is_space()
    or before == '>'
}

// Eats up to the next blank that's outside a comment.
pub fn Span.eat_word(edit self) -> Span { @eat_bytes(@masked().cut_in(blanks).0.size) }

// A slash inside a word, as in "and/or", doesn't end a phrase.
fn Span.is_phrase_end(self, ahead: Size) -> Bool {
  @peek(ahead) == '/' and (@peek(ahead + 1) is not some(next) or next.is_space() or next == '<')
}

pub fn Span.has_phrase_end(self) -> Bool {
  for at in 0..@end - @start {
    if @is_phrase_end(at) { return true }
  }

  false
}

// Eats a phrase and the slash that ends it.
pub fn Span.eat_phrase(edit self, what: Str) -> Span {
  for at, byte in @masked() {
    // Otherwise the states "1. <5 mm/ 2. >5 mm/" would quietly become one, "5 mm".
    if byte == '>' and @peek(at + 1) is some('0'..='9' | '=') {
      _ = @eat_bytes(@masked()[..at].find_last('<') else panic("a span holds whole comments"))
      fail @problem("'<' and '>' mark a comment, so write 'less than' and 'more than' in words")
    }

    if @is_phrase_end(at) {
      phrase = @eat_bytes(at)
      @start += 1
      return phrase
    }
  }

  // The phrase's first word may be some lines below what came before it.
  if not @is_all_comments() { @skip_blanks_and_comments() }
  fail @problem("{what} has to end with '/' and then a space or a new line")
}

// Eats up to the next comment, or else to the end, and returns those words.
pub fn Span.eat_plain_words(edit self) -> Str {
  plain = @eat_bytes(@masked().find_or_end('<'))
  @source.masked.unmasked(plain.start, plain.end)
}

// Eats a comment if one comes next, and returns its words. Any that's nested is in parentheses.
pub fn Span.eat_comment_words(edit self) -> Text? {
  if @peek() != '<' { return none }
  comment = @eat_bytes((@masked().find('>') else panic("a span holds whole comments")) + 1)
  @source.masked.parenthesized(comment.start + 1, comment.end - 1)
}
