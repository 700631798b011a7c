// Numeric values, such as `5`, `2-3.5` and `(1-)2-4-6(-9)`.
import ./byte_sets { digits }
import ./draft { Draft }
import ./source { Span }

// The numbers stay as they were written, since 2.50 says more about precision than 2.5 does.
pub data Measure {
  lowest: Text?,       // A rare extreme, written as `(1-)`.
  normal: List<Text>,  // One value, a range, or a range with a typical value in the middle.
  highest: Text?,
}

// The measure in DELTA's notation.
spec fn Measure.coded(self) -> [u8] {
  before: [u8] = if @lowest is some(low) { "(".bytes + low.bytes + "-)".bytes } else { [] }
  after: [u8] = if @highest is some(high) { "(-".bytes + high.bytes + ")".bytes } else { [] }
  before + @normal.join("-") + after
}

pub fn eat(edit rest: Span, is_whole: Bool) -> Measure {
  // Writing it again gives back exactly what was read, so no digit, sign or point is changed.
  claim if succeeds { (old rest).unread() == result.coded() + rest.unread() }

  var measure = Measure { lowest: none, normal: [], highest: none }
  if rest.eat("(") {
    measure.lowest = eat_numeral(edit rest, is_whole)
    rest.expect_punctuation("-)")
  }

  measure.normal.push(eat_numeral(edit rest, is_whole))
  while measure.normal.size < 3 and rest.eat("-") {
    invariant (old rest).unread() == measure.coded() + rest.unread()

    measure.normal.push(eat_numeral(edit rest, is_whole))
  }

  if rest.eat("(-") {
    measure.highest = eat_numeral(edit rest, is_whole)
    rest.expect_punctuation(")")
  }

  numerals = measure.numerals()
  for at in 1..numerals.size {
    if is_below(numerals[at], numerals[at - 1]) {
      fail rest.problem("the numbers in {measure.text()} have to go from low to high")
    }
  }

  measure
}

fn eat_numeral(edit rest: Span, is_whole: Bool) -> Text {
  claim if succeeds { (old rest).unread() == result.bytes + rest.unread() }
  claim if succeeds { rest.unread().first() is not some('0'..='9') }

  start = rest
  sign = if rest.eat("-") { "-" } else { "" }
  whole = rest.eat_while(digits)
  point = if rest.eat(".") { "." } else { "" }
  fraction = rest.eat_while(digits)
  if whole.is_empty() and fraction.is_empty() { fail start.expected("a number") }
  if is_whole and fraction.bytes.any(digit => digit != '0') {
    fail start.expected("a whole number")
  }

  "{sign}{whole}{point}{fraction}"
}

// This compares the digits, since a float can't hold every numeral.
fn is_below(a: Str, b: Str) -> Bool {
  match (a.starts_with("-"), b.starts_with("-")) {
    (false, false) => magnitude(a) < magnitude(b)
    (true, true) => magnitude(b) < magnitude(a)
    (true, false) => magnitude(a) != magnitude("0") or magnitude(b) != magnitude("0")
    (false, true) => false
  }
}

// A key that sorts numerals by their distance from zero.
fn magnitude(numeral: Str) -> (Int, Str, Str) {
  (before_point, fraction) = numeral.trim_prefix("-").cut('.')
  whole = before_point.trim_start_chars("0")
  (whole.size, whole, (fraction else "").trim_end_chars("0"))
}

fn Measure.numerals(self) -> List<Text> {
  var all = @normal
  if @lowest is some(lowest) { all.insert(0, lowest) }
  if @highest is some(highest) { all.push(highest) }
  all
}

// Its numbers, in the order that they were written.
pub spec fn Measure.written(self) -> [Text] {
  before: [Text] = if @lowest is some(low) { [low] } else { [] }
  after: [Text] = if @highest is some(high) { [high] } else { [] }
  before + @normal + after
}

// The usual form in floras, as in "(1–)2–6(–9)". Next to a minus sign, a dash would be misread.
pub fn Measure.write(self, edit out: Draft) {
  claim out.said == old out.said + @written()

  has_minus = @numerals().any(numeral => numeral.starts_with("-"))
  if @lowest is some(low) {
    out.add("(")
    out.say(low)
    out.add(if has_minus { " to) " } else { "–)" })
  }

  for at, numeral in @normal {
    if at > 0 {
      out.add(if has_minus { " to " } else { "–" })
    }

    out.say(numeral)
  }

  if @highest is some(high) {
    out.add(if has_minus { " (to " } else { "(–" })
    out.say(high)
    out.add(")")
  }
}

pub fn Measure.text(self) -> Text {
  var out = Draft()
  @write(edit out)
  out.text
}
