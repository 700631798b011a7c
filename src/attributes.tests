import ./directives
import ./helpers { outcome, plants }
import ./source { Source }

const list = "*CHA TYP 2,TE 3,RN *CHA LIS #1. a/ 1. b/ 2. c/ 3. d/ 4. e/ #2. f/ #3. g/"

// Reads an attribute, and writes it in DELTA again, or else returns the error.
fn reread(coded: Str) -> Text {
  list_source = Source.new("list", list)
  item_source = Source.new("item", coded)
  var rest = item_source.span()
  known = characters.read(directives.read(list_source))
  attribute = eat(edit rest, known) catch problem { return problem.message }
  var text = "{attribute.character}{attribute.comment}"
  for at, term in attribute.terms {
    text.add(match term.joiner {
      :alternative => if at == 0 { "," } else { "/" }
      :together => "&"
      :range => "-"
    })

    text.add(match term.value {
      :state(state) => "{state}"
      :measure(measure) => measure.text()
      :text(words) => "'{words}'"
      :variable => "V"
      :unknown => "U"
      :inapplicable => "-"
    })

    text.add(term.comment)
  }

  text
}

test "a range has the states in between, in its own direction" {
  expect reread("1,1-4") == "1,1-2-3-4"
  expect reread("1,4<a>-1<b>") == "1,4(a)-3-2-1(b)"
  expect reread("1,1-3-1") == "1,1-2-3-2-1"
  expect reread("1,1/4&2-4") == "1,1/4&2-3-4"
  expect reread("1,1/4") == "1,1/4"
}

test "punctuation in a comment isn't data" {
  expect reread("1<a, 2>,1<or /2 <&3 -4> 2,1> <b>/4 1,2") == "1(a, 2),1(or /2 (&3 -4) 2,1) (b)/4"
  expect reread("2<wet/dry, #1 <*rare>>") == "2,'wet/dry, #1 (*rare)'"
}

test "V, U and - are alternatives" {
  expect reread("1,-/V<a>/U/1/-") == "1,-/V(a)/U/1/-"
  expect reread("2,U") == "2,U"
  expect reread("1<not seen>") == "1,U(not seen)"
}

test "a minus sign isn't taken for 'not applicable'" {
  expect reread("3,-2/-/-.5-1<a>/2&4") == "3,-2/-/-.5 to 1(a)/2&4"
}

test "mistakes in an attribute are refused" {
  expect reread("4,1") == "there's no character 4 (they go from 1 to 3)"
  expect reread("1,1-5") == "character 1: there's no state 5 (they go from 1 to 4)"
  expect reread("1,0") == "character 1: there's no state 0 (they go from 1 to 4)"
  expect reread("1,1/ 2") == "character 1: expected a state number"
  expect reread("1,1-U") == "character 1: expected a state number, but found 'U'"
  expect reread("1,V&1") == "expected a space after character 1's value, but found '&1'"
  expect reread("1,1,2") == "expected a space after character 1's value, but found ',2'"
  expect reread("1 2") == "expected a value for character 1"
  expect reread("2,1") == "expected text in angle brackets, as in 2<text>, but found '1'"
}

// A comment that may follow a value, and what it adds to the description.
table Remark | code: Str         | printed: Str {
  empty      | "<>"              | ""
  blank      | ` < \i{}\u10?>`   | ""
  tight      | "<a>"             | " (a)"
  spaced     | " < b c. >"       | " (b c.)"
  next_line  | "\n<d <e>>"       | " (d (e))"
  taxon      | "\n<# B/ 5<Bog>>" | " (# B/ 5(Bog))"
}

test "remarks leave any value as it was, and each follows it in parentheses" (
  remarks: List<Remark>,
) {
  coded = remarks.map(remark => remark.code).join("")
  printed = remarks.map(remark => remark.printed).join("")
  for value in [
    "5<Hedges>",
    "5<> < ><Old <dry> walls>",
    "5,U",
    "5<a><b>,-",
    "1,1-3",
    "3,2",
    "4,V",
  ] {
    alone = outcome(plants, "#A/ {value}").trim_suffix(".")
    expect outcome(plants, "#A/ {value}{coded}") == "{alone}{printed}."
  }
}
