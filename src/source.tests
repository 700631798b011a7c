import ./prose { prose_of }

fn problem_in(contents: [u8]) -> Text {
  _ = Source.new("f", contents) catch problem { return "{problem.place.line}: {problem.message}" }
  "none"
}

test "a file that can't be read as DELTA text is refused, with the line" {
  expect problem_in("a\n<b\n<c>\n") == "2: this comment's '<' is never closed"
  expect problem_in("<a\n>\n>") == "3: this '>' doesn't close a comment"
  expect problem_in(['a', '\n', 0xe9, '\n']) == "2: this line isn't UTF-8"
}

test "only a slash that's outside comments and ends a word ends a phrase" {
  source = Source.new("f", "red and/or <a/ b> blue/ next/<c> last")
  var rest = source.span()
  expect prose.of(rest.eat_phrase("it"), :omitted) == "red and/or blue"
  expect prose.of(rest.eat_phrase("it"), :omitted) == "next"
  expect rest.eat_phrase("it") fails Problem { .. }
}

test "only a # that's outside comments and begins a word is found" {
  source = Source.new("f", "a#b <c #d> #e")
  var rest = source.span()
  expect prose.of(rest.eat_until_leading('#'), :unbracketed) == "a#b c #d"
  expect rest.eat("#e") and rest.is_empty()
}

test "a file whose lines end with only a carriage return has its mistakes at their own lines" {
  expect problem_in("a\rb\r<c\r") == "3: this comment's '<' is never closed"
  expect problem_in(['a', '\r', 0x8e, '\r']) == "2: this line isn't UTF-8"
}

test "a mark for a line end parts words, but lines are those of the file as it's saved" {
  expect prose_of(`a\u10?b\u13?c`, :omitted) == "a b c"
  expect problem_in(`\u10?\u13?` + "\n" + `\u10?<` + "\n")
    == "2: this comment's '<' is never closed"
  expect problem_in("a\r" + `\i{}` + "\n" + `>`) == "3: this '>' doesn't close a comment"
  expect problem_in(concat([`\u10?`, [0xe9]])) == "1: this line isn't UTF-8"
}

test "a mark is read as if it were typed, even for an escape or a byte-order mark" {
  expect prose_of(`\u27?[2J`, :omitted) == "\u{fffd}[2J"
  expect prose_of(each(`\u65279?`, `\i{}` + "\u{feff}") + "a", :omitted) == "a"
}

test "a mark for < or > is a sign at any depth, and is no partner for a bracket" {
  expect prose_of(`\u60?a <\u62?b <\u0060?>> \u62?`, :in_parentheses) == "<a (>b (<)) >"
  expect problem_in(`a \u60?b>`) == "1: this '>' doesn't close a comment"
  expect problem_in(`<c\u62?`) == "1: this comment's '<' is never closed"
}

test "a sign doesn't end a phrase or begin a word, as a bracket does" {
  source = Source.new("f", `a/\u60?b \u62?#c \u62?=5/ #d`)
  var rest = source.span()
  expect prose.of(rest.eat_until_leading('#'), :omitted) == "a/<b >#c >=5/"
  rest = source.span()
  expect prose.of(rest.eat_phrase("it"), :omitted) == "a/<b >#c >=5"
}
