import ./helpers { outcome }
import ./source { Source }

pub fn prose_of(text: Str, style: Comments) -> Text { of(Source.new("f", text).span(), style) }

test "comments are dropped, put in parentheses or unbracketed" {
  text = " leaves <shape <in\n outline>>, when <> dry <a><b>"
  expect prose_of(text, :omitted) == "leaves, when dry"
  expect prose_of(text, :in_parentheses) == "leaves (shape (in outline)), when dry (a) (b)"
  expect prose_of(text, :unbracketed) == "leaves shape (in outline), when dry a b"
}

test "prose has no byte-order mark, line breaks or terminal escapes" {
  expect prose_of("\u{feff}é\r\n\tb\u{1b}[2J", :omitted) == "é b\u{fffd}[2J"
}

// The `@` stands for comments that are left out.
table Wording     | code: Str    | printed: Str {
  period          | "a @. b"     | "a. b"
  colon           | "a\n@: b"    | "a: b"
  ratio           | "1 @:5"      | "1:5"
  exclamation     | "a  @! b"    | "a! b"
  question        | "a @? b"     | "a? b"
  comma           | "a @, b"     | "a, b"
  semicolon       | "a @; b"     | "a; b"
  closing         | "(a @) b"    | "(a) b"
  opening         | "a (@ b)"    | "a (b)"
  opening_line    | "a (@\n b)"  | "a (b)"
  tight           | "a (@b c)"   | "a (b c)"
  fraction        | "a @.5 b"    | "a .5 b"
  opened_fraction | "a (@ .5)"   | "a (.5)"
  set_off         | "a @ : b ."  | "a : b ."
  set_off_opening | "a ( @ b)"   | "a ( b)"
  no_comment_near | "a ! ( b @c" | "a ! ( b c"
  word            | "a @ b"      | "a b"
  dash            | "a @-b"      | "a -b"
}

test "wherever comments are left out, just the spaces that belong there remain" {
  wording = each(Wording.all)
  (worded, blank) = each(
    ("<x>", "<>"),
    ("<x.><(y>", "<><\n>"),
    ("<x <y>>\n<>", "< > <>"),
    (`\i{}<x>\i0{}`, `\b{}<\b0{}>`),
  )

  // A name and a text's feature print their comments, so only blank ones are left out there.
  (phrase, name) = (wording.code.replace("@", worded), wording.code.replace("@", blank))
  list = "*CHA TYP 2,RN 3,TE *ITE SUB #1. H {phrase} h/ *CHA LIS #1. F {phrase}/ 1. {phrase} s/ "
    + "#2. N/ {phrase} u/ #3. T {name}/"
  words = wording.printed
  expect outcome(list, "# {name}/ 1,1 2,7 3<t>")
    == "{words}: H {words} h. F {words} {words} s. N 7 {words} u. T {words}: t."
}
