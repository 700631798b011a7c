import ./source { Source }

pub fn prose_of(text: Str, style: Comments) -> Text { of(Source.new("f", text).span(), style) }

test "comments are dropped, put in parentheses or unbracketed" {
  text = " leaves <shape <in\n outline>>, when <> dry <a><b>"
  expect prose_of(text, :omitted) == "leaves, when dry"
  expect prose_of(text, :in_parentheses) == "leaves (shape (in outline)), when dry (a) (b)"
  expect prose_of(text, :unbracketed) == "leaves shape (in outline), when dry a b"
}

test "prose has no byte-order mark, line breaks or terminal escapes" {
  expect prose_of("\u{feff}é\r\n\tb\u{1b}[2J", :omitted) == "é b\u{fffd}[2J"
}
