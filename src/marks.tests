fn text_of(written: Str) -> Text { clean(written).text }

test "italics and bold stand for nothing, and needn't pair up" {
  expect text_of(`\i{}Poa\i0{} L.`) == "Poa L."
  expect text_of(`é\b0{}\b{}\b{}é\i{}`) == "éé"
  expect text_of("") == ""
}

test "a code stands for its character" {
  expect text_of(`Bj\u246?rkman \u177?\u215?`) == "Björkman ±×"
  expect text_of(`\u0?\u55295?\u57344?\u1114111?`) == "\u{0}\u{d7ff}\u{e000}\u{10ffff}"
  expect text_of(`\u` + "0".repeat(each(1, 40)) + "246??") == "ö?"
}

test "anything else with a backslash stays as written" {
  written = each(`\par{}`, `\I{}`, `\i`, `\i {}`, `\i{`, `\i1{}`, `\b00{}`, `\bi{}`, `\é`, `\\`)
  expect text_of(written) == written
  expect text_of(`\b{}` + written + `\b0{}`) == written
}

test "a code that isn't in the exact form stays as written" {
  written = each(`\u`, `\u?`, `\u246`, `\u246 ?`, `\U246?`, `\u-3913?`, `\u+246?`, `\uf6?`)
  expect text_of(written) == written
}

test "a code that no character has stays as written, even one that would wrap around to 246" {
  written = `\u` + each("55296", "57343", "1114112", "4294967542", "18446744073709551862") + "?"
  expect text_of(written) == written
}

test "what cleaning leaves isn't cleaned again" {
  expect text_of(`\\i{}i{}`) == `\i{}`
  expect text_of(`\u92?i{}`) == `\i{}`
  expect text_of(`\u24\u54??`) == `\u246?`
}

test "each byte leads back to where it, or its mark, was written" {
  Cleaned { text, origins, .. } = clean(`a\i{}\b{}b\u246?\u10?c\i0{}`)
  expect text == "abö\nc"
  expect List.filled_by(7, at => origins.written_offset(at)) == [0, 9, 10, 11, 16, 21, 27]
}
