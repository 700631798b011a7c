test "a subject begins with a capital, unless that would change a symbol" {
  greek = "αβγδεζηθικλμνξοπρστυφχψω".char_list()
  letter = greek[each(0..greek.size)]
  for symbol in [
    "{letter}-amylase",
    "{letter}",
    "{letter}2 chains",
    "{letter} κύτταρα",
    "\u{b5}m",
  ] {
    expect capitalized(symbol) == symbol
  }

  expect capitalized("{letter}ύλλα") == "{unicode.upper_char(letter)}ύλλα"
  expect capitalized("seed {letter}-amylase") == "Seed {letter}-amylase"
}
