import ./helpers { outcome, plants }

test "alternatives, combinations and ranges" {
  expect outcome(plants, "#A/ 1,1/3") == "A: Petals white or red."
  expect outcome(plants, "#A/ 1,1-3") == "A: Petals white to pink to red."
  expect outcome(plants, "#A/ 1,1&3/4<rarely <if ever>>")
    == "A: Petals white and red, or blue (rarely (if ever))."
  expect outcome(plants, "#A/ 3<when dry>,(1-)2-3.50/9")
    == "A: Leaves (when dry) (1–)2–3.50 cm long or 9 cm long."
}

test "sentences follow the character list, and share a subject" {
  expect outcome(plants, "# Rosa canina <L.>/ 7,5.5 6,1 5<Hedges <old>, etc.> 4,20 3,2 2,1 #B/ 2,2")
    == "Rosa canina L.: Leaves ovate; 2 cm long. Stamens (per flower) 20. "
      + "Habitat: Hedges (old), etc. Écologie: wild. pH of sap 5.5.\nB: Leaves linear."
}

test "special values say which feature they're about" {
  expect outcome(plants, "#A/ 1,V 2,1/- 3,U 5,U")
    == "A: Petals (color) variable. Leaves (shape) ovate or not applicable. "
      + "Leaves (length) unknown. Habitat: unknown."
}

test "a number with a bare unit says what was measured" {
  expect outcome(
    "*CHA TYP 1-2,RN *CHA LIS #1. pod <length>/ mm/ #2. pod <width>/ mm/",
    "#A/ 1,9 2,3",
  ) == "A: Pod (length) 9 mm. Pod (width) 3 mm."
}

test "a Greek letter that's a symbol isn't made a capital" {
  expect outcome("*CHA LIS #1. β-carotene/ 1. present/", "#A/ 1,1") == "A: β-carotene present."
}

test "a subject begins with a capital, unless that would change a symbol" {
  greek = "αβγδεζηθικλμνξοπρστυφχψω".char_list()
  letter = greek[each(0..greek.size)]
  for symbol in [
    "{letter}-amylase",
    "{letter}",
    "{letter}2 chains",
    "{letter} κύτταρα",
    "\u{b5}m",
  ] {
    expect capitalized(symbol) == symbol
  }

  expect capitalized("{letter}ύλλα") == "{unicode.upper_char(letter)}ύλλα"
  expect capitalized("seed {letter}-amylase") == "Seed {letter}-amylase"
}

// What may follow a feature's first letter, and whether that shows the letter to be a symbol.
table Sequel    | code: Str      | printed: Str | is_symbol: Bool {
  hyphen        | "-3-ol"        | "-3-ol"      | true
  greek_hyphen  | "-3/ω-6"       | "-3/ω-6"     | true
  typeset       | `\u8208?ω`     | "\u{2010}ω"  | true
  unbroken      | `\u8209?ω`     | "\u{2011}ω"  | true
  comma         | ",β-ol"        | ",β-ol"      | true
  slash         | "/β ratio"     | "/β ratio"   | true
  equals        | "=ω"           | "=ω"         | true
  spaced_equals | "\n  = ω"      | " = ω"       | true
  italic        | `\i0{}-ω`      | "-ω"         | true
  commented     | " <haploid> =" | " ="         | true
  comment_comma | " <or m>,β"    | ",β"         | true
  word          | "ω"            | "ω"          | false
  later_hyphen  | "ω-ol"         | "ω-ol"       | false
  later_comma   | "ω, or/and"    | "ω, or/and"  | false
  later_equals  | "ω = 2"        | "ω = 2"      | false
  period        | ".ω."          | ".ω."        | false
}

test "any letter keeps its case just where it's a symbol, in any sentence" {
  (small, capital) =
    each(("n", "N"), ("é", "É"), ("x\u{304}", "X\u{304}"), ("α", "Α"), ("ж", "Ж"), ("N", "N"))
  sequel = each(Sequel.all)
  list = "*CHA LIS #1. a - b/ 1. c/ #2. {small}{sequel.code}/ 1. d/"
  sentence = "{if sequel.is_symbol { small } else { capital }}{sequel.printed} d."
  expect outcome(list, "#A/ 2,1 #B/ 1,1 2,1") == "A: {sentence}\nB: A - b c. {sentence}"
}
