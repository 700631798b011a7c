import ./source { Source }

fn reread(coded: Str, is_whole: Bool = false) -> Text {
  source = Source.new("f", coded)
  var rest = source.span()
  measure = eat(edit rest, is_whole) catch problem { return problem.message }
  expect rest.is_empty()
  measure.text()
}

test "numbers keep their digits" {
  numeral = each("7", "2.50", ".5", "5.", "-.5", "007", "9007199254740993", "9".repeat(400))
  expect reread(numeral) == numeral
}

test "ranges and their extremes" {
  expect reread("9-10") == "9–10"
  expect reread("(1-)2-4-6(-9)") == "(1–)2–4–6(–9)"
  expect reread("3(-3.5)") == "3(–3.5)"
  expect reread("(-10-)-5--2(--1)") == "(-10 to) -5 to -2 (to -1)"
  expect reread("2-3.0", is_whole: true) == "2–3.0"
}

test "mistakes in a number are refused" {
  expect reread("10-9") == "the numbers in 10–9 have to go from low to high"
  expect reread("(3-)2") == "the numbers in (3–)2 have to go from low to high"
  expect reread("2-5(-4)") == "the numbers in 2–5(–4) have to go from low to high"
  expect reread("2-3.5", is_whole: true) == "expected a whole number, but found '3.5'"
  expect reread("(1)2") == "expected '-)', but found ')2'"
  expect reread("2-.") == "expected a number, but found '.'"
}

test "numerals are ordered as their values are" {
  numerals = ["-10", "-9.5", "-.05", "-0", "0.0", ".05", "0.5", ".50", "09", "9.", "10", "10.01"]
  a = numerals[each(0..numerals.size)]
  b = numerals[each(0..numerals.size)]
  expect is_below(a, b) == ((try a.to_float()) < (try b.to_float()))
}
