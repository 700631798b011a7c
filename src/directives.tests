import ./losses
import ./prose

// Returns the directives' names and then the warnings, or else the error.
pub fn outline(text: Str) -> Text {
  source = Source.new("f", text)
  found = read(source) catch problem { return "error: {problem.message}" }
  names = found.filter_map(directive => directive.name).map(name => "{name.name}")
  warnings = found.flat_map(directive => losses.of(directive).warnings)
  (names + warnings.map(warning => warning.message)).join("; ")
}

test "names can be cut to three letters, and needn't begin a line" {
  expect outline("*CHA LIS #1. a*b/ * ITEM\n DESCRIPTIONS *NUMBERS OF STATES *NUM OF CHA 1")
    == "character_list; item_descriptions; numbers_of_states; number_of_characters"
}

test "a star in a comment isn't a directive" {
  expect outline("<\n*SHOW> *CHARACTER LIST <a <b>\n*ITEM DESCRIPTIONS>") == "character_list"
}

test "entries come from every directive of that name, in order" {
  source = Source.new("f", "*ITE DES <x> #a <#b> #c *CHA LIS #d *ITE DES #e")
  found = entries_of(read(source), :item_descriptions)
  expect found.map(entry => prose.of(entry, :omitted)).join(" ") == "a c e"
}

test "a warning names a skipped directive without the first letter of its text" {
  expect outline("*HEADING Grass genera") == "*HEADING isn't supported, so it's skipped"
}

test "a directive's name with only an initial capital is refused, as one in lower case is" {
  expect outline("*Dependent characters 1,1:2")
    == "error: expected a directive's name in capitals after '*', but found 'Dependent'"
}

test "a skipped directive's name is its words in capitals, whatever text follows them" {
  name = each("HEADING", "KEY STATES", "TRANSLATE INTO NATURAL LANGUAGE")
  text = each("", "1,2", "#1. A/", "<A>", "grass", "Grass", "McKay", "RNase B", "Hêtre", "Élan")
  expect outline("*{name}{each(" ", "  ", "\n", ": ")}{text}")
    == "*{name} isn't supported, so it's skipped"
}
