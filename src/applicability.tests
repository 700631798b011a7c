import ./helpers { insects, outcome, spots_warning, wings_then_spots }
import ./source { Place }
import ./values { Value }

fn coded(character: Int, alternatives: [Value]) -> Attribute {
  terms = alternatives.map(value => Term { value })
  Attribute.new(character, Place { file: "f", line: 1 }, "", terms)
}

fn omitted_by(rules: [Rule], known: [Attribute]) -> Text {
  "{ruled_out(rules, Map.of(known, attribute => (attribute.character, attribute))).keys().sorted()}"
}

fn rule(controller: Int, ruling_out: [Int], dependent: Int) -> Rule {
  Rule.new(controller, 3, :all_but(Set.of(ruling_out)), dependent)
}

test "one state that allows a character is enough to keep it" {
  rules = [rule(1, [1, 3], 2)]
  expect omitted_by(rules, [coded(1, [:state(1), :state(3), :inapplicable])]) == "[2]"
  expect omitted_by(rules, [coded(1, [:state(1), each(Value.state(2), :unknown, :variable)])])
    == "[]"
  expect omitted_by(rules, []) == "[]"
}

test "a chain is followed, whatever the order of its rules" {
  rules = [rule(3, [1], 4), rule(2, [1], 3), rule(1, [1], 2)]
  expect omitted_by(rules, [coded(1, [:state(1)]), coded(2, [:state(2)])]) == "[2, 3, 4]"
  expect omitted_by(rules, [coded(2, [:inapplicable])]) == "[3, 4]"
}

test "characters in a circle don't rule each other out without a cause" {
  rules = [rule(1, [1], 2), rule(2, [1], 1)]
  expect omitted_by(rules, [coded(1, [:state(2)]), coded(2, [:state(2)])]) == "[]"
}

test "an omitted attribute is a contradiction, unless it's a plain -" {
  known = [
    coded(4, [:state(1)]),
    coded(3, [:unknown]),
    coded(2, [:inapplicable]),
    coded(1, [:state(1)]),
  ]
  selection = select(known, Map.of_pairs([(2, 1), (3, 1)]))
  expect selection.shown == [known[3], known[0]] and selection.contradicted == [known[1]]
}

test "a character is omitted, with a warning, when every possible state rules it out" {
  rules = each(
    "*DEP CHA 1,1/3:2",
    "*INA CHA 1,1:2 1,3:2",
    "*APP CHA 1,2:2",
    "*APP CHA 1,1-2:2 *DEP CHA 1,1:2",
  )
  expect outcome(insects + rules, "#A/ 1,1 2,2") == "A: Wings absent.\n{spots_warning}"
  expect outcome(insects + rules, "#A/ 2,2 1,1/3")
    == "A: Wings absent or vestigial.\n{spots_warning}"
  expect outcome(insects + rules, "#A/ 1,1<or /2> 2,2")
    == "A: Wings absent (or /2).\n{spots_warning}"
  expect outcome(insects + rules, "#A/ 1,1 2,-") == "A: Wings absent."
  expect outcome(insects + rules, "#A/ 1,1") == "A: Wings absent."
}

test "a character is kept if any possible state allows it, even in the middle of a range" {
  wings = each("1,1-3", "1,3-1", "1,1/2", "1,1&2", "1,V", "1,U", "1,1/U", "1<lost>", "1,2/-", "")
  expect outcome(insects + "*DEP CHA 1,1/3:2", "#A/ {wings} 2,2").ends_with(" Spots present.")
}

test "what depends on an omitted character is omitted too" {
  expect outcome(insects + "*DEP CHA 2,1:3 1,1:2", "#A/ 1,1 2,2\n3,1")
    == "A: Wings absent.\n{spots_warning}\n"
      + "2: A: omitted character 3 'dots', which is coded but is ruled out by character 2 'spots'"
}

test "a comment on a ruled-out - gets a warning, unless it's blank" {
  list = insects + wings_then_spots
  remarked = each("2,-<but see Smith>", "2<but see Smith>,-", "2<>,- <> <but see Smith>")
  expect outcome(list, "#A/ 1,1 {remarked} #+B/ 1,2")
    == "A: Wings absent.\nB: Wings small.\n{spots_warning}"
  expect outcome(list, "#A/ 1,1 {each("2,-", "2,-<>", "2< >,-<\n> <>")}") == "A: Wings absent."
}
