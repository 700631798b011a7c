import ./source { Place }
import ./values { Value }

fn coded(character: Int, alternatives: [Value]) -> Attribute {
  terms = alternatives.map(value => Term { value })
  Attribute.new(character, Place { file: "f", line: 1 }, "", terms)
}

fn omitted_by(rules: [Rule], known: [Attribute]) -> Text {
  "{ruled_out(rules, Map.of(known, attribute => (attribute.character, attribute))).keys().sorted()}"
}

fn rule(controller: Int, ruling_out: [Int], dependent: Int) -> Rule {
  Rule.new(controller, 3, :all_but(Set.of(ruling_out)), dependent)
}

test "one state that allows a character is enough to keep it" {
  rules = [rule(1, [1, 3], 2)]
  expect omitted_by(rules, [coded(1, [:state(1), :state(3), :inapplicable])]) == "[2]"
  expect omitted_by(rules, [coded(1, [:state(1), each(Value.state(2), :unknown, :variable)])])
    == "[]"
  expect omitted_by(rules, []) == "[]"
}

test "a chain is followed, whatever the order of its rules" {
  rules = [rule(3, [1], 4), rule(2, [1], 3), rule(1, [1], 2)]
  expect omitted_by(rules, [coded(1, [:state(1)]), coded(2, [:state(2)])]) == "[2, 3, 4]"
  expect omitted_by(rules, [coded(2, [:inapplicable])]) == "[3, 4]"
}

test "characters in a circle don't rule each other out without a cause" {
  rules = [rule(1, [1], 2), rule(2, [1], 1)]
  expect omitted_by(rules, [coded(1, [:state(2)]), coded(2, [:state(2)])]) == "[]"
}

test "an omitted attribute is a contradiction, unless it's a plain -" {
  known = [
    coded(4, [:state(1)]),
    coded(3, [:unknown]),
    coded(2, [:inapplicable]),
    coded(1, [:state(1)]),
  ]
  selection = select(known, Map.of_pairs([(2, 1), (3, 1)]))
  expect selection.shown == [known[3], known[0]] and selection.contradicted == [known[1]]
}
