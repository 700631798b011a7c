// Compares whole reports with a slow model that's written from SPEC.md, on generated data sets.
import ./report { File }

type Number = Int where 1 <= it <= 4  // There are four characters, and each has four states.

type Choice = one(Number) | both(Number, Number) | range(Number, Number) | variable | unknown | no

// A comment is made of pieces that would be data anywhere else.
table Piece | coded: Str  | printed: Str {
  slash     | "/ 2. "     | "/ 2. "
  value     | "/1-4&2"    | "/1-4&2"
  attribute | " 3,1"      | " 3,1"
  item      | "\n# B/"    | " # B/"
  directive | "\n*SHOW"   | " *SHOW"
  nested    | "<,<#>/ 1>" | "(,(#)/ 1)"
}

data Coding { first: Choice, second: Choice?, comment: List<Piece> }

// `skip` picks one of the later characters, so that rules can't go in a circle.
data Dependency { controller: Number, from: Number, to: Number, skip: Number }

fn Dependency.dependent(self) -> Int { @controller + 1 + @skip % 3 }

fn Coding.choices(self) -> List<Choice> {
  if @second is some(second) { [@first, second] } else { [@first] }
}

fn comment_of(pieces: [Piece]) -> Text { "<x{pieces.map(piece => piece.coded).join("x")}x>" }

fn states_of(choice: Choice) -> List<Int> {
  match choice {
    :one(a) => [a]
    :both(a, b) => [a, b]
    :range(a, b) => List.filled_by((a - b).abs() + 1, step => a + step * (b - a).sign())
    :variable | :unknown => [1, 2, 3, 4]
    :no => []
  }
}

fn code_of(choice: Choice) -> Text {
  match choice {
    :one(a) => "{a}"
    :both(a, b) => "{a}&{b}"
    :range(a, b) => "{a}-{b}"
    :variable => "V"
    :unknown => "U"
    :no => "-"
  }
}

fn words_of(choice: Choice) -> Text {
  match choice {
    :one(a) => "s{a}"
    :both(a, b) => "s{a} and s{b}"
    :range(a, b) if a == b => "s{a} to s{a}"
    :range(_, _) => states_of(choice).map(state => "s{state}").join(" to ")
    :variable => "variable"
    :unknown => "unknown"
    :no => "not applicable"
  }
}

fn is_omitted(character: Int, codings: [Coding?], rules: [Dependency]) -> Bool {
  for controller in 1..character {
    relevant = rules.filter(rule => rule.controller == controller and rule.dependent() == character)
    if relevant.is_empty() { continue }
    var possible: List<Int> = [1, 2, 3, 4]
    if codings[controller - 1] is some(coding) { possible = coding.choices().flat_map(states_of) }
    if is_omitted(controller, codings, rules) { possible = [] }
    if possible.all(
      state => relevant.any(rule => states_of(:range(rule.from, rule.to)).has(state))
    ) {
      return true
    }
  }

  false
}

fn data_set(codings: [Coding?], rules: [Dependency], noise: [Piece]) -> Text {
  aside = comment_of(noise)
  var text = "*DEPENDENT CHARACTERS"
  for rule in rules {
    text.add(" {rule.controller},{min(rule.from, rule.to)}-{max(rule.from, rule.to)}")
    text.add(":{rule.dependent()} {aside}")
  }

  text.add("\n*CHARACTER LIST")
  for number in 1..=4 {
    text.add("\n#{number}. f{number}/ 1. s1 {aside}/ 2. s2/ {aside} 3. s3/ 4. s4/")
  }

  text.add("\n*ITEM DESCRIPTIONS\n# A/")
  for index, maybe in codings {
    coding = maybe else continue
    text.add(" {index + 1},{coding.choices().map(code_of).join("/")}{comment_of(coding.comment)}")
  }

  text
}

test "a report agrees with the model" (
  codings: [Coding?; 4],
  drawn: List<Dependency>,
  noise: List<Piece>,
) {
  rules = drawn.filter(rule => rule.dependent() <= 4)
  var sentences = List<Text>(), warned = List<Text>()
  for index, maybe in codings {
    coding = maybe else continue
    if is_omitted(index + 1, codings, rules) {
      if coding.choices() != [:no] {
        warned.push("A: omitted character {index + 1} 'f{index + 1}'")
      }

      continue
    }

    is_compound = coding.choices().any(choice => choice is :both(_, _) | :range(_, _))
    value = coding.choices().map(words_of).join(if is_compound { ", or " } else { " or " })
    sentences.push(
      "F{index + 1} {value} (x{coding.comment.map(piece => piece.printed).join("x")}x)."
    )
  }

  found =
    report.describe([File { name: "f", contents: data_set(codings, rules, noise).into_bytes() }])
  expect found.descriptions == [report.Description { name: "A", paragraph: sentences.join(" ") }]
  expect found.warnings.map(warning => copy warning.message.cut(',').0) == warned
}
