// Compares whole reports with a slow model that's written from SPEC.md and NOTES.md, on generated
// data sets.
import ./data_set { Refusal }
import ./report { Description, File, Report }
import ./source { Place }
import ./typesetting { Editor }

type Pick = Int where 0 <= it <= 3   // One of a character's states, or of the numerals below.
type Index = Int where 0 <= it <= 4  // There are five characters.

// A comment is made of pieces that would be data anywhere else.
table Piece | coded: Str  | printed: Str {
  slash     | "/ 2. "     | "/ 2. "
  value     | "/1-4&2"    | "/1-4&2"
  number    | "(-9.5)"    | "(-9.5)"
  attribute | " 3,1"      | " 3,1"
  rule      | " 1,1:2"    | " 1,1:2"
  item      | "\n# B/"    | " # B/"
  directive | "\n*SHOW"   | " *SHOW"
  nested    | "<,<#>/ 1>" | "(,(#)/ 1)"
  less      | " ‹5"       | " <5"
  more      | "›/2 <›>"   | ">/2 (>)"
}

data Comment { pieces: List<Piece> }

fn Comment.code(self) -> Text { "<x{@pieces.map(piece => piece.coded).join("x")}x>" }
fn Comment.words(self) -> Text { "x{@pieces.map(piece => piece.printed).join("x")}x" }
fn code_of(comment: Comment?) -> Text { comment?.code() else "" }
fn aside(comment: Comment?) -> Text { comment.map(it => " ({it.words()})") else "" }

table Kind | type_code: Str | state_count: Int {
  four     | "OM"           | 4
  three    | "UM"           | 3
  two      | "EUM"          | 2
  one      | "EOM"          | 1
  integer  | "IN"           | 0
  real     | "RN"           | 0
  text     | "TE"           | 0
}

// `hidden` goes in its states or its unit, where it's never printed.
data Character { kind: Kind, comment: Comment?, hidden: Comment?, implicit: Implicit? }
data Implicit { if_missing: Pick, if_bare: Pick? }

fn Character.has_states(self) -> Bool { @kind.state_count > 0 }
fn Character.state(self, pick: Pick) -> Int { pick % @kind.state_count + 1 }
fn Character.states(self) -> List<Int> { List.filled_by(@kind.state_count, at => at + 1) }

fn Character.range(self, from: Pick, to: Pick) -> List<Int> {
  (a, b) = (@state(from), @state(to))
  List.filled_by((a - b).abs() + 1, step => a + step * (b - a).sign())
}

// They go from low to high, with an extreme on each side of those that can be picked.
fn Character.numerals(self) -> List<Str> {
  if @kind is :integer {
    return ["0", "007", "10", "10.0", "9007199254740993", "9007199254740995"]
  }

  ["-10", "-2.50", "-.5", "0.0", "0.10000000000000000001", "3.140"]
}

fn Character.code(self, number: Int) -> Text {
  hidden = code_of(@hidden)
  rest = match @kind {
    :integer | :text => hidden
    :real => "mm {hidden} long/"
    else => @states().map(state => "{state}. s{state} {hidden}/{hidden}").join(" ")
  }

  "\n#{number}. f{number} {code_of(@comment)}/ {rest}"
}

// The comment is inside an `&` or a range of states. `extremes` is a plain range for states.
type Choice =
  | one(Pick)
  | both(Pick, Comment?, Pick)
  | range(Pick, Comment?, Pick)
  | extremes(Pick, Pick)
  | variable
  | unknown
  | no

// What a choice means. The states are those that the taxon may have.
data Meaning { code: Text, words: Text, states: List<Int> = [], is_compound: Bool = false }

fn Character.meaning(self, choice: Choice) -> Meaning {
  match choice {
    :variable => Meaning { code: "V", words: "variable", states: @states() }
    :unknown => Meaning { code: "U", words: "unknown", states: @states() }
    :no => Meaning { code: "-", words: "not applicable" }
    :both(a, comment, b) => {
      (first, second) = (@meaning(:one(a)), @meaning(:one(b)))
      Meaning {
        code: "{first.code}{code_of(comment)}&{second.code}",
        words: "{first.words}{aside(comment)} and {second.words}",
        states: first.states + second.states,
        is_compound: true,
      }
    }
    :one(a) if @has_states() => {
      Meaning { code: "{@state(a)}", words: "s{@state(a)}", states: [@state(a)] }
    }
    :range(a, comment, b) if @has_states() => @state_range(a, comment, b)
    :extremes(a, b) if @has_states() => @state_range(a, none, b)
    :one(a) => @measure([a + 1], has_extremes: false)
    :range(a, _, b) => @measure([min(a, b) + 1, max(a, b) + 1], has_extremes: false)
    :extremes(a, b) => @measure([1, min(a, b) + 1, max(a, b) + 1], has_extremes: true)
  }
}

fn Character.state_range(self, from: Pick, comment: Comment?, to: Pick) -> Meaning {
  states = @range(from, to)
  later = if states.size == 1 { states[..] } else { states[1..] }
  Meaning {
    code: "{@state(from)}{code_of(comment)}-{@state(to)}",
    words: "s{states[0]}{aside(comment)}{later.map(state => " to s{state}").join("")}",
    states,
    is_compound: true,
  }
}

fn Character.measure(self, positions: [Int], has_extremes: Bool) -> Meaning {
  all = @numerals()
  normal = positions.map(at => all[at])
  has_minus = normal[0].starts_with("-")
  var code = normal.join("-"), words = normal.join(if has_minus { " to " } else { "–" })
  if has_extremes {
    (low, high) = (all[0], all[5])
    code = "({low}-){code}(-{high})"
    words = if has_minus { "({low} to) {words} (to {high})" } else { "({low}–){words}(–{high})" }
  }

  Meaning { code, words: if @kind is :real { "{words} mm long" } else { words } }
}

// `before` comes before the comma, and `after` follows each choice, or a text. With no choice,
// there's no comma.
data Coding { before: Comment?, first: Choice?, second: Choice?, after: Comment? }

// What an item says of one character.
data Value {
  code: Text,
  words: Text,
  states: List<Int>,
  is_plain: Bool,
  is_lone_dash: Bool = false,
}

fn is_special(choice: Choice) -> Bool { choice is :variable | :unknown | :no }

fn Character.value(self, coding: Coding) -> Value {
  choices = [coding.first, coding.second].filter_map(choice => choice)
  needed = coding.before else Comment { pieces: [] }
  if @kind is :text and (choices.is_empty() or not choices.all(is_special)) {
    code = needed.code() + code_of(coding.after)
    return Value {
      code,
      words: " {needed.words()}{aside(coding.after)}",
      states: [],
      is_plain: false,
    }
  }

  if choices.is_empty() {
    if @has_states() and @implicit is some(implicit) and implicit.if_bare is some(pick) {
      return Value { ..@lone(:one(pick), coding.before), code: code_of(coding.before) }
    }

    return Value { ..@lone(:unknown, needed), code: needed.code() }
  }

  meanings = choices.map(choice => @meaning(choice))
  joiner = if meanings.any(meaning => meaning.is_compound) { ", or" } else { " or" }
  codes = meanings.map(meaning => meaning.code + code_of(coding.after))
  phrases = meanings.map(meaning => " {meaning.words}{aside(coding.after)}")
  Value {
    code: "{code_of(coding.before)},{codes.join("/")}",
    words: aside(coding.before) + phrases.join(joiner),
    states: meanings.flat_map(meaning => meaning.states),
    is_plain: not choices.any(is_special),
    is_lone_dash: choices == [:no],
  }
}

fn Character.lone(self, choice: Choice, after: Comment?) -> Value {
  @value(Coding { before: none, first: choice, second: none, after })
}

fn Character.implicit_value(self) -> Value? {
  if @has_states() { @lone(:one((try @implicit).if_missing), none) } else { none }
}

fn Character.sentence(self, number: Int, value: Value) -> Text {
  is_clear = value.is_plain and @kind is not :integer
  colon = if @kind is :text { ":" } else { "" }
  "F{number}{if is_clear { "" } else { aside(@comment) }}{colon}{value.words}."
}

type Directive = dependent | inapplicable | applicable

// It names a range of states, and perhaps one more.
data Dependency {
  directive: Directive,
  controller: Index,
  from: Pick,
  to: Pick,
  also: Pick?,
  dependent: Index,
  comment: Comment?,
}

data Item { is_variant: Bool, author: Comment?, codings: [Coding?; 5] }

data DataSet {
  characters: [Character; 5],
  top: Index,  // The character that nothing controls.
  drawn_rules: List<Dependency>,
  first_item: Item,
  other_items: List<Item>,
  editor: Editor? = none,  // It saves all the files with marks, which change no answer.
}

// Each leads further down from the top, so that they can't go in a circle.
fn DataSet.rules(self) -> List<Dependency> {
  @drawn_rules.filter(rule => {
    (rule.controller - @top).floor_mod(5) < (rule.dependent - @top).floor_mod(5)
      and @characters[rule.controller].has_states()
  })
}

fn DataSet.specifications(self) -> Text {
  var text = ""
  for index, character in @characters {
    text.add("\n*CHARACTER TYPES {index + 1},{character.kind.type_code}")
    if character.has_states() and character.implicit is some(implicit) {
      text.add("\n*IMPLICIT VALUES {index + 1},{character.state(implicit.if_missing)}")
      if implicit.if_bare is some(pick) { text.add(":{character.state(pick)}") }
    }
  }

  for rule in @rules() {
    controller = @characters[rule.controller]
    (a, b) = (controller.state(rule.from), controller.state(rule.to))
    text.add("\n*{rule.directive.name.upper_ascii()} CHARACTERS {rule.controller + 1},")
    if rule.also is some(pick) { text.add("{controller.state(pick)}/") }
    text.add("{min(a, b)}-{max(a, b)}:{rule.dependent + 1} {code_of(rule.comment)}")
  }

  text
}

fn Dependency.names(self, controller: Character, state: Int) -> Bool {
  controller.range(@from, @to).has(state) or @also.map(pick => controller.state(pick)) == state
}

fn DataSet.rules_out(self, controller: Index, state: Int, dependent: Index) -> Bool {
  relevant = @rules().filter(rule => rule.controller == controller and rule.dependent == dependent)
  naming = relevant.filter(rule => rule.names(@characters[controller], state))
  if naming.is_empty() { return relevant.any(rule => rule.directive is :applicable) }
  naming.any(rule => rule.directive is not :applicable)
}

// The controllers whose every possible state rules the character out.
fn DataSet.causes(self, dependent: Index, values: [Value?]) -> List<Index> {
  controllers = @rules().filter(rule => rule.dependent == dependent).map(rule => rule.controller)
  Set.of(controllers).keys().filter(controller => {
    possible = values[controller]?.states else @characters[controller].states()
    possible.all(state => @rules_out(controller, state, dependent))
      or not @causes(controller, values).is_empty()
  })
}

fn DataSet.title(self, index: Index) -> Text {
  "character {index + 1} 'f{index + 1}{aside(@characters[index].comment)}'"
}

// A warning may name any of the controllers that rule its character out.
data Warning { item: Size, character: Index, place: Place, messages: List<Text> }

data Expected {
  items: Text = "*ITEM DESCRIPTIONS",
  descriptions: List<Description> = [],
  warnings: List<Warning> = [],
  main_values: List<Value?>? = none,     // What the last item that wasn't a variant passes on.
  ruled_out: List<List<Index>> = [],     // For each item.
  sentences: List<Map<Int, Text>> = [],  // For each item, by the character's index.
}

fn Expected.add_item(edit self, set: DataSet, item: Item) {
  inherited = if item.is_variant { copy @main_values } else { none }
  label = "A{@descriptions.size}"
  name = "{label}{item.author.map(author => " {author.words()}") else ""}"
  @items.add("\n#{if inherited is none { "" } else { "+" }} {label} {code_of(item.author)}/")

  var values = List<Value?>(), places = Map<Int, Place>()
  for index, character in set.characters {
    if item.codings[index] is some(coding) {
      value = character.value(coding)
      places[index] = Place { file: "items", line: @items.count("\n") + 2 }
      @items.add("\n{index + 1}{value.code}")
      values.push(value)
    } else {
      values.push(if inherited is some(main) { main[index] } else { character.implicit_value() })
    }
  }

  var sentences = Map<Int, Text>()
  for index, maybe in values {
    value = maybe else continue
    causes = set.causes(index, values)
    if causes.is_empty() {
      sentences[index] = set.characters[index].sentence(index + 1, value)
    } else if places.get(index) is some(place) and value.code != ",-" {
      start = "{name}: omitted {set.title(index)}, which is coded but is ruled out by "
      messages = causes.map(cause => start + set.title(cause))
      @warnings.push(Warning { item: @descriptions.size, character: index, place, messages })
    }
  }

  // For its variants, it's as if the item had left out each lone `-` that's ruled out.
  var ruled_out = List<Index>(), passed_on = values
  for index, character in set.characters {
    if set.causes(index, values).is_empty() { continue }
    ruled_out.push(index)
    if values[index]?.is_lone_dash == true { passed_on[index] = character.implicit_value() }
  }

  if inherited is none { @main_values = passed_on }
  @ruled_out.push(ruled_out)
  @sentences.push(sentences)
  @descriptions.push(Description {
    name,
    paragraphs: if sentences.is_empty() { [] } else { [sentences.values().join(" ")] },
  })
}

fn DataSet.expected(self) -> Expected {
  var expected = Expected {}
  expected.add_item(self, @first_item)
  for item in @other_items { expected.add_item(self, item) }
  expected
}

fn DataSet.describe(self, items: Str, flora: Str = "", wanted: [Text] = []) -> Report {
  var list = "*CHARACTER LIST"
  for index, character in @characters { list.add(character.code(index + 1)) }
  files = [
    @file("flora", flora),
    @file("specs", @specifications()),
    @file("items", items),
    @file("chars", list),
  ]
  report.describe(files, wanted)
}

fn DataSet.file(self, name: Str, text: Str) -> File {
  editor = @editor else Editor { settings: [:plain; 11] }
  File { name, contents: editor.save(text).into_bytes() }
}

fn expect_as_modeled(set: DataSet) {
  expected = set.expected()
  expect_report(set.describe(expected.items), expected)
}

fn expect_report(found: Report, expected: Expected) {
  expect found.descriptions == expected.descriptions
  expect found.warnings.map(warning => warning.place)
    == expected.warnings.map(warning => warning.place)
  for at, warning in found.warnings { expect expected.warnings[at].messages.has(warning.message) }
}

test "a report agrees with the model" (set: DataSet) { expect_as_modeled(set) }

// A freely drawn data set seldom has a variant that undoes a rule. These items often do, since they
// have few values, and each character's first state rules out the next.
table Cell | choice: Choice? {
  missing  | none
  first    | :one(0)
  second   | :one(1)
  dash     | :no
}

data Row { is_variant: Bool, cells: [Cell; 5] }

fn Row.item(self) -> Item {
  var codings: [Coding?; 5] = [none; 5]
  for at, cell in @cells {
    codings[at] =
      cell.choice.map(first => Coding { before: none, first, second: none, after: none })
  }

  Item { is_variant: @is_variant, author: none, codings }
}

fn chain(last: Kind, implicit: [Implicit?; 5], rows: [Row; 6]) -> DataSet {
  var characters = [Character { kind: :two, comment: none, hidden: none, implicit: none }; 5]
  for at, edit character in characters { character.implicit = implicit[at] }
  characters[4].kind = last
  drawn_rules = List.filled_by(4, at => Dependency {
    directive: :dependent,
    controller: at,
    from: 0,
    to: 0,
    also: none,
    dependent: at + 1,
    comment: none,
  })

  other_items = rows[1..].map(row => row.item())
  DataSet { characters, top: 0, drawn_rules, first_item: rows[0].item(), other_items }
}

test "coding - for what's ruled out anyway changes no description, even a variant's" (
  last: Kind,
  implicit: [Implicit?; 5],
  rows: [Row; 6],
  before: Comment?,
  after: Comment?,
) {
  set = chain(last, implicit, rows)
  expected = set.expected()
  var dashed = copy set
  for at, ruled_out in expected.ruled_out {
    edit item = if at == 0 { dashed.first_item } else { dashed.other_items[at - 1] }
    for index in ruled_out {
      if item.codings[index] is none {
        item.codings[index] = Coding { before, first: :no, second: none, after }
      }
    }
  }

  expect set.describe(dashed.expected().items).descriptions
    == set.describe(expected.items).descriptions
  expect_as_modeled(dashed)
}

// Which of the INCLUDE and EXCLUDE directives list a character or an item.
type Listing = neither | included | excluded | both

fn is_chosen(listings: [Listing], at: Int) -> Bool {
  match listings[at] {
    :included => true
    :excluded | :both => false
    :neither => not listings.any(listing => listing is :included | :both)
  }
}

fn listings_code(listings: [Listing], kind: Str) -> Text {
  var text = "*INCLUDE {kind} *EXCLUDE {kind}"
  for at, listing in reverse listings {
    if listing is :excluded | :both { text.add(" *EXCLUDE {kind} {at + 1}") }
    if listing is :included | :both { text.add(" *INCLUDE {kind} {at + 1}") }
  }

  text
}

// How a data set is divided, and what's chosen from it. `items` repeats if there are more than six.
data Flora {
  headings: [Bool; 5],
  breaks: [Bool; 5],
  characters: [Listing; 5],
  items: [Listing; 6],
  wanted: [Index?; 2],
  comment: Comment?,
}

fn Flora.code(self, items: [Listing]) -> Text {
  var text = "{listings_code(@characters, "CHARACTERS")} {listings_code(items, "ITEMS")}"
  hidden = code_of(@comment)
  for index in reverse 0..5 {
    if @headings[index] {
      text.add(" *ITEM SUBHEADINGS #{index + 1}. H{index} {hidden}/")
    }

    if @breaks[index] {
      text.add(" *NEW PARAGRAPHS AT CHARACTERS {hidden} {index + 1}")
    }
  }

  text
}

fn Flora.paragraphs(self, sentences: Map<Int, Text>) -> List<Text> {
  var paragraphs: List<List<Text>> = [[]], waiting_heading: Text? = none
  for index in 0..5 {
    if @headings[index] or @breaks[index] { paragraphs.push([]) }
    if @headings[index] { waiting_heading = "H{index}." }
    if is_chosen(@characters, index) and sentences.get(index) is some(sentence) {
      edit paragraph = paragraphs[paragraphs.size - 1]
      if waiting_heading.take() is some(heading) { paragraph.push(heading) }
      paragraph.push(sentence)
    }
  }

  paragraphs.filter(paragraph => not paragraph.is_empty()).map(paragraph => paragraph.join(" "))
}

// The model cuts and divides the report that has everything, so choosing can't change its values.
fn expect_cut_as_modeled(set: DataSet, flora: Flora) {
  whole = set.expected()
  items = List.filled_by(whole.descriptions.size, at => flora.items[at % 6])
  chosen = List.filled_by(items.size, at => at).filter(at => is_chosen(items, at))
  wanted = flora.wanted.filter_map(at => at)
  names = wanted.map(at => "A{at}")
  if chosen.is_empty() {
    expect set.describe(whole.items, flora.code(items), names) fails Refusal { place: some(_), .. }
    return
  }

  printed = chosen.filter(at => wanted.is_empty() or wanted.any(it => it == at))
  descriptions = printed.map(at => Description {
    name: whole.descriptions[at].name,
    paragraphs: flora.paragraphs(whole.sentences[at]),
  })

  warnings = whole.warnings.filter(warning => {
    printed.has(warning.item) and is_chosen(flora.characters, warning.character)
  })

  found = set.describe(whole.items, flora.code(items), names)
  expect_report(found, Expected { descriptions, warnings })
  expect found.unmatched == wanted.filter(at => not chosen.has(at)).map(at => "A{at}")
}

test "a flora agrees with the model" (set: DataSet, flora: Flora) {
  expect_cut_as_modeled(set, flora)
}

test "choosing changes no value, even among variants that undo rules" (
  last: Kind,
  implicit: [Implicit?; 5],
  rows: [Row; 6],
  flora: Flora,
) {
  expect_cut_as_modeled(chain(last, implicit, rows), flora)
}
