// The character list: the features that a taxon can have, with their states or units.
import ./byte_sets { capitals, digits }
import ./directives { Directive, entries_of }
import ./prose
import ./settings { each_setting, eat_numbers }
import ./source { Span }

pub data Character {
  number: Int,
  feature: Text,       // Without comments, as in "petals". It may be empty.
  full_feature: Text,  // With them, as in "petals (color)".
  kind: Kind,
  state_if_missing: Int? = none,  // The implicit value, for an item that doesn't mention it.
  state_if_bare: Int? = none,     // For an item that gives its number and no value.
}

// How a message names it.
pub fn Character.title(self) -> Text { "character {@number} '{@full_feature}'" }

pub type Kind = multistate(states: List<Text>) | integer(units: Text) | real(units: Text) | text

type Type = multistate | integer | real | text

// Ordered, unordered and exclusive states are all described alike.
table type_of(code: Str) -> Type? {
  "UM" or "OM" or "EUM" or "EOM" => :multistate
  "IN"                           => :integer
  "RN"                           => :real
  "TE"                           => :text
  else                           => none
}

// Character n is at index n - 1 of the result.
pub fn read(directives: [Directive]) -> List<Character> {
  entries = entries_of(directives, :character_list)
  types = read_types(directives, entries.size)
  var characters = List<Character>()
  for index, entry in entries {
    characters.push(read_character(entry, index + 1, types[index]))
  }

  check_counts(directives, characters)
  read_implicit_values(directives, edit characters)
  characters
}

fn read_types(directives: [Directive], count: Size) -> List<Type> {
  var types = List.filled(count, Type.multistate)
  each_setting(directives, :character_types, (edit rest) => {
    numbers = eat_numbers(edit rest, "character", count)
    rest.expect_punctuation(",")
    start = rest
    declared =
      type_of(rest.eat_while(capitals)) else fail start.expected("UM, OM, EUM, EOM, IN, RN or TE")
    for number in numbers { types[number - 1] = declared }
  })

  types
}

fn read_character(take rest: Span, number: Int, declared: Type) -> Character {
  eat_label(edit rest, "character", number)
  feature = rest.eat_phrase("character {number}'s feature")
  full_feature =
    prose.of(feature, if feature.is_all_comments() { :unbracketed } else { :in_parentheses })
  if full_feature.is_empty() { fail feature.problem("character {number} has no feature") }
  kind: Kind = match declared {
    :multistate => :multistate(eat_states(edit rest, number))
    :integer => :integer(eat_units(edit rest, number))
    :real => :real(eat_units(edit rest, number))
    :text => :text
  }

  rest.skip_blanks_and_comments()
  if not rest.is_empty() {
    fail rest.expected("nothing more for {declared.name} character {number}")
  }

  Character { number, feature: prose.of(feature, :omitted), full_feature, kind }
}

// Eats the `3.` that begins a character or a state.
fn eat_label(edit rest: Span, noun: Str, number: Int) {
  rest.skip_blanks()
  start = rest
  if rest.eat_while(digits).to_int() != number or not rest.eat(".") {
    fail start.expected("'{number}.' to begin {noun} {number}")
  }
}

fn eat_states(edit rest: Span, number: Int) -> List<Text> {
  var states = List<Text>()
  start = rest
  rest.skip_blanks_and_comments()
  if rest.peek() is not some('0'..='9') {
    fail start.problem("character {number} needs states, or IN, RN or TE in *CHARACTER TYPES")
  }

  while not rest.is_empty() {
    eat_label(edit rest, "state", states.size + 1)
    state = rest.eat_phrase("a state")
    wording = prose.of(state, if state.is_all_comments() { :unbracketed } else { :omitted })
    if wording.is_empty() { fail state.problem("state {states.size + 1} has no words") }
    states.push(wording)
    rest.skip_blanks_and_comments()
  }

  states
}

fn eat_units(edit rest: Span, number: Int) -> Text {
  if rest.is_all_comments() { return "" }
  prose.of(rest.eat_phrase("the unit of character {number}"), :omitted)
}

// Reads settings such as `3-5,1` and `7,1:2`, where 2 is the state if the character is bare.
fn read_implicit_values(directives: [Directive], edit characters: List<Character>) {
  each_setting(directives, :implicit_values, (edit rest) => {
    numbers = eat_numbers(edit rest, "character", characters.size)
    rest.expect_punctuation(",")
    states_start = rest
    for number in numbers {
      edit character = characters[number - 1]
      rest = states_start
      character.state_if_missing = character.eat_state(edit rest)
      character.state_if_bare = if rest.eat(":") { character.eat_state(edit rest) } else { none }
    }
  })
}

pub fn Character.eat_state(self, edit rest: Span) -> Int {
  :multistate(states) = @kind else fail rest.problem("character {@number} has no states")
  rest.eat_number("state", states.size) catch problem {
    fail rest.problem("character {@number}: {problem.message}")
  }
}

// Declared counts are optional, but they catch a missing slash that has run two states together.
fn check_counts(directives: [Directive], characters: [Character]) {
  each_setting(directives, :number_of_characters, (edit rest) => {
    declared = eat_count(edit rest)
    if declared != characters.size {
      fail rest.problem("the number of characters is {characters.size}, not {declared}")
    }
  })

  each_setting(directives, :numbers_of_states, (edit rest) => {
    numbers = eat_numbers(edit rest, "character", characters.size)
    rest.expect_punctuation(",")
    declared = eat_count(edit rest)
    for number in numbers {
      if characters[number - 1].kind is :multistate(states) and states.size != declared {
        fail rest.problem("character {number}'s number of states is {states.size}, not {declared}")
      }
    }
  })
}

fn eat_count(edit rest: Span) -> Int {
  start = rest
  rest.eat_while(digits).to_int() else fail start.expected("a count")
}
