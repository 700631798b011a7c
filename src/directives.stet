// Splits a file into its directives, such as `*CHARACTER LIST` and the data that follows it.
import ./source { Place, Problem, Source, Span, digits }

// An ignored directive is accepted, but has no bearing on a description.
pub table Name             | phrase: Str                    | is_ignored: Bool {
  character_list           | "CHARACTER LIST"               | false
  character_types          | "CHARACTER TYPES"              | false
  number_of_characters     | "NUMBER OF CHARACTERS"         | false
  numbers_of_states        | "NUMBERS OF STATES"            | false
  implicit_values          | "IMPLICIT VALUES"              | false
  dependent_characters     | "DEPENDENT CHARACTERS"         | false
  inapplicable_characters  | "INAPPLICABLE CHARACTERS"      | false
  applicable_characters    | "APPLICABLE CHARACTERS"        | false
  item_descriptions        | "ITEM DESCRIPTIONS"            | false
  item_subheadings         | "ITEM SUBHEADINGS"             | false
  new_paragraphs           | "NEW PARAGRAPHS AT CHARACTERS" | false
  include_characters       | "INCLUDE CHARACTERS"           | false
  exclude_characters       | "EXCLUDE CHARACTERS"           | false
  include_items            | "INCLUDE ITEMS"                | false
  exclude_items            | "EXCLUDE ITEMS"                | false
  comment                  | "COMMENT"                      | true
  show                     | "SHOW"                         | true
  data_buffer_size         | "DATA BUFFER SIZE"             | true
  maximum_number_of_items  | "MAXIMUM NUMBER OF ITEMS"      | true
  maximum_number_of_states | "MAXIMUM NUMBER OF STATES"     | true
}

pub data Directive {
  name: Name?,  // None if it's skipped.
  body: Span,
  takes_in_items: Bool = false,  // It's ignored or skipped, and among the items.
}

pub const capitals = ascii_set_where(c => c is 'A'..='Z')

pub fn read(source: Source, edit warnings: List<Problem>) -> List<Directive> {
  var rest = source.span(), directives = List<Directive>()

  // The last directive that was read, except that only a character list ends the items.
  var interrupted: Name? = none
  rest.skip_blanks_and_comments()
  while not rest.is_empty() {
    if not rest.eat("*") { fail rest.expected("a directive such as *CHARACTER LIST") }
    var body = rest.eat_until_mark('*')
    is_among_items = interrupted == Name.item_descriptions
    name = Name.all.first_where(name => after_phrase(body, name.phrase) is not none) else {
      start = body
      phrase = eat_unsupported_name(edit body)
      warnings.push(start.problem("*{phrase} isn't supported, so it's skipped"))
      if is_among_items { warnings.append(unread_data(phrase, body, interrupted)) }
      directives.push(Directive { name: none, body, takes_in_items: is_among_items })
      continue
    }

    body = after_phrase(body, name.phrase) else panic("the phrase just matched")
    directives.push(Directive { name, body, takes_in_items: is_among_items and name.is_ignored })
    if name.is_ignored {
      if name is not :comment | :show { skip_count(edit body) }
      warnings.append(unread_data(name.phrase, body, interrupted))
    } else if not is_among_items or name is :character_list {
      interrupted = name
    }
  }

  directives
}

// As in DELTA, only the first three letters of each word count.
fn after_phrase(take rest: Span, phrase: Str) -> Span? {
  for word in phrase.words() {
    rest.skip_blanks()
    if rest.eat_while(capitals).first_bytes(3) != word.first_bytes(3) { return none }
  }

  rest
}

fn eat_unsupported_name(edit body: Span) -> Text {
  name_bytes = ascii_set_where(c => c is 'A'..='Z' | ' ')
  start = body
  var name = body.eat_while(name_bytes)

  // The capital that begins a word such as "Grass" isn't part of the name.
  if body.peek() is some(next) and (next.is_letter() or next >= 0x80) {
    name.truncate(name.bytes.find_last(' ') else 0)
  }

  if name.is_blank() {
    fail start.expected("a directive's name in capitals after '*'")
  }

  name.trim()
}

// An ignored or skipped directive runs to the next `*`, and so takes in any data that follows it.
// This warns of each word before the first `#` that may be data. Then it warns of every taxon if
// the directive is among the items, and otherwise of just that `#`.
fn unread_data(phrase: Str, take rest: Span, interrupted: Name?) -> List<Problem> {
  why = "is part of a *{phrase}, so it isn't read"
  var text = rest.eat_until_mark('#'), warnings = List<Problem>()
  text.skip_blanks_and_comments()
  while not text.is_empty() {
    word = text.eat_word()
    if may_be_data(word, interrupted) {
      warnings.push(word.problem("'{word.prose(:in_parentheses)}' {why}"))
    }

    text.skip_blanks_and_comments()
  }

  if interrupted == Name.item_descriptions {
    while rest.eat("#") {
      entry = rest.eat_until_mark('#')
      warnings.push(entry.problem("{taxon_title(entry) else "this '#'"} {why}"))
    }
  } else if not rest.is_empty() {
    warnings.push(rest.problem("this '#' {why}"))
  }

  warnings
}

// How a warning names the taxon of an item that isn't read, if a name can be made out.
fn taxon_title(take entry: Span) -> Text? {
  _ = entry.eat("+")
  name = eat_taxon_name(edit entry) catch _ { return none }
  if name.is_empty() { none } else { "the taxon {name}" }
}

// A comment in a name is its author, and parentheses would change what that means.
pub fn eat_taxon_name(edit rest: Span) -> Text {
  rest.eat_phrase("a taxon's name").prose(:unbracketed)
}

// Skips the 2000 of `*DATA BUFFER SIZE 2000`.
fn skip_count(edit text: Span) {
  var after = text
  after.skip_blanks_and_comments()
  _ = after.eat_while(digits)
  after.skip_blanks_and_comments()
  if after.peek() != ',' { text = after }
}

// `3,1` and `3-5,RN` count anywhere. A lone number and a closing slash are common in prose, so they
// only count where they would have been read: as an attribute, and as a state or a unit.
fn may_be_data(take word: Span, interrupted: Name?) -> Bool {
  if interrupted == Name.character_list and word.has_phrase_end() { return true }
  if word.eat_while(digits).is_empty() { return false }
  if interrupted == Name.item_descriptions and word.is_all_comments() { return true }
  if word.eat("-") { _ = word.eat_while(digits) }
  _ = word.eat_comments()
  word.eat(",") and not word.is_empty()
}

// Returns the parts that follow each `#` in the directives with this name.
pub fn entries(directives: [Directive], name: Name) -> List<Span> {
  var found = List<Span>()
  for directive in directives {
    if directive.name != name { continue }
    var rest = directive.body
    rest.skip_blanks_and_comments()
    while not rest.is_empty() {
      if not rest.eat("#") {
        fail rest.expected("'#' to begin an entry of *{name.phrase}")
      }

      found.push(rest.eat_until_mark('#'))
    }
  }

  found
}

// What follows the `#` of an item that's read. `lost_main` is the place of the last main item that
// a directive took in since the item before this one was read.
pub data Item { entry: Span, lost_main: Place? }

pub fn items(directives: [Directive]) -> List<Item> {
  var found = List<Item>(), lost_main: Place? = none
  for at, directive in directives {
    for entry in entries(directives[at..at + 1], :item_descriptions) {
      found.push(Item { entry, lost_main: lost_main.take() })
    }

    if directive.takes_in_items { lost_main = last_main_item(directive.body) else lost_main }
  }

  found
}

fn last_main_item(take rest: Span) -> Place? {
  var last: Place? = none
  loop {
    _ = rest.eat_until_mark('#')
    if not rest.eat("#") { return last }
    if rest.peek() != '+' { last = rest.place() }
  }
}

// Calls `eat_setting` at each word of the directives with this name, such as the `3-5,RN` of
// `*CHARACTER TYPES`. It has to eat the whole word.
pub fn each_setting(directives: [Directive], name: Name, eat_setting: fn(edit Span) fails Problem) {
  for directive in directives {
    if directive.name != name { continue }
    var rest = directive.body
    rest.skip_blanks_and_comments()
    while not rest.is_empty() {
      eat_setting(edit rest)
      if not rest.is_at_word_end() and rest.peek() != '<' { fail rest.expected("a space") }
      rest.skip_blanks_and_comments()
    }
  }
}

// Returns all that the directives with this name list, in numbers and ranges such as `1 4-6`.
pub fn numbers(directives: [Directive], name: Name, noun: Str, count: Int) -> Set<Int> {
  var found = Set<Int>()
  each_setting(directives, name, (edit rest) => found.extend(eat_numbers(edit rest, noun, count)))
  found
}

// Eats `3` or `3-5`, and returns all the numbers that it covers.
pub fn eat_numbers(edit rest: Span, noun: Str, count: Int) -> List<Int> {
  // It counts up by ones, from a number that was read to a number that was read, and misses
  // neither.
  claim if succeeds {
    result.size > 0 and every at in 1..result.size { result[at] == result[at - 1] + 1 }
  }

  claim if succeeds {
    (any Span.eat_number(_, _, _) returned first { first == result[0] })
      and (any Span.eat_number(_, _, _) returned last { last == result[result.size - 1] })
      and every Span.eat_number(_, _, _) returned number { result.has(number) }
  }

  first = rest.eat_number(noun, count)
  last = if rest.eat("-") { rest.eat_number(noun, count) } else { first }
  if last < first { fail rest.problem("the range {first}-{last} is backward") }
  List.filled_by(last - first + 1, offset => first + offset)
}
