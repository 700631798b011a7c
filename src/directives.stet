// Splits a file into its directives, such as `*CHARACTER LIST` and the data that follows it.
import ./byte_sets { capitals }
import ./source { Source, Span }

// An ignored directive is accepted, but has no bearing on a description.
pub table Name             | phrase: Str                    | is_ignored: Bool {
  character_list           | "CHARACTER LIST"               | false
  character_types          | "CHARACTER TYPES"              | false
  number_of_characters     | "NUMBER OF CHARACTERS"         | false
  numbers_of_states        | "NUMBERS OF STATES"            | false
  implicit_values          | "IMPLICIT VALUES"              | false
  dependent_characters     | "DEPENDENT CHARACTERS"         | false
  inapplicable_characters  | "INAPPLICABLE CHARACTERS"      | false
  applicable_characters    | "APPLICABLE CHARACTERS"        | false
  item_descriptions        | "ITEM DESCRIPTIONS"            | false
  item_subheadings         | "ITEM SUBHEADINGS"             | false
  new_paragraphs           | "NEW PARAGRAPHS AT CHARACTERS" | false
  include_characters       | "INCLUDE CHARACTERS"           | false
  exclude_characters       | "EXCLUDE CHARACTERS"           | false
  include_items            | "INCLUDE ITEMS"                | false
  exclude_items            | "EXCLUDE ITEMS"                | false
  comment                  | "COMMENT"                      | true
  show                     | "SHOW"                         | true
  data_buffer_size         | "DATA BUFFER SIZE"             | true
  maximum_number_of_items  | "MAXIMUM NUMBER OF ITEMS"      | true
  maximum_number_of_states | "MAXIMUM NUMBER OF STATES"     | true
}

// Where a directive stands in its file, which says what data it may have interrupted.
pub type Position = after_character_list | among_items | elsewhere

pub data Directive {
  name: Name?,   // None if it isn't supported, and so is skipped.
  phrase: Text,  // How a message names it.
  body: Span,
  position: Position,
}

// Whether it's neither ignored nor skipped.
pub fn Directive.is_read(self) -> Bool { @name is some(name) and not name.is_ignored }

// Where the next directive stands. Only a character list ends the items.
fn Directive.next_position(self) -> Position {
  match @name {
    some(:character_list) => :after_character_list
    some(:item_descriptions) => :among_items
    else => if @is_read() and @position is :after_character_list { :elsewhere } else { @position }
  }
}

pub fn read(source: Source) -> List<Directive> {
  var rest = source.span(), directives = List<Directive>()
  rest.skip_blanks_and_comments()
  while not rest.is_empty() {
    if not rest.eat("*") { fail rest.expected("a directive such as *CHARACTER LIST") }
    position = directives.last()?.next_position() else :elsewhere
    directives.push(read_directive(rest.eat_until_leading('*'), position))
  }

  directives
}

// Reads what follows a `*`.
fn read_directive(take rest: Span, position: Position) -> Directive {
  for name in Name.all {
    if after_phrase(rest, name.phrase) is some(body) {
      return Directive { name, phrase: name.phrase, body, position }
    }
  }

  phrase = eat_unsupported_name(edit rest)
  Directive { name: none, phrase, body: rest, position }
}

// As in DELTA, only the first three letters of each word count.
fn after_phrase(take rest: Span, phrase: Str) -> Span? {
  for word in phrase.words() {
    rest.skip_blanks()
    if rest.eat_while(capitals).first_bytes(3) != word.first_bytes(3) { return none }
  }

  rest
}

fn eat_unsupported_name(edit body: Span) -> Text {
  name_bytes = ascii_set_where(c => c is 'A'..='Z' | ' ')
  start = body
  var name = body.eat_while(name_bytes)

  // The capital that begins a word such as "Grass" isn't part of the name.
  if body.peek() is some(next) and (next.is_letter() or next >= 0x80) {
    name.truncate(name.bytes.find_last(' ') else 0)
  }

  if name.is_blank() {
    fail start.expected("a directive's name in capitals after '*'")
  }

  name.trim()
}

// Returns the parts that follow each `#` in the directives with this name.
pub fn entries_of(directives: [Directive], name: Name) -> List<Span> {
  var found = List<Span>()
  for directive in directives {
    if directive.name == name { found.append(directive.entries()) }
  }

  found
}

pub fn Directive.entries(self) -> List<Span> {
  var rest = @body, found = List<Span>()
  rest.skip_blanks_and_comments()
  while rest.eat("#") { found.push(rest.eat_until_leading('#')) }

  if not rest.is_empty() { fail rest.expected("'#' to begin an entry of *{@phrase}") }
  found
}
