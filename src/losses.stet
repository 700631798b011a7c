// Accounts for the data that's lost in an ignored or skipped directive. Like any other, such a
// directive runs to the next `*`, and so takes in any attributes and taxa that follow it.
import ./byte_sets { digits }
import ./directives { Directive, Position }
import ./items { eat_taxon_name }
import ./prose
import ./source { Place, Problem, Span }

pub data Loss {
  warnings: List<Problem> = [],
  main_item: Place? = none,  // The last item that it takes in, other than a variant.
}

// Each word before the first `#` gets a warning if it may be data. Then every taxon gets one if the
// directive is among the items, and otherwise just that `#` does.
pub fn of(directive: Directive) -> Loss {
  var loss = Loss {}, rest = directive.body
  if directive.is_read() { return loss }
  match directive.name {
    none => loss.warnings.push(rest.problem("*{directive.phrase} isn't supported, so it's skipped"))
    some(:comment | :show) => {}
    else => skip_count(edit rest)
  }

  // Away from the items, what follows a skipped directive is taken to be its own.
  is_among_items = directive.position is :among_items
  if directive.name is none and not is_among_items { return loss }

  why = "is part of a *{directive.phrase}, so it isn't read"
  loss.add_words(rest.eat_until_leading('#'), directive.position, why)
  if is_among_items {
    while rest.eat("#") { loss.add_item(rest.eat_until_leading('#'), why) }
  } else if not rest.is_empty() {
    loss.warnings.push(rest.problem("this '#' {why}"))
  }

  loss
}

// Skips the 2000 of `*DATA BUFFER SIZE 2000`.
fn skip_count(edit text: Span) {
  var after = text
  after.skip_blanks_and_comments()
  _ = after.eat_while(digits)
  after.skip_blanks_and_comments()
  if after.peek() != ',' { text = after }
}

fn Loss.add_words(edit self, take rest: Span, position: Position, why: Str) {
  rest.skip_blanks_and_comments()
  while not rest.is_empty() {
    word = rest.eat_word()
    if may_be_data(word, position) {
      @warnings.push(word.problem("'{prose.of(word, :in_parentheses)}' {why}"))
    }

    rest.skip_blanks_and_comments()
  }
}

// `3,1` and `3-5,RN` count anywhere. A lone number and a closing slash are common in prose, so they
// only count where they would have been read: as an attribute, and as a state or a unit.
fn may_be_data(take word: Span, position: Position) -> Bool {
  if position is :after_character_list and word.has_phrase_end() { return true }
  if word.eat_while(digits).is_empty() { return false }
  if position is :among_items and word.is_all_comments() { return true }
  if word.eat("-") { _ = word.eat_while(digits) }
  _ = word.eat_comments()
  word.eat(",") and not word.is_empty()
}

// `rest` is what follows the item's `#`. The warning names its taxon, if a name can be made out.
fn Loss.add_item(edit self, take rest: Span, why: Str) {
  place = rest.place()
  if not rest.eat("+") { @main_item = place }
  name = eat_taxon_name(edit rest) catch _ { "" }
  message = if name.is_empty() { "this '#' {why}" } else { "the taxon {name} {why}" }
  @warnings.push(Problem { place, message })
}
