// Reads one attribute of a taxon, such as `4<when dry>,1-3/5<rarely>`.
import ./characters { Character }
import ./measures
import ./prose
import ./source { Place, Span }
import ./values { Joiner, Term, Value, fill_ranges, has_no_gaps, spells_out }

pub type Attribute {
  pub readonly character: Int,
  pub readonly place: Place,
  pub readonly comment: Text,  // The one before the comma, in parentheses.
  pub readonly terms: List<Term>,
  pub readonly is_assumed: Bool = false,  // The item doesn't code it itself.
}
  // No code can make an attribute with a range that isn't filled in.
  claim has_no_gaps(@terms)

pub fn Attribute.new(character: Int, place: Place, comment: Str, coded: [Term]) -> Attribute {
  claim spells_out(result.terms, coded)

  Attribute { character, place, comment, terms: fill_ranges(coded) }
}

// The same value, for an item that doesn't code it itself.
pub fn Attribute.as_assumed(self) -> Attribute {
  claim result.is_assumed and result.terms == @terms and result.comment == @comment

  Attribute { ..self, is_assumed: true }
}

// Whether its only value is `-`, with or without comments.
pub fn Attribute.is_lone_dash(self) -> Bool { @terms is [Term { value: :inapplicable, .. }] }

pub fn Attribute.is_commented(self) -> Bool {
  not @comment.is_empty() or @terms.any(term => not term.comment.is_empty())
}

pub fn eat(edit rest: Span, characters: [Character]) -> Attribute {
  claim if succeeds { not result.is_assumed and result.place == (old rest).place() }
  claim if succeeds {
    every eat_terms(_, _) returned coded { spells_out(result.terms, coded) }
  }

  place = rest.place()
  character = characters[rest.eat_number("character", characters.size) - 1]
  comments = rest.eat_comments()
  (comment, terms): (Text, List<Term>) = if rest.eat(",") {
    (prose.of(comments, :in_parentheses), eat_terms(edit rest, character))
  } else {
    term = bare_term(character, comments)
      else fail rest.expected("a value for character {character.number}")
    ("", [term])
  }

  if not rest.is_at_word_end() {
    fail rest.expected("a space after character {character.number}'s value")
  }

  Attribute.new(character.number, place, comment, terms)
}

// What a character's number stands for when just these comments follow it, if anything.
fn bare_term(character: Character, comments: Span) -> Term? {
  if character.kind is :text { return text_term(comments) }
  comment = prose.of(comments, :in_parentheses)
  if character.state_if_bare is some(state) { return Term { value: :state(state), comment } }
  if comment.is_empty() { none } else { Term { value: :unknown, comment } }
}

// The first comment that isn't blank is the text, and any others are remarks on it.
fn text_term(take comments: Span) -> Term? {
  while comments.eat_comment() is some(comment) {
    text = prose.of(comment, :unbracketed)
    if not text.is_empty() {
      return Term { value: :text(text), comment: prose.of(comments, :in_parentheses) }
    }
  }

  none
}

fn eat_terms(edit rest: Span, character: Character) -> List<Term> {
  var terms = List<Term>(), joiner = Joiner.alternative
  loop {
    // V, U and - are alternatives of their own, so they can't be joined by `&` or `-`.
    special = if joiner is :alternative { eat_special(edit rest) } else { none }
    value = special else eat_value(edit rest, character)
    terms.push(Term { joiner, value, comment: prose.of(rest.eat_comments(), :in_parentheses) })
    joiner = if rest.eat("/") {
      :alternative
    } else if special is none and rest.eat("&") {
      :together
    } else if value is :state(_) and rest.eat("-") {
      :range
    } else {
      return terms
    }
  }
}

fn eat_special(edit rest: Span) -> Value? {
  if rest.eat("V") { return :variable }
  if rest.eat("U") { return :unknown }
  is_minus_sign = rest.peek(1) is some('0'..='9' | '.')
  if not is_minus_sign and rest.eat("-") { return :inapplicable }
  none
}

fn eat_value(edit rest: Span, character: Character) -> Value {
  match character.kind {
    :multistate(_) => :state(character.eat_state(edit rest))
    :integer(_) => :measure(measures.eat(edit rest, is_whole: true))
    :real(_) => :measure(measures.eat(edit rest, is_whole: false))
    :text => fail rest.expected("text in angle brackets, as in {character.number}<text>")
  }
}
