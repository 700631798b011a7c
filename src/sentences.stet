// Puts attributes into words.
import unicode
import ./attributes { Attribute }
import ./characters { Character, Kind }
import ./draft { Draft, says }
import ./values { Term, Value }

// What a description has to say of a value.
spec fn value_phrases(kind: Kind, value: Value) -> [Text] {
  match (value, kind) {
    (:state(state), :multistate(states)) if 1 <= state <= states.size => [states[state - 1]]
    (:measure(measure), :integer(units) | :real(units)) => measure.written() + [units]
    (:state(_) | :measure(_), _) => []
    (:text(text), _) => [text]
    (:variable, _) => ["variable"]
    (:unknown, _) => ["unknown"]
    (:inapplicable, _) => ["not applicable"]
  }
}

spec fn term_phrases(kind: Kind, terms: [Term]) -> [Text] {
  terms.flat_map(term => value_phrases(kind, term.value) + [term.comment])
}

pub spec fn phrases_of(attribute: Attribute, characters: [Character]) -> [Text] {
  character = characters.get(attribute.character - 1) else return []
  [attribute.comment] + term_phrases(character.kind, attribute.terms)
}

// Neighbors with the same subject share a sentence, as in "Leaves ovate; 2–5 cm long."
pub fn paragraph(shown: [Attribute], characters: [Character]) -> Text {
  // It has every state, number, unit and comment of every attribute, in order.
  claim says(result, shown.flat_map(attribute => phrases_of(attribute, characters)))

  var out = Draft(), previous_subject = ""
  for at, attribute in shown {
    invariant out.said == shown[..at].flat_map(done => phrases_of(done, characters))

    character = characters[attribute.character - 1]
    subject = subject_of(character, attribute)
    if subject == previous_subject {
      out.add(";")
    } else if at == 0 {
      out.add(capitalized(subject))
    } else {
      end_sentence(edit out)
      out.add(" {capitalized(subject)}")
    }

    write_predicate(edit out, character.kind, attribute)
    previous_subject = subject
  }

  if not shown.is_empty() { end_sentence(edit out) }
  out.text
}

// A feature's comments are left out where the value speaks for itself. "Petals red" does, but
// "Petals unknown" wouldn't. A number needs more than a bare unit, as "cm long" has and "cm"
// hasn't.
fn subject_of(character: Character, attribute: Attribute) -> Text {
  if character.feature.is_empty() or character.kind is :text { return "{character.full_feature}:" }
  is_plain = attribute.terms.all(term => term.value is :state(_) | :measure(_))
  is_bare_number = character.kind is :integer(units) | :real(units) and not units.has(' ')
  if is_plain and not is_bare_number { character.feature } else { character.full_feature }
}

fn write_predicate(edit out: Draft, kind: Kind, attribute: Attribute) {
  claim out.said == old out.said + [attribute.comment] + term_phrases(kind, attribute.terms)

  write_words(edit out, attribute.comment)
  for at, term in attribute.terms {
    if at > 0 {
      out.add(match term.joiner {
        // The comma keeps "red and white, or blue" from being read two ways.
        :alternative => if attribute.terms.size > 2 { ", or" } else { " or" }
        :together => " and"
        :range => " to"
      })
    }

    write_value(edit out, kind, term.value)
    write_words(edit out, term.comment)
  }
}

fn write_value(edit out: Draft, kind: Kind, value: Value) {
  claim out.said == old out.said + value_phrases(kind, value)

  match (value, kind) {
    (:state(state), :multistate(states)) => write_words(edit out, states[state - 1])
    (:measure(measure), :integer(units) | :real(units)) => {
      out.add(" ")
      measure.write(edit out)
      write_words(edit out, units)
    }
    (:state(_) | :measure(_), _) => panic("a value is read by its character's kind")
    (:text(text), _) => write_words(edit out, text)
    (:variable, _) => write_words(edit out, "variable")
    (:unknown, _) => write_words(edit out, "unknown")
    (:inapplicable, _) => write_words(edit out, "not applicable")
  }
}

fn write_words(edit out: Draft, words: Text) {
  if not words.is_empty() { out.add(" ") }
  out.say(words)
}

// A symbol keeps its case, since a capital would make it another symbol.
fn capitalized(text: Str) -> Text {
  var rest = text
  first = rest.next_char() else return ""
  rest_of_word = rest.cut(' ').0.char_list()
  capital = unicode.title_char(first)
  is_symbol =
    is_lone_greek(capital, rest_of_word) or has_inner_capital(rest_of_word) or is_set_off(text)
  if is_symbol { text } else { "{capital}{rest}" }
}

// As in "β-carotene", where a capital beta would be read as a B. It goes by the first letter's
// capital, so that the micro sign of "µm" counts as Greek.
fn is_lone_greek(capital: Char, rest_of_word: [Char]) -> Bool {
  is_greek(capital) and not rest_of_word.any(is_greek)
}

fn is_greek(c: Char) -> Bool { unicode.script(c) is :greek }

// As in "pH" or "mRNA".
fn has_inner_capital(rest_of_word: [Char]) -> Bool { rest_of_word.any(c => unicode.is_upper(c)) }

// What shows that the letter before it is a symbol. The second and third are typeset hyphens.
const after_symbol = ["-", "\u{2010}", "\u{2011}", ",", "/", "=", " ="]

// Whether the first letter, with any accents, stands by itself as in "n-alkanes" or "n =".
fn is_set_off(text: Str) -> Bool {
  rest = text[unicode.first_graphemes(text, 1).size..]
  after_symbol.any(punctuation => rest.starts_with(punctuation))
}

fn end_sentence(edit out: Draft) {
  if out.text.bytes.last() is not some('.' | '!' | '?') { out.add(".") }
}
