// Puts attributes into words.
import unicode
import ./attributes { Attribute }
import ./characters { Character, Kind }
import ./values { Term, Value }

// Neighbors with the same subject share a sentence, as in "Leaves ovate; 2–5 cm long."
pub fn paragraph(shown: [Attribute], characters: [Character]) -> Text {
  var sentences = List<Text>(), previous_subject = ""
  for attribute in shown {
    character = characters[attribute.character - 1]
    subject = subject_of(character, attribute)
    predicate = predicate_of(character.kind, attribute)
    if subject == previous_subject {
      sentences[sentences.size - 1].add("; {predicate}")
    } else {
      sentences.push("{capitalized(subject)} {predicate}")
    }

    previous_subject = subject
  }

  sentences.map(sentence => with_period(sentence)).join(" ")
}

// A feature's comments are left out where the value speaks for itself. "Petals red" does, but
// "Petals unknown" wouldn't. A number needs more than a bare unit, as "cm long" has and "cm"
// hasn't.
fn subject_of(character: Character, attribute: Attribute) -> Text {
  if character.feature.is_empty() or character.kind is :text { return "{character.full_feature}:" }
  is_plain = attribute.terms.all(term => term.value is :state(_) | :measure(_))
  is_bare_number = character.kind is :integer(units) | :real(units) and not units.has(' ')
  if is_plain and not is_bare_number { character.feature } else { character.full_feature }
}

fn predicate_of(kind: Kind, attribute: Attribute) -> Text {
  var words = attribute.comment
  for at, term in attribute.terms {
    if at > 0 {
      words.add(match term.joiner {
        // The comma keeps "red and white, or blue" from being read two ways.
        :alternative => if attribute.terms.size > 2 { ", or" } else { " or" }
        :together => " and"
        :range => " to"
      })
    }

    add_words(edit words, value_words(kind, term.value))
    add_words(edit words, term.comment)
  }

  words
}

fn value_words(kind: Kind, value: Value) -> Text {
  match (value, kind) {
    (:state(state), :multistate(states)) => states[state - 1]
    (:measure(measure), :integer(units) | :real(units)) => "{measure.text()} {units}".trim_end()
    (:state(_) | :measure(_), _) => panic("a value is read by its character's kind")
    (:variable, _) => "variable"
    (:unknown, _) => "unknown"
    (:inapplicable, _) => "not applicable"
  }
}

fn add_words(edit text: Text, words: Str) {
  if not text.is_empty() and not words.is_empty() { text.add(" ") }
  text.add(words)
}

// A word such as "pH" or "mRNA" stays as it is.
fn capitalized(text: Str) -> Text {
  var rest = text
  first = rest.next_char() else return ""
  if rest.cut(' ').0.char_list().any(c => unicode.is_upper(c)) { return text }
  "{unicode.title_char(first)}{rest}"
}

fn with_period(sentence: Str) -> Text {
  if sentence.bytes.last() is some('.' | '!' | '?') { sentence } else { "{sentence}." }
}
