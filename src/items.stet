// The items: each taxon's name, and the values that are coded for it.
import ./attributes { Attribute }
import ./characters { Character }
import ./source { Span }
import ./values { Term }

pub data Taxon { name: Text, attributes: Map<Int, Attribute> }  // By their characters' numbers.

// Reads what follows an item's `#`.
pub fn read(take rest: Span, characters: [Character]) -> Taxon {
  place = rest.place()

  // A comment in a name is its author, and parentheses would change what that means.
  name = rest.eat_phrase("a taxon's name").prose(:unbracketed)
  if name.is_empty() { fail rest.problem("this taxon has no name") }

  var known = Map<Int, Attribute>()
  rest.skip_blanks()
  while not rest.is_empty() {
    attribute = attributes.eat(edit rest, characters)
    if known.has(attribute.character) {
      fail rest.problem("character {attribute.character} is coded twice for {name}")
    }

    known[attribute.character] = attribute
    rest.skip_blanks()
  }

  for character in characters {
    if character.state_if_missing is some(state) and not known.has(character.number) {
      known[character.number] = Attribute {
        character: character.number,
        place,
        comment: "",
        terms: [Term { value: :state(state) }],
        is_assumed: true,
      }
    }
  }

  Taxon { name, attributes: known }
}
