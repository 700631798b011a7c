// The items: each taxon's name, and the values that are known for it.
import ./attributes { Attribute }
import ./characters { Character }
import ./source { Place, Problem, Span }
import ./values { Term }

pub data Taxon {
  name: Text,
  is_variant: Bool,
  attributes: Map<Int, Attribute>,  // By their characters' numbers.
}

// Reads what follows an item's `#`. A variant, which begins with `#+`, only codes how it differs
// from `main`, the last item that wasn't a variant.
pub fn read(take rest: Span, characters: [Character], main: Taxon?) -> Taxon {
  place = rest.place()
  is_variant = rest.eat("+")

  // A comment in a name is its author, and parentheses would change what that means.
  name = rest.eat_phrase("a taxon's name").prose(:unbracketed)
  if name.is_empty() { fail Problem { place, message: "this taxon has no name" } }

  var taxon = Taxon { name, is_variant, attributes: Map() }
  if is_variant and main is none {
    fail Problem { place, message: "the variant {name} has to follow a main item" }
  }

  taxon.eat_attributes(edit rest, characters)
  if is_variant and main is some(base) { taxon.inherit(base) }
  taxon.assume_implicit_values(characters, place)
  taxon
}

fn Taxon.eat_attributes(edit self, edit rest: Span, characters: [Character]) {
  rest.skip_blanks()
  while not rest.is_empty() {
    attribute = attributes.eat(edit rest, characters)
    if @attributes.has(attribute.character) {
      message = "character {attribute.character} is coded twice for {@name}"
      fail Problem { place: attribute.place, message }
    }

    @attributes[attribute.character] = attribute
    rest.skip_blanks()
  }
}

fn Taxon.inherit(edit self, main: Taxon) {
  for number, attribute in main.attributes {
    if not @attributes.has(number) {
      @attributes[number] = Attribute { ..attribute, is_assumed: true }
    }
  }
}

fn Taxon.assume_implicit_values(edit self, characters: [Character], place: Place) {
  for character in characters {
    if character.state_if_missing is some(state) and not @attributes.has(character.number) {
      @attributes[character.number] = Attribute {
        character: character.number,
        place,
        comment: "",
        terms: [Term { value: :state(state) }],
        is_assumed: true,
      }
    }
  }
}
