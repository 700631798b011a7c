// The items: each taxon's name, and the values that are known for it.
import ./attributes { Attribute }
import ./characters { Character }
import ./prose
import ./source { Place, Problem, Span }
import ./values { Term, is_only_dash }

// What follows the `#` of an item that's read. `lost_main` is the place of the last main item that
// a directive took in since the item before this one was read.
pub data Item { entry: Span, lost_main: Place? }

pub type Taxon {
  pub readonly name: Text,
  pub readonly is_variant: Bool,
  pub readonly attributes: Map<Int, Attribute>,
}
  // Each attribute is under its own character's number, so no character has two.
  claim every number, attribute in @attributes { attribute.character == number }

spec fn keeps_all(now: Taxon, before: Taxon) -> Bool {
  every number, attribute in before.attributes { now.attributes.get(number) == attribute }
}

// Reads what follows an item's `#`. A variant, which begins with `#+`, only codes how it differs
// from `main`, the last item that wasn't a variant.
pub fn read(item: Item, characters: [Character], main: Taxon?) -> Taxon {
  // Every attribute that's read is kept as it is, and any other is marked as assumed.
  claim if succeeds {
    every attributes.eat(_, _) returned coded { result.attributes.get(coded.character) == coded }
  }

  claim if succeeds {
    every _, attribute in result.attributes {
      attribute.is_assumed or any attributes.eat(_, _) returned coded { coded == attribute }
    }
  }

  var rest = item.entry
  place = rest.place()
  is_variant = rest.eat("+")
  name = eat_taxon_name(edit rest)
  if name.is_empty() { fail Problem { place, message: "this taxon has no name" } }

  var taxon = Taxon { name, is_variant, attributes: Map() }
  if is_variant and item.lost_main is some(lost) {
    message = "the variant {name} has no main item, since the one at {lost.file}:{lost.line} "
      + "is part of a directive that isn't read"
    fail Problem { place, message }
  }

  if is_variant and main is none {
    fail Problem { place, message: "the variant {name} has to follow a main item" }
  }

  taxon.eat_attributes(edit rest, characters)
  if is_variant and main is some(base) { taxon.inherit(base) }
  taxon.assume_implicit_values(characters, place)
  taxon
}

// A comment in a name is its author, and parentheses would change what that means.
pub fn eat_taxon_name(edit rest: Span) -> Text {
  prose.of(rest.eat_phrase("a taxon's name"), :unbracketed)
}

fn Taxon.eat_attributes(edit self, edit rest: Span, characters: [Character]) {
  claim if succeeds {
    every attributes.eat(_, _) returned coded { @attributes.get(coded.character) == coded }
  }

  rest.skip_blanks()
  while not rest.is_empty() {
    attribute = attributes.eat(edit rest, characters)
    if @attributes.has(attribute.character) {
      message = "character {attribute.character} is coded twice for {@name}"
      fail Problem { place: attribute.place, message }
    }

    @attributes[attribute.character] = attribute
    rest.skip_blanks()
  }
}

// Leaves what a main item's variants inherit. A lone `-` for a character that's ruled out only
// repeats the rule, which may not apply to them.
pub fn Taxon.drop_ruled_out_dashes(edit self, omitted: Map<Int, Int>) {
  claim keeps_all(old self, self)
  claim every number, attribute in old @attributes {
    @attributes.has(number) == not (is_only_dash(attribute.terms) and omitted.has(number))
  }

  @attributes.retain((number, attribute) => not (omitted.has(number) and attribute.is_lone_dash()))
}

fn Taxon.inherit(edit self, main: Taxon) {
  claim keeps_all(self, old self)
  claim every number: Int {
    if not (old @attributes).has(number) {
      @attributes.get(number)
        == main.attributes.get(number).map(attribute => attribute.as_assumed())
    }
  }

  for number, attribute in main.attributes {
    if not @attributes.has(number) { @attributes[number] = attribute.as_assumed() }
  }
}

fn Taxon.assume_implicit_values(edit self, characters: [Character], place: Place) {
  claim keeps_all(self, old self)
  claim every character in characters {
    if character.state_if_missing is not none { @attributes.has(character.number) }
  }

  claim every number, attribute in @attributes {
    (old @attributes).has(number)
      or (attribute.is_assumed and any character in characters {
        character.number == number
          and character.state_if_missing is some(state)
          and attribute.terms == [Term { value: :state(state) }]
      })
  }

  for character in characters {
    if character.state_if_missing is some(state) and not @attributes.has(character.number) {
      implicit = Attribute.new(character.number, place, "", [Term { value: :state(state) }])
      @attributes[character.number] = implicit.as_assumed()
    }
  }
}
