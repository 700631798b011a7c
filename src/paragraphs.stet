// Divides a description into paragraphs, and puts the headings in front of them.
import ./attributes { Attribute }
import ./characters { Character }
import ./directives { Directive }
import ./sentences
import ./source { Span }

// The characters, divided into runs. Each run begins at one of `starts`, and lasts until the next.
type Runs { starts: List<Int> }

fn Runs.new(starts: [Int]) -> Runs { Runs { starts: starts.sorted() } }

// Where the character's run begins, or none if it comes before them all.
fn Runs.start_of(self, character: Int) -> Int? {
  @starts.get(@starts.partition_point(start => start <= character) - 1)
}

// Where the paragraphs and headings go, for every taxon. A section is what one heading covers.
pub type Plan { headings: Map<Int, Text>, sections: Runs, paragraphs: Runs }

fn Plan.new(take headings: Map<Int, Text>, breaks: Set<Int>) -> Plan {
  headed = headings.keys()
  Plan { headings, sections: Runs.new(headed), paragraphs: Runs.new(headed + breaks.keys()) }
}

pub fn read(all: [Directive], character_count: Size) -> Plan {
  var headings = Map<Int, Text>()
  for entry in directives.entries(all, :item_subheadings) {
    (character, heading) = read_heading(entry, character_count)
    headings[character] = heading
  }

  Plan.new(headings, directives.numbers(all, :new_paragraphs, "character", character_count))
}

// Reads `3. Leaves/`, and returns the character and the heading as it's printed.
fn read_heading(take rest: Span, character_count: Size) -> (Int, Text) {
  rest.skip_blanks()
  character = rest.eat_number("character", character_count)
  rest.expect_mark(".")
  phrase = rest.eat_phrase("a heading")
  words = phrase.prose(:omitted)
  if words.is_empty() {
    fail phrase.problem("character {character}'s heading has no words")
  }

  rest.skip_blanks_and_comments()
  if not rest.is_empty() { fail rest.expected("nothing more after a heading") }
  (character, if words.bytes.last() is some('.' | ':' | '!' | '?') { words } else { "{words}." })
}

// `heading` is the character whose heading goes in front.
pub data Paragraph { heading: Int?, attributes: [Attribute] }

// `shown` is in the characters' order.
pub fn Plan.divide(self, shown: [Attribute]) -> List<Paragraph> {
  from shown

  var found = List<Paragraph>(), start = 0
  while start < shown.size {
    end = @paragraph_end(shown, start)
    found.push(Paragraph { heading: @heading_before(shown, start), attributes: shown[start..end] })
    start = end
  }

  found
}

fn Plan.paragraph_end(self, shown: [Attribute], start: Size) -> Size {
  paragraph = @paragraphs.start_of(shown[start].character)
  var end = start + 1
  while end < shown.size and @paragraphs.start_of(shown[end].character) == paragraph { end += 1 }
  end
}

// A heading goes before the first value of its section.
fn Plan.heading_before(self, shown: [Attribute], at: Size) -> Int? {
  section = @sections.start_of(shown[at].character)
  if at > 0 and @sections.start_of(shown[at - 1].character) == section { none } else { section }
}

pub fn Plan.text(self, paragraph: Paragraph, characters: [Character]) -> Text {
  body = sentences.paragraph(paragraph.attributes, characters)
  character = paragraph.heading else return body
  heading = @headings.get(character) else panic("a section begins at a heading")
  "{heading} {body}"
}
