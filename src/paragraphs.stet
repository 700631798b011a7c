// Divides a description into paragraphs, and puts the headings in front of them.
import ./applicability { is_in_order }
import ./attributes { Attribute }
import ./characters { Character }
import ./directives { Directive, entries_of }
import ./prose
import ./sentences
import ./settings
import ./source { Span }

// The characters, divided into runs. Each run begins at one of `starts`, and lasts until the next.
type Runs { starts: List<Int> }
  claim @starts.is_sorted()

fn Runs.new(starts: [Int]) -> Runs { Runs { starts: starts.sorted() } }

// Where the character's run begins, or none if it comes before them all.
fn Runs.start_of(self, character: Int) -> Int? {
  claim if result is some(start) { @starts.has(start) and start <= character }
  claim every other in @starts {
    if other <= character { result is some(start) and other <= start }
  }

  @starts.get(@starts.partition_point(start => start <= character) - 1)
}

// Where the paragraphs and headings go, for every taxon. A section is what one heading covers.
pub type Plan { headings: Map<Int, Text>, sections: Runs, paragraphs: Runs }
  claim every character: Int { @sections.starts.has(character) == @headings.has(character) }
  claim every character in @sections.starts { @paragraphs.starts.has(character) }

// A heading covers the characters from its own to just before the next heading's.
spec fn Plan.covers(self, heading: Int, character: Int) -> Bool {
  @headings.has(heading)
    and heading <= character
    and every other, _ in @headings { not (heading < other <= character) }
}

// How many times a heading has to be printed with these values.
spec fn Plan.times_due(self, heading: Int, shown: [Attribute]) -> Int {
  if any attribute in shown { @covers(heading, attribute.character) } { 1 } else { 0 }
}

// Whether a paragraph begins after one of these characters, and no later than the other.
spec fn Plan.separates(self, a: Attribute, b: Attribute) -> Bool {
  any start in @paragraphs.starts { (start <= a.character) != (start <= b.character) }
}

fn Plan.new(take headings: Map<Int, Text>, breaks: Set<Int>) -> Plan {
  claim result.headings == old headings
  claim every character: Int {
    result.paragraphs.starts.has(character)
      == (result.headings.has(character) or breaks.has(character))
  }

  headed = headings.keys()
  Plan { headings, sections: Runs.new(headed), paragraphs: Runs.new(headed + breaks.keys()) }
}

pub fn read(directives: [Directive], character_count: Size) -> Plan {
  var headings = Map<Int, Text>()
  for entry in entries_of(directives, :item_subheadings) {
    (character, heading) = read_heading(entry, character_count)
    headings[character] = heading
  }

  Plan.new(headings, settings.numbers(directives, :new_paragraphs, "character", character_count))
}

// Reads `3. Leaves/`, and returns the character and the heading as it's printed.
fn read_heading(take rest: Span, character_count: Size) -> (Int, Text) {
  rest.skip_blanks()
  character = rest.eat_number("character", character_count)
  rest.expect_punctuation(".")
  phrase = rest.eat_phrase("a heading")
  words = prose.of(phrase, :omitted)
  if words.is_empty() {
    fail phrase.problem("character {character}'s heading has no words")
  }

  rest.skip_blanks_and_comments()
  if not rest.is_empty() { fail rest.expected("nothing more after a heading") }
  (character, if words.bytes.last() is some('.' | ':' | '!' | '?') { words } else { "{words}." })
}

// `heading` is the character whose heading goes in front.
pub data Paragraph { heading: Int?, attributes: [Attribute] }

// `shown` is in the characters' order.
pub fn Plan.divide(self, shown: [Attribute]) -> List<Paragraph> {
  from shown

  // No value is lost, repeated or reordered, and no paragraph is empty.
  claim result.flat_map(paragraph => paragraph.attributes) == shown
  claim every paragraph in result { paragraph.attributes.size > 0 }

  // The values are parted just where a paragraph begins.
  claim every paragraph in result {
    every attribute in paragraph.attributes { not @separates(paragraph.attributes[0], attribute) }
  }

  claim every at in 1..result.size {
    result[at - 1].attributes.first() is some(earlier)
      and result[at].attributes.first() is some(later)
      and @separates(earlier, later)
  }

  // A heading comes exactly once if a character that it covers is described, and otherwise never.
  claim if is_in_order(shown) {
    every heading: Int {
      result.count(paragraph => paragraph.heading == heading) == @times_due(heading, shown)
    }
  }

  // No heading stands in front of a value that belongs under another.
  claim every paragraph in result {
    if paragraph.heading is some(heading) {
      every attribute in paragraph.attributes { @covers(heading, attribute.character) }
    }
  }

  var found = List<Paragraph>(), start = 0
  while start < shown.size {
    invariant 0 <= start <= shown.size
    invariant found.flat_map(paragraph => paragraph.attributes) == shown[..start]
    invariant if is_in_order(shown) {
      every heading: Int {
        found.count(paragraph => paragraph.heading == heading)
          == @times_due(heading, shown[..start])
      }
    }

    invariant if start < shown.size and found.last() is some(previous) {
      previous.attributes.first() is some(first) and @separates(first, shown[start])
    }

    end = @paragraph_end(shown, start)
    found.push(Paragraph { heading: @heading_before(shown, start), attributes: shown[start..end] })
    start = end
  }

  found
}

fn Plan.paragraph_end(self, shown: [Attribute], start: Size) -> Size {
  require start < shown.size

  claim start < result <= shown.size
  claim every at in start..result { not @separates(shown[start], shown[at]) }
  claim result == shown.size or @separates(shown[start], shown[result])

  paragraph = @paragraphs.start_of(shown[start].character)
  var end = start + 1
  while end < shown.size and @paragraphs.start_of(shown[end].character) == paragraph { end += 1 }
  end
}

// A heading goes before the first value of its section.
fn Plan.heading_before(self, shown: [Attribute], at: Size) -> Int? {
  require at < shown.size

  claim every heading: Int {
    (result == heading)
      == (@covers(heading, shown[at].character)
        and not (at > 0 and @covers(heading, shown[at - 1].character)))
  }

  section = @sections.start_of(shown[at].character)
  if at > 0 and @sections.start_of(shown[at - 1].character) == section { none } else { section }
}

pub fn Plan.text(self, paragraph: Paragraph, characters: [Character]) -> Text {
  spec words = sentences.paragraph(paragraph.attributes, characters)
  claim match paragraph.heading {
    none => result == words
    some(number) => @headings.get(number) is some(title) and result == "{title} {words}"
  }

  body = sentences.paragraph(paragraph.attributes, characters)
  character = paragraph.heading else return body
  heading = @headings.get(character) else panic("a section begins at a heading")
  "{heading} {body}"
}
