// Divides a description into paragraphs.
import ./attributes { Attribute }
import ./characters { Character }
import ./directives { Directive }
import ./sentences

// The characters, divided into runs. Each run begins at one of `starts`, and lasts until the next.
type Runs { starts: List<Int> }

fn Runs.new(starts: [Int]) -> Runs { Runs { starts: starts.sorted() } }

// Where the character's run begins, or none if it comes before them all.
fn Runs.start_of(self, character: Int) -> Int? {
  @starts.get(@starts.partition_point(start => start <= character) - 1)
}

// Where the paragraphs begin, for every taxon.
pub type Plan { paragraphs: Runs }

pub fn read(all: [Directive], character_count: Size) -> Plan {
  breaks = directives.numbers(all, :new_paragraphs, "character", character_count)
  Plan { paragraphs: Runs.new(breaks.keys()) }
}

pub data Paragraph { attributes: [Attribute] }

// `shown` is in the characters' order.
pub fn Plan.divide(self, shown: [Attribute]) -> List<Paragraph> {
  from shown

  var found = List<Paragraph>(), start = 0
  while start < shown.size {
    end = @paragraph_end(shown, start)
    found.push(Paragraph { attributes: shown[start..end] })
    start = end
  }

  found
}

fn Plan.paragraph_end(self, shown: [Attribute], start: Size) -> Size {
  paragraph = @paragraphs.start_of(shown[start].character)
  var end = start + 1
  while end < shown.size and @paragraphs.start_of(shown[end].character) == paragraph { end += 1 }
  end
}

pub fn Paragraph.text(self, characters: [Character]) -> Text {
  sentences.paragraph(@attributes, characters)
}
