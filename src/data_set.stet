// Puts together what the directives of all the files say. They may be in any order, and in any
// file.
import ./applicability { Rule }
import ./characters { Character }
import ./choices { Choice }
import ./dependencies
import ./directives { Directive }
import ./items { Item, Taxon }
import ./losses
import ./paragraphs { Plan }
import ./source { Place, Problem, Source }

pub data DataSet {
  characters: List<Character>,
  rules: List<Rule>,
  plan: Plan,
  items: List<Item>,  // `each_taxon` reads them one at a time, so the taxa are never all in memory.
  chosen_characters: Choice,
  chosen_items: Choice,
}

// An error that comes with the warnings so far, since a taxon that's lost may be its cause. It has
// no place if it's about something that no file has.
pub data Refusal { place: Place?, message: Text, warnings: List<Problem> }

// The directives of all the files. For each, `lost_mains` has the last main item that it took in.
pub type Outline { directives: List<Directive>, lost_mains: List<Place?> }

// Splits the files into their directives, and warns of what may be lost in them.
pub fn outline_of(sources: [Source], edit warnings: List<Problem>) -> Outline {
  var outline = Outline { directives: [], lost_mains: [] }
  for source in sources {
    warnings.append(source.bracket_warnings())
    for directive in take directives.read(source) {
      loss = losses.of(directive)
      warnings.append(loss.warnings)
      outline.lost_mains.push(loss.main_item)
      outline.directives.push(directive)
    }
  }

  outline
}

pub fn read(outline: Outline, warnings: [Problem]) -> DataSet {
  from outline

  if directives.entries_of(outline.directives, :character_list).is_empty() {
    message = "no file has a *CHARACTER LIST with a character in it"
    fail Refusal { place: none, message, warnings: [] }
  }

  character_list = characters.read(outline.directives)
  rules = dependencies.read(outline.directives, character_list)
  plan = paragraphs.read(outline.directives, character_list.size)
  chosen_characters = choices.read_characters(outline.directives, character_list.size)
  all_items = outline.items()
  chosen_items = choices.read_items(outline.directives, all_items.size) catch problem {
    fail Refusal { place: problem.place, message: problem.message, warnings }
  }

  if all_items.is_empty() {
    message = "no file has *ITEM DESCRIPTIONS with a taxon in them"
    fail Refusal { place: none, message, warnings }
  }

  DataSet {
    characters: character_list,
    rules,
    plan,
    items: all_items,
    chosen_characters,
    chosen_items,
  }
}

fn Outline.items(self) -> List<Item> {
  var found = List<Item>(), lost_main: Place? = none
  for at, directive in @directives {
    if @lost_mains[at] is some(place) { lost_main = place }
    if directive.name is not some(:item_descriptions) { continue }
    for entry in directive.entries() { found.push(Item { entry, lost_main: lost_main.take() }) }
  }

  found
}

// Reads every item, chosen or not, and lets each variant inherit from its main item. `visit` gets
// the item's number, its taxon, and each character that's ruled out for it, with a controller.
pub fn DataSet.each_taxon(self, visit: fn(Int, Taxon, Map<Int, Int>)) {
  var main_taxon: Taxon? = none
  for index, item in @items {
    var taxon = items.read(item, @characters, main_taxon)
    omitted = applicability.ruled_out(@rules, taxon.attributes)
    visit(index + 1, taxon, omitted)
    if not taxon.is_variant {
      taxon.drop_ruled_out_dashes(omitted)
      main_taxon = taxon
    }
  }
}
