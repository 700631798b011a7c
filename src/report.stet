// Turns DELTA files into descriptions and warnings. It uses no ports.
import ./applicability
import ./characters { Character }
import ./choices { Choice }
import ./comments { Masked }
import ./dependencies
import ./directives { Directive }
import ./items { Item, Taxon }
import ./losses
import ./paragraphs { Plan }
import ./source { Place, Problem, Source, Span }

pub data File { name: Text, contents: List<u8> }
pub data Description { name: Text, paragraphs: List<Text> }

pub data Report {
  descriptions: List<Description>,
  warnings: List<Problem>,
  unmatched: List<Text>,  // The wanted names that match no chosen taxon.
}

// There are no characters, or no taxa. The warnings name any taxa that a directive took in.
pub data Missing { message: Text, warnings: List<Problem> = [] }

// A mistake in choosing the items. The warnings may say why, since a lost taxon has no number.
pub data UnmetChoice { problem: Problem, warnings: List<Problem> }

// The directives may be in any order, and in any of the files. If any names are wanted, they narrow
// the taxa that the directives choose.
pub fn describe(files: [File], wanted: [Text] = []) -> Report {
  // No parser sees inside a comment, except as words to print or to quote in an error.
  claim never uses Masked.unmasked except [Span.prose, Span.expected]
  claim never uses Masked.parenthesized except [Span.prose]

  // The brackets in a comment are only looked at to warn of them.
  claim never uses Masked.sign_like_brackets except [Source.bracket_warnings]

  // Each taxon is described without just what the rules that were read rule out for it.
  claim before describe_taxon(taxon, _, omitted, _, _, _) {
    any dependencies.read(_, _) returned rules {
      omitted == applicability.ruled_out(rules, taxon.attributes)
    }
  }

  var sources = List<Source>()
  for file in files { sources.push(Source.new(file.name, file.contents)) }

  var all = List<Directive>(), lost_mains = List<Place?>(), warnings = List<Problem>()
  for source in sources {
    warnings.append(source.bracket_warnings())
    for directive in take directives.read(source) {
      loss = losses.of(directive)
      warnings.append(loss.warnings)
      lost_mains.push(loss.main_item)
      all.push(directive)
    }
  }

  if directives.entries(all, :character_list).is_empty() {
    fail Missing { message: "no file has a *CHARACTER LIST with a character in it" }
  }

  list = characters.read(all)
  rules = dependencies.read(all, list)
  plan = paragraphs.read(all, list.size)
  chosen_characters = choices.read_characters(all, list.size)
  all_items = find_items(all, lost_mains)
  chosen_items = choices.read_items(all, all_items.size) catch problem {
    fail UnmetChoice { problem, warnings }
  }

  var descriptions = List<Description>(), main_taxon: Taxon? = none
  for index, item in all_items {
    var taxon = items.read(item, list, main_taxon)
    omitted = applicability.ruled_out(rules, taxon.attributes)
    is_wanted = wanted.is_empty() or wanted.any(name => choices.matches(name, taxon.name))
    if is_wanted and chosen_items.has(index + 1) {
      description = describe_taxon(taxon, list, omitted, chosen_characters, plan, edit warnings)
      descriptions.push(description)
    }

    if not taxon.is_variant {
      taxon.drop_ruled_out_dashes(omitted)
      main_taxon = taxon
    }
  }

  if all_items.is_empty() {
    fail Missing { message: "no file has *ITEM DESCRIPTIONS with a taxon in them", warnings }
  }

  unmatched = wanted.filter(name => not descriptions.any(it => choices.matches(name, it.name)))
  Report { descriptions, warnings, unmatched }
}

// For each directive, `lost_mains` has the last main item that it took in.
fn find_items(all: [Directive], lost_mains: [Place?]) -> List<Item> {
  var found = List<Item>(), lost_main: Place? = none
  for at, directive in all {
    if lost_mains[at] is some(place) { lost_main = place }
    if directive.name is not some(:item_descriptions) { continue }
    for entry in directive.entries() { found.push(Item { entry, lost_main: lost_main.take() }) }
  }

  found
}

fn describe_taxon(
  taxon: Taxon,
  list: [Character],
  omitted: Map<Int, Int>,
  chosen: Choice,
  plan: Plan,
  edit warnings: List<Problem>,
) -> Description {
  // Choosing only filters what would be described, or warned of, if everything were chosen.
  spec whole = applicability.select(taxon.attributes.values(), omitted)
  spec shown = whole.shown.filter(attribute => chosen.has(attribute.character))
  spec contradicted = whole.contradicted.filter(attribute => chosen.has(attribute.character))
  claim result.name == taxon.name
  claim result.paragraphs == plan.divide(shown).map(paragraph => plan.text(paragraph, list))

  // It adds one warning for each contradicted value, which has its place and names its character.
  spec earlier = old warnings
  claim earlier.is_prefix_of(warnings) and warnings.size == earlier.size + contradicted.size
  claim every at, attribute in contradicted {
    warnings[earlier.size + at].place == attribute.place
      and list.get(attribute.character - 1) is some(character)
      and warnings[earlier.size + at].message.contains(character.title())
  }

  var selection = applicability.select(taxon.attributes.values(), omitted)
  selection.shown.retain(attribute => chosen.has(attribute.character))
  selection.contradicted.retain(attribute => chosen.has(attribute.character))
  for attribute in selection.contradicted {
    controller = omitted.get(attribute.character) else panic("what's contradicted is omitted")
    message = "{taxon.name}: omitted {list[attribute.character - 1].title()}, which is coded but "
      + "is ruled out by {list[controller - 1].title()}"
    warnings.push(Problem { place: attribute.place, message })
  }

  Description {
    name: taxon.name,
    paragraphs: plan.divide(selection.shown).map(paragraph => plan.text(paragraph, list)),
  }
}
