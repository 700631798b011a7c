// Turns DELTA files into descriptions and warnings. It uses no ports.
import ./applicability
import ./characters { Character }
import ./choices { Choice }
import ./comments { Masked }
import ./data_set { DataSet }
import ./dependencies
import ./items { Taxon }
import ./paragraphs { Plan }
import ./prose
import ./source { Problem, Source, Span }

pub data File { name: Text, contents: List<u8> }
pub data Description { name: Text, paragraphs: List<Text> }

pub data Report {
  descriptions: List<Description>,
  warnings: List<Problem>,
  unmatched: List<Text>,  // The wanted names that match no chosen taxon.
}

// If any names are wanted, they narrow the taxa that the directives choose.
pub fn describe(files: [File], wanted: [Text] = []) -> Report {
  // No parser sees inside a comment, except as words to print or to quote in an error.
  claim never uses Masked.unmasked except [prose.of, Span.expected]
  claim never uses Masked.parenthesized except [prose.of]

  // The brackets in a comment are only looked at to warn of them.
  claim never uses Masked.sign_like_brackets except [Source.bracket_warnings]

  // Each taxon is described without just what the rules that were read rule out for it.
  claim before describe_taxon(taxon, _, omitted, _, _, _) {
    any dependencies.read(_, _) returned rules {
      omitted == applicability.ruled_out(rules, taxon.attributes)
    }
  }

  var sources = List<Source>()
  for file in files { sources.push(Source.new(file.name, file.contents)) }

  var warnings = List<Problem>()
  outline = data_set.outline_of(sources, edit warnings)
  set = data_set.read(outline, warnings)
  descriptions = describe_chosen(set, wanted, edit warnings)
  unmatched = unmatched_names(wanted, descriptions)
  Report { descriptions, warnings, unmatched }
}

fn describe_chosen(
  set: DataSet,
  wanted: [Text],
  edit warnings: List<Problem>,
) -> List<Description> {
  var descriptions = List<Description>()
  set.each_taxon((number, taxon, omitted) => {
    is_wanted = wanted.is_empty() or wanted.any(name => choices.matches(name, taxon.name))
    if is_wanted and set.chosen_items.has(number) {
      description = describe_taxon(
        taxon,
        set.characters,
        omitted,
        set.chosen_characters,
        set.plan,
        edit warnings,
      )
      descriptions.push(description)
    }
  })

  descriptions
}

fn unmatched_names(wanted: [Text], descriptions: [Description]) -> List<Text> {
  wanted.filter(name => not descriptions.any(it => choices.matches(name, it.name)))
}

fn describe_taxon(
  taxon: Taxon,
  characters: [Character],
  omitted: Map<Int, Int>,
  chosen: Choice,
  plan: Plan,
  edit warnings: List<Problem>,
) -> Description {
  // Choosing only filters what would be described, or warned of, if everything were chosen.
  spec whole = applicability.select(taxon.attributes.values(), omitted)
  spec shown = whole.shown.filter(attribute => chosen.has(attribute.character))
  spec contradicted = whole.contradicted.filter(attribute => chosen.has(attribute.character))
  claim result.name == taxon.name
  claim result.paragraphs == plan.divide(shown).map(paragraph => plan.text(paragraph, characters))

  // It adds one warning for each contradicted value, which has its place and names its character.
  spec earlier = old warnings
  claim earlier.is_prefix_of(warnings) and warnings.size == earlier.size + contradicted.size
  claim every at, attribute in contradicted {
    warnings[earlier.size + at].place == attribute.place
      and characters.get(attribute.character - 1) is some(character)
      and warnings[earlier.size + at].message.contains(character.title())
  }

  var selection = applicability.select(taxon.attributes.values(), omitted)
  selection.shown.retain(attribute => chosen.has(attribute.character))
  selection.contradicted.retain(attribute => chosen.has(attribute.character))
  for attribute in selection.contradicted {
    controller = omitted.get(attribute.character) else panic("what's contradicted is omitted")
    message =
      "{taxon.name}: omitted {characters[attribute.character - 1].title()}, which is coded but "
        + "is ruled out by {characters[controller - 1].title()}"
    warnings.push(Problem { place: attribute.place, message })
  }

  Description {
    name: taxon.name,
    paragraphs: plan.divide(selection.shown).map(paragraph => plan.text(paragraph, characters)),
  }
}
