// Turns DELTA files into descriptions and warnings. It uses no ports.
import ./characters
import ./directives { Directive }
import ./items
import ./sentences
import ./source { Problem, Source }

pub data Description { name: Text, paragraph: Text }
pub data Report { descriptions: List<Description>, warnings: List<Problem> }

// The directives may be in any order, and in any of the files.
pub fn describe(sources: [Source]) -> Report {
  var all = List<Directive>(), warnings = List<Problem>()
  for source in sources { all.append(directives.read(source, edit warnings)) }
  list = characters.read(all)

  var descriptions = List<Description>()
  for entry in directives.entries(all, :item_descriptions) {
    taxon = items.read(entry, list)
    shown = taxon.attributes.values().sorted_by(attribute => attribute.character)
    descriptions.push(Description { name: taxon.name, paragraph: sentences.paragraph(shown, list) })
  }

  Report { descriptions, warnings }
}
