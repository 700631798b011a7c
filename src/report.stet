// Turns DELTA files into descriptions and warnings. It uses no ports.
import ./characters
import ./directives { Directive }
import ./items
import ./sentences
import ./source { Problem, Source }

pub data File { name: Text, contents: List<u8> }
pub data Description { name: Text, paragraph: Text }
pub data Report { descriptions: List<Description>, warnings: List<Problem> }

pub table Missing | message: Str {
  characters      | "no file has a *CHARACTER LIST with a character in it"
  taxa            | "no file has *ITEM DESCRIPTIONS with a taxon in them"
}

// The directives may be in any order, and in any of the files.
pub fn describe(files: [File]) -> Report {
  var sources = List<Source>()
  for file in files { sources.push(Source.new(file.name, file.contents)) }

  var all = List<Directive>(), warnings = List<Problem>()
  for source in sources { all.append(directives.read(source, edit warnings)) }
  if directives.entries(all, :character_list).is_empty() { fail Missing.characters }
  list = characters.read(all)

  var descriptions = List<Description>()
  for entry in directives.entries(all, :item_descriptions) {
    taxon = items.read(entry, list)
    shown = taxon.attributes.values().sorted_by(attribute => attribute.character)
    descriptions.push(Description { name: taxon.name, paragraph: sentences.paragraph(shown, list) })
  }

  if descriptions.is_empty() { fail Missing.taxa }
  Report { descriptions, warnings }
}
