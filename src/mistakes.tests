// Plants each kind of mistake in a sound data set, and expects its file and line in any layout.
import ./helpers { line_end_count }
import ./report { File }
import ./source { Place, Problem }

// Each `~` stands for a generated gap.
const sound = [
  (
    "specs",
    "~<é~>~*NUMBER OF CHARACTERS~4~*CHARACTER TYPES~3,IN~4,TE~*NUMBERS OF STATES~1,3~"
      + "*IMPLICIT VALUES~2,1:2~*DEPENDENT CHARACTERS~1,1:2~<a~note>~2,2:3~*SHOW~done~",
  ),
  (
    "chars",
    "~*CHARACTER LIST~#1.~wings~<a~note>/~1.~none/~2.~small/~3.~large/~"
      + "#2.~spots/~1.~red/~2.~blue/~#3.~legs/~<if~any>~pairs/~#4.~habitat/~",
  ),
  (
    "items",
    "~*ITEM DESCRIPTIONS~#~Fly~<L.,~1758>/~1<when~dry>,2-3<or~so>/V~3,2-4~4<under~bark>~"
      + "#+~Gnat~<Meigen>/~2,2~",
  ),
  (
    "flora",
    "~*NEW PARAGRAPHS AT CHARACTERS~2~3-4~*ITEM SUBHEADINGS~#~3.~Limbs~<a~note>/~#~3.~Legs/~"
      + "*INCLUDE CHARACTERS~1-3~*EXCLUDE CHARACTERS~1-1~",
  ),
]

// `wrong` replaces `right`, and its `^` marks the place that has to be reported.
data Mistake { right: Str, wrong: Str, message: Str }

fn mistake(right: Str, wrong: Str, message: Str) -> Mistake { Mistake { right, wrong, message } }

const mistakes = [
  mistake("<when~dry>", "^<when~dry", "this comment's '<' is never closed"),
  mistake("<if~any>", "<if~any>~^>", "this '>' doesn't close a comment"),
  mistake("*NUMBER OF CHARACTERS", "^NUMBER", "expected a directive such as"),
  mistake("*SHOW", "^*show", "expected a directive's name in capitals"),
  mistake("CHARACTERS~4", "CHARACTERS~^5", "the number of characters is 4, not 5"),
  mistake("CHARACTERS~4", "CHARACTERS~^four", "expected a count"),
  mistake("4,TE", "^4,XX", "expected UM, OM"),
  mistake("4,TE", "^4-3,TE", "the range 4-3 is backward"),
  mistake("4,TE", "^4,TE;", "expected a space"),
  mistake("STATES~1,3", "STATES~^1,2", "character 1's number of states is 3, not 2"),
  mistake("2,1:2", "^2,1:3", "character 2: there's no state 3"),
  mistake("2,1:2", "^3,1", "character 3 has no states"),
  mistake("2,2:3", "^2,3:3", "there's no state 3"),
  mistake("2,2:3", "^2,2:5", "there's no character 5"),
  mistake("2,2:3", "^2,2", "expected ':'"),
  mistake("2,2:3", "^3,1:4", "character 3 has no states, so it can't control others"),
  mistake("2,2:3", "^2,2:2~2,1:3", "characters depend on each other in a circle"),
  mistake("#1.", "^1.", "expected '#' to begin an entry"),
  mistake("#2.", "#~^5.", "expected '2.' to begin character 2"),
  mistake("#2.~spots/", "^#2.~/", "character 2 has no feature"),
  mistake("spots/~1.~red/~2.~blue/", "^spots/", "character 2 needs states"),
  mistake("habitat/", "^habitat", "character 4's feature has to end with '/'"),
  mistake("habitat/", "habitat/~^1.~wet/", "expected nothing more for text character 4"),
  mistake("3.~large/", "^4.~large/", "expected '3.' to begin state 3"),
  mistake("3.~large/", "^3.~<>/", "state 3 has no words"),
  mistake("large/", "^large~and~long", "a state has to end with '/'"),
  mistake("small/~3.~large/", "of~^<5 mm/~3.~>5 mm/", "'<' and '>' mark a comment"),
  mistake("pairs/", "^pairs", "the unit of character 3 has to end with '/'"),
  mistake("#~Fly", "^#+~Fly", "the variant Fly L., 1758 has to follow a main item"),
  mistake("Gnat~<Meigen>/", "^Gnat~<Meigen>", "a taxon's name has to end with '/'"),
  mistake("#+~Gnat~<Meigen>/", "^#+~/", "this taxon has no name"),
  mistake("#+~Gnat~<Meigen>/", "^Gnat/", "expected a character number"),
  mistake(",2-3<or", "^,2-4<or", "character 1: there's no state 4"),
  mistake("/V", "^/V&1", "expected a space after character 1's value"),
  mistake("3,2-4", "^3", "expected a value for character 3"),
  mistake("3,2-4", "^3,", "expected a number"),
  mistake("3,2-4", "^3,2.5", "expected a whole number"),
  mistake("3,2-4", "^3,4-2", "the numbers in 4–2 have to go from low to high"),
  mistake("3,2-4", "^3,2(-4", "expected ')'"),
  mistake("3,2-4", "^1<when~wet>,1<or~so>", "character 1 is coded twice"),
  mistake("4<under~bark>", "^4,1", "expected text in angle brackets"),
  mistake("~3-4", "~^3-5", "there's no character 5"),
  mistake("~3-4", "~^4-3", "the range 4-3 is backward"),
  mistake("3.~Limbs", "^5.~Limbs", "there's no character 5"),
  mistake("3.~Limbs", "^Limbs", "expected a character number"),
  mistake("3.~Limbs", "^3~Limbs", "expected '.'"),
  mistake("3.~Limbs", "^3.", "character 3's heading has no words"),
  mistake("Legs/", "^Legs", "a heading has to end with '/'"),
  mistake("Legs/", "Legs/~^4.~Home/", "expected nothing more after a heading"),
  mistake("~1-3", "~^0-3", "there's no character 0"),
  mistake("~1-3", "~^1,3", "expected a space"),
  mistake("~1-1", "~^2-1", "the range 2-1 is backward"),
]

table Gap    | text: Str {
  space      | " "
  line_feed  | "\n"
  windows    | "\r\n"
  old_mac    | "\r"
  blank_line | " \n\n\t"
  coded_ends | `\u13?\u10?\u10?`
  styled     | `\i{}` + "\r" + `\b0{}` + "\n" + `\i0{}`
}

data Layout { gaps: [Gap; 7], first_file: u8, has_byte_order_mark: Bool }

fn Layout.fill(self, template: Str) -> Text {
  var text = if @has_byte_order_mark { "\u{feff}" } else { "" }
  for index, part in template.split('~').list() {
    if index > 0 { text.add(@gaps[index % @gaps.size].text) }
    text.add(part)
  }

  text
}

// Returns the files with the mistake in them, and the place of its `^`.
fn planted(mistake: Mistake, layout: Layout) -> (List<File>, Place) {
  var files = List<File>(), places = List<Place>()
  for index in 0..sound.size {
    (name, template) = sound[(index + layout.first_file) % sound.size]
    text = layout.fill(template.replace(mistake.right, mistake.wrong))
    if text.cut('^') is (before, some(_)) {
      places.push(Place { file: name, line: line_end_count(before) + 1 })
    }

    files.push(File { name, contents: text.replace("^", "").into_bytes() })
  }

  [place] = places else panic("'{mistake.right}' is in just one file")
  (files, place)
}

fn expect_reported(mistake: Mistake, layout: Layout) {
  (files, place) = planted(mistake, layout)
  _ = report.describe(files) catch Problem(problem) {
    expect (problem.message.first_bytes(mistake.message.size), problem.place)
      == (mistake.message, place)
    return
  }

  panic("'{mistake.wrong}' was accepted")
}

test "a mistake is reported at its line, when each word has a line to itself" {
  layout = Layout { gaps: [:line_feed; 7], first_file: 0, has_byte_order_mark: false }
  expect_reported(mistakes[each(0..mistakes.size)], layout)
}

test "a mistake is reported at its file and line, in any layout" (layout: Layout) {
  for mistake in mistakes { expect_reported(mistake, layout) }
}

test "a byte that isn't UTF-8 is reported at its file and line" (layout: Layout) {
  var (files, place) = planted(mistake("Gnat", "^Gn@t", ""), layout)
  for edit file in files {
    if file.contents.find('@') is some(at) { file.contents[at] = 0xe4 }
  }

  expect report.describe(files) fails Problem { place, message: "this line isn't UTF-8" }
}

test "a warning has the file and line of what it's about" (layout: Layout) {
  for cause in [
    mistake("2,2~", "1,1~^2<a~b>,2<c~d>~", "Gnat Meigen: omitted character 2"),
    mistake("*SHOW", "^*KEY STATES", "*KEY STATES isn't supported"),
    mistake("~done", "~done~^#~Bee/", "this '#' is part of a *SHOW"),
  ] {
    (files, place) = planted(cause, layout)
    found = report.describe(files).warnings
    expect found.map(warning => warning.place) == [place]
    expect found[0].message.starts_with(cause.message)
  }
}
