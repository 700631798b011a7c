// Puts generated directives among the items, and expects each taxon to be described or warned of.
import ./helpers { closes_comment, describe_file, file_of, line_end_count }
import ./report
import ./source { Place, Problem }

// The count is the number that the directive is known to take.
table Kind | phrase: Str                | count: Str | is_skipped: Bool {
  comment  | "COMMENT"                  | ""         | false
  show     | "SHOW"                     | ""         | false
  buffer   | "DATA BUFFER SIZE"         | " 2000"    | false
  items    | "MAXIMUM NUMBER OF ITEMS"  | " 20"      | false
  states   | "MAXIMUM NUMBER OF STATES" | " 3"       | false
  width    | "PRINT WIDTH"              | ""         | true
  heading  | "HEADING"                  | ""         | true
  notes    | "CHARACTER NOTES"          | ""         | true
}

// What a directive may have before its first `#`.
table Word  | code: Str                   | is_data: Bool {
  attribute | "1,2"                       | true
  setting   | "1-2,1:2"                   | true
  number    | "70"                        | true
  prose     | "Checked and/or no#2"       | false
  comment   | "<# Dubius/ 1,1 <*SHOW> 2>" | false
}

// What follows a `#`, with `@` for the taxon's label. An item with no name can't be read.
table Item   | code: Str                    | printed: Str? {
  plain      | " @/ 1,1"                    | "@"
  tight      | "@/"                         | "@"
  variant    | "+ @ minor/ 1,2"             | "@ minor"
  authored   | " @\nalbus <L.>/ 1,1"        | "@ albus L."
  commented  | " @/ 1,1<as in\n# Dubius/ >" | "@"
  bare       | ""                           | none
  nameless   | "+ / 1,1"                    | none
  unfinished | " @ 1,1/2"                   | none
  signed     | " @ <5 mm or >5 mm/"         | none
}

// A directive that's read may come first.
data Interruption { follows_read: Bool, kind: Kind, words: List<Word>, items: List<Item> }

// Each begins with *ITEM DESCRIPTIONS.
data Stretch { items: List<Item>, interruptions: List<Interruption> }

type Gap = space | line

data Expected {
  gaps: [Gap; 5],
  text: Text = "*CHA LIS #1. wings/ 1. absent/ 2. present/ *ITE DES # First/",
  count: Int = 0,
  described: List<Text> = ["First"],
  bracket_warnings: List<Text> = [],
  warnings: List<Text> = [],
  is_main_lost: Bool = false,
}

// Adds the code, and returns the line that it begins on.
fn Expected.write(edit self, code: Str) -> Int {
  @count += 1
  @text.add(if @gaps[@count % @gaps.size] is :space { " " } else { "\n" })
  line = line_end_count(@text) + 1
  @text.add(code)
  line
}

// Returns its line, and its name if it has one.
fn Expected.write_item(edit self, item: Item) -> (Int, Text?) {
  label = "Repens{@count}"
  line = @write("#{item.code.replace("@", label)}")
  if item is :signed { @bracket_warnings.push("{line}: {closes_comment}") }
  (line, item.printed.map(name => name.replace("@", label)))
}

fn Expected.interrupt(edit self, interruption: Interruption) {
  if interruption.follows_read { _ = @write("*CHARACTER TYPES 1,OM") }
  kind = interruption.kind
  start = @write("*{kind.phrase}{kind.count}")
  if kind.is_skipped {
    @warnings.push("{start}: *{kind.phrase} isn't supported, so it's skipped")
  }

  why = "is part of a *{kind.phrase}, so it isn't read"
  for word in interruption.words {
    line = @write(word.code)
    if word.is_data { @warnings.push("{line}: '{word.code}' {why}") }
  }

  for item in interruption.items {
    (line, name) = @write_item(item)
    @warnings.push("{line}: {name.map(it => "the taxon {it}") else "this '#'"} {why}")
    if not item.code.starts_with("+") { @is_main_lost = true }
  }
}

// A variant of a lost main item has to be refused. It's then given a main item, so that the rest of
// the data is still tried.
fn Expected.add_read_item(edit self, item: Item) {
  if item is :variant and @is_main_lost {
    var refused = copy self
    place = Place { file: "f", line: refused.write_item(item).0 }
    expect refusal_place(refused.text) == place
    @add_read_item(:plain)
  }

  @is_main_lost = false
  if @write_item(item) is (_, some(name)) { @described.push(name) }
}

fn refusal_place(text: Str) -> Place? {
  _ = describe_file(text) catch Problem(problem) { return problem.place }
  none
}

test "every taxon is described, or has one warning at its line" (
  gaps: [Gap; 5],
  stretches: List<Stretch>,
) {
  var expected = Expected { gaps }
  for stretch in stretches {
    _ = expected.write("*ITEM DESCRIPTIONS")
    for item in stretch.items.filter(item => item.printed is not none) {
      expected.add_read_item(item)
    }

    for interruption in stretch.interruptions { expected.interrupt(interruption) }
  }

  found = describe_file(expected.text)
  expect found.descriptions.map(description => description.name) == expected.described
  expect found.warnings.map(warning => "{warning.place.line}: {warning.message}")
    == expected.bracket_warnings + expected.warnings
}

test "a variant is refused if a directive took in its main item" {
  text = """
    *CHA LIS #1. awns/ 1. present/ 2. absent/ *ITEM DESCRIPTIONS
    # Agrostis canina/ 1,1
    *COMMENT checked to here
    # Poa annua/ 1,2
    *ITEM DESCRIPTIONS
    #+ Poa annua (alpine)/
    """
  expect describe_file(text) fails Problem {
    place: Place { file: "f", line: 6 },
    message: "the variant Poa annua (alpine) has no main item, since the one at f:4 is part of a directive that isn't read",
  }
}

// What may stand between a main item and a variant, with `|` where the next file begins. If it has
// a main item, `is_lost` says whether a directive takes that in.
table Between  | code: Str                               | is_lost: Bool? {
  main         | "*ITE DES # B/"                         | false
  resumed      | "*ITE DES"                              | none
  ignored_main | "*ITE DES *COMMENT # B/ #+ C/"          | true
  skipped_main | "*ITE DES *CHA TYP 1,OM *PRINT WIDTH #" | true
  lost_variant | "*ITE DES *SHOW no#2 <# B/> #+ C/"      | none
  after_list   | "*CHA LIS *CHARACTER NOTES #1. a/"      | none
  next_file    | "|*CHARACTER NOTES #1. a/"              | none
}

test "a variant is refused just when the last main item is lost, in whatever file" {
  between = [each(Between.all), each(Between.all), each(Between.all)]
  text = "*CHA LIS #1. wings/ 1. absent/ *ITE DES # A/ {between.map(it => it.code).join(" ")}"
  var files = text.split('|').map(part => file_of("f", part))
  files.push(file_of("last", "*ITE DES\n#+ V/"))
  if between.filter_map(it => it.is_lost).last() == true {
    expect report.describe(files) fails Problem { place: Place { file: "last", line: 2 }, .. }
  } else {
    expect report.describe(files).descriptions.last()?.name == "V"
  }
}
