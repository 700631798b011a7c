// What an ignored or skipped directive takes in.
import server/scenarios { CommandResult }
import ./directives { outline }
import ./helpers { closes_comment, describe_file, file_of, insects, line_end_count, outcome }
import ./main { data_file, flies, grasses, marked, run }
import ./report

// Lost settings, states and attributes.

test "data is never skipped silently" {
  expect outline("*KEY STATES 1,1/2\n*SHOW hello")
    == "show; *KEY STATES isn't supported, so it's skipped"
  expect outline("*COMMENT more taxa\n# Rosa/")
    == "comment; this '#' is part of a *COMMENT, so it isn't read"
  expect outline("#1. a/") == "error: expected a directive such as *CHARACTER LIST, but found '#1.'"
  expect outline("*show")
    == "error: expected a directive's name in capitals after '*', but found 'show'"
}

test "ordinary prose in an ignored directive gets no warning" {
  expect outline("*SHOW Revised July 3, 1996 *CHA TYP 1,RN *COMMENT 2 more at http://a.example/")
    == "show; character_types; comment"
  expect outline("*CHA LIS *COMMENT 20 and/or more *ITE DES *COMMENT 3-JUL-96, 2nd try <1,000>")
    == "character_list; comment; item_descriptions; comment"
}

test "settings get a warning when their directive's star is hidden in an ignored one" {
  before_star = each("", "\n\u{feff}", "\n\u{a0}")
  expect outline("*SHOW done{before_star}*DEP CHA 1,1:2")
    == "show; '1,1:2' is part of a *SHOW, so it isn't read"
}

test "an attribute that follows a *COMMENT in the middle of an item gets a warning" {
  expect outcome(insects + "*IMP VAL 1,1", "#A/ 2,2\n*COMMENT checked again\n1,3") == """
    A: Wings absent. Spots present.
    3: '1,3' is part of a *COMMENT, so it isn't read
    """
}

test "an attribute that a skipped directive takes in gets a warning" {
  expect outcome(insects, "\n# A/ 1,2\n*PRINT WIDTH 70\n2,2\n*ITEM DESCRIPTIONS\n# B/ 1,1") == """
    A: Wings small.
    B: Wings absent.
    3: *PRINT WIDTH isn't supported, so it's skipped
    3: '70' is part of a *PRINT WIDTH, so it isn't read
    4: '2,2' is part of a *PRINT WIDTH, so it isn't read
    """
}

// Each line can be the only thing that an interruption takes, since a directive follows each kind.
const interrupted_lines = [
  "*CHARACTER TYPES 5,TE",
  "3-4,RN",
  "*IMPLICIT VALUES 1,1",
  "2,1:2",
  "*DEPENDENT CHARACTERS",
  "1,1/3:4",
  "*APPLICABLE CHARACTERS",
  "2,2:3",
  "*CHARACTER LIST #1. wings/ 1. absent/ 2. small/",
  "3. very large <for its body>/",
  "*CHARACTER LIST",
  "#2. spots/ 1. absent/ 2. present/",
  "*CHARACTER LIST #3. legs/",
  "mm long/<when dry>",
  "*CHARACTER LIST #4. veins/ #5. habitat/",
  "*ITEM DESCRIPTIONS # A/ 3,9 4,2",
  "1,2",
  "*ITEM DESCRIPTIONS # B/",
  "2",
  "*ITEM DESCRIPTIONS # C/",
  "5<under bark>",
  "*ITEM DESCRIPTIONS # D/",
  "5 <under bark>",
  "*ITEM DESCRIPTIONS # E/",
  "1<in males>,V",
  "*ITEM DESCRIPTIONS",
  "#+ F/ 2 3,1",
  "*ITEM DESCRIPTIONS # G/ 4,1",
]

fn report_with(interruption: Str, before_line: Int) -> report.Report {
  (before, after) = (interrupted_lines[..before_line], interrupted_lines[before_line..])
  describe_file("{before.join("\n")}\n{interruption} {after.join("\n")}")
}

test "a line that an ignored directive takes in gets a warning or an error, and no other does" {
  interruption = each(
    "*COMMENT",
    "*COMMENT checked, and <1,2 #3> found sound",
    "*SHOW: half done *COMMENT so far",
    "*DATA BUFFER SIZE 2000",
    "*MAXIMUM NUMBER OF ITEMS 20",
    "*MAXIMUM NUMBER OF STATES 3 <so far>",
  )
  for at, line in interrupted_lines {
    if line.starts_with("*") {
      expect report_with(interruption, at) == report_with("", at)
      continue
    }

    found = report_with(interruption, at) catch Problem(_) { continue }
    warned = found.warnings.filter(warning => warning.message.ends_with("so it isn't read"))
    expect (line, warned.map(warning => warning.place.line).has(at + 1)) == (line, true)
  }
}

// Lost taxa.

test "a taxon that follows any ignored directive gets a warning" {
  phrase = each("DATA BUFFER SIZE", "MAXIMUM NUMBER OF ITEMS", "MAXIMUM NUMBER OF STATES")
  expect outline("*{phrase} 20\n# Rosa/")
    .ends_with("; this '#' is part of a *{phrase}, so it isn't read")
}

test "each taxon that a skipped directive takes in is named at its own line" {
  items_text = "\n# Volatus varius/ 1,2\n*PRINT WIDTH 70\n# Repens niger/ 1,1\n# Repens albus/ 1,1"
  expect outcome(insects, items_text) == """
    Volatus varius: Wings small.
    3: *PRINT WIDTH isn't supported, so it's skipped
    3: '70' is part of a *PRINT WIDTH, so it isn't read
    4: the taxon Repens niger is part of a *PRINT WIDTH, so it isn't read
    5: the taxon Repens albus is part of a *PRINT WIDTH, so it isn't read
    """
}

test "each taxon that a *COMMENT takes in gets a warning, with its name if it has one" {
  items_text = "\n# A/ 1,2\n*COMMENT checked to here <not # Dubius/ 1,1>\n"
    + "# Repens niger/ 1,1\n#+ Repens niger alatus/ 1,2\n#\n"
  expect outcome(insects, items_text) == """
    A: Wings small.
    4: the taxon Repens niger is part of a *COMMENT, so it isn't read
    5: the taxon Repens niger alatus is part of a *COMMENT, so it isn't read
    6: this '#' is part of a *COMMENT, so it isn't read
    """
}

test "a directive is still among the items after one that's read" {
  expect outcome(
    insects,
    "\n# A/ 1,2\n*NUMBER OF CHARACTERS 3\n*PRINT WIDTH 70\n# Briza media/ 1,1",
  ) == """
    A: Wings small.
    4: *PRINT WIDTH isn't supported, so it's skipped
    4: '70' is part of a *PRINT WIDTH, so it isn't read
    5: the taxon Briza media is part of a *PRINT WIDTH, so it isn't read
    """
}

test "a directive that isn't among the items doesn't have its entries taken for taxa" {
  notes = "*CHARACTER NOTES 1,2 #1. a/ #2. b/"
  skipped = "*CHARACTER NOTES isn't supported, so it's skipped"
  expect outcome(insects + notes, "#A/") == "A: \n5: {skipped}"
  expect outcome(insects, "#A/ *CHA LIS *CHA TYP 1,UM {notes}") == "A: \n1: {skipped}"
  expect outcome(insects + "*COMMENT #4. a/ #5. b/", "#A/")
    == "A: \n5: this '#' is part of a *COMMENT, so it isn't read"

  // The items of one file don't carry on into the next.
  found = report.describe([file_of("items", insects + "*ITE DES #A/"), file_of("notes", notes)])
  expect found.warnings.map(warning => warning.message) == [skipped]
}

test "taxa are named when a directive takes in all of them" with scenarios {
  input = "*ITEM DESCRIPTIONS\n*COMMENT my taxa\n# Bee/ 1,1\n# Ant/ 1,2"
  expect run("chars -", flies, input) == CommandResult {
    exit_code: 1,
    stderr: "-:3: warning: the taxon Bee is part of a *COMMENT, so it isn't read\n"
      + "-:4: warning: the taxon Ant is part of a *COMMENT, so it isn't read\n"
      + "delta: error: no file has *ITEM DESCRIPTIONS with a taxon in them\n",
  }
}

test "the command prints each taxon or a warning at its line, however few are read" with scenarios {
  directive = each("*COMMENT", "*DATA BUFFER SIZE 2000", "*PRINT WIDTH 70")
  names = ["Bee", "Ant", "Wasp"]
  read_count = each(0..=names.size)
  var input = "*ITEM DESCRIPTIONS"
  for at, name in names {
    if at == read_count { input.add(" {directive}") }
    input.add("\n# {name}/ 1,1")
  }

  found = run("chars -", flies, input)
  expect found.exit_code == if read_count == 0 { 1 } else { 0 }
  for at, name in names {
    expect found.stdout.contains(name) == (at < read_count)
    expect found.stderr.contains("-:{at + 2}: warning: the taxon {name} ") == (at >= read_count)
  }
}

test "a taxon that's lost after a directive that's read is named" with scenarios {
  flora = """
    *ITEM DESCRIPTIONS
    # Poacites/ 7<fossil>
    *NUMBER OF CHARACTERS 7
    *PRINT WIDTH 70
    # Briza media/ 5,2
    """
  expect run("specs chars flora", grasses(flora)) == CommandResult {
    stdout: "Poacites\n  Culms herbaceous. Distribution: fossil.\n",
    stderr: "flora:4: warning: *PRINT WIDTH isn't supported, so it's skipped\n"
      + "flora:4: warning: '70' is part of a *PRINT WIDTH, so it isn't read\n"
      + "flora:5: warning: the taxon Briza media is part of a *PRINT WIDTH, so it isn't read\n",
  }
}

test "a taxon that's lost is named before the error that its number is missing" with scenarios {
  expect run("chars -", flies, input: "*INC ITE 1\n*ITE DES *COMMENT # Bee/") == CommandResult {
    exit_code: 1,
    stderr: "-:2: warning: the taxon Bee is part of a *COMMENT, so it isn't read\n"
      + "-:1: error: there's no taxon 1 (they go from 1 to 0)\n",
  }
}

test "a lost taxon is named before the error that every other is excluded" with scenarios {
  lines = [
    "*EXCLUDE ITEMS 1",
    "*CHARACTER LIST",
    "#1. petals/ 1. red/ 2. blue/",
    "*ITEM DESCRIPTIONS",
    "# Rosa/ 1,1",
    "*COMMENT checked to here",
    "# Viola/ 1,2",
  ]
  expect run("plants", data_file(lines)) == CommandResult {
    exit_code: 1,
    stderr: "plants:7: warning: the taxon Viola is part of a *COMMENT, so it isn't read\n"
      + "plants:1: error: *EXCLUDE ITEMS leaves no taxon to describe\n",
  }
}

// The count is the number that the directive is known to take.
table Kind | phrase: Str                | count: Str | is_skipped: Bool {
  comment  | "COMMENT"                  | ""         | false
  show     | "SHOW"                     | ""         | false
  buffer   | "DATA BUFFER SIZE"         | " 2000"    | false
  items    | "MAXIMUM NUMBER OF ITEMS"  | " 20"      | false
  states   | "MAXIMUM NUMBER OF STATES" | " 3"       | false
  width    | "PRINT WIDTH"              | ""         | true
  heading  | "HEADING"                  | ""         | true
  notes    | "CHARACTER NOTES"          | ""         | true
}

// What a directive may have before its first `#`.
table Word  | code: Str                   | is_data: Bool {
  attribute | "1,2"                       | true
  setting   | "1-2,1:2"                   | true
  number    | "70"                        | true
  prose     | "Checked and/or no#2"       | false
  comment   | "<# Dubius/ 1,1 <*SHOW> 2>" | false
}

// What follows a `#`, with `@` for the taxon's label. An item with no name can't be read.
table Item   | code: Str                    | printed: Str? {
  plain      | " @/ 1,1"                    | "@"
  tight      | "@/"                         | "@"
  variant    | "+ @ minor/ 1,2"             | "@ minor"
  authored   | " @\nalbus <L.>/ 1,1"        | "@ albus L."
  commented  | " @/ 1,1<as in\n# Dubius/ >" | "@"
  bare       | ""                           | none
  nameless   | "+ / 1,1"                    | none
  unfinished | " @ 1,1/2"                   | none
  signed     | " @ <5 mm or >5 mm/"         | none
}

// A directive that's read may come first.
data Interruption { follows_read: Bool, kind: Kind, words: List<Word>, items: List<Item> }

// Each begins with *ITEM DESCRIPTIONS.
data Stretch { items: List<Item>, interruptions: List<Interruption> }

type Gap = space | line

data Expected {
  gaps: [Gap; 5],
  text: Text = "*CHA LIS #1. wings/ 1. absent/ 2. present/ *ITE DES # First/",
  count: Int = 0,
  described: List<Text> = ["First"],
  bracket_warnings: List<Text> = [],
  warnings: List<Text> = [],
  is_main_lost: Bool = false,
}

// Adds the code, and returns the line that it begins on.
fn Expected.write(edit self, code: Str) -> Int {
  @count += 1
  @text.add(if @gaps[@count % @gaps.size] is :space { " " } else { "\n" })
  line = line_end_count(@text) + 1
  @text.add(code)
  line
}

// Returns its line, and its name if it has one.
fn Expected.write_item(edit self, item: Item) -> (Int, Text?) {
  label = "Repens{@count}"
  line = @write("#{item.code.replace("@", label)}")
  if item is :signed { @bracket_warnings.push("{line}: {closes_comment}") }
  (line, item.printed.map(name => name.replace("@", label)))
}

fn Expected.interrupt(edit self, interruption: Interruption) {
  if interruption.follows_read { _ = @write("*CHARACTER TYPES 1,OM") }
  kind = interruption.kind
  start = @write("*{kind.phrase}{kind.count}")
  if kind.is_skipped {
    @warnings.push("{start}: *{kind.phrase} isn't supported, so it's skipped")
  }

  why = "is part of a *{kind.phrase}, so it isn't read"
  for word in interruption.words {
    line = @write(word.code)
    if word.is_data { @warnings.push("{line}: '{word.code}' {why}") }
  }

  for item in interruption.items {
    (line, name) = @write_item(item)
    @warnings.push("{line}: {name.map(it => "the taxon {it}") else "this '#'"} {why}")
    if not item.code.starts_with("+") { @is_main_lost = true }
  }
}

// A variant of a lost main item has to be refused. It's then given a main item, so that the rest of
// the data is still tried.
fn Expected.add_read_item(edit self, item: Item) {
  if item is :variant and @is_main_lost {
    var refused = copy self
    place = Place { file: "f", line: refused.write_item(item).0 }
    expect refusal_place(refused.text) == place
    @add_read_item(:plain)
  }

  @is_main_lost = false
  if @write_item(item) is (_, some(name)) { @described.push(name) }
}

fn refusal_place(text: Str) -> Place? {
  _ = describe_file(text) catch Problem(problem) { return problem.place }
  none
}

test "every taxon is described, or has one warning at its line" (
  gaps: [Gap; 5],
  stretches: List<Stretch>,
) {
  var expected = Expected { gaps }
  for stretch in stretches {
    _ = expected.write("*ITEM DESCRIPTIONS")
    for item in stretch.items.filter(item => item.printed is not none) {
      expected.add_read_item(item)
    }

    for interruption in stretch.interruptions { expected.interrupt(interruption) }
  }

  found = describe_file(expected.text)
  expect found.descriptions.map(description => description.name) == expected.described
  expect found.warnings.map(warning => "{warning.place.line}: {warning.message}")
    == expected.bracket_warnings + expected.warnings
}

// Variants of a lost main item.

test "a variant of a lost main item prints no description" with scenarios {
  flora = """
    *ITEM DESCRIPTIONS
    # Agrostis canina/ 5,1 6,2
    *COMMENT checked to here
    # Poa annua/ 5,2
    *ITEM DESCRIPTIONS
    #+ Poa annua (alpine)/ 1,2-8
    """
  expect run("specs chars flora", grasses(flora)) == CommandResult {
    exit_code: 1,
    stderr: "flora:6: error: the variant Poa annua (alpine) has no main item, since the one at "
      + "flora:4 is part of a directive that isn't read\n",
  }
}

test "notes cost a variant its main item among the items, but not before them" with scenarios {
  main_item = "*ITEM DESCRIPTIONS\n# Poa/ 1,1"
  notes = "*CHARACTER NOTES\n#1. Use mature leaves./"
  variant = "*ITEM DESCRIPTIONS\n#+ Poa (alpine)/ 1,2"
  expect run("chars -", marked, [main_item, notes, variant].join("\n")) == CommandResult {
    exit_code: 1,
    stderr: "-:6: error: the variant Poa (alpine) has no main item, since the one at -:4 is part "
      + "of a directive that isn't read\n",
  }

  expect run("chars -", marked, [notes, main_item, variant].join("\n")) == CommandResult {
    stdout: "Poa\n  Leaves linear.\n\nPoa (alpine)\n  Leaves ± ovate.\n",
    stderr: "-:1: warning: *CHARACTER NOTES isn't supported, so it's skipped\n",
  }
}

test "a variant is refused if a directive took in its main item" {
  text = """
    *CHA LIS #1. awns/ 1. present/ 2. absent/ *ITEM DESCRIPTIONS
    # Agrostis canina/ 1,1
    *COMMENT checked to here
    # Poa annua/ 1,2
    *ITEM DESCRIPTIONS
    #+ Poa annua (alpine)/
    """
  expect describe_file(text) fails Problem {
    place: Place { file: "f", line: 6 },
    message: "the variant Poa annua (alpine) has no main item, since the one at f:4 is part of a directive that isn't read",
  }
}

// What may stand between a main item and a variant, with `|` where the next file begins. If it has
// a main item, `is_lost` says whether a directive takes that in.
table Between  | code: Str                               | is_lost: Bool? {
  main         | "*ITE DES # B/"                         | false
  resumed      | "*ITE DES"                              | none
  ignored_main | "*ITE DES *COMMENT # B/ #+ C/"          | true
  skipped_main | "*ITE DES *CHA TYP 1,OM *PRINT WIDTH #" | true
  lost_variant | "*ITE DES *SHOW no#2 <# B/> #+ C/"      | none
  after_list   | "*CHA LIS *CHARACTER NOTES #1. a/"      | none
  next_file    | "|*CHARACTER NOTES #1. a/"              | none
}

test "a variant is refused just when the last main item is lost, in whatever file" {
  between = [each(Between.all), each(Between.all), each(Between.all)]
  text = "*CHA LIS #1. wings/ 1. absent/ *ITE DES # A/ {between.map(it => it.code).join(" ")}"
  var files = text.split('|').map(part => file_of("f", part))
  files.push(file_of("last", "*ITE DES\n#+ V/"))
  if between.filter_map(it => it.is_lost).last() == true {
    expect report.describe(files) fails Problem { place: Place { file: "last", line: 2 }, .. }
  } else {
    expect report.describe(files).descriptions.last()?.name == "V"
  }
}
