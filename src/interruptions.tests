// Interrupts a data set with a directive that's ignored, and so takes in the lines that follow it.
import ./helpers { describe_file }
import ./report { Report }
import ./source { Problem }

// Each line can be the only thing that an interruption takes, since a directive follows each kind.
const lines = [
  "*CHARACTER TYPES 5,TE",
  "3-4,RN",
  "*IMPLICIT VALUES 1,1",
  "2,1:2",
  "*DEPENDENT CHARACTERS",
  "1,1/3:4",
  "*APPLICABLE CHARACTERS",
  "2,2:3",
  "*CHARACTER LIST #1. wings/ 1. absent/ 2. small/",
  "3. very large <for its body>/",
  "*CHARACTER LIST",
  "#2. spots/ 1. absent/ 2. present/",
  "*CHARACTER LIST #3. legs/",
  "mm long/<when dry>",
  "*CHARACTER LIST #4. veins/ #5. habitat/",
  "*ITEM DESCRIPTIONS # A/ 3,9 4,2",
  "1,2",
  "*ITEM DESCRIPTIONS # B/",
  "2",
  "*ITEM DESCRIPTIONS # C/",
  "5<under bark>",
  "*ITEM DESCRIPTIONS # D/",
  "5 <under bark>",
  "*ITEM DESCRIPTIONS # E/",
  "1<in males>,V",
  "*ITEM DESCRIPTIONS",
  "#+ F/ 2 3,1",
  "*ITEM DESCRIPTIONS # G/ 4,1",
]

fn report_with(interruption: Str, before_line: Int) -> Report {
  text = "{lines[..before_line].join("\n")}\n{interruption} {lines[before_line..].join("\n")}"
  describe_file(text)
}

test "a line that an ignored directive takes in gets a warning or an error, and no other does" {
  interruption = each(
    "*COMMENT",
    "*COMMENT checked, and <1,2 #3> found sound",
    "*SHOW: half done *COMMENT so far",
    "*DATA BUFFER SIZE 2000",
    "*MAXIMUM NUMBER OF ITEMS 20",
    "*MAXIMUM NUMBER OF STATES 3 <so far>",
  )
  for at, line in lines {
    if line.starts_with("*") {
      expect report_with(interruption, at) == report_with("", at)
      continue
    }

    found = report_with(interruption, at) catch Problem(_) { continue }
    warned = found.warnings.filter(warning => warning.message.ends_with("so it isn't read"))
    expect (line, warned.map(warning => warning.place.line).has(at + 1)) == (line, true)
  }
}
