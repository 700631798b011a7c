// The samples and helpers that several files of tests share.
import ./report { File, Report }
import ./source { Problem }

// A data set that has every part of the format.
pub const every_part = """
  *SHOW all *NUM OF CHA 4 *NUM OF STA 1,3 *CHA TYP 3,RN 4,TE *IMP VAL 1-2,1:2
  *DEP CHA 1,1/3:2-3 *APP CHA 2,1-2:3:4 *CHA LIS #1. é <b <c>>/ 1. d/ 2. e/ 3. f/
  #2. <g>/ 1. h/ 2. i/ #3. j/ mm/ #4. k/ *ITE SUB #2. m <n>/ *NEW PAR AT CHA 3-4
  *ITE DES # A <L.>/ 1<a>,1-3<b>/1&2/- 2 3,(-1-)2.5-3-4(-5)/V 4<é> #+ B/ 1,1 2,U
  *INC ITE 1-2
  """

pub const plants = """
  *CHARACTER TYPES 3,RN 4,IN 5,TE 7,RN
  *CHARACTER LIST
  #1. petals <color>/ 1. white/ 2. pink <or rose>/ 3. red/ 4. blue/
  #2. leaves <shape>/ 1. ovate/ 2. linear/
  #3. leaves <length>/ cm long/
  #4. stamens <per flower>/
  #5. <habitat>/
  #6. <écologie>/ 1. wild/ 2. grown/
  #7. pH of sap/
  """

pub const insects = """
  *CHARACTER LIST
  #1. wings/ 1. absent/ 2. small/ 3. vestigial/
  #2. spots/ 1. absent/ 2. present/
  #3. dots/ 1. red/ 2. black/

  """

// The warning for a taxon A whose spots are ruled out, and rules that can do that to the insects.
pub const spots_warning =
  "1: A: omitted character 2 'spots', which is coded but is ruled out by character 1 'wings'"

pub const wings_then_spots = "*DEP CHA 1,1:2 2,1:3"

// The warning for a typed '>' before a number.
pub const closes_comment =
  `this '>' closes a comment; if you meant the sign for 'more than', write \u62?`

pub fn line_end_count(text: Str) -> Int { text.count("\n") + text.count("\r") - text.count("\r\n") }

pub fn file_of(name: Str, contents: [u8]) -> File { File { name, contents } }

// Describes a data set that's all in one file, named "f".
pub fn describe_file(contents: [u8]) -> Report { report.describe([file_of("f", contents)]) }

// Returns a line for each taxon, and then one for each warning.
pub fn report_lines(found: Report) -> List<Text> {
  found.descriptions.map(it => "{it.name}: {it.paragraphs.join(" ¶ ")}")
    + found.warnings.map(warning => "{warning.place.line}: {warning.message}")
}

// Describes a character list and a file of items, and returns the report's lines or else the error.
pub fn outcome(list: Str, items_text: Str) -> Text {
  files = [file_of("list", list), file_of("items", "*ITE DES {items_text}")]
  found = report.describe(files) catch Problem(problem) { return "error: {problem.message}" }
  report_lines(found).join("\n")
}
