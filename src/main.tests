// These tests run the real main on a simulated machine.
import server/scenarios { CommandResult, run_command, start_command }
import ./helpers { closes_comment, file_of }
import ./report { File }

fn on_machine(files: [File], scene: fn()) {
  disk = files.map(file => (file.name[..], file.contents[..]))
  scenarios.run(main, autostart: false, files: disk, scene)
}

// Runs the command on a new machine that has these files. `input` is its standard input.
pub fn run(arguments: Str, files: [File], input: Str = "") -> CommandResult {
  var found = CommandResult {}
  on_machine(files, () => { found = run_command(arguments, input: input) })
  found
}

// One file, named "plants", which has these lines.
pub fn data_file(lines: [Str]) -> List<File> { [file_of("plants", lines.join("\n") + "\n")] }

pub const flies: List<File> = [
  file_of(
    "chars",
    "*CHARACTER LIST\n#1. wings/ 1. present/ 2. absent/\n#2. wings/ 1. red/ 2. blue/\n",
  ),
  file_of("items", "*ITEM DESCRIPTIONS\n# Fly/ 1,1 2,1/2\n# Flea/ 1,2\n"),
]

const described = "Fly\n  Wings present; red or blue.\n\nFlea\n  Wings absent.\n"

const grass_specs = """
  *CHARACTER TYPES 1,RN 3,OM 4,RN 7,TE
  *IMPLICIT VALUES 2,2
  *DEPENDENT CHARACTERS 5,2:6
  """

const grass_chars = """
  *CHARACTER LIST
  #1. culms <height>/ cm high/
  #2. culms/ 1. woody/ 2. herbaceous/
  #3. blades <shape>/ 1. linear/ 2. lanceolate/ 3. ovate/
  #4. blades <width>/ mm wide/
  #5. awns/ 1. present/ 2. absent/
  #6. awns <position>/ 1. apical/ 2. dorsal/
  #7. <distribution>/
  """

const grass_items = """
  *ITEM DESCRIPTIONS
  # Agrostis canina <L.>/ 1,20-70 3,1 4,1-3 5,1 6,2 7<Europe>
  # Poa annua <L.>/ 1,5-30 3,1-3 5,2 6,1
  #+ Poa annua (alpine)/ 1,2-8
  # Poacites/ 7<fossil>
  """

pub fn grasses(flora: Str) -> List<File> {
  [
    file_of("specs", grass_specs),
    file_of("chars", grass_chars),
    file_of("items", grass_items),
    file_of("flora", flora),
  ]
}

const awns_warning = "items:3: warning: Poa annua L.: omitted character 6 'awns (position)', "
  + "which is coded but is ruled out by character 5 'awns'\n"

const marked_chars = `
  *CHARACTER TYPES 2,RN 5,TE
  *DEPENDENT CHARACTERS 3,2:4
  *CHARACTER LIST
  #1. \i{}leaves\i0{} <shape>/ 1. linear/ 2. \u177? ovate/
  #2. leaves <cells>/ \u181?m thick/
  #3. \u233?pillets/ 1. awned/ 2. awnless/
  #4. awns/ 1. apical/ 2. as in \i{}Avena\i0{}/
  #5. <references>/
  `

const marked_items = [
  `*ITEM DESCRIPTIONS`,
  `# \i{}Poa annua\i0{} <L.>/ 1,1/2<\b{}rarely\b0{}> 2,80-120.50 3,1 4,2 `
    + `5<Bj\u246?rkman 1960, \i{}Symb. Bot.\i0{}>`,
  `# \i{}Iso\u235?tes\i0{} <L.>/ 1,1 3,2 4,1`,
].join("\n")

pub const marked: List<File> = [file_of("chars", marked_chars), file_of("items", marked_items)]

// Files, messages and exit codes.

test "files are read in any order" with scenarios {
  expect run("chars items", flies) == CommandResult { stdout: described }
  expect run("items chars", flies) == CommandResult { stdout: described }
  expect run("-w 20 items chars", flies).stdout.contains("  Wings present; red\n  or blue.\n")
}

test "each file may have a byte-order mark, and its own kind of line end" with scenarios {
  chars = "\u{feff}*CHARACTER LIST\r"
    + "#1. wings/ 1. absent/ 2. present/\r"
    + "#2. spots/ 1. red/ 2. black/\r"
    + "*DEPENDENT CHARACTERS 1,1:2\r"
  items = "\u{feff}*ITEM DESCRIPTIONS\r\n# Fly/ 1,2 2,2\r\n# Flea/ 1,1\r\n2,1\r\n"
  stdout = """
    Fly
      Wings present. Spots black.

    Flea
      Wings absent.

    """
  expect run("- chars", [file_of("chars", chars)], items) == CommandResult {
    stdout,
    stderr: "-:4: warning: Flea: omitted character 2 'spots', which is coded but is ruled "
      + "out by character 1 'wings'\n",
  }
}

test "a warning goes to standard error, and doesn't stop the run" with scenarios {
  expect run("chars items -", flies, input: "\n*KEY STATES 1,1/2") == CommandResult {
    stdout: described,
    stderr: "-:2: warning: *KEY STATES isn't supported, so it's skipped\n",
  }
}

test "every warning is printed, each with its own file and line" with scenarios {
  input = "*DEP CHA 1,1:2 *ITE DES\n# Bee/ 1,1\n2,2"
  reason = "omitted character 2 'wings', which is coded but is ruled out by character 1 'wings'"
  expect run("chars items -", flies, input) == CommandResult {
    stdout: "Fly\n  Wings present.\n\nFlea\n  Wings absent.\n\nBee\n  Wings present.\n",
    stderr: "items:2: warning: Fly: {reason}\n-:3: warning: Bee: {reason}\n",
  }
}

test "a mistake in the data prints no description" with scenarios {
  expect run("chars items -", flies, input: "*ITEM DESCRIPTIONS\n# Bee/\n1,3") == CommandResult {
    exit_code: 1,
    stderr: "-:3: error: character 1: there's no state 3 (they go from 1 to 2)\n",
  }

  expect run("items", flies) == CommandResult {
    exit_code: 1,
    stderr: "delta: error: no file has a *CHARACTER LIST with a character in it\n",
  }

  expect run("chars", flies) == CommandResult {
    exit_code: 1,
    stderr: "delta: error: no file has *ITEM DESCRIPTIONS with a taxon in them\n",
  }
}

test "a declared number of states catches a missing slash" with scenarios {
  lines = [
    "*CHARACTER LIST",
    "#1. petals/ 1. red 2. blue/",
    "*NUMBERS OF STATES 1,2",
    "*ITEM DESCRIPTIONS",
    "# A/ 1,1",
  ]
  expect run("plants", data_file(lines)) == CommandResult {
    exit_code: 1,
    stderr: "plants:3: error: character 1's number of states is 1, not 2\n",
  }
}

test "a wrong command line exits with 2" with scenarios {
  expect run("x", flies)
    == CommandResult { exit_code: 2, stderr: "delta: \"x\": no such file or folder\n" }
  expect run("", flies).exit_code == 2
  expect run("--width=-1 chars items", flies).exit_code == 2
  expect run("--help", flies).stdout.contains("usage")
}

test "a reader that goes away ends the tool with 141" with scenarios {
  on_machine(flies, () => {
    process = start_command("chars items")
    process.close_output()
    expect process.wait_for_exit(1m) == 141
  })
}

// Wording.

test "numbers are printed as they're written, with their ranges and extremes" with scenarios {
  lines = [
    "*CHARACTER TYPES 1,RN 2,IN 3,RN",
    "*CHARACTER LIST",
    "#1. leaves <length>/ cm long/",
    "#2. stamens <per flower>/",
    "#3. hardiness <lowest>/ °C/",
    "*ITEM DESCRIPTIONS",
    "# A/ 1,(1-)2-3.50-4(-9) 2,5/10 3,(-20-)-12--5",
    "# B/ 1,.5 2,2&4 3,-3",
  ]
  stdout = """
    A
      Leaves (1–)2–3.50–4(–9) cm long. Stamens (per flower) 5 or 10. Hardiness (lowest) (-20 to) -12 to -5 °C.

    B
      Leaves .5 cm long. Stamens (per flower) 2 and 4. Hardiness (lowest) -3 °C.

    """
  expect run("--width 0 plants", data_file(lines)) == CommandResult { stdout }
}

test "comments and implicit values go with any kind of value" with scenarios {
  lines = [
    "*IMPLICIT VALUES 2,1:2",
    "*CHARACTER LIST",
    "#1. petals <color>/ 1. white/ 2. pink/ 3. red/ 4. blue/",
    "#2. spines/ 1. absent/ 2. present/",
    "*ITEM DESCRIPTIONS",
    "# A/ 1<when dry>,1&3/4<rarely <if ever>> 2",
    "# B/ 1,4-2 2<on old stems>",
    "# C/ 1,V",
    "# D/ 1<not seen>",
  ]
  stdout = """
    A
      Petals (when dry) white and red, or blue (rarely (if ever)). Spines present.

    B
      Petals blue to red to pink. Spines present (on old stems).

    C
      Petals (color) variable. Spines absent.

    D
      Petals (color) unknown (not seen). Spines absent.

    """
  expect run("--width 0 plants", data_file(lines)) == CommandResult { stdout }
}

test "a remark after a text is in parentheses" with scenarios {
  lines = [
    "*CHARACTER TYPES 1,TE",
    "*CHARACTER LIST #1. habitat/ #2. wings/ 1. short/ 2. long/",
    "*ITEM DESCRIPTIONS",
    "# A/ 1<Hedges>",
    "<not checked> 2,1",
    "#+ A2/ 2,2",
    "# B/ 1<> <Marshes <wet>><one record> < > <see <fig>>",
    "# C/ 1<lowland>,U",
  ]
  stdout = """
    A
      Habitat: Hedges (not checked). Wings short.

    A2
      Habitat: Hedges (not checked). Wings long.

    B
      Habitat: Marshes (wet) (one record) (see (fig)).

    C
      Habitat: (lowland) unknown.

    """
  expect run("--width 0 plants", data_file(lines)) == CommandResult { stdout }
}

test "a feature that begins with a symbol gets no capital" with scenarios {
  lines = [
    "*CHARACTER TYPES 1,IN",
    "*CHARACTER LIST",
    "#1. n =/",
    "#2. n-alkanes/ 1. present/",
    "#3. α,β-unsaturated lactones/ 1. present/",
    "#4. ω-3/ω-6 ratio/ 1. high/",
    "#5. α/β-amyrin/ 1. absent/",
    "#6. x=7 race/ 1. known/",
    "#7. a fringe/ 1. present/",
    "#8. co-pigments/ 1. absent/",
    "#9. άνθη/ 1. λευκά/",
    "#10. pH/ 1. low/",
    "*ITEM DESCRIPTIONS",
    "# A/ 1,14 2,1 3,1 4,1 5,1 6,1 7,1 8,1 9,1 10,1",
  ]
  stdout = "A\n  n = 14. n-alkanes present. α,β-unsaturated lactones present. ω-3/ω-6 ratio high. "
    + "α/β-amyrin absent. x=7 race known. A fringe present. Co-pigments absent. Άνθη λευκά. pH low.\n"
  expect run("--width 0 plants", data_file(lines)) == CommandResult { stdout }
}

test "a comment that's left out leaves no stray space" with scenarios {
  lines = [
    "*ITEM SUBHEADINGS #1. Form <adult>./ #2. Leaves <cauline>:/",
    "*CHARACTER LIST",
    "#1. wings/ 1. short <when seen>./",
    "#2. blades <adult>: hairs/ 1. dense/",
    "#3. hairs (<mostly> simple)/ 1. about <at least>.5 mm long/",
    "#4. feuilles <adultes> : poils/ 1. denses/",
    "*ITEM DESCRIPTIONS",
    "# A/ 1,1 2,1 3,1 4,1",
  ]
  stdout = """
    A
      Form. Wings short.

      Leaves: Blades: hairs dense. Hairs (simple) about .5 mm long. Feuilles : poils denses.

    """
  expect run("--width 0 plants", data_file(lines)) == CommandResult { stdout }
}

test "a name's comments are joined, and a printed comment keeps its space after (" with scenarios {
  lines = [
    "*CHARACTER LIST",
    "#1. hairs (<mostly> simple)/ 1. dense/ 2. <neither> <nor>/",
    "*ITEM DESCRIPTIONS",
    "# Poa <L.> <not checked>/ 1,U",
    "# Briza/ 1,2",
  ]
  stdout = """
    Poa L. not checked
      Hairs ( (mostly) simple) unknown.

    Briza
      Hairs (simple) neither nor.

    """
  expect run("--width 0 plants", data_file(lines)) == CommandResult { stdout }
}

// Omission.

test "applicable and inapplicable states are judged together" with scenarios {
  lines = [
    "*CHARACTER LIST",
    "#1. wings/ 1. absent/ 2. short/ 3. long/",
    "#2. spots/ 1. red/ 2. black/",
    "*APPLICABLE CHARACTERS 1,2-3:2",
    "*INAPPLICABLE CHARACTERS 1,3:2",
    "*ITEM DESCRIPTIONS",
    "# A/ 1,3-1 2,1",
    "# B/ 1,1&3 2,1",
    "# C/ 1,V 2,2",
    "# D/ 1,- 2,U",
  ]
  stdout = """
    A
      Wings long to short to absent. Spots red.

    B
      Wings absent and long.

    C
      Wings variable. Spots black.

    D
      Wings not applicable.

    """
  expect run("--width 0 plants", data_file(lines)) == CommandResult {
    stdout,
    stderr: "plants:8: warning: B: omitted character 2 'spots', which is coded but is ruled "
      + "out by character 1 'wings'\n"
      + "plants:10: warning: D: omitted character 2 'spots', which is coded but is ruled "
      + "out by character 1 'wings'\n",
  }
}

test "rules in a circle are refused, even across directives" with scenarios {
  lines = [
    "*CHARACTER LIST",
    "#1. wings/ 1. absent/ 2. present/",
    "#2. spots/ 1. absent/ 2. present/",
    "*DEPENDENT CHARACTERS 1,1:2",
    "*APPLICABLE CHARACTERS 2,2:1",
    "*ITEM DESCRIPTIONS",
    "# A/ 1,2 2,2",
  ]
  expect run("plants", data_file(lines)) == CommandResult {
    exit_code: 1,
    stderr: "plants:5: error: characters depend on each other in a circle: 1 on 2 on 1\n",
  }
}

// Paragraphs and headings.

test "a flora has headed paragraphs, without the characters that it excludes" with scenarios {
  flora = """
    *ITEM SUBHEADINGS
    #3. Foliage/
    #1. Habit/
    #5. Spikelets: <see #6. Awns/ 1,2>/
    #3. Leaves./
    *NEW PARAGRAPHS AT CHARACTERS 6
    *EXCLUDE CHARACTERS 7
    """
  stdout = """
    Agrostis canina L.
      Habit. Culms 20–70 cm high; herbaceous.

      Leaves. Blades linear; 1–3 mm wide.

      Spikelets: Awns present.

      Awns dorsal.

    Poa annua L.
      Habit. Culms 5–30 cm high; herbaceous.

      Leaves. Blades linear to lanceolate to ovate.

      Spikelets: Awns absent.

    Poa annua (alpine)
      Habit. Culms 2–8 cm high; herbaceous.

      Leaves. Blades linear to lanceolate to ovate.

      Spikelets: Awns absent.

    Poacites
      Habit. Culms herbaceous.

    """
  expect run("specs chars items flora", grasses(flora))
    == CommandResult { stdout, stderr: awns_warning }
}

test "a heading waits for a later paragraph, and paragraphs are wrapped" with scenarios {
  flora = """
    *ITE SUB #6. Other notes/
    *NEW PAR AT CHA 4 7
    *INC ITE 4 1
    *INC ITE 2
    """
  stdout = """
    Agrostis canina L.
      Culms 20–70 cm high; herbaceous.
      Blades linear.

      Blades 1–3 mm wide. Awns present.

      Other notes. Awns dorsal.

      Distribution: Europe.

    Poa annua L.
      Culms 5–30 cm high; herbaceous. Blades
      linear to lanceolate to ovate.

      Awns absent.

    Poacites
      Culms herbaceous.

      Other notes. Distribution: fossil.

    """
  expect run("--width 40 specs chars items flora", grasses(flora))
    == CommandResult { stdout, stderr: awns_warning }
}

test "a taxon with nothing left gets no heading" with scenarios {
  flora = """
    *EXCLUDE CHARACTERS 5
    *INCLUDE CHARACTERS 4-6
    *INCLUDE ITEMS
    *EXCLUDE ITEMS 3-4
    *ITEM SUBHEADINGS #5. Spikelets/
    """
  stdout = """
    Agrostis canina L.
      Blades 1–3 mm wide.

      Spikelets. Awns dorsal.

    Poa annua L.
      Nothing to describe.

    """
  expect run("specs chars items flora", grasses(flora))
    == CommandResult { stdout, stderr: awns_warning }
}

// Choosing taxa.

test "a mistake in choosing the items is an error at its line" with scenarios {
  (input, message) = each(
    ("*INC ITE 1\n2-3", "there's no taxon 3 (they go from 1 to 2)"),
    ("*EXC ITE\n0", "there's no taxon 0 (they go from 1 to 2)"),
    ("*EXC ITE\n2-1\n", "the range 2-1 is backward"),
    ("*INC ITE 1\n# Bee/", "expected a taxon number, but found '#'"),
    ("*EXC ITE 1\n*EXC ITE 2\n*EXC ITE <1>", "*EXCLUDE ITEMS leaves no taxon to describe"),
    ("\n*EXC ITE 2\n*INC ITE 2", "*EXCLUDE ITEMS leaves no taxon to describe"),
  )
  expect run("chars - items", flies, input)
    == CommandResult { exit_code: 1, stderr: "-:2: error: {message}\n" }
}

test "a number that's no item is an error at its own line" with scenarios {
  flora = "*INCLUDE CHARACTERS 1-7\n*INCLUDE ITEMS 1\n  3-5\n"
  expect run("specs chars items flora", grasses(flora)) == CommandResult {
    exit_code: 1,
    stderr: "flora:3: error: there's no taxon 5 (they go from 1 to 4)\n",
  }
}

const bees = "*ITE DES # Apis mellifera <L., 1758>/ # Apisoma/ # Apis/ # Bombus/ *EXC ITE 4"

test "--taxon matches whole words at the start of a printed name, and prints a taxon once"
    with scenarios {
  (options, printed) = each(
    ("--taxon Apis", "Apis mellifera L., 1758|Apis"),
    ("--taxon 'Apis mellifera L., 1758'", "Apis mellifera L., 1758"),
    ("--taxon Apis --taxon 'Apis mellifera' --taxon Apis", "Apis mellifera L., 1758|Apis"),
    ("--taxon Apisoma --taxon 'Apis mellifera'", "Apis mellifera L., 1758|Apisoma"),
  )
  stdout = printed.split('|').map(name => "{name}\n  Nothing to describe.\n").join("\n")
  expect run("{options} chars -", flies, input: bees) == CommandResult { stdout }
}

test "a name that matches no chosen taxon exits with 2, and prints no description" with scenarios {
  name = each("Bombus", "apis", "Api", "Apis ", "mellifera", "")
  expect run("--taxon Apis --taxon '{name}' chars -", flies, input: bees)
    == CommandResult { exit_code: 2, stderr: "delta: error: no chosen taxon matches '{name}'\n" }
}

test "each unmatched name follows the warnings, unless the data has a mistake" with scenarios {
  command = "--taxon Bee --taxon Ant chars items -"
  expect run(command, flies, input: "*ITE DES *COMMENT # Bee/") == CommandResult {
    exit_code: 2,
    stderr: "-:1: warning: the taxon Bee is part of a *COMMENT, so it isn't read\n"
      + "delta: error: no chosen taxon matches 'Bee'\n"
      + "delta: error: no chosen taxon matches 'Ant'\n",
  }

  for input in ["*EXC ITE 1-2", "*INC ITE 3", "*EXC CHA 3", "*ITE DES # Wasp/ 1,3"] {
    expect run(command, flies, input).exit_code == 1
  }
}

test "a variant that's chosen by name inherits from an excluded main item" with scenarios {
  flora = "*EXCLUDE ITEMS 2"
  stdout = """
    Poa annua (alpine)
      Culms 2–8 cm high; herbaceous. Blades linear to lanceolate to ovate. Awns absent.

    """
  expect run("--width 0 --taxon Poa --taxon 'Poa annua' specs chars items flora", grasses(flora))
    == CommandResult { stdout }
}

test "--taxon can't bring back an excluded taxon" with scenarios {
  flora = "*EXCLUDE ITEMS 1"
  expect run("--taxon Poacites --taxon Agrostis specs chars items flora", grasses(flora))
    == CommandResult { exit_code: 2, stderr: "delta: error: no chosen taxon matches 'Agrostis'\n" }
}

// Typesetting marks.

test "--taxon and the description go by the cleaned words" with scenarios {
  stdout = "Poa annua L.\n  Leaves linear or ± ovate (rarely); 80–120.50 µm thick. Épillets awned. "
    + "Awns as in Avena. References: Björkman 1960, Symb. Bot.\n"
  expect run("--width 0 --taxon Poa chars items", marked) == CommandResult { stdout }
}

test "headings and warnings go by the cleaned words" with scenarios {
  flora = [`*ITEM SUBHEADINGS`, `#1. \b{}Foliage.\b0{}/`, `#3. \b{}Flowers\b0{}/`]
  expect run("--taxon Isoëtes chars items -", marked, flora.join("\n")) == CommandResult {
    stdout: "Isoëtes L.\n  Foliage. Leaves linear.\n\n  Flowers. Épillets awnless.\n",
    stderr: "items:3: warning: Isoëtes L.: omitted character 4 'awns', which is coded but is "
      + "ruled out by character 3 'épillets'\n",
  }
}

test "wrapping goes by the cleaned words" with scenarios {
  stdout = """
    Poa annua L.
      Leaves linear or ± ovate
      (rarely); 80–120.50 µm
      thick. Épillets awned. Awns
      as in Avena. References:
      Björkman 1960, Symb. Bot.

    """
  expect run("--width 30 --taxon 'Poa annua L.' chars items", marked) == CommandResult { stdout }
}

test "what isn't a mark, or is left by cleaning, is printed with no warning" with scenarios {
  others = `a\par{}b \I{}c \i d \u246 e \u-3913? f \u55296? g \u1114112? h \u? i`
  input: List<Str> = [
    `*CHARACTER TYPES 1,TE`,
    `*CHARACTER LIST`,
    `#1. <notes>/`,
    `*ITEM DESCRIPTIONS`,
    "# A/ 1<{others}>",
    `# B/ 1<\u92?i{} j \\i{}i{} k \u0246? \u215?\b0{} l>`,
  ]
  stdout = "A\n  Notes: {others}.\n\nB\n  Notes: " + `\i{} j \i{} k ö × l.` + "\n"
  expect run("--width 0 -", marked, input.join("\n")) == CommandResult { stdout }
}

test "marks may stand among the punctuation and the values" with scenarios {
  input = [
    `*CHARACTER LIST`,
    `\b{}#1. petals/\b0{} 1. \i{}white/\i0{} 2. pink/ 3. red/`,
    `*ITEM DESCRIPTIONS`,
    `\i{}# Rosa \u215?alba/\i0{} \b{}1,1-3\b0{}`,
    `# \i{}Rosa gallica/ 1,\b{}3`,
  ]
  stdout = "Rosa ×alba\n  Petals white to pink to red.\n\nRosa gallica\n  Petals red.\n"
  expect run("-", marked, input.join("\n")) == CommandResult { stdout }
}

test "a text that cleaning leaves blank is an error at its line" with scenarios {
  input = [`*ITEM DESCRIPTIONS`, `# \i{}Poa\i0{}/ 1,1`, `# Briza/ 1,2 5<\i{} \i0{}>`]
  expect run("chars -", marked, input.join("\n"))
    == CommandResult { exit_code: 1, stderr: "-:3: error: expected a value for character 5\n" }
}

test "the NAME of --taxon is taken as typed" with scenarios {
  expect run(`--taxon '\i{}Poa' chars items`, marked) == CommandResult {
    exit_code: 2,
    stderr: `delta: error: no chosen taxon matches '\i{}Poa'` + "\n",
  }
}

// The signs for less and more.

test "the marks for less and more are printed as signs, in a comment or out of one" with scenarios {
  lines = [
    `*CHARACTER LIST`,
    `#1. petals/ 1. red/ 2. blue/`,
    `#2. sepals/ 1. \u60? 5 mm/ 2. \u062?5 mm/`,
    `*ITEM DESCRIPTIONS`,
    `# A/ 1,1<not \u62?/2\u60? though> 2,1/2`,
    `# B/ 1,1<if \u60? 5 mm> 2,1`,
    `# C/ 1,2<if \u62? 5 mm <or \u62?4>> 2,2`,
  ]
  stdout = """
    A
      Petals red (not >/2< though). Sepals < 5 mm or >5 mm.

    B
      Petals red (if < 5 mm). Sepals < 5 mm.

    C
      Petals blue (if > 5 mm (or >4)). Sepals >5 mm.

    """
  expect run("--width 0 plants", data_file(lines)) == CommandResult { stdout }
}

test "the marks for less and more don't make a comment" with scenarios {
  lines = [
    `*CHARACTER LIST #1. petals/ 1. red/ 2. blue/`,
    `*ITEM DESCRIPTIONS`,
    `# A/ 1,1\u60?rarely\u62?`,
  ]
  expect run("--width 0 plants", data_file(lines)) == CommandResult {
    exit_code: 1,
    stderr: "plants:3: error: expected a space after character 1's value, but found '<rarely>'\n",
  }
}

test "typed signs that hide a taxon get a warning" with scenarios {
  lines = [
    "*CHARACTER LIST #1. wings/ 1. short/ 2. long/",
    "*ITEM DESCRIPTIONS",
    "# A/ 1,1<rarely <5 mm>",
    "# B/ 1,2<usually >8 mm>",
  ]
  expect run("--width 0 plants", data_file(lines)) == CommandResult {
    stdout: "A\n  Wings short (rarely (5 mm) # B/ 1,2(usually )8 mm).\n",
    stderr: "plants:4: warning: {closes_comment}\n",
  }
}

test "typed signs that hide a state get a warning" with scenarios {
  lines = [
    "*CHARACTER LIST", "#1. wings/", "1. < 5 mm/", "2. > 5 mm/", "*ITEM DESCRIPTIONS", "# A/ 1,1",
  ]
  expect run("--width 0 plants", data_file(lines)) == CommandResult {
    stdout: "A\n  Wings 5 mm.\n",
    stderr: "plants:4: warning: {closes_comment}\n",
  }
}
