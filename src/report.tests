import ./helpers { insects, outcome }

const plants = """
  *CHARACTER TYPES 3,RN 4,IN 5,TE 7,RN
  *CHARACTER LIST
  #1. petals <color>/ 1. white/ 2. pink <or rose>/ 3. red/ 4. blue/
  #2. leaves <shape>/ 1. ovate/ 2. linear/
  #3. leaves <length>/ cm long/
  #4. stamens <per flower>/
  #5. <habitat>/
  #6. <écologie>/ 1. wild/ 2. grown/
  #7. pH of sap/
  """

test "alternatives, combinations and ranges" {
  expect outcome(plants, "#A/ 1,1/3") == "A: Petals white or red."
  expect outcome(plants, "#A/ 1,1-3") == "A: Petals white to pink to red."
  expect outcome(plants, "#A/ 1,1&3/4<rarely <if ever>>")
    == "A: Petals white and red, or blue (rarely (if ever))."
  expect outcome(plants, "#A/ 3<when dry>,(1-)2-3.50/9")
    == "A: Leaves (when dry) (1–)2–3.50 cm long or 9 cm long."
}

test "sentences follow the character list, and share a subject" {
  expect outcome(plants, "# Rosa canina <L.>/ 7,5.5 6,1 5<Hedges <old>, etc.> 4,20 3,2 2,1 #B/ 2,2")
    == "Rosa canina L.: Leaves ovate; 2 cm long. Stamens (per flower) 20. "
      + "Habitat: Hedges (old), etc. Écologie: wild. pH of sap 5.5.\nB: Leaves linear."
}

test "special values say which feature they're about" {
  expect outcome(plants, "#A/ 1,V 2,1/- 3,U 5,U")
    == "A: Petals (color) variable. Leaves (shape) ovate or not applicable. "
      + "Leaves (length) unknown. Habitat: unknown."
}

test "mistakes in an item are refused" {
  expect outcome(plants, "#A/ 1,1 1,2") == "error: character 1 is coded twice for A"
  expect outcome(plants, "# / 1,1") == "error: this taxon has no name"
  expect outcome(plants, "#A 1,1/2 #B/")
    == "error: a taxon's name has to end with '/' and then a space or a new line"
}

test "a number with a bare unit says what was measured" {
  expect outcome(
    "*CHA TYP 1-2,RN *CHA LIS #1. pod <length>/ mm/ #2. pod <width>/ mm/",
    "#A/ 1,9 2,3",
  ) == "A: Pod (length) 9 mm. Pod (width) 3 mm."
}

const spots_warning =
  "1: A: omitted character 2 'spots', which is coded but is ruled out by character 1 'wings'"

test "a character is omitted, with a warning, when every possible state rules it out" {
  rules = each(
    "*DEP CHA 1,1/3:2",
    "*INA CHA 1,1:2 1,3:2",
    "*APP CHA 1,2:2",
    "*APP CHA 1,1-2:2 *DEP CHA 1,1:2",
  )
  expect outcome(insects + rules, "#A/ 1,1 2,2") == "A: Wings absent.\n{spots_warning}"
  expect outcome(insects + rules, "#A/ 2,2 1,1/3")
    == "A: Wings absent or vestigial.\n{spots_warning}"
  expect outcome(insects + rules, "#A/ 1,1<or /2> 2,2")
    == "A: Wings absent (or /2).\n{spots_warning}"
  expect outcome(insects + rules, "#A/ 1,1 2,-") == "A: Wings absent."
  expect outcome(insects + rules, "#A/ 1,1") == "A: Wings absent."
}

test "a character is kept if any possible state allows it, even in the middle of a range" {
  wings = each("1,1-3", "1,3-1", "1,1/2", "1,1&2", "1,V", "1,U", "1,1/U", "1<lost>", "1,2/-", "")
  expect outcome(insects + "*DEP CHA 1,1/3:2", "#A/ {wings} 2,2").ends_with(" Spots present.")
}

test "applicable states add up" {
  expect outcome(insects + "*APP CHA 1,2:2 1,3:2", "#A/ 1,3 2,2")
    == "A: Wings vestigial. Spots present."
  expect outcome(insects + "*APP CHA 1,2:2 1,3:2", "#A/ 1,2 2,2")
    == "A: Wings small. Spots present."
}

test "what depends on an omitted character is omitted too" {
  expect outcome(insects + "*DEP CHA 2,1:3 1,1:2", "#A/ 1,1 2,2\n3,1")
    == "A: Wings absent.\n{spots_warning}\n"
      + "2: A: omitted character 3 'dots', which is coded but is ruled out by character 2 'spots'"
}

test "mistakes in a rule are refused" {
  expect outcome(insects + "*DEP CHA 1,1:2 2,1:3 3,1:1", "#A/")
    == "error: characters depend on each other in a circle: 1 on 3 on 2 on 1"
  expect outcome(insects + "*DEP CHA 1,1:1-3", "#A/")
    == "error: characters depend on each other in a circle: 1 on 1"
  expect outcome(insects + "*DEP CHA 1,4:2", "#A/")
    == "error: there's no state 4 (they go from 1 to 3)"
  expect outcome(insects + "*DEP CHA 1,1", "#A/") == "error: expected ':'"
  expect outcome(plants + " *DEP CHA 3,1:2", "#A/")
    == "error: character 3 has no states, so it can't control others"
}

test "implicit values are described, and control other characters" {
  list = insects + "*IMPLICIT VALUES 1,1:2 2-3,2 *DEP CHA 1,1:2-3"
  expect outcome(list, "#A/") == "A: Wings absent."
  expect outcome(list, "#A/ 2,1") == "A: Wings absent.\n{spots_warning}"
  expect outcome(list, "#A/ 1<in males> 3,1")
    == "A: Wings small (in males). Spots present. Dots red."
  expect outcome(list, "#A/ 1,U") == "A: Wings unknown. Spots present. Dots black."
  expect outcome(insects + "*IMP VAL 1-2,3", "#A/")
    == "error: character 2: there's no state 3 (they go from 1 to 2)"
  expect outcome(plants + " *IMP VAL 3,1", "#A/") == "error: character 3 has no states"
}

test "a variant inherits from its main item, and not from another variant" {
  expect outcome(insects + "*DEP CHA 1,1:2 *IMP VAL 2,1", "#A/ 1,2 2,2 #+B/ 1,1 #+ C/ 3,1 #D/")
    == """
      A: Wings small. Spots present.
      B: Wings absent.
      C: Wings small. Spots present. Dots red.
      D: Spots absent.
      """
  expect outcome(insects, "#+B/") == "error: the variant B has to follow a main item"
}

test "a Greek letter that's a symbol isn't made a capital" {
  expect outcome("*CHA LIS #1. β-carotene/ 1. present/", "#A/ 1,1") == "A: β-carotene present."
}

const wings_then_spots = "*DEP CHA 1,1:2 2,1:3"

test "a variant doesn't inherit a - that only repeats a rule" {
  expect outcome(insects + wings_then_spots, "#A/ 1,1 2,- 3,- #+B/ 1,2 3,1")
    == "A: Wings absent.\nB: Wings small. Dots red."
}

test "a variant takes an implicit value in place of a ruled-out -, but inherits any other -" {
  items_text = "#A/ 1,1 2,- #+B/ 1,2 #C/ 1,2 2,- #+D/ 1,2"
  expect outcome(insects + "{wings_then_spots} *IMP VAL 2,1", items_text) == """
    A: Wings absent.
    B: Wings small. Spots absent.
    C: Wings small. Spots not applicable.
    D: Wings small. Spots not applicable.
    """
}

test "a variant inherits a value that was omitted from its main item, unless it's a lone -" {
  expect outcome(insects + wings_then_spots, "#A/ 1,1 2,-/2 #+B/ 1,2")
    == "A: Wings absent.\nB: Wings small. Spots not applicable or present.\n{spots_warning}"
  expect outcome(plants + " *DEP CHA 2,1:1 *IMP VAL 2,1 2,2", "#A/ 2,1 1,1-3 #+B/ 2,2 #C/") == """
    A: Leaves ovate.
    B: Petals white to pink to red. Leaves linear.
    C: Leaves linear.
    1: A: omitted character 1 'petals (color)', which is coded but is ruled out by character 2 'leaves (shape)'
    """
}

test "a comment on a ruled-out - gets a warning, unless it's blank" {
  list = insects + wings_then_spots
  remarked = each("2,-<but see Smith>", "2<but see Smith>,-", "2<>,- <> <but see Smith>")
  expect outcome(list, "#A/ 1,1 {remarked} #+B/ 1,2")
    == "A: Wings absent.\nB: Wings small.\n{spots_warning}"
  expect outcome(list, "#A/ 1,1 {each("2,-", "2,-<>", "2< >,-<\n> <>")}") == "A: Wings absent."
}

test "of two settings for a type or an implicit value, the later counts, with no warning" {
  expect outcome("*CHA TYP 1,TE 1,IN *CHA LIS #1. legs/", "#A/ 1,6") == "A: Legs 6."
  expect outcome(insects + "*IMP VAL 1-2,1 *IMP VAL 2,2", "#A/")
    == "A: Wings absent. Spots present."
}

test "a missing slash between states gets no warning, but a declared count catches it" {
  list = "*CHA LIS #1. petals/ 1. red 2. blue/"
  expect outcome(list, "#A/ 1,1") == "A: Petals red 2. blue."
  expect outcome("{list} *NUM OF STA 1,2", "#A/ 1,1")
    == "error: character 1's number of states is 1, not 2"
}

test "a paragraph begins at each character that's named, described or not" {
  list = "{plants} *NEW PARAGRAPHS AT CHARACTERS 5-6 1 *NEW PAR AT CHA 3 <4> *NEW PAR AT CHA"
  expect outcome(list, "#A/ 1,1 2,1 3,2 4,20 7,5 #B/ 6,1 #C/").lines() == [
    "A: Petals white. Leaves ovate. ¶ Leaves 2 cm long. Stamens (per flower) 20. ¶ pH of sap 5.",
    "B: Écologie: wild.",
    "C: ",
  ]
}

test "a heading is printed once, before the first character that it covers and that's described" {
  list = "{plants} *ITEM SUBHEADINGS #6. Other/ #2. Foliage/ *ITE SUB #2. Parts/ *NEW PAR AT CHA 4"
  expect outcome(list, "#A/ 1,1 3,2 4,20 7,5 #B/ 4,20 5<Bogs> #C/ 1,1 6,1 #D/").lines() == [
    "A: Petals white. ¶ Parts. Leaves 2 cm long. ¶ Stamens (per flower) 20. ¶ Other. pH of sap 5.",
    "B: Parts. Stamens (per flower) 20. Habitat: Bogs.",
    "C: Petals white. ¶ Other. Écologie: wild.",
    "D: ",
  ]
}

test "a heading is printed as written, without comments, and gets a period if it needs one" {
  (written, printed) = each(
    ("flowers", "flowers."),
    ("Flowers.", "Flowers."),
    ("Flowers: <see #6. Awns/ 1,2>", "Flowers:"),
    ("Look!", "Look!"),
    ("Native?", "Native?"),
    ("<a> Buds and/or\n flowers <b>, if any;", "Buds and/or flowers, if any;."),
  )
  expect outcome("{plants} *ITE SUB <c> # 1. {written}/<d>", "#A/ 1,1")
    == "A: {printed} Petals white."
}

test "lists of characters add up, EXCLUDE wins, and an empty list has no effect" {
  choice = each(
    "*INCLUDE CHARACTERS 3 1",
    "*INC CHA 3 *INC CHA *INC CHA 1 1 <2>",
    "*EXCLUDE CHARACTERS 2 *INC CHA <1>",
    "*EXC CHA 2 *INC CHA 1-3 *EXC CHA",
  )
  expect outcome(insects + choice, "#A/ 1,2 2,2 3,1") == "A: Wings small. Dots red."
  expect outcome(insects + "*INC CHA 2 *EXC CHA 2", "#A/ 1,2 2,2 3,1") == "A: "
}

test "a character that isn't chosen still rules out others and is checked, but gets no warning" {
  list = insects + wings_then_spots
  expect outcome("{list} *INC CHA 2", "#A/ 1,1 2,2 3,1") == "A: \n{spots_warning}"
  expect outcome("{list} *INC CHA 1", "#A/ 1,1 2,2 3,1") == "A: Wings absent."
  expect outcome("{list} *INC CHA 1", "#A/ 2,3")
    == "error: character 2: there's no state 3 (they go from 1 to 2)"
}

test "items are chosen by number, variants included, and keep their order" {
  choice =
    each("*INCLUDE ITEMS 4 2", "*EXCLUDE ITEMS 1 *INC ITE *EXC ITE 3", "*EXC ITE 3 *INC ITE 2-4")
  expect outcome("{insects} *ITE DES #A/ 1,2 {choice}", "#+B/ 2,1 #C/ #D/")
    == "B: Wings small. Spots absent.\nD: "
}

test "an item that isn't chosen is still checked, and loses only its warnings of omissions" {
  list = "{insects}{wings_then_spots} *EXC ITE 2"
  expect outcome(list, "#A/ 1,1 2,2 #B/ 1,1 2,2 *COMMENT 3,1")
    == "A: Wings absent.\n1: '3,1' is part of a *COMMENT, so it isn't read\n{spots_warning}"
  expect outcome(list, "#A/ #B/ 1,1 1,2") == "error: character 1 is coded twice for B"
}

test "capitals, shared sentences and a heading's period go by the words without their styles" {
  list = `*CHA LIS #1. \i{}leaves\i0{}/ 1. flat/ #2. leaves/ 1. red/ *ITE SUB #1. \b{}Habit:\b0{}/`
  expect outcome(list, `\i{}# Poa/\i0{} 1,\b{}1 2,1`) == "Poa: Habit: Leaves flat; red."
}

test "what's only italics or bold is the same mistake as a blank" {
  (list, coded) = each(
    ("*CHA LIS #1. a/ 1. b/", "#@/"),
    ("*CHA LIS #1. @/ 1. b/", "#A/"),
    ("*CHA LIS #1. a/ 1. @/", "#A/"),
    ("*CHA LIS #1. a/ 1. b/ *ITE SUB #1. @/", "#A/"),
    ("*CHA TYP 1,TE *CHA LIS #1. a/", "#A/ 1<@>"),
  )
  found = outcome(list.replace("@", `\i{} \i0{}`), coded.replace("@", `\b{}\b0{}`))
  expect found.starts_with("error: ")
  expect found == outcome(list.replace("@", " "), coded.replace("@", ""))
}

test "a warning has the cleaned words, and the file's own line" {
  list = `*DEP CHA 1,1:2 *CHA LIS #1. \u233?pis/ 1. none/ #2. awns/ 1. long/`
  expect outcome(list, `# Iso\u235?tes/\u10?1,1` + "\n" + `\u13?2,1` + "\n")
    == "Isoëtes: Épis none.\n2: Isoëtes: omitted character 2 'awns', which is coded but is ruled "
      + "out by character 1 'épis'"
}

// A comment that may follow a value, and what it adds to the description.
table Remark | code: Str         | printed: Str {
  empty      | "<>"              | ""
  blank      | ` < \i{}\u10?>`   | ""
  tight      | "<a>"             | " (a)"
  spaced     | " < b c. >"       | " (b c.)"
  next_line  | "\n<d <e>>"       | " (d (e))"
  taxon      | "\n<# B/ 5<Bog>>" | " (# B/ 5(Bog))"
}

test "remarks leave any value as it was, and each follows it in parentheses" (
  remarks: List<Remark>,
) {
  coded = remarks.map(remark => remark.code).join("")
  printed = remarks.map(remark => remark.printed).join("")
  for value in [
    "5<Hedges>",
    "5<> < ><Old <dry> walls>",
    "5,U",
    "5<a><b>,-",
    "1,1-3",
    "3,2",
    "4,V",
  ] {
    alone = outcome(plants, "#A/ {value}").trim_suffix(".")
    expect outcome(plants, "#A/ {value}{coded}") == "{alone}{printed}."
  }
}

// What may follow a feature's first letter, and whether that shows the letter to be a symbol.
table Sequel    | code: Str      | printed: Str | is_symbol: Bool {
  hyphen        | "-3-ol"        | "-3-ol"      | true
  greek_hyphen  | "-3/ω-6"       | "-3/ω-6"     | true
  typeset       | `\u8208?ω`     | "\u{2010}ω"  | true
  unbroken      | `\u8209?ω`     | "\u{2011}ω"  | true
  comma         | ",β-ol"        | ",β-ol"      | true
  slash         | "/β ratio"     | "/β ratio"   | true
  equals        | "=ω"           | "=ω"         | true
  spaced_equals | "\n  = ω"      | " = ω"       | true
  italic        | `\i0{}-ω`      | "-ω"         | true
  commented     | " <haploid> =" | " ="         | true
  comment_comma | " <or m>,β"    | ",β"         | true
  word          | "ω"            | "ω"          | false
  later_hyphen  | "ω-ol"         | "ω-ol"       | false
  later_comma   | "ω, or/and"    | "ω, or/and"  | false
  later_equals  | "ω = 2"        | "ω = 2"      | false
  period        | ".ω."          | ".ω."        | false
}

test "any letter keeps its case just where it's a symbol, in any sentence" {
  (small, capital) =
    each(("n", "N"), ("é", "É"), ("x\u{304}", "X\u{304}"), ("α", "Α"), ("ж", "Ж"), ("N", "N"))
  sequel = each(Sequel.all)
  list = "*CHA LIS #1. a - b/ 1. c/ #2. {small}{sequel.code}/ 1. d/"
  sentence = "{if sequel.is_symbol { small } else { capital }}{sequel.printed} d."
  expect outcome(list, "#A/ 2,1 #B/ 1,1 2,1") == "A: {sentence}\nB: A - b c. {sentence}"
}

// The `@` stands for comments that are left out.
table Wording     | code: Str    | printed: Str {
  period          | "a @. b"     | "a. b"
  colon           | "a\n@: b"    | "a: b"
  ratio           | "1 @:5"      | "1:5"
  exclamation     | "a  @! b"    | "a! b"
  question        | "a @? b"     | "a? b"
  comma           | "a @, b"     | "a, b"
  semicolon       | "a @; b"     | "a; b"
  closing         | "(a @) b"    | "(a) b"
  opening         | "a (@ b)"    | "a (b)"
  opening_line    | "a (@\n b)"  | "a (b)"
  tight           | "a (@b c)"   | "a (b c)"
  fraction        | "a @.5 b"    | "a .5 b"
  opened_fraction | "a (@ .5)"   | "a (.5)"
  set_off         | "a @ : b ."  | "a : b ."
  set_off_opening | "a ( @ b)"   | "a ( b)"
  no_comment_near | "a ! ( b @c" | "a ! ( b c"
  word            | "a @ b"      | "a b"
  dash            | "a @-b"      | "a -b"
}

test "wherever comments are left out, just the spaces that belong there remain" {
  wording = each(Wording.all)
  (worded, blank) = each(
    ("<x>", "<>"),
    ("<x.><(y>", "<><\n>"),
    ("<x <y>>\n<>", "< > <>"),
    (`\i{}<x>\i0{}`, `\b{}<\b0{}>`),
  )

  // A name and a text's feature print their comments, so only blank ones are left out there.
  (phrase, name) = (wording.code.replace("@", worded), wording.code.replace("@", blank))
  list = "*CHA TYP 2,RN 3,TE *ITE SUB #1. H {phrase} h/ *CHA LIS #1. F {phrase}/ 1. {phrase} s/ "
    + "#2. N/ {phrase} u/ #3. T {name}/"
  words = wording.printed
  expect outcome(list, "# {name}/ 1,1 2,7 3<t>")
    == "{words}: H {words} h. F {words} {words} s. N 7 {words} u. T {words}: t."
}
