const plants = """
  *CHARACTER TYPES 3,RN 4,IN 5,TE 7,RN
  *CHARACTER LIST
  #1. petals <color>/ 1. white/ 2. pink <or rose>/ 3. red/ 4. blue/
  #2. leaves <shape>/ 1. ovate/ 2. linear/
  #3. leaves <length>/ cm long/
  #4. stamens <per flower>/
  #5. <habitat>/
  #6. <écologie>/ 1. wild/ 2. grown/
  #7. pH of sap/
  """

// Returns a line for each taxon and then for each warning, or else the error.
fn outcome(list: Str, items_text: Str) -> Text {
  files = [
    File { name: "list", contents: list.bytes },
    File { name: "items", contents: concat(["*ITE DES ", items_text]) },
  ]
  report = describe(files) catch Problem(problem) { return "error: {problem.message}" }
  lines = report.descriptions.map(description => "{description.name}: {description.paragraph}")
  (lines + report.warnings.map(warning => "{warning.place.line}: {warning.message}")).join("\n")
}

test "alternatives, combinations and ranges" {
  expect outcome(plants, "#A/ 1,1/3") == "A: Petals white or red."
  expect outcome(plants, "#A/ 1,1-3") == "A: Petals white to pink to red."
  expect outcome(plants, "#A/ 1,1&3/4<rarely <if ever>>")
    == "A: Petals white and red, or blue (rarely (if ever))."
  expect outcome(plants, "#A/ 3<when dry>,(1-)2-3.50/9")
    == "A: Leaves (when dry) (1–)2–3.50 cm long or 9 cm long."
}

test "sentences follow the character list, and share a subject" {
  expect outcome(plants, "# Rosa canina <L.>/ 7,5.5 6,1 5<Hedges <old>, etc.> 4,20 3,2 2,1 #B/ 2,2")
    == "Rosa canina L.: Leaves ovate; 2 cm long. Stamens (per flower) 20. "
      + "Habitat: Hedges (old), etc. Écologie: wild. pH of sap 5.5.\nB: Leaves linear."
}

test "special values say which feature they're about" {
  expect outcome(plants, "#A/ 1,V 2,1/- 3,U 5,U")
    == "A: Petals (color) variable. Leaves (shape) ovate or not applicable. "
      + "Leaves (length) unknown. Habitat: unknown."
}

test "mistakes in an item are refused" {
  expect outcome(plants, "#A/ 1,1 1,2") == "error: character 1 is coded twice for A"
  expect outcome(plants, "# / 1,1") == "error: this taxon has no name"
  expect outcome(plants, "#A 1,1/2 #B/")
    == "error: a taxon's name has to end with '/' and then a space or a new line"
}

test "a number with a bare unit says what was measured" {
  expect outcome(
    "*CHA TYP 1-2,RN *CHA LIS #1. pod <length>/ mm/ #2. pod <width>/ mm/",
    "#A/ 1,9 2,3",
  ) == "A: Pod (length) 9 mm. Pod (width) 3 mm."
}
