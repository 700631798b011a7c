import ./helpers { outcome, plants }

test "a paragraph begins at each character that's named, described or not" {
  list = "{plants} *NEW PARAGRAPHS AT CHARACTERS 5-6 1 *NEW PAR AT CHA 3 <4> *NEW PAR AT CHA"
  expect outcome(list, "#A/ 1,1 2,1 3,2 4,20 7,5 #B/ 6,1 #C/").lines() == [
    "A: Petals white. Leaves ovate. ¶ Leaves 2 cm long. Stamens (per flower) 20. ¶ pH of sap 5.",
    "B: Écologie: wild.",
    "C: ",
  ]
}

test "a heading is printed once, before the first character that it covers and that's described" {
  list = "{plants} *ITEM SUBHEADINGS #6. Other/ #2. Foliage/ *ITE SUB #2. Parts/ *NEW PAR AT CHA 4"
  expect outcome(list, "#A/ 1,1 3,2 4,20 7,5 #B/ 4,20 5<Bogs> #C/ 1,1 6,1 #D/").lines() == [
    "A: Petals white. ¶ Parts. Leaves 2 cm long. ¶ Stamens (per flower) 20. ¶ Other. pH of sap 5.",
    "B: Parts. Stamens (per flower) 20. Habitat: Bogs.",
    "C: Petals white. ¶ Other. Écologie: wild.",
    "D: ",
  ]
}

test "a heading is printed as written, without comments, and gets a period if it needs one" {
  (written, printed) = each(
    ("flowers", "flowers."),
    ("Flowers.", "Flowers."),
    ("Flowers: <see #6. Awns/ 1,2>", "Flowers:"),
    ("Look!", "Look!"),
    ("Native?", "Native?"),
    ("<a> Buds and/or\n flowers <b>, if any;", "Buds and/or flowers, if any;."),
  )
  expect outcome("{plants} *ITE SUB <c> # 1. {written}/<d>", "#A/ 1,1")
    == "A: {printed} Petals white."
}
