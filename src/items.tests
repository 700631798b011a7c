import ./helpers { insects, outcome, plants, spots_warning, wings_then_spots }

test "mistakes in an item are refused" {
  expect outcome(plants, "#A/ 1,1 1,2") == "error: character 1 is coded twice for A"
  expect outcome(plants, "# / 1,1") == "error: this taxon has no name"
  expect outcome(plants, "#A 1,1/2 #B/")
    == "error: a taxon's name has to end with '/' and then a space or a new line"
}

test "implicit values are described, and control other characters" {
  list = insects + "*IMPLICIT VALUES 1,1:2 2-3,2 *DEP CHA 1,1:2-3"
  expect outcome(list, "#A/") == "A: Wings absent."
  expect outcome(list, "#A/ 2,1") == "A: Wings absent.\n{spots_warning}"
  expect outcome(list, "#A/ 1<in males> 3,1")
    == "A: Wings small (in males). Spots present. Dots red."
  expect outcome(list, "#A/ 1,U") == "A: Wings unknown. Spots present. Dots black."
  expect outcome(insects + "*IMP VAL 1-2,3", "#A/")
    == "error: character 2: there's no state 3 (they go from 1 to 2)"
  expect outcome(plants + " *IMP VAL 3,1", "#A/") == "error: character 3 has no states"
}

test "a variant inherits from its main item, and not from another variant" {
  expect outcome(insects + "*DEP CHA 1,1:2 *IMP VAL 2,1", "#A/ 1,2 2,2 #+B/ 1,1 #+ C/ 3,1 #D/")
    == """
      A: Wings small. Spots present.
      B: Wings absent.
      C: Wings small. Spots present. Dots red.
      D: Spots absent.
      """
  expect outcome(insects, "#+B/") == "error: the variant B has to follow a main item"
}

test "a variant doesn't inherit a - that only repeats a rule" {
  expect outcome(insects + wings_then_spots, "#A/ 1,1 2,- 3,- #+B/ 1,2 3,1")
    == "A: Wings absent.\nB: Wings small. Dots red."
}

test "a variant takes an implicit value in place of a ruled-out -, but inherits any other -" {
  items_text = "#A/ 1,1 2,- #+B/ 1,2 #C/ 1,2 2,- #+D/ 1,2"
  expect outcome(insects + "{wings_then_spots} *IMP VAL 2,1", items_text) == """
    A: Wings absent.
    B: Wings small. Spots absent.
    C: Wings small. Spots not applicable.
    D: Wings small. Spots not applicable.
    """
}

test "a variant inherits a value that was omitted from its main item, unless it's a lone -" {
  expect outcome(insects + wings_then_spots, "#A/ 1,1 2,-/2 #+B/ 1,2")
    == "A: Wings absent.\nB: Wings small. Spots not applicable or present.\n{spots_warning}"
  expect outcome(plants + " *DEP CHA 2,1:1 *IMP VAL 2,1 2,2", "#A/ 2,1 1,1-3 #+B/ 2,2 #C/") == """
    A: Leaves ovate.
    B: Petals white to pink to red. Leaves linear.
    C: Leaves linear.
    1: A: omitted character 1 'petals (color)', which is coded but is ruled out by character 2 'leaves (shape)'
    """
}
