import ./helpers { insects, outcome, spots_warning, wings_then_spots }

test "lists of characters add up, EXCLUDE wins, and an empty list has no effect" {
  choice = each(
    "*INCLUDE CHARACTERS 3 1",
    "*INC CHA 3 *INC CHA *INC CHA 1 1 <2>",
    "*EXCLUDE CHARACTERS 2 *INC CHA <1>",
    "*EXC CHA 2 *INC CHA 1-3 *EXC CHA",
  )
  expect outcome(insects + choice, "#A/ 1,2 2,2 3,1") == "A: Wings small. Dots red."
  expect outcome(insects + "*INC CHA 2 *EXC CHA 2", "#A/ 1,2 2,2 3,1") == "A: "
}

test "a character that isn't chosen still rules out others and is checked, but gets no warning" {
  list = insects + wings_then_spots
  expect outcome("{list} *INC CHA 2", "#A/ 1,1 2,2 3,1") == "A: \n{spots_warning}"
  expect outcome("{list} *INC CHA 1", "#A/ 1,1 2,2 3,1") == "A: Wings absent."
  expect outcome("{list} *INC CHA 1", "#A/ 2,3")
    == "error: character 2: there's no state 3 (they go from 1 to 2)"
}

test "items are chosen by number, variants included, and keep their order" {
  choice =
    each("*INCLUDE ITEMS 4 2", "*EXCLUDE ITEMS 1 *INC ITE *EXC ITE 3", "*EXC ITE 3 *INC ITE 2-4")
  expect outcome("{insects} *ITE DES #A/ 1,2 {choice}", "#+B/ 2,1 #C/ #D/")
    == "B: Wings small. Spots absent.\nD: "
}

test "an item that isn't chosen is still checked, and loses only its warnings of omissions" {
  list = "{insects}{wings_then_spots} *EXC ITE 2"
  expect outcome(list, "#A/ 1,1 2,2 #B/ 1,1 2,2 *COMMENT 3,1")
    == "A: Wings absent.\n1: '3,1' is part of a *COMMENT, so it isn't read\n{spots_warning}"
  expect outcome(list, "#A/ #B/ 1,1 1,2") == "error: character 1 is coded twice for B"
}
