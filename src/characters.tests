import ./helpers { insects, outcome }
import ./source { Source }

fn characters_in(text: Str) -> List<Character> {
  source = Source.new("f", text)
  read(directives.read(source))
}

fn error_in(text: Str) -> Text {
  _ = characters_in(text) catch problem { return "{problem.place.line}: {problem.message}" }
  "none"
}

test "each type of character is read" {
  found = characters_in("""
    *CHARACTER LIST
    #1. petals <color/ 1. #2. <*SHOW>>/
        1. red and/or pink <see 2. blue/ >/
        2. <neither>/
    #2. stamens/ #3. leaves/ mm long <or wide>/ #4. sepals/ <no units>
    #5. <habitat>/
    *CHARACTER TYPES 1,OM 2,IN 3-4,RN <a note> 5,TE
    *NUMBER OF CHARACTERS 5 *NUMBERS OF STATES 1-2,2
    """)
  expect found.map(character => character.kind) == [
    :multistate(["red and/or pink", "neither"]),
    :integer(""),
    :real("mm long"),
    :real(""),
    :text,
  ]
  expect found[0].feature == "petals"
  expect found[0].full_feature == "petals (color/ 1. #2. (*SHOW))"
  expect found[4].feature == "" and found[4].full_feature == "habitat"
}

test "mistakes in the list are refused" {
  expect error_in("*CHA LIS\n#2. a/") == "2: expected '1.' to begin character 1, but found '2.'"
  expect error_in("*CHA LIS #1. a/ 1. b/\n3. c/")
    == "2: expected '2.' to begin state 2, but found '3.'"
  expect error_in("*CHA LIS #1. a/ 1. b/ 2. c")
    == "1: a state has to end with '/' and then a space or a new line"
  expect error_in("*CHA LIS #1. a/ mm/")
    == "1: character 1 needs states, or IN, RN or TE in *CHARACTER TYPES"
  expect error_in("*CHA LIS #1. / 1. b/") == "1: character 1 has no feature"
  expect error_in("*CHA LIS #1. a/ 1. <>/") == "1: state 1 has no words"
}

test "specifications have to agree with the list" {
  list = "*CHA LIS #1. a/ 1. b/ 2. c/ #2. d/ 1. e 2. f/\n"
  expect error_in(list + "*NUM OF STA 1-2,2") == "2: character 2's number of states is 1, not 2"
  expect error_in(list + "*NUM OF CHA 3") == "2: the number of characters is 2, not 3"
  expect error_in(list + "*CHA TYP 1,RN")
    == "1: expected nothing more for real character 1, but found '2.'"
  expect error_in(list + "*CHA TYP 1,XX")
    == "2: expected UM, OM, EUM, EOM, IN, RN or TE, but found 'XX'"
  expect error_in(list + "*CHA TYP 2-1,UM") == "2: the range 2-1 is backward"
  expect error_in(list + "*CHA TYP 1-99999999999999999999,UM")
    == "2: there's no character 99999999999999999999 (they go from 1 to 2)"
}

test "signs for less and more aren't taken for a comment" {
  expect error_in("*CHA LIS #1. leaves/\n1. <5 mm/\n2. >5 mm/")
    == "2: '<' and '>' mark a comment, so write 'less than' and 'more than' in words"
}

test "of two settings for a type or an implicit value, the later counts, with no warning" {
  expect outcome("*CHA TYP 1,TE 1,IN *CHA LIS #1. legs/", "#A/ 1,6") == "A: Legs 6."
  expect outcome(insects + "*IMP VAL 1-2,1 *IMP VAL 2,2", "#A/")
    == "A: Wings absent. Spots present."
}

test "a missing slash between states gets no warning, but a declared count catches it" {
  list = "*CHA LIS #1. petals/ 1. red 2. blue/"
  expect outcome(list, "#A/ 1,1") == "A: Petals red 2. blue."
  expect outcome("{list} *NUM OF STA 1,2", "#A/ 1,1")
    == "error: character 1's number of states is 1, not 2"
}
