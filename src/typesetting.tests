// Writes a text as an editor might save it, and expects its marks to change no answer.
import ./helpers { describe_file, every_part, outcome }

// How one character is saved.
pub table Setting | style: Str | is_coded: Bool {
  plain           | ""         | false
  italic          | `\i{}`     | false
  upright         | `\i0{}`    | false
  bold            | `\b{}`     | false
  light           | `\b0{}`    | false
  coded           | ""         | true
  bold_coded      | `\b{}`     | true
}

// The settings repeat through the text.
pub data Editor { settings: [Setting; 11] }

// A line feed is never coded, so each word stays on its line, and nor is a comment's bracket. In
// the text, ‹ and › stand for the signs for less and more, which can only be written as marks.
pub fn Editor.save(self, text: Str) -> Text {
  var saved = ""
  for at, char in text.char_list() {
    setting = @settings[at % @settings.size]
    saved.add(setting.style)
    saved.add(match char {
      '‹' => `\u60?`
      '›' => `\u062?`
      '\n' | '<' | '>' => "{char}"
      else => if setting.is_coded { "\\u{Int(char)}?" } else { "{char}" }
    })
  }

  saved
}

// Returns the whole report, or else the error.
fn whole_answer(text: Str) -> Text {
  "{describe_file(text)}" catch e { "{e}" }
}

expect whole_answer("\n>").contains("line: 2") and whole_answer("\n>").contains("close a comment")

// It has each kind of warning, and backslashes that aren't marks.
const warned_of = every_part.replace("*INC ITE 1-2", "")
  + ` *ITE DES # \par{}C\/ 1,1 2,1 *KEY STA 1,1 # D/ *SHOW 2 #`

test "italics or bold at any place change no description or warning" {
  style = each(`\i{}`, `\i0{}`, `\b{}`, `\b0{}`)
  expected = whole_answer(warned_of)
  for warning in ["isn't supported", "the taxon D is", "'2' is part of", "omitted character 2"] {
    expect expected.contains(warning)
  }

  for at in 0..=warned_of.size {
    if not warned_of.is_boundary(at) { continue }
    expect whole_answer(warned_of[..at] + style + warned_of[at..]) == expected
  }
}

test "marks change no answer or error, even for damaged data" (
  editor: Editor,
  start: u16,
  size: u8,
) {
  chars = warned_of.char_list()
  cut = Int(start) % chars.size
  text = Text.from_chars(chars[..cut] + chars[min(cut + size % 8, chars.size)..])
  expect whole_answer(editor.save(text)) == whole_answer(text)
}

test "capitals, shared sentences and a heading's period go by the words without their styles" {
  list = `*CHA LIS #1. \i{}leaves\i0{}/ 1. flat/ #2. leaves/ 1. red/ *ITE SUB #1. \b{}Habit:\b0{}/`
  expect outcome(list, `\i{}# Poa/\i0{} 1,\b{}1 2,1`) == "Poa: Habit: Leaves flat; red."
}

test "what's only italics or bold is the same mistake as a blank" {
  (list, coded) = each(
    ("*CHA LIS #1. a/ 1. b/", "#@/"),
    ("*CHA LIS #1. @/ 1. b/", "#A/"),
    ("*CHA LIS #1. a/ 1. @/", "#A/"),
    ("*CHA LIS #1. a/ 1. b/ *ITE SUB #1. @/", "#A/"),
    ("*CHA TYP 1,TE *CHA LIS #1. a/", "#A/ 1<@>"),
  )
  found = outcome(list.replace("@", `\i{} \i0{}`), coded.replace("@", `\b{}\b0{}`))
  expect found.starts_with("error: ")
  expect found == outcome(list.replace("@", " "), coded.replace("@", ""))
}

test "a warning has the cleaned words, and the file's own line" {
  list = `*DEP CHA 1,1:2 *CHA LIS #1. \u233?pis/ 1. none/ #2. awns/ 1. long/`
  expect outcome(list, `# Iso\u235?tes/\u10?1,1` + "\n" + `\u13?2,1` + "\n")
    == "Isoëtes: Épis none.\n2: Isoëtes: omitted character 2 'awns', which is coded but is ruled "
      + "out by character 1 'épis'"
}
