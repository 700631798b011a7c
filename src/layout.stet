// Lays descriptions out for a terminal.
import unicode
import unicode/wrapping
import ./report { Description }

const indent = "  "

// Returns the name, and the paragraphs indented below it. A width of 0 means no wrapping.
pub fn block(description: Description, width: Size) -> Text {
  var text = "{description.name}\n"
  if description.paragraphs.is_empty() { add_paragraph(edit text, "Nothing to describe.", width) }
  for at, paragraph in description.paragraphs {
    if at > 0 { text.add("\n") }
    add_paragraph(edit text, paragraph, width)
  }

  text
}

fn add_paragraph(edit text: Text, paragraph: Str, width: Size) {
  if width == 0 {
    text.add("{indent}{paragraph}\n")
    return
  }

  room = F64(width - indent.size)
  for row in wrapping.at_spaces(paragraph, room, word => F64(unicode.display_width(word))) {
    text.add("{indent}{row}\n")
  }
}

test "paragraphs wrap at spaces, by their width on screen" {
  rose = Description { name: "Rosa canina", paragraphs: ["1–2 cm long."] }
  expect block(rose, 8) == "Rosa canina\n  1–2 cm\n  long.\n"
  expect block(rose, 1) == "Rosa canina\n  1–2\n  cm\n  long.\n"
  expect block(rose, 0) == "Rosa canina\n  1–2 cm long.\n"
  expect block(Description { name: "A", paragraphs: [] }, 80) == "A\n  Nothing to describe.\n"
}

test "an empty line comes between paragraphs" {
  rose = Description { name: "Rosa", paragraphs: ["Stems red.", "Hips."] }
  expect block(rose, 8) == "Rosa\n  Stems\n  red.\n\n  Hips.\n"
  expect block(rose, 0) == "Rosa\n  Stems red.\n\n  Hips.\n"
}

test "wrapping keeps every word, whole and in order" (text: Text, width: u8) {
  paragraph = "Leaves (1–)2.50 {text.words().list().join(" ")} long."
  lines = block(Description { name: "Rosa", paragraphs: [paragraph] }, Int(width))
  expect lines.words().list().join(" ") == "Rosa {paragraph.words().list().join(" ")}"
}
