// Lays descriptions out for a terminal.
import unicode
import unicode/wrapping
import ./report { Description }

const indent = "  "

// Returns the name, and the paragraph indented below it. A width of 0 means no wrapping.
pub fn block(description: Description, width: Size) -> Text {
  paragraph = if description.paragraph.is_empty() {
    "Nothing to describe."
  } else {
    description.paragraph[..]
  }

  if width == 0 { return "{description.name}\n{indent}{paragraph}\n" }

  var text = "{description.name}\n"
  room = F64(width - indent.size)
  for row in wrapping.at_spaces(paragraph, room, word => F64(unicode.display_width(word))) {
    text.add("{indent}{row}\n")
  }

  text
}

test "paragraphs wrap at spaces, by their width on screen" {
  rose = Description { name: "Rosa canina", paragraph: "1–2 cm long." }
  expect block(rose, 8) == "Rosa canina\n  1–2 cm\n  long.\n"
  expect block(rose, 1) == "Rosa canina\n  1–2\n  cm\n  long.\n"
  expect block(rose, 0) == "Rosa canina\n  1–2 cm long.\n"
  expect block(Description { name: "A", paragraph: "" }, 80) == "A\n  Nothing to describe.\n"
}

test "wrapping keeps every word, whole and in order" (text: Text, width: u8) {
  paragraph = "Leaves (1–)2.50 {text.words().list().join(" ")} long."
  lines = block(Description { name: "Rosa", paragraph }, Int(width))
  expect lines.words().list().join(" ") == "Rosa {paragraph.words().list().join(" ")}"
}
