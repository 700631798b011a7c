// Closes comments in every way and place, and expects a warning just where '>' may mean "more
// than".
import ./helpers { closes_comment, describe_file, line_end_count }
import ./source { Place }

// What may come before a '>'.
table Before | code: Str | is_blank: Bool {
  space      | "x "      | true
  tab        | "x\t"     | true
  line_feed  | "x\n"     | true
  windows    | "x\r\n"   | true
  old_mac    | "x\r"     | true
  styled     | `x \i{}`  | true
  coded      | `x\u10?`  | true
  word       | "x"       | false
  nested     | "x <y>"   | false
  nothing    | ""        | false
}

// What may come after it.
table After  | code: Str      | is_number: Bool {
  digit      | "8mm"          | true
  spaced     | " 0mm"         | true
  styled     | `\b{} \i{}9mm` | true
  coded      | `\u56?mm`      | true
  two_spaces | "  8mm"        | false
  next_line  | "\n8mm"        | false
  tab        | "\t8mm"        | false
  fraction   | ".5mm"         | false
  equals     | "=8mm"         | false
  word       | " mm"          | false
  nothing    | ""             | false
}

// A comment that's closed by a typed '>', or else has the mark for the sign there.
data Closing { before: Before, is_typed: Bool, after: After }

// Each `@` is a place for comments, which are nested there if what follows them would be data.
const data_set = """
  <@> *SHOW @ *CHA TYP <<@>> 2,TE *CHA LIS #1. wings <@>/ 1. short <@>/ #2. notes/
  *ITE DES # A <@>/ 1,1<<<@>>> 2<x @> # B/ 1,1<@> *EXC ITE 2 *HEADING @
  """

test "a typed > is warned of just when it stands before a number, at any depth and anywhere" (
  closings: [[Closing; 3]; 10],
) {
  var text = "", lines = List<Int>()
  for at, part in data_set.split('@').list() {
    text.add(part)
    for closing in closings.get(at) else break {
      text.add("<{closing.before.code}")
      if closing.is_typed and closing.before.is_blank and closing.after.is_number {
        lines.push(line_end_count(text) + 1)
      }

      text.add(
        if closing.is_typed { ">{closing.after.code}" } else { "\\u62?{closing.after.code}>" }
      )
    }
  }

  found = describe_file(text).warnings
  expect found.filter(it => it.message == closes_comment).map(it => it.place)
    == lines.map(line => Place { file: "f", line })
}
