// Reads the typesetting marks that an editor leaves, as if what they stand for had been typed.

// They turn italics and bold on and off, and stand for nothing.
const styles = [`\i{}`, `\i0{}`, `\b{}`, `\b0{}`]
const digits = ascii_set("0123456789")

// `size` counts its bytes as it's written.
data Mark { size: Size, stands_for: Char? }

fn leading_mark(text: [u8]) -> Mark? {
  for style in styles {
    if text.starts_with(style) { return Mark { size: style.size, stands_for: none } }
  }

  if not text.starts_with(`\u`) { return none }
  end = text.skip(2, digits)
  if text.get(end) != '?' { return none }
  code = try u32.of(try text[2..end].parse_digits(10))
  Mark { size: end + 1, stands_for: try Char.of(code) }
}

// The offset just after a mark, in the cleaned text and in the written one.
data MarkEnd { cleaned: Size, written: Size }

// Leads from a cleaned text back to the written one, whose lines may differ: `\u10?` stands for a
// line feed, but isn't the end of a line in the file.
pub type Origins { ends: List<MarkEnd> }

pub fn Origins.written_offset(self, at: Size) -> Size {
  last = @ends.get(@ends.partition_point(end => end.cleaned <= at) - 1) else return at
  last.written + (at - last.cleaned)
}

// What this leaves isn't looked at again, even if it spells a mark.
pub fn clean(written: Str) -> (Text, Origins) {
  var text = "", ends = List<MarkEnd>(), at = 0
  while at < written.size {
    if leading_mark(written.bytes[at..]) is some(mark) {
      if mark.stands_for is some(char) { text.push_char(char) }
      at += mark.size
      ends.push(MarkEnd { cleaned: text.size, written: at })
    } else {
      end = at + 1 + written.bytes[at + 1..].find_or_end('\\')
      text.add(written[at..end])
      at = end
    }
  }

  (text, Origins { ends })
}
