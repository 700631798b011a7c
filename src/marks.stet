// Reads the typesetting marks that an editor leaves, as if what they stand for had been typed.

// They turn italics and bold on and off, and stand for nothing.
const styles = [`\i{}`, `\i0{}`, `\b{}`, `\b0{}`]

// What this leaves isn't looked at again, even if it spells a mark.
pub fn clean(written: Str) -> Text {
  var text = "", at = 0
  while at < written.size {
    if styles.first_where(style => written[at..].starts_with(style)) is some(style) {
      at += style.size
    } else {
      end = at + 1 + written.bytes[at + 1..].find_or_end('\\')
      text.add(written[at..end])
      at = end
    }
  }

  text
}
