// Reads the typesetting marks that an editor leaves, as if what they stand for had been typed. The
// exception is a mark for '<' or '>', which is a sign for less or more, and never a bracket.
part proofs/marks

import ./byte_sets { digits }
import ./comments { depth, filler }

pub spec fn is_style(word: [u8]) -> Bool {
  word == `\i{}`.bytes or word == `\i0{}`.bytes or word == `\b{}`.bytes or word == `\b0{}`.bytes
}

// The code in the `\u246?` that begins the text, if a character can have it.
spec fn leading_code(text: [u8]) -> Int? {
  end = text.find_or_end('?')
  if not (text.starts_with(`\u`) and 2 <= end < text.size) { return none }
  code = try text[2..end].parse_digits(10)
  if 55296 <= code <= 57343 or code > 1114111 { none } else { code }
}

// The size of the mark that begins the text, or 0 if none does.
spec fn mark_size(text: [u8]) -> Int {
  claim 0 <= result <= text.size

  if text.size >= 4 and is_style(text[..4]) { return 4 }
  if text.size >= 5 and is_style(text[..5]) { return 5 }
  if leading_code(text) is none { 0 } else { text.find_or_end('?') + 1 }
}

// What the mark that begins the text stands for.
spec fn meaning(text: [u8]) -> [u8] {
  if leading_code(text) is some(code) { utf8_of(code) } else { [] }
}

pub spec fn cleaned(text: [u8]) -> [u8] {
  decreases text.size

  if text.is_empty() { return [] }
  size = mark_size(text)
  if size == 0 { [text[0]] + cleaned(text[1..]) } else { meaning(text) + cleaned(text[size..]) }
}

// What the mark that begins the text is to DELTA's syntax, in which a sign means nothing.
spec fn role(text: [u8]) -> [u8] {
  claim result.size == meaning(text).size

  if leading_code(text) is some(60 | 62) { [filler] } else { meaning(text) }
}

// The cleaned text, with filler in place of each sign.
pub spec fn syntax_of(text: [u8]) -> [u8] {
  decreases text.size
  claim result.size == cleaned(text).size

  if text.is_empty() { return [] }
  size = mark_size(text)
  if size == 0 { [text[0]] + syntax_of(text[1..]) } else { role(text) + syntax_of(text[size..]) }
}

// Where the cleaned text's byte at this offset was written, or else the mark that stands for it.
pub spec fn origin(text: [u8], at: Int) -> Int {
  decreases text.size
  claim if at <= cleaned(text).size { at <= result <= text.size }

  if text.is_empty() { return at }
  size = mark_size(text)
  if size == 0 {
    return if at < 1 { at } else { 1 + origin(text[1..], at - 1) }
  }

  if at < meaning(text).size { at } else { size + origin(text[size..], at - meaning(text).size) }
}

pub proof fn unmarked_text_is_unchanged(text: [u8], at: Int) {
  require every start in 0..text.size { mark_size(text[start..]) == 0 }

  claim cleaned(text) == text and syntax_of(text) == text and origin(text, at) == at

  if text.size > 0 { unmarked_text_is_unchanged(text[1..], at - 1) }
}

// Whether this offset is between two bytes of one mark.
pub spec fn splits_mark(text: [u8], at: Int) -> Bool {
  any start in 0..text.size { start < at < start + mark_size(text[start..]) }
}

// Italics or bold can be turned on or off anywhere, except in the middle of another mark.
pub proof fn styles_change_nothing(before: [u8], style: [u8], after: [u8]) {
  require is_style(style), not splits_mark(before + after, before.size)

  claim cleaned(before + style + after) == cleaned(before + after)
  claim syntax_of(before + style + after) == syntax_of(before + after)

  // With the style or without it, no mark reaches past `before`, so it's cleaned by itself.
  cleaned_apart(before, after)
  cleaned_apart(before, style + after)
  prove mark_size(style + after) == style.size and leading_code(style + after) is none
}

// They turn italics and bold on and off, and stand for nothing.
const styles = [`\i{}`, `\i0{}`, `\b{}`, `\b0{}`]

// `size` counts its bytes as it's written.
data Mark { size: Size, stands_for: Char? }

fn leading_mark(text: [u8]) -> Mark? {
  claim (result is none) == (mark_size(text) == 0)
  claim if result is some(mark) { mark.size == mark_size(text) }
  claim if result is some(mark) { mark.stands_for.map(char => Int(char)) == leading_code(text) }

  for style in styles {
    if text.starts_with(style) { return Mark { size: style.size, stands_for: none } }
  }

  if not text.starts_with(`\u`) { return none }
  end = text.skip(2, digits)
  if text.get(end) != '?' { return none }
  code = try u32.of(try text[2..end].parse_digits(10))
  Mark { size: end + 1, stands_for: try Char.of(code) }
}

// The offset just after a mark, in the cleaned text and in the written one.
data MarkEnd { cleaned: Size, written: Size }

// Leads from a cleaned text back to the written one, whose lines may differ: `\u10?` stands for a
// line feed, but isn't the end of a line in the file.
pub type Origins { pub readonly written: ProofOnly<List<u8>>, ends: List<MarkEnd> }
  claim are_in_order(@ends)
  claim every at in 0..=cleaned(@written).size { shifted(@ends, at) == origin(@written, at) }

pub fn Origins.written_offset(self, at: Size) -> Size {
  claim if at <= cleaned(@written).size { result == origin(@written, at) }

  last = @ends.get(@ends.partition_point(end => end.cleaned <= at) - 1) else return at
  last.written + (at - last.cleaned)
}

// `syntax` is the text with filler in place of each sign, so its only brackets are the typed ones.
pub data Cleaned { text: Text, syntax: List<u8>, origins: Origins }

// What this leaves isn't looked at again, even if it spells a mark.
pub fn clean(written: Str) -> Cleaned {
  claim result.text.bytes == cleaned(written) and result.syntax == syntax_of(written)
  claim result.origins.written == written.bytes

  var text = "", syntax = List<u8>(), ends = List<MarkEnd>(), at = 0
  while at < written.size {
    invariant text.bytes + cleaned(written.bytes[at..]) == cleaned(written)
    invariant syntax + syntax_of(written.bytes[at..]) == syntax_of(written)
    invariant are_in_order(ends) and every end in ends { end.cleaned <= text.size }

    // The ends so far give the origin of each byte that's been added.
    invariant leads_back(written, at, text.size, ends)

    if leading_mark(written.bytes[at..]) is some(mark) {
      size = text.size
      if mark.stands_for is some(char) { text.push_char(char) }
      is_sign = mark.stands_for is some('<' | '>')
      if is_sign { syntax.push(filler) } else { syntax.extend(text.bytes[size..]) }
      end = MarkEnd { cleaned: text.size, written: at + mark.size }
      proof past_mark(written, at, size, ends, end)
      ends.push(end)
      at = end.written
    } else {
      end = at + 1 + written.bytes[at + 1..].find_or_end('\\')
      proof past_plain_bytes(written, at, text.size, ends, end)
      text.add(written[at..end])
      syntax.extend(written.bytes[at..end])
      at = end
    }
  }

  Cleaned { text, syntax, origins: Origins { written: proof_only(written.bytes), ends } }
}
