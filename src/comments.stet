// Hides what's inside comments, so that no parser can mistake it for data.

// Stands in for each byte inside a comment. It means nothing in DELTA.
pub const filler: u8 = '_'

// The offset of a bracket that has no partner.
pub type Unbalanced = never_closed(Size) | never_opened(Size)

// How many comments are open after this text.
pub spec fn depth(text: [u8]) -> Int { text.count(b => b == '<') - text.count(b => b == '>') }

// A comment's own outer brackets don't count as inside it.
pub spec fn is_inside_comment(text: [u8], at: Int) -> Bool {
  depth(text[..at]) > 0 and depth(text[..at + 1]) > 0
}

pub spec fn is_balanced(text: [u8]) -> Bool {
  depth(text) == 0 and every end in 0..=text.size { depth(text[..end]) >= 0 }
}

spec fn masked_byte(text: [u8], at: Int) -> u8 {
  if 0 <= at < text.size and not is_inside_comment(text, at) { text[at] } else { filler }
}

// Whatever is written into a comment, the parsers only see more filler there. It may be any length
// and have comments of its own, as long as their brackets pair up.
pub proof fn only_filler_is_added(before: [u8], words: [u8], after: [u8]) {
  require depth(before) > 0, is_balanced(words)

  spec without = before + after
  spec within = before + words + after
  claim is_balanced(within) == is_balanced(without)
  claim every at in 0..before.size { masked_byte(within, at) == masked_byte(without, at) }
  claim every at in 0..words.size { masked_byte(within, before.size + at) == filler }
  claim every at in 0..after.size {
    masked_byte(within, before.size + words.size + at) == masked_byte(without, before.size + at)
  }

  // The comment stays open all through the words, and after them the depths are as they were.
  prove every end in before.size..=before.size + words.size { depth(within[..end]) > 0 } by {
    prove within[..end] == before + words[..end - before.size]
  }

  prove every end in before.size..=without.size {
    depth(within[..end + words.size]) == depth(without[..end])
  } by {
    prove within[..end + words.size] == before + words + after[..end - before.size]
    prove without[..end] == before + after[..end - before.size]
  }
}

// A file's text. Other modules can only get at the words of its comments by calling `unmasked` or
// `parenthesized`. `syntax` has a '<' or a '>' only where the text's is a bracket, and not a sign.
pub type Masked { original: Text, syntax: List<u8>, pub readonly bytes: List<u8> }
  claim @bytes.size == @original.size and @syntax.size == @original.size
  claim every at, byte in @bytes { byte == masked_byte(@syntax, at) }

pub spec fn Masked.whole(self) -> [u8] { @original.bytes }

pub fn Masked.new(take original: Text, take syntax: List<u8>) -> Masked {
  require syntax.size == original.size

  Masked { bytes: mask(syntax), original, syntax }
}

pub fn Masked.unmasked(self, start: Size, end: Size) -> Str { @original[start..end] }

// The same words, with parentheses in place of brackets.
pub fn Masked.parenthesized(self, start: Size, end: Size) -> Text {
  var words = copy @original.bytes[start..end]
  for at, byte in @syntax[start..end] {
    if byte == '<' { words[at] = '(' } else if byte == '>' { words[at] = ')' }
  }

  words.into_text() else panic("a bracket is a whole character")
}

// The offset of each closing bracket, at any depth, that reads like "more than" before a number.
pub fn Masked.sign_like_brackets(self) -> List<Size> {
  var found = List<Size>()
  for at, byte in @syntax {
    if byte != '>' { continue }
    is_after_blank = @syntax.get(at - 1) is some(before) and before.is_space()
    is_before_number = @syntax[at + 1..] is ['0'..='9', ..] | [' ', '0'..='9', ..]
    if is_after_blank and is_before_number { found.push(at) }
  }

  found
}

// Returns the text with the inside of each outermost comment filled in, so `1<a/<b>>/2` becomes
// `1<_____>/2`. An offset means the same place in both.
pub fn mask(text: [u8]) -> List<u8> {
  claim succeeds == is_balanced(text)
  claim if succeeds { result.size == text.size }
  claim if succeeds {
    every at in 0..text.size {
      result[at] == if is_inside_comment(text, at) { filler } else { text[at] }
    }
  }

  var masked = List<u8>(), open = 0, opened_at: Size = 0
  for at, byte in text {
    was_open = open > 0
    if byte == '<' {
      if not was_open { opened_at = at }
      open += 1
    } else if byte == '>' {
      if not was_open { fail Unbalanced.never_opened(at) }
      open -= 1
    }

    masked.push(if was_open and open > 0 { filler } else { byte })
  }

  if open > 0 { fail Unbalanced.never_closed(opened_at) }
  masked
}

expect mask("1<a/<b>>/2<><#>") == "1<_____>/2<><_>".bytes
expect mask("") == "".bytes
expect mask("a <b <c> d") fails Unbalanced.never_closed(2)
expect mask("<a>> <") fails Unbalanced.never_opened(3)
