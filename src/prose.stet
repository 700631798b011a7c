// Words a span of a file, such as a feature or a taxon's name, as it's to be printed.
import printf
import ./source { Span }

// What to do with the outermost comments. Those nested in them always go in parentheses, and blank
// ones are always left out.
pub type Comments = omitted | in_parentheses | unbracketed

// Returns the words on one line, without any character that a terminal would act on.
pub fn of(take rest: Span, style: Comments) -> Text {
  if rest.is_empty() { return "" }  // Most values have no comment, so this saves time.
  var line: Text = rest.eat_plain_words()
  while rest.eat_comment_words() is some(padded) {
    comment = padded.trim()
    following = rest.eat_plain_words()
    if comment.is_empty() or style is :omitted {
      close_gap(edit line, following)
    } else {
      if style is :in_parentheses { line.add(" ({comment})") } else { line.add(" {comment}") }
      line.add(following)
    }
  }

  printf.replace_control_chars(line.words().list().join(" "))
}

// Adds the words that follow a comment that's left out. Leaving it out of "leaves <shape>, dry" or
// "(<mostly> dry)" mustn't leave its space.
fn close_gap(edit line: Text, following: Str) {
  if begins_with_closing_punctuation(following) { line.truncate(line.trim_end().size) }
  line.add(if line.ends_with("(") { following.trim_start() } else { following })
}

// Whether these words begin with punctuation that has no space before it, unlike the point of ".5".
fn begins_with_closing_punctuation(words: Str) -> Bool {
  match words.bytes[..] {
    ['.', '0'..='9', ..] => false
    [',' | ';' | ')' | '.' | ':' | '!' | '?', ..] => true
    else => false
  }
}
