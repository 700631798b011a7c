// Puts a comment at each place in a data set, and expects its words to change nothing else.
import ./data_set { Refusal }
import ./helpers { closes_comment, describe_file, every_part, line_end_count, report_lines }
import ./source { Problem }

// Returns the descriptions and the warnings, or else the error, less what's in square brackets. The
// warning about a comment's own bracket is left to signs.tests.
fn lines_around_comment(contents: [u8]) -> List<Text> {
  var found = describe_file(contents) catch e {
    return match e {
      Problem { place, message } | Refusal { place: some(place), message, .. } => [
        without_bracketed("error {place.line}: {message}"),
      ]
      Refusal(refusal) => [refusal.message]
    }
  }

  found.warnings.retain(warning => warning.message != closes_comment)
  report_lines(found).map(line => without_bracketed(line))
}

fn without_bracketed(line: Str) -> Text {
  line.split('[').map(part => "{part.cut(']').1 else part}").join("[")
}

// Adds the angle brackets that it takes for all the typed ones to pair up.
fn paired_up(words: Str) -> Text {
  var open = 0, unopened = 0
  for byte in words.bytes {
    if byte == '<' {
      open += 1
    } else if byte == '>' {
      if open == 0 { unopened += 1 } else { open -= 1 }
    }
  }

  "<".repeat(unopened) + words + ">".repeat(open)
}

// The comment is compared with one that only has its line ends, so even lines have to agree.
fn expect_ignored(words: Str) {
  inside = paired_up(words.replace("[", "").replace("]", ""))
  busy = "<[ {inside} ]>"
  plain = "<[ {"\n".repeat(line_end_count(inside))} ]>"
  for at in 0..=every_part.size {
    (before, after) = (every_part.bytes[..at], every_part.bytes[at..])
    expect lines_around_comment(concat([before, busy, after]))
      == lines_around_comment(concat([before, plain, after]))
  }
}

test "a whole data set inside a comment is ignored, wherever the comment is" {
  expect_ignored(every_part)
}

test "marks inside a comment are ignored, even those for punctuation and line ends" {
  expect_ignored(`\i{}\u10?\u35? B\u47? 1\u44?2 \u60?\u13?\u42?SHOW\u62? \u62?\b0{}`)
}

test "signs inside a comment are ignored, paired or not" {
  (less, more) = (`\u60?`, `\u0062?`)
  expect_ignored(each(less, more, "{more}/2{less}", "<{more}>{more} 1,1 {less}{less}", "<5 or >8"))
}

test "any words inside a comment are ignored, wherever it is" (start: u16, size: u8, other: Text) {
  excerpt = every_part.bytes[Int(start) % every_part.size..].first_items(size).utf8_lossy()
  expect_ignored(excerpt + other)
}
