part of marks

spec fn are_in_order(ends: [MarkEnd]) -> Bool {
  every later in 0..ends.size {
    every earlier in 0..later { ends[earlier].cleaned <= ends[later].cleaned }
  }
}

// The written offset that these ends give for a cleaned one.
spec fn shifted(ends: [MarkEnd], at: Int) -> Int {
  last = ends.last() else return at
  if last.cleaned <= at {
    last.written + at - last.cleaned
  } else {
    shifted(ends[..ends.size - 1], at)
  }
}

// The first `at` bytes of the text have been cleaned, and left `size`.
spec fn leads_back(text: [u8], at: Int, size: Int, ends: [MarkEnd]) -> Bool {
  0 <= at <= text.size
    and (every done in 0..size { shifted(ends, done) == origin(text, done) })
    and every later: Int {
      if later >= size {
        shifted(ends, later) == at + later - size
          and origin(text, later) == at + origin(text[at..], later - size)
      }
    }
}

proof fn past_mark(text: [u8], at: Size, size: Size, ends: [MarkEnd], end: MarkEnd) {
  require leads_back(text, at, size, ends), mark_size(text[at..]) > 0
  require end.written == at + mark_size(text[at..]), end.cleaned == size + meaning(text[at..]).size

  claim cleaned(text[at..]) == meaning(text[at..]) + cleaned(text[end.written..])
  claim syntax_of(text[at..]) == role(text[at..]) + syntax_of(text[end.written..])
  claim leads_back(text, end.written, end.cleaned, ends + [end])
}

proof fn past_plain_bytes(text: [u8], at: Int, size: Int, ends: [MarkEnd], end: Int) {
  decreases end - at
  require leads_back(text, at, size, ends), at <= end <= text.size
  require at == end or mark_size(text[at..]) == 0,
    every other in at + 1..end { text[other] != '\\' }

  claim cleaned(text[at..]) == text[at..end] + cleaned(text[end..])
  claim syntax_of(text[at..]) == text[at..end] + syntax_of(text[end..])
  claim leads_back(text, end, size + end - at, ends)

  if at < end {
    prove leads_back(text, at + 1, size + 1, ends)
    past_plain_bytes(text, at + 1, size + 1, ends, end)
  }
}

proof fn same_leading_mark(before: [u8], after: [u8]) {
  require mark_size(before + after) <= before.size

  claim mark_size(before + after) == mark_size(before)
  claim leading_code(before + after) == leading_code(before)
}

proof fn cleaned_apart(before: [u8], after: [u8]) {
  decreases before.size
  require after.first() == '\\' or not splits_mark(before + after, before.size)

  claim cleaned(before + after) == cleaned(before) + cleaned(after)
  claim syntax_of(before + after) == syntax_of(before) + syntax_of(after)

  if before.size > 0 {
    whole = before + after
    same_leading_mark(before, after)
    size = max(mark_size(before), 1)
    rest = before[size..] + after
    prove every start in 0..rest.size { rest[start..] == whole[start + size..] }
    cleaned_apart(before[size..], after)
  }
}

// Neither a mark nor what it leaves in the syntax has a bracket.
proof fn mark_has_no_bracket(text: [u8]) {
  claim every byte in text[..mark_size(text)] { byte != '<' and byte != '>' }
  claim every byte in role(text) { byte != '<' and byte != '>' }
  claim meaning(text).size <= mark_size(text)
  claim every end in 0..=mark_size(text) { depth(text[..end]) == 0 }
  claim every end in 0..=role(text).size { depth(role(text)[..end]) == 0 }
}

// A byte of the syntax is the cleaned one unless it's a sign, and is as deep in comments as it was
// in the written text.
pub proof fn same_comments(text: [u8], at: Int) {
  decreases text.size
  require 0 <= at < cleaned(text).size

  spec byte = cleaned(text)[at]
  spec from = origin(text, at)
  claim from < text.size
  claim syntax_of(text)[at] == if byte is '<' | '>' and text[from] != byte { filler } else { byte }
  claim depth(syntax_of(text)[..at]) == depth(text[..from])
  claim depth(syntax_of(text)[..at + 1]) == depth(text[..from + 1])

  mark_has_no_bracket(text)
  size = max(mark_size(text), 1)
  head: [u8] = if mark_size(text) == 0 { [text[0]] } else { role(text) }
  rest = syntax_of(text[size..])
  prove syntax_of(text) == head + rest
  prove depth(head) == depth(text[..size])
  if at < head.size {
    prove syntax_of(text)[..at] == head[..at] and syntax_of(text)[..at + 1] == head[..at + 1]
  } else {
    same_comments(text[size..], at - head.size)
    prove syntax_of(text)[..at] == head + rest[..at - head.size]
    prove syntax_of(text)[..at + 1] == head + rest[..at + 1 - head.size]
    prove text[..from] == text[..size] + text[size..][..from - size]
    prove text[..from + 1] == text[..size] + text[size..][..from + 1 - size]
  }
}

// Whether no '>' is without its '<', if this many comments are open already.
spec fn closes_no_more(text: [u8], open: Int) -> Bool {
  every end in 0..=text.size { open + depth(text[..end]) >= 0 }
}

proof fn closes_no_more_apart(head: [u8], rest: [u8], open: Int) {
  claim closes_no_more(head + rest, open)
    == (closes_no_more(head, open) and closes_no_more(rest, open + depth(head)))

  prove every end in 0..=rest.size { (head + rest)[..head.size + end] == head + rest[..end] }
}

// The syntax's brackets pair up just when the written ones do.
pub proof fn same_balance(text: [u8], open: Int) {
  decreases text.size
  claim depth(syntax_of(text)) == depth(text)
  claim closes_no_more(syntax_of(text), open) == closes_no_more(text, open)

  if text.size > 0 {
    mark_has_no_bracket(text)
    size = max(mark_size(text), 1)
    head: [u8] = if mark_size(text) == 0 { [text[0]] } else { role(text) }
    prove syntax_of(text) == head + syntax_of(text[size..])
    prove text == text[..size] + text[size..]
    prove depth(head) == depth(text[..size])
    prove closes_no_more(head, open) == closes_no_more(text[..size], open)
    same_balance(text[size..], open + depth(head))

    // Both texts are judged as a first piece and a rest, and those agree one by one.
    closes_no_more_apart(head, syntax_of(text[size..]), open)
    closes_no_more_apart(text[..size], text[size..], open)
  }
}
