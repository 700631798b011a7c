part of marks

spec fn are_in_order(ends: [MarkEnd]) -> Bool {
  every later in 0..ends.size {
    every earlier in 0..later { ends[earlier].cleaned <= ends[later].cleaned }
  }
}

// The written offset that these ends give for a cleaned one.
spec fn shifted(ends: [MarkEnd], at: Int) -> Int {
  last = ends.last() else return at
  if last.cleaned <= at {
    last.written + at - last.cleaned
  } else {
    shifted(ends[..ends.size - 1], at)
  }
}

// The first `at` bytes of the text have been cleaned, and left `size`.
spec fn leads_back(text: [u8], at: Int, size: Int, ends: [MarkEnd]) -> Bool {
  0 <= at <= text.size
    and (every done in 0..size { shifted(ends, done) == origin(text, done) })
    and every later: Int {
      if later >= size {
        shifted(ends, later) == at + later - size
          and origin(text, later) == at + origin(text[at..], later - size)
      }
    }
}

proof fn past_mark(text: [u8], at: Size, size: Size, ends: [MarkEnd], end: MarkEnd) {
  require leads_back(text, at, size, ends), mark_size(text[at..]) > 0
  require end.written == at + mark_size(text[at..]), end.cleaned == size + meaning(text[at..]).size

  claim cleaned(text[at..]) == meaning(text[at..]) + cleaned(text[end.written..])
  claim leads_back(text, end.written, end.cleaned, ends + [end])
}

proof fn past_plain_bytes(text: [u8], at: Int, size: Int, ends: [MarkEnd], end: Int) {
  decreases end - at
  require leads_back(text, at, size, ends), at <= end <= text.size
  require at == end or mark_size(text[at..]) == 0,
    every other in at + 1..end { text[other] != '\\' }

  claim cleaned(text[at..]) == text[at..end] + cleaned(text[end..])
  claim leads_back(text, end, size + end - at, ends)

  if at < end {
    prove leads_back(text, at + 1, size + 1, ends)
    past_plain_bytes(text, at + 1, size + 1, ends, end)
  }
}

proof fn same_leading_mark(before: [u8], after: [u8]) {
  require mark_size(before + after) <= before.size

  claim mark_size(before + after) == mark_size(before)
  claim leading_code(before + after) == leading_code(before)
}

proof fn cleaned_apart(before: [u8], after: [u8]) {
  decreases before.size
  require after.first() == '\\' or not splits_mark(before + after, before.size)

  claim cleaned(before + after) == cleaned(before) + cleaned(after)

  if before.size > 0 {
    whole = before + after
    same_leading_mark(before, after)
    size = max(mark_size(before), 1)
    rest = before[size..] + after
    prove every start in 0..rest.size { rest[start..] == whole[start + size..] }
    cleaned_apart(before[size..], after)
  }
}
