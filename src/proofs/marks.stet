part of marks

spec fn are_in_order(ends: [MarkEnd]) -> Bool {
  every later in 0..ends.size {
    every earlier in 0..later { ends[earlier].cleaned <= ends[later].cleaned }
  }
}

// The written offset that these ends give for a cleaned one.
spec fn shifted(ends: [MarkEnd], at: Int) -> Int {
  last = ends.last() else return at
  if last.cleaned <= at {
    last.written + at - last.cleaned
  } else {
    shifted(ends[..ends.size - 1], at)
  }
}

proof fn later_ends_shift_nothing(ends: [MarkEnd], count: Int, at: Int) {
  require 0 <= count <= ends.size, every index in count..ends.size { at < ends[index].cleaned }

  claim shifted(ends, at) == shifted(ends[..count], at)

  if count < ends.size { later_ends_shift_nothing(ends[..ends.size - 1], count, at) }
}

// The first `at` bytes of the text have been cleaned, and left `size`.
spec fn leads_back(text: [u8], at: Int, size: Int, ends: [MarkEnd]) -> Bool {
  0 <= at <= text.size
    and (every done in 0..size { shifted(ends, done) == origin(text, done) })
    and every later: Int {
      if later >= size {
        shifted(ends, later) == at + later - size
          and origin(text, later) == at + origin(text[at..], later - size)
      }
    }
}

proof fn past_mark(text: [u8], at: Size, size: Size, ends: [MarkEnd], end: MarkEnd) {
  require leads_back(text, at, size, ends), mark_size(text[at..]) > 0
  require end.written == at + mark_size(text[at..]), end.cleaned == size + meaning(text[at..]).size

  claim cleaned(text[at..]) == meaning(text[at..]) + cleaned(text[end.written..])
  claim leads_back(text, end.written, end.cleaned, ends + [end])

  prove text[at..][mark_size(text[at..])..] == text[end.written..]
}

proof fn past_plain_bytes(text: [u8], at: Int, size: Int, ends: [MarkEnd], end: Int) {
  decreases end - at
  require leads_back(text, at, size, ends), at <= end <= text.size
  require at == end or mark_size(text[at..]) == 0,
    every other in at + 1..end { text[other] != '\\' }

  claim cleaned(text[at..]) == text[at..end] + cleaned(text[end..])
  claim leads_back(text, end, size + end - at, ends)

  if at < end {
    prove text[at..][1..] == text[at + 1..]
    prove leads_back(text, at + 1, size + 1, ends)
    past_plain_bytes(text, at + 1, size + 1, ends, end)
  }
}

// A mark has no backslash but its first byte.
proof fn has_one_backslash(text: [u8], at: Int) {
  require 0 < at < mark_size(text)

  claim text[at] != '\\'

  end = text.find_or_end('?')
  if leading_code(text) is not none and 2 <= at < end { prove text[2..end][at - 2] == text[at] }
}

proof fn same_leading_mark(before: [u8], after: [u8]) {
  require mark_size(before + after) <= before.size

  claim mark_size(before + after) == mark_size(before)
  claim leading_code(before + after) == leading_code(before)

  whole = before + after
  end = before.find_or_end('?')
  if end < before.size {
    prove whole[end] == '?'
    prove whole.find_or_end('?') == end
    prove if end >= 2 { whole[2..end] == before[2..end] }
  }
}

proof fn cleaned_apart(before: [u8], after: [u8]) {
  decreases before.size
  require after.first() == '\\' or not splits_mark(before + after, before.size)

  claim cleaned(before + after) == cleaned(before) + cleaned(after)

  if before.size > 0 {
    whole = before + after
    prove whole[0..] == whole
    if before.size < mark_size(whole) { has_one_backslash(whole, before.size) }
    same_leading_mark(before, after)
    size = max(mark_size(before), 1)
    rest = before[size..] + after
    prove whole[size..] == rest
    prove every start in 0..rest.size { rest[start..] == whole[start + size..] }
    cleaned_apart(before[size..], after)
  }
}
