// Reads a directive's settings, which are words such as the `3-5,RN` of `*CHARACTER TYPES`.
import ./directives { Directive, Name }
import ./source { Problem, Span }

// Calls `eat_setting` at each word of the directives with this name. It has to eat the whole word.
pub fn each_setting(directives: [Directive], name: Name, eat_setting: fn(edit Span) fails Problem) {
  for directive in directives {
    if directive.name != name { continue }
    var rest = directive.body
    rest.skip_blanks_and_comments()
    while not rest.is_empty() {
      eat_setting(edit rest)
      if not rest.is_at_word_end() and rest.peek() != '<' { fail rest.expected("a space") }
      rest.skip_blanks_and_comments()
    }
  }
}

// Returns all that the directives with this name list, in numbers and ranges such as `1 4-6`.
pub fn numbers(directives: [Directive], name: Name, noun: Str, count: Int) -> Set<Int> {
  var found = Set<Int>()
  each_setting(directives, name, (edit rest) => found.extend(eat_numbers(edit rest, noun, count)))
  found
}

// Eats `3` or `3-5`, and returns all the numbers that it covers.
pub fn eat_numbers(edit rest: Span, noun: Str, count: Int) -> List<Int> {
  // It counts up by ones, from a number that was read to a number that was read, and misses
  // neither.
  claim if succeeds {
    result.size > 0 and every at in 1..result.size { result[at] == result[at - 1] + 1 }
  }

  claim if succeeds {
    (any Span.eat_number(_, _, _) returned first { first == result[0] })
      and (any Span.eat_number(_, _, _) returned last { last == result[result.size - 1] })
      and every Span.eat_number(_, _, _) returned number { result.has(number) }
  }

  first = rest.eat_number(noun, count)
  last = if rest.eat("-") { rest.eat_number(noun, count) } else { first }
  if last < first { fail rest.problem("the range {first}-{last} is backward") }
  List.filled_by(last - first + 1, offset => first + offset)
}
