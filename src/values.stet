// What a taxon's coded values mean.
import ./measures { Measure }

// How a term follows the one before it: by `/`, `&` or `-`. The first term is an alternative.
pub type Joiner = alternative | together | range

pub type Value = state(Int) | measure(Measure) | text(Text) | variable | unknown | inapplicable

// The comment is in parentheses, or is empty.
pub data Term { joiner: Joiner = :alternative, value: Value, comment: Text = "" }

pub spec fn names_state(terms: [Term], state: Int) -> Bool {
  any term in terms { term.value is :state(named) and named == state }
}

// Whether the terms are a lone `-`, with or without a comment.
pub spec fn is_only_dash(terms: [Term]) -> Bool {
  terms.size == 1 and terms[0].value is :inapplicable
}

// Whether `term` ends a range that passes through the state, upward or downward.
spec fn passes_through(previous: Term, term: Term, state: Int) -> Bool {
  term.joiner is :range
    and previous.value is :state(from)
    and term.value is :state(to)
    and (from < state < to or to < state < from)
}

// How many states a range leaves unwritten.
spec fn skipped_count(previous: Term, term: Term) -> Int {
  (:state(from), :range, :state(to)) = (previous.value, term.joiner, term.value) else return 0
  max(max(from - to, to - from) - 1, 0)
}

// Whether `between` has those states and nothing else, once each, from the range's start to its
// end.
spec fn is_skipped(between: [Term], previous: Term, term: Term) -> Bool {
  between.size == skipped_count(previous, term) and every at, step in between {
    step.joiner is :range
      and step.comment.is_empty()
      and (previous.value, step.value, term.value) is (:state(from), :state(state), :state(to))
      and state == if from < to { from + at + 1 } else { from - at - 1 }
  }
}

// Whether `filled` is just the coded terms in their order, with what each range skipped put in.
pub spec fn spells_out(filled: [Term], coded: [Term]) -> Bool {
  if coded.size <= 1 { return filled == coded }
  (previous, term) = (coded[coded.size - 2], coded[coded.size - 1])
  end = filled.size - 1
  start = end - skipped_count(previous, term)
  start > 0
    and filled[end] == term
    and is_skipped(filled[start..end], previous, term)
    and spells_out(filled[..start], coded[..coded.size - 1])
}

// Whether every range goes one state at a time.
pub spec fn has_no_gaps(terms: [Term]) -> Bool {
  every at in 1..terms.size {
    if terms[at].joiner is :range
        and terms[at - 1].value is :state(from)
        and terms[at].value is :state(to) {
      -1 <= to - from <= 1
    }
  }
}

// Gives each state inside a range a term of its own, so `1-3` becomes `1-2-3`. Descriptions and
// dependency rules both read the result, so they can't disagree about what a range means.
pub fn fill_ranges(coded: [Term]) -> List<Term> {
  claim every state: Int {
    names_state(result, state)
      == (names_state(coded, state)
        or any at in 1..coded.size { passes_through(coded[at - 1], coded[at], state) })
  }

  claim every term in coded { result.has(term) }
  claim spells_out(result, coded)
  claim has_no_gaps(result)

  var filled = List<Term>()
  for at, term in coded {
    if at > 0 { filled.append(terms_between(coded[at - 1], term)) }
    filled.push(term)
  }

  filled
}

fn terms_between(previous: Term, term: Term) -> List<Term> {
  claim every state: Int {
    names_state(result, state) == passes_through(previous, term, state)
  }

  claim is_skipped(result, previous, term)
  claim has_no_gaps([previous] + result + [term])

  (:state(from), :range, :state(to)) = (previous.value, term.joiner, term.value) else return []
  var between = List<Term>()
  for state in min(from, to) + 1..max(from, to) {
    between.push(Term { joiner: :range, value: :state(state) })
  }

  if to < from { between.reverse() }
  between
}
