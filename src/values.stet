// What a taxon's coded values mean.
import ./measures { Measure }

// How a term follows the one before it: by `/`, `&` or `-`. The first term is an alternative.
pub type Joiner = alternative | together | range

pub type Value = state(Int) | measure(Measure) | variable | unknown | inapplicable

// The comment is in parentheses, or is empty.
pub data Term { joiner: Joiner = :alternative, value: Value, comment: Text = "" }

pub spec fn names_state(terms: [Term], state: Int) -> Bool {
  any term in terms { term.value is :state(named) and named == state }
}

// Whether `term` ends a range that passes through the state, upward or downward.
spec fn passes_through(previous: Term, term: Term, state: Int) -> Bool {
  term.joiner is :range
    and previous.value is :state(from)
    and term.value is :state(to)
    and (from < state < to or to < state < from)
}

// Gives each state inside a range a term of its own, so `1-3` becomes `1-2-3`. Descriptions and
// dependency rules both read the result, so they can't disagree about what a range means.
pub fn fill_ranges(coded: [Term]) -> List<Term> {
  claim every state: Int {
    names_state(result, state)
      == (names_state(coded, state)
        or any at in 1..coded.size { passes_through(coded[at - 1], coded[at], state) })
  }

  claim every term in coded { result.has(term) }

  var filled = List<Term>()
  for at, term in coded {
    if at > 0 { filled.append(terms_between(coded[at - 1], term)) }
    filled.push(term)
  }

  filled
}

fn terms_between(previous: Term, term: Term) -> List<Term> {
  claim every state: Int {
    names_state(result, state) == passes_through(previous, term, state)
  }

  (:state(from), :range, :state(to)) = (previous.value, term.joiner, term.value) else return []
  var between = List<Term>()
  for state in min(from, to) + 1..max(from, to) {
    between.push(Term { joiner: :range, value: :state(state) })
  }

  if to < from { between.reverse() }
  between
}
