// Reads dependency rules. `*DEPENDENT CHARACTERS 1,2/4:5-7:9` says that states 2 and 4 of character
// 1 rule out characters 5, 6, 7 and 9. In `*APPLICABLE CHARACTERS`, it's the other states that do.
import graph
import ./applicability { Rule }
import ./characters { Character }
import ./directives { Directive, each_setting, eat_numbers }
import ./source { Place, Problem, Span }

// All that the directives say about one controller and one dependent.
type Pair { place: Place, state_count: Size, ruling_out: Set<Int>, allowing: Set<Int> }

type Pairs = Map<(Int, Int), Pair>  // By (controller, dependent).

// Each rule comes after those that control its controller.
pub fn read(all: [Directive], list: [Character]) -> List<Rule> {
  var pairs = Pairs()
  for name in [
    directives.Name.dependent_characters,
    :inapplicable_characters,
    :applicable_characters,
  ] {
    each_setting(all, name, (edit rest) => {
      eat_rule(edit rest, list, is_allowing: name is :applicable_characters, edit pairs)
    })
  }

  ranks = rank_characters(pairs, list.size)
  var rules = List<Rule>()
  for (controller, dependent), pair in pairs {
    var ruling_out = pair.ruling_out
    if not pair.allowing.is_empty() {
      for state in 1..=pair.state_count {
        if not pair.allowing.has(state) { ruling_out.add(state) }
      }
    }

    rules.push(Rule { controller, state_count: pair.state_count, ruling_out, dependent })
  }

  rules.sorted_by(rule => ranks[rule.controller - 1])
}

fn eat_rule(edit rest: Span, list: [Character], is_allowing: Bool, edit pairs: Pairs) {
  place = rest.place()
  controller = rest.eat_number("character", list.size)
  :multistate(names) = list[controller - 1].kind
    else fail rest.problem("character {controller} has no states, so it can't control others")
  rest.expect_mark(",")
  var states = eat_numbers(edit rest, "state", names.size)
  while rest.eat("/") { states.append(eat_numbers(edit rest, "state", names.size)) }

  rest.expect_mark(":")
  var dependents = eat_numbers(edit rest, "character", list.size)
  while rest.eat(":") {
    dependents.append(eat_numbers(edit rest, "character", list.size))
  }

  for dependent in dependents {
    edit pair = pairs.get_or_insert((controller, dependent), Pair {
      place,
      state_count: names.size,
      ruling_out: Set(),
      allowing: Set(),
    })

    if is_allowing { pair.allowing.extend(states) } else { pair.ruling_out.extend(states) }
  }
}

// Ranks each character after its controllers. A circle is refused, since a character that's ruled
// out takes its dependents with it, and so would take the very character that ruled it out.
fn rank_characters(pairs: Pairs, count: Size) -> List<Int> {
  edges = pairs.keys().map(((controller, dependent)) => (dependent - 1, controller - 1))
  depends_on = graph.Graph.from_edges(count, edges) else panic("rules name known characters")
  order = depends_on.reverse_toposort() catch cycle {
    numbers = cycle.nodes.map(node => Int(node) + 1)
    circle = numbers + [numbers[0]]
    pair = pairs.get((circle[1], circle[0])) else panic("each edge of a cycle is a rule")
    path = circle.map(number => "{number}").join(" on ")
    fail Problem {
      place: pair.place,
      message: "characters depend on each other in a circle: {path}",
    }
  }

  var ranks = List.filled(count, 0)
  for rank, node in order { ranks[node] = rank }
  ranks
}
