// Reads dependency rules. `*DEPENDENT CHARACTERS 1,2/4:5-7:9` says that states 2 and 4 of character
// 1 rule out characters 5, 6, 7 and 9. In `*APPLICABLE CHARACTERS`, it's the other states that do.
import graph
import ./applicability { Rule, States }
import ./characters { Character }
import ./directives { Directive }
import ./settings { each_setting, eat_numbers }
import ./source { Place, Problem, Span }

// What a setting says of one dependent, with its ranges filled in. `1,2-4:5:9` makes two of these.
data Setting { place: Place, is_allowing: Bool, controller: Int, states: List<Int>, dependent: Int }

// All that the settings say about one controller and one dependent. `allowing` is none unless
// *APPLICABLE CHARACTERS mentions them.
type Pair { place: Place, ruling_out: Set<Int>, allowing: Set<Int>? }

type Pairs = Map<(Int, Int), Pair>  // By (controller, dependent).

spec fn links(setting: Setting, controller: Int, dependent: Int) -> Bool {
  setting.controller == controller and setting.dependent == dependent
}

spec fn is_listed(
  settings: [Setting],
  is_allowing: Bool,
  controller: Int,
  state: Int,
  dependent: Int,
) -> Bool {
  any setting in settings {
    setting.is_allowing == is_allowing
      and links(setting, controller, dependent)
      and setting.states.has(state)
  }
}

spec fn is_restricted(settings: [Setting], controller: Int, dependent: Int) -> Bool {
  any setting in settings {
    setting.is_allowing and links(setting, controller, dependent)
  }
}

// A state rules a character out if a setting says so, or if some states are said to allow the
// character, and no setting has this one among them.
spec fn rules_out(settings: [Setting], controller: Int, state: Int, dependent: Int) -> Bool {
  is_listed(settings, false, controller, state, dependent)
    or (is_restricted(settings, controller, dependent)
      and not is_listed(settings, true, controller, state, dependent))
}

// Each rule comes after all those that control its controller, which can't be so in a circle.
spec fn has_no_circle(rules: [Rule]) -> Bool {
  every at, rule in rules {
    every earlier in 0..=at { rules[earlier].controller != rule.dependent }
  }
}

pub fn read(directives: [Directive], characters: [Character]) -> List<Rule> {
  claim if succeeds { has_no_circle(result) }

  var settings = List<Setting>()
  for name in [
    directives.Name.dependent_characters,
    :inapplicable_characters,
    :applicable_characters,
  ] {
    each_setting(directives, name, (edit rest) => {
      settings.append(
        eat_setting(edit rest, characters, is_allowing: name is :applicable_characters)
      )
    })
  }

  rules_of(settings, characters)
}

fn eat_setting(edit rest: Span, characters: [Character], is_allowing: Bool) -> List<Setting> {
  place = rest.place()
  controller = rest.eat_number("character", characters.size)
  :multistate(names) = characters[controller - 1].kind
    else fail rest.problem("character {controller} has no states, so it can't control others")
  rest.expect_punctuation(",")
  var states = eat_numbers(edit rest, "state", names.size)
  while rest.eat("/") { states.append(eat_numbers(edit rest, "state", names.size)) }

  rest.expect_punctuation(":")
  var dependents = eat_numbers(edit rest, "character", characters.size)
  while rest.eat(":") {
    dependents.append(eat_numbers(edit rest, "character", characters.size))
  }

  dependents.map(dependent => Setting { place, is_allowing, controller, states, dependent })
}

fn rules_of(settings: [Setting], characters: [Character]) -> List<Rule> {
  claim if succeeds { has_no_circle(result) }

  // There's a rule for just those pairs of characters that a setting links.
  claim if succeeds {
    (every setting in settings {
      any rule in result { links(setting, rule.controller, rule.dependent) }
    })
      and every rule in result {
        any setting in settings { links(setting, rule.controller, rule.dependent) }
      }
  }

  // Each rule covers all of its controller's states, and has what the settings say of each.
  claim if succeeds {
    every rule in result {
      characters.get(rule.controller - 1) is some(character)
        and character.kind is :multistate(names)
        and rule.state_count == names.size
        and every state in 1..=names.size {
          rule.allows(state) == not rules_out(settings, rule.controller, state, rule.dependent)
        }
    }
  }

  pairs = gather(settings)
  ranks = rank_characters(pairs, characters.size)
  var rules = List<Rule>()
  for (controller, dependent), pair in pairs {
    :multistate(names) = characters[controller - 1].kind else panic("a controller has states")
    rules.push(Rule.new(controller, names.size, pair.allowing_states(), dependent))
  }

  rules.sorted_by(rule => ranks[rule.controller - 1])
}

spec fn sums_up(pairs: Pairs, settings: [Setting]) -> Bool {
  (every setting in settings { pairs.has((setting.controller, setting.dependent)) })
    and every (controller, dependent), pair in pairs {
      (any setting in settings { links(setting, controller, dependent) })
        and (pair.allowing is not none) == is_restricted(settings, controller, dependent)
        and every state: Int {
          pair.ruling_out.has(state) == is_listed(settings, false, controller, state, dependent)
            and (pair.allowing is some(allowing) and allowing.has(state))
              == is_listed(settings, true, controller, state, dependent)
        }
    }
}

fn gather(settings: [Setting]) -> Pairs {
  claim sums_up(result, settings)

  var pairs = Pairs()
  for at, setting in settings {
    invariant sums_up(pairs, settings[..at])

    blank = Pair { place: setting.place, ruling_out: Set(), allowing: none }
    pairs.get_or_insert((setting.controller, setting.dependent), blank).add(setting)
  }

  pairs
}

fn Pair.add(edit self, setting: Setting) {
  if setting.is_allowing {
    var allowing = @allowing.take() else Set()
    allowing.extend(setting.states)
    @allowing = allowing
  } else {
    @ruling_out.extend(setting.states)
  }
}

fn Pair.allowing_states(self) -> States {
  claim every state: Int {
    result.has(state)
      == not (@ruling_out.has(state) or (@allowing is some(allowing) and not allowing.has(state)))
  }

  match @allowing {
    some(allowing) => :only(allowing.difference(@ruling_out))
    none => :all_but(@ruling_out)
  }
}

// Ranks each character after its controllers. A circle is refused, since a character that's ruled
// out takes its dependents with it, and so would take the very character that ruled it out.
fn rank_characters(pairs: Pairs, count: Size) -> List<Int> {
  claim if succeeds {
    result.size == count and every (controller, dependent), _ in pairs {
      1 <= controller <= count
        and 1 <= dependent <= count
        and result[controller - 1] < result[dependent - 1]
    }
  }

  edges = pairs.keys().map(((controller, dependent)) => (dependent - 1, controller - 1))
  depends_on = graph.Graph.from_edges(count, edges) else panic("rules name known characters")
  order = depends_on.reverse_toposort() catch cycle {
    numbers = cycle.nodes.map(node => Int(node) + 1)
    circle = numbers + [numbers[0]]
    pair = pairs.get((circle[1], circle[0])) else panic("each edge of a cycle is a rule")
    path = circle.map(number => "{number}").join(" on ")
    fail Problem {
      place: pair.place,
      message: "characters depend on each other in a circle: {path}",
    }
  }

  ranks = positions(order)

  // The order has every node, and the library proves that each comes after those it points to.
  prove every n in 0..count { 0 <= ranks[n] < count and order[ranks[n]] == n }
  ranks
}

// Returns where each node first comes in the order.
fn positions(order: [u32]) -> List<Int> {
  claim result.size == order.size
  claim every at, node in order {
    node < order.size and 0 <= result[node] <= at and order[result[node]] == node
  }

  var first = List.filled(order.size, 0)
  for at, node in reverse order { first[node] = at }

  first
}
