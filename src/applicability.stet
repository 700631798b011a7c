// Decides which characters don't apply to a taxon.
import ./attributes { Attribute }
import ./values { Term, is_only_dash, names_state }

// Some of a character's states.
pub type States = only(Set<Int>) | all_but(Set<Int>)

pub fn States.has(self, state: Int) -> Bool {
  match self {
    :only(listed) => listed.has(state)
    :all_but(listed) => not listed.has(state)
  }
}

// The same ones of `count` states, in whichever form lists fewer.
fn States.shortest(take self, count: Size) -> States {
  claim every state in 1..=count { result.has(state) == (old self).has(state) }

  match self {
    :only(listed) if listed.size > count / 2 => :all_but(other_states(listed, count))
    :all_but(listed) if listed.size > count / 2 => :only(other_states(listed, count))
    else => self
  }
}

fn other_states(states: Set<Int>, count: Size) -> Set<Int> {
  claim every state in 1..=count { result.has(state) == not states.has(state) }

  var others = Set<Int>()
  for state in 1..count + 1 {
    if not states.has(state) { others.add(state) }
  }

  others
}

// There's one rule for each pair of characters, with all that the directives say about that pair.
// Every rule is tried on every taxon, so trying one mustn't cost more if its controller has many
// states.
pub type Rule {
  pub readonly controller: Int,
  pub readonly state_count: Size,  // The controller's.
  pub readonly dependent: Int,
  allowing: States,  // The controller's states that allow the dependent.
  allows_some_state: Bool,
}
  claim @allows_some_state == any state in 1..=@state_count { @allowing.has(state) }

pub fn Rule.new(controller: Int, state_count: Size, take allowing: States, dependent: Int) -> Rule {
  claim result.controller == controller and result.dependent == dependent
  claim result.state_count == state_count
  claim every state in 1..=state_count { result.allows(state) == (old allowing).has(state) }

  var first_allowing = 1
  while first_allowing <= state_count and not allowing.has(first_allowing) { first_allowing += 1 }
  Rule {
    controller,
    state_count,
    dependent,
    allowing: allowing.shortest(state_count),
    allows_some_state: first_allowing <= state_count,
  }
}

pub fn Rule.allows(self, state: Int) -> Bool { 1 <= state <= @state_count and @allowing.has(state) }

pub type Attributes = Map<Int, Attribute>  // By their characters' numbers.

// A character that's missing, unknown or variable may have any state, and `-` isn't a state.
spec fn may_have(known: Attributes, character: Int, state: Int) -> Bool {
  attribute = known.get(character) else return true
  names_state(attribute.terms, state)
    or any term in attribute.terms { term.value is :unknown | :variable }
}

spec fn may_be_allowed(rule: Rule, known: Attributes) -> Bool {
  any state in 1..=rule.state_count {
    may_have(known, rule.controller, state) and rule.allows(state)
  }
}

// A taxon has no state of a controller that's ruled out itself, whatever was coded for it.
spec fn takes_effect(rule: Rule, known: Attributes, omitted: Map<Int, Int>) -> Bool {
  omitted.has(rule.controller) or not may_be_allowed(rule, known)
}

// Whether omitting these characters would leave no rule unheeded.
spec fn heeds_all(rules: [Rule], known: Attributes, omitted: Map<Int, Int>) -> Bool {
  every rule in rules {
    if takes_effect(rule, known, omitted) { omitted.has(rule.dependent) }
  }
}

// Returns each character that's ruled out, with a controller that does it. The rules may be in any
// order, but it takes only two passes if each comes after those that control its controller.
pub fn ruled_out(rules: [Rule], known: Attributes) -> Map<Int, Int> {
  // A character is omitted only if all that its controller may be rules it out, and then it is.
  claim every dependent, controller in result {
    any rule in rules {
      rule.dependent == dependent
        and rule.controller == controller
        and takes_effect(rule, known, result)
    }
  }

  claim heeds_all(rules, known, result)

  // It omits no more than it has to, so characters can't justify each other's omission.
  claim every other: Map<Int, Int> {
    if heeds_all(rules, known, other) {
      every dependent, _ in result { other.has(dependent) }
    }
  }

  // Mere ignorance never costs a taxon a character, unless a rule leaves no state that allows it.
  claim if every rule in rules {
    not known.has(rule.controller) and any state in 1..=rule.state_count { rule.allows(state) }
  } {
    result.is_empty()
  }

  var omitted = Map<Int, Int>()
  loop {
    var has_grown = false
    for rule in rules {
      if omitted.has(rule.dependent) { continue }
      if omitted.has(rule.controller) or not has_allowing_state(rule, known) {
        omitted[rule.dependent] = rule.controller
        has_grown = true
      }
    }

    if not has_grown { return omitted }
  }
}

// Coding `-` for a character that's ruled out anyway has no effect on which characters are omitted.
pub proof fn needless_dash_omits_the_same(
  rules: [Rule],
  without: Attributes,
  dashed: Attributes,
  dash: Attribute,
) {
  require ruled_out(rules, without).has(dash.character)
  require is_only_dash(dash.terms)
  require every number: Int {
    dashed.get(number) == if number == dash.character { some(dash) } else { without.get(number) }
  }

  claim every number: Int {
    ruled_out(rules, dashed).has(number) == ruled_out(rules, without).has(number)
  }

  prove heeds_all(rules, dashed, ruled_out(rules, without))
  prove heeds_all(rules, without, ruled_out(rules, dashed))
}

fn has_allowing_state(rule: Rule, known: Attributes) -> Bool {
  claim result == may_be_allowed(rule, known)

  attribute = known.get(rule.controller) else return rule.allows_some_state
  attribute.terms.any(term => match term.value {
    :state(state) => rule.allows(state)
    :unknown | :variable => rule.allows_some_state
    :inapplicable | :measure(_) | :text(_) => false
  })
}

pub data Selection {
  shown: List<Attribute>,         // In the character list's order.
  contradicted: List<Attribute>,  // Those that were coded although they're ruled out.
}

spec fn has_comment(attribute: Attribute) -> Bool {
  not attribute.comment.is_empty() or any term in attribute.terms { not term.comment.is_empty() }
}

// Whether the item itself says something of the character, other than a lone `-`.
pub spec fn is_coded(attribute: Attribute) -> Bool {
  not attribute.is_assumed and (has_comment(attribute) or not is_only_dash(attribute.terms))
}

pub spec fn is_in_order(attributes: [Attribute]) -> Bool {
  every at in 1..attributes.size { attributes[at - 1].character <= attributes[at].character }
}

pub fn select(take known: List<Attribute>, omitted: Map<Int, Int>) -> Selection {
  // Each value is shown once unless it's omitted. One that's omitted is contradicted if it was
  // coded, so neither a value nor a remark vanishes without a warning.
  claim is_permutation(
    result.shown,
    (old known).filter(attribute => not omitted.has(attribute.character)),
  )
  claim is_permutation(
    result.contradicted,
    (old known).filter(attribute => omitted.has(attribute.character) and is_coded(attribute)),
  )
  claim is_in_order(result.shown) and is_in_order(result.contradicted)

  known.sort_by(attribute => attribute.character)
  contradicted = known.filter(attribute => {
    omitted.has(attribute.character)
      and not attribute.is_assumed
      and (attribute.is_commented() or not attribute.is_lone_dash())
  })

  shown = known.into_filtered(attribute => not omitted.has(attribute.character))
  Selection { shown, contradicted }
}
