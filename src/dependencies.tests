import ./helpers { insects, outcome, plants }
import ./source { Source }

// The rules begin on line 2.
fn rules_in(rules: Str) -> List<Rule> {
  list = "#1. a/ 1. x/ 2. y/ 3. z/ #2. b/ 1. x/ #3. c/ 1. x/ #4. d/ 1. x/"
  source = Source.new("f", "*CHA LIS {list}\n{rules}")
  found = directives.read(source)
  read(found, characters.read(found))
}

// Whether a path of one to four edges leads from one character to the other.
fn leads_to(edges: [(Int, Int)], from: Int, to: Int) -> Bool {
  var reached: List<Int> = [from]
  for _ in 0..4 {
    reached = edges.filter(edge => reached.has(edge.0)).map(edge => edge.1)
    if reached.has(to) { return true }
  }

  false
}

// A proof shows that every circle is refused. This shows that nothing else is.
fn expect_refused_for_a_circle(edges: [(Int, Int)]) {
  names = ["*DEP CHA", "*APP CHA", "*INA CHA"]
  lines = edges.map(((from, to)) => "{names[(from + to) % 3]} {from},1:{to}")
  rules = rules_in(lines.join("\n")) catch problem {
    (controller, dependent) = edges[problem.place.line - 2]
    expect problem.message.starts_with("characters depend on each other in a circle")
    expect leads_to(edges, dependent, controller)
    return
  }

  expect not edges.any(((from, to)) => leads_to(edges, to, from))
  expect rules.map(rule => (rule.controller, rule.dependent)).sorted() == edges.sorted()
}

test "rules are refused if and only if they go in a circle, at a line that's part of it" {
  // These are all the ways to link four characters, apart from linking one to itself.
  var possible = List<(Int, Int)>()
  for from in 1..=4 {
    for to in 1..=4 {
      if from != to { possible.push((from, to)) }
    }
  }

  for chosen in 0..1 << possible.size {
    var edges = List<(Int, Int)>()
    for at, edge in possible {
      if ((chosen >> at) & 1) == 1 { edges.push(edge) }
    }

    expect_refused_for_a_circle(edges)
  }

  expect_refused_for_a_circle([(1, 2), (2, 2), (2, 3)])
}

test "a setting's lists and ranges are read whole" {
  rules = rules_in("*DEP CHA 1,1-3:2 *INA CHA 1,1/3:3-4 *APP CHA 1,1/2-2:3:4 1,3:2")
  expect rules
      .map(rule => "{rule.dependent}: {[1, 2, 3].filter(state => not rule.allows(state))}")
      .sorted()
    == ["2: [1, 2, 3]", "3: [1, 3]", "4: [1, 3]"]
}

test "applicable states add up" {
  expect outcome(insects + "*APP CHA 1,2:2 1,3:2", "#A/ 1,3 2,2")
    == "A: Wings vestigial. Spots present."
  expect outcome(insects + "*APP CHA 1,2:2 1,3:2", "#A/ 1,2 2,2")
    == "A: Wings small. Spots present."
}

test "mistakes in a rule are refused" {
  expect outcome(insects + "*DEP CHA 1,1:2 2,1:3 3,1:1", "#A/")
    == "error: characters depend on each other in a circle: 1 on 3 on 2 on 1"
  expect outcome(insects + "*DEP CHA 1,1:1-3", "#A/")
    == "error: characters depend on each other in a circle: 1 on 1"
  expect outcome(insects + "*DEP CHA 1,4:2", "#A/")
    == "error: there's no state 4 (they go from 1 to 3)"
  expect outcome(insects + "*DEP CHA 1,1", "#A/") == "error: expected ':'"
  expect outcome(plants + " *DEP CHA 3,1:2", "#A/")
    == "error: character 3 has no states, so it can't control others"
}
