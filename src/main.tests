// These tests run the real main on a simulated machine.
import server/scenarios { CommandResult, run_command, start_command }

fn with_tool(scene: fn()) {
  chars = "*CHARACTER LIST\n#1. wings/ 1. present/ 2. absent/\n#2. wings/ 1. red/ 2. blue/\n"
  items = "*ITEM DESCRIPTIONS\n# Fly/ 1,1 2,1/2\n# Flea/ 1,2\n"
  scenarios.run(main, autostart: false, files: [("chars", chars), ("items", items)], scene)
}

const described = "Fly\n  Wings present; red or blue.\n\nFlea\n  Wings absent.\n"

test "files are read in any order" with scenarios {
  with_tool(() => {
    expect run_command("chars items") == CommandResult { stdout: described }
    expect run_command("items chars") == CommandResult { stdout: described }
    expect run_command("-w 20 items chars").stdout.contains("  Wings present; red\n  or blue.\n")
  })
}

test "a warning goes to standard error, and doesn't stop the run" with scenarios {
  with_tool(() => {
    expect run_command("chars items -", input: "\n*KEY STATES 1,1/2") == CommandResult {
      stdout: described,
      stderr: "-:2: warning: *KEY STATES isn't supported, so it's skipped\n",
    }
  })
}

test "every warning is printed, each with its own file and line" with scenarios {
  with_tool(() => {
    input = "*DEP CHA 1,1:2 *ITE DES\n# Bee/ 1,1\n2,2"
    reason = "omitted character 2 'wings', which is coded but is ruled out by character 1 'wings'"
    expect run_command("chars items -", input: input) == CommandResult {
      stdout: "Fly\n  Wings present.\n\nFlea\n  Wings absent.\n\nBee\n  Wings present.\n",
      stderr: "items:2: warning: Fly: {reason}\n-:3: warning: Bee: {reason}\n",
    }
  })
}

test "a mistake in the data prints no description" with scenarios {
  with_tool(() => {
    expect run_command("chars items -", input: "*ITEM DESCRIPTIONS\n# Bee/\n1,3") == CommandResult {
      exit_code: 1,
      stderr: "-:3: error: character 1: there's no state 3 (they go from 1 to 2)\n",
    }

    expect run_command("items") == CommandResult {
      exit_code: 1,
      stderr: "delta: error: no file has a *CHARACTER LIST with a character in it\n",
    }

    expect run_command("chars") == CommandResult {
      exit_code: 1,
      stderr: "delta: error: no file has *ITEM DESCRIPTIONS with a taxon in them\n",
    }
  })
}

test "a wrong command line exits with 2" with scenarios {
  with_tool(() => {
    expect run_command("x")
      == CommandResult { exit_code: 2, stderr: "delta: \"x\": no such file or folder\n" }
    expect run_command("").exit_code == 2
    expect run_command("--width=-1 chars items").exit_code == 2
    expect run_command("--help").stdout.contains("usage")
  })
}

test "a reader that goes away ends the tool with 141" with scenarios {
  with_tool(() => {
    process = start_command("chars items")
    process.close_output()
    expect process.wait_for_exit(1m) == 141
  })
}

test "taxa are named when a directive takes in all of them" with scenarios {
  with_tool(() => {
    input = "*ITEM DESCRIPTIONS\n*COMMENT my taxa\n# Bee/ 1,1\n# Ant/ 1,2"
    expect run_command("chars -", input: input) == CommandResult {
      exit_code: 1,
      stderr: "-:3: warning: the taxon Bee is part of a *COMMENT, so it isn't read\n"
        + "-:4: warning: the taxon Ant is part of a *COMMENT, so it isn't read\n"
        + "delta: error: no file has *ITEM DESCRIPTIONS with a taxon in them\n",
    }
  })
}

test "the command prints each taxon or a warning at its line, however few are read" with scenarios {
  directive = each("*COMMENT", "*DATA BUFFER SIZE 2000", "*PRINT WIDTH 70")
  names = ["Bee", "Ant", "Wasp"]
  read_count = each(0..=names.size)
  var input = "*ITEM DESCRIPTIONS"
  for at, name in names {
    if at == read_count { input.add(" {directive}") }
    input.add("\n# {name}/ 1,1")
  }

  with_tool(() => {
    found = run_command("chars -", input: input)
    expect found.exit_code == if read_count == 0 { 1 } else { 0 }
    for at, name in names {
      expect found.stdout.contains(name) == (at < read_count)
      expect found.stderr.contains("-:{at + 2}: warning: the taxon {name} ") == (at >= read_count)
    }
  })
}

test "a mistake in choosing the items is an error at its line" with scenarios {
  (input, message) = each(
    ("*INC ITE 1\n2-3", "there's no taxon 3 (they go from 1 to 2)"),
    ("*EXC ITE\n0", "there's no taxon 0 (they go from 1 to 2)"),
    ("*EXC ITE\n2-1\n", "the range 2-1 is backward"),
    ("*INC ITE 1\n# Bee/", "expected a taxon number, but found '#'"),
    ("*EXC ITE 1\n*EXC ITE 2\n*EXC ITE <1>", "*EXCLUDE ITEMS leaves no taxon to describe"),
    ("\n*EXC ITE 2\n*INC ITE 2", "*EXCLUDE ITEMS leaves no taxon to describe"),
  )
  with_tool(() => {
    expect run_command("chars - items", input: input)
      == CommandResult { exit_code: 1, stderr: "-:2: error: {message}\n" }
  })
}

test "a taxon that's lost is named before the error that its number is missing" with scenarios {
  with_tool(() => {
    expect run_command("chars -", input: "*INC ITE 1\n*ITE DES *COMMENT # Bee/") == CommandResult {
      exit_code: 1,
      stderr: "-:2: warning: the taxon Bee is part of a *COMMENT, so it isn't read\n"
        + "-:1: error: there's no taxon 1 (they go from 1 to 0)\n",
    }
  })
}

const bees = "*ITE DES # Apis mellifera <L., 1758>/ # Apisoma/ # Apis/ # Bombus/ *EXC ITE 4"

test "--taxon matches whole words at the start of a printed name, and prints a taxon once"
    with scenarios {
  (options, printed) = each(
    ("--taxon Apis", "Apis mellifera L., 1758|Apis"),
    ("--taxon 'Apis mellifera L., 1758'", "Apis mellifera L., 1758"),
    ("--taxon Apis --taxon 'Apis mellifera' --taxon Apis", "Apis mellifera L., 1758|Apis"),
    ("--taxon Apisoma --taxon 'Apis mellifera'", "Apis mellifera L., 1758|Apisoma"),
  )
  stdout = printed.split('|').map(name => "{name}\n  Nothing to describe.\n").join("\n")
  with_tool(() => {
    expect run_command("{options} chars -", input: bees) == CommandResult { stdout }
  })
}

test "a name that matches no chosen taxon exits with 2, and prints no description" with scenarios {
  name = each("Bombus", "apis", "Api", "Apis ", "mellifera", "")
  with_tool(() => {
    expect run_command("--taxon Apis --taxon '{name}' chars -", input: bees)
      == CommandResult { exit_code: 2, stderr: "delta: error: no chosen taxon matches '{name}'\n" }
  })
}

test "each unmatched name follows the warnings, unless the data has a mistake" with scenarios {
  command = "--taxon Bee --taxon Ant chars items -"
  with_tool(() => {
    expect run_command(command, input: "*ITE DES *COMMENT # Bee/") == CommandResult {
      exit_code: 2,
      stderr: "-:1: warning: the taxon Bee is part of a *COMMENT, so it isn't read\n"
        + "delta: error: no chosen taxon matches 'Bee'\n"
        + "delta: error: no chosen taxon matches 'Ant'\n",
    }

    for input in ["*EXC ITE 1-2", "*INC ITE 3", "*EXC CHA 3", "*ITE DES # Wasp/ 1,3"] {
      expect run_command(command, input: input).exit_code == 1
    }
  })
}
