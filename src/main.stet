import cli
import io
import ./data_set { Refusal }
import ./layout
import ./report { Report }
import ./source { Place, Problem }

// Prints a description of each taxon in a DELTA data set. Name its specifications, character list
// and items, in any order. `-` is standard input.
data Options {
  files: Files,
  width: Size = 80,  // wrap at this column, or 0 for no wrapping
  taxa: List<Text>,  // describe only the taxa whose names are NAME, or begin with NAME and a space
}

type Files = List<cli.FileOrDash> where it.size > 0

Options is cli.Cli {
  files as "FILE", width as "-w --width", taxa as "--taxon NAME"
}

fn read_report(options: Options) -> Report {
  files = options.files.map(file => {
    report.File { name: file.text(), contents: io.reader_or_stdin(file.path()).read_all() }
  })

  report.describe(files, options.taxa)
}

// A message that's about no one place begins with the program's name.
fn print_message(severity: Str, place: Place?, message: Str) {
  io.print_error(match place {
    some(at) => "{at.file}:{at.line}: {severity}: {message}"
    none => "delta: {severity}: {message}"
  })
}

fn print_warnings(warnings: [Problem]) {
  for warning in warnings { print_message("warning", warning.place, warning.message) }
}

fn main() -> u8 {
  // No description is printed until all of the files have been read, and found to have no mistake.
  claim never uses Stdout except [io.with_stdout, cli.read, cli.report]
  claim before io.with_stdout(_) { report.describe returned _ }

  // Nor is one printed if a name matched nothing.
  claim before io.with_stdout(_) {
    every report.describe(_, _) returned described { described.unmatched.is_empty() }
  }

  // A mistake is followed by a message, and the exit code says so.
  claim if succeeds {
    after report.describe(_, _) failed _ { io.print_error called }
  }

  claim if succeeds { report.describe never failed or result == 1 }

  options = cli.read<Options>("delta") catch e { return cli.report(e) }
  found = read_report(options) catch e {
    match e {
      Problem(problem) => print_message("error", problem.place, problem.message)
      Refusal(refusal) => {
        print_warnings(refusal.warnings)
        print_message("error", refusal.place, refusal.message)
      }
      io.Error(reason) => return io.report(2, "delta: {reason}")
    }

    return 1
  }

  print_warnings(found.warnings)
  for name in found.unmatched {
    print_message("error", none, "no chosen taxon matches '{name}'")
  }

  if not found.unmatched.is_empty() { return 2 }

  io.with_stdout(add => {
    for index, description in found.descriptions {
      if index > 0 { add("\n") }
      add(layout.block(description, options.width))
    }
  }) catch e {
    return io.report(101, "delta: the output is incomplete: {e}")
  }

  0
}
