// slices run [SCRIPT]
// slices random
//
// Exits with 1 for a mistake in the script, 2 for a wrong option or a script that can't be read,
// and 3 if output was lost.
import cli
import io
import system
import ./runner
import ./script
import ./workload { Plan }

// Simulates devices that each sync only their own slice of a database.
type Command =
  | run(Run)      // run a script, from a file or standard input
  | random(Plan)  // write the script of a random day of field work

data Run {
  script: cli.File?,
  quiet: Bool,  // leave out arrivals, evictions and other events
}

Command is cli.Cli
Run is cli.Cli { script as "SCRIPT", quiet as "-q --quiet" }

fn report(exit_code: u8, message: Str) -> u8 {
  io.report(exit_code, "slices: {system.unquoted_line(message)}")
}

fn run(options: Run) -> u8 {
  input = io.reader_or_stdin(options.script?.path()).read_all() catch e { return report(2, "{e}") }
  text = input.utf8() else return report(1, "the script isn't UTF-8")
  lines = script.parse(text) catch e { return report(1, "line {e.number}: {e.message}") }
  io.with_stdout(add => runner.run(lines, options.quiet, line => add("{line}\n"))) catch e {
    return report(3, "the output is incomplete: {e.text()}")
  }

  0
}

fn print_random(plan: Plan) -> u8 {
  lines = workload.write_script(plan)
  io.with_stdout(add => {
    for line in lines { add("{line}\n") }
  }) catch e {
    return report(3, "the output is incomplete: {e.text()}")
  }

  0
}

fn main() -> u8 {
  command = cli.read<Command>("slices") catch e { return cli.report(e) }
  match command {
    :run(options) => run(options)
    :random(plan) => print_random(plan)
  }
}
