// The command line: reads the files, runs one command, and prints what it found.
import cli
import io
import system
import ./liveness { Liveness }
import ./parse { Mistake, parse_program }
import ./report

// Finds places where a wrapper's cleanup could close a resource that's still in use.
type Command =
  | needs(program: cli.File)  // list where each variable is last needed

Command is cli.Cli

// A reason why the command couldn't do its job.
data Trouble { message: Text }

data Outcome { output: Text, exit_code: u8 = 0 }

const exit_trouble = 2

fn trouble_in(file: cli.File, mistake: Mistake) -> Trouble {
  place = if mistake.line is some(line) { "{file}:{line}" } else { "{file}" }
  Trouble { message: "{place}: {mistake.message}" }
}

fn read_text(file: cli.File) -> Text {
  io.read_text(file.path()) catch e { fail Trouble { message: "{e.unquoted()}" } }
}

fn needs(file: cli.File) -> Outcome {
  program = parse_program(read_text(file)) catch Mistake(e) { fail trouble_in(file, e) }
  Outcome { output: report.last_needs(program, Liveness.new(program)) }
}

fn run(command: Command) -> u8 {
  outcome = match command {
    :needs(program) => needs(program)
  }

  io.write_stdout(outcome.output) catch e { fail Trouble { message: "output was lost: {e}" } }
  outcome.exit_code
}

fn main() -> u8 {
  command = cli.read<Command>("toosoon") catch e { return cli.report(e) }
  run(command) catch trouble {
    io.report(exit_trouble, "toosoon: {system.unquoted_line(trouble.message)}")
  }
}
