// The command line: reads the files, runs one command, and prints what it found.
import cli
import io
import system
import ./held { find_peak }
import ./investigate { Findings, investigate }
import ./liveness { Liveness }
import ./parse { Mistake, parse_inputs, parse_program }
import ./program { Input, Positive, Program, default_max_steps }
import ./replay
import ./report
import ./run { Fault }
import ./unconfirmed { list_unconfirmed }

// Finds places where a wrapper's cleanup could close a resource that's still in use.
type Command =
  | check(program: cli.File, inputs: cli.File?, Limit)  // find failures, and demonstrate each
  | fix(program: cli.File, inputs: cli.File?, Limit)    // print the program with keep-alives added
  // run one input with chosen collections
  | replay(program: cli.File, inputs: cli.File?, Timing, Limit)
  | held(program: cli.File, inputs: cli.File?, Limit)  // show the most resources held at once
  | needs(program: cli.File)                           // list where each variable is last needed

data Timing {
  input: Positive?,            // the input on this line of INPUTS, and not the first
  collect_at: List<Positive>,  // collect just before this step
}

data Limit {
  max_steps: Positive?,  // let each run take this many steps, and not 10000000
}

Command is cli.Cli
Limit is cli.Cli { max_steps as "--max-steps N" }
Timing is cli.Cli { input as "--input LINE", collect_at as "--collect-at STEP" }

// A reason why the command couldn't do its job.
data Trouble { message: Text }

// A program that has been read, and the name to give it in messages.
data Subject { name: Text, source: Text, program: Program }

data Outcome { output: Text, has_failures: Bool = false, left_out: List<Trouble> = [] }

const exit_failures = 1
const exit_trouble = 2

fn mistake_in(file: cli.File, mistake: Mistake) -> Trouble {
  place = if mistake.line is some(line) { "{file}:{line}" } else { "{file}" }
  Trouble { message: "{place}: {mistake.message}" }
}

fn fault_in(subject: Subject, fault: Fault) -> Trouble {
  Trouble { message: "{subject.name}:{fault.line}: on input {fault.input_line}, {fault.message}" }
}

fn read_text(file: cli.File) -> Text {
  io.read_text(file.path()) catch e { fail Trouble { message: "{e.unquoted()}" } }
}

fn read_subject(file: cli.File) -> Subject {
  source = read_text(file)
  program = parse_program(source) catch Mistake(e) { fail mistake_in(file, e) }
  Subject { name: "{file}", source, program }
}

// With no file, there's one input, which has no numbers.
fn read_inputs(named: cli.File?, limit: Limit) -> List<Input> {
  max_steps = limit.max_steps else default_max_steps
  file = named else return [Input { line: 1, numbers: [], max_steps }]
  parse_inputs(read_text(file), max_steps) catch Mistake(e) { fail mistake_in(file, e) }
}

// If every input has a fault, there's nothing to describe, and only the faults are told.
fn run_investigation(
  subject: Subject,
  inputs: [Input],
  describe: fn(take Findings) -> Outcome,
) -> Outcome {
  findings = investigate(subject.source, subject.program, inputs)
  left_out = findings.faults.map(fault => fault_in(subject, fault))
  if left_out.size == inputs.size { return Outcome { output: "", left_out } }
  Outcome { ..describe(findings), left_out }
}

fn run_check(subject: Subject, inputs: [Input], limit: Limit) -> Outcome {
  run_investigation(subject, inputs, findings => {
    unconfirmed = list_unconfirmed(subject.program, findings)
    Outcome {
      output: report.checked(subject.program, findings, unconfirmed, limit.max_steps),
      has_failures: not findings.failures.is_empty(),
    }
  })
}

fn run_fix(subject: Subject, inputs: [Input]) -> Outcome {
  run_investigation(subject, inputs, findings => Outcome { output: findings.fixed_source })
}

fn run_replay(subject: Subject, inputs: [Input], timing: Timing) -> Outcome {
  line = timing.input else inputs[0].line
  input = inputs.first_where(each => each.line == line)
    else fail Trouble { message: "there's no input on line {line}" }
  program = subject.program
  collections = timing.collect_at.map(step => Int(step))
  replayed = replay.replay(program, Liveness.new(program), input, collections) catch fault {
    fail fault_in(subject, fault)
  }

  // A collection that never happened mustn't look like one that did no harm.
  if collections.max() is some(last) and last > replayed.steps {
    fail Trouble { message: "there's no step {last}, as the run ends at step {replayed.steps}" }
  }

  Outcome {
    output: report.replayed(program, replayed),
    has_failures: not replayed.closed_uses.is_empty(),
  }
}

fn run_held(subject: Subject, inputs: [Input]) -> Outcome {
  program = subject.program
  liveness = Liveness.new(program)
  var output = "", left_out = List<Trouble>()
  for input in inputs {
    peak = find_peak(program, liveness, input) catch fault {
      left_out.push(fault_in(subject, fault))
      continue
    }

    output.add(report.most_held(program, input, peak))
  }

  Outcome { output, left_out }
}

fn run_needs(subject: Subject) -> Outcome {
  Outcome { output: report.last_needs(subject.program, Liveness.new(subject.program)) }
}

fn tell(trouble: Trouble) { Log.line("toosoon: {system.unquoted_line(trouble.message)}") }

fn run(command: Command) -> u8 {
  outcome = match command {
    :check(file, inputs, limit) => run_check(read_subject(file), read_inputs(inputs, limit), limit)
    :fix(file, inputs, limit) => run_fix(read_subject(file), read_inputs(inputs, limit))
    :replay(file, inputs, timing, limit) =>
      run_replay(read_subject(file), read_inputs(inputs, limit), timing)
    :held(file, inputs, limit) => run_held(read_subject(file), read_inputs(inputs, limit))
    :needs(file) => run_needs(read_subject(file))
  }

  // These come first, so that they're told even if the output is lost.
  for trouble in outcome.left_out { tell(trouble) }
  io.write_stdout(outcome.output) catch e { fail Trouble { message: "output was lost: {e}" } }
  if not outcome.left_out.is_empty() { return exit_trouble }
  if outcome.has_failures { exit_failures } else { 0 }
}

fn main() -> u8 {
  command = cli.read<Command>("toosoon") catch e { return cli.report(e) }
  run(command) catch trouble {
    tell(trouble)
    exit_trouble
  }
}
