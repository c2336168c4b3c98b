// Puts results into words.
import printf
import ./held { Peak }
import ./investigate { Failure, Findings }
import ./keep_alive { KeepAlive }
import ./liveness { Liveness }
import ./program { Address, Input, Program, Variable }
import ./replay { Replay }
import ./unconfirmed { Entry, Unconfirmed }

// Lists each line where variables stop being needed.
pub fn last_needs(program: Program, liveness: Liveness) -> Text {
  var out = ""
  for at, instruction in program.instructions {
    left_behind = liveness.left_behind_at(at)
    if not left_behind.is_empty() {
      out.add("line {instruction.line}: no longer needs {names(program, left_behind)}\n")
    }

    last_read = liveness.last_read_at(at)
    if not last_read.is_empty() {
      out.add("line {instruction.line}: last needs {names(program, last_read)}\n")
    }
  }

  out
}

fn names(program: Program, variables: [Variable]) -> Text {
  variables.sorted().map(variable => program.variable_names[variable]).join(", ")
}

pub fn replayed(program: Program, replay: Replay) -> Text {
  var out = ""
  for use in replay.closed_uses {
    out.add(
      "step {use.step}: line {program.line(use.used_at)} uses {resource(program, use.opened_at)}, "
    )
    out.add("which the collection at step {use.collected} closed\n")
  }

  verdict = if replay.closed_uses.is_empty() { "passed" } else { "failed" }
  out.add("{verdict} after {replay.steps.with_noun("step", "steps")}\n")
  out
}

pub fn most_held(program: Program, input: Input, found: Peak?) -> Text {
  peak = found else return "input {input.line}: none held\n"
  var counts = Map<Address, Int>()
  for at in peak.openings { counts.increment(at) }

  var out = "input {input.line}: {peak.openings.size} held "
  out.add("at step {peak.step} (line {program.line(peak.at)})\n")
  for entry in counts.entry_list().sorted_by(each => (-each.value, program.line(each.key))) {
    at = entry.key
    out.add("  {entry.value} of {resource(program, at)}, opened on line {program.line(at)}\n")
  }

  out
}

fn resource(program: Program, opened_at: Address) -> Text {
  :open(name) = program.instructions[opened_at].operation else panic("only open makes a wrapper")
  printf.replace_control_chars(name)
}

// If the user gave a limit, each replay repeats it.
pub fn checked(
  program: Program,
  findings: Findings,
  unconfirmed: Unconfirmed,
  max_steps: Int?,
) -> Text {
  limit_option = if max_steps is some(given) { " --max-steps {given}" } else { "" }
  var out = ""
  for failure in findings.failures { add_failure(edit out, program, failure, limit_option) }
  for each in unconfirmed.listed { add_unconfirmed(edit out, program, each) }
  if not findings.fixes.is_empty() {
    added = findings.fixes.size.with_noun("keep-alive instruction", "keep-alive instructions")
    out.add("with {added} added, every replay passes\n")
  }

  out.add("{findings.failures.size} confirmed and {unconfirmed.listed.size} unconfirmed")
  if unconfirmed.marked_safe > 0 { out.add(" ({unconfirmed.marked_safe} marked safe)") }
  out.add(", in {findings.runs.with_noun("run", "runs")}")
  if not findings.faults.is_empty() {
    out.add(", with {findings.faults.size.with_noun("input", "inputs")} left out")
  }

  out.add("\n")
  out
}

fn add_failure(edit out: Text, program: Program, failure: Failure, limit_option: Str) {
  use = failure.use
  end = failure.wrapper_end
  out.add("""
    confirmed: line {program.line(use.used_at)} uses {resource(program, use.opened_at)} after its cleanup
      the wrapper is opened on line {program.line(use.opened_at)}, and its handle is taken on line {program.line(use.taken_at)}
      it's last reachable on line {program.line(end.at)} (step {end.step}), and the use is step {use.step}
      replay: --input {failure.input_line} --collect-at {use.step}{limit_option}
      fix: {advice(program, failure.fix)}


    """)
}

fn advice(program: Program, fix: KeepAlive) -> Text {
  match fix {
    :keep(_, at) => "add `{fix.record(program)}` after line {program.line(at)}"
    :tie(_, at) => "add `{fix.record(program)}` before line {program.line(at)}"
  }
}

fn add_unconfirmed(edit out: Text, program: Program, entry: Entry) {
  Entry { suspect, has_failure } = entry
  wrapper = program.variable_names[suspect.wrapper]
  exposure = match program.instructions[suspect.exposed_at].operation {
    :use(_) => "used"
    :call(_, _) => "passed on"
    :set(_, _, _) => "stored"
    :leave(_) => "returned"
    else => panic("nothing else exposes a handle")
  }

  ending = if has_failure { "which the fixes may not cover" } else { "but no input made it fail" }
  out.add("unconfirmed: the handle taken on line {program.line(suspect.taken_at)} ")
  out.add("may outlive {wrapper}\n")
  out.add("  it's {exposure} at line {program.line(suspect.exposed_at)}, {ending}\n\n")
}
