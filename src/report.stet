// Puts results into words.
import ./liveness { Liveness }
import ./program { Program, Variable }

// Lists each line where variables stop being needed.
pub fn last_needs(program: Program, liveness: Liveness) -> Text {
  var out = ""
  for at, instruction in program.instructions {
    unneeded = liveness.dropped_before(at)
    if not unneeded.is_empty() {
      out.add("line {instruction.line}: no longer needs {names(program, unneeded)}\n")
    }

    last_read = liveness.dropped_by(at)
    if not last_read.is_empty() {
      out.add("line {instruction.line}: last needs {names(program, last_read)}\n")
    }
  }

  out
}

fn names(program: Program, variables: [Variable]) -> Text {
  variables.sorted().map(variable => program.variable_names[variable]).join(", ")
}
