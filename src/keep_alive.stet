// The instructions that we propose, and how they're added to a program's text.
import ./program { Address, Program, Variable }
import ./rows { Rows }

// A keep goes after the `use`, or the call that leads to it. A tie goes before the `handle`, and
// fixes every handle that's taken there.
pub type KeepAlive = keep(Variable, after: Address) | tie(Variable, before: Address)

pub fn tie_for(program: Program, taken_at: Address) -> KeepAlive {
  :handle(wrapper) =
    program.instructions[taken_at].operation else panic("only `handle` makes a handle")
  :tie(wrapper, taken_at)
}

// Maps each proposal to the one that does its job, which is itself unless it's a keep and the code
// runs straight on to a later keep of the same value. The later one makes the variable live there.
pub fn merge(program: Program, proposals: [KeepAlive]) -> Map<KeepAlive, KeepAlive> {
  var merged = Map<KeepAlive, KeepAlive>(), keeps = List<(Address, Variable)>()
  for proposal in proposals {
    match proposal {
      :keep(variable, at) => keeps.push((at, variable))
      :tie(_, _) => merged[proposal] = proposal
    }
  }

  kept_after = Rows.new(program.instructions.size, keeps)
  var last_keeps = Map<Variable, Address>()
  for at, instruction in reverse program.instructions {
    for variable in kept_after.row(at) {
      merged[:keep(variable, at)] = :keep(variable, last_keeps.get_or_insert(variable, at))
    }

    if instruction.target is some(variable) { last_keeps.swap_remove(variable) }
    if instruction.operation is :jump(_) | :leave(_) { last_keeps = Map() }
  }

  merged
}

pub fn KeepAlive.record(self, program: Program) -> Text {
  match self {
    :keep(variable, _) => "keep {program.variable_names[variable]}"
    :tie(variable, _) => "tie {program.variable_names[variable]}"
  }
}

// Returns the source with the instructions added, each on a line that's indented and ended like
// the one it goes beside. Nothing else changes.
pub fn add_to_source(source: Str, program: Program, additions: [KeepAlive]) -> Text {
  var before = Map<Size, List<Text>>(), after = Map<Size, List<Text>>()
  for addition in additions {
    match addition {
      :keep(_, at) => after.get_or_insert(program.line(at), []).push(addition.record(program))
      :tie(_, at) => before.get_or_insert(program.line(at), []).push(addition.record(program))
    }
  }

  var out = "", number = 0
  for line in source.split('\n') {
    number += 1
    if number > 1 { out.push('\n') }
    if before.get(number) is some(records) {
      for record in records { out.add("{styled_like(line, record)}\n") }
    }

    out.add(line)
    if after.get(number) is some(records) {
      for record in records { out.add("\n{styled_like(line, record)}") }
    }
  }

  out
}

fn styled_like(line: Str, record: Str) -> Text {
  indent = line[..line.size - line.trim_start().size]
  "{indent}{record}{if line.ends_with("\r") { "\r" } else { "" }}"
}
