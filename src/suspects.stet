// Finds the handles that may outlive their wrappers, from the program's text alone. It covers the
// paths that no input takes, but can't see a wrapper that a caller or another object keeps alive.
//
// Each handle is followed from where it's taken. It's *guarded* until the variable that it was
// taken from is dropped.
import ./flow { Flow }
import ./liveness { Liveness }
import ./program { Address, Program, Variable }
import ./rows { Rows }

// At `exposed_at` the handle is used, passed, stored or returned without its wrapper's protection.
pub data Suspect { wrapper: Variable, taken_at: Address, exposed_at: Address }

// The handle is in this variable, on the way to this instruction.
data Trail { at: Address, variable: Variable, is_guarded: Bool }

// Each instruction has two points where variables are dropped.
fn point_before(at: Address) -> Size { 2 * at }
fn point_within(at: Address) -> Size { 2 * at + 1 }

// These indexes let a trail skip over the straight code that has nothing to do with it.
type Tracker {
  program: read Program,
  flow: Flow,
  readers: Rows,         // For each variable, in order.
  drop_points: Rows,     // For each variable, in order.
  turns: List<Address>,  // These are the jumps, branches and returns.
}

// Returns at most one suspect for each `handle` instruction, in the program's order.
pub fn find_suspects(program: Program, liveness: Liveness) -> List<Suspect> {
  tracker = Tracker.new(program, liveness)
  var suspects = List<Suspect>()
  for at, instruction in program.instructions {
    (:handle(wrapper), some(handle)) = (instruction.operation, instruction.target) else continue
    if program.instructions[at - 1].operation == :pin(wrapper) { continue }
    if tracker.find_exposure(at, wrapper, handle) is some(exposed_at) {
      suspects.push(Suspect { wrapper, taken_at: at, exposed_at })
    }
  }

  suspects
}

fn Tracker.new(program: Program, liveness: Liveness) -> Tracker {
  var reads = List<(Variable, Address)>(), drops = List<(Variable, Size)>(), turns = List<Address>()
  for at, instruction in program.instructions {
    program.list_reads(at, edit reads)
    for variable in liveness.dropped_before(at) { drops.push((variable, point_before(at))) }
    for variable in liveness.dropped_by(at) { drops.push((variable, point_within(at))) }
    if instruction.operation is :jump(_) | :branch(_, _) | :leave(_) { turns.push(at) }
  }

  Tracker {
    program,
    flow: Flow.new(program),
    readers: Rows.new(program.variable_names.size, reads),
    drop_points: Rows.new(program.variable_names.size, drops),
    turns,
  }
}

fn Tracker.find_exposure(self, taken_at: Address, wrapper: Variable, handle: Variable) -> Address? {
  is_kept = not @is_dropped(wrapper, point_within(taken_at), point_within(taken_at))
  var pending: List<Trail> = [Trail { at: taken_at + 1, variable: handle, is_guarded: is_kept }]
  var seen = Set<Trail>()
  while pending.pop() is some(trail) {
    variable = trail.variable
    turn = first_from(@turns, trail.at) else panic("a function ends with a return")
    at = min(turn, first_from(@readers.row(variable), trail.at) else turn)
    if @is_dropped(variable, point_before(trail.at), point_before(at)) { continue }

    is_guarded =
      trail.is_guarded and not @is_dropped(wrapper, point_before(trail.at), point_within(at))
    here = Trail { at, variable, is_guarded }
    if not seen.add(here) { continue }
    if @is_exposed(here) { return at }

    instruction = @program.instructions[at]
    if instruction.operation == :move(:variable(variable)) and instruction.target is some(alias) {
      pending.push(Trail { at: at + 1, variable: alias, is_guarded })
    }

    if not @is_dropped(variable, point_within(at), point_within(at)) {
      @program.each_successor(at, next => pending.push(Trail { ..here, at: next }))
    }
  }

  none
}

// A handle that's stored or returned has left its guard behind.
fn Tracker.is_exposed(self, trail: Trail) -> Bool {
  match @program.instructions[trail.at].operation {
    :use(_) => not trail.is_guarded
    :set(_, field, :variable(stored)) => stored == trail.variable and @flow.may_use_field(field)
    :leave(:variable(returned)) =>
      returned == trail.variable and @flow.may_use_result(@program.function_of(trail.at))
    :call(function, arguments) => {
      for index, argument in arguments {
        if argument != :variable(trail.variable) { continue }
        parameter = @program.functions[function].first_variable + index
        if @flow.may_use_parameter_later(parameter) { return true }
        if @flow.may_use_parameter(parameter) and not trail.is_guarded { return true }
      }

      false
    }
    else => false
  }
}

// Both points are included.
fn Tracker.is_dropped(self, variable: Variable, from: Size, to: Size) -> Bool {
  first_from(@drop_points.row(variable), from) is some(point) and point <= to
}

fn first_from(sorted: [Size], least: Size) -> Size? {
  sorted.get(sorted.partition_point(each => each < least))
}
