// Says where a handle goes next in the program's text, and whether it's exposed there.
//
// A handle is followed from where it's taken. It's *guarded* until the variable that it was taken
// from is dropped.
import ./flow { Flow }
import ./liveness { Liveness }
import ./program { Address, Program, Variable }
import ./rows { Rows }

// A `handle` instruction.
pub data Taking { at: Address, wrapper: Variable, handle: Variable }

// A guard is the variable that a handle was taken from, until that's dropped. A *lasting* one
// stands for any variable that's never dropped while a handle is live (src/shortcuts.stet).
pub type Guard = variable(Variable) | lasting | dropped

// The handle is in this variable, on the way to this instruction.
pub data Trail { at: Address, variable: Variable, guard: Guard }

// These indexes let a trail skip over the straight code that has nothing to do with it.
pub type Tracker {
  pub readonly program: read Program,
  pub readonly liveness: read Liveness,
  flow: Flow,
  readers: Rows,       // For each variable, in order.
  last_readers: Rows,  // For each variable, in order.
  // For each instruction, it's the first jump, branch or return from there.
  next_turns: List<Address>,
  back_jumps: List<Address>,  // These are the turns that may go to an earlier instruction.
}

pub fn Tracker.new(program: Program, liveness: Liveness) -> Tracker {
  var reads = List<(Variable, Address)>(), last_reads = List<(Variable, Address)>()
  var next_turns = List<Address>(), back_jumps = List<Address>()
  for at, instruction in program.instructions {
    program.list_reads(at, edit reads)
    for variable in liveness.last_read_at(at) { last_reads.push((variable, at)) }
    if instruction.operation is :jump(_) | :branch(_, _) | :leave(_) {
      next_turns.grow_to(at + 1, at)
    }

    if instruction.operation is :jump(to) | :branch(_, to) and to < at { back_jumps.push(at) }
  }

  Tracker {
    program,
    liveness,
    flow: Flow.new(program),
    readers: Rows.new(program.variable_names.size, reads),
    last_readers: Rows.new(program.variable_names.size, last_reads),
    next_turns,
    back_jumps,
  }
}

pub fn Tracker.start(self, taking: Taking) -> Trail {
  Taking { at, wrapper, handle } = taking
  guard: Guard = if @is_last_read(wrapper, at, at) { :dropped } else { :variable(wrapper) }
  Trail { at: at + 1, variable: handle, guard }
}

// Says if a jump later in the same function goes backward.
pub fn Tracker.may_reach_loop(self, at: Address) -> Bool {
  first_from(@back_jumps, at) is some(jump)
    and @program.function_of(jump) == @program.function_of(at)
}

// Goes to the next instruction that reads the handle or turns, unless it's left behind on the way.
// A variable that's still live then can only be dropped, in straight code, by its last read.
pub fn Tracker.skip_ahead(self, trail: Trail) -> Trail? {
  variable = trail.variable
  if @liveness.is_left_behind_at(trail.at, variable) { return none }
  turn = @next_turns[trail.at]
  at = min(turn, first_from(@readers.row(variable), trail.at) else turn)
  Trail { at, variable, guard: @guard_through(trail.guard, trail.at, at) }
}

fn Tracker.guard_through(self, guard: Guard, from: Address, to: Address) -> Guard {
  if guard is :variable(wrapper)
      and (@liveness.is_left_behind_at(from, wrapper) or @is_last_read(wrapper, from, to)) {
    return :dropped
  }

  guard
}

// Visits the trails that go on from this one's instruction.
pub fn Tracker.each_onward(self, trail: Trail, visit: fn(Trail)) {
  Trail { at, variable, guard } = trail
  instruction = @program.instructions[at]
  if instruction.operation == :move(:variable(variable)) and instruction.target is some(alias) {
    visit(Trail { at: at + 1, variable: alias, guard })
  }

  if not @is_last_read(variable, at, at) {
    @program.each_successor(at, next => visit(Trail { ..trail, at: next }))
  }
}

// A handle that's stored or returned has left its guard behind.
pub fn Tracker.is_exposed(self, trail: Trail) -> Bool {
  match @program.instructions[trail.at].operation {
    :use(_) => trail.guard is :dropped
    :set(_, field, :variable(stored)) => stored == trail.variable and @flow.may_use_field(field)
    :leave(:variable(returned)) =>
      returned == trail.variable and @flow.may_use_result(@program.function_of(trail.at))
    :call(function, arguments) => {
      for index, argument in arguments {
        if argument != :variable(trail.variable) { continue }
        parameter = @program.functions[function].first_variable + index
        if @flow.may_use_parameter_later(parameter) { return true }
        if @flow.may_use_parameter(parameter) and trail.guard is :dropped { return true }
      }

      false
    }
    else => false
  }
}

// Says if an instruction in the range reads it for the last time. Both ends are included.
fn Tracker.is_last_read(self, variable: Variable, from: Address, to: Address) -> Bool {
  first_from(@last_readers.row(variable), from) is some(at) and at <= to
}

fn first_from(sorted: [Size], least: Size) -> Size? {
  sorted.get(sorted.partition_point(each => each < least))
}
