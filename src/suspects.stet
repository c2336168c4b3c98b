// Finds the handles that may outlive their wrappers, from the program's text alone. It covers the
// paths that no input takes, but can't see a wrapper that a caller or another object keeps alive.
//
// Each handle is followed from where it's taken. It's *guarded* until the variable that it was
// taken from is dropped. Where it joins the trail of an earlier handle, the rest is already known.
import graph { Graph }
import ./flow { Flow }
import ./liveness { Liveness }
import ./program { Address, Program, Variable }
import ./rows { Rows }

// At `exposed_at` the handle is used, passed, stored or returned without its wrapper's protection.
pub data Suspect { wrapper: Variable, taken_at: Address, exposed_at: Address }

// A `handle` instruction.
data Taking { at: Address, wrapper: Variable, handle: Variable }

// The handle is in this variable, on the way to this instruction. While it's guarded, `guard` is
// the variable that it was taken from.
data Trail { at: Address, variable: Variable, guard: Variable? }

// The trails that have been followed are numbered, and each leads to an exposure or to none.
type Followed {
  ids: Map<Trail, Size> = Map(),
  exposures: List<Address?> = [],
  passes_marks: Bool = false,  // These trails go on through the lines that are marked safe.
}

// Memory would be quadratic if all were kept when thousands of handles are live at once.
const trails_kept_per_instruction = 4

// These indexes let a trail skip over the straight code that has nothing to do with it.
type Tracker {
  program: read Program,
  liveness: read Liveness,
  flow: Flow,
  readers: Rows,         // For each variable, in order.
  last_readers: Rows,    // For each variable, in order.
  turns: List<Address>,  // These are the jumps, branches and returns.
}

// Returns at most one suspect for each `handle` instruction, in the program's order. It names a
// line that's marked safe only if the handle is exposed on no other kind.
pub fn find_suspects(program: Program, liveness: Liveness) -> List<Suspect> {
  tracker = Tracker.new(program, liveness)
  var takings = List<Taking>()
  for at, instruction in program.instructions {
    (:handle(wrapper), some(handle)) = (instruction.operation, instruction.target) else continue
    previous = program.instructions[at - 1].operation
    if previous != :pin(wrapper) and previous != :tie(wrapper) {
      takings.push(Taking { at, wrapper, handle })
    }
  }

  // Going past marks is a second search, so that a mark can't change what's named for other
  // handles.
  var suspects = List<Suspect>()
  var followed = Followed {}
  var past_marks = Followed { passes_marks: true }
  for _, alike in takings.group_by(taking => (taking.wrapper, taking.handle)) {
    followed.forget_if_full(program)
    past_marks.forget_if_full(program)
    for taking in alike {
      var exposed_at = tracker.find_exposure(taking, edit followed) else continue
      if program.is_marked_safe(exposed_at) {
        exposed_at = tracker.find_exposure(taking, edit past_marks) else exposed_at
      }

      suspects.push(Suspect { wrapper: taking.wrapper, taken_at: taking.at, exposed_at })
    }
  }

  suspects.sort_by_int(suspect => suspect.taken_at)
  suspects
}

fn Followed.forget_if_full(edit self, program: Program) {
  if @ids.size > trails_kept_per_instruction * program.instructions.size {
    self = Followed { passes_marks: @passes_marks }
  }
}

fn Tracker.new(program: Program, liveness: Liveness) -> Tracker {
  var reads = List<(Variable, Address)>(), last_reads = List<(Variable, Address)>()
  var turns = List<Address>()
  for at, instruction in program.instructions {
    program.list_reads(at, edit reads)
    for variable in liveness.dropped_by(at) { last_reads.push((variable, at)) }
    if instruction.operation is :jump(_) | :branch(_, _) | :leave(_) { turns.push(at) }
  }

  Tracker {
    program,
    liveness,
    flow: Flow.new(program),
    readers: Rows.new(program.variable_names.size, reads),
    last_readers: Rows.new(program.variable_names.size, last_reads),
    turns,
  }
}

fn Tracker.start(self, taking: Taking) -> Trail {
  Taking { at, wrapper, handle } = taking
  guard = if @is_last_read(wrapper, at, at) { none } else { wrapper }
  Trail { at: at + 1, variable: handle, guard }
}

// Searches depth first, and follows no trail that's been followed before.
fn Tracker.find_exposure(self, taking: Taking, edit followed: Followed) -> Address? {
  first = followed.exposures.size
  var pending: List<(Size?, Trail)> = [(none, @start(taking))], links = List<(Size, Size)>()
  while pending.pop() is some((previous, trail)) {
    here = @skip_ahead(trail) else continue
    count = followed.exposures.size
    id = followed.ids.get_or_insert(here, count)
    is_new = id == count
    if is_new {
      is_excused = followed.passes_marks and @program.is_marked_safe(here.at)
      followed.exposures.push(if @is_exposed(here) and not is_excused { here.at } else { none })
    }

    if followed.exposures[id] is some(exposed_at) {
      if previous is some(last) { followed.spread(exposed_at, first, last, links) }
      return exposed_at
    }

    if previous is some(from) and id >= first { links.push((from, id)) }
    if is_new { @each_onward(here, next => pending.push((id, next))) }
  }

  none
}

// A search, whose trails are numbered from `first`, has gone from `last` to an exposure. So each
// trail that leads to `last` is exposed too. The others were followed to their ends, and are safe.
fn Followed.spread(edit self, exposed_at: Address, first: Size, last: Size, links: [(Size, Size)]) {
  count = Size(@exposures.size - first)
  edges = links.map(((from, to)) => (from - first, to - first))
  routes = Graph.from_edges(count, edges) else panic("a search has under 2^30 trails")
  for index, is_exposed in routes.ancestors(List.filled_by(count, each => first + each == last)) {
    if is_exposed { @exposures[first + index] = exposed_at }
  }
}

// Goes to the next instruction that reads the handle or turns, unless it's dropped on arrival. A
// variable that's still live then can only be dropped, in straight code, by its last read.
fn Tracker.skip_ahead(self, trail: Trail) -> Trail? {
  variable = trail.variable
  if @liveness.arrivals.contains(trail.at, variable) { return none }
  turn = first_from(@turns, trail.at) else panic("a function ends with a return")
  at = min(turn, first_from(@readers.row(variable), trail.at) else turn)
  Trail { at, variable, guard: @guard_through(trail.guard, trail.at, at) }
}

fn Tracker.guard_through(self, guard: Variable?, from: Address, to: Address) -> Variable? {
  wrapper = try guard
  if @liveness.arrivals.contains(from, wrapper) or @is_last_read(wrapper, from, to) { return none }
  wrapper
}

// Visits the trails that go on from this one's instruction.
fn Tracker.each_onward(self, trail: Trail, visit: fn(Trail)) {
  Trail { at, variable, guard } = trail
  instruction = @program.instructions[at]
  if instruction.operation == :move(:variable(variable)) and instruction.target is some(alias) {
    visit(Trail { at: at + 1, variable: alias, guard })
  }

  if not @is_last_read(variable, at, at) {
    @program.each_successor(at, next => visit(Trail { ..trail, at: next }))
  }
}

// A handle that's stored or returned has left its guard behind.
fn Tracker.is_exposed(self, trail: Trail) -> Bool {
  match @program.instructions[trail.at].operation {
    :use(_) => trail.guard is none
    :set(_, field, :variable(stored)) => stored == trail.variable and @flow.may_use_field(field)
    :leave(:variable(returned)) =>
      returned == trail.variable and @flow.may_use_result(@program.function_of(trail.at))
    :call(function, arguments) => {
      for index, argument in arguments {
        if argument != :variable(trail.variable) { continue }
        parameter = @program.functions[function].first_variable + index
        if @flow.may_use_parameter_later(parameter) { return true }
        if @flow.may_use_parameter(parameter) and trail.guard is none { return true }
      }

      false
    }
    else => false
  }
}

// Says if an instruction in the range reads it for the last time. Both ends are included.
fn Tracker.is_last_read(self, variable: Variable, from: Address, to: Address) -> Bool {
  first_from(@last_readers.row(variable), from) is some(at) and at <= to
}

fn first_from(sorted: [Size], least: Size) -> Size? {
  sorted.get(sorted.partition_point(each => each < least))
}
