// Finds the handles that may outlive their wrappers, from the program's text alone. It covers the
// paths that no input takes, but can't see a wrapper that a caller or another object keeps alive.
//
// Each handle is followed from where it's taken. It's *guarded* until the variable that it was
// taken from is dropped. Where it joins the trail of an earlier handle, the rest is already known.
import graph { Graph }
import ./flow { Flow }
import ./liveness { Liveness }
import ./program { Address, Program, Variable }
import ./rows { Rows }

// At `exposed_at` the handle is used, passed, stored or returned without its wrapper's protection.
pub data Suspect { wrapper: Variable, taken_at: Address, exposed_at: Address }

// A `handle` instruction.
data Taking { at: Address, wrapper: Variable, handle: Variable }

// A guard is the variable that a handle was taken from, until that's dropped. It's *lasting* if
// it's never dropped while a handle is live. All such guards are alike, so they can share their
// trails.
type Guard = variable(Variable) | lasting | dropped

// The handle is in this variable, on the way to this instruction.
data Trail { at: Address, variable: Variable, guard: Guard }

// The trails that have been followed are numbered, and each leads to an exposure or to none.
type Followed {
  ids: Map<Trail, Size> = Map(),
  exposures: List<Address?> = [],
  passes_marks: Bool = false,  // These trails go on through the lines that are marked safe.
}

// Memory would be quadratic if all trails were kept when thousands of handles are live at once. So
// they're forgotten at the first limit, which rises toward the second if they're needed again.
const min_trails_per_instruction = 4
const max_trails_per_instruction = 64

// In a loop, what's remembered of earlier handles decides which of a handle's exposures is named.
// So no shortcut is taken until this many trails have been forgotten, in about a tenth of a second.
const default_patience = 1_000_000

// These indexes let a trail skip over the straight code that has nothing to do with it.
type Tracker {
  program: read Program,
  liveness: read Liveness,
  flow: Flow,
  readers: Rows,       // For each variable, in order.
  last_readers: Rows,  // For each variable, in order.
  // For each instruction, it's the first jump, branch or return from there.
  next_turns: List<Address>,
  back_jumps: List<Address>,  // These are the turns that may go to an earlier instruction.
}

// Returns at most one suspect for each `handle` instruction, in the program's order. It names a
// line that's marked safe only if the handle is exposed on no other kind.
pub fn find_suspects(
  program: Program,
  liveness: Liveness,
  patience: Size = default_patience,
) -> List<Suspect> {
  tracker = Tracker.new(program, liveness)
  var takings = List<Taking>()
  for at, instruction in program.instructions {
    (:handle(wrapper), some(handle)) = (instruction.operation, instruction.target) else continue
    previous = program.instructions[at - 1].operation
    if previous != :pin(wrapper) and previous != :tie(wrapper) {
      takings.push(Taking { at, wrapper, handle })
    }
  }

  var batches = List<List<Taking>>()
  for _, alike in take takings.group_by(taking => (taking.wrapper, taking.handle)) {
    batches.push(alike)
  }

  var exposures: List<Address?> = List.filled(program.instructions.size, none)
  tracker.find_exposures(edit batches, Followed {}, patience, edit exposures)

  // Going past marks is a second search, so that a mark can't change what's named for other
  // handles.
  for edit alike in batches {
    alike.retain(taking => exposures[taking.at] is some(at) and program.is_marked_safe(at))
  }

  batches.retain(alike => not alike.is_empty())
  tracker.find_exposures(edit batches, Followed { passes_marks: true }, patience, edit exposures)
  takings.filter_map(taking => Suspect {
    wrapper: taking.wrapper,
    taken_at: taking.at,
    exposed_at: try exposures[taking.at],
  })
}

// Notes where each handle is exposed, if it is, under the address that it's taken at. The takings
// in a batch have the same two variables, and nothing is forgotten in the middle of one.
fn Tracker.find_exposures(
  self,
  edit batches: [List<Taking>],
  take followed: Followed,
  patience: Size,
  edit exposures: [Address?],
) {
  size = @program.instructions.size
  var limit = min_trails_per_instruction * size, forgotten = 0

  // One trail is remembered from each lot that's forgotten, to see if the work is being done again.
  var landmarks = List<Trail>(), lasting = Set<Variable>()
  for index in 0..batches.size {
    if followed.ids.size > limit {
      // This happens once, as patience runs out.
      if forgotten <= patience < forgotten + followed.ids.size {
        lasting = @lasting_guards(batches[index..])
      }

      forgotten += followed.ids.size
      if forgotten > patience and landmarks.any(trail => followed.ids.has(trail)) {
        batches[index..].sort_by_int(alike => @rank(alike[0]))
        limit = min(2 * limit, max_trails_per_instruction * size)
        landmarks.clear()
      } else {
        landmarks.push(followed.ids.key_at(followed.ids.size / 2))
      }

      followed.ids.clear()
      followed.exposures.clear()
    }

    for taking in batches[index] {
      start = @start(taking)
      is_lasting = start.guard is :variable(wrapper) and lasting.has(wrapper)
      if is_lasting and @find_exposure(Trail { ..start, guard: :lasting }, edit followed) is none {
        continue
      }

      if @find_exposure(start, edit followed) is some(at) { exposures[taking.at] = at }
    }
  }
}

// Handles with the same guard share the most trails, so this brings them together. Those that may
// reach a loop all have one rank, which leaves them in order.
fn Tracker.rank(self, taking: Taking) -> Int {
  may_loop = first_from(@back_jumps, taking.at) is some(jump)
    and @program.function_of(jump) == @program.function_of(taking.at)
  if may_loop { -1 } else { taking.wrapper }
}

// Returns the wrappers' variables that aren't dropped anywhere on these handles' trails. It gives
// up, and returns none of them, if many of the handles are live at once.
fn Tracker.lasting_guards(self, batches: [List<Taking>]) -> Set<Variable> {
  size = @program.instructions.size
  var pending = List<Trail>(), seen = Set<Trail>(), ends = List.filled(size, 0)
  for alike in batches {
    for taking in alike { pending.push(Trail { ..@start(taking), guard: :dropped }) }
  }

  while pending.pop() is some(trail) {
    here = @skip_ahead(trail) else continue
    ends[trail.at] = max(ends[trail.at], here.at + 1)
    if seen.add(here) { @each_onward(here, next => pending.push(next)) }
    if seen.size > min_trails_per_instruction * size { return Set() }
  }

  var is_lasting = List.filled(@program.variable_names.size, true), end = 0
  for at in 0..size {
    end = max(end, ends[at])
    if at >= end { continue }
    for variable in @liveness.arrivals.list(at) { is_lasting[variable] = false }
    for variable in @liveness.dropped_by(at) { is_lasting[variable] = false }
  }

  Set.of(batches.map(alike => alike[0].wrapper).filter(wrapper => is_lasting[wrapper]))
}

fn Tracker.new(program: Program, liveness: Liveness) -> Tracker {
  var reads = List<(Variable, Address)>(), last_reads = List<(Variable, Address)>()
  var next_turns = List<Address>(), back_jumps = List<Address>()
  for at, instruction in program.instructions {
    program.list_reads(at, edit reads)
    for variable in liveness.dropped_by(at) { last_reads.push((variable, at)) }
    if instruction.operation is :jump(_) | :branch(_, _) | :leave(_) {
      next_turns.grow_to(at + 1, at)
    }

    if instruction.operation is :jump(to) | :branch(_, to) and to < at { back_jumps.push(at) }
  }

  Tracker {
    program,
    liveness,
    flow: Flow.new(program),
    readers: Rows.new(program.variable_names.size, reads),
    last_readers: Rows.new(program.variable_names.size, last_reads),
    next_turns,
    back_jumps,
  }
}

fn Tracker.start(self, taking: Taking) -> Trail {
  Taking { at, wrapper, handle } = taking
  guard: Guard = if @is_last_read(wrapper, at, at) { :dropped } else { :variable(wrapper) }
  Trail { at: at + 1, variable: handle, guard }
}

// Searches depth first, and follows no trail that's been followed before.
fn Tracker.find_exposure(self, start: Trail, edit followed: Followed) -> Address? {
  first = followed.exposures.size
  var pending: List<(Size?, Trail)> = [(none, start)], links = List<(Size, Size)>()
  while pending.pop() is some((previous, trail)) {
    here = @skip_ahead(trail) else continue
    count = followed.exposures.size
    id = followed.ids.get_or_insert(here, count)
    is_new = id == count
    if is_new {
      is_excused = followed.passes_marks and @program.is_marked_safe(here.at)
      followed.exposures.push(if @is_exposed(here) and not is_excused { here.at } else { none })
    }

    if followed.exposures[id] is some(exposed_at) {
      if previous is some(last) { followed.spread(exposed_at, first, last, links) }
      return exposed_at
    }

    if previous is some(from) and id >= first { links.push((from, id)) }
    if is_new { @each_onward(here, next => pending.push((id, next))) }
  }

  none
}

// A search, whose trails are numbered from `first`, has gone from `last` to an exposure. So each
// trail that leads to `last` is exposed too. The others were followed to their ends, and are safe.
fn Followed.spread(edit self, exposed_at: Address, first: Size, last: Size, links: [(Size, Size)]) {
  count = Size(@exposures.size - first)
  edges = links.map(((from, to)) => (from - first, to - first))
  routes = Graph.from_edges(count, edges) else panic("a search has under 2^30 trails")
  for index, is_exposed in routes.ancestors(List.filled_by(count, each => first + each == last)) {
    if is_exposed { @exposures[first + index] = exposed_at }
  }
}

// Goes to the next instruction that reads the handle or turns, unless it's dropped on arrival. A
// variable that's still live then can only be dropped, in straight code, by its last read.
fn Tracker.skip_ahead(self, trail: Trail) -> Trail? {
  variable = trail.variable
  if @liveness.arrivals.contains(trail.at, variable) { return none }
  turn = @next_turns[trail.at]
  at = min(turn, first_from(@readers.row(variable), trail.at) else turn)
  Trail { at, variable, guard: @guard_through(trail.guard, trail.at, at) }
}

fn Tracker.guard_through(self, guard: Guard, from: Address, to: Address) -> Guard {
  if guard is :variable(wrapper)
      and (@liveness.arrivals.contains(from, wrapper) or @is_last_read(wrapper, from, to)) {
    return :dropped
  }

  guard
}

// Visits the trails that go on from this one's instruction.
fn Tracker.each_onward(self, trail: Trail, visit: fn(Trail)) {
  Trail { at, variable, guard } = trail
  instruction = @program.instructions[at]
  if instruction.operation == :move(:variable(variable)) and instruction.target is some(alias) {
    visit(Trail { at: at + 1, variable: alias, guard })
  }

  if not @is_last_read(variable, at, at) {
    @program.each_successor(at, next => visit(Trail { ..trail, at: next }))
  }
}

// A handle that's stored or returned has left its guard behind.
fn Tracker.is_exposed(self, trail: Trail) -> Bool {
  match @program.instructions[trail.at].operation {
    :use(_) => trail.guard is :dropped
    :set(_, field, :variable(stored)) => stored == trail.variable and @flow.may_use_field(field)
    :leave(:variable(returned)) =>
      returned == trail.variable and @flow.may_use_result(@program.function_of(trail.at))
    :call(function, arguments) => {
      for index, argument in arguments {
        if argument != :variable(trail.variable) { continue }
        parameter = @program.functions[function].first_variable + index
        if @flow.may_use_parameter_later(parameter) { return true }
        if @flow.may_use_parameter(parameter) and trail.guard is :dropped { return true }
      }

      false
    }
    else => false
  }
}

// Says if an instruction in the range reads it for the last time. Both ends are included.
fn Tracker.is_last_read(self, variable: Variable, from: Address, to: Address) -> Bool {
  first_from(@last_readers.row(variable), from) is some(at) and at <= to
}

fn first_from(sorted: [Size], least: Size) -> Size? {
  sorted.get(sorted.partition_point(each => each < least))
}
