// Finds the handles that may outlive their wrappers, from the program's text alone. It covers the
// paths that no input takes, but can't see a wrapper that a caller or another object keeps alive.
//
// Each handle is followed from where it's taken. Where it joins the trail of an earlier handle, the
// rest is already known.
import graph { Graph }
import ./liveness { Liveness }
import ./program { Address, Program, Variable }
import ./trails { Taking, Tracker, Trail }

// At `exposed_at` the handle is used, passed, stored or returned without its wrapper's protection.
pub data Suspect { wrapper: Variable, taken_at: Address, exposed_at: Address }

// The trails that have been followed are numbered, and each leads to an exposure or to none.
type Followed {
  ids: Map<Trail, Size> = Map(),
  exposures: List<Address?> = [],
  passes_marks: Bool = false,  // These trails go on through the lines that are marked safe.
}

// Memory would be quadratic if all trails were kept when thousands of handles are live at once. So
// they're forgotten at the first limit, which rises toward the second if they're needed again.
const min_trails_per_instruction = 4
const max_trails_per_instruction = 64

// In a loop, what's remembered of earlier handles decides which of a handle's exposures is named.
// So no shortcut is taken until this many trails have been forgotten, in about a tenth of a second.
const default_patience = 1_000_000

// Returns at most one suspect for each `handle` instruction, in the program's order. It names a
// line that's marked safe only if the handle is exposed on no other kind.
pub fn find_suspects(
  program: Program,
  liveness: Liveness,
  patience: Size = default_patience,
) -> List<Suspect> {
  tracker = Tracker.new(program, liveness)
  var takings = List<Taking>()
  for at, instruction in program.instructions {
    (:handle(wrapper), some(handle)) = (instruction.operation, instruction.target) else continue
    previous = program.instructions[at - 1].operation
    if previous != :pin(wrapper) and previous != :tie(wrapper) {
      takings.push(Taking { at, wrapper, handle })
    }
  }

  var batches = List<List<Taking>>()
  for _, alike in take takings.group_by(taking => (taking.wrapper, taking.handle)) {
    batches.push(alike)
  }

  var exposures: List<Address?> = List.filled(program.instructions.size, none)
  find_exposures(tracker, edit batches, Followed {}, patience, edit exposures)

  // Going past marks is a second search, so that a mark can't change what's named for other
  // handles.
  for edit alike in batches {
    alike.retain(taking => exposures[taking.at] is some(at) and program.is_marked_safe(at))
  }

  batches.retain(alike => not alike.is_empty())
  find_exposures(tracker, edit batches, Followed { passes_marks: true }, patience, edit exposures)
  takings.filter_map(taking => Suspect {
    wrapper: taking.wrapper,
    taken_at: taking.at,
    exposed_at: try exposures[taking.at],
  })
}

// Notes where each handle is exposed, if it is, under the address that it's taken at. The takings
// in a batch have the same two variables, and nothing is forgotten in the middle of one.
fn find_exposures(
  tracker: Tracker,
  edit batches: [List<Taking>],
  take followed: Followed,
  patience: Size,
  edit exposures: [Address?],
) {
  size = tracker.program.instructions.size
  var limit = min_trails_per_instruction * size, forgotten = 0

  // One trail is remembered from each lot that's forgotten, to see if the work is being done again.
  var landmarks = List<Trail>(), lasting = Set<Variable>()
  for index in 0..batches.size {
    if followed.ids.size > limit {
      // This happens once, as patience runs out.
      if forgotten <= patience < forgotten + followed.ids.size {
        lasting = lasting_guards(tracker, batches[index..])
      }

      forgotten += followed.ids.size
      if forgotten > patience and landmarks.any(trail => followed.ids.has(trail)) {
        batches[index..].sort_by_int(alike => rank(tracker, alike[0]))
        limit = min(2 * limit, max_trails_per_instruction * size)
        landmarks.clear()
      } else {
        landmarks.push(followed.ids.key_at(followed.ids.size / 2))
      }

      followed.ids.clear()
      followed.exposures.clear()
    }

    for taking in batches[index] {
      start = tracker.start(taking)
      is_lasting = start.guard is :variable(wrapper) and lasting.has(wrapper)
      if is_lasting
          and find_exposure(tracker, Trail { ..start, guard: :lasting }, edit followed) is none {
        continue
      }

      if find_exposure(tracker, start, edit followed) is some(at) { exposures[taking.at] = at }
    }
  }
}

// Handles with the same guard share the most trails, so this brings them together. Those that may
// reach a loop all have one rank, which leaves them in order.
fn rank(tracker: Tracker, taking: Taking) -> Int {
  if tracker.may_reach_loop(taking.at) { -1 } else { taking.wrapper }
}

// Returns the wrappers' variables that aren't dropped anywhere on these handles' trails. It gives
// up, and returns none of them, if many of the handles are live at once.
fn lasting_guards(tracker: Tracker, batches: [List<Taking>]) -> Set<Variable> {
  size = tracker.program.instructions.size
  var pending = List<Trail>(), seen = Set<Trail>(), ends = List.filled(size, 0)
  for alike in batches {
    for taking in alike {
      pending.push(Trail { ..tracker.start(taking), guard: :dropped })
    }
  }

  while pending.pop() is some(trail) {
    here = tracker.skip_ahead(trail) else continue
    ends[trail.at] = max(ends[trail.at], here.at + 1)
    if seen.add(here) { tracker.each_onward(here, next => pending.push(next)) }
    if seen.size > min_trails_per_instruction * size { return Set() }
  }

  var is_lasting = List.filled(tracker.program.variable_names.size, true), end = 0
  for at in 0..size {
    end = max(end, ends[at])
    if at >= end { continue }
    for variable in tracker.liveness.arrivals.list(at) { is_lasting[variable] = false }
    for variable in tracker.liveness.dropped_by(at) { is_lasting[variable] = false }
  }

  Set.of(batches.map(alike => alike[0].wrapper).filter(wrapper => is_lasting[wrapper]))
}

// Searches depth first, and follows no trail that's been followed before.
fn find_exposure(tracker: Tracker, start: Trail, edit followed: Followed) -> Address? {
  first = followed.exposures.size
  var pending: List<(Size?, Trail)> = [(none, start)], links = List<(Size, Size)>()
  while pending.pop() is some((previous, trail)) {
    here = tracker.skip_ahead(trail) else continue
    count = followed.exposures.size
    id = followed.ids.get_or_insert(here, count)
    is_new = id == count
    if is_new {
      is_excused = followed.passes_marks and tracker.program.is_marked_safe(here.at)
      followed.exposures.push(
        if tracker.is_exposed(here) and not is_excused { here.at } else { none }
      )
    }

    if followed.exposures[id] is some(exposed_at) {
      if previous is some(last) { followed.spread(exposed_at, first, last, links) }
      return exposed_at
    }

    if previous is some(from) and id >= first { links.push((from, id)) }
    if is_new { tracker.each_onward(here, next => pending.push((id, next))) }
  }

  none
}

// A search, whose trails are numbered from `first`, has gone from `last` to an exposure. So each
// trail that leads to `last` is exposed too. The others were followed to their ends, and are safe.
fn Followed.spread(edit self, exposed_at: Address, first: Size, last: Size, links: [(Size, Size)]) {
  count = Size(@exposures.size - first)
  edges = links.map(((from, to)) => (from - first, to - first))
  routes = Graph.from_edges(count, edges) else panic("a search has under 2^30 trails")
  for index, is_exposed in routes.ancestors(List.filled_by(count, each => first + each == last)) {
    if is_exposed { @exposures[first + index] = exposed_at }
  }
}
