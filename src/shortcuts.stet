// Keeps a long search for suspects within its memory, and then keeps it from redoing what it has
// forgotten. None of this changes which handles are suspect.
//
// It hands out the handles to follow in batches, and between two of them it forgets the trails if
// there are too many. Once it has lost patience with that, it takes two shortcuts:
// - Guards that are never dropped while a handle is live are all alike, so they share their trails.
// - If forgotten trails are followed again, it brings like batches together, and remembers more.
import ./program { Address, Variable }
import ./search { Followed }
import ./trails { Taking, Tracker, Trail }

// Memory would be quadratic if all trails were kept when thousands of handles are live at once. So
// they're forgotten at the first limit, which rises toward the second if they're needed again.
const min_trails_per_instruction = 4
const max_trails_per_instruction = 64

// In a loop, what's remembered of earlier handles decides which of a handle's exposures is named.
// So no shortcut is taken until this many trails have been forgotten, in about a tenth of a second.
pub const default_patience = 1_000_000

// Takings that have the same two variables. Nothing is forgotten in the middle of a batch.
pub type Batch = List<Taking>

pub type Shortcuts {
  tracker: read Tracker,
  waiting: Deque<Batch>,
  patience: Size,
  forgotten: Size = 0,
  trails_per_instruction: Size = min_trails_per_instruction,  // It may remember this many.
  landmarks: List<Trail> = [],  // There's one from each lot that's been forgotten.
  lasting_guards: Set<Variable> = Set(),
}

pub fn Shortcuts.new(tracker: Tracker, takings: [Taking], patience: Size) -> Shortcuts {
  var waiting = Deque<Batch>()
  for _, batch in take takings.group_by(taking => (taking.wrapper, taking.handle)) {
    waiting.push_back(batch)
  }

  Shortcuts { tracker, waiting, patience }
}

// Returns the next handles to follow, once there's room for their trails.
pub fn Shortcuts.next_batch(edit self, edit followed: Followed) -> Batch? {
  limit = @trails_per_instruction * @tracker.program.instructions.size
  if followed.ids.size > limit and not @waiting.is_empty() { @forget(edit followed) }
  @waiting.pop_front()
}

// If the trail's guard is known to last, returns the trail that it shares with all such guards.
pub fn Shortcuts.shared_trail(self, trail: Trail) -> Trail? {
  is_lasting = trail.guard is :variable(wrapper) and @lasting_guards.has(wrapper)
  if is_lasting { Trail { ..trail, guard: :lasting } } else { none }
}

fn Shortcuts.is_patient(self) -> Bool { @forgotten <= @patience }

fn Shortcuts.forget(edit self, edit followed: Followed) {
  was_patient = @is_patient()
  @forgotten += followed.ids.size
  if was_patient and not @is_patient() { @lasting_guards = @find_lasting_guards() }

  // To meet a landmark again is to redo work that was forgotten.
  if not @is_patient() and @landmarks.any(trail => followed.ids.has(trail)) {
    @regroup()
    @trails_per_instruction = min(2 * @trails_per_instruction, max_trails_per_instruction)
    @landmarks.clear()
  } else {
    @landmarks.push(followed.ids.key_at(followed.ids.size / 2))
  }

  followed.clear()
}

// Handles with the same guard share the most trails, so this brings them together. Those that may
// reach a loop go first and keep their order, since it can decide which line is named.
fn Shortcuts.regroup(edit self) {
  var looping = Deque<Batch>(), others = List<Batch>()
  while @waiting.pop_front() is some(batch) {
    if @tracker.may_reach_loop(batch[0].at) { looping.push_back(batch) } else { others.push(batch) }
  }

  others.sort_by_int(batch => batch[0].wrapper)
  @waiting = looping
  for batch in take others { @waiting.push_back(batch) }
}

// Returns the waiting handles' guards that aren't dropped anywhere on any of their trails.
fn Shortcuts.find_lasting_guards(self) -> Set<Variable> {
  passed = @instructions_on_trails() else return Set()
  liveness = @tracker.liveness
  var is_lasting = List.filled(@tracker.program.variable_names.size, true)
  for at in passed {
    for variable in liveness.left_behind_at(at) { is_lasting[variable] = false }
    for variable in liveness.last_read_at(at) { is_lasting[variable] = false }
  }

  Set.of(@waiting.map(batch => batch[0].wrapper).filter(wrapper => is_lasting[wrapper]))
}

// Returns each instruction that a waiting handle's trail passes. It gives up, and returns none, if
// many of the handles are live at once.
fn Shortcuts.instructions_on_trails(self) -> List<Address>? {
  size = @tracker.program.instructions.size
  var pending = List<Trail>(), seen = Set<Trail>()
  for batch in @waiting {
    // A guard doesn't change where a handle goes, and trails with none can be shared.
    for taking in batch {
      pending.push(Trail { ..@tracker.start(taking), guard: :dropped })
    }
  }

  // A trail skips a stretch of straight code at a time, and to note each instruction as it's
  // skipped would be quadratic. So this has just the end of the longest stretch from each address.
  var stretch_ends = List.filled(size, 0)
  while pending.pop() is some(trail) {
    here = @tracker.skip_ahead(trail) else continue
    stretch_ends[trail.at] = max(stretch_ends[trail.at], here.at + 1)
    if seen.add(here) { @tracker.each_onward(here, next => pending.push(next)) }
    if seen.size > min_trails_per_instruction * size { return none }
  }

  var passed = List<Address>(), furthest_end = 0
  for at, end in stretch_ends {
    furthest_end = max(furthest_end, end)
    if at < furthest_end { passed.push(at) }
  }

  passed
}
