// Finds the handles that may outlive their wrappers, from the program's text alone. It covers the
// paths that no input takes, but can't see a wrapper that a caller or another object keeps alive.
//
// src/trails.stet says where a handle goes, src/search.stet follows one, and src/shortcuts.stet
// keeps it cheap to follow thousands.
import ./liveness { Liveness }
import ./program { Address, Program, Variable }
import ./search { AtMark, Followed, find_exposure }
import ./shortcuts { Shortcuts, default_patience }
import ./trails { Taking, Tracker }

// At `exposed_at` the handle is used, passed, stored or returned without its wrapper's protection.
pub data Suspect { wrapper: Variable, taken_at: Address, exposed_at: Address }

data Exposure { taking: Taking, at: Address }

// Returns at most one suspect for each `handle` instruction, in the program's order. It names a
// line that's marked safe only if the handle is exposed on no other kind.
pub fn find_suspects(
  program: Program,
  liveness: Liveness,
  patience: Size = default_patience,
) -> List<Suspect> {
  tracker = Tracker.new(program, liveness)
  takings = takings_in(program)
  first_found = find_exposures(tracker, takings, :stop, patience)

  // Going past marks is a second search, so that a mark can't change what's named for other
  // handles. It takes them in the order that the first search did.
  on_marks = first_found.filter(each => program.is_marked_safe(each.at)).map(each => each.taking)
  past_marks = find_exposures(tracker, on_marks, :go_on, patience)

  var exposed_at: List<Address?> = List.filled(program.instructions.size, none)
  for each in first_found { exposed_at[each.taking.at] = each.at }
  for each in past_marks { exposed_at[each.taking.at] = each.at }
  takings.filter_map(taking => Suspect {
    wrapper: taking.wrapper,
    taken_at: taking.at,
    exposed_at: try exposed_at[taking.at],
  })
}

// Leaves out each `handle` that comes just after a pin or a tie of its wrapper.
fn takings_in(program: Program) -> List<Taking> {
  var takings = List<Taking>()
  for at, instruction in program.instructions {
    (:handle(wrapper), some(handle)) = (instruction.operation, instruction.target) else continue
    previous = program.instructions[at - 1].operation
    if previous != :pin(wrapper) and previous != :tie(wrapper) {
      takings.push(Taking { at, wrapper, handle })
    }
  }

  takings
}

// Returns an exposure for each handle that has one, in the order that they were followed.
fn find_exposures(
  tracker: Tracker,
  takings: [Taking],
  at_mark: AtMark,
  patience: Size,
) -> List<Exposure> {
  var shortcuts = Shortcuts.new(tracker, takings, patience)
  var followed = Followed.new(), exposures = List<Exposure>()
  while shortcuts.next_batch(edit followed) is some(batch) {
    for taking in batch {
      start = tracker.start(taking)

      // A shared trail can clear the handle, but it's the handle's own that names a line.
      if shortcuts.shared_trail(start) is some(shared)
          and find_exposure(tracker, shared, at_mark, edit followed) is none {
        continue
      }

      at = find_exposure(tracker, start, at_mark, edit followed) else continue
      exposures.push(Exposure { taking, at })
    }
  }

  exposures
}
