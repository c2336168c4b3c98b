// Chooses the suspects that a report lists.
//
// A handle with no confirmed failure is judged by the program as it was given, and one with a
// failure by the fixed program. A fix only makes variables live longer, so it can't make a suspect
// of any other handle.
import ./investigate { Findings, Fixed }
import ./program { Address, Program }
import ./suspects { Suspect, find_suspects }

// A suspect as a report lists it. Its addresses are in the program as it was given.
pub data Entry { suspect: Suspect, has_failure: Bool }

// The entries that would name a marked line are only counted.
pub data Unconfirmed { listed: List<Entry>, marked_safe: Size }

pub fn list_unconfirmed(program: Program, findings: Findings) -> Unconfirmed {
  claim every each in result.listed { not program.is_marked_safe(each.suspect.exposed_at) }

  entries = all_entries(program, findings)
  listed = entries.filter(each => not program.is_marked_safe(each.suspect.exposed_at))
  Unconfirmed { listed, marked_safe: entries.size - listed.size }
}

// Returns them in the order of their `handle` instructions.
fn all_entries(program: Program, findings: Findings) -> List<Entry> {
  confirmed = Set.of(findings.failures.map(failure => failure.use.taken_at))
  var listed = List<Entry>()
  for suspect in find_suspects(program, findings.liveness) {
    if not confirmed.has(suspect.taken_at) { listed.push(Entry { suspect, has_failure: false }) }
  }

  fixed = findings.fixed else return listed
  for suspect in suspects_once_fixed(program, fixed) {
    if confirmed.has(suspect.taken_at) { listed.push(Entry { suspect, has_failure: true }) }
  }

  listed.sort_by_int(each => each.suspect.taken_at)
  listed
}

// The fixes add only keeps and ties, so the two programs have the same variables, and the same
// other instructions in the same order. No suspect names a keep or a tie.
fn suspects_once_fixed(program: Program, fixed: Fixed) -> List<Suspect> {
  in_given = all_but_keep_alives(program)
  in_fixed = all_but_keep_alives(fixed.program)
  find_suspects(fixed.program, fixed.liveness).map(suspect => Suspect {
    wrapper: suspect.wrapper,
    taken_at: in_given[in_fixed.partition_point(at => at < suspect.taken_at)],
    exposed_at: in_given[in_fixed.partition_point(at => at < suspect.exposed_at)],
  })
}

fn all_but_keep_alives(program: Program) -> List<Address> {
  var addresses = List<Address>()
  for at, instruction in program.instructions {
    if instruction.operation is not :keep(_) | :tie(_) { addresses.push(at) }
  }

  addresses
}
