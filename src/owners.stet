// Finds a variable that could keep a dead wrapper alive, by holding it or an object that leads to
// it.
//
// Nothing can change a dead object, so the fields that lead to one are the same at a late use as at
// the end of the run, and it never gains a variable. So one index serves a whole run, and a search
// can save later ones from repeating its work.
import ./keep_alive { KeepAlive }
import ./objects { Object, ObjectId }
import ./rows { Rows }
import ./run { Run }

pub type Owners {
  direct: Rows,  // For each object, these have it in a field.
  last_found: Map<ObjectId, ObjectId> = Map(),  // This is the owner that a variable held last time.
  abandoned: Set<ObjectId> = Set(),  // No variable holds these, or anything that leads to them.
}

// An object that a search has reached, and the position of the visit that it came from.
data Visit { object: ObjectId, previous: Size? }

// Takes the objects of a finished run.
pub fn Owners.new(objects: [Object]) -> Owners {
  var links = List<(ObjectId, ObjectId)>()
  for id, object in objects {
    for _, value in object.fields {
      if value is :object(child) { links.push((child, id)) }
    }
  }

  Owners { direct: Rows.new(objects.size, links) }
}

// This is another run on the same input, which is about to use the dead wrapper's handle.
pub fn Owners.keep_for(edit self, run: Run, wrapper: ObjectId) -> KeepAlive? {
  if @abandoned.has(wrapper) { return none }
  if run.keep_for(wrapper) is some(keep) { return keep }

  var visits: List<Visit> = [Visit { object: wrapper, previous: none }], seen = Set.of([wrapper])
  var index = 0
  while index < visits.size {
    object = visits[index].object
    for candidate in [object, @last_found.get(object) else object] {
      if run.keep_for(candidate) is some(keep) {
        @remember(visits, index, candidate)
        return keep
      }
    }

    for owner in @direct.row(object) {
      if not @abandoned.has(owner) and seen.add(owner) {
        visits.push(Visit { object: owner, previous: index })
      }
    }

    index += 1
  }

  @abandoned.add_all(seen)
  none
}

fn Owners.remember(edit self, visits: [Visit], last: Size, held: ObjectId) {
  var next: Size? = last
  while next is some(index) {
    @last_found[visits[index].object] = held
    next = visits[index].previous
  }
}
