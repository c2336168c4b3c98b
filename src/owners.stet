// Finds a variable that could keep a dead wrapper alive, by holding it or an object that leads to
// it. A tied handle counts as its wrapper, in a variable or in a field.
//
// Nothing can change a dead object, so the fields that lead to one are the same at a late use as at
// the end of the run, and it never gains a variable. So if a variable still holds any object that
// leads to a dead wrapper, then one holds the last of those objects to leave its variables.
import ./keep_alive { KeepAlive }
import ./objects { Object, ObjectId }
import ./rows { Rows }
import ./run { Run }

// A near owner makes better advice, but every late use pays for the search.
const max_links_searched = 64

pub type Owners {
  direct: Rows,                   // For each object, these have it in a field.
  last_to_leave: List<ObjectId>,  // For each object, it's itself or one that leads to it.
}

// Takes the objects of a finished run, and the order in which they left their variables.
pub fn Owners.new(objects: [Object], departures: [Size]) -> Owners {
  var links = List<(ObjectId, ObjectId)>(), owners = List<ObjectId>()
  for id, object in objects {
    if not object.fields.is_empty() { owners.push(id) }
    for _, value in object.fields {
      if value.kept_object() is some(child) { links.push((child, id)) }
    }
  }

  // In this order an object's entry changes at most once.
  owners.sort_by_int(id => -departures[id])
  var last_to_leave: List<ObjectId> = List.filled_by(objects.size, id => id)
  var pending = List<ObjectId>()
  for owner in owners {
    if last_to_leave[owner] == owner { pending.push(owner) }
    while pending.pop() is some(id) {
      for _, value in objects[id].fields {
        if value.kept_object() is some(child)
            and departures[last_to_leave[child]] < departures[owner] {
          last_to_leave[child] = owner
          pending.push(child)
        }
      }
    }
  }

  Owners { direct: Rows.new(objects.size, links), last_to_leave }
}

// This is another run on the same input, which is about to use the dead wrapper's handle.
pub fn Owners.keep_for(self, run: Run, wrapper: ObjectId) -> KeepAlive? {
  if run.keep_for(wrapper) is some(keep) { return keep }
  distant = try run.keep_for(@last_to_leave[wrapper])
  @keep_for_near_owner(run, wrapper) else distant
}

fn Owners.keep_for_near_owner(self, run: Run, wrapper: ObjectId) -> KeepAlive? {
  var reached: List<ObjectId> = [wrapper], index = 0, links_searched = 0
  while index < reached.size {
    for owner in @direct.row(reached[index]) {
      if links_searched == max_links_searched { return none }
      links_searched += 1
      if run.keep_for(owner) is some(keep) { return keep }
      reached.push_unique(owner)
    }

    index += 1
  }

  none
}
