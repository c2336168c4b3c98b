// Finds the dead wrappers, whose cleanups close their resources.
import ./objects { Object, ObjectId, Step, is_wrapper, kept_by }
import ./reach { is_reachable, leads_to_itself, refers_to, stays_inside }

pub type Collector {
  // There's one for each object that was made before the last collection.
  cleanups: List<Step?> = [],
  uncollected_wrappers: List<ObjectId> = [],
  marks: Marks = Marks {},
}

pub fn Collector.new() -> Collector { Collector {} }

// Returns the step of the collection that found the wrapper dead, if one has.
pub fn Collector.cleaned_up_at(self, id: ObjectId) -> Step? {
  if id < @cleanups.size { @cleanups[id] } else { none }
}

// Of the objects that it has seen, it lists just the wrappers that it hasn't cleaned up.
pub spec fn Collector.is_watching(self, objects: [Object]) -> Bool {
  @cleanups.size <= objects.size
    and every id in @uncollected_wrappers {
      id < @cleanups.size and @cleanups[id] is none and is_wrapper(objects, id)
    }
    and every id, cleanup in @cleanups {
      if cleanup is none and is_wrapper(objects, id) { @uncollected_wrappers.has(id) }
    }
}

// Cleans up each wrapper that can't be reached from the roots. It takes time for the objects that
// are live or new, and not for all that were ever made.
pub fn Collector.collect(edit self, objects: [Object], roots: [ObjectId], step: Step) {
  proved require @is_watching(objects)
  claim @is_watching(objects)

  // It cleans up every unreachable wrapper that's left, and nothing else.
  claim every id: ObjectId {
    @cleaned_up_at(id)
      == if (old self).cleaned_up_at(id) is none
          and is_wrapper(objects, id)
          and not is_reachable(objects, roots, id) {
            step
          } else {
            (old self).cleaned_up_at(id)
          }
  }

  @marks.mark_reachable(objects, roots)
  @watch_new_wrappers(objects)

  var survivors = List<ObjectId>()
  spec before = @cleanups
  for done, id in @uncollected_wrappers {
    invariant survivors == @uncollected_wrappers[..done].filter(each => @marks.has(each))
    invariant every other in 0..before.size {
      @cleanups[other]
        == if @uncollected_wrappers[..done].has(other) and not @marks.has(other) {
          step
        } else {
          before[other]
        }
    }

    if @marks.has(id) { survivors.push(id) } else { @cleanups[id] = step }
  }

  @uncollected_wrappers = survivors
}

fn Collector.watch_new_wrappers(edit self, objects: [Object]) {
  proved require @is_watching(objects)
  claim @is_watching(objects) and @cleanups.size == objects.size
  claim every id: ObjectId { @cleaned_up_at(id) == (old self).cleaned_up_at(id) }

  for id in @cleanups.size..objects.size {
    @cleanups.push(none)
    if objects[id].resource is not none { @uncollected_wrappers.push(id) }
  }
}

// An object is marked if its stamp is the current round's, so that nothing has to be cleared.
type Marks { stamps: List<Size> = [], round: Size = 0 }
  claim every stamp in @stamps { stamp <= @round }

fn Marks.has(self, id: ObjectId) -> Bool { @stamps[id] == @round }

fn Marks.mark_reachable(edit self, objects: [Object], roots: [ObjectId]) {
  claim @stamps.size >= objects.size
  claim every id in 0..objects.size { (@stamps[id] == @round) == is_reachable(objects, roots, id) }

  @stamps.grow_to(objects.size, 0)
  @round += 1
  var pending = List<ObjectId>()
  for root in roots {
    proof leads_to_itself(objects, root)
    mark(edit @stamps, @round, edit pending, root)
  }

  while pending.pop() is some(next) {
    invariant every id in 0..objects.size {
      @stamps[id] != @round or pending.has(id) or has_marked_fields(objects[id], @stamps, @round)
    }

    invariant every id in pending { is_reachable(objects, roots, id) }
    invariant every id, stamp in @stamps {
      if stamp == @round { is_reachable(objects, roots, id) }
    }

    mark_fields(edit @stamps, @round, edit pending, objects, next)
  }

  prove every root in roots { root < @stamps.size and @stamps[root] == @round }
  prove is_closed(objects, @stamps, @round)
  proof stays_inside(objects, id => 0 <= id < @stamps.size and @stamps[id] == @round)
}

fn mark_fields(
  edit stamps: [Size],
  round: Size,
  edit pending: List<ObjectId>,
  objects: [Object],
  owner: ObjectId,
) {
  claim has_marked_fields(objects[owner], stamps, round)
  claim every id in pending { (old pending).has(id) or refers_to(objects, owner, id) }
  claim every id in old pending { pending.has(id) }
  claim every id in 0..stamps.size {
    stamps[id] == (old stamps)[id] or (stamps[id] == round and pending.has(id))
  }

  for _, value in objects[owner].fields {
    if value.kept_object() is some(id) { mark(edit stamps, round, edit pending, id) }
  }
}

inline fn mark(edit stamps: [Size], round: Size, edit pending: List<ObjectId>, id: ObjectId) {
  if stamps[id] != round {
    stamps[id] = round
    pending.push(id)
  }
}

// No field leads from a marked object to an unmarked one.
spec fn is_closed(objects: [Object], stamps: [Size], round: Size) -> Bool {
  stamps.size >= objects.size and every id in 0..objects.size {
    if stamps[id] == round { has_marked_fields(objects[id], stamps, round) }
  }
}

spec fn has_marked_fields(object: Object, stamps: [Size], round: Size) -> Bool {
  every _, value in object.fields {
    if kept_by(value) is some(id) { id < stamps.size and stamps[id] == round }
  }
}
