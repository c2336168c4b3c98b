// Finds the dead wrappers, whose cleanups close their resources.
import ./objects { Object, ObjectId, Step, is_chain }

pub type Collector {
  // There's one for each object that was made before the last collection.
  cleanups: List<Step?> = [],
  uncollected_wrappers: List<ObjectId> = [],
  marks: Marks = Marks {},
}

pub fn Collector.new() -> Collector { Collector {} }

// Returns the step of the collection that found the wrapper dead, if one has.
pub fn Collector.cleaned_up_at(self, id: ObjectId) -> Step? {
  if id < @cleanups.size { @cleanups[id] } else { none }
}

// Cleans up each wrapper that can't be reached from the roots. It takes time for the objects that
// are live or new, and not for all that were ever made.
pub fn Collector.collect(edit self, objects: [Object], roots: [ObjectId], step: Step) {
  // An object at the end of any chain of fields from a root is left just as it was.
  claim every chain: List<ObjectId> {
    if is_chain(objects, roots, chain) {
      @cleaned_up_at(chain[chain.size - 1]) == (old self).cleaned_up_at(chain[chain.size - 1])
    }
  }

  @marks.mark_reachable(objects, roots)
  prove every chain: List<ObjectId> {
    if is_chain(objects, roots, chain) { @marks.stamps[chain[chain.size - 1]] == @marks.round }
  }

  for id in @cleanups.size..objects.size {
    if objects[id].resource is not none { @uncollected_wrappers.push(id) }
  }

  @cleanups.grow_to(objects.size, none)

  var survivors = List<ObjectId>()
  for id in @uncollected_wrappers {
    if @marks.has(id) { survivors.push(id) } else { @cleanups[id] = step }
  }

  @uncollected_wrappers = survivors
}

// An object is marked if its stamp is the current round's, so that nothing has to be cleared.
type Marks { stamps: List<Size> = [], round: Size = 0 }
  claim every stamp in @stamps { stamp <= @round }

fn Marks.has(self, id: ObjectId) -> Bool { @stamps[id] == @round }

fn Marks.mark_reachable(edit self, objects: [Object], roots: [ObjectId]) {
  claim every root in roots { root < @stamps.size and @stamps[root] == @round }
  claim is_closed(objects, @stamps, @round)

  @stamps.grow_to(objects.size, 0)
  @round += 1
  var pending = List<ObjectId>()
  for root in roots { mark(edit @stamps, @round, edit pending, root) }

  while pending.pop() is some(next) {
    invariant every id in 0..objects.size {
      @stamps[id] != @round or pending.has(id) or has_marked_fields(objects[id], @stamps, @round)
    }

    mark_fields(edit @stamps, @round, edit pending, objects[next])
  }
}

fn mark_fields(edit stamps: [Size], round: Size, edit pending: List<ObjectId>, object: Object) {
  claim has_marked_fields(object, stamps, round)
  claim every id in old pending { pending.has(id) }
  claim every id in 0..stamps.size {
    stamps[id] == (old stamps)[id] or (stamps[id] == round and pending.has(id))
  }

  for _, value in object.fields {
    if value is :object(id) { mark(edit stamps, round, edit pending, id) }
  }
}

inline fn mark(edit stamps: [Size], round: Size, edit pending: List<ObjectId>, id: ObjectId) {
  if stamps[id] != round {
    stamps[id] = round
    pending.push(id)
  }
}

// No field leads from a marked object to an unmarked one.
spec fn is_closed(objects: [Object], stamps: [Size], round: Size) -> Bool {
  stamps.size >= objects.size and every id in 0..objects.size {
    if stamps[id] == round { has_marked_fields(objects[id], stamps, round) }
  }
}

spec fn has_marked_fields(object: Object, stamps: [Size], round: Size) -> Bool {
  every _, value in object.fields {
    if value is :object(id) { id < stamps.size and stamps[id] == round }
  }
}
