// The objects that a run makes, and the collector that cleans up the dead ones' resources.
import ./program { Address, Field }

// Objects are numbered as they're made, and a number is never used again, so it means the same
// object in every run on the same input.
pub type ObjectId = Size

// A run's first step is 1. A collection "at" a step happens just before it.
pub type Step = Size

// A handle knows its wrapper only so that we can report on it. The collector never follows one.
pub data Handle { wrapper: ObjectId, taken_at: Address }

pub type Value = number(Int) | object(ObjectId) | handle(Handle)

pub type ResourceState = open | closed_by_program | cleaned_up(Step)
pub data Resource { opened_at: Address, state: ResourceState }

// An object that has a resource is a wrapper.
pub data Object { fields: Map<Field, Value>, resource: Resource? }

pub type Objects {
  pub readonly all: List<Object> = [],
  uncollected_wrappers: List<ObjectId> = [],
  marks: Marks = Marks {},
}

pub fn Objects.new() -> Objects { Objects {} }

pub fn Objects.create(edit self) -> ObjectId {
  @all.push(Object { fields: Map(), resource: none })
  @all.size - 1
}

pub fn Objects.open(edit self, opened_at: Address) -> ObjectId {
  @all.push(Object { fields: Map(), resource: Resource { opened_at, state: :open } })
  @uncollected_wrappers.push(@all.size - 1)
  @all.size - 1
}

// A field that was never set holds 0.
pub fn Objects.get(self, id: ObjectId, field: Field) -> Value {
  @all[id].fields.get(field) else :number(0)
}

// Returns what the field held before.
pub fn Objects.set(edit self, id: ObjectId, field: Field, value: Value) -> ignorable Value {
  replace(edit @all[id].fields.get_or_insert(field, :number(0)), value)
}

pub fn Objects.resource(self, wrapper: ObjectId) -> Resource {
  @all[wrapper].resource else panic("only a wrapper has a resource")
}

// Closing a resource that's already closed does nothing.
pub fn Objects.close(edit self, wrapper: ObjectId) {
  close_if_open(edit @all[wrapper], :closed_by_program)
}

fn close_if_open(edit object: Object, state: ResourceState) {
  if edit object.resource is some(resource) and resource.state is :open { resource.state = state }
}

// Cleans up each open wrapper that can't be reached from the roots. It takes time for the objects
// that are live, and not for all that were ever made.
pub fn Objects.collect(edit self, roots: [ObjectId], step: Step) {
  // An object at the end of any chain of fields from a root is left just as it was.
  claim every chain: List<ObjectId> {
    if is_chain(old @all, roots, chain) {
      identical(@all[chain[chain.size - 1]], (old @all)[chain[chain.size - 1]])
    }
  }

  @marks.mark_reachable(@all, roots)
  prove every chain: List<ObjectId> {
    if is_chain(@all, roots, chain) { @marks.stamps[chain[chain.size - 1]] == @marks.round }
  }

  var survivors = List<ObjectId>()
  for wrapper in @uncollected_wrappers {
    if @marks.has(wrapper) {
      survivors.push(wrapper)
    } else {
      close_if_open(edit @all[wrapper], :cleaned_up(step))
    }
  }

  @uncollected_wrappers = survivors
}

spec fn refers_to(object: Object, id: ObjectId) -> Bool {
  any _, value in object.fields { value == :object(id) }
}

// A chain begins at a root, and each object in it has the next in one of its fields.
spec fn is_chain(objects: [Object], roots: [ObjectId], chain: [ObjectId]) -> Bool {
  chain.size > 0
    and roots.has(chain[0])
    and every id in chain { id < objects.size }
    and every i in 1..chain.size { refers_to(objects[chain[i - 1]], chain[i]) }
}

// An object is marked if its stamp is the current round's, so that nothing has to be cleared.
type Marks { stamps: List<Size> = [], round: Size = 0 }
  claim every stamp in @stamps { stamp <= @round }

fn Marks.has(self, id: ObjectId) -> Bool { @stamps[id] == @round }

fn Marks.mark_reachable(edit self, objects: [Object], roots: [ObjectId]) {
  claim every root in roots { root < @stamps.size and @stamps[root] == @round }
  claim is_closed(objects, @stamps, @round)

  @stamps.grow_to(objects.size, 0)
  @round += 1
  var pending = List<ObjectId>()
  for root in roots { mark(edit @stamps, @round, edit pending, root) }

  while pending.pop() is some(next) {
    invariant every id in 0..objects.size {
      @stamps[id] != @round or pending.has(id) or has_marked_fields(objects[id], @stamps, @round)
    }

    mark_fields(edit @stamps, @round, edit pending, objects[next])
  }
}

fn mark_fields(edit stamps: [Size], round: Size, edit pending: List<ObjectId>, object: Object) {
  claim has_marked_fields(object, stamps, round)
  claim every id in old pending { pending.has(id) }
  claim every id in 0..stamps.size {
    stamps[id] == (old stamps)[id] or (stamps[id] == round and pending.has(id))
  }

  for _, value in object.fields {
    if value is :object(id) { mark(edit stamps, round, edit pending, id) }
  }
}

inline fn mark(edit stamps: [Size], round: Size, edit pending: List<ObjectId>, id: ObjectId) {
  if stamps[id] != round {
    stamps[id] = round
    pending.push(id)
  }
}

// No field leads from a marked object to an unmarked one.
spec fn is_closed(objects: [Object], stamps: [Size], round: Size) -> Bool {
  stamps.size >= objects.size and every id in 0..objects.size {
    if stamps[id] == round { has_marked_fields(objects[id], stamps, round) }
  }
}

spec fn has_marked_fields(object: Object, stamps: [Size], round: Size) -> Bool {
  every _, value in object.fields {
    if value is :object(id) { id < stamps.size and stamps[id] == round }
  }
}
