// The objects that a run makes.
import ./program { Address, Field }

// Objects are numbered as they're made, and a number is never used again, so it means the same
// object in every run on the same input.
pub type ObjectId = Size

// A run's first step is 1. A collection "at" a step happens just before it.
pub type Step = Size

// Unless it's tied, a handle knows its wrapper only so that we can report on it.
pub data Handle { wrapper: ObjectId, taken_at: Address }

pub type Value = number(Int) | object(ObjectId) | handle(Handle) | tied(Handle)

// Says which object a value keeps alive. A tied handle does that just as its wrapper would.
pub spec fn kept_by(value: Value) -> ObjectId? {
  if value is :object(id) { return id }
  if value is :tied(handle) { handle.wrapper } else { none }
}

pub fn Value.kept_object(self) -> ObjectId? {
  claim result == kept_by(self)

  match self {
    :object(id) => id
    :tied(handle) => handle.wrapper
    :number(_) | :handle(_) => none
  }
}

pub fn Value.as_handle(self) -> Handle? {
  if self is :handle(handle) | :tied(handle) { handle } else { none }
}

// Only the program's own first `close` shows here. The collector keeps track of its cleanups.
pub data Resource { opened_at: Address, opened: Step, closed: Step? = none }

// An object that has a resource is a wrapper.
pub data Object { fields: Map<Field, Value>, resource: Resource? }

pub spec fn is_wrapper(objects: [Object], id: Int) -> Bool {
  0 <= id < objects.size and objects[id].resource is not none
}

// Returns where the object's resource was opened, if it has one that the program hasn't closed.
pub spec fn open_now(objects: [Object], id: Int) -> Address? {
  resource = try objects.get(id)?.resource
  if resource.closed is none { resource.opened_at } else { none }
}

// Says the same of a moment in the past, from the steps that the resource has noted.
pub spec fn open_before(objects: [Object], id: Int, step: Int) -> Address? {
  resource = try objects.get(id)?.resource
  if resource.opened < step <= (resource.closed else step) { resource.opened_at } else { none }
}

pub type Objects { pub readonly all: List<Object> = [] }

// No object has gone, and none has become a wrapper or stopped being one.
pub spec fn Objects.has_grown_from(self, before: Objects) -> Bool {
  @all.size >= before.all.size
    and every id in 0..before.all.size { is_wrapper(@all, id) == is_wrapper(before.all, id) }
}

// Each resource that has been opened or closed since `before` has noted this step.
pub spec fn Objects.has_dated_changes(self, before: Objects, step: Int) -> Bool {
  @all.size >= before.all.size and every id, object in @all {
    if before.all.get(id)?.resource is some(was) {
      object.resource is some(resource)
        and resource.opened_at == was.opened_at
        and resource.opened == was.opened
        and (resource.closed == was.closed or (was.closed is none and resource.closed == step))
    } else {
      object.resource is none
        or (object.resource is some(resource)
          and resource.opened == step
          and resource.closed is none)
    }
  }
}

pub fn Objects.new() -> Objects { Objects {} }

pub fn Objects.create(edit self) -> ObjectId {
  @all.push(Object { fields: Map(), resource: none })
  @all.size - 1
}

pub fn Objects.open(edit self, opened_at: Address, step: Step) -> ObjectId {
  @all.push(Object { fields: Map(), resource: Resource { opened_at, opened: step } })
  @all.size - 1
}

// A field that was never set holds 0.
pub fn Objects.get(self, id: ObjectId, field: Field) -> Value {
  @all[id].fields.get(field) else :number(0)
}

// Returns what the field held before.
pub fn Objects.set(edit self, id: ObjectId, field: Field, value: Value) -> ignorable Value {
  replace(edit @all[id].fields.get_or_insert(field, :number(0)), value)
}

pub fn Objects.resource(self, wrapper: ObjectId) -> Resource {
  @all[wrapper].resource else panic("only a wrapper has a resource")
}

// Closing a resource that's already closed does nothing.
pub fn Objects.close(edit self, wrapper: ObjectId, step: Step) {
  if edit @all[wrapper].resource is some(resource) and resource.closed is none {
    resource.closed = step
  }
}
