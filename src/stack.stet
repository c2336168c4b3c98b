// The variables of the calls in progress, and which of them a collector can see.
import ./objects { ObjectId, Value }
import ./program { Address, Function, Variable }

// A position in Stack.slots.
pub type SlotId = Size

// A dropped variable keeps its value, as a stack slot does in compiled code, but isn't a root.
// Dropped or not, the slots that hold the same object are linked in the order they were assigned.
data Slot {
  value: Value = :number(0),
  root_index: Size? = none,
  older: SlotId? = none,
  newer: SlotId? = none,
}

data Frame { first_slot: SlotId, first_variable: Variable, called_at: Address? }

data Root { slot: SlotId, object: ObjectId }

// The roots are listed apart, so that a collection needn't look at every variable.
pub type Stack {
  slots: List<Slot> = [],
  frames: List<Frame> = [],
  roots: List<Root> = [],
  newest_holders: List<SlotId?> = [],  // This is indexed by object.
}

// A variable that holds an object. Unless its function is running, that's waiting for a call.
pub data Holder { variable: Variable, waiting_at: Address? }

pub fn Stack.new() -> Stack { Stack {} }

pub fn Stack.is_empty(self) -> Bool { @frames.is_empty() }

pub fn Stack.root_objects(self) -> List<ObjectId> { @roots.map(root => root.object) }

// Every variable starts at 0. Only main has no caller.
pub fn Stack.enter(edit self, function: Function, called_at: Address?) {
  first_variable = function.first_variable
  @frames.push(Frame { first_slot: @slots.size, first_variable, called_at })
  @slots.grow_by(function.variable_count, Slot {})
}

// Returns the call that has now finished. Nothing is live at a return, so no root is left behind.
pub fn Stack.leave(edit self) -> Address? {
  frame = @frames.pop() else panic("a return is inside a call")
  for slot in frame.first_slot..@slots.size { @unlink(slot) }
  @slots.truncate(frame.first_slot)
  frame.called_at
}

fn Stack.slot_of(self, variable: Variable) -> SlotId {
  frame = @frames[@frames.size - 1]
  frame.first_slot + (variable - frame.first_variable)
}

pub fn Stack.read(self, variable: Variable) -> Value { @slots[@slot_of(variable)].value }

// The old value has been dropped by now, since nothing can read it again.
pub fn Stack.assign(edit self, variable: Variable, value: Value) {
  slot = @slot_of(variable)
  if @slots[slot].root_index is not none { panic("a variable is dropped before it's overwritten") }
  @unlink(slot)
  @slots[slot] = Slot { value }
  if value is :object(object) {
    @slots[slot].root_index = @roots.size
    @roots.push(Root { slot, object })
    @link(slot, object)
  }
}

fn Stack.link(edit self, slot: SlotId, object: ObjectId) {
  @newest_holders.grow_to(object + 1, none)
  older = replace(edit @newest_holders[object], slot)
  @slots[slot].older = older
  if older is some(other) { @slots[other].newer = slot }
}

fn Stack.unlink(edit self, slot: SlotId) {
  Slot { value: :object(object), older, newer, .. } = @slots[slot] else return
  if older is some(other) { @slots[other].newer = newer }
  if newer is some(other) { @slots[other].older = older } else { @newest_holders[object] = older }
}

// Returns the suitable variable that was most recently given this object and still holds it, even
// if it has been dropped. That's one in the innermost call that has any.
pub fn Stack.find_holder(self, object: ObjectId, is_suitable: fn(Holder) -> Bool) -> Holder? {
  var next = @newest_holders[object]
  while next is some(slot) {
    depth = @frames.partition_point(frame => frame.first_slot <= slot) - 1
    frame = @frames[depth]
    holder = Holder {
      variable: frame.first_variable + (slot - frame.first_slot),
      waiting_at: @frames.get(depth + 1)?.called_at,
    }

    if is_suitable(holder) { return holder }
    next = @slots[slot].older
  }

  none
}

// Hides a variable from the collector, and returns the object that it was keeping alive, if any.
pub fn Stack.drop(edit self, variable: Variable) -> ObjectId? {
  index = try @slots[@slot_of(variable)].root_index.take()
  root = @roots.swap_remove(index)
  if index < @roots.size { @slots[@roots[index].slot].root_index = index }
  root.object
}
