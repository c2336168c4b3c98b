// The variables of the calls in progress, and which of them a collector can see.
import ./objects { ObjectId, Value }
import ./program { Address, Function, Variable }

// A position in Stack.slots.
pub type SlotId = Size

// A dropped variable keeps its value, as a stack slot does in compiled code, but isn't a root.
data Slot { value: Value = :number(0), root_index: Size? = none }

data Frame { first_slot: SlotId, first_variable: Variable, called_at: Address? }

data Root { slot: SlotId, object: ObjectId }

// The roots are listed apart, so that a collection needn't look at every variable.
pub type Stack { slots: List<Slot> = [], frames: List<Frame> = [], roots: List<Root> = [] }

pub fn Stack.new() -> Stack { Stack {} }

pub fn Stack.is_empty(self) -> Bool { @frames.is_empty() }

pub fn Stack.root_objects(self) -> List<ObjectId> { @roots.map(root => root.object) }

// Every variable starts at 0. Only main has no caller.
pub fn Stack.enter(edit self, function: Function, called_at: Address?) {
  first_variable = function.first_variable
  @frames.push(Frame { first_slot: @slots.size, first_variable, called_at })
  @slots.grow_by(function.variable_count, Slot {})
}

// Returns the call that has now finished. Nothing is live at a return, so no root is left behind.
pub fn Stack.leave(edit self) -> Address? {
  frame = @frames.pop() else panic("a return is inside a call")
  @slots.truncate(frame.first_slot)
  frame.called_at
}

fn Stack.slot_of(self, variable: Variable) -> SlotId {
  frame = @frames[@frames.size - 1]
  frame.first_slot + (variable - frame.first_variable)
}

pub fn Stack.read(self, variable: Variable) -> Value { @slots[@slot_of(variable)].value }

// The old value has been dropped by now, since nothing can read it again.
pub fn Stack.assign(edit self, variable: Variable, value: Value) {
  slot = @slot_of(variable)
  if @slots[slot].root_index is not none { panic("a variable is dropped before it's overwritten") }
  @slots[slot].value = value
  if value is :object(object) {
    @slots[slot].root_index = @roots.size
    @roots.push(Root { slot, object })
  }
}

// Hides a variable from the collector, and returns the object that it was keeping alive, if any.
pub fn Stack.drop(edit self, variable: Variable) -> ObjectId? {
  index = try @slots[@slot_of(variable)].root_index.take()
  root = @roots.swap_remove(index)
  if index < @roots.size { @slots[@roots[index].slot].root_index = index }
  root.object
}
