// The variables of the calls in progress, and which of them a collector can see.
import ./objects { ObjectId, Value, kept_by }
import ./program { Address, Function, Variable }

// A position in Stack.slots.
pub type SlotId = Size

// A dropped variable keeps its value, as a stack slot does in compiled code, but isn't a root.
// Dropped or not, the slots that hold the same object are linked in the order they were assigned.
// Those that hold tied handles to it have a second list.
data Slot {
  value: Value = :number(0),
  root_index: Size? = none,
  older: SlotId? = none,
  newer: SlotId? = none,
}

data Frame { first_slot: SlotId, first_variable: Variable, called_at: Address? }

data Root { slot: SlotId, object: ObjectId }

// The last slot in each of an object's lists.
data Holding { newest: SlotId? = none, newest_tied: SlotId? = none }

// Changes the end of the list that this value belongs in, and returns the old one.
fn Holding.set_newest(edit self, value: Value, slot: SlotId?) -> ignorable SlotId? {
  if value is :tied(_) { replace(edit @newest_tied, slot) } else { replace(edit @newest, slot) }
}

// The roots are listed apart, so that a collection needn't look at every variable.
pub type Stack {
  slots: List<Slot> = [],
  frames: List<Frame> = [],
  roots: List<Root> = [],
  holdings: List<Holding> = [],  // This is indexed by object.
}
  // The frames share out the slots, in order.
  claim if @frames.is_empty() { @slots.is_empty() } else { @frames[0].first_slot == 0 }
  claim every j, frame in @frames {
    frame.first_slot <= @slots.size
      and every i in 0..j { @frames[i].first_slot <= frame.first_slot }
  }
  // The list of roots and the slots agree.
  claim every index, root in @roots {
    @slots.get(root.slot) is some(slot)
      and slot.root_index == index
      and kept_by(slot.value) == root.object
  }
  claim every id, slot in @slots {
    if slot.root_index is some(index) { index < @roots.size and @roots[index].slot == id }
  }

// A variable that holds an object, or a tied handle to it. Unless its function is running, that's
// waiting for a call.
pub data Holder { variable: Variable, waiting_at: Address? }

// Claims know a call by its depth, which is 0 for main.
pub spec fn Stack.top(self) -> Int { @frames.size - 1 }

pub spec fn Stack.called_at(self, depth: Int) -> Address? { @frames.get(depth)?.called_at }

spec fn Stack.slot_in(self, depth: Int, variable: Int) -> Slot {
  frame = @frames.get(depth) else return Slot {}
  id = frame.first_slot + variable - frame.first_variable
  end = @frames.get(depth + 1)?.first_slot else @slots.size
  if frame.first_slot <= id < end { @slots[id] } else { Slot {} }
}

pub spec fn Stack.value_in(self, depth: Int, variable: Int) -> Value {
  @slot_in(depth, variable).value
}

// The variable has the object itself, or a tied handle to it.
pub spec fn Stack.object_in(self, depth: Int, variable: Int) -> ObjectId? {
  kept_by(@value_in(depth, variable))
}

pub spec fn Stack.is_root(self, depth: Int, variable: Int) -> Bool {
  @slot_in(depth, variable).root_index is not none
}

// The variable is the same in both.
pub spec fn Stack.agrees(self, other: Stack, depth: Int, variable: Int) -> Bool {
  @object_in(depth, variable) == other.object_in(depth, variable)
    and @is_root(depth, variable) == other.is_root(depth, variable)
}

pub spec fn Stack.has_same_callers(self, other: Stack) -> Bool {
  every depth in 0..=min(@top(), other.top()) { @called_at(depth) == other.called_at(depth) }
}

pub fn Stack.new() -> Stack { Stack {} }

pub fn Stack.is_empty(self) -> Bool { @frames.is_empty() }

pub fn Stack.root_objects(self) -> List<ObjectId> {
  claim every id: ObjectId {
    result.has(id) == any depth: Int {
      any variable: Int {
        @is_root(depth, variable) and @object_in(depth, variable) == id
      }
    }
  }

  prove every root in @roots {
    any depth: Int {
      any variable: Int {
        @is_root(depth, variable) and @object_in(depth, variable) == root.object
      }
    }
  } by {
    if @frames.find_last_where(frame => frame.first_slot <= root.slot) is some(owner) {
      named = @frames[owner].first_variable + root.slot - @frames[owner].first_slot
      prove @is_root(owner, named) and @object_in(owner, named) == root.object
    }
  }

  @roots.map(root => root.object)
}

// Every variable starts at 0. Only main has no caller.
pub fn Stack.enter(edit self, function: Function, called_at: Address?) {
  claim @top() == (old self).top() + 1
    and @has_same_callers(old self)
    and @called_at(@top()) == called_at
  claim every depth: Int {
    every variable: Int { @agrees(old self, depth, variable) }
  }

  first_variable = function.first_variable
  @frames.push(Frame { first_slot: @slots.size, first_variable, called_at })
  @slots.grow_by(function.variable_count, Slot {})
}

// Returns the call that has now finished. Nothing is live at a return, so no root is left behind.
pub fn Stack.leave(edit self) -> Address? {
  claim @top() == (old self).top() - 1 and @has_same_callers(old self)
  claim result == (old self).called_at((old self).top())
  claim every variable: Int { not (old self).is_root((old self).top(), variable) }
  claim every depth in 0..=@top() {
    every variable: Int { @agrees(old self, depth, variable) }
  }

  frame = @frames.last() else panic("a return is inside a call")
  for slot in frame.first_slot..@slots.size {
    if @slots[slot].root_index is not none {
      panic("a variable is dropped before its call returns")
    }

    @unlink(slot)
  }

  @slots.truncate(frame.first_slot)
  @frames.pop()
  frame.called_at
}

fn Stack.slot_of(self, variable: Variable) -> SlotId {
  frame = @frames[@frames.size - 1]
  frame.first_slot + Size(variable - frame.first_variable)
}

pub fn Stack.read(self, variable: Variable) -> Value {
  claim result == @value_in(@top(), variable)

  @slots[@slot_of(variable)].value
}

// The old value has been dropped by now, since nothing can read it again.
pub fn Stack.assign(edit self, variable: Variable, value: Value) {
  claim @top() == (old self).top() and @top() >= 0 and @has_same_callers(old self)
  claim @object_in(@top(), variable) == kept_by(value)
  claim not (old self).is_root(@top(), variable)
  claim @is_root(@top(), variable) == (kept_by(value) is not none)
  claim every depth: Int {
    every other: Int {
      (depth == @top() and other == variable) or @agrees(old self, depth, other)
    }
  }

  slot = @slot_of(variable)
  if @slots[slot].root_index is not none { panic("a variable is dropped before it's overwritten") }
  @unlink(slot)
  @slots[slot] = Slot { value }
  if value.kept_object() is some(object) {
    @slots[slot].root_index = @roots.size
    @roots.push(Root { slot, object })
    @link(slot, object)
  }
}

fn Stack.link(edit self, slot: SlotId, object: ObjectId) {
  @holdings.grow_to(object + 1, Holding {})
  older = @holdings[object].set_newest(@slots[slot].value, slot)
  @slots[slot].older = older
  if older is some(other) { @slots[other].newer = slot }
}

fn Stack.unlink(edit self, slot: SlotId) {
  Slot { value, older, newer, .. } = @slots[slot]
  object = value.kept_object() else return
  if older is some(other) { @slots[other].newer = newer }
  if newer is some(other) {
    @slots[other].older = older
  } else {
    @holdings[object].set_newest(value, older)
  }
}

// Returns the variable that was most recently given this object and still holds it, even if it has
// been dropped. That's one in the innermost call that has any. If there's none, a tied handle will
// do.
pub fn Stack.find_holder(self, object: ObjectId) -> Holder? {
  holding = @holdings[object]
  slot = try (holding.newest else holding.newest_tied)
  depth = @frames.partition_point(frame => frame.first_slot <= slot) - 1
  frame = @frames[depth]
  Holder {
    variable: frame.first_variable + (slot - frame.first_slot),
    waiting_at: @frames.get(depth + 1)?.called_at,
  }
}

// Hides a variable from the collector, and returns the object that it was keeping alive, if any.
pub fn Stack.drop(edit self, variable: Variable) -> ObjectId? {
  claim @top() == (old self).top() and @has_same_callers(old self)
  claim not @is_root(@top(), variable)
  claim @object_in(@top(), variable) == (old self).object_in(@top(), variable)
  claim result
    == if (old self).is_root(@top(), variable) { @object_in(@top(), variable) } else { none }
  claim every depth: Int {
    every other: Int {
      (depth == @top() and other == variable) or @agrees(old self, depth, other)
    }
  }

  index = try @slots[@slot_of(variable)].root_index.take()
  root = @roots.swap_remove(index)
  if index < @roots.size { @slots[@roots[index].slot].root_index = index }
  root.object
}
