// Runs a program one step at a time. It knows nothing of collections, so every run on the same
// input takes the same steps.
part proofs/run

import ./keep_alive { KeepAlive }
import ./liveness { Liveness }
import ./need {
  is_assigned, is_left_behind, is_needed, is_passed_on, is_read, skipping_changes_no_need, survives,
}
import ./objects { Handle, ObjectId, Objects, Step, Value, is_wrapper, kept_by }
import ./program {
  Address, Function, Input, Instruction, Operand, Operation, Operator, Program, Variable,
}
import ./reach { leads_further, leads_through, leads_to, leads_to_itself, refers_to, stays_inside }
import ./stack { Stack }

// A mistake of the program's own, which ends the run.
pub data Fault { line: Size, input_line: Size, message: Text }

// A moment of a run: how many steps have begun, how many keep-alives (keeps and ties) have been
// carried out since the last of them, and the latest of those instructions. A keep that drops
// nothing may be skipped, as no object's life can end there.
pub data Instant { step: Step, keep_alives: Size = 0, at: Address }

pub fn Instant.is_before(self, other: Instant) -> Bool {
  @step < other.step or (@step == other.step and @keep_alives < other.keep_alives)
}

fn Instant.then_keep_alive(self, at: Address) -> Instant {
  Instant { step: @step, keep_alives: @keep_alives + 1, at }
}

// When a variable or a field last let go of an object, and when its handle was last used, or 0.
pub data History { last_held: Instant, last_used: Step = 0 }

pub type Run {
  program: read Program,
  liveness: read Liveness,
  input: read Input,
  numbers_read: Size = 0,
  pub readonly objects: Objects = Objects.new(),
  stack: Stack = Stack.new(),
  pub readonly histories: List<History> = [],  // There's one for each object.
  pub readonly pinned: Set<ObjectId> = Set(),
  tied: Set<ObjectId> = Set(),  // A `tie` has marked these, which in itself keeps nothing alive.
  pub readonly at: Address,     // Between steps, this is the next step's instruction.
  pub readonly now: Instant,
}
  // No run takes more steps than its limit.
  claim @now.step <= @input.max_steps

// The variable may yet be read. In a caller, that's after the call that it's waiting for.
spec fn Run.needs(self, depth: Int, variable: Int) -> Bool {
  if depth == @stack.top() { return is_needed(@program, variable, @at) }
  @stack.called_at(depth + 1) is some(call) and survives(@program, variable, call)
}

// The object is pinned, or a variable that's still needed has it or a tied handle to it.
pub spec fn Run.holds(self, id: ObjectId) -> Bool {
  @pinned.has(id) or any depth: Int {
    any variable: Int {
      @stack.object_in(depth, variable) == id and @needs(depth, variable)
    }
  }
}

pub spec fn Run.can_reach(self, id: Int) -> Bool {
  any root: ObjectId { @holds(root) and leads_to(@objects.all, root, id) }
}

// The histories show that nothing which leads to the object has been held at this step, or since.
pub spec fn Run.is_dead_since(self, id: Int, step: Int) -> Bool {
  0 <= id < @objects.all.size and every owner in 0..@objects.all.size {
    if leads_to(@objects.all, owner, id) {
      not @holds(owner) and @histories.get(owner) is some(history) and history.last_held.step < step
    }
  }
}

// The histories show that something which leads to the object has been held at this step, or since.
pub spec fn Run.is_alive_at(self, id: Int, step: Int) -> Bool {
  any owner: ObjectId {
    @is_held_since(owner, step) and leads_to(@objects.all, owner, id)
  }
}

pub fn Run.new(program: Program, liveness: Liveness, input: Input) -> Run {
  claim if liveness.is_right_for(program) { result.is_sound() }
  claim result.now.step == 0

  main = program.functions[program.main]
  var run = Run {
    program,
    liveness,
    input,
    at: main.entry,
    now: Instant { step: 0, at: main.entry },
  }

  run.stack.enter(main, none)
  run.go_to(main.entry + 1)
  run
}

pub fn Run.into_objects(take self) -> Objects { take @objects }

pub fn Run.is_running(self) -> Bool { not @stack.is_empty() }

pub fn Run.next_step(self) -> Step { @now.step + 1 }

pub fn Run.handle_about_to_be_used(self) -> Handle? {
  :use(variable) = @program.instructions[@at].operation else return none
  @stack.read(variable).as_handle()
}

pub spec fn Run.is_about_to_use_tied_handle(self) -> Bool {
  @program.instructions.get(@at)?.operation is some(:use(variable))
    and @stack.value_in(@stack.top(), variable) is :tied(_)
}

// Returns a keep that would have held this object through the next step, if a variable still has
// it or a tied handle to it.
pub fn Run.keep_for(self, object: ObjectId) -> KeepAlive? {
  holder = try @stack.find_holder(object)
  :keep(holder.variable, holder.waiting_at else @at)
}

// Returns the objects that a collection would start from.
pub fn Run.roots(self) -> List<ObjectId> {
  proved require @is_sound()
  claim every id: ObjectId { result.has(id) == @holds(id) }

  var roots = @stack.root_objects()
  for id in @pinned { roots.push(id) }
  roots
}

// Takes one step, and returns the handle that it used, if any.
pub fn Run.step(edit self) -> Handle? {
  claim if (old self).is_sound() and succeeds { @is_sound() and @has_kept_within_reach(old self) }
  claim if succeeds { @now.step == old @now.step + 1 }
  claim if succeeds { @has_noted_losses(old self) }
  claim if succeeds and result is some(handle) {
    identical(@objects, old @objects)
      and is_wrapper(old @objects.all, handle.wrapper)
      and @histories[handle.wrapper].last_used == @now.step
  }

  claim @objects.has_grown_from(old @objects)
  claim if succeeds { @objects.has_dated_changes(old @objects, @now.step) }
  claim if succeeds { result == (old self).handle_about_to_be_used() }
  claim if succeeds {
    (result is not none) == ((old @program).instructions[old @at].operation is :use(_))
  }

  if @now.step == @input.max_steps { fail @fault("the run goes past step {@input.max_steps}") }
  @now = Instant { step: @next_step(), at: @at }
  @drop(@liveness.last_read_at(@at))
  spec dropped = self
  prove if (old self).is_sound() { @is_midway() }

  used = @handle_about_to_be_used()
  next = @execute()
  spec executed = self
  if next is some(to) { @go_to(to) }
  proof if (old self).is_sound() { step_keeps_within_reach(old self, dropped, executed, self) }
  used
}

// Carries out the step's instruction, and returns where to go next, unless main has returned.
fn Run.execute(edit self) -> Address? {
  claim if succeeds and (old self).is_midway() { @has_executed(old self, result) }
  claim if succeeds { @has_noted_losses(old self) }
  claim @objects.has_grown_from(old @objects)
  claim if succeeds { @objects.has_dated_changes(old @objects, @now.step) }
  claim if succeeds and (old self).handle_about_to_be_used() is some(handle) {
    identical(@objects, old @objects)
      and is_wrapper(old @objects.all, handle.wrapper)
      and @histories[handle.wrapper].last_used == @now.step
  }

  program = @program
  instruction = program.instructions[@at]
  match instruction.operation {
    :enter | :label | :keep(_) | :pin(_) | :tie(_) =>
      panic("a run never stops at what isn't a step")
    :jump(to) => return to
    :branch(condition, to) => if @value(condition) != :number(0) { return to }
    :call(function, arguments) => return @call(function, arguments)
    :leave(operand) => return @leave(operand)
    :use(variable) => @use(variable)
    :move(_)
      | :input
      | :compute(_, _, _)
      | :create
      | :get(_, _)
      | :set(_, _, _)
      | :open(_)
      | :handle(_)
      | :close(_) => @perform(instruction)
  }

  @at + 1
}

fn Run.perform(edit self, instruction: Instruction) {
  proved require identical(instruction, @program.instructions[@at])
  claim if succeeds and (old self).is_midway() { @has_executed(old self, @at + 1) }
  claim if succeeds { @has_noted_losses(old self) }
  claim @objects.has_grown_from(old @objects)
  claim if succeeds { @objects.has_dated_changes(old @objects, @now.step) }

  @assign(instruction, @evaluate(instruction.operation))
}

fn Run.leave(edit self, operand: Operand) -> Address? {
  proved require @program.instructions[@at].operation == :leave(operand)
  claim @has_noted_losses(old self)
  claim if (old self).is_midway() { @has_executed(old self, result) }

  program = @program
  value = @value(operand)
  call = try @stack.leave()
  @assign(program.instructions[call], value)
  call + 1
}

// Carries out an operation on values or objects. Those that give no value return 0.
fn Run.evaluate(edit self, operation: Operation) -> Value {
  proved require identical(operation, @program.instructions[@at].operation)
  claim @objects.has_grown_from(old @objects)
  claim if succeeds { @objects.has_dated_changes(old @objects, @now.step) }
  claim if succeeds { @has_noted_losses(old self) }
  claim if succeeds { @has_only_touched(old self, id => (old self).is_at_hand(id)) }
  claim if succeeds and kept_by(result) is some(id) { (old self).is_at_hand(id) }

  match operation {
    :move(operand) => return @value(operand)
    :input => return :number(@read_input())
    :compute(operator, left, right) => return :number(@compute(operator, left, right))
    :create => return @start_history(@objects.create())
    :open(_) => return @start_history(@objects.open(@at, @now.step))
    :get(object, field) => return @objects.get(@object(object), field)
    :handle(wrapper) => {
      handle = Handle { wrapper: @wrapper(wrapper), taken_at: @at }
      return if @tied.has(handle.wrapper) { :tied(handle) } else { :handle(handle) }
    }
    :set(object, field, operand) => {
      replaced = @objects.set(@object(object), field, @value(operand))
      if replaced.kept_object() is some(id) { @histories[id].last_held = @now }
    }
    :close(wrapper) => @objects.close(@wrapper(wrapper), @now.step)
    else => panic("execute carries out the others")
  }

  :number(0)
}

fn Run.use(edit self, variable: Variable) {
  handle = @handle(variable)
  if @objects.resource(handle.wrapper).closed is not none {
    fail @fault("the program has already closed this resource")
  }

  @histories[handle.wrapper].last_used = @now.step
}

// Moves on to the next instruction that's a step. `keep`, `pin` and `tie` aren't steps, so that
// adding them to a program leaves the timing of its replays as it was.
fn Run.go_to(edit self, to: Address) {
  claim if (old self).is_arriving(to) { @is_sound() and @has_only_let_go(old self) }
  claim @now.step == old @now.step and @has_noted_losses(old self)

  @at = to
  loop {
    invariant if (old self).is_arriving(to) { @is_arriving(@at) and @has_only_let_go(old self) }
    invariant @now.step == old @now.step and @has_noted_losses(old self)

    @drop_left_behind()
    match @program.instructions[@at].operation {
      :label => {}
      :keep(_) => @now = @now.then_keep_alive(@at)
      :pin(variable) => if @stack.read(variable).kept_object() is some(id) { @pinned.add(id) }
      :tie(variable) => {
        @now = @now.then_keep_alive(@at)
        if @stack.read(variable) is :object(id) { @tied.add(id) }
      }
      else => return
    }

    // What's pinned here was a root already.
    prove if (old self).is_arriving(to) { @has_only_let_go(old self) }
    @drop(@liveness.last_read_at(@at))

    // One `use` in a loop may be followed by thousands of keeps.
    next = @liveness.skip_idle(@at + 1)
    prove if (old self).is_arriving(to) { @is_arriving(@at + 1) }
    proof if (old self).is_arriving(to) { skipping_changes_no_need(@program, @at + 1, next) }
    @at = next
  }
}

inline fn Run.drop_left_behind(edit self) {
  claim @has_dropped(old self, variable => @liveness.has_left_behind(@at, variable))
  claim @has_only_let_go(old self) and @has_noted_losses(old self)

  liveness = @liveness
  parts = liveness.parts_left_behind_at(@at)
  for done, part in parts {
    invariant @has_dropped(old self, variable => any each in parts[..done] {
      liveness.is_in(each, variable)
    })

    @drop(liveness.variables_in(part))
  }
}

inline fn Run.drop(edit self, variables: [Variable]) {
  claim @has_dropped(old self, variable => any each in variables { each == variable })
  claim @has_only_let_go(old self)
  claim @has_noted_losses(old self)

  for done, variable in variables {
    invariant @has_dropped(old self, other => any each in variables[..done] { each == other })
    invariant @has_noted_losses(old self)

    if @stack.drop(variable) is some(id) { @histories[id].last_held = @now }
  }
}

fn Run.assign(edit self, instruction: Instruction, value: Value) {
  if instruction.target is some(variable) { @stack.assign(variable, value) }
}

fn Run.start_history(edit self, id: ObjectId) -> Value {
  @histories.push(History { last_held: @now })
  :object(id)
}

// Returns the address after the function's first line.
fn Run.call(edit self, id: Size, arguments: [Operand]) -> Address {
  require arguments.size == @program.functions[id].parameter_count
  proved require @program.instructions[@at].operation is :call(_, given) and given == arguments
  claim @has_noted_losses(old self)
  claim if (old self).is_midway() { @has_executed(old self, result) }

  function = @program.functions[id]
  values = arguments.map(argument => @value(argument))

  // After `x = call …`, a `keep x` would keep the call's result, so x gives up its value now.
  program = @program
  @assign(program.instructions[@at], :number(0))
  spec cleared = self
  prove every value in values {
    if kept_by(value) is some(object) { (old self).reads_object(object) }
  }

  @stack.enter(function, @at)
  for index, value in values {
    invariant @has_entered(cleared, function) and @has_noted_losses(old self)
    invariant every variable: Int {
      if @stack.object_in(@stack.top(), variable) is some(object) {
        (old self).reads_object(object)
      }
    }

    @stack.assign(function.first_variable + index, value)
  }

  prove if (old self).is_midway() { @is_arriving(function.entry + 1) }
  function.entry + 1
}

fn Run.read_input(edit self) -> Int {
  number = @input.numbers.get(@numbers_read) else fail @fault("the input has no numbers left")
  @numbers_read += 1
  number
}

fn Run.compute(self, operator: Operator, left: Operand, right: Operand) -> Int {
  (:number(a), :number(b)) =
    (@value(left), @value(right)) else fail @fault("{operator.name} needs two numbers")
  answer = match operator {
    :add => a.checked_add(b)
    :sub => a.checked_sub(b)
    :less => Int(a < b)
    :equal => Int(a == b)
  }

  answer else fail @fault("the answer doesn't fit in 64 bits")
}

fn Run.value(self, operand: Operand) -> Value {
  match operand {
    :number(number) => :number(number)
    :variable(variable) => @stack.read(variable)
  }
}

fn Run.object(self, variable: Variable) -> ObjectId {
  :object(id) = @stack.read(variable) else fail @wrong_kind(variable, "an object")
  id
}

fn Run.wrapper(self, variable: Variable) -> ObjectId {
  if @stack.read(variable) is :object(id) and @objects.all[id].resource is not none { return id }
  fail @wrong_kind(variable, "a wrapper")
}

fn Run.handle(self, variable: Variable) -> Handle {
  @stack.read(variable).as_handle() else fail @wrong_kind(variable, "a handle")
}

fn Run.wrong_kind(self, variable: Variable, expected: Str) -> Fault {
  @fault("{@program.variable_names[variable]} isn't {expected}")
}

fn Run.fault(self, take message: Text) -> Fault {
  Fault { line: @program.line(@at), input_line: @input.line, message }
}
