// A program to be examined, with each name replaced by a number.
import ./need { is_read }

// A position in Program.instructions.
pub type Address = Size

// A position in Program.variable_names. No two functions share one.
pub type Variable = Size

// A position in Program.functions.
pub type FunctionId = Size

// A field has the same number in every object.
pub type Field = Size

pub type Operand = number(Int) | variable(Variable)
pub type Operator = add | sub | less | equal

pub type Operation =
  | enter  // This is a function's first line.
  | label
  | jump(to: Address)
  | branch(condition: Operand, to: Address)
  | call(function: FunctionId, arguments: List<Operand>)
  | leave(Operand)
  | move(Operand)
  | input
  | compute(Operator, Operand, Operand)
  | create
  | get(object: Variable, field: Field)
  | set(object: Variable, field: Field, value: Operand)
  | open(resource: Text)
  | handle(wrapper: Variable)
  | use(handle: Variable)
  | close(wrapper: Variable)
  | keep(Variable)
  | pin(Variable)
  | tie(Variable)

pub data Instruction {
  line: Size,
  target: Variable?,
  operation: Operation,
  is_marked_safe: Bool = false,  // Its comment says so. No run looks at this.
} where target is none or operation.gives_value()

// Its variables are numbered in a row, and begin with its parameters.
pub data Function {
  entry: Address,
  parameter_count: Size,
  first_variable: Variable,
  variable_count: Size,
}

// Each function ends with a `leave`, and jumps only within itself.
pub data Program {
  instructions: List<Instruction>,
  functions: List<Function>,
  main: FunctionId,
  variable_names: List<Text>,
  field_count: Size,
}
  where every function in functions {
    instructions.get(function.entry)?.operation is some(:enter)
      and function.first_variable + function.parameter_count <= variable_names.size
  },
    every instruction in instructions { (instruction.target else -1) < variable_names.size }

pub type Positive = Int where it >= 1

pub const default_max_steps = 10_000_000

// What one run is given: the numbers that it reads, and how many steps it may take. An input is
// known by its line in the file of inputs.
pub data Input { line: Size, numbers: List<Int>, max_steps: Positive = default_max_steps }

pub fn Operation.gives_value(self) -> Bool {
  self is :call(_, _)
    | :move(_)
    | :input
    | :compute(_, _, _)
    | :create
    | :get(_, _)
    | :open(_)
    | :handle(_)
}

pub fn Program.line(self, at: Address) -> Size { @instructions[at].line }

pub fn Program.is_marked_safe(self, at: Address) -> Bool { @instructions[at].is_marked_safe }

// Returns the instruction that a run stops at, once it has passed those that aren't steps.
pub fn Program.first_step_from(self, start: Address) -> Address {
  var at = start
  while @instructions[at].operation is :label | :keep(_) | :pin(_) | :tie(_) { at += 1 }
  at
}

pub fn Program.function_of(self, at: Address) -> FunctionId {
  @functions.partition_point(function => function.entry <= at) - 1
}

// Adds a pair for each variable that the instruction reads.
pub fn Program.list_reads(self, at: Address, edit reads: List<(Variable, Address)>) {
  claim every pair: (Variable, Address) {
    reads.has(pair) == ((old reads).has(pair) or (pair.1 == at and is_read(self, pair.0, at)))
  }

  match @instructions[at].operation {
    :enter | :label | :jump(_) | :input | :create | :open(_) => {}
    :branch(value, _) | :leave(value) | :move(value) => value.list_read(at, edit reads)
    :call(_, arguments) => for argument in arguments { argument.list_read(at, edit reads) }
    :compute(_, left, right) => {
      left.list_read(at, edit reads)
      right.list_read(at, edit reads)
    }
    :set(object, _, value) => {
      reads.push((object, at))
      value.list_read(at, edit reads)
    }
    :get(variable, _) | :handle(variable) | :use(variable) | :close(variable) =>
      reads.push((variable, at))
    :keep(variable) | :pin(variable) | :tie(variable) => reads.push((variable, at))
  }
}

fn Operand.list_read(self, at: Address, edit reads: List<(Variable, Address)>) {
  if self is :variable(variable) { reads.push((variable, at)) }
}

// Visits the instructions of the same function that may run straight after this one.
pub fn Program.each_successor(self, at: Address, visit: fn(Address)) {
  match @instructions[at].operation {
    :leave(_) => {}
    :jump(to) => visit(to)
    :branch(_, to) => {
      visit(at + 1)
      visit(to)
    }
    else => visit(at + 1)
  }
}
