// A program to be examined, with each name replaced by a number.

// A position in Program.instructions.
pub type Address = Size

// A position in Program.variable_names. No two functions share one.
pub type Variable = Size

// A position in Program.functions.
pub type FunctionId = Size

// A field has the same number in every object.
pub type Field = Size

pub type Operand = number(Int) | variable(Variable)
pub type Operator = add | sub | less | equal

pub type Operation =
  | enter  // This is a function's first line.
  | label
  | jump(to: Address)
  | branch(condition: Operand, to: Address)
  | call(function: FunctionId, arguments: List<Operand>)
  | leave(Operand)
  | move(Operand)
  | input
  | compute(Operator, Operand, Operand)
  | create
  | get(object: Variable, field: Field)
  | set(object: Variable, field: Field, value: Operand)
  | open(resource: Text)
  | handle(wrapper: Variable)
  | use(handle: Variable)
  | close(wrapper: Variable)
  | keep(Variable)
  | pin(Variable)

pub data Instruction { line: Size, target: Variable?, operation: Operation }

// Its variables are numbered in a row, and begin with its parameters.
pub data Function {
  entry: Address,
  parameter_count: Size,
  first_variable: Variable,
  variable_count: Size,
}

// Each function ends with a `leave`, and jumps only within itself.
pub data Program {
  instructions: List<Instruction>,
  functions: List<Function>,
  main: FunctionId,
  variable_names: List<Text>,
  field_count: Size,
}
