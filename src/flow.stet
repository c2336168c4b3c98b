// Says roughly where a value can travel in the whole program. It ignores the order of instructions,
// and doesn't tell one object's fields from another's, so it may see a route where there's none.
import graph { Graph }
import ./program { Field, FunctionId, Operand, Program, Variable }

// The graph's nodes are the variables, then the fields, and then the functions' results.
pub type Flow {
  first_field: Size,
  first_result: Size,
  reaches_use: List<Bool>,
  escapes_to_use: List<Bool>,
}

pub fn Flow.new(program: Program) -> Flow {
  first_field = program.variable_names.size
  first_result = first_field + program.field_count
  node_count = first_result + program.functions.size
  var edges = List<(Int, Int)>(), is_used = List.filled(node_count, false)
  for at, instruction in program.instructions {
    target = instruction.target
    match instruction.operation {
      :use(handle) => is_used[handle] = true
      :move(value) => connect(edit edges, variable_of(value), target)
      :get(_, field) => connect(edit edges, first_field + field, target)
      :set(_, field, value) => connect(edit edges, variable_of(value), first_field + field)
      :leave(value) =>
        connect(edit edges, variable_of(value), first_result + program.function_of(at))
      :call(function, arguments) => {
        first_parameter = program.functions[function].first_variable
        for i, value in arguments { connect(edit edges, variable_of(value), first_parameter + i) }
        connect(edit edges, first_result + function, target)
      }
      else => {}
    }
  }

  routes = Graph.from_edges(node_count, edges) else panic("a program has under 2^30 operands")
  reaches_use = routes.ancestors(is_used)
  is_way_out = List.filled_by(node_count, node => node >= first_field and reaches_use[node])
  Flow { first_field, first_result, reaches_use, escapes_to_use: routes.ancestors(is_way_out) }
}

fn variable_of(operand: Operand) -> Variable? {
  if operand is :variable(variable) { variable } else { none }
}

fn connect(edit edges: List<(Int, Int)>, from: Size?, to: Size?) {
  if from is some(source) and to is some(destination) { edges.push((source, destination)) }
}

pub fn Flow.may_use_parameter(self, parameter: Variable) -> Bool { @reaches_use[parameter] }

// Says if an argument may be stored or returned, and so be used after its call has ended.
pub fn Flow.may_use_parameter_later(self, parameter: Variable) -> Bool {
  @escapes_to_use[parameter]
}

pub fn Flow.may_use_field(self, field: Field) -> Bool { @reaches_use[@first_field + field] }

pub fn Flow.may_use_result(self, function: FunctionId) -> Bool {
  @reaches_use[@first_result + function]
}
