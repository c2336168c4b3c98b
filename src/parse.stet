// Reads a program, which has one instruction record on each line, and the inputs to run it on.
import ./program {
  Address, Field, Function, FunctionId, Input, Instruction, Operand, Operation, Operator, Positive,
  Program, Variable,
}

// The line is none if the mistake is in the file as a whole.
pub data Mistake { line: Size?, message: Text }

// A line that isn't blank, without its comment.
data Record { line: Size, text: Str, is_marked_safe: Bool }

// What can be known of a function before any instruction is read.
data Outline { entry: Address, end: Address, parameters: List<Str> }

type Parser {
  records: [Record],
  outlines: Map<Str, (FunctionId, Outline)>,
  fields: Map<Text, Field> = Map(),
  variable_names: List<Text> = [],

  // These describe the function that's being read, and the line that it has reached.
  variables: Map<Text, Variable> = Map(),
  labels: Map<Text, Address> = Map(),
  line: Size = 0,
}

const expected_end = "expected `end` before the next function"

pub fn parse_program(source: Str) -> Program {
  records = records_of(source)
  outlines = outline_functions(records)
  (main, main_outline) = outlines.get("main") else fail missing_function(records, "main", none)
  if not main_outline.parameters.is_empty() {
    fail Mistake { line: records[main_outline.entry].line, message: "main can't have parameters" }
  }

  var parser = Parser { records, outlines }
  var instructions = List<Instruction>()
  var functions = List<Function>()
  for _, (_, outline) in outlines {
    functions.push(parser.declare_names(outline))
    instructions.push(Instruction {
      line: records[outline.entry].line,
      target: none,
      operation: :enter,
    })

    for record in records[outline.entry + 1..=outline.end] {
      instructions.push(parser.instruction(record))
    }
  }

  Program {
    instructions,
    functions,
    main,
    variable_names: take parser.variable_names,
    field_count: parser.fields.size,
  }
}

fn records_of(source: Str) -> List<Record> {
  var records = List<Record>()
  for index, line in source.lines() {
    (code, comment) = line.cut('#')
    text = code.trim()
    is_marked_safe = comment is some(remark) and says_safe(remark.trim())
    if not text.is_empty() {
      records.push(Record { line: index + 1, text, is_marked_safe })
    }
  }

  records
}

fn says_safe(comment: Str) -> Bool { comment == "safe" or comment.starts_with("safe:") }

fn outline_functions(records: [Record]) -> Map<Str, (FunctionId, Outline)> {
  var outlines = Map<Str, (FunctionId, Outline)>(), entry = 0
  while entry < records.size {
    line = records[entry].line
    header = records[entry].text.words().list()
    ["func", name, ..] = header else fail Mistake { line, message: "expected `func NAME`" }
    check_name(name, line)
    if outlines.has(name) {
      fail Mistake { line, message: "the function {name} is defined twice" }
    }

    length = records[entry..].find_where(record => record.text == "end")
      else fail Mistake { line, message: "the function {name} has no `end`" }
    outline = Outline { entry, end: entry + length, parameters: copy header[2..] }
    outlines[name] = (outlines.size, outline)
    entry += length + 1
  }

  outlines
}

// A function with no `end` has the next one in its outline. That's reported when the next one's
// first line is read as an instruction, but before then it can look like some other mistake.
fn missing_end(records: [Record]) -> Mistake? {
  for at, record in records {
    if at > 0 and records[at - 1].text != "end" and function_begun_by(record) is not none {
      return Mistake { line: record.line, message: expected_end }
    }
  }

  none
}

// Says why a function has no outline.
fn missing_function(records: [Record], name: Str, line: Size?) -> Mistake {
  is_there = records.any(record => function_begun_by(record) == name)
  if is_there and missing_end(records) is some(mistake) { return mistake }
  Mistake { line, message: "there's no function called {name}" }
}

// `func = …` assigns to a variable.
fn function_begun_by(record: Record) -> Str? {
  if record.text.words().list() is ["func", name, ..] and name != "=" { name } else { none }
}

fn check_name(name: Str, line: Size) {
  if name[0].is_digit() or not name.bytes.all(c => c.is_letter() or c.is_digit() or c == '_') {
    fail Mistake { line, message: "`{name}` isn't a name" }
  }
}

// Finds a function's variables and labels, since an instruction may name one from a later line.
fn Parser.declare_names(edit self, outline: Outline) -> Function {
  first_variable = @variable_names.size
  @variables = Map()
  @labels = Map()
  @line = @records[outline.entry].line
  for name in outline.parameters {
    if @variables.has(name) { fail @mistake("the parameter {name} is listed twice") }
    @declare_variable(name)
  }

  for at in outline.entry + 1..outline.end {
    Record { line, text, .. } = @records[at]

    // Splitting a record into words takes much of the time, and many declare nothing.
    if not text.has('=') and not text.starts_with("label") { continue }
    @line = line
    match text.words().list() {
      [name, "=", ..] => if not @variables.has(name) { @declare_variable(name) }
      ["label", name] => {
        check_name(name, @line)
        if @labels.get(name) is some(earlier) {
          fail missing_end(@records[earlier..at]) else @mistake("the label {name} is defined twice")
        }

        @labels[name] = at
      }
      else => {}
    }
  }

  Function {
    entry: outline.entry,
    parameter_count: outline.parameters.size,
    first_variable,
    variable_count: @variables.size,
  }
}

fn Parser.declare_variable(edit self, name: Str) {
  check_name(name, @line)
  @variables[name] = @variable_names.size
  @variable_names.push(name)
}

fn Parser.instruction(edit self, record: Record) -> Instruction {
  @line = record.line
  words = record.text.words().list()
  is_marked_safe = record.is_marked_safe
  if words is [name, "=", ..] {
    operation = @expression(words[2..])
    return Instruction { line: @line, target: @variable(name), operation, is_marked_safe }
  }

  Instruction { line: record.line, target: none, operation: @statement(words), is_marked_safe }
}

// Reads what follows an `=`.
fn Parser.expression(edit self, words: [Str]) -> Operation {
  match words {
    ["copy", value] => :move(@operand(value))
    ["input"] => :input
    ["new"] => :create
    ["get", object, field] => :get(@variable(object), @field(field))
    ["open", resource] => :open(resource)
    ["handle", wrapper] => :handle(@variable(wrapper))
    ["call", name, ..] => @call(name, words[2..])
    [name, left, right] if Operator.from_name(name) is some(operator) =>
      :compute(operator, @operand(left), @operand(right))
    else => fail @mistake("`{words.join(" ")}` isn't an instruction that gives a value")
  }
}

fn Parser.statement(edit self, words: [Str]) -> Operation {
  match words {
    ["label", _] => :label
    ["jump", label] => :jump(@label(label))
    ["if", condition, label] => :branch(@operand(condition), @label(label))
    ["call", name, ..] => @call(name, words[2..])
    ["return"] | ["end"] => :leave(:number(0))
    ["return", value] => :leave(@operand(value))
    ["set", object, field, value] => :set(@variable(object), @field(field), @operand(value))
    ["use", handle] => :use(@variable(handle))
    ["close", wrapper] => :close(@variable(wrapper))
    ["keep", name] => :keep(@variable(name))
    ["pin", name] => :pin(@variable(name))
    ["tie", name] => :tie(@variable(name))
    ["func", ..] => fail @mistake(expected_end)
    else => fail @mistake("`{words.join(" ")}` isn't an instruction")
  }
}

fn Parser.call(self, name: Str, arguments: [Str]) -> Operation {
  (function, outline) = @outlines.get(name) else fail missing_function(@records, name, @line)
  expected = outline.parameters.size
  if arguments.size != expected {
    fail @mistake("{name} takes {expected.with_noun("argument", "arguments")}")
  }

  :call(function, arguments.map(word => @operand(word)))
}

fn Parser.operand(self, word: Str) -> Operand {
  if not word[0].is_digit() and word[0] != '-' { return :variable(@variable(word)) }
  :number(parse_number(word, @line))
}

fn Parser.variable(self, name: Str) -> Variable {
  if @variables.get(name) is some(variable) { return variable }
  check_name(name, @line)
  fail @mistake("nothing in this function assigns to {name}")
}

fn Parser.label(self, name: Str) -> Address {
  @labels.get(name) else fail @mistake("this function has no label called {name}")
}

fn Parser.field(edit self, name: Str) -> Field {
  check_name(name, @line)
  next = @fields.size
  @fields.get_or_insert(name, next)
}

fn Parser.mistake(self, take message: Text) -> Mistake { Mistake { line: @line, message } }

// Reads one input from each line that isn't blank.
pub fn parse_inputs(source: Str, max_steps: Positive) -> List<Input> {
  inputs = records_of(source).map(record => Input {
    line: record.line,
    numbers: record.text.words().map(word => parse_number(word, record.line)),
    max_steps,
  })

  if inputs.is_empty() { fail Mistake { line: none, message: "there are no inputs" } }
  inputs
}

fn parse_number(word: Str, line: Size) -> Int {
  word.to_int() else fail Mistake { line, message: "`{word}` isn't a 64-bit whole number" }
}
