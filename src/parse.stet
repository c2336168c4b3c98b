// Reads a program, which has one instruction record on each line, and the inputs to run it on.
import ./program {
  Address, Field, Function, FunctionId, Input, Instruction, Operand, Operation, Operator, Positive,
  Program, Variable,
}

// The line is none if the mistake is in the file as a whole.
pub data Mistake { line: Size?, message: Text }

// A line that isn't blank, without its comment.
data Record { line: Size, text: Str, is_marked_safe: Bool = false }

// A function's first line.
data Header { line: Size, name: Str, parameters: List<Str> }

// A function that has lost its `end` *swallows* the next one. The parser doesn't look for that, so
// that any earlier mistake is told first. It stops at one of these symptoms, and then `diagnose`
// says whether a missing `end` is the cause.
type Symptom =
  | no_end_follows(function: Text, line: Size)
  | unknown_function(name: Text, line: Size?)
  | repeated_label(name: Text, first: Address, second: Address)
  | unknown_instruction(text: Text, line: Size)

// What can be known of a function before any instruction is read.
data Outline { entry: Address, end: Address, parameters: List<Str> }

type Parser {
  records: [Record],
  outlines: Map<Str, (FunctionId, Outline)>,
  fields: Map<Text, Field> = Map(),
  variable_names: List<Text> = [],

  // These describe the function that's being read, and the line that it has reached.
  variables: Map<Text, Variable> = Map(),
  labels: Map<Text, Address> = Map(),
  line: Size = 0,
}

pub fn parse_program(source: Str) -> Program {
  records = records_of(source)
  read_program(records) catch Symptom(symptom) { fail diagnose(symptom, records) }
}

fn read_program(records: [Record]) -> Program {
  outlines = outline_functions(records)
  (main, main_outline) = outlines.get("main") else fail Symptom.unknown_function("main", none)
  if not main_outline.parameters.is_empty() {
    fail Mistake { line: records[main_outline.entry].line, message: "main can't have parameters" }
  }

  var parser = Parser { records, outlines }
  var instructions = List<Instruction>()
  var functions = List<Function>()
  for _, (_, outline) in outlines {
    functions.push(parser.declare_names(outline))
    instructions.push(Instruction {
      line: records[outline.entry].line,
      target: none,
      operation: :enter,
    })

    for record in records[outline.entry + 1..=outline.end] {
      instructions.push(parser.instruction(record))
    }
  }

  Program {
    instructions,
    functions,
    main,
    variable_names: take parser.variable_names,
    field_count: parser.fields.size,
  }
}

fn records_of(source: Str) -> List<Record> {
  var records = List<Record>()
  for index, line in source.lines() {
    (code, comment) = line.cut('#')
    text = code.trim()
    is_marked_safe = comment is some(remark) and says_safe(remark.trim())
    if not text.is_empty() {
      records.push(Record { line: index + 1, text, is_marked_safe })
    }
  }

  records
}

fn says_safe(comment: Str) -> Bool { comment == "safe" or comment.starts_with("safe:") }

fn outline_functions(records: [Record]) -> Map<Str, (FunctionId, Outline)> {
  var outlines = Map<Str, (FunctionId, Outline)>(), entry = 0
  while entry < records.size {
    line = records[entry].line
    header = header_in(records[entry]) else fail Mistake { line, message: "expected `func NAME`" }
    name = header.name
    check_name(name, line)
    if outlines.has(name) {
      fail Mistake { line, message: "the function {name} is defined twice" }
    }

    length = records[entry..].find_where(record => record.text == "end")
      else fail Symptom.no_end_follows(name, line)
    outline = Outline { entry, end: entry + length, parameters: header.parameters }
    outlines[name] = (outlines.size, outline)
    entry += length + 1
  }

  outlines
}

fn header_in(record: Record) -> Header? {
  words = record.text.words().list()
  ["func", name, ..] = words else return none
  Header { line: record.line, name, parameters: copy words[2..] }
}

// Blames a missing `end` if the symptom comes from a header that a function has swallowed.
// Otherwise the mistake is just what it seems.
fn diagnose(symptom: Symptom, records: [Record]) -> Mistake {
  match symptom {
    :no_end_follows(name, line) => Mistake { line, message: "the function {name} has no `end`" }
    :unknown_function(name, line) => {
      swallowed = swallowed_headers(records)
      if swallowed.any(each => each.name == name) { return missing_end(swallowed[0].line) }
      Mistake { line, message: "there's no function called {name}" }
    }
    :repeated_label(name, first, second) => {
      if swallowed_headers(records[first..second]) is [header, ..] {
        return missing_end(header.line)
      }

      Mistake { line: records[second].line, message: "the label {name} is defined twice" }
    }
    :unknown_instruction(text, line) => {
      // Here even a `func` that lacks its name is taken for the next function.
      if header_in(Record { line, text }) is not none or text == "func" { return missing_end(line) }
      Mistake { line, message: "`{text}` isn't an instruction" }
    }
  }
}

// Returns the headers that don't come first or follow an `end`. Inside a function, `func = …` isn't
// one, since it assigns to a variable.
fn swallowed_headers(records: [Record]) -> List<Header> {
  var swallowed = List<Header>()
  for at in 1..records.size {
    header = header_in(records[at]) else continue
    if records[at - 1].text != "end" and header.name != "=" { swallowed.push(header) }
  }

  swallowed
}

fn missing_end(line: Size) -> Mistake {
  Mistake { line, message: "expected `end` before the next function" }
}

fn check_name(name: Str, line: Size) {
  if name[0].is_digit() or not name.bytes.all(c => c.is_letter() or c.is_digit() or c == '_') {
    fail Mistake { line, message: "`{name}` isn't a name" }
  }
}

// Finds a function's variables and labels, since an instruction may name one from a later line.
fn Parser.declare_names(edit self, outline: Outline) -> Function {
  first_variable = @variable_names.size
  @variables = Map()
  @labels = Map()
  @line = @records[outline.entry].line
  for name in outline.parameters {
    if @variables.has(name) { fail @mistake("the parameter {name} is listed twice") }
    @declare_variable(name)
  }

  for at in outline.entry + 1..outline.end {
    Record { line, text, .. } = @records[at]

    // Splitting a record into words takes much of the time, and many declare nothing.
    if not text.has('=') and not text.starts_with("label") { continue }
    @line = line
    match text.words().list() {
      [name, "=", ..] => if not @variables.has(name) { @declare_variable(name) }
      ["label", name] => {
        check_name(name, @line)
        if @labels.get(name) is some(earlier) { fail Symptom.repeated_label(name, earlier, at) }
        @labels[name] = at
      }
      else => {}
    }
  }

  Function {
    entry: outline.entry,
    parameter_count: outline.parameters.size,
    first_variable,
    variable_count: @variables.size,
  }
}

fn Parser.declare_variable(edit self, name: Str) {
  check_name(name, @line)
  @variables[name] = @variable_names.size
  @variable_names.push(name)
}

fn Parser.instruction(edit self, record: Record) -> Instruction {
  @line = record.line
  words = record.text.words().list()
  is_marked_safe = record.is_marked_safe
  if words is [name, "=", ..] {
    operation = @expression(words[2..])
    return Instruction { line: @line, target: @variable(name), operation, is_marked_safe }
  }

  Instruction { line: record.line, target: none, operation: @statement(words), is_marked_safe }
}

// Reads what follows an `=`.
fn Parser.expression(edit self, words: [Str]) -> Operation {
  match words {
    ["copy", value] => :move(@operand(value))
    ["input"] => :input
    ["new"] => :create
    ["get", object, field] => :get(@variable(object), @field(field))
    ["open", resource] => :open(resource)
    ["handle", wrapper] => :handle(@variable(wrapper))
    ["call", name, ..] => @call(name, words[2..])
    [name, left, right] if Operator.from_name(name) is some(operator) =>
      :compute(operator, @operand(left), @operand(right))
    else => fail @mistake("`{words.join(" ")}` isn't an instruction that gives a value")
  }
}

fn Parser.statement(edit self, words: [Str]) -> Operation {
  match words {
    ["label", _] => :label
    ["jump", label] => :jump(@label(label))
    ["if", condition, label] => :branch(@operand(condition), @label(label))
    ["call", name, ..] => @call(name, words[2..])
    ["return"] | ["end"] => :leave(:number(0))
    ["return", value] => :leave(@operand(value))
    ["set", object, field, value] => :set(@variable(object), @field(field), @operand(value))
    ["use", handle] => :use(@variable(handle))
    ["close", wrapper] => :close(@variable(wrapper))
    ["keep", name] => :keep(@variable(name))
    ["pin", name] => :pin(@variable(name))
    ["tie", name] => :tie(@variable(name))
    else => fail Symptom.unknown_instruction(words.join(" "), @line)
  }
}

fn Parser.call(self, name: Str, arguments: [Str]) -> Operation {
  (function, outline) = @outlines.get(name) else fail Symptom.unknown_function(name, @line)
  expected = outline.parameters.size
  if arguments.size != expected {
    fail @mistake("{name} takes {expected.with_noun("argument", "arguments")}")
  }

  :call(function, arguments.map(word => @operand(word)))
}

fn Parser.operand(self, word: Str) -> Operand {
  if not word[0].is_digit() and word[0] != '-' { return :variable(@variable(word)) }
  :number(parse_number(word, @line))
}

fn Parser.variable(self, name: Str) -> Variable {
  if @variables.get(name) is some(variable) { return variable }
  check_name(name, @line)
  fail @mistake("nothing in this function assigns to {name}")
}

fn Parser.label(self, name: Str) -> Address {
  @labels.get(name) else fail @mistake("this function has no label called {name}")
}

fn Parser.field(edit self, name: Str) -> Field {
  check_name(name, @line)
  next = @fields.size
  @fields.get_or_insert(name, next)
}

fn Parser.mistake(self, take message: Text) -> Mistake { Mistake { line: @line, message } }

// Reads one input from each line that isn't blank.
pub fn parse_inputs(source: Str, max_steps: Positive) -> List<Input> {
  inputs = records_of(source).map(record => Input {
    line: record.line,
    numbers: record.text.words().map(word => parse_number(word, record.line)),
    max_steps,
  })

  if inputs.is_empty() { fail Mistake { line: none, message: "there are no inputs" } }
  inputs
}

fn parse_number(word: Str, line: Size) -> Int {
  word.to_int() else fail Mistake { line, message: "`{word}` isn't a 64-bit whole number" }
}
