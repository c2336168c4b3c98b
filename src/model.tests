// A slow and obvious interpreter, for tests to compare with. It works on a program's text, and
// shares no code with the real one.

type Thing = number(Int) | object(Int) | handle(wrapper: Int, line: Int, is_tied: Bool)

// In a caller, `at` is the call that it's waiting for.
data Activation { at: Int, variables: Map<Text, Thing> = Map() }

// A use of a resource that the collection at `collected` closed.
pub data Use { step: Int, line: Int, taken_on: Int, opened_on: Int, collected: Int }

// The program's own mistake.
pub data Stop { line: Int, message: Text }

// For each object that a collection found dead, `deaths` has the step of the first that did.
pub data Outcome { steps: Int, uses: List<Use>, deaths: Map<Int, Int> }

// What a collection just before a step leaves open, in the order that it was opened.
pub data Held { step: Int, line: Int, opened_on: List<Int> }

// A variable, and the line that its call has reached.
pub data Holder { name: Text, line: Int }

type Model {
  code: List<List<Text>>,
  calls: List<Activation> = [],
  objects: List<Map<Text, Thing>> = [],
  pinned: List<Thing> = [],
  marked: Set<Int> = Set(),
  opened_on: Map<Int, Int> = Map(),
  deaths: Map<Int, Int> = Map(),
  closed: Set<Int> = Set(),  // The program closed these itself.
  unread: Deque<Int> = Deque(),
  step: Int = 0,
  uses: List<Use> = [],
}

// Returns the line of each use of a closed resource, with the line that took the handle.
pub fn failures(source: Str, numbers: [Int], collects_at: fn(Int) -> Bool) -> Set<(Int, Int)> {
  Set.of(run(source, numbers, collects_at).uses.map(use => (use.line, use.taken_on)))
}

fn start(source: Str, numbers: [Int]) -> Model {
  var model = Model { code: source.lines().map(line => words_of(line)) }
  for number in numbers { model.unread.push_back(number) }
  model.calls.push(Activation { at: model.find("func", "main") })
  model
}

pub fn run(
  source: Str,
  numbers: [Int],
  collects_at: fn(Int) -> Bool,
  max_steps: Int = 10_000_000,
) -> Outcome {
  var model = start(source, numbers)
  while model.calls.last() is some(top) {
    if is_step(model.code[top.at]) {
      model.step += 1
      if model.step > max_steps { fail model.stop("the run goes past step {max_steps}") }
      if collects_at(model.step) { model.collect() }
    }

    model.execute()
  }

  Outcome { steps: model.step, uses: model.uses, deaths: model.deaths }
}

// For each object, returns the last line that began with it reachable, or else the one that made
// it.
pub fn last_lines(source: Str, numbers: [Int]) -> List<Int> {
  var model = start(source, numbers), lines = List<Int>()
  while model.calls.last() is some(top) {
    line = top.at + 1
    for id in model.reachable() { lines[id] = line }
    model.execute()
    lines.grow_to(model.objects.size, line)
  }

  lines
}

// Collects before every step, and returns the first at which the most are left open, if any are.
pub fn most_held(source: Str, numbers: [Int]) -> Held? {
  var model = start(source, numbers), most: Held? = none
  while model.calls.last() is some(top) {
    line = top.at + 1
    if is_step(model.code[top.at]) {
      model.step += 1
      model.collect()
      open =
        model.opened_on.filter((id, _) => not model.closed.has(id) and not model.deaths.has(id))
      if open.size > (most?.opened_on.size else 0) {
        most = Held { step: model.step, line, opened_on: open.values() }
      }
    }

    model.execute()
  }

  most
}

// For each step that's a `use`, returns the variables of the calls in progress that hold the
// wrapper itself or a tied handle to it. One that's waiting for a call's result holds nothing.
pub fn holders(source: Str, numbers: [Int]) -> Map<Int, List<Holder>> {
  var model = start(source, numbers), found = Map<Int, List<Holder>>()
  while model.calls.last() is some(top) {
    words = model.code[top.at]
    model.step += Int(is_step(words))
    if words is ["use", word] and model.value(word) is :handle(wrapper, _, _) {
      found[model.step] = model.holders_of(wrapper)
    }

    model.execute()
  }

  found
}

fn Model.holders_of(self, wrapper: Int) -> List<Holder> {
  var found = List<Holder>()
  for call in @calls {
    for name, thing in call.variables {
      :object(id) | :handle(id, _, true) = thing else continue
      if id == wrapper and target_of(@code[call.at]) != name {
        found.push(Holder { name, line: call.at + 1 })
      }
    }
  }

  found
}

fn is_step(words: [Text]) -> Bool {
  words[0] is not "func" | "label" | "keep" | "pin" | "tie" | "blank"
}

fn words_of(line: Str) -> List<Text> {
  words = line.cut('#').0.words().map(word => "{word}")
  if words.is_empty() { ["blank"] } else { words }
}

// The samples never use a label's name in two functions.
fn Model.find(self, kind: Str, name: Str) -> Int {
  @code.find_where(words => words[0] == kind and words[1] == name) else panic("no {kind} {name}")
}

fn target_of(words: [Text]) -> Text? {
  if words.get(1) == "=" { words[0] } else { none }
}

fn operation_of(words: [Text]) -> [Text] {
  if words.get(1) == "=" { words[2..] } else { words }
}

// Searches for a path to a read. No field, label or function in the samples has a variable's name.
fn Model.is_needed(self, name: Str, from: Int) -> Bool {
  var pending: List<Int> = [from], seen = Set<Int>()
  while pending.pop() is some(at) {
    if not seen.add(at) { continue }
    if @reads(at, name) { return true }
    if not @writes(at, name) { pending.append(@successors(at)) }
  }

  false
}

fn Model.reads(self, at: Int, name: Str) -> Bool {
  words = operation_of(@code[at])
  words[0] is not "func" | "open" and words[1..].any(word => word == name)
}

fn Model.writes(self, at: Int, name: Str) -> Bool {
  words = @code[at]
  if words[0] == "func" { words[2..].any(word => word == name) } else { target_of(words) == name }
}

fn Model.successors(self, at: Int) -> List<Int> {
  words = operation_of(@code[at])
  var found = List<Int>()
  if words[0] is "jump" | "if" { found.push(@find("label", words[words.size - 1])) }
  if words[0] is not "jump" | "return" | "end" {
    found.push(at + 1 + (@code[at + 1..].find_where(next => next[0] != "blank") else 0))
  }

  found
}

// Returns the lines that `needs` should print about a variable's name.
pub fn needs(source: Str, name: Str) -> Set<Text> {
  model = Model { code: source.lines().map(line => words_of(line)) }
  is_live = List.filled_by(model.code.size, at => model.is_needed(name, at))
  var lines = Set<Text>()
  for at, words in model.code {
    if words[0] == "blank" { continue }
    is_written = model.writes(at, name)
    survives = not is_written and model.successors(at).any(next => is_live[next])
    if model.reads(at, name) and not survives { lines.add("line {at + 1}: last needs {name}") }
    for next in model.successors(at) {
      if (survives or is_written) and not is_live[next] {
        lines.add("line {next + 1}: no longer needs {name}")
      }
    }
  }

  lines
}

fn Model.reachable(self) -> Set<Int> {
  var pending = copy @pinned, reached = Set<Int>()
  for depth, call in @calls {
    is_waiting = depth < @calls.size - 1
    for name, thing in call.variables {
      if thing is :number(_) | :handle(_, _, false) { continue }
      if is_waiting and target_of(@code[call.at]) == name { continue }
      if @is_needed(name, call.at + Int(is_waiting)) { pending.push(thing) }
    }
  }

  while pending.pop() is some(thing) {
    if thing is :handle(wrapper, _, true) { pending.push(:object(wrapper)) }
    if thing is :object(id) and reached.add(id) { pending.append(@objects[id].values()) }
  }

  reached
}

fn Model.collect(edit self) {
  reached = @reachable()
  for id in 0..@objects.size {
    if not reached.has(id) and not @deaths.has(id) { @deaths[id] = @step }
  }
}

fn Model.value(self, word: Str) -> Thing {
  if word.to_int() is some(number) { return :number(number) }
  @calls[@calls.size - 1].variables.get(word) else :number(0)
}

fn Model.stop(self, message: Str) -> Stop { Stop { line: @calls[@calls.size - 1].at + 1, message } }

fn Model.compute(self, words: [Text]) -> Int {
  (:number(a), :number(b)) =
    (@value(words[1]), @value(words[2])) else fail @stop("{words[0]} needs two numbers")
  exact: i128 = match words[0] {
    "add" => i128(a) + b
    "sub" => i128(a) - b
    "less" => Int(a < b)
    else => Int(a == b)
  }

  Int.of(exact) else fail @stop("the answer doesn't fit in 64 bits")
}

fn Model.wrapper(self, word: Str) -> Int {
  if @value(word) is :object(id) and @opened_on.has(id) { return id }
  fail @stop("{word} isn't a wrapper")
}

fn Model.use(edit self, word: Str, line: Int) {
  :handle(wrapper, taken_on, _) = @value(word) else fail @stop("{word} isn't a handle")
  if @closed.has(wrapper) { fail @stop("the program has already closed this resource") }
  if @deaths.get(wrapper) is some(collected) {
    @uses.push(Use { step: @step, line, taken_on, opened_on: @opened_on[wrapper], collected })
  }
}

fn Model.object(self, word: Str) -> Int {
  :object(id) = @value(word) else fail @stop("{word} isn't an object")
  id
}

fn Model.execute(edit self) {
  at = @calls[@calls.size - 1].at
  words = copy operation_of(@code[at])
  var answer = Thing.number(0)
  match words[0] {
    "copy" => answer = @value(words[1])
    "input" =>
      answer = :number(@unread.pop_front() else fail @stop("the input has no numbers left"))
    "add" | "sub" | "less" | "equal" => answer = :number(@compute(words))
    "new" | "open" => {
      answer = :object(@objects.size)
      if words[0] == "open" { @opened_on[@objects.size] = at + 1 }
      @objects.push(Map())
    }
    "get" => answer = @objects[@object(words[1])].get(words[2]) else :number(0)
    "set" => @objects[@object(words[1])][words[2]] = @value(words[3])
    "handle" => answer = :handle(@wrapper(words[1]), at + 1, @marked.has(@wrapper(words[1])))
    "use" => @use(words[1], at + 1)
    "close" => @closed.add(@wrapper(words[1]))
    "pin" => @pinned.push(@value(words[1]))
    "tie" => if @value(words[1]) is :object(id) and @opened_on.has(id) { @marked.add(id) }
    "jump" | "if" => if words[0] == "jump" or @value(words[1]) != :number(0) {
      @calls[@calls.size - 1].at = @find("label", words[words.size - 1])
    }
    "call" => {
      var callee = Activation { at: @find("func", words[1]) }
      for i in 2..words.size { callee.variables[@code[callee.at][i]] = @value(words[i]) }
      @calls.push(callee)
      return
    }
    "return" | "end" => {
      if words.size > 1 { answer = @value(words[1]) }
      @calls.pop()
      if @calls.is_empty() { return }
    }
    "func" | "label" | "keep" | "blank" => {}
    else => panic("the model has no {words[0]}")
  }

  edit top = @calls[@calls.size - 1]
  if target_of(@code[top.at]) is some(target) { top.variables[target] = answer }
  top.at += 1
}
