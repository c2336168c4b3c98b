// Makes random programs that always finish.
//
// A variable's first letter says what it holds: w for a wrapper, h for a handle, and o for an
// object. An object has a field for each of those kinds, a wrapper may have, and a function returns
// one of them.
import random
import ./sources { main_with }

const kinds: List<Text> = ["w", "h", "o"]
const function_count = 4
const labels_per_function = 2

pub data Sample { source: Text, inputs: List<List<Int>> }

type Writer { rng: random.Rng, is_careless: Bool, lines: List<Text> = [], skips: Int = 0 }

// Its runs have no fault.
pub fn sample(seed: Int) -> Sample { write(Writer { rng: random.new(seed), is_careless: false }) }

// It has some records that may be faults, and its second input may run out.
pub fn careless_sample(seed: Int) -> Sample {
  var made = write(Writer { rng: random.new(seed), is_careless: true })
  if seed % 4 == 0 { made.inputs[1].truncate(seed % 11) }
  made
}

// Marks a quarter, a half or three quarters of the lines as safe, in place of any comment.
pub fn with_marks(source: Str, seed: Int) -> Text {
  var rng = random.new(seed), marked = ""
  for line in source.lines() {
    marked.add(if rng.below(4) <= seed % 3 { "{line.cut('#').0} # safe\n" } else { "{line}\n" })
  }

  marked
}

// It links some objects at random, and then lets go of them in a random order. That's mostly by
// keeps and ties, so that many end between the same two steps.
pub fn tangle(seed: Int) -> Text {
  var rng = random.new(seed), records = List<Text>()
  count = 2 + rng.below(5)
  for i in 0..count { records.push("o{i} = new") }
  for _ in 0..rng.below(2 * count) {
    records.push("set o{rng.below(count)} x{rng.below(2)} o{rng.below(count)}")
  }

  for i in 0..rng.below(8) {
    object = "o{rng.below(count)}"
    records.push(match rng.below(10) {
      0 => "set {object} x{rng.below(2)} 0"
      1 => "call hold {object} o{rng.below(count)}"
      2 => "jump b{i};label a{i};keep {object};jump c{i};label b{i};if o0 a{i};label c{i}"
      3 => "tie {object}"
      else => "keep {object}"
    })
  }

  main_with("{records.join(";")};end;func hold a b;keep a;keep b")
}

// It links the wrapper o0, other wrappers and tied handles at random. Then it takes some of them
// out of their variables, and uses an untied handle to o0 after each.
pub fn dwindling(seed: Int) -> Sample {
  var rng = random.new(seed), records: List<Text> = ["o0 = open a;h = handle o0"]
  count = 2 + rng.below(4)
  var names = List.filled_by(count, i => "o{i}")
  for i in 1..count { records.push("o{i} = open b") }
  for i in 0..count {
    if rng.below(2) == 0 {
      records.push("tie o{i};t{i} = handle o{i}")
      names.push("t{i}")
    }
  }

  for _ in 0..2 * count {
    records.push("set o{rng.below(count)} x{rng.below(3)} {names[rng.below(names.size)]}")
  }

  rng.shuffle(edit names)
  for name in names[rng.below(names.size)..] {
    records.push(if rng.below(2) == 0 { "{name} = copy 0;use h" } else { "{name} = call raw h" })
  }

  Sample { source: main_with("{records.join(";")};end;func raw h;use h"), inputs: [[]] }
}

fn write(take writer: Writer) -> Sample {
  writer.helpers()
  for function in 0..function_count { writer.function(function) }

  // Only a 1 can send a run backward or deeper, so the zeros bring it to an end.
  inputs =
    List.filled_by(2, _ => List.filled_by(12, _ => writer.rng.below(2)) + List.filled(999, 0))
  ending = if writer.rng.below(4) == 0 { "\r\n" } else { "\n" }
  Sample { source: writer.lines.join(ending) + ending, inputs }
}

// Some records get an indent, a comment, or a line before them that isn't a record.
fn Writer.add(edit self, records: Str) {
  for record in records.split(';') {
    match @rng.below(20) {
      0 => @lines.extend(["", "{record}"])
      1 => @lines.extend(["  # keep w0", "{record}"])
      2 => @lines.push("{record}# use h0")
      3 => @lines.push("\t {record.replace(" ", "  ")} ")
      else => @lines.push(record)
    }
  }
}

// Liveness is solved 64 variables at a time, so `unused` moves that boundary into any function.
// The call of `bare` has no variables, and is between two that have.
fn Writer.helpers(edit self) {
  @add("func unused {List.filled_by(20 + @rng.below(45), i => "p{i}").join(" ")};end")
  @add("func bare;call local;return;end")
  @add(
    "func local;w0 = open d;h0 = handle w0;call raw h0;{@rng.choice(["keep", "close"]) else ""} w0;end"
  )
  @add("func raw h0;use h0;end")
}

fn Writer.any(edit self, kind: Str) -> Text { "{kind}{@rng.below(2)}" }

fn Writer.function(edit self, function: Int) {
  @add(
    if function == 0 {
      "func main;w0 = open a;h0 = handle w0;o0 = new;set o0 w w0;set o0 h h0;set o0 o o0"
    } else {
      "func f{function} w0 h0 o0"
    }
  )

  @add("w1 = copy w0;h1 = copy h0;o1 = copy o0")
  for label in 0..labels_per_function {
    for _ in 0..@rng.below(10) { @statement(function) }
    @add("label l{function}_{label}")
  }

  for _ in 0..@rng.below(10) { @statement(function) }
  @add("return {@any(kinds[function % 3])};end")
}

fn Writer.statement(edit self, function: Int) {
  if @is_careless and @rng.below(25) == 0 { @risky_record() }
  kind = kinds[@rng.below(3)]
  label = "l{function}_{@rng.below(labels_per_function)}"
  match @rng.below(35) {
    0 | 1 => @add("{@any("w")} = open b")
    2 | 3 => @add("w1 = open c;{@any("h")} = handle w1")
    4 | 5 => @add("{@any("h")} = handle {@any("w")}")
    6..=9 => @add("use {@any("h")}")
    10 => @add("{@any(kind)} = copy {@any(kind)}")
    11 | 12 => @add("{@any(kind)} = get {@any("o")} {kind}")
    13 | 14 => @add("set {@any("o")} {kind} {@any(kind)}")
    15 => @add("o1 = new;set o1 w {@any("w")};set o1 h {@any("h")};set o1 o o0")
    16 => @add("{if @rng.below(4) == 0 { "pin" } else { "keep" }} {@any(kind)}")
    17 => @add("c = input;if c {label}")
    18 => @sometimes("jump {label}")
    19 => @sometimes("return {@any(kinds[function % 3])}")
    20 => @sometimes(@call(1 + @rng.below(function_count - 1)))
    21 | 22 => @add("set {@any("w")} {kind} {@any(kind)}")
    23 => @read_wrapper_field(kind)
    24 => @open_and_close()
    25 => @repeat(function)
    26 => @add(if @rng.below(2) == 0 { "call bare" } else { "call raw {@any("h")}" })
    27 => @add("tie {@any(kind)}")
    28 => @add("w1 = open f;tie w1;{@any("h")} = handle w1")
    29 => @add("w1 = open g;h0 = handle w1;tie w1;h1 = handle w1;w1 = copy w0")
    else => if function + 1 < function_count {
      @add(@call(@rng.between(function + 1, function_count - 1)))
    }
  }
}

fn Writer.risky_record(edit self) {
  value = @any(kinds[@rng.below(3)])
  edge = "{Int.max_value() - @rng.below(3)}"
  @add(match @rng.below(10) {
    0 | 1 | 2 => "close {@any("w")}"
    3 => "close {value}"
    4 => "use {value}"
    5 => "{@any("h")} = handle {value}"
    6 => "set {value} x0 0;{@any("o")} = get {@any("w")} o"
    7 => "{@any("w")} = call bare"
    8 => "c = {@rng.choice(["add", "sub", "less", "equal"]) else ""} 1 {value}"
    else => if @rng.below(2) == 0 { "c = add {edge} 1" } else { "c = sub -{edge} 2" }
  })
}

// The field holds 0 if it was never set.
fn Writer.read_wrapper_field(edit self, kind: Str) {
  @skips += 1
  @add("x = get {@any("w")} {kind};if x found{@skips};jump skip{@skips};label found{@skips}")
  @add("{@any(kind)} = copy x;label skip{@skips}")
}

// Until it's closed, the wrapper keeps the one in its field alive. Its own handle goes nowhere
// else.
fn Writer.open_and_close(edit self) {
  @add("w2 = open e;h2 = handle w2;set w2 w {@any("w")};use h2;use {@any("h")};close w2")
  if @rng.below(2) == 0 { @add("close w2;{@any("w")} = get w2 w") }
}

// Counts up or down around another statement.
fn Writer.repeat(edit self, function: Int) {
  @skips += 1
  (counter, again) = ("n{@skips}", "again{@skips}")
  @add("{counter} = copy 0;label {again}")
  @statement(function)
  if @rng.below(2) == 0 {
    @add("{counter} = add {counter} 1;c = less {counter} 2;if c {again}")
  } else {
    @add("{counter} = sub {counter} 2;c = less -4 {counter};if c {again}")
  }
}

fn Writer.call(edit self, function: Int) -> Text {
  "{@any(kinds[function % 3])} = call f{function} {@any("w")} {@any("h")} {@any("o")}"
}

fn Writer.sometimes(edit self, record: Str) {
  @skips += 1
  @add("c = input;c = equal c 0;if c skip{@skips};{record};label skip{@skips}")
}

test "the samples have every kind of record, and lines that aren't records" {
  all = List.filled_by(20, seed => sample(seed).source).join("")
  records = "call return jump if copy input add sub less equal new get set open handle use close keep pin tie"
  for word in records.words() { expect all.contains("\n{word} ") or all.contains("= {word}") }
  for part in ["\nset w0 ", "\n\n", "\n  #", "\r\n"] { expect all.contains(part) }
}
