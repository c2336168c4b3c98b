// Makes random programs that always finish without a fault.
//
// A variable's first letter says what it holds: w for a wrapper, h for a handle, and o for an
// object. An object has a field for each of those kinds, and a function returns one of them.
import random

const kinds: List<Text> = ["w", "h", "o"]
const function_count = 4
const labels_per_function = 2

pub data Sample { source: Text, inputs: List<List<Int>> }

type Writer { rng: random.Rng, lines: List<Text> = [], skips: Int = 0 }

pub fn sample(seed: Int) -> Sample {
  var writer = Writer { rng: random.new(seed) }
  for function in 0..function_count { writer.function(function) }

  // Only a 1 can send a run backward or deeper, so the zeros bring it to an end.
  inputs =
    List.filled_by(2, _ => List.filled_by(12, _ => writer.rng.below(2)) + List.filled(999, 0))
  Sample { source: writer.lines.join("\n") + "\n", inputs }
}

fn Writer.add(edit self, records: Str) {
  for record in records.split(';') { @lines.push(record) }
}

fn Writer.any(edit self, kind: Str) -> Text { "{kind}{@rng.below(2)}" }

fn Writer.function(edit self, function: Int) {
  @add(
    if function == 0 {
      "func main;w0 = open a;h0 = handle w0;o0 = new;set o0 w w0;set o0 h h0;set o0 o o0"
    } else {
      "func f{function} w0 h0 o0"
    }
  )

  @add("w1 = copy w0;h1 = copy h0;o1 = copy o0")
  for label in 0..labels_per_function {
    for _ in 0..@rng.below(10) { @statement(function) }
    @add("label l{function}_{label}")
  }

  for _ in 0..@rng.below(10) { @statement(function) }
  @add("return {@any(kinds[function % 3])};end")
}

fn Writer.statement(edit self, function: Int) {
  kind = kinds[@rng.below(3)]
  label = "l{function}_{@rng.below(labels_per_function)}"
  match @rng.below(24) {
    0 | 1 => @add("{@any("w")} = open b")
    2 | 3 => @add("w1 = open c;{@any("h")} = handle w1")
    4 | 5 => @add("{@any("h")} = handle {@any("w")}")
    6..=9 => @add("use {@any("h")}")
    10 => @add("{@any(kind)} = copy {@any(kind)}")
    11 | 12 => @add("{@any(kind)} = get {@any("o")} {kind}")
    13 | 14 => @add("set {@any("o")} {kind} {@any(kind)}")
    15 => @add("o1 = new;set o1 w {@any("w")};set o1 h {@any("h")};set o1 o o0")
    16 => @add("{if @rng.below(4) == 0 { "pin" } else { "keep" }} {@any(kind)}")
    17 => @add("c = input;if c {label}")
    18 => @sometimes("jump {label}")
    19 => @sometimes("return {@any(kinds[function % 3])}")
    20 => @sometimes(@call(1 + @rng.below(function_count - 1)))
    else => if function + 1 < function_count {
      @add(@call(@rng.between(function + 1, function_count - 1)))
    }
  }
}

fn Writer.call(edit self, function: Int) -> Text {
  "{@any(kinds[function % 3])} = call f{function} {@any("w")} {@any("h")} {@any("o")}"
}

fn Writer.sometimes(edit self, record: Str) {
  @skips += 1
  @add("c = input;c = equal c 0;if c skip{@skips};{record};label skip{@skips}")
}
