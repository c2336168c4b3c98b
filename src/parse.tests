import random
import ./samples { sample }
import ./sources { source_of }

fn mistake_in(records: Str) -> Text {
  _ = parse_program(source_of(records)) catch e { return "{e.line else 0}: {e.message}" }
  "none"
}

test "names become numbers, even if they're defined further down" {
  program = parse_program("""
    # A comment and a blank line aren't records.

    func main
      jump done  # skip the call
      n = call twice -7
      label done
    end
    func twice n
      sum = add n n
      return sum
    end
    """)

  expect program.variable_names == ["n", "n", "sum"] and program.main == 0
  expect program.functions[1]
    == Function { entry: 5, parameter_count: 1, first_variable: 1, variable_count: 2 }
  expect program.instructions[1] == Instruction { line: 4, target: none, operation: :jump(3) }
  expect program.instructions[2]
    == Instruction { line: 5, target: 0, operation: :call(1, [:number(-7)]) }
  expect program.instructions[6].operation == :compute(:add, :variable(1), :variable(1))
  expect program.instructions[8].operation == :leave(:number(0))
}

test "no word is reserved" {
  expect mistake_in("func main;end = new;func = copy end;set end end func;end") == "none"
}

fn is_marked_by(ending: Str) -> Bool {
  parse_program("func main\nh = new\nuse h{ending}\nend").instructions[2].is_marked_safe
}

test "a line is marked if its comment is `safe`, or begins with `safe:`" {
  for ending in [
    "#safe", "  # safe", " #\t safe \t\r", " # safe:", " # safe:why", " # safe: see #3",
  ] {
    expect is_marked_by(ending)
  }

  others = [
    "",
    " #",
    " # Safe",
    " # not safe",
    " # safe to call twice",
    " # safer",
    " # safe : why",
    " # unsafe: why",
    " ## safe",
    " # why # safe",
    " # safe # why",
    " # safe\u{a0}",
    "\n# safe",
  ]
  for ending in others { expect not is_marked_by(ending) }
}

test "an assignment can be marked, and a mark doesn't reach the next record" {
  program = parse_program("func main\n# safe\nx = call main # safe\nx = call main\nend")
  expect program.instructions.map(each => each.is_marked_safe) == [false, true, false, false]
}

test "a mistake is reported with its line" {
  expect mistake_in("") == "0: there's no function called main"
  expect mistake_in("use h") == "1: expected `func NAME`"
  expect mistake_in("func main") == "1: the function main has no `end`"
  expect mistake_in("func main x;end") == "1: main can't have parameters"
  expect mistake_in("func main;func f;end") == "2: expected `end` before the next function"
  expect mistake_in("func main;end;func main;end") == "3: the function main is defined twice"
  expect mistake_in("func main;end;func f a a;end") == "3: the parameter a is listed twice"
  expect mistake_in("func main;label a;label a;end") == "3: the label a is defined twice"
  expect mistake_in("func f;label a;end;func main;jump a;end")
    == "5: this function has no label called a"
  expect mistake_in("func f h;end;func main;use h;end")
    == "4: nothing in this function assigns to h"
  expect mistake_in("func main;use 3;end") == "2: `3` isn't a name"
  expect mistake_in("func main;call f;end") == "2: there's no function called f"
  expect mistake_in("func main;call main 1;end") == "2: main takes 0 arguments"
  expect mistake_in("func main;free x;end") == "2: `free x` isn't an instruction"
  expect mistake_in("func main;x = add 1;end")
    == "2: `add 1` isn't an instruction that gives a value"
  expect mistake_in("func main;x = copy 9223372036854775808;end")
    == "2: `9223372036854775808` isn't a 64-bit whole number"
}

test "a missing `end` hides no mistake that's really there" {
  expect mistake_in("func f;func g;end") == "0: there's no function called main"
  expect mistake_in("func main;call g;func f;end") == "2: there's no function called g"
  expect mistake_in("func main;free x;func f;end") == "2: `free x` isn't an instruction"
  expect mistake_in("func main;label a;func = new;label a;func f;end")
    == "4: the label a is defined twice"
}

test "a `func` with no name is out of place where it stands, but explains no other mistake" {
  expect mistake_in("func") == "1: expected `func NAME`"
  expect mistake_in("func = new;end") == "1: `=` isn't a name"
  expect mistake_in("func main;func;end") == "2: expected `end` before the next function"
  expect mistake_in("func main;label a;func;label a;end") == "4: the label a is defined twice"
  expect mistake_in("func f;func;func main;end") == "3: expected `end` before the next function"
}

test "the first of several missing ends is reported" {
  expect mistake_in("func f;func g;func main;end") == "2: expected `end` before the next function"
  expect mistake_in("func f;func main") == "1: the function f has no `end`"
}

// Its functions call each other, come in any order, and have the same labels and variables.
fn lookalikes(seed: Int) -> Text {
  var rng = random.new(seed), headers: List<Text> = ["main", "f a", "func", "end func"]
  rng.shuffle(edit headers)
  records = ["call main", "call f 1", "x = call func", "call end 1", "func = new", "end = new"]
  functions = headers.map(header => {
    body = List.filled_by(rng.below(4), _ => records[rng.below(records.size)]).join(";")
    "func {header};{body};{if rng.below(2) == 0 { "jump top;label top" } else { "" }};end"
  })

  source_of(functions.join(";"))
}

test "whichever `end` is missing, that's what's reported, with its line" {
  for seed in 0..200 {
    source = if seed % 10 == 0 { sample(seed).source } else { lookalikes(seed) }
    expect mistake_in(source) == "none"
    lines = source.lines().map(line => line.cut('#').0.words().list().join(" "))
    all = List.filled_by(lines.size, i => i)
    headers = all.filter(i => lines[i].starts_with("func ") and not lines[i].starts_with("func ="))
    for number, lost in all.filter(i => lines[i] == "end") {
      expected = if headers.get(number + 1) is some(next) {
        "{next + 1}: expected `end` before the next function"
      } else {
        name = lines[headers[number]].words().list()[1]
        "{headers[number] + 1}: the function {name} has no `end`"
      }

      rest = all.map(i => if i == lost { "" } else { source.lines()[i] })
      expect mistake_in(rest.join("\n")) == expected
    }
  }
}

test "damaged text is parsed or refused, and never panics" (position: u16, byte: u8?) {
  var source = copy "func f a\nreturn a\nend\nfunc main\nlabel l\nx = call f 1\nif x l\nend".bytes
  at = Int(position) % source.size
  if byte is some(value) { source[at] = value } else { source.truncate(at) }
  _ = mistake_in(source.utf8_lossy())
}

test "an input is known by its line" {
  expect parse_inputs("# sizes\n1 -2\n\n3  # last\r\n", 9) == [
    Input { line: 2, numbers: [1, -2], max_steps: 9 },
    Input { line: 4, numbers: [3], max_steps: 9 },
  ]
  expect parse_inputs("1\n2 x", 9) fails Mistake { line: 2, .. }
  expect parse_inputs("# nothing\n", 9) fails Mistake { line: none, .. }
}
