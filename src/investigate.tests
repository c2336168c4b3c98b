import ./model
import ./samples { Sample, careless_sample, dwindling, sample }
import ./sources { main_with }

const seeds = 300

fn inputs_of(lists: [List<Int>]) -> List<Input> {
  List.filled_by(lists.size, i => Input { line: i + 1, numbers: lists[i] })
}

fn lines_of(program: Program, failure: Failure) -> (Int, Int) {
  (program.line(failure.use.used_at), program.line(failure.use.taken_at))
}

test "what's confirmed is exactly what fails if the model collects before every step" {
  for seed in 0..seeds {
    each_sample = sample(seed)
    program = parse_program(each_sample.source)
    var expected = Set<(Int, Int)>()
    for numbers in each_sample.inputs {
      expected.add_all(model.failures(each_sample.source, numbers, _ => true))
    }

    findings = investigate(each_sample.source, program, inputs_of(each_sample.inputs))
    expect Set.of(findings.failures.map(failure => lines_of(program, failure))) == expected
  }
}

test "one collection shows each failure, whether it's the earliest, the recorded or the given one" {
  for seed in 0..seeds {
    each_sample = sample(seed)
    program = parse_program(each_sample.source)
    for failure in investigate(
      each_sample.source,
      program,
      inputs_of(each_sample.inputs),
    ).failures {
      numbers = each_sample.inputs[failure.input_line - 1]
      first_chance = failure.wrapper_end.step + 1
      expect first_chance <= failure.use.collected <= failure.use.step
      for step in [first_chance, failure.use.collected, failure.use.step] {
        shown = model.failures(each_sample.source, numbers, each => each == step)
        expect shown.has(lines_of(program, failure))
      }
    }
  }
}

test "once it's fixed, the model can collect at every step and nothing fails" {
  for seed in 0..seeds {
    each_sample = sample(seed)
    program = parse_program(each_sample.source)
    fixed = investigate(each_sample.source, program, inputs_of(each_sample.inputs)).fixed_source
    for numbers in each_sample.inputs {
      expect model.failures(fixed, numbers, _ => true).is_empty()
    }
  }
}

test "an input with a fault is left out whole, and a close or a fault that's never run hides nothing" {
  for seed in 0..seeds {
    each_sample = careless_sample(seed)
    source = each_sample.source
    program = parse_program(source)
    inputs = inputs_of(each_sample.inputs)
    var expected = Set<(Int, Int)>(), faults = List<Fault>()
    for input in inputs {
      expected.add_all(model.failures(source, input.numbers, _ => true) catch stop {
        faults.push(Fault { line: Size(stop.line), input_line: input.line, message: stop.message })
        continue
      })
    }

    findings = investigate(source, program, inputs)
    expect findings.faults == faults
    expect Set.of(findings.failures.map(failure => lines_of(program, failure))) == expected
  }
}

// Returns the line of each `handle` that has a failing use at which no variable holds its wrapper.
fn unheld_handles(each_sample: Sample) -> Set<Int> {
  var lines = Set<Int>()
  for numbers in each_sample.inputs {
    holders = model.holders(each_sample.source, numbers)
    for use in model.run(each_sample.source, numbers, _ => true).uses {
      if holders[use.step].is_empty() { lines.add(use.taken_on) }
    }
  }

  lines
}

test "a keep names a variable that holds the failing wrapper, and a tie is for when none does" {
  is_linked = each(false, true)
  var keeps = 0, ties = 0
  for seed in 0..seeds {
    each_sample = if is_linked { dwindling(seed) } else { sample(seed) }
    Sample { source, inputs } = each_sample
    program = parse_program(source)
    var tied = Set<Int>()
    for failure in investigate(source, program, inputs_of(inputs)).failures {
      match failure.fix {
        :tie(_, at) => tied.add(program.line(at))

        // A later keep of the same value may serve this use too.
        :keep(variable, at) => {
          holders = model.holders(source, inputs[failure.input_line - 1])
          expect holders[failure.use.step].any(
            each => each.name == program.variable_names[variable] and each.line <= program.line(at)
          )
          keeps += 1
        }
      }
    }

    expect tied == unheld_handles(each_sample)
    ties += tied.size
  }

  expect keeps >= 100 and ties >= 100
}

fn findings_in(body: Str) -> Findings {
  source = main_with(body)
  investigate(source, parse_program(source), inputs_of([[]]))
}

// The records in brackets are left out, and are just what has to be proposed.
fn is_proposed(body: Str) -> Bool {
  broken = body.split(';').filter(record => not record.starts_with("[")).join(";")
  findings_in(broken).fixed_source == main_with(body.replace("[", "").replace("]", ""))
}

test "a keep goes in the innermost function that has the wrapper" {
  expect is_proposed("f = open a;call read f;end;func read g;h = handle g;use h;[keep g]")
  expect is_proposed("f = open a;h = handle f;call raw h;[keep f];end;func raw h;use h")
  expect is_proposed("f = open a;h = call fd f;use h;[keep f];end;func fd g;h = handle g;return h")
  expect is_proposed("f = open a;g = copy f;h = handle g;g = copy 0;use h;[keep f]")
}

test "each caller of a shared use gets its own keep" {
  helpers = "end;func fd g;h = handle g;return h;end;func raw h;use h"
  first = "f = open a;h = call fd f;call raw h;[keep f]"
  expect is_proposed("{first};g = open b;h = call fd g;call raw h;[keep g];{helpers}")
}

test "an object that only leads to the wrapper isn't kept" {
  build = "o = new;p = new;f = open a;set o next p;set p next o;set p file f;f = copy 0;p = copy 0"
  fd = "end;func fd o;p = get o next;f = get p file;[tie f];h = handle f;return h"
  expect is_proposed("{build};h = call fd o;use h;{fd}")

  // It's the same once the link is cut, or the variable is reused.
  expect is_proposed("{build};h = call fd o;set o next 0;use h;{fd}")
  expect is_proposed("{build};h = call fd o;o = new;use h;{fd}")
}

test "a caller's variable for the wrapper is kept, however near an owner is" {
  build = "app = new;o = new;f = open a;set app conn o;set o file f;o = copy 0"
  read = "func read app;o = get app conn;h = call fd o;use h"
  fd = "func fd o;f = get o file;h = handle f;return h"
  tied_fd = fd.replace("h = handle", "[tie f];h = handle")
  expect is_proposed("{build};call read app;[keep f];end;{read};end;{fd}")
  expect is_proposed("{build};f = copy 0;call read app;end;{read};end;{tied_fd}")
}

test "a tied handle is kept if no variable has the wrapper itself" {
  start = "f = open a;h = handle f;tie f;t = handle f"
  expect is_proposed("{start};use h;[keep f]")
  expect is_proposed("{start};call raw h t;[keep f];end;func raw h t;use h")
  expect is_proposed("{start};f = copy 0;use h;[keep t]")
  expect is_proposed("{start};f = copy 0;call raw h t;end;func raw h u;use h;[keep u]")
  expect is_proposed("{start};o = new;set o file f;f = copy 0;use h;[keep t]")
}

test "a variable that leads to the wrapper through a tied handle in a field isn't kept" {
  start = "f = open a;[tie f];h = handle f;tie f;t = handle f;f = copy 0"
  expect is_proposed("{start};o = new;set o fd t;t = copy 0;use h")
  expect is_proposed("{start};g = open b;set g fd t;t = copy 0;tie g;g = handle g;use h")
}

test "a wrapper that no variable holds any more is tied" {
  expect is_proposed("h = call fd;use h;end;func fd;f = open a;[tie f];h = handle f;return h")
  expect is_proposed("f = open a;[tie f];f = handle f;use f")
  expect is_proposed("f = open a;[tie f];h = handle f;f = call raw h;end;func raw h;use h")
}

test "one keep after the last use serves the earlier ones" {
  expect is_proposed("f = open a;h = handle f;use h;use h;if 0 out;use h;[keep f];label out")

  // It doesn't if the variable is reused, or the code between them doesn't run straight on.
  expect is_proposed(
    "f = open a;h = handle f;use h;[keep f];f = open b;h = handle f;use h;[keep f]"
  )
  late = "label late;use h;[keep f];return"
  early = "label early;use h;[keep f];jump late"
  expect is_proposed("f = open a;h = handle f;jump early;{late};{early}")
}

test "a tie serves every use of the handles that are taken there" {
  expect is_proposed("f = open a;[tie f];h = handle f;use h;f = copy 0;use h")
}

fn is_fixed(fixed_source: Str, demonstrations: [Demonstration]) -> Bool {
  check_fixed(fixed_source, demonstrations) is not none
}

test "a program isn't fixed if a collection at any moment would still break it" {
  demonstrations = [Demonstration { input: inputs_of([[]])[0], steps: 5 }]
  expect not is_fixed(main_with("f = open a;h = handle f;use h;use h"), demonstrations)
  expect not is_fixed(main_with("f = open a;h = handle f;use h;keep f;use h"), demonstrations)
  expect is_fixed(main_with("f = open a;h = handle f;use h;use h;keep f"), demonstrations)
}

test "a program isn't fixed if it has a mistake or a fault, or takes other steps" {
  demonstrations = [Demonstration { input: inputs_of([[]])[0], steps: 4 }]
  expect is_fixed(main_with("f = open a;h = handle f;use h;keep f"), demonstrations)
  expect not is_fixed(main_with("f = open a;h = handle f;use h;keep g"), demonstrations)
  expect not is_fixed(main_with("f = open a;h = handle f;use f;keep f"), demonstrations)
  expect not is_fixed(main_with("f = open a;h = handle f;keep f"), demonstrations)
}

test "the number of runs doesn't grow with the program or its failures" {
  count = each(1, 2000)
  findings = findings_in("f = open a;h = handle f;use h;".repeat(count))
  expect findings.failures.size == count and findings.runs == 3
}

test "an input that's safe is run once" {
  findings = findings_in("f = open a;h = handle f;use h;keep f")
  expect findings.failures.is_empty() and findings.runs == 1
}
