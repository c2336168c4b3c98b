import ./model
import ./parse { parse_program }
import ./program { Positive }
import ./run { Fault }
import ./samples { careless_sample, sample }
import ./sources { main_with }

test "a replay uses closed resources just where the model does" {
  var failing = 0
  for seed in 0..200 {
    each_sample = sample(seed)
    program = parse_program(each_sample.source)
    liveness = Liveness.new(program)
    input = Input { line: 1, numbers: each_sample.inputs[0] }
    period = 1 + seed % 5
    var collections = List<Int>()
    for step in period..=replay(program, liveness, input, []).steps by period {
      collections.push(step)
    }

    uses = replay(program, liveness, input, collections).closed_uses
    found =
      Set.of(uses.map(use => (Int(program.line(use.used_at)), Int(program.line(use.taken_at)))))
    expect found == model.failures(each_sample.source, input.numbers, step => step % period == 0)
    failing += Int(not uses.is_empty())
  }

  // The samples are worth little unless some fail and some pass.
  expect 40 <= failing <= 160
}

fn in_lines(program: Program, use: ClosedUse) -> model.Use {
  model.Use {
    step: use.step,
    line: program.line(use.used_at),
    taken_on: program.line(use.taken_at),
    opened_on: program.line(use.opened_at),
    collected: use.collected,
  }
}

test "a replay ends as the model does, with the same fault or the same steps and uses" {
  var faults = Set<Text>(), finished = 0
  for seed in 0..400 {
    each_sample = careless_sample(seed)
    program = parse_program(each_sample.source)
    liveness = Liveness.new(program)
    input = Input { line: 2, numbers: each_sample.inputs[1] }
    collections = List.filled_by(seed % 20, i => 1 + (seed + i * i * 7) % 150)
    expected = model.run(
      each_sample.source,
      input.numbers,
      step => collections.has(step),
    ) catch stop {
      fault = Fault { line: Size(stop.line), input_line: 2, message: stop.message }
      expect replay(program, liveness, input, collections) fails fault
      faults.add(stop.message.cut(' ').1 else "")
      continue
    }

    var seen = Set<(Int, Int)>()
    replayed = replay(program, liveness, input, collections)
    expect replayed.steps == expected.steps
    expect replayed.closed_uses.map(use => in_lines(program, use))
      == expected.uses.filter(use => seen.add((use.line, use.taken_on)))
    finished += 1
  }

  // There are seven kinds of fault.
  expect faults.size == 7 and finished >= 100
}

// Returns the number of steps, or the fault.
fn ending_of(source: Str, input: Input) -> Text {
  program = parse_program(source)
  replayed = replay(program, Liveness.new(program), input, []) catch fault {
    return "line {fault.line}: {fault.message}"
  }

  "{replayed.steps} steps"
}

fn ending_in_model(source: Str, input: Input) -> Text {
  outcome = model.run(source, input.numbers, _ => false, input.max_steps) catch stop {
    return "line {stop.line}: {stop.message}"
  }

  "{outcome.steps} steps"
}

test "a run meets its limit just where the model does" {
  var stopped = 0, exact = 0
  for seed in 0..100 {
    each_sample = careless_sample(seed)
    unlimited = Input { line: 1, numbers: each_sample.inputs[1] }
    length = ending_in_model(each_sample.source, unlimited).cut(' ').0.to_int() else 20
    for limit in [1, 1 + seed, length - 1, length, length + 1] {
      input = Input { ..unlimited, max_steps: Positive(limit) }
      ending = ending_of(each_sample.source, input)
      expect ending == ending_in_model(each_sample.source, input)
      stopped += Int(ending.ends_with(": the run goes past step {limit}"))
      exact += Int(ending == "{limit} steps")
    }
  }

  expect stopped >= 100 and exact >= 25
}

test "only steps count toward the limit, and the one that's past it isn't carried out" {
  source = main_with("f = open a;keep f;pin f;label next;n = input;keep f")
  expect ending_of(source, Input { line: 1, numbers: [7], max_steps: 3 }) == "3 steps"
  expect ending_of(source, Input { line: 1, numbers: [7], max_steps: 2 })
    == "line 8: the run goes past step 2"
  expect ending_of(source, Input { line: 1, numbers: [], max_steps: 2 })
    == "line 6: the input has no numbers left"
  expect ending_of(source, Input { line: 1, numbers: [], max_steps: 1 })
    == "line 6: the run goes past step 1"
}
