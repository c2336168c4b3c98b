import ./model
import ./parse { parse_program }
import ./run { Fault }
import ./samples { careless_sample, sample }

test "a replay uses closed resources just where the model does" {
  var failing = 0
  for seed in 0..200 {
    each_sample = sample(seed)
    program = parse_program(each_sample.source)
    liveness = Liveness.new(program)
    input = Input { line: 1, numbers: each_sample.inputs[0] }
    period = 1 + seed % 5
    var collections = List<Int>()
    for step in period..=replay(program, liveness, input, []).steps by period {
      collections.push(step)
    }

    uses = replay(program, liveness, input, collections).closed_uses
    found =
      Set.of(uses.map(use => (Int(program.line(use.used_at)), Int(program.line(use.taken_at)))))
    expect found == model.failures(each_sample.source, input.numbers, step => step % period == 0)
    failing += Int(not uses.is_empty())
  }

  // The samples are worth little unless some fail and some pass.
  expect 40 <= failing <= 160
}

fn in_lines(program: Program, use: ClosedUse) -> model.Use {
  model.Use {
    step: use.step,
    line: program.line(use.used_at),
    taken_on: program.line(use.taken_at),
    opened_on: program.line(use.opened_at),
    collected: use.collected,
  }
}

test "a replay ends as the model does, with the same fault or the same steps and uses" {
  var faults = Set<Text>(), finished = 0
  for seed in 0..400 {
    each_sample = careless_sample(seed)
    program = parse_program(each_sample.source)
    liveness = Liveness.new(program)
    input = Input { line: 2, numbers: each_sample.inputs[1] }
    collections = List.filled_by(seed % 20, i => 1 + (seed + i * i * 7) % 150)
    expected = model.run(
      each_sample.source,
      input.numbers,
      step => collections.has(step),
    ) catch stop {
      fault = Fault { line: Size(stop.line), input_line: 2, message: stop.message }
      expect replay(program, liveness, input, collections) fails fault
      faults.add(stop.message.cut(' ').1 else "")
      continue
    }

    var seen = Set<(Int, Int)>()
    replayed = replay(program, liveness, input, collections)
    expect replayed.steps == expected.steps
    expect replayed.closed_uses.map(use => in_lines(program, use))
      == expected.uses.filter(use => seen.add((use.line, use.taken_on)))
    finished += 1
  }

  // There are seven kinds of fault.
  expect faults.size == 7 and finished >= 100
}
