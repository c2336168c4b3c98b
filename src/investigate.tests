import ./model
import ./parse { parse_program }
import ./samples { sample }

const seeds = 300

fn inputs_of(lists: [List<Int>]) -> List<Input> {
  List.filled_by(lists.size, i => Input { line: i + 1, numbers: lists[i] })
}

fn lines_of(program: Program, failure: Failure) -> (Int, Int) {
  (program.line(failure.use.used_at), program.line(failure.use.taken_at))
}

test "what's confirmed is exactly what fails if the model collects before every step" {
  for seed in 0..seeds {
    each_sample = sample(seed)
    program = parse_program(each_sample.source)
    var expected = Set<(Int, Int)>()
    for numbers in each_sample.inputs {
      expected.add_all(model.failures(each_sample.source, numbers, _ => true))
    }

    findings = investigate(program, inputs_of(each_sample.inputs))
    expect Set.of(findings.failures.map(failure => lines_of(program, failure))) == expected
  }
}

test "one collection shows each failure, whether it's the one given or the earliest" {
  for seed in 0..seeds {
    each_sample = sample(seed)
    program = parse_program(each_sample.source)
    for failure in investigate(program, inputs_of(each_sample.inputs)).failures {
      numbers = each_sample.inputs[failure.input_line - 1]
      first_chance = failure.wrapper_end.step + 1
      expect first_chance <= failure.use.collected <= failure.use.step
      for step in [first_chance, failure.use.collected] {
        shown = model.failures(each_sample.source, numbers, each => each == step)
        expect shown.has(lines_of(program, failure))
      }
    }
  }
}

test "the number of runs doesn't grow with the program or its failures" {
  count = each(1, 2000)
  program = parse_program("func main\n{"f = open a\nh = handle f\nuse h\n".repeat(count)}end")
  findings = investigate(program, inputs_of([[]]))
  expect findings.failures.size == count and findings.runs == 2
}

test "an input that's safe is run once" {
  program = parse_program("func main\nf = open a\nh = handle f\nuse h\nkeep f\nend")
  findings = investigate(program, inputs_of([[], []]))
  expect findings.failures.is_empty() and findings.runs == 2
}
