import ./liveness { Liveness }
import ./model
import ./parse { parse_program }
import ./program { Input }
import ./replay { replay }
import ./samples { Sample, sample, tangle }

test "each object ends just before the first collection that would find it dead" {
  for seed in 0..200 {
    each_sample = sample(seed)
    program = parse_program(each_sample.source)
    input = Input { line: 1, numbers: each_sample.inputs[0] }
    expected = model.run(each_sample.source, input.numbers, _ => true)

    // It makes no difference which collections the run itself has.
    replayed =
      replay(program, Liveness.new(program), input, List.filled_by(seed % 9, i => 9 * i + 9))
    for id in 0..replayed.objects.all.size {
      first_dead = expected.deaths.get(id) else (expected.steps + 1)
      expect replayed.lifetimes.end_of(id).step == first_dead - 1
      expect replayed.lifetimes.is_dead_at(id, Step(first_dead))
      expect not replayed.lifetimes.is_dead_at(id, Step(first_dead - 1))
    }

    expect replayed.lifetimes.has_late_use == not expected.uses.is_empty()
  }
}

fn last_lines(source: Str, numbers: [Int]) -> List<Int> {
  program = parse_program(source)
  replayed = replay(program, Liveness.new(program), Input { line: 1, numbers }, [])
  List.filled_by(replayed.objects.all.size, id => program.line(replayed.lifetimes.end_of(id).at))
}

test "each object ends on the last line where the model can reach it" {
  for seed in 0..100 {
    Sample { source, inputs } = sample(seed)
    expect last_lines(source, inputs[0]) == model.last_lines(source, inputs[0])
  }
}

test "objects that end between the same two steps each end on their own line" {
  for seed in 0..1000 {
    expect last_lines(tangle(seed), []) == model.last_lines(tangle(seed), [])
  }
}
