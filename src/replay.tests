import ./model
import ./parse { parse_program }
import ./samples { sample }

test "a replay uses closed resources just where the model does" {
  var failing = 0
  for seed in 0..200 {
    each_sample = sample(seed)
    program = parse_program(each_sample.source)
    liveness = Liveness.new(program)
    input = Input { line: 1, numbers: each_sample.inputs[0] }
    period = 1 + seed % 5
    var collections = List<Int>()
    for step in period..=replay(program, liveness, input, []).steps by period {
      collections.push(step)
    }

    uses = replay(program, liveness, input, collections).closed_uses
    found =
      Set.of(uses.map(use => (Int(program.line(use.used_at)), Int(program.line(use.taken_at)))))
    expect found == model.failures(each_sample.source, input.numbers, step => step % period == 0)
    failing += Int(not uses.is_empty())
  }

  // The samples are worth little unless some fail and some pass.
  expect 40 <= failing <= 160
}
