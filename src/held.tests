import ./model
import ./parse { parse_program }
import ./samples { careless_sample, sample }
import ./sources { main_with }

// Returns the step, its line, and the lines that opened what's held.
fn peak_in(source: Str, numbers: [Int]) -> model.Held? {
  program = parse_program(source)
  peak = try find_peak(program, Liveness.new(program), Input { line: 1, numbers })
  model.Held {
    step: peak.step,
    line: program.line(peak.at),
    opened_on: peak.openings.map(at => Int(program.line(at))),
  }
}

fn peak_of(body: Str) -> Text {
  peak = peak_in(main_with(body), []) else return "none"
  "{peak.opened_on} at step {peak.step}, line {peak.line}"
}

test "a resource is held from the step after its open, up to the one that first closes it" {
  expect peak_of("f = open a;close f") == "[2] at step 2, line 3"
  expect peak_of("f = open a;close f;g = open b;close g;close f") == "[2] at step 2, line 3"
  expect peak_of("f = open a;g = open b;close f;close g") == "[2, 3] at step 3, line 4"
}

test "a resource that's only reachable between two steps is never held" {
  expect peak_of("f = open a") == "none"
  expect peak_of("f = open a;keep f;tie f") == "none"
  expect peak_of("o = new;n = copy 0;keep o") == "none"
}

test "the line is the step's, past any records that aren't steps" {
  expect peak_of("f = open a;label l;keep f;tie f;pin f") == "[2] at step 2, line 7"
}

test "a tie holds a resource only while a tied handle is reachable" {
  first = "f = open a;tie f;t = handle f"
  expect peak_of("{first};g = open b;use t;keep g") == "[2, 5] at step 4, line 6"
  expect peak_of("{first};use t;g = open b;close g") == "[2] at step 2, line 4"
  expect peak_of("{first};set f own t;g = open b;close g") == "[2] at step 2, line 4"
}

test "the peak is the first step at which the model's collection leaves the most open" {
  var several = 0
  for seed in 0..300 {
    each_sample = if seed % 2 == 0 { sample(seed) } else { careless_sample(seed) }
    (source, numbers) = (each_sample.source, each_sample.inputs[0])
    expected = model.most_held(source, numbers) catch _ {
      expect peak_in(source, numbers) fails
      continue
    }

    expect peak_in(source, numbers) == expected
    several += Int(expected is some(peak) and peak.opened_on.size >= 3)
  }

  // The samples are worth little unless several are often held at once.
  expect several >= 100
}
