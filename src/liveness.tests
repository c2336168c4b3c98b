import ./model
import ./parse { parse_program }
import ./report
import ./samples { sample }
import ./sources { main_with }

fn needs(body: Str) -> List<Text> {
  program = parse_program(main_with(body))
  report.last_needs(program, Liveness.new(program)).lines().map(line => "{line}")
}

test "a wrapper is last needed where its handle is taken, unless it's kept" {
  expect needs("f = open a;h = handle f;use h") == ["line 3: last needs f", "line 4: last needs h"]
  expect needs("f = open a;h = handle f;use h;keep f")
    == ["line 4: last needs h", "line 5: last needs f"]
}

test "a value that nothing reads is dropped at once" {
  expect needs("f = open a;f = open b;keep f")
    == ["line 3: no longer needs f", "line 4: last needs f"]
}

test "an instruction can be the last to need what it overwrites" {
  expect needs("f = open a;f = handle f;use f") == ["line 3: last needs f", "line 4: last needs f"]
}

test "a variable that a loop reads is needed until the loop is left" {
  expect needs("f = open a;label again;keep f;if 1 again") == ["line 6: no longer needs f"]
}

test "a branch drops what only the other way needs" {
  expect needs("f = open a;if 1 skip;keep f;label skip")
    == ["line 4: last needs f", "line 5: no longer needs f"]
}

test "a parameter that nothing reads is dropped on entry" {
  expect needs("end;func f a b;keep b") == ["line 4: no longer needs a", "line 4: last needs b"]
}

test "variables in different groups don't disturb each other" {
  count = 3 * group_size + 1
  body = List.filled_by(count, i => "v{i} = new") + List.filled_by(count, i => "keep v{i}")
  expect needs(body.join(";"))
    == List.filled_by(count, i => "line {count + i + 2}: last needs v{i}")
}

test "each variable is dropped just where the model's search for a read gives out" {
  for seed in 0..40 {
    source = sample(seed).source
    program = parse_program(source)
    var expected = Set<Text>(), printed = List<Text>()
    for name in Set.of(program.variable_names) { expected.add_all(model.needs(source, name)) }
    for line in report.last_needs(program, Liveness.new(program)).lines() {
      (start, some(names)) = line.cut_text("needs ") else panic("each line has a list")
      for name in names.split_text(", ") { printed.push("{start}needs {name}") }
    }

    expect printed.sorted() == expected.keys().sorted()
  }
}
