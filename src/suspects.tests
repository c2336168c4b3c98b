import ./model
import ./parse { parse_program }
import ./samples { sample }

// Returns the lines where each suspect handle is taken and exposed.
fn suspects_in(source: Str) -> List<(Int, Int)> {
  program = parse_program(source)
  find_suspects(program, Liveness.new(program))
    .map(each => (Int(program.line(each.taken_at)), Int(program.line(each.exposed_at))))
}

// Takes what follows the taking of h from f, on line 3. It has semicolons between its records.
fn main_with(rest: Str) -> Text {
  "func main;f = open a;h = handle f;{rest};end".replace(";", "\n")
}

fn exposed_line(rest: Str) -> Int? {
  suspects_in(main_with(rest)).first_where(pair => pair.0 == 3)?.1
}

test "a use is suspect unless the wrapper's variable is needed after it" {
  expect exposed_line("use h") == 4
  expect exposed_line("use h;keep f;use h") == 6
  expect exposed_line("f = open b;use h;keep f") == 5
  expect exposed_line("if 1 other;keep f;return;label other;use h") == 8
  expect exposed_line("label again;use h;if 1 again;close f") is none
  expect exposed_line("keep h") is none
}

test "a handle is followed through copies, and no further than its variable holds it" {
  expect exposed_line("g = copy h;use g") == 5
  expect exposed_line("g = copy h;use g;keep f") is none
  expect exposed_line("g = open b;h = handle g;use h;keep g") is none
}

test "a call is safe if the caller keeps the wrapper, and the handle doesn't get out" {
  expect exposed_line("call raw h;end;func raw x;use x") == 4
  expect exposed_line("call raw h;keep f;end;func raw x;use x") is none
  expect exposed_line("call ignore h;end;func ignore x") is none
  expect exposed_line("g = call same h;keep f;use g;end;func same x;return x") == 4
}

test "a stored or returned handle is suspect only if something may use it" {
  expect exposed_line("o = new;set o fd h;g = get o fd;use g") == 5
  expect exposed_line("o = new;set o fd h;g = get o other;use g") is none
  expect exposed_line("return h;end;func caller;g = call main;use g") == 4
  expect exposed_line("return h") is none
}

test "a handle from a wrapper that was just pinned isn't suspect" {
  expect suspects_in("func main\nf = open a\npin f\nh = handle f\nuse h\nend") == []
}

test "a tie clears a handle only if it's the record just before, and names the same variable" {
  with_ties = [
    "tie f", "tie f;# Why.;", "tie f;label l", "tie f;keep f", "tie g", "pin f;tie f",
    "pin f;tie g",
  ]
  counts = with_ties.map(records => {
    source = "func main;f = open a;g = copy f;{records};h = handle f;use h;end"
    suspects_in(source.replace(";", "\n")).size
  })

  expect counts == [0, 0, 1, 1, 1, 0, 1]
  expect exposed_line("use h;tie f") is none
  expect exposed_line("use h;tie f;use h") == 6
}

test "every handle that fails in the model is a suspect" {
  for seed in 0..500 {
    each_sample = sample(seed)
    suspected = suspects_in(each_sample.source).map(pair => pair.0)
    for (_, taken_on) in model.failures(each_sample.source, each_sample.inputs[0], _ => true) {
      expect suspected.has(taken_on)
    }
  }
}

test "a handle that joins an earlier one's trail is suspect only if the rest of it is" {
  // The first search finishes with the safe branch before it finds the use on line 5.
  safe = "if 1 late;use h;return;label late;if 1 old;h = handle f;label old;use h;keep f"
  expect suspects_in(main_with(safe)) == [(3, 5)]

  // Here the branch looks finished too, but it loops back to that use.
  looping = "label top;if 1 late;use h;return;label late;if 1 old;h = handle f;label old;if 1 top"
  expect suspects_in(main_with(looping)) == [(3, 6), (10, 6)]
}

test "the trails of earlier handles don't change which are suspect" {
  for seed in 0..500 {
    program = parse_program(sample(seed).source)
    tracker = Tracker.new(program, Liveness.new(program))
    var followed = Followed {}
    for at, instruction in program.instructions {
      (:handle(wrapper), some(handle)) = (instruction.operation, instruction.target) else continue
      var nothing = Followed {}
      taking = Taking { at, wrapper, handle }
      expect (tracker.find_exposure(taking, edit followed) is none)
        == (tracker.find_exposure(taking, edit nothing) is none)
    }
  }
}
