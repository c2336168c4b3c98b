import random
import ./model
import ./parse { parse_program }
import ./program { Instruction }
import ./samples { sample, with_marks }
import ./sources { main_with, source_of }
import ./trails { Trail }

// Returns the lines where each suspect handle is taken and exposed.
fn suspects_in(source: Str) -> List<(Int, Int)> {
  program = parse_program(source)
  find_suspects(program, Liveness.new(program))
    .map(each => (Int(program.line(each.taken_at)), Int(program.line(each.exposed_at))))
}

// Takes what follows the taking of h from f, on line 3.
fn suspects_after_taking(rest: Str) -> List<(Int, Int)> {
  suspects_in(main_with("f = open a;h = handle f;{rest}"))
}

fn exposed_line(rest: Str) -> Int? {
  suspects_after_taking(rest).first_where(pair => pair.0 == 3)?.1
}

test "a use is suspect unless the wrapper's variable is needed after it" {
  expect exposed_line("use h") == 4
  expect exposed_line("use h;keep f;use h") == 6
  expect exposed_line("f = open b;use h;keep f") == 5
  expect exposed_line("if 1 other;keep f;return;label other;use h") == 8
  expect exposed_line("label again;use h;if 1 again;close f") is none
  expect exposed_line("keep h") is none
}

test "a handle is followed through copies, and no further than its variable holds it" {
  expect exposed_line("g = copy h;use g") == 5
  expect exposed_line("g = copy h;use g;keep f") is none
  expect exposed_line("g = open b;h = handle g;use h;keep g") is none
}

test "a call is safe if the caller keeps the wrapper, and the handle doesn't get out" {
  expect exposed_line("call raw h;end;func raw x;use x") == 4
  expect exposed_line("call raw h;keep f;end;func raw x;use x") is none
  expect exposed_line("call ignore h;end;func ignore x") is none
  expect exposed_line("g = call same h;keep f;use g;end;func same x;return x") == 4
}

test "a stored or returned handle is suspect only if something may use it" {
  expect exposed_line("o = new;set o fd h;g = get o fd;use g") == 5
  expect exposed_line("o = new;set o fd h;g = get o other;use g") is none
  expect exposed_line("return h;end;func caller;g = call main;use g") == 4
  expect exposed_line("return h") is none
}

test "a handle from a wrapper that was just pinned isn't suspect" {
  expect suspects_in("func main\nf = open a\npin f\nh = handle f\nuse h\nend") == []
}

test "a tie clears a handle only if it's the record just before, and names the same variable" {
  with_ties = [
    "tie f", "tie f;# Why.;", "tie f;label l", "tie f;keep f", "tie g", "pin f;tie f",
    "pin f;tie g",
  ]
  counts = with_ties.map(records => {
    suspects_in(main_with("f = open a;g = copy f;{records};h = handle f;use h")).size
  })

  expect counts == [0, 0, 1, 1, 1, 0, 1]
  expect exposed_line("use h;tie f") is none
  expect exposed_line("use h;tie f;use h") == 6
}

test "every handle that fails in the model is a suspect" {
  for seed in 0..500 {
    each_sample = sample(seed)
    suspected = suspects_in(each_sample.source).map(pair => pair.0)
    for (_, taken_on) in model.failures(each_sample.source, each_sample.inputs[0], _ => true) {
      expect suspected.has(taken_on)
    }
  }
}

test "a handle that joins an earlier one's trail is suspect only if the rest of it is" {
  // The first search finishes with the safe branch before it finds the use on line 5.
  safe = "if 1 late;use h;return;label late;if 1 old;h = handle f;label old;use h;keep f"
  expect suspects_after_taking(safe) == [(3, 5)]

  // Here the branch looks finished too, but it loops back to that use.
  looping = "label top;if 1 late;use h;return;label late;if 1 old;h = handle f;label old;if 1 top"
  expect suspects_after_taking(looping) == [(3, 6), (10, 6)]
}

test "the trails of earlier handles don't change which are suspect" {
  for seed in 0..500 {
    program = parse_program(sample(seed).source)
    tracker = Tracker.new(program, Liveness.new(program))
    var followed = Followed.new()
    for at, instruction in program.instructions {
      (:handle(wrapper), some(handle)) = (instruction.operation, instruction.target) else continue
      var nothing = Followed.new()
      start = tracker.start(Taking { at, wrapper, handle })
      expect (find_exposure(tracker, start, :stop, edit followed) is none)
        == (find_exposure(tracker, start, :stop, edit nothing) is none)
    }
  }
}

test "a marked line is named only if the handle is exposed on no other kind" {
  expect exposed_line("use h # safe") == 4
  expect exposed_line("use h # safe;use h # safe") == 4
  expect exposed_line("use h # safe;use h") == 5
  expect exposed_line("use h;use h # safe") == 4
  expect exposed_line("g = copy h # safe;use h # safe;use g") == 6
  expect exposed_line("if 1 other;use h;return;label other;use h # safe") == 5
  expect exposed_line("if 1 other;use h # safe;return;label other;use h") == 8
  expect exposed_line("o = new;set o fd h # safe;g = get o fd;use g;use h") == 8
  expect exposed_line("call raw h # safe;use h;end;func raw x;use x") == 5
  expect exposed_line("call raw h;end;func raw x;use x # safe") == 4
}

test "marks are still passed once the earlier trails have been forgotten" {
  names = List.filled_by(20, i => "h{i}")
  takings = names.map(name => "{name} = handle f").join(";")
  branches = List.filled_by(20, i => "if 0 l{i};label l{i}").join(";")
  marked = names.map(name => "use {name} # safe").join(";")
  others = names.map(name => "use {name}").join(";")
  source = main_with("f = open a;{takings};{marked};{branches};{others}")
  expect suspects_in(source) == List.filled_by(20, i => (3 + i, 83 + i))
}

// Follows one handle everywhere, and takes no notice of marks or of other handles' trails.
fn Tracker.all_exposures(self, taken_at: Address) -> Set<Address> {
  Instruction { operation, target, .. } = @program.instructions[taken_at]
  (:handle(wrapper), some(handle)) = (operation, target) else panic("a suspect is a `handle`")
  var pending: List<Trail> = [@start(Taking { at: taken_at, wrapper, handle })], seen = Set<Trail>()
  while pending.pop() is some(trail) {
    here = @skip_ahead(trail) else continue
    if seen.has(here) { continue }
    seen.add(here)
    @each_onward(here, next => pending.push(next))
  }

  Set.of(seen.filter(trail => @is_exposed(trail)).map(trail => trail.at))
}

test "a mark hides no other line, and changes no suspect that doesn't name it" {
  var moved = 0, covered = 0
  for seed in 0..500 {
    plain = parse_program(sample(seed).source)
    program = parse_program(with_marks(sample(seed).source, seed))
    liveness = Liveness.new(program)
    tracker = Tracker.new(program, liveness)
    (before, after) = (find_suspects(plain, liveness), find_suspects(program, liveness))
    expect after.map(each => each.taken_at) == before.map(each => each.taken_at)
    for index, suspect in after {
      unmarked =
        tracker.all_exposures(suspect.taken_at).filter(at => not program.is_marked_safe(at))
      if unmarked.is_empty() or not program.is_marked_safe(before[index].exposed_at) {
        expect suspect == before[index]
        covered += Int(unmarked.is_empty())
      } else {
        expect unmarked.has(suspect.exposed_at)
        moved += 1
      }
    }
  }

  // The samples are worth little unless marks often cover all of a handle's lines, or only some.
  expect moved >= 100 and covered >= 100
}

// Many handles cross many branches, so that their trails are forgotten several times. Only the odd
// seeds have loops. Some files are kept to the end, and some are let go along the way.
fn crowded(seed: Int) -> Text {
  var rng = random.new(seed), records: List<Text> = ["o = new;x = get o fd;use x"]
  (files, holders) = (10 + rng.below(20), 1 + rng.below(6))
  for i in 0..files { records.push("f{i} = open a") }
  for i in 0..holders { records.push("h{i} = handle f0") }
  for i in 0..80 {
    (file, holder) = ("f{rng.below(files)}", "h{rng.below(holders)}")
    record = match rng.below(80) {
      0 => "set o fd {holder}{if rng.below(2) == 0 { " # safe" } else { "" }}"
      1 | 2 => "{file} = open b"
      3 => "return"
      4..=8 if seed % 2 == 1 => "jump l{rng.below(i + 1)}"
      9..=29 => "use {holder}"
      else => "t{i} = handle {file};{holder} = copy t{i}"
    }

    records.push("if 0 l{i};{record};label l{i}")
  }

  for i in 0..files {
    records.push("keep f{i};{if rng.below(12) == 0 { "use h0" } else { "" }}")
  }

  main_with(records.join(";"))
}

test "a search that has lost patience finds the same suspects, and without loops the same lines" {
  var count = 0
  for seed in 0..200 {
    program = parse_program(crowded(seed))
    liveness = Liveness.new(program)
    tracker = Tracker.new(program, liveness)
    (patient, hasty) = (find_suspects(program, liveness), find_suspects(program, liveness, 0))
    expect hasty.map(each => each.taken_at) == patient.map(each => each.taken_at)
    expect hasty == patient or seed % 2 == 1
    for index, suspect in hasty {
      expect tracker.all_exposures(suspect.taken_at).has(suspect.exposed_at)
      expect program.is_marked_safe(suspect.exposed_at)
        == program.is_marked_safe(patient[index].exposed_at)
    }

    count += hasty.size
  }

  // The samples are worth little unless many of their 11,000 handles are suspect, and many aren't.
  expect 2000 <= count <= 9000
}

test "losing patience with one function doesn't change the lines that are named in another's loop" {
  picks = List.filled_by(200, i => "if 0 l{i};t{i} = handle f{i % 60};h = copy t{i};label l{i}")
  params = List.filled_by(60, i => "f{i}")
  keeps = params.map(name => "keep {name};use h")
  busy = "func busy {params.join(" ")};{picks.join(";")};{keeps.join(";")};end"

  // Whichever handle is followed first decides the use that's named for both.
  looping = "label top;if 0 a;w = copy f;h = handle w;label a;if 1 b;use h;return;label b;"
    + "if 0 c;v = copy f;h = handle v;label c;if 1 top;use h"
  source = source_of("{busy};func main;v = new;f = open a;{looping};end")
  program = parse_program(source)
  liveness = Liveness.new(program)
  expect find_suspects(program, liveness, 0) == find_suspects(program, liveness)
}
