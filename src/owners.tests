import random
import ./liveness { Liveness }
import ./objects { Value }
import ./parse { parse_program }
import ./program { Input }
import ./replay { replay }

// Links the wrapper o0 and some objects at random. Then it takes them out of their variables in a
// random order, and uses the handle after each. For some seeds, tied handles stand in for objects.
fn dwindling(seed: Int) -> Text {
  var rng = random.new(seed), records: List<Text> = ["func main;o0 = open a;h = handle o0"]
  count = if seed % 2 == 0 { 100 + rng.below(100) } else { 2 + rng.below(8) }
  has_ties = seed >= 300
  var names = List.filled_by(count, i => "o{i}")
  for i in 1..count {
    records.push(if has_ties { "o{i} = open b" } else { "o{i} = new" })
  }

  for i in 0..count {
    if has_ties and rng.below(2) == 0 {
      records.push("tie o{i};t{i} = handle o{i}")
      names.push("t{i}")
    }
  }

  for _ in 0..2 * count {
    records.push("set o{rng.below(count)} x{rng.below(3)} {names[rng.below(names.size)]}")
  }

  rng.shuffle(edit names)
  for name in names {
    records.push(if rng.below(2) == 0 { "{name} = copy 0;use h" } else { "{name} = call raw h" })
  }

  "{records.join(";")};end;func raw h;use h;end".replace(";", "\n")
}

// Returns the wrapper and every object that leads to it.
fn leading_to(objects: [Object], wrapper: ObjectId) -> Set<ObjectId> {
  var found = Set.of([wrapper])
  loop {
    count = found.size
    for id, object in objects {
      for _, value in object.fields {
        if value is :object(child) and found.has(child) { found.add(id) }
        if value is :tied(handle) and found.has(handle.wrapper) { found.add(id) }
      }
    }

    if found.size == count { return found }
  }
}

test "a keep is found whenever a variable leads to the wrapper, and it's one that does" {
  var distant_keeps = 0
  for seed in 0..450 {
    program = parse_program(dwindling(seed))
    liveness = Liveness.new(program)
    input = Input { line: 1, numbers: [] }
    finished = replay(program, liveness, input, [])
    owners = Owners.new(finished.objects.all, finished.departures)
    candidates = leading_to(finished.objects.all, 0).keys()
    var run = Run.new(program, liveness, input)
    while run.is_running() {
      if run.handle_about_to_be_used() is not none {
        keeps = candidates.filter_map(id => run.keep_for(id))
        found = owners.keep_for(run, 0)
        expect if found is some(keep) { keeps.has(keep) } else { keeps.is_empty() }
        distant_keeps += Int(
          keeps.size == 1 and owners.keep_for_near_owner(run, 0) is none and run.keep_for(0) is none
        )
      }

      _ = run.step()
    }
  }

  // The samples are worth little unless the only owner is sometimes beyond the search.
  expect distant_keeps >= 10
}
