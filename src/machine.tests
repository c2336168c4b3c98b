import ./parse { parse_program }
import ./run { Fault }
import ./sources { main_with }

// Collects before every step, and returns the lines that used a closed resource.
fn failing_lines(body: Str, numbers: [Int] = []) -> List<Size> {
  program = parse_program(main_with(body))
  liveness = Liveness.new(program)
  input = Input { line: 1, numbers }
  var machine = Machine.new(program, liveness, input), lines = List<Size>()
  while machine.run.is_running() {
    machine.collect()
    if machine.step() is some(use) { lines.push(program.line(use.used_at)) }
  }

  lines
}

fn fault_in(body: Str) -> Text {
  _ = failing_lines(body) catch Fault(fault) { return "{fault.line}: {fault.message}" }
  "none"
}

test "a keep protects the uses before it, and a pin protects them all" {
  expect failing_lines("f = open a;h = handle f;use h;use h") == [4, 5]
  expect failing_lines("f = open a;h = handle f;use h;keep f;use h") == [6]
  expect failing_lines("f = open a;h = handle f;use h;use h;close f") == []
  expect failing_lines("f = open a;pin f;h = handle f;use h") == []
}

test "a wrapper that a live object holds stays open until it's let go" {
  body = "o = new;f = open a;set o file f;h = handle f;use h;set o file 0;use h;keep o"
  expect failing_lines(body) == [8]
}

test "a caller keeps an argument alive only if it needs it afterward" {
  read = "end;func read file;fd = handle file;use fd"
  expect failing_lines("f = open a;call read f;{read}") == [7]
  expect failing_lines("f = open a;call read f;keep f;{read}") == []
  expect failing_lines("f = open a;f = call read f;keep f;{read}") == [8]
}

test "input, arithmetic and branches decide what runs" {
  body =
    "n = input;label again;f = open a;h = handle f;use h;n = sub n 1;more = less 0 n;if more again"
  expect failing_lines(body, [3]) == [6, 6, 6]
  skips =
    "n = input;n = add n 2;same = equal n 5;if same out;f = open a;h = handle f;use h;label out"
  expect failing_lines(skips, [3]) == [] and failing_lines(skips, [4]) == [8]
}

test "recursion has no limit of its own" {
  down = "func down n;if n deeper;return;label deeper;n = sub n 1;call down n"
  expect failing_lines("call down 100000;end;{down}") == []
}

test "a program's own mistakes end its run" {
  expect fault_in("n = input") == "2: the input has no numbers left"
  expect fault_in("n = add 9223372036854775807 1") == "2: the answer doesn't fit in 64 bits"
  expect fault_in("o = new;n = less o 1") == "3: less needs two numbers"
  expect fault_in("o = new;h = handle o") == "3: o isn't a wrapper"
  expect fault_in("o = new;x = get o unset;x = get x next") == "4: x isn't an object"
  expect fault_in("f = open a;use f") == "3: f isn't a handle"
  expect fault_in("f = open a;h = handle f;close f;use h")
    == "5: the program has already closed this resource"
}

test "a resource that the program closed isn't blamed on a later collection" {
  expect fault_in("f = open a;h = handle f;close f;n = copy 0;use h")
    == "6: the program has already closed this resource"
}

test "a tied handle keeps its wrapper alive, and one that was taken earlier doesn't" {
  expect failing_lines("f = open a;tie f;h = handle f;use h;use h") == []
  expect failing_lines("f = open a;h = handle f;tie f;use h") == [5]
  expect failing_lines("f = open a;g = copy f;tie g;call read f;end;func read w;h = handle w;use h")
    == []
}

// The untied handle h fails as soon as nothing reachable has the tied handle t.
test "a tied handle keeps its wrapper wherever the wrapper itself would, and no longer" {
  start = "f = open a;h = handle f;tie f;t = handle f"
  expect failing_lines("{start};use h;keep t;use h") == [8]
  expect failing_lines("{start};use h;tie t;use h") == [8]
  expect failing_lines("{start};pin t;use h") == []
  expect failing_lines("{start};o = new;set o fd t;use h;set o fd 0;use h;keep o") == [10]
  expect failing_lines("{start};u = call same t;use h;keep u;use h;end;func same x;return x") == [9]
  expect failing_lines("{start};set f own t;use h") == [7]
}

test "a tie of anything but a wrapper marks nothing, and has no fault" {
  expect failing_lines("f = open a;h = handle f;tie h;h = handle f;use h") == [6]
  expect failing_lines("f = open a;o = new;set o file f;tie o;h = handle f;use h") == [7]
  expect fault_in("tie n;n = copy 1;tie n") == "none"
}

test "in every other way a tied handle is a handle" {
  start = "f = open a;tie f;t = handle f"
  expect fault_in("{start};x = get t size") == "5: t isn't an object"
  expect fault_in("{start};set t size 1") == "5: t isn't an object"
  expect fault_in("{start};h = handle t") == "5: t isn't a wrapper"
  expect fault_in("{start};close t") == "5: t isn't a wrapper"
  expect fault_in("{start};close f;use t") == "6: the program has already closed this resource"
}
