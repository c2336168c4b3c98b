// These tests run the real main on a simulated machine.
import server/scenarios { CommandResult, run_command, write_file }
import ./command/reports {
  Listing, between, failures_in, follow_advice, line_before_fixes, listings_in, number_in,
}
import ./model
import ./samples { Sample, careless_sample, sample, with_marks }
import ./sources { main_with, source_of }

const library = """
  func read file
    fd = handle file
    use fd
  end

  func main
    file = open data.txt
    wanted = input
    if wanted busy
    return
    label busy
    call read file
  end

  """

fn with_tool(scene: fn()) {
  files = [
    ("library", library),
    ("typo", "func main\n  use h\nend\n"),
    ("empty", ""),
    ("inputs", "0\n1\n"),
    ("bad", "1\nx\n"),
  ]
  scenarios.run(main, autostart: false, files: files.map(x => (x.0, x.1.bytes)), scene)
}

fn trouble(message: Str) -> CommandResult {
  CommandResult { exit_code: 2, stderr: "toosoon: {message}\n" }
}

test "needs lists where each variable is last needed" with scenarios {
  stdout = """
    line 2: last needs file
    line 3: last needs fd
    line 9: last needs wanted
    line 10: no longer needs file
    line 12: last needs file

    """
  with_tool(() => expect run_command("needs library") == CommandResult { stdout })
}

test "a program that can't be read is refused" with scenarios {
  with_tool(() => {
    expect run_command("needs missing") == trouble("missing: no such file or folder")
    expect run_command("needs typo") == trouble("typo:2: nothing in this function assigns to h")
    expect run_command("needs empty") == trouble("empty: there's no function called main")
  })
}

test "a replay fails only if its collection is timed precisely" with scenarios {
  step = each(1..=8)
  failed = """
    step 6: line 3 uses data.txt, which the collection at step 6 closed
    failed after 8 steps

    """
  with_tool(() => {
    expect run_command("replay library inputs --input 2 --collect-at {step}")
      == if step == 6 {
        CommandResult { exit_code: 1, stdout: failed }
      } else {
        CommandResult { stdout: "passed after 8 steps\n" }
      }
  })
}

test "a replay takes the first input by default, and collections in any order" with scenarios {
  with_tool(() => {
    expect run_command("replay library inputs")
      == CommandResult { stdout: "passed after 4 steps\n" }
    steps = "--collect-at 6 --collect-at 2 --collect-at 2"
    expect run_command("replay library inputs --input 2 {steps}").exit_code == 1
  })
}

test "a replay that can't be carried out is refused" with scenarios {
  with_tool(() => {
    expect run_command("replay library")
      == trouble("library:8: on input 1, the input has no numbers left")
    expect run_command("replay library bad") == trouble("bad:2: `x` isn't a 64-bit whole number")
    expect run_command("replay library inputs --input 3") == trouble("there's no input on line 3")
    expect run_command("replay library inputs --collect-at 5")
      == trouble("there's no step 5, as the run ends at step 4")
    expect run_command("replay library inputs --collect-at {Int.max_value()}").exit_code == 2
    expect run_command("replay library inputs --collect-at 0").exit_code == 2
  })
}

test "check confirms a failure on the input that reaches it" with scenarios {
  stdout = """
    confirmed: line 3 uses data.txt after its cleanup
      the wrapper is opened on line 7, and its handle is taken on line 2
      it's last reachable on line 2 (step 5), and the use is step 6
      replay: --input 2 --collect-at 6
      fix: add `keep file` after line 3

    with 1 keep-alive instruction added, every replay passes
    1 confirmed and 0 unconfirmed, in 4 runs

    """
  with_tool(() => {
    expect run_command("check library inputs") == CommandResult { exit_code: 1, stdout }
    expect run_command("check library")
      == trouble("library:8: on input 1, the input has no numbers left")
  })
}

test "fix prints a program that passes the same replay" with scenarios {
  with_tool(() => {
    fixed = library.replace("  use fd\n", "  use fd\n  keep file\n")
    expect run_command("fix library inputs") == CommandResult { stdout: fixed }
    write_file("fixed", fixed)
    expect run_command("replay fixed inputs --input 2 --collect-at 6")
      == CommandResult { stdout: "passed after 8 steps\n" }
    expect run_command("check fixed inputs")
      == CommandResult { stdout: "0 confirmed and 0 unconfirmed, in 2 runs\n" }
    expect run_command("fix fixed inputs") == CommandResult { stdout: fixed }
  })
}

const only_suspected = """
  unconfirmed: the handle taken on line 2 may outlive file
    it's used at line 3, but no input made it fail

  0 confirmed and 1 unconfirmed, in 1 run

  """

test "a suspect that no input reaches isn't confirmed, or fixed" with scenarios {
  with_tool(() => {
    write_file("idle", "0")
    expect run_command("check library idle") == CommandResult { stdout: only_suspected }
    expect run_command("fix library idle") == CommandResult { stdout: library }
  })
}

test "a suspect whose wrapper a live object holds isn't confirmed" with scenarios {
  with_tool(() => {
    pooled = "  pool = new\n  set pool file file\n  call read file\n  keep pool\n"
    write_file("pooled", library.replace("  call read file\n", pooled))
    write_file("busy", "1")
    expect run_command("check pooled busy") == CommandResult { stdout: only_suspected }
  })
}

const two_files = """
  func fd file
    h = handle file
    return h
  end
  func raw h
    use h
  end
  func main
    src = open in.txt
    dst = open out.txt
    a = call fd src
    b = call fd dst
    call raw a
    call raw b
  end

  """

test "two files that fail on the same lines each get their own replay" with scenarios {
  stdout = """
    confirmed: line 6 uses in.txt after its cleanup
      the wrapper is opened on line 9, and its handle is taken on line 2
      it's last reachable on line 2 (step 4), and the use is step 10
      replay: --input 1 --collect-at 10
      fix: add `keep src` after line 13

    confirmed: line 6 uses out.txt after its cleanup
      the wrapper is opened on line 10, and its handle is taken on line 2
      it's last reachable on line 2 (step 7), and the use is step 13
      replay: --input 1 --collect-at 13
      fix: add `keep dst` after line 14

    unconfirmed: the handle taken on line 2 may outlive file
      it's returned at line 3, which the fixes may not cover

    with 2 keep-alive instructions added, every replay passes
    2 confirmed and 1 unconfirmed, in 3 runs

    """
  with_tool(() => {
    write_file("two.prog", two_files)
    expect run_command("check two.prog") == CommandResult { exit_code: 1, stdout }
  })
}

test "the second file's replay shows that file, until it's kept alive" with scenarios {
  stdout = """
    step 13: line 6 uses out.txt, which the collection at step 13 closed
    failed after 15 steps

    """
  fixed =
    two_files.replace("raw a\n", "raw a\n  keep src\n").replace("raw b\n", "raw b\n  keep dst\n")
  with_tool(() => {
    write_file("two.prog", two_files)
    expect run_command("replay two.prog --input 1 --collect-at 13")
      == CommandResult { exit_code: 1, stdout }
    write_file("fixed.prog", fixed)
    expect run_command("replay fixed.prog --input 1 --collect-at 13")
      == CommandResult { stdout: "passed after 15 steps\n" }
  })
}

test "two uses of one resource each get their own replay" with scenarios {
  source = """
    func main
      f = open log.txt
      h = handle f
      use h
      use h
    end

    """
  stdout = """
    confirmed: line 4 uses log.txt after its cleanup
      the wrapper is opened on line 2, and its handle is taken on line 3
      it's last reachable on line 3 (step 2), and the use is step 3
      replay: --input 1 --collect-at 3
      fix: add `keep f` after line 5

    confirmed: line 5 uses log.txt after its cleanup
      the wrapper is opened on line 2, and its handle is taken on line 3
      it's last reachable on line 3 (step 2), and the use is step 4
      replay: --input 1 --collect-at 4
      fix: add `keep f` after line 5

    with 1 keep-alive instruction added, every replay passes
    2 confirmed and 0 unconfirmed, in 3 runs

    """
  with_tool(() => {
    write_file("twice.prog", source)
    expect run_command("check twice.prog") == CommandResult { exit_code: 1, stdout }
  })
}

test "two resources with the same name each get their own replay" with scenarios {
  source = """
    func make
      w = open sock
      return w
    end
    func fd w
      h = handle w
      return h
    end
    func raw h
      use h
    end
    func main
      x = call make
      y = call make
      a = call fd x
      b = call fd y
      call raw a
      call raw b
    end

    """
  stdout = """
    confirmed: line 10 uses sock after its cleanup
      the wrapper is opened on line 2, and its handle is taken on line 6
      it's last reachable on line 6 (step 8), and the use is step 14
      replay: --input 1 --collect-at 14
      fix: add `keep x` after line 17

    confirmed: line 10 uses sock after its cleanup
      the wrapper is opened on line 2, and its handle is taken on line 6
      it's last reachable on line 6 (step 11), and the use is step 17
      replay: --input 1 --collect-at 17
      fix: add `keep y` after line 18

    unconfirmed: the handle taken on line 6 may outlive w
      it's returned at line 7, which the fixes may not cover

    with 2 keep-alive instructions added, every replay passes
    2 confirmed and 1 unconfirmed, in 3 runs

    """
  with_tool(() => {
    write_file("same.prog", source)
    expect run_command("check same.prog") == CommandResult { exit_code: 1, stdout }
  })
}

test "one use that fails for two callers gets a replay for each" with scenarios {
  source = """
    func raw h
      use h
    end
    func main
      go = input
      if go work
      return
      label work
      f = open dev
      h = handle f
      call raw h
      jump later
      label later
      call raw h
    end

    """
  stdout = """
    confirmed: line 2 uses dev after its cleanup
      the wrapper is opened on line 9, and its handle is taken on line 10
      it's last reachable on line 10 (step 4), and the use is step 6
      replay: --input 3 --collect-at 6
      fix: add `keep f` after line 11

    confirmed: line 2 uses dev after its cleanup
      the wrapper is opened on line 9, and its handle is taken on line 10
      it's last reachable on line 10 (step 4), and the use is step 10
      replay: --input 3 --collect-at 10
      fix: add `keep f` after line 14

    with 2 keep-alive instructions added, every replay passes
    2 confirmed and 0 unconfirmed, in 4 runs

    """
  with_tool(() => {
    write_file("one.prog", source)
    write_file("one.inputs", "# Whether to work.\n0\n1\n")
    expect run_command("check one.prog one.inputs") == CommandResult { exit_code: 1, stdout }
  })
}

test "a wrapper is last reachable where the object that holds it is kept" with scenarios {
  source = main_with("f = open a;o = new;set o file f;h = handle f;keep o;use h")
  with_tool(() => {
    write_file("early", source)
    expect run_command("check early").stdout.lines()[2]
      == "  it's last reachable on line 6 (step 4), and the use is step 5"
  })
}

fn write_sample(each_sample: Sample) {
  write_file("sample", each_sample.source)
  write_file("numbers", each_sample.inputs.map(line => line.map(n => "{n}").join(" ")).join("\n"))
}

// This goes by what's printed alone, as a user would.
test "each replay in a report shows its own failure first, and passes once it's fixed"
    with scenarios {
  with_tool(() => {
    var later_failures = 0
    for seed in 0..100 {
      each_sample = sample(seed)
      write_sample(each_sample)
      write_file("fixed", run_command("fix sample numbers").stdout)
      for index, failure in failures_in(run_command("check sample numbers").stdout) {
        use = between(failure, "confirmed: ", " after its cleanup")
        step = between(failure, "the use is step ", "\n")
        timing = between(failure, "replay: ", "\n")
        shown = run_command("replay sample numbers {timing}")
        expect shown.exit_code == 1
        expect shown.stdout.lines()[0]
          == "step {step}: {use}, which the collection at step {step} closed"
        expect timing.count("--collect-at") == 1
        expect run_command("replay fixed numbers {timing}").exit_code == 0
        later_failures += Int(index > 0)
      }
    }

    // The samples are worth little unless failures often come after others.
    expect later_failures >= 50
  })
}

test "a report's lines, steps and exit code are the model's" with scenarios {
  with_tool(() => {
    for seed in 100..160 {
      each_sample = sample(seed)
      write_sample(each_sample)
      checked = run_command("check sample numbers")
      outcomes =
        each_sample.inputs.map(numbers => model.run(each_sample.source, numbers, _ => true))
      var reported = Set<(Int, Int)>()
      for failure in failures_in(checked.stdout) {
        use = model.Use {
          step: number_in(failure, "the use is step "),
          line: number_in(failure, "confirmed: line "),
          taken_on: number_in(failure, "taken on line "),
          opened_on: number_in(failure, "opened on line "),
          collected: number_in(failure, "(step ") + 1,
        }

        expect outcomes[number_in(failure, "--input ") - 1].uses.has(use)
        opening = each_sample.source.lines()[use.opened_on - 1].cut('#').0.words().last()
        expect opening == between(failure, " uses ", " after its cleanup")
        reported.add((use.line, use.taken_on))
      }

      expected = outcomes.flat_map(outcome => outcome.uses.map(use => (use.line, use.taken_on)))
      expect reported == Set.of(expected)
      expect checked.exit_code == if expected.is_empty() { 0 } else { 1 }
    }
  })
}

test "following a report's advice gives the program that fix prints, and the model can't break it"
    with scenarios {
  with_tool(() => {
    var ties = 0, keeps = 0
    for seed in 160..260 {
      each_sample = sample(seed)
      write_sample(each_sample)
      report = run_command("check sample numbers").stdout
      by_hand = follow_advice(each_sample.source, report)
      expect run_command("fix sample numbers").stdout.lines().map(line => "{line.trim()}")
        == by_hand
      for numbers in each_sample.inputs {
        outcome = model.run(by_hand.join("\n"), numbers, _ => true)
        expect outcome.uses.is_empty()
        expect outcome.steps == model.run(each_sample.source, numbers, _ => false).steps
      }

      expect not report.contains("`pin ")
      ties += report.count("`tie ")
      keeps += report.count("`keep ")
    }

    expect ties >= 20 and keeps >= 20
  })
}

test "a run may take exactly as many steps as its limit, and no more" with scenarios {
  stdout = """
    step 4: line 5 uses log.txt, which the collection at step 4 closed
    failed after 5 steps

    """
  with_tool(() => {
    write_file(
      "twice.prog",
      "func main\n  f = open log.txt\n  h = handle f\n  use h\n  use h\nend\n",
    )
    write_file("one", "1")
    expect run_command("replay twice.prog --collect-at 4 --max-steps 5")
      == CommandResult { exit_code: 1, stdout }
    expect run_command("fix twice.prog --max-steps 5") == run_command("fix twice.prog")
    for command in ["check", "fix", "replay --collect-at 4"] {
      for files in ["twice.prog", "twice.prog one"] {
        expect run_command("{command} {files} --max-steps 4")
          == trouble("twice.prog:6: on input 1, the run goes past step 4")
      }
    }
  })
}

test "a report's replays repeat the limit that was given, and work as printed" with scenarios {
  limit = each(8, 10_000_000, Int.max_value())
  with_tool(() => {
    timing = "--input 2 --collect-at 6 --max-steps {limit}"
    stdout = run_command("check library inputs").stdout.replace("--input 2 --collect-at 6", timing)
    expect run_command("check library inputs --max-steps {limit}")
      == CommandResult { exit_code: 1, stdout }
    expect run_command("replay library inputs {timing}").exit_code == 1
  })
}

test "a limit has to be a whole number from 1 up" with scenarios {
  command = each("check", "fix", "replay", "held")
  with_tool(() => {
    for limit in ["0", "-1", "1.5", "many"] {
      refused = run_command("{command} library inputs --max-steps {limit}")
      expect refused.exit_code == 2
        and refused.stdout == ""
        and refused.stderr.contains("--max-steps")
    }

    write_file("short", "func main\nend\n")
    expect run_command("{command} short --max-steps 1").exit_code == 0
  })
}

test "an endless recursion on one input loses only that input" with scenarios {
  source = """
    func down n
      if n more
      return
      label more
      n = sub n 1
      call down n
    end
    func main
      n = input
      call down n
      f = open log.txt
      h = handle f
      use h
    end

    """
  stdout = """
    confirmed: line 13 uses log.txt after its cleanup
      the wrapper is opened on line 11, and its handle is taken on line 12
      it's last reachable on line 12 (step 10), and the use is step 11
      replay: --input 2 --collect-at 11 --max-steps 100
      fix: add `keep f` after line 13

    with 1 keep-alive instruction added, every replay passes
    1 confirmed and 0 unconfirmed, in 4 runs, with 1 input left out

    """
  with_tool(() => {
    write_file("down.prog", source)
    write_file("down.inputs", "-1\n1\n")
    expect run_command("check down.prog down.inputs --max-steps 100")
      == CommandResult { ..trouble("down.prog:6: on input 1, the run goes past step 100"), stdout }
  })
}

const short = """
  func main
    f = open dev
    h = handle f
    go = input
    if go work
    return
    label work
    use h
    n = input
  end

  """

fn running_out(input_lines: [Int], stdout: Str) -> CommandResult {
  faults =
    input_lines.map(line => "toosoon: short:9: on input {line}, the input has no numbers left\n")
  CommandResult { exit_code: 2, stdout, stderr: faults.join("") }
}

test "a closed use before a fault is left out with its input" with scenarios {
  stdout = """
    unconfirmed: the handle taken on line 3 may outlive f
      it's used at line 8, but no input made it fail

    0 confirmed and 1 unconfirmed, in 3 runs, with 2 inputs left out

    """
  with_tool(() => {
    write_file("short", short)
    write_file("numbers", "1\n0\n2\n")
    expect run_command("check short numbers") == running_out([1, 3], stdout)
    expect run_command("fix short numbers") == running_out([1, 3], short)
  })
}

test "fix mends what the other inputs show" with scenarios {
  with_tool(() => {
    write_file("short", short)
    write_file("numbers", "1\n1 7\n")
    expect run_command("fix short numbers")
      == running_out([1], short.replace("  use h\n", "  use h\n  keep f\n"))
  })
}

test "if every input has a fault, each is told and nothing is printed" with scenarios {
  command = each("check", "fix", "held")
  with_tool(() => {
    write_file("short", short)
    write_file("numbers", "1\n\n# Again.\n1\n")
    expect run_command("{command} short numbers") == running_out([1, 4], "")

    // A line that can't be parsed isn't a fault, and still stops everything.
    expect run_command("{command} short bad") == trouble("bad:2: `x` isn't a 64-bit whole number")
  })
}

test "what's printed is what the inputs with no fault would give alone" with scenarios {
  with_tool(() => {
    var mixed = 0
    for seed in 0..120 {
      source = careless_sample(seed).source
      lists = List.filled_by(4, i => [i % 2] + careless_sample(seed + 2 * i).inputs[1])
      write_sample(Sample { source, inputs: lists })

      // One input has just enough steps, so any longer one is left out.
      limit = model.run(source, lists[seed % 4], _ => false).steps catch _ { 1000 }

      // A blank line takes the place of each faulty input, so the others keep their lines.
      var others = copy lists, stderr = "", left_out = 0
      for index, numbers in lists {
        _ = model.run(source, numbers, _ => false, limit) catch stop {
          stderr.add("toosoon: sample:{stop.line}: on input {index + 1}, {stop.message}\n")
          others[index] = []
          left_out += 1
          continue
        }
      }

      check = "check sample numbers --max-steps {limit}"
      fix = "fix sample numbers --max-steps {limit}"
      (checked, fixed) = (run_command(check), run_command(fix))
      expect checked.stderr == stderr and fixed.stderr == stderr
      expect (checked.exit_code == 2) == (left_out > 0) and (fixed.exit_code == 2) == (left_out > 0)
      if left_out == lists.size {
        expect checked.stdout == "" and fixed.stdout == ""
      } else if left_out > 0 {
        write_sample(Sample { source, inputs: others })
        expect fixed.stdout == run_command(fix).stdout

        alone = run_command(check)
        (findings, _) = alone.stdout.cut_text(" unconfirmed, in ")
        runs = number_in(alone.stdout, " unconfirmed, in ") + left_out
        count = if left_out == 1 { "1 input" } else { "{left_out} inputs" }
        expect checked.stdout == "{findings} unconfirmed, in {runs} runs, with {count} left out\n"
        mixed += Int(alone.exit_code == 1)
      }
    }

    // The samples are worth little unless faults and failures often come together.
    expect mixed >= 15
  })
}

test "a confirmed handle is listed again for a use that its fix doesn't cover" with scenarios {
  source = """
    func main
      f = open log.txt
      h = handle f
      use h
      more = input
      if more again
      return
      label again
      use h
    end

    """
  stdout = """
    confirmed: line 4 uses log.txt after its cleanup
      the wrapper is opened on line 2, and its handle is taken on line 3
      it's last reachable on line 3 (step 2), and the use is step 3
      replay: --input 1 --collect-at 3
      fix: add `keep f` after line 4

    unconfirmed: the handle taken on line 3 may outlive f
      it's used at line 9, which the fixes may not cover

    with 1 keep-alive instruction added, every replay passes
    1 confirmed and 1 unconfirmed, in 3 runs

    """
  with_tool(() => {
    write_file("again.prog", source)
    write_file("again.inputs", "0\n")
    expect run_command("check again.prog again.inputs") == CommandResult { exit_code: 1, stdout }
  })
}

test "what the fixes leave open takes its place among the other suspects" with scenarios {
  source = """
    func connect
      w = open sock
      h = handle w
      return h
    end
    func main
      s = call connect
      use s
      f = open a.txt
      g = open b.txt
      x = handle f
      y = handle g
      use x
      more = input
      if more again
      return
      label again
      use x
      use y
    end

    """
  stdout = """
    confirmed: line 8 uses sock after its cleanup
      the wrapper is opened on line 2, and its handle is taken on line 3
      it's last reachable on line 3 (step 3), and the use is step 5
      replay: --input 1 --collect-at 5
      fix: add `tie w` before line 3

    confirmed: line 13 uses a.txt after its cleanup
      the wrapper is opened on line 9, and its handle is taken on line 11
      it's last reachable on line 11 (step 8), and the use is step 10
      replay: --input 1 --collect-at 10
      fix: add `keep f` after line 13

    unconfirmed: the handle taken on line 11 may outlive f
      it's used at line 18, which the fixes may not cover

    unconfirmed: the handle taken on line 12 may outlive g
      it's used at line 19, but no input made it fail

    with 2 keep-alive instructions added, every replay passes
    2 confirmed and 2 unconfirmed, in 3 runs

    """
  with_tool(() => {
    write_file("mixed.prog", source)
    write_file("mixed.inputs", "0\n")
    expect run_command("check mixed.prog mixed.inputs") == CommandResult { exit_code: 1, stdout }
  })
}

test "a report lists all that checking the fixed program does, and the other handles as before"
    with scenarios {
  has_marks = each(false, true)
  with_tool(() => {
    var cleared = 0, exposures = List<Text>()
    for seed in 260..460 {
      var each_sample = sample(seed)
      if has_marks { each_sample.source = with_marks(each_sample.source, seed) }
      write_sample(each_sample)
      write_file("fixed", run_command("fix sample numbers").stdout)
      report = run_command("check sample numbers").stdout
      confirmed = Set.of(failures_in(report).map(failure => number_in(failure, "taken on line ")))
      listed = listings_in(report)
      expect listed.map(each => each.taken_on).is_sorted()
      expect number_in(report, " confirmed and ") == listed.size

      once_fixed = listings_in(run_command("check fixed numbers").stdout).map(each => Listing {
        ..each,
        taken_on: line_before_fixes(report, each.taken_on),
        exposed_on: line_before_fixes(report, each.exposed_on),
        ending: "which the fixes may not cover",
      })

      expect once_fixed.all(later => listed.any(each => each.taken_on == later.taken_on))
      left_open = listed.filter(each => confirmed.has(each.taken_on))
      expect left_open == once_fixed.filter(each => confirmed.has(each.taken_on))

      // If main returns at once, nothing is confirmed, and the suspects are those of the text.
      idle = each_sample.source.replace("main", "not_main") + "func main\nend\n"
      write_file("idle", idle)
      expect listed.filter(each => not confirmed.has(each.taken_on))
        == listings_in(run_command("check idle").stdout)
          .filter(each => not confirmed.has(each.taken_on))

      cleared += confirmed.size - left_open.size
      exposures.append(left_open.map(each => each.exposure))
    }

    // The samples are worth little unless the fixes clear some handles, and leave every kind open.
    expect cleared >= 20
    expect Set.of(exposures) == Set.of(["used", "passed on", "stored", "returned"])
  })
}

test "a tied handle in a field keeps its wrapper, unless the field is the wrapper's own"
    with scenarios {
  source = """
    func main
      w = open log.txt
      early = handle w
      tie w
      late = handle w
      set w own late
      box = new
      set box h late
      use early
      set box h 0
      use early
      keep box
    end

    """
  stdout = """
    step 9: line 11 uses log.txt, which the collection at step 9 closed
    failed after 10 steps

    """
  with_tool(() => {
    write_file("box.prog", source)
    expect run_command("replay box.prog --collect-at 7 --collect-at 9")
      == CommandResult { exit_code: 1, stdout }
  })
}

test "a tied handle can be kept or pinned, and a tie of a handle marks nothing" with scenarios {
  source = """
    func main
      f = open a.txt
      a = handle f
      tie f
      t = handle f
      g = open b.txt
      b = handle g
      tie g
      u = handle g
      pin u
      k = open c.txt
      c = handle k
      tie c
      use a
      keep t
      use b
      use c
      use a
    end

    """
  stdout = """
    step 11: line 17 uses c.txt, which the collection at step 9 closed
    step 12: line 18 uses a.txt, which the collection at step 10 closed
    failed after 13 steps

    """
  with_tool(() => {
    write_file("three.prog", source)
    expect run_command("replay three.prog --collect-at 9 --collect-at 10")
      == CommandResult { exit_code: 1, stdout }
  })
}

test "tie needs its variable, and can still be a name" with scenarios {
  source = """
    func main
      tie = open a.txt
      h = handle tie
      tie tie
      use h
    end

    """
  stdout = """
    line 4: last needs tie
    line 5: last needs h

    """
  with_tool(() => {
    write_file("name.prog", source)
    expect run_command("needs name.prog") == CommandResult { stdout }
  })
}

test "only a tie just before a handle clears it, and any other counts as a keep" with scenarios {
  source = """
    func connect
      w = open a.txt
      tie w
      # The caller only gets the handle.
      h = handle w
      return h
    end
    func raw w
      h = handle w
      return h
    end
    func main
      a = call connect
      use a
      f = open b.txt
      tie f
      b = call raw f
      use b
      g = open c.txt
      c = handle g
      tie g
      use c
    end

    """
  stdout = """
    confirmed: line 22 uses c.txt after its cleanup
      the wrapper is opened on line 19, and its handle is taken on line 20
      it's last reachable on line 21 (step 12), and the use is step 13
      replay: --input 1 --collect-at 13
      fix: add `keep g` after line 22

    unconfirmed: the handle taken on line 9 may outlive w
      it's returned at line 10, but no input made it fail

    with 1 keep-alive instruction added, every replay passes
    1 confirmed and 1 unconfirmed, in 3 runs

    """
  with_tool(() => {
    write_file("where.prog", source)
    expect run_command("check where.prog") == CommandResult { exit_code: 1, stdout }
  })
}

const serve = """
  func connect
    w = open sock
    h = handle w
    s = new
    set s fd h
    return s
  end
  func main
    n = input
    label next
    s = call connect
    h = get s fd
    use h
    n = sub n 1
    if n next
  end

  """

fn serve_with(record: Str) -> Text { serve.replace("  h = handle", "  {record}\n  h = handle") }

test "a helper that forgets its wrapper is fixed by a tie" with scenarios {
  with_tool(() => {
    write_file("serve.prog", serve)
    write_file("serve.inputs", "1200\n1\n")
    expect run_command("fix serve.prog serve.inputs")
      == CommandResult { stdout: serve_with("tie w") }
  })
}

test "held shows that a pin leaks every socket, and that a tie doesn't" with scenarios {
  pinned = """
    input 1: 1200 held at step 11994 (line 4)
      1200 of sock, opened on line 2
    input 2: 1 held at step 4 (line 4)
      1 of sock, opened on line 2

    """
  tied = """
    input 1: 1 held at step 4 (line 4)
      1 of sock, opened on line 2
    input 2: 1 held at step 4 (line 4)
      1 of sock, opened on line 2

    """
  with_tool(() => {
    write_file("pinned.prog", serve_with("pin w"))
    write_file("tied.prog", serve_with("tie w"))
    write_file("serve.inputs", "1200\n1\n")
    expect run_command("held pinned.prog serve.inputs") == CommandResult { stdout: pinned }
    expect run_command("held tied.prog serve.inputs") == CommandResult { stdout: tied }
  })
}

test "held lists the largest count first, and leaves out an input that has a fault" with scenarios {
  source = """
    func main
      n = input
      if n work
      return
      label work
      log = open log.txt
      gone = open unused.txt
      head = copy 0
      label more
      w = open part.dat
      set w next head
      head = copy w
      n = sub n 1
      if n more
      close log
      t = open temp.dat
      close t
      keep log
      keep head
    end

    """
  stdout = """
    input 1: 3 held at step 12 (line 11)
      2 of part.dat, opened on line 10
      1 of log.txt, opened on line 6
    input 2: none held
    input 5: 2 held at step 7 (line 11)
      1 of log.txt, opened on line 6
      1 of part.dat, opened on line 10

    """
  with_tool(() => {
    write_file("parts.prog", source)
    write_file("parts.inputs", "2\n0\n-1\n\n1\n")
    expect run_command("held parts.prog parts.inputs --max-steps 100") == CommandResult {
      ..trouble("parts.prog:10: on input 3, the run goes past step 100"),
      stdout,
    }
  })
}

test "held needs no inputs, and exits with 0 even if a collection could break the program"
    with scenarios {
  make = "func make;f = open a;return f;end"
  source =
    source_of("{make};func main;f = open a;g = call make;h = handle f;h = handle g;use h;end")
  stdout = """
    input 1: 2 held at step 4 (line 3)
      1 of a, opened on line 2
      1 of a, opened on line 6

    """
  with_tool(() => {
    write_file("two", source)
    expect run_command("held two") == CommandResult { stdout }
    expect run_command("check two").exit_code == 1
  })
}

fn held_in_model(source: Str, numbers: [Int]) -> Text {
  held = model.most_held(source, numbers) else return "none held\n"
  var out = "{held.opened_on.size} held at step {held.step} (line {held.line})\n"
  for count in reverse 1..=held.opened_on.size {
    for index, line in source.lines() {
      if held.opened_on.count(each => each == index + 1) == count {
        name = line.cut('#').0.words().last() else panic("an open has a name")
        out.add("  {count} of {name}, opened on line {index + 1}\n")
      }
    }
  }

  out
}

test "held prints what the model finds, and tells the faults that check does" with scenarios {
  with_tool(() => {
    for seed in 0..80 {
      each_sample = careless_sample(seed)
      write_sample(each_sample)
      var stdout = ""
      for index, numbers in each_sample.inputs {
        held = held_in_model(each_sample.source, numbers) catch _ { continue }
        stdout.add("input {index + 1}: {held}")
      }

      stderr = run_command("check sample numbers").stderr
      exit_code: u8 = if stderr.is_empty() { 0 } else { 2 }
      expect run_command("held sample numbers") == CommandResult { exit_code, stdout, stderr }
    }
  })
}

const stream = """
  func read s
    w = get s file
    h = handle w
    use h  # safe: s holds the file
    keep s
  end
  func main
    w = open data.txt
    s = new
    set s file w
    call read s
  end

  """

test "an entry for a marked line is left out, and counted" with scenarios {
  with_tool(() => {
    write_file("stream.prog", stream)
    expect run_command("check stream.prog")
      == CommandResult { stdout: "0 confirmed and 0 unconfirmed (1 marked safe), in 1 run\n" }
  })
}

test "the inputs that are left out still come last" with scenarios {
  stdout = "0 confirmed and 0 unconfirmed (1 marked safe), in 2 runs, with 1 input left out\n"
  with_tool(() => {
    write_file(
      "stream.prog",
      stream.replace("call read s\n", "call read s\n  n = input\n  n = input\n"),
    )
    write_file("stream.inputs", "1 2\n1\n")
    expect run_command("check stream.prog stream.inputs") == CommandResult {
      ..trouble("stream.prog:13: on input 2, the input has no numbers left"),
      stdout,
    }
  })
}

test "a comment that only mentions safety isn't a mark" with scenarios {
  source = """
    func main
      w = open log.txt
      pin w
      a = copy w
      h = handle a
      use h#safe
      b = copy w
      h = handle b
      use h  # safe to call twice
      c = copy w
      h = handle c
      use h  # not safe
      d = copy w
      h = handle d
      use h  #   safe:
      e = copy w
      h = handle e
      use h  # Safe
    end

    """
  stdout = """
    unconfirmed: the handle taken on line 8 may outlive b
      it's used at line 9, but no input made it fail

    unconfirmed: the handle taken on line 11 may outlive c
      it's used at line 12, but no input made it fail

    unconfirmed: the handle taken on line 17 may outlive e
      it's used at line 18, but no input made it fail

    0 confirmed and 3 unconfirmed (2 marked safe), in 1 run

    """
  with_tool(() => {
    write_file("forms.prog", source)
    expect run_command("check forms.prog") == CommandResult { stdout }
  })
}

test "a mark covers each handle that's returned, stored or passed on at its line" with scenarios {
  source = """
    func both a b
      use a
      use b
    end
    func fd w
      h = handle w
      return h  # safe: callers keep w
    end
    func main
      src = open in.txt
      dst = open out.txt
      job = new
      set job src src
      set job dst dst
      r = call fd src
      use r
      t = handle dst
      set job raw t  # safe
      u = get job raw
      use u
      a = handle src
      b = handle dst
      call both a b  # safe
      keep job
    end

    """
  stdout = "0 confirmed and 0 unconfirmed (4 marked safe), in 1 run\n"
  with_tool(() => {
    write_file("places.prog", source)
    expect run_command("check places.prog") == CommandResult { stdout }
  })
}

test "a mark on a line that no entry names does nothing" with scenarios {
  source = """
    func read s  # safe
      w = get s file
      h = handle w  # safe
      # safe
      use h
      keep s  # safe
    end
    func main
      w = open data.txt
      s = new
      set s file w
      call read s  # safe
    end

    """
  stdout = """
    unconfirmed: the handle taken on line 3 may outlive w
      it's used at line 5, but no input made it fail

    0 confirmed and 1 unconfirmed, in 1 run

    """
  with_tool(() => {
    write_file("elsewhere.prog", source)
    expect run_command("check elsewhere.prog") == CommandResult { stdout }
  })
}

const retry = """
  func main
    f = open log.txt
    h = handle f
    use h
    if 1 done
    use h  # safe: never runs
    label done
  end

  """

test "a mark covers a line that the fixes may not, and fix keeps it" with scenarios {
  stdout = """
    confirmed: line 4 uses log.txt after its cleanup
      the wrapper is opened on line 2, and its handle is taken on line 3
      it's last reachable on line 3 (step 2), and the use is step 3
      replay: --input 1 --collect-at 3
      fix: add `keep f` after line 4

    with 1 keep-alive instruction added, every replay passes
    1 confirmed and 0 unconfirmed (1 marked safe), in 3 runs

    """
  with_tool(() => {
    write_file("retry.prog", retry)
    expect run_command("check retry.prog") == CommandResult { exit_code: 1, stdout }
    expect run_command("fix retry.prog")
      == CommandResult { stdout: retry.replace("  use h\n", "  use h\n  keep f\n") }
  })
}

test "a failure is confirmed and fixed even on a marked line" with scenarios {
  marked = library.replace("use fd\n", "use fd  # safe\n")
  with_tool(() => {
    write_file("marked", marked)
    expect run_command("check marked inputs") == run_command("check library inputs")
    expect run_command("fix marked inputs")
      == CommandResult { stdout: marked.replace("# safe\n", "# safe\n  keep file\n") }
  })
}

// The marked line is found first, but the keep for `a` covers it, which leaves only line 9.
// See rule 7 of NOTES.md.
test "a handle is listed for its unmarked line, both before and after a fix" with scenarios {
  source = """
    func main
      f = open log.txt
      a = handle f
      b = handle f
      if 0 rare
      label back
      use a
      if 1 done
      use b
      label done
      return
      label rare
      use b  # safe: never runs
      jump back
    end

    """
  entry = Listing {
    taken_on: 4,
    wrapper: "f",
    exposure: "used",
    exposed_on: 9,
    ending: "but no input made it fail",
  }

  with_tool(() => {
    write_file("both.prog", source)
    report = run_command("check both.prog").stdout
    expect listings_in(report) == [entry]
    expect report.ends_with("\n1 confirmed and 1 unconfirmed, in 3 runs\n")
    write_file("fixed", run_command("fix both.prog").stdout)
    expect listings_in(run_command("check fixed").stdout) == [Listing { ..entry, exposed_on: 10 }]

    write_file("plain", source.replace("# safe", "#"))
    expect listings_in(run_command("check plain").stdout) == [Listing { ..entry, exposed_on: 13 }]
  })
}

test "the count of marked entries has no commas" with scenarios {
  uses = "h = handle f;use h # safe;f = open a;".repeat(1200)
  with_tool(() => {
    write_file("many", source_of("func main;end;func idle f;{uses}end"))
    expect run_command("check many")
      == CommandResult { stdout: "0 confirmed and 0 unconfirmed (1200 marked safe), in 1 run\n" }
  })
}

fn records_in(source: Str) -> List<Text> { source.lines().map(line => "{line.cut('#').0.trim()}") }

test "marks change nothing but the entries that name them, and the report's counts" with scenarios {
  with_tool(() => {
    var left_out = 0, failures_on_marks = 0
    for seed in 460..540 {
      plain = if seed % 4 == 0 { careless_sample(seed) } else { sample(seed) }
      source = with_marks(plain.source, seed)
      lines = source.lines()
      commands = ["needs sample", "held sample numbers", "replay sample numbers --collect-at 9"]
      write_sample(plain)
      others = commands.map(command => run_command(command))
      (before, fixed) = (run_command("check sample numbers"), run_command("fix sample numbers"))

      write_file("sample", source)
      expect commands.map(command => run_command(command)) == others
      expect records_in(run_command("fix sample numbers").stdout) == records_in(fixed.stdout)
      after = run_command("check sample numbers")
      expect after.exit_code == before.exit_code and after.stderr == before.stderr
      failures = failures_in(after.stdout)
      expect failures == failures_in(before.stdout)

      (all, listed) = (listings_in(before.stdout), listings_in(after.stdout))
      expect not listed.any(entry => lines[entry.exposed_on - 1].ends_with("# safe"))
      for entry in all {
        expect listed.has(entry) or lines[entry.exposed_on - 1].ends_with("# safe")
      }

      count = all.size - listed.size
      aside = if count == 0 { "" } else { " ({count} marked safe)" }
      expect after.stdout.lines().last()
        == before.stdout.replace("{all.size} unconfirmed,", "{listed.size} unconfirmed{aside},")
          .lines()
          .last()

      left_out += count
      failures_on_marks += failures.count(
        failure => lines[number_in(failure, "confirmed: line ") - 1].ends_with("# safe")
      )
    }

    // The samples are worth little unless marks often fall on entries, and on failures.
    expect left_out >= 50 and failures_on_marks >= 20
  })
}

test "a server that lists its jobs still holds one socket at a time once it's fixed"
    with scenarios {
  source = """
    func connect job
      w = open sock
      set job sock w
      h = handle w
      return h
    end
    func main
      n = input
      label more
      job = new
      set job next jobs
      jobs = copy job
      n = sub n 1
      if n more
      p = copy jobs
      label next
      h = call connect p
      p = get p next
      use h
      if p next
    end

    """
  stdout = """
    confirmed: line 19 uses sock after its cleanup
      the wrapper is opened on line 2, and its handle is taken on line 4
      it's last reachable on line 18 (step 25008), and the use is step 25009
      replay: --input 1 --collect-at 25009
      fix: add `tie w` before line 4

    with 1 keep-alive instruction added, every replay passes
    1 confirmed and 0 unconfirmed, in 3 runs

    """
  with_tool(() => {
    write_file("jobs.prog", source)
    write_file("jobs.inputs", "5000\n")
    write_file("fixed", run_command("fix jobs.prog jobs.inputs").stdout)
    expect run_command("held fixed jobs.inputs").stdout.starts_with("input 1: 1 held ")
    expect run_command("check jobs.prog jobs.inputs") == CommandResult { exit_code: 1, stdout }
  })
}

test "a keep names the wrapper or a tied handle to it, and nothing else that leads to it"
    with scenarios {
  source = """
    func raw s
      w = get s file
      h = handle w
      return h
    end
    func main
      s = new
      w = open a.txt
      set s file w
      w = copy 0
      a = call raw s
      use a
      f = open b.txt
      o = new
      set o file f
      b = handle f
      use b
      g = open c.txt
      c = handle g
      tie g
      t = handle g
      g = copy 0
      use c
      p = open outer
      q = open inner
      set p part q
      d = handle q
      q = copy 0
      tie p
      u = handle p
      p = copy 0
      use d
    end

    """
  stdout = """
    confirmed: line 12 uses a.txt after its cleanup
      the wrapper is opened on line 8, and its handle is taken on line 3
      it's last reachable on line 3 (step 7), and the use is step 9
      replay: --input 1 --collect-at 9
      fix: add `tie w` before line 3

    confirmed: line 17 uses b.txt after its cleanup
      the wrapper is opened on line 13, and its handle is taken on line 16
      it's last reachable on line 16 (step 13), and the use is step 14
      replay: --input 1 --collect-at 14
      fix: add `keep f` after line 17

    confirmed: line 23 uses c.txt after its cleanup
      the wrapper is opened on line 18, and its handle is taken on line 19
      it's last reachable on line 21 (step 17), and the use is step 19
      replay: --input 1 --collect-at 19
      fix: add `keep t` after line 23

    confirmed: line 32 uses inner after its cleanup
      the wrapper is opened on line 25, and its handle is taken on line 27
      it's last reachable on line 30 (step 25), and the use is step 27
      replay: --input 1 --collect-at 27
      fix: add `tie q` before line 27

    unconfirmed: the handle taken on line 19 may outlive g
      it's used at line 23, which the fixes may not cover

    with 4 keep-alive instructions added, every replay passes
    4 confirmed and 1 unconfirmed, in 3 runs

    """
  fixed = source
    .replace("  h = handle w\n", "  tie w\n  h = handle w\n")
    .replace("  use b\n", "  use b\n  keep f\n")
    .replace("  use c\n", "  use c\n  keep t\n")
    .replace("  d = handle q\n", "  tie q\n  d = handle q\n")
  with_tool(() => {
    write_file("holders.prog", source)
    expect run_command("check holders.prog") == CommandResult { exit_code: 1, stdout }
    expect run_command("fix holders.prog") == CommandResult { stdout: fixed }
  })
}

test "each block that may open a file gets its own keep" with scenarios {
  source = """
    func main
      c = copy 0
      ok = copy 1
      if c a0
      w0 = open a
      h = handle w0
      label a0
      use h
      if ok b0
      return
      label b0
      if c a1
      w1 = open a
      h = handle w1
      label a1
      use h
      if ok b1
      return
      label b1
    end

    """
  stdout = """
    confirmed: line 8 uses a after its cleanup
      the wrapper is opened on line 5, and its handle is taken on line 6
      it's last reachable on line 6 (step 5), and the use is step 6
      replay: --input 1 --collect-at 6
      fix: add `keep w0` after line 8

    confirmed: line 16 uses a after its cleanup
      the wrapper is opened on line 13, and its handle is taken on line 14
      it's last reachable on line 14 (step 10), and the use is step 11
      replay: --input 1 --collect-at 11
      fix: add `keep w1` after line 16

    unconfirmed: the handle taken on line 6 may outlive w0
      it's used at line 16, which the fixes may not cover

    with 2 keep-alive instructions added, every replay passes
    2 confirmed and 1 unconfirmed, in 3 runs

    """
  with_tool(() => {
    write_file("blocks.prog", source)
    expect run_command("check blocks.prog") == CommandResult { exit_code: 1, stdout }
  })
}

test "one use of a list of handles gets a keep for each wrapper" with scenarios {
  source = """
    func main
      w0 = open sock
      h = handle w0
      c = new
      set c fd h
      set c next list
      list = copy c
      w1 = open sock
      h = handle w1
      c = new
      set c fd h
      set c next list
      list = copy c
      r = copy 100
      label round
      p = copy list
      label poll
      h = get p fd
      use h
      p = get p next
      if p poll
      r = sub r 1
      if r round
    end

    """
  stdout = """
    confirmed: line 19 uses sock after its cleanup
      the wrapper is opened on line 8, and its handle is taken on line 9
      it's last reachable on line 9 (step 8), and the use is step 16
      replay: --input 1 --collect-at 16
      fix: add `keep w1` after line 19

    confirmed: line 19 uses sock after its cleanup
      the wrapper is opened on line 2, and its handle is taken on line 3
      it's last reachable on line 3 (step 2), and the use is step 20
      replay: --input 1 --collect-at 20
      fix: add `keep w0` after line 19

    unconfirmed: the handle taken on line 3 may outlive w0
      it's stored at line 5, which the fixes may not cover

    unconfirmed: the handle taken on line 9 may outlive w1
      it's stored at line 11, which the fixes may not cover

    with 2 keep-alive instructions added, every replay passes
    2 confirmed and 2 unconfirmed, in 3 runs

    """
  with_tool(() => {
    write_file("poll.prog", source)
    expect run_command("check poll.prog") == CommandResult { exit_code: 1, stdout }
  })
}

test "a handle that's picked through temporaries is safe while every file is kept" with scenarios {
  source = """
    func main
      f0 = open a0
      f1 = open a1
      h = handle f0
      if 0 a0
      t0 = handle f0
      h = copy t0
      label a0
      use h
      if 0 a1
      t1 = handle f1
      h = copy t1
      label a1
      use h
      if 0 a2
      t2 = handle f0
      h = copy t2
      label a2
      use h
      keep f0
      keep f1
    end

    """
  with_tool(() => {
    write_file("pick.prog", source)
    expect run_command("check pick.prog")
      == CommandResult { stdout: "0 confirmed and 0 unconfirmed, in 1 run\n" }
  })
}

test "every command gives the line of the function that follows a missing end" with scenarios {
  command = each("check", "fix", "replay", "held", "needs")
  lost = """
    func write file
      h = handle file
      use h
    func main
      w = open log.txt
      call write w
    end

    """
  later = """
    func main
      call g
    end
    func f
      func = copy 1
      label top
    func g
      label top
    end

    """
  with_tool(() => {
    write_file("lost.prog", lost)
    expect run_command("{command} lost.prog")
      == trouble("lost.prog:4: expected `end` before the next function")
    write_file("later.prog", later)
    expect run_command("{command} later.prog")
      == trouble("later.prog:7: expected `end` before the next function")
  })
}
