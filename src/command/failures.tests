// The failures that `check` confirms, and the replay that it gives for each.
import server/scenarios { CommandResult, run_command, write_file }
import /src/main { trouble, with_tool, write_sample }
import /src/model
import /src/samples { sample }
import /src/sources { main_with }
import ./reports { between, failures_in, number_in }

test "check confirms a failure on the input that reaches it" with scenarios {
  stdout = """
    confirmed: line 3 uses data.txt after its cleanup
      the wrapper is opened on line 7, and its handle is taken on line 2
      it's last reachable on line 2 (step 5), and the use is step 6
      replay: --input 2 --collect-at 6
      fix: add `keep file` after line 3

    with 1 keep-alive instruction added, every replay passes
    1 confirmed and 0 unconfirmed, in 4 runs

    """
  with_tool(() => {
    expect run_command("check library inputs") == CommandResult { exit_code: 1, stdout }
    expect run_command("check library")
      == trouble("library:8: on input 1, the input has no numbers left")
  })
}

test "a wrapper is last reachable where the object that holds it is kept" with scenarios {
  source = main_with("f = open a;o = new;set o file f;h = handle f;keep o;use h")
  with_tool(() => {
    write_file("early", source)
    expect run_command("check early").stdout.lines()[2]
      == "  it's last reachable on line 6 (step 4), and the use is step 5"
  })
}

test "two uses of one resource each get their own replay" with scenarios {
  source = """
    func main
      f = open log.txt
      h = handle f
      use h
      use h
    end

    """
  stdout = """
    confirmed: line 4 uses log.txt after its cleanup
      the wrapper is opened on line 2, and its handle is taken on line 3
      it's last reachable on line 3 (step 2), and the use is step 3
      replay: --input 1 --collect-at 3
      fix: add `keep f` after line 5

    confirmed: line 5 uses log.txt after its cleanup
      the wrapper is opened on line 2, and its handle is taken on line 3
      it's last reachable on line 3 (step 2), and the use is step 4
      replay: --input 1 --collect-at 4
      fix: add `keep f` after line 5

    with 1 keep-alive instruction added, every replay passes
    2 confirmed and 0 unconfirmed, in 3 runs

    """
  with_tool(() => {
    write_file("twice.prog", source)
    expect run_command("check twice.prog") == CommandResult { exit_code: 1, stdout }
  })
}

test "one use that fails for two callers gets a replay for each" with scenarios {
  source = """
    func raw h
      use h
    end
    func main
      go = input
      if go work
      return
      label work
      f = open dev
      h = handle f
      call raw h
      jump later
      label later
      call raw h
    end

    """
  stdout = """
    confirmed: line 2 uses dev after its cleanup
      the wrapper is opened on line 9, and its handle is taken on line 10
      it's last reachable on line 10 (step 4), and the use is step 6
      replay: --input 3 --collect-at 6
      fix: add `keep f` after line 11

    confirmed: line 2 uses dev after its cleanup
      the wrapper is opened on line 9, and its handle is taken on line 10
      it's last reachable on line 10 (step 4), and the use is step 10
      replay: --input 3 --collect-at 10
      fix: add `keep f` after line 14

    with 2 keep-alive instructions added, every replay passes
    2 confirmed and 0 unconfirmed, in 4 runs

    """
  with_tool(() => {
    write_file("one.prog", source)
    write_file("one.inputs", "# Whether to work.\n0\n1\n")
    expect run_command("check one.prog one.inputs") == CommandResult { exit_code: 1, stdout }
  })
}

const two_files = """
  func fd file
    h = handle file
    return h
  end
  func raw h
    use h
  end
  func main
    src = open in.txt
    dst = open out.txt
    a = call fd src
    b = call fd dst
    call raw a
    call raw b
  end

  """

test "two files that fail on the same lines each get their own replay" with scenarios {
  stdout = """
    confirmed: line 6 uses in.txt after its cleanup
      the wrapper is opened on line 9, and its handle is taken on line 2
      it's last reachable on line 2 (step 4), and the use is step 10
      replay: --input 1 --collect-at 10
      fix: add `keep src` after line 13

    confirmed: line 6 uses out.txt after its cleanup
      the wrapper is opened on line 10, and its handle is taken on line 2
      it's last reachable on line 2 (step 7), and the use is step 13
      replay: --input 1 --collect-at 13
      fix: add `keep dst` after line 14

    unconfirmed: the handle taken on line 2 may outlive file
      it's returned at line 3, which the fixes may not cover

    with 2 keep-alive instructions added, every replay passes
    2 confirmed and 1 unconfirmed, in 3 runs

    """
  with_tool(() => {
    write_file("two.prog", two_files)
    expect run_command("check two.prog") == CommandResult { exit_code: 1, stdout }
  })
}

test "the second file's replay shows that file, until it's kept alive" with scenarios {
  stdout = """
    step 13: line 6 uses out.txt, which the collection at step 13 closed
    failed after 15 steps

    """
  fixed =
    two_files.replace("raw a\n", "raw a\n  keep src\n").replace("raw b\n", "raw b\n  keep dst\n")
  with_tool(() => {
    write_file("two.prog", two_files)
    expect run_command("replay two.prog --input 1 --collect-at 13")
      == CommandResult { exit_code: 1, stdout }
    write_file("fixed.prog", fixed)
    expect run_command("replay fixed.prog --input 1 --collect-at 13")
      == CommandResult { stdout: "passed after 15 steps\n" }
  })
}

test "two resources with the same name each get their own replay" with scenarios {
  source = """
    func make
      w = open sock
      return w
    end
    func fd w
      h = handle w
      return h
    end
    func raw h
      use h
    end
    func main
      x = call make
      y = call make
      a = call fd x
      b = call fd y
      call raw a
      call raw b
    end

    """
  stdout = """
    confirmed: line 10 uses sock after its cleanup
      the wrapper is opened on line 2, and its handle is taken on line 6
      it's last reachable on line 6 (step 8), and the use is step 14
      replay: --input 1 --collect-at 14
      fix: add `keep x` after line 17

    confirmed: line 10 uses sock after its cleanup
      the wrapper is opened on line 2, and its handle is taken on line 6
      it's last reachable on line 6 (step 11), and the use is step 17
      replay: --input 1 --collect-at 17
      fix: add `keep y` after line 18

    unconfirmed: the handle taken on line 6 may outlive w
      it's returned at line 7, which the fixes may not cover

    with 2 keep-alive instructions added, every replay passes
    2 confirmed and 1 unconfirmed, in 3 runs

    """
  with_tool(() => {
    write_file("same.prog", source)
    expect run_command("check same.prog") == CommandResult { exit_code: 1, stdout }
  })
}

// This goes by what's printed alone, as a user would.
test "each replay in a report shows its own failure first, and passes once it's fixed"
    with scenarios {
  with_tool(() => {
    var later_failures = 0
    for seed in 0..100 {
      each_sample = sample(seed)
      write_sample(each_sample)
      write_file("fixed", run_command("fix sample numbers").stdout)
      for index, failure in failures_in(run_command("check sample numbers").stdout) {
        use = between(failure, "confirmed: ", " after its cleanup")
        step = between(failure, "the use is step ", "\n")
        timing = between(failure, "replay: ", "\n")
        shown = run_command("replay sample numbers {timing}")
        expect shown.exit_code == 1
        expect shown.stdout.lines()[0]
          == "step {step}: {use}, which the collection at step {step} closed"
        expect timing.count("--collect-at") == 1
        expect run_command("replay fixed numbers {timing}").exit_code == 0
        later_failures += Int(index > 0)
      }
    }

    // The samples are worth little unless failures often come after others.
    expect later_failures >= 50
  })
}

test "a report's lines, steps and exit code are the model's" with scenarios {
  with_tool(() => {
    for seed in 100..160 {
      each_sample = sample(seed)
      write_sample(each_sample)
      checked = run_command("check sample numbers")
      outcomes =
        each_sample.inputs.map(numbers => model.run(each_sample.source, numbers, _ => true))
      var reported = Set<(Int, Int)>()
      for failure in failures_in(checked.stdout) {
        use = model.Use {
          step: number_in(failure, "the use is step "),
          line: number_in(failure, "confirmed: line "),
          taken_on: number_in(failure, "taken on line "),
          opened_on: number_in(failure, "opened on line "),
          collected: number_in(failure, "(step ") + 1,
        }

        expect outcomes[number_in(failure, "--input ") - 1].uses.has(use)
        opening = each_sample.source.lines()[use.opened_on - 1].cut('#').0.words().last()
        expect opening == between(failure, " uses ", " after its cleanup")
        reported.add((use.line, use.taken_on))
      }

      expected = outcomes.flat_map(outcome => outcome.uses.map(use => (use.line, use.taken_on)))
      expect reported == Set.of(expected)
      expect checked.exit_code == if expected.is_empty() { 0 } else { 1 }
    }
  })
}
