// The keeps and ties that `check` proposes, and that `fix` adds.
import server/scenarios { CommandResult, run_command, write_file }
import /src/main { library, with_tool, write_sample }
import /src/model
import /src/samples { sample }
import ./reports { follow_advice }

test "fix prints a program that passes the same replay" with scenarios {
  with_tool(() => {
    fixed = library.replace("  use fd\n", "  use fd\n  keep file\n")
    expect run_command("fix library inputs") == CommandResult { stdout: fixed }
    write_file("fixed", fixed)
    expect run_command("replay fixed inputs --input 2 --collect-at 6")
      == CommandResult { stdout: "passed after 8 steps\n" }
    expect run_command("check fixed inputs")
      == CommandResult { stdout: "0 confirmed and 0 unconfirmed, in 2 runs\n" }
    expect run_command("fix fixed inputs") == CommandResult { stdout: fixed }
  })
}

test "each added line is indented like its neighbor, and no final newline is added" with scenarios {
  source = "func main\n\tf = open a.txt\n\th = handle f\n    use h  # read it\n"
    + "\tg = open b.txt\n\t\tg = handle g\n\tuse g\nend"
  stdout = "func main\n\tf = open a.txt\n\th = handle f\n    use h  # read it\n    keep f\n"
    + "\tg = open b.txt\n\t\ttie g\n\t\tg = handle g\n\tuse g\nend"
  with_tool(() => {
    write_file("ragged.prog", source)
    expect run_command("fix ragged.prog") == CommandResult { stdout }
  })
}

test "a keep names the wrapper or a tied handle to it, and nothing else that leads to it"
    with scenarios {
  source = """
    func raw s
      w = get s file
      h = handle w
      return h
    end
    func main
      s = new
      w = open a.txt
      set s file w
      w = copy 0
      a = call raw s
      use a
      f = open b.txt
      o = new
      set o file f
      b = handle f
      use b
      g = open c.txt
      c = handle g
      tie g
      t = handle g
      g = copy 0
      use c
      p = open outer
      q = open inner
      set p part q
      d = handle q
      q = copy 0
      tie p
      u = handle p
      p = copy 0
      use d
    end

    """
  stdout = """
    confirmed: line 12 uses a.txt after its cleanup
      the wrapper is opened on line 8, and its handle is taken on line 3
      it's last reachable on line 3 (step 7), and the use is step 9
      replay: --input 1 --collect-at 9
      fix: add `tie w` before line 3

    confirmed: line 17 uses b.txt after its cleanup
      the wrapper is opened on line 13, and its handle is taken on line 16
      it's last reachable on line 16 (step 13), and the use is step 14
      replay: --input 1 --collect-at 14
      fix: add `keep f` after line 17

    confirmed: line 23 uses c.txt after its cleanup
      the wrapper is opened on line 18, and its handle is taken on line 19
      it's last reachable on line 21 (step 17), and the use is step 19
      replay: --input 1 --collect-at 19
      fix: add `keep t` after line 23

    confirmed: line 32 uses inner after its cleanup
      the wrapper is opened on line 25, and its handle is taken on line 27
      it's last reachable on line 30 (step 25), and the use is step 27
      replay: --input 1 --collect-at 27
      fix: add `tie q` before line 27

    unconfirmed: the handle taken on line 19 may outlive g
      it's used at line 23, which the fixes may not cover

    with 4 keep-alive instructions added, every replay passes
    4 confirmed and 1 unconfirmed, in 3 runs

    """
  fixed = source
    .replace("  h = handle w\n", "  tie w\n  h = handle w\n")
    .replace("  use b\n", "  use b\n  keep f\n")
    .replace("  use c\n", "  use c\n  keep t\n")
    .replace("  d = handle q\n", "  tie q\n  d = handle q\n")
  with_tool(() => {
    write_file("holders.prog", source)
    expect run_command("check holders.prog") == CommandResult { exit_code: 1, stdout }
    expect run_command("fix holders.prog") == CommandResult { stdout: fixed }
  })
}

test "each block that may open a file gets its own keep" with scenarios {
  source = """
    func main
      c = copy 0
      ok = copy 1
      if c a0
      w0 = open a
      h = handle w0
      label a0
      use h
      if ok b0
      return
      label b0
      if c a1
      w1 = open a
      h = handle w1
      label a1
      use h
      if ok b1
      return
      label b1
    end

    """
  stdout = """
    confirmed: line 8 uses a after its cleanup
      the wrapper is opened on line 5, and its handle is taken on line 6
      it's last reachable on line 6 (step 5), and the use is step 6
      replay: --input 1 --collect-at 6
      fix: add `keep w0` after line 8

    confirmed: line 16 uses a after its cleanup
      the wrapper is opened on line 13, and its handle is taken on line 14
      it's last reachable on line 14 (step 10), and the use is step 11
      replay: --input 1 --collect-at 11
      fix: add `keep w1` after line 16

    unconfirmed: the handle taken on line 6 may outlive w0
      it's used at line 16, which the fixes may not cover

    with 2 keep-alive instructions added, every replay passes
    2 confirmed and 1 unconfirmed, in 3 runs

    """
  with_tool(() => {
    write_file("blocks.prog", source)
    expect run_command("check blocks.prog") == CommandResult { exit_code: 1, stdout }
  })
}

test "one use of a list of handles gets a keep for each wrapper" with scenarios {
  source = """
    func main
      w0 = open sock
      h = handle w0
      c = new
      set c fd h
      set c next list
      list = copy c
      w1 = open sock
      h = handle w1
      c = new
      set c fd h
      set c next list
      list = copy c
      r = copy 100
      label round
      p = copy list
      label poll
      h = get p fd
      use h
      p = get p next
      if p poll
      r = sub r 1
      if r round
    end

    """
  stdout = """
    confirmed: line 19 uses sock after its cleanup
      the wrapper is opened on line 8, and its handle is taken on line 9
      it's last reachable on line 9 (step 8), and the use is step 16
      replay: --input 1 --collect-at 16
      fix: add `keep w1` after line 19

    confirmed: line 19 uses sock after its cleanup
      the wrapper is opened on line 2, and its handle is taken on line 3
      it's last reachable on line 3 (step 2), and the use is step 20
      replay: --input 1 --collect-at 20
      fix: add `keep w0` after line 19

    unconfirmed: the handle taken on line 3 may outlive w0
      it's stored at line 5, which the fixes may not cover

    unconfirmed: the handle taken on line 9 may outlive w1
      it's stored at line 11, which the fixes may not cover

    with 2 keep-alive instructions added, every replay passes
    2 confirmed and 2 unconfirmed, in 3 runs

    """
  with_tool(() => {
    write_file("poll.prog", source)
    expect run_command("check poll.prog") == CommandResult { exit_code: 1, stdout }
  })
}

test "following a report's advice gives the program that fix prints, and the model can't break it"
    with scenarios {
  with_tool(() => {
    var ties = 0, keeps = 0
    for seed in 160..260 {
      each_sample = sample(seed)
      write_sample(each_sample)
      report = run_command("check sample numbers").stdout
      by_hand = follow_advice(each_sample.source, report)
      expect run_command("fix sample numbers").stdout.lines().map(line => "{line.trim()}")
        == by_hand
      for numbers in each_sample.inputs {
        outcome = model.run(by_hand.join("\n"), numbers, _ => true)
        expect outcome.uses.is_empty()
        expect outcome.steps == model.run(each_sample.source, numbers, _ => false).steps
      }

      expect not report.contains("`pin ")
      ties += report.count("`tie ")
      keeps += report.count("`keep ")
    }

    expect ties >= 20 and keeps >= 20
  })
}
