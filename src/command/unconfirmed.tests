// The handles that `check` lists as unconfirmed.
import server/scenarios { CommandResult, run_command, write_file }
import /src/main { library, with_tool, write_sample }
import /src/samples { sample, with_marks }
import ./reports { Listing, failures_in, line_before_fixes, listings_in, number_in }

const only_suspected = """
  unconfirmed: the handle taken on line 2 may outlive file
    it's used at line 3, but no input made it fail

  0 confirmed and 1 unconfirmed, in 1 run

  """

test "a suspect that no input reaches isn't confirmed, or fixed" with scenarios {
  with_tool(() => {
    write_file("idle", "0")
    expect run_command("check library idle") == CommandResult { stdout: only_suspected }
    expect run_command("fix library idle") == CommandResult { stdout: library }
  })
}

test "a suspect whose wrapper a live object holds isn't confirmed" with scenarios {
  with_tool(() => {
    pooled = "  pool = new\n  set pool file file\n  call read file\n  keep pool\n"
    write_file("pooled", library.replace("  call read file\n", pooled))
    write_file("busy", "1")
    expect run_command("check pooled busy") == CommandResult { stdout: only_suspected }
  })
}

test "a handle that's picked through temporaries is safe while every file is kept" with scenarios {
  source = """
    func main
      f0 = open a0
      f1 = open a1
      h = handle f0
      if 0 a0
      t0 = handle f0
      h = copy t0
      label a0
      use h
      if 0 a1
      t1 = handle f1
      h = copy t1
      label a1
      use h
      if 0 a2
      t2 = handle f0
      h = copy t2
      label a2
      use h
      keep f0
      keep f1
    end

    """
  with_tool(() => {
    write_file("pick.prog", source)
    expect run_command("check pick.prog")
      == CommandResult { stdout: "0 confirmed and 0 unconfirmed, in 1 run\n" }
  })
}

test "a confirmed handle is listed again for a use that its fix doesn't cover" with scenarios {
  source = """
    func main
      f = open log.txt
      h = handle f
      use h
      more = input
      if more again
      return
      label again
      use h
    end

    """
  stdout = """
    confirmed: line 4 uses log.txt after its cleanup
      the wrapper is opened on line 2, and its handle is taken on line 3
      it's last reachable on line 3 (step 2), and the use is step 3
      replay: --input 1 --collect-at 3
      fix: add `keep f` after line 4

    unconfirmed: the handle taken on line 3 may outlive f
      it's used at line 9, which the fixes may not cover

    with 1 keep-alive instruction added, every replay passes
    1 confirmed and 1 unconfirmed, in 3 runs

    """
  with_tool(() => {
    write_file("again.prog", source)
    write_file("again.inputs", "0\n")
    expect run_command("check again.prog again.inputs") == CommandResult { exit_code: 1, stdout }
  })
}

test "what the fixes leave open takes its place among the other suspects" with scenarios {
  source = """
    func connect
      w = open sock
      h = handle w
      return h
    end
    func main
      s = call connect
      use s
      f = open a.txt
      g = open b.txt
      x = handle f
      y = handle g
      use x
      more = input
      if more again
      return
      label again
      use x
      use y
    end

    """
  stdout = """
    confirmed: line 8 uses sock after its cleanup
      the wrapper is opened on line 2, and its handle is taken on line 3
      it's last reachable on line 3 (step 3), and the use is step 5
      replay: --input 1 --collect-at 5
      fix: add `tie w` before line 3

    confirmed: line 13 uses a.txt after its cleanup
      the wrapper is opened on line 9, and its handle is taken on line 11
      it's last reachable on line 11 (step 8), and the use is step 10
      replay: --input 1 --collect-at 10
      fix: add `keep f` after line 13

    unconfirmed: the handle taken on line 11 may outlive f
      it's used at line 18, which the fixes may not cover

    unconfirmed: the handle taken on line 12 may outlive g
      it's used at line 19, but no input made it fail

    with 2 keep-alive instructions added, every replay passes
    2 confirmed and 2 unconfirmed, in 3 runs

    """
  with_tool(() => {
    write_file("mixed.prog", source)
    write_file("mixed.inputs", "0\n")
    expect run_command("check mixed.prog mixed.inputs") == CommandResult { exit_code: 1, stdout }
  })
}

test "a report lists all that checking the fixed program does, and the other handles as before"
    with scenarios {
  has_marks = each(false, true)
  with_tool(() => {
    var cleared = 0, exposures = List<Text>()
    for seed in 260..460 {
      var each_sample = sample(seed)
      if has_marks { each_sample.source = with_marks(each_sample.source, seed) }
      write_sample(each_sample)
      write_file("fixed", run_command("fix sample numbers").stdout)
      report = run_command("check sample numbers").stdout
      confirmed = Set.of(failures_in(report).map(failure => number_in(failure, "taken on line ")))
      listed = listings_in(report)
      expect listed.map(each => each.taken_on).is_sorted()
      expect number_in(report, " confirmed and ") == listed.size

      once_fixed = listings_in(run_command("check fixed numbers").stdout).map(each => Listing {
        ..each,
        taken_on: line_before_fixes(report, each.taken_on),
        exposed_on: line_before_fixes(report, each.exposed_on),
        ending: "which the fixes may not cover",
      })

      expect once_fixed.all(later => listed.any(each => each.taken_on == later.taken_on))
      left_open = listed.filter(each => confirmed.has(each.taken_on))
      expect left_open == once_fixed.filter(each => confirmed.has(each.taken_on))

      // If main returns at once, nothing is confirmed, and the suspects are those of the text.
      idle = each_sample.source.replace("main", "not_main") + "func main\nend\n"
      write_file("idle", idle)
      expect listed.filter(each => not confirmed.has(each.taken_on))
        == listings_in(run_command("check idle").stdout)
          .filter(each => not confirmed.has(each.taken_on))

      cleared += confirmed.size - left_open.size
      exposures.append(left_open.map(each => each.exposure))
    }

    // The samples are worth little unless the fixes clear some handles, and leave every kind open.
    expect cleared >= 20
    expect Set.of(exposures) == Set.of(["used", "passed on", "stored", "returned"])
  })
}
