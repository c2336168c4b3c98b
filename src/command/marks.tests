// Lines that are marked safe.
import server/scenarios { CommandResult, run_command, write_file }
import /src/main { library, trouble, with_tool, write_sample }
import /src/samples { careless_sample, sample, with_marks }
import /src/sources { source_of }
import ./reports { Listing, failures_in, listings_in, number_in }

const stream = """
  func read s
    w = get s file
    h = handle w
    use h  # safe: s holds the file
    keep s
  end
  func main
    w = open data.txt
    s = new
    set s file w
    call read s
  end

  """

test "an entry for a marked line is left out, and counted" with scenarios {
  with_tool(() => {
    write_file("stream.prog", stream)
    expect run_command("check stream.prog")
      == CommandResult { stdout: "0 confirmed and 0 unconfirmed (1 marked safe), in 1 run\n" }
  })
}

test "the inputs that are left out still come last" with scenarios {
  stdout = "0 confirmed and 0 unconfirmed (1 marked safe), in 2 runs, with 1 input left out\n"
  with_tool(() => {
    write_file(
      "stream.prog",
      stream.replace("call read s\n", "call read s\n  n = input\n  n = input\n"),
    )
    write_file("stream.inputs", "1 2\n1\n")
    expect run_command("check stream.prog stream.inputs") == CommandResult {
      ..trouble("stream.prog:13: on input 2, the input has no numbers left"),
      stdout,
    }
  })
}

test "a comment that only mentions safety isn't a mark" with scenarios {
  source = """
    func main
      w = open log.txt
      pin w
      a = copy w
      h = handle a
      use h#safe
      b = copy w
      h = handle b
      use h  # safe to call twice
      c = copy w
      h = handle c
      use h  # not safe
      d = copy w
      h = handle d
      use h  #   safe:
      e = copy w
      h = handle e
      use h  # Safe
    end

    """
  stdout = """
    unconfirmed: the handle taken on line 8 may outlive b
      it's used at line 9, but no input made it fail

    unconfirmed: the handle taken on line 11 may outlive c
      it's used at line 12, but no input made it fail

    unconfirmed: the handle taken on line 17 may outlive e
      it's used at line 18, but no input made it fail

    0 confirmed and 3 unconfirmed (2 marked safe), in 1 run

    """
  with_tool(() => {
    write_file("forms.prog", source)
    expect run_command("check forms.prog") == CommandResult { stdout }
  })
}

test "a mark covers each handle that's returned, stored or passed on at its line" with scenarios {
  source = """
    func both a b
      use a
      use b
    end
    func fd w
      h = handle w
      return h  # safe: callers keep w
    end
    func main
      src = open in.txt
      dst = open out.txt
      job = new
      set job src src
      set job dst dst
      r = call fd src
      use r
      t = handle dst
      set job raw t  # safe
      u = get job raw
      use u
      a = handle src
      b = handle dst
      call both a b  # safe
      keep job
    end

    """
  stdout = "0 confirmed and 0 unconfirmed (4 marked safe), in 1 run\n"
  with_tool(() => {
    write_file("places.prog", source)
    expect run_command("check places.prog") == CommandResult { stdout }
  })
}

test "a mark on a line that no entry names does nothing" with scenarios {
  source = """
    func read s  # safe
      w = get s file
      h = handle w  # safe
      # safe
      use h
      keep s  # safe
    end
    func main
      w = open data.txt
      s = new
      set s file w
      call read s  # safe
    end

    """
  stdout = """
    unconfirmed: the handle taken on line 3 may outlive w
      it's used at line 5, but no input made it fail

    0 confirmed and 1 unconfirmed, in 1 run

    """
  with_tool(() => {
    write_file("elsewhere.prog", source)
    expect run_command("check elsewhere.prog") == CommandResult { stdout }
  })
}

const retry = """
  func main
    f = open log.txt
    h = handle f
    use h
    if 1 done
    use h  # safe: never runs
    label done
  end

  """

test "a mark covers a line that the fixes may not, and fix keeps it" with scenarios {
  stdout = """
    confirmed: line 4 uses log.txt after its cleanup
      the wrapper is opened on line 2, and its handle is taken on line 3
      it's last reachable on line 3 (step 2), and the use is step 3
      replay: --input 1 --collect-at 3
      fix: add `keep f` after line 4

    with 1 keep-alive instruction added, every replay passes
    1 confirmed and 0 unconfirmed (1 marked safe), in 3 runs

    """
  with_tool(() => {
    write_file("retry.prog", retry)
    expect run_command("check retry.prog") == CommandResult { exit_code: 1, stdout }
    expect run_command("fix retry.prog")
      == CommandResult { stdout: retry.replace("  use h\n", "  use h\n  keep f\n") }
  })
}

test "a failure is confirmed and fixed even on a marked line" with scenarios {
  marked = library.replace("use fd\n", "use fd  # safe\n")
  with_tool(() => {
    write_file("marked", marked)
    expect run_command("check marked inputs") == run_command("check library inputs")
    expect run_command("fix marked inputs")
      == CommandResult { stdout: marked.replace("# safe\n", "# safe\n  keep file\n") }
  })
}

// The marked line is found first, but the keep for `a` covers it, which leaves only line 9.
// See rule 7 of NOTES.md.
test "a handle is listed for its unmarked line, both before and after a fix" with scenarios {
  source = """
    func main
      f = open log.txt
      a = handle f
      b = handle f
      if 0 rare
      label back
      use a
      if 1 done
      use b
      label done
      return
      label rare
      use b  # safe: never runs
      jump back
    end

    """
  entry = Listing {
    taken_on: 4,
    wrapper: "f",
    exposure: "used",
    exposed_on: 9,
    ending: "but no input made it fail",
  }

  with_tool(() => {
    write_file("both.prog", source)
    report = run_command("check both.prog").stdout
    expect listings_in(report) == [entry]
    expect report.ends_with("\n1 confirmed and 1 unconfirmed, in 3 runs\n")
    write_file("fixed", run_command("fix both.prog").stdout)
    expect listings_in(run_command("check fixed").stdout) == [Listing { ..entry, exposed_on: 10 }]

    write_file("plain", source.replace("# safe", "#"))
    expect listings_in(run_command("check plain").stdout) == [Listing { ..entry, exposed_on: 13 }]
  })
}

test "a mark hides neither a failure on its line nor a use on the next" with scenarios {
  source = """
    func main
      f = open a.txt
      h = handle f
      use h  # safe: checked by hand
      w = open b.txt
      pin w
      g = copy w
      k = handle g
      use k  # safe: pinned
      use k
    end

    """
  stdout = """
    confirmed: line 4 uses a.txt after its cleanup
      the wrapper is opened on line 2, and its handle is taken on line 3
      it's last reachable on line 3 (step 2), and the use is step 3
      replay: --input 1 --collect-at 3
      fix: add `keep f` after line 4

    unconfirmed: the handle taken on line 8 may outlive g
      it's used at line 10, but no input made it fail

    with 1 keep-alive instruction added, every replay passes
    1 confirmed and 1 unconfirmed, in 3 runs

    """
  with_tool(() => {
    write_file("marks.prog", source)
    expect run_command("check marks.prog") == CommandResult { exit_code: 1, stdout }
  })
}

test "a mark in a shared helper covers a caller that doesn't keep the wrapper" with scenarios {
  source = """
    func fd w
      h = handle w
      return h  # safe: callers keep w
    end
    func main
      f = open a.txt
      a = call fd f
      use a
      keep f
      if 1 done
      g = open b.txt
      b = call fd g
      use b
      label done
    end

    """
  with_tool(() => {
    write_file("callers.prog", source)
    expect run_command("check callers.prog")
      == CommandResult { stdout: "0 confirmed and 0 unconfirmed (1 marked safe), in 1 run\n" }
  })
}

test "the count of marked entries has no commas" with scenarios {
  uses = "h = handle f;use h # safe;f = open a;".repeat(1200)
  with_tool(() => {
    write_file("many", source_of("func main;end;func idle f;{uses}end"))
    expect run_command("check many")
      == CommandResult { stdout: "0 confirmed and 0 unconfirmed (1200 marked safe), in 1 run\n" }
  })
}

fn records_in(source: Str) -> List<Text> { source.lines().map(line => "{line.cut('#').0.trim()}") }

test "marks change nothing but the entries that name them, and the report's counts" with scenarios {
  with_tool(() => {
    var left_out = 0, failures_on_marks = 0
    for seed in 460..540 {
      plain = if seed % 4 == 0 { careless_sample(seed) } else { sample(seed) }
      source = with_marks(plain.source, seed)
      lines = source.lines()
      commands = ["needs sample", "held sample numbers", "replay sample numbers --collect-at 9"]
      write_sample(plain)
      others = commands.map(command => run_command(command))
      (before, fixed) = (run_command("check sample numbers"), run_command("fix sample numbers"))

      write_file("sample", source)
      expect commands.map(command => run_command(command)) == others
      expect records_in(run_command("fix sample numbers").stdout) == records_in(fixed.stdout)
      after = run_command("check sample numbers")
      expect after.exit_code == before.exit_code and after.stderr == before.stderr
      failures = failures_in(after.stdout)
      expect failures == failures_in(before.stdout)

      (all, listed) = (listings_in(before.stdout), listings_in(after.stdout))
      expect not listed.any(entry => lines[entry.exposed_on - 1].ends_with("# safe"))
      for entry in all {
        expect listed.has(entry) or lines[entry.exposed_on - 1].ends_with("# safe")
      }

      count = all.size - listed.size
      aside = if count == 0 { "" } else { " ({count} marked safe)" }
      expect after.stdout.lines().last()
        == before.stdout.replace("{all.size} unconfirmed,", "{listed.size} unconfirmed{aside},")
          .lines()
          .last()

      left_out += count
      failures_on_marks += failures.count(
        failure => lines[number_in(failure, "confirmed: line ") - 1].ends_with("# safe")
      )
    }

    // The samples are worth little unless marks often fall on entries, and on failures.
    expect left_out >= 50 and failures_on_marks >= 20
  })
}
