// What a `tie` keeps alive, and that it fixes a server without a leak.
import server/scenarios { CommandResult, run_command, write_file }
import /src/main { with_tool }

test "a tied handle in a field keeps its wrapper, unless the field is the wrapper's own"
    with scenarios {
  source = """
    func main
      w = open log.txt
      early = handle w
      tie w
      late = handle w
      set w own late
      box = new
      set box h late
      use early
      set box h 0
      use early
      keep box
    end

    """
  stdout = """
    step 9: line 11 uses log.txt, which the collection at step 9 closed
    failed after 10 steps

    """
  with_tool(() => {
    write_file("box.prog", source)
    expect run_command("replay box.prog --collect-at 7 --collect-at 9")
      == CommandResult { exit_code: 1, stdout }
  })
}

test "a tied handle can be kept or pinned, and a tie of a handle marks nothing" with scenarios {
  source = """
    func main
      f = open a.txt
      a = handle f
      tie f
      t = handle f
      g = open b.txt
      b = handle g
      tie g
      u = handle g
      pin u
      k = open c.txt
      c = handle k
      tie c
      use a
      keep t
      use b
      use c
      use a
    end

    """
  stdout = """
    step 11: line 17 uses c.txt, which the collection at step 9 closed
    step 12: line 18 uses a.txt, which the collection at step 10 closed
    failed after 13 steps

    """
  with_tool(() => {
    write_file("three.prog", source)
    expect run_command("replay three.prog --collect-at 9 --collect-at 10")
      == CommandResult { exit_code: 1, stdout }
  })
}

test "tie needs its variable, and can still be a name" with scenarios {
  source = """
    func main
      tie = open a.txt
      h = handle tie
      tie tie
      use h
    end

    """
  stdout = """
    line 4: last needs tie
    line 5: last needs h

    """
  with_tool(() => {
    write_file("name.prog", source)
    expect run_command("needs name.prog") == CommandResult { stdout }
  })
}

test "only a tie just before a handle clears it, and any other counts as a keep" with scenarios {
  source = """
    func connect
      w = open a.txt
      tie w
      # The caller only gets the handle.
      h = handle w
      return h
    end
    func raw w
      h = handle w
      return h
    end
    func main
      a = call connect
      use a
      f = open b.txt
      tie f
      b = call raw f
      use b
      g = open c.txt
      c = handle g
      tie g
      use c
    end

    """
  stdout = """
    confirmed: line 22 uses c.txt after its cleanup
      the wrapper is opened on line 19, and its handle is taken on line 20
      it's last reachable on line 21 (step 12), and the use is step 13
      replay: --input 1 --collect-at 13
      fix: add `keep g` after line 22

    unconfirmed: the handle taken on line 9 may outlive w
      it's returned at line 10, but no input made it fail

    with 1 keep-alive instruction added, every replay passes
    1 confirmed and 1 unconfirmed, in 3 runs

    """
  with_tool(() => {
    write_file("where.prog", source)
    expect run_command("check where.prog") == CommandResult { exit_code: 1, stdout }
  })
}

const serve = """
  func connect
    w = open sock
    h = handle w
    s = new
    set s fd h
    return s
  end
  func main
    n = input
    label next
    s = call connect
    h = get s fd
    use h
    n = sub n 1
    if n next
  end

  """

fn serve_with(record: Str) -> Text { serve.replace("  h = handle", "  {record}\n  h = handle") }

test "a helper that forgets its wrapper is fixed by a tie" with scenarios {
  with_tool(() => {
    write_file("serve.prog", serve)
    write_file("serve.inputs", "1200\n1\n")
    expect run_command("fix serve.prog serve.inputs")
      == CommandResult { stdout: serve_with("tie w") }
  })
}

test "held shows that a pin leaks every socket, and that a tie doesn't" with scenarios {
  pinned = """
    input 1: 1200 held at step 11994 (line 4)
      1200 of sock, opened on line 2
    input 2: 1 held at step 4 (line 4)
      1 of sock, opened on line 2

    """
  tied = """
    input 1: 1 held at step 4 (line 4)
      1 of sock, opened on line 2
    input 2: 1 held at step 4 (line 4)
      1 of sock, opened on line 2

    """
  with_tool(() => {
    write_file("pinned.prog", serve_with("pin w"))
    write_file("tied.prog", serve_with("tie w"))
    write_file("serve.inputs", "1200\n1\n")
    expect run_command("held pinned.prog serve.inputs") == CommandResult { stdout: pinned }
    expect run_command("held tied.prog serve.inputs") == CommandResult { stdout: tied }
  })
}

test "a server that lists its jobs still holds one socket at a time once it's fixed"
    with scenarios {
  source = """
    func connect job
      w = open sock
      set job sock w
      h = handle w
      return h
    end
    func main
      n = input
      label more
      job = new
      set job next jobs
      jobs = copy job
      n = sub n 1
      if n more
      p = copy jobs
      label next
      h = call connect p
      p = get p next
      use h
      if p next
    end

    """
  stdout = """
    confirmed: line 19 uses sock after its cleanup
      the wrapper is opened on line 2, and its handle is taken on line 4
      it's last reachable on line 18 (step 25008), and the use is step 25009
      replay: --input 1 --collect-at 25009
      fix: add `tie w` before line 4

    with 1 keep-alive instruction added, every replay passes
    1 confirmed and 0 unconfirmed, in 3 runs

    """
  with_tool(() => {
    write_file("jobs.prog", source)
    write_file("jobs.inputs", "5000\n")
    write_file("fixed", run_command("fix jobs.prog jobs.inputs").stdout)
    expect run_command("held fixed jobs.inputs").stdout.starts_with("input 1: 1 held ")
    expect run_command("check jobs.prog jobs.inputs") == CommandResult { exit_code: 1, stdout }
  })
}
