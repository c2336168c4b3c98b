// The inputs that are left out because they have a fault.
import server/scenarios { CommandResult, run_command, write_file }
import /src/main { trouble, with_tool, write_sample }
import /src/model
import /src/samples { Sample, careless_sample }
import ./reports { number_in }

test "an endless recursion on one input loses only that input" with scenarios {
  source = """
    func down n
      if n more
      return
      label more
      n = sub n 1
      call down n
    end
    func main
      n = input
      call down n
      f = open log.txt
      h = handle f
      use h
    end

    """
  stdout = """
    confirmed: line 13 uses log.txt after its cleanup
      the wrapper is opened on line 11, and its handle is taken on line 12
      it's last reachable on line 12 (step 10), and the use is step 11
      replay: --input 2 --collect-at 11 --max-steps 100
      fix: add `keep f` after line 13

    with 1 keep-alive instruction added, every replay passes
    1 confirmed and 0 unconfirmed, in 4 runs, with 1 input left out

    """
  with_tool(() => {
    write_file("down.prog", source)
    write_file("down.inputs", "-1\n1\n")
    expect run_command("check down.prog down.inputs --max-steps 100")
      == CommandResult { ..trouble("down.prog:6: on input 1, the run goes past step 100"), stdout }
  })
}

test "a use after the program's own close is a fault, and unread numbers aren't" with scenarios {
  source = """
    func main
      f = open log.txt
      h = handle f
      early = input
      if early shut
      label back
      use h
      close f
      return
      label shut
      close f
      jump back
    end

    """
  with_tool(() => {
    write_file("shut.prog", source)
    write_file("shut.inputs", "0 1 1\n1\n")
    expect run_command("check shut.prog shut.inputs") == CommandResult {
      ..trouble("shut.prog:7: on input 2, the program has already closed this resource"),
      stdout: "0 confirmed and 0 unconfirmed, in 2 runs, with 1 input left out\n",
    }
  })
}

const short = """
  func main
    f = open dev
    h = handle f
    go = input
    if go work
    return
    label work
    use h
    n = input
  end

  """

fn running_out(input_lines: [Int], stdout: Str) -> CommandResult {
  faults =
    input_lines.map(line => "toosoon: short:9: on input {line}, the input has no numbers left\n")
  CommandResult { exit_code: 2, stdout, stderr: faults.join("") }
}

test "a closed use before a fault is left out with its input" with scenarios {
  stdout = """
    unconfirmed: the handle taken on line 3 may outlive f
      it's used at line 8, but no input made it fail

    0 confirmed and 1 unconfirmed, in 3 runs, with 2 inputs left out

    """
  with_tool(() => {
    write_file("short", short)
    write_file("numbers", "1\n0\n2\n")
    expect run_command("check short numbers") == running_out([1, 3], stdout)
    expect run_command("fix short numbers") == running_out([1, 3], short)
  })
}

test "fix adds what the other inputs call for" with scenarios {
  with_tool(() => {
    write_file("short", short)
    write_file("numbers", "1\n1 7\n")
    expect run_command("fix short numbers")
      == running_out([1], short.replace("  use h\n", "  use h\n  keep f\n"))
  })
}

test "if every input has a fault, each is told and nothing is printed" with scenarios {
  command = each("check", "fix", "held")
  with_tool(() => {
    write_file("short", short)
    write_file("numbers", "1\n\n# Again.\n1\n")
    expect run_command("{command} short numbers") == running_out([1, 4], "")

    // A line that can't be parsed isn't a fault, and still stops everything.
    expect run_command("{command} short bad") == trouble("bad:2: `x` isn't a 64-bit whole number")
  })
}

test "what's printed is what the inputs with no fault would give alone" with scenarios {
  with_tool(() => {
    var mixed = 0
    for seed in 0..120 {
      source = careless_sample(seed).source
      lists = List.filled_by(4, i => [i % 2] + careless_sample(seed + 2 * i).inputs[1])
      write_sample(Sample { source, inputs: lists })

      // One input has just enough steps, so any longer one is left out.
      limit = model.run(source, lists[seed % 4], _ => false).steps catch _ { 1000 }

      // A blank line takes the place of each faulty input, so the others keep their lines.
      var others = copy lists, stderr = "", left_out = 0
      for index, numbers in lists {
        _ = model.run(source, numbers, _ => false, limit) catch stop {
          stderr.add("toosoon: sample:{stop.line}: on input {index + 1}, {stop.message}\n")
          others[index] = []
          left_out += 1
          continue
        }
      }

      check = "check sample numbers --max-steps {limit}"
      fix = "fix sample numbers --max-steps {limit}"
      (checked, fixed) = (run_command(check), run_command(fix))
      expect checked.stderr == stderr and fixed.stderr == stderr
      expect (checked.exit_code == 2) == (left_out > 0) and (fixed.exit_code == 2) == (left_out > 0)
      if left_out == lists.size {
        expect checked.stdout == "" and fixed.stdout == ""
      } else if left_out > 0 {
        write_sample(Sample { source, inputs: others })
        expect fixed.stdout == run_command(fix).stdout

        alone = run_command(check)
        (findings, _) = alone.stdout.cut_text(" unconfirmed, in ")
        runs = number_in(alone.stdout, " unconfirmed, in ") + left_out
        count = if left_out == 1 { "1 input" } else { "{left_out} inputs" }
        expect checked.stdout == "{findings} unconfirmed, in {runs} runs, with {count} left out\n"
        mixed += Int(alone.exit_code == 1)
      }
    }

    // The samples are worth little unless faults and failures often come together.
    expect mixed >= 15
  })
}
