// `replay`, which runs one input with chosen collections.
import server/scenarios { CommandResult, run_command, write_file }
import /src/main { trouble, with_tool }

test "a replay fails only if its collection is timed precisely" with scenarios {
  step = each(1..=8)
  failed = """
    step 6: line 3 uses data.txt, which the collection at step 6 closed
    failed after 8 steps

    """
  with_tool(() => {
    expect run_command("replay library inputs --input 2 --collect-at {step}")
      == if step == 6 {
        CommandResult { exit_code: 1, stdout: failed }
      } else {
        CommandResult { stdout: "passed after 8 steps\n" }
      }
  })
}

test "a replay takes the first input by default, and collections in any order" with scenarios {
  with_tool(() => {
    expect run_command("replay library inputs")
      == CommandResult { stdout: "passed after 4 steps\n" }
    steps = "--collect-at 6 --collect-at 2 --collect-at 2"
    expect run_command("replay library inputs --input 2 {steps}").exit_code == 1
  })
}

test "a replay that can't be carried out is refused" with scenarios {
  with_tool(() => {
    expect run_command("replay library")
      == trouble("library:8: on input 1, the input has no numbers left")
    expect run_command("replay library bad") == trouble("bad:2: `x` isn't a 64-bit whole number")
    expect run_command("replay library inputs --input 3") == trouble("there's no input on line 3")
    expect run_command("replay library inputs --collect-at 5")
      == trouble("there's no step 5, as the run ends at step 4")
    expect run_command("replay library inputs --collect-at {Int.max_value()}").exit_code == 2
    expect run_command("replay library inputs --collect-at 0").exit_code == 2
  })
}

test "a step that's never reached is refused, even after a collection that did harm"
    with scenarios {
  with_tool(() => {
    write_file("once.prog", "func main\n  f = open a.txt\n  h = handle f\n  use h\nend\n")
    expect run_command("replay once.prog --collect-at 3 --collect-at 5")
      == trouble("there's no step 5, as the run ends at step 4")
  })
}
