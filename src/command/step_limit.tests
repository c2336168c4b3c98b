// The limit on a run's steps, and `--max-steps`.
import server/scenarios { CommandResult, run_command, write_file }
import /src/main { trouble, with_tool }

test "a run may take exactly as many steps as its limit, and no more" with scenarios {
  stdout = """
    step 4: line 5 uses log.txt, which the collection at step 4 closed
    failed after 5 steps

    """
  with_tool(() => {
    write_file(
      "twice.prog",
      "func main\n  f = open log.txt\n  h = handle f\n  use h\n  use h\nend\n",
    )
    write_file("one", "1")
    expect run_command("replay twice.prog --collect-at 4 --max-steps 5")
      == CommandResult { exit_code: 1, stdout }
    expect run_command("fix twice.prog --max-steps 5") == run_command("fix twice.prog")
    for command in ["check", "fix", "replay --collect-at 4"] {
      for files in ["twice.prog", "twice.prog one"] {
        expect run_command("{command} {files} --max-steps 4")
          == trouble("twice.prog:6: on input 1, the run goes past step 4")
      }
    }
  })
}

test "a report's replays repeat the limit that was given, and work as printed" with scenarios {
  limit = each(8, 10_000_000, Int.max_value())
  with_tool(() => {
    timing = "--input 2 --collect-at 6 --max-steps {limit}"
    stdout = run_command("check library inputs").stdout.replace("--input 2 --collect-at 6", timing)
    expect run_command("check library inputs --max-steps {limit}")
      == CommandResult { exit_code: 1, stdout }
    expect run_command("replay library inputs {timing}").exit_code == 1
  })
}

test "a limit has to be a whole number from 1 up" with scenarios {
  command = each("check", "fix", "replay", "held")
  with_tool(() => {
    for limit in ["0", "-1", "1.5", "many"] {
      refused = run_command("{command} library inputs --max-steps {limit}")
      expect refused.exit_code == 2
        and refused.stdout == ""
        and refused.stderr.contains("--max-steps")
    }

    write_file("short", "func main\nend\n")
    expect run_command("{command} short --max-steps 1").exit_code == 0
  })
}
