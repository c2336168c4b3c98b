// `needs`, which lists where each variable is last needed.
import server/scenarios { CommandResult, run_command }
import /src/main { with_tool }

test "needs lists where each variable is last needed" with scenarios {
  stdout = """
    line 2: last needs file
    line 3: last needs fd
    line 9: last needs wanted
    line 10: no longer needs file
    line 12: last needs file

    """
  with_tool(() => expect run_command("needs library") == CommandResult { stdout })
}
