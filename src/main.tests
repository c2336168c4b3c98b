// These tests run the real main on a simulated machine.
import server/scenarios { CommandResult, run_command }

const library = """
  func read file
    fd = handle file
    use fd
  end

  func main
    file = open data.txt
    wanted = input
    if wanted busy
    return
    label busy
    call read file
  end

  """

fn with_tool(scene: fn()) {
  files = [("library", library), ("typo", "func main\n  use h\nend\n"), ("empty", "")]
  scenarios.run(main, autostart: false, files: files.map(x => (x.0, x.1.bytes)), scene)
}

fn trouble(message: Str) -> CommandResult {
  CommandResult { exit_code: 2, stderr: "toosoon: {message}\n" }
}

test "needs lists where each variable is last needed" with scenarios {
  stdout = """
    line 2: last needs file
    line 3: last needs fd
    line 9: last needs wanted
    line 10: no longer needs file
    line 12: last needs file

    """
  with_tool(() => expect run_command("needs library") == CommandResult { stdout })
}

test "a program that can't be read is refused" with scenarios {
  with_tool(() => {
    expect run_command("needs missing") == trouble("missing: no such file or folder")
    expect run_command("needs typo") == trouble("typo:2: nothing in this function assigns to h")
    expect run_command("needs empty") == trouble("empty: there's no function called main")
  })
}
