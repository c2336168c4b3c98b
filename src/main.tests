// Runs the real main on a simulated machine. The tests here are of reading a program, which every
// command does. The others are in command/, with a file for each subject.
import server/scenarios { CommandResult, run_command, write_file }
import ./samples { Sample }

pub const library = """
  func read file
    fd = handle file
    use fd
  end

  func main
    file = open data.txt
    wanted = input
    if wanted busy
    return
    label busy
    call read file
  end

  """

// Runs the scene on a machine that has these files.
pub fn with_tool(scene: fn()) {
  files = [
    ("library", library),
    ("typo", "func main\n  use h\nend\n"),
    ("empty", ""),
    ("inputs", "0\n1\n"),
    ("bad", "1\nx\n"),
  ]
  scenarios.run(main, autostart: false, files: files.map(x => (x.0, x.1.bytes)), scene)
}

// Writes the files `sample` and `numbers`.
pub fn write_sample(each_sample: Sample) {
  write_file("sample", each_sample.source)
  write_file("numbers", each_sample.inputs.map(line => line.map(n => "{n}").join(" ")).join("\n"))
}

pub fn trouble(message: Str) -> CommandResult {
  CommandResult { exit_code: 2, stderr: "toosoon: {message}\n" }
}

test "a program that can't be read is refused" with scenarios {
  with_tool(() => {
    expect run_command("needs missing") == trouble("missing: no such file or folder")
    expect run_command("needs typo") == trouble("typo:2: nothing in this function assigns to h")
    expect run_command("needs empty") == trouble("empty: there's no function called main")
  })
}

test "every command gives the line of the function that follows a missing end" with scenarios {
  command = each("check", "fix", "replay", "held", "needs")
  lost = """
    func write file
      h = handle file
      use h
    func main
      w = open log.txt
      call write w
    end

    """
  later = """
    func main
      call g
    end
    func f
      func = copy 1
      label top
    func g
      label top
    end

    """
  with_tool(() => {
    write_file("lost.prog", lost)
    expect run_command("{command} lost.prog")
      == trouble("lost.prog:4: expected `end` before the next function")
    write_file("later.prog", later)
    expect run_command("{command} later.prog")
      == trouble("later.prog:7: expected `end` before the next function")
  })
}

test "a missing end is told apart from a misspelled call" with scenarios {
  with_tool(() => {
    write_file("typo.prog", "func main\n  call raed\nfunc read\nend\n")
    expect run_command("check typo.prog") == trouble("typo.prog:2: there's no function called raed")
    write_file("cut.prog", "func idle\nend\nfunc main\n  call idle\n")
    expect run_command("held cut.prog") == trouble("cut.prog:3: the function main has no `end`")
  })
}
