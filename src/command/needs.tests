// `needs`, which lists where each variable is last needed.
import server/scenarios { CommandResult, run_command, write_file }
import /src/main { with_tool }

test "needs lists where each variable is last needed" with scenarios {
  stdout = """
    line 2: last needs file
    line 3: last needs fd
    line 9: last needs wanted
    line 10: no longer needs file
    line 12: last needs file

    """
  with_tool(() => expect run_command("needs library") == CommandResult { stdout })
}

test "needs tells a last read from what a branch or a loop leaves behind" with scenarios {
  source = """
    func pick a b unused
      if a first
      return b
      label first
      return a
    end
    func main
      x = open a.txt
      y = open b.txt
      z = call pick x y 0
      n = copy 2
      label again
      keep z
      n = sub n 1
      if n again
    end

    """
  stdout = """
    line 2: no longer needs unused
    line 3: no longer needs a
    line 3: last needs b
    line 4: no longer needs b
    line 5: last needs a
    line 10: last needs x, y
    line 14: last needs n
    line 16: no longer needs z, n

    """
  with_tool(() => {
    write_file("pick.prog", source)
    expect run_command("needs pick.prog") == CommandResult { stdout }
  })
}
