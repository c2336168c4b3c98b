// `held`, which shows the most resources that are held at once.
import server/scenarios { CommandResult, run_command, write_file }
import /src/main { trouble, with_tool, write_sample }
import /src/model
import /src/samples { careless_sample }
import /src/sources { source_of }

test "held lists the largest count first, and leaves out an input that has a fault" with scenarios {
  source = """
    func main
      n = input
      if n work
      return
      label work
      log = open log.txt
      gone = open unused.txt
      head = copy 0
      label more
      w = open part.dat
      set w next head
      head = copy w
      n = sub n 1
      if n more
      close log
      t = open temp.dat
      close t
      keep log
      keep head
    end

    """
  stdout = """
    input 1: 3 held at step 12 (line 11)
      2 of part.dat, opened on line 10
      1 of log.txt, opened on line 6
    input 2: none held
    input 5: 2 held at step 7 (line 11)
      1 of log.txt, opened on line 6
      1 of part.dat, opened on line 10

    """
  with_tool(() => {
    write_file("parts.prog", source)
    write_file("parts.inputs", "2\n0\n-1\n\n1\n")
    expect run_command("held parts.prog parts.inputs --max-steps 100") == CommandResult {
      ..trouble("parts.prog:10: on input 3, the run goes past step 100"),
      stdout,
    }
  })
}

test "held needs no inputs, and exits with 0 even if a collection could break the program"
    with scenarios {
  make = "func make;f = open a;return f;end"
  source =
    source_of("{make};func main;f = open a;g = call make;h = handle f;h = handle g;use h;end")
  stdout = """
    input 1: 2 held at step 4 (line 3)
      1 of a, opened on line 2
      1 of a, opened on line 6

    """
  with_tool(() => {
    write_file("two", source)
    expect run_command("held two") == CommandResult { stdout }
    expect run_command("check two").exit_code == 1
  })
}

fn held_in_model(source: Str, numbers: [Int]) -> Text {
  held = model.most_held(source, numbers) else return "none held\n"
  var out = "{held.opened_on.size} held at step {held.step} (line {held.line})\n"
  for count in reverse 1..=held.opened_on.size {
    for index, line in source.lines() {
      if held.opened_on.count(each => each == index + 1) == count {
        name = line.cut('#').0.words().last() else panic("an open has a name")
        out.add("  {count} of {name}, opened on line {index + 1}\n")
      }
    }
  }

  out
}

test "held prints what the model finds, and tells the faults that check does" with scenarios {
  with_tool(() => {
    for seed in 0..80 {
      each_sample = careless_sample(seed)
      write_sample(each_sample)
      var stdout = ""
      for index, numbers in each_sample.inputs {
        held = held_in_model(each_sample.source, numbers) catch _ { continue }
        stdout.add("input {index + 1}: {held}")
      }

      stderr = run_command("check sample numbers").stderr
      exit_code: u8 = if stderr.is_empty() { 0 } else { 2 }
      expect run_command("held sample numbers") == CommandResult { exit_code, stdout, stderr }
    }
  })
}
