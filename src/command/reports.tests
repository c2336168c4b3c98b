// Reads the report that `check` prints, as a user would.

pub fn between(text: Str, before: Str, after: Str) -> Str {
  (_, some(rest)) = text.cut_text(before) else panic("`{before}` is missing")
  rest.cut_text(after).0
}

pub fn number_in(text: Str, before: Str) -> Int {
  between(text, before, "\n").split_in(ascii_set(" ,)")).first()?.to_int()
    else panic("no number follows `{before}`")
}

pub fn failures_in(report: Str) -> List<Text> {
  report.split_text("\n\n").filter(part => part.starts_with("confirmed: ")).map(part => "{part}\n")
}

// An unconfirmed handle, as a report words it.
pub data Listing { taken_on: Int, wrapper: Text, exposure: Text, exposed_on: Int, ending: Text }

pub fn listings_in(report: Str) -> List<Listing> {
  report.split_text("\n\n").filter(part => part.starts_with("unconfirmed: ")).map(part => Listing {
    taken_on: number_in(part, "taken on line "),
    wrapper: between(part, "may outlive ", "\n"),
    exposure: between(part, "it's ", " at line "),
    exposed_on: number_in(part, " at line "),
    ending: between(part, ", ", "\n"),
  })
}

// An instruction to add, and the line that it goes before or after.
data Advice { record: Text, line: Int, is_after: Bool }

// Several failures may share one fix, which is only returned once.
fn advice_in(report: Str) -> Set<Advice> {
  Set.of(failures_in(report).map(failure => {
    place = between(failure, "fix: ", "\n").cut_last('`').1 else panic("a fix names a record")
    [side, "line", number] = place.words().list() else panic("`{place}` isn't a place")
    if side is not "before" | "after" { panic("`{side}` isn't a side") }
    Advice {
      record: between(failure, "fix: add `", "`"),
      line: number.to_int() else panic("`{number}` isn't a line"),
      is_after: side == "after",
    }
  }))
}

// Adds each instruction where the report says to, as a user would by hand.
pub fn follow_advice(source: Str, report: Str) -> List<Text> {
  advice = advice_in(report)
  var lines = List<Text>()
  for index, line in source.lines() {
    for each in advice {
      if each.line == index + 1 and not each.is_after { lines.push(each.record) }
    }

    lines.push(line.trim())
    for each in advice {
      if each.line == index + 1 and each.is_after { lines.push(each.record) }
    }
  }

  lines
}

// Returns the line of the given program that became this line of the fixed one.
pub fn line_before_fixes(report: Str, fixed_line: Int) -> Int {
  first_moved = advice_in(report).map(each => each.line + Int(each.is_after))
  var line = 1
  while line + first_moved.count(first => first <= line) < fixed_line { line += 1 }
  line
}
