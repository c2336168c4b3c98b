// A set of variables for each instruction, which stays small even if thousands of instructions each
// have thousands of variables.
//
// Large sets tend to be alike, as when each of a function's returns drops nearly the same
// variables. So a set is a few *parts* of lists that all the sets share. Variables are added in
// groups, and what most sets have of each group is put end to end, so one part can span many.
import ./program { Address, Variable }

// A group has one variable for each bit of a mask.
pub const group_size = 64

// A range of one of the two lists.
pub type Part { is_usual: Bool, start: Size, end: Size }

pub type VariableSets {
  rows: List<List<Part>>,
  usual: List<Variable> = [],
  others: List<Variable> = [],
}

pub fn VariableSets.new(instruction_count: Size) -> VariableSets {
  VariableSets { rows: List.filled(instruction_count, []) }
}

// No part is empty, and taken together their variables are in order.
pub fn VariableSets.parts(self, at: Address) -> [Part] { @rows[at] }

pub fn VariableSets.variables(self, part: Part) -> [Variable] {
  if part.is_usual { @usual[part.start..part.end] } else { @others[part.start..part.end] }
}

pub spec fn VariableSets.has(self, at: Int, variable: Int) -> Bool {
  0 <= at < @rows.size and any part in @rows[at] { @variables(part).has(variable) }
}

pub fn VariableSets.list(self, at: Address) -> List<Variable> {
  var all = List<Variable>()
  for part in @parts(at) { all.extend(@variables(part)) }
  all
}

pub fn VariableSets.contains(self, at: Address, variable: Variable) -> Bool {
  parts = @parts(at)
  begun = parts.partition_point(part => @variables(part)[0] <= variable)
  variables = @variables(parts[..begun].last() else return false)
  variables.get(variables.partition_point(each => each < variable)) == variable
}

// Adds the group that begins at `first`, which comes after all the others so far. There's one mask
// for each instruction that has any of it.
pub fn VariableSets.add_group(edit self, first: Variable, masks: [(Address, u64)]) {
  // This is a guess at the commonest mask. A bad one only costs memory.
  (_, usual_mask) = masks.get(masks.size / 2) else return
  usual = append(edit @usual, true, first, usual_mask)
  var others = Map<u64, Part>()
  for (at, mask) in masks {
    edit row = @rows[at]
    if mask != usual_mask {
      row.push(others.get_or_insert_by(mask, () => append(edit @others, false, first, mask)))
    } else if row.last() is some(last) and last.is_usual and last.end == usual.start {
      row[row.size - 1].end = usual.end
    } else {
      row.push(usual)
    }
  }
}

// Adds each variable whose bit is set, and returns the part that they take up.
fn append(edit variables: List<Variable>, is_usual: Bool, first: Variable, mask: u64) -> Part {
  start = variables.size
  var rest = mask
  while rest != 0 {
    variables.push(first + rest.trailing_zeros())
    rest &= rest - 1
  }

  Part { is_usual, start, end: variables.size }
}
