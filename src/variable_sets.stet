// A set of variables for each instruction, which stays small even if thousands of instructions each
// have thousands of variables.
//
// Large sets tend to be alike, as when each of a function's returns drops nearly the same
// variables. So a set is a few *parts* of lists that all the sets share. Variables are added in
// groups, and what most sets have of each group is put end to end, so one part can span many.
import ./program { Address, Variable }

// A group has one variable for each bit of a mask.
pub const group_size = 64

// A range of one of the two lists.
pub type Part { is_usual: Bool, start: Size, end: Size }

pub type VariableSets {
  rows: List<List<Part>>,
  usual: List<Variable> = [],
  others: List<Variable> = [],
}
  claim every row in @rows {
    every part in row { part.fits(@usual, @others) }
  }

spec fn Part.fits(self, usual: [Variable], others: [Variable]) -> Bool {
  @start <= @end <= if @is_usual { usual.size } else { others.size }
}

pub spec fn VariableSets.is_in(self, part: Part, variable: Int) -> Bool {
  any i in part.start..part.end {
    if part.is_usual {
      i < @usual.size and @usual[i] == variable
    } else {
      i < @others.size and @others[i] == variable
    }
  }
}

pub spec fn VariableSets.has(self, at: Int, variable: Int) -> Bool {
  opaque
  0 <= at < @rows.size and any part in @rows[at] { @is_in(part, variable) }
}

pub fn VariableSets.new(instruction_count: Size) -> VariableSets {
  claim every at: Int {
    every variable: Int { not result.has(at, variable) }
  }

  VariableSets { rows: List.filled(instruction_count, []) }
}

// No part is empty, and taken together their variables are in order.
pub fn VariableSets.parts(self, at: Address) -> [Part] {
  claim every variable: Int {
    @has(at, variable) == any part in result { @is_in(part, variable) }
  }

  @rows[at]
}

pub fn VariableSets.variables(self, part: Part) -> [Variable] {
  claim every variable: Int {
    @is_in(part, variable) == any each in result { each == variable }
  }

  if part.is_usual { @usual[part.start..part.end] } else { @others[part.start..part.end] }
}

pub fn VariableSets.list(self, at: Address) -> List<Variable> {
  var all = List<Variable>()
  for part in @parts(at) { all.extend(@variables(part)) }
  all
}

pub fn VariableSets.contains(self, at: Address, variable: Variable) -> Bool {
  parts = @parts(at)
  begun = parts.partition_point(part => @variables(part)[0] <= variable)
  variables = @variables(parts[..begun].last() else return false)
  variables.get(variables.partition_point(each => each < variable)) == variable
}

// Adds the group that begins at `first`, which comes after all the others so far. There's one mask
// for each instruction that has any of it.
pub fn VariableSets.add_group(edit self, first: Variable, masks: [(Address, u64)]) {
  claim @has_added(old self, first, masks)

  // This is a guess at the commonest mask. A bad one only costs memory.
  (_, usual) = masks.get(masks.size / 2) else return
  var parts = Map<u64, Part>()
  for done, (at, mask) in masks {
    invariant @has_added(old self, first, masks[..done])
    invariant every key, part in parts { @spells_out(part, first, key) }

    if not parts.has(mask) { parts[mask] = @new_part(mask == usual, first, mask) }
    @add_part(at, parts[mask])
  }
}

pub spec fn VariableSets.has_added(
  self,
  before: VariableSets,
  first: Int,
  masks: [(Address, u64)],
) -> Bool {
  every at: Int {
    every variable: Int {
      @has(at, variable)
        == (before.has(at, variable)
          or any pair in masks { pair.0 == at and has_bit(pair.1, variable - first) })
    }
  }
}

// The part has just the variables whose bits are set.
spec fn VariableSets.spells_out(self, part: Part, first: Int, mask: u64) -> Bool {
  part.fits(@usual, @others)
    and every variable: Int { @is_in(part, variable) == has_bit(mask, variable - first) }
}

fn VariableSets.new_part(edit self, is_usual: Bool, first: Variable, mask: u64) -> Part {
  claim @spells_out(result, first, mask)
  claim every part: Part {
    if part.fits(old @usual, old @others) {
      part.fits(@usual, @others)
        and every variable: Int { @is_in(part, variable) == (old self).is_in(part, variable) }
    }
  }

  claim every at: Int {
    every variable: Int { @has(at, variable) == (old self).has(at, variable) }
  }

  edit variables = if is_usual { @usual } else { @others }
  start = variables.size
  append_bits(edit variables, first, mask, variable => variable)
  Part { is_usual, start, end: variables.size }
}

// Adds an item for each variable whose bit is set, in order.
pub inline fn append_bits<T: Equal>(
  edit items: List<T>,
  first: Variable,
  mask: u64,
  item_for: fn(Variable) -> T,
) {
  spec start = (old items).size
  claim items.size >= start and every i in 0..start { items[i] == (old items)[i] }
  claim every item: T {
    (any variable: Variable {
      has_bit(mask, variable - first) and item_for(variable) == item
    }) == any i in start..items.size { items[i] == item }
  }

  var rest = mask
  while rest != 0 {
    invariant rest & ~mask == 0
    invariant every item: T {
      (any variable: Variable {
        has_bit(mask, variable - first)
          and not has_bit(rest, variable - first)
          and item_for(variable) == item
      }) == any i in start..items.size { items[i] == item }
    }

    items.push(item_for(first + rest.trailing_zeros()))
    rest &= rest - 1
  }
}

// A part that carries on from the row's last one is joined to it.
fn VariableSets.add_part(edit self, at: Address, part: Part) {
  proved require part.fits(@usual, @others)
  claim every other: Int {
    every variable: Int {
      @has(other, variable)
        == ((old self).has(other, variable) or (other == at and @is_in(part, variable)))
    }
  }

  edit row = @rows[at]
  if row.last() is some(last) and last.is_usual == part.is_usual and last.end == part.start {
    row[row.size - 1].end = part.end
  } else {
    row.push(part)
  }
}
