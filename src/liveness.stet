// Works out where each variable is last needed.
//
// A variable is *live* where some path leads to a read of it, with no assignment to it on the way.
// Where it stops being live it's *dropped*, and from then on a collector can't see it. That happens
// either at its *last read*, or on the way to an instruction, where it's *left behind* because a
// branch has passed its readers by, or because what was just assigned is never read.
//
// Variables are solved 64 at a time, one in each bit of a word, and each group visits only the
// instructions where one of its variables is live. So a long program of short-lived variables
// takes linear time, where a bit set for each instruction would be quadratic.
part proofs/liveness

import ./need {
  is_assigned, is_idle, is_last_read, is_left_behind, is_needed, is_parameter, is_passed_on,
  is_read, is_target, may_follow, may_skip, no_need_is_missed, survives,
}
import ./program { Address, Program, Variable }
import ./rows { Rows }
import ./variable_sets { Part, VariableSets, append_bits, group_size }

pub type Liveness {
  left_behind: VariableSets,
  last_reads: Rows,
  stops: List<Address>,  // For each instruction, it's the first from there on that isn't idle.
}

// Returns the variables whose values an instruction reads for the last time.
pub fn Liveness.last_read_at(self, at: Address) -> [Variable] { @last_reads.row(at) }

// Returns the variables that are dropped on the way to an instruction.
pub fn Liveness.left_behind_at(self, at: Address) -> List<Variable> { @left_behind.list(at) }

pub fn Liveness.is_left_behind_at(self, at: Address, variable: Variable) -> Bool {
  @left_behind.contains(at, variable)
}

// A run can't afford a list at each step, so it takes what's left behind a part at a time.
pub fn Liveness.parts_left_behind_at(self, at: Address) -> [Part] { @left_behind.parts(at) }

pub fn Liveness.variables_in(self, part: Part) -> [Variable] { @left_behind.variables(part) }

pub spec fn Liveness.has_left_behind(self, at: Int, variable: Int) -> Bool {
  @left_behind.has(at, variable)
}

pub spec fn Liveness.is_in(self, part: Part, variable: Int) -> Bool {
  @left_behind.is_in(part, variable)
}

// A label or a keep is *idle* if nothing is dropped there, since a run then has nothing to do for
// it. Returns the first instruction from this one on that isn't.
pub fn Liveness.skip_idle(self, at: Address) -> Address { @stops[at] }

// A variable is dropped wherever it stops being needed, and nowhere else. Only what's idle is
// skipped.
pub spec fn Liveness.is_right_for(self, program: Program) -> Bool {
  are_right_drops(program, @left_behind, @last_reads) and are_right_stops(program, @stops)
}

spec fn are_right_drops(program: Program, left_behind: VariableSets, last_reads: Rows) -> Bool {
  every at in 0..program.instructions.size {
    every variable in 0..program.variable_names.size {
      last_reads.has(at, variable) == is_last_read(program, variable, at)
        and left_behind.has(at, variable) == is_left_behind(program, variable, at)
    }
  }
}

spec fn are_right_stops(program: Program, stops: [Address]) -> Bool {
  stops.size == program.instructions.size
    and every at, stop in stops { may_skip(program, at, stop) }
}

// What one instruction has to do with the current group's variables.
data Masks { reads: u64 = 0, writes: u64 = 0, live: u64 = 0, left_behind: u64 = 0 }

type Solver {
  program: read Program,
  predecessors: Rows,
  readers: Rows,
  writers: Rows,
  masks: List<Masks>,
  touched: List<Address> = [],  // These instructions read, write or pass on one of the group.
  left_behind: VariableSets,
  last_reads: List<(Address, Variable)> = [],
}

pub fn Liveness.new(program: Program) -> Liveness {
  claim result.is_right_for(program)

  var solver = Solver.new(program)
  for group in 0..program.variable_names.size.ceil_div(group_size) {
    first = group * group_size
    solver.mark_mentions(first)
    solver.spread_backward(first)
    solver.record_drops(first)
    solver.clear_masks()
  }

  last_reads = Rows.new(program.instructions.size, solver.last_reads)
  stops = find_stops(program, solver.left_behind, last_reads)
  Liveness { left_behind: take solver.left_behind, last_reads, stops }
}

fn find_stops(program: Program, left_behind: VariableSets, last_reads: Rows) -> List<Address> {
  proved require are_right_drops(program, left_behind, last_reads)
  claim are_right_stops(program, result)

  var stops: List<Address> = List.filled_by(program.instructions.size, at => at)
  for at, instruction in reverse program.instructions {
    // Each stop is reached through idle instructions alone.
    invariant stops.size == program.instructions.size and every from, stop in stops {
      from <= stop < stops.size and every each in from..stop { is_idle(program, each) }
    }

    if instruction.operation is :label | :keep(_)
        and left_behind.parts(at).is_empty()
        and last_reads.row(at).is_empty() {
      stops[at] = stops[at + 1]
    }
  }

  stops
}

fn Solver.new(program: Program) -> Solver {
  claim identical(result.program, program) and result.is_indexed() and result.is_clear()
  claim result.has_drops_below(0)

  var edges = List<(Address, Address)>()
  var reads = List<(Variable, Address)>(), writes = List<(Variable, Address)>()
  for at, instruction in program.instructions {
    invariant every edge: (Address, Address) {
      edges.has(edge) == (edge.1 < at and may_follow(program, edge.1, edge.0))
    }

    invariant every pair: (Variable, Address) {
      reads.has(pair) == (pair.1 < at and is_read(program, pair.0, pair.1))
    }

    program.each_successor(at, next => edges.push((next, at)))
    program.list_reads(at, edit reads)
    if instruction.target is some(variable) { writes.push((variable, at)) }
  }

  for done, function in program.functions {
    invariant lists_writes(writes, program, done)

    spec before = writes
    for index in 0..function.parameter_count {
      invariant every pair: (Variable, Address) {
        writes.has(pair)
          == (before.has(pair)
            or (function.entry == pair.1 and 0 <= pair.0 - function.first_variable < index))
      }

      writes.push((function.first_variable + index, function.entry))
    }
  }

  Solver {
    program,
    predecessors: Rows.new(program.instructions.size, edges),
    readers: Rows.new(program.variable_names.size, reads),
    writers: Rows.new(program.variable_names.size, writes),
    masks: List.filled(program.instructions.size, Masks {}),
    left_behind: VariableSets.new(program.instructions.size),
  }
}

fn Solver.mark_mentions(edit self, first: Variable) {
  proved require @is_indexed() and @is_clear()
  claim @is_ready_to_spread(first)

  for variable in first..min(first + group_size, @program.variable_names.size) {
    invariant @has_mentions_below(first, variable)

    bit = u64(1) << (variable - first)
    spec before = @masks
    for done, at in @readers.row(variable) {
      invariant every other, masks in @masks {
        masks.writes == before[other].writes and every k in 0..group_size {
          has_bit(masks.reads, k)
            == (has_bit(before[other].reads, k)
              or (first + k == variable and @readers.row(variable)[..done].has(other)))
        }
      }

      if @masks[at] == Masks {} { @touched.push(at) }
      @masks[at].reads |= bit
      @masks[at].live |= bit
    }

    spec between = @masks
    for done, at in @writers.row(variable) {
      invariant every other, masks in @masks {
        masks.reads == between[other].reads and every k in 0..group_size {
          has_bit(masks.writes, k)
            == (has_bit(between[other].writes, k)
              or (first + k == variable and @writers.row(variable)[..done].has(other)))
        }
      }

      if @masks[at] == Masks {} { @touched.push(at) }
      @masks[at].writes |= bit
    }
  }
}

fn is_later(a: Address, b: Address) -> Bool { a > b }

// Taking the latest instruction first settles code without loops in a single sweep. Only the
// proof needs to know which group it is.
fn Solver.spread_backward(edit self, _first: Variable) {
  proved require @is_indexed() and @is_ready_to_spread(_first)
  claim @has_needs(_first) and @drops_only_after([])

  var pending = Heap.of(copy @touched, is_later)
  var next = pending.pop(is_later)
  while next is some(at) {
    invariant @is_spreading(_first) and (next is not none or pending.items().is_empty())
    invariant every other in 0..@masks.size {
      next == other or pending.items().has(other) or @is_settled(other)
    }

    next = none
    live = @masks[at].live
    for done, previous in @predecessors.row(at) {
      invariant @is_spreading(_first)
      invariant @masks[at].live == live and (next is none or next == at - 1)
      invariant every other in 0..@masks.size {
        other == at or next == other or pending.items().has(other) or @is_settled(other)
      }

      invariant every other in @predecessors.row(at)[..done] { @has_spread(at, other) }

      edit masks = @masks[previous]
      gained = live & ~masks.writes & ~masks.live
      if gained == 0 { continue }
      if masks == Masks {} { @touched.push(previous) }
      masks.live |= gained

      // Most code is straight, and going up it directly is much quicker than using the heap.
      if previous == at - 1 { next = previous } else { pending.push(previous, is_later) }
    }

    if next is none { next = pending.pop(is_later) }
  }

  proof settled_has_needs(self, _first)
}

fn Solver.record_drops(edit self, first: Variable) {
  proved require @is_indexed() and @has_needs(first) and @drops_only_after([])
  proved require @has_drops_below(first)
  claim @has_drops_below(first + group_size) and @lists_touched() and @drops_only_after(@touched)

  var with_drops = List<Address>()
  for done, at in @touched {
    invariant @has_needs(first) and @drops_only_after(@touched)
    invariant @has_added_last_reads(old self, first, @touched[..done])
    invariant @has_drops_after(first, @touched[..done])
    invariant every next, masks in @masks { masks.left_behind == 0 or with_drops.has(next) }

    masks = @masks[at]
    var live_after = u64(0)
    @program.each_successor(at, next => live_after |= @masks[next].live)

    // In `x = add x 1`, what's live afterward is a new value, and the old one is dropped.
    survivors = live_after & ~masks.writes
    prove every k in 0..group_size {
      has_bit(survivors, k)
        == (@is_in_group(first, first + k) and survives(@program, first + k, at))
    }

    add_drops(edit @last_reads, at, first, masks.reads & ~survivors)

    @program.each_successor(at, next => {
      edit following = @masks[next]
      dropped = (survivors | masks.writes) & ~following.live
      if dropped != 0 and following.left_behind == 0 { with_drops.push(next) }
      following.left_behind |= dropped
    })
  }

  @left_behind.add_group(first, with_drops.map(at => (at, @masks[at].left_behind)))

  proof only_touched_have_drops(self, first)
  prove every next, masks in @masks {
    every variable: Variable {
      has_bit(masks.left_behind, variable - first)
        == (@is_in_group(first, variable) and is_left_behind(@program, variable, next))
    }
  }
}

fn Solver.clear_masks(edit self) {
  proved require @is_indexed() and @lists_touched() and @drops_only_after(@touched)
  claim @is_clear()

  for done, at in @touched {
    invariant @drops_only_after(@touched[done..])
    invariant every other, masks in @masks { @touched[done..].has(other) or masks.is_untouched() }

    @masks[at] = Masks {}
    @program.each_successor(at, next => @masks[next].left_behind = 0)
  }

  @touched.clear()
}

// Adds a drop for each variable whose bit is set.
inline fn add_drops(
  edit drops: List<(Address, Variable)>,
  at: Address,
  first: Variable,
  mask: u64,
) {
  claim every pair: (Address, Variable) {
    drops.has(pair) == ((old drops).has(pair) or (pair.0 == at and has_bit(mask, pair.1 - first)))
  }

  append_bits(edit drops, first, mask, variable => (at, variable))
}
