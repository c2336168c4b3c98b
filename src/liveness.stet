// Works out where each variable is last needed.
//
// A variable is *live* where some path leads to a read of it, with no assignment to it on the way.
// Where it stops being live it's *dropped*, and from then on a collector can't see it.
//
// Variables are solved 64 at a time, one in each bit of a word, and each group visits only the
// instructions where one of its variables is live. So a long program of short-lived variables
// takes linear time, where a bit set for each instruction would be quadratic.
import ./program { Address, Program, Variable }
import ./rows { Rows }

const group_size = 64

pub type Liveness { arrivals: Rows, last_reads: Rows }

// Returns the variables that are dropped on the way to an instruction, because a branch has left
// their readers behind, or because what was just assigned is never read.
pub fn Liveness.dropped_before(self, at: Address) -> [Variable] { @arrivals.row(at) }

// Returns the variables whose values an instruction reads for the last time.
pub fn Liveness.dropped_by(self, at: Address) -> [Variable] { @last_reads.row(at) }

// What one instruction has to do with the current group's variables.
data Masks { reads: u64 = 0, writes: u64 = 0, live: u64 = 0, dropped_before: u64 = 0 }

type Solver {
  program: read Program,
  predecessors: Rows,
  readers: Rows,
  writers: Rows,
  masks: List<Masks>,
  touched: List<Address> = [],  // These instructions read, write or pass on one of the group.
  arrivals: List<(Address, Variable)> = [],
  last_reads: List<(Address, Variable)> = [],
}

pub fn Liveness.new(program: Program) -> Liveness {
  var solver = Solver.new(program)
  for first in 0..program.variable_names.size by group_size {
    solver.mark_mentions(first)
    solver.spread_backward()
    solver.record_drops(first)
    solver.clear_masks()
  }

  Liveness {
    arrivals: Rows.new(program.instructions.size, solver.arrivals),
    last_reads: Rows.new(program.instructions.size, solver.last_reads),
  }
}

fn Solver.new(program: Program) -> Solver {
  var edges = List<(Address, Address)>()
  var reads = List<(Variable, Address)>(), writes = List<(Variable, Address)>()
  for at, instruction in program.instructions {
    program.each_successor(at, next => edges.push((next, at)))
    instruction.operation.each_read(variable => reads.push((variable, at)))
    if instruction.target is some(variable) { writes.push((variable, at)) }
  }

  for function in program.functions {
    for index in 0..function.parameter_count {
      writes.push((function.first_variable + index, function.entry))
    }
  }

  Solver {
    program,
    predecessors: Rows.new(program.instructions.size, edges),
    readers: Rows.new(program.variable_names.size, reads),
    writers: Rows.new(program.variable_names.size, writes),
    masks: List.filled(program.instructions.size, Masks {}),
  }
}

fn Solver.mark_mentions(edit self, first: Variable) {
  for variable in first..min(first + group_size, @program.variable_names.size) {
    bit = u64(1) << (variable - first)
    for at in @readers.row(variable) {
      if @masks[at] == Masks {} { @touched.push(at) }
      @masks[at].reads |= bit
      @masks[at].live |= bit
    }

    for at in @writers.row(variable) {
      if @masks[at] == Masks {} { @touched.push(at) }
      @masks[at].writes |= bit
    }
  }
}

fn is_later(a: Address, b: Address) -> Bool { a > b }

// Taking the latest instruction first settles code without loops in a single sweep.
fn Solver.spread_backward(edit self) {
  var pending = Heap.of(copy @touched, is_later)
  var next = pending.pop(is_later)
  while next is some(at) {
    next = none
    live = @masks[at].live
    for previous in @predecessors.row(at) {
      edit masks = @masks[previous]
      gained = live & ~masks.writes & ~masks.live
      if gained == 0 { continue }
      if masks == Masks {} { @touched.push(previous) }
      masks.live |= gained

      // Most code is straight, and going up it directly is much quicker than using the heap.
      if previous == at - 1 { next = previous } else { pending.push(previous, is_later) }
    }

    if next is none { next = pending.pop(is_later) }
  }
}

fn Solver.record_drops(edit self, first: Variable) {
  for at in @touched {
    masks = @masks[at]
    var live_after = u64(0)
    @program.each_successor(at, next => live_after |= @masks[next].live)

    // In `x = add x 1`, what's live afterward is a new value, and the old one is dropped.
    survivors = live_after & ~masks.writes
    each_bit(masks.reads & ~survivors, bit => @last_reads.push((at, first + bit)))

    @program.each_successor(at, next => {
      edit following = @masks[next]
      dropped = (survivors | masks.writes) & ~following.live & ~following.dropped_before
      following.dropped_before |= dropped
      each_bit(dropped, bit => @arrivals.push((next, first + bit)))
    })
  }
}

fn Solver.clear_masks(edit self) {
  for at in @touched {
    @masks[at] = Masks {}
    @program.each_successor(at, next => @masks[next].dropped_before = 0)
  }

  @touched.clear()
}

inline fn each_bit(mask: u64, visit: fn(Int)) {
  var rest = mask
  while rest != 0 {
    visit(rest.trailing_zeros())
    rest &= rest - 1
  }
}
