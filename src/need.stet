// Says what it means for a variable to be needed. This is only for claims and their proofs, and it
// doesn't use the code's own `list_reads` or `each_successor`.
import ./program { Function, Operand, Program }

spec fn is_variable(operand: Operand, variable: Int) -> Bool {
  operand is :variable(named) and named == variable
}

pub spec fn is_read(program: Program, variable: Int, at: Int) -> Bool {
  0 <= at < program.instructions.size and match program.instructions[at].operation {
    :enter | :label | :jump(_) | :input | :create | :open(_) => false
    :branch(value, _) | :leave(value) | :move(value) => is_variable(value, variable)
    :call(_, arguments) => any argument in arguments { is_variable(argument, variable) }
    :compute(_, left, right) => is_variable(left, variable) or is_variable(right, variable)
    :set(object, _, value) => object == variable or is_variable(value, variable)
    :get(named, _) | :handle(named) | :use(named) | :close(named) => named == variable
    :keep(named) | :pin(named) | :tie(named) => named == variable
  }
}

pub spec fn is_target(program: Program, variable: Int, at: Int) -> Bool {
  0 <= at < program.instructions.size
    and program.instructions[at].target is some(target)
    and target == variable
}

// A function's first line assigns its parameters.
pub spec fn is_parameter(function: Function, variable: Int, at: Int) -> Bool {
  function.entry == at and 0 <= variable - function.first_variable < function.parameter_count
}

pub spec fn is_assigned(program: Program, variable: Int, at: Int) -> Bool {
  is_target(program, variable, at)
    or any function in program.functions { is_parameter(function, variable, at) }
}

pub spec fn may_follow(program: Program, at: Int, next: Int) -> Bool {
  0 <= at < program.instructions.size and match program.instructions[at].operation {
    :leave(_) => false
    :jump(to) => next == to
    :branch(_, to) => next == to or next == at + 1
    else => next == at + 1
  }
}

spec data Distance { moves: Int }

spec fn is_read_within(program: Program, variable: Int, at: Int, moves: Int) -> Bool {
  decreases moves

  is_read(program, variable, at)
    or (moves > 0
      and not is_assigned(program, variable, at)
      and any next in 0..program.instructions.size {
        may_follow(program, at, next) and is_read_within(program, variable, next, moves - 1)
      })
}

// Some path leads from this instruction to a read of the variable, with no assignment on the way.
pub spec fn is_needed(program: Program, variable: Int, at: Int) -> Bool {
  opaque
  any distance: Distance { is_read_within(program, variable, at, distance.moves) }
}

// The value that the variable has before this instruction is still needed after it.
pub spec fn survives(program: Program, variable: Int, at: Int) -> Bool {
  not is_assigned(program, variable, at) and any next in 0..program.instructions.size {
    may_follow(program, at, next) and is_needed(program, variable, next)
  }
}

pub spec fn is_last_read(program: Program, variable: Int, at: Int) -> Bool {
  is_read(program, variable, at) and not survives(program, variable, at)
}

// The instruction leaves a value in the variable that it didn't drop.
pub spec fn is_passed_on(program: Program, variable: Int, at: Int) -> Bool {
  is_assigned(program, variable, at) or survives(program, variable, at)
}

// It can arrive at this instruction, which has no need of it.
pub spec fn is_left_behind(program: Program, variable: Int, at: Int) -> Bool {
  not is_needed(program, variable, at) and any previous in 0..program.instructions.size {
    may_follow(program, previous, at) and is_passed_on(program, variable, previous)
  }
}

// A label or a keep at which no variable stops being needed.
pub spec fn is_idle(program: Program, at: Int) -> Bool {
  program.instructions.get(at)?.operation is some(:label | :keep(_))
    and every variable in 0..program.variable_names.size {
      not is_last_read(program, variable, at) and not is_left_behind(program, variable, at)
    }
}

// There are only idle instructions from one to just before the other.
pub spec fn may_skip(program: Program, from: Int, to: Int) -> Bool {
  opaque
  from <= to < program.instructions.size and every at in from..to { is_idle(program, at) }
}

pub proof fn skipping_changes_no_need(program: Program, from: Int, to: Int) {
  require may_skip(program, from, to)
  decreases to - from
  claim from == to or every variable in 0..program.variable_names.size {
    is_needed(program, variable, from) == is_needed(program, variable, to)
      and not is_left_behind(program, variable, from)
  }

  if from < to { skipping_changes_no_need(program, from + 1, to) }
}

proof fn near_read_is_needed(program: Program, variable: Int, at: Int, distance: Distance) {
  require is_read_within(program, variable, at, distance.moves)
  claim is_needed(program, variable, at)
}

pub proof fn needed_if_read_or_surviving(program: Program, variable: Int, at: Int) {
  about is_needed(program, variable, at)
  claim is_needed(program, variable, at)
    == (is_read(program, variable, at) or survives(program, variable, at))

  prove if is_read(program, variable, at) { is_needed(program, variable, at) } by {
    near_read_is_needed(program, variable, at, Distance { moves: 0 })
  }

  prove every next in 0..program.instructions.size {
    if not is_assigned(program, variable, at)
        and may_follow(program, at, next)
        and is_needed(program, variable, next) {
      is_needed(program, variable, at)
    }
  } by {
    unfold is_needed(program, variable, next)
    prove every distance: Distance {
      if is_read_within(program, variable, next, distance.moves) {
        is_needed(program, variable, at)
      }
    } by {
      near_read_is_needed(program, variable, at, Distance { moves: max(distance.moves, 0) + 1 })
    }
  }

  prove every distance: Distance {
    if is_read_within(program, variable, at, distance.moves) {
      is_read(program, variable, at) or survives(program, variable, at)
    }
  } by {
    prove every next in 0..program.instructions.size {
      if is_read_within(program, variable, next, distance.moves - 1) {
        is_needed(program, variable, next)
      }
    } by {
      near_read_is_needed(program, variable, next, Distance { moves: distance.moves - 1 })
    }
  }

  unfold is_needed(program, variable, at)
}

// A set of instructions has all that need a variable, if it has the reads and each step back from
// one of its own.
pub proof fn no_need_is_missed(program: Program, variable: Int, is_live: fn(Int) -> Bool) {
  require every at in 0..program.instructions.size {
    if is_read(program, variable, at) { is_live(at) }
  }

  require every at in 0..program.instructions.size {
    every next in 0..program.instructions.size {
      if may_follow(program, at, next)
          and is_live(next)
          and not is_assigned(program, variable, at) {
        is_live(at)
      }
    }
  }

  claim every at in 0..program.instructions.size {
    if is_needed(program, variable, at) { is_live(at) }
  }

  prove every distance: Distance {
    every at in 0..program.instructions.size {
      if is_read_within(program, variable, at, distance.moves) { is_live(at) }
    }
  } by {
    no_near_read_is_missed(program, variable, is_live, distance.moves)
  }
}

proof fn no_near_read_is_missed(
  program: Program,
  variable: Int,
  is_live: fn(Int) -> Bool,
  moves: Int,
) {
  require every at in 0..program.instructions.size {
    if is_read(program, variable, at) { is_live(at) }
  }

  require every at in 0..program.instructions.size {
    every next in 0..program.instructions.size {
      if may_follow(program, at, next)
          and is_live(next)
          and not is_assigned(program, variable, at) {
        is_live(at)
      }
    }
  }

  claim every at in 0..program.instructions.size {
    if is_read_within(program, variable, at, moves) { is_live(at) }
  }

  if moves > 0 {
    no_near_read_is_missed(program, variable, is_live, moves - 1)
  }
}
