// What the solver has worked out at each stage. A group is known by its first variable.
part of liveness

spec fn Solver.is_in_group(self, first: Int, variable: Int) -> Bool {
  first <= variable < min(first + group_size, @program.variable_names.size)
}

// Its indexes agree with the program.
spec fn Solver.is_indexed(self) -> Bool {
  @masks.size == @program.instructions.size
    and every next in 0..@masks.size {
      every at: Address {
        @predecessors.has(next, at) == may_follow(@program, at, next)
      }
    }
    and every variable in 0..@program.variable_names.size {
      every at: Address {
        @readers.has(variable, at) == is_read(@program, variable, at)
          and @writers.has(variable, at) == is_assigned(@program, variable, at)
      }
    }
}

// The pairs are the assignments to targets, and to the parameters of the first `count` functions.
spec fn lists_writes(writes: [(Variable, Address)], program: Program, count: Int) -> Bool {
  every pair: (Variable, Address) {
    writes.has(pair)
      == (is_target(program, pair.0, pair.1) or any index, function in program.functions {
        index < count and is_parameter(function, pair.0, pair.1)
      })
  }
}

spec fn Solver.is_clear(self) -> Bool {
  @touched.is_empty() and every masks in @masks { masks == Masks {} }
}

spec fn Masks.is_untouched(self) -> Bool { @reads == 0 and @writes == 0 and @live == 0 }

spec fn Solver.lists_touched(self) -> Bool {
  every at, masks in @masks { @touched.has(at) or masks.is_untouched() }
}

// Only what follows one of these instructions has a drop.
spec fn Solver.drops_only_after(self, sources: [Address]) -> Bool {
  every next, masks in @masks {
    masks.left_behind == 0 or any at in sources { may_follow(@program, at, next) }
  }
}

// The masks have the reads and writes of the group's variables that are below the limit.
spec fn Solver.has_mentions_below(self, first: Int, limit: Int) -> Bool {
  every at, masks in @masks {
    every k in 0..group_size {
      has_bit(masks.reads, k) == (first + k < limit and is_read(@program, first + k, at))
        and has_bit(masks.writes, k) == (first + k < limit and is_assigned(@program, first + k, at))
    }
  }
}

spec fn Solver.has_mentions(self, first: Int) -> Bool {
  @has_mentions_below(first, @program.variable_names.size) and @lists_touched()
}

spec fn Solver.is_ready_to_spread(self, first: Int) -> Bool {
  @has_mentions(first)
    and every masks in @masks { masks.live == masks.reads and masks.left_behind == 0 }
}

spec fn Solver.needs(self, first: Int, k: Int, at: Int) -> Bool {
  @is_in_group(first, first + k) and is_needed(@program, first + k, at)
}

// What's read is live, and what's live is needed.
spec fn Solver.is_spreading(self, first: Int) -> Bool {
  @has_mentions(first) and every at, masks in @masks {
    masks.left_behind == 0 and every k in 0..group_size {
      if has_bit(masks.live, k) { @needs(first, k, at) } else { not has_bit(masks.reads, k) }
    }
  }
}

spec fn Solver.has_spread(self, at: Int, previous: Int) -> Bool {
  0 <= at < @masks.size and 0 <= previous < @masks.size and every k in 0..group_size {
    if has_bit(@masks[at].live, k) {
      has_bit(@masks[previous].live, k) or has_bit(@masks[previous].writes, k)
    }
  }
}

spec fn Solver.is_settled(self, at: Int) -> Bool {
  every previous in 0..@masks.size {
    if may_follow(@program, previous, at) { @has_spread(at, previous) }
  }
}

// What's live is exactly what's needed.
spec fn Solver.has_needs(self, first: Int) -> Bool {
  @has_mentions(first) and every at, masks in @masks {
    every k in 0..group_size { has_bit(masks.live, k) == @needs(first, k, at) }
  }
}

proof fn settled_has_needs(solver: Solver, first: Int) {
  require solver.masks.size == solver.program.instructions.size and solver.is_spreading(first)
  require every at in 0..solver.masks.size { solver.is_settled(at) }
  claim solver.has_needs(first)

  prove every k in 0..group_size {
    every at, masks in solver.masks {
      if solver.needs(first, k, at) { has_bit(masks.live, k) }
    }
  } by {
    if solver.is_in_group(first, first + k) {
      no_need_is_missed(
        solver.program,
        first + k,
        each => 0 <= each < solver.masks.size and has_bit(solver.masks[each].live, k),
      )
    }
  }
}

proof fn only_touched_have_drops(solver: Solver, first: Int) {
  require solver.masks.size == solver.program.instructions.size and solver.has_needs(first)
  claim every at in 0..solver.masks.size {
    every variable: Variable {
      if solver.is_in_group(first, variable)
          and (is_read(solver.program, variable, at)
            or is_passed_on(solver.program, variable, at)) {
        solver.touched.has(at)
      }
    }
  }
}

// Since `before`, it has added the group's last reads that are in these instructions.
spec fn Solver.has_added_last_reads(self, before: Solver, first: Int, sources: [Address]) -> Bool {
  every pair: (Address, Variable) {
    @last_reads.has(pair)
      == (before.last_reads.has(pair)
        or (@is_in_group(first, pair.1)
          and sources.has(pair.0)
          and is_last_read(@program, pair.1, pair.0)))
  }
}

// The masks have the drops on the way out of these instructions.
spec fn Solver.has_drops_after(self, first: Int, sources: [Address]) -> Bool {
  every next, masks in @masks {
    every k in 0..group_size {
      has_bit(masks.left_behind, k)
        == (@is_in_group(first, first + k)
          and not is_needed(@program, first + k, next)
          and any at in sources {
            may_follow(@program, at, next) and is_passed_on(@program, first + k, at)
          })
    }
  }
}

// It has listed all the drops of the variables below the limit, and no others.
spec fn Solver.has_drops_below(self, limit: Int) -> Bool {
  end = min(limit, @program.variable_names.size)
  every pair: (Address, Variable) {
    if pair.0 < @program.instructions.size {
      @last_reads.has(pair) == (pair.1 < end and is_last_read(@program, pair.1, pair.0))
        and @left_behind.has(pair.0, pair.1)
          == (pair.1 < end and is_left_behind(@program, pair.1, pair.0))
    }
  }
}
