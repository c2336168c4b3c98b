// What's true of a run between its steps, and partway through one.
part of run

// The roots are the variables that are needed. The others that hold objects have been dropped.
pub spec fn Run.is_sound(self) -> Bool {
  @has_sound_callers() and @has_roots(variable => is_needed(@program, variable, @at))
}

spec fn Run.has_roots_in(self, depth: Int, is_wanted: fn(Int) -> Bool) -> Bool {
  every variable: Int {
    if @stack.object_in(depth, variable) is not none {
      0 <= variable < @program.variable_names.size
        and @stack.is_root(depth, variable) == is_wanted(variable)
    }
  }
}

spec fn Run.has_roots(self, is_wanted: fn(Int) -> Bool) -> Bool {
  @has_roots_in(@stack.top(), is_wanted)
}

spec fn Run.has_sound_callers(self) -> Bool {
  @liveness.is_right_for(@program) and every depth in 0..@stack.top() {
    @stack.called_at(depth + 1) is some(call)
      and @program.instructions.get(call)?.operation is some(:call(_, _))
      and @has_roots_in(depth, variable => survives(@program, variable, call))
  }
}

// It will be sound at this instruction, once what's left behind there has been dropped.
spec fn Run.is_arriving(self, at: Int) -> Bool {
  @has_sound_callers() and every variable: Int {
    if @stack.object_in(@stack.top(), variable) is not none {
      0 <= variable < @program.variable_names.size
        and if @stack.is_root(@stack.top(), variable) {
          is_needed(@program, variable, at) or is_left_behind(@program, variable, at)
        } else {
          not is_needed(@program, variable, at)
        }
    }
  }
}

spec fn Run.has_dropped(self, before: Run, variables: [Variable]) -> Bool {
  @stack.top() == before.stack.top()
    and @stack.has_same_callers(before.stack)
    and every depth: Int {
      every variable: Int {
        @stack.object_in(depth, variable) == before.stack.object_in(depth, variable)
          and @stack.is_root(depth, variable)
            == (before.stack.is_root(depth, variable)
              and not (depth == @stack.top() and any each in variables { each == variable }))
      }
    }
}

// There's one more call, in which only the parameters hold objects.
spec fn Run.has_entered(self, before: Run, function: Function) -> Bool {
  @stack.top() == before.stack.top() + 1
    and @stack.has_same_callers(before.stack)
    and @stack.called_at(@stack.top()) == @at
    and every depth in 0..@stack.top() {
      every variable: Int { @stack.agrees(before.stack, depth, variable) }
    }
    and every variable: Int {
      if @stack.object_in(@stack.top(), variable) is not none {
        @stack.is_root(@stack.top(), variable)
          and 0 <= variable - function.first_variable < function.parameter_count
      }
    }
}
