// What's true of a run between its steps, and partway through one.
part of run

// The roots are the variables that are needed. The others that hold objects have been dropped.
pub spec fn Run.is_sound(self) -> Bool {
  @has_sound_callers() and @has_roots(variable => is_needed(@program, variable, @at))
}

spec fn Run.has_roots_in(self, depth: Int, is_wanted: fn(Int) -> Bool) -> Bool {
  every variable: Int {
    if @stack.object_in(depth, variable) is not none {
      0 <= variable < @program.variable_names.size
        and @stack.is_root(depth, variable) == is_wanted(variable)
    }
  }
}

spec fn Run.has_roots(self, is_wanted: fn(Int) -> Bool) -> Bool {
  @has_roots_in(@stack.top(), is_wanted)
}

spec fn Run.has_sound_callers(self) -> Bool {
  @liveness.is_right_for(@program) and @has_sound_histories() and every depth in 0..@stack.top() {
    @stack.called_at(depth + 1) is some(call)
      and @program.instructions.get(call)?.operation is some(:call(_, _))
      and @has_roots_in(depth, variable => survives(@program, variable, call))
  }
}

// It will be sound at this instruction, once what's left behind there has been dropped.
spec fn Run.is_arriving(self, at: Int) -> Bool {
  @has_sound_callers() and every variable: Int {
    if @stack.object_in(@stack.top(), variable) is not none {
      0 <= variable < @program.variable_names.size
        and if @stack.is_root(@stack.top(), variable) {
          is_needed(@program, variable, at) or is_left_behind(@program, variable, at)
        } else {
          not is_needed(@program, variable, at)
        }
    }
  }
}

spec fn Run.has_dropped(self, before: Run, is_dropped: fn(Int) -> Bool) -> Bool {
  @stack.top() == before.stack.top()
    and @stack.has_same_callers(before.stack)
    and every depth: Int {
      every variable: Int {
        @stack.object_in(depth, variable) == before.stack.object_in(depth, variable)
          and @stack.is_root(depth, variable)
            == (before.stack.is_root(depth, variable)
              and not (depth == @stack.top() and is_dropped(variable)))
      }
    }
}

// There's one more call, in which only the parameters hold objects.
spec fn Run.has_entered(self, before: Run, function: Function) -> Bool {
  @stack.top() == before.stack.top() + 1
    and @stack.has_same_callers(before.stack)
    and @stack.called_at(@stack.top()) == @at
    and every depth in 0..@stack.top() {
      every variable: Int { @stack.agrees(before.stack, depth, variable) }
    }
    and every variable: Int {
      if @stack.object_in(@stack.top(), variable) is not none {
        @stack.is_root(@stack.top(), variable)
          and 0 <= variable - function.first_variable < function.parameter_count
      }
    }
}

// Each object has one, and none is about a step that's yet to come.
pub spec fn Run.has_sound_histories(self) -> Bool {
  @histories.size == @objects.all.size and every history in @histories {
    history.last_held.step <= @now.step and history.last_used <= @now.step
  }
}

spec fn Run.has_root(self, id: Int) -> Bool {
  any pinned in @pinned { pinned == id } or any depth: Int {
    any variable: Int {
      @stack.is_root(depth, variable)
        and @stack.object_in(depth, variable) is some(held)
        and held == id
    }
  }
}

spec fn Run.gives(self, operand: Operand, id: Int) -> Bool {
  operand is :variable(variable)
    and @stack.object_in(@stack.top(), variable) is some(held)
    and held == id
}

// The instruction reads a variable that has the object.
spec fn Run.reads_object(self, id: Int) -> Bool {
  any variable: Variable {
    is_read(@program, variable, @at) and @gives(:variable(variable), id)
  }
}

// The instruction could come by the object, by making it, reading it, or looking in one that it
// reads.
spec fn Run.is_at_hand(self, id: Int) -> Bool {
  id >= @objects.all.size or @reads_object(id) or any owner in 0..@objects.all.size {
    @reads_object(owner) and refers_to(@objects.all, owner, id)
  }
}

// Since `before`, only the allowed objects have been put in fields, or noted as held.
spec fn Run.has_only_touched(self, before: Run, is_allowed: fn(Int) -> Bool) -> Bool {
  (not before.has_sound_histories() or @has_sound_histories())
    and @histories.size >= before.histories.size
    and every id, history in before.histories {
      @histories[id].last_used >= history.last_used
        and (@histories[id].last_held == history.last_held or is_allowed(id))
    }
    and every from: Int {
      every to: Int {
        if refers_to(@objects.all, from, to) {
          refers_to(before.objects.all, from, to) or is_allowed(to)
        }
      }
    }
}

spec fn Run.has_only_let_go(self, before: Run) -> Bool {
  (not before.has_sound_histories() or @has_sound_histories())
    and @histories.size == before.histories.size
    and every id, history in before.histories {
      @histories[id].last_used == history.last_used
        and (@histories[id].last_held == history.last_held or before.has_root(id))
    }
    and every id: ObjectId {
      if @has_root(id) { before.has_root(id) }
    }
}

// The step has dropped what it reads for the last time, and done nothing else.
spec fn Run.is_midway(self) -> Bool {
  @has_sound_callers() and @has_roots(variable => survives(@program, variable, @at))
}

spec fn Run.has_only_taken(self, before: Run) -> Bool {
  @has_only_touched(before, id => before.is_at_hand(id)) and every id: ObjectId {
    if @has_root(id) { before.has_root(id) or before.is_at_hand(id) }
  }
}

spec fn Run.has_executed(self, before: Run, next: Int?) -> Bool {
  @has_only_taken(before) and if next is some(to) { @is_arriving(to) } else { @is_sound() }
}

spec fn Run.is_within_reach(self, id: Int) -> Bool {
  id >= @objects.all.size
    or @has_root(id)
    or any owner in 0..@objects.all.size { @has_root(owner) and refers_to(@objects.all, owner, id) }
}

// Since `before`, it has only held, stored or let go of objects that were reachable or are new.
pub spec fn Run.has_kept_within_reach(self, before: Run) -> Bool {
  @histories.size >= before.histories.size
    and every id: ObjectId {
      if @has_root(id) { before.is_within_reach(id) }
    }
    and every id, history in before.histories {
      @histories[id].last_used >= history.last_used
        and (@histories[id].last_held == history.last_held or before.is_within_reach(id))
    }
    and every from: Int {
      every to: Int {
        if refers_to(@objects.all, from, to) {
          refers_to(before.objects.all, from, to) or before.is_within_reach(to)
        }
      }
    }
}

spec fn Run.has_just_let_go(self, id: Int) -> Bool {
  @histories.get(id) is some(history) and history.last_held.step == @now.step
}

// Since `before`, the histories have noted each object that has left the roots or a field.
pub spec fn Run.has_noted_losses(self, before: Run) -> Bool {
  @histories.size >= before.histories.size
    and every id, history in before.histories {
      @histories[id].last_held == history.last_held or @has_just_let_go(id)
    }
    and every id: ObjectId {
      if before.has_root(id) { @has_root(id) or @has_just_let_go(id) }
    }
    and every from: Int {
      every to: Int {
        if refers_to(before.objects.all, from, to) {
          refers_to(@objects.all, from, to) or @has_just_let_go(to)
        }
      }
    }
}

spec fn Run.is_held_since(self, id: Int, step: Int) -> Bool {
  @has_root(id) or (@histories.get(id) is some(history) and history.last_held.step >= step)
}

// What a step reads is needed, and so it was a root when the step began.
proof fn step_keeps_within_reach(before: Run, dropped: Run, executed: Run, after: Run) {
  require before.is_sound()
    and identical(dropped.program, before.program)
    and dropped.at == before.at
  require identical(dropped.objects, before.objects) and dropped.has_only_let_go(before)
  require every variable: Int {
    dropped.stack.object_in(dropped.stack.top(), variable)
      == before.stack.object_in(before.stack.top(), variable)
  }

  require executed.has_only_taken(dropped)
  require identical(after.objects, executed.objects) and after.has_only_let_go(executed)
  claim after.has_kept_within_reach(before)

  prove every id: Int {
    if dropped.reads_object(id) { before.has_root(id) }
  }
}

proof fn roots_are_held(run: Run) {
  require run.is_sound()
  claim every id: ObjectId { run.has_root(id) == run.holds(id) }
}

pub proof fn dead_stays_dead(before: Run, after: Run, id: Int, step: Int) {
  require before.is_sound() and after.is_sound() and after.has_kept_within_reach(before)
  require before.is_dead_since(id, step)
  claim after.is_dead_since(id, step)

  objects = before.objects.all
  roots_are_held(before)
  prove every from: Int {
    every to: Int {
      if refers_to(objects, from, to) and leads_to(objects, to, id) { leads_to(objects, from, id) }
    }
  } by {
    leads_to_itself(objects, from)
    if refers_to(objects, from, to) and leads_to(objects, to, id) {
      leads_through(objects, from, to, id)
    }
  }

  prove every each: Int {
    if leads_to(objects, each, id) { not before.is_within_reach(each) }
  }

  stays_inside(after.objects.all, each => not leads_to(objects, each, id))
}

pub proof fn unreachable_stays_unreachable(before: Run, after: Run) {
  require before.is_sound() and after.is_sound() and after.has_kept_within_reach(before)
  claim every id in 0..before.objects.all.size {
    if after.can_reach(id) { before.can_reach(id) }
  } by {
    if not before.can_reach(id) { dead_stays_dead(before, after, id, before.now.step + 1) }
  }
}

pub proof fn dead_is_let_go(run: Run) {
  claim every id, history in run.histories {
    every step: Step {
      if run.is_dead_since(id, step) { history.last_held.step < step and not run.pinned.has(id) }
    }
  } by {
    leads_to_itself(run.objects.all, id)
  }
}

pub proof fn owner_is_dead_too(run: Run, owner: Int, id: Int) {
  require refers_to(run.objects.all, owner, id)
  claim every step: Step {
    if run.is_dead_since(id, step) { run.is_dead_since(owner, step) }
  }
}

pub proof fn tied_handle_in_use_is_reachable(run: Run, handle: Handle) {
  require run.is_sound()
  claim if run.is_about_to_use_tied_handle() and run.handle_about_to_be_used() == handle {
    run.can_reach(handle.wrapper)
  }

  leads_to_itself(run.objects.all, handle.wrapper)
}

// If a step cuts the path to an object, it notes the object after the cut, which still leads there.
pub proof fn alive_stays_alive(before: Run, after: Run, id: Int, step: Int) {
  require after.has_noted_losses(before) and step <= after.now.step
  require before.is_alive_at(id, step)
  claim after.is_alive_at(id, step)

  prove every owner: ObjectId {
    if after.is_held_since(owner, step) { after.is_alive_at(owner, step) }
  } by {
    leads_to_itself(after.objects.all, owner)
  }

  stays_inside(before.objects.all, each => after.is_alive_at(each, step))
}

// At the end of a run, only pins and fields still hold anything.
pub proof fn alive_is_noted(run: Run, step: Int, lasts: fn(Int) -> Bool) {
  require not run.is_running()
  require every id in run.pinned { lasts(id) }
  require every id, history in run.histories {
    if history.last_held.step >= step { lasts(id) }
  }

  require every from: Int {
    every to: Int {
      if lasts(from) and refers_to(run.objects.all, from, to) { lasts(to) }
    }
  }

  claim every id: Int {
    if run.is_alive_at(id, step) { lasts(id) }
  }

  stays_inside(run.objects.all, lasts)
}
