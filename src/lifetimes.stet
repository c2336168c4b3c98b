// Works out from one finished run the exact moment after which each object was unreachable.
//
// This is the Merlin algorithm (Hertz and others, 2002). The run notes when each object was last
// let go by a variable or a field. An object also lives as long as any object that still refers to
// it at the end, so those times are passed down the fields, latest first. That gives what a
// collection before every step would have found, without making any.
import ./objects { Object, ObjectId, Step, kept_by }
import ./reach { refers_to }
import ./run { Instant, Run, alive_is_noted, dead_is_let_go, owner_is_dead_too }
import ./timeline { Timeline, nothing_is_after_the_end, reach_leaves_a_trace }

pub type Lifetimes {
  ends: List<Instant>,

  // This is true if a collection at some moment would make the run use a closed resource.
  pub readonly has_late_use: Bool,
}

// They have the wrapper of each unsafe use as dead by then.
pub spec fn Lifetimes.shows_unsafe_uses(self, timeline: Timeline) -> Bool {
  every step: Step {
    if timeline.unsafe_use(step) is some(use) {
      @has_late_use and @ends.get(use.handle.wrapper) is some(end) and end.step < step
    }
  }
}

// Once an object has been made, it lasts until a step exactly if it's reachable just before that.
pub spec fn Lifetimes.are_exact(self, timeline: Timeline) -> Bool {
  every step: Step {
    every id: ObjectId {
      if timeline.after(step - 1) is some(run) and id < run.objects.all.size {
        @lasts_until(id, step) == (run.is_running() and run.can_reach(id))
      }
    }
  }
}

// The object wasn't dead yet at that moment.
spec fn may_end_at(finished: Run, id: Int, end: Instant) -> Bool {
  every step: Step {
    if finished.is_dead_since(id, step) { end.step < step }
  }
}

spec fn ends_in_time(finished: Run, ends: [Instant]) -> Bool {
  ends.size == finished.objects.all.size and every id, end in ends { may_end_at(finished, id, end) }
}

spec fn lasts_until(ends: [Instant], id: Int, step: Int) -> Bool {
  ends.get(id) is some(end) and step <= end.step
}

// No end is before the object was last let go, or after the run's.
spec fn follows_histories(finished: Run, ends: [Instant]) -> Bool {
  every id, history in finished.histories { lasts_until(ends, id, history.last_held.step) }
    and every id in finished.pinned { lasts_until(ends, id, finished.now.step) }
    and every end in ends { end.step <= finished.now.step }
}

spec fn fields_last_until(object: Object, ends: [Instant], step: Int) -> Bool {
  every _, value in object.fields {
    if kept_by(value) is some(child) { lasts_until(ends, child, step) }
  }
}

// What's in the object's fields lasts as long as it does.
spec fn is_settled(objects: [Object], ends: [Instant], id: Int) -> Bool {
  0 <= id < min(objects.size, ends.size) and fields_last_until(objects[id], ends, ends[id].step)
}

pub spec fn Lifetimes.lasts_until(self, id: Int, step: Int) -> Bool { lasts_until(@ends, id, step) }

// An object lasts until a step if the histories show it alive then, and not if they show it dead.
pub spec fn Lifetimes.agree_with(self, finished: Run) -> Bool {
  every step: Step {
    every id: ObjectId {
      if @lasts_until(id, step) {
        step <= finished.now.step and not finished.is_dead_since(id, step)
      } else {
        step > finished.now.step or not finished.is_alive_at(id, step)
      }
    }
  }
}

pub fn Lifetimes.new(finished: Run) -> Lifetimes {
  require not finished.is_running()
  proved require finished.has_sound_histories()

  // Each object has an end. None is thought to outlive all that led to it, or to die too soon.
  claim result.ends.size == finished.objects.all.size and result.agree_with(finished)
  claim every id, history in finished.histories {
    if finished.is_dead_since(id, history.last_used) { result.has_late_use }
  }

  proof dead_is_let_go(finished)
  var ends = finished.histories.map(history => history.last_held)
  for id in finished.pinned { ends[id] = finished.now }

  objects = finished.objects.all
  var owners = List<ObjectId>(), pending = List<ObjectId>()
  for id, object in objects {
    if not object.fields.is_empty() { owners.push(id) }
  }

  // In this order an object's end is raised at most once.
  owners.sort_by(id => (-ends[id].step, -ends[id].keep_alives))
  for done, owner in owners {
    invariant ends_in_time(finished, ends) and pending.is_empty()
    invariant follows_histories(finished, ends)
    invariant every each in 0..objects.size {
      owners[done..].has(each) or is_settled(objects, ends, each)
    }

    end = ends[owner]
    pending.push(owner)
    while pending.pop() is some(id) {
      invariant ends_in_time(finished, ends) and follows_histories(finished, ends)
      invariant every each in pending { may_end_at(finished, each, end) and ends.get(each) == end }
      invariant every each in 0..objects.size {
        owners[done + 1..].has(each) or pending.has(each) or is_settled(objects, ends, each)
      }

      prove every child: Int {
        if refers_to(objects, id, child) { may_end_at(finished, child, end) }
      } by {
        if refers_to(objects, id, child) { owner_is_dead_too(finished, id, child) }
      }

      pass_down(edit ends, edit pending, objects, id, end)
    }
  }

  prove every each in 0..objects.size { is_settled(objects, ends, each) }
  prove every step in 0..=finished.now.step {
    every id: Int {
      if finished.is_alive_at(id, step) { lasts_until(ends, id, step) }
    }
  } by {
    alive_is_noted(finished, step, each => lasts_until(ends, each, step))
  }

  var has_late_use = false
  for id, history in finished.histories {
    if history.last_used > ends[id].step { has_late_use = true }
  }

  Lifetimes { ends, has_late_use }
}

// Raises the end of each object in the owner's fields, and adds those that change to `pending`.
fn pass_down(
  edit ends: [Instant],
  edit pending: List<ObjectId>,
  objects: [Object],
  owner: ObjectId,
  end: Instant,
) {
  claim fields_last_until(objects[owner], ends, end.step)
  claim every id in old pending { pending.has(id) }
  claim every id in pending {
    (old pending).has(id) or (refers_to(objects, owner, id) and ends.get(id) == end)
  }

  claim every id, before in old ends {
    ends[id] == before or (ends[id] == end and before.step <= end.step and pending.has(id))
  }

  for _, value in objects[owner].fields {
    if value.kept_object() is some(child) and ends[child].is_before(end) {
      ends[child] = end
      pending.push(child)
    }
  }
}

// Returns the last moment at which the object could be reached.
pub fn Lifetimes.end_of(self, id: ObjectId) -> Instant { @ends[id] }

// Says if a collection at this step would find the object dead.
pub fn Lifetimes.is_dead_at(self, id: ObjectId, step: Step) -> Bool { @ends[id].step < step }

pub proof fn agreeing_lifetimes_are_exact(lifetimes: Lifetimes, timeline: Timeline, finished: Run) {
  require timeline.liveness.is_right_for(timeline.program)
  require timeline.has(finished) and not finished.is_running() and lifetimes.agree_with(finished)
  claim lifetimes.are_exact(timeline)

  nothing_is_after_the_end(timeline, finished.now.step)
  prove every step: Step {
    every id: ObjectId {
      if timeline.after(step - 1) is some(run) and id < run.objects.all.size {
        lifetimes.lasts_until(id, step) == (run.is_running() and run.can_reach(id))
      }
    }
  } by {
    if step <= finished.now.step { reach_leaves_a_trace(timeline, id, step, finished.now.step) }
    if timeline.ends_at(step - 1) { nothing_is_after_the_end(timeline, step - 1) }
  }
}
