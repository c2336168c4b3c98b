// Works out from one finished run the exact moment after which each object was unreachable.
//
// This is the Merlin algorithm (Hertz and others, 2002). The run notes when each object was last
// let go by a variable or a field. An object also lives as long as any object that still refers to
// it at the end, so those times are passed down the fields, latest first. That gives what a
// collection before every step would have found, without making any.
import ./objects { ObjectId, Step }
import ./run { Instant, Run, dead_is_let_go, owner_is_dead_too }
import ./timeline { Timeline }

pub type Lifetimes {
  ends: List<Instant>,

  // This is true if a collection at some moment would make the run use a closed resource.
  pub readonly has_late_use: Bool,
}

// They have the wrapper of each unsafe use as dead by then.
pub spec fn Lifetimes.shows_unsafe_uses(self, timeline: Timeline) -> Bool {
  every step: Step {
    if timeline.unsafe_use(step) is some(use) {
      @has_late_use and @ends.get(use.handle.wrapper) is some(end) and end.step < step
    }
  }
}

// The object wasn't dead yet at that moment.
spec fn may_end_at(finished: Run, id: Int, end: Instant) -> Bool {
  every step: Step {
    if finished.is_dead_since(id, step) { end.step < step }
  }
}

spec fn ends_in_time(finished: Run, ends: [Instant]) -> Bool {
  ends.size == finished.objects.all.size and every id, end in ends { may_end_at(finished, id, end) }
}

pub fn Lifetimes.new(finished: Run) -> Lifetimes {
  require not finished.is_running()
  proved require finished.has_sound_histories()

  // No object is thought to outlive the last thing that led to it.
  claim ends_in_time(finished, result.ends)
  claim every id, history in finished.histories {
    if finished.is_dead_since(id, history.last_used) { result.has_late_use }
  }

  proof dead_is_let_go(finished)
  var ends = finished.histories.map(history => history.last_held)
  for id in finished.pinned { ends[id] = finished.now }

  objects = finished.objects.all
  var owners = List<ObjectId>(), pending = List<ObjectId>()
  for id, object in objects {
    if not object.fields.is_empty() { owners.push(id) }
  }

  // In this order an object's end is raised at most once.
  owners.sort_by(id => (-ends[id].step, -ends[id].keeps))
  for owner in owners {
    invariant ends_in_time(finished, ends) and pending.is_empty()

    end = ends[owner]
    pending.push(owner)
    while pending.pop() is some(id) {
      invariant ends_in_time(finished, ends)
      invariant every each in pending { may_end_at(finished, each, end) }

      for _, value in objects[id].fields {
        invariant ends_in_time(finished, ends)
        invariant every each in pending { may_end_at(finished, each, end) }

        if value.kept_object() is some(child) and ends[child].is_before(end) {
          proof owner_is_dead_too(finished, id, child)
          ends[child] = end
          pending.push(child)
        }
      }
    }
  }

  var has_late_use = false
  for id, history in finished.histories {
    if history.last_used > ends[id].step { has_late_use = true }
  }

  Lifetimes { ends, has_late_use }
}

// Returns the last moment at which the object could be reached.
pub fn Lifetimes.end_of(self, id: ObjectId) -> Instant { @ends[id] }

// Says if a collection at this step would find the object dead.
pub fn Lifetimes.is_dead_at(self, id: ObjectId, step: Step) -> Bool { @ends[id].step < step }
