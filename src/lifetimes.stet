// Works out from one finished run the exact step after which each object was unreachable.
//
// This is the Merlin algorithm (Hertz and others, 2002). The run notes when each object was last
// let go by a variable or a field. An object also lives as long as any object that still refers to
// it at the end, so those times are passed down the fields, latest first. That gives what a
// collection before every step would have found, without making any.
import ./objects { ObjectId, Step }
import ./run { Instant, Run }

pub type Lifetimes {
  ends: List<Instant>,

  // This is true if a collection at some moment would make the run use a closed resource.
  pub readonly has_late_use: Bool,
}

pub fn Lifetimes.new(finished: Run) -> Lifetimes {
  require not finished.is_running()

  var ends = finished.histories.map(history => history.last_held)
  for id in finished.pinned { ends[id] = finished.now }

  objects = finished.objects.all
  var owners = List<ObjectId>(), pending = List<ObjectId>()
  for id, object in objects {
    if not object.fields.is_empty() { owners.push(id) }
  }

  // In this order an object's end is raised at most once.
  owners.sort_by_int(id => -ends[id].step)
  for owner in owners {
    end = ends[owner]
    pending.push(owner)
    while pending.pop() is some(id) {
      for _, value in objects[id].fields {
        if value is :object(child) and ends[child].step < end.step {
          ends[child] = end
          pending.push(child)
        }
      }
    }
  }

  var has_late_use = false
  for id, history in finished.histories {
    if history.last_used > ends[id].step { has_late_use = true }
  }

  Lifetimes { ends, has_late_use }
}

// Returns the last moment at which the object could be reached.
pub fn Lifetimes.end_of(self, id: ObjectId) -> Instant { @ends[id] }

// Says if a collection at this step would find the object dead.
pub fn Lifetimes.is_dead_at(self, id: ObjectId, step: Step) -> Bool { @ends[id].step < step }
