// Says what it means for one object to lead to another. This is only for claims and their proofs.
import ./objects { Object, ObjectId, kept_by }

// A handle in a field counts only if it's tied.
pub spec fn refers_to(objects: [Object], from: Int, to: Int) -> Bool {
  0 <= from < objects.size
    and any _, value in objects[from].fields { kept_by(value) is some(id) and id == to }
}

spec data Chain { ids: List<Int> }

// Each object in a chain has the next in one of its fields.
spec fn is_chain(objects: [Object], ids: [Int], from: Int, to: Int) -> Bool {
  ids.size > 0
    and ids[0] == from
    and ids[ids.size - 1] == to
    and every i in 1..ids.size { refers_to(objects, ids[i - 1], ids[i]) }
}

pub spec fn leads_to(objects: [Object], from: Int, to: Int) -> Bool {
  opaque
  any chain: Chain { is_chain(objects, chain.ids, from, to) }
}

pub spec fn is_reachable(objects: [Object], roots: [ObjectId], id: Int) -> Bool {
  any root in roots { leads_to(objects, root, id) }
}

proof fn chain_leads(objects: [Object], chain: Chain, from: Int, to: Int) {
  require is_chain(objects, chain.ids, from, to)
  claim leads_to(objects, from, to)
}

pub proof fn leads_to_itself(objects: [Object], id: Int) {
  claim leads_to(objects, id, id)

  chain_leads(objects, Chain { ids: [id] }, id, id)
}

pub proof fn leads_further(objects: [Object], from: Int, via: Int, to: Int) {
  about leads_to(objects, from, via), refers_to(objects, via, to)
  claim if leads_to(objects, from, via) and refers_to(objects, via, to) {
    leads_to(objects, from, to)
  }

  unfold leads_to(objects, from, via)
  prove every chain: Chain {
    if is_chain(objects, chain.ids, from, via) and refers_to(objects, via, to) {
      leads_to(objects, from, to)
    }
  } by {
    chain_leads(objects, Chain { ids: chain.ids + [to] }, from, to)
  }
}

// If no field leads out of a set of objects, then no chain does.
pub proof fn stays_inside(objects: [Object], is_inside: fn(Int) -> Bool) {
  require every from: Int {
    every to: Int {
      if is_inside(from) and refers_to(objects, from, to) { is_inside(to) }
    }
  }

  claim every from: Int {
    every to: Int {
      if is_inside(from) and leads_to(objects, from, to) { is_inside(to) }
    }
  }

  prove every chain: Chain {
    every i in 0..chain.ids.size {
      if is_chain(objects, chain.ids, chain.ids[0], chain.ids[chain.ids.size - 1])
          and is_inside(chain.ids[0]) {
        is_inside(chain.ids[i])
      }
    }
  }
}

pub proof fn leads_through(objects: [Object], from: Int, via: Int, to: Int) {
  require leads_to(objects, from, via), leads_to(objects, via, to)
  claim leads_to(objects, from, to)

  stays_inside(objects, id => leads_to(objects, from, id))
}
