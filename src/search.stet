// Searches for a place where one handle is exposed. Where the handle joins the trail of an earlier
// one, the rest is already known.
import graph { Graph }
import ./program { Address }
import ./trails { Tracker, Trail }

// What a search does when it finds the handle exposed on a line that's marked safe.
pub type AtMark = stop | go_on

// The trails that have been followed are numbered, and each leads to an exposure or to none. Only
// searches that treat marks alike may share them.
pub type Followed { pub readonly ids: Map<Trail, Size>, exposures: List<Address?> }

pub fn Followed.new() -> Followed { Followed { ids: Map(), exposures: [] } }

pub fn Followed.clear(edit self) {
  @ids.clear()
  @exposures.clear()
}

// Searches depth first, and follows no trail that's been followed before.
pub fn find_exposure(
  tracker: Tracker,
  start: Trail,
  at_mark: AtMark,
  edit followed: Followed,
) -> Address? {
  first = followed.exposures.size
  var pending: List<(Size?, Trail)> = [(none, start)], links = List<(Size, Size)>()
  while pending.pop() is some((previous, trail)) {
    here = tracker.skip_ahead(trail) else continue
    count = followed.exposures.size
    id = followed.ids.get_or_insert(here, count)
    is_new = id == count
    if is_new {
      is_excused = at_mark is :go_on and tracker.program.is_marked_safe(here.at)
      followed.exposures.push(
        if tracker.is_exposed(here) and not is_excused { here.at } else { none }
      )
    }

    if followed.exposures[id] is some(exposed_at) {
      if previous is some(last) { followed.spread(exposed_at, first, last, links) }
      return exposed_at
    }

    if previous is some(from) and id >= first { links.push((from, id)) }
    if is_new { tracker.each_onward(here, next => pending.push((id, next))) }
  }

  none
}

// A search, whose trails are numbered from `first`, has gone from `last` to an exposure. So each
// trail that leads to `last` is exposed too. The others were followed to their ends, and are safe.
fn Followed.spread(edit self, exposed_at: Address, first: Size, last: Size, links: [(Size, Size)]) {
  count = Size(@exposures.size - first)
  edges = links.map(((from, to)) => (from - first, to - first))
  routes = Graph.from_edges(count, edges) else panic("a search has under 2^30 trails")
  for index, is_exposed in routes.ancestors(List.filled_by(count, each => first + each == last)) {
    if is_exposed { @exposures[first + index] = exposed_at }
  }
}
