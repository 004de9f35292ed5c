// Orders the work across the lace, to keep it level.
import ./grid { Point }
import ./order { Feed }

// Works the highest step that's ready, and of those in one row the leftmost. `places` has each
// step's pin. The feeds mustn't have a circle.
pub fn find(places: [Point], feeds: [Feed]) -> List<Size> {
  var feeders = List.filled(places.size, List<Size>()), fed = List.filled(places.size, List<Size>())
  for feed in feeds {
    feeders[feed.to].push(feed.from)
    fed[feed.from].push(feed.to)
  }

  var found = List<Size>(), is_done = List.filled(places.size, false)
  var to_try = Heap.of(
    List.filled_by(places.size, step => Candidate { step, place: places[step] }),
    is_preferred,
  )

  // A step that isn't ready is dropped, and is tried again after each of its feeders.
  while to_try.pop(is_preferred) is some(candidate) {
    step = candidate.step
    if is_done[step] or not feeders[step].all(feeder => is_done[feeder]) { continue }

    found.push(step)
    is_done[step] = true
    for next in fed[step] {
      to_try.push(Candidate { step: next, place: places[next] }, is_preferred)
    }
  }

  found
}

data Candidate { step: Size, place: Point }

fn is_preferred(one: Candidate, other: Candidate) -> Bool {
  (one.place.y, one.place.x) < (other.place.y, other.place.x)
}
