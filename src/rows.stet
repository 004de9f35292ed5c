// Orders the work across the lace, to keep it level.
import ./grid { Point }
import ./order { Feed, is_circular, is_workable }

// Whether a step could be worked next, after these.
pub spec fn is_ready(worked: [Size], feeds: [Feed], step: Size) -> Bool {
  not worked.has(step) and every feed in feeds { feed.to != step or worked.has(feed.from) }
}

// Whether no step that's ready is higher than this place, or on its left in the same row.
pub spec fn is_best(place: Point, worked: [Size], places: [Point], feeds: [Feed]) -> Bool {
  every step, other in places {
    if is_ready(worked, feeds, step) {
      other.y > place.y or (other.y == place.y and other.x >= place.x)
    }
  }
}

pub spec fn is_level(order: [Size], places: [Point], feeds: [Feed]) -> Bool {
  every done, step in order {
    step < places.size and is_best(places[step], order[..done], places, feeds)
  }
}

// Works the highest step that's ready, and of those in one row the leftmost. `places` has each
// step's pin.
pub fn find(places: [Point], feeds: [Feed]) -> List<Size> {
  proved require every steps: List<Size> { not is_circular(steps, feeds) }
  claim result.size == places.size and every step in 0..places.size { result.has(step) }
  claim is_workable(result, feeds)
  claim is_level(result, places, feeds)

  (feeders, fed) = neighbors(places.size, feeds)
  var found = List<Size>(), is_done = List.filled(places.size, false)
  var to_try = Heap.of(
    List.filled_by(places.size, step => Candidate { step, place: places[step] }),
    is_preferred,
  )

  // A step that isn't ready is dropped, and is tried again after each of its feeders.
  while to_try.pop(is_preferred) is some(candidate) {
    invariant is_done.size == places.size and found.size == is_done.count_of(true)
    invariant every step in 0..places.size { is_done[step] == found.has(step) }
    invariant is_workable(found, feeds) and is_level(found, places, feeds)
    invariant is_queue(to_try, places)
    invariant every step, place in places {
      if is_ready(found, feeds, step) { to_try.items().has(Candidate { step, place }) }
    }

    step = candidate.step
    if is_done[step] or not feeders[step].all(feeder => is_done[feeder]) { continue }

    found.push(step)
    is_done[step] = true
    try_again(edit to_try, fed[step], places)
  }

  // Any steps that were left would wait for each other.
  spec left = List.filled_by(places.size, step => Size(step)).filter(step => not is_done[step])
  prove not is_circular(left, feeds)
  prove every step in 0..places.size { left.has(step) == not is_done[step] }
  prove left.size == 0

  found
}

// For each step, those that feed it, and those that it feeds.
fn neighbors(count: Size, feeds: [Feed]) -> (List<List<Size>>, List<List<Size>>) {
  claim result.0.size == count and result.1.size == count
  claim every feed in feeds {
    feed.from < count
      and feed.to < count
      and result.0[feed.to].has(feed.from)
      and result.1[feed.from].has(feed.to)
  }

  claim every to in 0..count {
    every from in result.0[to] { feeds.has(Feed { from, to }) }
  }

  var feeders = List.filled(count, List<Size>()), fed = List.filled(count, List<Size>())
  for feed in feeds {
    feeders[feed.to].push(feed.from)
    fed[feed.from].push(feed.to)
  }

  (feeders, fed)
}

data Candidate { step: Size, place: Point }

fn is_preferred(one: Candidate, other: Candidate) -> Bool {
  (one.place.y, one.place.x) < (other.place.y, other.place.x)
}

spec fn is_queue(to_try: Heap<Candidate>, places: [Point]) -> Bool {
  is_heap(to_try.items(), is_preferred)
    and every candidate in to_try.items() { places.get(candidate.step) == candidate.place }
}

fn try_again(edit to_try: Heap<Candidate>, steps: [Size], places: [Point]) {
  proved require is_queue(to_try, places)
  claim is_queue(to_try, places)
  claim every candidate in (old to_try).items() { to_try.items().has(candidate) }
  claim every step in steps {
    step < places.size and to_try.items().has(Candidate { step, place: places[step] })
  }

  for step in steps {
    to_try.push(Candidate { step, place: places[step] }, is_preferred)
  }
}
