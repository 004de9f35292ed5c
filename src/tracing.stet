// Follows every thread down a strip.
import ./moves { Move }
import ./pillow { Crossing, Pillow, after_moves, exchanged }
import ./strip { Step, Strip }

pub data Tracing {
  crossings: List<List<Crossing>>,  // Those of each pin, in working order.
  worked: List<List<Size>>,         // The threads that come to each pin, in working order.
  finish: List<Size>,               // The threads at the end, from left to right.
}

// What lies where after a pin. At a turn, an odd number of twists leaves the pair's threads
// swapped.
pub spec fn after_pin(threads: [Size], strip: Strip, index: Int) -> [Size] {
  step = strip.steps.get(index) else return threads
  match step.work {
    :stitch(stitch) => if stitch < strip.stitches.size {
      after_moves(threads, step.pair, strip.stitches[stitch].moves)
    } else {
      threads
    }
    :turn => twisted(threads, step.pair, strip.edge.count_of(:twist))
  }
}

pub spec fn twisted(threads: [Size], pair: Int, twists: Int) -> [Size] {
  if twists % 2 == 1 { exchanged(threads, 2 * pair, 2 * pair + 1) } else { threads }
}

pub spec fn after_pins(threads: [Size], strip: Strip, pins: [Size]) -> [Size] {
  last = pins.last() else return threads
  after_pin(after_pins(threads, strip, pins[..pins.size - 1]), strip, last)
}

// The threads that lie in a pin's pairs once the `done` pins before it have been worked.
pub spec fn threads_at(start: [Size], strip: Strip, done: Int) -> [Size] {
  index = strip.order.get(done) else return []
  step = strip.steps.get(index) else return []
  threads = after_pins(start, strip, strip.order[..done])
  last_pair = if step.work == :turn { step.pair } else { step.pair + 1 }
  if 2 * last_pair + 2 <= threads.size { threads[2 * step.pair..2 * last_pair + 2] } else { [] }
}

pub fn follow(strip: Strip) -> Tracing {
  // Each thread ends where it would if every pin were worked, in order, with its pairs and moves.
  claim result.finish == after_pins(Pillow(strip.lanes.size).threads, strip, strip.order)
  claim result.crossings.size == strip.order.size

  // A thread is followed to each of its pins, even where it changes pairs.
  claim result.worked.size == strip.order.size
  claim every done, threads in result.worked {
    threads == threads_at(Pillow(strip.lanes.size).threads, strip, done)
  }

  // The same threads that start the strip reach its end.
  claim is_permutation(result.finish, range_list(0, 2 * strip.lanes.size))

  var pillow = Pillow(strip.lanes.size), crossings = List<List<Crossing>>()
  var worked = List<List<Size>>()
  spec start = pillow.threads
  for done, index in strip.order {
    invariant pillow.threads == after_pins(start, strip, strip.order[..done])
    invariant worked.size == done

    step = strip.steps[index]
    bobbins = if step.work == :turn { 2 } else { 4 }
    worked.push(pillow.threads[2 * step.pair..2 * step.pair + bobbins])
    proof twists_add_up(pillow.threads, step.pair, strip.edge, moves_on_pillow(strip, step))
    crossings.push(pillow.work(step.pair, moves_on_pillow(strip, step)))
  }

  Tracing { crossings, worked, finish: pillow.threads }
}

// A turn has only one pair, so its twists leave the next pair alone.
fn moves_on_pillow(strip: Strip, step: Step) -> List<Move> {
  strip.moves(step)
    .map(move => if step.work == :turn and move == :twist { :twist_left } else { move })
}

proof fn twists_add_up(threads: [Size], pair: Int, edge: [Move], made: [Move]) {
  decreases edge.size
  claim if made.size == edge.size
      and every i, move in edge { (move, made[i]) is (:twist, :twist_left) | (:pin, :pin) } {
    after_moves(threads, pair, made) == twisted(threads, pair, edge.count_of(:twist))
  }

  if made.size == edge.size and edge.size > 0 {
    twists_add_up(threads, pair, edge[..edge.size - 1], made[..made.size - 1])
  }
}

// The place where each thread ends.
pub fn Tracing.ends(self) -> List<Size> {
  claim result.size == @finish.size
  claim every thread in @finish {
    thread < result.size and @finish.get(result[thread]) == thread
  }

  var places = List.filled(@finish.size, Size(0))
  for place, thread in @finish { places[thread] = place }

  places
}
