// Follows every thread down a strip.
import ./moves { Move }
import ./pillow { Crossing, Pillow }
import ./strip { Step, Strip }

pub data Tracing {
  crossings: List<List<Crossing>>,  // Those of each pin, in working order.
  finish: List<Size>,               // The threads at the end, from left to right.
}

pub fn follow(strip: Strip) -> Tracing {
  // The same threads that start the strip reach its end.
  claim is_permutation(result.finish, range_list(0, 2 * strip.lanes.size))

  var pillow = Pillow(strip.lanes.size), crossings = List<List<Crossing>>()
  for index in strip.order {
    step = strip.steps[index]
    crossings.push(pillow.work(step.pair, moves_on_pillow(strip, step)))
  }

  Tracing { crossings, finish: pillow.threads }
}

// A turn has only one pair, so its twists leave the next pair alone.
fn moves_on_pillow(strip: Strip, step: Step) -> List<Move> {
  strip.moves(step)
    .map(move => if step.work == :turn and move == :twist { :twist_left } else { move })
}
