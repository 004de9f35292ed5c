// Works out where the threads lie. Each crossing is a bead that its threads pull on, and each
// stitch is held with its middle at its pin.
import vectors { vec2 }
import ./drawing { Spot }
import ./ground { Ground }
import ./moves { Swap }
import ./pillow { Crossing }
import ./strip { Strip }
import ./tracing { Tracing }

const settling_rounds = 120

// Threads that would pass at less than this angle, in radians, are bent so that both can be seen.
const least_angle = 1.15

pub type Level = over | under | bend | end

// A thread goes through a crossing, bends, or starts or stops. `heading` has length 1. At a
// crossing, `goes_right` says which way it moves on the pillow.
pub data Pass { at: Spot, heading: Spot, level: Level, goes_right: Bool = false }

// A crossing, or the end of a thread, which has no swap. `above` and `below` hold the beads before
// and after it: first on the thread that comes from the left, and then on the other.
data Bead {
  at: Spot,
  axis: Spot = vec2(0.0, 0.0),  // Which way is down the pillow, as its threads see it.
  swap: Swap? = none,
  above: [Threading; 2] = [nowhere, nowhere],
  below: [Threading; 2] = [nowhere, nowhere],
}

const nowhere = Threading { bead: 0, side: 0, level: :end }

// The beads that are held at a pin, from `first` to `last`. A stitch's run from its first cross to
// its last, which leaves its other twists free to spread along their pairs.
data Knot { pin: Spot, first: Size, last: Size }

// A thread goes through a bead. `side` is 0 if it comes from the left, and 1 from the right.
data Threading { bead: Size, side: Size, level: Level }

type Net { beads: List<Bead> = [], knots: List<Knot> = [], threads: List<List<Threading>> = [] }

// Returns the passes of each thread, from top to bottom.
pub fn lay_threads(ground: Ground, strip: Strip, tracing: Tracing) -> List<List<Pass>> {
  gap = least_gap(ground)
  lanes = strip.lanes.map(lane => drawing.lane_spots(ground, strip, lane))
  var net = Net {}
  for spots in lanes {
    for end in pair_ends(spots[0], spots[1] - spots[0], gap) { net.start_thread(end) }
  }

  for done, crossings in tracing.crossings {
    step = strip.worked_step(done)
    net.add_pin(drawing.spot(ground, step.place), crossings, step.work == :turn)
  }

  for pair, spots in lanes {
    last = spots[spots.size - 1]
    for side, end in pair_ends(last, last - spots[spots.size - 2], gap) {
      net.end_thread(tracing.finish[2 * pair + side], end)
    }
  }

  // The gap grows from nothing, so that the crossings find their order before they push.
  for round in 0..settling_rounds {
    net.settle(gap * min(1.0, 2.0 * F64(round) / F64(settling_rounds)))
  }

  net.threads.map(thread => net.passes(thread))
}

// How far apart to keep crossings. The longest stitch still has to fit between its neighbors.
pub fn least_gap(ground: Ground) -> F64 {
  var most_moves = ground.edge.size
  for stitch in ground.stitches { most_moves = max(most_moves, stitch.moves.size) }
  0.75 * drawing.shortest_step(ground) / F64(max(most_moves - 2, 3))
}

// The ends of a pair's threads, side by side, the left one first.
fn pair_ends(middle: Spot, heading: Spot, gap: F64) -> [Bead; 2] {
  axis = heading.normalize_or_zero()
  rightward = vec2(axis.y, -axis.x) * (0.33 * gap)
  [Bead { at: middle - rightward, axis }, Bead { at: middle + rightward, axis }]
}

fn Net.start_thread(edit self, end: Bead) {
  @threads.push([Threading { bead: @beads.size, side: 0, level: :end }])
  @beads.push(end)
}

fn Net.end_thread(edit self, thread: Size, end: Bead) {
  @beads.push(end)
  @thread_last_bead(thread, 0, :end)
}

fn Net.add_pin(edit self, pin: Spot, crossings: [Crossing], is_turn: Bool) {
  start = @beads.size
  for crossing in crossings {
    @beads.push(Bead { at: pin, swap: crossing.swap })
    @thread_last_bead(crossing.left, 0, if crossing.swap.is_left_on_top { :over } else { :under })
    @thread_last_bead(crossing.right, 1, if crossing.swap.is_left_on_top { :under } else { :over })
  }

  // Pairs that are only twisted don't hold each other, so they have no knot.
  first = crossings.find_where(crossing => is_turn or crossing.swap == :middle) else return
  last = crossings.find_last_where(crossing => is_turn or crossing.swap == :middle) else return
  @knots.push(Knot { pin, first: start + first, last: start + last })
}

fn Net.thread_last_bead(edit self, thread: Size, side: Size, level: Level) {
  bead = @beads.size - 1
  previous = @threads[thread][@threads[thread].size - 1]
  threading = Threading { bead, side, level }
  @beads[previous.bead].below[previous.side] = threading
  @beads[bead].above[side] = previous
  @threads[thread].push(threading)
}

// One round, in which each crossing turns to face its threads and moves to where they balance.
fn Net.settle(edit self, gap: F64) {
  for index in 0..@beads.size {
    if @beads[index].swap is not none { @beads[index].axis = @best_axis(@beads[index]) }
  }

  for index in 0..@beads.size {
    if @beads[index].swap is not none { @beads[index].at = @balance(@beads[index], gap) }
  }

  for knot in @knots { center(edit @beads[knot.first..knot.last + 1], knot.pin) }
}

// Threads are stiff, so they'd cross at right angles, each at this turn from the bead's axis.
fn slant(side: Size) -> Spot {
  if side == 0 { vec2(0.707, -0.707) } else { vec2(0.707, 0.707) }
}

fn Bead.stiff_heading(self, side: Size) -> Spot {
  if @swap is none { @axis } else { @axis.rotate(slant(side)) }
}

fn Net.best_axis(self, bead: Bead) -> Spot {
  (
    @taut_heading(bead, 0).rotate(slant(1)) + @taut_heading(bead, 1).rotate(slant(0))
  ).normalize_or_zero()
}

// Each thread is a spring that would rest `gap` long, heading as its two beads do. Plain springs
// would pinch a stitch flat wherever its pairs bend.
fn Net.balance(self, bead: Bead, gap: F64) -> Spot {
  var sum = vec2(0.0, 0.0)
  for side in 0..2 {
    heading = bead.stiff_heading(side)
    (above, below) = (bead.above[side], bead.below[side])
    sum += @beads[above.bead].at
      + (heading + @beads[above.bead].stiff_heading(above.side)) * (gap / 2.0)
    sum += @beads[below.bead].at
      - (heading + @beads[below.bead].stiff_heading(below.side)) * (gap / 2.0)
  }

  sum / 4.0
}

fn center(edit knot: [Bead], pin: Spot) {
  var sum = vec2(0.0, 0.0)
  for bead in knot { sum += bead.at }
  shift = pin - sum / F64(knot.size)
  for edit bead in knot { bead.at += shift }
}

fn Net.passes(self, thread: [Threading]) -> List<Pass> {
  List.filled_by(thread.size, i => {
    bead = @beads[thread[i].bead]
    heading = if bead.swap is none { bead.axis } else { @headings(bead)[thread[i].side] }
    Pass {
      at: bead.at,
      heading: heading.normalize_or_zero(),
      level: thread[i].level,
      goes_right: thread[i].side == 0,
    }
  })
}

// Which way each of a crossing's threads is going. The one from the left always leaves to the
// right.
fn Net.headings(self, bead: Bead) -> [Spot; 2] {
  (from_left, from_right) = (@taut_heading(bead, 0), @taut_heading(bead, 1))
  angle = from_left.cross(from_right).atan2(from_left.dot(from_right))
  bend = max(0.0, least_angle - angle) / 2.0
  [from_left.rotate(vec2(bend.cos(), -bend.sin())), from_right.rotate(vec2(bend.cos(), bend.sin()))]
}

fn Net.taut_heading(self, bead: Bead, side: Size) -> Spot {
  coming = bead.at - @beads[bead.above[side].bead].at
  going = @beads[bead.below[side].bead].at - bead.at
  coming.normalize_or_zero() + going.normalize_or_zero()
}
