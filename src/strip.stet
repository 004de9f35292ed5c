// Cuts a strip out of the endless mesh, turns the pairs at its edges, and orders the work.
import ./grid { Point }
import ./ground { Edge, Ground, Stitch, is_circle, sends, index_at }
import ./mesh { Flaw, Mesh, Visit }
import ./moves { Move }
import ./order { Feed }
import ./rows

const most_pins = 100_000
const most_moves = 1_000_000

pub data TooManyPins { pins: Int }

pub TooManyPins is Shown {
  fn text(self) -> Text {
    "the strip would have {@pins.with_commas()} pins, and the most is {most_pins.with_commas()}"
  }
}

pub data TooManyMoves { moves: Int }

pub TooManyMoves is Shown {
  fn text(self) -> Text {
    "the strip would have {@moves.with_commas()} moves, and the most is {most_moves.with_commas()}"
  }
}

// A stitch is given by its position in the tile's list. At a turn, an outermost pair goes round the
// pin alone, where the mesh would have had it meet a pair that isn't in the strip.
pub type Work = stitch(Size) | turn

// What's done at one pin. `pair` is the position of its left pair, or of its only one.
pub data Step { place: Point, pair: Size, work: Work }

// The steps that one position on the pillow takes part in, from top to bottom. `before` and `after`
// are where the mesh would have taken it next, beyond the strip's ends.
pub data Lane { before: Point, steps: List<Size>, after: Point }

// Whether there's such a step, and it's worked with the pair at this position.
pub spec fn takes_pair(steps: [Step], index: Int, pair: Int) -> Bool {
  0 <= index < steps.size
    and (pair == steps[index].pair
      or (steps[index].work != :turn and pair == steps[index].pair + 1))
}

// Whether a route passes once through each step that takes this pair, and through nothing else.
pub spec fn is_route_of(route: [Size], steps: [Step], pair: Int) -> Bool {
  every index: Size { route.count_of(index) == Int(takes_pair(steps, index, pair)) }
}

// A stitch has to have both of its pairs, and only an outermost pair may turn.
pub spec fn fits(step: Step, pairs: Int) -> Bool {
  if step.work == :turn { step.pair == 0 or step.pair == pairs - 1 } else { step.pair + 1 < pairs }
}

// How many crosses and twists are made at a pin.
pub spec fn moves_at(step: Step, stitches: [Stitch], edge: [Move]) -> Int {
  match step.work {
    :stitch(index) => if index < stitches.size {
      stitches[index].moves.count(move => move != :pin)
    } else {
      0
    }
    :turn => edge.count(move => move != :pin)
  }
}

pub type Strip {
  pub readonly steps: List<Step>,
  pub readonly lanes: List<Lane>,
  pub readonly order: List<Size>,  // Positions in `steps`, in the order that they're worked.
  pub readonly stitches: List<Stitch>,
  pub readonly edge: Edge,
}
  // A stitch lies once on each of two neighboring lanes, a turn on one outer lane, and neither on
  // any other. So a stitch takes in two pairs and sends out two, and they're the ones that it
  // names.
  claim every step in @steps { fits(step, @lanes.size) }
  claim every pair, lane in @lanes { is_route_of(lane.steps, @steps, pair) }
  // A strip is within both limits. It can still take gigabytes to draw, as NOTES.md records.
  claim @steps.size <= most_pins
  claim @steps.sum(step => moves_at(step, @stitches, @edge)) <= most_moves
  // No pair hangs idle.
  claim @lanes.size >= 2, every lane in @lanes { lane.steps.size > 0 }
  // Every pin is worked. The order is no longer than that needs, so none is worked twice.
  claim @order.size == @steps.size, every step in 0..@steps.size { @order.has(step) }
  // No step is worked before the one that each of its pairs comes from.
  claim every lane in @lanes {
    every i in 1..lane.steps.size { order.waits_for(@order, lane.steps[i], lane.steps[i - 1]) }
  }

// Whether a lane goes from pin to pin as the file says, for as many tiles as it asks for.
pub spec fn follows(ground: Ground, steps: [Step], lane: Lane) -> Bool {
  if lane.steps.size == 0 or any step in lane.steps { step >= steps.size } { return false }
  (first, last) = (steps[lane.steps[0]].place, steps[lane.steps[lane.steps.size - 1]].place)
  sends(ground.tile, ground.stitches, lane.before, first)
    and (every i in 1..lane.steps.size {
      sends(
        ground.tile,
        ground.stitches,
        steps[lane.steps[i - 1]].place,
        steps[lane.steps[i]].place,
      )
    })
    and sends(ground.tile, ground.stitches, last, lane.after)
    and lane.after.x == first.x
    and lane.after.y == first.y + ground.repeats * ground.tile.y
}

// Whether a step is a turn, or else the stitch that the file puts at its place.
pub spec fn is_as_written(ground: Ground, step: Step) -> Bool {
  if step.work is :stitch(stitch) {
    index_at(ground.tile, ground.stitches, step.place) == stitch
  } else {
    true
  }
}

pub fn Strip.new(ground: Ground) -> Strip {
  claim if succeeds { result.lanes.size == ground.pairs }

  // The strip is the lacemaker's mesh, repeated, with its moves at each pin.
  claim if succeeds {
    every lane in result.lanes { follows(ground, result.steps, lane) }
  }

  claim if succeeds {
    every step in result.steps { is_as_written(ground, step) }
  }

  claim if succeeds {
    result.stitches == ground.stitches and result.edge == ground.edge
  }

  // In rows, no pin is worked while one that's higher, or on its left in the same row, is ready.
  claim if succeeds and ground.order == :rows {
    rows.is_level(result.order, result.steps.map(step => step.place), feeds_along(result.lanes))
  }

  // A ground with a circle is refused, even if the circle is beyond the strip's edges.
  claim every places: List<Point> {
    if is_circle(ground, places) { fails }
  }

  mesh = Mesh(ground)
  pins = count_pins(mesh, ground.pairs, ground.repeats)
  if pins > most_pins { fail TooManyPins { pins } }

  var steps = List<Step>(), lanes = List<Lane>()
  var anchor = Visit { stitch: 0, side: :left, place: mesh.stitches[0].place }
  var shared = Deque<Size>()  // The stitches of the last lane that still need their right pair.
  for pair in 0..ground.pairs {
    invariant every step in steps { step.pair < pair and fits(step, ground.pairs) }
    invariant every earlier, lane in lanes { is_route_of(lane.steps, steps, earlier) }
    invariant every lane in lanes { lane.steps.size > 0 }
    invariant mesh.has(anchor)

    visits = walk(mesh, top_of_lane(mesh, anchor, pair), ground.repeats)
    lanes.push(Lane {
      before: mesh.previous(visits[0]).place,
      steps: add_steps(edit steps, edit shared, visits, pair, ground.pairs),
      after: mesh.next(visits[visits.size - 1]).place,
    })

    meeting = visits.first_where(visit => visit.side == :left) else panic("a lane has no neighbor")
    anchor = Visit { ..meeting, side: :right }
  }

  if steps.size != pins { panic("the pins were miscounted") }

  // The search for the diagonal order is also what finds a circle.
  feeds = feeds_along(lanes)
  diagonal = order.find(steps.size, feeds) catch circle {
    fail Flaw.circular(circle.steps.map(step => name_of(steps[step], mesh.stitches)))
  }

  move_count = count_moves(steps, mesh.stitches, ground.edge)
  if move_count > most_moves { fail TooManyMoves { moves: move_count } }

  worked = match ground.order {
    :diagonal => diagonal
    :rows => rows.find(steps.map(step => step.place), feeds)
  }

  Strip { steps, lanes, order: worked, stitches: mesh.stitches, edge: ground.edge }
}

pub fn name_of(step: Step, stitches: [Stitch]) -> Text {
  match step.work {
    :stitch(stitch) => stitches[stitch].name
    :turn => if step.pair == 0 { "left turn" } else { "right turn" }
  }
}

// The step that's worked once `done` others have been. Its pin's number is `done + 1`.
pub fn Strip.worked_step(self, done: Size) -> Step { @steps[@order[done]] }

pub fn Strip.moves(self, step: Step) -> [Move] {
  match step.work {
    :stitch(stitch) => @stitches[stitch].moves
    :turn => @edge
  }
}

// How many pins a strip would have, without making it. A lane has a pin of its own wherever it's
// the left pair. Its other pins belong to the lane before, except for the first lane's, which are
// turns.
fn count_pins(mesh: Mesh, pairs: Int, repeats: Int) -> Int {
  lanes = mesh.lanes()
  own = lanes.map(lane => lane.count(visit => visit.side == :left))
  left_turns = lanes[0].size - own[0]
  (whole_tiles, spare_lanes) = (pairs / lanes.size, pairs % lanes.size)
  repeats * (left_turns + whole_tiles * own.sum() + own[..spare_lanes].sum())
}

// Each plait is read only once, however many pins have it.
fn count_moves(steps: [Step], stitches: [Stitch], edge: [Move]) -> Int {
  claim result == steps.sum(step => moves_at(step, stitches, edge))

  at_stitches = stitches.map(stitch => stitch.moves.count(move => move != :pin))
  at_turn = edge.count(move => move != :pin)
  steps.sum(step => if step.work is :stitch(index) { at_stitches[index] } else { at_turn })
}

// Goes up a lane as far as row 0, but never to a stitch that the lane on its left began below.
// `anchor` is the first stitch that those two share in the strip.
fn top_of_lane(mesh: Mesh, anchor: Visit, pair: Size) -> Visit {
  claim if mesh.has(anchor) { mesh.has(result) }

  var top = anchor
  loop {
    above = mesh.previous(top)
    if above.place.y < 0 or (pair > 0 and above.side == :right) { return top }
    top = above
  }
}

fn walk(mesh: Mesh, top: Visit, repeats: Int) -> List<Visit> {
  proved require mesh.has(top)
  claim result.size > 0 and result[0] == top
  claim every visit in result { mesh.has(visit) }
  claim every i in 1..result.size {
    sends(mesh.tile, mesh.stitches, result[i - 1].place, result[i].place)
  }

  claim mesh.next(result[result.size - 1]).place.x == top.place.x
  claim mesh.next(result[result.size - 1]).place.y == top.place.y + repeats * mesh.tile.y

  end = Visit { ..top, place: top.place.plus(Point { x: 0, y: repeats * mesh.tile.y }) }
  var visits: List<Visit> = [top]
  var visit = mesh.next(top)
  while visit != end {
    invariant visits.size > 0 and visits[0] == top and visit == mesh.next(visits[visits.size - 1])

    prove sends(mesh.tile, mesh.stitches, visits[visits.size - 1].place, visit.place)
    visits.push(visit)
    visit = mesh.next(visit)
  }

  visits
}

// Returns the step of each visit. A stitch is added by its left pair, and `shared` hands it on to
// its right pair. Neighboring lanes meet their stitches in the same order, which is checked here.
fn add_steps(
  edit steps: List<Step>,
  edit shared: Deque<Size>,
  visits: [Visit],
  pair: Size,
  pairs: Size,
) -> List<Size> {
  proved require pair < pairs and is_route_of(shared.items(), steps, pair)
  proved require every step in steps { step.pair < pair and fits(step, pairs) }
  claim (old steps).is_prefix_of(steps)
  claim every i in (old steps).size..steps.size { steps[i].pair == pair and fits(steps[i], pairs) }
  claim result.size == visits.size and is_route_of(result, steps, pair)
  claim is_route_of(shared.items(), steps, pair + 1)
  claim every i, step in result { step < steps.size and steps[step].place == visits[i].place }
  claim every step in steps[(old steps).size..] {
    step.work == :turn or any visit in visits {
      step.place == visit.place and step.work == :stitch(visit.stitch)
    }
  }

  var from_left = replace(edit shared, Deque()), route = List<Size>()
  for visit in visits {
    invariant every index: Size {
      route.count_of(index) + from_left.items().count_of(index)
        == Int(takes_pair(steps, index, pair))
    }

    is_outward = if visit.side == :right { pair == 0 } else { pair == pairs - 1 }
    if is_outward {
      route.push(steps.size)
      steps.push(Step { place: visit.place, pair, work: :turn })
    } else if visit.side == :left {
      route.push(steps.size)
      shared.push_back(steps.size)
      steps.push(Step { place: visit.place, pair, work: :stitch(visit.stitch) })
    } else {
      step = from_left.pop_front() else panic("a stitch has no left pair")
      if steps[step].place != visit.place { panic("two lanes disagree about a stitch") }
      route.push(step)
    }
  }

  if not from_left.is_empty() { panic("a stitch has no right pair") }
  route
}

fn feeds_along(lanes: [Lane]) -> List<Feed> {
  claim every lane in lanes {
    every i in 1..lane.steps.size {
      result.has(Feed { from: lane.steps[i - 1], to: lane.steps[i] })
    }
  }

  claim every feed in result {
    any lane in lanes {
      any i in 1..lane.steps.size { feed.from == lane.steps[i - 1] and feed.to == lane.steps[i] }
    }
  }

  var feeds = List<Feed>()
  for lane in lanes {
    for i in 1..lane.steps.size {
      feeds.push(Feed { from: lane.steps[i - 1], to: lane.steps[i] })
    }
  }

  feeds
}
