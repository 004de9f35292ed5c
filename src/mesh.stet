// Joins a ground's stitches into an endless mesh, and refuses one that can't be made.
//
// A *lane* is the way of one position on the pillow: it enters each stitch as the left or the right
// pair, and leaves on that same side, whatever the threads do. Lanes touch at stitches and never
// cross. If each of them runs down the pillow, any run of neighboring lanes makes a strip.
import ./chart { Chart, Seat }
import ./grid { Point, Segment }
import ./ground { Ground, Stitch, Tile, sends, index_at, is_circle }
import ./order { Feed }

// A pair's way from one stitch of the tile to another, and how far that is.
pub data Link { from: Size, to: Size, step: Point }

pub type Side = left | right

// A lane passes through the copy of a stitch that's at `place`, as its left or its right pair.
pub data Visit { stitch: Size, side: Side, place: Point }

// The positions in `links` of a stitch's pairs, the left one first.
data Junction { inputs: [Size; 2], outputs: [Size; 2] }

pub type Mesh {
  pub readonly tile: Tile,
  pub readonly stitches: List<Stitch>,
  pub readonly links: List<Link>,
  junctions: List<Junction>,
}
  // Every stitch takes exactly two pairs in and sends two out.
  claim every stitch in 0..@stitches.size { @links.count(link => link.to == stitch) == 2 }
  claim every stitch in 0..@stitches.size { @links.count(link => link.from == stitch) == 2 }
  claim every index, stitch in @stitches { index_at(@tile, @stitches, stitch.place) == index }
  // The links are the file's, and each junction names links of its own stitch.
  claim every link in @links { is_drawn(@tile, @stitches, link) }
  claim @junctions.size == @stitches.size
  claim every stitch, junction in @junctions { junction.joins(@links, stitch) }

// Whether the file has this link, and a copy of the stitch `to` at its end.
pub spec fn is_drawn(tile: Tile, stitches: [Stitch], link: Link) -> Bool {
  link.from < stitches.size
    and link.to < stitches.size
    and stitches[link.from].has_step(link.step.x, link.step.y)
    and stitches[link.to].place.x == (stitches[link.from].place.x + link.step.x).floor_mod(tile.x)
    and stitches[link.to].place.y == (stitches[link.from].place.y + link.step.y).floor_mod(tile.y)
    and index_at(tile, stitches, stitches[link.to].place) == link.to
}

spec fn Junction.joins(self, links: [Link], stitch: Int) -> Bool {
  (every input in @inputs { input < links.size and links[input].to == stitch })
    and every output in @outputs { output < links.size and links[output].from == stitch }
}

// Whether the visit's stitch is the one that the file puts at its place.
pub spec fn Mesh.has(self, visit: Visit) -> Bool {
  index_at(@tile, @stitches, visit.place) == visit.stitch
}

// Why a ground can't be made. Stitches are given by name.
pub type Flaw =
  | no_stitch(from: Text, target: Point)
  | wrong_arrivals(stitch: Text, pairs: Size)
  | circular(List<Text>)
  | collision(Segment, Segment)
  | alternating(Text)
  | drifting(stitch: Text, shift: Point)
  | ribbons(Text)
  | uncharted

pub Flaw is Shown {
  fn text(self) -> Text {
    match self {
      :no_stitch(from, target) => "stitch {from} sends a pair to {target}, where there's no stitch"
      :wrong_arrivals(stitch, pairs) =>
        "stitch {stitch} takes in {pairs.with_noun("pair", "pairs")}, and a stitch takes in two"
      :circular(names) =>
        "circular dependency: {names.join(" feeds ")} feeds {names[0]}, so none can be worked first"
      :collision(a, b) => "the pair from {a.start} to {a.end} meets the pair from {b.start} to {b.end} outside a stitch"
      :alternating(stitch) =>
        "a pair leaves stitch {stitch} between the two that enter it, which have to be neighbors"
      :drifting(stitch, shift) => "the pairs through stitch {stitch} drift by {shift}, and a strip needs them to run straight down"
      :ribbons(stitch) => "the mesh falls apart into ribbons beside stitch {stitch}"
      :uncharted =>
        "the pairs can't be laid side by side, so stitches may wait for each other in a circle"
    }
  }
}

pub fn Mesh.new(ground: Ground) -> Mesh {
  claim if succeeds {
    result.stitches == ground.stitches and result.tile == ground.tile
  }

  // A ground with a circle is refused, however large the circle is and wherever it lies.
  claim every places: List<Point> {
    if is_circle(ground, places) { fails }
  }

  links = find_links(ground)
  check_arrivals(ground, links)
  check_circles(ground, links)
  check_collisions(ground, links)
  var junctions = List<Junction>()
  for index, stitch in ground.stitches {
    prove links.count(link => link.to == index) == 2
    prove links.count(link => link.from == index) == 2
    junctions.push(find_junction(links, index) else fail Flaw.alternating(stitch.name))
  }

  mesh = Mesh { tile: ground.tile, stitches: ground.stitches, links, junctions }
  mesh.check_lanes()

  // The checks above should have named any circle. This is what proves that they missed none.
  if not mesh.chart().rules_out_circles(ground) { fail Flaw.uncharted }
  mesh
}

// The next stitch down the same lane.
pub fn Mesh.next(self, visit: Visit) -> Visit {
  claim if @has(visit) {
    @has(result) and sends(@tile, @stitches, visit.place, result.place)
  }

  index = @junctions[visit.stitch].outputs[Int(visit.side)]
  link = @links[index]
  proof wraps_alike(visit.place.x, link.step.x, @tile.x)
  proof wraps_alike(visit.place.y, link.step.y, @tile.y)
  side: Side = if @junctions[link.to].inputs[0] == index { :left } else { :right }
  Visit { stitch: link.to, side, place: visit.place.plus(link.step) }
}

pub fn Mesh.previous(self, visit: Visit) -> Visit {
  claim if @has(visit) {
    @has(result) and sends(@tile, @stitches, result.place, visit.place)
  }

  index = @junctions[visit.stitch].inputs[Int(visit.side)]
  link = @links[index]
  proof wraps_back(@stitches[link.from].place.x, visit.place.x, link.step.x, @tile.x)
  proof wraps_back(@stitches[link.from].place.y, visit.place.y, link.step.y, @tile.y)
  side: Side = if @junctions[link.from].outputs[0] == index { :left } else { :right }
  Visit { stitch: link.from, side, place: visit.place.minus(link.step) }
}

// A step leads to the same place in the tile, whichever tile it starts in.
proof fn wraps_alike(start: Int, step: Int, size: Int) {
  require size >= 1
  claim (start.floor_mod(size) + step).floor_mod(size) == (start + step).floor_mod(size)
}

proof fn wraps_back(start: Int, end: Int, step: Int, size: Int) {
  require size >= 1
  claim if (start + step).floor_mod(size) == end.floor_mod(size) {
    (end - step).floor_mod(size) == start.floor_mod(size)
  }

  wraps_alike(start + step, -step, size)
  wraps_alike(end, -step, size)
}

fn find_links(ground: Ground) -> List<Link> {
  claim if succeeds {
    every stitch in 0..ground.stitches.size { result.count(link => link.from == stitch) == 2 }
  }

  claim if succeeds {
    every link in result { is_drawn(ground.tile, ground.stitches, link) }
  }

  var links = List<Link>()
  for from, stitch in ground.stitches {
    invariant every other in 0..ground.stitches.size {
      links.count(link => link.from == other) == if other < from { 2 } else { 0 }
    }

    links.push(link_to(ground, from, stitch.targets[0]))
    links.push(link_to(ground, from, stitch.targets[1]))
  }

  links
}

fn link_to(ground: Ground, from: Size, target: Point) -> Link {
  stitch = ground.stitches[from]
  place = target.within(ground.tile)
  to = ground.stitches.find_where(other => other.place == place)
    else fail Flaw.no_stitch(stitch.name, target)
  Link { from, to, step: target.minus(stitch.place) }
}

fn check_arrivals(ground: Ground, links: [Link]) {
  claim succeeds
    == every stitch in 0..ground.stitches.size { links.count(link => link.to == stitch) == 2 }

  for index, stitch in ground.stitches {
    pairs = links.count(link => link.to == index)
    if pairs != 2 { fail Flaw.wrong_arrivals(stitch.name, pairs) }
  }
}

// Where each tile starts, in a patch of three by three.
fn patch(tile: Point) -> List<Point> {
  List.filled_by(9, i => Point { x: i % 3 * tile.x, y: i / 3 * tile.y })
}

// A stitch that feeds its own copy in another tile isn't waiting for itself, so this looks in a
// patch of the mesh and not in the tile.
fn check_circles(ground: Ground, links: [Link]) {
  corners = patch(ground.tile)
  count = ground.stitches.size
  var feeds = List<Feed>()
  for from_tile, corner in corners {
    for link in links {
      target = corner.plus(ground.stitches[link.from].place).plus(link.step)
      if corners.find(target.minus(ground.stitches[link.to].place)) is some(to_tile) {
        feeds.push(Feed { from: from_tile * count + link.from, to: to_tile * count + link.to })
      }
    }
  }

  _ = order.find(corners.size * count, feeds) catch circle {
    fail Flaw.circular(circle.steps.map(step => ground.stitches[step % count].name))
  }
}

// No link is longer than a tile, so any collision in the mesh has a copy in the patch.
fn check_collisions(ground: Ground, links: [Link]) {
  var segments = List<Segment>()
  for corner in patch(ground.tile) {
    for link in links {
      start = corner.plus(ground.stitches[link.from].place)
      segments.push(Segment { start, end: start.plus(link.step) })
    }
  }

  segments.sort_by(segment => segment.top())
  for index, segment in segments {
    for other in segments[index + 1..] {
      if other.top() > segment.bottom() { break }
      if segment.collides(other) { fail Flaw.collision(segment, other) }
    }
  }
}

// A link as it's seen from the stitch at one of its ends.
data Spoke { link: Size, direction: Point, is_input: Bool }

// Tells left from right. Clockwise round a stitch come the left input, the right input, the right
// output and the left output. Returns none if inputs and outputs alternate.
fn find_junction(links: [Link], stitch: Size) -> Junction? {
  proved require links.count(link => link.to == stitch) == 2
  proved require links.count(link => link.from == stitch) == 2
  claim if result is some(junction) { junction.joins(links, stitch) }

  var spokes = List<Spoke>()
  for index, link in links {
    invariant spokes.count(spoke => spoke.is_input)
      == links[..index].count(each => each.to == stitch)
    invariant spokes.size
      == links[..index].count(each => each.to == stitch)
        + links[..index].count(each => each.from == stitch)
    invariant every spoke in spokes {
      spoke.link < links.size
        and stitch == if spoke.is_input { links[spoke.link].to } else { links[spoke.link].from }
    }

    if link.from == stitch {
      spokes.push(Spoke { link: index, direction: link.step, is_input: false })
    }

    if link.to == stitch {
      spokes.push(Spoke { link: index, direction: link.step.opposite(), is_input: true })
    }
  }

  spokes.sort_with((a, b) => a.direction.is_clockwise_before(b.direction))
  for first in 0..4 {
    around = spokes[first..] + spokes[..first]
    if around[0].is_input and around[1].is_input {
      prove around.size == 4 and around.count(spoke => spoke.is_input) == 2
      prove not around[2].is_input and not around[3].is_input
      return Junction {
        inputs: [around[0].link, around[1].link],
        outputs: [around[3].link, around[2].link],
      }
    }
  }

  none
}

// Each lane has to repeat itself one tile straight down, and have a neighbor on each side.
fn Mesh.check_lanes(self) {
  var seen = Set<(Size, Side)>()
  for index, stitch in @stitches {
    for side in Side.all {
      if seen.has((index, side)) { continue }
      lane = @one_repeat(Visit { stitch: index, side, place: stitch.place }, edit seen)
      shift = @next(lane[lane.size - 1]).place.minus(stitch.place)

      // This circle was too large for the patch.
      if shift == Point { x: 0, y: 0 } {
        fail Flaw.circular(lane.map(each => @stitches[each.stitch].name))
      }

      if shift != Point { x: 0, y: @tile.y } { fail Flaw.drifting(stitch.name, shift) }
      if lane.all(each => each.side == side) { fail Flaw.ribbons(stitch.name) }
    }
  }
}

// Goes down a lane until it comes to a side of a stitch that has been seen, in whichever tile.
fn Mesh.one_repeat(self, start: Visit, edit seen: Set<(Size, Side)>) -> List<Visit> {
  var visit = start, lane = List<Visit>()
  while not seen.has((visit.stitch, visit.side)) {
    seen.add((visit.stitch, visit.side))
    lane.push(visit)
    visit = @next(visit)
  }

  lane
}

// One repeat of each lane, from the first stitch's left one until they repeat a tile to the right.
pub fn Mesh.lanes(self) -> List<List<Visit>> {
  var seen = Set<(Size, Side)>(), lanes = List<List<Visit>>()
  var lane = @one_repeat(Visit { stitch: 0, side: :left, place: @stitches[0].place }, edit seen)
  while lane.first_where(visit => visit.side == :left) is some(meeting) {
    lanes.push(lane)
    lane = @one_repeat(Visit { ..meeting, side: :right }, edit seen)
  }

  lanes
}

fn Mesh.chart(self) -> Chart {
  lanes = @lanes()
  (width, length) = (lanes.size, lanes.sum(lane => lane.size))
  var seats = List.filled(@stitches.size, Seat { lane: 0, ranks: [0, 0] })
  for number, visits in lanes {
    for rank, visit in visits {
      tiles = visit.place.tiles_away(@tile)
      seats[visit.stitch].ranks[Int(visit.side)] = rank - length * tiles.y
      if visit.side == :left { seats[visit.stitch].lane = number - width * tiles.x }
    }
  }

  Chart { width, length, seats }
}
