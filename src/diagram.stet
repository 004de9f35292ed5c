// Lays the threads out as a diagram, for lace that tangles when it's left to settle.
//
// Each stitch is a straight braid on its pin, and each pair runs to its next pin as two threads
// side by side, with its twists spread along the way. As the braids shrink and the pairs narrow,
// this comes ever closer to the mesh itself, whose pairs only meet at pins.
import math { pi, tau }
import ./drawing { Spot }
import ./grid { Point }
import ./ground { Ground }
import ./moves { Swap }
import ./strip { Strip }
import ./tracing { Tracing }
import ./track { Mouth, Track, direction }
import ./weave { Level, Pass }

// From one crossing to the next down a braid, in pitches.
const row_height = 1.25

// `pitch` is the distance between neighboring threads, and pairs only bend within `reach` of a pin.
pub data Scale { pitch: F64, reach: F64 }

// The largest scale that's worth trying, at which the longest braid fills most of its reach.
pub fn Scale.new(ground: Ground) -> Scale {
  var most_rows = 3
  for stitch in ground.stitches {
    most_rows =
      max(most_rows, braid_rows(split(stitch.moves.flat_map(move => move.swaps())).braid).size)
  }

  reach = room_round_pins(ground)
  Scale { pitch: 0.6 * reach / half_height(most_rows), reach }
}

// Makes room for more twists, and between pairs that part at a narrow angle.
pub fn Scale.finer(self) -> Scale { Scale { ..self, pitch: 0.7 * @pitch } }

// Circles of this radius round the pins keep clear of each other, and of other pins' pairs.
fn room_round_pins(ground: Ground) -> F64 {
  var room = F64.infinity()
  for i in 0..25 {
    corner = Point { x: (i % 5 - 2) * ground.tile.x, y: (i / 5 - 2) * ground.tile.y }
    for stitch in ground.stitches {
      for other in ground.stitches {
        shift = corner.minus(stitch.place)
        from = drawing.spot(ground, other.place.plus(shift))
        if from.length() == 0.0 { continue }
        room = min(room, 0.45 * from.length())
        for target in other.targets {
          to = drawing.spot(ground, target.plus(shift))
          if to.length() > 0.0 {
            room = min(room, 0.75 * nearest_to_origin(from, to).length())
          }
        }
      }
    }
  }

  room
}

fn nearest_to_origin(from: Spot, to: Spot) -> Spot {
  along = to - from
  from + along * (-from.dot(along) / along.length_squared()).clamp(0.0, 1.0)
}

// In pitches.
fn half_height(rows: Size) -> F64 { max(1.0, F64(rows) * row_height / 2.0) }

// A pin's braid runs from its first cross to its last. Its other twists come before or after.
data Parts { before: List<Swap>, braid: List<Swap>, after: List<Swap> }

fn split(swaps: [Swap]) -> Parts {
  start = swaps.find(:middle) else swaps.size / 2
  end = swaps.find_last_where(swap => swap == :middle).map(last => last + 1) else start
  Parts { before: swaps[..start], braid: swaps[start..end], after: swaps[end..] }
}

// The two pairs' twists share a row.
fn braid_rows(swaps: [Swap]) -> List<List<Swap>> {
  var rows = List<List<Swap>>()
  for swap in swaps {
    if edit rows.last() is some(row) and row.all(other => (other.offset - swap.offset).abs() == 2) {
      row.push(swap)
    } else {
      rows.push([swap])
    }
  }

  rows
}

// A pair that's on its way to a pin: the part of its track that's known, and its twists so far.
data Hanging { corners: List<Spot>, twists: Size = 0, passed: Size = 0 }

type Board {
  scale: Scale,
  hanging: List<Hanging>,
  bobbins: List<Size>,  // The thread at each place.
  threads: List<List<Pass>>,
}

// Returns the passes of each thread, from top to bottom.
pub fn lay_threads(
  ground: Ground,
  strip: Strip,
  tracing: Tracing,
  scale: Scale,
) -> List<List<Pass>> {
  lanes = strip.lanes.map(lane => drawing.lane_spots(ground, strip, lane))
  var board = Board {
    scale,
    hanging: lanes.map(spots => Hanging { corners: [spots[0]] }),
    bobbins: List.filled_by(2 * lanes.size, place => place),
    threads: List.filled(2 * lanes.size, List<Pass>()),
  }

  for pair, spots in lanes {
    board.run_beside(pair, spots[0], (spots[1] - spots[0]).normalize_or_zero(), :end)
  }

  for done, crossings in tracing.crossings {
    step = strip.worked_step(done)
    ways = List.filled_by(if step.work == :turn { 1 } else { 2 }, side => {
      passed = board.hanging[step.pair + side].passed
      copy lanes[step.pair + side][passed..passed + 3]
    })

    board.add_pin(step.pair, ways, split(crossings.map(crossing => crossing.swap)))
  }

  for pair, spots in lanes {
    (last, end) = (spots[spots.size - 2], spots[spots.size - 1])
    board.run_pair(pair, [end])
    board.run_beside(pair, end, (end - last).normalize_or_zero(), :end)
  }

  board.threads
}

// Each way has the spot that a pair comes from, the pin, and the spot that it goes to.
fn Board.add_pin(edit self, first_pair: Size, ways: [List<Spot>], parts: Parts) {
  pin = ways[0][1]
  rows = braid_rows(parts.braid)
  angles = clockwise(ways.map(way => way[0] - pin) + ways.reversed().map(way => way[2] - pin))

  // The braid points whichever way bends its pairs the least.
  up = angles.sum() / F64(angles.size) - pi / 2.0
  distance = @scale.pitch * half_height(rows.size)
  for side in 0..ways.size {
    pair = first_pair + side
    own: Swap = if side == 0 { :left_pair } else { :right_pair }
    offset = @scale.pitch * F64(2 * side + 1 - ways.size)
    inlet = Mouth { pin, angle: up, onward: angles[side], distance, offset, reach: @scale.reach }
    outlet = Mouth {
      ..inlet,
      angle: up + pi,
      onward: angles[angles.size - 1 - side],
      offset: -offset,
    }

    @hanging[pair].twists += parts.before.count(swap => swap == own)
    @run_pair(pair, inlet.outward().reversed())
    @hanging[pair] = Hanging {
      corners: outlet.outward(),
      twists: parts.after.count(swap => swap == own),
      passed: @hanging[pair].passed + 1,
    }
  }

  down = direction(up + pi)
  for i, row in rows {
    along = (F64(i) - F64(rows.size - 1) / 2.0) * row_height * @scale.pitch
    @add_row(first_pair, row, pin + down * along, down)
  }
}

// The angles of directions that go clockwise round a pin, each larger than the last.
fn clockwise(directions: [Spot]) -> List<F64> {
  var angles = directions.map(each => each.y.atan2(each.x))
  for i in 1..angles.size {
    while angles[i] < angles[i - 1] { angles[i] += tau }
  }

  angles
}

fn Board.add_row(edit self, first_pair: Size, swaps: [Swap], middle: Spot, down: Spot) {
  across = down.perpendicular() * -@scale.pitch
  for offset in 0..4 {
    if swaps.all(swap => offset != swap.offset and offset != swap.offset + 1) {
      @pass(2 * first_pair + offset, Pass {
        at: middle + across * (F64(offset) - 1.5),
        heading: down,
        level: :bend,
      })
    }
  }

  for swap in swaps {
    @cross(
      2 * first_pair + swap.offset,
      middle + across * F64(swap.offset - 1),
      down,
      swap.is_left_on_top,
    )
  }
}

// Takes a hanging pair to the end of its track.
fn Board.run_pair(edit self, pair: Size, last_corners: [Spot]) {
  track = Track(@hanging[pair].corners + last_corners)
  (pitch, twists) = (@scale.pitch, @hanging[pair].twists)
  spacing = track.length() / F64(twists + 1)
  for stretch in 0..=twists {
    (start, end) = (spacing * F64(stretch), spacing * F64(stretch + 1))
    if stretch > 0 {
      @cross(2 * pair, track.at(start), track.heading(start, pitch), false)
    }

    // The threads part just after a twist, follow the corners, and close up just before the next.
    (first, last) = (start + 0.9 * pitch, end - 0.9 * pitch)
    var stops: List<F64> = [if last - first < pitch { (start + end) / 2.0 } else { first }]
    for corner in track.distances {
      if stops[stops.size - 1] + pitch < corner < last - pitch { stops.push(corner) }
    }

    if last - first >= pitch { stops.push(last) }
    for stop in stops {
      @run_beside(pair, track.at(stop), track.heading(stop, 2.0 * pitch), :bend)
    }
  }
}

// A pair's threads pass on either side of a point.
fn Board.run_beside(edit self, pair: Size, middle: Spot, heading: Spot, level: Level) {
  leftward = heading.perpendicular() * (@scale.pitch / 2.0)
  @pass(2 * pair, Pass { at: middle + leftward, heading, level })
  @pass(2 * pair + 1, Pass { at: middle - leftward, heading, level })
}

// The thread at this place changes places with the next.
fn Board.cross(edit self, place: Size, at: Spot, down: Spot, is_left_on_top: Bool) {
  (left, right): (Level, Level) = if is_left_on_top { (:over, :under) } else { (:under, :over) }
  slant = (1.0 / row_height).atan()
  @pass(place, Pass { at, heading: down.rotate(direction(-slant)), level: left, goes_right: true })
  @pass(place + 1, Pass { at, heading: down.rotate(direction(slant)), level: right })
  @bobbins.swap(place, place + 1)
}

fn Board.pass(edit self, place: Size, pass: Pass) { @threads[@bobbins[place]].push(pass) }
