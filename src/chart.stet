// Shows that an endless mesh has no circle, of any size, by looking at one tile of it.
//
// A chart numbers the lanes from left to right, and ranks the stitches down each lane. If every
// pair keeps to a lane and goes down it, and neighboring lanes meet their stitches in the same
// order, nothing can wait for itself. The chart needn't be trusted, since it's held against the
// file.
part proofs/chart

import ./grid { Point }
import ./ground { Ground, Stitch, index_at, is_circle, sends }

// A stitch's left pair is in `lane`, and its right pair is in the next. `ranks` says how far down
// each of those two it is.
pub data Seat { lane: Int, ranks: [Int; 2] }

// There's a seat for each stitch of the tile. Its copy one tile to the right is `width` lanes
// further on, and its copy one tile down is `length` ranks further on.
pub data Chart { width: Int, length: Int, seats: List<Seat> }

pub fn Chart.rules_out_circles(self, ground: Ground) -> Bool {
  claim every places: List<Point> {
    if result { not is_circle(ground, places) }
  }

  if @width < 1 or @length < 1 or @seats.size != ground.stitches.size { return false }
  for from, stitch in ground.stitches {
    if not stitch.targets.all(target => @goes_down_a_lane(ground, from, target)) { return false }
  }

  for one in @seats {
    if not @seats.all(other => @agree_on_order(one, other)) { return false }
  }

  prove every places: List<Point> { not is_circle(ground, places) } by {
    has_no_circle(self, ground, places)
  }

  true
}

fn Chart.goes_down_a_lane(self, ground: Ground, from: Size, target: Point) -> Bool {
  claim result == @descends(ground, from, target)

  place = target.within(ground.tile)
  to = ground.stitches.find_where(stitch => stitch.place == place) else return false
  tiles = target.tiles_away(ground.tile)
  (start, end) = (@seats[from], @seats[to])
  lane = end.lane + @width * tiles.x
  down = @length * tiles.y
  if lane == start.lane {
    start.ranks[0] < end.ranks[0] + down or start.ranks[1] < end.ranks[1] + down
  } else {
    (lane == start.lane + 1 and start.ranks[1] < end.ranks[0] + down)
      or (lane == start.lane - 1 and start.ranks[0] < end.ranks[1] + down)
  }
}

// Where copies of these two stitches join the same two lanes, any copy of `other` that's above
// `one` on the right lane has to be above it on the left.
fn Chart.agree_on_order(self, one: Seat, other: Seat) -> Bool {
  require @width >= 1, @length >= 1
  claim result == @agree(one, other)

  (one.lane - other.lane).floor_mod(@width) != 0
    or (one.ranks[1] - other.ranks[1] - 1).floor_div(@length)
      <= (one.ranks[0] - other.ranks[0] - 1).floor_div(@length)
}
