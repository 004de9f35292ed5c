// Grounds that several modules' tests use.
import random
import ./grid { Point }
import ./ground { Ground, Spacing }
import ./mesh { Mesh }
import ./moves { Move }
import ./sheet
import ./strip { Strip }
import ./tracing { Tracing }

const files = embed "../grounds/"

pub const cloth_file: Str = embed "../grounds/cloth.lace"
pub const half_stitch_file: Str = embed "../grounds/half-stitch.lace"
pub const honeycomb_file: Str = embed "../grounds/honeycomb.lace"
pub const rose_file: Str = embed "../grounds/rose.lace"
pub const torchon_file: Str = embed "../grounds/torchon.lace"

// Torchon's file, with these moves at its two stitches.
pub fn torchon_file_with(first: Str, second: Str) -> Text {
  torchon_file.replace("0,0 CTpCT", "0,0 {first}").replace("1,1 CTpCT", "1,1 {second}")
}

pub fn read(text: Str) -> Ground {
  ground.parse(text) catch e { panic("{e}") }
}

// Every ground that comes with the program.
pub fn all() -> List<Ground> { files.map(((_, text)) => read(text.utf8_lossy())) }

// Torchon, with the same moves at both stitches.
pub fn torchon(letters: Str = "CTpCT") -> Ground { read(torchon_file_with(letters, letters)) }

pub fn rose() -> Ground { read(rose_file) }

// A mesh in which some pairs go up the pillow for a step.
pub fn sheared() -> Ground {
  sketch("2,4", ["a 0,0 1,-1 -1,3", "b 1,3 2,2 0,6", "c 0,2 1,1 -1,5", "d 1,1 2,0 0,4"])
}

pub fn in_rows(ground: Ground) -> Ground { Ground { ..ground, order: :rows } }

pub fn sheet_of(ground: Ground, strip: Strip, tracing: Tracing) -> Text {
  var text = ""
  sheet.write(ground, strip, tracing, piece => text.add(piece))
  text
}

// A tile of half stitches, each given as "NAME PLACE TARGET TARGET".
pub fn sketch(tile: Str, stitches: [Str]) -> Ground {
  var text = "tile {tile}\n"
  for stitch in stitches {
    words = stitch.words().list()
    text.add("stitch {words[0]} at {words[1]} CT to {words[2]} {words[3]}\n")
  }

  read(text)
}

// A long tile of torchon with this many different sequences of moves.
pub fn sampler(kinds: Size) -> Ground {
  rows = kinds.round_up(2)
  var text = "tile 2,{rows}\npairs 3\nrepeats 1\n"
  for y in 0..rows {
    sequence = (y % kinds).to_radix(4, 1).bytes.map(digit => Move.all[digit - '0'])
    x = y % 2
    text.add("stitch s{y} at {x},{y} {moves.spell(sequence)} to {x - 1},{y + 1} {x + 1},{y + 1}\n")
  }

  read(text)
}

// One of the grounds that come with the program, with any moves at its stitches and its edge.
pub fn reworked(seed: u64) -> Ground {
  var rng = random.new(seed)
  var ground = copy (rng.choice(all()) else panic("there are no samples"))
  ground.edge = with_pin(List.filled(1 + rng.below(5), Move.twist), edit rng)
  for edit stitch in ground.stitches {
    stitch.moves = with_pin(List.filled_by(rng.below(9), _ => Move.all[rng.below(4)]), edit rng)
  }

  ground
}

fn with_pin(take moves: List<Move>, edit rng: random.Rng) -> List<Move> {
  moves.insert(rng.below(moves.size + 1), :pin)
  moves
}

// A reworked ground on any grid, with its pins moved about as far as they can go and still make
// lace. Pins that no pair joins may then be close together, and pairs may part at narrow angles.
pub fn distorted(seed: u64) -> Ground {
  var rng = random.new(seed +% 1)
  var ground = reworked(seed)
  ground.tile = doubled(ground.tile)
  for edit stitch in ground.stitches {
    stitch.place = doubled(stitch.place)
    stitch.targets = [doubled(stitch.targets[0]), doubled(stitch.targets[1])]
  }

  for _ in 0..rng.below(40) {
    place = ground.stitches[rng.below(ground.stitches.size)].place
    moved = with_pin_moved(ground, place, Point { x: rng.below(3) - 1, y: rng.below(3) - 1 })
    if makes_lace(moved) { ground = moved }
  }

  spacings = [0.1, 0.5, 1.0, 1.5, 2.0, 2.5, 3.0, 5.0]
  ground.grid = Spacing { across: spacings[rng.below(8)], down: spacings[rng.below(8)] }
  ground
}

fn doubled(point: Point) -> Point { point.plus(point) }

fn with_pin_moved(take ground: Ground, place: Point, shift: Point) -> Ground {
  tile = ground.tile
  for edit stitch in ground.stitches {
    points = [stitch.place, stitch.targets[0], stitch.targets[1]].map(
      point => if point.within(tile) == place { point.plus(shift) } else { point }
    )
    stitch.place = points[0].within(tile)
    wrap = stitch.place.minus(points[0])
    stitch.targets = [points[1].plus(wrap), points[2].plus(wrap)]
  }

  ground
}

// Whether the ground would be accepted, had it come from a file.
fn makes_lace(ground: Ground) -> Bool {
  for stitch in ground.stitches {
    if ground.stitches.count(other => other.place == stitch.place) > 1 { return false }
    for target in stitch.targets {
      step = target.minus(stitch.place)
      if step.x.abs() > ground.tile.x or step.y.abs() > ground.tile.y { return false }
    }
  }

  _ = Mesh.new(ground) catch _ { return false }
  true
}
