// Grounds that several modules' tests use.
import random
import ./ground { Ground }
import ./moves { Move }

const files = embed "../grounds/"

pub fn read(text: Str) -> Ground {
  ground.parse(text) catch e { panic("{e}") }
}

// Every ground that comes with the program.
pub fn all() -> List<Ground> { files.map(((_, text)) => read(text.utf8_lossy())) }

// A tile of half stitches, each given as "NAME PLACE TARGET TARGET".
pub fn sketch(tile: Str, stitches: [Str]) -> Ground {
  var text = "tile {tile}\n"
  for stitch in stitches {
    words = stitch.words().list()
    text.add("stitch {words[0]} at {words[1]} CT to {words[2]} {words[3]}\n")
  }

  read(text)
}

// One of the grounds that come with the program, with any moves at its stitches and its edge.
pub fn reworked(seed: u64) -> Ground {
  var rng = random.new(seed)
  var ground = copy (rng.choice(all()) else panic("there are no samples"))
  ground.edge = with_pin(List.filled(1 + rng.below(5), Move.twist), edit rng)
  for edit stitch in ground.stitches {
    stitch.moves = with_pin(List.filled_by(rng.below(9), _ => Move.all[rng.below(4)]), edit rng)
  }

  ground
}

fn with_pin(take moves: List<Move>, edit rng: random.Rng) -> List<Move> {
  moves.insert(rng.below(moves.size + 1), :pin)
  moves
}
