// Grounds that several modules' tests use.
import ./ground { Ground }

const files = embed "../grounds/"

pub fn read(text: Str) -> Ground {
  ground.parse(text) catch e { panic("{e}") }
}

// Every ground that comes with the program.
pub fn all() -> List<Ground> { files.map(((_, text)) => read(text.utf8_lossy())) }

// A tile of half stitches, each given as "NAME PLACE TARGET TARGET".
pub fn sketch(tile: Str, stitches: [Str]) -> Ground {
  var text = "tile {tile}\n"
  for stitch in stitches {
    words = stitch.words().list()
    text.add("stitch {words[0]} at {words[1]} CT to {words[2]} {words[3]}\n")
  }

  read(text)
}
