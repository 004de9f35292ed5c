import ./samples

// What's said of a tile with these stitches, each given as "NAME PLACE TARGET TARGET".
fn verdict(tile: Str, stitches: [Str]) -> Text {
  _ = Mesh.new(samples.sketch(tile, stitches)) catch flaw { return "{flaw}" }
  "accepted"
}

test "the grounds that come with the program are accepted" {
  for ground in samples.all() {
    expect Mesh.new(ground).links.size == 2 * ground.stitches.size
  }
}

test "a pair has to arrive at a stitch" {
  expect verdict("2,2", ["a 0,0 -1,1 1,1", "b 1,1 0,2 1,2"])
    == "stitch b sends a pair to 1,2, where there's no stitch"
}

test "a stitch has to take in two pairs" {
  expect verdict("2,2", ["a 0,0 -1,1 0,2", "b 1,1 0,2 2,2"])
    == "stitch a takes in 3 pairs, and a stitch takes in two"
  expect verdict("2,2", ["a 0,0 -1,1 1,1", "b 1,1 0,2 1,3"])
    == "stitch a takes in 1 pair, and a stitch takes in two"
}

test "stitches that wait for each other are refused, by name" {
  expect verdict("1,1", ["a 0,0 0,0 0,1"])
    == "circular dependency: a feeds a, so none can be worked first"
  expect verdict("2,1", ["a 0,0 1,0 0,1", "b 1,0 0,0 1,1"])
    == "circular dependency: b feeds a feeds b, so none can be worked first"
}

test "a circle is found where four tiles meet" {
  expect verdict("2,2", ["a 1,1 2,1 1,3", "b 0,1 0,2 0,3", "c 0,0 -1,0 0,2", "d 1,0 1,-1 1,2"])
    == "circular dependency: b feeds c feeds d feeds a feeds b, so none can be worked first"
}

test "pairs may only meet at a stitch" {
  expect verdict("1,1", ["a 0,0 -1,1 1,1"])
    == "the pair from 0,0 to 1,1 meets the pair from 1,0 to 0,1 outside a stitch"
  expect verdict("1,1", ["a 0,0 0,1 0,1"])
    == "the pair from 0,0 to 0,1 meets the pair from 0,0 to 0,1 outside a stitch"
  expect verdict("1,2", ["a 0,0 1,0 0,2", "b 0,1 -1,1 0,3"])
    == "the pair from 0,0 to 0,2 meets the pair from 0,1 to -1,1 outside a stitch"
}

test "pairs have to run down the pillow" {
  expect verdict("1,1", ["a 0,0 1,0 0,1"])
    == "the pairs through stitch a drift by 1,1, and a strip needs them to run straight down"
  expect verdict("2,2", ["a 0,0 -1,-1 1,-1", "b 1,1 0,0 2,0"])
    == "the pairs through stitch a drift by 0,-2, and a strip needs them to run straight down"
}

test "a mesh has to hold together" {
  // Four lanes braid among themselves, and never touch those of the next tile.
  braid = ["a 1,0 0,1 2,1", "b 0,1 0,3 1,2", "c 2,1 1,2 2,3"]
  expect verdict("4,2", braid) == "the mesh falls apart into ribbons beside stitch b"
}

// A mesh with either of the next two flaws has a circle too, which is reported first unless it
// spans more than three tiles. So these call the later checks themselves.
test "pairs have to enter a stitch side by side" {
  ground =
    samples.sketch("2,2", ["a 0,0 -1,0 1,0", "b 1,0 1,1 1,-1", "c 1,1 0,1 2,1", "d 0,1 0,0 0,2"])
  expect find_junction(find_links(ground), 0) is none
}

test "a lane that comes back to where it began is a circle" {
  ground =
    samples.sketch("2,2", ["a 0,0 1,0 0,-1", "b 1,0 2,0 1,1", "c 1,1 0,1 1,2", "d 0,1 -1,1 0,0"])
  links = find_links(ground)
  junctions = List.filled_by(4, stitch => find_junction(links, stitch) else panic("it alternates"))
  mesh = Mesh { tile: ground.tile, stitches: ground.stitches, links, junctions }
  expect mesh.check_lanes() fails Flaw.circular(["a", "b", "c", "d"])
}

test "a lane stays on its side of each stitch, whichever target is written first" {
  mesh =
    Mesh.new(samples.sketch("2,2", [each("a 0,0 -1,1 1,1", "a 0,0 1,1 -1,1"), "b 1,1 0,2 2,2"]))
  start = Visit { stitch: 0, side: :left, place: Point { x: 0, y: 0 } }
  expect mesh.next(start) == Visit { stitch: 1, side: :right, place: Point { x: -1, y: 1 } }
  expect mesh.previous(start) == Visit { stitch: 1, side: :right, place: Point { x: -1, y: -1 } }
}

test "a step down a lane and a step back cancel out" {
  for ground in samples.all() {
    mesh = Mesh.new(ground)
    for index, stitch in mesh.stitches {
      for side in Side.all {
        visit = Visit { stitch: index, side, place: stitch.place }
        expect mesh.previous(mesh.next(visit)) == visit
      }
    }
  }
}
