import ./samples

// What's said of a tile with these stitches, each given as "NAME PLACE TARGET TARGET".
fn verdict(tile: Str, stitches: [Str]) -> Text {
  _ = Mesh.new(samples.sketch(tile, stitches)) catch flaw { return "{flaw}" }
  "accepted"
}

test "the grounds that come with the program are accepted" {
  for ground in samples.all() {
    expect Mesh.new(ground).links.size == 2 * ground.stitches.size
  }
}

test "a pair has to arrive at a stitch" {
  expect verdict("2,2", ["a 0,0 -1,1 1,1", "b 1,1 0,2 1,2"])
    == "stitch b sends a pair to 1,2, where there's no stitch"
}

test "a stitch has to take in two pairs" {
  expect verdict("2,2", ["a 0,0 -1,1 0,2", "b 1,1 0,2 2,2"])
    == "stitch a takes in 3 pairs, and a stitch takes in two"
  expect verdict("2,2", ["a 0,0 -1,1 1,1", "b 1,1 0,2 1,3"])
    == "stitch a takes in 1 pair, and a stitch takes in two"
}

test "stitches that wait for each other are refused, by name" {
  expect verdict("1,1", ["a 0,0 0,0 0,1"])
    == "circular dependency: a feeds a, so none can be worked first"
  expect verdict("2,1", ["a 0,0 1,0 0,1", "b 1,0 0,0 1,1"])
    == "circular dependency: b feeds a feeds b, so none can be worked first"
}

test "a circle is found where four tiles meet" {
  expect verdict("2,2", ["a 1,1 2,1 1,3", "b 0,1 0,2 0,3", "c 0,0 -1,0 0,2", "d 1,0 1,-1 1,2"])
    == "circular dependency: b feeds c feeds d feeds a feeds b, so none can be worked first"
}

test "pairs may only meet at a stitch" {
  expect verdict("1,1", ["a 0,0 -1,1 1,1"])
    == "the pair from 0,0 to 1,1 meets the pair from 1,0 to 0,1 outside a stitch"
  expect verdict("1,1", ["a 0,0 0,1 0,1"])
    == "the pair from 0,0 to 0,1 meets the pair from 0,0 to 0,1 outside a stitch"
  expect verdict("1,2", ["a 0,0 1,0 0,2", "b 0,1 -1,1 0,3"])
    == "the pair from 0,0 to 0,2 meets the pair from 0,1 to -1,1 outside a stitch"
}
