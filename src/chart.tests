import ./samples

// Whether this chart of torchon passes. Stitch a is in lane 0, at rank 0 on both sides.
fn passes(width: Int, length: Int, b_lane: Int, b_ranks: [Int; 2]) -> Bool {
  seats = [Seat { lane: 0, ranks: [0, 0] }, Seat { lane: b_lane, ranks: b_ranks }]
  Chart { width, length, seats }.rules_out_circles(samples.torchon())
}

test passes {
  2, 2, 1, [1, 1] => true
  2, 2, 1, [0, 1] => false  // b is level with a on its left lane.
  2, 2, 1, [1, 2] => false  // b is level with the next a on its right lane.
  2, 2, 2, [1, 1] => false  // They share no lane.
  3, 2, 1, [1, 1] => false
  0, 0, 1, [1, 1] => false
}

test "two lanes can't meet their stitches in opposite orders" {
  ground = samples.sketch("2,1", ["a 0,0 1,0 0,1", "b 1,0 0,0 1,1"])
  chart = Chart {
    width: 1,
    length: 2,
    seats: [Seat { lane: 0, ranks: [0, 1] }, Seat { lane: 0, ranks: [1, 0] }],
  }

  for from, stitch in ground.stitches {
    expect stitch.targets.all(target => chart.goes_down_a_lane(ground, from, target))
  }

  expect not chart.rules_out_circles(ground)
}
