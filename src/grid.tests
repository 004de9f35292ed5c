fn segment(ends: [Int; 4]) -> Segment {
  Segment { start: Point { x: ends[0], y: ends[1] }, end: Point { x: ends[2], y: ends[3] } }
}

// The answer can't depend on which segment comes first.
fn collide(a: [Int; 4], b: [Int; 4]) -> Bool {
  expect segment(a).collides(segment(b)) == segment(b).collides(segment(a))
  segment(a).collides(segment(b))
}

test collide {
  [0, 0, 1, 1], [1, 0, 0, 1] => true  // They cross.
  [0, 0, 2, 0], [1, 0, 1, 1] => true  // One starts partway along the other.
  [0, 0, 2, 2], [0, 0, 1, 1] => true  // One lies along the other.
  [0, 0, 1, 1], [1, 1, 0, 0] => true
  [0, 0, 1, 1], [0, 0, 1, 1] => true
  [0, 0, 1, 1], [1, 1, 2, 2] => false
  [0, 0, 1, 1], [0, 0, 1, 0] => false
  [0, 0, 1, 0], [2, 0, 3, 0] => false
  [0, 0, 1, 1], [3, 0, 0, 3] => false
}

test "directions are ordered clockwise from the right" {
  compass = [(1, 0), (2, 1), (0, 1), (-1, 1), (-3, 0), (-1, -1), (0, -2), (1, -1)].map(
    ((x, y)) => Point { x, y }
  )
  for i, a in compass {
    for j, b in compass { expect a.is_clockwise_before(b) == (i < j) }
  }
}
