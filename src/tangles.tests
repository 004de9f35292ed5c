import vectors { vec2 }
import ./curve

// A curve with these four points, as x, y, x, y and so on.
fn bent(numbers: [Int; 8]) -> Curve {
  points = List.filled_by(4, i => vec2(F64(numbers[2 * i]), F64(numbers[2 * i + 1])))
  Curve { start: points[0], start_handle: points[1], end_handle: points[2], end: points[3] }
}

// The answer can't depend on which curve comes first.
fn both_meet(a: [Int; 8], b: [Int; 8]) -> Bool {
  expect any_meet([bent(a), bent(b)]) == any_meet([bent(b), bent(a)])
  any_meet([bent(a), bent(b)])
}

test both_meet {
  [0, 0, 1, 1, 2, 2, 3, 3], [3, 0, 2, 1, 1, 2, 0, 3]   => true  // They cross just where they're halved.
  [0, 0, 1, 1, 2, 2, 3, 3], [1, 0, 2, 1, 3, 2, 4, 3]   => false
  [0, 0, 1, 1, 2, 2, 3, 3], [3, 3, 4, 4, 5, 5, 6, 6]   => false  // One follows the other.
  [0, 0, 1, 1, 2, 2, 3, 3], [0, 0, 1, 1, 2, 2, 3, 3]   => true
  [0, 0, 2, 2, 4, 4, 6, 6], [3, 3, 4, 3, 5, 3, 6, 3]   => true  // One starts partway along the other.
  [0, 0, 1, 1, 1, 2, 0, 3], [0, 0, -1, 1, -1, 2, 0, 3] => false  // From one twist to the next.
  [0, 0, 1, 1, -1, 2, 0, 3], [0, 0, -1, 1, 1, 2, 0, 3] => true  // The same, with a twist too many.
  [0, 0, 4, 1, 4, 2, 0, 3], [2, -3, 2, 0, 2, 3, 2, 6]  => true  // A bulge crosses twice.
  [0, 0, 4, 1, 4, 2, 0, 3], [3, -3, 3, 0, 3, 3, 3, 6]  => true  // It only touches.
  [0, 0, 5, 1, 5, 2, 0, 3], [4, -3, 4, 0, 4, 3, 4, 6]  => false  // Only its handles reach.
}

test "a curve meets itself in a loop, but not in a hairpin" {
  expect meets_itself(bent([0, 0, 9, 5, -6, 5, 3, 0]), most_halvings)
  expect not meets_itself(bent([0, 0, -2, 5, 5, 5, 3, 0]), most_halvings)
}

test "a long curve is compared with a short one anywhere along it" {
  var curves = List.filled_by(200, i => bent([5 * i, 1, 5 * i, 2, 5 * i, 3, 5 * i, 4]))
  curves.push(bent([0, 0, 333, 0, 666, 0, 1000, 0]))
  expect not any_meet(curves)

  x = each(1, 502, 999)
  expect any_meet(curves + [bent([x, -2, x, -1, x, 1, x, 2])])
}

// A straight thread that passes through 0,0, or beside it.
fn slanted(x: F64, slope: F64, level: Level, goes_right: Bool) -> Thread {
  heading = vec2(slope, 1.0).normalize_or_zero()
  passes = [(-1.0, Level.end), (0.0, level), (1.0, Level.end)].map(((y, kind)) => Pass {
    at: vec2(x + slope * y, y),
    heading,
    level: kind,
    goes_right,
  })

  Thread { passes, curves: curve.through(passes, 1.0) }
}

test "a crossing has to be drawn once, by both of its threads, and the right way round" {
  rightward = slanted(0.0, 1.0, :over, true)
  expect not is_tangled([rightward, slanted(0.0, -1.0, :under, false)])
  expect is_tangled([rightward])
  expect is_tangled([rightward, slanted(5.0, -1.0, :under, false)])
  expect is_tangled([rightward, slanted(0.0, -1.0, :over, false)])
  expect is_tangled([rightward, slanted(0.0, 2.0, :under, false)])
  expect is_tangled([
    rightward,
    slanted(0.0, -1.0, :under, false),
    slanted(0.0, 0.0, :under, false),
  ])
}

test "a thread that loops between two passes is tangled" {
  part = bent([0, 0, 9, 5, -6, 5, 3, 0])
  passes = [part.start, part.end].map(at => Pass { at, heading: vec2(0.0, 1.0), level: :end })
  expect is_tangled([Thread { passes, curves: [part] }])
  expect not is_tangled([Thread { passes, curves: [bent([0, 0, 1, 5, 2, 5, 3, 0])] }])
}

test "a crossing is hidden by a bridge within the radius, unless that's its upper thread's" {
  crossing: List<Thread> = [slanted(0.0, 1.0, :over, true), slanted(0.0, -1.0, :under, false)]
  expect not hides_a_crossing(crossing, 0.5)

  // This bridge runs alongside, 0.42 from the crossing.
  crowded = crossing + [slanted(0.6, 1.0, :over, true)]
  expect hides_a_crossing(crowded, 0.45) and hides_a_crossing(crowded.reversed(), 0.45)
  expect not hides_a_crossing(crowded, 0.39)
  expect not hides_a_crossing(crossing + [slanted(0.6, 1.0, :under, true)], 0.45)
  expect not hides_a_crossing([], 0.5)
}
