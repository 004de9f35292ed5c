import random
import ./drawing { Spot }
import ./moves { Move }
import ./samples
import ./tracing

// Reads the path in a line of the SVG, as the points of its curves.
fn points_in(line: Str) -> List<Spot> {
  (_, some(rest)) = line.cut_text("d='") else panic("there's no path")
  rest.cut('\'').0.replace("M", " ").replace("C", " ").words().map(word => {
    [x, y] = word.split(',').map(part => part.to_float() else panic("{word} isn't a point"))
      else panic("{word} isn't a point")
    vec2(x, y)
  })
}

// Straight pieces along each curve. Their ends avoid those of the curves, where threads cross.
fn flattened(points: [Spot]) -> List<Spot> {
  var flat: List<Spot> = [points[0]]
  for i in 0..points.size - 1 by 3 {
    for t in [0.02, 0.2, 0.4, 0.6, 0.8, 0.98] {
      u = 1.0 - t
      flat.push(
        points[i] * (u * u * u)
          + points[i + 1] * (3.0 * u * u * t)
          + points[i + 2] * (3.0 * u * t * t)
          + points[i + 3] * (t * t * t)
      )
    }
  }

  flat + [points[points.size - 1]]
}

fn is_between(a: Spot, b: Spot, c: Spot, d: Spot) -> Bool {
  ((b - a).cross(c - a) > 0.0) != ((b - a).cross(d - a) > 0.0)
}

fn times_crossed(one: [Spot], other: [Spot]) -> Int {
  var count = 0
  for i in 1..one.size {
    for j in 1..other.size {
      (a, b, c, d) = (one[i - 1], one[i], other[j - 1], other[j])
      if is_between(a, b, c, d) and is_between(c, d, a, b) { count += 1 }
    }
  }

  count
}

test "two threads cross in the picture just as often as they do on the pillow" {
  set_time_limit(120s)
  all = samples.all()
  ground = Ground { ..all[each(0..all.size)], pairs: 6, repeats: 2 }
  strip = Strip(ground)
  traced = tracing.follow(strip)
  crossings = traced.crossings.flat_map(some_of => copy some_of)
  drawn = draw(ground, strip, traced)
    .lines()
    .filter(line => line.starts_with("<g><title>Thread"))
    .map(line => flattened(points_in(line)))
  expect drawn.size == 12
  for a in 0..12 {
    for b in 0..a {
      on_pillow =
        crossings.count(one => min(one.left, one.right) == b and max(one.left, one.right) == a)
      expect (a, b, times_crossed(drawn[a], drawn[b])) == (a, b, on_pillow)
    }
  }
}

test "each thread has its color, ends at its place, and is drawn again where it's on top" {
  ground = samples.read("""
    tile 2,2
    pairs 3
    repeats 1
    colors red #010203 gold
    stitch a at 0,0 CT to -1,1 1,1
    stitch b at 1,1 CT to 0,2 2,2
    """)
  strip = Strip(ground)
  traced = tracing.follow(strip)
  svg = draw(ground, strip, traced)
  wholes = svg.lines().filter(line => line.starts_with("<g><title>Thread"))
  bridges = svg.lines().filter(line => line.starts_with("<path"))
  for thread in 0..6 {
    stroke = "stroke='{["#f0493e", "#010203", "#ffcb3d"][thread % 3]}'"
    expect wholes[thread].contains(stroke) and bridges[thread].contains(stroke)
    on_top = traced.crossings.sum(
      at_pin => at_pin.count(
        one => thread == if one.swap == :middle { one.left } else { one.right }
      )
    )
    expect points_in(bridges[thread]).size == 7 * on_top
  }

  ends = traced.finish.map(thread => points_in(wholes[thread]).reversed()[0].x)
  for i in 1..6 { expect ends[i - 1] < ends[i] }
}

type Width = Int where 2 <= it <= 4

test "any moves at all can be drawn" (seed: u64, pairs: Width) {
  var rng = random.new(seed)
  var ground = Ground {
    ..rng.choice(samples.all()) else panic("there are no samples"),
    pairs,
    repeats: 1,
  }

  for edit stitch in ground.stitches {
    stitch.moves = List.filled_by(rng.below(5), _ => Move.all[rng.below(4)]) + [Move.pin]
  }

  strip = Strip(ground)
  svg = draw(ground, strip, tracing.follow(strip)).lower_ascii()
  expect not svg.contains("nan") and not svg.contains("inf")
}
