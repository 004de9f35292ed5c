import random
import ./drawing { Spot }
import ./ground { Spacing }
import ./looking
import ./moves { Move }
import ./pillow
import ./reading
import ./samples
import ./tracing

// Reads the path in a line of the SVG, as the points of its curves.
fn points_in(line: Str) -> List<Spot> { looking.points_in(reading.attribute(line, "d")) }

fn is_between(a: Spot, b: Spot, c: Spot, d: Spot) -> Bool {
  ((b - a).cross(c - a) > 0.0) != ((b - a).cross(d - a) > 0.0)
}

fn times_crossed(one: [Spot], other: [Spot]) -> Int {
  var count = 0
  for i in 1..one.size {
    for j in 1..other.size {
      (a, b, c, d) = (one[i - 1], one[i], other[j - 1], other[j])
      if is_between(a, b, c, d) and is_between(c, d, a, b) { count += 1 }
    }
  }

  count
}

test "two threads cross in the picture just as often as they do on the pillow" {
  set_time_limit(120s)
  all = samples.all()
  ground = Ground { ..all[each(0..all.size)], pairs: 6, repeats: 2 }
  strip = Strip(ground)
  traced = tracing.follow(strip)
  crossings = traced.crossings.flat_map(some_of => copy some_of)
  drawn = reading.whole_threads(draw(ground, strip, traced))
    .map(line => looking.flattened(points_in(line), [
      0.02, 0.1, 0.2, 0.35, 0.5, 0.65, 0.8, 0.9, 0.98,
    ]))
  expect drawn.size == 12
  for a in 0..12 {
    for b in 0..a {
      on_pillow =
        crossings.count(one => min(one.left, one.right) == b and max(one.left, one.right) == a)
      expect (a, b, times_crossed(drawn[a], drawn[b])) == (a, b, on_pillow)
    }
  }
}

test "each thread has its color, ends at its place, and is drawn again where it's on top" {
  chosen: colors.Colors = [:named(:red), :rgb(0x010203), :named(:gold)]
  ground = Ground { ..samples.torchon("CT"), pairs: 3, repeats: 1, colors: chosen }
  strip = Strip(ground)
  traced = tracing.follow(strip)
  svg = draw(ground, strip, traced)
  (wholes, bridges) = (reading.whole_threads(svg), reading.bridges(svg))
  for thread in 0..6 {
    stroke = "stroke='{["#f0493e", "#010203", "#ffcb3d"][thread % 3]}'"
    expect wholes[thread].contains(stroke) and bridges[thread].contains(stroke)
    on_top = traced.crossings.sum(
      at_pin => at_pin.count(
        one => thread == if one.swap == :middle { one.left } else { one.right }
      )
    )
    expect points_in(bridges[thread]).size == 7 * on_top
  }

  ends = traced.finish.map(thread => points_in(wholes[thread]).reversed()[0].x)
  for i in 1..6 { expect ends[i - 1] < ends[i] }
}

type Width = Int where 2 <= it <= 4

test "any moves at all can be drawn" (seed: u64, pairs: Width) {
  var rng = random.new(seed)
  var ground = Ground {
    ..rng.choice(samples.all()) else panic("there are no samples"),
    pairs,
    repeats: 1,
  }

  for edit stitch in ground.stitches {
    stitch.moves = List.filled_by(rng.below(5), _ => Move.all[rng.below(4)]) + [Move.pin]
  }

  strip = Strip(ground)
  svg = draw(ground, strip, tracing.follow(strip)).lower_ascii()
  expect not svg.contains("nan") and not svg.contains("inf")
}

fn with_a_color_each(ground: Ground) -> Ground {
  Ground {
    ..ground,
    colors: List.filled_by(2 * ground.pairs, thread => colors.Color.rgb(u32(thread))),
  }
}

// Each thread has to pass the same threads as on the sheet, in the same order, on the same side and
// at the same level, and no others.
fn expect_same_crossings_as_sheet(plain: Ground) {
  ground = with_a_color_each(plain)
  strip = Strip(ground)
  traced = tracing.follow(strip)
  printed = reading.read_sheet(samples.sheet_of(ground, strip, traced))
  seen = looking.sightings(draw(ground, strip, traced), printed)
  var held = List.filled(printed.rows.size, List<Spot>())
  for thread, worked in looking.meetings_worked(printed) {
    expect (thread, seen[thread].map(one => one.meeting))
      == (thread, worked.map(one => one.meeting))
    for i, one in worked {
      if one.is_held { held[one.row].push(seen[thread][i].at) }
    }
  }

  // A stitch is centered on its pin.
  for row, spots in held {
    if spots.is_empty() { continue }
    middle = vec2(spots.sum(at => at.x), spots.sum(at => at.y)) / F64(spots.size)
    pin = drawing.spot(ground, strip.steps[strip.order[row]].place)
    expect (middle - pin).length() < 0.25 * drawing.shortest_step(ground)
  }
}

test "the preview shows each cross and twist of the sheet, over and under, and no other" {
  set_time_limit(120s)
  all = samples.all()
  expect_same_crossings_as_sheet(Ground {
    ..all[each(0..all.size)],
    pairs: each(2, 5, 6),
    repeats: 2,
  })
}

test "each line of color lies on a wider outline, which parts it from the threads beneath" {
  ground = Ground { ..samples.all()[0], pairs: 3, repeats: 1 }
  strip = Strip(ground)
  svg = draw(ground, strip, tracing.follow(strip))
  outline_width = reading.measure(svg, "stroke-width")
  paths = reading.paths(svg)
  expect paths.size == 24
  for i in 0..paths.size by 2 {
    expect paths[i] == "path d='{reading.attribute(paths[i + 1], "d")}'/>"
    expect 0.0 < reading.measure(paths[i + 1], "stroke-width") < outline_width
  }
}

// WCAG 2's contrast ratio, of two colors as SVG writes them.
fn contrast_seen(one: Str, other: Str) -> F64 {
  lights = [one, other].map(code => {
    var light = 0.05
    for i, weight in [0.2126, 0.7152, 0.0722] {
      level = F64(code[1 + 2 * i..3 + 2 * i].parse_digits(16) else panic("{code} isn't a color"))
      share = level / 255.0
      light += weight
        * if level <= 10.0 { share / 12.92 } else { ((share + 0.055) / 1.055).pow(2.4) }
    }

    light
  })

  max(lights[0] / lights[1], lights[1] / lights[0])
}

test "the tests' measure of contrast gives the well-known figures" {
  figures = ["#000000", "#767676", "#ff0000", "#0000ff"].map(code => contrast_seen(code, "#ffffff"))
  expect figures.map(figure => figure.to_fixed(2)) == ["21.00", "4.54", "4.00", "8.59"]
}

// The colors of a whole thread, or of its parts that lie on top.
data Paint { thread: Text, outline: Text, background: Text }

fn paints_of(chosen: colors.Colors) -> List<Paint> {
  ground = Ground { ..samples.read(samples.cloth_file), pairs: 2, repeats: 1, colors: chosen }
  strip = Strip(ground)
  svg = draw(ground, strip, tracing.follow(strip))
  paths = reading.paths(svg)
  expect paths.size == 16
  paths.chunks(2).map(strand => Paint {
    thread: reading.attribute(strand[1], "stroke"),
    outline: reading.attribute(
      if strand[0].contains(" stroke=") { strand[0] } else { svg },
      "stroke",
    ),
    background: reading.attribute(svg, "fill"),
  })
}

test "a black thread stands out from its outline" {
  for paint in paints_of([:named(:black)]) {
    expect contrast_seen(paint.thread, paint.outline) >= 3.0
  }
}

fn expect_visible(chosen: colors.Colors) {
  for index, paint in paints_of(chosen) {
    expect paint.thread == chosen[index % 4 % chosen.size].code()
    expect contrast_seen(paint.thread, paint.outline) >= 3.0
    expect [paint.thread, paint.outline].any(code => contrast_seen(code, paint.background) >= 3.0)
  }
}

test "every named color and every gray can be seen" {
  names = colors.Named.all.map(named => colors.Color.named(named))
  grays = List.filled_by(256, level => colors.Color.rgb(u32(level * 0x010101)))
  for four in (names + grays).chunks(4) { expect_visible(copy four) }
}

test "any colors can be seen together" (seed: u64, named: colors.Named) {
  var rng = random.new(seed)
  coded = List.filled_by(3, _ => colors.Color.rgb(u32(rng.below(1 << 24))))
  expect_visible(coded + [colors.Color.named(named)])
}

test "each named color but black has the dark outline, on the slate background" {
  for named in colors.Named.all.filter(named => named != :black) {
    for paint in paints_of([:named(named)]) {
      expect paint.outline == "#10151f" and paint.background == "#27344b"
    }
  }
}

// The rose mesh, with the same moves at every stitch.
fn rose_of(letters: Str) -> Ground {
  var rose = samples.rose()
  for edit stitch in rose.stitches { stitch.moves = moves.parse(letters) else panic("bad moves") }
  Ground { ..rose, grid: Spacing { across: 5.0, down: 5.0 }, pairs: 10, repeats: 3 }
}

fn settles_cleanly(ground: Ground) -> Bool {
  strip = Strip(ground)
  laid = weave.lay_threads(ground, strip, tracing.follow(strip))
  not is_tangled(Layout(laid, thickness_for(ground, laid)).threads)
}

// Settled threads go straight from one crossing to the next.
fn is_diagram(ground: Ground) -> Bool {
  strip = Strip(ground)
  layout = lay_out(ground, strip, tracing.follow(strip))
  layout.threads.any(thread => thread.passes.any(pass => pass.level == :bend))
}

// Otherwise the diagram would hide a fault in the settling.
test "the grounds that come with the program need no diagram" {
  set_time_limit(120s)
  all = samples.all()
  ground = Ground { ..all[each(0..all.size)], pairs: each(2, 7), repeats: 2 }
  expect settles_cleanly(ground) and not is_diagram(ground)
}

test "a crowded crossing only makes the threads thinner, where that's enough" {
  ground = rose_of("CTT")
  expect not is_diagram(ground)
  expect_same_crossings_as_sheet(ground)
}

// Left to settle, the first of these has 144 crossings that aren't worked.
test "threads that would settle across each other are still shown as they're worked" {
  set_time_limit(120s)
  ground = rose_of(each("CTCTCTCT", "CTTT"))
  expect not settles_cleanly(ground)
  expect_same_crossings_as_sheet(ground)
}

type GridShape = square | finest | coarse | wide | tall

fn spacing_of(shape: GridShape) -> Spacing {
  (across, down) = match shape {
    :square => (5.0, 5.0)
    :finest => (0.1, 0.1)
    :coarse => (1000.0, 1000.0)
    :wide => (8.0, 1.0)
    :tall => (2.0, 7.0)
  }

  Spacing { across, down }
}

test "the preview agrees with the sheet whatever the moves and the grid are" (
  seed: u64,
  pairs: Width,
  shape: GridShape,
) {
  set_time_limit(120s)
  expect_same_crossings_as_sheet(Ground {
    ..samples.reworked(seed),
    pairs,
    repeats: 1,
    grid: spacing_of(shape),
  })
}

// A crowded crossing is rare, so this tries many meshes on every run.
test "the preview agrees with the sheet wherever the pins are" {
  set_time_limit(120s)
  ground = samples.distorted(u64(each(0..200)))
  expect_same_crossings_as_sheet(Ground { ..ground, pairs: 4, repeats: 1 })
}

test "a pair that swings wide of its pins stays on the page" {
  expect_same_crossings_as_sheet(Ground {
    ..samples.reworked(0),
    pairs: 2,
    repeats: 1,
    grid: spacing_of(:wide),
  })
}

test "threads that are far finer than a thousandth of a millimeter stay on the page" {
  expect_same_crossings_as_sheet(Ground { ..samples.distorted(68), pairs: 4, repeats: 1 })
}

test "threads that pass within a hair of each other don't cross" {
  set_time_limit(120s)
  expect_same_crossings_as_sheet(Ground {
    ..samples.reworked(1000),
    pairs: 4,
    repeats: 1,
    grid: spacing_of(:tall),
  })
}

test "the preview agrees with the sheet where pairs go up the pillow" {
  set_time_limit(120s)
  var sheared = samples.sheared()
  letters = each("p", "TTTT", "C", "CT", "TTCTCTpCLL")
  for edit stitch in sheared.stitches {
    stitch.moves = moves.parse(letters) else panic("bad moves")
  }

  expect_same_crossings_as_sheet(Ground { ..sheared, pairs: each(2, 5), repeats: 1 })
}

test "a cross in a tight bend shows its upper thread" {
  ground = with_a_color_each(samples.read("""
    tile 5,4
    grid 3,4
    edge T
    pairs 10
    repeats 3
    stitch a at 4,3 CTCR to 3,5 6,6
    stitch b at 3,1 TC to 1,4 4,3
    stitch c at 1,0 CTCTT to 3,1 1,2
    stitch d at 1,2 TC to 1,4 -1,3
    """))
  strip = Strip(ground)
  traced = tracing.follow(strip)
  printed = reading.read_sheet(samples.sheet_of(ground, strip, traced))

  // The third pin has one cross, in which thread 3 goes over thread 8. Here they count from 0.
  expect traced.crossings[2].last() == pillow.Crossing { swap: :middle, left: 2, right: 7 }
  pin = drawing.spot(ground, strip.steps[strip.order[2]].place)
  expect looking.thread_seen(draw(ground, strip, traced), printed, pin) == 2
}

fn expect_same_in_rows(ground: Ground) {
  (diagonal, level) = (Strip(ground), samples.in_rows(ground))
  strip = Strip(level)
  expect draw(level, strip, tracing.follow(strip))
    == draw(ground, diagonal, tracing.follow(diagonal))
}

test "the preview is the same in rows, byte for byte" (seed: u64, pairs: Width) {
  set_time_limit(120s)
  expect_same_in_rows(Ground { ..samples.distorted(seed), pairs: pairs + 1, repeats: 1 })
}

test "a wide preview is the same in rows, whether it settles or is a diagram" {
  set_time_limit(120s)
  expect_same_in_rows(rose_of(each("CTT", "CTTT")))
}
