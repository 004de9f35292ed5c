import ./drawing { Spot }
import ./grid { Point }
import ./ground { Spacing }
import ./moves
import ./reading { Pattern, attribute }
import ./samples
import ./tracing

fn pattern_of(ground: Ground) -> Pattern { reading.read_pattern(draw(ground, Strip(ground))) }

test "each pin is drawn once, at life size, with its number in the working order" {
  for sample in samples.all() {
    ground = Ground { ..sample, pairs: 5, repeats: 2, grid: Spacing { across: 3.0, down: 4.0 } }
    strip = Strip(ground)
    svg = draw(ground, strip)
    pins = reading.read_pattern(svg).lace.pins
    expect pins.size == strip.steps.size
    for done, pin in pins {
      step = strip.steps[strip.order[done]]
      expect attribute(pin.number.svg, "cx") == "{3 * step.place.x}"
        and attribute(pin.number.svg, "cy") == "{4 * step.place.y}"
      expect pin.number.words == "{done + 1}"
      expect (pin.dot.fill == "#ffffff") == (step.work == :turn)
    }

    view = attribute(svg, "viewBox").words().list()
    expect attribute(svg, "width") == "{view[2]}mm" and attribute(svg, "height") == "{view[3]}mm"
  }
}

test "a ground's name can't add markup" {
  ground = Ground { ..samples.all()[0], name: "<script>&" }
  svg = draw(ground, Strip(ground))
  expect svg.contains("&lt;script&gt;&amp;") and not svg.contains("<script")
}

test "longer numbers are written smaller" {
  ground = samples.sketch("1,2", ["a 0,0 0,1 1,0", "b 0,1 -1,1 0,2"])
  long = Ground { ..ground, repeats: 40 }
  expect pattern_of(ground).lace.pins[0].number.font_size == 1.5
  expect pattern_of(long).lace.pins[0].number.font_size == 1.125
}

// Works from the pattern alone, by its numbers, its key and its lines, and expects to do just what
// the sheet says. With more than six kinds of stitch, it can't see colors.
fn expect_same_work_as_sheet(ground: Ground) {
  strip = Strip(ground)
  printed = reading.read_sheet(samples.sheet_of(ground, strip, tracing.follow(strip)))
  Pattern { lace, key, svg, .. } = reading.read_pattern(draw(ground, strip))
  expect svg.contains(">{printed.summary}</text>")

  pins = lace.pins
  expect pins.size == printed.rows.size
  kinds = Set.of(printed.rows.filter(row => row.pairs.size == 2).map(row => row.moves)).size
  for done, row in printed.rows {
    (pin, is_turn) = (pins[done], row.pairs.size == 1)
    letters = pin.letters()
    expect pin.number.words == "{done + 1}{letters}"
      and (letters != "") == (kinds > 6 and not is_turn)

    meanings = key.filter(meaning => {
      if kinds <= 6 { return meaning.dot.look() == pin.dot.look() }
      words = meaning.label.words
      if letters == "" { not words.has(':') } else { words.cut(':').0 == letters }
    })

    expect meanings.size == 1 and meanings[0].dot.look() == pin.dot.look()
    expect meanings[0].label.words
      == if is_turn {
        "{row.moves} (turn)"
      } else if kinds > 6 {
        "{letters}: {row.moves}"
      } else {
        row.moves
      }
  }

  expect key.size == kinds + 1
  expect key.all(meaning => pins.any(pin => pin.dot.look() == meaning.dot.look()))
  spots = key.flat_map(meaning => [meaning.dot.print.at, meaning.label.at])
    + pins.flat_map(pin => [pin.at(), pin.number.at])
  expect spots.all(at => reading.is_on_page(svg, at))

  expect lace.lines.size == ground.pairs and lace.pairs.size == ground.pairs
  for index, line in lace.lines {
    worked = range_of(pins.size).filter(done => printed.rows[done].pairs.has(index + 1))
    expect line.way[1..line.way.size - 1] == worked.map(done => pins[done].at())

    // A pair's number stands just above the start of its line.
    (pair, start) = (lace.pairs[index], line.way[0])
    expect pair.words == "{index + 1}"
    expect pair.at.x == start.x and 0.0 < start.y - pair.at.y < 2.0
  }
}

fn range_of(count: Size) -> List<Size> { List.filled_by(count, i => i) }

test "the pattern's numbers, key and lines give the same work as the sheet" {
  for sample in samples.all() { expect_same_work_as_sheet(sample) }
}

type Width = Int where 2 <= it <= 7

test "the pattern agrees with the sheet whatever the moves are" (seed: u64, pairs: Width) {
  expect_same_work_as_sheet(Ground { ..samples.reworked(seed), pairs, repeats: 2 })
}

test "22 kinds of stitch can be told apart without their inks" {
  pins = pattern_of(samples.sampler(22)).lace.pins
  found = pins.map(pin => pin.letters()).filter(letters => letters != "")
  expect found.sorted().join(" ") == "A AA AB AD B D E F G H J K M N Q S U V W X Y Z"
}

test "the pattern agrees with the sheet however many kinds of stitch it has" {
  expect_same_work_as_sheet(samples.sampler(each(1, 6, 7, 19, 20, 22, 368, 381)))
}

test "stitches with the same moves are one kind, and the turn is none" {
  var ground = samples.sampler(8)
  ground.stitches[6].moves = ground.edge
  ground.stitches[7].moves = ground.edge
  expect_same_work_as_sheet(ground)

  ground.stitches[5].moves = ground.edge
  expect_same_work_as_sheet(ground)
}

test "only the kinds that are in the strip count" {
  var ground = samples.rose()
  for index, other in samples.sampler(12).stitches { ground.stitches[index].moves = other.moves }

  expect_same_work_as_sheet(Ground { ..ground, pairs: each(2..7) })
}

// Each number has to be nearest to the pin or the pair that it names, and nothing may be printed
// over anything else or off the page.
fn expect_readable(ground: Ground) {
  Pattern { lace, svg, .. } = pattern_of(ground)
  dots = lace.pins.map(pin => pin.dot.print)
  pin_numbers = lace.pins.map(pin => pin.number.print())
  starts = lace.lines.map(line => line.way[0])
  pair_numbers = lace.pairs.map(pair => pair.print())
  for (numbers, named) in [(pin_numbers, dots.map(dot => dot.at)), (pair_numbers, starts)] {
    for index, one in numbers {
      expect named.find_min_by(at => (at - one.at).length()) == index
    }
  }

  prints = dots + pin_numbers + pair_numbers
  for i, one in prints {
    expect one.half.x > 0.0
    expect reading.is_on_page(svg, one.at - one.half) and reading.is_on_page(svg, one.at + one.half)
    for other in prints[..i] {
      gap = (one.at - other.at).abs() - one.half - other.half
      expect gap.x > 0.0 or gap.y > 0.0
    }
  }
}

test "each number is nearest to what it names, and clear of the others" {
  for sample in samples.all() {
    expect_readable(sample)
    expect_readable(Ground { ..sample, pairs: 6, repeats: 2 })
  }
}

test "a steep torchon has no number beside its neighbor's pin" {
  expect_readable(Ground {
    ..samples.torchon(),
    pairs: 14,
    repeats: 12,
    grid: Spacing { across: 2.0, down: 5.0 },
  })
}

test "the numbers can be read wherever the pins are" (seed: u64) {
  expect_readable(Ground { ..samples.distorted(seed), pairs: 12, repeats: 5 })
}

// The ground with its tile repeated downward, and other moves at each of at least 80 stitches.
fn with_many_kinds(ground: Ground) -> Ground {
  copies = Int(80).ceil_div(ground.stitches.size)
  var stitches = samples.sampler(copies * ground.stitches.size).stitches
  stitches.truncate(copies * ground.stitches.size)
  for index, edit stitch in stitches {
    original = ground.stitches[index % ground.stitches.size]
    shift = Point { x: 0, y: index / ground.stitches.size * ground.tile.y }
    stitch.place = original.place.plus(shift)
    stitch.targets = [original.targets[0].plus(shift), original.targets[1].plus(shift)]
  }

  Ground { ..ground, tile: Point { x: ground.tile.x, y: copies * ground.tile.y }, stitches }
}

test "the letters can be read wherever the pins are" (seed: u64) {
  ground = Ground { ..with_many_kinds(samples.distorted(seed)), pairs: 8, repeats: 1 }
  expect_readable(ground)
}

// The key, the pairs' lines, and each pin's place, look and letters.
fn without_numbers(ground: Ground) -> (List<Text>, List<List<Spot>>, List<Text>) {
  Pattern { lace, notes, .. } = pattern_of(ground)
  (
    notes,
    lace.lines.map(line => line.way),
    lace.pins.map(pin => "{pin.at().x},{pin.at().y} {pin.dot.look()} {pin.letters()}").sorted(),
  )
}

test "in rows the pattern has the sheet's new numbers, and is otherwise the same" (
  seed: u64,
  pairs: Width,
  is_lettered: Bool,
) {
  plain = Ground { ..samples.distorted(seed), pairs, repeats: 3 }
  ground = if is_lettered { Ground { ..with_many_kinds(plain), repeats: 1 } } else { plain }
  level = samples.in_rows(ground)
  expect without_numbers(level) == without_numbers(ground)
  expect_same_work_as_sheet(level)
  expect_readable(level)
}

test "a long number and its letters stay on the page" {
  grid = Spacing { across: each(0.5, 30.0), down: 30.0 }
  for sample in samples.all() {
    expect_readable(Ground { ..with_many_kinds(sample), pairs: 3, repeats: 8, grid })
  }
}

test "the page grows for a number that its letters make wider than the margin" {
  // The outer pairs hang straight down, so that stitches are as far out as the turns.
  ladder =
    samples.sketch("2,2", ["a 0,0 0,1 1,1", "b 1,0 1,1 2,1", "c 0,1 -1,2 0,2", "d 1,1 0,2 1,2"])
  grid = Spacing { across: 100.0, down: 100.0 }
  expect_readable(Ground { ..with_many_kinds(ladder), pairs: 3, repeats: 20, grid })
}

test "a long line of a lettered key stays on the page" {
  var ground = samples.sampler(7)
  ground.stitches[0].moves = List.filled(80, moves.Move.cross) + [moves.Move.pin]
  Pattern { key, svg, .. } = pattern_of(ground)
  for meaning in key {
    width = 2.5 * reading.printed_width(meaning.label.words)
    expect reading.is_on_page(svg, meaning.label.at + vec2(width, 0.0))
  }
}

test "the ruler is as long as it says, whatever the grid" {
  size = each(0.1, 5.0, 40.0)
  ground = Ground { ..samples.all()[0], grid: Spacing { across: size, down: size } }
  Pattern { ruler, svg, .. } = pattern_of(ground)

  // A tick, a level line, and another tick.
  expect ruler.words == "20 mm" and ruler.shape == "m0,-1v2m0,-1h20m0,-1v2"
  expect reading.is_on_page(svg, ruler.start + vec2(20.0, 1.0))
  expect attribute(svg, "width") == "{attribute(svg, "viewBox").words().list()[2]}mm"
  expect not svg.contains("transform")
}
