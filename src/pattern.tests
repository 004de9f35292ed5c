import ./grid { Point }
import ./ground { Spacing }
import ./reading { attribute, between, measure }
import ./samples
import ./tracing

test "each pin is drawn once, at life size, with its number in the working order" {
  for sample in samples.all() {
    ground = Ground { ..sample, pairs: 5, repeats: 2, grid: Spacing { across: 3.0, down: 4.0 } }
    strip = Strip(ground)
    svg = draw(ground, strip)
    (_, some(drawn)) = svg.cut_text("<g fill='#4a5563'>") else panic("there are no pins")
    dots = drawn.lines().filter(line => line.starts_with("<circle"))
    expect dots.size == strip.steps.size
    for done, dot in dots {
      step = strip.steps[strip.order[done]]
      expect attribute(dot, "cx") == "{3 * step.place.x}"
        and attribute(dot, "cy") == "{4 * step.place.y}"
      expect dot.ends_with(">{done + 1}</text>")
      expect (attribute(dot, "fill") == "#ffffff") == (step.work == :turn)
    }

    view = attribute(svg, "viewBox").words().list()
    expect attribute(svg, "width") == "{view[2]}mm" and attribute(svg, "height") == "{view[3]}mm"
  }
}

test "a pair's line runs through its pins, with an arrow where it doesn't go down" {
  expect pair_line([vec2(0.0, 0.0), vec2(0.0, 5.0), vec2(5.0, 5.0)], 1.0).text()
    == "<path d='M0,0 0,5 5,5M2,5.6 3,5 2,4.4'/>\n"
}

test "a window has the steps of a lane that reach it, even from pins outside it" {
  lane = [0.0, 10.0, 20.0, 30.0, 11.0, 5.0].map(y => vec2(1.0, y))
  window = Area { low: vec2(0.0, 12.0), high: vec2(2.0, 18.0) }
  expect stretches_in(lane, window) == [copy lane[1..3], copy lane[3..5]]
  expect stretches_in(lane, window.grown(20.0)) == [lane]
}

test "a ground's name can't add markup" {
  ground = Ground { ..samples.all()[0], name: "<script>&" }
  svg = draw(ground, Strip(ground))
  expect svg.contains("&lt;script&gt;&amp;") and not svg.contains("<script")
}

test "stitches that are worked differently have different inks" {
  var ground = samples.rose()
  for twists, edit stitch in ground.stitches {
    stitch.moves = [moves.Move.cross, :pin] + List.filled(twists, moves.Move.twist)
  }

  dots = Key(Strip(ground)).captions.map((_, kind) => kind.dot).filter(dot => not dot.is_hollow)
  expect Set.of(dots.map(dot => dot.ink)).size == 12
}

test "longer numbers are written smaller" {
  ground = samples.sketch("1,2", ["a 0,0 0,1 1,0", "b 0,1 -1,1 0,2"])
  long = Ground { ..ground, repeats: 40 }
  expect draw(ground, Strip(ground)).contains("font-size='1.5' text-anchor")
  expect draw(long, Strip(long)).contains("font-size='1.125' text-anchor")
}

// A line of the SVG that has a dot and some words: a pin and its number, or a line of the key.
pub data Marked { at: Spot, look: Text, words: Text, words_at: Spot }

pub fn marks_in(svg: Str) -> List<Marked> {
  svg.lines().filter(line => line.starts_with("<circle")).map(line => Marked {
    at: vec2(measure(line, "cx"), measure(line, "cy")),
    look: "{attribute(line, "fill")} in {attribute(line, "stroke")}",
    words: words_in(line),
    words_at: vec2(measure(line, "x"), measure(line, "y")),
  })
}

pub fn words_in(line: Str) -> Text { between(line, "em'>", "</text>") }

// Works from the pattern alone, by its numbers, its key and its lines, and expects to do just what
// the sheet says. With more than six kinds of stitch, it can't see colors.
fn expect_same_as_sheet(ground: Ground) {
  strip = Strip(ground)
  printed = reading.read_sheet(samples.sheet_of(ground, strip, tracing.follow(strip)))
  svg = draw(ground, strip)
  expect svg.contains(">{printed.summary}</text>")

  key = marks_in(between(svg, "<g font-size='2.5'>", "</g>"))
  pins = marks_in(between(svg, "<g fill='#4a5563'>", "</g>"))
  expect pins.size == printed.rows.size
  kinds = Set.of(printed.rows.filter(row => row.pairs.size == 2).map(row => row.moves)).size
  for done, row in printed.rows {
    (pin, is_turn) = (pins[done], row.pairs.size == 1)
    letters = letters_in(pin.words)
    expect pin.words == "{done + 1}{letters}" and (letters != "") == (kinds > 6 and not is_turn)

    meanings = key.filter(mark => {
      if kinds <= 6 { return mark.look == pin.look }
      if letters == "" { not mark.words.has(':') } else { mark.words.cut(':').0 == letters }
    })

    expect meanings.size == 1 and meanings[0].look == pin.look
    expect meanings[0].words
      == if is_turn {
        "{row.moves} (turn)"
      } else if kinds > 6 {
        "{letters}: {row.moves}"
      } else {
        row.moves
      }
  }

  expect key.size == kinds + 1
  expect key.all(mark => pins.any(pin => pin.look == mark.look))
  expect (key + pins).all(
    mark => reading.is_on_page(svg, mark.at) and reading.is_on_page(svg, mark.words_at)
  )

  lines = between(svg, "stroke-linejoin='round'>\n", "</g>").lines()
  labels = between(svg, "font-weight='bold'>\n", "</g>").lines()
  expect lines.size == ground.pairs and labels.size == ground.pairs
  for index, line in lines {
    spots = between(line, "d='M", "'").cut('M').0.words().map(word => reading.point(word))
    worked = range_of(pins.size).filter(done => printed.rows[done].pairs.has(index + 1))
    expect spots[1..spots.size - 1] == worked.map(done => pins[done].at)

    // A pair's number stands just above the start of its line.
    expect words_in(labels[index]) == "{index + 1}"
    expect measure(labels[index], "x") == spots[0].x
    expect 0.0 < spots[0].y - measure(labels[index], "y") < 2.0
  }
}

fn range_of(count: Size) -> List<Size> { List.filled_by(count, i => i) }

test "the pattern's numbers, key and lines give the same work as the sheet" {
  for sample in samples.all() { expect_same_as_sheet(sample) }
}

type Width = Int where 2 <= it <= 7

test "the pattern agrees with the sheet whatever the moves are" (seed: u64, pairs: Width) {
  expect_same_as_sheet(Ground { ..samples.reworked(seed), pairs, repeats: 2 })
}

test "22 kinds of stitch can be told apart without their inks" {
  ground = samples.sampler(22)
  pins = marks_in(between(draw(ground, Strip(ground)), "<g fill='#4a5563'>", "</g>"))
  found = pins.map(pin => letters_in(pin.words)).filter(letters => letters != "")
  expect found.sorted().join(" ") == "A AA AB AD B D E F G H J K M N Q S U V W X Y Z"
}

test "the pattern agrees with the sheet however many kinds of stitch it has" {
  expect_same_as_sheet(samples.sampler(each(1, 6, 7, 19, 20, 22, 368, 381)))
}

test "the letters run in order, as far as a strip could need them" {
  capitals =
    "ABCDEFGHIJKLMNOPQRSTUVWXYZ".char_list().filter(letter => not "CLPRTIO".contains("{letter}"))
  var words: List<Text> = [""], expected = List<Text>()
  while expected.size < 100_000 {
    words = words.flat_map(word => capitals.map(letter => "{word}{letter}"))
    expected += words
  }

  for kind, word in expected { expect letter_of(kind) == word }
}

test "stitches with the same moves are one kind, and the turn is none" {
  var ground = samples.sampler(8)
  ground.stitches[6].moves = ground.edge
  ground.stitches[7].moves = ground.edge
  expect_same_as_sheet(ground)

  ground.stitches[5].moves = ground.edge
  expect_same_as_sheet(ground)
}

test "only the kinds that are in the strip count" {
  var ground = samples.rose()
  for index, other in samples.sampler(12).stitches { ground.stitches[index].moves = other.moves }

  expect_same_as_sheet(Ground { ..ground, pairs: each(2..7) })
}

// What follows a pin's number.
fn letters_in(words: Str) -> Text { words[words.bytes.count(byte => byte.is_digit())..] }

// The paper that a dot or a number takes up, as its middle and half of its size.
pub data Print { at: Spot, half: Spot }

// In the usual sans-serif fonts, a digit is 0.56 of the font's size wide and 0.72 high. The tail of
// a J or a Q hangs up to 0.2 lower.
pub fn printed_number(line: Str, font_size: F64) -> Print {
  words = words_in(line)
  tail = if words.has('J') or words.has('Q') { 0.2 } else { 0.0 }
  Print {
    at: vec2(measure(line, "x"), measure(line, "y") + tail / 2.0 * font_size),
    half: vec2(printed_width(words), 0.72 + tail) * (font_size / 2.0),
  }
}

// From A to Z, in hundredths of the font's size: the wider of Helvetica's and DejaVu Sans's.
const capital_widths: List<Int> = [
  68, 69, 72, 77, 67, 61, 78, 75, 29, 50, 67, 56, 86, 75, 79, 67, 79, 72, 67, 61, 73, 68, 99, 69,
  67, 69,
]

fn printed_width(words: Str) -> F64 {
  hundredths = words.bytes.sum(byte => match byte {
    'A'..='Z' => capital_widths[byte - 'A']
    ':' | ' ' => 34
    else => 56
  })

  F64(hundredths) / 100.0
}

pub fn printed_dot(line: Str) -> Print {
  radius = measure(line, "r") + measure(line, "stroke-width") / 2.0
  Print { at: vec2(measure(line, "cx"), measure(line, "cy")), half: vec2(radius, radius) }
}

// Each number has to be nearest to the pin or the pair that it names, and nothing may be printed
// over anything else or off the page.
fn expect_readable(ground: Ground) {
  svg = draw(ground, Strip(ground))
  heading = svg.lines().first_where(line => line.contains("text-anchor")) else panic("no numbers")
  font_size = measure(heading, "font-size")
  pins = between(svg, "<g fill='#4a5563'>\n", "</g>").lines()
  dots = pins.map(line => printed_dot(line))
  pin_numbers = pins.map(line => printed_number(line, font_size))
  starts = between(svg, "stroke-linejoin='round'>\n", "</g>")
    .lines()
    .map(line => reading.point(between(line, "d='M", " ")))
  pair_numbers = between(svg, "font-weight='bold'>\n", "</g>")
    .lines()
    .map(line => printed_number(line, font_size))
  for (numbers, named) in [(pin_numbers, dots.map(dot => dot.at)), (pair_numbers, starts)] {
    for index, one in numbers {
      expect named.find_min_by(at => (at - one.at).length()) == index
    }
  }

  prints = dots + pin_numbers + pair_numbers
  for i, one in prints {
    expect one.half.x > 0.0
    expect reading.is_on_page(svg, one.at - one.half) and reading.is_on_page(svg, one.at + one.half)
    for other in prints[..i] {
      gap = (one.at - other.at).abs() - one.half - other.half
      expect gap.x > 0.0 or gap.y > 0.0
    }
  }
}

test "each number is nearest to what it names, and clear of the others" {
  for sample in samples.all() {
    expect_readable(sample)
    expect_readable(Ground { ..sample, pairs: 6, repeats: 2 })
  }
}

test "a steep torchon has no number beside its neighbor's pin" {
  expect_readable(Ground {
    ..samples.torchon(),
    pairs: 14,
    repeats: 12,
    grid: Spacing { across: 2.0, down: 5.0 },
  })
}

test "the numbers can be read wherever the pins are" (seed: u64) {
  expect_readable(Ground { ..samples.distorted(seed), pairs: 12, repeats: 5 })
}

// The ground with its tile repeated downward, and other moves at each of at least 80 stitches.
fn with_many_kinds(ground: Ground) -> Ground {
  copies = Int(80).ceil_div(ground.stitches.size)
  var stitches = samples.sampler(copies * ground.stitches.size).stitches
  stitches.truncate(copies * ground.stitches.size)
  for index, edit stitch in stitches {
    original = ground.stitches[index % ground.stitches.size]
    shift = Point { x: 0, y: index / ground.stitches.size * ground.tile.y }
    stitch.place = original.place.plus(shift)
    stitch.targets = [original.targets[0].plus(shift), original.targets[1].plus(shift)]
  }

  Ground { ..ground, tile: Point { x: ground.tile.x, y: copies * ground.tile.y }, stitches }
}

test "the letters can be read wherever the pins are" (seed: u64) {
  ground = Ground { ..with_many_kinds(samples.distorted(seed)), pairs: 8, repeats: 1 }
  expect_readable(ground)
}

// The key, the pairs' lines, and each pin's place, look and letters.
fn without_numbers(ground: Ground) -> (Text, List<Text>, List<Text>) {
  svg = draw(ground, Strip(ground))
  lines = between(svg, "stroke-linejoin='round'>\n", "</g>").lines()
  pins = marks_in(between(svg, "<g fill='#4a5563'>", "</g>"))
  (
    between(svg, "<g font-size='2.5'>", "</g>"),
    lines.map(line => "{between(line, "d='M", "'").cut('M').0}"),
    pins.map(pin => "{coordinates(pin.at)} {pin.look} {letters_in(pin.words)}").sorted(),
  )
}

test "in rows the pattern has the sheet's new numbers, and is otherwise the same" (
  seed: u64,
  pairs: Width,
  is_lettered: Bool,
) {
  plain = Ground { ..samples.distorted(seed), pairs, repeats: 3 }
  ground = if is_lettered { Ground { ..with_many_kinds(plain), repeats: 1 } } else { plain }
  level = samples.in_rows(ground)
  expect without_numbers(level) == without_numbers(ground)
  expect_same_as_sheet(level)
  expect_readable(level)
}

test "a long number and its letters stay on the page" {
  grid = Spacing { across: each(0.5, 30.0), down: 30.0 }
  for sample in samples.all() {
    expect_readable(Ground { ..with_many_kinds(sample), pairs: 3, repeats: 8, grid })
  }
}

test "the page grows for a number that its letters make wider than the margin" {
  // The outer pairs hang straight down, so that stitches are as far out as the turns.
  ladder =
    samples.sketch("2,2", ["a 0,0 0,1 1,1", "b 1,0 1,1 2,1", "c 0,1 -1,2 0,2", "d 1,1 0,2 1,2"])
  grid = Spacing { across: 100.0, down: 100.0 }
  expect_readable(Ground { ..with_many_kinds(ladder), pairs: 3, repeats: 20, grid })
}

test "a long line of a lettered key stays on the page" {
  var ground = samples.sampler(7)
  ground.stitches[0].moves = List.filled(80, moves.Move.cross) + [moves.Move.pin]
  svg = draw(ground, Strip(ground))
  for mark in marks_in(between(svg, "<g font-size='2.5'>", "</g>")) {
    expect reading.is_on_page(svg, mark.words_at + vec2(2.5 * printed_width(mark.words), 0.0))
  }
}

test "the ruler is as long as it says, whatever the grid" {
  size = each(0.1, 5.0, 40.0)
  ground = Ground { ..samples.all()[0], grid: Spacing { across: size, down: size } }
  svg = draw(ground, Strip(ground))
  [line] = svg.lines().filter(line => line.ends_with(" mm</text>")) else panic("there's one ruler")

  // A tick, a level line, and another tick.
  expect words_in(line) == "20 mm" and attribute(line, "d").cut('m').1 == "0,-1v2m0,-1h20m0,-1v2"
  expect reading.is_on_page(svg, reading.point(between(line, "d='M", "m")) + vec2(20.0, 1.0))
  expect attribute(svg, "width") == "{attribute(svg, "viewBox").words().list()[2]}mm"
  expect not svg.contains("transform")
}
