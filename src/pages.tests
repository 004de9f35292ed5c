import ./ground { Spacing }
import ./moves { Move }
import ./pattern
import ./reading { KeyLine, Lace, Print, attribute }
import ./samples { torchon_file }

fn printed(ground: Ground, paper: Paper) -> List<reading.Page> {
  reading.read_pages(draw(ground, Strip(ground), paper))
}

fn pattern_of(ground: Ground) -> reading.Pattern {
  reading.read_pattern(pattern.draw(ground, Strip(ground)))
}

fn area_of(print: Print) -> Area {
  Area { low: print.at - print.half, high: print.at + print.half }
}

// A line's words start at their x, and its dot is in the 3.1 mm before them.
fn key_area(line: KeyLine) -> Area {
  print = line.label.print()
  Area {
    low: print.at - vec2(3.1, print.half.y),
    high: print.at + vec2(2.0 * print.half.x, print.half.y),
  }
}

// A page of the pattern, in the pattern's coordinates.
data Part { row: Int, column: Int, shown: Area, marks: List<Spot>, key: List<Area>, lace: Lace }

// Returns none for one of the key's own pages.
fn part_on(page: reading.Page) -> Part? {
  window = try page.window
  (svg, corner, size, low) = (page.svg, window.corner, window.size, window.view.corner)

  // It's at life size, and all of it is on the page.
  expect window.view.size == size
  expect attribute(svg, "viewBox")
    == "0 0 {attribute(svg, "width")} {attribute(svg, "height")}".replace("mm", "")
  expect reading.is_on_page(svg, corner) and reading.is_on_page(svg, corner + size)

  for at in window.marks {
    diamond = Area.at(at).grown(1.85)
    expect reading.is_on_page(svg, diamond.low) and reading.is_on_page(svg, diamond.high)
    expect not diamond.touches(Area { low: corner, high: corner + size })
  }

  Part {
    row: window.row,
    column: window.column,
    shown: Area { low, high: low + size },
    marks: window.marks.map(at => at - corner + low),
    key: page.key
      .map(line => key_area(line))
      .map(area => Area { low: area.low - corner + low, high: area.high - corner + low }),
    lace: window.lace,
  }
}

fn Part.holds(self, area: Area) -> Bool { @shown.joined(area) == @shown }

// The pairs' numbers, and then the pins'.
fn numbers_in(lace: Lace) -> List<reading.Label> { lace.pairs + lace.pins.map(pin => pin.number) }

// A straight piece of a pair's line, or of an arrowhead. Its `ends` are text, to go in a set.
data Stroke { ends: Text, span: Area }

fn strokes_in(lace: Lace) -> List<Stroke> {
  lace.lines.flat_map(line => [line.way] + line.arrows).flat_map(run => {
    List.filled_by(run.size - 1, i => Stroke {
      ends: "{run[i].x},{run[i].y} {run[i + 1].x},{run[i + 1].y}",
      span: Area.at(run[i]).joined(Area.at(run[i + 1])),
    })
  })
}

// Each page has to show all that pins.svg has in its window, and nothing that pins.svg hasn't.
fn expect_same_as_pattern(parts: [Part], lace: Lace) {
  numbered = numbers_in(lace).map(one => one.svg)
  areas = lace.pairs.map(pair => area_of(pair.print()))
    + lace.pins.map(pin => area_of(pin.number.print()).joined(area_of(pin.dot.print)))
  strokes = strokes_in(lace)
  (ends, spans) = (strokes.map(stroke => stroke.ends), strokes.map(stroke => stroke.span))
  for part in parts {
    its_numbered = Set.of(numbers_in(part.lace).map(one => one.svg))
    its_ends = Set.of(strokes_in(part.lace).map(stroke => stroke.ends))
    expect part.lace.style == lace.style
    expect Set.of(numbered).has_all(its_numbered) and Set.of(ends).has_all(its_ends)
    for i, area in areas {
      expect not area.touches(part.shown) or its_numbered.has(numbered[i])
    }

    for i, span in spans { expect not span.touches(part.shown) or its_ends.has(ends[i]) }
  }

  // The key is clear of the lace, and of the other pages.
  taken = areas + spans + parts[..parts.size - 1].map(part => part.shown)
  expect parts[parts.size - 1].key.all(line => not taken.any(area => area.touches(line)))

  expect areas.all(area => parts.any(part => part.holds(area)))
  joined = parts[0].shown.joined(parts[parts.size - 1].shown)
  expect spans.all(span => joined.joined(span) == joined)
}

// Neighbors have to overlap, and have two marks each at the same places of the pattern.
fn expect_joins(parts: [Part]) {
  last = parts[parts.size - 1]
  for index, part in parts {
    expect (part.row - 1, part.column - 1) == (index / last.column, index % last.column)
    neighbors =
      parts.filter(other => (other.row - part.row).abs() + (other.column - part.column).abs() == 1)
    expect part.marks.size == 2 * neighbors.size
    for other in neighbors {
      shared = part.shown.high.min(other.shown.high) - part.shown.low.max(other.shown.low)
      expect shared.x >= 10.0 and shared.y >= 10.0
      expect part.marks.count(at => other.marks.any(twin => (twin - at).length() < 0.002)) == 2
    }
  }
}

// The look and the words of each kind, with its broken lines joined up.
fn key_in(pages: [reading.Page]) -> List<(Text, Text)> {
  var kinds = List<(Text, Text)>()
  for page in pages {
    areas = page.key.map(line => key_area(line))
    expect not (page.key.is_empty() and page.window is none)
    for i, line in page.key {
      expect reading.is_on_page(page.svg, areas[i].low)
        and reading.is_on_page(page.svg, areas[i].high)
      expect not areas[..i].any(other => other.touches(areas[i]))
      if line.dot is some(dot) {
        kinds.push((dot.look(), line.label.words))
      } else {
        kinds[kinds.size - 1].1.add(line.label.words)
      }
    }
  }

  kinds
}

fn expect_printable(ground: Ground, paper: Paper) {
  pages = printed(ground, paper)
  for index, page in pages {
    expect page.title.words == ground.name
    expect page.svg.contains(">Page {index + 1} of {pages.size}<")
    expect page.ruler.shape == "m0,-1v2m0,-1h20m0,-1v2" and page.ruler.words == "20 mm"
  }

  whole = pattern_of(ground)
  parts = pages.filter_map(page => part_on(page))
  expect_joins(parts)
  expect_same_as_pattern(parts, whole.lace)
  expect key_in(pages[parts.size - 1..])
    == whole.key.map(meaning => (meaning.dot.look(), meaning.label.words))
}

test "the pages of each sample join into its pattern" {
  paper = each(Paper.all)
  for sample in samples.all() {
    expect_printable(sample, paper)
    expect_printable(Ground { ..sample, pairs: 45 }.made_to(300), paper)
  }
}

test "in rows the pages have the pattern's new numbers" {
  for sample in samples.all() {
    expect_printable(Ground { ..sample, pairs: 45, order: :rows }.made_to(300), :a4)
  }
}

type Zoom = Int where 1 <= it <= 20

test "the pages join wherever the pins are" (seed: u64, zoom: Zoom, paper: Paper) {
  ground = samples.distorted(seed)
  grid = Spacing { across: F64(zoom) * ground.grid.across, down: F64(zoom) * ground.grid.down }
  expect_printable(Ground { ..ground, pairs: 7, repeats: 3, grid }, paper)
}

test "a number that's wider than the usual overlap is whole on some page" {
  grid = Spacing { across: F64(each(165..185)) / 2.0, down: 12.0 }
  expect_printable(Ground { ..samples.sampler(381), repeats: 2, grid }, :a4)
}

fn torchon_pages(length: Int, paper: Paper) -> Int {
  printed(samples.torchon().made_to(length), paper).size
}

test torchon_pages {
  80, :a4      => 1
  500, :a4     => 2
  500, :letter => 3
}

test "a long key, or a long line of it, runs on to more pages" {
  var ground = samples.sampler(each(7, 381))
  ground.stitches[1].moves = List.filled(each(80, 300, 6000), Move.cross) + [Move.pin]
  expect_printable(ground, each(Paper.all))
}

test "a long line of the key only widens its own column" {
  var ground = Ground { ..samples.sampler(381), grid: Spacing { across: 5.0, down: 0.5 } }
  ground.stitches[0].moves = List.filled(80, Move.cross) + [Move.pin]
  expect printed(ground, :a4).count(page => page.window is none) == 2
}

test "the key has its own page only if the lace fills the last" {
  (pairs, repeats, pages) = each((12, 25, 1), (34, 8, 1), (34, 25, 2))
  ground = Ground { ..samples.torchon(), pairs, repeats }
  expect printed(ground, :a4).size == pages
  expect_printable(ground, :a4)
}

test "the key's pages count toward the most" {
  var tall = Ground { ..samples.read("{torchon_file}grid 50"), pairs: 2 }.made_to(49_500)
  tall.stitches[0].moves = List.filled(2000, Move.cross) + [Move.pin]
  expect printed(tall, :a4) fails TooManyPages {}
}

test "200 pages are the most" {
  tall = Ground { ..samples.read("{torchon_file}grid 50"), pairs: 2 }
  expect printed(tall.made_to(49_500), :a4).size == 200
  expect printed(tall.made_to(49_700), :a4) fails TooManyPages {}
}

// Each pin's place and number.
fn pins_in(lace: Lace) -> List<Text> {
  lace.pins.map(pin => "{pin.at().x},{pin.at().y} {pin.number.words}")
}

// Only in rows does the left edge reach pin 100, and a second column of pages would make 222.
test "longer numbers in rows don't take a pattern past the most pages" {
  (across, font_size) = each((14.15, 2.0), (14.2, 1.8), (14.23, 1.8), (14.29, 1.62))
  diagonal = Ground { ..samples.read("{torchon_file}grid {across},1500"), repeats: 9 }
  level = samples.in_rows(diagonal)
  parts = printed(level, :a4).map(page => part_on(page) else panic("the key has its own page"))
  expect printed(diagonal, :a4).size == 111 and parts.size == 111
  expect_joins(parts)
  expect Set.of(parts.flat_map(part => pins_in(part.lace)))
    == Set.of(pins_in(pattern_of(level).lace))

  for one in parts.flat_map(part => numbers_in(part.lace)) {
    expect one.font_size == font_size and parts.any(part => part.holds(area_of(one.print())))
  }
}

test "a pattern with too many pages in both orders is refused in rows" {
  level = Ground { ..samples.read("{torchon_file}grid 14.31,1500"), repeats: 9, order: :rows }
  expect printed(level, :a4) fails TooManyPages {}
}

test "a pattern with more pages than could be counted is refused" {
  ground = samples.sketch("1000000,1000000", [
    "a 0,0 -500000,500000 500000,500000",
    "b 500000,500000 0,1000000 1000000,1000000",
  ])
  vast = Ground { ..ground, grid: Spacing { across: 1e6, down: 1e6 } }
  expect printed(vast, :a4) fails TooManyPages {}
}

test "a name is whole on the page, and only smaller if it might not fit" {
  (name, font_size) = each(
    ("Torchon ground for the edge of my grandmother's tablecloth", 4.0),
    ("Torchon ground for the edge of my grandmother's best tablecloth, 1927", 3.421),
    ("W".repeat(37), 4.0),
    ("W".repeat(43), 3.479),
    ("e\u{301}".repeat(99), 0.69),
  )
  ground = Ground { ..samples.torchon(), name }
  title = printed(ground, :a4)[0].title
  expect title.words.replace("&#39;", "'") == name and title.font_size == font_size
}

test "a ground's name can't add markup" {
  ground = Ground { ..samples.torchon(), name: "</title><script>&" }
  html = draw(ground, Strip(ground), :a4)
  expect html.contains("&lt;script&gt;&amp;") and not html.contains("<script")
}
