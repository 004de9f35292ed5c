import ./ground { Spacing }
import ./moves { Move }
import ./pattern { Print, marks_in, printed_dot, printed_number, words_in }
import ./reading { attribute, between, measure }
import ./samples { torchon_file }

fn sections_of(ground: Ground, paper: Paper) -> List<Text> {
  parts = draw(ground, Strip(ground), paper).split_text("<section>").map(part => "{part}")
  copy parts[1..]
}

fn key_lines(section: Str) -> List<Text> {
  start = "<g class='key' font-size='2.5'>\n"
  if not section.contains(start) { return [] }
  between(section, start, "</g>").lines().map(line => "{line}")
}

// A line's words start at their x, and its dot is in the 3.1 mm before them.
fn key_area(line: Str) -> Area {
  print = printed_number(line, 2.5)
  Area {
    low: print.at - vec2(3.1, print.half.y),
    high: print.at + vec2(2.0 * print.half.x, print.half.y),
  }
}

// A page of the pattern, as it's read back, in the pattern's coordinates.
data Part { row: Int, column: Int, shown: Area, marks: List<Spot>, key: List<Area>, svg: Text }

fn read_part(section: Str) -> Part {
  svg = " x=" + between(section, "<svg x=", "</svg>")
  view = attribute(svg, "viewBox").words().map(word => reading.length(word))
  (low, size) = (vec2(view[0], view[1]), vec2(view[2], view[3]))
  corner = vec2(measure(svg, "x"), measure(svg, "y"))

  // It's at life size, and all of it is on the page.
  expect size == vec2(measure(svg, "width"), measure(svg, "height"))
  expect attribute(section, "viewBox")
    == "0 0 {attribute(section, "width")} {attribute(section, "height")}".replace("mm", "")
  expect reading.is_on_page(section, corner) and reading.is_on_page(section, corner + size)

  marks = section.lines()
    .filter(line => line.contains("class='join'"))
    .map(line => reading.point(between(line, " d='M", "m")))
  for at in marks {
    diamond = Area.at(at).grown(1.85)
    expect reading.is_on_page(section, diamond.low) and reading.is_on_page(section, diamond.high)
    expect not diamond.touches(Area { low: corner, high: corner + size })
  }

  Part {
    row: reading.whole(between(section, ">Row ", ",")),
    column: reading.whole(between(section, ", column ", "<")),
    shown: Area { low, high: low + size },
    marks: marks.map(at => at - corner + low),
    key: key_lines(section)
      .map(line => key_area(line))
      .map(area => Area { low: area.low - corner + low, high: area.high - corner + low }),
    svg,
  }
}

fn area_of(print: Print) -> Area {
  Area { low: print.at - print.half, high: print.at + print.half }
}

fn Part.holds(self, area: Area) -> Bool { @shown.joined(area) == @shown }

// The lines of SVG for the pairs' numbers and the pins.
fn numbered_in(svg: Str) -> List<Text> {
  pairs = between(svg, "<g fill='#1565c0' font-weight='bold'>\n", "</g>")
  (pairs + between(svg, "<g fill='#4a5563'>\n", "</g>")).lines().map(line => "{line}")
}

// The straight pieces of the pairs' lines and their arrowheads.
fn strokes_in(svg: Str) -> List<(Text, Text)> {
  between(svg, "stroke-linejoin='round'>\n", "</g>").lines().flat_map(line => {
    path = between(line, "d='M", "'")
    path.split('M').list().flat_map(run => {
      points = run.words().list()
      List.filled_by(points.size - 1, i => ("{points[i]}", "{points[i + 1]}"))
    })
  })
}

// Each page has to show all that pins.svg has in its window, and nothing that pins.svg hasn't.
fn expect_same_as_pattern(parts: [Part], svg: Str) {
  heading = svg.lines().first_where(line => line.contains("text-anchor")) else panic("no numbers")
  (numbered, strokes) = (numbered_in(svg), strokes_in(svg))
  areas = numbered.map(line => {
    area = area_of(printed_number(line, measure(heading, "font-size")))
    if line.starts_with("<circle") { area.joined(area_of(printed_dot(line))) } else { area }
  })

  spans =
    strokes.map(((from, to)) => Area.at(reading.point(from)).joined(Area.at(reading.point(to))))
  for part in parts {
    (its_numbered, its_strokes) = (Set.of(numbered_in(part.svg)), Set.of(strokes_in(part.svg)))
    expect part.svg.contains(heading)
    expect Set.of(numbered).has_all(its_numbered) and Set.of(strokes).has_all(its_strokes)
    for i, area in areas {
      expect not area.touches(part.shown) or its_numbered.has(numbered[i])
    }

    for i, span in spans {
      expect not span.touches(part.shown) or its_strokes.has(strokes[i])
    }
  }

  // The key is clear of the lace, and of the other pages.
  taken = areas + spans + parts[..parts.size - 1].map(part => part.shown)
  expect parts[parts.size - 1].key.all(line => not taken.any(area => area.touches(line)))

  expect areas.all(area => parts.any(part => part.holds(area)))
  joined = parts[0].shown.joined(parts[parts.size - 1].shown)
  expect spans.all(span => joined.joined(span) == joined)
}

// Neighbors have to overlap, and have two marks each at the same places of the pattern.
fn expect_joins(parts: [Part]) {
  last = parts[parts.size - 1]
  for index, part in parts {
    expect (part.row - 1, part.column - 1) == (index / last.column, index % last.column)
    neighbors =
      parts.filter(other => (other.row - part.row).abs() + (other.column - part.column).abs() == 1)
    expect part.marks.size == 2 * neighbors.size
    for other in neighbors {
      shared = part.shown.high.min(other.shown.high) - part.shown.low.max(other.shown.low)
      expect shared.x >= 10.0 and shared.y >= 10.0
      expect part.marks.count(at => other.marks.any(twin => (twin - at).length() < 0.002)) == 2
    }
  }
}

// The look and the words of each kind, with its broken lines joined up.
fn key_in(sections: [Text]) -> List<(Text, Text)> {
  var kinds = List<(Text, Text)>()
  for section in sections {
    lines = key_lines(section)
    areas = lines.map(line => key_area(line))
    expect not (lines.is_empty() and section.contains(">Key<"))
    for i, line in lines {
      expect reading.is_on_page(section, areas[i].low)
        and reading.is_on_page(section, areas[i].high)
      expect not areas[..i].any(other => other.touches(areas[i]))
      if marks_in(line) is [mark] {
        kinds.push((mark.look, mark.words))
      } else {
        kinds[kinds.size - 1].1.add(words_in(line))
      }
    }
  }

  kinds
}

fn expect_printable(ground: Ground, paper: Paper) {
  sections = sections_of(ground, paper)
  for index, section in sections {
    expect section.contains(">{ground.name}<")
    expect section.contains(">Page {index + 1} of {sections.size}<")
    expect section.contains("m0,-1v2m0,-1h20m0,-1v2") and section.contains(">20 mm<")
  }

  svg = pattern.draw(ground, Strip(ground))
  parts =
    sections.filter(section => not section.contains(">Key<")).map(section => read_part(section))
  expect_joins(parts)
  expect_same_as_pattern(parts, svg)
  expect key_in(sections[parts.size - 1..])
    == marks_in(between(svg, "<g font-size='2.5'>", "</g>")).map(mark => (mark.look, mark.words))
}

test "the pages of each sample join into its pattern" {
  paper = each(Paper.all)
  for sample in samples.all() {
    expect_printable(sample, paper)
    expect_printable(Ground { ..sample, pairs: 45 }.made_to(300), paper)
  }
}

test "in rows the pages have the pattern's new numbers" {
  for sample in samples.all() {
    expect_printable(Ground { ..sample, pairs: 45, order: :rows }.made_to(300), :a4)
  }
}

type Zoom = Int where 1 <= it <= 20

test "the pages join wherever the pins are" (seed: u64, zoom: Zoom, paper: Paper) {
  ground = samples.distorted(seed)
  grid = Spacing { across: F64(zoom) * ground.grid.across, down: F64(zoom) * ground.grid.down }
  expect_printable(Ground { ..ground, pairs: 7, repeats: 3, grid }, paper)
}

test "a number that's wider than the usual overlap is whole on some page" {
  grid = Spacing { across: F64(each(165..185)) / 2.0, down: 12.0 }
  expect_printable(Ground { ..samples.sampler(381), repeats: 2, grid }, :a4)
}

fn torchon_pages(length: Int, paper: Paper) -> Int {
  sections_of(samples.torchon().made_to(length), paper).size
}

test torchon_pages {
  80, :a4      => 1
  500, :a4     => 2
  500, :letter => 3
}

test "a long key, or a long line of it, runs on to more pages" {
  var ground = samples.sampler(each(7, 381))
  ground.stitches[1].moves = List.filled(each(80, 300, 6000), Move.cross) + [Move.pin]
  expect_printable(ground, each(Paper.all))
}

test "a long line of the key only widens its own column" {
  var ground = Ground { ..samples.sampler(381), grid: Spacing { across: 5.0, down: 0.5 } }
  ground.stitches[0].moves = List.filled(80, Move.cross) + [Move.pin]
  expect sections_of(ground, :a4).count(section => section.contains(">Key<")) == 2
}

test "the key has its own page only if the lace fills the last" {
  (pairs, repeats, pages) = each((12, 25, 1), (34, 8, 1), (34, 25, 2))
  ground = Ground { ..samples.torchon(), pairs, repeats }
  expect sections_of(ground, :a4).size == pages
  expect_printable(ground, :a4)
}

test "the key's pages count toward the most" {
  var tall = Ground { ..samples.read("{torchon_file}grid 50"), pairs: 2 }.made_to(49_500)
  tall.stitches[0].moves = List.filled(2000, Move.cross) + [Move.pin]
  expect sections_of(tall, :a4) fails TooManyPages {}
}

test "200 pages are the most" {
  tall = Ground { ..samples.read("{torchon_file}grid 50"), pairs: 2 }
  expect sections_of(tall.made_to(49_500), :a4).size == 200
  expect sections_of(tall.made_to(49_700), :a4) fails TooManyPages {}
}

// Each pin's place and number.
fn pins_in(svg: Str) -> List<Text> {
  marks_in(between(svg, "<g fill='#4a5563'>", "</g>"))
    .map(pin => "{coordinates(pin.at)} {pin.words}")
}

// Only in rows does the left edge reach pin 100, and a second column of pages would make 222.
test "longer numbers in rows don't take a pattern past the most pages" {
  (across, font_size) = each((14.15, 2.0), (14.2, 1.8), (14.23, 1.8), (14.29, 1.62))
  diagonal = Ground { ..samples.read("{torchon_file}grid {across},1500"), repeats: 9 }
  level = samples.in_rows(diagonal)
  parts = sections_of(level, :a4).map(section => read_part(section))
  expect sections_of(diagonal, :a4).size == 111 and parts.size == 111
  expect_joins(parts)
  expect Set.of(parts.flat_map(part => pins_in(part.svg)))
    == Set.of(pins_in(pattern.draw(level, Strip(level))))

  expect measure(parts[0].svg, "font-size") == font_size
  for line in parts.flat_map(part => numbered_in(part.svg)) {
    expect parts.any(part => part.holds(area_of(printed_number(line, font_size))))
  }
}

test "a pattern with too many pages in both orders is refused in rows" {
  level = Ground { ..samples.read("{torchon_file}grid 14.31,1500"), repeats: 9, order: :rows }
  expect sections_of(level, :a4) fails TooManyPages {}
}

test "a pattern with more pages than could be counted is refused" {
  ground = samples.sketch("1000000,1000000", [
    "a 0,0 -500000,500000 500000,500000",
    "b 500000,500000 0,1000000 1000000,1000000",
  ])
  vast = Ground { ..ground, grid: Spacing { across: 1e6, down: 1e6 } }
  expect sections_of(vast, :a4) fails TooManyPages {}
}

test "a name is whole on the page, and only smaller if it might not fit" {
  (name, font_size) = each(
    ("Torchon ground for the edge of my grandmother's tablecloth", 4.0),
    ("Torchon ground for the edge of my grandmother's best tablecloth, 1927", 3.421),
    ("W".repeat(37), 4.0),
    ("W".repeat(43), 3.479),
    ("e\u{301}".repeat(99), 0.69),
  )
  ground = Ground { ..samples.torchon(), name }
  title = between(sections_of(ground, :a4)[0], "<g", "</g>")
  expect words_in(title).replace("&#39;", "'") == name and measure(title, "font-size") == font_size
}

test "a ground's name can't add markup" {
  ground = Ground { ..samples.torchon(), name: "</title><script>&" }
  html = draw(ground, Strip(ground), :a4)
  expect html.contains("&lt;script&gt;&amp;") and not html.contains("<script")
}
