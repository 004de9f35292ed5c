// Reads the sheet and the pictures back from their text, with none of the code that wrote them.
import vectors { Vec2, vec2 }

type Spot = Vec2<F64>

// The sheet.

// A line of the working order. Its pairs are numbered from 1, as they're printed.
pub data Row { pairs: List<Int>, moves: Text }

pub data ThreadRow { ends_at: Int, color: Text }
pub data Sheet { summary: Text, rows: List<Row>, threads: List<ThreadRow> }

// The words of each line of a table, after the first, which has to count from 1.
fn cells(table: Str) -> List<List<Text>> {
  lines = table.lines()
  List.filled_by(lines.size - 1, i => {
    words = lines[i + 1].words().map(word => "{word}")
    expect words[0] == "{i + 1}"
    copy words[1..]
  })
}

pub fn read_sheet(text: Str) -> Sheet {
  [heading, pins, threads] = text.split_text("\n\n").list() else panic("a sheet has three parts")
  Sheet {
    summary: heading.lines()[1],
    rows: cells(pins)
      .map(row => Row { pairs: row[0].split('-').map(pair => whole(pair)), moves: row[1] }),
    threads: cells(threads).map(row => ThreadRow { ends_at: whole(row[0]), color: row[1] }),
  }
}

// Any SVG.

fn whole(word: Str) -> Int { word.to_int() else panic("{word} isn't a whole number") }
fn length(word: Str) -> F64 { word.to_float() else panic("{word} isn't a length") }

fn between(text: Str, start: Str, end: Str) -> Text {
  (_, some(rest)) = text.cut_text(start) else panic("there's no {start} in {text}")
  rest.cut_text(end).0
}

// The first value of an attribute in a piece of SVG.
pub fn attribute(svg: Str, name: Str) -> Text { between(svg, " {name}='", "'") }

pub fn measure(svg: Str, name: Str) -> F64 { length(attribute(svg, name)) }

pub fn point(word: Str) -> Spot {
  (x, some(y)) = word.cut(',') else panic("{word} isn't a point")
  vec2(length(x), length(y))
}

// The part of a picture that's shown.
pub data View { corner: Spot, size: Spot }

fn view_of(svg: Str) -> View {
  view = attribute(svg, "viewBox").words().map(word => length(word))
  View { corner: vec2(view[0], view[1]), size: vec2(view[2], view[3]) }
}

pub fn is_on_page(svg: Str, at: Spot) -> Bool {
  View { corner, size } = view_of(svg)
  corner.x < at.x < corner.x + size.x and corner.y < at.y < corner.y + size.y
}

// The lines of the group whose opening tag ends with this.
fn group(svg: Str, opening: Str) -> List<Text> {
  between(svg, "{opening}\n", "</g>").lines().map(line => "{line}")
}

// Dots and words.

// The paper that a dot or some words take up, as its middle and half of its size.
pub data Print { at: Spot, half: Spot }

pub data Dot { print: Print, fill: Text, outline: Text }

pub fn Dot.look(self) -> Text { "{@fill} in {@outline}" }

fn read_dot(line: Str) -> Dot? {
  if not line.starts_with("<circle") { return none }
  radius = measure(line, "r") + measure(line, "stroke-width") / 2.0
  Dot {
    print: Print { at: vec2(measure(line, "cx"), measure(line, "cy")), half: vec2(radius, radius) },
    fill: attribute(line, "fill"),
    outline: attribute(line, "stroke"),
  }
}

// `svg` is its whole line of the file, which includes any dot.
pub data Label { words: Text, at: Spot, font_size: F64, svg: Text }

fn read_label(line: Str, font_size: F64) -> Label {
  at = vec2(measure(line, "x"), measure(line, "y"))
  Label { words: between(line, "em'>", "</text>"), at, font_size, svg: line }
}

// Where the words are if they're centered, as the numbers are. In the usual sans-serif fonts, a
// digit is 0.56 of the font's size wide and 0.72 high. The tail of a J or a Q hangs up to 0.2
// lower.
pub fn Label.print(self) -> Print {
  tail = if @words.has('J') or @words.has('Q') { 0.2 } else { 0.0 }
  Print {
    at: @at + vec2(0.0, tail / 2.0 * @font_size),
    half: vec2(printed_width(@words), 0.72 + tail) * (@font_size / 2.0),
  }
}

// From A to Z, in hundredths of the font's size: the wider of Helvetica's and DejaVu Sans's.
const capital_widths: List<Int> = [
  68, 69, 72, 77, 67, 61, 78, 75, 29, 50, 67, 56, 86, 75, 79, 67, 79, 72, 67, 61, 73, 68, 99, 69,
  67, 69,
]

pub fn printed_width(words: Str) -> F64 {
  hundredths = words.bytes.sum(byte => match byte {
    'A'..='Z' => capital_widths[byte - 'A']
    ':' | ' ' => 34
    else => 56
  })

  F64(hundredths) / 100.0
}

// The pin pattern.

pub data Pin { dot: Dot, number: Label }

pub fn Pin.at(self) -> Spot { @dot.print.at }

// What follows the pin's number.
pub fn Pin.letters(self) -> Text {
  @number.words[@number.words.bytes.count(byte => byte.is_digit())..]
}

// A pair's way, and the arrowheads on it.
pub data PairLine { way: List<Spot>, arrows: List<List<Spot>> }

fn read_pair_line(line: Str) -> PairLine {
  runs = between(line, "d='M", "'").split('M').map(run => run.words().map(word => point(word)))
  PairLine { way: runs[0], arrows: runs[1..] }
}

// What pins.svg has of the lace, or a page has of its part. `style` is the numbers' opening tag.
pub data Lace { style: Text, lines: List<PairLine>, pairs: List<Label>, pins: List<Pin> }

fn read_lace(svg: Str) -> Lace {
  style = svg.lines().first_where(line => line.contains("text-anchor")) else panic("no numbers")
  font_size = measure(style, "font-size")
  Lace {
    style,
    lines: group(svg, "stroke-linejoin='round'>").map(line => read_pair_line(line)),
    pairs: group(svg, "<g fill='#1565c0' font-weight='bold'>")
      .map(line => read_label(line, font_size)),
    pins: group(svg, "<g fill='#4a5563'>").map(line => Pin {
      dot: read_dot(line) else panic("{line} has no dot"),
      number: read_label(line, font_size),
    }),
  }
}

const note_size = 2.5

// What the key says of a kind of stitch.
pub data Meaning { dot: Dot, label: Label }

// `shape` is its path, from where it starts.
pub data Ruler { start: Spot, shape: Text, words: Text }

fn read_ruler(svg: Str) -> Ruler {
  [line] = svg.lines().filter(line => line.ends_with(" mm</text>")) else panic("there's one ruler")
  (start, some(shape)) = between(line, " d='M", "'").cut('m') else panic("{line} isn't a ruler")
  Ruler { start: point(start), shape: "m{shape}", words: read_label(line, note_size).words }
}

// `notes` has the lines of the file for the summary, the key and the ruler.
pub data Pattern { lace: Lace, key: List<Meaning>, ruler: Ruler, notes: List<Text>, svg: Text }

pub fn read_pattern(svg: Str) -> Pattern {
  notes = group(svg, "<g font-size='2.5'>")
  key = notes.filter_map(line => Meaning {
    dot: try read_dot(line),
    label: read_label(line, note_size),
  })

  Pattern { lace: read_lace(svg), key, ruler: read_ruler(svg), notes, svg }
}

// The pages.

// A line that continues the one above has no dot.
pub data KeyLine { dot: Dot?, label: Label }

// A page's part of the pattern. `view` is in the pattern's coordinates, and the rest in the page's.
pub data Window {
  row: Int,
  column: Int,
  corner: Spot,
  size: Spot,
  view: View,
  marks: List<Spot>,
  lace: Lace,
}

fn read_window(section: Str) -> Window {
  svg = " x=" + between(section, "<svg x=", "</svg>")
  Window {
    row: whole(between(section, ">Row ", ",")),
    column: whole(between(section, ", column ", "<")),
    corner: vec2(measure(svg, "x"), measure(svg, "y")),
    size: vec2(measure(svg, "width"), measure(svg, "height")),
    view: view_of(svg),
    marks: section.lines()
      .filter(line => line.contains("class='join'"))
      .map(line => point(between(line, " d='M", "m"))),
    lace: read_lace(svg),
  }
}

// One of the key's own pages has no window.
pub data Page { title: Label, ruler: Ruler, window: Window?, key: List<KeyLine>, svg: Text }

fn read_page(section: Str) -> Page {
  title = between(section, "<g", "</g>")
  key_opening = "<g class='key' font-size='2.5'>"
  key = if section.contains(key_opening) { group(section, key_opening) } else { [] }
  Page {
    title: read_label(title, measure(title, "font-size")),
    ruler: read_ruler(section),
    window: if section.contains(">Key<") { none } else { read_window(section) },
    key: key.map(line => KeyLine { dot: read_dot(line), label: read_label(line, note_size) }),
    svg: section,
  }
}

pub fn read_pages(html: Str) -> List<Page> {
  html.split_text("<section>").list()[1..].map(section => read_page(section))
}

// The preview. looking.tests follows its threads by eye.

// The line of the file for each whole thread.
pub fn whole_threads(svg: Str) -> List<Str> {
  svg.lines().filter(line => line.starts_with("<g><title>Thread"))
}

// The line for each thread's parts that are painted again, since they lie on top.
pub fn bridges(svg: Str) -> List<Str> { svg.lines().filter(line => line.starts_with("<path")) }

// Each path's tag, in the order that they're painted.
pub fn paths(svg: Str) -> List<Str> { svg.split('<').filter(tag => tag.starts_with("path")) }
