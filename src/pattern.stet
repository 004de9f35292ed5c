// The pin pattern: a life-size sheet to prick, with the pins numbered in working order.
import markup
import vectors { vec2 }
import ./drawing { Area, Spot, coordinates, label, number }
import ./ground { Ground }
import ./moves
import ./numbering { Numbering }
import ./sheet
import ./strip { Step, Strip }

const margin = 9.0
pub const title_size = 4.0
pub const note_size = 2.5
const line_height = 4.5
const column_gap = 4.0
const inks: List<Text> = ["#1d2430", "#c62828", "#1565c0", "#2e7d32", "#8e24aa", "#e66a00"]

// Room for a dot's outline, or for a bold or a tall font, as a share of the font's size.
const leeway = 0.25

// The same for the width of a pair's line, with its arrowheads.
const line_reach = 0.5

// C, L, P, R and T are moves, and I and O look like digits.
const alphabet: Str = "ABDEFGHJKMNQSUVWXYZ"

pub fn draw(ground: Ground, strip: Strip) -> Text {
  area = Area.around(ground, strip)
  pricking = Pricking(ground, strip)
  key_lines = pricking.key.lines()

  summary = sheet.summary(ground, strip)
  title_at = area.low - vec2(0.0, 14.0)
  key_at = vec2(area.low.x, area.high.y + 8.0)
  ruler_at = key_at + vec2(0.0, line_height * F64(key_lines.size) + 1.0)
  heading_width =
    max(drawing.title_width(ground.name, title_size), 4.0 + drawing.text_width(summary, note_size))
  width = max(heading_width, widest(key_lines))
  right = max(area.high.x, area.low.x + width)
  var page = Area { low: title_at, high: vec2(right, ruler_at.y) }.grown(margin)

  // A number with letters can be wider than the margin.
  for pin in pricking.pins { page = page.joined(pin.number.area(pricking.font_size)) }

  body: Html = """
    <g font-size='{number(title_size)}' font-weight='bold'>{label(title_at, ground.name)}</g>
    <g font-size='{number(note_size)}'>
    {label(title_at + vec2(0.0, 5.5), summary)}{key_column(key_lines, key_at)}{ruler(ruler_at)}</g>
    {pricking.draw(page)}
    """
  drawing.document("{ground.name}: pin pattern", page, 1.0, "#ffffff", body)
}

// The pattern without its title: the pairs' lines and numbers, and the pins in working order.
pub type Pricking {
  lanes: List<List<Spot>>,
  pairs: List<Number>,
  pins: List<Pin>,
  pub readonly font_size: F64,
  pub readonly key: Key,
}

data Pin { at: Spot, dot: Dot, number: Number }
data Number { middle: Spot, words: Text }

pub fn Pricking.new(ground: Ground, strip: Strip, largest_font: F64 = 2.0) -> Pricking {
  lanes = strip.lanes.map(lane => drawing.lane_spots(ground, strip, lane))
  key = Key(strip)
  kinds = strip.order.map(step => key.captions[caption(strip, strip.steps[step])])
  labels = List.filled_by(kinds.size, done => "{done + 1}{kinds[done].letter else ""}")
  numbers = Numbering(ground, strip, lanes, labels, largest_font)
  pairs =
    List.filled_by(lanes.size, pair => Number { middle: numbers.pairs[pair], words: "{pair + 1}" })
  pins = List.filled_by(kinds.size, done => Pin {
    at: drawing.pin_spot(ground, strip, done),
    dot: kinds[done].dot,
    number: Number { middle: numbers.pins[done], words: labels[done] },
  })

  Pricking { lanes, pairs, pins, font_size: numbers.font_size, key }
}

// Draws all that reaches into the window, without cutting it off there.
pub fn Pricking.draw(self, window: Area) -> Html {
  lines = @lanes
    .flat_map(lane => stretches_in(lane, window.grown(line_reach * @font_size)))
    .map(spots => pair_line(spots, 0.4 * @font_size))
  var pairs = List<Html>(), pins = List<Html>()
  for pair in @pairs {
    if @pair_area(pair).touches(window) { pairs.push(pair.draw()) }
  }

  for pin in @pins {
    if not @pin_area(pin).touches(window) { continue }
    pins.push("{pin.dot.draw(pin.at, numbering.dot_radius * @font_size)}{pin.number.draw()}")
  }

  """
    <g fill='none' stroke='#a9b4c2' stroke-width='{number(0.1 * @font_size)}' stroke-linejoin='round'>
    {lines}</g>
    <g font-size='{number(@font_size)}' text-anchor='middle'>
    <g fill='#1565c0' font-weight='bold'>
    {pairs}</g>
    <g fill='#4a5563'>
    {pins}</g>
    </g>

    """
}

// Holds all that's drawn.
pub fn Pricking.area(self) -> Area {
  var area = Area.at(@pins[0].at)
  for whole in @wholes() { area = area.joined(whole) }
  for lane in @lanes {
    for end in [lane[0], lane[lane.size - 1]] {
      area = area.joined(Area.at(end).grown(line_reach * @font_size))
    }
  }

  area
}

// The greatest width and height of a pair's number, or of a pin together with its own.
pub fn Pricking.largest_whole(self) -> Spot {
  var largest = vec2(0.0, 0.0)
  for whole in @wholes() { largest = largest.max(whole.size()) }

  largest
}

fn Pricking.wholes(self) -> List<Area> {
  @pairs.map(pair => @pair_area(pair)) + @pins.map(pin => @pin_area(pin))
}

fn Pricking.pair_area(self, pair: Number) -> Area {
  pair.area(@font_size).grown(leeway * @font_size)
}

fn Pricking.pin_area(self, pin: Pin) -> Area {
  dot = Area.at(pin.at).grown(numbering.dot_radius * @font_size)
  dot.joined(pin.number.area(@font_size)).grown(leeway * @font_size)
}

fn Number.area(self, font_size: F64) -> Area {
  half = numbering.half_size(@words, font_size)
  Area { low: @middle - half, high: @middle + half }
}

fn Number.draw(self) -> Html { label(@middle, @words) }

// The parts of a lane that may pass through the window. Each is made of whole steps.
fn stretches_in(lane: [Spot], window: Area) -> List<List<Spot>> {
  var stretches = List<List<Spot>>(), start = 0
  for end in 1..=lane.size {
    if end < lane.size and Area.at(lane[end - 1]).joined(Area.at(lane[end])).touches(window) {
      continue
    }

    if end - start >= 2 { stretches.push(lane[start..end]) }
    start = end
  }

  stretches
}

// Pins that are worked alike look alike. This holds what's said of each kind, and its look.
pub type Key { captions: Map<Text, Kind> }

data Kind { dot: Dot, letter: Text? = none }
data Dot { ink: Text, is_hollow: Bool }

// After the chosen inks, each hue is about a golden angle on from the last.
fn ink(kind: Size) -> Text {
  if kind < inks.size { inks[kind] } else { "hsl({kind * 137 % 360},65%,50%)" }
}

// After Z come AA, AB and so on, and after ZZ comes AAA.
fn letter_of(kind: Size) -> Text {
  last = Char(alphabet[kind % alphabet.size])
  if kind < alphabet.size { "{last}" } else { "{letter_of(kind / alphabet.size - 1)}{last}" }
}

fn caption(strip: Strip, step: Step) -> Text {
  letters = moves.spell(strip.moves(step))
  if step.work == :turn { "{letters} (turn)" } else { letters }
}

fn Key.new(strip: Strip) -> Key {
  var captions = Map<Text, Kind>()
  for step in strip.steps.filter(step => step.work != :turn) {
    words = caption(strip, step)
    if not captions.has(words) {
      captions[words] = Kind { dot: Dot { ink: ink(captions.size), is_hollow: false } }
    }
  }

  // Only the chosen inks are sure to look different.
  if captions.size > inks.size {
    for index, words in captions.keys() { captions[words].letter = letter_of(index) }
  }

  if strip.steps.first_where(step => step.work == :turn) is some(turn) {
    captions[caption(strip, turn)] = Kind { dot: Dot { ink: ink(0), is_hollow: true } }
  }

  Key { captions }
}

fn Kind.key_line(self, words: Str) -> Text {
  if @letter is some(letter) { "{letter}: {words}" } else { words }
}

// A line that continues the one above has no dot, but its width starts with the room for one.
data KeyLine { dot: Dot?, words: Text = "", width: F64 = 4.0 }

// A kind takes as many lines as it needs to stay within the width.
fn Key.lines(self, width: F64 = F64.infinity()) -> List<KeyLine> {
  var lines = List<KeyLine>()
  for words, kind in @captions {
    var line = KeyLine { dot: kind.dot }
    for letter in kind.key_line(words).chars {
      letter_width = drawing.text_width("{letter}", note_size)
      if line.width + letter_width > width { lines.push(replace(edit line, KeyLine { dot: none })) }

      line.words.push_char(letter)
      line.width += letter_width
    }

    lines.push(line)
  }

  lines
}

fn widest(lines: [KeyLine]) -> F64 {
  var width = 0.0
  for line in lines { width = max(width, line.width) }

  width
}

// Whether the whole key can go in this room, with no short line broken.
pub fn Key.fits(self, room: Area) -> Bool {
  room.size().y >= line_height
    and room.size().x >= min(widest(@lines()), 40.0)
    and @fill(room).size == 1
}

// Sets the key in columns, and returns a drawing for each time that it has to fill the room.
pub fn Key.fill(self, room: Area) -> List<Html> {
  lines = @lines(room.size().x)
  var roomfuls = List<List<Html>>(), left = 0.0
  for column in lines.chunks(drawing.band_of(room.size().y, line_height)) {
    if roomfuls.is_empty() or left + widest(column) > room.size().x {
      roomfuls.push([])
      left = 0.0
    }

    corner = room.low + vec2(left + 0.5, line_height / 2.0)
    roomfuls[roomfuls.size - 1] += key_column(column, corner)
    left += widest(column) + column_gap
  }

  roomfuls.map(rows => {
    group: Html = "<g class='key' font-size='{number(note_size)}'>\n{rows}</g>\n"
    group
  })
}

fn key_column(lines: [KeyLine], corner: Spot) -> List<Html> {
  var rows = List<Html>()
  for line in lines {
    at = corner + vec2(0.5, line_height * F64(rows.size))
    sample: Html = if line.dot is some(dot) { dot.draw(at, 0.5) } else { "" }
    rows.push("{sample}{label(at + vec2(2.5, 0.0), line.words)}")
  }

  rows
}

fn Dot.draw(self, at: Spot, radius: F64) -> Html {
  fill = if @is_hollow { "#ffffff" } else { @ink }
  "<circle cx='{number(at.x)}' cy='{number(at.y)}' r='{number(radius)}' fill='{fill}' stroke='{@ink}' stroke-width='{number(0.4 * radius)}'/>"
}

// For checking that the printer hasn't scaled the sheet.
pub fn ruler(at: Spot) -> Html {
  words = label(at + vec2(22.0, 0.0), "20 mm")
  "<path d='M{coordinates(at)}m0,-1v2m0,-1h20m0,-1v2' fill='none' stroke='#000' stroke-width='0.2'/>{words}"
}

// A lane, with an arrowhead on each step that doesn't go down the pillow.
fn pair_line(spots: [Spot], arrow_size: F64) -> Html {
  var path = "M{spots.map(point => coordinates(point)).join(" ")}"
  for i in 1..spots.size {
    if spots[i].y > spots[i - 1].y { continue }
    along = (spots[i] - spots[i - 1]).normalize_or_zero() * arrow_size
    tip = spots[i].mix(spots[i - 1], 0.5) + along * 0.5
    wing = along.perpendicular() * 0.6
    path.add(
      "M{coordinates(tip - along + wing)} {coordinates(tip)} {coordinates(tip - along - wing)}"
    )
  }

  "<path d='{path}'/>\n"
}
