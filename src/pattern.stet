// The pin pattern: a life-size sheet to prick, with the pins numbered in working order.
import markup
import vectors { vec2 }
import ./drawing { Area, Spot, coordinates, label, number }
import ./ground { Ground }
import ./moves
import ./numbering { Numbering }
import ./sheet
import ./strip { Step, Strip }

const margin = 9.0
const title_size = 4.0
const note_size = 2.5
const line_height = 4.5
const inks: List<Text> = ["#1d2430", "#c62828", "#1565c0", "#2e7d32", "#8e24aa", "#e66a00"]

// C, L, P, R and T are moves, and I and O look like digits.
const alphabet: Str = "ABDEFGHJKMNQSUVWXYZ"

pub fn draw(ground: Ground, strip: Strip) -> Text {
  area = Area.around(ground, strip)
  lanes = strip.lanes.map(lane => drawing.lane_spots(ground, strip, lane))
  key = Key(strip)
  kinds = strip.order.map(step => key.captions[caption(strip, strip.steps[step])])
  labels = List.filled_by(kinds.size, done => "{done + 1}{kinds[done].letter else ""}")
  numbers = Numbering(ground, strip, lanes, labels)
  font_size = numbers.font_size

  summary = sheet.summary(ground, strip)
  title_at = area.low - vec2(0.0, 14.0)
  key_at = vec2(area.low.x, area.high.y + 8.0)
  ruler_at = key_at + vec2(0.0, line_height * F64(key.captions.size) + 1.0)
  var width = max(drawing.text_width(ground.name, title_size), 40.0)
  for line_width in key.line_widths() + [drawing.text_width(summary, note_size)] {
    width = max(width, 4.0 + line_width)
  }

  right = max(area.high.x, area.low.x + width)
  var page = Area { low: title_at, high: vec2(right, ruler_at.y) }.grown(margin)

  // A number with letters can be wider than the margin.
  for done, at in numbers.pins {
    half = numbering.half_size(labels[done], font_size)
    page = page.joined(Area { low: at - half, high: at + half })
  }

  body: Html = """
    <g font-size='{number(title_size)}' font-weight='bold'>{label(title_at, ground.name)}</g>
    <g font-size='{number(note_size)}'>
    {label(title_at + vec2(0.0, 5.5), summary)}{key.draw(key_at)}{ruler(ruler_at)}</g>
    <g fill='none' stroke='#a9b4c2' stroke-width='{number(0.1 * font_size)}' stroke-linejoin='round'>
    {lanes.map(lane => pair_line(lane, 0.4 * font_size))}</g>
    <g font-size='{number(font_size)}' text-anchor='middle'>
    <g fill='#1565c0' font-weight='bold'>
    {pair_numbers(numbers)}</g>
    <g fill='#4a5563'>
    {pins(ground, strip, kinds, labels, numbers)}</g>
    </g>

    """
  drawing.document("{ground.name}: pin pattern", page, 1.0, "#ffffff", body)
}

// Pins that are worked alike look alike. This holds what's said of each kind, and its look.
type Key { captions: Map<Text, Kind> }

data Kind { dot: Dot, letter: Text? = none }
data Dot { ink: Text, is_hollow: Bool }

// After the chosen inks, each hue is about a golden angle on from the last.
fn ink(kind: Size) -> Text {
  if kind < inks.size { inks[kind] } else { "hsl({kind * 137 % 360},65%,50%)" }
}

// After Z come AA, AB and so on, and after ZZ comes AAA.
fn letter_of(kind: Size) -> Text {
  last = Char(alphabet[kind % alphabet.size])
  if kind < alphabet.size { "{last}" } else { "{letter_of(kind / alphabet.size - 1)}{last}" }
}

fn caption(strip: Strip, step: Step) -> Text {
  letters = moves.spell(strip.moves(step))
  if step.work == :turn { "{letters} (turn)" } else { letters }
}

fn Key.new(strip: Strip) -> Key {
  var captions = Map<Text, Kind>()
  for step in strip.steps.filter(step => step.work != :turn) {
    words = caption(strip, step)
    if not captions.has(words) {
      captions[words] = Kind { dot: Dot { ink: ink(captions.size), is_hollow: false } }
    }
  }

  // Only the chosen inks are sure to look different.
  if captions.size > inks.size {
    for index, words in captions.keys() { captions[words].letter = letter_of(index) }
  }

  if strip.steps.first_where(step => step.work == :turn) is some(turn) {
    captions[caption(strip, turn)] = Kind { dot: Dot { ink: ink(0), is_hollow: true } }
  }

  Key { captions }
}

fn Kind.key_line(self, words: Str) -> Text {
  if @letter is some(letter) { "{letter}: {words}" } else { words }
}

fn Key.line_widths(self) -> List<F64> {
  @captions.map((words, kind) => if kind.letter is none {
    drawing.text_width(words, note_size)
  } else {
    drawing.capitals_width(kind.key_line(words), note_size)
  })
}

fn Key.draw(self, corner: Spot) -> List<Html> {
  var rows = List<Html>()
  for words, kind in @captions {
    at = corner + vec2(0.5, line_height * F64(rows.size))
    rows.push("{kind.dot.draw(at, 0.5)}{label(at + vec2(2.5, 0.0), kind.key_line(words))}")
  }

  rows
}

fn Dot.draw(self, at: Spot, radius: F64) -> Html {
  fill = if @is_hollow { "#ffffff" } else { @ink }
  "<circle cx='{number(at.x)}' cy='{number(at.y)}' r='{number(radius)}' fill='{fill}' stroke='{@ink}' stroke-width='{number(0.4 * radius)}'/>"
}

// For checking that the printer hasn't scaled the sheet.
fn ruler(at: Spot) -> Html {
  words = label(at + vec2(22.0, 0.0), "20 mm")
  "<path d='M{coordinates(at)}m0,-1v2m0,-1h20m0,-1v2' fill='none' stroke='#000' stroke-width='0.2'/>{words}"
}

// A lane, with an arrowhead on each step that doesn't go down the pillow.
fn pair_line(spots: [Spot], arrow_size: F64) -> Html {
  var path = "M{spots.map(point => coordinates(point)).join(" ")}"
  for i in 1..spots.size {
    if spots[i].y > spots[i - 1].y { continue }
    along = (spots[i] - spots[i - 1]).normalize_or_zero() * arrow_size
    tip = spots[i].mix(spots[i - 1], 0.5) + along * 0.5
    wing = along.perpendicular() * 0.6
    path.add(
      "M{coordinates(tip - along + wing)} {coordinates(tip)} {coordinates(tip - along - wing)}"
    )
  }

  "<path d='{path}'/>\n"
}

fn pair_numbers(numbers: Numbering) -> List<Html> {
  List.filled_by(numbers.pairs.size, pair => label(numbers.pairs[pair], "{pair + 1}"))
}

fn pins(
  ground: Ground,
  strip: Strip,
  kinds: [Kind],
  labels: [Text],
  numbers: Numbering,
) -> List<Html> {
  List.filled_by(strip.order.size, done => {
    step = strip.steps[strip.order[done]]
    at = drawing.spot(ground, step.place)
    dot = kinds[done].dot.draw(at, numbering.dot_radius * numbers.font_size)
    pin: Html = "{dot}{label(numbers.pins[done], labels[done])}"
    pin
  })
}
