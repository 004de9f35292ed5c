// The pin pattern: a life-size sheet to prick, with the pins numbered in working order.
import markup
import vectors { vec2 }
import ./drawing { Area, Spot, coordinates, label, number }
import ./ground { Ground }
import ./moves
import ./sheet
import ./strip { Step, Strip }

const margin = 9.0
const title_size = 4.0
const note_size = 2.5
const line_height = 4.5
const inks: List<Text> = ["#1d2430", "#c62828", "#1565c0", "#2e7d32", "#8e24aa", "#e66a00"]

pub fn draw(ground: Ground, strip: Strip) -> Text {
  area = Area.around(ground, strip)
  most_digits = "{strip.steps.size}".size
  font_size = min(2.0, 0.9 * drawing.shortest_step(ground) / F64(max(most_digits, 3)))
  lanes = strip.lanes.map(lane => drawing.lane_spots(ground, strip, lane))
  key = Key(strip)

  summary = sheet.summary(ground, strip)
  title_at = area.low - vec2(0.0, 14.0)
  key_at = vec2(area.low.x, area.high.y + 8.0)
  ruler_at = key_at + vec2(0.0, line_height * F64(key.captions.size) + 1.0)
  var width = max(drawing.text_width(ground.name, title_size), 40.0)
  for line in key.captions.keys() + [summary] {
    width = max(width, 4.0 + drawing.text_width(line, note_size))
  }

  page = Area { low: title_at, high: vec2(max(area.high.x, area.low.x + width), ruler_at.y) }

  body: Html = """
    <g font-size='{number(title_size)}' font-weight='bold'>{label(title_at, ground.name)}</g>
    <g font-size='{number(note_size)}'>
    {label(title_at + vec2(0.0, 5.5), summary)}{key.draw(key_at)}{ruler(ruler_at)}</g>
    <g fill='none' stroke='#a9b4c2' stroke-width='{number(0.1 * font_size)}' stroke-linejoin='round'>
    {lanes.map(lane => pair_line(lane, 0.4 * font_size))}</g>
    <g font-size='{number(font_size)}' text-anchor='middle'>
    <g fill='#1565c0' font-weight='bold'>
    {pair_numbers(lanes, font_size)}</g>
    <g fill='#4a5563'>
    {pins(ground, strip, lanes, key, font_size)}</g>
    </g>

    """
  drawing.document("{ground.name}: pin pattern", page.grown(margin), 1.0, "#ffffff", body)
}

// Pins that are worked alike look alike. This holds what's said of each kind, and its look.
type Key { captions: Map<Text, Dot> }

data Dot { ink: Text, is_hollow: Bool }

// After the chosen inks, each hue is about a golden angle on from the last.
fn ink(kind: Size) -> Text {
  if kind < inks.size { inks[kind] } else { "hsl({kind * 137 % 360},65%,50%)" }
}

fn caption(strip: Strip, step: Step) -> Text {
  letters = moves.spell(strip.moves(step))
  if step.work == :turn { "{letters} (turn)" } else { letters }
}

fn Key.new(strip: Strip) -> Key {
  var captions = Map<Text, Dot>()
  for step in strip.steps.filter(step => step.work != :turn) {
    words = caption(strip, step)
    if not captions.has(words) {
      captions[words] = Dot { ink: ink(captions.size), is_hollow: false }
    }
  }

  if strip.steps.first_where(step => step.work == :turn) is some(turn) {
    captions[caption(strip, turn)] = Dot { ink: ink(0), is_hollow: true }
  }

  Key { captions }
}

fn Key.draw(self, corner: Spot) -> List<Html> {
  var rows = List<Html>()
  for words, dot in @captions {
    at = corner + vec2(0.5, line_height * F64(rows.size))
    rows.push("{dot.draw(at, 0.5)}{label(at + vec2(2.5, 0.0), words)}")
  }

  rows
}

fn Dot.draw(self, at: Spot, radius: F64) -> Html {
  fill = if @is_hollow { "#ffffff" } else { @ink }
  "<circle cx='{number(at.x)}' cy='{number(at.y)}' r='{number(radius)}' fill='{fill}' stroke='{@ink}' stroke-width='{number(0.4 * radius)}'/>"
}

// For checking that the printer hasn't scaled the sheet.
fn ruler(at: Spot) -> Html {
  words = label(at + vec2(22.0, 0.0), "20 mm")
  "<path d='M{coordinates(at)}m0,-1v2m0,-1h20m0,-1v2' fill='none' stroke='#000' stroke-width='0.2'/>{words}"
}

// A lane, with an arrowhead on each step that doesn't go down the pillow.
fn pair_line(spots: [Spot], arrow_size: F64) -> Html {
  var path = "M{spots.map(point => coordinates(point)).join(" ")}"
  for i in 1..spots.size {
    if spots[i].y > spots[i - 1].y { continue }
    along = (spots[i] - spots[i - 1]).normalize_or_zero() * arrow_size
    tip = spots[i].mix(spots[i - 1], 0.5) + along * 0.5
    wing = along.perpendicular() * 0.6
    path.add(
      "M{coordinates(tip - along + wing)} {coordinates(tip)} {coordinates(tip - along - wing)}"
    )
  }

  "<path d='{path}'/>\n"
}

fn pair_numbers(lanes: [List<Spot>], font_size: F64) -> List<Html> {
  List.filled_by(
    lanes.size,
    pair => label(lanes[pair][0] - vec2(0.0, 0.8 * font_size), "{pair + 1}"),
  )
}

fn pins(ground: Ground, strip: Strip, lanes: [List<Spot>], key: Key, font_size: F64) -> List<Html> {
  var lines_from = List.filled(strip.steps.size, List<Spot>())
  for pair, lane in strip.lanes {
    for i, step in lane.steps {
      for neighbor in [i, i + 2] {
        lines_from[step].push((lanes[pair][neighbor] - lanes[pair][i + 1]).normalize_or_zero())
      }
    }
  }

  List.filled_by(strip.order.size, done => {
    index = strip.order[done]
    at = drawing.spot(ground, strip.steps[index].place)
    dot = key.captions[caption(strip, strip.steps[index])].draw(at, 0.24 * font_size)
    digits = "{done + 1}"
    reach = vec2(0.55 * font_size + drawing.text_width(digits, font_size) / 2.0, 1.15 * font_size)
    pin: Html = "{dot}{label(at + clearest_direction(lines_from[index]).times(reach), digits)}"
    pin
  })
}

// Where a pin's number is clearest of its lines. A right angle is clear enough, and the earlier of
// two choices wins a tie.
fn clearest_direction(lines: [Spot]) -> Spot {
  choices = [
    (1.0, 0.0),
    (-1.0, 0.0),
    (0.0, -1.0),
    (0.0, 1.0),
    (0.9, -0.9),
    (-0.9, -0.9),
    (0.9, 0.9),
    (-0.9, 0.9),
  ]
  var best = vec2(1.0, 0.0), least_crowding = F64.infinity()
  for (x, y) in choices {
    var crowding = 0.0
    for line in lines {
      crowding = max(crowding, line.dot(vec2(x, y).normalize_or_zero()))
    }

    if crowding < least_crowding - 0.01 {
      best = vec2(x, y)
      least_crowding = crowding
    }
  }

  best
}
