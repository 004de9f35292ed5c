// The lace as it's pricked: the pairs' lines and numbers, and the pins in working order. pins.svg
// shows all of it, and each printed page shows a part.
import markup
import vectors { vec2 }
import ./drawing { Area, Spot, coordinates, label, number }
import ./ground { Ground }
import ./key { Dot, Key }
import ./numbering { Numbering }
import ./strip { Strip }

// Room for a dot's outline, or for a bold or a tall font, as a share of the font's size.
const leeway = 0.25

// The same for the width of a pair's line, with its arrowheads.
const line_reach = 0.5

pub type Pricking {
  lanes: List<List<Spot>>,
  pairs: List<Number>,
  pins: List<Pin>,
  pub readonly font_size: F64,
  pub readonly key: Key,
}

data Pin { at: Spot, dot: Dot, number: Number }
data Number { middle: Spot, words: Text }

pub fn Pricking.new(ground: Ground, strip: Strip, largest_font: F64 = 2.0) -> Pricking {
  lanes = strip.lanes.map(lane => drawing.lane_spots(ground, strip, lane))
  its_key = Key(strip)
  kinds = List.filled_by(strip.order.size, done => its_key.kind_of(strip, strip.worked_step(done)))
  labels = List.filled_by(kinds.size, done => "{done + 1}{kinds[done].letter else ""}")
  numbers = Numbering(ground, strip, lanes, labels, largest_font)
  pairs =
    List.filled_by(lanes.size, pair => Number { middle: numbers.pairs[pair], words: "{pair + 1}" })
  pins = List.filled_by(kinds.size, done => Pin {
    at: drawing.pin_spot(ground, strip, done),
    dot: kinds[done].dot,
    number: Number { middle: numbers.pins[done], words: labels[done] },
  })

  Pricking { lanes, pairs, pins, font_size: numbers.font_size, key: its_key }
}

// Draws all that reaches into the window, without cutting it off there.
pub fn Pricking.draw(self, window: Area) -> Html {
  lines = @lanes
    .flat_map(lane => stretches_in(lane, window.grown(line_reach * @font_size)))
    .map(spots => pair_line(spots, 0.4 * @font_size))
  var pairs = List<Html>(), pins = List<Html>()
  for pair in @pairs {
    if @pair_area(pair).touches(window) { pairs.push(pair.draw()) }
  }

  for pin in @pins {
    if not @pin_area(pin).touches(window) { continue }
    pins.push("{pin.dot.draw(pin.at, numbering.dot_radius * @font_size)}{pin.number.draw()}")
  }

  """
    <g fill='none' stroke='#a9b4c2' stroke-width='{number(0.1 * @font_size)}' stroke-linejoin='round'>
    {lines}</g>
    <g font-size='{number(@font_size)}' text-anchor='middle'>
    <g fill='#1565c0' font-weight='bold'>
    {pairs}</g>
    <g fill='#4a5563'>
    {pins}</g>
    </g>

    """
}

// Holds all that's drawn.
pub fn Pricking.area(self) -> Area {
  var area = Area.at(@pins[0].at)
  for whole in @wholes() { area = area.joined(whole) }
  for lane in @lanes {
    for end in [lane[0], lane[lane.size - 1]] {
      area = area.joined(Area.at(end).grown(line_reach * @font_size))
    }
  }

  area
}

// Grows a page until every pin's number is on it.
pub fn Pricking.with_room_for_numbers(self, take page: Area) -> Area {
  for pin in @pins { page = page.joined(pin.number.area(@font_size)) }

  page
}

// The greatest width and height of a pair's number, or of a pin together with its own.
pub fn Pricking.largest_whole(self) -> Spot {
  var largest = vec2(0.0, 0.0)
  for whole in @wholes() { largest = largest.max(whole.size()) }

  largest
}

fn Pricking.wholes(self) -> List<Area> {
  @pairs.map(pair => @pair_area(pair)) + @pins.map(pin => @pin_area(pin))
}

fn Pricking.pair_area(self, pair: Number) -> Area {
  pair.area(@font_size).grown(leeway * @font_size)
}

fn Pricking.pin_area(self, pin: Pin) -> Area {
  dot = Area.at(pin.at).grown(numbering.dot_radius * @font_size)
  dot.joined(pin.number.area(@font_size)).grown(leeway * @font_size)
}

fn Number.area(self, font_size: F64) -> Area {
  half = numbering.half_size(@words, font_size)
  Area { low: @middle - half, high: @middle + half }
}

fn Number.draw(self) -> Html { label(@middle, @words) }

// The parts of a lane that may pass through the window. Each is made of whole steps.
fn stretches_in(lane: [Spot], window: Area) -> List<List<Spot>> {
  var stretches = List<List<Spot>>(), start = 0
  for end in 1..=lane.size {
    if end < lane.size and Area.at(lane[end - 1]).joined(Area.at(lane[end])).touches(window) {
      continue
    }

    if end - start >= 2 { stretches.push(lane[start..end]) }
    start = end
  }

  stretches
}

// A lane, with an arrowhead on each step that doesn't go down the pillow.
fn pair_line(spots: [Spot], arrow_size: F64) -> Html {
  var path = "M{spots.map(point => coordinates(point)).join(" ")}"
  for i in 1..spots.size {
    if spots[i].y > spots[i - 1].y { continue }
    along = (spots[i] - spots[i - 1]).normalize_or_zero() * arrow_size
    tip = spots[i].mix(spots[i - 1], 0.5) + along * 0.5
    wing = along.perpendicular() * 0.6
    path.add(
      "M{coordinates(tip - along + wing)} {coordinates(tip)} {coordinates(tip - along - wing)}"
    )
  }

  "<path d='{path}'/>\n"
}
