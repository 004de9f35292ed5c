// Finds room for the pattern's numbers. Each is nearest to the pin or the pair that it names, and
// no number or dot touches another. A pin's letter counts as part of its number.
import vectors { vec2 }
import ./drawing { Area, Spot, band_of }
import ./ground { Ground }
import ./strip { Strip }

// A dot's radius, as a share of the font's size. Its outline makes it a fifth larger.
pub const dot_radius = 0.24

// Any other pin is at least this many times as far from a number as its own is.
const least_lead = 1.2

// Where the middle of each number goes. The pairs are from the left, and the pins in working order.
pub data Numbering { font_size: F64, pairs: List<Spot>, pins: List<Spot> }

// A number, what it names, and the directions in which it may stand, the best first.
data Subject { label: Text, at: Spot, directions: List<Spot> }

// `lanes` has the spots of each lane, and `labels` what's written at each pin, in working order. No
// two pins share a place, and nor do two pairs' starts, so small enough numbers always fit.
pub fn Numbering.new(
  ground: Ground,
  strip: Strip,
  lanes: [List<Spot>],
  labels: [Text],
  largest_font: F64,
) -> Numbering {
  pairs = List.filled_by(lanes.size, pair => Subject {
    label: "{pair + 1}",
    at: lanes[pair][0],
    directions: [vec2(0.0, -0.7)],
  })

  lines = lines_from_pins(strip, lanes)
  pins = List.filled_by(strip.order.size, done => Subject {
    label: labels[done],
    at: drawing.pin_spot(ground, strip, done),
    directions: clearest_directions(lines[strip.order[done]]),
  })

  var longest = 3
  for label in labels { longest = max(longest, label.size) }

  var font_size = min(largest_font, 0.9 * drawing.shortest_step(ground) / F64(longest))
  loop {
    if fit(pairs, pins, font_size) is some(numbering) { return numbering }
    font_size = smaller_font(font_size)
    if font_size < 0.001 { panic("two numbers name the same place") }
  }
}

// The next size to try, when the numbers don't fit.
pub fn smaller_font(font_size: F64) -> F64 { font_size * 0.9 }

// Half of the width and height that a number takes up. The tail of a J or a Q hangs below the rest.
pub fn half_size(label: Str, font_size: F64) -> Spot {
  half_height = if label.has('J') or label.has('Q') { 0.56 } else { 0.4 }
  vec2(drawing.text_width(label, font_size) / 2.0, half_height * font_size)
}

// The directions in which each step's lines leave its pin.
fn lines_from_pins(strip: Strip, lanes: [List<Spot>]) -> List<List<Spot>> {
  var lines = List.filled(strip.steps.size, List<Spot>())
  for pair, lane in strip.lanes {
    for i, step in lane.steps {
      for neighbor in [i, i + 2] {
        lines[step].push((lanes[pair][neighbor] - lanes[pair][i + 1]).normalize_or_zero())
      }
    }
  }

  lines
}

// The directions round a pin, from the one that's clearest of its lines. A right angle is clear
// enough, and the earlier of two choices wins a tie.
fn clearest_directions(lines: [Spot]) -> List<Spot> {
  choices = [
    vec2(1.0, 0.0),
    vec2(-1.0, 0.0),
    vec2(0.0, -1.0),
    vec2(0.0, 1.0),
    vec2(0.9, -0.9),
    vec2(-0.9, -0.9),
    vec2(0.9, 0.9),
    vec2(-0.9, 0.9),
  ]
  choices.sorted_by(choice => {
    var crowding = 0.0
    for line in lines {
      crowding = max(crowding, line.dot(choice.normalize_or_zero()))
    }

    (100.0 * crowding).round()
  })
}

fn fit(pairs: [Subject], pins: [Subject], font_size: F64) -> Numbering? {
  var printed = AreaIndex { cell_size: 4.0 * font_size }
  for pin in pins {
    dot = Area.at(pin.at).grown(1.25 * dot_radius * font_size)
    if not printed.is_free(dot) { return none }
    printed.add(dot)
  }

  Numbering {
    font_size,
    pairs: try place(pairs, font_size, edit printed),
    pins: try place(pins, font_size, edit printed),
  }
}

// Puts each subject's number in the first of its directions that has room.
fn place(subjects: [Subject], font_size: F64, edit printed: AreaIndex) -> List<Spot>? {
  var named = AreaIndex { cell_size: printed.cell_size }, places = List<Spot>()
  for subject in subjects { named.add(Area.at(subject.at)) }

  for subject in subjects {
    half = half_size(subject.label, font_size)
    reach = half + vec2(0.55, 0.75) * font_size
    at = try subject.directions
      .map(direction => subject.at + direction.times(reach))
      .first_where(middle => {
        named.is_nearest(subject.at, middle)
          and printed.is_free(Area { low: middle - half, high: middle + half })
      })

    // This leaves a space between two numbers, so that they don't read as one.
    printed.add(Area { low: at - half, high: at + half }.grown(0.2 * font_size))
    places.push(at)
  }

  places
}

// Areas, listed under each square cell that they touch.
type AreaIndex { cell_size: F64, cells: Map<(Int, Int), List<Area>> = Map() }

fn AreaIndex.add(edit self, area: Area) {
  for cell in @cells_under(area) { @cells.get_or_insert(cell, []).push(area) }
}

fn AreaIndex.is_free(self, area: Area) -> Bool { not @any_touching(area, _ => true) }

// Whether `own` is clearly the nearest to `at`, in an index whose areas are points.
fn AreaIndex.is_nearest(self, own: Spot, at: Spot) -> Bool {
  radius = least_lead * (own - at).length()
  not @any_touching(
    Area.at(at).grown(radius),
    other => other.low != own and (other.low - at).length() < radius,
  )
}

fn AreaIndex.any_touching(self, area: Area, test: fn(Area) -> Bool) -> Bool {
  @cells_under(area).any(cell => {
    @cells.get(cell) is some(others) and others.any(other => other.touches(area) and test(other))
  })
}

fn AreaIndex.cells_under(self, area: Area) -> List<(Int, Int)> {
  var cells = List<(Int, Int)>()
  for x in band_of(area.low.x, @cell_size)..=band_of(area.high.x, @cell_size) {
    for y in band_of(area.low.y, @cell_size)..=band_of(area.high.y, @cell_size) {
      cells.push((x, y))
    }
  }

  cells
}
