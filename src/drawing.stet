// Where things lie at life size, and the pieces of SVG that the pictures share. The winding
// measures by the same places. Lengths are in millimeters, and y grows downward.
import markup
import vectors { Vec2, vec2 }
import ./grid { Point }
import ./ground { Ground }
import ./strip { Lane, Strip }

// The fonts of the pattern and its pages.
pub const title_size = 4.0
pub const note_size = 2.5

pub type Spot = Vec2<F64>

// Where a point of the graph paper lies, given in columns and rows.
pub fn spot(ground: Ground, point: Point) -> Spot {
  vec2(F64(point.x) * ground.grid.across, F64(point.y) * ground.grid.down)
}

// Where the pin is that's worked once `done` others have been.
pub fn pin_spot(ground: Ground, strip: Strip, done: Size) -> Spot {
  spot(ground, strip.worked_step(done).place)
}

// A lane's pins, with a point before the first where its pair is hung, and one after the last.
pub fn lane_spots(ground: Ground, strip: Strip, lane: Lane) -> List<Spot> {
  pins = lane.steps.map(step => spot(ground, strip.steps[step].place))
  start = pins[0].mix(spot(ground, lane.before), 0.5)
  end = pins[pins.size - 1].mix(spot(ground, lane.after), 0.7)  // The last twists need room.
  [start] + pins + [end]
}

// The least distance that a pair goes between two pins, which sets the scale of the details.
pub fn shortest_step(ground: Ground) -> F64 {
  var shortest = F64.infinity()
  for stitch in ground.stitches {
    for target in stitch.targets {
      shortest = min(shortest, spot(ground, target.minus(stitch.place)).length())
    }
  }

  shortest
}

pub data Area { low: Spot, high: Spot }

pub fn Area.at(point: Spot) -> Area { Area { low: point, high: point } }

pub fn Area.around(ground: Ground, strip: Strip) -> Area {
  var area = Area.at(spot(ground, strip.steps[0].place))
  for lane in strip.lanes {
    for point in lane_spots(ground, strip, lane) { area = area.joined(Area.at(point)) }
  }

  area
}

pub fn Area.size(self) -> Spot { @high - @low }

pub fn Area.joined(self, other: Area) -> Area {
  Area { low: @low.min(other.low), high: @high.max(other.high) }
}

pub fn Area.grown(self, margin: F64) -> Area {
  Area { low: @low - vec2(margin, margin), high: @high + vec2(margin, margin) }
}

pub fn Area.touches(self, other: Area) -> Bool {
  @low.x <= other.high.x
    and other.low.x <= @high.x
    and @low.y <= other.high.y
    and other.low.y <= @high.y
}

// Which band a coordinate is in, when the page is cut into bands of this width.
pub fn band_of(coordinate: F64, width: F64) -> Int {
  (coordinate / width).floor().to_int() else panic("a point is too far away")
}

pub fn number(length: F64, places: Size = 3) -> Text {
  length.to_fixed(places).without_trailing_zeros()
}

pub fn coordinates(point: Spot, places: Size = 3) -> Text {
  "{number(point.x, places)},{number(point.y, places)}"
}

pub fn label(at: Spot, words: Str, places: Size = 3) -> Html {
  "<text x='{number(at.x, places)}' y='{number(at.y, places)}' dy='0.35em'>{words}</text>\n"
}

// For checking that the printer hasn't scaled the sheet.
pub fn ruler(at: Spot) -> Html {
  words = label(at + vec2(22.0, 0.0), "20 mm")
  "<path d='M{coordinates(at)}m0,-1v2m0,-1h20m0,-1v2' fill='none' stroke='#000' stroke-width='0.2'/>{words}"
}

// The room for a character, in hundredths of the font's size, as README.md gives it. Viewers' fonts
// differ, so this goes by a wide one.
table room_for(letter: Char) -> Room {
  'M' or 'W' or 'm' or 'w' or '%' or '@' => 100
  'A'..='Z' or '#' or '&' or '+' or '<' or '=' or '>' or '^' or '~' => 81
  ' '..='~'                              => 62
  else                                   => 157
}

// Every character gets a digit's room, and a whole number of steps more.
type Room = Int where (it - digit_room) % room_step == 0
const digit_room = 62
const room_step = 19

// The room for a line of text. It sizes the titles and the key, and it also places the numbers of
// the pins and the pairs, so a change here can move those and change the count of pages.
pub fn text_width(words: Str, font_size: F64) -> F64 {
  letters = words.char_list()
  steps = letters.sum(letter => (room_for(letter) - digit_room) / room_step)

  // A single sum would round differently, which is enough to change the pictures.
  F64(digit_room) / 100.0 * font_size * F64(letters.size)
    + F64(room_step) / 100.0 * font_size * F64(steps)
}

// A title may be bold, and made of nothing but the widest letters of their sorts.
pub fn title_width(name: Str, font_size: F64) -> F64 { 1.25 * text_width(name, font_size) }

// A whole SVG file, which prints `zoom` times as large as life. The page needs as many decimal
// places as what's drawn on it.
pub fn document(
  title: Str,
  page: Area,
  zoom: F64,
  background: Str,
  body: Html,
  places: Size = 3,
) -> Text {
  (x, y) = (number(page.low.x, places), number(page.low.y, places))
  size = page.high - page.low
  (width, height) = (number(size.x, places), number(size.y, places))
  svg: Html = """
    <svg xmlns='http://www.w3.org/2000/svg' width='{number(zoom * size.x)}mm' height='{number(zoom * size.y)}mm' viewBox='{x} {y} {width} {height}' font-family='sans-serif'>
    <title>{title}</title>
    <rect x='{x}' y='{y}' width='{width}' height='{height}' fill='{background}'/>
    {body}</svg>

    """
  svg.xml()
}
