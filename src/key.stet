// The pattern's key. Pins that are worked alike look alike, and the key gives each look's moves.
import markup
import vectors { vec2 }
import ./drawing { Area, Spot, label, note_size, number }
import ./moves
import ./strip { Step, Strip }

// Each line has this much room for a dot, besides that for its words.
pub const dot_room = 4.0

// The key isn't squeezed into a room so narrow that a line of up to this width would be broken.
const short_line_width = 40.0

const line_height = 4.5
const column_gap = 4.0
const inks: List<Text> = ["#1d2430", "#c62828", "#1565c0", "#2e7d32", "#8e24aa", "#e66a00"]

// C, L, P, R and T are moves, and I and O look like digits.
const alphabet: Str = "ABDEFGHJKMNQSUVWXYZ"

// Each kind of pin in the strip, under its caption.
pub type Key { kinds: Map<Text, Kind> }

pub data Kind { dot: Dot, letter: Text? = none }
pub data Dot { ink: Text, is_hollow: Bool }

// After the chosen inks, each hue is about a golden angle on from the last.
fn ink(kind: Size) -> Text {
  if kind < inks.size { inks[kind] } else { "hsl({kind * 137 % 360},65%,50%)" }
}

// After Z come AA, AB and so on, and after ZZ comes AAA.
fn letter_of(kind: Size) -> Text {
  last = Char(alphabet[kind % alphabet.size])
  if kind < alphabet.size { "{last}" } else { "{letter_of(kind / alphabet.size - 1)}{last}" }
}

fn caption(strip: Strip, step: Step) -> Text {
  letters = moves.spell(strip.moves(step))
  if step.work == :turn { "{letters} (turn)" } else { letters }
}

pub fn Key.new(strip: Strip) -> Key {
  var kinds = Map<Text, Kind>()
  for step in strip.steps.filter(step => step.work != :turn) {
    words = caption(strip, step)
    if not kinds.has(words) {
      kinds[words] = Kind { dot: Dot { ink: ink(kinds.size), is_hollow: false } }
    }
  }

  // Only the chosen inks are sure to look different.
  if kinds.size > inks.size {
    for index, words in kinds.keys() { kinds[words].letter = letter_of(index) }
  }

  if strip.steps.first_where(step => step.work == :turn) is some(turn) {
    kinds[caption(strip, turn)] = Kind { dot: Dot { ink: ink(0), is_hollow: true } }
  }

  Key { kinds }
}

pub fn Key.kind_of(self, strip: Strip, step: Step) -> Kind { @kinds[caption(strip, step)] }

// The kind's caption, after its letter if it has one.
fn Kind.lettered(self, words: Str) -> Text {
  if @letter is some(letter) { "{letter}: {words}" } else { words }
}

// A line that continues the one above has no dot, but its width starts with the room for one.
data KeyLine { dot: Dot?, words: Text = "", width: F64 = dot_room }

// A kind takes as many lines as it needs to stay within the width.
fn Key.lines(self, width: F64 = F64.infinity()) -> List<KeyLine> {
  var lines = List<KeyLine>()
  for words, kind in @kinds {
    var line = KeyLine { dot: kind.dot }
    for letter in kind.lettered(words).chars {
      letter_width = drawing.text_width("{letter}", note_size)
      if line.width + letter_width > width { lines.push(replace(edit line, KeyLine { dot: none })) }

      line.words.push_char(letter)
      line.width += letter_width
    }

    lines.push(line)
  }

  lines
}

fn widest(lines: [KeyLine]) -> F64 {
  var width = 0.0
  for line in lines { width = max(width, line.width) }

  width
}

pub data Column { size: Spot, rows: List<Html> }

// The whole key, with no line broken.
pub fn Key.in_one_column(self, corner: Spot) -> Column {
  lines = @lines()
  size = vec2(widest(lines), line_height * F64(lines.size))
  Column { size, rows: draw_column(lines, corner) }
}

// Whether the whole key can go in this room, with no short line broken.
pub fn Key.fits(self, room: Area) -> Bool {
  room.size().y >= line_height
    and room.size().x >= min(widest(@lines()), short_line_width)
    and @fill(room).size == 1
}

// Sets the key in columns, and returns a drawing for each time that it has to fill the room.
pub fn Key.fill(self, room: Area) -> List<Html> {
  lines = @lines(room.size().x)
  var roomfuls = List<List<Html>>(), left = 0.0
  for column in lines.chunks(drawing.band_of(room.size().y, line_height)) {
    if roomfuls.is_empty() or left + widest(column) > room.size().x {
      roomfuls.push([])
      left = 0.0
    }

    corner = room.low + vec2(left + 0.5, line_height / 2.0)
    roomfuls[roomfuls.size - 1] += draw_column(column, corner)
    left += widest(column) + column_gap
  }

  roomfuls.map(rows => {
    group: Html = "<g class='key' font-size='{number(note_size)}'>\n{rows}</g>\n"
    group
  })
}

fn draw_column(lines: [KeyLine], corner: Spot) -> List<Html> {
  var rows = List<Html>()
  for line in lines {
    at = corner + vec2(0.5, line_height * F64(rows.size))
    sample: Html = if line.dot is some(dot) { dot.draw(at, 0.5) } else { "" }
    rows.push("{sample}{label(at + vec2(2.5, 0.0), line.words)}")
  }

  rows
}

pub fn Dot.draw(self, at: Spot, radius: F64) -> Html {
  fill = if @is_hollow { "#ffffff" } else { @ink }
  "<circle cx='{number(at.x)}' cy='{number(at.y)}' r='{number(radius)}' fill='{fill}' stroke='{@ink}' stroke-width='{number(0.4 * radius)}'/>"
}
