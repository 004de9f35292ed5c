// Reads a ground file. README.md describes the format.
import ./colors { Color, Colors }
import ./grid { Point }
import ./measure
import ./moves { Move }

// This is far beyond any lace, and keeps the products of coordinates from overflowing.
const max_number = 1_000_000

pub type Pairs = Int where 2 <= it <= max_number
pub type Repeats = Int where 1 <= it <= max_number
pub type Length = Int where 1 <= it <= max_number  // In millimeters.
pub type Tile = Point where it.x >= 1 and it.y >= 1

// A length on a fine grid can take more repeats than may be asked for by number.
pub type RepeatCount = Int where it >= 1

// What a pair does where it turns. It's alone there, so it can't be crossed.
pub type Edge = List<Move> where it.all(move => move is :twist | :pin)

// `targets` are the places of the stitches that its two pairs go to, which may be in other tiles.
pub data Stitch { name: Text, place: Point, moves: List<Move>, targets: [Point; 2] }

// The millimeters from one column to the next, and from one row to the next.
pub data Spacing { across: F64, down: F64 }

// Whether the pins are worked down the diagonals, or across the lace.
pub type Order = diagonal | rows

// What the lacemaker wrote. Whether it makes lace is for the mesh module to say.
pub data Ground {
  name: Text = "Lace ground",
  tile: Tile,
  stitches: List<Stitch> = [],
  pairs: Pairs = 12,
  repeats: RepeatCount = 6,
  length: Length? = none,  // What was asked for, if that decided the repeats.
  edge: Edge = [:twist, :twist, :pin],
  colors: Colors = colors.by_pair(),
  grid: Spacing = Spacing { across: 5.0, down: 5.0 },
  order: Order = :diagonal,
}

// The whole millimeters in this many repeats.
pub fn Ground.length_of(self, repeats: Int) -> Int {
  measure.millimeters_down(F64(repeats * @tile.y) * @grid.down)
}

// The same ground, with the fewest repeats that reach this length.
pub fn Ground.made_to(take self, length: Length) -> Ground {
  claim result.length_of(result.repeats) >= length
  claim every fewer in 1..result.repeats { @length_of(fewer) < length }
  claim identical(result, Ground { ..self, repeats: result.repeats, length })

  // A division could round the other way from `length_of`, which is what the sheet reports.
  var repeats = 1
  while @length_of(repeats) < length { repeats += 1 }

  Ground { ..self, repeats, length }
}

// Which stitch the file puts at a place, when its tile is repeated without end.
pub spec fn index_at(tile: Tile, stitches: [Stitch], place: Point) -> Int? {
  stitches.find_where(
    stitch => stitch.place.x == place.x.floor_mod(tile.x)
      and stitch.place.y == place.y.floor_mod(tile.y)
  )
}

// Whether the file sends a pair from the one place to the other.
pub spec fn sends(tile: Tile, stitches: [Stitch], from: Point, to: Point) -> Bool {
  index_at(tile, stitches, from) is some(index)
    and stitches[index].has_step(to.x - from.x, to.y - from.y)
}

pub spec fn Stitch.has_step(self, right: Int, down: Int) -> Bool {
  any target in @targets { target.x == @place.x + right and target.y == @place.y + down }
}

// Whether the stitch at each of these places waits for a pair from one of them.
pub spec fn is_circle(ground: Ground, places: [Point]) -> Bool {
  places.size > 0 and every to in places {
    any from in places { sends(ground.tile, ground.stitches, from, to) }
  }
}

pub data Mistake { line: Int? = none, message: Text }

pub Mistake is Shown {
  fn text(self) -> Text {
    if @line is some(line) { "line {line}: {@message}" } else { @message }
  }
}

// The lines that have been read so far. The tile means nothing until its line has been seen.
type Draft { ground: Ground, settings_seen: Set<Text> = Set() }

pub fn parse(text: Str) -> Ground {
  var draft = Draft { ground: Ground { tile: Point { x: 1, y: 1 } } }
  for index, line in text.trim_prefix("\u{feff}").lines() {
    draft.read_line(line.words().list()) catch mistake {
      fail Mistake { line: index + 1, message: mistake.message }
    }
  }

  if not draft.settings_seen.has("tile") {
    fail Mistake { message: "there's no tile line, such as: tile 2,2" }
  }

  if draft.ground.stitches.is_empty() { fail Mistake { message: "there are no stitches" } }
  if draft.ground.length is some(length) { draft.ground.made_to(length) } else { draft.ground }
}

fn Draft.read_line(edit self, words: [Str]) {
  keyword = words.first() else return
  if keyword.starts_with("#") { return }
  if words.any(word => word.char_list().any(letter => letter.is_unsafe_to_print())) {
    fail Mistake { message: "there's a control character" }
  }

  if keyword == "stitch" { return @add_stitch(parse_stitch(words)) }
  if @settings_seen.has(keyword) {
    article = if keyword == "order" { "an" } else { "a" }
    fail Mistake { message: "there's already {article} {keyword} line" }
  }

  @settings_seen.add(keyword)
  match words {
    ["name", _, ..] => @ground.name = words[1..].join(" ")
    ["tile", size] => @ground.tile = parse_tile(size)
    ["pairs", count] => @ground.pairs = parse_number(count, 2)
    ["repeats", count] => @ground.repeats = parse_number(count, 1)
    ["length", millimeters] => @ground.length = parse_number(millimeters, 1)
    ["edge", letters] => @ground.edge = parse_edge(letters)
    ["colors", _, ..] => @ground.colors = parse_colors(words[1..])
    ["grid", sizes] => @ground.grid = parse_spacing(sizes)
    ["order", word] => @ground.order = Order.from_name(word) else fail expected(keyword)
    else => fail expected(keyword)
  }

  if @settings_seen.has("length") and @settings_seen.has("repeats") {
    fail Mistake { message: "there can't be both a length line and a repeats line" }
  }
}

// The mistake of a line that doesn't have the right form.
fn expected(keyword: Str) -> Mistake {
  form = match keyword {
    "name" => "name TITLE"
    "tile" => "tile COLUMNS,ROWS"
    "pairs" => "pairs COUNT"
    "repeats" => "repeats COUNT"
    "length" => "length MILLIMETERS"
    "edge" => "edge TWISTS"
    "grid" => "grid ACROSS,DOWN"
    "colors" => "colors COLOR COLOR ..."
    "order" => "order rows, or order diagonal"
    "stitch" => "stitch NAME at X,Y MOVES to X,Y X,Y"
    else => return Mistake { message: "a line can't begin with {keyword}" }
  }

  Mistake { message: "expected: {form}" }
}

fn Draft.add_stitch(edit self, take stitch: Stitch) {
  if not @settings_seen.has("tile") {
    fail Mistake { message: "the tile line has to come before the stitches" }
  }

  tile = @ground.tile
  if stitch.place.within(tile) != stitch.place {
    last = tile.minus(Point { x: 1, y: 1 })
    fail Mistake { message: "{stitch.place} is outside the tile, which runs from 0,0 to {last}" }
  }

  for other in @ground.stitches {
    if other.name == stitch.name {
      fail Mistake { message: "there's already a stitch {other.name}" }
    }

    if other.place == stitch.place {
      fail Mistake { message: "stitch {other.name} is already at {other.place}" }
    }
  }

  for target in stitch.targets {
    step = target.minus(stitch.place)
    if step.x.abs() > tile.x or step.y.abs() > tile.y {
      fail Mistake { message: "{target} is more than a tile away, so use a larger tile" }
    }
  }

  @ground.stitches.push(stitch)
}

fn parse_stitch(words: [Str]) -> Stitch {
  if words is ["stitch", name, "at", _, _, "to", ..] and words.size != 8 {
    targets = words[6..].map(word => parse_point(word)) catch _ { fail expected("stitch") }
    sent = targets.size.with_noun("pair", "pairs")
    fail Mistake { message: "stitch {name} sends out {sent}, and a stitch sends out two" }
  }

  ["stitch", name, "at", place, letters, "to", first, second] = words else fail expected("stitch")
  sequence = moves.parse(letters)
    else fail Mistake { message: "{letters} should be made of C, T, L and R, with at most one p" }

  Stitch {
    name,
    place: parse_point(place),
    moves: sequence,
    targets: [parse_point(first), parse_point(second)],
  }
}

fn parse_edge(letters: Str) -> Edge {
  if moves.parse(letters) is some(sequence)
      and Edge.of(sequence) is some(edge)
      and edge.has(:twist) {
    return edge
  }

  fail Mistake { message: "a turn has one pair, so it's made of twists, as in TT or TpT" }
}

pub fn parse_colors(words: [Str]) -> Colors {
  var found = List<Color>()
  for word in words {
    color = colors.parse(word) else {
      names = colors.Named.all.map(named => named.name).join(", ")
      fail Mistake { message: "\"{word}\" should be a code such as #c0ffee, or one of {names}" }
    }

    found.push(color)
  }

  Colors.of(found) else fail expected("colors")
}

fn parse_spacing(word: Str) -> Spacing {
  (across, down) = word.cut(',')
  Spacing { across: parse_millimeters(across), down: parse_millimeters(down else across) }
}

// The pictures are written to a thousandth of a millimeter, so a finer grid couldn't be drawn.
fn parse_millimeters(word: Str) -> F64 {
  if word.to_float() is some(length) and 0.1 <= length <= F64(max_number) { return length }
  fail Mistake {
    message: "\"{word}\" should be from 0.1 to {max_number.with_commas()} millimeters",
  }
}

fn parse_tile(word: Str) -> Tile {
  size = parse_point(word)
  if size.x < 1 or size.y < 1 { fail Mistake { message: "a tile needs a column and a row" } }
  size
}

fn parse_point(word: Str) -> Point {
  (x, some(y)) = word.cut(',')
    else fail Mistake { message: "{word} should be two numbers, as in 1,2" }
  Point { x: parse_number(x, -max_number), y: parse_number(y, -max_number) }
}

fn parse_number(word: Str, least: Int) -> Int {
  if word.to_int() is some(number) and least <= number <= max_number { return number }
  range = "{least.with_commas()} to {max_number.with_commas()}"
  fail Mistake { message: "\"{word}\" should be a whole number from {range}" }
}
