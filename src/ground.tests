fn refusal(text: Str) -> Text {
  _ = parse(text) catch mistake { return "{mistake}" }
  "accepted"
}

test "reads a ground, with comments, tabs and Windows line ends" {
  text =
    "\u{feff}# A net\r\nname  Point de  Tulle\r\n\r\ntile 1,2\r\n\tstitch é at 0,1 ct to -1,2 1,3"
  stitch = Stitch {
    name: "é",
    place: Point { x: 0, y: 1 },
    moves: [:cross, :twist, :pin],
    targets: [Point { x: -1, y: 2 }, Point { x: 1, y: 3 }],
  }

  ground = parse(text)
  expect ground.name == "Point de Tulle"
  expect ground.tile == Point { x: 1, y: 2 }
  expect ground.stitches == [stitch]
}

test "reads the size of the strip and its edge" {
  ground = parse("pairs 5\nrepeats 3\nedge TpT\ntile 1,1\nstitch a at 0,0 C to 0,1 1,0")
  expect ground.pairs == 5 and ground.repeats == 3
  expect ground.edge == [Move.twist, :pin, :twist]
}

test "reads the threads' colors" {
  ground = parse("colors red #000102\ntile 1,1\nstitch a at 0,0 C to 0,1 1,0")
  expect ground.colors == [Color.named(:red), :rgb(0x102)]
  expect refusal("colors red mauve").starts_with(`line 1: "mauve" should be a code such as #c0ffee`)
}

test "reads the grid's spacing, which may be one number for both ways" {
  rest = "tile 1,1\nstitch a at 0,0 C to 0,1 1,0"
  expect parse("grid 2.5,4\n{rest}").grid == Spacing { across: 2.5, down: 4.0 }
  expect parse("grid 3\n{rest}").grid == Spacing { across: 3.0, down: 3.0 }
}

test "reads the order, which is diagonal without a line" {
  rest = "tile 1,1\nstitch a at 0,0 C to 0,1 1,0"
  expect parse("order rows\n{rest}").order == :rows
  expect parse("{rest}\norder diagonal").order == :diagonal and parse(rest).order == :diagonal
}

// The repeats and the millimeters that a length line gives, wherever it is in the file.
fn sized(length: Int, rows: Int, spacing: Str) -> (Int, Int) {
  ground = parse("length {length}\ntile 1,{rows}\nstitch a at 0,0 C to 0,1 1,0\ngrid 7,{spacing}")
  (ground.repeats, ground.length_of(ground.repeats))
}

test sized {
  500, 2, "5"                => (50, 500)
  501, 2, "5"                => (51, 510)
  21, 2, "0.7"               => (15, 21)
  1000, 2, "250.2"           => (2, 1000)
  10, 3, "3.333"             => (1, 10)
  10, 1, "9.9989"            => (2, 19)
  1_000_000, 1, "999.999999" => (1000, 1_000_000)
  1_000_000, 1, "0.1"        => (10_000_000, 1_000_000)
  1, 1_000_000, "1000000"    => (1, 1_000_000_000_000)
}

type Short = Int where 1 <= it <= 3000
type Rows = Int where 1 <= it <= 9
type Microns = Int where 100 <= it <= 20_000

test "a length takes the repeats that whole numbers say" (length: Short, rows: Rows, row: Microns) {
  repeats = (1000 * length - 1).ceil_div(rows * row)
  expect sized(length, rows, "{row / 1000}.{(row % 1000).zero_pad(3)}")
    == (repeats, (repeats * rows * row + 1) / 1000)
}

test refusal {
  "length 0"                     => `line 1: "0" should be a whole number from 1 to 1,000,000`
  "length 2.5"                   => `line 1: "2.5" should be a whole number from 1 to 1,000,000`
  "length 50 cm"                 => "line 1: expected: length MILLIMETERS"
  "length 5\nrepeats 2"          => "line 2: there can't be both a length line and a repeats line"
  "repeats 2\nlength 5"          => "line 2: there can't be both a length line and a repeats line"
  "order columns"                => "line 1: expected: order rows, or order diagonal"
  "order"                        => "line 1: expected: order rows, or order diagonal"
  "order rows diagonal"          => "line 1: expected: order rows, or order diagonal"
  "order rows\norder rows"       => "line 2: there's already an order line"
  "grid 0"                       => `line 1: "0" should be from 0.1 to 1,000,000 millimeters`
  "grid 1,nan"                   => `line 1: "nan" should be from 0.1 to 1,000,000 millimeters`
  "colors"                       => "line 1: expected: colors COLOR COLOR ..."
  "pairs 1"                      => `line 1: "1" should be a whole number from 2 to 1,000,000`
  "repeats 0"                    => `line 1: "0" should be a whole number from 1 to 1,000,000`
  "edge CT"                      => "line 1: a turn has one pair, so it's made of twists, as in TT or TpT"
  "edge p"                       => "line 1: a turn has one pair, so it's made of twists, as in TT or TpT"
  ""                             => "there's no tile line, such as: tile 2,2"
  "tile 2,2"                     => "there are no stitches"
  "tile 2 2"                     => "line 1: expected: tile COLUMNS,ROWS"
  "tile 2"                       => "line 1: 2 should be two numbers, as in 1,2"
  "tile 0,2"                     => "line 1: a tile needs a column and a row"
  "tile 1,1000001"               => `line 1: "1000001" should be a whole number from -1,000,000 to 1,000,000`
  "tile 2,2\n\ntile 2,2"         => "line 3: there's already a tile line"
  "title Rose"                   => "line 1: a line can't begin with title"
  "name \u{1b}[2J"               => "line 1: there's a control character"
  "stitch a at 0,0 C to 0,1 1,0" => "line 1: the tile line has to come before the stitches"
}

// Why this line is refused, after a good stitch.
fn stitch_refusal(line: Str) -> Text {
  refusal("tile 2,2\nstitch a at 0,0 CT to -1,1 1,1\nstitch {line}").trim_prefix("line 3: ")
}

test stitch_refusal {
  "b at 1,1 CT to -1,3 3,-1"      => "accepted"
  "b 1,1 CT 0,2 2,2"              => "expected: stitch NAME at X,Y MOVES to X,Y X,Y"
  "b at 1,1 CT to 0,2"            => "stitch b sends out 1 pair, and a stitch sends out two"
  "b at 1,1 CT to 0,2 1,2 2,2"    => "stitch b sends out 3 pairs, and a stitch sends out two"
  "b at 1,1 CT to 0,2 2,2 # foot" => "expected: stitch NAME at X,Y MOVES to X,Y X,Y"
  "b at 1,1 CT to 0, 2 2, 2"      => "expected: stitch NAME at X,Y MOVES to X,Y X,Y"
  "b at 1,1 CX to 0,2 2,2"        => "CX should be made of C, T, L and R, with at most one p"
  "a at 1,1 CT to 0,2 2,2"        => "there's already a stitch a"
  "b at 0,0 CT to 0,2 2,2"        => "stitch a is already at 0,0"
  "b at 2,1 CT to 0,2 2,2"        => "2,1 is outside the tile, which runs from 0,0 to 1,1"
  "b at 1,-1 CT to 0,0 2,0"       => "1,-1 is outside the tile, which runs from 0,0 to 1,1"
  "b at 1,1 CT to 0,2 4,2"        => "4,2 is more than a tile away, so use a larger tile"
}

table Word   | text: Str {
  place      | "0,2"
  half_place | "0,"
  number     | "2"
  hash       | "#"
  remark     | "foot"
}

test "a stitch is only said to send out as many pairs as it has places" (words: List<Word>) {
  reason = stitch_refusal("b at 1,1 CT to {words.map(word => word.text).join(" ")}")
  places = words.count(word => word == :place)
  if reason.starts_with("stitch b sends out") {
    expect reason.starts_with("stitch b sends out {places} pair") and places != 2
  }

  expect (reason == "accepted") == (words == [Word.place, :place])
}
