// Points on the lacemaker's graph paper. x counts columns to the right, and y counts rows down.

pub data Point { x: Int, y: Int }

pub Point is Shown {
  fn text(self) -> Text { "{@x},{@y}" }
}

pub fn Point.plus(self, other: Point) -> Point { Point { x: @x + other.x, y: @y + other.y } }
pub fn Point.minus(self, other: Point) -> Point { Point { x: @x - other.x, y: @y - other.y } }
pub fn Point.opposite(self) -> Point { Point { x: -@x, y: -@y } }

// The same point in the tile that starts at 0,0.
pub fn Point.within(self, tile: Point) -> Point {
  Point { x: @x.floor_mod(tile.x), y: @y.floor_mod(tile.y) }
}

// How many tiles to the right of that one the point is, and how many down.
pub fn Point.tiles_away(self, tile: Point) -> Point {
  Point { x: @x.floor_div(tile.x), y: @y.floor_div(tile.y) }
}

// Positive if `other` points clockwise of this direction, and 0 if they're parallel.
fn Point.cross(self, other: Point) -> Int { @x * other.y - @y * other.x }

fn Point.dot(self, other: Point) -> Int { @x * other.x + @y * other.y }

// Orders directions clockwise, starting from the one that points to the right.
pub fn Point.is_clockwise_before(self, other: Point) -> Bool {
  if @is_lower_half() != other.is_lower_half() { @is_lower_half() } else { @cross(other) > 0 }
}

fn Point.is_lower_half(self) -> Bool { @y > 0 or (@y == 0 and @x > 0) }

pub data Segment { start: Point, end: Point }

pub fn Segment.top(self) -> Int { min(@start.y, @end.y) }
pub fn Segment.bottom(self) -> Int { max(@start.y, @end.y) }

// Whether they have any point in common, apart from one that's an end of both.
pub fn Segment.collides(self, other: Segment) -> Bool {
  is_same = self == other or self == Segment { start: other.end, end: other.start }
  is_same
    or (@separates(other) and other.separates(self))
    or @passes_over(other.start)
    or @passes_over(other.end)
    or other.passes_over(@start)
    or other.passes_over(@end)
}

fn Segment.side_of(self, point: Point) -> Int {
  @end.minus(@start).cross(point.minus(@start)).sign()
}

fn Segment.separates(self, other: Segment) -> Bool {
  @side_of(other.start) * @side_of(other.end) < 0
}

fn Segment.passes_over(self, point: Point) -> Bool {
  @side_of(point) == 0 and @start.minus(point).dot(@end.minus(point)) < 0
}
