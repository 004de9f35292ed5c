// Points on the lacemaker's graph paper. x counts columns to the right, and y counts rows down.

pub data Point { x: Int, y: Int }

pub Point is Shown {
  fn text(self) -> Text { "{@x},{@y}" }
}

pub fn Point.plus(self, other: Point) -> Point { Point { x: @x + other.x, y: @y + other.y } }
pub fn Point.minus(self, other: Point) -> Point { Point { x: @x - other.x, y: @y - other.y } }

// The same point in the tile that starts at 0,0.
pub fn Point.within(self, tile: Point) -> Point {
  Point { x: @x.floor_mod(tile.x), y: @y.floor_mod(tile.y) }
}
