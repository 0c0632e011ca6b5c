// Where the game's distances and heights fall in the picture of the river.
import ./game { Side }

pub const picture_height = 420.0
pub const water_y = 372.0
pub const jib_y = 52.0
pub const jib_half_depth = 7.0
pub const mast_y = 18.0
pub const mast_half_width = 13.0
pub const level_height = 28.0

// Each bank has room for the furthest counterweight, and a little more.
const bank_units = 4.8

pub data Point { x: F64, y: F64 }

pub fn Point.toward(self, other: Point, share: F64) -> Point {
  Point { x: @x + (other.x - @x) * share, y: @y + (other.y - @y) * share }
}

pub data Frame { width: F64, span: Int }

pub fn Frame.unit(self) -> F64 { @width / (F64(@span) + 2.0 * bank_units) }

// The distance is from that side's tower, toward the other one.
pub fn Frame.x(self, side: Side, distance: Int) -> F64 {
  from_left = if side == :you { distance } else { @span - distance }
  ((bank_units + F64(from_left)) * @unit()).round()
}

pub fn y_of(height: Int) -> F64 { water_y - 8.0 - F64(height) * level_height }

pub fn Frame.point(self, side: Side, distance: Int, height: Int) -> Point {
  Point { x: @x(side, distance), y: y_of(height) }
}

// The sign of x in the direction that this side builds.
pub fn facing(side: Side) -> F64 {
  if side == :you { 1.0 } else { -1.0 }
}

test "each side measures from its own tower" {
  frame = Frame { width: 1080.0, span: 12 }
  expect (frame.x(:you, 0), frame.x(:you, -4), frame.x(:partner, 0)) == (240.0, 40.0, 840.0)
  expect frame.x(:you, 5) == frame.x(:partner, 7)
}
